# Notes

## Rules that must always hold
1. A commit resolves to the end of its chain: a commit with no trailer of its own.
2. A cycle of trailers is reported, and never followed forever.
3. A rewritten hash is replaced by its newest rewrite, however many rewrites there were.
4. An answer changes exactly the commits whose chains pass through the commit that I answered for.
5. In one run, I'm never asked the same question twice.
6. A written log, given back as the log, reads as the same trailers. Each cherry-pick line gives the same hash, and an abbreviation that I left ambiguous still is. README.md's limit on unknown abbreviations is the one exception.
7. Nothing is written until I say yes, and without `--out`, no file is written through a link.
8. Every line of a commit's trailer block that isn't a cherry-pick line comes out unchanged and in order.
9. A list of conflicts at the end of a message changes neither that commit's corrected block, nor that of a backport that was picked from it. For the backport, the exact rule for a list, further down, wins if one of these is just above the list:
    - A `#` comment. It's left out with the list, but with no list it stays in the backport's block.
    - A paragraph that git and this tool judge differently, such as a sign-off under much prose. With no list, git decides whether the cherry-pick line joins it.
    - An earlier list with prose under it. It stays, but with no last list the cherry-pick line makes that prose a block.
10. Every cherry-pick line of a resolved commit names a commit with no such line or a hash that I vouched for, or else I'm told to check it.
11. Once I've run the script and exported again with the notes, a run with the same map and options resolves every commit to the same original, and asks only questions that I skipped. README.md's limits on a note's newest hash and on abbreviations are the exceptions.
12. Running the script does nothing but set those notes, whatever the messages hold.
13. A commit whose upstream line counts resolves to the same original as it would with a cherry-pick line for that hash.

## Other rules

### Messages
- A subject is one line, so one that was wrapped is matched and printed by its first.
- Only git's own line, `(cherry picked from commit HASH)`, is a cherry-pick trailer. It counts in any paragraph, unless it's indented.
- The trailer block is the message's last paragraph, unless that's the subject's. It needs a sign-off or a cherry-pick line, or else only `Key: value` lines and their indented continuations. So a message that ends in prose has none. Unlike in git, a key can't have a space before its colon.
- Lines that begin with `#`, and a line that's just `Conflicts:` with any indented lines under it, are left out first if they end the message, in any order and with any blank lines. The message's first line is never left out.
- A run of such lines is left out further up too, if it has a line that's just `Conflicts:` or `# Conflicts:`, and all that follows it is one paragraph that's a trailer block. The block is then that of the message above the run, followed by that paragraph. Lists are taken from the last up, even in the subject's paragraph. Anywhere else they're ordinary lines.
- An upstream line doesn't make its paragraph a trailer block. One that's in a block stays as it is, even if its hash is rewritten or answered. A subject that begins `This reverts commit` hides the upstream lines below it too.

### The map, and commits that are listed twice
- In the map, the later of two lines for a hash wins, and a new hash of all zeros means no rewrite.
- The map applies to the commits' own hashes too. Commits that end up with the same hash are printed once, with the message and note of the one that the log lists under that hash, or else of the first. Otherwise a note that I took back would return from the old hash.
- If a hash is listed twice and only one entry shows a note, that entry is used. If both do, the later one is.
- A commit that's listed under several branches counts under the upstream if that's one of them, or else under the first. Commits with no branch name count as one branch.

### Questions
- Chained and rewritten trailers are asked about last, with the resolved root as the first choice, and they resolve to it if they're skipped.
- A hash that trailers name but the log lacks, or an ambiguous abbreviation, is one question, however many commits name it. Abbreviations of such a hash count as the longest of them, and are written as that.
- A cycle's commits are asked about in turn until one is answered. Answering with a commit's own hash makes it an original, and removes its cherry-pick trailers. The choice `o` does the same, on a cycle or for a missing trailer.
- The choices are roots, each with a match of at least 20%. Tags such as `[1.2]`, `BACKPORT:` and `(#123)` don't count. Nor does the order of the words, but among equal matches an original comes first, and then the same subject. Only a subject's first 500 bytes count toward a match.
- If a commit has the same subject, tags aside, and resolves to another by its trailers or my answers, its original is offered as a 100% match, even an outside hash that I gave or confirmed. It's listed once, after those whose own subjects match 100%, and is one of the seven. The commit that's asked about doesn't count for this, nor does one whose chain passes through it. With nothing to offer, I'm told `No original has a similar subject.`
- A typed hash may be abbreviated to four digits, but never so that it's ambiguous. It's rewritten, and followed to its root. A full one that the log lacks is taken as an original, unless a trailer names it too, in which case that hash's own question decides.
- With no terminal, only a line that says `y` or `yes` agrees to write. The end of input skips the remaining questions, and writes nothing. In a menu, Ctrl-D stops the run as Ctrl-C does, and the answers aren't printed.

### Corrected blocks
- A corrected line, or a note's lines, go where the last cherry-pick line stood, or else at the end of the block.
- A resolved commit's earlier cherry-pick lines are dropped if, read from the last, they spell out its exported chain with no step missing, or if they name a commit on its chain, or one whose root before any answer is on its chain. So is one whose hash a note took away from another commit on its exported chain, since `git cherry-pick -x` copies a message without its note. Others are kept, and are rewritten but not followed.
- A note takes a hash away if its commit's message names it, by a cherry-pick line or an upstream line that counts, and the note doesn't. The hashes are compared after rewrites. One such note on the chain is enough, even if another keeps the line.
- Commits that lead to a cycle or to a skipped unknown hash keep their trailers, and are listed as unresolved. If an answer replaces the last one's hash, it may repeat an earlier line.
- A hash outside the log still needs a check if I answered it with another commit, and so does an abbreviation of one that only I gave. Each commit and hash is listed once, in the order of the output. A check asks nothing, and doesn't change the exit code.

### Notes
- A `picks` note of any other form than README.md's is refused at its first line that doesn't fit. An empty one, or a second one in an entry, is refused at its heading.
- `(confirmed)` is about the note's last hash after any rewrite. It does nothing if that's in the log or is ambiguous, and the script then sets the note without it.
- A note's hashes lengthen abbreviations as any others do. A line that a note replaces lengthens none, but one that it made ambiguous stays so. Otherwise an abbreviation that I skipped could resolve by itself in the next run.
- A commit whose note says `(original)`, or whose chain passes through a confirmed hash, gets no question. One that's chained to the first kind is asked about like any chained commit.
- The script begins with `set -e`. An upstream line that gives the full, newest hash of an original in the log needs no note.

### The output
- An entry is marked `Trailers: verbatim` if its block wouldn't read back otherwise, as when it has lost its cherry-pick line, or has gained a trailer under a list of conflicts. Its last paragraph is then its block, and nothing in it is left out.
- An entry gets a header such as `Ambiguous: abcdef1` for each ambiguous abbreviation in its cherry-pick lines, once each, in their order and after any other header. Such a header counts for the whole log, and for what I type. A shorter abbreviation is then ambiguous too, but a longer one needn't be. A header that gives a full hash, or none, is passed over.
- No upstream line counts in an entry like those that this tool writes, with no `Author:` header and nothing but a subject and a trailer block. Otherwise a commit that I called an original would get its cherry-pick line back, against rule 6.
- What's printed has its control characters other than tabs, and any invalid UTF-8, replaced. So has a subject in the script's file, but the trailers in a written log keep theirs.
- An output's name that ends in a slash is refused as a folder is, and so is one that can't be looked up at all. A full disk, a folder that I may not write in, or a link to a missing folder is only found out after the questions, when the output has been printed. So is a link that appears at the default output during the questions, and each gives exit code 3.
