# Notes

## Open questions about the spec
None.

## Rules that must always hold
1. A commit resolves to the end of its chain: a commit with no trailer of its own.
2. A cycle of trailers is reported, and never followed forever.
3. A rewritten hash is replaced by its newest rewrite, however many rewrites there were.
4. An answer changes exactly the commits whose chains pass through the commit that I answered for.
5. In one run, I'm never asked the same question twice.
6. A trailer line that's written reads back as the same hash.
7. Nothing is written until I say yes.
8. Every line of a commit's trailer block that isn't a cherry-pick line comes out unchanged and in order.
9. A commit's corrected block is the same with or without a list of conflicts at the end of its message.
10. A written log, given back as the log, reads as the same trailers. That has one limit, as in rule 13: if I typed a hash outside the log that an unknown abbreviation begins, the next run takes the abbreviation for that hash, even if I skipped it, or for ambiguous if I typed two such hashes.
11. A backport's corrected block is the same whether or not the commit that it was picked from ended in a list of conflicts, unless that commit has one of these just above its list. There the exact rule for a list, further down, wins.
    - A `#` comment. It's left out with the list, but with no list it stays in the backport's block.
    - A paragraph that git and this tool judge differently, such as a sign-off under much prose. With no list, git decides whether the cherry-pick line joins it.
    - An earlier list with prose under it. It stays, but with no last list the cherry-pick line makes that prose a block.
12. Every cherry-pick line of a resolved commit names a commit with no such line or a hash that I vouched for, or else I'm told to check it.
13. Once I've run the script and exported again with the notes, a run with the same map and options resolves every commit to the same original, and asks only questions that I skipped. That has two limits.
    - A note goes on a commit's newest hash, and an export that lacks that hash doesn't show it. So if the map rewrites a commit, this only holds for it once my branches have the rewrite.
    - A note's hashes count toward what an abbreviation stands for. If I type a hash outside the log that an unknown abbreviation begins, the next run takes the abbreviation for that hash, even if I skipped it, and asks about it again if I typed two such hashes. Likewise, a hash that only a note gave no longer makes an abbreviation ambiguous once that note is replaced.
14. Running the script does nothing but set those notes, whatever the messages hold.
15. A commit whose upstream line counts resolves to the same original as it would with a cherry-pick line for that hash.
16. Without `--out`, no file is written through a link.
17. An abbreviation that I left ambiguous is still ambiguous in a run on the written log.

## Other rules
- With `--upstream BRANCH`, every commit with no trailer on another branch is asked about. Without it, only one that repeats another's subject is, by the rule in README.md, so a backport that was reworded goes unnoticed.
- Writing the trailers out means saving the printed blocks to one file, which is itself a log that the tool can read. With `--notes` it means saving the printed script. No repository is touched.
- Chained and rewritten trailers are asked about last, with the resolved root as the first choice, and they resolve to it if they're skipped.
- A subject is one line, so one that was wrapped is matched and printed by its first.
- Only git's own line, `(cherry picked from commit HASH)`, is a cherry-pick trailer. It counts in any paragraph, unless it's indented.
- An upstream line is a whole line of the form `commit HASH upstream.`, with or without the full stop, or `[ Upstream commit HASH ]`. The first one that isn't the subject or indented counts, unless the message has a cherry-pick line, or it's anywhere below a line that begins `This reverts commit`, even the subject. The commit is then read as if its trailer block ended in a cherry-pick line for that hash, which a note replaces like any other.
- An upstream line doesn't make its paragraph a trailer block. One that's in a block stays there as it is, by rule 8, even if its hash is rewritten or answered.
- No upstream line counts in an entry like those that this tool writes, with no `Author:` header and nothing but a subject and a trailer block. Otherwise a commit that I called an original would get its cherry-pick line back, against rule 10.
- The trailer block is the message's last paragraph, unless that's the subject's. It needs a sign-off or a cherry-pick line, or else only `Key: value` lines and their indented continuations. So a message that ends in prose has none. Unlike in git, a key can't have a space before its colon.
- Lines that begin with `#`, and a line that's just `Conflicts:` with any indented lines under it, are left out first if they end the message, in any order and with any blank lines. The message's first line is never left out.
- A run of such lines is left out further up too, if it has a line that's just `Conflicts:` or `# Conflicts:`, and all that follows it is one paragraph that's a trailer block. The block is then that of the message above the run, followed by that paragraph. Lists are taken from the last up, even in the subject's paragraph. Anywhere else, and in an entry marked `Trailers: verbatim`, they're ordinary lines.
- If a commit has several cherry-pick trailers, the last is followed. Earlier ones are dropped if, read from the last, they spell out its exported chain with no step missing, or if they name a commit on its chain, or one whose root before any answer is on its chain. So is one whose hash a note took away from another commit on its exported chain. Others, as in a squash, are kept, and are rewritten but not followed. So a commit that names only a squash gets its last change, and a chain that an answer redirects may keep its old root's line.
- A note takes a hash away if its commit's message names it, by a cherry-pick line or an upstream line that counts, and the note doesn't. The hashes are compared after rewrites. One such note on the chain is enough, even if another keeps the line.
- A hash outside the log needs no check if I typed it as an original, or confirmed it at its own question or in a note. One that I answered with another commit does, and so does an abbreviation of one that only I gave.
- A trailer that's added goes at the end of the block, and other trailers stay as they are.
- A hash that trailers name but the log lacks, or an ambiguous abbreviation, is one question, however many commits name it. Abbreviations of such a hash count as the longest of them, and are written as that.
- An `Ambiguous:` header in any entry counts for the whole log, and for what I type. A shorter abbreviation of the one that it gives is ambiguous too, but a longer one needn't be. A header that gives a full hash, or none, is passed over.
- A skipped commit with no trailer is the root of its chains. Commits that lead to a cycle or to a skipped unknown hash keep their trailers, and are listed as unresolved. If an answer replaces the last one's hash, it may repeat an earlier line.
- A cycle's commits are asked about in turn until one is answered. Answering with a commit's own hash makes it an original, and removes its cherry-pick trailers. The choice `o` does the same, on a cycle or for a missing trailer.
- Subjects are matched by words, in Chinese and Japanese too.
- Up to seven roots are offered, each with a match of at least 20%. Tags such as `[1.2]`, `BACKPORT:` and `(#123)` don't count. Nor does the order of the words, but among equal matches an original comes first, and then the same subject. Only a subject's first 500 bytes count toward a match.
- If a commit has the same subject, tags aside, and resolves to another by its trailers or my answers, its original is offered as a 100% match, even an outside hash that I gave or confirmed. It's listed once, after those whose own subjects match 100%, and is one of the seven. The commit that's asked about doesn't count for this, nor does one whose chain passes through it. With nothing to offer, I'm told `No original has a similar subject.`
- A typed hash may be abbreviated to four digits, but never so that it's ambiguous. It's rewritten, and followed to its root. A full one that the log lacks is taken as an original, unless a trailer names it too, in which case that hash's own question decides.
- The map applies to the commits' own hashes too. Commits that end up with the same hash are printed once, with the message of the one that the log lists under that hash, or else of the first.
- In the map, the later of two lines for a hash wins, a new hash of all zeros means no rewrite, and a cycle is refused.
- A note goes on a commit's newest hash, even if my branches still have the old one.
- A note on a commit's old hash doesn't count if the log lists its newest hash too, since a note goes with its entry's message. Otherwise a note that I took back would return from the old hash.
- A hash that only a note gives lengthens another trailer's abbreviation, since a note's lines are like any others.
- If a hash is listed twice and only one entry shows a note, that entry is used. If both do, the later one is.
- A `picks` note is refused at its first line that doesn't fit. An empty one, or a second one in an entry, is refused at its heading.
- `(confirmed)` is about the note's last hash after any rewrite. It does nothing if that's in the log or is ambiguous, and the script then sets the note without it.
- A line that a note replaces lengthens no abbreviation, but one that it made ambiguous stays so. Otherwise an abbreviation that I skipped could resolve by itself in the next run.
- A commit whose chain passes through a confirmed hash gets no question. One that's chained to a commit whose note says `(original)` is asked about like any chained commit.
- In the script, a subject has its control characters other than tabs, and any invalid UTF-8, replaced in the file as on the screen.
- The output can't be one of the inputs. A name that ends in a slash is refused as a folder is, and so is one that can't be looked up at all. A full disk, a folder that I may not write in, or a link to a missing folder is only found out after the questions, when the blocks have been printed.
- A symbolic link that only appears at the default output during the questions isn't followed either. Writing then fails, with exit code 3.
- The end of input skips the remaining questions, and writes nothing. In a menu, Ctrl-D stops the run as Ctrl-C does, and the answers aren't printed.
