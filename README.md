# pick-repair

Repairs `(cherry picked from commit …)` trailers that are missing, point at another backport, or name a hash that was since rewritten. It asks about each broken one, offers the likely originals by subject, and carries your answer to every commit that was picked from that one. Then it prints every commit's corrected trailer block, and asks before it writes them to a file. With `--notes`, that file is a script that puts the repairs into your repository as git notes. The tool itself never touches your repository.

## Running it

Build it, and try the example:

    stet build
    tmp/main example/history.log example/rewrites.map --upstream main

Pick an original from the menu, type a hash, or skip. With no terminal it reads the answers as lines: a number, a hash, `o`, `s` to skip or `q` to skip the rest, and then `y` to write. `o` says that a commit with no trailer or on a cycle is the original, as a release commit is, or that a hash outside the log is right.

    printf '1\nq\ny\n' | tmp/main example/history.log example/rewrites.map --upstream main

The menu has the originals with similar subjects. It also has, as a 100% match, the original of any other commit with the same subject, tags aside, so a backport that was reworded still leads to it.

To export your own log:

    for branch in main stable-2 stable-1; do git log --source --no-merges "$branch"; done > history.log

| Argument | |
|-|-|
| `LOG` | What `git log` prints by default, with full hashes. Notes from `--notes=picks` are read, and others are passed over. |
| `MAP` | Optional. Two full hashes on each line, `OLD NEW`, as in git-filter-repo's `commit-map`. |
| `-u`, `--upstream BRANCH` | The branch that has the originals. Any other commit with no trailer is asked about. This needs a log made with `--source`. Without it, a commit with no trailer is only asked about if it repeats another's subject, as below. |
| `--notes` | Print and write a shell script that sets git notes, in place of the blocks. |
| `-o`, `--out FILE` | Where to write. The default is `repaired.log`, or `repaired.sh` with `--notes`. If it's a folder, or its folder doesn't exist or isn't one, it's refused before the first question. So is a default output that's a symbolic link, even a dangling one, since anyone may have committed that. A link that you give here is followed. |

Without `--upstream`, among the commits that have no cherry-pick trailer or `(original)` note, and share a subject, the original is:

1. one without a backport's tag, such as `[1.2]` or `BACKPORT:`;
2. among those, one on the branch that first appears earliest in the log;
3. among those, the one listed last.

If all have a tag, steps 2 and 3 choose among them all. A commit that's listed under several branches counts under the first, and commits with no branch name count as one branch. You're asked about the others. This is a guess, and it's wrong where the originals' branch isn't exported first.

The output has each commit's hash, subject and trailers, in the log's format. Lines that begin with `#` and `Conflicts:` lists at the end of a message are left out, and don't hide the trailers above them. A list of conflicts is also left out if only one paragraph of trailers follows it, as when you pick a backport that had a conflict. The trailers above and below it then make one block.

Give the output to a later run as the log, with another `--out`, to carry on with what you skipped. If you call a commit an original, its block may not look like one without the cherry-pick line. And a list of conflicts that was kept, because prose follows it, may gain a trailer under it. Such an entry gets the header `Trailers: verbatim`, so that a later run keeps all of the block.

An entry also gets a header such as `Ambiguous: abcdef1` for each ambiguous abbreviation in its cherry-pick lines, once each, in their order and after any other header. A later run takes that abbreviation for ambiguous wherever a trailer names it, even if your answers removed the hashes that made it so. If you skip it again, the header is written again.

Only a commit's last cherry-pick line is followed, so an earlier one, as in a squash, may still name a backport or a hash that the log lacks. Unless you gave or confirmed that hash as an original, you're told on standard error, after the unresolved commits and before you're asked to write:

    Check: 58e6b3a414a1 still names 84a516841ba7

Each pair is listed once, in the order of the output. A check asks nothing, and doesn't change the exit code.

It exits with 0 if the file was written, 1 if you didn't agree to that, 2 for an input that it can't use or an output that it refuses, 3 if writing failed, and 130 after Ctrl-C.

## Upstream lines

Linux stable branches name a backport's source in the text of its message, in one of two forms:

    commit HASH upstream.
    [ Upstream commit HASH ]

The whole line has to be spelled and spaced like that, though the full stop may be missing and the hash may be abbreviated. It counts anywhere in the message, unless it's the subject, is indented, or is below a line that begins `This reverts commit`. If there are several, the first counts, and if the message has a cherry-pick line, none does.

The commit is then read as if its trailer block ended in a cherry-pick line for that hash, with or without `--upstream`. The hash is rewritten, followed and asked about like any other, and the corrected block has git's usual line. A commit that already gives the full, newest hash of an original in the log needs no note.

In a log that this tool wrote, an upstream line that was kept in a trailer block doesn't count again. Such an entry is known by having no `Author:` header, and only a subject and a block.

## Keeping your answers in the repository

Git notes add the repairs to published commits without rewriting them, and the next export carries your answers. In your repository, with the built tool on your path as `pick-repair`:

1. Export with the notes. Until there are some, git warns that the ref is invalid, which is harmless.

       for branch in main stable-2 stable-1; do
         git log --source --no-merges --notes=picks "$branch"
       done > history.log

2. Answer the questions, and agree to write the script.

       pick-repair history.log rewrites.map --upstream main --notes

3. Run it.

       sh repaired.sh

4. Export again, as in step 1. With the same map and options, the next run resolves each commit to the same original, and asks only what you skipped. Limits has two exceptions.

After `set -e`, the script has one line for each note to set:

    git notes --ref=picks add -f -m '(cherry picked from commit HASH)' COMMIT # SUBJECT

A note has the commit's corrected cherry-pick lines, and then `(confirmed)` if its original is outside the log. Or it's just `(original)`, if you called the commit one. A commit gets no line if its message or its note already says just that.

With or without `--notes`, a note's cherry-pick lines replace the message's. They go where the last one stood, or else at the end of the block. `(confirmed)` answers the question about the note's last hash, for every commit that names it. A `picks` note of any other form is refused, with its line.

`git cherry-pick -x` copies a message without its note, so a later pick has the lines that the note took away. They're dropped from it once it's resolved. A line that the note kept, as in a squash, stays.

To take a note back, remove it and export again:

    git notes --ref=picks remove COMMIT

An answer that carried along a chain is in each of those commits' notes, so remove them too. A hash stays confirmed while any note confirms it.

`--notes` needs a log from git. A log that this tool wrote carries no notes, and its repairs look as if they were in the messages, so the script would leave them out.

## Limits

- No question is asked twice in one run. Unlike notes, a written log doesn't record that you confirmed a hash outside the log, or called a backport an original, so a later run on that file asks about those again. If you skip such a hash there, its commits are listed as unresolved.
- If you type a hash outside the log, a later run on the written log takes an unknown abbreviation of it for that hash, even one that you skipped, or for ambiguous if it begins two of them.
- A note is set on a commit's newest hash. While your branches still have the old one, the export doesn't show that note, and its question comes back.
- A note's hashes count toward what an abbreviation stands for. So if you type a hash outside the log, the next run takes an unknown abbreviation of it for that hash, even one that you skipped, or for ambiguous if it begins two of them. A hash that only a note gave stops making an abbreviation ambiguous once that note is replaced.
- A commit that names only a squash gets the squash's last change, and none of its others.
- A chain that an answer redirects may keep its old root's line. If D names A and then C, its chain is C, B, A, and you give C another original, D keeps A's line. A is an original, so there's no check for it.
- Subjects are matched by words, in Chinese and Japanese too. A run without spaces is one word, so changing one character can leave no candidate. You can still type the hash.

## What's proved

The proofs cover working out the repairs. Reading the files and formatting the output are only tested, apart from the small pieces named below.

A commit's chain follows only its last cherry-pick line, so an earlier line may still name a backport or a lost hash. An original is any commit with no such line, even a backport that you skipped. A hash outside the log only counts as one once you've given or confirmed it, in this run or in a note.

**The log and the map**
- Every commit in the log comes out once, under its newest hash, with the subject and trailers of one of its entries. So if the map joins two commits, only one's trailers are kept.
- A rewrite map is refused if and only if it has a cycle, and the hash that's named is on one. Otherwise a full hash is replaced by what its rewrites lead to, and no corrected trailer has a full hash with a rewrite left.

**Upstream lines**
- Both forms, and the first without its full stop, name just the hash that a cherry-pick line would.
- The first upstream line that's found under a message's first line adds one cherry-pick line for its hash, at the end of the block. If none is found, if it's below a line that begins `This reverts commit`, or if there's a cherry-pick line already, the block stays as it is. Finding them in the log is only tested.

**Chains**
- Following a chain always ends. It gives the chain's root whenever there is one, and otherwise says that it's a cycle.
- The lists of cycles are real cycles, in the order of their trailers. Every commit on a cycle is in one, once.

**Corrected blocks**
- If a commit's chain ends at an original, its last cherry-pick line names that original, and the original has no such line.
- Such a commit has no earlier cherry-pick line that names a commit on its chain, or a hash that a note took away from a commit on its chain as exported. Hashes are compared after rewrites.
- An earlier line is only dropped if it names a commit on the chain, before or after your answers, a backport whose own chain, as exported, ends on it, or a hash that a note took away as above. So a squash keeps the cherry-pick lines of its other changes, unless you call it an original. That doesn't hold for upstream lines, since only the first is read.
- An unresolved commit keeps its earlier lines, and its last one names a commit on its chain.
- All other lines of a block come out unchanged and in order.
- Working out the blocks always ends, and can't crash unless memory runs out.
- A cherry-pick line that's written parses back to the same hash.
- An ambiguous abbreviation in a corrected block is marked as that, and a run on the marked commits takes it for ambiguous and leaves it as it is, whatever its map. Writing the marks as headers, once each and in order, and reading them back are only tested.

**Checks**
- The list to check has every cherry-pick line of a resolved commit that doesn't name an original, and nothing else.
- That list goes to the code that prints it before you're asked to write.

**Answers and questions**
- An answer gives its original to every commit whose chain passes through the answered one. Every other commit's corrected entry stays exactly as it was.
- An answer is refused if and only if it's an ambiguous or unknown abbreviation, or would make a cycle. A refused answer changes nothing.
- In one run, no commit is asked about twice, and none is asked about after an answer has carried to it.
- The list of questions has every commit on a cycle, every commit with no trailer that's taken for a backport, and every hash that a last trailer names but the log lacks, unless a note confirms it.

**Notes**
- Putting a note's cherry-pick lines in a block leaves no others there, and keeps the rest of the block in order.
- A `(confirmed)` note confirms just its last hash, and only if the log lacks that and it isn't ambiguous.
- A commit counts as one that you called an original if and only if its note says `(original)`, or you answered with its own hash.
- A note to set has exactly the corrected block's cherry-pick lines. It says `(original)` if and only if the commit was called one, and `(confirmed)` if and only if it's resolved to a hash outside the log. If it's resolved to another commit, the last line names that one.
- A commit is only left without a note to set if one of its entries in the log already says all of that, in its message or in a note under its newest hash.
- A subject is made into a shell comment of one line, for the script. That the script does nothing but set the notes is only tested.

**Writing**
- Nothing is written but the corrected commits or the script of their notes, and only after that's been printed and the confirmation has returned yes. With no terminal, that takes a line that says `y` or `yes`.

## What's only tested

- Reading the log and the map, and formatting the output. Generated messages test that a trailer block is read whole and in order, that lists of conflicts at the end or along a chain change nothing, that the block is the one that a slow model finds, and that whatever is written reads back. One script resolves a real conflict, compares the trailers with git's own, and picks that backport again.
- That no other line is taken for an upstream line, that those in a written log don't count, and that the right message and trailers reach the proved code. Generated messages compare them with a slow model, and with a cherry-pick line in their place. One script follows them in a real repository.
- Reading notes and refusing bad ones, which lines they replace, where their lines go in the block, and that a commit with an `(original)` note isn't asked about.
- The text of the script, and that it has no line that isn't needed. It's compared with a slow model, and generated messages test that nothing else of theirs reaches it.
- The round trip. After every reply of a generated session, the script is applied to the log, and a new run has to give the same originals and ask only what was skipped. One script does it with real git, and with messages that try to escape.
- What an abbreviation stands for, and whether it's ambiguous. The proofs take that as given, unless it's marked. Generated logs of hashes that begin alike test that one that's left ambiguous stays so in later runs on the written log, and is asked about if a last line names it.
- Which commits count as backports, and which entry's message and branch are kept for a commit that's listed twice. Each is tested against a model of its rule.
- That chained and rewritten trailers are asked about, that the walk reaches every question, and which other piled trailers are dropped.
- Passing the files, the options and your replies to the proved code, and printing the blocks. What's printed has control characters and invalid UTF-8 replaced, and the trailers in a written log don't.
- Which outputs are refused. Generated paths test that each is either written, or refused before any question with nothing created.
- That without `--out` no file is written through a link. Links of each kind are made before and during a run, and one script tries real ones.
- Which originals are offered. They're compared with a slow model at each question, for subjects that match perfectly or not at all.
- The ranking, the menus, and the wording of the reports, including the printed cycles and what's unresolved. The printed checks and their order are compared with the printed blocks, on generated logs and replies.

Whole sessions are compared with a slow model after every reply, on logs of five commits with piled trailers, squashes, other trailers, abbreviations, upstream lines, notes and several subjects, with and without an upstream. Scripts run the built tool on a real repository, and on chains that are 100,000 long.

A log of 1.1 million commits with a million rewrites took 12 to 15 seconds and 1.9 GB, with or without notes. Each question adds about a third of a second.
