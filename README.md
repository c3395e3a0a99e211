# pick-repair

When you backport a commit, `git cherry-pick -x` adds a trailer, `(cherry picked from commit …)`, that names the original. On old stable branches, some of these are missing, some name another backport, and some name a hash that was since rewritten.

This tool reads an exported log, asks you about each broken trailer, and offers the likely originals by subject. Each answer carries to every commit that was picked from that one. It then prints the corrected trailers, or a script that records them as git notes, and asks before it writes that to a file. The tool itself never touches your repository.

## An example

Build the tool, and run it on the sample log:

    stet build
    printf '1\nq\ny\n' | tmp/main example/history.log example/rewrites.map --upstream main

The three answers take the first choice, skip the other questions, and agree to write `repaired.log`. This is the first question:

    [1/3] f029f3195400 [2.x] Fix the parser's memory leaks (stable-2)
    It has no cherry-pick trailer.
      1)  84% 065c5c297f3c parser: fix a memory leak (main)
      2)  47% ade974f8f9c6 cache: fix a memory leak on eviction (main)
      o) This commit is the original
      s) Skip
      q) Skip all the rest
    Pick one, or type a hash:
    The original is 065c5c297f3c parser: fix a memory leak (main). This carries to 1 more commit.

The tool then prints a block for every commit. This commit was picked from `f029f3195400`, and now names the original that you chose:

    commit 3028646b4cfcf84756a89dd6284c281bbae23ecc	stable-1

        [1.x] Fix the parser's memory leaks

        Signed-off-by: Ann Lee <ann@example.com>
        (cherry picked from commit 065c5c297f3c4990036a488c5b6c2a73075d439b)

Leave out the `printf` to answer from menus in a terminal. The choice `o` says that a commit is itself an original, as a release commit is, or that a hash outside the log is right.

## Repairing your repository

Git notes add the repairs to published commits without rewriting them. These steps assume that the built tool is on your path as `pick-repair`.

1. Export the log, with the originals' branch first. Always include `--notes=picks`, since a script made from a log without it overwrites the notes that you have. Until there are some, git gives a harmless warning that the ref is invalid.

       for branch in main stable-2 stable-1; do
         git log --source --no-merges --notes=picks "$branch"
       done > history.log

2. Answer the questions, and agree to write the script. Leave out `rewrites.map` if no history was rewritten.

       pick-repair history.log rewrites.map --upstream main --notes

3. Run the script.

       sh repaired.sh

To carry on later, begin again at step 1. With the same map and options, you're only asked what you skipped, apart from the cases under Limits.

| Argument | Meaning |
|-|-|
| `LOG` | This is git's default log format, with full hashes. Only its `picks` notes are read. |
| `MAP` | This optional file has two full hashes on each line, `OLD NEW`, like git-filter-repo's `commit-map`. |
| `-u`, `--upstream BRANCH` | This branch has the originals, so you're asked about any other commit with no trailer. The log has to be made with `--source`. |
| `--notes` | The output is a script that sets git notes, in place of the blocks. |
| `-o`, `--out FILE` | The output goes here, in place of `repaired.log`, or `repaired.sh` with `--notes`. |

The tool exits with 0 if it wrote the file, 1 if you didn't agree to that, 2 for an input or an output that it refuses, 3 if writing failed, and 130 after Ctrl-C.

## What's proved

The proofs cover working out the repairs, from a log that has been read. A commit's *chain* follows its last cherry-pick line from commit to commit. An *original* is a commit with no such line, or a hash outside the log that you gave or confirmed. A commit is *resolved* if its chain ends at one.

- Every commit comes out once, under its newest hash, with the subject and trailers of one of its entries. No full hash in a cherry-pick line has a rewrite left. A map's rewrites are refused just when they form a cycle.
- Following a chain always ends, at its root if it has one. Every cycle is found, once.
- A resolved commit's last cherry-pick line names its original, and an original has no such line. Lines of other kinds come out unchanged and in order.
- A resolved commit keeps no earlier line that names a commit on its chain, or a hash that a note took away from its exported chain. It loses no line that's unrelated to its chain, so a squash keeps the cherry-pick lines of its other changes, unless you call it an original. An unresolved commit keeps all of its earlier lines.
- The list to check has just the lines of resolved commits that name no original.
- An answer gives its original to the commits whose chains pass through the answered one, and changes no others. It's refused, and changes nothing, just when it's an ambiguous or unknown abbreviation or would make a cycle.
- The list of questions covers every cycle, every commit with no trailer that's taken for a backport, and every unconfirmed hash that a last line names and the log lacks. In one run, no commit is asked about twice, or after an answer has carried to it.
- A note to set has exactly the corrected cherry-pick lines, and says `(original)` or `(confirmed)` just when that applies. A commit only goes without one if the log already says all of that.
- A cherry-pick line that's written parses back to the same hash, and an upstream line that counts stands for such a line.
- Nothing is written but the corrected log or the script, and only after it has been printed and the confirmation has returned yes.

## What's only tested

- Reading the log, the map and the notes is only tested. That includes finding trailer blocks and upstream lines, and what an abbreviation stands for.
- So is the text of the output: that a written log reads back, that the script does nothing but set notes, and that the next export keeps your answers.
- So are the choices of which commits count as backports, which of a commit's entries is kept, which other earlier lines are dropped, and which originals are offered in what order.
- So is the rest of a run: that chained and rewritten trailers are asked about, that every question is reached, that your files and replies get to the proved code, and the menus and reports.
- So are the refused outputs, and that no file is written through a link without `--out`.

Generated sessions of five commits are compared with a slow model after every reply. Scripts run the built tool on real repositories, and on chains that are 100,000 long. A log of 1.1 million commits with a million rewrites took 10 to 16 seconds and under 2 GB, and each question adds about a third of a second.

## Finer rules

[NOTES.md](NOTES.md) has the rules that are finer still.

### Without `--upstream`

A commit with no trailer is then only asked about if it repeats another's subject, so a reworded backport goes unnoticed. Among the commits that share a subject, and have no cherry-pick trailer or `(original)` note, the tool guesses that the original is:

1. one without a backport's tag, such as `[1.2]` or `BACKPORT:`, if there is one;
2. among those, one on the branch that first appears earliest in the log;
3. among those, the one listed last.

### Squashes

Only a commit's last cherry-pick line is followed, so an earlier one may still name a backport, or a hash that the log lacks and that you haven't given or confirmed. Before you're asked to write, standard error lists the unresolved commits, and then each such line of a resolved one:

    Check: 58e6b3a414a1 still names 84a516841ba7

### Upstream lines

Linux stable branches name a backport's source in the text of its message, in one of two forms:

    commit HASH upstream.
    [ Upstream commit HASH ]

The whole line has to be spelled and spaced like that, though the full stop may be missing and the hash may be abbreviated. The first one counts that isn't the subject, indented, or below a line that begins `This reverts commit`. None counts if the message has a cherry-pick line. The commit is then read as if its trailer block ended in a cherry-pick line for that hash.

### Notes

A note has a commit's corrected cherry-pick lines, and then `(confirmed)` if its original is outside the log. If you called the commit an original, the note is just `(original)`. The script has one line for each commit whose message or note doesn't already say that:

    git notes --ref=picks add -f -m '(cherry picked from commit HASH)' COMMIT # SUBJECT

With or without `--notes`, a note's cherry-pick lines replace the message's. A hash stays confirmed, for every commit that names it, while any note confirms it. To take an answer back, remove the note of each commit that it carried to, and export again:

    git notes --ref=picks remove COMMIT

### Written logs

Without `--notes`, the output is itself a log. Give it to a later run, with another `--out`, to carry on with what you skipped. Its `Trailers: verbatim` and `Ambiguous:` headers are there so that it reads back the same. Don't use `--notes` on it, since its repairs look as if they were in the messages, and the script would leave them out.

### Refused outputs

Before the first question, the tool refuses an output that's an input or a folder, or whose folder doesn't exist or isn't one. It also refuses a default output that's a symbolic link, even a dangling one, since anyone may have committed that. A link that you name with `--out` is followed.

## Limits

These can give a wrong or incomplete block:

- A map from git's post-rewrite hook also has copied commits and undone amends, which can make a right trailer wrong.
- A note overrules a message that was corrected later.
- A squash's later upstream lines aren't read, and a commit that names only a squash gets just the squash's last change.
- Commits that the map joins keep only one message.
- A skipped backport with no trailer counts as an original.
- Sign-offs are hidden by a comment character other than `#`, or by an upstream line alone in the last paragraph.
- A chain that an answer redirects may keep an earlier line for its old root, with no check.

These affect the questions:

- The menu has at most seven choices, which can crowd out the real original. Subjects are matched by words, in Chinese and Japanese too, so one changed character in a run without spaces can leave no choice at all. You can still type the hash.
- Without `--upstream`, a backport goes unnoticed if the only other commit with its subject has a trailer.
- With standard error redirected, a terminal gets menus without their questions.

These affect a later run:

- Unlike notes, a written log doesn't record that you confirmed a hash outside the log, or called a backport an original, so you're asked about those again.
- A note is set on a commit's newest hash. While your branches still have the old one, the export doesn't show that note, and its question comes back.
- If you type a hash outside the log, a later run on the notes or the written log takes an unknown abbreviation of it for that hash, even one that you skipped, or for ambiguous if it begins two of them. Likewise, a hash that only a note gave stops making an abbreviation ambiguous once that note is replaced.
