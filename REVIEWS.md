# Reviews

## 2027-01-07, at ff63b1e
I found one bug, which needs two hashes that begin alike.

### Bug: a skipped ambiguous abbreviation gets a wrong original when you carry on from a written log
The log has these four commits. Pad each hash that ends in `…` with zeros, to 40 digits.

| Commit | Branch | Subject | Its cherry-pick line names |
|-|-|-|-|
| `abcdef11…` | main | docs: typo | |
| `b…` | main | net: fix leak | |
| `c…` | s2 | net: fix leak | `abcdef12…`, which the log lacks |
| `d…` | s1 | net: fix leak | `abcdef1`, just those seven digits |

Skip the question about `abcdef1`, answer the one about `abcdef12…` with `b…`, and carry on as README.md says:

    printf 's\n1\ny\n' | tmp/main history.log --upstream main
    echo y | tmp/main repaired.log --upstream main --out second.log

**The right answer.** The first run lists `d…` as unresolved and writes `abcdef1`. The second should keep that line, and ask again. By rule 10 a written log reads as the same trailers, and README.md says that a later run carries on with what you skipped. NOTES.md guards against just this for notes, and no limit allows it for a written log.

**What it did.** The second run asked nothing, warned of nothing and exited with 0. It wrote that `d…` was picked from `abcdef11…`, the unrelated "docs: typo".

A milder form also breaks rule 10. Skip an unknown abbreviation, and for another commit type a full outside hash that begins with it. A run on the written log then lengthens the skipped line to that hash. README.md gives that limit only for notes.

### For the owner to decide
Each of these follows README.md, NOTES.md or a ticket, so none is a bug. I saw each one, and none gives a warning.
1. **A stable revert becomes a backport of the fix that it removes.** `This reverts commit X which is` / `commit Y upstream.` resolves to Y with no question. If Y is abbreviated, the script records that in a note. README.md's override then fails with "Found existing notes", since it lacks `-f`.
2. **A script can overwrite your decisions.** Export without `--notes=picks`, as README.md's first command does, and run with `--notes`. The script replaced the `(original)` note that I had put on that revert. Only git said so, after the fact.
3. **`--notes` on a written log leaves out its repairs.** It offered a script of just `set -e`, where git's own log gave a note.
4. **A squash with several upstream lines keeps only the first.** The others are in no block and no check, though a squash's cherry-pick lines are all kept.
5. **Two commits that the map joins keep one message,** as after a rebase that squashes them, if the log is from before it. The other's cherry-pick line and sign-off are gone.
6. **A commit that names only a squash loses the squash's other changes.** Its line, which was right, is replaced by one for the last change alone.
7. **A skipped backport with no trailer counts as an original.** Neither it nor a commit that was picked from it is listed as unresolved or to check.
8. **A redirected chain may name two originals,** the old one and your answer, as README.md's Limits says.
9. **An upstream line alone in the last paragraph hides the sign-offs above it,** since that paragraph is prose. The corrected block has just the cherry-pick line.

### What else I tried
- The 23 examples and the ticket's 7 cases, which all match.
- 8,000 random logs with upstream lines, squashes, lists of conflicts, maps and colliding abbreviations, for up to three rounds each. I compared them with cherry-pick lines in place of the upstream lines, with a run on the written log, and with a run after the notes. The first never differed. In the others, a last line differed in 10 logs, and the three that I read were the milder form above. Earlier lines differed more often, and in those that I read they had moved or been dropped as NOTES.md allows.
- A real repository, with the round trip of notes, a log inside a message, and several of `git log`'s formats. Those that it can't read are refused with a line number.
- Outputs that are links to the input, a pipe and devices, an empty log, a log through a pipe, and a log cut short in a message, which is read as far as it goes.
- The menus in a terminal, with filtering, Esc, Ctrl-C and a window of four rows.
- A log the size of the kernel's: 2.8 GB, with 1.2 million originals and 50,000 backports on two stable branches. It took 15 seconds and 4.4 GB, and about 0.2 seconds more for each question.
