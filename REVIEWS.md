# Reviews

## 2027-01-07, at ff63b1e
I found one bug, which needs two hashes that begin alike.

### Bug: a skipped ambiguous abbreviation gets a wrong original when you carry on from a written log
The log has these four commits. Pad each hash that ends in `…` with zeros, to 40 digits.

| Commit | Branch | Subject | Its cherry-pick line names |
|-|-|-|-|
| `abcdef11…` | main | docs: typo | |
| `b…` | main | net: fix leak | |
| `c…` | s2 | net: fix leak | `abcdef12…`, which the log lacks |
| `d…` | s1 | net: fix leak | `abcdef1`, just those seven digits |

Skip the question about `abcdef1`, answer the one about `abcdef12…` with `b…`, and carry on as README.md says:

    printf 's\n1\ny\n' | tmp/main history.log --upstream main
    echo y | tmp/main repaired.log --upstream main --out second.log

**The right answer.** The first run lists `d…` as unresolved and writes `abcdef1`. The second should keep that line, and ask again. By rule 10 a written log reads as the same trailers, and README.md says that a later run carries on with what you skipped. NOTES.md guards against just this for notes, and no limit allows it for a written log.

**What it did.** The second run asked nothing, warned of nothing and exited with 0. It wrote that `d…` was picked from `abcdef11…`, the unrelated "docs: typo".

A milder form also breaks rule 10. Skip an unknown abbreviation, and for another commit type a full outside hash that begins with it. A run on the written log then lengthens the skipped line to that hash. README.md gives that limit only for notes.

### For the owner to decide
Each of these follows README.md, NOTES.md or a ticket, so none is a bug. I saw each one, and none gives a warning.
1. **A stable revert becomes a backport of the fix that it removes.** `This reverts commit X which is` / `commit Y upstream.` resolves to Y with no question. If Y is abbreviated, the script records that in a note. README.md's override then fails with "Found existing notes", since it lacks `-f`.
2. **A script can overwrite your decisions.** Export without `--notes=picks`, as README.md's first command does, and run with `--notes`. The script replaced the `(original)` note that I had put on that revert. Only git said so, after the fact.
3. **`--notes` on a written log leaves out its repairs.** It offered a script of just `set -e`, where git's own log gave a note.
4. **A squash with several upstream lines keeps only the first.** The others are in no block and no check, though a squash's cherry-pick lines are all kept.
5. **Two commits that the map joins keep one message,** as after a rebase that squashes them, if the log is from before it. The other's cherry-pick line and sign-off are gone.
6. **A commit that names only a squash loses the squash's other changes.** Its line, which was right, is replaced by one for the last change alone.
7. **A skipped backport with no trailer counts as an original.** Neither it nor a commit that was picked from it is listed as unresolved or to check.
8. **A redirected chain may name two originals,** the old one and your answer, as README.md's Limits says.
9. **An upstream line alone in the last paragraph hides the sign-offs above it,** since that paragraph is prose. The corrected block has just the cherry-pick line.

### What else I tried
- The 23 examples and the ticket's 7 cases, which all match.
- 8,000 random logs with upstream lines, squashes, lists of conflicts, maps and colliding abbreviations, for up to three rounds each. I compared them with cherry-pick lines in place of the upstream lines, with a run on the written log, and with a run after the notes. The first never differed. In the others, a last line differed in 10 logs, and the three that I read were the milder form above. Earlier lines differed more often, and in those that I read they had moved or been dropped as NOTES.md allows.
- A real repository, with the round trip of notes, a log inside a message, and several of `git log`'s formats. Those that it can't read are refused with a line number.
- Outputs that are links to the input, a pipe and devices, an empty log, a log through a pipe, and a log cut short in a message, which is read as far as it goes.
- The menus in a terminal, with filtering, Esc, Ctrl-C and a window of four rows.
- A log the size of the kernel's: 2.8 GB, with 1.2 million originals and 50,000 backports on two stable branches. It took 15 seconds and 4.4 GB, and about 0.2 seconds more for each question.

## 2027-01-07, second review, at 3c281b4
The code is as it was, so the bug and the gaps above still stand. I looked at what's offered, and at a repository that keeps changing between runs. I found one small bug, in a question. No block that I saw broke a rule.

### Bug: "No commit has a similar subject" when one has the very same subject
Pad each hash with zeros, to 40 digits.

| Commit | Branch | Subject | Its cherry-pick line names |
|-|-|-|-|
| `a…` | main | parser: plug a hole | |
| `b…` | s2 | Fix memory leak | `a…` |
| `c…` | s1 | Fix memory leak | |

    printf 'o\ny\n' | tmp/main history.log --upstream main --notes

**The right answer.** `b…` has exactly the subject of `c…`, so the question mustn't say that no commit has a similar one. NOTES.md lets the menu hold only roots, but that doesn't make the sentence true. Whether `a…` should be offered through `b…` is for the owner.

**What it did.** It printed "No commit has a similar subject.", and its only choices were to call `c…` the original or to skip. If you believe it and choose `o`, the script notes the backport as `(original)`, and it's never asked about again.

It says the same in two other cases:
- Neither `b…` nor `c…` has a trailer. The question about `c…` offers `b…` at 100%. Type the hash of `a…`, and the next question says that no commit has a subject like that of `b…`.
- The commit with the same subject is on main, and was itself picked from a confirmed hash outside the log.

### For the owner to decide
None of these goes against SPEC.md, README.md or NOTES.md. I saw each one.
1. **A rebase that copies a commit turns a right trailer into a wrong one.** I backported main's A with `git rebase --onto`, and took the map from git's post-rewrite hook. The log had both A and its copy, but the copy was shown as being on main, A was left out, and another branch's line for A was changed to the copy. An amend that I undid with `git reset` likewise gave a note that names the abandoned commit. Each is asked about as an ordinary rewrite, and skipping accepts it. Nothing says that the old hash is still on main.
2. **A line that a note replaced comes back in later picks.** B names a lost hash, I answer A, and run the script. Then I pick B with `-x`, which copies B's message and not its note. The new commit's note names both the lost hash and A, with a check, though it names just A if it's there in the first run. If B's old line named the wrong original, and I corrected that by a note of my own, the new commit names both originals with no check.
3. **A note silently overrules a message that was corrected later.** With `notes.rewriteRef` set, I amended a noted commit to name another original. Git copied the note, and the block still named the old one.
4. **The real original can be crowded out of the menu, with no sign that there are more.** `[1.x] Update translations (#1) (#31)` was offered `(#9)` down to `(#3)`, all at 100%, and not `(#1)`. With eight backports that lack trailers and differ a little from their original, all seven choices were other backports, even with `--upstream`.
5. **With `2> file`, a terminal gets menus without their questions.** That's the natural way to keep the checks. The menus move to standard output and still take answers, but only the file says which commit each is about.
6. **The default output follows a link.** With `repaired.log` a link to another file, that file was replaced, and the question doesn't name its target. README.md has you run the tool inside a repository, where someone else may have committed such a link.
7. **Another comment character hides sign-offs.** With `core.commentChar` set to `;`, a backport that ends in `; Conflicts:` lost its sign-off, which git itself still lists as a trailer.
8. **Without `--upstream`, a backport goes unnoticed if the only other commit with its subject has a trailer,** as with `c…` above.

### What else I tried
- Real repositories, one of them SHA-256, with amends, rebases and new picks between rounds of notes. `git merge --squash` indents its cherry-pick lines, so they're ignored, as NOTES.md says. Git's export turns a tab in a trailer into spaces.
- A terminal with standard output or standard error redirected or piped, the history of typed hashes, a hash typed into the menu, and Ctrl-D.
- About thirty command lines, most with odd names for the output. Also a closed or full standard output, a closed standard error, and standard output sent to the output file.
- Accented branch names and trailers, Chinese subjects, a revert, and repeated subjects on main.
- A log of 6 GB, with 1.2 million originals and six stable branches. It took 23 seconds and 8.3 GB, with six questions.
