# pick-repair

Repairs `(cherry picked from commit …)` trailers that are missing, point at another backport, or name a hash that was since rewritten. It asks about each broken one, offers the likely originals by subject, and carries your answer to every commit that was picked from that one. Then it prints every commit's corrected trailer block, and asks before it writes them to a file. It never touches your repository.

## Running it

Build it, and try the example:

    stet build
    tmp/main example/history.log example/rewrites.map --upstream main

Pick an original from the menu, type a hash, or skip. With no terminal it reads the answers as lines: a number, a hash, `s` to skip or `q` to skip the rest, and then `y` to write.

    printf '1\nq\ny\n' | tmp/main example/history.log example/rewrites.map --upstream main

To export your own log:

    for branch in main stable-2 stable-1; do git log --source --no-merges "$branch"; done > history.log

| Argument | |
|-|-|
| `LOG` | What `git log` prints by default, with full hashes. |
| `MAP` | Optional. Two full hashes on each line, `OLD NEW`, as in git-filter-repo's `commit-map`. |
| `-u`, `--upstream BRANCH` | The branch that has the originals. Any other commit with no trailer is asked about. This needs a log made with `--source`. Without it, a commit with no trailer is only asked about if it repeats another's subject, as below. |
| `-o`, `--out FILE` | Where to write. The default is `repaired.log`. |

Without `--upstream`, among the commits that have no cherry-pick trailer and share a subject, the original is:

1. one without a backport's tag, such as `[1.2]` or `BACKPORT:`;
2. among those, one on the branch that first appears earliest in the log;
3. among those, the one listed last.

If all have a tag, steps 2 and 3 choose among them all. A commit that's listed under several branches counts under the first, and commits with no branch name count as one branch. You're asked about the others. This is a guess, and it's wrong where the originals' branch isn't exported first.

The output has each commit's hash, subject and trailers, in the log's format. Lines that begin with `#` and `Conflicts:` lists at the end of a message are left out, and don't hide the trailers above them. Give the output to a later run as the log, to carry on with what you skipped. If you call a commit an original, its block may not look like one without the cherry-pick line. Such an entry gets the header `Trailers: verbatim`, so that a later run keeps all of the block.

It exits with 0 if the file was written, 1 if you didn't agree to that, 2 for an input that it can't use, 3 if writing failed, and 130 after Ctrl-C.

## What's proved

- Following a chain always ends. It gives the chain's root whenever there is one, and otherwise says that it's a cycle.
- An answer gives its root to every chain that passes through the answered commit, and every other chain keeps the root that it had. An answer that would make a cycle is refused.
- Once a rewrite map is accepted, a hash is replaced by what its rewrites lead to, and that hash has no further rewrite.
- A cherry-pick line that's written parses back to the same hash.
- No file is written until the trailers have been printed and the confirmation has returned yes.

## What's only tested

The first two proofs are about commits as numbers with links. Making those links from the log, and turning the roots back into trailer blocks, are tested against a model and on a real repository. The model also checks that each fault is asked about, and none twice.

Generated messages test that a trailer block is read whole and in order, that a list of conflicts at the end changes nothing, and that any block that's written reads back. One script resolves a real conflict, and compares the trailers with git's own. The guess at the original without `--upstream` is tested against a model of its rule.

Also only tested: reading the rest of the log, reading the map, refusing a cycle of rewrites, listing a cycle's commits, abbreviations, the ranking, and reading your answers.

A log of 1.1 million commits with a million rewrites took 7 seconds and 1.5 GB, and a quarter of a second more for each question.
