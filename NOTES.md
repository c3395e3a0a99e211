# Notes

## Open questions about the spec
- **How is a missing trailer told from an original?** Both have no trailer. With `--upstream BRANCH`, every commit without one on another branch is asked about. Without it, only one that repeats another's subject is, so a backport that was reworded goes unnoticed.
- **What is "writing them out"?** Here it's saving the printed blocks to one file, which is itself a log that the tool can read. No repository is touched.
- **Are chained and rewritten trailers questions?** The spec both asks about every problem commit and says how these two kinds resolve. They're asked last, with the resolved root as the first choice, and they resolve to it if they're skipped.

## Rules that must always hold
1. A commit resolves to the end of its chain: a commit with no trailer of its own.
2. A cycle of trailers is reported, and never followed forever.
3. A rewritten hash is replaced by its newest rewrite, however many rewrites there were.
4. An answer changes exactly the commits whose chains pass through the commit that I answered for.
5. I'm never asked the same question twice.
6. A trailer line that's written reads back as the same hash.
7. Nothing is written until I say yes.
