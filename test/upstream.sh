#!/bin/sh
# Follows upstream lines in a real repository, and overrides one with a note.
set -eu
. "$(dirname "$0")/repository.sh"

change 'Start the project' -s > /dev/null
git branch stable
leak=$(change 'parser: fix a leak' -s)

git checkout -q stable
backport=$(change "parser: fix a leak\n\ncommit $leak upstream.\n\nSome words." -s)
chained=$(change "parser: fix a leak\n\n[ Upstream commit $(echo "$backport" | cut -c 1-12) ]" -s)

# No line counts that's below what's reverted, is quoted, or is in another kind of note.
revert=$(change "Revert it\n\nThis reverts commit $backport which is\ncommit $leak upstream." -s)
quoting=$(change "Say where it came from\n\n\tcommit $leak upstream." -s)
git notes --ref=review add -m "commit $leak upstream." "$quoting"

export_log 'main stable' --notes=review
printf 'o\no\ns\ny\n' | repair --out ../first.log > ../out
test "$(grep -c "(cherry picked from commit $leak)" ../first.log)" = 2
grep -q "^\[1/3\] $(echo "$revert" | cut -c 1-12)" ../err
grep -q "^\[2/3\] $(echo "$quoting" | cut -c 1-12)" ../err

printf 'o\no\ns\ny\n' | repair --notes --out ../repaired.sh > ../out
sh ../repaired.sh
test "$(git notes --ref=picks list | wc -l)" -eq 3
test "$(git notes --ref=picks show "$chained")" = "(cherry picked from commit $leak)"

# The next run has the same blocks, and nothing to ask.
export_log 'main stable' --notes=review
echo y | repair --out ../second.log > ../out
cmp ../first.log ../second.log

git notes --ref=picks add -m '(original)' "$backport"
export_log 'main stable' --notes=review
echo y | repair --out ../third.log > ../out
test "$(grep -c 'cherry picked' ../third.log)" = 1
