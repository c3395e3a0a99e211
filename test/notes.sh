#!/bin/sh
# Makes README.md's round trip in a real repository, whose messages try to escape from the script.
set -eu
. "$(dirname "$0")/repository.sh"

state() { git for-each-ref refs/heads refs/tags; git notes list; ls -A . ..; }

change 'Start the project' > /dev/null
git branch stable
leak=$(change 'parser: fix a leak')
lost=$(printf 'f%039d' 0)

git checkout -q stable
backport=$(change '[1.x] parser: fix a leak')
chained=$(change "\$(touch x); \`touch y\` \\\\\n\n(cherry picked from commit $backport)")
confirmed=$(change "'; touch x; '\n\n(cherry picked from commit $lost)")
release=$(change 'Release\rtouch x\033[2J \377\nEOF\ntouch y\n\nNotes (picks):\n    (confirmed)')
change '' > /dev/null
skipped=$(change 'Not sure')
git notes add -m "Another kind of note" "$backport"

answers='1\no\no\no\ns\ny\n'
export_log 'main stable'
printf "$answers" | repair --out ../first.log > ../out
printf "$answers" | repair --notes --out ../repaired.sh > ../out
cmp ../out ../repaired.sh

before=$(state)
sh ../repaired.sh
test "$(state)" = "$before"
test "$(git notes --ref=picks list | wc -l)" -eq 5
test "$(git notes --ref=picks show "$chained")" = "(cherry picked from commit $leak)"
test "$(git notes --ref=picks show "$confirmed" | tail -1)" = "(confirmed)"
test "$(git notes --ref=picks show "$release")" = "(original)"

# The next run has the same blocks and nothing to set, and only asks what was skipped.
export_log 'main stable'
printf 's\ny\n' | repair --out ../second.log > ../out
cmp ../first.log ../second.log
test "$(printf 's\nn\n' | repair --notes)" = "set -e"
grep -q "^\[1/1\] $(echo "$skipped" | cut -c 1-12)" ../err

# A note that's taken back is asked about again.
git notes --ref=picks remove "$release" 2> /dev/null
export_log 'main stable'
printf 'q\ny\n' | repair --out ../second.log > ../out
grep -q "^\[1/2\] $(echo "$release" | cut -c 1-12)" ../err
