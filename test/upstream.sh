#!/bin/sh
# Follows upstream lines in a real repository, and overrides one with a note.
set -eu
command -v git > /dev/null || { echo "git isn't installed" > "$SKIP_FILE"; exit 0; }

export GIT_CONFIG_GLOBAL=/dev/null GIT_CONFIG_NOSYSTEM=1
git init -q repo
cd repo
git checkout -q -b main
git config user.name Ann
git config user.email ann@example.com

# Makes a commit with this message, which is a format for printf, and prints its hash.
change() {
  printf "$1" | git commit -q -s --allow-empty -F -
  git rev-parse HEAD
}

export_log() {
  for branch in main stable; do
    git log --source --no-merges --notes=picks --notes=review "$branch" 2> /dev/null
  done > ../history.log
}

repair() { "$PROGRAM" ../history.log --upstream main "$@" > ../out 2> ../err; }

change 'Start the project' > /dev/null
git branch stable
leak=$(change 'parser: fix a leak')

git checkout -q stable
backport=$(change "parser: fix a leak\n\ncommit $leak upstream.\n\nSome words.")
chained=$(change "parser: fix a leak\n\n[ Upstream commit $(echo "$backport" | cut -c 1-12) ]")

# No line counts that's below what's reverted, is quoted, or is in another kind of note.
revert=$(change "Revert it\n\nThis reverts commit $backport which is\ncommit $leak upstream.")
quoting=$(change "Say where it came from\n\n\tcommit $leak upstream.")
git notes --ref=review add -m "commit $leak upstream." "$quoting"

export_log
printf 'o\no\ns\ny\n' | repair --out ../first.log
test "$(grep -c "(cherry picked from commit $leak)" ../first.log)" = 2
grep -q "^\[1/3\] $(echo "$revert" | cut -c 1-12)" ../err
grep -q "^\[2/3\] $(echo "$quoting" | cut -c 1-12)" ../err

printf 'o\no\ns\ny\n' | repair --notes --out ../repaired.sh
sh ../repaired.sh
test "$(git notes --ref=picks list | wc -l)" -eq 3
test "$(git notes --ref=picks show "$chained")" = "(cherry picked from commit $leak)"

# The next run has the same blocks, and nothing to ask.
export_log
echo y | repair --out ../second.log
cmp ../first.log ../second.log

git notes --ref=picks add -m '(original)' "$backport"
export_log
echo y | repair --out ../third.log
test "$(grep -c 'cherry picked' ../third.log)" = 1
