#!/bin/sh
# Repairs the log of a real repository, exported as README.md says.
set -eu
. "$(dirname "$0")/repository.sh"

# Commits a new file with this subject, and prints the commit's hash.
add_file() {
  echo "$1" > "$1"
  git add "$1"
  change "$2" -s
}

add_file base "Start the project" > /dev/null
git branch stable-1
git branch stable-2
leak=$(add_file leak "parser: fix a memory leak")
old_crash=$(add_file crash "lexer: fix a crash")

git checkout -q stable-2
git cherry-pick "$leak" > /dev/null
git commit -q --amend -m "[2.x] Fix the parser's memory leaks"
git cherry-pick -x "$old_crash" > /dev/null
git checkout -q stable-1
add_file version "Release 1.0.1" > /dev/null
git cherry-pick -x stable-2~1 stable-2 > /dev/null

git checkout -q main
git commit -q --amend -m "lexer: fix a crash on empty input"
crash=$(git rev-parse HEAD)
echo "$old_crash $crash" > ../rewrites.map

export_log 'main stable-2 stable-1'
cd ..

# The questions are about the release, the leak and the rewritten crash.
printf 's\n1\n1\ny\n' | "$PROGRAM" history.log rewrites.map --upstream main > out 2> err
diff out repaired.log
test "$(grep -c '^\[./3\]' err)" = 3
test "$(grep -c '^commit ' out)" = 8
test "$(grep -c 'cherry picked' out)" = 4
test "$(grep -c "(cherry picked from commit $leak)" out)" = 2
test "$(grep -c "(cherry picked from commit $crash)" out)" = 2
test "$(grep -c 'Signed-off-by: Ann' out)" = 5
