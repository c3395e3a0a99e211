#!/bin/sh
# Resolves a real conflict, and expects the backport to keep the trailers that git gives it, and to
# pass them on when it's picked again.
set -eu
. "$(dirname "$0")/repository.sh"

echo base > a.c
git add a.c
git commit -q -m "Start the project"
git branch stable
echo fixed > a.c
git commit -q -a -s -m "parser: fix a leak" -m "Reviewed-by: Bo <bo@example.com>"

git checkout -q stable
echo other > a.c
git commit -q -a -m "Release 1.0.1"
git cherry-pick -x main > /dev/null 2>&1 && { echo "expected a conflict"; exit 1; }
echo resolved > a.c
git commit -q -a --no-edit

for branch in stable main; do git log -1 --source "$branch"; done > ../history.log
for branch in stable main; do git log -1 --format='%s%n%(trailers)' "$branch"; done | grep . > ../expected
cd ..
grep -q '# Conflicts:' history.log

echo y | "$PROGRAM" history.log > out 2> err
sed -n 's/^    //p' out | diff expected -

# Picks the backport as it is, and again without its list of conflicts.
cd repo
git config user.name Cy
git checkout -q -b tidy
git commit -q --amend --no-edit --cleanup=strip
for source in stable tidy; do
  git checkout -q -b "from-$source" stable~1
  git cherry-pick -x -s "$source" > /dev/null
  for branch in main "$source" "from-$source"; do git log -1 --source "$branch"; done > "../$source.log"
done
cd ..
test "$(grep -c '# Conflicts:' stable.log)" = 2
test "$(grep -c '# Conflicts:' tidy.log)" = 0

for source in stable tidy; do
  printf 's\ny\n' | "$PROGRAM" "$source.log" > out 2> err
  sed -n 's/^    //p' out > "$source.blocks"
done
diff tidy.blocks stable.blocks
test "$(grep -c 'Signed-off-by: Ann' stable.blocks)" = 3
