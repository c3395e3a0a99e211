#!/bin/sh
# Runs a chain, a cycle and a series of rewrites that are each 100,000 long. Following each commit's
# chain separately would take minutes.
set -eu

awk -v n=100000 'BEGIN {
  entry = "commit %s%039d\t%s\n\n    Fix leak %d\n"
  pick = "\n    (cherry picked from commit %s%039d)\n"
  printf entry, "a", 0, "main", 0 > "log"
  printf entry, "b", 0, "v1", 0 > "log"
  for (i = 1; i <= n; i++) {
    printf entry pick, "b", i, "v1", i, "b", i - 1 > "log"
    printf entry pick, "c", i, "v2", i, "c", i % n + 1 > "log"
    printf "d%039d d%039d\n", i - 1, i > "map"
  }
  printf "d%039d a%039d\n", n, 0 > "map"
}'

# The cycle is answered with the oldest of the rewritten hashes, and the chain from the menu.
printf 'd%039d\n1\ny\n' 0 | "$PROGRAM" log map --upstream main > out 2> err
test "$(grep -c "(cherry picked from commit $(printf 'a%039d' 0))" repaired.log)" = 200001
test "$(grep -c 'Pick one' err)" = 2

# The same answers as notes, which the next run reads, and has nothing to ask or to set.
printf 'd%039d\n1\ny\n' 0 | "$PROGRAM" log map --upstream main --notes > out 2> err
test "$(grep -c '^git notes' repaired.sh)" = 200001
awk -F "'" 'NR == FNR { if (NF > 1) { split($3, rest, " "); notes[rest[1]] = $2 }; next }
  function finish() { if (hash in notes) printf "\nNotes (picks):\n    %s\n", notes[hash] }
  /^commit / { finish(); hash = substr($0, 8, 40) }
  { print }
  END { finish() }' repaired.sh log > noted
echo y | "$PROGRAM" noted map --upstream main --notes > out 2> err
test "$(cat out)" = "set -e"
test "$(grep -c 'Pick one' err)" = 0

# Along a chain of 100,000, each note takes a hash away, and gives one that was taken away far below it.
awk -v n=100000 'BEGIN {
  entry = "commit b%039d\n\n    Fix %d\n\n"
  pick = "    (cherry picked from commit %s%039d)\n"
  note = "\nNotes (picks):\n"
  printf entry pick note "    (original)\n", 0, 0, "f", 0
  for (i = 1; i <= n; i++) printf entry pick note pick pick, i, i, "f", i, "f", int(i / 2), "b", i - 1
}' > removed
printf 's\ny\n' | "$PROGRAM" removed > out 2> err
test "$(grep -c "(cherry picked from commit $(printf 'b%039d' 0))" out)" = 100000
test "$(grep -c 'cherry picked' out)" = 100000

# One message has 100,000 lists of conflicts with trailers under them, and one has as many with prose.
awk -v n=100000 'BEGIN {
  for (commit = 1; commit <= 2; commit++) {
    printf "commit %040d\n\n    Fix %d\n\n", commit, commit
    for (i = 1; i <= n; i++) printf "    # Conflicts:\n    %s\n", commit == 1 ? "Acked-by: Ann" : "Kept"
  }
}' > lists
echo y | "$PROGRAM" lists > out 2> err
test "$(grep -c 'Acked-by: Ann' out)" = 100000
test "$(grep -c 'Conflicts\|Kept' out)" = 0

# A squash names 100,000 lost hashes, each of them twice, and then an original.
awk -v n=100000 'BEGIN {
  printf "commit a%039d\n\n    Fix\n\ncommit b%039d\n\n    Squash\n\n", 0, 0
  for (i = 0; i < 2 * n; i++) printf "    (cherry picked from commit f%011d%028d)\n", i % n, 0
  printf "    (cherry picked from commit a%039d)\n", 0
}' > squash
echo y | "$PROGRAM" squash > out 2> err
test "$(grep -c '^Check: b00000000000 still names f' err)" = 100000

# A chain of 100,000 upstream lines, and a message with as many more under its first.
awk -v n=100000 'BEGIN {
  entry = "commit b%039d\nAuthor: Ann\n\n    Fix %d\n\n"
  printf entry, 0, 0
  for (i = 1; i <= n; i++) printf entry "    commit b%039d upstream.\n\n", i, i, i - 1
  for (i = 1; i <= n; i++) printf "    [ Upstream commit f%039d ]\n", i
}' > kernel
printf 's\ny\n' | "$PROGRAM" kernel > out 2> err
test "$(grep -c "(cherry picked from commit $(printf 'b%039d' 0))" out)" = 100000
test "$(grep -c 'Pick one' err)" = 1

# A chain of 100,000 picks has the subject of the commit that's asked about, and each names an
# ambiguous abbreviation of its own.
awk -v n=100000 'BEGIN {
  pick = "    (cherry picked from commit %s)\n"
  printf "commit b%039d\tmain\n\n    Reworded\n\n", 0
  for (i = 1; i <= n; i++) {
    printf "commit b%039d\tv1\nAmbiguous: f%011d\n\n    Fix\n\n", i, i
    printf pick pick, sprintf("f%011d", i), sprintf("b%039d", i - 1)
  }
  printf "commit c%039d\tv2\n\n    Fix\n", 0
}' > alike
printf '1\ns\ny\n' | "$PROGRAM" alike --upstream main > out 2> err
test "$(grep -c "(cherry picked from commit $(printf 'b%039d' 0))" out)" = 100001
test "$(grep -c '^Ambiguous: f' out)" = 100000
