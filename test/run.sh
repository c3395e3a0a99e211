#!/bin/sh
# Tests the output and exit codes of the built program, $PROGRAM. It runs in an empty folder.
set -eu

# Runs a command, saves what it prints in the files out and err, and checks its exit code.
expect_exit() {
  expected_code=$1
  shift
  code=0
  "$@" > out 2> err || code=$?
  if [ "$code" != "$expected_code" ]; then
    echo "$*: expected exit code $expected_code, but got $code: $(cat err)"
    exit 1
  fi
}

expect_text() {
  grep -qF -- "$2" "$1" || { echo "expected '$2' in $1, but got: $(cat "$1")"; exit 1; }
}

printf 'commit %040d\n\n    Fix\n' 1 > in
cp in expected
echo y | expect_exit 0 "$PROGRAM" in
diff expected out
diff expected repaired.log

echo y | expect_exit 0 "$PROGRAM" in --notes
echo 'set -e' | diff - out
diff out repaired.sh

expect_exit 2 "$PROGRAM" missing
expect_text err 'no such file or folder'

expect_exit 0 "$PROGRAM" --help
expect_text out usage

# The limits in package.stet only apply to the built program, so each kind of output is tried here.
mkdir folder
ln -s folder link
for name in folder/new link/linked "$PWD/folder/absolute"; do
  echo y | expect_exit 0 "$PROGRAM" in --out "$name"
  diff expected "$name"
done

before=$(ls -AR)
for name in folder link nope/new nope/ in/new; do
  echo y | expect_exit 2 "$PROGRAM" in --out "$name"
  expect_text err "pick-repair: $name: "
  test ! -s out
  test "$(wc -l < err)" -eq 1
done
test "$(ls -AR)" = "$before"

# A link at a default name is only followed if --out names it.
echo 'earlier work' | tee precious > kept
for target in absent precious; do
  ln -sf "$target" repaired.log
  echo y | expect_exit 2 "$PROGRAM" in
  expect_text err 'repaired.log is a symbolic link'
  test ! -s out
done

# Nor is one that's made while the program waits for the yes.
rm repaired.log
: > err
{
  tries=0
  until grep -qF '[y/N]' err || [ $((tries += 1)) -gt 300 ]; do sleep 0.1; done
  ln -s precious repaired.log
  echo y
} | expect_exit 3 "$PROGRAM" in
test ! -e absent
diff kept precious

echo y | expect_exit 0 "$PROGRAM" in --out repaired.log
diff expected precious

# A save gives the name a new file, so a hard link's other name keeps the old one.
ln -f kept repaired.log
echo y | expect_exit 0 "$PROGRAM" in
diff expected repaired.log
expect_text kept 'earlier work'
