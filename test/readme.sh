#!/bin/sh
# Runs README.md's example, and expects it to print the question and the block that are shown there.
set -eu
project=$(dirname "$0")/..
cp -R "$project/example" .
mkdir tmp
ln -s "$PROGRAM" tmp/main

# Prints the example's lines of code from one pattern to another, as they're shown.
shown() { sed -n "/^    $1/,/^ *$2/p" "$project/README.md" | sed 's/^    //'; }

sh -c "$(grep '^    printf' "$project/README.md")" > out 2> err
shown '\[1\/3\]' 'The original is' > question
shown 'commit 3028' '(cherry picked' > block
sed -n 2,10p err | diff question -
tail -n 6 out | diff block -
diff out repaired.log
