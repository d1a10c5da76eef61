#!/bin/sh
# Runs README.md's examples through the built program, $PROGRAM. It starts in an empty folder.
set -eu

project=$(dirname "$0")/..
mkdir examples
(cd examples && python3 -B "$project/test/make_examples.py")
diff -r examples "$project/examples"

mkdir out
ln -s "$PROGRAM" out/plotmerge

# The README's text blocks have each command after a $, and then what it prints.
sed -n '/^```text$/,/^```$/p' "$project/README.md" | grep -v '^```' > shown
sed -n 's/^\$ //p' shown > commands
test -s commands
sh -e commands > printed
grep -v '^\$ ' shown | diff - printed
