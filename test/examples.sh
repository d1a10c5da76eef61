#!/bin/sh
# Runs README.md's examples through the built program, $PROGRAM. It starts in an empty folder.
set -eu

project=$(dirname "$0")/..
mkdir examples
(cd examples && python3 -B "$project/test/make_examples.py")
diff -r examples "$project/examples"

"$PROGRAM" combine examples/havbris.wpt examples/terna.wpt -p old -t 25 -o shared.wpt > printed
"$PROGRAM" show shared.wpt >> printed
"$PROGRAM" combine examples/havbris.wpt examples/terna.wpt -p old -t 25 \
  --area 68:08N,14:33E,68:11.5N,14:40E -o home.wpt >> printed
"$PROGRAM" combine examples/terna.wpt -p old -t 25 --spare 30 -o roomy.wpt >> printed

# The README's text blocks, without their commands.
sed -n '/^```text$/,/^```$/p' "$project/README.md" | grep -v -e '^```' -e '^\$ ' | diff - printed
