#!/bin/sh
# Tries what the simulated machine's tests don't: links to an input, and where the report goes.
set -eu

examples=$(dirname "$0")/../examples
cp "$examples/havbris.wpt" "$examples/terna.wpt" .
ln -s havbris.wpt soft
ln havbris.wpt hard
ln -s . here

expect_refusal() {
  input=$1 out=$2 code=0
  "$PROGRAM" combine terna.wpt "$input" -p old -t 25 -o "$out" 2> error || code=$?
  test "$code" = 2
  echo "plotmerge: --out would replace the input \"$input\"" | diff - error
  cmp havbris.wpt "$examples/havbris.wpt"
}

expect_refusal havbris.wpt soft
expect_refusal havbris.wpt hard
expect_refusal havbris.wpt here/havbris.wpt
expect_refusal soft havbris.wpt

# If nobody could be told what was left out, the exit code says so. The file is still whole.
code=0
"$PROGRAM" combine havbris.wpt -p old -t 25 -o untold >&- 2> error || code=$?
test "$code" = 3
grep -q '^plotmerge: the listing is incomplete' error
"$PROGRAM" combine havbris.wpt -p old -t 25 -o told > report
cmp untold told

# The report goes to standard output, so the file can't go there too, by any name.
expect_clash() {
  test "$1" = 2
  echo "plotmerge: --out is standard output, where the report goes" | diff - error
  test ! -s both
}

for out in both here/both /dev/stdout /dev/fd/1; do
  code=0
  "$PROGRAM" combine havbris.wpt -p old -t 25 -o "$out" > both 2> error || code=$?
  expect_clash "$code"
done

{
  code=0
  "$PROGRAM" combine havbris.wpt -p old -t 25 -o /dev/stdout 2> error || code=$?
  echo "$code" > code
} | cat > both
expect_clash "$(cat code)"

# Both may be thrown away, to see only whether the files can be combined.
"$PROGRAM" combine havbris.wpt -p old -t 25 -o /dev/null > /dev/null
