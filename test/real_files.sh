#!/bin/sh
# Tries what the simulated machine's tests don't: links, devices, and where the report goes.
set -eu

examples=$(dirname "$0")/../examples
cp "$examples/havbris.wpt" "$examples/terna.wpt" .
ln -s havbris.wpt soft
ln havbris.wpt hard
ln -s . here

expect_refusal() {
  input=$1 out=$2 code=0
  "$PROGRAM" combine terna.wpt "$input" -p old -t 25 -o "$out" 2> error || code=$?
  test "$code" = 2
  echo "plotmerge: --out would replace the input \"$input\"" | diff - error
  cmp havbris.wpt "$examples/havbris.wpt"
}

expect_refusal havbris.wpt soft
expect_refusal havbris.wpt hard
expect_refusal havbris.wpt here/havbris.wpt
expect_refusal soft havbris.wpt

# A file that's no input is protected by any name too.
for out in havbris.wpt soft hard here/havbris.wpt /dev/fd/3; do
  code=0
  "$PROGRAM" combine terna.wpt -p old -t 25 -o "$out" > printed 2>&1 3>> havbris.wpt || code=$?
  test "$code" = 2
  echo "plotmerge: \"$out\" already exists. Give --replace to replace it" | diff - printed

  code=0
  "$PROGRAM" combine terna.wpt -p old -t 25 -o "$out" --replace > printed 2>&1 3>> havbris.wpt || code=$?
  test "$code" = 2
  echo "plotmerge: \"$out\" has private marks, so it's never replaced" | diff - printed
  cmp havbris.wpt "$examples/havbris.wpt"
done

# A link to nothing needs no option. It's the file at its end that's made, and then replaced.
ln -s target ahead
"$PROGRAM" combine havbris.wpt -p old -t 25 -o ahead > report
"$PROGRAM" combine terna.wpt -p old -t 25 -o ahead --replace > report
"$PROGRAM" combine terna.wpt -p old -t 25 -o /dev/fd/3 --replace > report 3> direct
test -L ahead
cmp target direct

for out in . havbris.wpt/below; do
  code=0
  "$PROGRAM" combine terna.wpt -p old -t 25 -o "$out" 2> error || code=$?
  test "$code" = 3
done

# If nobody could be told what was left out, the exit code says so. The file is still whole.
code=0
"$PROGRAM" combine havbris.wpt -p old -t 25 -o untold >&- 2> error || code=$?
test "$code" = 3
grep -q '^plotmerge: the listing is incomplete' error
"$PROGRAM" combine havbris.wpt -p old -t 25 -o told > report
cmp untold told

# The report goes to standard output, so the file can't go there too, by any name.
expect_clash() {
  test "$1" = 2
  echo "plotmerge: --out is standard output, where the report goes" | diff - error
  test ! -s both
}

for out in both here/both /dev/stdout /dev/fd/1; do
  for option in "" --replace; do
    code=0
    "$PROGRAM" combine havbris.wpt -p old -t 25 -o "$out" $option > both 2> error || code=$?
    expect_clash "$code"
  done
done

{
  code=0
  "$PROGRAM" combine havbris.wpt -p old -t 25 -o /dev/stdout 2> error || code=$?
  echo "$code" > code
} | cat > both
expect_clash "$(cat code)"

# Both may be thrown away, to see only whether the files can be combined.
"$PROGRAM" combine havbris.wpt -p old -t 25 -o /dev/null > /dev/null
"$PROGRAM" combine havbris.wpt -p old -t 25 -o /dev/null > report
