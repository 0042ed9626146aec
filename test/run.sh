#!/bin/sh
# Tests the output and exit codes of the built program, $PROGRAM. It runs in an empty folder.
set -eu

# Runs a command, saves what it prints in the files out and err, and checks its exit code.
expect_exit() {
  expected_code=$1
  shift
  code=0
  "$@" > out 2> err || code=$?
  if [ "$code" != "$expected_code" ]; then
    echo "$*: expected exit code $expected_code, but got $code: $(cat err)"
    exit 1
  fi
}

expect_text() {
  grep -qF -- "$2" "$1" || { echo "expected '$2' in $1, but got: $(cat "$1")"; exit 1; }
}

printf 'Faculty,Award,Amount\nArts,Opera,100\nScience,Laser,300\n' > in.csv
expect_exit 0 "$PROGRAM" in.csv -o map.png
expect_text out '0,,total,,400.00,2,0,0,1920,1080'

# The budget may be redirected or piped, and isn't overwritten even then.
cp out expected
cp in.csv kept.csv
expect_exit 0 "$PROGRAM" -o map.png < in.csv
diff expected out
cat in.csv | expect_exit 0 "$PROGRAM" -o map.png
diff expected out
cat in.csv | expect_exit 0 "$PROGRAM" /dev/stdin -o map.png
diff expected out
mkfifo pipe
cat in.csv > pipe &
expect_exit 0 "$PROGRAM" pipe -o map.png
diff expected out
expect_exit 2 "$PROGRAM" -o in.csv < in.csv
expect_text err 'would overwrite the budget'
ln -s in.csv link.csv
expect_exit 2 "$PROGRAM" in.csv -o map.png --index link.csv
cmp in.csv kept.csv
expect_exit 2 sh -c '"$PROGRAM" in.csv -o map.png >> in.csv'
cmp in.csv kept.csv

expect_exit 0 "$PROGRAM" in.csv -o /dev/null --index /dev/null

expect_exit 2 "$PROGRAM" missing -o map.png
expect_text err 'no such file or folder'

expect_exit 0 "$PROGRAM" --help
expect_text out usage

# With several cores, the index is written while the picture is being saved.
export STET_CORES=4
STET_CORES=1 "$PROGRAM" in.csv -o alone.png --index alone.csv
expect_exit 0 "$PROGRAM" in.csv -o map.png --index map.csv
cmp alone.png map.png
cmp alone.csv map.csv
cat alone.png alone.csv > both
"$PROGRAM" in.csv -o /dev/stdout --index /dev/stdout | cmp - both
"$PROGRAM" in.csv -o /dev/stdout | cmp - both

echo old > map.csv
expect_exit 3 "$PROGRAM" in.csv -o no/map.png --index map.csv
expect_text err 'cushion-map: "no/map.png"'
expect_text map.csv old
expect_exit 3 "$PROGRAM" in.csv -o no/map.png --index no/map.csv
expect_text err 'cushion-map: "no/map.png"'
expect_exit 3 "$PROGRAM" in.csv -o no/map.png --index /dev/stdout
test ! -s out

expect_exit 3 "$PROGRAM" in.csv -o first.png --index no/map.csv
expect_text err 'the picture was written, but not its index'
cmp alone.png first.png
expect_exit 2 "$PROGRAM" in.csv -o same.png --index ./same.png
cmp alone.png same.png

ln -s map.csv linked.csv
expect_exit 0 "$PROGRAM" in.csv -o map.png --index linked.csv
test -L linked.csv
cmp alone.csv map.csv
"$PROGRAM" in.csv -o /dev/stdout --index cut.csv | head -c 1 > out
test "$(ls -A)" = "$(ls)"  # No half-written file is left behind.

# A long budget is read in chunks, which cut through cells that have line breaks.
awk 'BEGIN {
  print "Group,Award,Amount"
  for (n = 0; n < 30000; n++) printf "G%d,\"Award\nG,x,1\n%d\",%d.50\n", n % 7, n, n % 100
}' > long.csv
"$PROGRAM" long.csv -o map.png > expected
expect_text expected '0,,total,,1500000.00,30000,'
"$PROGRAM" -o map.png < long.csv | cmp - expected
cat long.csv | "$PROGRAM" -o map.png | cmp - expected

# The index has the budget's byte-order mark, however that's supplied.
for budget in in.csv long.csv; do
  { printf '\357\273\277'; cat $budget; } > marked.csv
  { printf '\357\273\277'; "$PROGRAM" $budget -o map.png; } > expected
  "$PROGRAM" marked.csv -o map.png --index map.csv
  cmp map.csv expected
  "$PROGRAM" -o map.png < marked.csv | cmp - expected
  cat marked.csv | "$PROGRAM" -o map.png | cmp - expected
  cat marked.csv | "$PROGRAM" /dev/stdin -o map.png | cmp - expected
done

# A mistake is found on any line of a long budget.
sed '45001s/,[0-9.]*$/,250.000/' long.csv > doubtful.csv
expect_exit 1 "$PROGRAM" doubtful.csv -o map.png
expect_text err 'line 44999: the point may mark thousands'
sed '45002s/^/G,"£300,000",2027\n/' long.csv > numbered.csv
expect_exit 1 "$PROGRAM" numbered.csv -o map.png --currency £
expect_text err "line 45002: the award's name is only a number"
cat numbered.csv | expect_exit 1 "$PROGRAM" -o map.png --currency £
expect_text err "line 45002: the award's name is only a number"
echo 'G,Refund,-1' >> long.csv
expect_exit 1 "$PROGRAM" long.csv -o map.png
expect_text err 'line 90002: a negative amount'
expect_exit 1 "$PROGRAM" -o map.png < long.csv
expect_text err 'line 90002: a negative amount'
