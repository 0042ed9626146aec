#!/bin/sh
# Gives one file two roles in the built program, $PROGRAM, in each way that a shell can. Every such
# run has to be refused, and leave the file as it was.
set -eu

printf '\nAward,Amount\nOpera,100\n' > budget.csv
touch shared
ln shared hard
ln -s shared soft
failures=0

expect_spared() {
  cat budget.csv > shared
  ln -f shared hard
  code=0
  (eval "$1") > out 2> err || code=$?
  if [ "$code" != 2 ] || ! grep -q 'would overwrite' err || ! cmp -s shared budget.csv; then
    echo "not spared, with exit code $code: $1"
    failures=$((failures + 1))
  fi
}

after_first_line() { read -r _ && "$@"; }

for name in shared hard soft; do
  for output in "-o $name" "-o /dev/stdout >> $name" "-o map.png --index $name" \
    "-o map.png --index /dev/stdout >> $name" "-o map.png >> $name" "-o map.png 1<> $name"
  do
    for input in shared '< shared' '<> shared' '/dev/stdin < shared'; do
      expect_spared "\"\$PROGRAM\" $input $output"
    done
    expect_spared "after_first_line \"\$PROGRAM\" < shared $output"
  done

  for index in "--index $name" "--index /dev/stdout >> $name" ">> $name" "1<> $name"; do
    for picture in shared '/dev/stdout >> shared'; do
      expect_spared "\"\$PROGRAM\" budget.csv -o $picture $index"
    done
  done
done

test "$failures" = 0
