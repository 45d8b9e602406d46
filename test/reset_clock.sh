#!/bin/sh
# Runs a month of quarter hours that all start in 1970, which is 62 million parts. Each run takes
# some seconds. src/reset_clock.tests limits the memory.
set -eu

awk 'BEGIN {
  print "person,device,start,end,steps"
  for (m = 15; m < 31 * 1440; m += 15) {
    printf "Ann,watch,1970-01-01T00:00Z,2027-01-%02dT%02d:%02dZ,100\n", m / 1440 + 1, m / 60 % 24, m % 60
  }
}' > reset.csv

expect_rows() {
  rows=$1
  shift
  timeout 60 "$PROGRAM" --zone Europe/London --from 2027-01-01 --to 2027-01-31 "$@" reset.csv \
    > out 2> err || { echo "failed, or took over 60 s: $(cat err)"; exit 1; }
  grep -qF "reset.csv: line 2: this reading lasts more than 31 days" err
  found=$(tail -n +2 out | wc -l)
  [ "$found" -eq "$rows" ] || { echo "expected $rows rows, but got $found"; exit 1; }
}

expect_rows 31

# A reading has a row for each day of January that it reaches. None ends at the last midnight.
expect_rows $((96 * 31 * 32 / 2 - 31)) --explain
