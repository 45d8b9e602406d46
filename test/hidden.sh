#!/bin/sh
# Readings that others hide must not take time in proportion to all that they overlap. This takes
# about a second, and minutes if they do.
set -eu

# A phone exports its running total every second for five days.
awk '
  function stamp(s) {
    return sprintf("2027-01-%02dT%02d:%02d:%02dZ", s / 86400 + 1, s / 3600 % 24, s / 60 % 60, s % 60)
  }
  BEGIN {
    print "person,device,start,end,steps"
    for (s = 1; s <= 432000; s++) print "Ann,phone," stamp(0) "," stamp(s) "," s
  }' > in.csv

timeout 30 "$PROGRAM" --zone UTC in.csv > totals.csv || { echo "failed or took over 30 s"; exit 1; }
[ "$(awk -F, 'NR > 1 { total += $3 } END { print total }' totals.csv)" = 432000 ]
