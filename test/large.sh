#!/bin/sh
# Runs a large office's month through the built program: 1.4 million readings, from 200 people who
# all fly abroad and upload their watch's export twice.
set -eu

# Prints 28 days of one device's readings, each of the given number of minutes.
export_of() {
  awk -v device="$1" -v minutes="$2" '
    function stamp(m) {
      return sprintf("2027-01-%02dT%02d:%02dZ", m / 1440 + 1, m / 60 % 24, m % 60)
    }
    BEGIN {
      print "person,device,start,end,steps"
      for (m = 0; m < 28 * 1440; m += minutes) {
        span = stamp(m) "," stamp(m + minutes)
        for (p = 0; p < 200; p++) print "p" p "," device "," span "," (m + p) % 7 * 41
      }
    }'
}

export_of watch 15 > watch.csv
export_of phone 23 > phone.csv
awk 'BEGIN {
  print "person,since,zone"
  for (p = 0; p < 200; p++) printf "p%d,2027-01-10T%02d:00Z,Pacific/Honolulu\n", p, p % 24
}' > travel.csv

"$PROGRAM" --zone Asia/Tokyo --travel travel.csv watch.csv phone.csv watch.csv > totals.csv

sum() {
  expression=$1
  shift
  awk -F, "FNR > 1 { total += $expression } END { printf \"%.0f\", total }" "$@"
}

expect_same() {
  [ "$2" = "$3" ] || { echo "$1: expected $3, but got $2"; exit 1; }
}

expect_same "steps accounted for" \
  "$(sum '$3 + $5 + $6' totals.csv)" "$(sum '$5' watch.csv phone.csv watch.csv)"
expect_same "duplicate steps" "$(sum '$6' totals.csv)" "$(sum '$5' watch.csv)"
expect_same "days with two rows" "$(cut -d, -f1,2 totals.csv | sort | uniq -d)" ""

# A limit of 10 a minute allows 150 of the watch's steps in a reading, and 230 of the phone's.
"$PROGRAM" --zone Asia/Tokyo --travel travel.csv --max-cadence 10 watch.csv phone.csv watch.csv \
  > limited.csv

expect_same "steps accounted for, with a limit" \
  "$(sum '$3 + $5 + $6 + $7' limited.csv)" "$(sum '$5' watch.csv phone.csv watch.csv)"
expect_same "steps that are too fast" "$(sum '$7' limited.csv)" \
  "$(sum '($5 > ($2 == "watch" ? 150 : 230)) * $5' watch.csv phone.csv)"
