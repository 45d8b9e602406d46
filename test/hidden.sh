#!/bin/sh
# A reading that's wholly hidden by others must not take time in proportion to all that it overlaps.
# Each case takes about a second, and minutes if it does.
set -eu

# Runs the awk statement for each second s of five days, and checks the steps that are counted.
# Any further arguments are options.
expect_quick() {
  name=$1 steps=$2 statement=$3
  shift 3
  awk '
    function stamp(s) {
      return sprintf("2027-01-%02dT%02d:%02d:%02dZ", s / 86400 + 1, s / 3600 % 24, s / 60 % 60, s % 60)
    }
    function row(device, start, end, steps) {
      print "Ann," device "," stamp(start) "," stamp(end) "," steps
    }
    BEGIN {
      print "person,device,start,end,steps"
      last = 432000
      for (s = 0; s < last; s++) { '"$statement"' }
    }' > in.csv

  if ! timeout 30 "$PROGRAM" --zone UTC "$@" in.csv > totals.csv; then
    echo "$name: failed, or took over 30 s"
    status=1
  elif [ "$(awk -F, 'NR > 1 { total += $3 } END { print total }' totals.csv)" != "$steps" ]; then
    echo "$name: expected $steps steps, but got: $(cat totals.csv)"
    status=1
  fi
}

status=0
expect_quick "running totals" 432000 'row("phone", 0, s + 1, s + 1)'
expect_quick "exports that start ever later" 432000 'row("phone", s, last, last - s)'
expect_quick "running totals, with a watch on top" 864000 \
  'row("phone", 0, s + 1, s + 1); row("watch", s, s + 1, 2)'
expect_quick "copies of a reading that fills many gaps" 864000 \
  'if (s % 2) row("phone", 0, last, 3 * last); else row("watch", s, s + 1, 1)'
expect_quick "running totals of the same device's seconds" 432000 \
  'row("phone", 0, s + 1, s + 1); row("phone", s, s + 1, 1)'
expect_quick "exports that start ever later, of the same device's seconds" 432000 \
  'row("phone", s, last, last - s); row("phone", s, s + 1, 1)'
expect_quick "a day's rolling count of the same device's seconds" 432000 \
  'if (s >= 86400) row("phone", s - 86400, s, 86400); row("phone", s, s + 1, 1)'
expect_quick "running totals that are all too fast" 0 \
  'row("phone", 0, s + 1, 400 * (s + 1))' --max-cadence 300
expect_quick "running totals, around false steps that none can hold" 432000 \
  'row("phone", 0, s + 1, s + 1); row("phone", s, s + 1, 2 * last + s * 7919 % last)' \
  --max-cadence 300
exit $status
