#!/bin/sh
# Runs the largest uploads through the built program: an Apple export of 500 MB, and 20 walkers with
# three months of Fitbit minutes each. Each takes a few seconds.
set -eu

# Runs a folder of uploads, checks the rows and the steps that are counted, and removes the folder.
expect_quick() {
  folder=$1 expected="$2 rows, $3 steps"
  timeout 60 "$PROGRAM" --zone UTC --uploads "$folder" > totals.csv ||
    { echo "$folder: failed, or took over 60 s"; exit 1; }
  found=$(awk -F, 'NR > 1 { total += $3 } END { printf "%d rows, %d steps", NR - 1, total }' totals.csv)
  [ "$found" = "$expected" ] || { echo "$folder: expected $expected, but got $found"; exit 1; }
  rm -r "$folder"
}

# Four years, of twelve months of 28 days, with a walk and eight heart rates every ten minutes.
mkdir -p apple/Ann
awk '
  function stamp(m) {
    return sprintf("%d-%02d-%02d %02d:%02d:00 +0000",
      2023 + m / 483840, m / 40320 % 12 + 1, m / 1440 % 28 + 1, m / 60 % 24, m % 60)
  }
  function record(type, m, value) {
    return sprintf(" <Record type=\"HKQuantityTypeIdentifier%s\" sourceName=\"Ann’s Watch\"" \
      " device=\"&lt;&lt;HKDevice: 0x3001&gt;, name:Apple Watch, model:Watch&gt;\" unit=\"count\"" \
      " startDate=\"%s\" endDate=\"%s\" value=\"%s\"", type, stamp(m), stamp(m + 5), value)
  }
  BEGIN {
    print "<HealthData>"
    for (m = 0; m < 4 * 483840; m += 10) {
      print record("StepCount", m, 99.5) "/>"
      rate = record("HeartRate", m, 70) ">\n  <MetadataEntry key=\"HKMotion\" value=\"0\"/>\n </Record>"
      for (beat = 0; beat < 8; beat++) print rate
    }
    print "</HealthData>"
  }' > apple/Ann/export.xml
[ "$(wc -c < apple/Ann/export.xml)" -ge 500000000 ] || { echo "the export is too small"; exit 1; }
expect_quick apple 1344 19353600

mkdir -p fitbit/1
for month in 07 08 10; do
  awk -v month=$month 'BEGIN {
    for (m = 0; m < 31 * 1440; m++) {
      printf "%s{\n  \"dateTime\" : \"%s/%02d/27 %02d:%02d:00\",\n  \"value\" : \"%d\"\n}",
        m ? "," : "[", month, m / 1440 + 1, m / 60 % 24, m % 60, m % 3 * 10
    }
    print "]"
  }' > fitbit/1/steps-2027-$month-01.json
done
for walker in $(seq 2 20); do cp -R fitbit/1 "fitbit/$walker"; done
expect_quick fitbit 1860 26784000

# One huge piece of XML, or one tag with very many attributes, mustn't be read over and over.
mkdir -p odd/Ann
awk 'BEGIN {
  print "<HealthData><!--"
  for (line = 0; line < 5000000; line++) print "<Record value=\"1\"/>"
  print "--><Me"
  for (line = 0; line < 500000; line++) print "a" line "=\"1\""
  print "/></HealthData>"
}' > odd/Ann/export.xml
expect_quick odd 0 0
