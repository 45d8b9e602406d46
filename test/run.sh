#!/bin/sh
# Tests the output and exit codes of the built program, $PROGRAM. It runs in an empty folder.
set -eu

# Runs a command, saves what it prints in the files out and err, and checks its exit code.
expect_exit() {
  expected_code=$1
  shift
  code=0
  "$@" > out 2> err || code=$?
  if [ "$code" != "$expected_code" ]; then
    echo "$*: expected exit code $expected_code, but got $code: $(cat err)"
    exit 1
  fi
}

expect_text() {
  grep -qF -- "$2" "$1" || { echo "expected '$2' in $1, but got: $(cat "$1")"; exit 1; }
}

cat > in <<END
person,device,start,end,steps
Ann,watch,2027-01-04T09:00Z,2027-01-04T17:00Z,0
Ann,phone,2027-01-04T14:30Z,2027-01-04T15:10Z,4000
END
cat > expected <<END
person,date,steps,prorated,overlap,duplicate,recorded
Ann,2027-01-04,3000,3000,0,0,3000
Ann,2027-01-05,1000,1000,0,0,1000
END
expect_exit 0 "$PROGRAM" --zone Asia/Tokyo in
diff expected out

expect_exit 2 "$PROGRAM" --zone UTC missing
expect_text err 'no such file or folder'

# An upload's links aren't followed, and its pipes aren't waited for. The folder itself may be a link.
mkdir -p uploads/Ann elsewhere
echo '[{"dateTime": "01/04/27 09:00:00", "value": "12"}]' | tee elsewhere/steps-1.json > uploads/Ann/steps-1.json
ln -s ../../elsewhere/steps-1.json uploads/Ann/steps-2.json
ln -s ../../elsewhere uploads/Ann/more
ln -s ../elsewhere uploads/Bo
mkfifo uploads/Ann/steps-3.json
ln -s uploads linked
expect_exit 0 timeout 30 "$PROGRAM" --zone UTC --uploads linked/
[ "$(tail -n +2 out)" = Ann,2027-01-04,12,0,0,0,12 ] || { cat out; exit 1; }
for skipped in Ann/steps-2.json Ann/more Bo Ann/steps-3.json; do
  expect_text err "linked/$skipped: skipped"
done

expect_exit 0 "$PROGRAM" --help
expect_text out usage

if [ -w /dev/full ]; then
  expect_exit 3 sh -c '"$PROGRAM" --zone UTC in > /dev/full'
  expect_text err 'the output is incomplete'
fi
