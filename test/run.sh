#!/bin/sh
# Tests the output and exit codes of the built program, $PROGRAM. It runs in an empty folder.
set -eu

# Runs a command, saves what it prints in the files out and err, and checks its exit code.
expect_exit() {
  expected_code=$1
  shift
  code=0
  "$@" > out 2> err || code=$?
  if [ "$code" != "$expected_code" ]; then
    echo "$*: expected exit code $expected_code, but got $code: $(cat err)"
    exit 1
  fi
}

expect_text() {
  grep -qF -- "$2" "$1" || { echo "expected '$2' in $1, but got: $(cat "$1")"; exit 1; }
}

printf 'calendar br\n  holiday "Carnaval" easter -47\n' > rules
expect_exit 0 "$PROGRAM" timetable 2027 rules
expect_text out 'br: closed (Carnaval)'

# A link among an earlier edition's files is read or refused, and never skipped.
mkdir old
echo 'calendar eu' > old/december
ln -s december old/markets.rules
expect_exit 0 "$PROGRAM" changes 2027 rules --was old
expect_text out 'eu: calendar removed'
for target in missing ../rules; do
  ln -s $target old/more.rules
  expect_exit 2 "$PROGRAM" changes 2027 rules --was old
  expect_text err 'more.rules'
  rm old/more.rules
done

# The notices are all that --was adds to a folder.
printf 'participant p "Bank"\ncalendars br\n' > bank
expect_exit 0 "$PROGRAM" publish 2027 rules bank --out plain
expect_exit 0 "$PROGRAM" publish 2027 rules bank --out old/compared --was old
rm old/compared/changes.txt old/compared/changes/p.txt
rmdir old/compared/changes
diff -r plain old/compared

expect_exit 2 "$PROGRAM" timetable 2027 missing
expect_text err 'no such file or folder'

expect_exit 0 "$PROGRAM" --help
expect_text out usage
