#!/bin/sh
# Tests the output and exit codes of the built program, $PROGRAM. It runs in an empty folder.
set -eu

# Runs a command, saves what it prints in the files out and err, and checks its exit code.
expect_exit() {
  expected_code=$1
  shift
  code=0
  "$@" > out 2> err || code=$?
  if [ "$code" != "$expected_code" ]; then
    echo "$*: expected exit code $expected_code, but got $code: $(cat err)"
    exit 1
  fi
}

expect_text() {
  grep -qF -- "$2" "$1" || { echo "expected '$2' in $1, but got: $(cat "$1")"; exit 1; }
}

printf 'calendar br\n  holiday "Carnaval" easter -47\n' > rules
expect_exit 0 "$PROGRAM" timetable 2027 rules
expect_text out 'br: closed (Carnaval)'

# A market that's shut to either end of the calendar doesn't send the search there.
cat > shut <<'END'
calendar x
  holiday "Not yet open" 0000-01-01 to 2020-11-15
  holiday "Shut for good" 2030-01-01 to 9999-12-31
END
printf 'deadline d "Fee"\ncalendars x\ndue day 15 from 2021\nif closed forward\n' > forward
expect_exit 0 timeout 30 "$PROGRAM" timetable 2029 shut forward
expect_text out 'for 2029-12-15'
printf 'deadline d "Fee"\ncalendars x\ndue 2 business days before month end\n' > backward
expect_exit 1 timeout 30 "$PROGRAM" timetable 2020 shut backward
expect_text err 'deadline d has no date for 2020-01-31'

# Nor is every recurrence followed across a closure of thousands of years.
for year in 2029 2031 9998; do
  expect_exit 1 timeout 10 "$PROGRAM" explain $year shut backward
  expect_text err 'more than 90 closed days'
done

expect_exit 1 timeout 10 "$PROGRAM" explain 5000 shut forward
expect_text err 'deadline d has no date for 5000-01-15'

# Here it's weekly holidays that shut the market, and the recurrences pass over the year 5000.
echo 'calendar x' > weekly
for weekday in mon tue wed thu fri; do
  echo "holiday \"Shut\" every $weekday from 2030 until 9000" >> weekly
done
printf 'deadline d "Fee"\ncalendars x\ndue day 15 until 4000\nif closed forward\n' > ended
expect_exit 0 timeout 10 "$PROGRAM" explain 5000 weekly ended
expect_exit 1 timeout 10 "$PROGRAM" explain 9001 weekly ended
expect_text err 'more than 90 closed days in a row for 2030-01-15'

# A notice doesn't follow each of the earlier edition's recurrences across such a closure either.
echo 'calendar x' > reopened
for n in $(seq 50); do
  printf 'deadline d%s "Fee"\ncalendars x\n' "$n"
  echo 'due 20 business days after 2029-12-01 to 2029-12-31'
done > daily
cat weekly daily > closing
expect_exit 0 timeout 10 "$PROGRAM" changes 2030 reopened daily --was closing
expect_text out 'Fee [d50] for 2029-12-31: Mon 2030-01-28'

# Nor is each date that's set by hand followed across one.
printf 'calendar c\nweekend none\ndeadline a "Report"\ncalendars c\ndue day 15\n' > granted
echo 'if closed forward' >> granted
for year in $(seq 2031 2230); do echo "for $year-01-15 due $year-01-20"; done >> granted
for n in $(seq 10); do
  printf 'deadline d%s "Fee"\ncalendars x\ndue 2 business days after deadline a\n' "$n"
done >> granted
expect_exit 0 timeout 10 "$PROGRAM" timetable 2027 weekly granted
expect_text out 'Fee [d10]  for 2027-12-15'

# A link among an earlier edition's files is read or refused, and never skipped.
mkdir old
echo 'calendar eu' > old/december
ln -s december old/markets.rules
expect_exit 0 "$PROGRAM" changes 2027 rules --was old
expect_text out 'eu: calendar removed'
for target in missing ../rules; do
  ln -s $target old/more.rules
  expect_exit 2 "$PROGRAM" changes 2027 rules --was old
  expect_text err 'more.rules'
  rm old/more.rules
done

# The notices are all that --was adds to a folder.
printf 'participant p "Bank"\ncalendars br\n' > bank
expect_exit 0 "$PROGRAM" publish 2027 rules bank --out plain
expect_exit 0 "$PROGRAM" publish 2027 rules bank --out old/compared --was old
rm old/compared/changes.txt old/compared/changes/p.txt
rmdir old/compared/changes
diff -r plain old/compared

expect_exit 2 "$PROGRAM" timetable 2027 missing
expect_text err 'no such file or folder'

expect_exit 0 "$PROGRAM" --help
expect_text out usage
