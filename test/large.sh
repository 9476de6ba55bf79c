#!/bin/sh
# Runs the built program, $PROGRAM, on inputs far larger than any school's.
set -eu

# Turns each line of standard input into a log entry, one second after the last.
stamp() {
  awk '{ printf "2027-01-%02d %02d:%02d:%02d %s\n",
    1 + NR / 86400, NR / 3600 % 24, NR / 60 % 60, NR % 60, $0 }'
}

expect_count() {
  count=$(grep -c -- "$2" out || true)
  [ "$count" = "$1" ] || { echo "expected $1 lines with '$2', but got $count"; exit 1; }
}

# A chain of 100,000 maneuvers, written last first. All are earned, and then the middle one fails.
awk 'BEGIN { for (i = 100000; i > 0; i--) {
  print "maneuver m" i "\n  successes 2"
  if (i > 1) print "  builds-on m" i - 1
} }' > chain
awk 'BEGIN {
  for (i = 1; i <= 100000; i++) print "m" i " success unaided\nm" i " success unaided"
  print "m50001 critical prompted"
}' | stamp > log
"$PROGRAM" --history chain log > out
expect_count 50000 ': independent$'
expect_count 1 '^m50001: introduced$'
expect_count 49999 ': practicing$'

# 200,000 successes at one maneuver, all by day, and then the whole log again.
printf 'conditions dark rain\nmaneuver turn\n  successes 2\n  seen-in dark rain\n' > school
awk 'BEGIN { for (i = 0; i < 200000; i++) print "turn success unaided rain" }' | stamp > once
cat once once > log
"$PROGRAM" school log > out
expect_count 1 '^turn: practicing$'
expect_count 1 'Successes that count: 200000 (needs 2)$'
expect_count 1 'Still to be seen in: dark$'

# A fault with the wrong year at the end of that log names the last attempt that wasn't a repeat.
echo '2026-01-04 09:00 turn critical unaided' >> log
status=0
"$PROGRAM" school log > out 2>&1 || status=$?
[ "$status" = 1 ] || { echo "expected to exit with 1, but got $status"; exit 1; }
expect_count 1 'line 400001: this attempt happened before the one on line 200000, at 2027-01-03 07:33:20$'

# The chain again, with limits on every maneuver. Practice at the top keeps it all up for a year.
awk '{ print } /^maneuver/ { print "  lapse-days 30\n  lapse-failures 1" }' chain > limited
awk 'BEGIN {
  for (i = 1; i <= 100000; i++) print "m" i " success unaided\nm" i " success unaided"
}' | stamp > log
awk 'BEGIN { for (month = 1; month <= 12; month++) for (day = 4; day <= 28; day++)
  printf "2027-%02d-%02d 09:00 m100000 success unaided\n", month, day
}' >> log
"$PROGRAM" --on 2028-01-27 limited log > out
expect_count 100000 'Good through 2028-01-27$'
"$PROGRAM" --on 2028-01-28 limited log > out
expect_count 100000 'Lapsed on 2028-01-28, through lack of practice$'

# One failure in the middle puts the upper half on hold.
echo '2027-12-29 09:00 m50001 failure prompted' >> log
"$PROGRAM" --history --on 2027-12-29 limited log > out
expect_count 50000 ': independent$'
expect_count 1 '^m50001: lapsed$'
expect_count 49999 ': on hold$'

# The first chain again, with a note on every attempt. One row of the history names 49,999 maneuvers.
awk 'BEGIN {
  for (i = 1; i <= 100000; i++) print "m" i " success unaided note first\nm" i " success unaided note second, at m" i
  print "m50001 critical prompted note missed a cyclist"
}' | stamp > log
"$PROGRAM" --history chain log > out
expect_count 100000 'counts  first$'
expect_count 99999 '^  Latest note (.*): second, at m[0-9]*$'
expect_count 1 '^  Latest note (2027-01-03 07:33:21): missed a cyclist$'

# A fault that runs on from a comment of 200,000 words, at the end of that log, is found.
awk 'BEGIN { printf "#"; for (i = 0; i < 50000; i++) printf " 2027-01-04 at m1 failure" }' >> log
echo '2027-01-05 10:00 m1 critical assisted' >> log
status=0
"$PROGRAM" chain log > out 2>&1 || status=$?
[ "$status" = 1 ] || { echo "expected to exit with 1, but got $status"; exit 1; }
expect_count 1 'line 200002: the attempt at 2027-01-05 10:00 comes after other text'

# The 200,000 successes by day all expire together.
echo '  lapse-days 30' >> school
"$PROGRAM" --on 2027-02-02 school once > out
expect_count 1 'Successes that count: 200000 (needs 2)$'
"$PROGRAM" --on 2027-02-03 school once > out
expect_count 1 "Successes that don't count: 200000 expired$"
expect_count 1 'Still to be seen in: dark, rain$'
