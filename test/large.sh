#!/bin/sh
# Rehearses a reminder for every minute of a week, with a sleep and a clock change in it.
set -eu

awk 'BEGIN {
  print "run true"
  for (i = 1; i <= 10080; i++) print "step s" i " after 1m\n stale after 5m\n replaced by off"
  print "step off after 1m\n essential"
}' > week.kiln
"$PROGRAM" rehearse week.kiln --sleep 1d:3h --jump 2d:-1h > out
test "$(grep -c '  missed: stale$' out)" = 176
test "$(grep -c '  given$' out)" = 9905

# Each of a day's steps has all the repeats that it can, and the last ones overlap the next step's.
awk 'BEGIN {
  print "run true"
  for (i = 1; i <= 288; i++) print "step s" i " after 5m\n stale after 1h\n repeat 99 times every 7s"
}' > day.kiln
"$PROGRAM" rehearse day.kiln > out
test "$(grep -c '^  DO NOW' out)" = 28800
test "$(grep -c '  given$' out)" = 288
