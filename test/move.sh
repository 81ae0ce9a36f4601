#!/bin/sh
# Moves a firing from a second process, with real locks, files and signals.
set -eu
. "$(dirname "$0")/helpers.sh"

export XDG_STATE_HOME="$PWD/state"
kiln=
trap 'test -z "$kiln" || kill -KILL $kiln 2> /dev/null || true' EXIT

is_gone() { ! kill -0 "$(cat "$1")" 2> /dev/null; }

cat > s.kiln <<'END'
run echo $KILN_STEP >> log
step light at 0s
  run echo $$ > light; exec sleep 60
  timeout 1m
  stale after 1m
step cones at 1h
  stale after 1m
step soak at 2h
  stale after 1m
step off after 30m
  essential
END
"$PROGRAM" start s.kiln > out & kiln=$!
wait_for test -s light

echo "The command of a step that's done is stopped."
"$PROGRAM" done light > said
wait_for is_gone light
wait_for grep -q 'Done    light' out

echo "Moves that are made at once each count once."
seq 4 | while read -r hours; do "$PROGRAM" delay soak "${hours}h" > "said-$hours" & done
wait_for sh -c 'test "$(grep -c "Delayed soak" out)" = 4'
"$PROGRAM" status | grep -q '^ *12h30m[0-9s]*  off'

echo "A move that a frozen program doesn't answer is refused, and isn't made when it thaws."
kill -STOP $kiln
if "$PROGRAM" done off 2> errors; then exit 1; fi
grep -q "didn't answer" errors
kill -CONT $kiln
"$PROGRAM" delay cones 1s > said
grep -q 'off  *to come' said

echo "A stopped firing is moved with no reminder, and start continues it."
kill -KILL $kiln
wait $kiln || true
kiln=
"$PROGRAM" done soak > said
grep -q 'Missed  cones (cones, skipped)' said
grep -q Stopped said
"$PROGRAM" start s.kiln > out2 & kiln=$!
wait_for grep -q 'Next    off (off, essential, in [23]' out2

echo "A move whose bulletin can't be printed still exits with 0."
"$PROGRAM" done off > /dev/full 2> errors
grep -q 'is saved' errors
wait $kiln
kiln=
grep -q 'off  *done' out2
if grep -q Trouble out out2 || test -e log; then exit 1; fi
test "$(ls -A state/kiln)" = firing

echo "A step repeats through a kill until it's done."
cat > repeat.kiln <<'END'
step off at 0s
  run echo $KILN_LATE_SECONDS >> log
  essential
  repeat 99 times every 2s
END
has_rung() { test -e log && test "$(wc -l < log)" -ge "$1"; }
"$PROGRAM" start repeat.kiln > out & kiln=$!
wait_for has_rung 2
kill -KILL $kiln
wait $kiln || true
"$PROGRAM" resume > out & kiln=$!
wait_for has_rung 3
"$PROGRAM" done off > said
grep -q 'no reminders are left' said
wait $kiln
kiln=
# No turn came twice.
test -z "$(awk '{ print int($1 / 2) }' log | uniq -d)"

echo "A firing whose state folder is removed goes on, and leaves the next one there alone."
printf 'firing One\nstep off at 0s\nrun touch rang; until test -e go; do sleep 0.1; done\nessential' > one.kiln
printf 'firing Two\nstep off at 1h\nrun true\nessential' > two.kiln
"$PROGRAM" start one.kiln > out & kiln=$!
wait_for test -e rang
wait_for rm -rf state/kiln
"$PROGRAM" start two.kiln > out2 & two=$!
one=$kiln kiln="$kiln $two"
wait_for grep -q 'Begun   Two' out2
"$PROGRAM" delay off 10m > said
kill -KILL $two
wait $two || true
"$PROGRAM" delay off 10m > said
touch go
wait $one
kiln=
grep -q "progress can't be saved" out
"$PROGRAM" status | grep -qx '1h20m  off  to come'
