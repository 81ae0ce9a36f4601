#!/bin/sh
# Tests the built program, $PROGRAM, with real clocks, processes and signals. It runs in an empty
# folder.
set -eu
. "$(dirname "$0")/helpers.sh"

export XDG_STATE_HOME="$PWD/state"
kiln=
trap 'test -z "$kiln" || kill -KILL $kiln 2> /dev/null || true' EXIT

# expect_exit CODE: waits for the kiln in the background, and checks its exit code.
expect_exit() {
  code=0
  wait $kiln || code=$?
  kiln=
  test $code = "$1" || { echo "expected exit code $1, but got $code"; cat out; exit 1; }
}

echo "A command that hangs is killed, with all that it started, before the next one runs."
cat > hang.kiln <<'END'
step stuck at 0s
  run trap '' TERM; setsid sleep 60 & echo $! > helper; sleep 60
  stale after 1m
step off at 4s
  say Shut off; it's "$(done)"
  run kill -0 $(cat helper) 2> /dev/null || echo "$KILN_LATE_SECONDS $KILN_MESSAGE" > given
  essential
END
"$PROGRAM" start hang.kiln > out & kiln=$!
expect_exit 3
grep -q 'stuck ran out of time' out
grep -q '^[01] Shut off; it.s "$(done)"$' given

echo "What a command leaves in the background keeps running, and its errors are shown."
cat > chime.kiln <<'END'
step off at 0s
  run echo 'No sound card' >&2; (sleep 1; touch chimed) &
  essential
END
"$PROGRAM" start chime.kiln > out 2> errors & kiln=$!
expect_exit 0
grep -qx 'No sound card' errors
wait_for test -e chimed

echo "After a kill, the firing continues from any folder, and repeats no ordinary reminder."
mkdir studio
cat > studio/restart.kiln <<'END'
run echo $KILN_STEP >> log
step light at 0s
  stale after 1m
step off at 3s
  essential
END
"$PROGRAM" start studio/restart.kiln > out & kiln=$!
wait_for test -s studio/log
kill -KILL $kiln
expect_exit 137
# The saved firing holds commands that will be run, so nobody else may write it.
test "$(stat -c %a state/kiln)" = 700
(cd / && exec "$PROGRAM" resume) > out & kiln=$!
expect_exit 0
test "$(cat studio/log)" = "$(printf 'light\noff')"

echo "Once the schedule's folder has been renamed, start runs the commands in the new one."
mkdir old
printf '#!/bin/sh\necho $KILN_STEP >> rung\n' > old/alarm
chmod +x old/alarm
cat > old/s.kiln <<'END'
run ./alarm
step light at 0s
  stale after 1m
step gas at 3s
  stale after 1m
END
"$PROGRAM" start old/s.kiln > out & kiln=$!
wait_for test -s old/rung
wait_for sh -c '"$PROGRAM" status | grep -q "light  given"'
kill -TERM $kiln
expect_exit 143
mv old new
"$PROGRAM" start new/s.kiln > out 2>&1 & kiln=$!
expect_exit 0
test "$(cat new/rung)" = "$(printf 'light\ngas')"

echo "If the schedule's folder has gone, the shut-off runs in the program's working folder."
mkdir shed
cat > shed/gone.kiln <<'END'
step light at 0s
  run mv ../shed ../barn
  stale after 1m
step off at 2s
  run touch shut-off
  essential
END
"$PROGRAM" start shed/gone.kiln > out 2>&1 & kiln=$!
expect_exit 0
test -d barn && test -e shut-off || exit 1

echo "The shut-off still runs if the program's working folder has gone too."
cat > barn/gone.kiln <<'END'
step light at 0s
  run rm -r ../barn
  stale after 1m
step off at 2s
  run echo "The kiln is off"
  essential
END
(cd barn && exec "$PROGRAM" start gone.kiln) > out 2>&1 & kiln=$!
expect_exit 0
test ! -e barn && grep -qx 'The kiln is off' out || exit 1

echo "A frozen program says so, and catches up."
cat > frozen.kiln <<'END'
run touch $KILN_STEP
step light at 0s
  stale after 1m
step cones at 6s
  stale after 1s
step off at 8s
  essential
END
"$PROGRAM" start frozen.kiln > out & kiln=$!
wait_for test -e light  # Until then, status may still show the last firing.
wait_for sh -c '"$PROGRAM" status | grep -q "light  given"'
kill -STOP $kiln
sleep 16
kill -CONT $kiln
expect_exit 0
grep -q 'This program was frozen for' out
grep -q 'Missed  cones' out
test -e off && test ! -e cones || exit 1

echo "An output that nobody reads delays no reminder."
cat > flood.kiln <<'END'
step flood at 0s
  run yes
  stale after 1m
step next at 3s
  run true
  stale after 1m
step last at 4s
  run touch last
  essential
END
"$PROGRAM" start flood.kiln | { wait_for test -e last; cat > /dev/null; }

echo "SIGTERM stops the command that's running, and leaves the firing to be resumed."
cat > term.kiln <<'END'
step off at 0s
  run trap ': > tidied' TERM; echo $$ > command; while :; do sleep 1 & wait; done
  essential
END
"$PROGRAM" start term.kiln > out & kiln=$!
wait_for test -s command
kill -TERM $kiln
expect_exit 143
grep -q Stopped out
test -e tidied
if kill -0 "$(cat command)" 2> /dev/null; then echo "the command is still running"; exit 1; fi
"$PROGRAM" abandon | grep -q 'Left    off'
