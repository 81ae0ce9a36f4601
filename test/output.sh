#!/bin/sh
# Whatever becomes of the program's output, a command that prints still does its job.
set -eu
. "$(dirname "$0")/helpers.sh"

export XDG_STATE_HOME="$PWD/state"

expect_given() {
  "$PROGRAM" status > status
  grep -q 'off  *given' status || { cat status; exit 1; }
  rm off
}

# The shut-off prints far more than a pipe holds, on both streams, before it does its job.
cat > loud.kiln <<'END'
step off at 1s
  run seq 100000 && seq 100000 >&2 && touch off
  timeout 10s
  essential
END

echo "The output is closed."
"$PROGRAM" start loud.kiln 2>&1 | head -1 > /dev/null
expect_given

echo "The output is on a full disk."
"$PROGRAM" start loud.kiln > /dev/full 2>&1 || test $? = 1
expect_given

echo "Only the errors are."
"$PROGRAM" start loud.kiln > /dev/null 2> /dev/full
expect_given

echo "The output is stuck."
"$PROGRAM" start loud.kiln 2>&1 | { wait_for test -e off; cat > /dev/null; }
expect_given

echo "An output that works gets all of it, after the reminder and before the summary."
"$PROGRAM" start loud.kiln > out 2> errors
expect_given
seq 100000 > numbers
sed '1,/DO NOW/d; /no reminders are left/,$d' out | grep . | cmp - numbers
cmp errors numbers

echo "What's left in the background can still print once the program has ended."
cat > alarm.kiln <<'END'
step off at 0s
  run (for _ in $(seq 200); do test -e ended || sleep 0.1; done; seq 100000 && echo Ring >&2 && touch off) &
  essential
END
"$PROGRAM" start alarm.kiln > out 2> errors
touch ended
wait_for test -e off
wait_for grep -qx 100000 out
wait_for grep -qx Ring errors
rm off ended

echo "So it can if the output is closed."
{ "$PROGRAM" start alarm.kiln 2>&1 || test $? = 1; touch ended; } | true
wait_for test -e off
