# What the scripts in this folder share. It has no #! line, so it isn't run as a test.

# within SECONDS TEST...: waits that long for the test to pass, and otherwise fails the script.
within() {
  tenths=$(($1 * 10))
  shift
  for _ in $(seq $tenths); do
    if "$@"; then return; fi
    sleep 0.1
  done
  echo "still not true: $*" >&2
  exit 1
}

# wait_for TEST...: does the same for a test with no deadline of its own.
wait_for() { within 20 "$@"; }
