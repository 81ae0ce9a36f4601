firing Quick test
run echo "Reminder: $KILN_MESSAGE"

step gas at 2s
  say Turn up the gas
  stale after 20m
  replaced by shut-off

step shut-off after 5s
  say Shut off the kiln
  essential
