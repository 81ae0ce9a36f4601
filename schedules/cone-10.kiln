# An example of the format. The times are made up, so use your own kiln's.
firing Cone 10 reduction
run notify-send --urgency=critical Kiln "$KILN_MESSAGE"

step light at 0s
  say Light the burners on low
  stale after 15m

step gas-medium at 2h
  say Turn the gas up to medium
  stale after 3h
  replaced by gas-high

step cones-012 at 3h30m
  say Check cone 012
  stale after 20m

step gas-high at 4h
  say Turn the gas up to high
  stale after 2h

step soak at 8h
  say Check cone 10, and begin the soak
  stale after 20m

step shut-off after 30m
  say Shut off the kiln
  essential
