#!/bin/sh
# Tests the built program, $PROGRAM. It runs in an empty folder.
set -eu

printf 'step off at 90m\n run true\n essential\n' > one.kiln
"$PROGRAM" check one.kiln | grep -q '1h30m  off  off  essential'
