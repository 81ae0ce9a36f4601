#!/bin/sh
# Moves and resumes a stopped firing while strace makes each sync take 3s. The 5s limit then falls
# in a folder's sync, where the simulated disk would freeze the whole test.
set -eu
. "$(dirname "$0")/helpers.sh"

strace -o /dev/null true 2> /dev/null || { echo "Skipped, since strace can't be run."; exit 0; }

slow_kiln() {
  strace -f -o /dev/null -e trace=fsync -e inject=fsync:delay_enter=3000000 "$PROGRAM" --state s "$@"
}

has_draft() { ls s | grep -q '\.old$'; }

printf 'step off at 0s\nrun touch rang\nessential' > s.kiln
"$PROGRAM" --state s start s.kiln > out
"$PROGRAM" --state s delay off 1s > out
rm rang

trap wait EXIT
slow_kiln delay off 20s 2> errors & mover=$!
within 20 has_draft
slow_kiln resume > out & kiln=$!
within 7 grep -q 'nothing has moved' errors
within 7 test -e rang
code=0
wait $mover || code=$?
test $code = 1
wait $kiln
grep -q "progress can't be saved" out
