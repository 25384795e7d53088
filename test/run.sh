#!/bin/sh
# Runs the built program, $PROGRAM, on a real process, with the casebook in its default place.
set -eu

sleep 60 &
service=$!
trap 'kill $service' EXIT
unset SEEN_BOOK
export HOME="$PWD"

"$PROGRAM" healthy nap $service --for 1s > out
echo 'Saved as #1, a healthy recording of nap.' | diff - out
test -f .local/share/seen/casebook.json
"$PROGRAM" list | grep -q 'nap  *(healthy)'
