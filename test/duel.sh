#!/bin/sh
# Flies a whole duel against the ace through the built program, after a very long mistyped line.
set -e
{ head -c 5000000 /dev/zero | tr '\0' x; echo; yes w | head -n 24; } > input
"$PROGRAM" --rival ace --seed 18446744073709551615 < input > output
test "$(grep -c '^That isn.t a maneuver' output)" -eq 1
test "$(grep -c '^You: wingover' output)" -eq 24
grep -q '^The rival wins' output
