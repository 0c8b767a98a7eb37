#!/bin/sh
# Asks the built program for many hints, at a board where the ace has three maneuvers at even odds.
set -e
{ yes hint | head -n 900; echo w; } | "$PROGRAM" --seed 8 > output
test "$(grep -c '^The ace might fly' output)" -eq 900
for key in f l cl; do
  test "$(grep -c "^The ace might fly .* ($key)\.\$" output)" -ge 250
done
test "$(grep -c '^You: ' output)" -eq 1
