#!/bin/sh
# Runs the built program, $PROGRAM, in an empty folder.
set -eu

# A whole game, with a line that isn't UTF-8 and a look at the cookbook on the way.
{
  printf '\377\376\ncookbook\n'
  for supper in 1 2 3 4 5; do printf '1\n1\n1\n\n'; done
} | "$PROGRAM" > out
grep -q "I don't know that one" out
grep -q 'tomato + basil' out
[ "$(grep -c 'Supper is served' out)" = 5 ]
grep -q 'Spoonfuls in all' out
