#!/bin/sh
# Runs the built program, $PROGRAM, on real files.
set -eu

printf 'Start: magic ring\nRound 1: 6 sc in ring\nRound 2: inc x6 (12)\n' > crown.txt
"$PROGRAM" crown.txt -o crown.svg
grep -q '>Round 2: 12 sts<' crown.svg

echo 'Round 3: 13 sc' >> crown.txt
code=0
"$PROGRAM" crown.txt -o crown.svg 2> err || code=$?
test "$code" = 1
grep -q 'line 4, column 10: stopped at "13 sc"' err
