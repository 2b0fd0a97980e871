#!/bin/sh
# Runs the built program, $PROGRAM, on real files. It starts in an empty folder.
set -eu

count_stitches() { grep -c "class='stitch'" "$1"; }

# Every example fits exactly, for both hands.
for example in "$(dirname "$0")"/../examples/*.txt; do
  "$PROGRAM" "$example" -o right.svg 2> err
  test ! -s err
  "$PROGRAM" "$example" --left-handed -o left.svg
  test "$(count_stitches right.svg)" = "$(count_stitches left.svg)"
  "$PROGRAM" "$example" --list > list
  test "$(grep -c '^  st ' list)" -gt 100
done

# A round that doesn't fit stops the chart, which is still saved.
printf 'Start: magic ring\nRound 1: 6 sc in ring\nRound 2: inc x6\nRound 3: 13 sc\n' > crown.txt
code=0
"$PROGRAM" crown.txt -o crown.svg 2> err || code=$?
test "$code" = 1
grep -q 'line 4, column 10: stopped at "13 sc"' err
grep -q '>Round 2: 12 sts<' crown.svg
test "$(count_stitches crown.svg)" = 18

# A whole ripple blanket, larger than a crib's.
cat > blanket.txt <<'END'
Start: ch 241
Rows 1-120: ch 3 as dc, dc in same, 4 dc, dc3tog, 4 dc, [3 dc in next, 4 dc, dc3tog, 4 dc] to last, 2 dc in next (241)
END
"$PROGRAM" blanket.txt -o blanket.svg
test "$(count_stitches blanket.svg)" = $((241 * 121))
grep -q '>Row 120: 241 sts<' blanket.svg

# A chart of the largest size is drawn.
printf 'Start: ch 1\nRows 1-249999: sc\n' | "$PROGRAM" -o cord.svg
test "$(count_stitches cord.svg)" = 250000

# So is one in which every line repeats the line before it, and it's the same chart.
{
  printf 'Start: ch 1\nRow 1: sc\n'
  seq 2 249999 | awk '{ print "Row " $1 ": repeat row " $1 - 1 }'
} | timeout 60 "$PROGRAM" -o repeated.svg
cmp cord.svg repeated.svg
