#!/bin/sh
# $PROGRAM draws a ruffle however many rows it has, and however much text is around it. If each row
# is longer than the last, it spreads those below it at least six times as wide, and the text grows
# with the chart, so these go past every limit on a number.
set -eu

# Prints the ruffle's lines, from the row after $1. Each has $growth more stitches than the last.
ruffle() {
  for row in $(seq "$rows"); do echo "Row $(($1 + row)): $((20 + growth * (row - 1))) sc in next"; done
}

ruffle_size() { echo $((20 * rows + growth * rows * (rows - 1) / 2)); }

# Takes an exit code, the number of stitches after the ruffle, and lines to put before and after it.
check() {
  printf '%s\nStart: ch %s\n%s\n%s\n' "$3" "$chains" "$(ruffle 0)" "$4" > pattern
  code=0
  "$PROGRAM" pattern > chart 2> err || code=$?
  test "$code" = "$1" && test "$(grep -c "class='stitch'" chart)" = $((chains + $(ruffle_size) + $2)) || {
    echo "exit code $code for: $(tail -n 3 pattern)"
    exit 1
  }
}

for growth in 0 1; do
  for rows in 16 17 18 19 20 21 22 23 $((growth == 0 ? 400 : 60)); do
    for chains in 1 9; do
      check 0 0 '' ''
      check 0 0 "Title: $(printf 'Ruffle %.0s' $(seq 1000))" ''
      check 1 0 '' "Row $((rows + 1)): 99 sc"
      check 0 700 '' "Rows $((rows + 1))-$((rows + 700)): sc"
    done
  done

  # A blanket under the ruffle is spread out with it, and so is a long tail of starting chain.
  for rows in 12 13 14 15 16 17 18 19 20 21 22 23; do
    printf 'Start: ch 2000\nRows 1-60: 9 sc\n%s\n' "$(ruffle 60)" > pattern
    "$PROGRAM" pattern > chart 2> err
    test "$(grep -c "class='stitch'" chart)" = $((2000 + 60 * 9 + $(ruffle_size)))
  done
done
