#!/bin/sh
# $PROGRAM charts full-sized blankets flat, for either hand. Some faults only build up over a hundred
# rows, which is too many for src/flat.tests.
set -eu

failures=0
plain='ch 1, sc to end'

# Prints the first thing about a chart that isn't flat. Its first row runs along x by `forward`.
faults() {
  awk -F"'" -v forward="$1" '
    function fault(what) { print "row " row ": " what; failed = 1; exit }
    function end_row() {
      if (row < 1) return
      if (row == 1 || last - first < narrowest) narrowest = last - first
      if (last - first > widest) widest = last - first
      if (made > longest) longest = made
      forward = -forward
    }
    BEGIN { row = -1 }
    /^<g id=.key/ { exit }
    /^<g class=.course/ { end_row(); row++; made = 0 }
    row > 0 && $2 == "stitch" {
      shapes = split($4, shape, "M")
      size = split(shape[2], n, /[ A-Z]/)
      foot = n[2]; x = n[size - 1]; y = n[size]

      # Chains that stand for a stitch end at the far end of the last oval.
      if (shape[2] ~ /A/) { split(shape[shapes], n, /[ A-Z]/); x = n[8]; y = n[9] }
      if (y >= foot) fault("a head is not above its foot")
      if (made++ == 0) first = forward * x
      else if (forward * x - last < 50) fault("two heads are too close, or out of order")
      last = forward * x
    }
    END {
      if (failed) exit
      end_row()
      if (row < 1 || widest > 1.25 * narrowest) print "rows are from " narrowest " to " widest " wide"
      if (widest > 200 * longest) print "rows of " longest " stitches are " widest " wide"
    }' chart.svg
}

# Takes the number of chains and of rows, row 1, and the lines that the other rows take in turn.
check() {
  chains=$1 rows=$2
  printf 'Start: ch %s\nRow 1: %s\n' "$chains" "$3" > pattern
  shift 3
  for row in $(seq 2 "$rows"); do
    echo "Row $row: $1" >> pattern
    set -- "$@" "$1"
    shift
  done

  for forward in -1 1; do
    "$PROGRAM" pattern -o chart.svg $(test "$forward" = -1 || echo --left-handed)
    found=$(faults "$forward")
    if [ -n "$found" ]; then
      echo "ch $chains, $rows rows, $(sed -n 3p pattern): $found"
      failures=$((failures + 1))
      return
    fi
  done
}

check 150 150 "$plain" 'ch 3 as dc, dc3tog in next to last 1, dc' "$plain"
for bobble in dc4tog dc5tog tr5tog; do
  check 149 150 "$plain" "ch 1, sc, [$bobble in next, sc] to end" "$plain"
done

slanted='ch 1, [(sc, 2 dc) in next, skip 2] to last 1, sc'
check 100 90 "$plain" "$slanted"
check 148 150 "$plain" "$slanted"

for chains in 121 149; do
  check "$chains" 150 "$plain" 'ch 1, [(sc, dc) in next, skip 1] to last 1, sc'
done

primrose='ch 2 as hdc, [skip 1, (sc, ch 2, sc) in next, skip 1] to last 1, hdc'
for chains in 119 149; do
  check "$chains" 150 "$primrose" 'ch 3 as dc, 3 dc in sp to end, skip 1, dc' "$primrose"
done

low='ch 1, 4 sc, [4 dc, 4 sc] to end'
high='ch 3 as dc, 3 dc, [4 sc, 4 dc] to end'
check 148 150 "$plain" "$low" "$low" "$high" "$high"

fans='ch 1, sc, [5 dc in next, sc] to end'
check 61 150 "$plain" "$fans" 'ch 1, sc, [ch 1, dc5tog, ch 1, sc] to end' "$plain"

test "$failures" = 0
