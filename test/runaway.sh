#!/bin/sh
# Wherever a large number is typed, $PROGRAM answers within seconds, and only refuses the pattern if
# its chart would be too large. The real program is needed for the time.
set -eu

failures=0

# Takes an exit code, words of the message, and the pattern's lines, in which N is the large number.
check() {
  wanted=$1 words=$2
  shift 2
  for number in 250001 66666666 1000000000; do
    printf '%s\n' "$@" | sed "s/N/$number/g" > pattern
    for flag in --list --left-handed; do
      code=0
      timeout 10 "$PROGRAM" pattern "$flag" > out 2> err || code=$?
      if [ "$code" != "$wanted" ] || ! grep -q "$words" err || { [ "$code" = 2 ] && [ -s out ]; }; then
        echo "exit code $code with $flag, for: $(cat pattern)"
        failures=$((failures + 1))
        return
      fi
    done
  done
}

refused() {
  line=$1
  shift
  check 2 "^crochet-chart: line $line: .*too large.*250,000" "$@"
}

refused 3 'Title: Typo' '' 'Start: ch N' 'Row 1: sc'
refused 1 'Start: ch N, join'
refused 2 'Start: magic ring' 'Round 1: N sc in ring'
refused 2 'Start: magic ring' 'Round 1: ch N as dc, dc in ring'
refused 3 'Start: ch 6' 'Row 1: 6 sc' 'Rows 2-N: sc to end'
refused 2 'Start: ch 1' 'Rows 1-N: sc'
refused 2 'Start: ch 6, join' 'Rounds 1-N: inc around'
refused 5 'Start: ch 6' 'Row 1: 6 sc' 'Row 2: 6 dc' 'Row 3: rep row 1' 'Rows 4-N: rep rows 2-3'
refused 3 'Start: ch 6, join' 'Round 1: inc around' 'Rounds 2-N: repeat round 1'
for row in 'ch N, sc' 'sc, ch N' 'sc, ch N, sc' 'ch N as dc' 'N sl st in next, sc' \
  'dcNtog in next' 'N dcNtog in next' '(dc, ch N, dc) in next' 'sc, [[[ch 1] xN] xN] xN, sc' \
  "($(printf 'N dcNtog, %.0s' 1 2 3 4 5 6 7 8 9 10)sc) in next" \
  'sl st, [sl st in same] xN, sc' 'sc, [[sc in same] xN] xN' '[N sc in next] to end' \
  'N sc in next, 9 sc' 'N sc in next (6)' '4 sc, sc to last 2, N sc in next' \
  'skip 5, [ch N, sc] to last 1' 'N puff in next' 'N popcorn in next' 'dcNtog blo in next' \
  'sc, [[picot, sc in same] xN] xN, sc to last 1'; do
  refused 2 'Start: ch 6' "Row 1: $row" 'Row 2: sc'
done
refused 3 'Start: ch 2' 'Row 1: sc, ch 3, sc' 'Row 2: sc, [N dc in sp] to last 1, sc'

# A repeat can go a long way before it passes the limit.
refused 2 'Start: ch 200000' 'Row 1: sc to last 100000'
for ending in 'to end' 'to last 1' xN; do
  refused 3 'Start: ch 1' 'Row 1: (2 sc, ch 200000, sc) in next' "Row 2: sc in ch $ending"
  refused 3 'Start: ch 1' 'Row 1: inc, [ch 1, sl st in same] x100000, sc in same' \
    "Row 2: 2 sc in sp $ending"
done
refused 3 'Start: ch 1' 'Row 1: (100000 sc, ch 100000, sc) in next' 'Row 2: sc in ch to last 90000'
refused 3 'Start: ch 1' 'Row 1: (sc, ch 200000, sc) in next' 'Row 2: sc, [sc in ch to last 1] xN'

# Only what would be made counts.
for row in 'N sc' 'N inc' 'dcNtog' 'N dcNtog' 'sc xN' '[[sc] xN] xN' 'skip N, sc' 'sc to last N' \
  'N sc in sp' '6 sc, ch N as dc' '9 sc, ch N' 'ch N, 9 sc' '9 sc, N sc in same' '6 sc (N)' \
  'skip 5, sc to last 1, N sl st in next' 'skip 5, sc to last 1, ch N' 'N fpdc in next' \
  'N popcorn' 'sc, N dc blo in gap' 'sc, picot xN' '(N dc, picot, picot) in next'; do
  check 1 'line 2, .*stopped at' 'Start: ch 6' "Row 1: $row" 'Row 2: N sc in next'
done
check 1 'row 4 .*needs 1 stitch' 'Start: ch 4' 'Rows 1-N: skip 1, sc to end'
check 1 'line 2, .*row 4 .*needs 1 stitch' 'Start: ch 4' 'Row 1: skip 1, sc to end' \
  'Rows 2-N: repeat row 1'
check 2 'line 3, .*come before' 'Start: ch 4' 'Row 1: sc' 'Row 2: repeat rows 1-N'
for repeat in 'N sc in next' 'ch N, sc' 'ch N as dc' 'dcNtog in next' '[[sc in same] xN] xN, sc' \
  'N fpdc in next' '(N puff, picot) in same, picot, sc' '[N sc in same, picot, picot] xN, sc' \
  "$(printf '[ch 1, %.0s' $(seq 90))ch 1$(printf ', sc in same, picot] xN%.0s' $(seq 90)), sc"; do
  check 0 'leaves 1 stitch unworked' 'Start: ch 6' "Row 1: 4 sc, [$repeat] to last 2, sc"
done

test "$failures" = 0
