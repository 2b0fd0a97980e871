import ./helpers { in_rows, in_turn, tiers_of }

fn distance(a: Vector, b: Vector) -> F64 { (a - b).length() }

test "plain rows make a grid, and row 1 runs from right to left" {
  tiers = tiers_of("Start: ch 6\nRows 1-3: dc to end")
  corner = tiers[0].stitches[0].top
  for number in 1..=3 {
    for index, placed in tiers[number].stitches {
      column = if number % 2 == 1 { 5 - index } else { index }
      expect distance(placed.top - corner, vec2(F64(column), 2.2 * F64(number))) < 0.05
    }
  }
}

test "a fan spreads" {
  fan = tiers_of("Start: ch 7\nRow 1: sc, skip 2, 5 dc in next, skip 2, sc")[1].stitches[1..6]
  for index in 1..5 {
    expect fan[index].feet == fan[0].feet
    expect fan[index].top.x < fan[index - 1].top.x
    expect 0.9 < distance(fan[index - 1].top, fan[index].top) < 1.2
  }
}

test "a chain arches" {
  row = tiers_of("Start: ch 9\nRow 1: sc, [ch 5, skip 3, sc] x2")[1].stitches
  heights = row[..7].map(placed => placed.top.y)
  expect heights[..4].is_sorted() and heights[3..].reversed().is_sorted()
  expect heights[3] - heights[0] > 0.9
}

test "increases and decreases make a ripple" {
  tiers = tiers_of("Start: ch 40\nRows 1-4: [dc2tog, 2 dc, dc inc, dc inc, 2 dc, dc2tog] x4")
  tops = tiers[4].stitches.map(placed => placed.top.y)
  expect tops[14] - tops[10] > 1.0 and tops[25] - tops[29] > 1.0
}

test "a taper with rows of clusters narrows, and keeps its stitches in order" {
  pair: List<Text> = ["ch 3 as dc, dc3tog in next to last 1, dc", "ch 1, dec, sc to last 2, dec"]
  var widths = List<F64>()
  for number, tier in tiers_of(in_rows(31, ["ch 1, sc to end"] + in_turn(pair, 20))) {
    xs = tier.stitches.map(placed => placed.top.x * track.side_of(number, :rows))
    for next in 1..xs.size { expect xs[next] - xs[next - 1] > 0.5 }
    widths.push(xs[xs.size - 1] - xs[0])
  }

  for number in 3..widths.size { expect widths[number] < widths[number - 2] }
}

const crown = "Start: ring\nRound 1: 12 dc in ring\nRound 2: dc inc around\n"

fn gaps_around(tier: Tier) -> List<F64> {
  tops = tier.stitches.map(placed => placed.top)
  List.filled_by(tops.size, index => distance(tops[index], tops[(index + 1) % tops.size]))
}

test "a hat's rounds are even circles that run counterclockwise, even where it stops growing" {
  tiers = tiers_of("{crown}Round 3: [dc, dc inc] around\nRounds 4-8: dc around")
  for number in 1..=8 {
    tops = tiers[number].stitches.map(placed => placed.top)
    expect tops.all(top => (top.length() - 0.5 - 2.2 * F64(number)).abs() < 0.4)
    for index in 1..tops.size { expect tops[index - 1].cross(tops[index]) > 0.0 }
    gaps = gaps_around(tiers[number])
    expect gaps.all(gap => 0.7 * gaps[0] < gap < 1.4 * gaps[0])
  }
}

test "a ruffled round gets longer posts, so that its tops don't pile up" {
  expect gaps_around(tiers_of("{crown}Round 3: 4 dc in next around")[3]).all(gap => gap > 0.8)
}

test "slip stitches stay by their places, in a ruffle and at the start of an open round" {
  ruffle = tiers_of("Start: ring\nRound 1: 12 dc in ring\nRound 2: [sl st, 7 dc in next] around")
  for petal in 0..6 {
    expect distance(ruffle[2].stitches[8 * petal].top, ruffle[1].stitches[2 * petal].top) < 1.0
  }

  flap = tiers_of("{crown}Round 3: 12 dc\nRound 4: sl st, ch 3 as dc, 11 dc")
  expect distance(flap[4].travel[0], flap[3].stitches[0].top) < 1.0
}

test "an opening slip stitch is over its stitch, or just behind a stitch that shares the place" {
  tiers = tiers_of("Start: ch 6\nRow 1: dc to end\nRow 2: sl st x3, ch 3 as dc, 3 dc")
  for index, dot in tiers[2].travel {
    behind = if index == 2 { 0.55 } else { 0.0 }
    expect distance(dot - tiers[1].stitches[5 - index].top, vec2(-behind, 0.4)) < 0.05
  }
}

test "a ruffle's loops reach down to the slip stitches that hold them" {
  loops = tiers_of("Start: ring\nRound 1: 12 dc in ring\nRound 2: [ch 7, sl st] around")[2]
  gaps = gaps_around(loops)
  expect gaps[..95].all(gap => gap < 1.5)
  expect gaps[95] < 2.5  // The seam is wider, to hold the round's number.
}

test "feet stay on the chain spaces at the ends of an open round" {
  tiers = tiers_of("Start: ch 40, join\nRound 1: [ch 2, dc] x10, ch 2\nRound 2: 4 dc in sp around")
  expect tiers[2].stitches[0].feet == [tiers[1].stitches[0].top]
  expect tiers[2].stitches[43].feet == [tiers[1].stitches[31].top]
}

test "a round that stops halfway isn't pulled shut" {
  half = tiers_of("{crown}Round 3: [dc, dc inc] x6, 99 dc")[3].stitches
  expect distance(half[0].top, half[half.size - 1].top) > 12.0
}

test "an earflap isn't pulled shut if it skips the rest of the round" {
  flap = tiers_of("{crown}Round 3: {each("skip 16, 8 dc", "8 dc, skip 16")}")[3].stitches
  expect distance(flap[0].top, flap[7].top) > 7.0
}

test "half a round isn't pulled shut if it ends in a chain space" {
  half = tiers_of("{crown}Round 3: [3 dc, ch 2] x8\nRound 4: 5 dc in sp x4")[4].stitches
  expect distance(half[0].top, half[19].top) > 12.0
}

test "a round is closed if its last loop reaches its start" {
  expect tiers_of("{crown}Round 3: sc, [ch 7, skip 5, sc] x3, ch 7, join")[3].is_closed
}

// Round 3 has eight blocks, each of three stitches and a chain space.
const blocks = "{crown}Round 3: [3 dc, ch 2] x8, join\nRound 4:"
const travel = "sl st in sp x2, dc in gap, "

// Each of these takes up one block. The hook may end before the block does, or past the last foot.
fn every_motif() -> Text {
  each(
    "3 dc, ch 2",
    "6 dc in sp",
    "3 dc in sp, ch 3",
    "3 dc in ch, 3 dc in ch",
    "skip 1, 5 dc in next, skip 1",
    "skip 2, 5 dc in gap, skip 1",
    "dc, ch 7, skip sp",
    "dc3tog, ch 6",
  )
}

test "part of a round is open, and stands outside the round below, however it's written" {
  count = each(2..=5)  // With more, the loops of some motifs all but reach the start.
  rest = "skip {8 - count} sp"
  part = "[{every_motif()}] x{count}"
  line = each(part, "{rest}, {part}", "{part}, skip {3 * (8 - count)}", "{travel}{part}")
  tiers = tiers_of("{blocks} {line}{each("", ", join")}")
  expect not tiers[4].is_closed
  for tier in tiers[2..] {
    for placed in tier.stitches.filter(stitch => not stitch.feet.is_empty()) {
      expect placed.top.length() > placed.foot().length() + 0.5
    }
  }
}

test "a round that goes all the way is closed, however it's written" {
  opening = each("", "ch 1, ", travel)
  expect tiers_of("{blocks} {opening}[{every_motif()}] x8{each("", ", join")}")[4].is_closed
}

test "a round is closed if it passes as much at its seam as elsewhere, with or without a skip" {
  passed = each(1, 2, 3, 5, 7)
  (motif, last) = each(("5 dc in next", ""), ("sc", ", ch {passed + 2}"))
  line = "{motif}, [skip {passed}{last}, {motif}] x{24 / (passed + 1) - 1}{last}"
  expect tiers_of("{crown}Round 3: {line}{each("", ", skip {passed}")}, join")[3].is_closed
}

test "one long skip in a round is no reason to pull it shut across another" {
  expect not tiers_of("{crown}Round 3: 2 dc, skip 10, 2 dc{each("", ", skip 10")}")[3].is_closed
}

test "a granny square is square, and sits on a side" {
  square = """
    Start: ch 4, join
    Round 1: (3 dc, ch 2) in ring x4, join
    Round 2: (3 dc, ch 2, 3 dc, ch) in sp x4, join
    Round 3: [(3 dc, ch 2, 3 dc, ch) in sp, 3 dc in sp, ch] x4, join
    """
  tops = tiers_of(square)[3].stitches.map(placed => placed.top.abs())
  side = tops.map(top => top.max_abs_component()).max() else panic("no stitches")
  expect tops.any(top => min(top.x, top.y) > 0.78 * side)  // A circle only gets to 0.71.
}

test "mesh keeps its arches up, its rows level and its edges straight" {
  pair: List<Text> = [
    "dc, ch 2, sc in sp, [ch 5, sc in sp] to end, ch 2, dc",
    "sc, skip sp, [ch 5, sc in sp] x5, ch 5, skip 1, sc",
  ]

  tiers = tiers_of(in_rows(25, ["sc, [ch 5, skip 3, sc] to end"] + in_turn(pair, 8)))
  tops = tiers[9].stitches.map(placed => placed.top)
  for at in 0..36 by 6 {
    expect tops[at + 3].y > (tops[at].y + tops[at + 6].y) / 2.0 + 0.6
  }

  expect (tops[18].y - tops[0].y).abs() < 1.5
  expect (tops[36].x - tiers[0].stitches[0].top.x).abs() < 1.5
}
