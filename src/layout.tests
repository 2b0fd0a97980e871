fn tiers_of(text: Str) -> List<Tier> { lay_out(fabric.work(pattern.parse(text))) }

fn distance(a: Vector, b: Vector) -> F64 { (a - b).length() }

test "plain rows make a grid, and row 1 runs from right to left" {
  tiers = tiers_of("Start: ch 6\nRows 1-3: dc to end")
  corner = tiers[0].stitches[0].top
  for number in 1..=3 {
    for index, placed in tiers[number].stitches {
      column = if number % 2 == 1 { 5 - index } else { index }
      expect distance(placed.top - corner, vec2(F64(column), 2.2 * F64(number))) < 0.05
    }
  }
}

test "a fan spreads" {
  fan = tiers_of("Start: ch 7\nRow 1: sc, skip 2, 5 dc in next, skip 2, sc")[1].stitches[1..6]
  for index in 1..5 {
    expect fan[index].feet == fan[0].feet
    expect fan[index].top.x < fan[index - 1].top.x
    expect 0.9 < distance(fan[index - 1].top, fan[index].top) < 1.2
  }
}

test "a chain arches" {
  row = tiers_of("Start: ch 9\nRow 1: sc, [ch 5, skip 3, sc] x2")[1].stitches
  heights = row[..7].map(placed => placed.top.y)
  expect heights[..4].is_sorted() and heights[3..].reversed().is_sorted()
  expect heights[3] - heights[0] > 1.5
}

test "increases and decreases make a ripple" {
  tiers = tiers_of("Start: ch 40\nRows 1-4: [dc2tog, 2 dc, dc inc, dc inc, 2 dc, dc2tog] x4")
  tops = tiers[4].stitches.map(placed => placed.top.y)
  expect tops[14] - tops[10] > 1.0 and tops[25] - tops[29] > 1.0
}

const crown = "Start: ring\nRound 1: 12 dc in ring\nRound 2: dc inc around\n"

fn gaps_around(tier: Tier) -> List<F64> {
  tops = tier.stitches.map(placed => placed.top)
  List.filled_by(tops.size, index => distance(tops[index], tops[(index + 1) % tops.size]))
}

test "a hat's rounds are even circles that run counterclockwise, even where it stops growing" {
  tiers = tiers_of("{crown}Round 3: [dc, dc inc] around\nRounds 4-8: dc around")
  for number in 1..=8 {
    tops = tiers[number].stitches.map(placed => placed.top)
    expect tops.all(top => (top.length() - 0.5 - 2.2 * F64(number)).abs() < 0.4)
    for index in 1..tops.size { expect tops[index - 1].cross(tops[index]) > 0.0 }
    gaps = gaps_around(tiers[number])
    expect gaps.all(gap => 0.7 * gaps[0] < gap < 1.4 * gaps[0])
  }
}

test "a ruffled round gets longer posts, so that its tops don't pile up" {
  expect gaps_around(tiers_of("{crown}Round 3: 4 dc in next around")[3]).all(gap => gap > 0.8)
}

test "a round that stops halfway isn't pulled shut" {
  half = tiers_of("{crown}Round 3: [dc, dc inc] x6, 99 dc")[3].stitches
  expect distance(half[0].top, half[half.size - 1].top) > 12.0
}
