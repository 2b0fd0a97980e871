// Checks that a narrow strap on a hat is drawn as a ladder that stands on its last whole round.
import ./gauge
import ./helpers { fabric_of, tiers_of }
import ./layout { Tier }
import ./samples { Counted, Few }

fn width_of(tier: Tier) -> F64 {
  (tier.stitches[0].top - tier.stitches[tier.stitches.size - 1].top).length()
}

// Round 2 is the strap's first, and `line` is for the rest.
fn expect_ladder(ring: Int, first: Str, line: Str, rounds: Int) {
  hat = "Start: ch {ring}, join\nRound 1: ch 1, sc around, join\n"
  work = fabric_of("{hat}Round 2: {first}\nRounds 3-{rounds}: {line}")
  expect work.stop is none
  tiers = layout.lay_out(work)
  for number in 1..tiers.size {
    for index, placed in tiers[number].stitches {
      if placed.feet.is_empty() { continue }
      height = gauge.height(work.courses[number].stitches[index])
      expect (placed.top - placed.foot()).length() < 2.0 * height
      expect placed.top.length() > placed.foot().length() + 0.5 * height
    }
  }

  for tier in tiers[3..] {
    expect width_of(tiers[3]) / 1.5 <= width_of(tier) <= 1.5 * width_of(tiers[3])
    for next in 1..tier.stitches.size {
      expect tier.stitches[next - 1].top.cross(tier.stitches[next].top) > 0.0
    }
  }
}

test "a strap with one chain space is a ladder" {
  line = each("ch 3 as dc, ch 1, dc", "ch 1, sc, ch 1, sc")
  expect_ladder(48, "ch 3 as dc, ch 1, skip 1, dc", line, each(3, 20, 22, 150))
}

type Ring = Int where 48 <= it <= 72
type Rounds = Int where 3 <= it <= 40

// After its first stitch, a strap has more, each after a chain space or right beside the last.
type Rungs = List<Few?> where it.size <= 2

test "any narrow strap is a ladder" (ring: Ring, kind: Counted, rungs: Rungs, rounds: Rounds) {
  name = kind.abbreviation
  var first = "{each("ch 3 as", "ch 1,")} {name}", line = copy first
  for rung in rungs {
    if rung is some(chains) {
      first.add(", ch {chains}, skip {chains}")
      line.add(", ch {chains}")
    }

    first.add(", {name}")
    line.add(", {name}")
  }

  expect_ladder(ring, first, line, rounds)
}

test "a flap that widens isn't held to a strap's width" {
  hat = "Start: ch 48, join\nRound 1: sc around, join\nRound 2: 3 sc\n"
  flap = "Round 3: inc, sc to last 1, inc\nRound 4: sc to end\nRounds 5-18: repeat rounds 3-4"
  for tier in tiers_of(hat + flap)[2..] {
    for next in 1..tier.stitches.size {
      (before, after) = (tier.stitches[next - 1].top, tier.stitches[next].top)
      expect before.cross(after) > 0.0 and (after - before).length() > 0.7
    }
  }
}
