// Checks that a granny motif has all its corners, and doesn't fold over itself.
import math { pi }
import ./helpers { fabric_of }
import ./layout { Placed, Tier }
import ./samples { Counted }

type Sides = Int where 3 <= it <= 8
type Group = Int where 2 <= it <= 4
type CornerChains = Int where 1 <= it <= 3
type SideChains = Int where 1 <= it <= 2

data Granny {
  sides: Sides,
  kind: Counted = :double,
  group: Group = 3,
  corner: CornerChains = 2,
  space: SideChains = 1,
}

fn Granny.text(self, rounds: Int) -> Text {
  name = @kind.abbreviation
  (group, opening) = ("{@group} {name}", "ch 3 as {name}, ({@group - 1} {name}, ch {@corner}")
  var text = "Start: magic ring\n"
  text.add("Round 1: {opening}) in ring, ({group}, ch {@corner}) in ring x{@sides - 1}, join\n")
  for number in 2..=rounds {
    side = "ch {@space}" + ", {group} in sp, ch {@space}".repeat(number - 2)
    rest = "[({group}, ch {@corner}, {group}) in sp, {side}] x{@sides - 1}"
    text.add("Round {number}: sl st in sp, {opening}, {group}) in same, {side}, {rest}, join\n")
  }

  text
}

fn is_astride(leg: Placed, other: Placed) -> Bool {
  along = other.top - other.foot()
  along.cross(leg.top - other.top) * along.cross(leg.foot() - other.top) < -0.000001
}

fn legs_of(tier: Tier) -> List<Placed> {
  tier.stitches.filter(placed => not placed.feet.is_empty())
}

// A round has a corner just after its first group, and the rest follow evenly.
fn Granny.expect_corners(self, tier: Tier) {
  side = tier.stitches.size / @sides
  tips = List.filled_by(@sides, at => tier.stitches[at * side + @group + @corner / 2].top)
  middles = List.filled_by(@sides, at => {
    tier.stitches[(at * side + @group + @corner / 2 + side / 2) % tier.stitches.size].top
  })

  // Each sticks out at least half as far as a true polygon's.
  half_angle = pi / F64(@sides)
  least = (1.0 + 1.0 / half_angle.cos()) / 2.0
  for at, tip in tips {
    expect middles.all(middle => tip.length() > least * middle.length())
    next = tips[(at + 1) % @sides]
    expect (tip.cross(next).atan2(tip.dot(next)) - 2.0 * half_angle).abs() < 0.15
  }
}

fn Granny.expect_clear(self, rounds: Int) {
  work = fabric_of(@text(rounds))
  expect work.stop is none and work.remarks().is_empty()
  tiers = layout.lay_out(work)
  for number in 1..=rounds {
    legs = legs_of(tiers[number])
    nearby = legs + legs_of(tiers[number - 1])
    for index, leg in legs {
      next = legs[(index + 1) % legs.size]
      expect leg.top.cross(next.top) > 0.0 and (next.top - leg.top).length() >= 0.5
      expect not nearby.any(other => is_astride(leg, other) and is_astride(other, leg))
    }

    if number > 3 { @expect_corners(tiers[number]) }
  }
}

test "a granny pentagon and hexagon are clear" {
  set_time_limit(120s)
  Granny { sides: each(6, 5) }.expect_clear(each(1, 2, 3, 9, 20))
}

type Rounds = Int where 1 <= it <= 7

test "any granny motif is clear" (granny: Granny, rounds: Rounds) {
  set_time_limit(120s)

  // A triangle only lies flat in dc. In taller stitches it's a cone, with blunt corners, and in
  // shorter ones a corner's fan curls right around.
  Granny { ..granny, kind: if granny.sides == 3 { :double } else { granny.kind } }.expect_clear(
    rounds
  )
}
