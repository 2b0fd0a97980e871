// Tells a square, a hexagon or another polygon from a hat or a flower. Those can let their chains
// stick out, but a polygon's sides would fold if they did. Any closed round with three corners or
// more gets `outline_ratio` and `corner_bend`, even if it doesn't grow as a polygon does.
import math { tau }
import ./fabric { Course }
import ./gauge { Leg }
import ./guess { Run }
import ./hook { Stitch }

// Counts the corners of a closed round.
pub fn corners_of(round: Course) -> Int {
  guess.runs_of_chains(round.stitches, is_closed: true).count(run => run.is_corner(round.stitches))
}

// Whether a closed round is part of a polygon, which grows and keeps its corners. A hat in
// V-stitches has as many corners in each round too, but doesn't grow.
pub fn includes(rounds: [Course], number: Int) -> Bool {
  grows_into(rounds[number - 1], rounds[number])
    or (rounds.get(number + 1) is some(above) and grows_into(rounds[number], above))
}

fn grows_into(below: Course, round: Course) -> Bool {
  corners = corners_of(round)
  corners > 2 and corners == corners_of(below) and round.stitches.size > below.stitches.size
}

// One or two chains in a side lie along it.
pub fn lies_flat(run: Run, stitches: [Stitch]) -> Bool {
  run.size() <= 2 and not run.is_corner(stitches)
}

// The room that a polygon's round needs. Only the loops in its sides can arch out of the way.
pub fn width_of(stitches: [Stitch], runs: [Run]) -> F64 {
  loops = runs.filter(run => not run.is_corner(stitches) and not lies_flat(run, stitches))
  gauge.stretched_width(stitches) - (1.0 - gauge.squeezed_chain) * F64(loops.sum(run => run.size()))
}

// A polygon's outline is longer than a circle of the same mean radius: by 11% for a square.
pub fn outline_ratio(corners: Int) -> F64 {
  if corners > 2 { 1.0 + 1.8 / F64(corners).powi(2) } else { 1.0 }
}

const corner_sharpness = 1.2

// Returns the bend at each chain of a run that's a corner, and 0 for any other run. The corners
// share one whole turn, and a little more to keep the sides straight.
pub fn corner_bend(run: Run, stitches: [Stitch], corners: Int) -> F64 {
  if corners < 3 or not run.is_corner(stitches) { return 0.0 }
  corner_sharpness * tau / F64(corners * run.size())
}

// Longer posts lean less, or a fan would open into its neighbors.
pub fn narrow_fans(edit legs: [List<Leg>], stitches: [Stitch], lift: F64) {
  tallest = stitches.map(gauge.height).max() else panic("a polygon has stitches")
  for edit own in legs {
    for edit leg in own { leg.lean *= tallest / (tallest + lift) }
  }
}
