// Where a course's tops start out, before they're relaxed. A good guess has no twist or fold in
// it, since relaxing can't always undo one.
import math { pi, tau }
import ./gauge { Leg, mean_lean, mean_position }
import ./hook { Stitch }
import ./network { Network, Vector, heading }
import ./track { Track }

// The chains from `start` up to `end`, and the stitches that hold them on each side. In a closed
// round those may be past the seam, and so below 0 or beyond the last index.
pub data Run { start: Int, end: Int, before: Int?, after: Int? }

pub fn Run.size(self) -> Int { @end - @start }

// Chains between two stitches in the same place make a corner, as in a granny square.
pub fn Run.is_corner(self, stitches: [Stitch]) -> Bool {
  @before is some(from)
    and @after is some(to)
    and stitches[from.floor_mod(stitches.size)].feet.last()
      == stitches[to % stitches.size].feet.first()
}

pub fn runs_of_chains(stitches: [Stitch], is_closed: Bool) -> List<Run> {
  size = stitches.size
  var before: Int? = none, past_seam: Int? = none
  if is_closed {
    before = stitches.find_last_where(stitch => not stitch.feet.is_empty()).map(last => last - size)
    past_seam = stitches.find_where(stitch => not stitch.feet.is_empty()).map(first => first + size)
  }

  var runs = List<Run>(), start = 0
  for index, stitch in stitches {
    if stitch.feet.is_empty() { continue }
    if start < index { runs.push(Run { start, end: index, before, after: index }) }
    before = index
    start = index + 1
  }

  if start < size {
    runs.push(Run { start, end: size, before, after: past_seam })
  }

  runs
}

// Returns roughly which position of the course below each top is over. These never run backward.
// `lap` is the size of the course below.
pub fn positions_of(legs: [List<Leg>], runs: [Run], lap: Int) -> List<F64> {
  var positions = List.filled_by(legs.size, index => {
    own = legs[index]
    if own.is_empty() { F64(index) } else { mean_position(own) + 0.3 * mean_lean(own) }
  })

  for run in runs {
    for index in run.start..run.end {
      positions[index] = match (run.before, run.after) {
        (some(from), some(to)) => {
          start = position_at(positions, from, lap)
          start + (position_at(positions, to, lap) - start) * F64(index - from) / F64(to - from)
        }
        (some(end), none) | (none, some(end)) => positions[end] + F64(index - end)
        (none, none) => positions[index]
      }
    }
  }

  positions
}

fn position_at(positions: [F64], index: Int, lap: Int) -> F64 {
  positions[index.floor_mod(positions.size)] + F64(lap * index.floor_div(positions.size))
}

// Stands each stitch nearly straight up, and throws each run of chains from one top to the next.
pub fn tops_of(
  network: Network,
  below: Track,
  stitches: [Stitch],
  runs: [Run],
  positions: [F64],
) -> List<Vector> {
  var tops = List.filled_by(stitches.size, index => {
    height = if stitches[index].feet.is_empty() { 1.2 } else { gauge.height(stitches[index]) }
    above(network, below, positions[index], height)
  })

  angle_per_place = below.sweep(network) / F64(below.size())
  for run in runs {
    (some(from), some(to)) = (run.before, run.after) else continue
    (start, end) = (tops[from.floor_mod(tops.size)], tops[to % tops.size])
    passed = position_at(positions, to, below.size()) - position_at(positions, from, below.size())
    for index in run.start..run.end {
      share = F64(index - from) / F64(to - from)
      tops[index] = match below.form {
        :rows => on_arch(start, end, F64(to - from), share, below.side())
        :rounds => on_curved_arch(start, end, F64(to - from), share, angle_per_place * passed)
      }
    }
  }

  tops
}

fn above(network: Network, below: Track, position: F64, height: F64) -> Vector {
  up = below.up(network, position)
  forward = up.rotate(heading(-below.side() * pi / 2.0))
  past_end = position - below.nearest_inside(position)
  network.locate(below.anchor(position)) + up.scale(height) + forward.scale(past_end)
}

fn bulge(length: F64, chord: F64, share: F64) -> F64 {
  0.42 * max(length * length - chord * chord, 0.0).sqrt() * (pi * share).sin()
}

fn on_arch(start: Vector, end: Vector, length: F64, share: F64, side: F64) -> Vector {
  outward = (end - start).normalize_or_zero().rotate(heading(side * pi / 2.0))
  start.mix(end, share) + outward.scale(bulge(length, (end - start).length(), share))
}

// In a round an arch goes around the center. `rough_angle` says which way, and how many times.
fn on_curved_arch(start: Vector, end: Vector, length: F64, share: F64, rough_angle: F64) -> Vector {
  shortest = start.cross(end).atan2(start.dot(end))
  angle = shortest + tau * ((rough_angle - shortest) / tau).round()
  radius = start.length() + (end.length() - start.length()) * share
  direction = start.normalize_or_zero().rotate(heading(angle * share))
  direction.scale(radius + bulge(length, radius * angle, share))
}

// Spaces tops around a ring, counterclockwise from 12 o'clock.
pub fn around_ring(stitches: [Stitch], radius: F64, is_closed: Bool) -> List<Vector> {
  tallest = max(stitches.map(gauge.height).max() else 0.0, 1.0)
  even_step = tau / F64(stitches.size + if is_closed { 0 } else { 1 })
  step = if is_closed { even_step } else { min(even_step, 1.0 / (radius + tallest)) }
  List.filled_by(stitches.size, index => {
    height = if stitches[index].feet.is_empty() {
      tallest + 0.3
    } else {
      gauge.height(stitches[index])
    }

    heading(pi / 2.0 + step * F64(index)).scale(radius + height)
  })
}
