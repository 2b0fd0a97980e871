// Where a course's tops start out, before they're relaxed. A good guess has no twist or fold in
// it, since relaxing can't always undo one.
import math { pi, tau }
import ./gauge { Leg, mean_lean, mean_position }
import ./hook { Stitch }
import ./network { Network, Vector, heading }
import ./track { Track }

// The chains from `start` up to `end`, and the stitches that hold them on each side. In a closed
// round those may be past the seam, and so below 0 or beyond the last index.
pub data Run { start: Int, end: Int, before: Int?, after: Int? }

pub fn runs_of_chains(stitches: [Stitch], is_closed: Bool) -> List<Run> {
  size = stitches.size
  var before: Int? = none, past_seam: Int? = none
  if is_closed {
    before = stitches.find_last_where(stitch => not stitch.feet.is_empty()).map(last => last - size)
    past_seam = stitches.find_where(stitch => not stitch.feet.is_empty()).map(first => first + size)
  }

  var runs = List<Run>(), start = 0
  for index, stitch in stitches {
    if stitch.feet.is_empty() { continue }
    if start < index { runs.push(Run { start, end: index, before, after: index }) }
    before = index
    start = index + 1
  }

  if start < size {
    runs.push(Run { start, end: size, before, after: past_seam })
  }

  runs
}

// A top is `height` above `position` of the course below.
pub data Perch { position: F64, height: F64 }

// Stands each stitch nearly straight up, and lifts each run of chains into an arch.
pub fn perches(stitches: [Stitch], legs: [List<Leg>], runs: [Run], lap: Int) -> List<Perch> {
  var all = List.filled_by(stitches.size, index => {
    if legs[index].is_empty() { return Perch { position: F64(index), height: 1.0 } }
    position = mean_position(legs[index]) + 0.3 * mean_lean(legs[index])
    Perch { position, height: gauge.height(stitches[index]) }
  })

  for run in runs {
    for index in run.start..run.end {
      all[index] = match (run.before, run.after) {
        (some(from), some(to)) =>
          on_arch(perch_at(all, from, lap), perch_at(all, to, lap), index - from, to - from)
        (some(end), none) | (none, some(end)) => Perch {
          position: all[end].position + F64(index - end),
          height: max(all[end].height, 1.0),
        }
        (none, none) => all[index]
      }
    }
  }

  all
}

fn perch_at(all: [Perch], index: Int, lap: Int) -> Perch {
  perch = all[index.floor_mod(all.size)]
  Perch { ..perch, position: perch.position + F64(lap * index.floor_div(all.size)) }
}

fn on_arch(from: Perch, to: Perch, step: Int, links: Int) -> Perch {
  share = F64(step) / F64(links)
  chord = to.position - from.position
  bulge = 0.4 * max(F64(links).powi(2) - chord * chord, 0.0).sqrt()
  height = from.height + (to.height - from.height) * share + bulge * (pi * share).sin()
  Perch { position: from.position + chord * share, height: max(height, 1.0) }
}

pub fn above(network: Network, below: Track, perch: Perch) -> Vector {
  up = below.up(network, perch.position)
  forward = up.rotate(heading(-below.side() * pi / 2.0))
  past_end = perch.position - below.nearest_inside(perch.position)
  network.locate(below.anchor(perch.position)) + up.scale(perch.height) + forward.scale(past_end)
}

// Spaces tops around a ring, counterclockwise from 12 o'clock.
pub fn around_ring(stitches: [Stitch], radius: F64, is_closed: Bool) -> List<Vector> {
  tallest = max(stitches.map(gauge.height).max() else 0.0, 1.0)
  even_step = tau / F64(stitches.size + if is_closed { 0 } else { 1 })
  step = if is_closed { even_step } else { min(even_step, 1.0 / (radius + tallest)) }
  List.filled_by(stitches.size, index => {
    height = if stitches[index].feet.is_empty() {
      tallest + 0.3
    } else {
      gauge.height(stitches[index])
    }

    heading(pi / 2.0 + step * F64(index)).scale(radius + height)
  })
}
