// Fits a course to its place, which is a straight line for a row and an arc for a round.
import math { tau }
import ./fabric { Course }
import ./gauge { height, width, width_in_fan }
import ./hook { Stitch }
import ./network { Vector }
import ./polygon
import ./track

// The distance from each top to the next, how far those are stretched, and a length that's added to
// every post.
pub data Fitting { links: List<F64>, pitch: F64 = 1.0, lift: F64 = 0.0 }

pub fn of_row(stitches: [Stitch], pitch: F64) -> Fitting {
  Fitting { links: stretched_links(stitches, max(stitches.size - 1, 0), pitch), pitch }
}

// Fits a round to the arc that its `tops` are guessed to lie on. A hat doesn't lie flat, so a round
// that's too short for its arc is spread evenly along it, and one that needs more `room` than that
// gets longer posts.
pub fn of_round(
  round: Course,
  tops: [Vector],
  is_closed: Bool,
  room: F64,
  corners: Int,
) -> Fitting {
  stitches = round.stitches
  radii = gauge.footed(stitches).map(index => tops[index].length())
  if radii.is_empty() { return of_row(stitches, 1.0) }
  count = if is_closed { stitches.size } else { stitches.size - 1 }
  if count == 0 { return Fitting { links: [] } }

  radius = polygon.outline_ratio(corners) * radii.sum() / F64(radii.size)
  angle = if is_closed { tau } else { track.angle_along(tops) }
  arc = radius * angle
  natural = resting_width(stitches) * F64(count) / F64(stitches.size)
  pitch = max(arc / natural, 1.0)
  var links = stretched_links(stitches, count, pitch)
  if is_closed { links[count - 1] = max(links[count - 1], seam_width(round)) }
  overhang = if is_closed { 0.0 } else { 4.0 }
  Fitting { links, pitch, lift: max(room - overhang - arc, 0.0) / max(angle, 1.0) }
}

// Returns the first `count` links, stretched by `pitch` on average. A fan can only open so far, so
// the links between fans make up the rest.
fn stretched_links(stitches: [Stitch], count: Size, pitch: F64) -> List<F64> {
  in_fans = gauge.links_in_fans(stitches)[..count]
  inside = F64(in_fans.count(is_in => is_in))
  fan_pitch = min(pitch, gauge.widest_fan_pitch)
  List.filled_by(count, index => {
    own = if in_fans[index] {
      fan_pitch
    } else {
      (pitch * F64(count) - fan_pitch * inside) / (F64(count) - inside)
    }

    link_length(stitches[index], stitches[(index + 1) % stitches.size], own, in_fans[index])
  })
}

// Returns the distance between the tops of two neighbors that stand `pitch` times their widths
// apart.
fn link_length(a: Stitch, b: Stitch, pitch: F64, is_in_fan: Bool) -> F64 {
  widths = if is_in_fan { width_in_fan(a) + width_in_fan(b) } else { width(a) + width(b) }
  across = pitch * widths / 2.0
  rise = if a.feet.is_empty() or b.feet.is_empty() { 0.0 } else { height(a) - height(b) }
  (across * across + rise * rise).sqrt()
}

// The seam has to hold the round's number, and any turning chain.
fn seam_width(round: Course) -> F64 {
  if round.chains_before > 0 { 2.0 } else { 1.5 }
}

// A run of three chains or more keeps enough slack to arch.
fn resting_width(stitches: [Stitch]) -> F64 {
  var total = 0.0
  for run in stitches.chunks_by(stitch => stitch.symbol is :chain) {
    total += gauge.stretched_width(run)
      * if run.size > 2 and run[0].symbol is :chain { 0.8 } else { 1.0 }
  }

  total
}
