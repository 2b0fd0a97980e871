// The sizes and slants that stitches would have if nothing pulled on them, in stitch widths.
import math { tau }
import ./hook { Place, Stitch }
import ./pattern { Start }
import ./stitches { Kind }

// Where a leg stands along the course below, as a position that may fall between two stitches,
// how far it leans forward, in radians, and how far forward that would carry its top.
pub data Leg { place: Place, position: F64, lean: F64, reach: F64 }

const widest_lean = 1.35
pub const cluster_leg_gap = 0.36

const plump_width = 1.2
const plump_width_in_fan = 1.7
pub const widest_fan_pitch = 1.4

// A chain has no height of its own.
pub fn height(stitch: Stitch) -> F64 {
  match stitch.symbol {
    :foundation | :chain => 0.0
    :post(kind) | :chain_post(_, kind) => kind.height
    :puff | :popcorn => Kind.double.height
  }
}

pub fn is_counted(stitch: Stitch) -> Bool { stitch.symbol.role() is :stitch }

pub fn has_one_place(stitch: Stitch) -> Bool {
  stitch.feet.size > 0 and stitch.feet[0] == stitch.feet[stitch.feet.size - 1]
}

// Returns the indexes of the stitches that have feet.
pub fn footed(stitches: [Stitch]) -> List<Int> {
  List.filled_by(stitches.size, index => index).filter(at => stitches[at].feet.size > 0)
}

// A cluster's legs bow outward, so it's wider than one stitch, and so is a puff or a popcorn.
pub fn width(stitch: Stitch) -> F64 {
  if stitch.symbol is :puff | :popcorn { return plump_width }
  if has_one_place(stitch) { 1.0 + 0.6 * cluster_leg_gap * F64(stitch.feet.size - 1) } else { 1.0 }
}

// How far apart two upright neighbors have to be for their symbols not to touch.
pub fn room_between(a: Stitch, b: Stitch) -> F64 { (girth(a) + girth(b)) / 2.0 }

fn girth(stitch: Stitch) -> F64 {
  if stitch.symbol is :puff | :popcorn { return plump_width }
  bulge = if has_one_place(stitch) { cluster_leg_gap * F64(stitch.feet.size - 1) } else { 0.0 }
  max(bulge + 0.5, 1.0)  // The outer legs have slashes, and need a little air.
}

// The stitches of a fan are closer at their middles than at their tops.
pub fn width_in_fan(stitch: Stitch) -> F64 {
  if stitch.symbol is :puff | :popcorn { plump_width_in_fan } else { width(stitch) }
}

pub fn middle(place: Place) -> F64 { F64(place.first + place.last) / 2.0 }

pub fn mean_position(legs: [Leg]) -> F64 { legs.sum(leg => leg.position) / F64(legs.size) }

pub fn mean_lean(legs: [Leg]) -> F64 { legs.sum(leg => leg.lean) / F64(legs.size) }

// Returns the legs of each stitch.
pub fn legs_of(stitches: [Stitch]) -> List<List<Leg>> {
  var legs = List<List<Leg>>()
  while legs.size < stitches.size {
    rest = stitches[legs.size..]
    if has_one_place(rest[0]) {
      legs.append(fan_legs(rest[..fan_size(rest)]))
    } else {
      legs.push(gathered_legs(rest[0]))
    }
  }

  legs
}

// Returns how many stitches make up the fan that the first one starts, with any chains inside it.
fn fan_size(stitches: [Stitch]) -> Int {
  var size = 1
  for index, stitch in stitches {
    if stitch.feet.is_empty() { continue }
    if not has_one_place(stitch) or stitch.feet[0] != stitches[0].feet[0] { break }
    size = index + 1
  }

  size
}

// Stitches that share a place lean away from each other. In a space, their feet spread out too.
fn fan_legs(fan: [Stitch]) -> List<List<Leg>> {
  place = fan[0].feet[0]
  var offsets: List<F64> = [0.0]
  for index in 1..fan.size {
    offsets.push(
      offsets[index - 1] + (width_in_fan(fan[index - 1]) + width_in_fan(fan[index])) / 2.0
    )
  }

  half = offsets[fan.size - 1] / 2.0
  room = if place.kind is :space { F64(place.last - place.first) / 2.0 + 0.15 } else { 0.0 }
  stance = min(half, room)
  tallest = fan.map(height).max() else panic("a fan has a stitch")
  outer_lean = min((half - stance) / tallest, widest_lean)
  List.filled_by(fan.size, index => {
    side = if fan.size == 1 { 0.0 } else { offsets[index] / half - 1.0 }
    leg = Leg {
      place,
      position: middle(place) + side * stance,
      lean: side * outer_lean,
      reach: side * (half - stance),
    }

    List.filled(fan[index].feet.size, leg)
  })
}

// Stitches that are worked together lean toward each other.
fn gathered_legs(stitch: Stitch) -> List<Leg> {
  center = F64(stitch.feet.size - 1) / 2.0
  List.filled_by(stitch.feet.size, index => {
    place = stitch.feet[index]
    reach = center - F64(index)
    Leg { place, position: middle(place), lean: reach.atan2(height(stitch)), reach }
  })
}

pub const squeezed_chain = 0.3  // Chains take little room, since they can arch out of the way.

// How much of a course some stitches take up, if each chain takes `chain` and the rest take what
// `measure` says.
pub fn total_width(stitches: [Stitch], chain: F64, measure: fn(Stitch) -> F64) -> F64 {
  stitches.sum(stitch => if stitch.symbol is :chain { chain } else { measure(stitch) })
}

// A measure for when only the number of stitches matters, and not how plump they are.
pub fn plain_width(_stitch: Stitch) -> F64 { 1.0 }

pub fn stretched_width(stitches: [Stitch]) -> F64 { stitches.sum(width) }

// Returns the least and the most width that a row could be pulled to. Its chains can arch right out
// of the way, its fans can close or open, and its decreases are as wide as their feet.
pub fn width_range(stitches: [Stitch]) -> (F64, F64) {
  in_fans = links_in_fans(stitches)
  var least = 0.0, most = 0.0
  for index, stitch in stitches {
    is_in_fan = in_fans[index] or (index > 0 and in_fans[index - 1])
    if is_counted(stitch) {
      least += if is_in_fan { 0.5 } else { 1.0 }
    }

    most += max(F64(stitch.feet.size), width(stitch))
      * if is_in_fan { widest_fan_pitch } else { 1.0 }
  }

  (least, most)
}

pub fn ring_radius(start: Start) -> F64 {
  if start is :chain_ring(chains) { max(F64(chains) / tau, 0.62) } else { 0.5 }
}

// Returns whether each stitch and the next are in the same fan. A ring isn't a fan.
pub fn links_in_fans(stitches: [Stitch]) -> List<Bool> {
  var in_fans = List<Bool>()
  while in_fans.size < stitches.size {
    rest = stitches[in_fans.size..]
    if has_one_place(rest[0]) and rest[0].feet[0].kind is not :ring {
      in_fans.grow_by(fan_size(rest) - 1, true)
    }

    in_fans.push(false)
  }

  in_fans
}
