// The sizes and slants that stitches would have if nothing pulled on them, in stitch widths.
import ./fabric { Course }
import ./hook { Place, Stitch }

// Where a leg stands along the course below, as a position that may fall between two stitches,
// and how far it leans forward, in radians.
pub data Leg { place: Place, position: F64, lean: F64 }

const widest_lean = 1.35
pub const cluster_leg_gap = 0.36

// A chain has no height of its own.
pub fn height(stitch: Stitch) -> F64 {
  match stitch.symbol {
    :foundation | :chain => 0.0
    :post(kind) | :chain_post(_, kind) => kind.height
  }
}

pub fn has_one_place(stitch: Stitch) -> Bool {
  stitch.feet.size > 0 and stitch.feet[0] == stitch.feet[stitch.feet.size - 1]
}

// A cluster's legs bow outward, so it's wider than one stitch.
pub fn width(stitch: Stitch) -> F64 {
  if has_one_place(stitch) { 1.0 + 0.6 * cluster_leg_gap * F64(stitch.feet.size - 1) } else { 1.0 }
}

// Returns the distance between the tops of two neighbors that stand `pitch` times their widths
// apart.
pub fn link_length(a: Stitch, b: Stitch, pitch: F64) -> F64 {
  across = pitch * (width(a) + width(b)) / 2.0
  rise = if a.feet.is_empty() or b.feet.is_empty() { 0.0 } else { height(a) - height(b) }
  (across * across + rise * rise).sqrt()
}

pub fn middle(place: Place) -> F64 { F64(place.first + place.last) / 2.0 }

// Returns the legs of each stitch.
pub fn legs_of(stitches: [Stitch]) -> List<List<Leg>> {
  var legs = List<List<Leg>>()
  while legs.size < stitches.size {
    rest = stitches[legs.size..]
    if has_one_place(rest[0]) {
      legs.append(fan_legs(rest[..fan_size(rest)]))
    } else {
      legs.push(gathered_legs(rest[0]))
    }
  }

  legs
}

// Returns how many stitches make up the fan that the first one starts, with any chains inside it.
fn fan_size(stitches: [Stitch]) -> Int {
  var size = 1
  for index, stitch in stitches {
    if stitch.feet.is_empty() { continue }
    if not has_one_place(stitch) or stitch.feet[0] != stitches[0].feet[0] { break }
    size = index + 1
  }

  size
}

// Stitches that share a place lean away from each other. In a space, their feet spread out too.
fn fan_legs(fan: [Stitch]) -> List<List<Leg>> {
  place = fan[0].feet[0]
  var offsets: List<F64> = [0.0]
  for index in 1..fan.size {
    offsets.push(offsets[index - 1] + (width(fan[index - 1]) + width(fan[index])) / 2.0)
  }

  half = offsets[fan.size - 1] / 2.0
  room = if place.kind is :space { F64(place.last - place.first) / 2.0 + 0.15 } else { 0.0 }
  stance = min(half, room)
  tallest = fan.map(height).max() else panic("a fan has a stitch")
  outer_lean = min((half - stance) / tallest, widest_lean)
  List.filled_by(fan.size, index => {
    side = if fan.size == 1 { 0.0 } else { offsets[index] / half - 1.0 }
    leg = Leg { place, position: middle(place) + side * stance, lean: side * outer_lean }
    List.filled(fan[index].feet.size, leg)
  })
}

// Stitches that are worked together lean toward each other.
fn gathered_legs(stitch: Stitch) -> List<Leg> {
  center = F64(stitch.feet.size - 1) / 2.0
  List.filled_by(stitch.feet.size, index => {
    place = stitch.feet[index]
    Leg { place, position: middle(place), lean: (center - F64(index)).atan2(height(stitch)) }
  })
}

// How much wider or narrower than the row below a row can be, and still lie flat by arching.
const give = 1.25

// Returns how far apart to set each row's stitches, so that a ruffle doesn't pile up on itself and
// a gathered row doesn't crumple the one below. The most crowded row gets 1.
pub fn row_pitches(courses: [Course]) -> List<F64> {
  var pitches: List<F64> = [1.0]
  for number in 1..courses.size {
    pitches.push(pitches[number - 1] * fit(courses[number], courses[number - 1]))
  }

  tightest = pitches.min() else panic("there's a starting chain")
  pitches.map(pitch => pitch / tightest)
}

fn fit(row: Course, below: Course) -> F64 {
  feet = row.stitches.flat_map(stitch => stitch.feet)
  if feet.is_empty() { return 1.0 }
  from = below.index_at(feet[feet.size - 1].last, :rows)
  covered = below.stitches[from..below.index_at(feet[0].first, :rows) + 1]
  overhang = 2.0 * (row.stitches.map(height).max() else panic("a row with feet has a stitch"))
  room = give * (stretched_width(covered) + overhang)
  reach = give * (stretched_width(row.stitches) + overhang)
  if squeezed_width(row.stitches) > room { return room / squeezed_width(row.stitches) }
  max(1.0, squeezed_width(covered) / reach)
}

pub fn stretched_width(stitches: [Stitch]) -> F64 { stitches.sum(width) }

// Chains take little room, since they can arch out of the way.
pub fn squeezed_width(stitches: [Stitch]) -> F64 {
  stitches.sum(stitch => if stitch.symbol is :chain { 0.3 } else { width(stitch) })
}
