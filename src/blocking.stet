// Plans how a straight-sided blanket is pinned out, as it would be for blocking. Left to stand on
// one another, its rows would hand up every small pull, until they knotted or tore.
import ./fabric { Course }
import ./gauge { is_counted }
import ./hook { Stitch }
import ./spreading
import ./straight

// It holds the starting chain and the straight rows, whose first and last counted stitches are all
// on the same two sides. Each list has an entry for each of those courses.
pub data Board {
  columns: List<List<F64>>,  // an x for each top
  // how far each stitch, or the fan that it's in, is to one side of its place
  shifts: List<List<F64>>,
  pitches: List<F64>,  // These go on to any rows above the board.
}

pub fn Board.holds(self, number: Int) -> Bool { number < @columns.size }

const widest_stripe = 5  // A ripple may have this many plain rows between those that shape it.
const least_ripple_shift = 0.3  // A granny ripple's groups miss their places by half a stitch.

// A row is level unless it's part of a ripple.
pub fn Board.is_level(self, number: Int) -> Bool {
  for near in max(number - widest_stripe, 0)..min(number + widest_stripe + 1, @shifts.size) {
    if @shifts[near].any(shift => shift > least_ripple_shift * @pitches[near]) { return false }
  }

  true
}

// Returns none unless most of the rows are straight. A shawl's first few have to be free to bend.
pub fn board_for(courses: [Course]) -> Board? {
  top = straight.rows_of(courses)
  if 2 * top < courses.size { return none }
  rows = courses[1..top + 1]
  (from, to) = stretch_of_chain(courses[0], rows[0])

  // The fullest row sets the width, and the widest neighbors set the room for every stitch.
  var fullest = to - from, room = 1.0
  for row in rows {
    fullest = max(fullest, breadth(row.stitches, gauge.squeezed_chain))
    for index in 1..row.stitches.size {
      room = max(room, gauge.room_between(row.stitches[index - 1], row.stitches[index]))
    }
  }

  // A ruffle on top spreads the whole blanket out.
  above = spreading.row_pitches(courses[top..])
  last = courses[top].stitches
  top_pitch = spacing(last, fullest) / spreading.plumpness(last)
  if above.size > 1 { room = max(room, above[0] / top_pitch) }

  chain_pitch = room * fullest / max(to - from, 1.0)
  chains = courses[0].stitches.size
  var columns: List<List<F64>> = [
    List.filled_by(chains, index => chain_pitch * (to - F64(chains - 1 - index))),
  ]

  var pitches: List<F64> = [chain_pitch], shifts: List<List<F64>> = [[]]
  for row in rows {
    along = offsets(row.stitches, fullest)
    xs = along.map(offset => room * if row.number % 2 == 0 { offset } else { fullest - offset })
    shifts.push(shifts_of(row.stitches, xs, columns[row.number - 1].reversed()))
    columns.push(xs)

    // If the starting chain is spread out, loops grow with it, as far as they need to for an arch.
    with_slack = 2.0 * room * fullest / breadth(row.stitches, 1.0)
    pitches.push(max(room * spacing(row.stitches, fullest), min(chain_pitch, with_slack)))
  }

  pitches.append(above[1..].map(pitch => pitch * room * top_pitch / above[0]))
  for number, course in courses {
    // Under ruffles on ruffles, the board could be too wide for any page.
    if F64(course.stitches.size) * pitches[number] >= spreading.widest_start { return none }
  }

  Board { columns, shifts, pitches }
}

// Returns the positions on the starting chain that are under row 1's two sides.
fn stretch_of_chain(chain: Course, row: Course) -> (F64, F64) {
  legs = gauge.legs_of(row.stitches)
  (first, last) = counted_ends(row.stitches)
  (from, to) = (legs[first][0], legs[last][0])
  (max(from.position + from.reach, 0.0), min(to.position + to.reach, F64(chain.stitches.size - 1)))
}

pub fn counted_ends(stitches: [Stitch]) -> (Int, Int) {
  first = stitches.find_where(is_counted) else panic("a straight row has stitches")
  (first, stitches.find_last_where(is_counted) else first)
}

// How far it is from a row's first counted stitch to its last, if a stitch takes up 1.
fn breadth(stitches: [Stitch], chain: F64) -> F64 {
  (first, last) = counted_ends(stitches)
  gauge.total_width(stitches[first..last], chain, gauge.plain_width)
}

// How much of `width` each stitch gets. If there's too little, the chains give way.
fn spacing(stitches: [Stitch], width: F64) -> F64 { max(width / breadth(stitches, 1.0), 1.0) }

// Returns how far along its row each top is, when the counted ones run from 0 to `width`.
fn offsets(stitches: [Stitch], width: F64) -> List<F64> {
  step = spacing(stitches, width)
  solid = breadth(stitches, 0.0)
  chains = breadth(stitches, 1.0) - solid
  chain_step = if chains > 0.0 { (width - solid * step) / chains } else { step }
  steps = stitches.map(stitch => if stitch.symbol is :chain { chain_step } else { step })
  var along: List<F64> = [0.0]
  for index in 1..steps.size {
    along.push(along[index - 1] + (steps[index - 1] + steps[index]) / 2.0)
  }

  side = along[counted_ends(stitches).0]
  along.map(offset => offset - side)
}

// A fan has no shift if any of it is over its place. In a ripple, stitches are shifted by a whole
// place, and that's what makes it zigzag. `below` has an x for each position.
fn shifts_of(stitches: [Stitch], xs: [F64], below: [F64]) -> List<F64> {
  var shifts = List<F64>()
  for end, is_in_fan in gauge.links_in_fans(stitches) {
    if is_in_fan { continue }
    (feet, a, b) = (stitches[end].feet, xs[shifts.size], xs[end])
    foot = if feet.is_empty() {
      a
    } else {
      (below[feet[0].first] + below[feet[feet.size - 1].last]) / 2.0
    }

    shifts.grow_to(end + 1, (foot - foot.clamp(min(a, b), max(a, b))).abs())
  }

  shifts
}
