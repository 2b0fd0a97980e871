// Spreads the stitches of some rows apart, to make room for a ruffle or a gather.
import ./fabric { Course }
import ./gauge { plain_width, squeezed_chain, total_width }
import ./hook { Stitch }
import ./steps

// How much wider or narrower than the row below a row can be, and still lie flat by arching.
pub const give = 1.25

// A point on the page is an Int, at 100 units to a stitch, and this leaves room to work with those.
pub const widest_start = 1.0e16

// Returns how far apart to set each row's stitches, so that a ruffle doesn't pile up on itself and
// a gathered row doesn't crumple the one below. The most crowded row gets 1.
pub fn row_pitches(courses: [Course]) -> List<F64> {
  spreads = spreads_of(courses)

  // Wide stitches only crowd their own row, so they're kept out of what's handed up to the next.
  pitches = List.filled_by(courses.size, at => spreads[at] / plumpness(courses[at].stitches))
  tightest = pitches.min() else panic("there's a starting chain")

  // Ruffles on ruffles multiply. If no page could hold the starting chain, no row is spread out.
  can_spread = F64(courses[0].stitches.size - 1) * (pitches[0] / tightest) < widest_start
  pitches.map(pitch => if can_spread { pitch / tightest } else { 1.0 })
}

// A ruffle and its gather never quite cancel, and the error would grow with each repeat. So a row
// that goes from one size to another is spread just as the first such row was, and the rows since
// the last such one share the difference.
fn spreads_of(courses: [Course]) -> List<F64> {
  ratios = List.filled_by(courses.size, number => {
    if number == 0 { 1.0 } else { pitch_ratio(courses[number], courses[number - 1]) }
  })

  sizes = courses.map(course => course.stitches.size)
  ruffles = steps.among(sizes, number => ratios[number] != 1.0)
  var spreads: List<F64> = [1.0], settled = 0
  for number in 1..courses.size {
    spreads.push(spreads[number - 1] * ratios[number])
    if ratios[number] == 1.0 { continue }
    first = ruffles.like(number)?.first else panic("every ruffle and gather was noted")
    if first == number { continue }
    (error, from) = (spreads[number] / spreads[first], max(first, settled))
    for at in from + 1..=number {
      spreads[at] /= error.pow(F64(at - from) / F64(number - from))
    }

    settled = number
  }

  spreads
}

// Returns how far apart a row's stitches are, if those below it are 1 apart. That's 1 unless it's a
// ruffle or a gather.
pub fn pitch_ratio(row: Course, below: Course) -> F64 {
  feet = row.stitches.flat_map(stitch => stitch.feet)
  if feet.is_empty() { return 1.0 }
  from = below.index_at(feet[feet.size - 1].last, :rows)
  covered = below.stitches[from..below.index_at(feet[0].first, :rows) + 1]
  overhang = 2.0 * (row.stitches.map(gauge.height).max() else panic("a row with feet has a stitch"))
  crowding = total_width(row.stitches, squeezed_chain, plain_width) / (F64(covered.size) + overhang)
  gathering =
    total_width(covered, squeezed_chain, plain_width) / (F64(row.stitches.size) + overhang)
  if crowding > give { 1.0 / crowding } else if gathering > give { gathering } else { 1.0 }
}

// How many times as wide as a row of plain stitches a row is, if that's more than it can give. A
// short row can hang over at its ends.
pub fn plumpness(stitches: [Stitch]) -> F64 {
  overhang = 4.0
  ratio = (gauge.stretched_width(stitches) + overhang) / (F64(stitches.size) + overhang)
  if ratio > give { ratio } else { 1.0 }
}
