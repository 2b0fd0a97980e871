// Tells a straight-sided blanket from a shawl, a taper or a ruffle. Their counts alone can't, since
// a blanket's rows needn't have the same count as each other.
import ./fabric { Course }
import ./gauge
import ./hook { Place }

const most_passed = 4  // Half of a nine-stitch shell reaches over this many.

// Returns how many rows, from row 1 up, have straight sides.
pub fn rows_of(courses: [Course]) -> Int {
  if courses.size == 1 or not has_two_sides(courses[1]) { return 0 }
  (first, last) = end_places(courses[1])
  chains = last.last + 1 - first.first  // The rest of the starting chain is only a tail.
  sizes = [chains] + courses[1..].map(row => row.stitches.size)
  shaped = first_shaped_row(sizes)
  var needed = F64(chains), reached = F64(chains)
  for number in 1..shaped {
    row = courses[number]
    if not has_two_sides(row) { return number - 1 }
    if number > 1 and not is_edge_to_edge(row, courses[number - 1]) { return number - 1 }
    if alternates(sizes, number) { continue }
    (least, most) = gauge.width_range(row.stitches)
    (needed, reached) = (max(needed, least), min(reached, most))
    if needed > gauge.give * reached { return number - 1 }
  }

  shaped - 1
}

fn has_two_sides(row: Course) -> Bool { row.is_finished and row.count() > 1 }

fn end_places(row: Course) -> (Place, Place) {
  feet = row.stitches.flat_map(stitch => stitch.feet)
  (feet[0], feet[feet.size - 1])
}

fn is_edge_to_edge(row: Course, below: Course) -> Bool {
  (first, last) = end_places(row)
  before = below.stitches[below.index_at(first.first, :rows) + 1..]
  after = below.stitches[..below.index_at(last.last, :rows)]
  max(before.count(gauge.is_counted), after.count(gauge.is_counted)) <= most_passed
}

// Rows that take turns at two sizes keep their width, however far apart the sizes are.
fn alternates(sizes: [Int], number: Int) -> Bool {
  for from in max(number - 3, 0)..=number {
    if sizes[from..] is [a, b, c, d, ..] and a != b and (a, b) == (c, d) { return true }
  }

  false
}

// The first and the last row that have some size.
data Use { first: Int, last: Int }

// A stitch pattern soon comes back to its sizes, where shaping goes on to new ones by equal steps.
// Returns the row that takes the first of three such steps, or of two that are never taken back.
// If there's none, it's the row after the last.
fn first_shaped_row(sizes: [Int]) -> Int {
  var by_size = Map<Int, Use>()
  for number, size in sizes {
    by_size.get_or_insert(size, Use { first: number, last: number }).last = number
  }

  for size, first_step in by_size {
    for earlier, start in by_size {
      if earlier == size { break }  // They're in the order of their first rows.
      second_step = by_size.get(2 * size - earlier) else continue
      if second_step.first < first_step.first { continue }
      goes_on =
        by_size.get(3 * size - 2 * earlier) is some(third) and third.first > second_step.first
      if goes_on or max(start.last, first_step.last) < second_step.first { return first_step.first }
    }
  }

  sizes.size
}
