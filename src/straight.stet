// Tells a straight-sided blanket from a shawl, a taper or a ruffle. Their counts alone can't, since
// a blanket's rows needn't have the same count as each other.
import ./fabric { Course }
import ./gauge { is_counted }
import ./hook { Place }
import ./spreading
import ./steps

// `length` is a row's stitches and chains. Lace is told apart, or a lace taper could seem to go
// back to the size of a plain row as it passed it.
data RowSize { length: Int, is_lace: Bool }

// Returns how many rows, from row 1 up, have straight sides.
pub fn rows_of(courses: [Course]) -> Int {
  if courses.size == 1 or not has_two_sides(courses[1]) { return 0 }
  sizes = sizes_of(courses)

  // README.md gives four reasons for the straight rows to end. Each of these finds the first row
  // that has one, among the rows that are left, or else returns the row after them.
  var end = first_shaped_row(sizes, ruffled_sizes(courses, sizes))
  end = first_row_without_sides(courses[..end])
  end = first_short_row(courses[..end])
  end = first_row_of_another_width(courses[..end], sizes[..end])
  end - 1
}

fn sizes_of(courses: [Course]) -> List<RowSize> {
  (first, last) = end_places(courses[1])
  chains = last.last + 1 - first.first  // The rest of the starting chain is only a tail.
  [RowSize { length: chains, is_lace: false }] + courses[1..].map(row => RowSize {
    length: row.stitches.size,
    is_lace: row.stitches.any(stitch => stitch.symbol is :chain),
  })
}

fn end_places(row: Course) -> (Place, Place) {
  feet = row.stitches.flat_map(stitch => stitch.feet)
  (feet[0], feet[feet.size - 1])
}

// A stitch pattern soon comes back to its sizes, where shaping goes on to new ones by equal steps.
// Finds the row that takes the first of three such steps, or of two that are never taken back, with
// no return to an older size between them.
fn first_shaped_row(sizes: [RowSize], ruffled: Set<RowSize>) -> Int {
  by_size = steps.ends_by_size(sizes)
  for size, first_step in by_size {
    if ruffled.has(size) { continue }
    for earlier, start in by_size {
      if earlier == size { break }  // They're in the order of their first rows.
      if earlier.is_lace != size.is_lace { continue }
      change = size.length - earlier.length
      second_step = by_size.get(RowSize { ..size, length: size.length + change }) else continue
      if second_step.first < first_step.first { continue }
      third_step = by_size.get(RowSize { ..size, length: size.length + 2 * change })
      end = if third_step is some(step) and step.first > second_step.first {
        step.first
      } else if max(start.last, first_step.last) < second_step.first {
        second_step.first
      } else {
        continue
      }

      goes_back = sizes[first_step.first..end].any(between => {
        by_size.get(between) is some(used) and used.first <= start.first
      })

      if not goes_back { return first_step.first }
    }
  }

  sizes.size
}

// Returns the sizes of the rows that lie between two like ruffles or gathers. They're part of a
// stitch pattern, even if they go up or down by equal steps.
fn ruffled_sizes(courses: [Course], sizes: [RowSize]) -> Set<RowSize> {
  ruffles = steps.among(sizes, number => {
    spreading.pitch_ratio(courses[number], courses[number - 1]) != 1.0
  })

  var found = Set<RowSize>(), until = 0
  for number in 1..sizes.size {
    until = max(until, ruffles.like(number)?.last else 0)
    if number < until { found.add(sizes[number]) }
  }

  found
}

fn first_row_without_sides(courses: [Course]) -> Int {
  for number in 1..courses.size {
    if not has_two_sides(courses[number]) { return number }
  }

  courses.size
}

fn has_two_sides(row: Course) -> Bool { row.is_finished and row.count() > 1 }

const most_passed = 4  // Half of a nine-stitch shell reaches over this many.

// Finds a row that leaves too many stitches unworked at either end. Row 1 may leave a tail.
fn first_short_row(courses: [Course]) -> Int {
  for number in 2..courses.size {
    below = courses[number - 1]
    (first, last) = end_places(courses[number])
    before = below.stitches[below.index_at(first.first, :rows) + 1..]
    after = below.stitches[..below.index_at(last.last, :rows)]
    if max(before.count(is_counted), after.count(is_counted)) > most_passed { return number }
  }

  courses.size
}

// Finds a row that couldn't be pulled to nearly the width of all those below it. A set of rows that
// comes back to its size keeps its width, however far it goes from that size on the way.
fn first_row_of_another_width(courses: [Course], sizes: [RowSize]) -> Int {
  in_set = rows_in_sets(sizes)
  var needed = F64(sizes[0].length), reached = F64(sizes[0].length)
  for number in 1..courses.size {
    if in_set[number] { continue }
    (least, most) = gauge.width_range(courses[number].stitches)
    (needed, reached) = (max(needed, least), min(reached, most))
    if needed > spreading.give * reached { return number }
  }

  courses.size
}

// Returns whether each row is part of a set that comes back to its size. A band is a run of rows of
// one size. It's in a set if it, or a band above it, has the size of a band below it. It opens
// a set if the step out of it is taken again.
fn rows_in_sets(sizes: [RowSize]) -> List<Bool> {
  runs = sizes.chunks_by(size => size)
  bands = runs.map(run => run[0])
  (by_size, changes) = (steps.ends_by_size(bands), steps.among(bands, _ => true))
  widest = bands.find_max_by(band => band.length) else panic("there's a starting chain")
  var in_set = List<Bool>(), until = -1
  for at, band in bands {
    last = by_size.get(band)?.last else panic("every band was noted")
    opens_set = bands.get(at + 1) is some(next)
      and changes.like(at + 1)?.last != at + 1
      and not are_shawl_eyelets(band, next, grows_later: widest > last)
    in_set.grow_by(runs[at].size, at <= until or opens_set)
    until = max(until, last)
  }

  in_set
}

// A shawl can take turns at eyelets and plain rows of one length, just as a blanket does. It's told
// apart by growing after the last of them.
fn are_shawl_eyelets(band: RowSize, next: RowSize, grows_later: Bool) -> Bool {
  band.length == next.length and grows_later
}
