// Tells a straight-sided blanket from a shawl, a taper or a ruffle. Their counts alone can't, since
// a blanket's rows needn't have the same count as each other.
import ./fabric { Course }
import ./gauge
import ./hook { Place }
import ./spreading
import ./steps

// A row's stitches and chains. Lace is told apart, or a lace taper could seem to go back to the
// size of a plain row as it passed it.
data Tally { size: Int, is_lace: Bool }

const most_passed = 4  // Half of a nine-stitch shell reaches over this many.

// Returns how many rows, from row 1 up, have straight sides.
pub fn rows_of(courses: [Course]) -> Int {
  if courses.size == 1 or not has_two_sides(courses[1]) { return 0 }
  (first, last) = end_places(courses[1])
  chains = last.last + 1 - first.first  // The rest of the starting chain is only a tail.
  sizes = [Tally { size: chains, is_lace: false }] + courses[1..].map(row => Tally {
    size: row.stitches.size,
    is_lace: row.stitches.any(stitch => stitch.symbol is :chain),
  })

  shaped = first_shaped_row(sizes, ruffled_sizes(courses, sizes))
  var end = 1
  while end < shaped
      and has_two_sides(courses[end])
      and (end == 1 or is_edge_to_edge(courses[end], courses[end - 1])) {
    end += 1
  }

  in_set = come_back(sizes[..end])
  var needed = F64(chains), reached = F64(chains)
  for number in 1..end {
    if in_set[number] { continue }
    (least, most) = gauge.width_range(courses[number].stitches)
    (needed, reached) = (max(needed, least), min(reached, most))
    if needed > spreading.give * reached { return number - 1 }
  }

  end - 1
}

fn has_two_sides(row: Course) -> Bool { row.is_finished and row.count() > 1 }

fn end_places(row: Course) -> (Place, Place) {
  feet = row.stitches.flat_map(stitch => stitch.feet)
  (feet[0], feet[feet.size - 1])
}

fn is_edge_to_edge(row: Course, below: Course) -> Bool {
  (first, last) = end_places(row)
  before = below.stitches[below.index_at(first.first, :rows) + 1..]
  after = below.stitches[..below.index_at(last.last, :rows)]
  max(before.count(gauge.is_counted), after.count(gauge.is_counted)) <= most_passed
}

// Returns whether each row is part of a set that comes back to its size. Such rows keep their
// width, however far they go from that size on the way.
fn come_back(sizes: [Tally]) -> List<Bool> {
  bands = sizes.chunks_by(tally => tally)
  band_sizes = bands.map(band => band[0])
  (by_size, changes) = (steps.ends_by_size(band_sizes), steps.among(band_sizes, _ => true))
  widest = bands.find_max_by(band => band[0].size) else panic("there's a starting chain")
  var in_set = List<Bool>(), until = -1
  for at, band in bands {
    last = by_size.get(band[0])?.last else panic("every band was noted")

    // The band that opens a set is only known to be part of it once the set begins again. But if it
    // keeps its size, and the piece grows later, it's just a shawl with bands of eyelets.
    opens_set = bands.get(at + 1) is some(next)
      and changes.like(at + 1)?.last != at + 1
      and (next[0].size != band[0].size or widest <= last)
    in_set.grow_by(band.size, at <= until or opens_set)
    until = max(until, last)
  }

  in_set
}

// Returns the sizes of the rows that lie between two like ruffles or gathers. They're part of a
// stitch pattern, even if they go up or down by equal steps.
fn ruffled_sizes(courses: [Course], sizes: [Tally]) -> Set<Tally> {
  ruffles = steps.among(sizes, number => {
    spreading.pitch_ratio(courses[number], courses[number - 1]) != 1.0
  })

  var found = Set<Tally>(), until = 0
  for number in 1..sizes.size {
    until = max(until, ruffles.like(number)?.last else 0)
    if number < until { found.add(sizes[number]) }
  }

  found
}

// A stitch pattern soon comes back to its sizes, where shaping goes on to new ones by equal steps.
// Returns the row that takes the first of three such steps, or of two that are never taken back,
// with no return to an older size between them. If there's none, it's the row after the last.
fn first_shaped_row(sizes: [Tally], ruffled: Set<Tally>) -> Int {
  by_size = steps.ends_by_size(sizes)
  for tally, first_step in by_size {
    if ruffled.has(tally) { continue }
    for earlier, start in by_size {
      if earlier == tally { break }  // They're in the order of their first rows.
      if earlier.is_lace != tally.is_lace { continue }
      change = tally.size - earlier.size
      second_step = by_size.get(Tally { ..tally, size: tally.size + change }) else continue
      if second_step.first < first_step.first { continue }
      third_step = by_size.get(Tally { ..tally, size: tally.size + 2 * change })
      end = if third_step is some(step) and step.first > second_step.first {
        step.first
      } else if max(start.last, first_step.last) < second_step.first {
        second_step.first
      } else {
        continue
      }

      goes_back = sizes[first_step.first..end].any(between => {
        by_size.get(between) is some(used) and used.first <= start.first
      })

      if not goes_back { return first_step.first }
    }
  }

  sizes.size
}
