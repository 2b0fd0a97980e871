// Finds where a piece has a size again, or takes a step between two sizes again. A stitch pattern
// does both, and shaping does neither. Step 1 goes from size 0 to size 1, and so on.

// The numbers of the first and the last time that something occurs.
pub data Ends { first: Int, last: Int }

// The sizes are in the order that they first occur.
pub fn ends_by_size<T: Key + Copy>(sizes: [T]) -> Map<T, Ends> {
  var by_size = Map<T, Ends>()
  for number, size in sizes { note(edit by_size, size, number) }
  by_size
}

fn note<T: Key + Copy>(edit seen: Map<T, Ends>, take key: T, number: Int) {
  seen.get_or_insert(key, Ends { first: number, last: number }).last = number
}

pub type Steps<T: Key + Copy> { sizes: [T], noted: Map<(T, T), Ends> }

// Notes the steps whose numbers are wanted.
pub fn among<T: Key + Copy>(sizes: [T], is_wanted: fn(Int) -> Bool) -> Steps<T> {
  var noted = Map<(T, T), Ends>()
  for number in 1..sizes.size {
    if is_wanted(number) { note(edit noted, (sizes[number - 1], sizes[number]), number) }
  }

  Steps { sizes, noted }
}

// Returns the first and last noted steps that go between the same two sizes as this one.
pub fn Steps.like(self, number: Int) -> Ends? { @noted.get((@sizes[number - 1], @sizes[number])) }

test "a step is like the noted ones that go from the same size to the same size" {
  sizes = [4, 8, 4, 8, 4, 8, 2]
  noted = among(sizes, number => number != 5)
  expect noted.like(each(1, 3, 5)) == Ends { first: 1, last: 3 }
  expect noted.like(2) == Ends { first: 2, last: 4 }
  expect among(sizes, number => number < 6).like(6) is none
  expect ends_by_size(sizes).get(8) == Ends { first: 1, last: 5 }
}
