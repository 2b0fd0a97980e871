// Tells a strap on a hat from a flap. A strap is narrow and keeps its width, so it's laid out as
// rows are, running straight out from the hat. A flap fans out with the hat's circle.
import math { tau }
import ./fabric { Course }
import ./network { Network }
import ./track { Track }

// A stitch pattern can change its length from one course to the next, so neighbors alone don't show
// whether a piece keeps its width. It's taken to repeat within this many courses, and the rules
// here look that far below and above.
const longest_repeat = 4

const widest_sweep = tau / 5.0

// Returns the angle at which a strap runs, or none if the round above `below` isn't part of one.
// The rounds from `first_open` up are open.
pub fn direction(rounds: [Course], first_open: Int, below: Track, network: Network) -> F64? {
  number = below.course.number + 1
  is_strap = not below.is_closed
    and keeps_width(rounds, number)
    and below.sweep(network) <= widest_sweep
    and not widens(rounds, first_open, number)
  if not is_strap { return none }
  middle = network.points[below.point(0)] + network.points[below.point(below.size() - 1)]
  middle.y.atan2(middle.x)
}

// Whether another course within a repeat is just as long. That's so of a strap's rounds and of a
// blanket's rows, but not of a shawl's.
pub fn keeps_width(courses: [Course], number: Int) -> Bool {
  nearby = courses[max(number - longest_repeat, 1)..min(number + 1 + longest_repeat, courses.size)]
  nearby.count(course => course.stitches.size == courses[number].stitches.size) > 1
}

// Whether this round, or one within a repeat above it, is longer than every open round within a
// repeat below. A flap that grows every other round, or ends in a ruffle, would be crushed if it
// were held to its width.
fn widens(rounds: [Course], first_open: Int, number: Int) -> Bool {
  below = rounds[max(number - longest_repeat, first_open)..number]
  rounds[number..].first_items(1 + longest_repeat)
    .any(next => below.all(round => round.stitches.size < next.stitches.size))
}
