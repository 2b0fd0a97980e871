// Decides whether a round's end is pulled shut against its start.
import ./fabric { Course }
import ./gauge
import ./hook { Stitch }

const widest_skip = 8.0  // No fan spans more than this.

// A round that stops well short of its start, as an earflap does, is left open. It's only pulled
// shut if its ends aren't much farther apart than two of its other stitches are.
pub fn closes(round: Course, below: Course) -> Bool {
  stitches = round.stitches
  if not round.is_finished or stitches.size < 3 { return false }
  footed = gauge.footed(stitches)
  if stitches[footed[0]].feet[0].kind is :ring { return true }
  var widest = 0.0
  for next in 1..footed.size {
    widest = max(widest, unbridged(stitches, footed[next - 1], footed[next], below))
  }

  at_seam = unbridged(stitches, footed[footed.size - 1], footed[0] + stitches.size, below)
  at_seam <= min(widest, widest_skip) + if round.is_joined { 3.0 } else { 1.0 }
}

// Returns the width of the round below that's passed over between two stitches, less the chains
// that lead from one to the other. `to` goes on counting past the seam.
fn unbridged(stitches: [Stitch], from: Int, to: Int, below: Course) -> F64 {
  behind = stitches[from].feet
  end = stitches[to % stitches.size].feet[0].first + below.stitches.size * (to / stitches.size)
  var passed = 0.0
  for position in behind[behind.size - 1].last + 1..end {
    passed += if below.stitches[below.index_at(position, :rounds)].symbol is :chain {
      gauge.squeezed_chain
    } else {
      1.0
    }
  }

  passed - F64(to - from - 1)
}
