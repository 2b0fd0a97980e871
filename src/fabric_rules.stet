// The terms that the fabric's claims use.
part of fabric

// A row is turned, so it's met from its last stitch. A round is met from its first, and opening
// slip stitches can bring the hook around to that again.
spec fn index_met(position: Int, size: Int, form: Form) -> Int {
  match form {
    :rows => size - 1 - position
    :rounds => if position < size { position } else { position - size }
  }
}

spec fn symbol_met(position: Int, below: Course, form: Form) -> Symbol? {
  below.stitches.get(index_met(position, below.stitches.size, form))?.symbol
}

// Whether a course really has what a foot says that it's worked into.
spec fn is_in(foot: Place, below: Course, form: Form) -> Bool {
  match foot.kind {
    :stitch =>
      symbol_met(foot.first, below, form) is some(symbol) and symbol is not (:chain | :post(:slip))
    :chain | :space => foot.first <= foot.last and every position in foot.first..foot.last + 1 {
      symbol_met(position, below, form) is some(:chain)
    }
    :gap => foot.first + 1 == foot.last
      and if form is :rows { 0 < foot.last < below.stitches.size } else { below.stitches.size > 1 }
    :ring => form is :rounds and every stitch in below.stitches { stitch.symbol is :foundation }
  }
}

spec fn is_worked_into(course: Course, below: Course, form: Form) -> Bool {
  every stitch in course.stitches {
    every foot in stitch.feet { is_in(foot, below, form) }
  }
}
