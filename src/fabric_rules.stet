// The terms that the fabric's claims use.
part of fabric

// A row is turned, so it's met from its last stitch. A round is met from its first, and opening
// slip stitches can bring the hook around to that again.
spec fn index_met(position: Int, size: Int, form: Form) -> Int {
  match form {
    :rows => size - 1 - position
    :rounds => if position < size { position } else { position - size }
  }
}

spec fn symbol_met(position: Int, below: Course, form: Form) -> Symbol? {
  below.stitches.get(index_met(position, below.stitches.size, form))?.symbol
}

// Whether a course really has what a foot says that it's worked into.
spec fn is_in(foot: Place, below: Course, form: Form) -> Bool {
  match foot.kind {
    :stitch =>
      symbol_met(foot.first, below, form) is some(symbol) and symbol is not (:chain | :post(:slip))
    :chain | :space => foot.first <= foot.last and every position in foot.first..foot.last + 1 {
      symbol_met(position, below, form) is some(:chain)
    }
    :gap => foot.first + 1 == foot.last
      and if form is :rows { 0 < foot.last < below.stitches.size } else { below.stitches.size > 1 }
    :ring => form is :rounds and every stitch in below.stitches { stitch.symbol is :foundation }
  }
}

spec fn is_worked_into(course: Course, below: Course, form: Form) -> Bool {
  (every place in course.travel { is_in(place, below, form) }) and every stitch in course.stitches {
    every foot in stitch.feet { is_in(foot, below, form) }
  }
}

spec fn has_sound_texture(course: Course, below: Course, form: Form) -> Bool {
  hook.are_seated(course.picots, course.stitches) and every stitch in course.stitches {
    every foot in stitch.feet {
      match stitch.grip {
        :plain => true
        :front_post | :back_post =>
          foot.kind is :stitch and symbol_met(foot.first, below, form) is not some(:foundation)
        :front_loop | :back_loop => foot.kind is :stitch | :chain
      }
    }
  }
}

spec fn enters_spaces_once(course: Course, below: Course, form: Form) -> Bool {
  not course.is_finished or hook.enters_spaces_once(course.stitches, symbols_ahead(below, form))
}

// Lines are numbered from 1 with none left out, and only name rows before their own, as in any
// pattern that has been read.
spec fn are_numbered(sections: [Section]) -> Bool {
  every at, section in sections {
    section.first <= section.last
      and section.first == if at == 0 { 1 } else { sections[at - 1].last + 1 }
      and if section.directions is :again(from, to) { from <= to < section.first } else { true }
  }
}

// Numbered repeats make just what they say, and the opening slip stitches add nothing to that.
spec fn has_written_count(course: Course, sections: [Section]) -> Bool {
  course.source < sections.size
    and sections[course.source].directions is :own(recipe)
    and (not (course.is_finished and hook.all_are_fixed(recipe.body))
      or course.count() == hook.all_written(recipe.body))
}

// The course with this number has its line's own instructions, or else those of the named course
// whose turn it is.
spec fn has_right_source(courses: [Course], number: Int, index: Int, section: Section) -> Bool {
  match section.directions {
    :own(_) => courses.get(number)?.source == index
    :again(from, to) =>
      courses.get(number)?.source == courses.get(in_turn(from, to, number - section.first))?.source
  }
}

// The named course that a line repeats once it has made `done` of its own.
spec fn in_turn(from: Int, to: Int, done: Int) -> Int {
  if from <= to { from + done % (to + 1 - from) } else { from }
}

// No named course is missed or taken out of order, and none is taken that wasn't named.
pub proof fn named_courses_take_turns(from: Int, to: Int, done: Size) {
  require from <= to

  spec turn = in_turn(from, to, done)
  claim in_turn(from, to, 0) == from and from <= turn <= to
  claim in_turn(from, to, done + 1) == if turn == to { from } else { turn + 1 }
}

spec fn has_stated_count(course: Course, section: Section) -> Bool {
  if section.stated is some(stated) { course.count() == stated.count } else { true }
}

// Only the course where the chart stops can differ from the count that its line states.
spec fn follows_its_line(
  courses: [Course],
  number: Int,
  sections: [Section],
  is_stopped: Bool,
) -> Bool {
  course = courses.get(number) else return false
  course.number == number
    and has_written_count(course, sections)
    and any index, section in sections {
      section.first <= number <= section.last
        and has_right_source(courses, number, index, section)
        and (is_stopped or has_stated_count(course, section))
    }
}

// What a course adds to the size of its chart. A join and a magic ring add nothing.
spec fn size_of(course: Course) -> Int {
  course.travel.size
    + course.chains_before
    + hook.total_size(course.stitches)
    + course.chains_after
    + 4 * course.picots.size
}
