// Works a whole pattern, a row or round at a time, until it ends or can't go on.
part fabric_rules

import ./first_line
import ./hook { Full, Hook, Obstacle, Pass, Place, Snag, Stitch }
import ./notation { Supply }
import ./pattern { Form, Pattern, Section, Start }
import ./stitches { Symbol, picot_size }
import ./taper

// The most that a chart's stitches, slip stitches and chains may come to.
pub const max_size = 250_000

// A row or a round. Number 0 is the starting chain or ring.
pub data Course {
  number: Int,
  source: Size = 0,  // from number 1 on, the index of the section that has its instructions
  stitches: List<Stitch>,
  picots: List<Int> = [],  // the indexes of the stitches that have one
  travel: List<Place> = [],
  chains_before: Size = 0,
  chains_after: Size = 0,
  is_joined: Bool = false,
  is_finished: Bool = true,
  unworked: (Int, Supply) = (0, :stitch),  // what it never reached of the course below
}

// Where in the pattern the chart stops, and why.
pub data Stop { line: Int, column: Int, instruction: Text, reason: Text }

pub data Fabric { title: Text?, start: Start, courses: List<Course>, stop: Stop? }

// The line of the pattern where its chart passes the limit.
pub data TooLarge { line: Int }

pub fn Course.count(self) -> Int { @stitches.count(stitch => stitch.symbol.role() is :stitch) }

fn Course.size(self) -> Int {
  claim result == size_of(self)

  made = @stitches.sum(stitch => stitch.symbol.size(stitch.feet.size))
  @travel.size + @chains_before + made + picot_size * @picots.size + @chains_after
}

pub fn Course.starts_space(self, index: Size) -> Bool {
  @stitches[index].symbol is :chain and (index == 0 or @stitches[index - 1].symbol is not :chain)
}

// Returns the count as a pattern would give it, as in "12 sts, 4 sps".
pub fn Course.tally(self) -> Text {
  if @number == 0 {
    return if @stitches.is_empty() { "magic ring" } else { "{@count()} ch" }
  }

  var spaces = 0
  for index in 0..@stitches.size {
    if @starts_space(index) { spaces += 1 }
  }

  var text = @count().with_noun("st", "sts")
  if spaces > 0 { text.add(", {spaces.with_noun("sp", "sps")}") }
  if not @is_finished { text.add(" so far") }
  text
}

// Returns the index of the stitch that the next course meets at `position`. A row is turned, so
// it's met backward.
pub fn Course.index_at(self, position: Int, form: Form) -> Int {
  claim if 0 <= position < 2 * @stitches.size {
    result == index_met(position, @stitches.size, form)
  }

  match form {
    :rows => @stitches.size - 1 - position
    :rounds => position.floor_mod(@stitches.size)
  }
}

pub fn work(written: Pattern, limit: Size = max_size) -> Fabric {
  // No chart is over the limit.
  claim if succeeds { result.courses.sum(size_of) <= limit }

  // Every foot is in the course just below its own.
  claim if succeeds {
    every number in 1..result.courses.size {
      is_worked_into(result.courses[number], result.courses[number - 1], written.start.form())
    }
  }

  // No stitch has hold of a post or a loop that isn't there, and each picot has a stitch of its
  // own.
  claim if succeeds {
    every number in 1..result.courses.size {
      has_sound_texture(result.courses[number], result.courses[number - 1], written.start.form())
    }
  }

  // Nothing is worked above a course that was cut short, and none is cut short without a stop.
  claim if succeeds {
    every at, course in result.courses {
      course.is_finished or (at == result.courses.size - 1 and result.stop is not none)
    }
  }

  // Without a stop, no row or round is left out.
  claim if succeeds and result.stop is none {
    result.courses.size
      == 1 + written.sections.sum(section => max(section.last + 1 - section.first, 0))
  }

  // Each course has its own number, and the count of the line that's written for that number. If
  // that line repeats earlier courses, it has the instructions of the one whose turn it is.
  claim if succeeds and are_numbered(written.sections) {
    every number in 1..result.courses.size {
      is_stopped = number == result.courses.size - 1 and result.stop is not none
      follows_its_line(result.courses, number, written.sections, is_stopped)
    }
  }

  // A course that was worked to its end only stops the chart if its count isn't the stated one.
  claim if succeeds
      and result.stop is not none
      and result.courses.last() is some(last)
      and last.is_finished {
    any section in written.sections {
      section.first <= last.number <= section.last and not has_stated_count(last, section)
    }
  }

  // A course that's cut short sends the reader to the line that has its instructions.
  claim if succeeds
      and result.stop is some(stop)
      and result.courses.last() is some(last)
      and not last.is_finished {
    written.sections.get(last.source)?.line == stop.line
  }

  // No foot goes into a chain space that has been worked in before, except to share a place there.
  claim if succeeds {
    every number in 1..result.courses.size {
      enters_spaces_once(result.courses[number], result.courses[number - 1], written.start.form())
    }
  }

  form = written.start.form()
  var room = Size.of(limit - written.start.length()) else fail TooLarge { line: written.start_line }
  var courses: List<Course> = [starting_course(written.start)]
  for index, section in written.sections {
    invariant courses.sum(size_of) + room == limit

    for number in section.first..=section.last {
      invariant courses.sum(size_of) + room == limit
      invariant if are_numbered(written.sections) {
        courses.size == number
          and every at in 1..courses.size { follows_its_line(courses, at, written.sections, false) }
      }

      too_large = TooLarge { line: section.line }
      below = courses[courses.size - 1]
      source = match section.directions {
        :own(_) => index
        :again(from, to) => courses[from + (number - section.first) % (to + 1 - from)].source
      }

      (course, snag) = work_course(
        written.sections, source, number, below, form, room,
      ) catch Full(_) {
        fail too_large
      }

      stop = snag else miscount(course, section, form)

      // The hook kept within the room, but it doesn't make the turning chains.
      room = Size.of(room - course.size()) else fail too_large
      courses.push(course)
      if stop is not none {
        return Fabric { title: written.title, start: written.start, courses, stop }
      }
    }
  }

  Fabric { title: written.title, start: written.start, courses, stop: none }
}

fn starting_course(start: Start) -> Course {
  claim size_of(result) == start.length()

  stitches = List.filled(start.length(), Stitch { symbol: :foundation, feet: [] })
  Course { number: 0, stitches, is_joined: start is :chain_ring(_) }
}

fn symbols_ahead(below: Course, form: Form) -> List<Symbol> {
  symbols = below.stitches.map(stitch => stitch.symbol)
  if form is :rows { symbols.reversed() } else { symbols }
}

// Works the instructions of the section at `source`, and gives a stop if one of them is refused.
fn work_course(
  sections: [Section],
  source: Size,
  number: Int,
  below: Course,
  form: Form,
  room: Size,
) -> (Course, Stop?) {
  claim if succeeds { (result.1 is none) == result.0.is_finished }
  claim if succeeds and result.1 is some(stop) { sections.get(source)?.line == stop.line }
  claim if succeeds {
    result.0.number == number
      and result.0.source == source
      and has_written_count(result.0, sections)
  }

  claim if succeeds {
    is_worked_into(result.0, below, form) and enters_spaces_once(result.0, below, form)
  }

  claim if succeeds { has_sound_texture(result.0, below, form) }

  :own(written) = sections[source].directions else panic("a source has its own instructions")
  is_reworded = first_line.is_worked_again(source, number)
  recipe = if is_reworded { first_line.in_stitches(written) } else { written }
  var yarn = Hook(symbols_ahead(below, form), form is :rounds, room), travel = List<Place>()
  {
    yarn.work_all(recipe.travel)
    travel = yarn.finish_travel(stays: recipe.body[0].opens_in_same())
    yarn.work_all(taper.instructions_to_work(yarn, recipe.body))
  } catch Snag(snag) {
    // A turning chain comes after the opening slip stitches, and is drawn beside the first stitch.
    is_begun = not yarn.made.is_empty() and travel.is_empty() == recipe.travel.is_empty()
    chains_before = if is_begun { recipe.chains_before } else { 0 }
    partial = Course {
      number,
      source,
      stitches: yarn.made,
      picots: yarn.picots,
      travel,
      chains_before,
      is_finished: false,
    }

    reason = explain(snag, number, below, form)
    return (partial, stop_at(sections[source], snag.start, snag.end, reason))
  }

  course = Course {
    number,
    source,
    stitches: yarn.made,
    picots: yarn.picots,
    travel,
    chains_before: recipe.chains_before,
    chains_after: recipe.chains_after,
    is_joined: recipe.is_joined,
    unworked: unworked_by(yarn),
  }

  (course, none)
}

// Gives a stop if a course's own line states a count that it doesn't have.
fn miscount(course: Course, section: Section, form: Form) -> Stop? {
  claim (result is none) == has_stated_count(course, section)

  stated = try section.stated
  if stated.count == course.count() { return none }
  made = course.count().with_noun("stitch", "stitches")
  reason = "{form.noun} {course.number} makes {made}, but the pattern says {stated.count}"
  stop_at(section, stated.start, stated.end, reason)
}

// It's usual to pass over stitches after the last space, and over the chains of a ring.
fn unworked_by(yarn: Hook) -> (Int, Supply) {
  match yarn.last_place?.kind {
    some(:space) => (yarn.spaces_left(), :space)
    some(:ring) => (0, :stitch)
    else => (yarn.stitches_left, :stitch)
  }
}

fn stop_at(section: Section, start: Size, end: Size, reason: Str) -> Stop {
  column = section.text[..start].char_count() + 1
  Stop { line: section.line, column, instruction: section.text[start..end], reason }
}

fn explain(snag: Snag, number: Int, below: Course, form: Form) -> Text {
  passes = snag.passes.filter(pass => pass.of != 1).map(pass_text).join(", ")
  during = if passes.is_empty() { "" } else { " ({passes})" }
  "{form.noun} {number}{during} {obstacle_text(snag.obstacle, below, form)}"
}

fn pass_text(pass: Pass) -> Text {
  if pass.of is some(times) { "repeat {pass.number} of {times}" } else { "repeat {pass.number}" }
}

fn obstacle_text(obstacle: Obstacle, below: Course, form: Form) -> Text {
  match obstacle {
    :too_few(supply, needed, left) => {
      needs = "needs {needed.with_noun(supply.noun, supply.plural)} here"
      if below.stitches.is_empty() {
        return "{needs}, but a magic ring has none: write \"in ring\""
      }

      name = if below.number == 0 { "the start" } else { "{form.noun} {below.number}" }
      "{needs}, but {name} ({below.tally()}) has {left} left"
    }
    :nothing_worked_yet => "hasn't been worked into anything yet, so there's no same place"
    :no_gap => "isn't between two stitches here, so there's no gap"
    :no_ring => "isn't next to the starting ring"
    :no_post => "has no post to go around here: a chain, space, gap or ring has none"
    :no_loop => "has no loop to go into here: a space, gap or ring has none"
    :no_stitch_for_picot =>
      "has nothing for a picot to sit on here: it needs a counted stitch that has none yet"
    :overshoots(wanted, left) => "should leave {wanted} here, but the repeat leaves {left}"
  }
}

// Returns a remark on each course that stops short of the end, which is often a slip in the
// pattern.
pub fn Fabric.remarks(self) -> List<Text> {
  noun = @start.form().noun
  @courses.filter_map(course => {
    (count, supply) = course.unworked
    if count == 0 { return none }
    "{noun} {course.number} leaves {count.with_noun(supply.noun, supply.plural)} unworked"
  })
}
