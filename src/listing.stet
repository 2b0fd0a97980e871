// Says in words what each stitch is made into.
import ./fabric { Course, Fabric }
import ./hook { Place, Stitch }
import ./pattern { Form }

pub fn list_stitches(work: Fabric) -> Text {
  form = work.start.form()
  var text = "Start: {work.courses[0].tally()}\n"
  for number in 1..work.courses.size {
    course = work.courses[number]
    below = Names(work.courses[number - 1], form)
    text.add("{form.heading} {number}: {course.tally()}\n")
    for place in course.travel { text.add("  sl st in {below.of_place(place)}\n") }
    if course.chains_before > 0 { text.add("  turning ch {course.chains_before}\n") }
    text.add(list_course(course, below))
    if course.chains_after > 0 { text.add("  turning ch {course.chains_after}\n") }
    if course.is_joined { text.add("  join\n") }
  }

  text
}

fn list_course(course: Course, below: Names) -> Text {
  picots = Set.of(course.picots)
  var text = ""
  for index, name in names_in(course) {
    stitch = course.stitches[index]
    if stitch.symbol is not :chain {
      places = if stitch.feet.all(foot => foot == stitch.feet[0]) {
        stitch.feet[..1]
      } else {
        stitch.feet[..]
      }

      label = if stitch.symbol.role() is :stitch { "{name}: " } else { "" }
      made = stitch.grip.name_of(abbreviation(stitch))
      way = if stitch.grip.is_on_post() { "around" } else { "in" }
      text.add("  {label}{made} {way} {places.map(place => below.of_place(place)).join(" + ")}\n")
      if picots.has(index) { text.add("  picot on {name}\n") }
    } else if course.starts_space(index) {
      rest = course.stitches[index..]
      text.add(
        "  {name}: ch {rest.find_where(later => later.symbol is not :chain) else rest.size}\n"
      )
    }
  }

  text
}

fn abbreviation(stitch: Stitch) -> Text {
  match stitch.symbol {
    :foundation | :chain => "ch"
    :chain_post(chains, kind) => "ch {chains} as {kind.abbreviation}"
    :post(kind) if stitch.feet.size > 1 => "{kind.abbreviation}{stitch.feet.size}tog"
    :post(kind) => kind.abbreviation
    :puff => "puff"
    :popcorn => "popcorn"
  }
}

// Stitches and spaces are each numbered in the order that they were made.
fn names_in(course: Course) -> List<Text> {
  var names = List<Text>(), counted = 0, spaces = 0
  for index, stitch in course.stitches {
    if course.starts_space(index) { spaces += 1 }
    if stitch.symbol.role() is :stitch { counted += 1 }
    names.push(match stitch.symbol.role() {
      :stitch => if stitch.symbol is :foundation { "ch {counted}" } else { "st {counted}" }
      :chain => "sp {spaces}"
      :slip => "a sl st"
    })
  }

  names
}

type Names { course: read Course, form: Form, names: List<Text> }

fn Names.new(course: Course, form: Form) -> Names {
  Names { course, form, names: names_in(course) }
}

fn Names.at(self, position: Int) -> Str { @names[@course.index_at(position, @form)] }

fn Names.of_place(self, place: Place) -> Text {
  match place.kind {
    :ring => "the ring"
    :stitch | :space => @at(place.first)
    :gap => "the gap between {@at(place.first)} and {@at(place.last)}"
    :chain => {
      index = @course.index_at(place.first, @form)
      before = @course.stitches[..index].find_last_where(stitch => stitch.symbol is not :chain)
      "ch {index - (before else -1)} of {@names[index]}"
    }
  }
}

test "every kind of place has a name" {
  text = """
    Start: ch 5
    Row 1: ch 3 as dc, ch 2, dc2tog, sl st, sc, ch 1, turn
    Row 2: sl st, ch 1, sc in same, skip 1, dc in gap, dc3tog in ch
    """
  expect list_stitches(fabric.work(pattern.parse(text))).lines() == [
    "Start: 5 ch",
    "Row 1: 3 sts, 1 sp",
    "  st 1: ch 3 as dc in ch 5",
    "  sp 1: ch 2",
    "  st 2: dc2tog in ch 4 + ch 3",
    "  sl st in ch 2",
    "  st 3: sc in ch 1",
    "  turning ch 1",
    "Row 2: 3 sts",
    "  sl st in st 3",
    "  turning ch 1",
    "  st 1: sc in st 3",
    "  st 2: dc in the gap between st 2 and sp 1",
    "  st 3: dc3tog in ch 2 of sp 1",
  ]
}
