// Reads a whole pattern: its title, how it starts, and a line for each row or round.
import scan { Scanner }
import ./notation { Action, Instruction, Target, does_any, eat_any, expect_count, next_offset }
import ./stitches { Count }

pub table Form | noun: Str | heading: Str {
  rows         | "row"     | "Row"
  rounds       | "round"   | "Round"
}

pub type Start = chain(Count) | chain_ring(Count) | magic_ring

pub fn Start.form(self) -> Form {
  if self is :chain(_) { :rows } else { :rounds }
}

pub fn Start.length(self) -> Size {
  match self {
    :chain(count) | :chain_ring(count) => count
    :magic_ring => 0
  }
}

// One line of the pattern, which is worked once for each number from `first` to `last`.
pub data Section {
  line: Int,
  text: Text,
  first: Count,
  last: Count,
  directions: Directions,
  stated: StatedCount?,
}

// A line has instructions of its own, or names earlier rows or rounds to work again in turn.
pub type Directions = own(Recipe) | again(from: Count, to: Count)

// How one row or round is worked.
pub data Recipe {
  travel: List<Instruction>,  // slip stitches that only carry the hook to the first stitch
  chains_before: Size,        // a turning chain, which isn't counted or worked into
  body: List<Instruction>,
  chains_after: Size,  // the same, when it's written before "turn"
  is_joined: Bool,
  is_in_ring: Bool,
}

// The "(24)" at the end of a line, and its byte offsets.
pub data StatedCount { count: Count, start: Size, end: Size }

pub data Pattern { title: Text?, start: Start, start_line: Int, sections: List<Section> }

pub data Mistake { line: Int, column: Int, message: Text }

pub fn parse(text: Str) -> Pattern {
  var title: Text? = none, start: Start? = none, start_line = 0, sections = List<Section>()
  for index, line in text.trim_prefix("\u{feff}").lines() {
    (label, rest) = line.cut(':')
    if label.trim().equals_no_case_ascii("title") and rest is some(words) {
      title = words.trim()
      continue
    }

    lower = line.cut('#').0.lower_ascii()
    if lower.is_blank() { continue }
    var input = scan.new(lower)
    {
      if start is some(known) {
        sections.push(read_section(edit input, known, sections, index + 1, line))
      } else {
        start = read_start(edit input)
        start_line = index + 1
      }

      _ = input.eat_token(".")
      if input.skip_to_token() is not none {
        fail input.error("expected a comma or the end of the line")
      }
    } catch e {
      fail Mistake { line: index + 1, column: e.column, message: e.message }
    }
  }

  known = start else fail Mistake { line: 1, column: 1, message: how_to_start }
  Pattern { title, start: known, start_line, sections }
}

const how_to_start =
  `expected "Start: ch 20" for rows, or "Start: magic ring" or "Start: ch 4, join" for rounds`

fn read_start(edit input: Scanner) -> Start {
  if not eat_any(edit input, ["start", "foundation"]) { fail input.error(how_to_start) }
  input.expect_token(":")
  if eat_any(edit input, ["magic ring", "ring"]) { return :magic_ring }
  if not eat_any(edit input, ["ch", "chain"]) { fail input.error(how_to_start) }
  count = expect_count(edit input)
  if not input.eat_token(",") { return :chain(count) }
  if not eat_any(edit input, ["join"]) { fail input.error("expected \"join\"") }
  if count < 3 { fail input.error_at(0, "a ring needs at least 3 chains") }
  :chain_ring(count)
}

// Reads "Row 3:" or "Rounds 4-9:", and returns the first and last numbers.
fn read_heading(edit input: Scanner, form: Form, expected: Int) -> (Count, Count) {
  at = next_offset(edit input)
  wanted = "expected \"{form.heading} {expected}:\""
  if not eat_form(edit input, form) {
    fail input.error_at(at, "{wanted}, since this pattern starts in {form.name}")
  }

  first = expect_count(edit input)
  if first != expected { fail input.error_at(at, wanted) }
  last = read_range_end(edit input, first, at)
  input.expect_token(":")
  (first, last)
}

fn eat_form(edit input: Scanner, form: Form) -> Bool {
  match form {
    :rows => eat_any(edit input, ["row", "rows"])
    :rounds => eat_any(edit input, ["round", "rounds", "rnd", "rnds"])
  }
}

// Reads any "-9" after a range's first number, and returns its last. The range is written at `at`.
fn read_range_end(edit input: Scanner, first: Count, at: Size) -> Count {
  last = if input.eat_token("-") or input.eat_token("–") { expect_count(edit input) } else { first }
  if last < first { fail input.error_at(at, "these numbers run backward") }
  last
}

fn read_section(
  edit input: Scanner,
  start: Start,
  earlier: [Section],
  line: Int,
  text: Str,
) -> Section {
  done = earlier.last()?.last else 0
  (first, last) = read_heading(edit input, start.form(), done + 1)
  directions: Directions = if eat_repeat(edit input) {
    (from, to) = read_named(edit input, start.form(), first, earlier)
    :again(from, to)
  } else {
    :own(read_recipe(edit input, start, first, last))
  }

  Section { line, text, first, last, directions, stated: read_stated_count(edit input) }
}

fn eat_repeat(edit input: Scanner) -> Bool { eat_any(edit input, ["repeat", "rep"]) }

fn nothing_else(form: Form) -> Text {
  "a line that repeats {form.name} can't have any other instruction"
}

// Reads the "rows 2-3" after "repeat", in a line that begins with row or round `first`.
fn read_named(edit input: Scanner, form: Form, first: Count, earlier: [Section]) -> (Count, Count) {
  at = next_offset(edit input)
  if not eat_form(edit input, form) {
    fail input.error_at(
      at,
      "expected the {form.name} to repeat, since this pattern starts in {form.name}",
    )
  }

  from = expect_count(edit input)
  to = read_range_end(edit input, from, at)
  if to >= first {
    fail input.error_at(at, "{form.noun} {to} doesn't come before this line")
  }

  // No round but the first can be in the ring.
  if from == 1 and earlier[0].directions is :own(recipe) and recipe.is_in_ring {
    fail input.error_at(at, "round 1 is worked in the ring, so it can't be repeated")
  }

  if input.eat_token(",") {
    extra = next_offset(edit input)
    fail input.error_at(extra, nothing_else(form))
  }

  (from, to)
}

// The line is for the rows or rounds from `first` to `last`.
fn read_recipe(edit input: Scanner, start: Start, first: Count, last: Count) -> Recipe {
  form = start.form()
  reader = notation.Reader { takes_last_chains: first == 1 and start is not :magic_ring }
  var body: List<Instruction> = [reader.read_instruction(edit input)]
  var is_joined = false
  while input.eat_token(",") {
    at = next_offset(edit input)
    if eat_repeat(edit input) { fail input.error_at(at, nothing_else(form)) }
    if eat_any(edit input, ["join"]) {
      if form is :rows { fail input.error_at(at, "a row can't be joined") }
      is_joined = true
      break
    }

    if eat_any(edit input, ["turn"]) {
      if form is :rounds { fail input.error_at(at, "a round can't be turned") }
      break
    }

    body.push(reader.read_instruction(edit input))
  }

  if not does_any(body, action => action is :along(_) | :into(_, _)) {
    fail input.error_at(body[0].start, "this {form.noun} has no stitches")
  }

  is_in_ring = does_any(body, action => action is :into(:ring, _))
  travel = take_travel(edit body)
  chains_before = take_chains(edit body, 0)
  chains_after = if form is :rows { take_chains(edit body, body.size - 1) } else { 0 }
  if not travel.is_empty() { stand_first_chain(edit body, :same) }
  if is_in_ring {
    stand_first_chain(edit body, :ring)
    at = travel.first()?.start else body[0].start
    if form is :rows or last > 1 {
      fail input.error_at(at, "only round 1 can be worked in the ring")
    }

    if does_any(travel, leaves_ring) or does_any(body, leaves_ring) {
      fail input.error_at(at, "a round in the ring needs \"in ring\" on every stitch")
    }
  }

  Recipe { travel, chains_before, body, chains_after, is_joined, is_in_ring }
}

fn read_stated_count(edit input: Scanner) -> StatedCount? {
  _ = input.eat_token(".")
  start = next_offset(edit input)
  if not input.eat_token("(") { return none }
  count = expect_count(edit input)
  _ = eat_any(edit input, ["st", "sts", "stitches"])
  input.expect_token(")")
  StatedCount { count, start, end: input.offset() }
}

fn leaves_ring(action: Action) -> Bool {
  action is :along(_) | :skip(_, _) | :into(:next(_) | :gap, _)
}

fn is_slip(action: Action) -> Bool {
  match action {
    :along(piece) | :into(_, [:piece(piece)]) => piece.symbol is :post(:slip) and piece.legs == 1
    :repeat(body, :exactly(_)) => body.all(instruction => is_slip(instruction.action))
    else => false
  }
}

fn opens_with_stitch(action: Action) -> Bool {
  match action {
    :chain(_) | :picot | :skip(_, _) => false
    :along(_) | :into(_, _) => not is_slip(action)
    :repeat(body, _) => opens_with_stitch(body[0].action)
  }
}

// Removes the slip stitches that open a line, if they lead to a stitch. Before a loop of chains or
// a skip they're part of the work, as in an edging, and they stay.
fn take_travel(edit body: List<Instruction>) -> List<Instruction> {
  slips = body.find_where(instruction => not is_slip(instruction.action)) else return []
  leads_to_stitch = match body[slips].action {
    :chain(_) => body.get(slips + 1) is some(next) and next.opens_in_same()
    else => opens_with_stitch(body[slips].action)
  }

  if not leads_to_stitch { return [] }
  rest = body.split_off(slips)
  replace(edit body, rest)
}

// Removes the instruction at `index` if it's a plain chain, and returns its length.
fn take_chains(edit body: List<Instruction>, index: Int) -> Size {
  :chain(count) = body[index].action else return 0
  _ = body.remove(index)
  count
}

// An opening "ch 3 as dc" stands wherever the hook already is, so it needs no "in".
fn stand_first_chain(edit body: List<Instruction>, target: Target) {
  if body[0].action is :along(piece) and piece.symbol is :chain_post(_, _) {
    body[0].action = :into(target, [:piece(piece)])
  }
}
