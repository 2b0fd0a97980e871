// Reads instructions such as "[skip 2, 5 dc in next, skip 2, sc] x4".
import scan { Scanner }
import ./stitches { Count, Grip, Kind, Symbol }

// What lies ahead of the hook, and is used up by working into it or skipping it.
pub table Supply | noun: Str     | plural: Str {
  stitch         | "stitch"      | "stitches"
  chain          | "chain"       | "chains"
  space          | "chain space" | "chain spaces"
}

pub type Target = next(Supply) | same | gap | ring

// `count` symbols of one kind. A symbol with several legs is that many stitches worked together.
pub data Piece { symbol: Symbol, count: Count = 1, legs: Count = 1, grip: Grip = :plain }

// What a group in one place is made of.
pub type Part = piece(Piece) | picot

pub type Times = exactly(Count) | until_left(Size)

pub type Action =
  | chain(Count)
  | picot
  | skip(Count, Supply)
  | along(Piece)              // each leg goes into a stitch of its own
  | into(Target, List<Part>)  // everything goes into one place
  | repeat(List<Instruction>, Times)

// `start` and `end` are the byte offsets of the instruction in its line.
pub data Instruction { action: Action, start: Size, end: Size }

pub const letters = ascii_set("abcdefghijklmnopqrstuvwxyz")
const digits = ascii_set("0123456789")

// Reads one line's instructions. Only the first may say "to last 2 ch" (see first_line.stet).
pub data Reader { takes_last_chains: Bool = false }

// Reads instructions with commas between them.
fn Reader.read_list(self, edit input: Scanner) -> List<Instruction> {
  var list: List<Instruction> = [@read_instruction(edit input)]
  while input.eat_token(",") { list.push(@read_instruction(edit input)) }
  list
}

// Returns the first thing that the instructions use up, or none if they never move the hook on.
pub fn first_supply(instructions: [Instruction]) -> Supply? {
  for instruction in instructions {
    match instruction.action {
      :skip(_, supply) | :into(:next(supply), _) => return supply
      :along(_) => return :stitch
      :repeat(body, _) => if first_supply(body) is some(supply) { return supply }
      :chain(_) | :picot | :into(_, _) => {}
    }
  }

  none
}

pub fn does_any(instructions: [Instruction], is_wanted: fn(Action) -> Bool) -> Bool {
  for instruction in instructions {
    if is_wanted(instruction.action) { return true }
    if instruction.action is :repeat(body, _) and does_any(body, is_wanted) { return true }
  }

  false
}

// Whether the first thing that an instruction does is to work into the same place as before.
pub fn Instruction.opens_in_same(self) -> Bool {
  if @action is :repeat(body, _) { body[0].opens_in_same() } else { @action is :into(:same, _) }
}

// Consumes the first of `words` that comes next, and returns whether there was one.
pub fn eat_any(edit input: Scanner, words: [Str]) -> Bool {
  for word in words {
    if input.eat_keyword(word, letters) { return true }
  }

  false
}

// Returns none if no number comes next.
pub fn read_count(edit input: Scanner) -> Count? {
  start = next_offset(edit input)
  written = input.eat_word(digits)
  if written.is_empty() { return none }
  if written.to_int() is some(number) and Count.of(number) is some(count) { return count }
  fail input.error_at(start, "a number has to be from 1 to 1,000,000,000")
}

pub fn expect_count(edit input: Scanner) -> Count {
  read_count(edit input) else fail input.error("expected a number")
}

pub fn next_offset(edit input: Scanner) -> Size {
  _ = input.skip_to_token()
  input.offset()
}

// The text has to be in lower case.
pub fn Reader.read_instruction(self, edit input: Scanner) -> Instruction {
  start = next_offset(edit input)
  action = if eat_opener(edit input) is some(closer) {
    @read_group(edit input, closer) catch TooDeep(_) {
      fail input.error("brackets can't nest more than {deepest_brackets} deep")
    }
  } else {
    read_simple(edit input)
  }

  once = Instruction { action, start, end: end_offset(input) }
  times = @read_times(edit input) else return once
  body: List<Instruction> = if once.action is :repeat(inner, :exactly(1)) { inner } else { [once] }
  if times is :until_left(_) and first_supply(body) is none {
    fail input.error_at(start, "this repeat never moves along, so it would never reach the end")
  }

  Instruction { action: :repeat(body, times), start, end: end_offset(input) }
}

// Consumes an opening bracket, and returns the one that closes it.
fn eat_opener(edit input: Scanner) -> Text? {
  if input.eat_token("[") { "]" } else if input.eat_token("(") { ")" } else { none }
}

// Looking for an optional word consumes the spaces before it, which aren't part of the instruction.
fn end_offset(input: Scanner) -> Size { input.text_since(0).trim_end().size }

fn Reader.read_times(self, edit input: Scanner) -> Times? {
  if eat_any(edit input, ["x"]) or input.eat_token("×") {
    return :exactly(expect_count(edit input))
  }

  if eat_any(edit input, ["around", "across"]) { return :until_left(0) }
  if not eat_any(edit input, ["to"]) { return none }
  if eat_any(edit input, ["end"]) { return :until_left(0) }
  if not eat_any(edit input, ["last"]) { fail input.error("expected \"end\" or \"last\"") }
  left = read_count(edit input) else 1

  // What's left is counted in stitches, whatever they're called.
  if not eat_stitches(edit input) and @takes_last_chains { _ = eat_chains(edit input) }
  :until_left(left)
}

// No real pattern comes near this. It keeps everything that walks a repeat within the stack.
const deepest_brackets = 100

// Reads what follows an opening bracket: a repeat's body, or stitches that share one place.
fn Reader.read_group(self, edit input: Scanner, closer: Str) -> Action {
  max_depth deepest_brackets

  body = @read_list(edit input)
  if not input.eat_token(closer) { fail input.error("expected a comma or \"{closer}\"") }
  target = read_target(edit input) else return :repeat(body, :exactly(1))
  var parts = List<Part>()
  for instruction in body {
    match instruction.action {
      :chain(count) => parts.push(:piece(Piece { symbol: :chain, count }))
      :along(piece) => parts.push(:piece(piece))
      :picot => parts.push(:picot)
      else => fail input.error_at(instruction.start, "only stitches and chains can share a place")
    }
  }

  if body.all(instruction => instruction.action is not :along(_)) {
    name = if parts[0] is :picot { "picot" } else { "chain" }
    fail input.error_at(body[0].start, "a {name} isn't worked into anything")
  }

  :into(target, parts)
}

fn read_simple(edit input: Scanner) -> Action {
  if eat_any(edit input, ["skip", "sk"]) {
    count = read_count(edit input) else 1
    return :skip(count, read_supply(edit input) else :stitch)
  }

  if eat_any(edit input, ["picot"]) { return :picot }
  start = input.offset()
  leading = read_count(edit input)
  if eat_any(edit input, ["ch", "chain"]) {
    return read_chain(edit input, leading else read_count(edit input) else 1)
  }

  named = read_stitch(edit input)
  piece = Piece { ..(named else Piece { symbol: :post(:single) }), count: leading else 1 }
  if eat_any(edit input, ["inc"]) {
    pair = with_loop(edit input, Piece { ..piece, count: 2 })
    increase = Action.into(:next(:stitch), [:piece(pair)])
    if piece.count == 1 { return increase }
    once = Instruction { action: increase, start, end: end_offset(input) }
    return :repeat([once], :exactly(piece.count))
  }

  if eat_any(edit input, ["dec"]) {
    decrease = together(input, piece, 2, start)
    return :along(with_loop(edit input, decrease))
  }

  if named is none {
    fail input.error("expected a stitch, such as ch, sc, hdc, dc or tr")
  }

  number = read_count(edit input) else return placed(edit input, piece)
  if eat_any(edit input, ["tog"]) {
    joined = together(input, piece, number, start)
    return placed(edit input, joined)
  }

  if leading is not none { fail input.error_at(start, "this stitch has two counts") }
  placed(edit input, Piece { ..piece, count: number })
}

fn together(input: Scanner, piece: Piece, legs: Count, start: Size) -> Piece {
  if piece.symbol is :puff | :popcorn {
    fail input.error_at(start, "puffs and popcorns can't be worked together")
  }

  Piece { ..piece, legs }
}

// Reads a stitch's name, with any "fp" or "bp" before it.
fn read_stitch(edit input: Scanner) -> Piece? {
  if eat_any(edit input, ["puff"]) { return Piece { symbol: :puff } }
  if eat_any(edit input, ["popcorn"]) { return Piece { symbol: :popcorn } }
  start = next_offset(edit input)
  grip: Grip = if input.eat("fp") {
    :front_post
  } else if input.eat("bp") {
    :back_post
  } else {
    :plain
  }

  kind = read_kind(edit input)
  if grip is not :plain and kind is none | some(:slip) {
    fail input.error_at(start, "\"{grip.prefix}\" only goes before sc, hdc, dc, tr or dtr")
  }

  Piece { symbol: :post(try kind), grip }
}

// Reads any "flo" or "blo" after a piece.
fn with_loop(edit input: Scanner, piece: Piece) -> Piece {
  start = next_offset(edit input)
  is_front = eat_any(edit input, ["flo"])
  if not is_front and not eat_any(edit input, ["blo"]) { return piece }
  if piece.symbol is :post(kind) and kind is not :slip and piece.grip is :plain {
    return Piece { ..piece, grip: if is_front { :front_loop } else { :back_loop } }
  }

  fail input.error_at(start, "only a plain sc, hdc, dc, tr or dtr can go in a single loop")
}

fn read_chain(edit input: Scanner, count: Count) -> Action {
  if not eat_any(edit input, ["as"]) { return :chain(count) }
  start = next_offset(edit input)
  if read_kind(edit input) is some(kind) and kind is not :slip {
    return placed(edit input, Piece { symbol: :chain_post(count, kind) })
  }

  fail input.error_at(start, "expected the stitch that this chain counts as, such as dc")
}

fn placed(edit input: Scanner, named: Piece) -> Action {
  piece = with_loop(edit input, named)
  if read_target(edit input) is some(target) {
    :into(target, [:piece(piece)])
  } else {
    :along(piece)
  }
}

fn read_kind(edit input: Scanner) -> Kind? {
  if eat_any(edit input, ["slst", "ss"]) { return :slip }
  for kind in Kind.all {
    if input.eat_keyword(kind.abbreviation, letters) { return kind }
  }

  none
}

fn read_supply(edit input: Scanner) -> Supply? {
  if eat_stitches(edit input) { return :stitch }
  if eat_any(edit input, ["ch-sp", "sp", "sps", "space", "spaces"]) { return :space }
  if eat_chains(edit input) { return :chain }
  none
}

fn eat_stitches(edit input: Scanner) -> Bool {
  eat_any(edit input, ["st", "sts", "stitch", "stitches"])
}

fn eat_chains(edit input: Scanner) -> Bool { eat_any(edit input, ["ch", "chs", "chain", "chains"]) }

fn read_target(edit input: Scanner) -> Target? {
  if not eat_any(edit input, ["in"]) { return none }
  if eat_any(edit input, ["ring"]) { return :ring }
  if eat_any(edit input, ["gap"]) { return :gap }
  if eat_any(edit input, ["same"]) {
    _ = read_supply(edit input)
    return :same
  }

  said_next = eat_any(edit input, ["next"])
  if read_supply(edit input) is some(supply) { return :next(supply) }
  if said_next { return :next(:stitch) }
  fail input.error("expected next, same, sp, ch, gap or ring")
}
