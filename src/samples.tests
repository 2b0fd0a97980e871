// Small generated patterns, for the tests of other modules.
import ./stitches { Grip, Kind }

pub type Few = Int where 1 <= it <= 3

pub table Spot | words: Str {
  next         | "in next"
  space        | "in sp"
  chain        | "in ch"
  gap          | "in gap"
  same         | "in same"
  ring         | "in ring"
}

pub type Ending = times(Few) | to_end | to_last(Few)

// Stitches with any grip. With no spot, each leg has a stitch of its own.
pub data Gripped { count: Few, kind: Counted, legs: Few, grip: Grip, spot: Spot? }
pub type Counted = Kind where it is not :slip

pub type Bobble = puff | popcorn

// A group in one place has to have something with a foot.
pub type Member = dc(Grip) | slip | chain | puff | picot

pub type Members = List<Member>
  where it.size <= 4 and it.any(member => member is not (:chain | :picot))

pub type Step =
  | plain(Few, Kind)
  | fan(Few, Kind, Spot)
  | increase
  | together(Few)
  | cluster(Few, Spot)
  | corner(Few, Spot)
  | gripped(Gripped)
  | bobbles(Few, Bobble, Spot?)
  | picot
  | group(Members, Spot)
  | standing_chain(Few)
  | skip(Few)
  | skip_chains(Few)
  | skip_spaces(Few)
  | chains(Few)
  | repeat(Steps, Ending)

pub type Steps = List<Step> where 1 <= it.size <= 4

pub type Length = Int where 3 <= it <= 24
pub type Start = chain(Length) | joined_chain(Length) | magic_ring

// `is_closed` is whether it ends with "join" or "turn". `is_first_again` is whether it's the first
// line, worked above the starting chain.
pub data Line { steps: List<Step>, is_closed: Bool, is_first_again: Bool = false }

// A pattern as it's written down.
pub data Draft { start: Start, lines: List<Line> }

// Steps that are drawn one by one would seldom open or finish a line as real patterns do.
pub type Opening = bare | turning_chain(Few) | standing_chain | slips(Few, Spot, Landing)
pub type Landing = anywhere | standing_chain | turning_chain | same | same_twice
pub data Plan { opening: Opening, steps: Steps, goes_to_end: Bool, is_closed: Bool }
pub type Plans = List<Plan> where 1 <= it.size <= 4
pub type Shape = blanket(Length) | tube(Length) | square(Length) | hat
pub data Sample { shape: Shape, plans: Plans }

fn Shape.start(self) -> Start {
  match self {
    :blanket(length) => :chain(length)
    :tube(length) | :square(length) => :joined_chain(length)
    :hat => :magic_ring
  }
}

pub fn Sample.draft(self) -> Draft {
  var lines = @plans.map(plan => plan.line())
  if @shape is :square(_) | :hat { lines[0].steps = lines[0].steps.map(put_in_ring) }
  Draft { start: @shape.start(), lines }
}

fn Plan.line(self) -> Line {
  in_same = Step.fan(1, :single, :same)
  var steps: List<Step> = match @opening {
    :bare => []
    :turning_chain(count) => [:chains(count)]
    :standing_chain => [:standing_chain(2)]
    :slips(count, spot, landing) => {
      slips = Step.repeat([:fan(1, :slip, spot)], :times(count))
      match landing {
        :anywhere => [slips]
        :standing_chain => [slips, :standing_chain(2)]
        :turning_chain => [slips, :chains(1), in_same]
        :same => [slips, in_same]
        :same_twice => [slips, :chains(1), :repeat([in_same], :times(2))]
      }
    }
  }

  steps.extend(@steps)
  if @goes_to_end { steps.push(:repeat([:plain(1, :double)], :to_end)) }
  Line { steps, is_closed: @is_closed }
}

fn put_in_ring(step: Step) -> Step {
  match step {
    :fan(_, _, :same) | :standing_chain(_) | :chains(_) | :picot => step
    :plain(count, kind) | :fan(count, kind, _) => :fan(count, kind, :ring)
    :together(count) | :cluster(count, _) => :cluster(count, :ring)
    :corner(count, _) | :skip_spaces(count) => :corner(count, :ring)
    :gripped(stitches) => :gripped(Gripped { ..stitches, spot: :ring })
    :bobbles(count, bobble, _) => :bobbles(count, bobble, :ring)
    :group(members, _) => :group(members, :ring)
    :increase | :skip(_) | :skip_chains(_) => :fan(3, :double, :ring)
    :repeat(body, ending) =>
      :repeat(body.map(put_in_ring), if ending is :times(_) { ending } else { :times(3) })
  }
}

pub fn Draft.is_round(self) -> Bool { @start is not :chain(_) }

pub fn Draft.text(self) -> Text {
  var text = @start.text()
  for index, line in @lines {
    text.add("{@heading(index + 1)}: {line.text(@is_round())}\n")
  }

  text
}

fn Start.text(self) -> Text {
  match self {
    :chain(length) => "Start: ch {length}\n"
    :joined_chain(length) => "Start: ch {length}, join\n"
    :magic_ring => "Start: magic ring\n"
  }
}

fn Line.text(self, is_round: Bool) -> Text {
  closing = if not @is_closed { "" } else if is_round { ", join" } else { ", turn" }
  text = "{list_of(@steps)}{closing}"
  if @is_first_again { text.replace(" in ch", " in next").replace("1 ch", "1") } else { text }
}

pub fn Draft.heading(self, number: Int) -> Text {
  if @is_round() { "Round {number}" } else { "Row {number}" }
}

fn list_of(steps: [Step]) -> Text { steps.map(words).join(", ") }

pub fn words(step: Step) -> Text {
  match step {
    :plain(count, kind) => "{count} {kind.abbreviation}"
    :fan(count, kind, spot) => "{count} {kind.abbreviation} {spot.words}"
    :increase => "hdc inc"
    :together(count) => "dc{count + 1}tog"
    :cluster(count, spot) => "tr{count + 1}tog {spot.words}"
    :corner(count, spot) => "(2 dc, ch {count}, hdc2tog) {spot.words}"
    :gripped(Gripped { count, kind, legs, grip, spot }) =>
      at_spot("{count} {gripped_name(kind, legs, grip)}", spot)
    :bobbles(count, bobble, spot) => at_spot("{count} {bobble.name}", spot)
    :picot => "picot"
    :group(members, spot) => "({members.map(member_words).join(", ")}) {spot.words}"
    :standing_chain(count) => "ch {count + 1} as dc"
    :skip(count) => "skip {count}"
    :skip_chains(count) => "skip {count} ch"
    :skip_spaces(count) => "skip {count} sp"
    :chains(count) => "ch {count}"
    :repeat(body, ending) => {
      once = if needs_brackets(body) { "[{list_of(body)}]" } else { list_of(body) }
      match ending {
        :times(count) => "{once} x{count}"
        :to_end => "{once} to end"
        :to_last(count) => "{once} to last {count}"
      }
    }
  }
}

fn member_words(member: Member) -> Text {
  match member {
    :dc(grip) => gripped_name(:double, 1, grip)
    :slip => "sl st"
    :chain => "ch 1"
    :puff => "puff"
    :picot => "picot"
  }
}

fn at_spot(stitches: Str, spot: Spot?) -> Text {
  if spot is some(given) { "{stitches} {given.words}" } else { stitches }
}

pub fn gripped_name(kind: Kind, legs: Int, grip: Grip) -> Text {
  name = if legs > 1 { "{kind.abbreviation}{legs}tog" } else { "{kind.abbreviation}" }
  match grip {
    :plain => name
    :front_post => "fp{name}"
    :back_post => "bp{name}"
    :front_loop => "{name} flo"
    :back_loop => "{name} blo"
  }
}

pub fn one_dc(grip: Grip, spot: Spot?) -> Step {
  :gripped(Gripped { count: 1, kind: :double, legs: 1, grip, spot })
}

pub fn needs_brackets(body: [Step]) -> Bool { body.size > 1 or body[0] is :repeat(_, _) }

// Row or round 1 has three loops of four chains, each after a stitch.
pub fn above_loops(steps: List<Step>) -> Draft {
  loops: List<Step> = [:repeat([:plain(1, :single), :chains(3), :chains(1), :skip(2)], :times(3))]
  Draft {
    start: each(Start.chain(9), :joined_chain(9)),
    lines: [Line { steps: loops, is_closed: true }, Line { steps, is_closed: true }],
  }
}

// The opening slip stitches end at a loop's first chain, inside it, at its last chain or past it.
pub fn every_start_in_loop() -> List<Step> {
  slip = Step.fan(1, :slip, :chain)
  each(
    List<Step>(),
    [slip],
    [slip, slip],
    [slip, slip, slip, slip],
    [slip, :fan(1, :slip, :space)],
    [slip, :plain(1, :slip)],
  )
}

pub fn every_move_in_loop() -> Step {
  each(
    Step.fan(1, :single, each(Spot.next, :space, :chain, :gap, :same)),
    :fan(1, :slip, :chain),
    :skip_chains(2),
    :skip_spaces(1),
  )
}

// Rows that go far from their count and come back to it. They fit one more than a multiple of 12.
pub type Swell =
  | plain
  | fans(Factor, chains_between: Few?, plain_between: Bool)
  | gathers(Factor, plain_between: Bool)
  | mesh
  | equal_steps

pub type Factor = Int where 2 <= it <= 4
pub type Swells = List<Swell> where 1 <= it.size <= 2

pub fn Swell.lines(self) -> List<Text> {
  motifs: List<Text> = match self {
    :plain => ["sc"]
    :fans(size, chains, has_plain) => {
      space = if chains is some(count) { "ch {count}, " } else { "" }
      with_plain(has_plain, "{size} dc in next", "{space}dc{size}tog")
    }
    :gathers(size, has_plain) => with_plain(has_plain, "sc{size}tog", "{size} hdc in next")
    :mesh => ["ch 3, skip 2, sc", "sc in sp, sc", "dc inc, dc"]
    :equal_steps => ["inc", "sc, inc", "2 sc, inc", "dc4tog"]
  }

  motifs.map(motif => "ch 1, sc, [{motif}] to end")
}

fn with_plain(is_wanted: Bool, first: Text, last: Text) -> List<Text> {
  if is_wanted { [first, "sc", last] } else { [first, last] }
}

// A pattern whose lines can be for several rows, and can repeat earlier ones.
pub data Shorthand { start: Start, entries: List<Entry> }
pub data Entry { first: Int, last: Int, says: Says }
pub type Says = steps(Line) | repeat(from: Int, to: Int)

pub fn Shorthand.text(self) -> Text {
  var text = @start.text()
  for entry in @entries {
    says = match entry.says {
      :steps(line) => line.text(@start is not :chain(_))
      :repeat(from, to) => "repeat {@heading(from, to)}"
    }

    text.add("{@heading(entry.first, entry.last)}: {says}\n")
  }

  text
}

pub fn Shorthand.heading(self, first: Int, last: Int) -> Text {
  noun = if @start is :chain(_) { "Row" } else { "Round" }
  if first == last { "{noun} {first}" } else { "{noun}s {first}-{last}" }
}

// Rows that go on fitting when they're repeated, unless they narrow, and don't grow fast.
pub type RowStyle =
  | plain
  | standing
  | slipped
  | ribbed
  | growing
  | narrowing
  | tapering
  | short
  | in_chains

fn RowStyle.line(self) -> Line {
  rest = Step.repeat([:plain(1, :single)], :to_end)
  steps: List<Step> = match self {
    :plain => [:chains(1), rest]
    :standing => [:standing_chain(2), rest, :chains(2)]
    :slipped => [:plain(1, :slip), :standing_chain(1), rest]
    :ribbed => [:chains(2), :repeat([one_dc(:back_loop, none), :picot], :to_end)]
    :growing => [:increase, rest]
    :narrowing => [:together(2), rest]
    :tapering => [:together(1), :repeat([:plain(1, :double)], :to_last(2)), :together(1)]
    :short => [:repeat([:plain(1, :treble)], :to_last(1))]
    :in_chains => [
      :plain(1, :single),
      :chains(2),
      :skip_chains(1),
      :repeat([:fan(1, :single, :chain)], :to_end),
    ]
  }

  Line { steps, is_closed: self is not (:plain | :growing) }
}

// A repeat names up to `size` rows, of which the last is up to `back` rows before the line.
pub type Span = Int where 1 <= it <= 7
pub type Passage = rows(RowStyle, Few) | repeat(back: Few, size: Few, rows: Span)
pub type Passages = List<Passage> where 1 <= it.size <= 6
pub data Outline { shape: Shape, opening: RowStyle, passages: Passages }

pub fn Outline.shorthand(self) -> Shorthand {
  in_ring = Line { steps: [:repeat([:fan(3, :double, :ring)], :times(3))], is_closed: true }
  opening = if @shape is :square(_) | :hat { in_ring } else { @opening.line() }
  var entries: List<Entry> = [Entry { first: 1, last: 1, says: :steps(opening) }]
  for passage in @passages {
    first = entries[entries.size - 1].last + 1
    entries.push(match passage {
      :rows(style, rows) => Entry { first, last: first + rows - 1, says: :steps(style.line()) }
      :repeat(back, size, rows) => {
        to = max(first - back, 1)
        Entry { first, last: first + rows - 1, says: :repeat(max(to + 1 - size, 1), to) }
      }
    })
  }

  Shorthand { start: @shape.start(), entries }
}
