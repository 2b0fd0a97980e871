// Small generated patterns, for the tests of other modules.
import ./stitches { Kind }

pub type Few = Int where 1 <= it <= 3

pub table Spot | words: Str {
  next         | "in next"
  space        | "in sp"
  chain        | "in ch"
  gap          | "in gap"
  same         | "in same"
}

pub type Ending = times(Few) | to_end | to_last(Few)

pub type Step =
  | plain(Few, Kind)
  | fan(Few, Kind, Spot)
  | increase
  | together(Few)
  | cluster(Few, Spot)
  | corner(Few, Spot)
  | standing_chain(Few)
  | skip(Few)
  | skip_chains(Few)
  | skip_spaces(Few)
  | chains(Few)
  | repeat(Steps, Ending)

pub type Steps = List<Step> where 1 <= it.size <= 4
pub data Line { steps: List<Step> }
pub type Lines = List<Steps> where 1 <= it.size <= 4
pub data Sample { is_round: Bool, lines: Lines }

// A pattern as it's written down.
pub data Draft { is_round: Bool, lines: List<Line> }

pub const starting_chains = 24

// Each line opens with one sc, so no turning chain or traveling slip stitch comes first.
pub fn Sample.draft(self) -> Draft {
  sc = Step.plain(1, :single)
  Draft { is_round: @is_round, lines: @lines.map(steps => Line { steps: [sc] + steps }) }
}

pub fn Draft.text(self) -> Text {
  var text = "Start: ch {starting_chains}{if @is_round { ", join" } else { "" }}\n"
  for index, line in @lines { text.add("{@heading(index + 1)}: {list_of(line.steps)}\n") }
  text
}

pub fn Draft.heading(self, number: Int) -> Text {
  if @is_round { "Round {number}" } else { "Row {number}" }
}

fn list_of(steps: [Step]) -> Text { steps.map(words).join(", ") }

pub fn words(step: Step) -> Text {
  match step {
    :plain(count, kind) => "{count} {kind.abbreviation}"
    :fan(count, kind, spot) => "{count} {kind.abbreviation} {spot.words}"
    :increase => "hdc inc"
    :together(count) => "dc{count + 1}tog"
    :cluster(count, spot) => "tr{count + 1}tog {spot.words}"
    :corner(count, spot) => "(2 dc, ch {count}, hdc2tog) {spot.words}"
    :standing_chain(count) => "ch {count + 1} as dc"
    :skip(count) => "skip {count}"
    :skip_chains(count) => "skip {count} ch"
    :skip_spaces(count) => "skip {count} sp"
    :chains(count) => "ch {count}"
    :repeat(body, ending) => {
      once = if needs_brackets(body) { "[{list_of(body)}]" } else { list_of(body) }
      match ending {
        :times(count) => "{once} x{count}"
        :to_end => "{once} to end"
        :to_last(count) => "{once} to last {count}"
      }
    }
  }
}

pub fn needs_brackets(body: [Step]) -> Bool { body.size > 1 or body[0] is :repeat(_, _) }
