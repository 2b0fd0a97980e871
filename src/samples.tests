// Small generated patterns, for the tests of other modules.

pub type Few = Int where 1 <= it <= 3

pub type Step =
  | plain(Few)
  | fan(Few)
  | together(Few)
  | skip(Few)
  | chains(Few)
  | in_space(Few)
  | in_chain(Few)
  | skip_chains(Few)
  | slip

pub type Steps = List<Step> where 1 <= it.size <= 4
pub data Line { steps: Steps, times: Few }
pub type Lines = List<Line> where 1 <= it.size <= 4
pub data Sample { is_round: Bool, lines: Lines }

pub const starting_chains = 24

// Each line opens with one sc, so it has no turning chain and no traveling slip stitches.
pub fn Sample.text(self) -> Text {
  var text = if @is_round {
    "Start: ch {starting_chains}, join\n"
  } else {
    "Start: ch {starting_chains}\n"
  }

  for index, line in @lines {
    heading = if @is_round { "Round" } else { "Row" }
    text.add("{heading} {index + 1}: sc, [{line.steps.map(words).join(", ")}] x{line.times}\n")
  }

  text
}

pub fn words(step: Step) -> Text {
  match step {
    :plain(count) => "{count} hdc"
    :fan(count) => "{count + 1} dc in next"
    :together(count) => "dc{count + 1}tog"
    :skip(count) => "skip {count}"
    :chains(count) => "ch {count}"
    :in_space(count) => "{count} tr in sp"
    :in_chain(count) => "{count} dc in ch"
    :skip_chains(count) => "skip {count} ch"
    :slip => "sl st"
  }
}
