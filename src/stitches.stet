// The kinds of stitch, by their US names.

// A height is measured in stitch widths. Slashes are the yarn overs drawn across a post.
pub table Kind  | abbreviation: Str | title: Str              | height: F64 | slashes: Int {
  slip          | "sl st"           | "slip stitch"           | 0.55        | 0
  single        | "sc"              | "single crochet"        | 1.15        | 0
  half_double   | "hdc"             | "half double crochet"   | 1.6         | 0
  double        | "dc"              | "double crochet"        | 2.2         | 1
  treble        | "tr"              | "treble crochet"        | 3.0         | 2
  double_treble | "dtr"             | "double treble crochet" | 3.8         | 3
}

// What a stitch's legs take hold of, in the place that they go into. Its name in a pattern has the
// prefix and the suffix, and in a key it begins with the title.
pub table Grip | prefix: Str | suffix: Str | title: Str {
  plain        | ""          | ""          | ""
  front_post   | "fp"        | ""          | "front post "
  back_post    | "bp"        | ""          | "back post "
  front_loop   | ""          | " flo"      | "front loop "
  back_loop    | ""          | " blo"      | "back loop "
}

pub fn Grip.is_on_post(self) -> Bool { self is :front_post | :back_post }

pub fn Grip.is_in_loop(self) -> Bool { self is :front_loop | :back_loop }

pub fn Grip.name_of(self, plain: Str) -> Text { "{@prefix}{plain}{@suffix}" }

// A number in a pattern. The upper end is far beyond what a chart may hold, and keeps the
// product of two numbers inside an Int.
pub type Count = Int where 1 <= it <= 1_000_000_000

pub type Symbol =
  | foundation  // a chain of the starting chain, which is worked into like a stitch
  | chain
  | post(Kind)
  | chain_post(Count, Kind)  // chains that stand in for a stitch, as in "ch 3 as dc"
  | puff
  | popcorn

// What a symbol is to the round above it. Only a `stitch` is part of a round's count.
pub type Role = stitch | chain | slip

pub fn Symbol.role(self) -> Role {
  match self {
    :chain => :chain
    :post(:slip) => :slip
    :foundation | :post(_) | :chain_post(_, _) | :puff | :popcorn => :stitch
  }
}

pub const picot_size = 4

// What a symbol with this many legs counts toward a chart's size. A chain has none.
pub fn Symbol.size(self, legs: Size) -> Size {
  match self {
    :foundation | :chain | :post(_) => max(legs, 1)
    :chain_post(chains, _) => chains
    :puff => 3
    :popcorn => 5
  }
}

test "chains and slip stitches aren't counted, unless a chain stands in for a stitch" {
  expect Symbol.chain.role() == :chain
  expect Symbol.post(:slip).role() == :slip
  expect Symbol.post(:double).role() == :stitch
  expect Symbol.chain_post(3, :double).role() == :stitch
  expect Symbol.foundation.role() == :stitch
}
