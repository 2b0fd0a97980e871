import ./fabric { Fabric }
import ./helpers { fabric_of }
import ./listing
import ./pattern
import ./svg

type Move = slip | fan | cluster | vee | standing_chain | skip | plain | chains | same | gap | space
type Repeat = once | twice | to_end | to_last(Wording) | to_last_two(Wording)
type Moves = List<(Move, Wording)> where 1 <= it.size <= 3
type Parts = List<(Moves, Repeat)> where 1 <= it.size <= 3
type Length = Int where 3 <= it <= 20
type Rows = Int where 1 <= it <= 2
type LaterRows = Int where 0 <= it <= 2

// A first line in which each instruction may call the starting chains by either name. It may be for
// a range, and be repeated, and have that repeat repeated.
data FirstLine { is_round: Bool, length: Length, parts: Parts, rows: Rows, later_rows: LaterRows }

// Every spelling of "stitch" and "chain" that the notation has.
table Wording | place: Str       | unit: Str {
  stitches    | "in next"        | "stitches"
  stitch      | "in next stitch" | "stitch"
  sts         | "in next st"     | "sts"
  st          | "in st"          | "st"
  chains      | "in next chain"  | "chains"
  chain       | "in chain"       | "chain"
  chs         | "in next ch"     | "chs"
  ch          | "in ch"          | "ch"
}

fn words_for(move: Move, wording: Wording) -> Text {
  match move {
    :slip => "sl st {wording.place}"
    :fan => "3 dc {wording.place}"
    :cluster => "dc2tog {wording.place}"
    :vee => "(dc, ch 1, dc) {wording.place}"
    :standing_chain => "ch 3 as dc {wording.place}"
    :skip => "skip 2 {wording.unit}"
    :plain => "sc"
    :chains => "ch 2"
    :same => "hdc in same {wording.unit}"
    :gap => "hdc in gap"
    :space => "hdc in sp"
  }
}

// If `only` is given, it replaces each instruction's own wording.
fn FirstLine.text(self, only: Wording? = none) -> Text {
  parts = @parts.map(((moves, repeat)) => {
    body = moves.map(((move, wording)) => words_for(move, only else wording)).join(", ")
    match repeat {
      :once => body
      :twice => "[{body}] x2"
      :to_end => "[{body}] to end"
      :to_last(wording) => "[{body}] to last {(only else wording).unit}"
      :to_last_two(wording) => "[{body}] to last 2 {(only else wording).unit}"
    }
  })

  (join, row) = if @is_round { (", join", "Round") } else { ("", "Row") }
  var text = "Start: ch {@length}{join}\n{row} 1-{@rows}: {parts.join(", ")}\n"
  for number in @rows..@rows + @later_rows {
    text.add("{row} {number + 1}: repeat {row} {number}\n")
  }

  text
}

// Returns none if the pattern can't be read. A stop quotes the pattern, so that's left out of it,
// along with the name of what ran out of the starting chain.
fn worked_without_quote(text: Str) -> Fabric? {
  var work = fabric_of(text) catch pattern.Mistake(_) { return none }
  if edit work.stop is some(stop) {
    stop.column = 1
    stop.instruction = ""
    if work.courses.size == 2 {
      stop.reason = stop.reason.replace("stitches", "chains").replace("stitch", "chain")
    }
  }

  work
}

test "the starting chains give the same list and chart by either name" (line: FirstLine) {
  mixed = worked_without_quote(line.text())
  plain = worked_without_quote(line.text(only: :sts))
  expect mixed == plain
  (some(one), some(other)) = (mixed, plain) else return
  expect listing.list_stitches(one) == listing.list_stitches(other)
  for is_left_handed in [false, true] {
    expect svg.picture_of(one, is_left_handed) == svg.picture_of(other, is_left_handed)
  }
}
