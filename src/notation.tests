fn action_of(text: Str) -> Action {
  var input = scan.new(text)
  list = Reader {}.read_list(edit input)
  input.expect_end()
  list[0].action
}

fn mistake_in(text: Str) -> Text {
  _ = action_of(text) catch e { return "{e.column}: {e.message}" }
  "none"
}

const sc = Symbol.post(:single)
const dc = Symbol.post(:double)

test "each kind of instruction" {
  expect action_of("dc") == :along(Piece { symbol: dc })
  expect action_of("5 dc") == :along(Piece { symbol: dc, count: 5 })
  expect action_of("dc 5") == :along(Piece { symbol: dc, count: 5 })
  expect action_of("2 sl st") == :along(Piece { symbol: :post(:slip), count: 2 })
  expect action_of("ch 3") == :chain(3)
  expect action_of("ch 3 as dc") == :along(Piece { symbol: :chain_post(3, :double) })
  expect action_of("skip 2") == :skip(2, :stitch)
  expect action_of("sk sp") == :skip(1, :space)
  expect action_of("inc") == :into(:next(:stitch), [:piece(Piece { symbol: sc, count: 2 })])
  expect action_of("dc inc") == :into(:next(:stitch), [:piece(Piece { symbol: dc, count: 2 })])
  expect action_of("dec") == :along(Piece { symbol: sc, legs: 2 })
  expect action_of("2 dc3tog") == :along(Piece { symbol: dc, count: 2, legs: 3 })
  expect action_of("dc3tog in sp") == :into(:next(:space), [:piece(Piece { symbol: dc, legs: 3 })])
  expect action_of("5 dc in next")
    == :into(:next(:stitch), [:piece(Piece { symbol: dc, count: 5 })])
  expect action_of("dc in next ch") == :into(:next(:chain), [:piece(Piece { symbol: dc })])
  expect action_of("dc in same sp") == :into(:same, [:piece(Piece { symbol: dc })])
  expect action_of("6 sc in ring") == :into(:ring, [:piece(Piece { symbol: sc, count: 6 })])
  expect action_of("(dc, ch) in gap")
    == :into(:gap, [:piece(Piece { symbol: dc }), :piece(Piece { symbol: :chain })])
}

test "post stitches and single loops" {
  expect action_of(each("3 fpdc", "fpdc 3", "3 fp dc"))
    == :along(Piece { symbol: dc, count: 3, grip: :front_post })
  expect action_of(each("bpsc2tog", "bpsc dec"))
    == :along(Piece { symbol: sc, legs: 2, grip: :back_post })
  expect action_of(each("dec blo", "sc dec blo", "sc2tog blo"))
    == :along(Piece { symbol: sc, legs: 2, grip: :back_loop })
  expect action_of(each("inc flo", "sc inc flo", "2 sc flo in next", "(sc 2 flo) in next"))
    == :into(:next(:stitch), [:piece(Piece { symbol: sc, count: 2, grip: :front_loop })])
  expect action_of("dc3tog blo in ch")
    == :into(:next(:chain), [:piece(Piece { symbol: dc, legs: 3, grip: :back_loop })])
}

test "a puff or a popcorn goes wherever a dc could" {
  (name, symbol) = each(("puff", Symbol.puff), ("popcorn", Symbol.popcorn))
  expect action_of("2 {name}") == :along(Piece { symbol, count: 2 })
  expect action_of("{name} in sp") == :into(:next(:space), [:piece(Piece { symbol })])
  expect action_of("{name} inc") == :into(:next(:stitch), [:piece(Piece { symbol, count: 2 })])
}

test "other mixtures can't be read" {
  mixture = each(
    "puff blo",
    "popcorn inc flo",
    "fppuff",
    "puff1tog",
    "popcorn dec",
    "ch 3 as puff",
    "2 picot",
    "picot in next",
    "picot blo",
    "fpinc",
    "fp dec",
    "fpch 2",
    "fpbpdc",
    "bpdc inc flo",
    "fpdc2tog blo",
    "blo sc",
    "sc blo flo",
    "sc blo inc",
    "sc in next blo",
    "(sc, dc) blo in next",
    "sl st inc blo",
    "ch 2 blo",
    "ch 3 as dc blo",
    "ch 3 as fpdc",
  )
  expect mistake_in(mixture) != "none"
}

test "repeats nest, and each instruction knows where it's written" {
  :repeat([first, second], :exactly(6)) =
    action_of("[ sc , [dc] to last 2 ] x6") else panic("shape")
  expect first == Instruction { action: :along(Piece { symbol: sc }), start: 2, end: 4 }
  expect second.action is :repeat([_], :until_left(2))
  expect action_of("dc to end") is :repeat([_], :until_left(0))
  expect action_of("(sc, inc) × 6") is :repeat([_, _], :exactly(6))
  expect action_of("3 inc") is :repeat([_], :exactly(3))
}

test mistake_in {
  "sc, bobble"              => "5: expected a stitch, such as ch, sc, hdc, dc or tr"
  "2 fpsl st"               => "3: \"fp\" only goes before sc, hdc, dc, tr or dtr"
  "fpdc blo"                => "6: only a plain sc, hdc, dc, tr or dtr can go in a single loop"
  "sl st blo"               => "7: only a plain sc, hdc, dc, tr or dtr can go in a single loop"
  "puff2tog"                => "1: puffs and popcorns can't be worked together"
  "(picot, ch) in sp"       => "2: a picot isn't worked into anything"
  "picot around"            => "1: this repeat never moves along, so it would never reach the end"
  "0 sc"                    => "1: a number has to be from 1 to 1,000,000,000"
  "ch 99999999999999999999" => "4: a number has to be from 1 to 1,000,000,000"
  "2 sc 3"                  => "1: this stitch has two counts"
  "[sc, dc x3"              => "11: expected a comma or \"]\""
  "[sc] x"                  => "7: expected a number"
  "sc to here"              => "7: expected \"end\" or \"last\""
  "sc in hat"               => "7: expected next, same, sp, ch, gap or ring"
  "ch 3 as ch"              => "9: expected the stitch that this chain counts as, such as dc"
  "(dc, skip 1) in sp"      => "6: only stitches and chains can share a place"
  "(ch 2) in sp"            => "2: a chain isn't worked into anything"
  "[ch, sc in same] to end" => "1: this repeat never moves along, so it would never reach the end"
}
