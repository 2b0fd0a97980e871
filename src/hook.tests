import scan

// "T" is a stitch, "o" is a chain and "." is a slip stitch.
fn hook_over(picture: Str, is_round: Bool = false) -> Hook {
  below = picture.bytes.map(letter => match letter {
    'T' => Symbol.post(:double)
    'o' => Symbol.chain
    else => Symbol.post(:slip)
  })

  Hook(below, is_round, room: 100)
}

fn Hook.follow(edit self, text: Str) {
  var input = scan.new("[{text}]")
  bracketed = notation.Reader {}.read_instruction(edit input) catch e { panic("{e}") }
  :repeat(body, _) = bracketed.action else panic("brackets make a repeat")
  @work_all(body)
}

// Shows each stitch as the positions of its feet, and each chain as "o".
fn Hook.picture(self) -> Text {
  @made
    .map(stitch => {
      feet = stitch.feet.map(foot => {
        if foot.first == foot.last { "{foot.first}" } else { "{foot.first}:{foot.last}" }
      })

      if feet.is_empty() { "o" } else { feet.join("+") }
    })
    .join(" ")
}

fn worked(below: Str, text: Str) -> Text {
  var hook = hook_over(below)
  _ = hook.finish_travel(stays: false)
  hook.follow(text) catch Snag(snag) { return "{hook.picture()} ! {snag.obstacle}" }
  hook.picture()
}

test worked {
  "TTT", "3 dc"                                   => "0 1 2"
  "TTTT", "inc, dec, sc"                          => "0 0 1+2 3"
  "TTTTTT", "2 dc3tog"                            => "0+1+2 3+4+5"
  "TTTTT", "sc, skip 1, 3 dc in next, skip 1, sc" => "0 2 2 2 4"
  "TT", "dc3tog in next, dc in same"              => "0+0+0 0"
  "ToT.T", "3 dc"                                 => "0 2 4"
  "TTooToT", "(dc, ch 2, dc) in sp, sc in sp"     => "2:3 o o 2:3 5"
  "ToTooT", "skip sp, dc in ch, dc in ch"         => "3 4"
  "TTTT", "skip 2, 2 dc in gap, dc"               => "1:2 1:2 2"
  "TTTTTT", "[[sc] x2, inc] x2"                   => "0 1 2 2 3 4 5 5"
  "TTTTT", "sc to last 2, dec"                    => "0 1 2 3+4"
  "ToToT", "[ch, sc in sp] to end, dc"            => "o 1 o 3 4"
  "oooToo", "sc in ch, sc in sp to end"           => "0 4:5"
  "oooToo", "skip 1 ch, sc in sp to end"          => "1:2 4:5"
  "oooToo", "skip 1 ch, sc in gap, sc in sp"      => "0:1 1:2"
  "oooToo", "sc in ch, skip 1 ch, sc in ch"       => "0 2"
}

test "an instruction that doesn't fit makes nothing, and what came before it is kept" {
  expect worked("TTT", "sc, 3 dc, ch 5") == "0 ! too_few(stitch, 3, 2)"
  expect worked("TTT", "dec to end") == "0+1 ! too_few(stitch, 2, 1)"
  expect worked("TTT", "sc, skip 3") == "0 ! too_few(stitch, 3, 2)"
  expect worked("TTT", "[dc in sp] to end") == " ! too_few(space, 1, 0)"
  expect worked("TTTT", "[3 sc] to last 2") == "0 1 2 ! overshoots(2, 1)"
  expect worked("TT", "dc in same") == " ! nothing_worked_yet"
  expect worked("TT", "2 sc, dc in gap") == "0 1 ! no_gap"
  expect worked("TT", "sc, dc in ring") == "0 ! no_ring"
}

test "a refused instruction leaves the hook just as it was" {
  var hook = Hook(List.filled(4, Symbol.foundation), is_round: false, room: 100)
  _ = hook.finish_travel(stays: false)
  hook.follow("sc")
  before = copy hook
  refused = each("4 sc", "2 fpdc", "bpdc2tog", "2 fpdc in next", "(sc, picot, picot) in next")
  expect hook.follow(refused) fails Snag { .. }
  expect hook == before
}

test "a snag says which time through each repeat it was" {
  var hook = hook_over("TTTTT")
  hook.follow("[sc x3] to end") catch Snag(snag) {
    expect snag.passes == [Pass { number: 2, of: none }, Pass { number: 3, of: 3 }]
    return
  }

  panic("five stitches don't make two repeats of three")
}

test "a round that starts with slip stitches comes back to the stitches that they passed" {
  var hook = hook_over("TToT", is_round: true)
  hook.follow("sl st, sl st in sp")
  expect hook.finish_travel(stays: true).map(place => place.first) == [0, 2]
  hook.follow("dc in same, dc to end")
  expect hook.picture() == "2 3 4 5"
}
