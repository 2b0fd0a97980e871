fn mistake_in(text: Str) -> Text {
  _ = parse(text) catch e { return "{e.line}:{e.column}: {e.message}" }
  "none"
}

fn first_round(instructions: Str) -> Recipe {
  recipe_of(parse("Start: ch 6, join\nRound 1: {instructions}").sections[0])
}

fn recipe_of(section: Section) -> Recipe {
  :own(recipe) = section.directions else panic("it has instructions")
  recipe
}

test "a pattern has a title, a start, comments and numbered lines" {
  pattern = parse("""
    Title: Blanket #2
    # Use soft yarn.
    Start: ch 10

    ROW 1: ch 1, 10 SC, ch 2, turn. (10 sts)  # easy
    Rows 2-5: dc to end
    """)
  expect pattern.title == "Blanket #2"
  expect pattern.start == :chain(10)
  [first, second] = pattern.sections else panic("two lines were written")
  recipe = recipe_of(first)
  expect (first.line, recipe.chains_before, recipe.body.size, recipe.chains_after) == (5, 1, 1, 2)
  expect first.stated?.count == 10
  expect (second.first, second.last) == (2, 5)
}

test "opening slip stitches travel only if they lead to a stitch" {
  expect first_round("2 sl st, sl st, ch 1, sc in same").travel.size == 2
  expect first_round("sl st, ch 1, sc in same").chains_before == 1
  expect first_round("sl st, ch 5, sc").body.size == 3
  expect first_round("sl st x2, [sc, inc] x2").travel.size == 1
  expect first_round("sl st, [ch 3, sl st] around").travel.is_empty()
  expect first_round("sl st, [skip 1, 5 dc in next, sl st] around").travel.is_empty()
  expect first_round("6 sl st").travel.is_empty()
}

test "a chain inside a repeat, or at the end of a round, isn't a turning chain" {
  expect first_round("[ch 2, sc] x6").chains_before == 0
  expect first_round("sc, ch 2, join").chains_after == 0
}

test "an opening chain stands where the hook is" {
  expect first_round("ch 3 as dc, 11 dc in ring").body[0].action is :into(:ring, _)
  expect first_round("sl st, ch 3 as dc, dc").body[0].action is :into(:same, _)
  expect first_round("ch 3 as dc, dc").body[0].action is :along(_)
}

test "a pattern has to begin with its start" {
  expect mistake_in(each("", "Row 1: sc")) == "1:1: {how_to_start}"
}

test "only the line for the starting chain can leave the last chains of a repeat" {
  lines = each(
    "Start: ch 5\nRow 1: 5 sc\nRow 2",
    "Start: ch 5\nRow 1: 5 sc\nRows 2-3",
    "Start: ring\nRound 1",
  )
  expect mistake_in("{lines}: sc to last 2 ch").ends_with("expected a comma or the end of the line")
  expect mistake_in("Start: ch 5\nRows 1-2: sc to last 2 ch") == "none"
}

test "opening slip stitches keep the ring's rules too" {
  lines = each("Start: ch 5\nRow 1", "Start: ring\nRound 1: 6 sc in ring\nRound 2")
  expect mistake_in("{lines}: sl st in ring, dc in same")
    .ends_with("only round 1 can be worked in the ring")
  expect mistake_in("Start: ch 4, join\nRound 1: {each("sl st in ring, dc", "sl st, dc in ring")}")
    == "2:10: a round in the ring needs \"in ring\" on every stitch"
}

const three_rows = "Start: ch 5\nRows 1-3: sc to end\nRows 4-9:"
const three_rounds = "Start: ring\nRound 1: 6 sc in ring\nRounds 2-3: sc around\nRounds 4-9:"

test "the rows to repeat are spelled in any way that can begin a line" {
  (opening, noun) =
    each((three_rows, each("row", "Rows")), (three_rounds, each("Round", "rounds", "rnd", "RNDS")))
  (numbers, to) = each((" 2", 2), (" 2-2", 2), (" 2-3", 3), ("2 – 3", 3))
  (ending, count) = each(("", 0), (".  # again", 0), (" (6)", 6), (". (6 sts).", 6))
  sections = parse("{opening} {each("repeat", "Rep")} {noun}{numbers}{ending}").sections
  section = sections[sections.size - 1]
  expect (section.first, section.last, section.directions) == (4, 9, :again(2, to))
  expect (section.stated?.count else 0) == count
}

test "only earlier rows of the same form can be repeated" {
  expect mistake_in("Start: ch 5\nRow 1: rep row 1") == "2:12: row 1 doesn't come before this line"
  expect mistake_in("{three_rows} rep {each("row 4", "rows 3-4")}")
    == "3:15: row 4 doesn't come before this line"
  expect mistake_in("{three_rows} rep rows 1-50") == "3:15: row 50 doesn't come before this line"
  expect mistake_in("{three_rows} rep row 0") == "3:19: a number has to be from 1 to 1,000,000,000"
  expect mistake_in("{three_rows} rep rows 3-2") == "3:15: these numbers run backward"
  expect mistake_in("{three_rows} rep {each("round 2", "rnds 2-3", "2-3")}")
    == "3:15: expected the rows to repeat, since this pattern starts in rows"
  expect mistake_in("{three_rounds} rep row 2")
    == "4:17: expected the rounds to repeat, since this pattern starts in rounds"
}

test "round 1 can be repeated unless it's in the ring" {
  start = "Start: {each("ring", "ch 4, join")}\nRound 1:"
  rest = "\nRound 2: sc\nRound 3: rep {each("round 1", "rounds 1-2")}"
  expect mistake_in("{start} {each("[sc in ring] x6", "sl st in ring, dc in same")}{rest}")
    == "4:14: round 1 is worked in the ring, so it can't be repeated"
  expect mistake_in("{start} sc around{rest}") == "none"
}

test "a line that repeats rows has no other instruction" {
  alone = "can't have any other instruction"
  expect mistake_in("{three_rows} rep row 2, {each("sc", "turn", "rep row 3")}")
    == "3:22: a line that repeats rows {alone}"
  expect mistake_in("{three_rows} ch 1, rep row 2") == "3:17: a line that repeats rows {alone}"
  expect mistake_in("{three_rounds} rep rnd 2, join") == "4:24: a line that repeats rounds {alone}"
  expect mistake_in("{three_rows} {each("rep row 2 x3", "[rep row 2] x3")}").starts_with("3:")
}

test mistake_in {
  "Start: ch 2, join"                      => "1:1: a ring needs at least 3 chains"
  "Start: ch 5\nRow 2: sc"                 => "2:1: expected \"Row 1:\""
  "Start: ch 5\nRound 1: sc"               => "2:1: expected \"Row 1:\", since this pattern starts in rows"
  "Start: ch 5\nRow 1: sc\nRows 2-1: sc"   => "3:1: these numbers run backward"
  "Start: ch 5\nRow 1: sc dc"              => "2:11: expected a comma or the end of the line"
  "Start: ch 5\nRow 1: ch 1, skip 2"       => "2:8: this row has no stitches"
  "Start: ch 5\nRow 1: sc, join"           => "2:12: a row can't be joined"
  "Start: ch 5\nRow 1: sc in ring"         => "2:8: only round 1 can be worked in the ring"
  "Start: ring\nRound 1: sc in ring, turn" => "2:22: a round can't be turned"
  "Start: ring\nRounds 1-2: sc in ring"    => "2:13: only round 1 can be worked in the ring"
  "Start: ring\nRound 1: sc in ring, sc"   => "2:10: a round in the ring needs \"in ring\" on every stitch"
}
