fn mistake_in(text: Str) -> Text {
  _ = parse(text) catch e { return "{e.line}:{e.column}: {e.message}" }
  "none"
}

fn first_round(instructions: Str) -> Recipe {
  parse("Start: ch 6, join\nRound 1: {instructions}").sections[0].recipe
}

test "a pattern has a title, a start, comments and numbered lines" {
  pattern = parse("""
    Title: Blanket #2
    # Use soft yarn.
    Start: ch 10

    ROW 1: ch 1, 10 SC, ch 2, turn. (10 sts)  # easy
    Rows 2-5: dc to end
    """)
  expect pattern.title == "Blanket #2"
  expect pattern.start == :chain(10)
  [first, second] = pattern.sections else panic("two lines were written")
  recipe = first.recipe
  expect (first.line, recipe.chains_before, recipe.body.size, recipe.chains_after) == (5, 1, 1, 2)
  expect first.stated?.count == 10
  expect (second.first, second.last) == (2, 5)
}

test "opening slip stitches travel only if they lead to a stitch" {
  expect first_round("2 sl st, sl st, ch 1, sc in same").travel.size == 2
  expect first_round("sl st, ch 1, sc in same").chains_before == 1
  expect first_round("sl st, ch 5, sc").body.size == 3
  expect first_round("sl st x2, [sc, inc] x2").travel.size == 1
  expect first_round("sl st, [ch 3, sl st] around").travel.is_empty()
  expect first_round("sl st, [skip 1, 5 dc in next, sl st] around").travel.is_empty()
  expect first_round("6 sl st").travel.is_empty()
}

test "a chain inside a repeat, or at the end of a round, isn't a turning chain" {
  expect first_round("[ch 2, sc] x6").chains_before == 0
  expect first_round("sc, ch 2, join").chains_after == 0
}

test "an opening chain stands where the hook is" {
  expect first_round("ch 3 as dc, 11 dc in ring").body[0].action is :into(:ring, _)
  expect first_round("sl st, ch 3 as dc, dc").body[0].action is :into(:same, _)
  expect first_round("ch 3 as dc, dc").body[0].action is :along(_)
}

test "a pattern has to begin with its start" {
  expect mistake_in(each("", "Row 1: sc")) == "1:1: {how_to_start}"
}

test "only the starting chains can be the last chains of a repeat" {
  lines = each("Start: ch 5\nRow 1: 5 sc\nRow 2", "Start: ch 5\nRows 1-2", "Start: ring\nRound 1")
  expect mistake_in("{lines}: sc to last 2 ch").ends_with("expected a comma or the end of the line")
}

test "opening slip stitches keep the ring's rules too" {
  lines = each("Start: ch 5\nRow 1", "Start: ring\nRound 1: 6 sc in ring\nRound 2")
  expect mistake_in("{lines}: sl st in ring, dc in same")
    .ends_with("only round 1 can be worked in the ring")
  expect mistake_in("Start: ch 4, join\nRound 1: {each("sl st in ring, dc", "sl st, dc in ring")}")
    == "2:10: a round in the ring needs \"in ring\" on every stitch"
}

test mistake_in {
  "Start: ch 2, join"                      => "1:1: a ring needs at least 3 chains"
  "Start: ch 5\nRow 2: sc"                 => "2:1: expected \"Row 1:\""
  "Start: ch 5\nRound 1: sc"               => "2:1: expected \"Row 1:\", since this pattern starts in rows"
  "Start: ch 5\nRow 1: sc\nRows 2-1: sc"   => "3:1: these numbers run backward"
  "Start: ch 5\nRow 1: sc dc"              => "2:11: expected a comma or the end of the line"
  "Start: ch 5\nRow 1: ch 1, skip 2"       => "2:8: this row has no stitches"
  "Start: ch 5\nRow 1: sc, join"           => "2:12: a row can't be joined"
  "Start: ch 5\nRow 1: sc in ring"         => "2:8: only round 1 can be worked in the ring"
  "Start: ring\nRound 1: sc in ring, turn" => "2:22: a round can't be turned"
  "Start: ring\nRounds 1-2: sc in ring"    => "2:13: only round 1 can be worked in the ring"
  "Start: ring\nRound 1: sc in ring, sc"   => "2:10: a round in the ring needs \"in ring\" on every stitch"
}
