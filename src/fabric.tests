fn fabric_of(text: Str) -> Fabric { work(pattern.parse(text)) }

fn tallies(text: Str) -> Text {
  fabric_of(text).courses.map(course => course.tally()).join("; ")
}

fn stop_of(text: Str) -> Text {
  stop = fabric_of(text).stop else return "none"
  "{stop.line}:{stop.column} {stop.instruction}: {stop.reason}"
}

const crown = "Start: magic ring\nRound 1: 6 sc in ring\nRound 2: inc x6 (12)\n"

test "a crown grows by six a round" {
  expect tallies("{crown}Round 3: [sc, inc] x6\nRounds 4-5: sc around")
    == "magic ring; 6 sts; 12 sts; 18 sts; 18 sts; 18 sts"
}

test "a granny square counts stitches and spaces" {
  square = """
    Start: ch 4, join
    Round 1: ch 3 as dc, (2 dc, ch 2) in ring, (3 dc, ch 2) in ring x3, join
    Round 2: sl st in sp, ch 3 as dc, (2 dc, ch 2, 3 dc, ch) in same, (3 dc, ch 2, 3 dc, ch) in sp x3
    """
  expect tallies(square) == "4 ch; 12 sts, 4 sps; 24 sts, 8 sps"
  expect fabric_of(square).remarks().is_empty()
}

test "a row is turned, so it begins where the last one ended" {
  rows = fabric_of("Start: ch 2\nRow 1: sc, ch, dc\nRow 2: dc in sp, tr").courses
  foot = rows[2].stitches[1].feet[0]
  expect rows[1].stitches[rows[1].index_at(foot.first, :rows)].symbol == :post(:single)
}

test "a round that needs too many stitches stops at that instruction" {
  text = "{crown}Round 3: [2 sc, Inc] x6\nRound 4: sc around"
  expect stop_of(text)
    == "4:11 2 sc: round 3 (repeat 5 of 6) needs 2 stitches here, but round 2 (12 sts) has 0 left"
  expect tallies(text) == "magic ring; 6 sts; 12 sts; 16 sts so far"
}

test "a line for several rows stops in the first that doesn't fit" {
  expect stop_of("Start: ch 5\nRows 1-9: dec, 3 sc")
    == "2:16 3 sc: row 2 needs 3 stitches here, but row 1 (4 sts) has 2 left"
}

test "a count that the pattern states has to be right" {
  text = "{crown}Round 3: [sc, inc] x6 (19)\nRound 4: sc around"
  expect stop_of(text) == "4:23 (19): round 3 makes 18 stitches, but the pattern says 19"
  expect fabric_of(text).courses.size == 4
}

test "a magic ring has no stitches to work into" {
  expect stop_of("Start: ring\nRound 1: 6 sc")
    == "2:10 6 sc: round 1 needs 6 stitches here, but a magic ring has none: write \"in ring\""
}

test "stitches that are left over get a remark" {
  expect fabric_of("{crown}Round 3: 10 sc").remarks() == ["round 3 leaves 2 stitches unworked"]
}
