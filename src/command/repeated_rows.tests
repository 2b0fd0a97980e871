// What the command makes of lines such as "Rows 4-90: repeat rows 2-3".
import server/scenarios { CommandResult, read_file, run_command }
import /src/main { expect_list, refusal, with_tool }

test "a line repeats two rows in turn, and can end partway through them" with scenarios {
  input = """
    Start: ch 13
    Row 1: ch 1, sc to end
    Row 2: ch 1, sc, [skip 2, 5 dc in next, skip 2, sc] to end
    Row 3: ch 3 as dc, 2 dc in same, skip 2, sc, [skip 2, 5 dc in next, skip 2, sc] to last 3, skip 2, 3 dc in next
    Rows 4-6: repeat rows 2-3 (13)
    """
  stdout = """
    Start: 13 ch
    Row 1: 13 sts
      turning ch 1
      st 1: sc in ch 13
      st 2: sc in ch 12
      st 3: sc in ch 11
      st 4: sc in ch 10
      st 5: sc in ch 9
      st 6: sc in ch 8
      st 7: sc in ch 7
      st 8: sc in ch 6
      st 9: sc in ch 5
      st 10: sc in ch 4
      st 11: sc in ch 3
      st 12: sc in ch 2
      st 13: sc in ch 1
    Row 2: 13 sts
      turning ch 1
      st 1: sc in st 13
      st 2: dc in st 10
      st 3: dc in st 10
      st 4: dc in st 10
      st 5: dc in st 10
      st 6: dc in st 10
      st 7: sc in st 7
      st 8: dc in st 4
      st 9: dc in st 4
      st 10: dc in st 4
      st 11: dc in st 4
      st 12: dc in st 4
      st 13: sc in st 1
    Row 3: 13 sts
      st 1: ch 3 as dc in st 13
      st 2: dc in st 13
      st 3: dc in st 13
      st 4: sc in st 10
      st 5: dc in st 7
      st 6: dc in st 7
      st 7: dc in st 7
      st 8: dc in st 7
      st 9: dc in st 7
      st 10: sc in st 4
      st 11: dc in st 1
      st 12: dc in st 1
      st 13: dc in st 1
    Row 4: 13 sts
      turning ch 1
      st 1: sc in st 13
      st 2: dc in st 10
      st 3: dc in st 10
      st 4: dc in st 10
      st 5: dc in st 10
      st 6: dc in st 10
      st 7: sc in st 7
      st 8: dc in st 4
      st 9: dc in st 4
      st 10: dc in st 4
      st 11: dc in st 4
      st 12: dc in st 4
      st 13: sc in st 1
    Row 5: 13 sts
      st 1: ch 3 as dc in st 13
      st 2: dc in st 13
      st 3: dc in st 13
      st 4: sc in st 10
      st 5: dc in st 7
      st 6: dc in st 7
      st 7: dc in st 7
      st 8: dc in st 7
      st 9: dc in st 7
      st 10: sc in st 4
      st 11: dc in st 1
      st 12: dc in st 1
      st 13: dc in st 1
    Row 6: 13 sts
      turning ch 1
      st 1: sc in st 13
      st 2: dc in st 10
      st 3: dc in st 10
      st 4: dc in st 10
      st 5: dc in st 10
      st 6: dc in st 10
      st 7: sc in st 7
      st 8: dc in st 4
      st 9: dc in st 4
      st 10: dc in st 4
      st 11: dc in st 4
      st 12: dc in st 4
      st 13: sc in st 1

    """
  expect_list(input, CommandResult { stdout })
}

test "a shell blanket of 90 rows takes four lines" with scenarios {
  input = """
    Title: Shell baby blanket
    Start: ch 97
    Row 1: ch 1, sc to end
    Row 2: ch 1, sc, [skip 2, 5 dc in next, skip 2, sc] to end
    Row 3: ch 3 as dc, 2 dc in same, skip 2, sc, [skip 2, 5 dc in next, skip 2, sc] to last 3, skip 2, 3 dc in next
    Rows 4-90: repeat rows 2-3 (97)
    """
  with_tool(() => {
    expect run_command("-o chart.svg", input: input) == CommandResult {}
    chart = read_file("chart.svg") else panic("it was saved")
    expect chart.contains(">Row 90: 97 sts<") and chart.count("class='stitch'") == 97 * 91
  })
}

test "a line repeats rounds, with their openings and joins" with scenarios {
  input = """
    Start: magic ring
    Round 1: ch 1, 6 sc in ring, join (6)
    Round 2: ch 1, [sc, inc] x3, join (9)
    Round 3: ch 1, sc blo around, join
    Round 4: ch 2 as hdc, hdc around, join
    Rounds 5-7: rep rnds 3-4  # the sides
    """
  stdout = """
    Start: magic ring
    Round 1: 6 sts
      turning ch 1
      st 1: sc in the ring
      st 2: sc in the ring
      st 3: sc in the ring
      st 4: sc in the ring
      st 5: sc in the ring
      st 6: sc in the ring
      join
    Round 2: 9 sts
      turning ch 1
      st 1: sc in st 1
      st 2: sc in st 2
      st 3: sc in st 2
      st 4: sc in st 3
      st 5: sc in st 4
      st 6: sc in st 4
      st 7: sc in st 5
      st 8: sc in st 6
      st 9: sc in st 6
      join
    Round 3: 9 sts
      turning ch 1
      st 1: sc blo in st 1
      st 2: sc blo in st 2
      st 3: sc blo in st 3
      st 4: sc blo in st 4
      st 5: sc blo in st 5
      st 6: sc blo in st 6
      st 7: sc blo in st 7
      st 8: sc blo in st 8
      st 9: sc blo in st 9
      join
    Round 4: 9 sts
      st 1: ch 2 as hdc in st 1
      st 2: hdc in st 2
      st 3: hdc in st 3
      st 4: hdc in st 4
      st 5: hdc in st 5
      st 6: hdc in st 6
      st 7: hdc in st 7
      st 8: hdc in st 8
      st 9: hdc in st 9
      join
    Round 5: 9 sts
      turning ch 1
      st 1: sc blo in st 1
      st 2: sc blo in st 2
      st 3: sc blo in st 3
      st 4: sc blo in st 4
      st 5: sc blo in st 5
      st 6: sc blo in st 6
      st 7: sc blo in st 7
      st 8: sc blo in st 8
      st 9: sc blo in st 9
      join
    Round 6: 9 sts
      st 1: ch 2 as hdc in st 1
      st 2: hdc in st 2
      st 3: hdc in st 3
      st 4: hdc in st 4
      st 5: hdc in st 5
      st 6: hdc in st 6
      st 7: hdc in st 7
      st 8: hdc in st 8
      st 9: hdc in st 9
      join
    Round 7: 9 sts
      turning ch 1
      st 1: sc blo in st 1
      st 2: sc blo in st 2
      st 3: sc blo in st 3
      st 4: sc blo in st 4
      st 5: sc blo in st 5
      st 6: sc blo in st 6
      st 7: sc blo in st 7
      st 8: sc blo in st 8
      st 9: sc blo in st 9
      join

    """
  expect_list(input, CommandResult { stdout })
}

test "a repeated row grows with the row below, whatever count it stated" with scenarios {
  input = """
    Start: ch 3
    Row 1: ch 1, sc to end (3)
    Row 2: ch 1, inc, sc to last 1, inc (5)
    Rows 3-4: repeat row 2
    """
  stdout = """
    Start: 3 ch
    Row 1: 3 sts
      turning ch 1
      st 1: sc in ch 3
      st 2: sc in ch 2
      st 3: sc in ch 1
    Row 2: 5 sts
      turning ch 1
      st 1: sc in st 3
      st 2: sc in st 3
      st 3: sc in st 2
      st 4: sc in st 1
      st 5: sc in st 1
    Row 3: 7 sts
      turning ch 1
      st 1: sc in st 5
      st 2: sc in st 5
      st 3: sc in st 4
      st 4: sc in st 3
      st 5: sc in st 2
      st 6: sc in st 1
      st 7: sc in st 1
    Row 4: 9 sts
      turning ch 1
      st 1: sc in st 7
      st 2: sc in st 7
      st 3: sc in st 6
      st 4: sc in st 5
      st 5: sc in st 4
      st 6: sc in st 3
      st 7: sc in st 2
      st 8: sc in st 1
      st 9: sc in st 1

    """
  expect_list(input, CommandResult { stdout })
}

test "a line can name rows that a range or another such line gave" with scenarios {
  input = """
    Start: ch 3
    Rows 1-2: ch 1, sc to end
    Row 3: ch 3 as dc, dc to end
    Row 4: Repeat Row 1
    Row 5: ch 2, hdc to end
    Rows 6-9: repeat rows 3-5
    """
  stdout = """
    Start: 3 ch
    Row 1: 3 sts
      turning ch 1
      st 1: sc in ch 3
      st 2: sc in ch 2
      st 3: sc in ch 1
    Row 2: 3 sts
      turning ch 1
      st 1: sc in st 3
      st 2: sc in st 2
      st 3: sc in st 1
    Row 3: 3 sts
      st 1: ch 3 as dc in st 3
      st 2: dc in st 2
      st 3: dc in st 1
    Row 4: 3 sts
      turning ch 1
      st 1: sc in st 3
      st 2: sc in st 2
      st 3: sc in st 1
    Row 5: 3 sts
      turning ch 2
      st 1: hdc in st 3
      st 2: hdc in st 2
      st 3: hdc in st 1
    Row 6: 3 sts
      st 1: ch 3 as dc in st 3
      st 2: dc in st 2
      st 3: dc in st 1
    Row 7: 3 sts
      turning ch 1
      st 1: sc in st 3
      st 2: sc in st 2
      st 3: sc in st 1
    Row 8: 3 sts
      turning ch 2
      st 1: hdc in st 3
      st 2: hdc in st 2
      st 3: hdc in st 1
    Row 9: 3 sts
      st 1: ch 3 as dc in st 3
      st 2: dc in st 2
      st 3: dc in st 1

    """
  expect_list(input, CommandResult { stdout })
}

test "a repeated row that stops is named, at the line that has its instruction" with scenarios {
  input = """
    Start: ch 7
    Row 1: ch 1, sc to end
    Row 2: ch 1, dec, 3 sc, sc to end
    Row 3: ch 1, sc to end
    Rows 4-9: repeat rows 2-3
    """
  stdout = """
    Start: 7 ch
    Row 1: 7 sts
      turning ch 1
      st 1: sc in ch 7
      st 2: sc in ch 6
      st 3: sc in ch 5
      st 4: sc in ch 4
      st 5: sc in ch 3
      st 6: sc in ch 2
      st 7: sc in ch 1
    Row 2: 6 sts
      turning ch 1
      st 1: sc2tog in st 7 + st 6
      st 2: sc in st 5
      st 3: sc in st 4
      st 4: sc in st 3
      st 5: sc in st 2
      st 6: sc in st 1
    Row 3: 6 sts
      turning ch 1
      st 1: sc in st 6
      st 2: sc in st 5
      st 3: sc in st 4
      st 4: sc in st 3
      st 5: sc in st 2
      st 6: sc in st 1
    Row 4: 5 sts
      turning ch 1
      st 1: sc2tog in st 6 + st 5
      st 2: sc in st 4
      st 3: sc in st 3
      st 4: sc in st 2
      st 5: sc in st 1
    Row 5: 5 sts
      turning ch 1
      st 1: sc in st 5
      st 2: sc in st 4
      st 3: sc in st 3
      st 4: sc in st 2
      st 5: sc in st 1
    Row 6: 4 sts so far
      turning ch 1
      st 1: sc2tog in st 5 + st 4
      st 2: sc in st 3
      st 3: sc in st 2
      st 4: sc in st 1

    """
  stderr = "crochet-chart: line 3, column 25: stopped at \"sc\": "
    + "row 6 (repeat 1) needs 1 stitch here, but row 5 (5 sts) has 0 left\n"
  expect_list(input, CommandResult { exit_code: 1, stdout, stderr })
}

test "a repeating line's own count is checked on each of its rows" with scenarios {
  input = """
    Start: ch 4
    Row 1: ch 1, sc to end
    Row 2: ch 1, inc, sc to end (5)
    Rows 3-5: repeat row 2 (6)
    """
  stdout = """
    Start: 4 ch
    Row 1: 4 sts
      turning ch 1
      st 1: sc in ch 4
      st 2: sc in ch 3
      st 3: sc in ch 2
      st 4: sc in ch 1
    Row 2: 5 sts
      turning ch 1
      st 1: sc in st 4
      st 2: sc in st 4
      st 3: sc in st 3
      st 4: sc in st 2
      st 5: sc in st 1
    Row 3: 6 sts
      turning ch 1
      st 1: sc in st 5
      st 2: sc in st 5
      st 3: sc in st 4
      st 4: sc in st 3
      st 5: sc in st 2
      st 6: sc in st 1
    Row 4: 7 sts
      turning ch 1
      st 1: sc in st 6
      st 2: sc in st 6
      st 3: sc in st 5
      st 4: sc in st 4
      st 5: sc in st 3
      st 6: sc in st 2
      st 7: sc in st 1

    """
  stderr = "crochet-chart: line 4, column 24: stopped at \"(6)\": "
    + "row 4 makes 7 stitches, but the pattern says 6\n"
  expect_list(input, CommandResult { exit_code: 1, stdout, stderr })
}

test "a line can't name a row of its own" with scenarios {
  input = """
    Start: ch 4
    Row 1: ch 1, sc to end
    Row 2: ch 3 as dc, dc to end
    Rows 3-8: repeat rows 2-3
    """
  expect_list(input, refusal(2, "line 4, column 18: row 3 doesn't come before this line"))
}
