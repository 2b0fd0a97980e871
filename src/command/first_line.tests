// What the command lists when the line for row or round 1 calls stitches chains.
import server/scenarios { CommandResult }
import /src/main { expect_list }

test "row 1 can be worked into the next chain" with scenarios {
  input = """
    Start: ch 7
    Row 1: ch 1, sc in next ch, skip 2 ch, 5 dc in next ch, skip 2 ch, sc in next ch (7)
    """
  stdout = """
    Start: 7 ch
    Row 1: 7 sts
      turning ch 1
      st 1: sc in ch 7
      st 2: dc in ch 4
      st 3: dc in ch 4
      st 4: dc in ch 4
      st 5: dc in ch 4
      st 6: dc in ch 4
      st 7: sc in ch 1

    """
  expect_list(input, CommandResult { stdout })
}

test "round 1 can be worked into each chain of a joined start" with scenarios {
  input = """
    Start: ch 4, join
    Round 1: ch 1, sc in next ch around, join (4)
    """
  stdout = """
    Start: 4 ch
    Round 1: 4 sts
      turning ch 1
      st 1: sc in ch 1
      st 2: sc in ch 2
      st 3: sc in ch 3
      st 4: sc in ch 4
      join

    """
  expect_list(input, CommandResult { stdout })
}

test "a repeat to the last chain can mix both wordings" with scenarios {
  input = """
    Start: ch 8
    Row 1: ch 3 as dc, [skip 1 ch, (dc, ch 1, dc) in ch, skip 1] to last 1, dc
    """
  stdout = """
    Start: 8 ch
    Row 1: 6 sts, 2 sps
      st 1: ch 3 as dc in ch 8
      st 2: dc in ch 6
      sp 1: ch 1
      st 3: dc in ch 6
      st 4: dc in ch 3
      sp 2: ch 1
      st 5: dc in ch 3
      st 6: dc in ch 1

    """
  expect_list(input, CommandResult { stdout })
}

test "opening slip stitches can travel along the starting chain" with scenarios {
  input = """
    Start: ch 4, join
    Round 1: sl st in next ch x2, ch 3 as dc, dc in ch around, join (4)
    """
  stdout = """
    Start: 4 ch
    Round 1: 4 sts
      sl st in ch 1
      sl st in ch 2
      st 1: ch 3 as dc in ch 2
      st 2: dc in ch 3
      st 3: dc in ch 4
      st 4: dc in ch 1
      join

    """
  expect_list(input, CommandResult { stdout })
}

test "when the starting chains run out, the stop says how many are left" with scenarios {
  input = """
    Start: ch 5
    Row 1: 2 sc, sc in next ch, skip 3 ch, sc
    """
  stdout = """
    Start: 5 ch
    Row 1: 3 sts so far
      st 1: sc in ch 5
      st 2: sc in ch 4
      st 3: sc in ch 3

    """
  stderr = "crochet-chart: line 2, column 29: stopped at \"skip 3 ch\": "
    + "row 1 needs 3 chains here, but the start (5 ch) has 2 left\n"
  expect_list(input, CommandResult { exit_code: 1, stdout, stderr })
}

test "outside the first line, a chain is only a chain of a chain space" with scenarios {
  input = """
    Start: ch 4
    Row 1: ch 3 as dc, dc in ch, ch 1, skip 1 ch, dc in ch
    Row 2: sc in ch, sc in ch
    """
  stdout = """
    Start: 4 ch
    Row 1: 3 sts, 1 sp
      st 1: ch 3 as dc in ch 4
      st 2: dc in ch 3
      sp 1: ch 1
      st 3: dc in ch 1
    Row 2: 1 st so far
      st 1: sc in ch 1 of sp 1

    """
  stderr = "crochet-chart: line 3, column 18: stopped at \"sc in ch\": "
    + "row 2 needs 1 chain here, but row 1 (3 sts, 1 sp) has 0 left\n"
  expect_list(input, CommandResult { exit_code: 1, stdout, stderr })
}

test "a starting chain has no chain space" with scenarios {
  input = """
    Start: ch 3
    Row 1: sc in ch, sc in sp
    """
  stdout = """
    Start: 3 ch
    Row 1: 1 st so far
      st 1: sc in ch 3

    """
  stderr = "crochet-chart: line 2, column 18: stopped at \"sc in sp\": "
    + "row 1 needs 1 chain space here, but the start (3 ch) has 0 left\n"
  expect_list(input, CommandResult { exit_code: 1, stdout, stderr })
}

test "a repeat of row 1, or of that repeat, takes its chains for stitches" with scenarios {
  input = """
    Start: ch 3
    Row 1: ch 1, [2 sc in ch, ch 1] to last 1, sc
    Row 2: repeat row 1 (9)
    Row 3: repeat row 2 (17)
    """
  stdout = """
    Start: 3 ch
    Row 1: 5 sts, 2 sps
      turning ch 1
      st 1: sc in ch 3
      st 2: sc in ch 3
      sp 1: ch 1
      st 3: sc in ch 2
      st 4: sc in ch 2
      sp 2: ch 1
      st 5: sc in ch 1
    Row 2: 9 sts, 4 sps
      turning ch 1
      st 1: sc in st 5
      st 2: sc in st 5
      sp 1: ch 1
      st 3: sc in st 4
      st 4: sc in st 4
      sp 2: ch 1
      st 5: sc in st 3
      st 6: sc in st 3
      sp 3: ch 1
      st 7: sc in st 2
      st 8: sc in st 2
      sp 4: ch 1
      st 9: sc in st 1
    Row 3: 17 sts, 8 sps
      turning ch 1
      st 1: sc in st 9
      st 2: sc in st 9
      sp 1: ch 1
      st 3: sc in st 8
      st 4: sc in st 8
      sp 2: ch 1
      st 5: sc in st 7
      st 6: sc in st 7
      sp 3: ch 1
      st 7: sc in st 6
      st 8: sc in st 6
      sp 4: ch 1
      st 9: sc in st 5
      st 10: sc in st 5
      sp 5: ch 1
      st 11: sc in st 4
      st 12: sc in st 4
      sp 6: ch 1
      st 13: sc in st 3
      st 14: sc in st 3
      sp 7: ch 1
      st 15: sc in st 2
      st 16: sc in st 2
      sp 8: ch 1
      st 17: sc in st 1

    """
  expect_list(input, CommandResult { stdout })
}

test "a range from row 1 takes its chains for stitches, but no other line does" with scenarios {
  input = """
    Start: ch 4
    Rows 1-2: ch 1, sc in ch to last 2 ch, ch 2, sc in ch x2
    Row 3: ch 1, sc in ch x2, 2 sc
    """
  stdout = """
    Start: 4 ch
    Row 1: 4 sts, 1 sp
      turning ch 1
      st 1: sc in ch 4
      st 2: sc in ch 3
      sp 1: ch 2
      st 3: sc in ch 2
      st 4: sc in ch 1
    Row 2: 4 sts, 1 sp
      turning ch 1
      st 1: sc in st 4
      st 2: sc in st 3
      sp 1: ch 2
      st 3: sc in st 2
      st 4: sc in st 1
    Row 3: 4 sts
      turning ch 1
      st 1: sc in ch 2 of sp 1
      st 2: sc in ch 1 of sp 1
      st 3: sc in st 2
      st 4: sc in st 1

    """
  expect_list(input, CommandResult { stdout })
}

test "above round 1, a stop in its line counts stitches" with scenarios {
  input = """
    Start: ch 5, join
    Round 1: ch 1, sc in ch, skip 3 ch, sc in ch, join
    Round 2: repeat round 1
    """
  stdout = """
    Start: 5 ch
    Round 1: 2 sts
      turning ch 1
      st 1: sc in ch 1
      st 2: sc in ch 5
      join
    Round 2: 1 st so far
      turning ch 1
      st 1: sc in st 1

    """
  stderr = "crochet-chart: line 2, column 26: stopped at \"skip 3 ch\": "
    + "round 2 needs 3 stitches here, but round 1 (2 sts) has 1 left\n"
  expect_list(input, CommandResult { exit_code: 1, stdout, stderr })
}
