// What the command lists for mesh and granny squares, whose chain spaces are each used once.
import server/scenarios { CommandResult }
import /src/main { expect_list }

const mesh_rounds = """
  Start: magic ring
  Round 1: ch 1, 4 sc in ring, join
  Round 2: ch 1, [sc, ch 5] around, join

  """
const mesh_rounds_listing = """
  Start: magic ring
  Round 1: 4 sts
    turning ch 1
    st 1: sc in the ring
    st 2: sc in the ring
    st 3: sc in the ring
    st 4: sc in the ring
    join
  Round 2: 4 sts, 4 sps
    turning ch 1
    st 1: sc in st 1
    sp 1: ch 5
    st 2: sc in st 2
    sp 2: ch 5
    st 3: sc in st 3
    sp 3: ch 5
    st 4: sc in st 4
    sp 4: ch 5
    join

  """

const mesh_row = """
  Start: ch 13
  Row 1: ch 1, sc, [ch 5, skip 3, sc] to end

  """
const mesh_row_listing = """
  Start: 13 ch
  Row 1: 4 sts, 3 sps
    turning ch 1
    st 1: sc in ch 13
    sp 1: ch 5
    st 2: sc in ch 9
    sp 2: ch 5
    st 3: sc in ch 5
    sp 3: ch 5
    st 4: sc in ch 1

  """

test "a mesh round works into each loop once" with scenarios {
  input =
    mesh_rounds + "Round 3: sl st in ch x3, ch 1, sc in same, ch 5, [sc in sp, ch 5] around, join"
  stdout = mesh_rounds_listing + """
    Round 3: 4 sts, 4 sps
      sl st in ch 1 of sp 1
      sl st in ch 2 of sp 1
      sl st in ch 3 of sp 1
      turning ch 1
      st 1: sc in ch 3 of sp 1
      sp 1: ch 5
      st 2: sc in sp 2
      sp 2: ch 5
      st 3: sc in sp 3
      sp 3: ch 5
      st 4: sc in sp 4
      sp 4: ch 5
      join

    """
  expect_list(input, CommandResult { stdout })
}

test "a granny square that starts in a corner's chain has one corner in each space" with scenarios {
  input = """
    Start: magic ring
    Round 1: ch 3 as dc, 2 dc in ring, ch 2, [3 dc in ring, ch 2] x3, join
    Round 2: 2 sl st, sl st in ch, ch 3 as dc, (2 dc, ch 2, 3 dc) in same, ch 1, [(3 dc, ch 2, 3 dc) in sp, ch 1] x3, join (24)
    """
  stdout = """
    Start: magic ring
    Round 1: 12 sts, 4 sps
      st 1: ch 3 as dc in the ring
      st 2: dc in the ring
      st 3: dc in the ring
      sp 1: ch 2
      st 4: dc in the ring
      st 5: dc in the ring
      st 6: dc in the ring
      sp 2: ch 2
      st 7: dc in the ring
      st 8: dc in the ring
      st 9: dc in the ring
      sp 3: ch 2
      st 10: dc in the ring
      st 11: dc in the ring
      st 12: dc in the ring
      sp 4: ch 2
      join
    Round 2: 24 sts, 8 sps
      sl st in st 1
      sl st in st 2
      sl st in ch 1 of sp 1
      st 1: ch 3 as dc in ch 1 of sp 1
      st 2: dc in ch 1 of sp 1
      st 3: dc in ch 1 of sp 1
      sp 1: ch 2
      st 4: dc in ch 1 of sp 1
      st 5: dc in ch 1 of sp 1
      st 6: dc in ch 1 of sp 1
      sp 2: ch 1
      st 7: dc in sp 2
      st 8: dc in sp 2
      st 9: dc in sp 2
      sp 3: ch 2
      st 10: dc in sp 2
      st 11: dc in sp 2
      st 12: dc in sp 2
      sp 4: ch 1
      st 13: dc in sp 3
      st 14: dc in sp 3
      st 15: dc in sp 3
      sp 5: ch 2
      st 16: dc in sp 3
      st 17: dc in sp 3
      st 18: dc in sp 3
      sp 6: ch 1
      st 19: dc in sp 4
      st 20: dc in sp 4
      st 21: dc in sp 4
      sp 7: ch 2
      st 22: dc in sp 4
      st 23: dc in sp 4
      st 24: dc in sp 4
      sp 8: ch 1
      join

    """
  expect_list(input, CommandResult { stdout })
}

test "a mesh row doesn't work into the rest of the loop that it starts in" with scenarios {
  input = mesh_row + "Row 2: sl st in ch x3, ch 1, sc in same, [ch 5, sc in sp] to end"
  stdout = mesh_row_listing + """
    Row 2: 3 sts, 2 sps
      sl st in ch 5 of sp 3
      sl st in ch 4 of sp 3
      sl st in ch 3 of sp 3
      turning ch 1
      st 1: sc in ch 3 of sp 3
      sp 1: ch 5
      st 2: sc in sp 2
      sp 2: ch 5
      st 3: sc in sp 1

    """
  expect_list(input, CommandResult { stdout })
}

test "a round doesn't come back to the loop that it started in, and stops" with scenarios {
  input = mesh_rounds + "Round 3: sl st in ch x3, ch 1, sc in same, ch 5, [sc in sp, ch 5] x4, join"
  stdout = mesh_rounds_listing + """
    Round 3: 4 sts, 4 sps so far
      sl st in ch 1 of sp 1
      sl st in ch 2 of sp 1
      sl st in ch 3 of sp 1
      turning ch 1
      st 1: sc in ch 3 of sp 1
      sp 1: ch 5
      st 2: sc in sp 2
      sp 2: ch 5
      st 3: sc in sp 3
      sp 3: ch 5
      st 4: sc in sp 4
      sp 4: ch 5

    """
  stderr = "crochet-chart: line 4, column 51: stopped at \"sc in sp\": "
    + "round 3 (repeat 4 of 4) needs 1 chain space here, but round 2 (4 sts, 4 sps) has 0 left\n"
  expect_list(input, CommandResult { exit_code: 1, stdout, stderr })
}

test "opening slip stitches leave their loop for the first stitch, which uses it" with scenarios {
  input = mesh_rounds + "Round 3: sl st in ch x2, [sc in sp, ch 5] around, join"
  stdout = mesh_rounds_listing + """
    Round 3: 4 sts, 4 sps
      sl st in ch 1 of sp 1
      sl st in ch 2 of sp 1
      st 1: sc in sp 1
      sp 1: ch 5
      st 2: sc in sp 2
      sp 2: ch 5
      st 3: sc in sp 3
      sp 3: ch 5
      st 4: sc in sp 4
      sp 4: ch 5
      join

    """
  expect_list(input, CommandResult { stdout })
}

test "a round comes back to an unused loop that its opening slip stitches crossed" with scenarios {
  input = mesh_rounds
    + "Round 3: sl st in ch x5, sl st, ch 3 as dc, 2 dc in sp, [dc, 2 dc in sp] x3, join (12)"
  stdout = mesh_rounds_listing + """
    Round 3: 12 sts
      sl st in ch 1 of sp 1
      sl st in ch 2 of sp 1
      sl st in ch 3 of sp 1
      sl st in ch 4 of sp 1
      sl st in ch 5 of sp 1
      sl st in st 2
      st 1: ch 3 as dc in st 2
      st 2: dc in sp 2
      st 3: dc in sp 2
      st 4: dc in st 3
      st 5: dc in sp 3
      st 6: dc in sp 3
      st 7: dc in st 4
      st 8: dc in sp 4
      st 9: dc in sp 4
      st 10: dc in st 1
      st 11: dc in sp 1
      st 12: dc in sp 1
      join

    """
  expect_list(input, CommandResult { stdout })
}

test "a used space still has its other chains, but isn't there to be skipped" with scenarios {
  input = mesh_row + "Row 2: ch 1, sc, sc in ch, skip 1 ch, sc in ch, ch 3, skip sp, sc in sp, sc"
  stdout = mesh_row_listing + """
    Row 2: 5 sts, 1 sp
      turning ch 1
      st 1: sc in st 4
      st 2: sc in ch 5 of sp 3
      st 3: sc in ch 3 of sp 3
      sp 1: ch 3
      st 4: sc in sp 1
      st 5: sc in st 1

    """
  expect_list(input, CommandResult { stdout })
}

test "skipping chains uses no space, and a stop counts only the unused ones" with scenarios {
  input = mesh_row + "Row 2: ch 1, sc, skip 2 ch, sc in sp, sc in ch, skip 2 sp"
  stdout = mesh_row_listing + """
    Row 2: 3 sts so far
      turning ch 1
      st 1: sc in st 4
      st 2: sc in sp 3
      st 3: sc in ch 5 of sp 2

    """
  stderr = "crochet-chart: line 3, column 49: stopped at \"skip 2 sp\": "
    + "row 2 needs 2 chain spaces here, but row 1 (4 sts, 3 sps) has 1 left\n"
  expect_list(input, CommandResult { exit_code: 1, stdout, stderr })
}

test "a granny round that misses a corner gets a note" with scenarios {
  input = """
    Start: magic ring
    Round 1: ch 3 as dc, 2 dc in ring, ch 2, [3 dc in ring, ch 2] x3, join
    Round 2: sl st in sp, ch 3 as dc, (2 dc, ch 2, 3 dc) in same, ch 1, [(3 dc, ch 2, 3 dc) in sp, ch 1] x2, join
    """
  stdout = """
    Start: magic ring
    Round 1: 12 sts, 4 sps
      st 1: ch 3 as dc in the ring
      st 2: dc in the ring
      st 3: dc in the ring
      sp 1: ch 2
      st 4: dc in the ring
      st 5: dc in the ring
      st 6: dc in the ring
      sp 2: ch 2
      st 7: dc in the ring
      st 8: dc in the ring
      st 9: dc in the ring
      sp 3: ch 2
      st 10: dc in the ring
      st 11: dc in the ring
      st 12: dc in the ring
      sp 4: ch 2
      join
    Round 2: 18 sts, 6 sps
      sl st in sp 1
      st 1: ch 3 as dc in sp 1
      st 2: dc in sp 1
      st 3: dc in sp 1
      sp 1: ch 2
      st 4: dc in sp 1
      st 5: dc in sp 1
      st 6: dc in sp 1
      sp 2: ch 1
      st 7: dc in sp 2
      st 8: dc in sp 2
      st 9: dc in sp 2
      sp 3: ch 2
      st 10: dc in sp 2
      st 11: dc in sp 2
      st 12: dc in sp 2
      sp 4: ch 1
      st 13: dc in sp 3
      st 14: dc in sp 3
      st 15: dc in sp 3
      sp 5: ch 2
      st 16: dc in sp 3
      st 17: dc in sp 3
      st 18: dc in sp 3
      sp 6: ch 1
      join

    """
  stderr = "crochet-chart: note: round 2 leaves 1 chain space unworked\n"
  expect_list(input, CommandResult { stdout, stderr })
}

test "a round has a gap between its last stitch and its first" with scenarios {
  input = """
    Start: magic ring
    Round 1: ch 1, 3 sc in ring, join
    Round 2: ch 2, [2 hdc in gap, skip 1] x3, join (6)
    """
  stdout = """
    Start: magic ring
    Round 1: 3 sts
      turning ch 1
      st 1: sc in the ring
      st 2: sc in the ring
      st 3: sc in the ring
      join
    Round 2: 6 sts
      turning ch 2
      st 1: hdc in the gap between st 3 and st 1
      st 2: hdc in the gap between st 3 and st 1
      st 3: hdc in the gap between st 1 and st 2
      st 4: hdc in the gap between st 1 and st 2
      st 5: hdc in the gap between st 2 and st 3
      st 6: hdc in the gap between st 2 and st 3
      join

    """
  expect_list(input, CommandResult { stdout })
}
