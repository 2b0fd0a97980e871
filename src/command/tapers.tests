// What the command lists when a repeat "to last" may be left out.
import server/scenarios { CommandResult }
import /src/main { expect_list }

test "a taper reaches its point" with scenarios {
  input = """
    Start: ch 8
    Rows 1-3: ch 1, dec, sc to last 2, dec
    Row 4: ch 1, dec (1)
    """
  stdout = """
    Start: 8 ch
    Row 1: 6 sts
      turning ch 1
      st 1: sc2tog in ch 8 + ch 7
      st 2: sc in ch 6
      st 3: sc in ch 5
      st 4: sc in ch 4
      st 5: sc in ch 3
      st 6: sc2tog in ch 2 + ch 1
    Row 2: 4 sts
      turning ch 1
      st 1: sc2tog in st 6 + st 5
      st 2: sc in st 4
      st 3: sc in st 3
      st 4: sc2tog in st 2 + st 1
    Row 3: 2 sts
      turning ch 1
      st 1: sc2tog in st 4 + st 3
      st 2: sc2tog in st 2 + st 1
    Row 4: 1 st
      turning ch 1
      st 1: sc2tog in st 2 + st 1

    """
  expect_list(input, CommandResult { stdout })
}

test "a taper with too few stitches for its ends still stops" with scenarios {
  input = """
    Start: ch 5
    Rows 1-2: ch 1, dec, sc to last 2, dec
    """
  stdout = """
    Start: 5 ch
    Row 1: 3 sts
      turning ch 1
      st 1: sc2tog in ch 5 + ch 4
      st 2: sc in ch 3
      st 3: sc2tog in ch 2 + ch 1
    Row 2: 2 sts so far
      turning ch 1
      st 1: sc2tog in st 3 + st 2
      st 2: sc in st 1

    """
  stderr = "crochet-chart: line 2, column 22: stopped at \"sc to last 2\": "
    + "row 2 should leave 2 here, but the repeat leaves 0\n"
  expect_list(input, CommandResult { exit_code: 1, stdout, stderr })
}

test "at the last stitches, a repeat is left out only if it doesn't fit" with scenarios {
  input = """
    Start: ch 5
    Row 1: ch 3 as dc, ch 3, skip 3, dc
    Row 2: ch 3 as dc, [2 dc in sp, dc] to last 1, [3 dc in sp] to last 1, dc (5)
    """
  stdout = """
    Start: 5 ch
    Row 1: 2 sts, 1 sp
      st 1: ch 3 as dc in ch 5
      sp 1: ch 3
      st 2: dc in ch 1
    Row 2: 5 sts
      st 1: ch 3 as dc in st 2
      st 2: dc in sp 1
      st 3: dc in sp 1
      st 4: dc in sp 1
      st 5: dc in st 1

    """
  expect_list(input, CommandResult { stdout })
}

test "a repeat isn't left out of a row that would then have no stitches" with scenarios {
  input = """
    Start: ch 3
    Rows 1-3: ch 1, sc to last 1
    """
  stdout = """
    Start: 3 ch
    Row 1: 2 sts
      turning ch 1
      st 1: sc in ch 3
      st 2: sc in ch 2
    Row 2: 1 st
      turning ch 1
      st 1: sc in st 2
    Row 3: 1 st so far
      turning ch 1
      st 1: sc in st 1

    """
  stderr = "crochet-chart: note: row 1 leaves 1 stitch unworked\n"
    + "crochet-chart: note: row 2 leaves 1 stitch unworked\n"
    + "crochet-chart: line 2, column 17: stopped at \"sc to last 1\": "
    + "row 3 should leave 1 here, but the repeat leaves 0\n"
  expect_list(input, CommandResult { exit_code: 1, stdout, stderr })
}
