// What the command makes of other spellings, and of common slips in writing a pattern.
import server/scenarios { CommandResult }
import /src/main { expect_list, refusal }

test "case, comments, line endings and other spellings don't matter" with scenarios {
  input = "Title: Swatch #2\r\nFOUNDATION: chain 4\r\n# Use soft yarn.\r\n"
    + "Row 1: dc across, ch 4, turn  # right side\r\nRow 2: sk 1, [tr] ×2, dtr (3 sts).\r\n"
  stdout = """
    Start: 4 ch
    Row 1: 4 sts
      st 1: dc in ch 4
      st 2: dc in ch 3
      st 3: dc in ch 2
      st 4: dc in ch 1
      turning ch 4
    Row 2: 3 sts
      st 1: tr in st 3
      st 2: tr in st 2
      st 3: dtr in st 1

    """
  expect_list(input, CommandResult { stdout })
}

test "a round on a magic ring has to say that it's in the ring" with scenarios {
  input = "Start: magic ring\nRound 1: ch 1, 6 sc, join\n"
  stdout = "Start: magic ring\nRound 1: 0 sts so far\n"
  stderr = "crochet-chart: line 2, column 16: stopped at \"6 sc\": "
    + "round 1 needs 6 stitches here, but a magic ring has none: write \"in ring\"\n"
  expect_list(input, CommandResult { exit_code: 1, stdout, stderr })
}

test "a row's number can't be left out" with scenarios {
  input = "Start: ch 5\nRows 1-2: ch 1, sc to end\nRow 4: ch 1, sc to end\n"
  expect_list(input, refusal(2, "line 3, column 1: expected \"Row 3:\""))
}
