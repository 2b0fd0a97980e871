// These tests run the real main on a simulated machine.
import server/scenarios { CommandResult, read_file, run_command, write_file }
import ./helpers { svg_of }
import ./printout { Printout }

const swatch = "Start: ch 2\nRow 1: sc, inc\n"
pub const swatch_listing = """
  Start: 2 ch
  Row 1: 3 sts
    st 1: sc in ch 2
    st 2: sc in ch 1
    st 3: sc in ch 1

  """

pub fn with_tool(scene: fn()) {
  scenarios.run(main, autostart: false, files: [("swatch.txt", swatch)], scene)
}

pub fn expect_list(input: Str, expected: CommandResult) {
  with_tool(() => { expect run_command("--list", input: input) == expected })
}

pub fn refusal(exit_code: Int, message: Str) -> CommandResult {
  CommandResult { exit_code, stderr: "crochet-chart: {message}\n" }
}

test "the pattern comes from a file or standard input, and is printed or saved" with scenarios {
  with_tool(() => {
    expect run_command("swatch.txt --list") == CommandResult { stdout: swatch_listing }
    expect run_command("--list", input: swatch) == CommandResult { stdout: swatch_listing }
    expect run_command("swatch.txt --list -o out") == CommandResult {}
    expect read_file("out") == swatch_listing
  })
}

test "a pattern that stops gives what came before, says where, and exits with 1" with scenarios {
  with_tool(() => {
    expect run_command("--list", input: "{swatch}Row 2: dc, 3 dc\nRow 3: sc") == CommandResult {
      exit_code: 1,
      stdout: "{swatch_listing}Row 2: 1 st so far\n  st 1: dc in st 3\n",
      stderr: "crochet-chart: line 3, column 12: stopped at \"3 dc\": "
        + "row 2 needs 3 stitches here, but row 1 (3 sts) has 2 left\n",
    }
  })
}

test "stitches that are left over get a note, and aren't an error" with scenarios {
  with_tool(() => {
    result = run_command("", input: "{swatch}Row 2: 2 dc")
    expect result.exit_code == 0
    expect result.stderr == "crochet-chart: note: row 2 leaves 1 stitch unworked\n"
  })
}

test "bad input is refused, and nothing is written" with scenarios {
  with_tool(() => {
    write_file("latin", [u8(0xe9)])
    expect run_command("missing") == refusal(2, "missing: no such file or folder")
    expect run_command("latin") == refusal(2, "the pattern isn't UTF-8 text")
    expect run_command("-o out", input: "Start: ch 5\nRow 1: sc x")
      == refusal(2, "line 2, column 12: expected a number")
    expect read_file("out") is none
    expect run_command("swatch.txt -o swatch.txt").exit_code == 2
    expect read_file("swatch.txt") == swatch
  })
}

test "a pattern that comes from standard input isn't overwritten" with scenarios {
  with_tool(() => {
    expect run_command("-o swatch.txt", input: swatch)
      == refusal(2, "--out would overwrite the pattern (see --help)")
    expect read_file("swatch.txt") == swatch
  })
}

test "-o refuses a file just when it holds the pattern's text, however that's given" (
  comment: Text,
  other: List<u8>,
) with scenarios {
  text = "{swatch}# {comment.lines().join(" ")}"
  held =
    each(copy text.bytes, concat([text, other]), text.replace("inc", "dec").into_bytes(), other)
  with_tool(() => {
    write_file("pattern", text)
    write_file("out", held)
    result = run_command("{each("pattern", "")} --list -o out", input: text)
    if held == text.bytes {
      expect result == refusal(2, "--out would overwrite the pattern (see --help)")
      expect read_file("out") == text
    } else {
      expect result == CommandResult {}
      expect read_file("out") == swatch_listing
    }
  })
}

test "output that can't be saved exits with 3" with scenarios {
  with_tool(() => {
    expect run_command("swatch.txt -o nowhere/out").exit_code == 3
  })
}

test "the chart is an SVG, and one that stops is still saved" with scenarios {
  with_tool(() => {
    expect run_command("swatch.txt").stdout.starts_with("<svg ")
    expect run_command("-o out", input: "{swatch}Row 2: 4 dc").exit_code == 1
    expect (read_file("out") else "").contains("row 2 needs 4 stitches here")
  })
}

test "a round that stops just after a slip stitch in the ring is still charted" with scenarios {
  with_tool(() => {
    result = run_command("", input: "Start: magic ring\nRound 1: sl st in ring, 6 sc blo in ring")
    expect result.exit_code == 1 and result.stdout.starts_with("<svg ")
    expect result.stderr.contains("stopped at \"6 sc blo in ring\"")
  })
}

test "a line repeats two rows in turn, and can end partway through them" with scenarios {
  input = """
    Start: ch 13
    Row 1: ch 1, sc to end
    Row 2: ch 1, sc, [skip 2, 5 dc in next, skip 2, sc] to end
    Row 3: ch 3 as dc, 2 dc in same, skip 2, sc, [skip 2, 5 dc in next, skip 2, sc] to last 3, skip 2, 3 dc in next
    Rows 4-6: repeat rows 2-3 (13)
    """
  stdout = """
    Start: 13 ch
    Row 1: 13 sts
      turning ch 1
      st 1: sc in ch 13
      st 2: sc in ch 12
      st 3: sc in ch 11
      st 4: sc in ch 10
      st 5: sc in ch 9
      st 6: sc in ch 8
      st 7: sc in ch 7
      st 8: sc in ch 6
      st 9: sc in ch 5
      st 10: sc in ch 4
      st 11: sc in ch 3
      st 12: sc in ch 2
      st 13: sc in ch 1
    Row 2: 13 sts
      turning ch 1
      st 1: sc in st 13
      st 2: dc in st 10
      st 3: dc in st 10
      st 4: dc in st 10
      st 5: dc in st 10
      st 6: dc in st 10
      st 7: sc in st 7
      st 8: dc in st 4
      st 9: dc in st 4
      st 10: dc in st 4
      st 11: dc in st 4
      st 12: dc in st 4
      st 13: sc in st 1
    Row 3: 13 sts
      st 1: ch 3 as dc in st 13
      st 2: dc in st 13
      st 3: dc in st 13
      st 4: sc in st 10
      st 5: dc in st 7
      st 6: dc in st 7
      st 7: dc in st 7
      st 8: dc in st 7
      st 9: dc in st 7
      st 10: sc in st 4
      st 11: dc in st 1
      st 12: dc in st 1
      st 13: dc in st 1
    Row 4: 13 sts
      turning ch 1
      st 1: sc in st 13
      st 2: dc in st 10
      st 3: dc in st 10
      st 4: dc in st 10
      st 5: dc in st 10
      st 6: dc in st 10
      st 7: sc in st 7
      st 8: dc in st 4
      st 9: dc in st 4
      st 10: dc in st 4
      st 11: dc in st 4
      st 12: dc in st 4
      st 13: sc in st 1
    Row 5: 13 sts
      st 1: ch 3 as dc in st 13
      st 2: dc in st 13
      st 3: dc in st 13
      st 4: sc in st 10
      st 5: dc in st 7
      st 6: dc in st 7
      st 7: dc in st 7
      st 8: dc in st 7
      st 9: dc in st 7
      st 10: sc in st 4
      st 11: dc in st 1
      st 12: dc in st 1
      st 13: dc in st 1
    Row 6: 13 sts
      turning ch 1
      st 1: sc in st 13
      st 2: dc in st 10
      st 3: dc in st 10
      st 4: dc in st 10
      st 5: dc in st 10
      st 6: dc in st 10
      st 7: sc in st 7
      st 8: dc in st 4
      st 9: dc in st 4
      st 10: dc in st 4
      st 11: dc in st 4
      st 12: dc in st 4
      st 13: sc in st 1

    """
  expect_list(input, CommandResult { stdout })
}

test "a shell blanket of 90 rows takes four lines" with scenarios {
  input = """
    Title: Shell baby blanket
    Start: ch 97
    Row 1: ch 1, sc to end
    Row 2: ch 1, sc, [skip 2, 5 dc in next, skip 2, sc] to end
    Row 3: ch 3 as dc, 2 dc in same, skip 2, sc, [skip 2, 5 dc in next, skip 2, sc] to last 3, skip 2, 3 dc in next
    Rows 4-90: repeat rows 2-3 (97)
    """
  with_tool(() => {
    expect run_command("-o chart.svg", input: input) == CommandResult {}
    chart = read_file("chart.svg") else panic("it was saved")
    expect chart.contains(">Row 90: 97 sts<") and chart.count("class='stitch'") == 97 * 91
  })
}

test "a line repeats rounds, with their openings and joins" with scenarios {
  input = """
    Start: magic ring
    Round 1: ch 1, 6 sc in ring, join (6)
    Round 2: ch 1, [sc, inc] x3, join (9)
    Round 3: ch 1, sc blo around, join
    Round 4: ch 2 as hdc, hdc around, join
    Rounds 5-7: rep rnds 3-4  # the sides
    """
  stdout = """
    Start: magic ring
    Round 1: 6 sts
      turning ch 1
      st 1: sc in the ring
      st 2: sc in the ring
      st 3: sc in the ring
      st 4: sc in the ring
      st 5: sc in the ring
      st 6: sc in the ring
      join
    Round 2: 9 sts
      turning ch 1
      st 1: sc in st 1
      st 2: sc in st 2
      st 3: sc in st 2
      st 4: sc in st 3
      st 5: sc in st 4
      st 6: sc in st 4
      st 7: sc in st 5
      st 8: sc in st 6
      st 9: sc in st 6
      join
    Round 3: 9 sts
      turning ch 1
      st 1: sc blo in st 1
      st 2: sc blo in st 2
      st 3: sc blo in st 3
      st 4: sc blo in st 4
      st 5: sc blo in st 5
      st 6: sc blo in st 6
      st 7: sc blo in st 7
      st 8: sc blo in st 8
      st 9: sc blo in st 9
      join
    Round 4: 9 sts
      st 1: ch 2 as hdc in st 1
      st 2: hdc in st 2
      st 3: hdc in st 3
      st 4: hdc in st 4
      st 5: hdc in st 5
      st 6: hdc in st 6
      st 7: hdc in st 7
      st 8: hdc in st 8
      st 9: hdc in st 9
      join
    Round 5: 9 sts
      turning ch 1
      st 1: sc blo in st 1
      st 2: sc blo in st 2
      st 3: sc blo in st 3
      st 4: sc blo in st 4
      st 5: sc blo in st 5
      st 6: sc blo in st 6
      st 7: sc blo in st 7
      st 8: sc blo in st 8
      st 9: sc blo in st 9
      join
    Round 6: 9 sts
      st 1: ch 2 as hdc in st 1
      st 2: hdc in st 2
      st 3: hdc in st 3
      st 4: hdc in st 4
      st 5: hdc in st 5
      st 6: hdc in st 6
      st 7: hdc in st 7
      st 8: hdc in st 8
      st 9: hdc in st 9
      join
    Round 7: 9 sts
      turning ch 1
      st 1: sc blo in st 1
      st 2: sc blo in st 2
      st 3: sc blo in st 3
      st 4: sc blo in st 4
      st 5: sc blo in st 5
      st 6: sc blo in st 6
      st 7: sc blo in st 7
      st 8: sc blo in st 8
      st 9: sc blo in st 9
      join

    """
  expect_list(input, CommandResult { stdout })
}

test "a repeated row grows with the row below, whatever count it stated" with scenarios {
  input = """
    Start: ch 3
    Row 1: ch 1, sc to end (3)
    Row 2: ch 1, inc, sc to last 1, inc (5)
    Rows 3-4: repeat row 2
    """
  stdout = """
    Start: 3 ch
    Row 1: 3 sts
      turning ch 1
      st 1: sc in ch 3
      st 2: sc in ch 2
      st 3: sc in ch 1
    Row 2: 5 sts
      turning ch 1
      st 1: sc in st 3
      st 2: sc in st 3
      st 3: sc in st 2
      st 4: sc in st 1
      st 5: sc in st 1
    Row 3: 7 sts
      turning ch 1
      st 1: sc in st 5
      st 2: sc in st 5
      st 3: sc in st 4
      st 4: sc in st 3
      st 5: sc in st 2
      st 6: sc in st 1
      st 7: sc in st 1
    Row 4: 9 sts
      turning ch 1
      st 1: sc in st 7
      st 2: sc in st 7
      st 3: sc in st 6
      st 4: sc in st 5
      st 5: sc in st 4
      st 6: sc in st 3
      st 7: sc in st 2
      st 8: sc in st 1
      st 9: sc in st 1

    """
  expect_list(input, CommandResult { stdout })
}

test "a line can name rows that a range or another such line gave" with scenarios {
  input = """
    Start: ch 3
    Rows 1-2: ch 1, sc to end
    Row 3: ch 3 as dc, dc to end
    Row 4: Repeat Row 1
    Row 5: ch 2, hdc to end
    Rows 6-9: repeat rows 3-5
    """
  stdout = """
    Start: 3 ch
    Row 1: 3 sts
      turning ch 1
      st 1: sc in ch 3
      st 2: sc in ch 2
      st 3: sc in ch 1
    Row 2: 3 sts
      turning ch 1
      st 1: sc in st 3
      st 2: sc in st 2
      st 3: sc in st 1
    Row 3: 3 sts
      st 1: ch 3 as dc in st 3
      st 2: dc in st 2
      st 3: dc in st 1
    Row 4: 3 sts
      turning ch 1
      st 1: sc in st 3
      st 2: sc in st 2
      st 3: sc in st 1
    Row 5: 3 sts
      turning ch 2
      st 1: hdc in st 3
      st 2: hdc in st 2
      st 3: hdc in st 1
    Row 6: 3 sts
      st 1: ch 3 as dc in st 3
      st 2: dc in st 2
      st 3: dc in st 1
    Row 7: 3 sts
      turning ch 1
      st 1: sc in st 3
      st 2: sc in st 2
      st 3: sc in st 1
    Row 8: 3 sts
      turning ch 2
      st 1: hdc in st 3
      st 2: hdc in st 2
      st 3: hdc in st 1
    Row 9: 3 sts
      st 1: ch 3 as dc in st 3
      st 2: dc in st 2
      st 3: dc in st 1

    """
  expect_list(input, CommandResult { stdout })
}

test "a repeated row that stops is named, at the line that has its instruction" with scenarios {
  input = """
    Start: ch 7
    Row 1: ch 1, sc to end
    Row 2: ch 1, dec, 3 sc, sc to end
    Row 3: ch 1, sc to end
    Rows 4-9: repeat rows 2-3
    """
  stdout = """
    Start: 7 ch
    Row 1: 7 sts
      turning ch 1
      st 1: sc in ch 7
      st 2: sc in ch 6
      st 3: sc in ch 5
      st 4: sc in ch 4
      st 5: sc in ch 3
      st 6: sc in ch 2
      st 7: sc in ch 1
    Row 2: 6 sts
      turning ch 1
      st 1: sc2tog in st 7 + st 6
      st 2: sc in st 5
      st 3: sc in st 4
      st 4: sc in st 3
      st 5: sc in st 2
      st 6: sc in st 1
    Row 3: 6 sts
      turning ch 1
      st 1: sc in st 6
      st 2: sc in st 5
      st 3: sc in st 4
      st 4: sc in st 3
      st 5: sc in st 2
      st 6: sc in st 1
    Row 4: 5 sts
      turning ch 1
      st 1: sc2tog in st 6 + st 5
      st 2: sc in st 4
      st 3: sc in st 3
      st 4: sc in st 2
      st 5: sc in st 1
    Row 5: 5 sts
      turning ch 1
      st 1: sc in st 5
      st 2: sc in st 4
      st 3: sc in st 3
      st 4: sc in st 2
      st 5: sc in st 1
    Row 6: 4 sts so far
      turning ch 1
      st 1: sc2tog in st 5 + st 4
      st 2: sc in st 3
      st 3: sc in st 2
      st 4: sc in st 1

    """
  stderr = "crochet-chart: line 3, column 25: stopped at \"sc\": "
    + "row 6 (repeat 1) needs 1 stitch here, but row 5 (5 sts) has 0 left\n"
  expect_list(input, CommandResult { exit_code: 1, stdout, stderr })
}

test "a repeating line's own count is checked on each of its rows" with scenarios {
  input = """
    Start: ch 4
    Row 1: ch 1, sc to end
    Row 2: ch 1, inc, sc to end (5)
    Rows 3-5: repeat row 2 (6)
    """
  stdout = """
    Start: 4 ch
    Row 1: 4 sts
      turning ch 1
      st 1: sc in ch 4
      st 2: sc in ch 3
      st 3: sc in ch 2
      st 4: sc in ch 1
    Row 2: 5 sts
      turning ch 1
      st 1: sc in st 4
      st 2: sc in st 4
      st 3: sc in st 3
      st 4: sc in st 2
      st 5: sc in st 1
    Row 3: 6 sts
      turning ch 1
      st 1: sc in st 5
      st 2: sc in st 5
      st 3: sc in st 4
      st 4: sc in st 3
      st 5: sc in st 2
      st 6: sc in st 1
    Row 4: 7 sts
      turning ch 1
      st 1: sc in st 6
      st 2: sc in st 6
      st 3: sc in st 5
      st 4: sc in st 4
      st 5: sc in st 3
      st 6: sc in st 2
      st 7: sc in st 1

    """
  stderr = "crochet-chart: line 4, column 24: stopped at \"(6)\": "
    + "row 4 makes 7 stitches, but the pattern says 6\n"
  expect_list(input, CommandResult { exit_code: 1, stdout, stderr })
}

test "a line can't name a row of its own" with scenarios {
  input = """
    Start: ch 4
    Row 1: ch 1, sc to end
    Row 2: ch 3 as dc, dc to end
    Rows 3-8: repeat rows 2-3
    """
  expect_list(input, refusal(2, "line 4, column 18: row 3 doesn't come before this line"))
}

// Returns the x where each symbol's first stroke starts.
fn starts_of(page: Printout) -> List<F64> {
  page.groups.flat_map(group => group.signs.map(sign => sign.shapes[0].points()[0].x))
}

test "the left-handed chart has mirrored positions and the same words" with scenarios {
  with_tool(() => {
    left_page = run_command("swatch.txt --left-handed").stdout
    left = printout.read_page(left_page)
    right = printout.read_page(run_command("swatch.txt").stdout)
    expect starts_of(right).size == 5 and starts_of(left) == starts_of(right).map(x => -x)
    (some(label), some(mirrored)) = (right.groups[1].label, left.groups[1].label) else {
      panic("row 1 has a label")
    }

    expect label.anchor == "start"
    expect (mirrored.at.x, mirrored.anchor, mirrored.text) == (-label.at.x, "end", "Row 1: 3 sts")
    expect left_page.contains(">Left-handed chart<") and not left_page.contains("scale(-")
  })
}

test "the command prints the very chart that the tests of svg measure" with scenarios {
  with_tool(() => {
    expect run_command("swatch.txt").stdout == svg_of(swatch)
    expect run_command("swatch.txt --left-handed").stdout == svg_of(swatch, is_left_handed: true)
  })
}
