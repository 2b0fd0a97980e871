// These tests run the real main on a simulated machine, to check its options, files and exit codes.
// Those in command/ use the same helpers to check what it makes of each part of the notation.
import server/scenarios { CommandResult, read_file, run_command, write_file }
import ./helpers { svg_of }
import ./printout { Printout }

const swatch = "Start: ch 2\nRow 1: sc, inc\n"
pub const swatch_listing = """
  Start: 2 ch
  Row 1: 3 sts
    st 1: sc in ch 2
    st 2: sc in ch 1
    st 3: sc in ch 1

  """

pub fn with_tool(scene: fn()) {
  scenarios.run(main, autostart: false, files: [("swatch.txt", swatch)], scene)
}

pub fn expect_list(input: Str, expected: CommandResult) {
  with_tool(() => { expect run_command("--list", input: input) == expected })
}

pub fn refusal(exit_code: Int, message: Str) -> CommandResult {
  CommandResult { exit_code, stderr: "crochet-chart: {message}\n" }
}

test "the pattern comes from a file or standard input, and is printed or saved" with scenarios {
  with_tool(() => {
    expect run_command("swatch.txt --list") == CommandResult { stdout: swatch_listing }
    expect run_command("--list", input: swatch) == CommandResult { stdout: swatch_listing }
    expect run_command("swatch.txt --list -o out") == CommandResult {}
    expect read_file("out") == swatch_listing
  })
}

test "a pattern that stops gives what came before, says where, and exits with 1" with scenarios {
  with_tool(() => {
    expect run_command("--list", input: "{swatch}Row 2: dc, 3 dc\nRow 3: sc") == CommandResult {
      exit_code: 1,
      stdout: "{swatch_listing}Row 2: 1 st so far\n  st 1: dc in st 3\n",
      stderr: "crochet-chart: line 3, column 12: stopped at \"3 dc\": "
        + "row 2 needs 3 stitches here, but row 1 (3 sts) has 2 left\n",
    }
  })
}

test "stitches that are left over get a note, and aren't an error" with scenarios {
  with_tool(() => {
    result = run_command("", input: "{swatch}Row 2: 2 dc")
    expect result.exit_code == 0
    expect result.stderr == "crochet-chart: note: row 2 leaves 1 stitch unworked\n"
  })
}

test "bad input is refused, and nothing is written" with scenarios {
  with_tool(() => {
    write_file("latin", [u8(0xe9)])
    expect run_command("missing") == refusal(2, "missing: no such file or folder")
    expect run_command("latin") == refusal(2, "the pattern isn't UTF-8 text")
    expect run_command("-o out", input: "Start: ch 5\nRow 1: sc x")
      == refusal(2, "line 2, column 12: expected a number")
    expect read_file("out") is none
    expect run_command("swatch.txt -o swatch.txt").exit_code == 2
    expect read_file("swatch.txt") == swatch
  })
}

test "a pattern that comes from standard input isn't overwritten" with scenarios {
  with_tool(() => {
    expect run_command("-o swatch.txt", input: swatch)
      == refusal(2, "--out would overwrite the pattern (see --help)")
    expect read_file("swatch.txt") == swatch
  })
}

test "-o refuses a file just when it holds the pattern's text, however that's given" (
  comment: Text,
  other: List<u8>,
) with scenarios {
  text = "{swatch}# {comment.lines().join(" ")}"
  held =
    each(copy text.bytes, concat([text, other]), text.replace("inc", "dec").into_bytes(), other)
  with_tool(() => {
    write_file("pattern", text)
    write_file("out", held)
    result = run_command("{each("pattern", "")} --list -o out", input: text)
    if held == text.bytes {
      expect result == refusal(2, "--out would overwrite the pattern (see --help)")
      expect read_file("out") == text
    } else {
      expect result == CommandResult {}
      expect read_file("out") == swatch_listing
    }
  })
}

test "output that can't be saved exits with 3" with scenarios {
  with_tool(() => {
    result = run_command("swatch.txt -o nowhere/out")
    expect result.exit_code == 3 and result.stdout == "" and result.stderr.contains("nowhere")
  })
}

test "the chart is an SVG, and one that stops is still saved" with scenarios {
  with_tool(() => {
    expect run_command("swatch.txt").stdout.starts_with("<svg ")
    expect run_command("-o out", input: "{swatch}Row 2: 4 dc").exit_code == 1
    expect (read_file("out") else "").contains("row 2 needs 4 stitches here")
  })
}

test "a round that stops just after a slip stitch in the ring is still charted" with scenarios {
  with_tool(() => {
    input = "Start: magic ring\nRound 1: sl st in ring, 6 sc blo in ring"
    result = run_command("", input: input)
    expect result.exit_code == 1 and result.stdout.starts_with("<svg ")
    expect result.stderr.contains("stopped at \"6 sc blo in ring\"")
    expect result.stderr.contains("no loop")
    expect run_command("-o chart.svg", input: input) == CommandResult { ..result, stdout: "" }

    // It has the ring, the slip stitch's dot and the stop's mark.
    page = printout.read_page(read_file("chart.svg") else panic("it was saved"))
    expect page.groups.size == 2 and page.flag is not none
    expect page.groups.all(group => group.signs is [sign] and sign.shapes is [:circle(_, _)])
  })
}

// Returns the x where each symbol's first stroke starts.
fn starts_of(page: Printout) -> List<F64> {
  page.groups.flat_map(group => group.signs.map(sign => sign.shapes[0].points()[0].x))
}

test "the left-handed chart has mirrored positions and the same words" with scenarios {
  with_tool(() => {
    left_page = run_command("swatch.txt --left-handed").stdout
    left = printout.read_page(left_page)
    right = printout.read_page(run_command("swatch.txt").stdout)
    expect starts_of(right).size == 5 and starts_of(left) == starts_of(right).map(x => -x)
    (some(label), some(mirrored)) = (right.groups[1].label, left.groups[1].label) else {
      panic("row 1 has a label")
    }

    expect label.anchor == "start"
    expect (mirrored.at.x, mirrored.anchor, mirrored.text) == (-label.at.x, "end", "Row 1: 3 sts")
    expect left_page.contains(">Left-handed chart<") and not left_page.contains("scale(-")
  })
}

test "the list is the same for the left hand" with scenarios {
  input = """
    Start: ch 6, join
    Round 1: ch 1, sc around, join
    Round 2: ch 1, 4 sc
    Round 3: ch 1, dec x2
    """
  stdout = """
    Start: 6 ch
    Round 1: 6 sts
      turning ch 1
      st 1: sc in ch 1
      st 2: sc in ch 2
      st 3: sc in ch 3
      st 4: sc in ch 4
      st 5: sc in ch 5
      st 6: sc in ch 6
      join
    Round 2: 4 sts
      turning ch 1
      st 1: sc in st 1
      st 2: sc in st 2
      st 3: sc in st 3
      st 4: sc in st 4
    Round 3: 2 sts
      turning ch 1
      st 1: sc2tog in st 1 + st 2
      st 2: sc2tog in st 3 + st 4

    """
  stderr = "crochet-chart: note: round 2 leaves 2 stitches unworked\n"
  with_tool(() => {
    expect run_command(each("--list", "--list --left-handed"), input: input)
      == CommandResult { stdout, stderr }
  })
}

test "the command prints the very chart that the tests of svg measure" with scenarios {
  with_tool(() => {
    expect run_command("swatch.txt").stdout == svg_of(swatch)
    expect run_command("swatch.txt --left-handed").stdout == svg_of(swatch, is_left_handed: true)
  })
}
