// These tests run the real main on a simulated machine.
import server/scenarios { CommandResult, read_file, run_command, write_file }

const swatch = "Start: ch 2\nRow 1: sc, inc\n"
const swatch_listing = """
  Start: 2 ch
  Row 1: 3 sts
    st 1: sc in ch 2
    st 2: sc in ch 1
    st 3: sc in ch 1

  """

fn with_tool(scene: fn()) {
  scenarios.run(main, autostart: false, files: [("swatch.txt", swatch)], scene)
}

fn refusal(exit_code: Int, message: Str) -> CommandResult {
  CommandResult { exit_code, stderr: "crochet-chart: {message}\n" }
}

test "the pattern comes from a file or standard input, and is printed or saved" with scenarios {
  with_tool(() => {
    expect run_command("swatch.txt --list") == CommandResult { stdout: swatch_listing }
    expect run_command("--list", input: swatch) == CommandResult { stdout: swatch_listing }
    expect run_command("swatch.txt --list -o out") == CommandResult {}
    expect read_file("out") == swatch_listing
  })
}

test "a pattern that stops gives what came before, says where, and exits with 1" with scenarios {
  with_tool(() => {
    expect run_command("--list", input: "{swatch}Row 2: dc, 3 dc\nRow 3: sc") == CommandResult {
      exit_code: 1,
      stdout: "{swatch_listing}Row 2: 1 st so far\n  st 1: dc in st 3\n",
      stderr: "crochet-chart: line 3, column 12: stopped at \"3 dc\": "
        + "row 2 needs 3 stitches here, but row 1 (3 sts) has 2 left\n",
    }
  })
}

test "stitches that are left over get a note, and aren't an error" with scenarios {
  with_tool(() => {
    result = run_command("", input: "{swatch}Row 2: 2 dc")
    expect result.exit_code == 0
    expect result.stderr == "crochet-chart: note: row 2 leaves 1 stitch unworked\n"
  })
}

test "bad input is refused, and nothing is written" with scenarios {
  with_tool(() => {
    write_file("latin", [u8(0xe9)])
    expect run_command("missing") == refusal(2, "missing: no such file or folder")
    expect run_command("latin") == refusal(2, "the pattern isn't UTF-8 text")
    expect run_command("-o out", input: "Start: ch 5\nRow 1: sc x")
      == refusal(2, "line 2, column 12: expected a number")
    expect read_file("out") is none
    expect run_command("swatch.txt -o swatch.txt").exit_code == 2
    expect read_file("swatch.txt") == swatch
  })
}

test "output that can't be saved exits with 3" with scenarios {
  with_tool(() => {
    expect run_command("swatch.txt -o nowhere/out").exit_code == 3
  })
}

test "the chart is an SVG, and one that stops is still saved" with scenarios {
  with_tool(() => {
    expect run_command("swatch.txt").stdout.starts_with("<svg ")
    expect run_command("-o out", input: "{swatch}Row 2: 4 dc").exit_code == 1
    expect (read_file("out") else "").contains("row 2 needs 4 stitches here")
  })
}

// Returns the x of the start of each stitch's path, and each label's x, anchor and words.
fn parts_of(page: Str) -> (List<Int>, List<(Int, Text, Text)>) {
  inside = between(page, "<g id=\"chart\"", "<g id='key'")
  xs = inside.lines()
    .filter(line => line.starts_with("<path"))
    .map(line => number_in(line, "d='M", " "))
  labels = inside.lines().filter(line => line.starts_with("<text")).map(line => {
    (number_in(line, " x='", "'"), between(line, "anchor='", "'"), between(line, ">", "<"))
  })

  (xs, labels)
}

fn between(text: Str, before: Str, after: Str) -> Text {
  (text.cut_text(before).1 else panic("no {before}")).cut_text(after).0
}

fn number_in(text: Str, before: Str, after: Str) -> Int {
  between(text, before, after).to_int() else panic("no number after {before}")
}

test "the left-handed chart has mirrored positions and the same words" with scenarios {
  with_tool(() => {
    left_page = run_command("swatch.txt --left-handed").stdout
    (left, left_labels) = parts_of(left_page)
    (right, right_labels) = parts_of(run_command("swatch.txt").stdout)
    expect right.size == 5 and left == right.map(x => -x)
    expect right_labels[1].1 == "start"
    expect left_labels[1] == (-right_labels[1].0, "end", "Row 1: 3 sts")
    expect left_page.contains(">Left-handed chart<") and not left_page.contains("scale(-")
  })
}
