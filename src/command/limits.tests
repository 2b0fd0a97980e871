// What the command does at the limits on a chart's size and on the depth of brackets.
import server/scenarios { CommandResult, read_file, run_command, write_file }
import /src/main { expect_list, refusal, swatch_listing, with_tool }

fn too_large(line: Int) -> CommandResult {
  refusal(2, "line {line}: the chart would be too large: the limit is 250,000 stitches and chains")
}

test "a runaway count is refused, and nothing is printed or saved" with scenarios {
  input = "Start: magic ring\nRound 1: 66666666 sc in ring\n"
  with_tool(() => {
    write_file("kept", "an earlier chart")
    expect run_command(each("--list", "", "-o new", "-o kept", "--list -o kept"), input: input)
      == too_large(2)
    expect read_file("new") is none
    expect read_file("kept") == "an earlier chart"
  })
}

test "a chart can be just as large as the limit" with scenarios {
  input = """
    Start: ch 249993
    Row 1: ch 3 as dc, dc3tog, sl st
    """
  stdout = """
    Start: 249993 ch
    Row 1: 2 sts
      st 1: ch 3 as dc in ch 249993
      st 2: dc3tog in ch 249992 + ch 249991 + ch 249990
      sl st in ch 249989

    """
  stderr = "crochet-chart: note: row 1 leaves 249,988 stitches unworked\n"
  expect_list(input, CommandResult { stdout, stderr })
}

test "a chart that's one chain over the limit is refused" with scenarios {
  input = "Start: ch 249993\nRow 1: ch 3 as dc, dc3tog, sl st, ch 1\n"
  expect_list(input, too_large(2))
}

test "toward the limit a puff counts 3, a picot 4 and a popcorn 5" with scenarios {
  start = "Start: magic ring\nRound 1: (popcorn, picot, puff) in ring x20833"
  with_tool(() => {
    expect run_command("--list", input: "{start}, 5 sc in ring\n") == too_large(2)
    expect run_command("--list", input: "{start}, 4 sc in ring\n").exit_code == 0
  })
}

fn nested(depth: Int) -> Text {
  (open, close) = each(("[", "]"), ("(", ")"), ("[", "] x1"), ("[", "] to end"))
  "Start: ch 2\nRow 1: {open.repeat(depth)}sc, inc{close.repeat(depth)}"
}

test "brackets that nest too deep are refused, and don't crash the command" with scenarios {
  refused = refusal(2, "line 2, column 109: brackets can't nest more than 100 deep")
  expect_list(nested(each(200_000, 101)), refused)
}

test "brackets can nest 100 deep" with scenarios {
  expect_list(nested(100), CommandResult { stdout: swatch_listing })
}
