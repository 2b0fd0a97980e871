import cli
import io
import ./fabric { Fabric }
import ./listing
import ./pattern
import ./svg

// Turns a written crochet pattern into a symbol chart.
data Options {
  file: cli.File?,    // the pattern, or else standard input
  out: cli.File?,     // save to this file instead of printing
  left_handed: Bool,  // mirror the chart
  list: Bool,         // say what each stitch is made into, instead of drawing it
}

Options is cli.Cli { file as "PATTERN", out as "-o --out" }

const program = "crochet-chart"
const chart_stopped: u8 = 1
const bad_input: u8 = 2
const output_lost: u8 = 3

fn main() -> u8 {
  claim before io.save_or_print(_, _) { would_overwrite returned false }

  options = cli.read<Options>(program) catch e { return cli.report(e) }
  bytes = io.reader_or_stdin(options.file?.path()).read_all() catch e {
    return complain(bad_input, e.unquoted())
  }

  text = bytes.utf8() else return complain(bad_input, "the pattern isn't UTF-8 text")
  written = pattern.parse(text) catch e {
    return complain(bad_input, "line {e.line}, column {e.column}: {e.message}")
  }

  work = fabric.work(written) catch e {
    limit = "the limit is {fabric.max_size.with_commas()} stitches and chains"
    return complain(bad_input, "line {e.line}: the chart would be too large: {limit}")
  }

  if would_overwrite(options, bytes) catch e { return complain(output_lost, e.unquoted()) } {
    return cli.report(cli.invalid(program, "--out would overwrite the pattern"))
  }

  output = if options.list {
    listing.list_stitches(work)
  } else {
    svg.picture_of(work, options.left_handed)
  }

  io.save_or_print(options.out?.path(), add => add(output)) catch e {
    return complain(output_lost, e.unquoted())
  }

  report(work)
}

fn would_overwrite(options: Options, written: [u8]) -> Bool {
  out = options.out else return false
  if options.file is some(file) and io.is_same_file(file.path(), out.path()) { return true }

  // Even a pattern with a name may have come through a pipe, so its file is known by what it holds.
  io.stat(out.path()) is some(found)
    and found.kind is :file
    and found.size == written.size
    and io.read(out.path()) == written
}

fn report(work: Fabric) -> u8 {
  for remark in work.remarks() { io.print_error("{program}: note: {remark}") }
  stop = work.stop else return 0
  place = "line {stop.line}, column {stop.column}"
  complain(chart_stopped, "{place}: stopped at \"{stop.instruction}\": {stop.reason}")
}

fn complain(exit_code: u8, message: Str) -> u8 {
  io.print_error("{program}: {message}")
  exit_code
}
