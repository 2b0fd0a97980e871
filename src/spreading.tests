import ./helpers { fabric_of, in_rows }
import ./samples

fn pitches_of(text: Str) -> List<F64> { row_pitches(fabric_of(text).courses) }

test "only a ruffle or a gathered row changes the pitch" {
  plain = "Start: ch 60\nRow 1: dc to end\nRow 2: "
  expect pitches_of("{plain}[ch 5, skip 2, sc] to end") == [1.0, 1.0, 1.0]
  ruffle = pitches_of("{plain}3 dc in next to end")
  expect ruffle[1] > 2.0 and ruffle[2] == 1.0
  gathered = pitches_of("{plain}dc3tog to end")
  expect gathered[1] == 1.0 and gathered[2] > 1.5
}

type Legs = Int where 2 <= it <= 9
type Wide = cluster(Legs) | puff | popcorn
data WideRow { kind: samples.Counted, wide: Wide, plain_between: samples.Few? }
type WideRows = List<WideRow> where it.size <= 12

fn WideRow.words(self) -> Text {
  name = @kind.abbreviation
  wide = match @wide {
    :cluster(legs) => "{name}{legs}tog in next"
    :puff => "puff"
    :popcorn => "popcorn"
  }

  if @plain_between is some(count) { "[{wide}, {count} {name}] to end" } else { "{wide} to end" }
}

test "wide stitches hand nothing on to the rows above them" (rows: WideRows, twelves: samples.Few) {
  pairs = rows.flat_map(row => [row.words(), "sc to end"])
  pitches = pitches_of(in_rows(12 * twelves, ["sc to end"] + pairs))
  for plain in 1..pitches.size by 2 { expect pitches[plain] == pitches[0] }
}

// These pitches are for the rows that aren't blocked, such as those above rounded corners.
test "a set of rows that comes back to its count is spread no more for being repeated" (
  swells: samples.Swells,
  twelves: samples.Few,
) {
  lines = swells.flat_map(swell => swell.lines())
  set = in_rows(12 * twelves + 1, lines)
  widest = [3, 12].map(times => {
    repeat = "Rows {lines.size + 1}-{times * lines.size}: repeat rows 1-{lines.size}"
    pitches_of(set + repeat).max() else panic("there are rows")
  })

  expect widest[1] < 1.01 * widest[0]
}

test "a row that leaves most of the one below unworked is spread no more for being repeated" {
  expect pitches_of("Start: ch 9\nRows 1-12: 20 sc in next")[0]
    == pitches_of("Start: ch 9\nRows 1-2: 20 sc in next")[0]
}
