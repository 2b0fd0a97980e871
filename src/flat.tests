// Checks from its SVG that a blanket is charted flat. A stitch is 100 units wide, and y points
// down.
import ./fabric
import ./feet
import ./pattern
import ./printout { Sign }
import ./svg
import ./translation

// Each leg of a stitch is drawn from its foot, and comes before its other strokes.
fn is_above_its_feet(sign: Sign, legs: Int) -> Bool {
  head = feet.head_of(sign)
  sign.shapes[..legs].all(leg => head.y < leg.points()[0].y)
}

fn expect_flat(text: Str, is_left_handed: Bool) {
  work = fabric.work(pattern.parse(text))
  expect work.stop is none and work.remarks().is_empty()
  page = printout.read_page(svg.picture_of(work, is_left_handed))
  var widths = List<F64>()
  for number in 1..page.groups.size {
    forward = if (number % 2 == 1) == is_left_handed { 1.0 } else { -1.0 }
    var along = List<F64>()
    for index, stitch in work.courses[number].stitches {
      sign = page.groups[number].signs[index]
      if sign.class != "stitch" { continue }
      expect is_above_its_feet(sign, stitch.feet.size)
      along.push(forward * feet.head_of(sign).x)
    }

    for next in 1..along.size { expect along[next] - along[next - 1] >= 50.0 }
    widths.push(along[along.size - 1] - along[0])
  }

  expect widths.all(wide => widths.all(narrow => wide <= 1.25 * narrow))
  feet.expect_feet(page, translation.rows_of(work), is_round: false)
}

const plain = "ch 1, sc to end"

// Row 1 is plain, and the rest take each of `lines` in turn.
fn blanket(chains: Int, rows: Int, lines: [Text]) -> Text {
  var text = "Start: ch {chains}\nRow 1: {plain}\n"
  for number in 2..=rows {
    text.add("Row {number}: {lines[(number - 2) % lines.size]}\n")
  }

  text
}

test "rows of clusters lie flat" {
  (chains, rows) = each((21, 8), (61, 40))
  lines: List<Text> = ["ch 3 as dc, dc3tog in next to last 1, dc", plain]
  expect_flat(blanket(chains, rows, lines), each(false, true))
}

test "bobbles lie flat" {
  (bobble, chains, rows) = each(("dc5tog", 31, 20), ("dc4tog", 61, 40), ("tr5tog", 31, 20))
  lines: List<Text> = ["ch 1, sc, [{bobble} in next, sc] to end", plain]
  expect_flat(blanket(chains, rows, lines), each(false, true))
}

test "waves lie flat" {
  low = "ch 1, 4 sc, [4 dc, 4 sc] to end"
  high = "ch 3 as dc, 3 dc, [4 sc, 4 dc] to end"
  expect_flat(blanket(28, 20, [low, low, high, high]), each(false, true))
}
