// Checks from its SVG that a blanket is charted flat. A stitch is 100 units wide, and y points
// down.
import ./feet
import ./helpers { fabric_of, in_rows, in_turn, printout_of }
import ./printout { Sign }
import ./samples { Counted, Few }
import ./translation

// Each leg of a stitch is drawn from its foot, and comes before its other strokes.
fn is_above_its_feet(sign: Sign, legs: Int) -> Bool {
  head = feet.head_of(sign)
  sign.shapes[..legs].all(leg => head.y < leg.points()[0].y)
}

// Returns the width of the widest row.
fn expect_flat(text: Str, is_left_handed: Bool) -> F64 {
  work = fabric_of(text)
  expect work.stop is none and work.remarks().is_empty()
  page = printout_of(text, is_left_handed)
  var widths = List<F64>()
  for number in 1..page.groups.size {
    forward = if (number % 2 == 1) == is_left_handed { 1.0 } else { -1.0 }
    var along = List<F64>()
    for index, stitch in work.courses[number].stitches {
      sign = page.groups[number].signs[index]
      if sign.class != "stitch" { continue }
      expect is_above_its_feet(sign, stitch.feet.size)
      along.push(forward * feet.head_of(sign).x)
    }

    for next in 1..along.size { expect along[next] - along[next - 1] >= 50.0 }
    widths.push(along[along.size - 1] - along[0])
  }

  expect widths.all(wide => widths.all(narrow => wide <= 1.25 * narrow))
  feet.expect_feet(page, translation.rows_of(work), is_round: false)
  widths.max() else panic("a blanket has rows")
}

const plain = "ch 1, sc to end"

// Row 1 is plain, and the rest take each of `lines` in turn.
fn blanket(chains: Int, rows: Int, lines: [Text]) -> Text {
  in_rows(chains, [plain] + in_turn(lines, rows - 1))
}

test "rows of clusters lie flat" {
  (chains, rows) = each((21, 8), (61, 40))
  lines: List<Text> = ["ch 3 as dc, dc3tog in next to last 1, dc", plain]
  _ = expect_flat(blanket(chains, rows, lines), each(false, true))
}

test "bobbles lie flat" {
  (bobble, chains, rows) = each(("dc5tog", 31, 20), ("dc4tog", 61, 40), ("tr5tog", 31, 20))
  lines: List<Text> = ["ch 1, sc, [{bobble} in next, sc] to end", plain]
  _ = expect_flat(blanket(chains, rows, lines), each(false, true))
}

test "waves lie flat" {
  low = "ch 1, 4 sc, [4 dc, 4 sc] to end"
  high = "ch 3 as dc, 3 dc, [4 sc, 4 dc] to end"
  _ = expect_flat(blanket(28, 20, [low, low, high, high]), each(false, true))
}

test "fans that the next row closes lie flat, and at most twice as wide as they are" {
  lines: List<Text> = [
    "ch 1, sc, [5 dc in next, sc] to end",
    "ch 1, sc, [ch 1, dc5tog, ch 1, sc] to end",
    plain,
  ]

  expect expect_flat(blanket(61, each(3, 4, 5, 24), lines), each(false, true)) <= 36200.0
}

// Each motif leaves as many stitches as it finds, so any of them can follow any other.
type Motif =
  | solid(Counted)
  | clusters(Counted, legs: Legs, between: Few?)
  | slanted(Counted, Few)
  | waves(low: Counted, high: Counted, Few)
  | primrose
  | shells(Counted, Few)
  | mesh(Counted, skipped: Few, slack: Few)
  | ripple(Counted, Few)
  | texture

type Legs = Int where 2 <= it <= 6
type Width = Int where 12 <= it <= 30
type Height = Int where 1 <= it <= 24
type Motifs = List<Motif> where 1 <= it.size <= 3

// Repeats something that uses `size` stitches as often as it fits between two edge stitches.
fn across(width: Width, size: Int, repeat: Str) -> Text {
  "ch 1, sc, [{repeat}] x{(width - 2) / size}, sc to end"
}

// Works back over a row that `across` wrote, which has a chain space in each repeat.
fn back(width: Width, size: Int, repeat: Str, last: Str) -> Text {
  times = (width - 2) / size
  "ch 1, {width - 1 - size * times} sc, [{repeat}] x{times}, {last}"
}

fn Motif.lines(self, width: Width) -> List<Text> {
  match self {
    :solid(kind) => ["ch 1, {kind.abbreviation} to end"]
    :clusters(kind, legs, between) => {
      gap = if between is some(count) { ", {count} sc" } else { "" }
      [across(width, 1 + (between else 0), "{kind.abbreviation}{legs}tog in next{gap}"), plain]
    }
    :slanted(kind, count) => [
      across(width, count + 1, "(sc, {count} {kind.abbreviation}) in next, skip {count}"),
    ]
    :waves(low, high, count) => {
      (a, b) = ("{count + 1} {low.abbreviation}", "{count + 1} {high.abbreviation}")
      [
        across(width, 2 * count + 2, "{a}, {b}"),
        plain,
        across(width, 2 * count + 2, "{b}, {a}"),
        plain,
      ]
    }
    :primrose => [
      across(width, 3, "skip 1, (sc, ch 2, sc) in next, skip 1"),
      back(width, 3, "3 dc in sp", "skip 1, sc"),
    ]
    :shells(kind, half) => {
      shell = "skip {half}, {2 * half + 1} {kind.abbreviation} in next, skip {half}, sc"
      [across(width, 2 * half + 2, shell), plain]
    }
    :mesh(kind, skipped, slack) => [
      across(width, skipped + 1, "ch {skipped + slack - 1}, skip {skipped}, {kind.abbreviation}"),
      back(width, skipped + 1, "dc, {skipped} dc in sp", "sc"),
    ]
    :ripple(kind, count) => {
      (name, side) = (kind.abbreviation, "{count} {kind.abbreviation}")
      [across(width, 2 * count + 4, "{name}2tog, {side}, {name} inc, {side}, {name}")]
    }
    :texture => [across(width, 4, "puff, fpdc, popcorn, sc blo"), plain]
  }
}

test "any blanket of everyday stitches lies flat" (
  motifs: Motifs,
  width: Width,
  rows: Height,
  is_left_handed: Bool,
) {
  lines = motifs.flat_map(motif => motif.lines(width))
  _ = expect_flat(blanket(width, rows, lines), is_left_handed)
}

test "any set of rows that comes back to its count lies flat, at one width however it's repeated" (
  swells: samples.Swells,
  twelves: Few,
  extra_rows: Height,
) {
  set_time_limit(120s)
  lines = swells.flat_map(swell => swell.lines())
  (chains, twice) = (12 * twelves + 1, 1 + 2 * lines.size)
  short = expect_flat(blanket(chains, twice, lines), false)
  long = expect_flat(blanket(chains, twice + extra_rows, lines), false)
  expect (long - short).abs() < 0.05 * short
}

test "a sampler that ends on its fullest row lies flat" {
  motifs = [Motif.primrose, :slanted(:single, 1), :mesh(:double_treble, 2, 3)]
  _ = expect_flat(blanket(14, 5, motifs.flat_map(motif => motif.lines(14))), false)
}

fn rows_of_signs(text: Str) -> List<List<Sign>> {
  page = printout_of(text)
  page.groups[1..].map(group => group.signs.filter(sign => sign.class == "stitch"))
}

// How far a row's highest head is above its lowest.
fn unevenness(row: [Sign]) -> F64 {
  ys = row.map(sign => feet.head_of(sign).y).sorted_by(y => y)
  ys[ys.size - 1] - ys[0]
}

test "a panel of tall stitches doesn't outgrow the plain ones beside it" {
  panel = each("[dc5tog in next, sc] x7", "[(sc, 2 dc) in next, skip 2] x5")
  rows = rows_of_signs(blanket(31, 40, ["ch 1, sc, {panel}, sc to end", plain]))
  expect rows.all(row => unevenness(row) < 220.0)  // That's one dc.
}

test "a ripple zigzags in every row, even with plain rows between those that shape it" {
  (motif, stripe) = each(
    ("sc2tog, 3 sc, 2 inc, 3 sc, sc2tog", 0),
    ("dc2tog, 3 dc, 2 dc inc, 3 dc, dc2tog", 0),
    ("skip 3, 3 dc in gap, skip 3, 6 dc in gap, skip 3, 3 dc in gap, skip 3", 0),
    ("3 dc2tog, 6 dc inc, 3 dc2tog", 3),
  )
  var lines: List<Text> = ["[{motif}] to end"]
  lines.grow_by(stripe, plain)
  rows = rows_of_signs(blanket(36, 21, lines))
  expect rows[1..].all(row => unevenness(row) > 120.0)
}

test "a cluster doesn't touch its neighbors, however many legs it has" {
  motif = "{each("dc", "tr")}{each(2..=9)}tog in next{each("", ", sc", ", 3 sc")}"
  for row in rows_of_signs(blanket(13, 6, ["ch 1, sc, [{motif}] to end", plain])) {
    spans = row.map(sign => sign.span()).sorted_by(((left, _)) => left)
    for next in 1..spans.size { expect spans[next].0 - spans[next - 1].1 > 7.0 }
  }
}

test "loops still arch in a blanket that's spread out for its clusters or its shells" {
  (wide, narrow) = each(
    ("dc5tog in next to end", plain),
    ("sc, [skip 1, 5 dc in next, skip 1, sc] to end", "sc, [skip 1, 3 sc, skip 1, sc] to end"),
  )
  text = blanket(25, 5, [wide, narrow, plain, "sc, [ch 5, skip 3, sc] to end"])
  page = printout_of(text)
  tops = feet.heads_of(page.groups[5])
  for at in 0..36 by 6 {
    expect tops[at + 3].y < (tops[at].y + tops[at + 6].y) / 2.0 - 90.0
  }
}
