import vectors { vec2 }
import ./feet
import ./helpers { fabric_of, in_rows, in_turn, printout_of, svg_of }
import ./model
import ./network { Vector }
import ./printout { Group, Printout, Shape, Sign, Words }
import ./samples { Draft, Sample, Step }
import ./stitches { Grip }
import ./translation

const crown = "Start: ring\nRound 1: 6 sc in ring\nRound 2: inc x6\nRound 3: [sc, ch, inc] x6\n"

test "rounds alternate in color, and each has its count and one symbol for each stitch" {
  text = svg_of(crown)
  rounds = text.split_text("<g class='course'").list()[2..]
  expect rounds.map(round => round.count("class='stitch'")) == [6, 12, 18]
  expect rounds.map(round => round.starts_with(" stroke='#1c3a63'")) == [true, false, true]
  expect rounds[1].starts_with(" stroke='#c8571b'")
  expect text.contains(each(">Round 1: 6 sts<", ">Round 2: 12 sts<", ">Round 3: 18 sts, 6 sps<"))
}

test "the key has just the symbols that are used" {
  work = fabric_of("Start: ch 4\nRow 1: dc2tog, dc3tog in next, sc")
  expect legend.entries(work).map(entry => entry.meaning)
    == ["chain (ch)", "single crochet (sc)", "2 dc worked together", "cluster of 3 dc"]
}

test "the key names each textured symbol that's used, and not the plain ones that it's made of" {
  work = fabric_of("Start: ch 3\nRow 1: puff, picot, popcorn, sc blo\nRow 2: fpdc")
  expect legend.entries(work).map(entry => entry.meaning) == [
    "chain (ch)",
    "picot of 3 ch (picot)",
    "back loop single crochet (sc blo)",
    "puff stitch (puff)",
    "popcorn of 5 dc (popcorn)",
    "front post double crochet (fpdc)",
  ]
}

test "a title can't break the page" {
  text = svg_of("Title: <Mom & me>\u{1}\n{crown}")
  expect text.contains("&lt;Mom &amp; me&gt;")
  expect not text.contains("\u{1}")
}

test "a chart that stops says why, and marks the place" {
  text = svg_of("{crown}Round 4: sc, 18 sc")
  expect text.contains("round 4 needs 18 stitches here, but round 3 (18 sts, 6 sps) has 17 left.")
  expect text.contains("id='stop'") and text.contains(">Round 4: 1 st so far<")
}

const examples = embed "../examples/"

fn example_texts() -> List<Text> { examples.map(((_, bytes)) => bytes.utf8_lossy()) }

fn flipped(point: Vector) -> Vector { vec2(-point.x, point.y) }

fn flipped_shape(shape: Shape) -> Shape {
  match shape {
    :line(from, to) => :line(flipped(from), flipped(to))
    :curve(from, control, to) => :curve(flipped(from), flipped(control), flipped(to))
    :oval(from, to, half_width) => :oval(flipped(from), flipped(to), half_width)
    :circle(center, radius) => :circle(flipped(center), radius)
    :bow(from, low, high, to) => :bow(flipped(from), flipped(low), flipped(high), flipped(to))
    :hook(from, dip, _, _) => :line(flipped(from), flipped(dip))
  }
}

// A hook isn't reversed, so only where it starts and the way that it sets off have a mirror image.
fn without_curl(shape: Shape) -> Shape {
  if shape is :hook(from, dip, _, _) { :line(from, dip) } else { shape }
}

fn changed_signs(group: Group, change: fn(Shape) -> Shape) -> List<Sign> {
  group.signs.map(sign => Sign { ..sign, shapes: sign.shapes.map(change) })
}

fn flipped_label(label: Words) -> Words {
  anchor = match label.anchor[..] {
    "start" => "end"
    "end" => "start"
    else => "middle"
  }

  Words { ..label, at: flipped(label.at), anchor }
}

fn expect_mirror_images(text: Str) {
  right = printout_of(text)
  left = printout_of(text, is_left_handed: true)
  expect left.groups.size == right.groups.size and left.flag == right.flag.map(flipped)
  for number, group in right.groups {
    other = left.groups[number]
    expect Group { ..other, signs: changed_signs(other, without_curl) } == Group {
      ..group,
      signs: changed_signs(group, flipped_shape),
      label: group.label.map(flipped_label),
    }
  }

  var captions = left.captions.map(words => words.text)
  _ = captions.remove(captions.find("Left-handed chart") else panic("it doesn't say which hand"))
  expect captions == right.captions.map(words => words.text)
}

test "the left-handed SVG is the mirror image, with the same words" (sample: Sample) {
  expect_mirror_images(model.fitted(sample.draft(), 3).text())
}

test "each example's left-handed SVG is its mirror image" {
  expect_mirror_images(each(example_texts()))
}

fn expect_feet_of_model(draft: Draft) {
  expected = model.outcome_of(draft) else panic("a fitted draft can be read")
  page = printout_of(draft.text(), each(false, true))
  expect page.groups.map(group => group.signs.count(sign => sign.class == "stitch"))
    == expected.rows.map(row => row.made.count(model.is_stitch))
  feet.expect_feet(page, expected.rows, draft.is_round())
}

test "in the SVG, every foot points to the place that the slow model finds" (sample: Sample) {
  expect_feet_of_model(model.fitted(sample.draft(), 3))
}

test "in the SVG, mesh that starts in a loop has its feet where the slow model finds them" {
  mesh = Step.repeat([:chains(3), :fan(1, :single, :space)], :to_end)
  steps = samples.every_start_in_loop() + [samples.every_move_in_loop(), mesh]
  expect_feet_of_model(samples.above_loops(steps))
}

test "in each example's SVG, every foot points to its place" {
  text = each(example_texts())
  (work, page) = (fabric_of(text), printout_of(text, each(false, true)))
  feet.expect_feet(page, translation.rows_of(work), work.start.form() is :rounds)
}

fn places_of(made: model.Made) -> Int { made.feet.chunks_by(foot => foot).size }

// The class of a stitch's path, and the shapes in it. Each leg of a post has a slash for each yarn
// over, and they share one bar, but a single crochet only has a cross on each leg. A grip has
// a mark for each place.
fn standard_symbol(made: model.Made) -> Text {
  legs = made.feet.size
  plain = match made.symbol {
    :foundation => "stitch oval"
    :chain => "chain oval"
    :chain_post(chains, _) => "stitch{" oval".repeat(chains)}"
    :puff => "stitch bow bow bow stroke"
    :popcorn => "stitch{" bow".repeat(5)}{" stroke".repeat(5)} oval"
    :post(:slip) => "slip dot"
    :post(:single) => "stitch{" stroke".repeat(2 * legs)}"
    :post(:half_double) => "stitch{" stroke".repeat(legs + 1)}"
    :post(:double) => "stitch{" stroke".repeat(2 * legs + 1)}"
    :post(:treble) => "stitch{" stroke".repeat(3 * legs + 1)}"
    :post(:double_treble) => "stitch{" stroke".repeat(4 * legs + 1)}"
  }

  match made.grip {
    :plain => plain
    :front_post | :back_post => plain + " hook".repeat(places_of(made))
    :front_loop | :back_loop => plain + " stroke".repeat(places_of(made))
  }
}

fn standard_symbols(row: model.Row) -> List<Text> {
  var all = row.made.map(standard_symbol) + row.travel.map(_ => "extra dot")
  if row.made.all(made => made.feet.is_empty()) { return all }
  for chains in [row.chains_before, row.chains_after] {
    if chains > 0 { all.push("extra{" oval".repeat(chains)}") }
  }

  if row.is_joined { all.push("extra dot") }
  all.grow_by(row.made.count(made => made.has_picot), "extra oval oval oval dot dot")
  all
}

fn described(sign: printout.Sign) -> Text {
  shapes = sign.shapes.map(shape => match shape {
    :line(_, _) | :curve(_, _, _) => " stroke"
    :oval(_, _, _) => " oval"
    :circle(_, _) => " dot"
    :bow(_, _, _, _) => " bow"
    :hook(_, _, _, _) => " hook"
  })

  "{sign.class}{shapes.join("")}"
}

test "the SVG has each symbol and count that the slow model finds, and no other" (sample: Sample) {
  draft = model.fitted(sample.draft(), 3)
  expected = model.outcome_of(draft) else panic("a fitted draft can be read")
  page = printout_of(draft.text())
  expect page.groups.size == expected.rows.size
  expect (page.flag is none) == (expected.halt is none)
  all = expected.rows.flat_map(row => row.made)
  expect ["puff", "popcorn", "picot"].map(
    name => page.key.count(((_, text)) => text.contains(name))
  )
    == [
      all.any(one => one.symbol is :puff),
      all.any(one => one.symbol is :popcorn),
      all.any(one => one.has_picot),
    ].map(is_used => if is_used { 1 } else { 0 })
  for number in 1..expected.rows.size {
    (group, row) = (page.groups[number], expected.rows[number])
    expect group.signs.map(described) == standard_symbols(row)
    expect group.color != page.groups[number - 1].color
    if row.made.all(made => made.feet.is_empty()) { continue }  // It stopped before any stitch.
    label = group.label else panic("{draft.heading(number)} has no label")
    count = "{draft.heading(number)}: {expected.tally(number)}"
    shown = if label.text == "{number}" { page.captions } else { [label] }
    expect shown.count(words => words.text == count and words.color == group.color) == 1
  }
}

// Cuts the last line short after each of its steps, with an instruction that can't fit.
fn expect_stop_marked_at_hook(take draft: Draft) {
  edit line = draft.lines[draft.lines.size - 1]
  line.steps.truncate(each(1..=line.steps.size))
  line.is_closed = false
  page = printout_of("{draft.text().trim_end()}, 1000000 dc", each(false, true))

  // Opening slip stitches are extras, and come before anything else that their line makes.
  group = page.groups.last_where(drawn => not drawn.signs.is_empty()) else panic("it's blank")
  last = group.signs.last_where(sign => sign.class != "extra") else group.signs.last()
  expect page.flag is some(flag)
    and last is some(sign)
    and (feet.head_of(sign) - flag).length() < 4.0
}

test "a stop is marked on the last thing that was made" (sample: Sample) {
  draft = model.fitted(sample.draft(), 4)

  // A first line may be in the ring, which never runs out.
  if draft.lines.size > 1 { expect_stop_marked_at_hook(draft) }
}

test "a stop is marked on the last thing that was made, after every way to start in a loop" {
  steps = samples.every_start_in_loop() + [samples.every_move_in_loop()]
  expect_stop_marked_at_hook(samples.above_loops(steps))
}

test "a first line is charted and marked, however it opens and wherever it stops" {
  spot = each(samples.Spot.all)
  slip = Step.fan(1, :slip, spot)
  opening: List<Step> = each([], [:chains(2)], [slip], [slip, slip], [slip, :standing_chain(2)])
  last = each(samples.one_dc(:front_post, spot), :group([:picot, :puff], spot), :picot)
  steps = opening + [last, samples.one_dc(:front_post, spot)]
  start = each(samples.Start.chain(5), :joined_chain(5), :magic_ring)
  draft = Draft { start, lines: [samples.Line { steps, is_closed: false }] }
  outcome = model.outcome_of(draft) else return
  page = printout_of(draft.text(), each(false, true))
  expect page.flag is not none and page.groups.size == 2
  feet.expect_feet(page, outcome.rows, draft.is_round())
}

test "repeated rows are charted just as if they were written out" (outline: samples.Outline) {
  short = outline.shorthand()
  (draft, _) = model.written_out(short)
  if not (model.outcome_of(draft) is some(outcome) and outcome.halt is none) { return }
  is_left_handed = each(false, true)
  expect svg_of(short.text(), is_left_handed) == svg_of(draft.text(), is_left_handed)
}

test "nothing in the chart is cut off by the edge of the page" (sample: Sample) {
  page = printout_of(model.fitted(sample.draft(), 3).text(), each(false, true))
  for group in page.groups {
    var points = group.signs.flat_map(sign => sign.shapes.flat_map(shape => shape.points()))
    if group.label is some(label) {
      // Helvetica's letters are about half as wide as they're tall.
      length = vec2(0.5 * label.size * F64(label.text.size), 0.0)
      points.push(if label.anchor == "end" { label.at - length } else { label.at + length })
    }

    for point in points.map(inside => inside + page.shift) {
      expect 0.0 < point.x < page.size.x and 0.0 < point.y < page.size.y
    }
  }
}

// Returns the tops of a motif that's worked 8 times over plain stitches, and the tops of those.
fn motif_tops(motif: Str, width: Int) -> (List<Vector>, List<Vector>) {
  text = each(
    "Start: ch {8 * width + 1}\nRow 1: dc to end\nRow 2: sc, [{motif}, sc] x8",
    "Start: ch {8 * width}, join\nRound 1: dc around\nRound 2: [sc, {motif}] x8, join",
  )
  groups = printout_of(text, each(false, true)).groups
  (feet.heads_of(groups[2]), feet.heads_of(groups[1]))
}

test "fans of every size and height spread, in rows and in rounds" {
  size = each(2..=9)
  kind = each("hdc", "dc", "tr", "dtr")
  skipped = size.ceil_div(3)
  motif = "skip {skipped}, {size} {kind} in next, skip {skipped}"
  (tops, _) = motif_tops(motif, 2 * skipped + 2)

  // A bar is 66 wide. Nine hdc are too short for that: at their widest lean, they're 54 apart.
  least = if size == 9 and kind == "hdc" { 54.0 } else { 66.0 }
  for fan in tops.chunks(size + 1).list()[..8] {
    for later in 2..=size {
      expect (fan[later] - fan[later - 1]).length() > least
      expect (fan[later] - fan[1]).length() > (fan[later - 1] - fan[1]).length()
    }
  }
}

test "loops of chains arch away from the work, in rows and in rounds" {
  chains = each(3..=9)
  skipped = each(1..chains - 1)
  (tops, below) = motif_tops("ch {chains}, skip {skipped}", skipped + 1)
  for start in 0..7 * (chains + 1) by chains + 1 {
    (from, crest, to) = (tops[start], tops[start + chains.ceil_div(2)], tops[start + chains + 1])
    under = below.min_by(top => (top - from).length()) else panic("there's a row below")
    across = (to - from).normalize_or_zero().perpendicular()
    outward = if across.dot(from - under) > 0.0 { across } else { across.scale(-1.0) }
    expect outward.dot(crest - from) > 50.0
  }
}

test "a ruffle with too many rows is still drawn" {
  expect svg_of("Start: ch 9\nRows 1-33: 20 sc in next").count("class='stitch'") == 9 + 33 * 20
  growing = List.filled_by(25, index => "{20 + index} sc in next")
  expect svg_of(in_rows(9, growing)).count("class='stitch'") == 9 + 25 * 32
}

// Says what the mark at each of a stitch's feet looks like, with the stitch upright.
fn facings(sign: Sign, legs: Int, places: Int) -> List<Text> {
  starts = sign.shapes[..legs].map(leg => leg.points()[0])
  up = (feet.head_of(sign) - starts[0].mix(starts[legs - 1], 0.5)).normalize_or_zero()
  List.filled_by(places, index => match sign.shapes[sign.shapes.size - places + index] {
    :curve(from, control, to) if (from.mix(to, 0.5) - starts[index]).length() < 20.0 => {
      rise = (from.mix(to, 0.5) - control).dot(up)
      if rise > 30.0 { "cup" } else if rise < -30.0 { "cap" } else { "flat" }
    }
    :hook(from, dip, _, tip) if from == starts[index] => {
      leg = (feet.head_of(sign) - from).normalize_or_zero()
      if (dip - from).dot(leg) > -20.0 { return "no curl" }

      // The page's y points down, so this is positive for a tip to the left of the leg.
      across = (tip - from).cross(leg)
      if across > 30.0 { "opens left" } else if across < -30.0 { "opens right" } else { "shut" }
    }
    else => "nothing"
  })
}

table standard_facing(grip: Grip) -> Str {
  :front_loop => "cup"
  :back_loop  => "cap"
  :front_post => "opens left"
  :back_post  => "opens right"
  :plain      => "nothing"
}

// Each gripped stitch faces as it should, and so does its own entry in the key, which has no
// others.
fn expect_front_is_not_back(page: Printout, rows: [model.Row]) {
  var entries = Set<Text>()
  for number, row in rows {
    for index, made in row.made {
      :post(kind) = made.symbol else continue
      if made.grip is :plain { continue }
      (legs, places) = (made.feet.size, places_of(made))
      name = samples.gripped_name(kind, 1, made.grip)
      ending = match (legs, places) {
        (1, _) => "({name})"
        (_, 1) => "cluster of {legs} {name}"
        else => "{legs} {name} worked together"
      }

      [(sample, meaning)] = page.key.filter(((_, text)) => text.ends_with(ending)) else {
        panic("the key should have one entry for {ending}")
      }

      entries.add(meaning)
      expected = List.filled(places, "{standard_facing(made.grip)}")
      expect facings(page.groups[number].signs[index], legs, places) == expected
      expect facings(sample, legs, places) == expected
    }
  }

  for (_, meaning) in page.key {
    expect entries.has(meaning) == ["flo", "blo", "fp", "bp"].any(word => meaning.contains(word))
  }
}

test "front never reads as back, in the chart or its key" (sample: Sample) {
  draft = model.fitted(sample.draft(), 3)
  expected = model.outcome_of(draft) else panic("a fitted draft can be read")
  page = printout_of(draft.text(), each(false, true))
  expect_front_is_not_back(page, expected.rows)
}

test "front never reads as back in any example" {
  text = each(example_texts())
  (work, page) = (fabric_of(text), printout_of(text, each(false, true)))
  expect_front_is_not_back(page, translation.rows_of(work))
}

test "front never reads as back, in odd and even rows and all around a round" {
  name = each("sc", "hdc", "dc", "tr", "dtr")
  (front, back) = each(("{name}_ flo", "{name}_ blo"), ("fp{name}_", "bp{name}_"))
  motif =
    ["", " inc", "2tog", ""].flat_map(form => [front, back].map(one => one.replace("_", form)))
  line = "[{motif.join(", ")}] x2"
  text = each(
    "Start: ch 20\nRow 1: dc to end\nRows 2-3: {line}",
    "Start: ring\nRound 1: 20 dc in ring\nRounds 2-3: {line}, join",
  )
  (work, page) = (fabric_of(text), printout_of(text, each(false, true)))
  expect work.stop is none
  expect_front_is_not_back(page, translation.rows_of(work))
  feet.expect_feet(page, translation.rows_of(work), work.start.form() is :rounds)
}

test "a front hook's tip is on the left of the page in an upright row, for either hand" {
  text = "Start: ch 1\nRow 1: dc\nRows 2-3: fpdc"
  page = printout_of(text, each(false, true))
  expect page.groups[each(2, 3)].signs[0].shapes.last() is some(:hook(from, dip, _, tip))
    and tip.x < from.x - 30.0
    and dip.y > from.y
}

test "in rows of puffs or popcorns, each is plump and upright, and none touches the next" {
  (bobble, pairs) = (each("puff", "popcorn"), each(1, 6))
  lines = in_turn(["sc to end", "{bobble} to end"], 2 * pairs) + in_turn(["dc to end"], 4)
  page = printout_of(in_rows(each(2, 9, 15, 24), lines))
  for pair in 1..=pairs {
    spans = page.groups[2 * pair].signs.map(sign => sign.span())
    expect spans.all(((left, right)) => 80.0 < right - left < 100.0)
    for next in 1..spans.size { expect spans[next].0 - spans[next - 1].1 > 7.0 }
  }
}
