import vectors { vec2 }
import ./feet
import ./model
import ./network { Vector }
import ./pattern
import ./printout { Group, Printout, Shape, Words }
import ./samples { Sample }
import ./translation

fn page_of(text: Str, is_left_handed: Bool = false) -> Text {
  picture_of(fabric.work(pattern.parse(text)), is_left_handed)
}

const crown = "Start: ring\nRound 1: 6 sc in ring\nRound 2: inc x6\nRound 3: [sc, ch, inc] x6\n"

test "rounds alternate in color, and each has its count and one symbol for each stitch" {
  text = page_of(crown)
  rounds = text.split_text("<g class='course'").list()[2..]
  expect rounds.map(round => round.count("class='stitch'")) == [6, 12, 18]
  expect rounds.map(round => round.starts_with(" stroke='#1c3a63'")) == [true, false, true]
  expect rounds[1].starts_with(" stroke='#c8571b'")
  expect text.contains(each(">Round 1: 6 sts<", ">Round 2: 12 sts<", ">Round 3: 18 sts, 6 sps<"))
}

test "the key has just the symbols that are used" {
  work = fabric.work(pattern.parse("Start: ch 4\nRow 1: dc2tog, dc3tog in next, sc"))
  expect legend.entries(work).map(entry => entry.meaning)
    == ["chain (ch)", "single crochet (sc)", "2 dc worked together", "cluster of 3 dc"]
}

test "a title can't break the page" {
  text = page_of("Title: <Mom & me>\u{1}\n{crown}")
  expect text.contains("&lt;Mom &amp; me&gt;")
  expect not text.contains("\u{1}")
}

test "a chart that stops says why, and marks the place" {
  text = page_of("{crown}Round 4: sc, 18 sc")
  expect text.contains("round 4 needs 18 stitches here, but round 3 (18 sts, 6 sps) has 17 left.")
  expect text.contains("id='stop'") and text.contains(">Round 4: 1 st so far<")
}

const examples = embed "../examples/"

fn example_texts() -> List<Text> { examples.map(((_, bytes)) => bytes.utf8_lossy()) }

fn flipped(point: Vector) -> Vector { vec2(-point.x, point.y) }

fn flipped_shape(shape: Shape) -> Shape {
  match shape {
    :line(from, to) => :line(flipped(from), flipped(to))
    :curve(from, control, to) => :curve(flipped(from), flipped(control), flipped(to))
    :oval(from, to, half_width) => :oval(flipped(from), flipped(to), half_width)
    :circle(center, radius) => :circle(flipped(center), radius)
  }
}

fn flipped_label(label: Words) -> Words {
  anchor = match label.anchor[..] {
    "start" => "end"
    "end" => "start"
    else => "middle"
  }

  Words { ..label, at: flipped(label.at), anchor }
}

fn expect_mirror_images(text: Str) {
  right = printout.read_page(page_of(text))
  left = printout.read_page(page_of(text, is_left_handed: true))
  expect left.groups.size == right.groups.size and left.flag == right.flag.map(flipped)
  for number, group in right.groups {
    signs =
      group.signs.map(sign => printout.Sign { ..sign, shapes: sign.shapes.map(flipped_shape) })
    expect left.groups[number] == Group { ..group, signs, label: group.label.map(flipped_label) }
  }

  var captions = left.captions.map(words => words.text)
  _ = captions.remove(captions.find("Left-handed chart") else panic("it doesn't say which hand"))
  expect captions == right.captions.map(words => words.text)
}

test "the left-handed SVG is the mirror image, with the same words" (sample: Sample) {
  expect_mirror_images(model.fitted(sample.draft(), 3).text())
}

test "each example's left-handed SVG is its mirror image" {
  expect_mirror_images(each(example_texts()))
}

test "in the SVG, every foot points to the place that the slow model finds" (sample: Sample) {
  draft = model.fitted(sample.draft(), 3)
  expected = model.outcome_of(draft) else panic("a fitted draft can be read")
  page = printout.read_page(page_of(draft.text(), each(false, true)))
  expect page.groups.map(group => group.signs.count(sign => sign.class == "stitch"))
    == expected.rows.map(row => row.made.count(model.is_stitch))
  feet.expect_feet(page, expected.rows, draft.is_round())
}

test "in each example's SVG, every foot points to its place" {
  work = fabric.work(pattern.parse(each(example_texts())))
  page = printout.read_page(picture_of(work, each(false, true)))
  feet.expect_feet(page, translation.rows_of(work), work.start.form() is :rounds)
}
