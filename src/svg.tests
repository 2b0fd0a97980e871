import ./chart
import ./layout
import ./pattern

fn page_of(text: Str) -> Text {
  work = fabric.work(pattern.parse(text))
  page(work, chart.draw(work, layout.lay_out(work)))
}

const crown = "Start: ring\nRound 1: 6 sc in ring\nRound 2: inc x6\nRound 3: [sc, ch, inc] x6\n"

test "rounds alternate in color, and each has its count and one symbol for each stitch" {
  text = page_of(crown)
  rounds = text.split_text("<g class='course'").list()[2..]
  expect rounds.map(round => round.count("class='stitch'")) == [6, 12, 18]
  expect rounds.map(round => round.starts_with(" stroke='#1c3a63'")) == [true, false, true]
  expect rounds[1].starts_with(" stroke='#c8571b'")
  expect text.contains(each(">Round 1: 6 sts<", ">Round 2: 12 sts<", ">Round 3: 18 sts, 6 sps<"))
}

test "the key has just the symbols that are used" {
  work = fabric.work(pattern.parse("Start: ch 4\nRow 1: dc2tog, dc3tog in next, sc"))
  expect legend.entries(work).map(entry => entry.meaning)
    == ["chain (ch)", "single crochet (sc)", "2 dc worked together", "cluster of 3 dc"]
}

test "a title can't break the page" {
  text = page_of("Title: <Mom & me>\u{1}\n{crown}")
  expect text.contains("&lt;Mom &amp; me&gt;")
  expect not text.contains("\u{1}")
}

test "a chart that stops says why, and marks the place" {
  text = page_of("{crown}Round 4: sc, 18 sc")
  expect text.contains("round 4 needs 18 stitches here, but round 3 (18 sts, 6 sps) has 17 left.")
  expect text.contains("id='stop'") and text.contains(">Round 4: 1 st so far<")
}
