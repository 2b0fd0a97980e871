import ./helpers { fabric_of, tiers_of }
import ./layout
import ./model
import ./samples { Draft, Line, Sample }
import ./track

// Returns whether any row is blocked.
fn expect_blocked_rows_flat(text: Str) -> Bool {
  work = fabric_of(text)
  board = board_for(work.courses) else return false
  tiers = layout.lay_out(work)
  var widths = List<F64>()
  for number in 1..board.columns.size {
    var along = List<F64>()
    for index, placed in tiers[number].stitches {
      if work.courses[number].stitches[index].symbol.role() is not :stitch { continue }
      expect placed.feet.all(foot => placed.top.y > foot.y + 0.3)
      along.push(track.side_of(number, :rows) * placed.top.x)
    }

    for next in 1..along.size { expect along[next] - along[next - 1] > 0.55 }
    widths.push(along[along.size - 1] - along[0])
  }

  expect widths.all(width => (width - widths[0]).abs() < 0.001)
  true
}

test "whatever a blocked row is made of, it's flat" (sample: Sample, chains: samples.Length) {
  // Each line goes on to the end of its row, so that most of them are straight.
  plans = sample.plans.map(plan => samples.Plan { ..plan, goes_to_end: true })
  draft = Sample { shape: :blanket(chains), plans }.draft()
  _ = expect_blocked_rows_flat(model.fitted(draft, 4).text())
}

test "a blocked row is flat even where the yarn wouldn't be" {
  line = each(
    "40 sc, skip 16, 40 sc, 17 sc in next",
    "sc, sc20tog, 20 sc in next, sc to end",
    "sc, [sl st in same] x9, dtr to end",
    "sc, 30 sc in next, skip 29, sc to end",
  )
  expect expect_blocked_rows_flat("Start: ch 97\nRows 1-6: {line}")
}

test "a shawl or a taper isn't blocked, nor a piece with only its first rows straight" {
  shaping = each("inc, sc to last 1, inc", "dec, sc to last 2, dec")
  work = fabric_of("Start: ch 30\nRows 1-4: sc to end\nRows 5-8: {shaping}")
  expect board_for(work.courses) is none
}

test "a taper on top of a blanket still narrows" {
  text = "Start: ch 30\nRows 1-9: sc to end\nRows 10-15: dec, sc to last 2, dec"
  expect expect_blocked_rows_flat(text)
  tiers = tiers_of(text)
  widths =
    tiers.map(tier => (tier.stitches[0].top.x - tier.stitches[tier.stitches.size - 1].top.x).abs())
  for number in 10..=15 { expect widths[number] < widths[number - 1] - 1.0 }
}
