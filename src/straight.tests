import ./helpers { fabric_of, in_rows, in_turn }

// Counts the straight rows of a piece that has each of `lines` in turn, `times` over.
fn straight_rows(chains: Int, first: [Text], lines: [Text], times: Int = 1) -> Int {
  rows_of(fabric_of(in_rows(chains, first + in_turn(lines, times * lines.size))).courses)
}

const plain = "sc to end"
const narrower = "dec, sc to last 2, dec"
const wider = "inc, sc to last 1, inc"

test "rows are straight if they keep their count, whatever they're made of" {
  line = each(
    plain,
    "sc, [dc5tog in next, sc] to end",
    "[(sc, 2 dc) in next, skip 2] to last 1, sc",
    "[dc2tog, 3 dc, 2 dc inc, 3 dc, dc2tog] x2, dc",
  )
  times = each(1, 2, 20)
  expect straight_rows(25, [plain], [line], times) == 1 + times
}

test "rows are straight if their counts come back" {
  primrose: List<Text> = [
    "hdc, [skip 1, (sc, ch 2, sc) in next, skip 1] to last 1, hdc",
    "dc, 3 dc in sp to end, skip 1, dc",
  ]
  times = each(1, 2, 20)
  expect straight_rows(each(5, 8, 62), [], primrose, times) == 2 * times
  expect straight_rows(9, [plain], ["3 dc in next to end", "dc3tog to end"], 2 * times)
    == 1 + 4 * times

  // The sizes go up by equal steps, but only twice.
  lace: List<Text> = ["[sc, ch 1] to last 1, sc", "[sc, ch 2] to last 1, sc", plain]
  expect straight_rows(20, [plain], lace, times) == 1 + 3 * times
}

test "a ruffle is straight once the rows come back to an earlier size, or begin again" {
  (ruffle, half, third) = ("3 dc in next to end", "sc2tog to end", "dc3tog to end")
  expect straight_rows(40, [plain], [ruffle, plain, plain]) == 1
  expect straight_rows(40, [plain], [ruffle, plain, third]) == 4
  expect straight_rows(40, [plain, ruffle], [half, "[2 sc, inc] to end", "[sc, inc] to end"], 2)
    == 8

  // A row that's only short hasn't come back.
  expect straight_rows(40, [plain], [ruffle, "40 sc"]) == 1
}

test "bands of eyelets don't make a shawl's rows straight" {
  eyelets = ["dc, [ch 1, skip 1, dc] to end", "sc, [sc in sp, sc] to end"]
  section: List<Text> = [
    "sc, 3 dc in next to end",
    eyelets[0],
    eyelets[1],
    plain,
    eyelets[0],
    eyelets[1],
  ]
  expect straight_rows(5, [], section, 2) == 0

  // These keep their size too, but nothing grows after them.
  fans: List<Text> = ["sc, 2 dc in next to end", plain, "sc, [ch 1, dc2tog] to end"]
  expect straight_rows(13, [plain], fans, 2) == 7
}

test "equal steps are shaping in a sawtooth edge, but not between two like gathers" {
  expect straight_rows(40, [plain], [wider, wider, wider, narrower, narrower, narrower], 3) == 1
  steps: List<Text> = ["inc to end", "[sc, inc] to end", "[2 sc, inc] to end", "dc4tog to end"]
  expect straight_rows(40, [plain], steps, 2) == 9
}

test "a sampler isn't shaped because its bands happen to grow by equal steps" {
  bands = [1, 2, 3].map(chains => "[sc, ch {chains}] to last 1, sc")
  lines: List<Text> = [bands[0], plain, bands[1], plain, bands[2]]
  count = each(3, 5)
  expect straight_rows(14, [plain], lines[..count]) == 1 + count
}

test "a count that's adjusted once doesn't end the straight rows, nor does a tail of chain" {
  expect straight_rows(40, ["skip 3, dc to end", plain, "dec, sc to end"], [plain], 9) == 12
  expect straight_rows(40, ["9 sc"], [plain], 9) == 10
}

test "shaping ends the straight rows at its first step, however slow it is" {
  shaping = each(narrower, wider, "dec, sc to end", "skip 1, sc to end")
  between = each(0, 1, 9)
  lines: List<Text> = in_turn([plain], between) + [shaping]
  expect straight_rows(100, [plain, plain], lines, each(2, 3, 10)) == 2 + between
}

test "shaping that's taken back, or is in lace, ends the straight rows" {
  expect straight_rows(100, [plain, wider, wider, wider], [narrower], 3) == 1
  mesh: List<Text> = [plain, "sc, [ch 5, skip 3, sc] to end"]
  (chains, rows) = each((81, 2), (81, 9), (25, 2), (25, 4))  // On 25, row 4 has row 1's size.
  expect straight_rows(chains, mesh, ["sc in sp, [ch 5, sc in sp] to end"], rows) == 2
}

test "a ruffle, a gather, a short row and a stop each end the straight rows" {
  last = each(
    "3 dc in next to end",
    "skip 1, [sc, skip 1] to last 1, sc",
    "35 sc",
    "skip 5, sc to end",
    "39 sc, 2 sc",
  )
  expect straight_rows(40, [plain, plain, plain], [last]) == 3
}

test "a cord has no sides, and a shawl has no straight rows" {
  expect straight_rows(1, [], ["sc"], 5) == 0
  expect straight_rows(1, ["6 dc in next", "dc inc to end"], ["[dc, dc inc] to end"]) == 0
}
