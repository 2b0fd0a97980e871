import ./helpers { fabric_of }

fn drawing_of(text: Str) -> Drawing {
  work = fabric_of(text)
  draw(work, layout.lay_out(work))
}

fn figures(glyphs: [Glyph]) -> List<Text> {
  glyphs.map(symbol => symbol.marks.map(mark => "{mark.figure}").join(" "))
}

test "a row's label is beside its start, clear of its symbols" {
  layers = drawing_of("Start: ch 4\nRows 1-2: ch 2, dc to end").layers
  [some(start), some(first), some(second)] = layers.map(layer => layer.label) else panic("no label")
  expect (start.text, first.text, second.text) == ("4 ch", "Row 1: 4 sts", "Row 2: 4 sts")
  xs = layers[1].glyphs.flat_map(
    symbol => symbol.marks.flat_map(mark => mark.points.map(point => point.x))
  )
  expect first.reach is :rightward and xs.all(x => x < first.at.x)
  expect second.reach is :leftward and xs.all(x => x > second.at.x)
}

test "a ring, turning chains, traveling slip stitches and joins are drawn but not counted" {
  layers = drawing_of("""
    Start: ring
    Round 1: ch 2, 8 hdc in ring, join
    Round 2: sl st, ch 1, inc around
    """).layers
  expect figures(layers[0].glyphs) == ["circle"]
  expect figures(layers[1].glyphs.filter(symbol => symbol.role is none)) == ["oval oval", "dot"]
  expect layers[1].glyphs.count(symbol => symbol.role is some(:stitch)) == 8
  expect layers[1].label?.text == "1"
}

test "a round can open with a slip stitch in the ring" {
  start = each("ring", "ch 4, join")
  place = each("same", "ring")
  round =
    drawing_of("Start: {start}\nRound 1: sl st in ring, ch 3 as dc, 7 dc in {place}").layers[1]
  expect round.glyphs.count(symbol => symbol.role is some(:stitch)) == 8
  expect figures(round.glyphs[8..]) == ["dot"]
  expect 50.0 < vector_of(round.glyphs[8].marks[0].points[0]).length() < 90.0
}

test "a turning chain can be seen even beside a slip stitch" {
  round = drawing_of("""
    Start: ring
    Round 1: 2 dtr in ring, tr2tog in ring, dc in ring x3
    Round 2: 2 dtr, dc to end
    Round 3: ch 1, sl st in gap x3, dc to end
    """).layers[3]
  [from, to] = round.glyphs[round.glyphs.size - 1].marks[0].points else panic("it's one oval")
  expect distance(from, to) > 60.0
}

test "a chart that stops is flagged at the last stitch that was made" {
  stopped = drawing_of("Start: ch 4\nRow 1: 2 dc, 3 dc")
  expect stopped.flag == stopped.layers[1].glyphs[1].marks[0].points[1]
  expect drawing_of("Start: ring\nRound 1: sc").flag == Point { x: 0, y: 0 }
  expect drawing_of("Start: ch 4\nRow 1: 4 dc").flag is none
}

test "a chart that stops after its opening slip stitches is flagged at the last of them" {
  stopped = drawing_of("Start: ch 9\nRow 1: dc to end\nRow 2: sl st x6, 4 dc")
  expect stopped.flag == stopped.layers[2].glyphs[5].marks[0].points[0]
}

test "rows that fan out are only numbered, since their counts would overlap" {
  layers =
    drawing_of("Start: ch 1\nRow 1: 7 dc in next\nRow 2: dc inc x7\nRow 3: [dc, dc inc] x7").layers
  expect layers.map(layer => layer.label?.text else "") == ["", "1", "2", "3"]
}

fn vector_of(point: Point) -> Vector { vec2(F64(point.x), F64(point.y)) }
