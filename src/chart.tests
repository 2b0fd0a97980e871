import ./hook { Place }
import ./model
import ./samples { Sample }

fn drawing_of(text: Str) -> Drawing {
  work = fabric.work(pattern.parse(text))
  draw(work, layout.lay_out(work))
}

fn figures(glyphs: [Glyph]) -> List<Text> {
  glyphs.map(symbol => symbol.marks.map(mark => "{mark.figure}").join(" "))
}

test "a row's label is beside its start, clear of its symbols" {
  layers = drawing_of("Start: ch 4\nRows 1-2: ch 2, dc to end").layers
  [some(start), some(first), some(second)] = layers.map(layer => layer.label) else panic("no label")
  expect (start.text, first.text, second.text) == ("4 ch", "Row 1: 4 sts", "Row 2: 4 sts")
  xs = layers[1].glyphs.flat_map(
    symbol => symbol.marks.flat_map(mark => mark.points.map(point => point.x))
  )
  expect first.reach is :rightward and xs.all(x => x < first.at.x)
  expect second.reach is :leftward and xs.all(x => x > second.at.x)
}

test "a ring, turning chains, traveling slip stitches and joins are drawn but not counted" {
  layers = drawing_of("""
    Start: ring
    Round 1: ch 2, 8 hdc in ring, join
    Round 2: sl st, ch 1, inc around
    """).layers
  expect figures(layers[0].glyphs) == ["circle"]
  expect figures(layers[1].glyphs.filter(symbol => symbol.role is none)) == ["oval oval", "dot"]
  expect layers[1].glyphs.count(symbol => symbol.role is some(:stitch)) == 8
  expect layers[1].label?.text == "1"
}

test "a round can open with a slip stitch in the ring" {
  start = each("ring", "ch 4, join")
  place = each("same", "ring")
  round =
    drawing_of("Start: {start}\nRound 1: sl st in ring, ch 3 as dc, 7 dc in {place}").layers[1]
  expect round.glyphs.count(symbol => symbol.role is some(:stitch)) == 8
  expect figures(round.glyphs[8..]) == ["dot"]
  expect 50.0 < vector_of(round.glyphs[8].marks[0].points[0]).length() < 90.0
}

test "a chart that stops is flagged at the last stitch that was made" {
  stopped = drawing_of("Start: ch 4\nRow 1: 2 dc, 3 dc")
  expect stopped.flag == stopped.layers[1].glyphs[1].marks[0].points[1]
  expect drawing_of("Start: ring\nRound 1: sc").flag == Point { x: 0, y: 0 }
  expect drawing_of("Start: ch 4\nRow 1: 4 dc").flag is none
}

test "rows that fan out are only numbered, since their counts would overlap" {
  layers =
    drawing_of("Start: ch 1\nRow 1: 7 dc in next\nRow 2: dc inc x7\nRow 3: [dc, dc inc] x7").layers
  expect layers.map(layer => layer.label?.text else "") == ["", "1", "2", "3"]
}

fn vector_of(point: Point) -> Vector { vec2(F64(point.x), F64(point.y)) }

fn middle_of(oval: Mark) -> Vector {
  vector_of(oval.points[0]).mix(vector_of(oval.points[1]), 0.5)
}

// Returns the foot and the top of one leg. Chains that stand in for a stitch are its leg.
fn leg_of(symbol: Glyph, leg: Int) -> (Vector, Vector) {
  points = symbol.marks[leg].points.map(vector_of)
  if symbol.marks[0].figure is not :oval { return (points[0], points[points.size - 1]) }
  (first, last) = (middle_of(symbol.marks[0]), middle_of(symbol.marks[symbol.marks.size - 1]))
  half_link = (last - first).scale(0.5 / F64(max(symbol.marks.size - 1, 1)))
  (first - half_link, last + half_link)
}

// Where a drawn symbol is worked into: the middle of a chain, or the top of a post.
fn head_of(symbol: Glyph) -> Vector { leg_of(symbol, 0).1 }

// Returns how far a target is from the short ray that leaves a leg's foot.
fn miss(leg: (Vector, Vector), target: Vector) -> F64 {
  (foot, top) = leg
  down = (foot - top).normalize_or_zero()
  (foot + down.scale((target - foot).dot(down).clamp(0.0, 40.0)) - target).length()
}

// A foot in a space may point anywhere along it, but has to be nearer a chain than a stitch.
fn targets_in(place: Place, heads: [Vector]) -> List<Vector> {
  first = heads[place.first.floor_mod(heads.size)]
  if place.kind is :gap { return [first.mix(heads[place.last % heads.size], 0.5)] }
  if place.kind is not :space { return [first] }
  var targets = List<Vector>()
  for at in place.first..=place.last {
    for neighbor in [heads[(at - 1).floor_mod(heads.size)], heads[(at + 1) % heads.size]] {
      for percent in 0..=50 {
        targets.push(heads[at % heads.size].mix(neighbor, F64(percent) / 100.0))
      }
    }
  }

  targets
}

// Returns points all around a magic ring, or around the circle that a ring's chains lie on.
fn ring_of(start: Layer) -> List<Vector> {
  mark = start.glyphs[0].marks[0]
  point = if mark.figure is :circle { vector_of(mark.points[0]) } else { middle_of(mark) }
  List.filled_by(720, step => point.rotate(network.heading((F64(step) / 2.0).to_radians())))
}

test "each stitch has one symbol, whose feet point to what it's worked into" (sample: Sample) {
  work = fabric.work(pattern.parse(model.fitted(sample.draft(), 4).text()))
  right_handed = draw(work, layout.lay_out(work))
  layers = each(right_handed, right_handed.mirrored()).layers
  for number in 1..layers.size {
    course = work.courses[number]
    expect layers[number].glyphs.count(symbol => symbol.role is some(:stitch)) == course.count()
    heads = layers[number - 1].glyphs.filter(symbol => symbol.role is not none).map(head_of)
    for index, stitch in course.stitches {
      if stitch.symbol is :post(:slip) { continue }
      for leg, place in stitch.feet {
        if place.kind is :ring {
          expect ring_of(layers[0])
            .any(target => miss(leg_of(layers[1].glyphs[index], leg), target) < 4.0)
          continue
        }

        drawn = leg_of(layers[number].glyphs[index], leg)
        below = work.courses[number - 1]
        ordered = List.filled_by(heads.size, at => heads[below.index_at(at, work.start.form())])
        expect targets_in(place, ordered).any(target => miss(drawn, target) < 4.0)
      }
    }
  }
}
