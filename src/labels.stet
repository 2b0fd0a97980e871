// Finds a clear spot for each row's or round's label.
part of chart

const label_height = 80  // in the drawing's units

// Rows that lie one above another get their counts beside them. Rounds, and rows that fan out as a
// shawl's do, only have room for their numbers.
fn add_labels(edit layers: [Layer], work: Fabric, tiers: [Tier]) {
  form = work.start.form()
  if form is :rows and are_stacked(tiers) {
    extents = extents_of(layers)
    for number, course in work.courses {
      layers[number].label = side_label(course, tiers[number], extents)
    }
  } else {
    for number, tier in tiers {
      layers[number].label = number_label(number, form, tier, layers)
    }
  }
}

fn start_of(tier: Tier) -> Point? {
  first = try tier.stitches.first()
  on_page(if first.feet.is_empty() { first.top } else { first.foot().mix(first.top, 0.6) })
}

// Every second row starts on the same side.
fn are_stacked(tiers: [Tier]) -> Bool {
  starts = tiers.filter_map(start_of)
  for index in 2..starts.size {
    if starts[index].y > starts[index - 2].y - label_height { return false }
  }

  true
}

// Returns points along a layer's strokes.
fn ink_of(layer: Layer) -> List<Point> {
  var ink = List<Point>()
  for mark in layer.glyphs.flat_map(symbol => symbol.marks) {
    add_ink(edit ink, mark.points[0], mark.points[mark.points.size - 1])

    // The leg of a puff or a popcorn bulges nearly as far as its control points.
    if mark.points is [_, low, high, _] { add_ink(edit ink, low, high) }
  }

  ink
}

fn add_ink(edit ink: List<Point>, first: Point, last: Point) {
  for step in 0..=4 {
    x = first.x + (last.x - first.x) * step / 4
    ink.push(Point { x, y: first.y + (last.y - first.y) * step / 4 })
  }
}

data Extent { left: Int, right: Int }

fn band_of(point: Point) -> Int { point.y.floor_div(label_height / 2) }

// Returns how far the ink reaches in each level band of the chart.
fn extents_of(layers: [Layer]) -> Map<Int, Extent> {
  var extents = Map<Int, Extent>()
  for layer in layers {
    for point in ink_of(layer) {
      edit extent = extents.get_or_insert(band_of(point), Extent { left: point.x, right: point.x })
      extent = Extent { left: min(extent.left, point.x), right: max(extent.right, point.x) }
    }
  }

  extents
}

// A row's number and count go beside the end where it starts.
fn side_label(course: Course, tier: Tier, extents: Map<Int, Extent>) -> Label? {
  start = try start_of(tier)
  var left = start.x, right = start.x
  for band in band_of(start) - 2..=band_of(start) + 2 {
    if extents.get(band) is some(extent) {
      (left, right) = (min(left, extent.left), max(right, extent.right))
    }
  }

  text = if course.number == 0 { course.tally() } else { "Row {course.number}: {course.tally()}" }
  if course.number % 2 == 1 {
    return Label { text, at: Point { ..start, x: right + 70 }, reach: :rightward }
  }

  Label { text, at: Point { ..start, x: left - 70 }, reach: :leftward }
}

// A number goes in the clearest spot that's just behind the first stitch.
fn number_label(number: Int, form: Form, tier: Tier, layers: [Layer]) -> Label? {
  first = try tier.stitches.first_where(stitch => not stitch.feet.is_empty())
  post = first.top - first.foot()
  back = leftward(post.normalize_or_zero()).scale(track.side_of(number, form))
  nearby = layers[number - 1..min(number + 2, layers.size)]
  ink = nearby.flat_map(ink_of).filter(point => distance(point, on_page(first.top)) < 800.0)
  var best = on_page(first.top), best_score = -F64.infinity()
  for across in 0..=20 {
    for rise in 3..=8 {
      spot = on_page(first.foot() + post.scale(F64(rise) / 10.0) + back.scale(F64(across) / 10.0))
      var room = 55.0
      for point in ink { room = min(room, distance(point, spot)) }
      if nearby[0].label is some(earlier) { room = min(room, distance(earlier.at, spot) - 35.0) }
      score = room - 0.3 * F64(across) - 0.5 * F64((rise - 6).abs())
      if score > best_score { (best, best_score) = (spot, score) }
    }
  }

  Label { text: "{number}", at: best, reach: :centered }
}

fn distance(a: Point, b: Point) -> F64 { vec2(F64(a.x - b.x), F64(a.y - b.y)).length() }
