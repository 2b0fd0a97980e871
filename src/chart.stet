// Puts a symbol on every stitch of a layout, and a label on every row or round.
import vectors { vec2 }
import ./drawing { Drawing, Glyph, Label, Layer, Mark, Point }
import ./fabric { Course, Fabric }
import ./gauge
import ./layout { Placed, Tier }
import ./network { Vector }
import ./pattern { Form }
import ./stitches { Role }
import ./symbols { Stroke, leftward }
import ./track

const turning_chain_offset = 0.72
const turning_chain_length = 0.75

pub fn draw(work: Fabric, tiers: [Tier]) -> Drawing {
  form = work.start.form()
  var layers = List<Layer>()
  for number in 0..work.courses.size {
    layers.push(Layer { number, glyphs: glyphs_of(work, tiers, number), label: none })
  }

  for number, course in work.courses {
    layers[number].label = match form {
      :rows => row_label(course, tiers[number], layers)
      :rounds => round_label(course, tiers[number], layers)
    }
  }

  Drawing { layers, flag: if work.stop is none { none } else { on_page(hook_position(tiers)) } }
}

pub fn on_page(vector: Vector) -> Point {
  scaled = vector.scale(F64(drawing.units_per_stitch))
  Point { x: track.whole(scaled.x.round()), y: -track.whole(scaled.y.round()) }
}

pub fn glyph(role: Role?, strokes: [Stroke]) -> Glyph {
  marks = strokes.map(stroke => Mark { figure: stroke.figure, points: stroke.points.map(on_page) })
  Glyph { role, marks }
}

// The top of the last stitch that was made, or the middle of a ring that has none.
fn hook_position(tiers: [Tier]) -> Vector {
  tiers.last_where(tier => not tier.stitches.is_empty())?.stitches.last()?.top else Vector.zero()
}

fn glyphs_of(work: Fabric, tiers: [Tier], number: Int) -> List<Glyph> {
  course = work.courses[number]
  placed = tiers[number].stitches
  var glyphs = List.filled_by(placed.size, index => {
    stitch = course.stitches[index]
    glyph(stitch.symbol.role(), symbols.draw(stitch, placed[index], yarn_at(tiers[number], index)))
  })

  if number == 0 {
    if placed.is_empty() {
      glyphs.push(glyph(none, [symbols.circle(gauge.ring_radius(work.start))]))
    }

    return glyphs
  }

  for spot in tiers[number].travel { glyphs.push(glyph(none, [symbols.dot(spot)])) }
  for strokes in trimmings(course, placed, tiers[number - 1], work.start.form()) {
    glyphs.push(glyph(none, strokes))
  }

  glyphs
}

// Returns the direction of the yarn at a top, with the length of its shorter link.
fn yarn_at(tier: Tier, index: Int) -> Vector {
  tops = tier.stitches
  var links = List<Vector>()
  for from in index - 1..=index {
    if tier.is_closed or 0 <= from < tops.size - 1 {
      links.push(tops[(from + 1) % tops.size].top - tops[from.floor_mod(tops.size)].top)
    }
  }

  shortest = links.map(link => link.length()).min() else return vec2(1.0, 0.0)
  var direction = Vector.zero()
  for link in links { direction += link.normalize_or_zero() }
  direction.normalize_or_zero().scale(shortest)
}

fn foot_of(placed: Placed) -> Vector { placed.feet[0].mix(placed.feet[placed.feet.size - 1], 0.5) }

// Returns a course's turning chains and its join. They bear no load, so they aren't in the layout.
fn trimmings(course: Course, placed: [Placed], below: Tier, form: Form) -> List<List<Stroke>> {
  first = placed.first_where(stitch => not stitch.feet.is_empty()) else return []
  last = placed[placed.size - 1]
  side = track.side_of(course.number, form)
  var all = List<List<Stroke>>()
  if course.chains_before > 0 {
    turned_at = if form is :rows and course.travel.is_empty() {
      below.stitches.last()?.top
    } else {
      none
    }

    all.push(turning_chain(course.chains_before, first, turned_at, side))
  }

  if course.chains_after > 0 {
    foot = last.top + vec2(side * turning_chain_offset, 0.1)
    top = foot + vec2(0.0, turning_chain_length * F64(course.chains_after))
    all.push(symbols.ovals_along(foot, foot.mix(top, 0.5), top, course.chains_after))
  }

  if course.is_joined {
    toward_last = (last.top - placed[0].top)
    reach = min(toward_last.length() / 2.0, 1.0) + if course.chains_before > 0 { 0.2 } else { 0.0 }
    all.push([symbols.dot(placed[0].top + toward_last.normalize_or_zero().scale(reach))])
  }

  all
}

// A turning chain stands just behind the first stitch, and bows if it's longer than that stitch.
// If the row skips ahead first, the chain reaches over from where the work was turned.
fn turning_chain(count: Size, first: Placed, turned_at: Vector?, side: F64) -> List<Stroke> {
  foot = first.feet[0]
  up = (first.top - foot).normalize_or_zero()
  back = leftward(up).scale(side)
  from = if turned_at is some(edge) and (edge - foot).length() > 1.6 {
    edge
  } else {
    foot + back.scale(turning_chain_offset)
  }

  start = from + up.scale(0.25)
  end = first.top + back.scale(turning_chain_offset)
  length = turning_chain_length * F64(count)
  bow = 0.7 * max(length * length - (end - start).length_squared(), 0.0).sqrt()
  outward = leftward((end - start).normalize_or_zero()).scale(side)
  symbols.ovals_along(start, start.mix(end, 0.5) + outward.scale(bow), end, count)
}

// Returns points along the strokes and labels of a layer, and of the layer on each side of it.
fn ink_near(layers: [Layer], number: Int) -> List<Point> {
  var ink = List<Point>()
  for layer in layers[max(number - 1, 0)..min(number + 2, layers.size)] {
    if layer.label is some(label) and label.reach is :centered { ink.push(label.at) }
    for mark in layer.glyphs.flat_map(symbol => symbol.marks) {
      (first, last) = (mark.points[0], mark.points[mark.points.size - 1])
      for step in 0..=4 {
        x = first.x + (last.x - first.x) * step / 4
        ink.push(Point { x, y: first.y + (last.y - first.y) * step / 4 })
      }
    }
  }

  ink
}

// A row's number and count go beside the end where it starts.
fn row_label(course: Course, tier: Tier, layers: [Layer]) -> Label? {
  first = tier.stitches.first() else return none
  start =
    on_page(if first.feet.is_empty() { first.top } else { foot_of(first).mix(first.top, 0.6) })
  var left = start.x, right = start.x
  for point in ink_near(layers, course.number) {
    if (point.y - start.y).abs() < 70 { (left, right) = (min(left, point.x), max(right, point.x)) }
  }

  text = if course.number == 0 { course.tally() } else { "Row {course.number}: {course.tally()}" }
  if course.number % 2 == 1 {
    return Label { text, at: Point { ..start, x: right + 70 }, reach: :rightward }
  }

  Label { text, at: Point { ..start, x: left - 70 }, reach: :leftward }
}

// A round's number goes in the clearest spot that's just behind its first stitch.
fn round_label(course: Course, tier: Tier, layers: [Layer]) -> Label? {
  first = tier.stitches.first_where(stitch => not stitch.feet.is_empty()) else return none
  post = first.top - foot_of(first)
  back = leftward(post.normalize_or_zero()).scale(-1.0)
  middle = on_page(first.top)
  ink = ink_near(layers, course.number).filter(point => distance(point, middle) < 800.0)
  var best = middle, best_score = -F64.infinity()
  for across in 0..=20 {
    for rise in 3..=8 {
      spot = on_page(foot_of(first) + post.scale(F64(rise) / 10.0) + back.scale(F64(across) / 10.0))
      room = ink.map(point => distance(point, spot)).min() else 0.0
      score = min(room, 55.0) - 0.3 * F64(across) - 0.5 * F64((rise - 6).abs())
      if score > best_score { (best, best_score) = (spot, score) }
    }
  }

  Label { text: "{course.number}", at: best, reach: :centered }
}

fn distance(a: Point, b: Point) -> F64 { vec2(F64(a.x - b.x), F64(a.y - b.y)).length() }
