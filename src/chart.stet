// Puts a symbol on every stitch of a layout, and a label on every row or round.
part labels

import vectors { vec2 }
import ./drawing { Drawing, Glyph, Label, Layer, Mark, Point }
import ./fabric { Course, Fabric }
import ./gauge
import ./layout { Placed, Tier }
import ./network { Vector }
import ./pattern { Form }
import ./stitches { Role }
import ./symbols { Stroke, leftward }
import ./track

const turning_chain_offset = 0.72
const turning_chain_length = 0.75

spec fn stitches_in(glyphs: [Glyph]) -> Int { glyphs.count(symbol => symbol.role is some(:stitch)) }

pub fn draw(work: Fabric, tiers: [Tier]) -> Drawing {
  // Each course has a layer, with one symbol for each stitch that it counts.
  claim result.layers.size == work.courses.size
  claim every number, layer in result.layers {
    layer.number == number and stitches_in(layer.glyphs) == work.courses[number].count()
  }

  claim (result.flag is none) == (work.stop is none)

  var layers = List<Layer>(), drawn = List<Placed>()
  for number in 0..work.courses.size {
    drawn = reaching_posts(work, number, tiers[number].stitches, below: drawn)
    layers.push(Layer { number, glyphs: glyphs_of(work, tiers, number, drawn), label: none })
  }

  add_labels(edit layers, work, tiers)
  Drawing { layers, flag: if work.stop is none { none } else { on_page(hook_position(tiers)) } }
}

pub fn on_page(vector: Vector) -> Point {
  scaled = vector.scale(F64(drawing.units_per_stitch))
  Point { x: track.whole(scaled.x.round()), y: -track.whole(scaled.y.round()) }
}

pub fn glyph(role: Role?, strokes: [Stroke]) -> Glyph {
  marks = strokes.map(stroke => Mark { figure: stroke.figure, points: stroke.points.map(on_page) })
  Glyph { role, marks }
}

// The top of the last stitch that was made, even if that's an opening slip stitch, or the middle of
// a ring that has none.
fn hook_position(tiers: [Tier]) -> Vector {
  for tier in reverse tiers {
    if tier.stitches.last() is some(stitch) { return stitch.top }
    if tier.travel.last() is some(dot) { return dot }
  }

  Vector.zero()
}

fn glyphs_of(work: Fabric, tiers: [Tier], number: Int, drawn: [Placed]) -> List<Glyph> {
  claim stitches_in(result) == work.courses[number].count()

  course = work.courses[number]
  placed = tiers[number].stitches
  var glyphs = List.filled_by(course.stitches.size, index => {
    stitch = course.stitches[index]
    glyph(stitch.symbol.role(), symbols.draw(stitch, drawn[index], yarn_at(tiers[number], index)))
  })

  if number == 0 {
    if placed.is_empty() {
      glyphs.push(glyph(none, [symbols.circle(gauge.ring_radius(work.start))]))
    }

    return glyphs
  }

  for spot in tiers[number].travel { glyphs.push(glyph(none, [symbols.dot(spot)])) }
  for strokes in trimmings(course, placed, tiers[number - 1], work.start.form()) {
    glyphs.push(glyph(none, strokes))
  }

  for index in course.picots { glyphs.push(glyph(none, symbols.picot(drawn[index]))) }
  glyphs
}

// Moves the feet of a course's post stitches down from the heads of the stitches below to their
// posts, as those are drawn.
fn reaching_posts(work: Fabric, number: Int, placed: [Placed], below: [Placed]) -> List<Placed> {
  List.filled_by(placed.size, index => {
    stitch = work.courses[number].stitches[index]
    if not stitch.grip.is_on_post() { return placed[index] }
    course = work.courses[number - 1]
    feet = stitch.feet.map(place => {
      under = course.index_at(place.first, work.start.form())
      symbols.post_of(course.stitches[under], below[under])
    })

    Placed { ..placed[index], feet }
  })
}

// Returns the direction of the yarn at a top, with the length of its shorter link.
fn yarn_at(tier: Tier, index: Int) -> Vector {
  tops = tier.stitches
  var links = List<Vector>()
  for from in index - 1..=index {
    if tier.is_closed or 0 <= from < tops.size - 1 {
      links.push(tops[(from + 1) % tops.size].top - tops[from.floor_mod(tops.size)].top)
    }
  }

  shortest = links.map(link => link.length()).min() else return vec2(1.0, 0.0)
  var direction = Vector.zero()
  for link in links { direction += link.normalize_or_zero() }
  direction.normalize_or_zero().scale(shortest)
}

// Returns a course's turning chains and its join. They bear no load, so they aren't in the layout.
fn trimmings(course: Course, placed: [Placed], below: Tier, form: Form) -> List<List<Stroke>> {
  first = placed.first_where(stitch => not stitch.feet.is_empty()) else return []
  last = placed[placed.size - 1]
  side = track.side_of(course.number, form)
  var all = List<List<Stroke>>()
  if course.chains_before > 0 {
    turned_at = if form is :rows and course.travel.is_empty() {
      below.stitches.last()?.top
    } else {
      none
    }

    all.push(turning_chain(course.chains_before, first, turned_at, side))
  }

  if course.chains_after > 0 {
    foot = last.top + vec2(side * turning_chain_offset, 0.1)
    top = foot + vec2(0.0, turning_chain_length * F64(course.chains_after))
    all.push(symbols.ovals_along(foot, foot.mix(top, 0.5), top, course.chains_after))
  }

  if course.is_joined {
    toward_last = (last.top - placed[0].top)
    reach = min(toward_last.length() / 2.0, 1.0) + if course.chains_before > 0 { 0.2 } else { 0.0 }
    all.push([symbols.dot(placed[0].top + toward_last.normalize_or_zero().scale(reach))])
  }

  all
}

// A turning chain stands just behind the first stitch, and bows if it's longer than that stitch.
// If the row skips ahead first, the chain reaches over from where the work was turned.
fn turning_chain(count: Size, first: Placed, turned_at: Vector?, side: F64) -> List<Stroke> {
  foot = first.feet[0]
  up = (first.top - foot).normalize_or_zero()
  back = leftward(up).scale(side)
  from = if turned_at is some(edge) and (edge - foot).length() > 1.6 {
    edge
  } else {
    foot + back.scale(turning_chain_offset)
  }

  start = from + up.scale(0.25)
  is_low = (first.top - foot).length() < 1.0  // Beside a slip stitch, it would shrink to a speck.
  end = (if is_low { foot + up } else { first.top }) + back.scale(turning_chain_offset)
  length = turning_chain_length * F64(count)
  bow = 0.7 * max(length * length - (end - start).length_squared(), 0.0).sqrt()
  outward = leftward((end - start).normalize_or_zero()).scale(side)
  symbols.ovals_along(start, start.mix(end, 0.5) + outward.scale(bow), end, count)
}
