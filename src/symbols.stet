// The standard symbols, as pen strokes. Lengths are in stitch widths, and y points up.
import vectors { vec2 }
import ./gauge
import ./hook { Place, Stitch }
import ./layout { Placed }
import ./network { Vector }
import ./stitches { Grip, Kind }

// A line has two points, and a curve has one or two control points between them. An oval or a
// circle has the two ends of its longest diameter, and a dot has its center. A hook has the end of
// its leg, and a point that's its own width up that leg. Like a letter, it has no point that says
// which way it faces, so mirroring its points can't reverse it.
pub type Figure = line | curve | oval | circle | dot | front_hook | back_hook

pub data Stroke { figure: Figure, points: List<Vector> }

pub const oval_roundness = 0.48
const bar_width = 0.66
const cross_width = 0.56
const slash_spacing = 0.3
const longest_oval = 1.1
const arc_width = 0.44
const arc_depth = 0.18
const hook_width = 0.36

// These keep a puff or a popcorn under a stitch's width, so a row of them is clear however tight.
const puff_bulge = 0.57
const popcorn_bulge = 0.44
const cap_radius = 0.34

// `along` is the way that the yarn runs past the stitch, and is as long as the room it has there.
// A stitch's legs come first in its strokes, and each is drawn from its foot.
pub fn draw(stitch: Stitch, placed: Placed, along: Vector) -> List<Stroke> {
  feet = List.filled_by(stitch.feet.size, index => {
    lifted(placed.feet[index], placed.top, stitch.feet[index], stitch.grip)
  })

  match stitch.symbol {
    :foundation | :chain => [oval(placed.top, along)]
    :chain_post(chains, _) => ovals_along(feet[0], feet[0].mix(placed.top, 0.5), placed.top, chains)
    :post(:slip) => [dot(placed.top)]
    :puff => puff(feet[0], placed.top)
    :popcorn => popcorn(feet[0], placed.top)
    :post(kind) => {
      is_cluster = gauge.has_one_place(stitch)
      grips = if is_cluster { feet[..1] } else { feet[..] }
      post(kind, stitch.grip, feet, placed.top, is_cluster) + grips.flat_map(
        foot => grip_marks(stitch.grip, foot, placed.top, upright(feet, placed.top))
      )
    }
  }
}

// Where a leg ends that goes around a stitch's post. Its hook is then under the bar and over any
// slash. A single crochet has no bar, and its cross is higher.
pub fn post_of(stitch: Stitch, placed: Placed) -> Vector {
  depth = if stitch.symbol is :post(:single) { 0.03 } else { 0.3 }
  placed.top - upright(placed.feet, placed.top).scale(depth)
}

pub fn dot(center: Vector) -> Stroke { Stroke { figure: :dot, points: [center] } }

pub fn circle(radius: F64) -> Stroke {
  Stroke { figure: :circle, points: [vec2(-radius, 0.0), vec2(radius, 0.0)] }
}

// Strings `count` chains along a curve.
pub fn ovals_along(from: Vector, control: Vector, to: Vector, count: Size) -> List<Stroke> {
  List.filled_by(count, index => {
    start = on_curve(from, control, to, F64(index) / F64(count))
    end = on_curve(from, control, to, F64(index + 1) / F64(count))
    oval(start.mix(end, 0.5), (end - start).scale(1.08))
  })
}

// Turns a vector a quarter turn counterclockwise.
pub fn leftward(vector: Vector) -> Vector { vec2(-vector.y, vector.x) }

fn on_curve(from: Vector, control: Vector, to: Vector, share: F64) -> Vector {
  from.mix(control, share).mix(control.mix(to, share), share)
}

fn line(from: Vector, to: Vector) -> Stroke { Stroke { figure: :line, points: [from, to] } }

fn line_through(center: Vector, whole: Vector) -> Stroke {
  line(center - whole.scale(0.5), center + whole.scale(0.5))
}

fn oval(center: Vector, room: Vector) -> Stroke {
  half = room.normalize_or_zero().scale(min(0.86 * room.length(), longest_oval) / 2.0)
  Stroke { figure: :oval, points: [center - half, center + half] }
}

// A foot stops just short of what it points to, so that the two symbols don't touch.
fn lifted(foot: Vector, top: Vector, place: Place, grip: Grip) -> Vector {
  margin = match place.kind {
    _ if grip.is_on_post() => 0.0
    _ if grip.is_in_loop() => 0.4  // Its arc needs room too.
    :stitch | :ring => 0.3
    :chain | :space => 0.36
    :gap => 0.0
  }

  foot + (top - foot).normalize_or_zero().scale(min(margin, (top - foot).length() / 2.0))
}

fn upright(feet: [Vector], top: Vector) -> Vector {
  (top - feet[0].mix(feet[feet.size - 1], 0.5)).normalize_or_zero()
}

fn post(kind: Kind, grip: Grip, feet: [Vector], top: Vector, is_cluster: Bool) -> List<Stroke> {
  up = upright(feet, top)
  var legs = List<Stroke>(), crossings = List<Stroke>()
  for index, foot in feet {
    bow = if is_cluster { F64(2 * index + 1 - feet.size) * gauge.cluster_leg_gap } else { 0.0 }
    control = foot.mix(top, 0.5) + leftward(up).scale(bow)
    legs.push(
      if bow == 0.0 {
        line(foot, top)
      } else {
        Stroke { figure: :curve, points: [foot, control, top] }
      }
    )
    share = if feet.size > 1 and not is_cluster { 0.4 } else { 0.52 }
    var center = on_curve(foot, control, top, share)

    // A leg that reaches down to a post is still crossed about where its neighbors are.
    if grip.is_on_post() { center += (top - foot).normalize_or_zero().scale(0.24) }
    size = if feet.size > 1 { 0.7 } else { 1.0 }
    crossings.append(cross_marks(kind, center, (top - foot).normalize_or_zero(), size))
  }

  if kind is not :single {
    crossings.push(line_through(top, leftward(up).scale(bar_width)))
  }

  legs + crossings
}

// A single crochet's leg has a level cross, and a taller one has a slash for each yarn over.
fn cross_marks(kind: Kind, center: Vector, up: Vector, size: F64) -> List<Stroke> {
  if kind is :single {
    return [line_through(center, leftward(up).scale(cross_width * size))]
  }

  slash = (leftward(up).scale(0.42) + up.scale(0.24)).scale(size)
  List.filled_by(kind.slashes, index => {
    offset = (F64(index) - F64(kind.slashes - 1) / 2.0) * slash_spacing
    line_through(center + up.scale(offset), slash)
  })
}

fn grip_marks(grip: Grip, foot: Vector, top: Vector, up: Vector) -> List<Stroke> {
  shank = [foot, foot + (top - foot).normalize_or_zero().scale(hook_width)]
  match grip {
    :plain => []
    :front_post => [Stroke { figure: :front_hook, points: shank }]
    :back_post => [Stroke { figure: :back_hook, points: shank }]
    :front_loop => [arc(foot - up.scale(0.12), up)]
    :back_loop => [arc(foot, up.scale(-1.0))]
  }
}

// An arc through `apex`, which is open toward `opening`.
fn arc(apex: Vector, opening: Vector) -> Stroke {
  half = leftward(opening).scale(arc_width / 2.0)
  rise = opening.scale(arc_depth)
  Stroke { figure: :curve, points: [apex + rise + half, apex - rise, apex + rise - half] }
}

// The outer legs are round at both ends, where a cluster's come to a point.
fn puff(foot: Vector, top: Vector) -> List<Stroke> {
  left = leftward(upright([foot], top))
  legs = [0.0, -1.0, 1.0].map(side => {
    bulge = left.scale(side * puff_bulge)
    points = [foot, foot.mix(top, 0.08) + bulge, foot.mix(top, 0.92) + bulge, top]
    Stroke { figure: :curve, points }
  })

  legs + [line_through(top, left.scale(bar_width))]
}

// The legs spread to the underside of an oval cap, whose upper side is the stitch's head.
fn popcorn(foot: Vector, top: Vector) -> List<Stroke> {
  up = upright([foot], top)
  (rim, depth) = (leftward(up).scale(cap_radius), up.scale(oval_roundness * cap_radius))
  cap = top - depth
  var legs = List<Stroke>(), slashes = List<Stroke>()
  for side in [0.0, -0.5, 0.5, -1.0, 1.0] {
    bulge = leftward(up).scale(side * popcorn_bulge)
    (low, high) = (foot.mix(cap, 0.3) + bulge, foot.mix(cap, 0.7) + bulge)
    end = cap + rim.scale(side) - depth.scale((1.0 - side * side).sqrt())
    legs.push(Stroke { figure: :curve, points: [foot, low, high, end] })
    center = on_curve(foot, low, high, 0.6).mix(on_curve(low, high, end, 0.6), 0.6)
    slashes.append(cross_marks(:double, center, up, 0.34))
  }

  legs + slashes + [Stroke { figure: :oval, points: [cap - rim, cap + rim] }]
}

// Three chains in a loop on a stitch's head, which a dot closes.
pub fn picot(placed: Placed) -> List<Stroke> {
  up = upright(placed.feet, placed.top)
  corners = [(0.18, 0.05), (0.36, 0.72), (-0.36, 0.72), (-0.18, 0.05)].map(((left, rise)) => {
    placed.top + leftward(up).scale(left) + up.scale(rise)
  })

  chains = List.filled_by(3, side => {
    (from, to) = (corners[side], corners[side + 1])
    oval(from.mix(to, 0.5), (to - from).normalize_or_zero().scale(0.5))
  })

  // The chains' thin stroke would leave a hole in the dot, so a speck of a circle fills it.
  center = placed.top + up.scale(0.08)
  speck = Stroke { figure: :circle, points: [center - vec2(0.03, 0.0), center + vec2(0.03, 0.0)] }
  chains + [dot(center), speck]
}
