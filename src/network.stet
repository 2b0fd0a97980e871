// Points that are held by springs, hinges and guides, and a way to relax them. It knows nothing of
// crochet.
import vectors { Vec2, vec2 }

pub type Vector = Vec2<F64>

// A place that's `share` of the way from point `a` to point `b`, and moves with them.
pub data Anchor { a: Int, b: Int, share: F64 }

pub fn at_point(index: Int) -> Anchor { Anchor { a: index, b: index, share: 0.0 } }

pub data Span { from: Anchor, to: Anchor }

// Keeps a span at `length`. One that only pushes keeps it at least that long.
pub data Spring { span: Span, length: F64, stiffness: F64, only_pushes: Bool = false }

// Keeps `arm` pointing the way that `base` does once it's rotated by the unit vector `turn`. Unlike
// a spring, a hinge can tell a shape from its mirror image, so it also unfolds the network.
pub data Hinge { base: Span, arm: Span, turn: Vector, stiffness: F64 }

// Like a spring, but it only measures a span along the unit vector `axis`. So it knows forward from
// backward, and can't be satisfied by folding or buckling.
pub data Guide { span: Span, axis: Vector, length: F64, stiffness: F64, only_pushes: Bool = false }

pub data Network {
  points: List<Vector> = [],
  springs: List<Spring> = [],
  hinges: List<Hinge> = [],
  guides: List<Guide> = [],
}

// How large the network was at some moment. What's added later can be relaxed by itself.
pub data Stage { points: Size, springs: Size, hinges: Size, guides: Size }

pub fn heading(angle: F64) -> Vector { vec2(angle.cos(), angle.sin()) }

pub fn Network.stage(self) -> Stage {
  Stage { points: @points.size, springs: @springs.size, hinges: @hinges.size, guides: @guides.size }
}

pub fn Network.locate(self, anchor: Anchor) -> Vector {
  @points[anchor.a].mix(@points[anchor.b], anchor.share)
}

pub fn Network.measure(self, span: Span) -> Vector { @locate(span.to) - @locate(span.from) }

// One earlier step of the search, and how it changed the gradient.
data Step { moved: List<Vector>, change: List<Vector>, curvature: F64 }

const remembered_steps = 6
const settled_force = 0.0005
const longest_move = 0.5  // Any farther, and a point could jump over its neighbor.

// Moves the points that were added since `stage` toward the least strain, by L-BFGS. Plain steps
// downhill would take far too long to carry a pull across a wide blanket.
pub fn Network.relax(edit self, stage: Stage, max_steps: Int) {
  var history = List<Step>()
  var gradient = List.filled(@points.size - stage.points, Vector.zero())
  var energy = @strain(stage, edit gradient)
  for _ in 0..max_steps {
    if longest(gradient) < settled_force { return }
    direction = downhill(gradient, history)
    (moved, lower, new_gradient) = @step_along(stage, direction, energy) else return
    change = List.filled_by(gradient.size, index => new_gradient[index] - gradient[index])
    curvature = dot(moved, change)
    if curvature > 0.0 { history.push(Step { moved, change, curvature }) } else { history.clear() }
    if history.size > remembered_steps { _ = history.remove(0) }
    energy = lower
    gradient = new_gradient
  }
}

// Takes the longest step that lowers the strain, and returns the move, the new strain and its
// gradient. If there's no such step, the points stay where they were.
fn Network.step_along(
  edit self,
  stage: Stage,
  direction: [Vector],
  energy: F64,
) -> (List<Vector>, F64, List<Vector>)? {
  before = copy @points[stage.points..]
  var gradient = List.filled(before.size, Vector.zero())
  var size = min(1.0, longest_move / longest(direction))
  for _ in 0..20 {
    for index, point in before {
      @points[stage.points + index] = point + direction[index].scale(size)
    }

    lower = @strain(stage, edit gradient)
    if lower < energy {
      return (direction.map(move => move.scale(size)), lower, gradient)
    }

    size *= 0.5
  }

  for index, point in before { @points[stage.points + index] = point }
  none
}

fn downhill(gradient: [Vector], history: [Step]) -> List<Vector> {
  var direction = gradient.map(force => force.scale(-1.0))
  var weights = List.filled(history.size, 0.0)
  for index, step in reverse history {
    weights[index] = dot(step.moved, direction) / step.curvature
    add_scaled(edit direction, step.change, -weights[index])
  }

  size = if history.last() is some(step) {
    step.curvature / dot(step.change, step.change)
  } else {
    0.1
  }

  for edit move in direction { move = move.scale(size) }
  for index, step in history {
    add_scaled(
      edit direction,
      step.moved,
      weights[index] - dot(step.change, direction) / step.curvature,
    )
  }

  direction
}

// Keeps a span's direction defined when its two ends meet.
const softening = 0.0001

// Returns the energy of what was added since `stage`, and sets its gradient at each of those
// points.
fn Network.strain(self, stage: Stage, edit gradient: [Vector]) -> F64 {
  for edit force in gradient { force = Vector.zero() }
  var energy = 0.0
  for spring in @springs[stage.springs..] {
    along = @measure(spring.span)
    length = (along.length_squared() + softening).sqrt()
    stretch = length - spring.length
    if spring.only_pushes and stretch > 0.0 { continue }
    energy += 0.5 * spring.stiffness * stretch * stretch
    pull(edit gradient, stage, spring.span, along.scale(spring.stiffness * stretch / length))
  }

  for hinge in @hinges[stage.hinges..] {
    wanted = @measure(hinge.base).rotate(hinge.turn)
    arm = @measure(hinge.arm)
    wanted_square = wanted.length_squared() + softening
    arm_square = arm.length_squared() + softening
    weight = hinge.stiffness / (wanted_square * arm_square).sqrt()
    overlap = wanted.dot(arm)
    energy += hinge.stiffness - weight * overlap
    on_arm = (arm.scale(overlap / arm_square) - wanted).scale(weight)
    on_wanted = (wanted.scale(overlap / wanted_square) - arm).scale(weight)
    pull(edit gradient, stage, hinge.arm, on_arm)
    pull(edit gradient, stage, hinge.base, on_wanted.rotate(vec2(hinge.turn.x, -hinge.turn.y)))
  }

  for guide in @guides[stage.guides..] {
    stretch = @measure(guide.span).dot(guide.axis) - guide.length
    if guide.only_pushes and stretch > 0.0 { continue }
    energy += 0.5 * guide.stiffness * stretch * stretch
    pull(edit gradient, stage, guide.span, guide.axis.scale(guide.stiffness * stretch))
  }

  energy
}

inline fn pull(edit gradient: [Vector], stage: Stage, span: Span, force: Vector) {
  pull_anchor(edit gradient, stage, span.to, force)
  pull_anchor(edit gradient, stage, span.from, force.scale(-1.0))
}

inline fn pull_anchor(edit gradient: [Vector], stage: Stage, anchor: Anchor, force: Vector) {
  if anchor.a >= stage.points {
    gradient[anchor.a - stage.points] += force.scale(1.0 - anchor.share)
  }

  if anchor.b >= stage.points {
    gradient[anchor.b - stage.points] += force.scale(anchor.share)
  }
}

fn dot(a: [Vector], b: [Vector]) -> F64 {
  var total = 0.0
  for index, vector in a { total += vector.dot(b[index]) }
  total
}

fn add_scaled(edit total: [Vector], more: [Vector], factor: F64) {
  for index, vector in more { total[index] += vector.scale(factor) }
}

fn longest(moves: [Vector]) -> F64 {
  var square = 0.0
  for vector in moves { square = max(square, vector.length_squared()) }
  square.sqrt()
}
