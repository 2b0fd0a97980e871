import math { pi }

fn between(from: Int, to: Int) -> Span { Span { from: at_point(from), to: at_point(to) } }

// Two pinned points, 6 apart, and a free one.
fn tent(start: Vector) -> (Network, Stage) {
  var network = Network { points: [vec2(0.0, 0.0), vec2(6.0, 0.0)] }
  stage = network.stage()
  network.points.push(start)
  for end in 0..2 {
    network.springs.push(Spring { span: between(end, 2), length: 5.0, stiffness: 1.0 })
  }

  (network, stage)
}

test "springs reach their lengths, and earlier points stay put" {
  (start, stage) = tent(vec2(1.0, 0.5))
  var network = copy start
  network.relax(stage, 100)
  expect (network.points[2] - vec2(3.0, 4.0)).length() < 0.01
  expect network.points[..2] == start.points[..2]
}

test "a hinge pulls a point out of its mirror image" {
  var network = Network { points: [vec2(0.0, 0.0), vec2(2.0, 0.0)] }
  stage = network.stage()
  network.points.push(vec2(1.5, -1.0))
  post = Span { from: Anchor { a: 0, b: 1, share: 0.5 }, to: at_point(2) }
  network.springs.push(Spring { span: post, length: 2.0, stiffness: 1.0 })
  network.hinges.push(Hinge {
    base: between(0, 1),
    arm: post,
    turn: heading(pi / 2.0),
    stiffness: 1.0,
  })

  network.relax(stage, 100)
  expect (network.points[2] - vec2(1.0, 2.0)).length() < 0.01
}

test "a spring that only pushes doesn't pull" {
  var network = Network { points: [vec2(0.0, 0.0), vec2(3.0, 0.0)] }
  network.springs.push(Spring {
    span: between(0, 1),
    length: 1.0,
    stiffness: 1.0,
    only_pushes: true,
  })

  network.relax(Stage { points: 1, springs: 0, hinges: 0, guides: 0 }, 100)
  expect network.points[1] == vec2(3.0, 0.0)
}

test "a guide moves a point along its axis alone, even from the wrong side" {
  (start, only_pushes, end) =
    each((-2.0, false, 1.0), (3.0, false, 1.0), (-2.0, true, 1.0), (3.0, true, 3.0))
  var network = Network { points: [vec2(0.0, 0.0)] }
  stage = network.stage()
  network.points.push(vec2(start, 5.0))
  axis = vec2(1.0, 0.0)
  network.guides.push(Guide { span: between(0, 1), axis, length: 1.0, stiffness: 1.0, only_pushes })
  network.relax(stage, 100)
  expect (network.points[1] - vec2(end, 5.0)).length() < 0.01
}

test "the gradient is the slope of the strain" (x: i8, y: i8, angle: i8) {
  var network = tent(vec2(F64(x) / 8.0 + 0.3, F64(y) / 8.0 + 0.3)).0
  arm = Span { from: Anchor { a: 0, b: 1, share: 0.25 }, to: at_point(2) }
  network.hinges.push(Hinge { base: between(1, 2), arm, turn: heading(F64(angle)), stiffness: 2.0 })
  network.guides.push(Guide { span: arm, axis: heading(F64(angle)), length: 1.0, stiffness: 2.0 })
  everything = Stage { points: 0, springs: 0, hinges: 0, guides: 0 }
  var gradient = List.filled(3, Vector.zero()), unused = List.filled(3, Vector.zero())
  before = network.strain(everything, edit gradient)
  index = each(0..3)
  nudge = each(vec2(1.0, 0.0), vec2(0.0, 1.0))
  network.points[index] += nudge.scale(1e-7)
  slope = (network.strain(everything, edit unused) - before) / 1e-7
  expect (slope - gradient[index].dot(nudge)).abs() < 0.001
}
