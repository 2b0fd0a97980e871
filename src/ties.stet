// The springs and hinges that hold one course's tops in place.
part of layout

// How hard each kind of tie holds. Only their ratios matter.
const post_stiffness = 4.0
const yarn_stiffness = 1.5
const chain_stiffness = 1.5
const clearance_stiffness = 3.0
const lean_stiffness = 1.0
const order_stiffness = 0.15
const arch_stiffness = 1.5
const upright_stiffness = 12.0
const level_stiffness = 0.5

const clearance = 0.85
const least_bend = 0.15  // radians at each chain

fn span(from: Int, to: Int) -> Span { Span { from: at_point(from), to: at_point(to) } }

fn tie_to_center(edit network: Network, length: F64, top: Int) -> Span {
  post = Span { from: track.origin, to: at_point(top) }
  network.springs.push(Spring { span: post, length, stiffness: post_stiffness })
  post
}

// Ties a stitch's top to each place that it's worked into.
fn tie_down(edit network: Network, below: Track, legs: [Leg], height: F64, top: Int) {
  middle = network.locate(below.anchor(mean_position(legs)))
  weight = 1.0 / F64(legs.size)
  for leg in legs {
    arm = Span { from: below.anchor(leg.position), to: at_point(top) }
    reach = (network.locate(arm.from) - middle).length()
    length = vec2(height, reach).length()
    network.springs.push(Spring { span: arm, length, stiffness: post_stiffness * weight })
  }
}

// Holds each leg of a stitch at its lean, and returns its post.
fn stand_post(edit network: Network, below: Track, legs: [Leg], top: Int) -> Span {
  weight = 1.0 / F64(legs.size)
  for leg in legs {
    arm = Span { from: below.anchor(leg.position), to: at_point(top) }
    (from, to) = if leg.place.kind is :space {
      (F64(leg.place.first), F64(leg.place.last))
    } else {
      (leg.position, leg.position)
    }

    network.hinges.push(below.stand(arm, from, to, leg.lean, lean_stiffness * weight))
  }

  Span { from: below.anchor(mean_position(legs)), to: at_point(top) }
}

// Keeps a top from sinking onto the tops that are under it.
fn keep_clear(edit network: Network, below: Track, position: F64, top: Int) {
  nearest = whole(position.round())
  for under in max(nearest - 2, 0)..min(nearest + 3, below.size()) {
    network.springs.push(Spring {
      span: span(below.point(under), top),
      length: clearance,
      stiffness: clearance_stiffness,
      only_pushes: true,
    })
  }
}

// Ties each top to the next. If there are as many links as tops, the last one closes a round. The
// stitches of a blocked row are spaced by guides instead.
fn tie_along(
  edit network: Network,
  first: Int,
  posts: [Span?],
  links: [F64],
  side: F64,
  is_blocked: Bool,
) {
  for index, length in links {
    next = (index + 1) % posts.size
    link = span(first + index, first + next)
    has_chain = posts[index] is none or posts[next] is none
    stiffness = if has_chain { chain_stiffness } else { yarn_stiffness }
    if has_chain or not is_blocked {
      network.springs.push(Spring { span: link, length, stiffness })
    }

    if has_chain { continue }

    // The yarn runs across the posts, and always the same way, so neighbors can't swap places.
    for end in [index, next] {
      if posts[end] is some(post) {
        network.hinges.push(Hinge {
          base: link,
          arm: post,
          turn: heading(side * pi / 2.0),
          stiffness: order_stiffness,
        })
      }
    }
  }
}

// Takes up a run's slack between its two stitches, partly by shortening its links, and returns the
// bend at each chain of the arc that takes up the rest. Real mesh is stretched to lie flat, so at
// full length its arches would be too tall for the stitches beside them.
fn take_up_slack(edit links: [F64], run: Run, resting: [Vector]) -> F64 {
  (some(from), some(to)) = (run.before, run.after) else return 0.0
  if to - from == 2 { return 0.0 }  // One chain can't arch, and would only stick out.
  size = resting.size
  chord = (resting[to % size] - resting[from.floor_mod(size)]).length()
  var length = 0.0
  for index in from..to { length += links[index.floor_mod(size)] }
  shrink = (1.15 * chord / length).clamp(0.75, 1.0)
  for index in max(from, run.start - 1)..min(to, run.end) {
    if index >= 0 and index < size - 1 { links[index] *= shrink }  // The seam keeps its width.
  }

  (28.0 * max(1.0 - chord / (length * shrink), 0.0)).sqrt() / F64(to - from)
}

fn arch(edit network: Network, first: Int, size: Int, is_closed: Bool, run: Run, bend: F64) {
  for index in run.start..run.end {
    if not is_closed and (index == 0 or index == size - 1) { continue }
    network.hinges.push(Hinge {
      base: span(first + (index - 1).floor_mod(size), first + index),
      arm: span(first + index, first + (index + 1) % size),
      turn: heading(bend),
      stiffness: arch_stiffness,
    })
  }
}

// Holds the stitches at a row's very ends upright, or lace would flare.
fn straighten_edges(
  edit network: Network,
  stitches: [Stitch],
  posts: [Span?],
  below_size: Int,
  up: F64,
) {
  if stitches.is_empty() { return }
  for (index, end) in [(0, 0), (stitches.size - 1, below_size - 1)] {
    if posts[index] is some(post)
        and gauge.has_one_place(stitches[index])
        and stitches[index].feet[0].first == end {
      network.hinges.push(Hinge {
        base: track.level,
        arm: post,
        turn: heading(up),
        stiffness: upright_stiffness,
      })
    }
  }
}

// Holds the two ends of an arch level, if they're the same kind of stitch, or mesh would dome.
fn level_arch(edit network: Network, first: Int, stitches: [Stitch], run: Run, up: F64) {
  (some(from), some(to)) = (run.before, run.after) else return
  if to - from < 4 or stitches[from].symbol != stitches[to].symbol { return }
  chord = span(first + from, first + to)
  runs_left = heading(up).cross(network.measure(chord)) > 0.0
  turn = heading(if runs_left { up + pi / 2.0 } else { up - pi / 2.0 })
  network.hinges.push(Hinge { base: track.level, arm: chord, turn, stiffness: upright_stiffness })
}

// Returns where a top would be if its neighbors didn't pull on it.
fn resting_top(network: Network, below: Track, legs: [Leg], height: F64) -> Vector {
  position = mean_position(legs)
  post = below.up(network, position).rotate(heading(-below.side() * mean_lean(legs)))
  network.locate(below.anchor(position)) + post.scale(height)
}
