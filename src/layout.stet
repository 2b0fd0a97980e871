// Finds a place for every stitch. Each has a point at its top, which is tied to its neighbors and
// to what it's worked into. Courses are added one at a time, and the network is relaxed as it
// grows.
import math { pi }
import vectors { vec2 }
import ./fabric { Course, Fabric }
import ./gauge { Leg }
import ./hook { Stitch }
import ./network { Hinge, Network, Span, Spring, Stage, Vector, at_point, heading }
import ./pattern { Form }
import ./track { Track, side_of, whole }

// Lengths are in stitch widths, and y points up. Each foot is the very point that it's worked into.
pub data Placed { top: Vector, feet: List<Vector> }

// The places of one course's stitches, and of the slip stitches that travel to its start.
pub data Tier { stitches: List<Placed>, travel: List<Vector> }

// How hard each kind of tie holds. Only their ratios matter.
const post_stiffness = 4.0
const yarn_stiffness = 1.5
const chain_stiffness = 4.0
const clearance_stiffness = 3.0
const lean_stiffness = 1.0
const order_stiffness = 0.15
const arch_stiffness = 0.5
const level_stiffness = 0.15

const clearance = 0.85
const least_bend = 0.15  // radians at each chain

// As a course is added, it and the few below it are relaxed. At the end, they all are.
const loose_courses = 3
const steps_per_course = 120
const final_steps = 400

// What's kept of a course while the network grows.
data Joined { stage: Stage, legs: List<List<Leg>>, posts: List<Span?>, is_closed: Bool }

type Builder { work: read Fabric, form: Form, network: Network, joined: List<Joined> = [] }

pub fn lay_out(work: Fabric) -> List<Tier> {
  var builder = Builder {
    work,
    form: work.start.form(),
    network: Network { points: track.pinned_points },
  }

  pitches = gauge.row_pitches(work.courses)
  builder.add_start(pitches[0])
  for number in 1..work.courses.size {
    builder.add_course(number, pitches[number])
    builder.relax_from(number, steps_per_course / 4)
    builder.relax_from(max(number + 1 - loose_courses, 0), steps_per_course)
  }

  builder.relax_from(0, final_steps)
  List.filled_by(work.courses.size, number => builder.tier(number))
}

fn Builder.relax_from(edit self, number: Int, steps: Int) {
  stage = @joined[number].stage
  @network.relax(stage, steps)
}

fn track_of(work: Fabric, joined: [Joined], number: Int) -> Track {
  Track {
    course: work.courses[number],
    form: work.start.form(),
    first_point: joined[number].stage.points,
    posts: joined[number].posts,
    is_closed: joined[number].is_closed,
  }
}

fn Builder.add_start(edit self, pitch: F64) {
  stage = @network.stage()
  size = @work.courses[0].stitches.size
  for index in 0..size {
    @network.points.push(vec2(F64(index) * pitch, 0.0))
    if index == 0 { continue }
    link = span(stage.points + index - 1, stage.points + index)
    @network.springs.push(Spring { span: link, length: pitch, stiffness: chain_stiffness })
    @network.hinges.push(Hinge {
      base: track.level,
      arm: link,
      turn: heading(0.0),
      stiffness: level_stiffness,
    })
  }

  @joined.push(Joined {
    stage,
    legs: List.filled(size, []),
    posts: List.filled(size, none),
    is_closed: false,
  })
}

fn Builder.add_course(edit self, number: Int, pitch: F64) {
  course = @work.courses[number]
  below = track_of(@work, @joined, number - 1)
  stage = @network.stage()
  legs = gauge.legs_of(course.stitches)
  positions = positions_of(legs)
  @network.points.append(first_guess(@network, below, course.stitches, positions))
  var posts = List<Span?>()
  for index, stitch in course.stitches {
    top = stage.points + index
    posts.push(tie_down(edit @network, below, stitch, legs[index], top))
    keep_clear(edit @network, below, positions[index], top)
  }

  links = link_lengths(course.stitches, pitch)
  tie_along(edit @network, stage.points, posts, links, below.side())
  arch_chains(edit @network, below, course.stitches, legs, stage.points, links)
  @joined.push(Joined { stage, legs, posts, is_closed: false })
}

fn span(from: Int, to: Int) -> Span { Span { from: at_point(from), to: at_point(to) } }

fn mean_position(legs: [Leg]) -> F64 { legs.sum(leg => leg.position) / F64(legs.size) }

fn mean_lean(legs: [Leg]) -> F64 { legs.sum(leg => leg.lean) / F64(legs.size) }

// Returns roughly which position of the course below each top is over. These never run backward,
// so the network starts out with no twist in it.
fn positions_of(legs: [List<Leg>]) -> List<F64> {
  var positions = List<F64>()
  for index, own in legs {
    if own.is_empty() { continue }
    position = mean_position(own) + 0.3 * mean_lean(own)
    chains = index - positions.size
    from = positions.last() else position - F64(chains + 1)
    for step in 1..=chains {
      positions.push(from + (position - from) * F64(step) / F64(chains + 1))
    }

    positions.push(position)
  }

  while positions.size < legs.size { positions.push((positions.last() else -1.0) + 1.0) }
  positions
}

// Stands each stitch straight up, and lifts each run of chains into an arch.
fn first_guess(
  network: Network,
  below: Track,
  stitches: [Stitch],
  positions: [F64],
) -> List<Vector> {
  heights = guess_heights(stitches, positions)
  List.filled_by(stitches.size, index => {
    position = positions[index]
    up = below.up(network, position)
    past_end = if below.form is :rows {
      position - position.clamp(0.0, F64(below.size() - 1))
    } else {
      0.0
    }

    forward = up.rotate(heading(-below.side() * pi / 2.0))
    network.locate(below.anchor(position)) + up.scale(heights[index]) + forward.scale(past_end)
  })
}

fn guess_heights(stitches: [Stitch], positions: [F64]) -> List<F64> {
  var heights = List<F64>()
  for index, stitch in stitches {
    if stitch.feet.is_empty() { continue }
    to = gauge.height(stitch)
    from = heights.last() else to
    links = index - heights.size + 1
    chord = positions[index] - positions[max(index - links, 0)]
    bulge = max(F64(links * links) - chord * chord, 0.0).sqrt() * 0.4
    for step in 1..links {
      share = F64(step) / F64(links)
      heights.push(max(from + (to - from) * share + bulge * (pi * share).sin(), clearance))
    }

    heights.push(to)
  }

  heights.grow_to(stitches.size, heights.last() else 1.0)
  heights
}

// Ties a stitch's top to each place that it's worked into, and returns its post.
fn tie_down(edit network: Network, below: Track, stitch: Stitch, legs: [Leg], top: Int) -> Span? {
  if legs.is_empty() { return none }
  post = Span { from: below.anchor(mean_position(legs)), to: at_point(top) }
  weight = 1.0 / F64(legs.size)
  for leg in legs {
    arm = Span { from: below.anchor(leg.position), to: at_point(top) }
    reach = (network.locate(arm.from) - network.locate(post.from)).length()
    length = vec2(gauge.height(stitch), reach).length()
    network.springs.push(Spring { span: arm, length, stiffness: post_stiffness * weight })
    (from, to) = if leg.place.kind is :space {
      (F64(leg.place.first), F64(leg.place.last))
    } else {
      (leg.position, leg.position)
    }

    network.hinges.push(below.stand(arm, from, to, leg.lean, lean_stiffness * weight))
  }

  post
}

// Keeps a top from sinking onto the tops that are under it.
fn keep_clear(edit network: Network, below: Track, position: F64, top: Int) {
  nearest = whole(position.round())
  for under in max(nearest - 2, 0)..min(nearest + 3, below.size()) {
    network.springs.push(Spring {
      span: span(below.point(under), top),
      length: clearance,
      stiffness: clearance_stiffness,
      only_pushes: true,
    })
  }
}

fn link_lengths(stitches: [Stitch], pitch: F64) -> List<F64> {
  List.filled_by(max(stitches.size - 1, 0), index => {
    gauge.link_length(stitches[index], stitches[index + 1], pitch)
  })
}

// Ties each top to the next. If there are as many links as tops, the last one closes a round.
fn tie_along(edit network: Network, first: Int, posts: [Span?], links: [F64], side: F64) {
  for index, length in links {
    next = (index + 1) % posts.size
    link = span(first + index, first + next)
    has_chain = posts[index] is none or posts[next] is none
    stiffness = if has_chain { chain_stiffness } else { yarn_stiffness }
    network.springs.push(Spring { span: link, length, stiffness })
    if has_chain { continue }

    // The yarn runs across the posts, and always the same way, so neighbors can't swap places.
    for end in [index, next] {
      if posts[end] is some(post) {
        network.hinges.push(Hinge {
          base: link,
          arm: post,
          turn: heading(side * pi / 2.0),
          stiffness: order_stiffness,
        })
      }
    }
  }
}

// Bends each run of chains into the arc that takes up its slack between the stitches at its ends.
fn arch_chains(
  edit network: Network,
  below: Track,
  stitches: [Stitch],
  legs: [List<Leg>],
  first: Int,
  links: [F64],
) {
  var run_start = 0
  for run in stitches.chunks_by(stitch => stitch.feet.is_empty()) {
    (from, to) = (run_start - 1, run_start + run.size)
    run_start = to
    if not run[0].feet.is_empty() { continue }
    var bend = least_bend
    if from >= 0 and to < stitches.size {
      chord = resting_top(network, below, stitches[to], legs[to])
        - resting_top(network, below, stitches[from], legs[from])
      slack = max(1.0 - chord.length() / links[from..to].sum(), 0.0)
      bend = max((28.0 * slack).sqrt() / F64(to - from), least_bend)
    }

    for index in max(from + 1, 1)..min(to, links.size) {
      network.hinges.push(Hinge {
        base: span(first + index - 1, first + index),
        arm: span(first + index, first + (index + 1) % stitches.size),
        turn: heading(-below.side() * bend),
        stiffness: arch_stiffness,
      })
    }
  }
}

fn resting_top(network: Network, below: Track, stitch: Stitch, legs: [Leg]) -> Vector {
  position = mean_position(legs)
  post = below.up(network, position).rotate(heading(-below.side() * mean_lean(legs)))
  network.locate(below.anchor(position)) + post.scale(gauge.height(stitch))
}

fn Builder.tier(self, number: Int) -> Tier {
  joined = @joined[number]
  if number == 0 {
    tops = @network.points[joined.stage.points..][..joined.legs.size]
    return Tier { stitches: tops.map(top => Placed { top, feet: [] }), travel: [] }
  }

  below = track_of(@work, @joined, number - 1)
  stitches = List.filled_by(joined.legs.size, index => {
    feet = joined.legs[index].map(leg => @network.locate(below.anchor(leg.position)))
    Placed { top: @network.points[joined.stage.points + index], feet }
  })

  course = @work.courses[number]
  first_place = course.stitches.first()?.feet.first()
  travel = course.travel.map(place => {
    // The slip stitch makes way for a stitch that shares its place.
    position = gauge.middle(place) - if first_place == place { 0.55 } else { 0.0 }
    @network.locate(below.anchor(position)) + below.up(@network, position).scale(0.4)
  })

  Tier { stitches, travel }
}
