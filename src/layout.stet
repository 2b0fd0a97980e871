// Finds a place for every stitch. Each has a point at its top, which is tied to its neighbors and
// to what it's worked into. Courses are added one at a time, and the network is relaxed as it
// grows. A straight-sided blanket is pinned to a board as well.
part kinds, sketch, ties, pins

import math { pi, tau }
import vectors { vec2 }
import ./blocking { Board }
import ./fabric { Course, Fabric }
import ./fitting { Fitting }
import ./gauge { Leg, mean_lean, mean_position }
import ./guess { Run }
import ./hook { Stitch }
import ./network { Guide, Hinge, Network, Span, Spring, Stage, Vector, at_point, heading }
import ./polygon
import ./seam
import ./spreading
import ./straps
import ./track { Track, whole }

// Lengths are in stitch widths, and y points up. Each foot is the very point that it's worked into.
pub data Placed { top: Vector, feet: List<Vector> }

// The middle of a stitch's feet. A chain has none.
pub fn Placed.foot(self) -> Vector { @feet[0].mix(@feet[@feet.size - 1], 0.5) }

// The places of one course's stitches, and of the slip stitches that travel to its start.
pub data Tier { stitches: List<Placed>, travel: List<Vector>, is_closed: Bool }

// As a course is added, it and the few below it are relaxed. At the end, they all are.
const loose_courses = 3
const steps_per_course = 120
const final_steps = 400

// What's kept of a course while the network grows.
data Joined {
  stage: Stage,
  legs: List<List<Leg>>,
  posts: List<Span?>,
  is_closed: Bool,
  pitch: F64 = 1.0,
}

type Builder { work: read Fabric, board: Board?, network: Network, joined: List<Joined> = [] }

pub fn lay_out(work: Fabric) -> List<Tier> {
  is_rows = work.start.form() is :rows
  board = if is_rows { blocking.board_for(work.courses) } else { none }
  var builder = Builder { work, board, network: Network { points: track.pinned_points } }

  pitches = board?.pitches else (if is_rows { spreading.row_pitches(work.courses) } else { [] })
  if is_rows { builder.add_starting_chain(pitches[0]) } else { builder.add_ring() }

  // A ring keeps its shape, and so does the starting chain under a level row.
  lowest_loose = if not is_rows or (board is some(pinned) and pinned.is_level(0)) { 1 } else { 0 }
  for number in 1..work.courses.size {
    if is_rows { builder.add_row(number, pitches[number]) } else { builder.add_round(number) }
    builder.relax_from(number, steps_per_course / 4)
    builder.relax_from(max(number + 1 - loose_courses, lowest_loose), steps_per_course)
  }

  if work.courses.size > 1 { builder.relax_from(lowest_loose, final_steps) }
  if not is_rows { stand_upright(edit builder.network.points) }
  for number in 1..work.courses.size {
    if board?.columns.get(number) is some(xs) { builder.settle(number, xs) }
    builder.seat_slips(number)
  }

  List.filled_by(work.courses.size, number => builder.tier(number))
}

// Turns a square so that it sits on a side. A shape that's nearly round is left as it is.
fn stand_upright(edit points: [Vector]) {
  turns = List.filled_by(90, degrees => heading(F64(degrees - 45).to_radians()))
  areas = turns.map(turn => box_area(points.map(point => point.rotate(turn))))
  best = areas.find_min_by(area => area) else panic("there are 90 turns")
  if areas.all(area => area < 1.12 * areas[best]) { return }
  for edit point in points { point = point.rotate(turns[best]) }
}

fn box_area(points: [Vector]) -> F64 {
  var low = Vector.zero(), high = Vector.zero()
  for point in points { (low, high) = (low.min(point), high.max(point)) }
  (high.x - low.x) * (high.y - low.y)
}

fn Builder.relax_from(edit self, number: Int, steps: Int) {
  stage = @joined[number].stage
  @network.relax(stage, steps)
}

fn track_of(work: Fabric, joined: [Joined], number: Int) -> Track {
  Track {
    course: work.courses[number],
    form: work.start.form(),
    first_point: joined[number].stage.points,
    posts: joined[number].posts,
    is_closed: joined[number].is_closed,
  }
}

fn Builder.add_starting_chain(edit self, pitch: F64) {
  stage = @network.stage()
  size = @work.courses[0].stitches.size
  start = if @board is some(board) { board.columns[0][0] } else { 0.0 }
  for index in 0..size {
    @network.points.push(vec2(start + F64(index) * pitch, 0.0))
    if index == 0 { continue }
    link = span(stage.points + index - 1, stage.points + index)
    @network.springs.push(Spring { span: link, length: pitch, stiffness: chain_stiffness })
    @network.hinges.push(Hinge {
      base: track.level,
      arm: link,
      turn: heading(0.0),
      stiffness: level_stiffness,
    })
  }

  @joined.push(footless(stage, size, is_closed: false))
}

fn Builder.add_ring(edit self) {
  stage = @network.stage()
  size = @work.courses[0].stitches.size
  for index in 0..size {
    angle = pi / 2.0 + tau * F64(index) / F64(size)
    @network.points.push(heading(angle).scale(gauge.ring_radius(@work.start)))
  }

  @joined.push(footless(stage, size, is_closed: true))
}

fn footless(stage: Stage, size: Size, is_closed: Bool) -> Joined {
  Joined { stage, legs: List.filled(size, []), posts: List.filled(size, none), is_closed }
}

// A slip stitch is a dot, with no leg to point with, so it has to stay this near to its place.
const slip_reach = 0.9

fn seated(dot: Vector, place: Vector) -> Vector {
  if (dot - place).length() <= slip_reach { return dot }
  place + (dot - place).normalize_or_zero().scale(slip_reach)
}

// Brings back the slip stitches that a ruffle or a tall neighbor has carried off.
fn Builder.seat_slips(edit self, number: Int) {
  for index, stitch in @work.courses[number].stitches {
    if stitch.symbol is not :post(:slip) { continue }
    placed = @placed(number, index)
    pull = seated(placed.top, placed.foot()) - placed.top
    @network.points[@joined[number].stage.points + index] += pull
    for step in [-1, 1] { @drag_chains(number, index, step, pull) }
  }
}

// The nearer half of a loop of chains follows the stitch at `from` that holds it.
fn Builder.drag_chains(edit self, number: Int, from: Int, step: Int, pull: Vector) {
  stitches = @work.courses[number].stitches
  var run = List<Int>()
  loop {
    next = from + step * (run.size + 1)
    index = if @joined[number].is_closed { next.floor_mod(stitches.size) } else { next }
    if stitches.get(index)?.symbol is not some(:chain) { break }
    run.push(index)
  }

  for along, index in run[..run.size / 2] {
    share = 1.0 - F64(2 * (along + 1)) / F64(run.size + 1)
    @network.points[@joined[number].stage.points + index] += pull.scale(share)
  }
}

fn Builder.placed(self, number: Int, index: Int) -> Placed {
  below = track_of(@work, @joined, number - 1)
  top = @network.points[@joined[number].stage.points + index]
  feet = @joined[number].legs[index].map(leg => {
    if leg.place.kind is :ring {
      return top.normalize_or_zero().scale(gauge.ring_radius(@work.start))
    }

    @network.locate(below.anchor(leg.position))
  })

  Placed { top, feet }
}

fn Builder.tier(self, number: Int) -> Tier {
  joined = @joined[number]
  if number == 0 {
    tops = @network.points[joined.stage.points..][..joined.legs.size]
    return Tier {
      stitches: tops.map(top => Placed { top, feet: [] }),
      travel: [],
      is_closed: joined.is_closed,
    }
  }

  below = track_of(@work, @joined, number - 1)
  stitches = List.filled_by(joined.legs.size, index => @placed(number, index))
  course = @work.courses[number]
  first_place = course.stitches.first()?.feet.first()
  travel = course.travel.map(place => {
    // The slip stitch makes way for a stitch that shares its place.
    if place.kind is :ring {
      // If the round stopped before its first stitch, that would have been at 12 o'clock.
      first = stitches.first()?.top else upward
      behind_first = first.normalize_or_zero().rotate(heading(-0.3))
      return behind_first.scale(gauge.ring_radius(@work.start) + 0.2)
    }

    position = gauge.middle(place) - if first_place == place { 0.55 } else { 0.0 }
    dot = @network.locate(below.anchor(position)) + below.up(@network, position).scale(0.4)
    seated(dot, @network.locate(below.anchor(gauge.middle(place))))
  })

  Tier { stitches, travel, is_closed: joined.is_closed }
}
