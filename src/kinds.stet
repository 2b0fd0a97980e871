// How each kind of course is added to the network. Each places its tops, stands them on something,
// arches its chains and links its tops, by the steps in sketch.stet.
part of layout

fn Builder.add_row(edit self, number: Int, pitch: F64) {
  below = track_of(@work, @joined, number - 1)
  var row = Sketch(@work.courses[number], below, @network.stage())
  is_upright = straps.keeps_width(@work.courses, number)
  if @board is some(board) and board.holds(number) {
    lay_blocked_row(edit @network, edit row, board, is_upright)
  } else {
    lay_free_row(edit @network, edit row, pitch, is_upright)
  }

  @joined.push(row.finish())
}

fn Builder.add_round(edit self, number: Int) {
  below = track_of(@work, @joined, number - 1)
  var round = Sketch(@work.courses[number], below, @network.stage())
  is_polygon = round.is_closed and polygon.includes(@work.courses, number)
  first_open = @joined.partition_point(earlier => earlier.is_closed)
  if is_in_ring(round.course, below) {
    radius = gauge.ring_radius(@work.start)
    if is_polygon {
      lay_polygon_in_ring(edit @network, edit round, radius)
    } else {
      lay_round_in_ring(edit @network, edit round, radius)
    }
  } else if is_polygon {
    lay_polygon(edit @network, edit round)
  } else if straps.direction(@work.courses, first_open, below, @network) is some(up) {
    lay_strap(edit @network, edit round, @joined[number - 1].pitch, up)
  } else {
    lay_round(edit @network, edit round)
  }

  @joined.push(round.finish())
}

fn is_in_ring(course: Course, below: Track) -> Bool {
  below.size() == 0 or course.stitches.any(stitch => stitch.feet.first()?.kind is some(:ring))
}

const up_the_page = pi / 2.0

// A free row follows the one below, so that a shawl fans out and a taper narrows.
fn lay_free_row(edit network: Network, edit row: Sketch, pitch: F64, is_upright: Bool) {
  row.place_as_row(edit network, pitch)
  row.stand_on_below(edit network)
  row.arch_chains(edit network)
  if is_upright { row.hold_upright(edit network, up_the_page) }
  row.link_tops(edit network)
}

// A blocked row is pinned to its columns on the board.
fn lay_blocked_row(edit network: Network, edit row: Sketch, board: Board, is_upright: Bool) {
  number = row.course.number
  row.place_as_row(edit network, board.pitches[number])
  row.stand_on_board(edit network, board.pitches[number], board.shifts[number])
  row.arch_chains(edit network)
  if is_upright { row.hold_upright(edit network, up_the_page) }
  pin_out(edit network, row.stage.points, row.stitches, board.columns[number], row.below.side())
  if board.is_level(number) {
    hold_level(edit network, row.stage.points, row.stitches, row.resting)
  }

  row.link_tops(edit network, is_blocked: true)
}

// A round, whether it's closed or open, is fitted to the arc that it lands on.
fn lay_round(edit network: Network, edit round: Sketch) {
  tops = round.tops_over_below(network)
  round.place_as_round(edit network, tops)
  round.stand_on_below(edit network)
  round.arch_chains(edit network)
  round.link_tops(edit network)
}

fn lay_round_in_ring(edit network: Network, edit round: Sketch, radius: F64) {
  round.place_as_round(edit network, guess.around_ring(round.stitches, radius, round.is_closed))
  round.stand_in_ring(edit network, radius)
  round.arch_chains(edit network)
  round.link_tops(edit network)
}

// A polygon makes room for its corners, and keeps its sides straight.
fn lay_polygon(edit network: Network, edit round: Sketch) {
  tops = round.tops_over_below(network)
  round.place_as_polygon(edit network, tops)
  round.stand_on_below(edit network)
  round.arch_polygon_chains(edit network)
  round.link_tops(edit network)
}

fn lay_polygon_in_ring(edit network: Network, edit round: Sketch, radius: F64) {
  round.place_as_polygon(edit network, guess.around_ring(round.stitches, radius, round.is_closed))
  round.stand_in_ring(edit network, radius)
  round.arch_polygon_chains(edit network)
  round.link_tops(edit network)
}

// A strap keeps the pitch of the round below, and runs at the angle `up`.
fn lay_strap(edit network: Network, edit round: Sketch, pitch: F64, up: F64) {
  round.place_as_row(edit network, pitch)
  round.stand_on_below(edit network)
  round.arch_chains(edit network)
  round.hold_upright(edit network, up)
  round.link_tops(edit network)
}
