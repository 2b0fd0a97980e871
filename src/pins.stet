// The guides that hold a blocked row to its board. They act along the page's own axes, and not
// along the row below, so a row can't take a bend from that one and make it worse.
part of layout

const side_stiffness = 12.0
const column_stiffness = 0.25
const row_stiffness = 0.25
const spacing_stiffness = 3.0
const shear_stiffness = 0.08
const loop_stiffness = 0.3
const crowding_stiffness = 20.0
const sinking_stiffness = 10.0

const tightest_share = 0.8  // of the room that two neighbors should have
const tightest_link = 0.2   // beside a chain
const lowest_leg = 0.7
const fan_opening = 0.85

const across: Vector = vec2(1.0, 0.0)
const upward: Vector = vec2(0.0, 1.0)

// Holds a top at `length` from the origin, along one axis.
fn pin(edit network: Network, top: Int, axis: Vector, length: F64, stiffness: F64) {
  from_origin = Span { from: track.origin, to: at_point(top) }
  network.guides.push(Guide { span: from_origin, axis, length, stiffness })
}

// Pins a row's ends firmly to the sides, and holds the rest near their columns and apart. Stitches
// side by side are held lightly at one height, or a column of tall ones would slide up past the
// next.
fn pin_out(edit network: Network, first: Int, stitches: [Stitch], xs: [F64], side: F64) {
  (start, end) = blocking.counted_ends(stitches)
  for index, stitch in stitches {
    if stitch.feet.is_empty() { continue }
    stiffness = if index == start or index == end { side_stiffness } else { column_stiffness }
    pin(edit network, first + index, across, xs[index], stiffness)
  }

  for next in 1..stitches.size {
    (a, b) = (stitches[next - 1], stitches[next])
    has_chain = a.feet.is_empty() or b.feet.is_empty()
    planned = Guide {
      span: span(first + next - 1, first + next),
      axis: across.scale(side),
      length: side * (xs[next] - xs[next - 1]),
      stiffness: if has_chain { loop_stiffness } else { spacing_stiffness },
    }

    least = if has_chain { tightest_link } else { tightest_share * gauge.room_between(a, b) }
    network.guides.push(planned)
    network.guides.push(Guide {
      ..planned,
      length: least,
      stiffness: crowding_stiffness,
      only_pushes: true,
    })

    if has_chain { continue }
    stiffness = shear_stiffness / planned.length.powi(2)
    network.guides.push(Guide { ..planned, axis: upward, length: 0.0, stiffness })
  }
}

// Gives a blocked stitch its height, or a little less if it's shifted, but never so little that it
// lies down. Only the legs of a fan or a decrease swing on their feet.
fn hold_up(
  edit network: Network,
  below: Track,
  legs: [Leg],
  stitch: Stitch,
  pitch: F64,
  shift: F64,
  top: Int,
) {
  weight = 1.0 / F64(legs.size)
  height = gauge.height(stitch)
  for leg in legs {
    arm = Span { from: below.anchor(leg.position), to: at_point(top) }
    stiffness = post_stiffness * weight
    if leg.reach == 0.0 {
      network.guides.push(Guide {
        span: arm,
        axis: upward,
        length: height * shift.atan2(height).cos(),
        stiffness,
      })
    } else {
      network.springs.push(Spring {
        span: arm,
        length: leaning_length(leg, stitch, pitch),
        stiffness,
      })
    }

    network.guides.push(Guide {
      span: arm,
      axis: upward,
      length: min(height, lowest_leg),
      stiffness: sinking_stiffness * weight,
      only_pushes: true,
    })
  }
}

// A leg is long enough to reach its column. A fan's heads lie on half an ellipse, so that even a
// wide fan of short stitches stays above its foot.
fn leaning_length(leg: Leg, stitch: Stitch, pitch: F64) -> F64 {
  height = gauge.height(stitch)
  if not gauge.has_one_place(stitch) { return vec2(pitch * leg.reach, height).length() }
  reach = fan_opening * min(pitch, gauge.widest_fan_pitch) * leg.reach
  vec2(reach, height * (fan_opening * leg.lean).cos()).length()
}

// Holds a row near its mean height, or a panel of bobbles would outgrow the plain stitches beside
// it.
fn hold_level(edit network: Network, first: Int, stitches: [Stitch], resting: [Vector]) {
  footed = gauge.footed(stitches)
  level = footed.sum(index => resting[index].y) / F64(footed.size)
  for index in footed {
    pin(edit network, first + index, upward, level, row_stiffness)
  }
}

const least_gap = 0.6
const least_rise = 0.4

// Guides can be overpowered, so this makes sure that a row is flat: its ends are on the sides, its
// heads are in order and apart, and each is above its feet. The row below has to be settled first.
fn Builder.settle(edit self, number: Int, xs: [F64]) {
  stitches = @work.courses[number].stitches
  side = track.side_of(number, :rows)
  (start, end) = blocking.counted_ends(stitches)
  var still_to_come = @work.courses[number].count(), earliest = side * xs[start]
  for index, stitch in stitches {
    if not gauge.is_counted(stitch) { continue }
    still_to_come -= 1
    placed = @placed(number, index)
    var y = placed.top.y
    for foot in placed.feet { y = max(y, foot.y + least_rise) }
    wanted = side * if index == start or index == end { xs[index] } else { placed.top.x }
    along = min(max(wanted, earliest), side * xs[end] - least_gap * F64(still_to_come))
    @network.points[@joined[number].stage.points + index] = vec2(side * along, y)
    earliest = along + least_gap
  }
}
