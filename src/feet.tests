// Measures where the feet of an SVG point. Lengths are in its units, of which a stitch is 100 wide.
import ./model { Foot, Row }
import ./network { Vector, heading }
import ./printout { Group, Printout, Shape, Sign }
import ./track

const reach = 40.0     // A foot stops this far short of its place at most,
const tolerance = 4.0  // and points this far to one side of it.

data Leg { foot: Vector, top: Vector }

fn middle_of(shape: Shape) -> Vector {
  points = shape.points()
  points[0].mix(points[points.size - 1], 0.5)
}

// Chains that stand in for a stitch are its leg. A chain's or a dot's leg has no length.
fn leg_of(sign: Sign, leg: Int) -> Leg {
  if sign.shapes[leg] is :line(foot, top) | :curve(foot, _, top) { return Leg { foot, top } }
  if sign.shapes[leg] is :bow(foot, _, _, top) {
    // A popcorn's legs end under its cap, and its head is on the far side of that.
    :oval(from, to, _) = sign.shapes[sign.shapes.size - 1] else return Leg { foot, top }
    return Leg { foot, top: from + to - top }
  }

  (first, last) = (middle_of(sign.shapes[0]), middle_of(sign.shapes[sign.shapes.size - 1]))
  half_link = (last - first).scale(0.5 / F64(max(sign.shapes.size - 1, 1)))
  Leg { foot: first - half_link, top: last + half_link }
}

// Where a symbol is worked into: the middle of a chain, or the top of a post.
pub fn head_of(sign: Sign) -> Vector { leg_of(sign, 0).top }

pub fn heads_of(group: Group) -> List<Vector> {
  group.signs.filter(sign => sign.class != "extra").map(head_of)
}

fn points_to(leg: Leg, target: Vector) -> Bool {
  down = (leg.foot - leg.top).normalize_or_zero()
  nearest = leg.foot + down.scale((target - leg.foot).dot(down).clamp(0.0, reach))
  (nearest - target).length() < tolerance
}

// Returns points that are at most 2 apart.
fn between(from: Vector, to: Vector) -> List<Vector> {
  steps = track.whole(((to - from).length() / 2.0).ceil()) + 1
  List.filled_by(steps + 1, step => from.mix(to, F64(step) / F64(steps)))
}

// Returns the points that count as a place. In a chain space that's anywhere along it, as long as
// it's nearer a chain than a stitch, and isn't beyond either end of a row.
fn targets_of(place: Foot, below: Group, is_round: Bool) -> List<Vector> {
  heads = heads_of(below)
  match place {
    :stitch(index) | :chain(index) => [heads[index]]
    :gap(behind, next) => [heads[behind].mix(heads[next], 0.5)]
    :space(chains) => {
      var targets: List<Vector> = [heads[chains[0]]]
      for chain in chains {
        for beside in [chain - 1, chain + 1] {
          neighbor =
            heads.get(if is_round { beside.floor_mod(heads.size) } else { beside }) else continue
          targets.append(between(heads[chain], heads[chain].mix(neighbor, 0.5)))
        }
      }

      targets
    }
    :ring => {
      var center = Vector.zero()
      for head in heads { center += head.scale(1.0 / F64(heads.size)) }
      spoke = match below.signs[0].shapes[0] {
        :circle(middle, radius) => {
          center = middle
          heading(0.0).scale(radius)
        }
        else => heads[0] - center
      }

      List.filled_by(720, step => center + spoke.rotate(heading((F64(step) / 2.0).to_radians())))
    }
  }
}

// A leg that goes around a post ends on it, below its head, and the hook is all that goes farther.
fn ends_on_post(leg: Leg, below: Sign, legs: Int) -> Bool {
  head = head_of(below)
  down = leg_of(below, 0).foot.mix(leg_of(below, legs - 1).foot, 0.5) - head
  (leg.foot - head).dot(down) > 0.0
    and between(head, head + down.normalize_or_zero().scale(reach))
      .any(target => (leg.foot - target).length() < tolerance)
}

// A dot has no leg, so it has to lie nearer than a dot over the next stitch could.
fn lies_by(dot: Sign, targets: [Vector]) -> Bool {
  dot.shapes is [:circle(center, _)] and targets.any(target => (center - target).length() < 95.0)
}

// A picot's dot is on its stitch's head, and its chains are just beyond that.
fn sits_on(picot: Sign, stitch: Sign, legs: Int) -> Bool {
  head = head_of(stitch)
  up = (head - leg_of(stitch, 0).foot.mix(leg_of(stitch, legs - 1).foot, 0.5)).normalize_or_zero()
  (middle_of(picot.shapes[3]) - head).length() < 12.0
    and picot.shapes[..3].all(chain => (middle_of(chain) - head - up.scale(45.0)).length() < 35.0)
}

pub fn expect_feet(page: Printout, rows: [Row], is_round: Bool) {
  for number in 1..rows.size {
    (row, signs, below) = (rows[number], page.groups[number].signs, page.groups[number - 1])
    for index, made in row.made {
      for leg, place in made.feet {
        targets = targets_of(place, below, is_round)
        if made.symbol is :post(:slip) {
          expect lies_by(signs[index], targets)
        } else if made.grip.is_on_post() and place is :stitch(under) {
          legs = rows[number - 1].made[under].feet.size
          expect ends_on_post(leg_of(signs[index], leg), below.signs[under], legs)
        } else {
          expect targets.any(target => points_to(leg_of(signs[index], leg), target))
        }
      }
    }

    // The picots are drawn last.
    var picot = signs.size - row.made.count(made => made.has_picot)
    for index, made in row.made {
      if not made.has_picot { continue }
      expect sits_on(signs[picot], signs[index], made.feet.size)
      picot += 1
    }

    for index, place in row.travel {
      expect lies_by(signs[row.made.size + index], targets_of(place, below, is_round))
    }
  }
}
