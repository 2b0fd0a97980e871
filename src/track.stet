// A course that's already in the network, as the course above it sees it.
import math { pi, tau }
import vectors { vec2 }
import ./fabric { Course }
import ./network { Anchor, Hinge, Network, Span, Vector, at_point, heading }
import ./pattern { Form }

// The network begins with two points that never move: the origin, and one step to its right.
pub const pinned_points: List<Vector> = [vec2(0.0, 0.0), vec2(1.0, 0.0)]
pub const origin = at_point(0)
pub const level = Span { from: origin, to: at_point(1) }

pub data Track {
  course: read Course,
  form: Form,
  first_point: Int,
  posts: [Span?],  // from the feet to the top of each stitch that has feet
  is_closed: Bool,
}

// Returns 1 if a course's stitches stand to the left of the way that it's worked, and -1 if they
// stand to the right. A right-hander works row 1 leftward, and rounds counterclockwise.
pub fn side_of(number: Int, form: Form) -> F64 {
  if form is :rows and number % 2 == 0 { 1.0 } else { -1.0 }
}

// The side that the stitches above this track stand on.
pub fn Track.side(self) -> F64 { side_of(@course.number + 1, @form) }

pub fn Track.size(self) -> Int { @course.stitches.size }

pub fn Track.point(self, position: Int) -> Int { @first_point + @course.index_at(position, @form) }

// A position past the end of a row gives that end. A round has no ends.
pub fn Track.nearest_inside(self, position: F64) -> F64 {
  if @form is :rows { position.clamp(0.0, F64(@size() - 1)) } else { position }
}

pub fn Track.anchor(self, position: F64) -> Anchor {
  inside = @nearest_inside(position)
  before = whole(inside.floor())
  Anchor { a: @point(before), b: @point(whole(inside.ceil())), share: inside - F64(before) }
}

// Returns a span and the angle from it to straight up, between two positions.
fn Track.bearing(self, from: F64, to: F64) -> (Span, F64) {
  if @size() == 1 {
    return (@posts[0] else level, if @posts[0] is none { pi / 2.0 } else { 0.0 })
  }

  var behind = from - 1.0, ahead = to + 1.0
  if @form is :rounds and not @is_closed {
    lap = F64(@size()) * (max(from, 0.0) / F64(@size())).floor()
    behind = max(behind, lap)
    ahead = min(ahead, lap + F64(@size() - 1))
  }

  (Span { from: @anchor(behind), to: @anchor(ahead) }, @side() * pi / 2.0)
}

// Returns the unit vector that points away from the work.
pub fn Track.up(self, network: Network, position: F64) -> Vector {
  (span, angle) = @bearing(position - 0.5, position + 0.5)
  network.measure(span).normalize_or_zero().rotate(heading(angle))
}

// Returns the angle that a round takes up around the center.
pub fn Track.sweep(self, network: Network) -> F64 {
  if @is_closed { tau } else { angle_along(network.points[@first_point..][..@size()]) }
}

// Returns how far a path goes counterclockwise around the center, or 0 if it goes the other way.
pub fn angle_along(path: [Vector]) -> F64 {
  var angle = 0.0
  for next in 1..path.size {
    angle += path[next - 1].cross(path[next]).atan2(path[next - 1].dot(path[next]))
  }

  max(angle, 0.0)
}

// Holds `arm` at a lean from the surface of the track, between two positions.
pub fn Track.stand(self, arm: Span, from: F64, to: F64, lean: F64, stiffness: F64) -> Hinge {
  (base, angle) = @bearing(from, to)
  Hinge { base, arm, turn: heading(angle - @side() * lean), stiffness }
}

pub fn whole(position: F64) -> Int {
  position.to_int() else panic("a position is a finite number")
}
