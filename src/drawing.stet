// A finished chart, in whole units with y pointing down, as on a page.
import ./stitches { Role }
import ./symbols { Figure }

pub const units_per_stitch = 100

// Leaving out the lowest Int means that every coordinate has a mirror image.
pub type Coordinate = Int where it > Int.min_value()

pub data Point { x: Coordinate, y: Coordinate }

pub data Mark { figure: Figure, points: List<Point> }

// One symbol. A turning chain, a join or a ring has no role, since nothing counts it.
pub data Glyph { role: Role?, marks: List<Mark> }

// Which way a label's text extends from its point.
pub type Reach = leftward | centered | rightward

pub data Label { text: Text, at: Point, reach: Reach }

// One row or round.
pub data Layer { number: Int, glyphs: List<Glyph>, label: Label? }

// `flag` is where the chart stopped, if it did.
pub data Drawing { layers: List<Layer>, flag: Point?, is_left_handed: Bool = false }

spec fn are_mirrored(a: Point, b: Point) -> Bool { a.x == -b.x and a.y == b.y }

// Which way a label's text runs along x.
spec fn direction(reach: Reach) -> Int {
  match reach {
    :leftward => -1
    :centered => 0
    :rightward => 1
  }
}

// Returns the chart for the other hand. Only positions move, so text still reads forward.
pub fn Drawing.mirrored(self) -> Drawing {
  claim result.layers.size == @layers.size and result.is_left_handed != @is_left_handed
  claim every at in 0..@layers.size { result.layers[at] == @layers[at].mirrored() }
  claim (result.flag is none) == (@flag is none)
  claim if @flag is some(before) and result.flag is some(after) { are_mirrored(after, before) }

  Drawing {
    layers: @layers.map(layer => layer.mirrored()),
    flag: @flag.map(point => point.mirrored()),
    is_left_handed: not @is_left_handed,
  }
}

fn Layer.mirrored(self) -> Layer {
  claim result.number == @number and result.glyphs.size == @glyphs.size
  claim every at in 0..@glyphs.size { result.glyphs[at] == @glyphs[at].mirrored() }
  claim (result.label is none) == (@label is none)
  claim if @label is some(before) and result.label is some(after) {
    after.text == before.text and are_mirrored(after.at, before.at)
  }

  // A label that reached away from the work still does, and isn't written across it.
  claim if @label is some(before) and result.label is some(after) {
    direction(after.reach) == -direction(before.reach)
  }

  Layer {
    number: @number,
    glyphs: @glyphs.map(symbol => symbol.mirrored()),
    label: @label.map(label => Label {
      ..label,
      at: label.at.mirrored(),
      reach: opposite(label.reach),
    }),
  }
}

fn Glyph.mirrored(self) -> Glyph {
  claim result.role == @role and result.marks.size == @marks.size
  claim every at in 0..@marks.size { result.marks[at] == @marks[at].mirrored() }

  Glyph { role: @role, marks: @marks.map(mark => mark.mirrored()) }
}

fn Mark.mirrored(self) -> Mark {
  claim result.figure == @figure and result.points.size == @points.size
  claim every at in 0..@points.size { are_mirrored(result.points[at], @points[at]) }

  Mark { figure: @figure, points: @points.map(point => point.mirrored()) }
}

fn Point.mirrored(self) -> Point { Point { x: -@x, y: @y } }

table opposite(reach: Reach) -> Reach {
  :leftward  => :rightward
  :centered  => :centered
  :rightward => :leftward
}
