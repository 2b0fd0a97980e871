// A finished chart, in whole units with y pointing down, as on a page.
import ./stitches { Role }
import ./symbols { Figure }

pub const units_per_stitch = 100

pub data Point { x: Int, y: Int }

pub data Mark { figure: Figure, points: List<Point> }

// One symbol. A turning chain, a join or a ring has no role, since nothing counts it.
pub data Glyph { role: Role?, marks: List<Mark> }

// Which way a label's text extends from its point.
pub type Reach = leftward | centered | rightward

pub data Label { text: Text, at: Point, reach: Reach }

// One row or round.
pub data Layer { number: Int, glyphs: List<Glyph>, label: Label? }

// `flag` is where the chart stopped, if it did.
pub data Drawing { layers: List<Layer>, flag: Point? }
