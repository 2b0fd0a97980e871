// Reads a chart back from its SVG. It panics at any element or attribute that it doesn't know, so
// that nothing can move or hide a symbol without the tests seeing it.
import vectors { vec2 }
import ./network { Vector }

pub type Shape =
  | line(from: Vector, to: Vector)
  | curve(from: Vector, control: Vector, to: Vector)
  | oval(from: Vector, to: Vector, half_width: F64)
  | bow(from: Vector, low: Vector, high: Vector, to: Vector)
  | hook(from: Vector, dip: Vector, turn: Vector, tip: Vector)
  | circle(center: Vector, radius: F64)

// One symbol. Its class is "stitch", "chain", "slip" or "extra".
pub data Sign { class: Text, shapes: List<Shape> }

pub data Words { text: Text, at: Vector, anchor: Text, size: F64, color: Text }

// One row or round.
pub data Group { color: Text, signs: List<Sign> = [], label: Words? = none }

// The groups and the flag are moved by `shift`. `captions` are all the words outside the chart.
pub data Printout {
  size: Vector,
  shift: Vector,
  groups: List<Group>,
  flag: Vector?,
  captions: List<Words>,
  key: List<(Sign, Text)>,
}

pub fn read_page(page: Str) -> Printout {
  (header, some(rest)) = page.cut_text("<g id=\"chart\"") else panic("there's no chart")
  (chart, some(footer)) = rest.cut_text("</g>\n<g id='key'>") else panic("there's no key")
  [opening, _title, _background, ..] = header.lines() else panic("the header is too short")
  size = blanks(opening, "<svg xmlns=_ viewBox=\"0 0 _\" _")[1]
  lines = chart.lines()
  var groups = List<Group>(), flag: Vector? = none
  for line in lines[1..] {
    if line.starts_with("<g ") {
      groups.push(Group { color: blanks(line, "<g class='course' stroke='_' fill='none'>")[0] })
    } else if line.starts_with("<path ") {
      groups[groups.size - 1].signs.push(read_sign(line))
    } else if line.starts_with("<text ") {
      groups[groups.size - 1].label = read_words(line)
    } else if line != "</g>" {
      found = blanks(line, "<circle id='stop' cx='_' cy='_' r='65' fill=_")
      flag = vec2(number(found[0]), number(found[1]))
    }
  }

  captions = header.lines()[3..].map(read_words)
    + footer.lines().filter(line => line.starts_with("<text ")).map(read_words)
  shift = point(blanks(lines[0], " transform=\"translate(_)\">")[0])
  Printout { size: point(size), shift, groups, flag, captions, key: read_key(footer) }
}

// A sample is only ever moved and enlarged, and its meaning is on the next line.
fn read_key(footer: Str) -> List<(Sign, Text)> {
  lines = footer.lines()
  var key = List<(Sign, Text)>()
  for index, line in lines {
    if not line.starts_with("<g ") { continue }
    found = blanks(line, "<g transform='translate(_) scale(_)' stroke='_' fill='none'>_")
    if number(found[1]) <= 0.0 { panic("{line} is turned over") }
    key.push((read_sign(found[3]), read_words(lines[index + 2]).text))
  }

  key
}

// Returns what stands in the text wherever the form has a "_".
fn blanks(text: Str, form: Str) -> List<Text> {
  pieces = form.split('_').list()
  var rest = text.strip_prefix(pieces[0]) else panic("{text} isn't {form}")
  var found = List<Text>()
  for piece in pieces[1..] {
    if piece.is_empty() { return found + [rest] }
    (blank, some(after)) = rest.cut_text(piece) else panic("{text} isn't {form}")
    found.push(blank)
    rest = after
  }

  if not rest.is_empty() { panic("{text} isn't {form}") }
  found
}

fn number(text: Str) -> F64 { text.to_float() else panic("{text} isn't a number") }

fn point(text: Str) -> Vector {
  found = blanks(text, "_ _")
  vec2(number(found[0]), number(found[1]))
}

fn read_words(line: Str) -> Words {
  found = blanks(line, "<text x='_' y='_' font-size='_' fill='_' text-anchor='_'>_</text>")
  at = vec2(number(found[0]), number(found[1]))
  Words { text: found[5], at, anchor: found[4], size: number(found[2]), color: found[3] }
}

fn read_sign(line: Str) -> Sign {
  found = blanks(line.replace(" stroke-width='18'", ""), "<path class='_' d='M_'/>")
  if found[0] is not ("stitch" | "chain" | "slip" | "extra") { panic("{line} has no known class") }
  Sign { class: found[0], shapes: found[1].split('M').map(read_shape) }
}

fn read_shape(path: Str) -> Shape {
  if path.contains("L") {
    ends = blanks(path, "_L_")
    return :line(point(ends[0]), point(ends[1]))
  }

  if path.contains("Q") {
    found = blanks(path, "_Q_ _ _")
    return :curve(point(found[0]), point("{found[1]} {found[2]}"), point(found[3]))
  }

  if path.contains("C") {
    found = blanks(path, "_C_ _ _ _ _ _")
    from = point(found[0])
    [a, b, to] = found[1..].chunks(2).map(pair => point(pair.join(" "))) else panic("no curve")

    // Only a hook sets off away from where it ends.
    return if (a - from).dot(to - from) < 0.0 {
      :hook(from, a, b, to)
    } else {
      :bow(from, a, b, to)
    }
  }

  // Two like arcs only make one ellipse if its long axis joins their ends.
  [start, long, short, degrees, end, back] = blanks(path, "_A_ _ _ 0 0 _A_Z") else panic("no arcs")
  (from, to) = (point(start), point(end))
  axis = vec2(2.0 * number(long), 0.0).rotate(network.heading(number(degrees).to_radians()))
  if back != "{long} {short} {degrees} 0 0 {start}" or (from + axis - to).length() > 2.1 {
    panic("{path} isn't one ellipse")
  }

  if long == short and from != to {
    :circle(from.mix(to, 0.5), number(long))
  } else {
    :oval(from, to, number(short))
  }
}

pub fn Shape.points(self) -> List<Vector> {
  match self {
    :line(from, to) | :oval(from, to, _) => [from, to]
    :curve(from, control, to) => [from, control, to]
    :bow(from, a, b, to) | :hook(from, a, b, to) => [from, a, b, to]
    :circle(center, _) => [center]
  }
}

// How far an upright symbol reaches to each side. A curve or a bow is widest about halfway along.
pub fn Sign.span(self) -> (F64, F64) {
  xs = @shapes
    .flat_map(shape => match shape {
      :curve(from, control, to) => [(from.x + 2.0 * control.x + to.x) / 4.0]
      :bow(from, low, high, to) => [(from.x + 3.0 * (low.x + high.x) + to.x) / 8.0]
      else => shape.points().map(point => point.x)
    })
    .sorted_by(x => x)
  (xs[0], xs[xs.size - 1])
}
