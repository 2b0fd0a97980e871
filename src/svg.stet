// Writes a drawing as an SVG page, with its title, its counts and its key.
import markup
import ./chart
import ./drawing { Drawing, Glyph, Label, Layer, Mark, Point }
import ./fabric { Fabric }
import ./layout
import ./legend
import ./symbols
import ./track

// Navy and orange stay apart for color-blind readers, and on a black and white printer.
const colors: List<Text> = ["#c8571b", "#1c3a63"]
const start_color = "#6b7280"
const text_color = "#222831"
const alarm_color = "#c4122f"

const units_per_pixel = 4
const row_label_size = 72
const round_label_size = 66
const dot_radius = 8  // Its stroke is thick enough to fill it.

data Bounds { left: Int, top: Int, right: Int, bottom: Int }

// A part of the page, and the corner opposite the one where it starts.
data Block { markup: Html, right: i128, bottom: i128 }

// A place on the page. Its text grows with the chart, and so can reach farther than an Int does.
data Spot { x: i128, y: i128 }

pub fn picture_of(work: Fabric, is_left_handed: Bool) -> Text {
  right_handed = chart.draw(work, layout.lay_out(work))
  page(work, if is_left_handed { right_handed.mirrored() } else { right_handed })
}

fn page(work: Fabric, chart: Drawing) -> Text {
  bounds = bounds_of(chart)
  em: i128 = max((bounds.right - bounds.left) / 70, 72)  // The text grows with a large chart.
  margin = 2 * em
  header = header_of(work, chart, Spot { x: margin, y: margin }, em)
  shift = Spot { x: margin - bounds.left, y: header.bottom - bounds.top }
  corner = Spot { x: bounds.right + shift.x + margin, y: header.bottom }
  key = key_of(work, corner, em)
  counts = counts_of(work, chart, Spot { ..corner, y: key.bottom + em }, em)
  width = max(header.right, max(key.right, counts.right)) + margin
  height = max(bounds.bottom + shift.y, counts.bottom) + margin
  title = work.title else "Crochet chart"
  svg: Html = """
    <svg xmlns="http://www.w3.org/2000/svg" viewBox="0 0 {width} {height}" width="{width / units_per_pixel}" height="{height / units_per_pixel}" font-family="Helvetica, Arial, sans-serif" stroke-width="7" stroke-linecap="round">
    <title>{title}</title>
    <rect width="{width}" height="{height}" fill="white"/>
    {header.markup}<g id="chart" transform="translate({shift.x} {shift.y})">
    {chart.layers.map(layer_markup)}{flag_markup(chart.flag)}</g>
    {key.markup}{counts.markup}</svg>

    """
  svg.xml()
}

fn color_of(number: Int) -> Str {
  if number == 0 { start_color } else { colors[number % 2] }
}

pub proof fn neighbors_differ_in_color(number: Size) {
  claim color_of(number) != color_of(number + 1)
}

// Fonts differ, so this is a generous guess.
fn text_width(text: Str, size: i128) -> i128 {
  text.char_list().sum(char => if Int(char) < 0x1100 { 60 } else { 110 }) * size / 100
}

fn bounds_of(chart: Drawing) -> Bounds {
  var points: List<Point> = []
  if chart.flag is some(flag) { points.push(flag) }
  for layer in chart.layers {
    for symbol in layer.glyphs {
      for mark in symbol.marks { points.extend(mark.points) }
    }

    if layer.label is some(label) {
      length = Int(text_width(label.text, row_label_size))
      points.push(match label.reach {
        :leftward => Point { ..label.at, x: label.at.x - length }
        :centered => label.at
        :rightward => Point { ..label.at, x: label.at.x + length }
      })
    }
  }

  first = points.first() else panic("every chart has a starting chain or a ring")
  var bounds = Bounds { left: first.x, top: first.y, right: first.x, bottom: first.y }
  for point in points {
    bounds = Bounds {
      left: min(bounds.left, point.x - 70),
      top: min(bounds.top, point.y - 70),
      right: max(bounds.right, point.x + 70),
      bottom: max(bounds.bottom, point.y + 70),
    }
  }

  bounds
}

fn text_markup(text: Str, at: Spot, size: i128, color: Str, anchor: Str = "start") -> Html {
  "<text x='{at.x}' y='{at.y + size * 35 / 100}' font-size='{size}' fill='{color}' text-anchor='{anchor}'>{text}</text>\n"
}

fn header_of(work: Fabric, chart: Drawing, corner: Spot, em: i128) -> Block {
  var lines = List<(Text, i128, Str)>()
  if work.title is some(title) { lines.push((title, 2 * em, text_color)) }
  if chart.is_left_handed { lines.push(("Left-handed chart", em, text_color)) }
  if work.stop is some(stop) {
    lines.push(("Stopped at line {stop.line}, \"{stop.instruction}\":", em, alarm_color))
    lines.push(("{stop.reason}.", em, alarm_color))
  }

  var parts = List<Html>(), right = corner.x, y = corner.y
  for (text, size, color) in lines {
    parts.push(text_markup(text, Spot { ..corner, y: y + size / 2 }, size, color))
    right = max(right, corner.x + text_width(text, size))
    y += size * 3 / 2
  }

  Block { markup: Html.join(parts), right, bottom: y + em }
}

fn key_of(work: Fabric, corner: Spot, em: i128) -> Block {
  scale = F64(em) / 80.0
  var parts = List<Html>(), right = corner.x, y = corner.y
  for entry in legend.entries(work) {
    height = track.whole((entry.height * scale * F64(drawing.units_per_stitch)).round())
    y += em / 2
    parts.push(
      "<g transform='translate({corner.x + em} {y + height}) scale({scale.to_fixed(2)})' stroke='{text_color}' fill='none'>{glyph_markup(entry.glyph)}</g>\n"
    )
    parts.push(
      text_markup(entry.meaning, Spot { x: corner.x + 3 * em, y: y + height / 2 }, em, text_color)
    )
    right = max(right, corner.x + 3 * em + text_width(entry.meaning, em))
    y += height + em
  }

  Block { markup: "<g id='key'>\n{parts}</g>\n", right, bottom: y }
}

// If the chart's labels are only numbers, the counts are listed at the side.
fn counts_of(work: Fabric, chart: Drawing, corner: Spot, em: i128) -> Block {
  var parts = List<Html>(), right = corner.x, y = corner.y
  if chart.layers[0].label is none {
    for course in work.courses {
      name = if course.number == 0 {
        "Start"
      } else {
        "{work.start.form().heading} {course.number}"
      }

      text = "{name}: {course.tally()}"
      parts.push(text_markup(text, Spot { ..corner, y: y + em / 2 }, em, color_of(course.number)))
      right = max(right, corner.x + text_width(text, em))
      y += em * 3 / 2
    }
  }

  Block { markup: Html.join(parts), right, bottom: y }
}

fn layer_markup(layer: Layer) -> Html {
  color = color_of(layer.number)
  label: Html = if layer.label is some(written) { label_markup(written, color) } else { "" }
  glyphs = layer.glyphs.map(glyph_markup)
  "<g class='course' stroke='{color}' fill='none'>\n{glyphs}</g>\n{label}"
}

fn label_markup(label: Label, color: Str) -> Html {
  at = Spot { x: label.at.x, y: label.at.y }
  match label.reach {
    :leftward => text_markup(label.text, at, row_label_size, color, "end")
    :centered => text_markup(label.text, at, round_label_size, color, "middle")
    :rightward => text_markup(label.text, at, row_label_size, color)
  }
}

fn flag_markup(flag: Point?) -> Html {
  at = flag else return ""
  "<circle id='stop' cx='{at.x}' cy='{at.y}' r='65' fill='{alarm_color}' fill-opacity='0.15' stroke='{alarm_color}'/>\n"
}

fn glyph_markup(symbol: Glyph) -> Html {
  kind = symbol.role?.name else "extra"
  path = symbol.marks.map(outline).join("")
  if symbol.marks.all(mark => mark.figure is :dot) {
    return "<path class='{kind}' stroke-width='18' d='{path}'/>\n"
  }

  "<path class='{kind}' d='{path}'/>\n"
}

fn outline(mark: Mark) -> Text {
  from = mark.points[0]
  to = mark.points[mark.points.size - 1]
  match mark.figure {
    :line => "M{pair(from)}L{pair(to)}"
    :curve if mark.points.size == 4 => "M{pair(from)}C{mark.points[1..].map(pair).join(" ")}"
    :curve => "M{pair(from)}Q{pair(mark.points[1])} {pair(to)}"
    :front_hook => hook(from, to, 1)
    :back_hook => hook(from, to, -1)
    :circle => ellipse(from, to, 1.0)
    :oval => ellipse(from, to, symbols.oval_roundness)
    :dot => ellipse(
      Point { ..from, x: from.x - dot_radius },
      Point { ..from, x: from.x + dot_radius },
      1.0,
    )
  }
}

// Curls on from the end of a leg, to its left if `side` is 1 and to its right if that's -1.
fn hook(end: Point, above: Point, side: Int) -> Text {
  (x, y) = (above.x - end.x, above.y - end.y)
  at = [(0, -3), (4, -3), (4, 1)].map(((across, up)) => {
    pair(Point {
      x: end.x + (up * x + side * across * y) / 4,
      y: end.y + (up * y - side * across * x) / 4,
    })
  })

  "M{pair(end)}C{at.join(" ")}"
}

fn pair(point: Point) -> Text { "{point.x} {point.y}" }

// The radius is rounded down, since SVG enlarges one that's too small to span the two points.
fn ellipse(from: Point, to: Point, roundness: F64) -> Text {
  degrees = F64(to.y - from.y).atan2(F64(to.x - from.x)).to_degrees().to_fixed(1)
  radius = (F64(to.x - from.x).hypot(F64(to.y - from.y)) / 2.0).floor()
  arc = "A{radius} {(radius * roundness).floor()} {degrees} 0 0"
  "M{pair(from)}{arc} {pair(to)}{arc} {pair(from)}Z"
}
