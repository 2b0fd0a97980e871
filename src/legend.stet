// The key to a chart: one sample of each symbol that it uses.
import vectors { vec2 }
import ./chart
import ./drawing { Glyph }
import ./fabric { Fabric }
import ./gauge
import ./hook { Place, Stitch }
import ./layout { Placed }
import ./stitches { Grip, Symbol }
import ./symbols

// The glyph stands on the origin, and is `height` stitch widths tall.
pub data Entry { glyph: Glyph, height: F64, meaning: Text }

data Sample { symbol: Symbol, legs: Int, is_cluster: Bool, grip: Grip = :plain }

pub fn entries(work: Fabric) -> List<Entry> {
  var used = Set<Sample>()
  for course in work.courses {
    if course.chains_before + course.chains_after > 0 {
      used.add(Sample { symbol: :chain, legs: 0, is_cluster: false })
    }

    if not course.travel.is_empty() or (course.is_joined and course.number > 0) {
      used.add(Sample { symbol: :post(:slip), legs: 1, is_cluster: false })
    }

    for stitch in course.stitches {
      symbol = if stitch.symbol is :foundation { Symbol.chain } else { stitch.symbol }
      legs = stitch.feet.size
      is_cluster = legs > 1 and gauge.has_one_place(stitch)
      used.add(Sample { symbol, legs, is_cluster, grip: stitch.grip })
    }
  }

  var all = used.keys().map(entry)
  if work.courses.any(course => not course.picots.is_empty()) { all.push(picot_entry()) }
  all.sorted_by(listed => listed.height)
}

fn picot_entry() -> Entry {
  strokes = symbols.picot(Placed { top: vec2(0.0, 0.0), feet: [vec2(0.0, -1.0)] })
  Entry { glyph: chart.glyph(none, strokes), height: 0.8, meaning: "picot of 3 ch (picot)" }
}

fn entry(sample: Sample) -> Entry {
  feet = List.filled_by(sample.legs, index => {
    position = if sample.is_cluster { 0 } else { 2 * index + 1 - sample.legs }
    Place { kind: :gap, first: position, last: position }
  })

  stitch = Stitch { symbol: sample.symbol, feet, grip: sample.grip }
  height = if sample.symbol.role() is :stitch { gauge.height(stitch) - 0.3 } else { 0.0 }
  spread = 0.7 / F64(max(sample.legs - 1, 1))
  placed = Placed {
    top: vec2(0.0, height),
    feet: feet.map(place => vec2(spread * F64(place.first), 0.0)),
  }

  Entry {
    glyph: chart.glyph(none, symbols.draw(stitch, placed, vec2(1.0, 0.0))),
    height,
    meaning: meaning(sample),
  }
}

fn meaning(sample: Sample) -> Text {
  match sample.symbol {
    :foundation | :chain => "chain (ch)"
    :chain_post(chains, kind) => "ch {chains}, counted as {kind.abbreviation}"
    :puff => "puff stitch (puff)"
    :popcorn => "popcorn of 5 dc (popcorn)"
    :post(kind) => {
      name = sample.grip.name_of(kind.abbreviation)
      if sample.is_cluster { return "cluster of {sample.legs} {name}" }
      if sample.legs > 1 { return "{sample.legs} {name} worked together" }
      "{sample.grip.title}{kind.title} ({name})"
    }
  }
}
