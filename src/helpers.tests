// Takes a pattern's text as far through the program as a test needs.
import ./fabric { Fabric }
import ./layout { Tier }
import ./pattern
import ./printout { Printout }
import ./svg

pub fn fabric_of(text: Str) -> Fabric { fabric.work(pattern.parse(text)) }

pub fn tiers_of(text: Str) -> List<Tier> { layout.lay_out(fabric_of(text)) }

pub fn svg_of(text: Str, is_left_handed: Bool = false) -> Text {
  svg.picture_of(fabric_of(text), is_left_handed)
}

pub fn printout_of(text: Str, is_left_handed: Bool = false) -> Printout {
  printout.read_page(svg_of(text, is_left_handed))
}

// Returns a pattern on a starting chain that has a row for each of `lines`.
pub fn in_rows(chains: Int, lines: [Text]) -> Text {
  var text = "Start: ch {chains}\n"
  for index, line in lines { text.add("Row {index + 1}: {line}\n") }
  text
}

// Returns `count` lines, which take each of `lines` in turn.
pub fn in_turn(lines: [Text], count: Size) -> List<Text> {
  List.filled_by(count, index => lines[index % lines.size])
}
