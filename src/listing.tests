import ./helpers { fabric_of }
import ./model { Foot, Made, Row }
import ./samples { Sample }

fn name_at(row: Row, index: Int) -> Text {
  so_far = row.made[..index + 1]
  match row.made[index].symbol {
    :foundation => "ch {index + 1}"
    :chain => "sp {model.spaces_in(so_far)}"
    :post(:slip) => "a sl st"
    else => "st {so_far.count(model.is_stitch)}"
  }
}

fn chains_from(made: [Made]) -> Int {
  made.find_where(one => one.symbol is not :chain) else made.size
}

fn foot_name(foot: Foot, below: Row) -> Text {
  match foot {
    :stitch(index) => name_at(below, index)
    :chain(index) =>
      "ch {chains_from(below.made[..index + 1].reversed())} of {name_at(below, index)}"
    :space(chains) => name_at(below, chains[0])
    :gap(behind, next) => "the gap between {name_at(below, behind)} and {name_at(below, next)}"
    :ring => "the ring"
  }
}

fn expected_lines(row: Row, below: Row) -> List<Text> {
  var lines = row.travel.map(foot => "  sl st in {foot_name(foot, below)}")
  if row.chains_before > 0 { lines.push("  turning ch {row.chains_before}") }
  for index, made in row.made {
    var feet = copy made.feet
    feet.dedup()
    places = feet.map(foot => foot_name(foot, below)).join(" + ")
    way = if made.grip is :front_post | :back_post { "around" } else { "in" }
    name = name_at(row, index)
    match made.symbol {
      :post(:slip) => lines.push("  sl st in {places}")
      :post(kind) => lines.push(
        "  {name}: {samples.gripped_name(kind, made.feet.size, made.grip)} {way} {places}"
      )
      :puff => lines.push("  {name}: puff in {places}")
      :popcorn => lines.push("  {name}: popcorn in {places}")
      :chain_post(count, kind) =>
        lines.push("  {name}: ch {count} as {kind.abbreviation} in {places}")
      :chain | :foundation => if index == 0 or name != name_at(row, index - 1) {
        lines.push("  {name}: ch {chains_from(row.made[index..])}")
      }
    }

    if made.has_picot { lines.push("  picot on {name}") }
  }

  if row.chains_after > 0 { lines.push("  turning ch {row.chains_after}") }
  if row.is_joined { lines.push("  join") }
  lines
}

test "the list names the places and counts that the slow model finds" (sample: Sample) {
  draft = model.fitted(sample.draft(), each(2, 4))
  expected = model.outcome_of(draft) else panic("a fitted draft can be read")
  var lines: List<Text> = ["Start: {expected.tally(0)}"]
  for number in 1..expected.rows.size {
    lines.push("{draft.heading(number)}: {expected.tally(number)}")
    lines.append(expected_lines(expected.rows[number], expected.rows[number - 1]))
  }

  expect list_stitches(fabric_of(draft.text())) == "{lines.join("\n")}\n"
}
