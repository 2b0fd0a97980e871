import ./helpers { fabric_of }
import ./model
import ./samples { Draft, Line, Outline, Sample, Spot, Step }
import ./stitches { Grip }
import ./translation

fn tallies(text: Str) -> Text {
  fabric_of(text).courses.map(course => course.tally()).join("; ")
}

fn stop_of(text: Str) -> Text {
  stop = fabric_of(text).stop else return "none"
  "{stop.line}:{stop.column} {stop.instruction}: {stop.reason}"
}

const crown = "Start: magic ring\nRound 1: 6 sc in ring\nRound 2: inc x6 (12)\n"

test "a crown grows by six a round" {
  expect tallies("{crown}Round 3: [sc, inc] x6\nRounds 4-5: sc around")
    == "magic ring; 6 sts; 12 sts; 18 sts; 18 sts; 18 sts"
}

test "a granny square counts stitches and spaces" {
  square = """
    Start: ch 4, join
    Round 1: ch 3 as dc, (2 dc, ch 2) in ring, (3 dc, ch 2) in ring x3, join
    Round 2: sl st in sp, ch 3 as dc, (2 dc, ch 2, 3 dc, ch) in same, (3 dc, ch 2, 3 dc, ch) in sp x3
    """
  expect tallies(square) == "4 ch; 12 sts, 4 sps; 24 sts, 8 sps"
  expect fabric_of(square).remarks().is_empty()
}

test "a row is turned, so it begins where the last one ended" {
  rows = fabric_of("Start: ch 2\nRow 1: sc, ch, dc\nRow 2: dc in sp, tr").courses
  foot = rows[2].stitches[1].feet[0]
  expect rows[1].stitches[rows[1].index_at(foot.first, :rows)].symbol == :post(:single)
}

test "a round that needs too many stitches stops at that instruction" {
  text = "{crown}Round 3: [2 sc, Inc] x6\nRound 4: sc around"
  expect stop_of(text)
    == "4:11 2 sc: round 3 (repeat 5 of 6) needs 2 stitches here, but round 2 (12 sts) has 0 left"
  expect tallies(text) == "magic ring; 6 sts; 12 sts; 16 sts so far"
}

test "a stop among the opening slip stitches leaves out the turning chain after them" {
  row = fabric_of("Start: ch 3\nRow 1: sl st x4, ch 1, sc in same").courses[1]
  expect (row.stitches.size, row.chains_before) == (3, 0)
  expect fabric_of("Start: ch 3\nRow 1: sl st, ch 1, sc in same, 3 sc").courses[1].chains_before
    == 1
}

test "a line for several rows stops in the first that doesn't fit" {
  expect stop_of("Start: ch 5\nRows 1-9: dec, 3 sc")
    == "2:16 3 sc: row 2 needs 3 stitches here, but row 1 (4 sts) has 2 left"
}

test "a count that the pattern states has to be right" {
  text = "{crown}Round 3: [sc, inc] x6 (19)\nRound 4: sc around"
  expect stop_of(text) == "4:23 (19): round 3 makes 18 stitches, but the pattern says 19"
  expect fabric_of(text).courses.size == 4
}

test "a magic ring has no stitches to work into" {
  expect stop_of("Start: ring\nRound 1: 6 sc")
    == "2:10 6 sc: round 1 needs 6 stitches here, but a magic ring has none: write \"in ring\""
}

test "a magic ring has no chains to work into" {
  expect stop_of("Start: ring\nRound 1: sc in ch")
    == "2:10 sc in ch: round 1 needs 1 chain here, but a magic ring has none: write \"in ring\""
}

test "only the line for row 1 takes chains for stitches" {
  expect tallies("Start: ch 2\nRows 1-2: sc in ch to end") == "2 ch; 2 sts; 2 sts"
  expect stop_of("Start: ch 2\nRow 1: 2 sc\nRows 2-3: sc in ch to end")
    == "3:11 sc in ch: row 2 (repeat 1) needs 1 chain here, but row 1 (2 sts) has 0 left"
}

test "a repeat can run to the last starting chains" {
  start = each("Start: ch 5\nRow", "Start: ch 5, join\nRound")
  expect tallies("{start} 1: sc in ch to last 2 ch, dec") == "5 ch; 4 sts"
  expect tallies("{start} 1: [sc to last chain, inc] x1") == "5 ch; 6 sts"
  expect tallies("{start} 1: [ch 3 as dc in ch] to last 2 chains") == "5 ch; 3 sts"
}

test "a repeat can run to the last stitches, spelled out, in any row or round" {
  unit = each("st", "sts", "stitch", "stitches")
  expect tallies("Start: ch 5\nRow 1: sc to last 2 {unit}, dec") == "5 ch; 4 sts"
  expect tallies("Start: ch 5\nRows 1-2: sc to last {unit}, inc") == "5 ch; 6 sts; 7 sts"
  expect tallies("{crown}Round 3: sc to last 2 {unit}, dec") == "magic ring; 6 sts; 12 sts; 11 sts"
}

test "a round doesn't come back to the stitch that it starts in, even if it starts with a repeat" {
  opening = each("sl st", "sl st, ch 1")
  twice = each("2 dc in same", "dc in same x2", "[[dc in same] x2] x1")
  start = "Start: ch 3, join\nRound 1: {opening}, {twice}"
  expect tallies("{start}, dc around") == "3 ch; 4 sts"
  expect stop_of("{start}, 3 dc")
    .ends_with("needs 3 stitches here, but the start (3 ch) has 2 left")
}

test "opening slip stitches don't change what the round below provides" {
  loops = "Start: ch 4, join\nRound 1: [ch 2, sc] x4, ch 2\nRound 2: {each("", "sl st, ")}"
  expect tallies("{loops}dc in sp x5") == "4 ch; 4 sts, 5 sps; 5 sts"
  expect stop_of("Start: ring\nRound 1: sc in ring\nRound 2: {each("sc", "sl st")}, dc in gap")
    .ends_with("there's no gap")
}

const two_loops = "Start: ch 4, join\nRound 1: [sc, ch 5] x2\nRound 2:"

test "a loop that the opening slip stitches end inside is one space, though it's met twice" {
  expect stop_of("{two_loops} sl st in ch x2, dc in gap, skip 3 sp").ends_with("has 2 left")
  expect stop_of("{two_loops} sl st in ch x2, dc in gap, skip sp, skip 2 sp")
    .ends_with("has 1 left")
  expect tallies("{two_loops} sl st in ch x2, sc, dc in sp around").ends_with("; 3 sts")
}

test "slip stitches use a loop only if they're part of the work" {
  expect tallies("{two_loops} sl st in ch, sl st in sp, dc in sp around").ends_with("; 2 sts")
  expect tallies("{two_loops} sl st in ch, ch 2, dc in sp around").ends_with("; 1 st, 1 sp")
}

test "brackets change how a line opens, as README.md says" {
  expect tallies("Start: ring\nRound 1: (ch 3, 11 dc) in ring") == "magic ring; 11 sts, 1 sp"
  expect tallies("Start: ring\nRound 1: ch 3 as dc, 11 dc in ring") == "magic ring; 12 sts"
  expect tallies("Start: ring\nRound 1: ch 3, 11 dc in ring") == "magic ring; 11 sts"
  slips = "{two_loops} sl st in ch x3"
  expect tallies("{slips}, (ch 5, sc) in sp around").ends_with("; 2 sts, 2 sps")
  expect tallies("{slips}, [ch 5, sc in sp] around").ends_with("; 1 st, 1 sp")
}

test "stitches that are left over get a remark" {
  expect fabric_of("{crown}Round 3: 10 sc").remarks() == ["round 3 leaves 2 stitches unworked"]
}

test "spaces that were passed on the way get no remark, nor do the stitches after the last" {
  mesh = "Start: ch 5\nRow 1: sc, [ch 2, sc] x4\nRow 2:"
  expect fabric_of("{mesh} 2 sc, dc in sp").remarks() == ["row 2 leaves 2 chain spaces unworked"]
  expect fabric_of("{mesh} 4 sc, dc in sp").remarks() == []
  expect fabric_of("{mesh} dc in sp, skip 3 sp").remarks() == []
  expect fabric_of("{mesh} dc in sp, 9 sc").remarks() == []
  expect fabric_of("{mesh} dc in ch").remarks() == ["row 2 leaves 4 stitches unworked"]
}

fn expect_model_agrees(draft: Draft) {
  expected = model.outcome_of(draft) else {
    expect pattern.parse(draft.text()) fails pattern.Mistake { .. }
    return
  }

  actual = fabric_of(draft.text())
  expect translation.rows_of(actual) == expected.rows
  expect actual.courses.map(course => course.count())
    == expected.rows.map(row => row.made.count(model.is_stitch))
  expect actual.remarks() == expected.notes
  expect actual.stop?.instruction == expected.halt?.instruction
  (some(stop), some(halt)) = (actual.stop, expected.halt) else return
  expect (stop.line, stop.column) == (expected.rows.size, halt.column)
  for phrase in halt.says { expect stop.reason.contains(phrase) }
}

test "every stitch, count, note and stop agrees with a slow model" (sample: Sample) {
  expect_model_agrees(each(sample.draft(), model.fitted(sample.draft(), each(0..=4))))
}

// Each limit that's too small is tried, and then the smallest that isn't.
fn expect_limit_is_exact(draft: Draft) {
  expected = model.outcome_of(draft) else return
  written = pattern.parse(draft.text())
  var size = 0
  for number, row in expected.rows {
    for limit in size..size + row.size() {
      expect work(written, limit) fails TooLarge { line: number + 1 }
    }

    size += row.size()
  }

  expect work(written, size) == work(written)
}

test "a pattern is refused just when it passes the limit, and at that line" (sample: Sample) {
  expect_limit_is_exact(model.fitted(sample.draft(), each(0, 2, 4)))
}

test "a repeat that's left out takes no room, nor does a row that it would leave empty" {
  repeat = Step.repeat([:corner(3, each(Spot.next, :space))], :to_last(3))
  rest: List<Step> = each([], [:chains(3)], [:plain(3, :slip)], [:plain(1, :double)])
  expect_limit_is_exact(above_lace([:chains(2), :skip(3), repeat] + rest))
}

// Row 1 has stitches, spaces of three lengths and a slip stitch. A round has chains at both ends.
fn above_lace(steps: List<Step>) -> Draft {
  motif: samples.Steps = [:chains(2), :plain(2, :double), :chains(1), :plain(1, :slip)]
  lace: List<Step> = [:repeat(motif, :times(2)), :chains(3), :plain(2, :single), :chains(1)]
  Draft {
    start: each(samples.Start.chain(8), :joined_chain(8)),
    lines: [Line { steps: lace, is_closed: true }, Line { steps, is_closed: true }],
  }
}

fn every_place() -> Step { :fan(1, :double, each(Spot.all)) }

fn every_ending() -> samples.Ending {
  each(samples.Ending.times(2), :to_end, :to_last(1), :to_last(3))
}

// Generated patterns only come upon these combinations now and then.
test "every nested repeat of two places agrees with the model" {
  inner = Step.repeat([every_place()], every_ending())
  expect_model_agrees(above_lace([
    :plain(1, :single),
    :repeat([inner, every_place()], every_ending()),
  ]))
}

test "every way to come back from opening slip stitches agrees with the model" {
  slips = Step.repeat([:fan(1, :slip, each(Spot.all))], :times(each(1..=3)))
  first = each(Step.standing_chain(2), :repeat([:fan(1, :single, :same)], :times(2)), every_place())
  expect_model_agrees(above_lace([slips, first, :repeat([every_place()], :to_end)]))
}

test "every way to start in a loop and go on from it agrees with the model" {
  draft = samples.above_loops(
    samples.every_start_in_loop() + [
      samples.every_move_in_loop(),
      samples.every_move_in_loop(),
      each(
        Step.repeat([:fan(1, :single, each(Spot.space, :chain))], :to_end),
        :repeat([:skip_spaces(3)], :to_end),
      ),
    ]
  )

  expect_model_agrees(draft)
}

test "a taper of any width loses two stitches a row, down to its point" {
  rows = each(2..=6)
  middle = each("sc", "[ch 1, sc]", "[[dc] x1]")
  work = fabric_of("Start: ch {2 * rows + 2}\nRows 1-{rows}: dec, {middle} to last 2, dec")
  expect work.stop is none
  expect work.courses.map(course => course.count())
    == List.filled_by(rows + 1, number => 2 * (rows + 1 - number))
}

// Some of these fit among the last stitches. Others stop at once, or after making or using things.
fn every_repeat_to_last(count: samples.Few) -> Step {
  first = each(every_place(), :chains(2), :skip_spaces(1), :repeat([every_place()], :times(2)))
  :repeat([first, each(Step.together(1), :fan(1, :double, :space))], :to_last(count))
}

test "a repeat with too few, just enough or too many stitches left agrees with the model" {
  lead = each(Step.skip(3), :plain(3, :single), :plain(3, :slip))
  repeat = every_repeat_to_last(each(2..=3))
  steps: List<Step> = each([lead, repeat], [lead, :skip(1), repeat, :fan(1, :double, :space)])
  expect_model_agrees(above_lace(steps))
}

test "only a line's own repeat is left out, and what follows it finds the hook as it was" {
  repeat = Step.repeat([:fan(1, :double, each(Spot.space, :chain)), :increase], :to_last(3))
  written = each(repeat, :repeat([repeat], each(samples.Ending.times(1), :to_end, :to_last(3))))
  next = each(every_place(), :plain(3, :slip), :skip_spaces(3), repeat)
  expect_model_agrees(above_lace([each(Step.skip(3), :plain(3, :single)), written, next]))
}

test "a note gives as many chain spaces as a stop in that place says are left" {
  steps = samples.every_start_in_loop() + [samples.every_move_in_loop(), :fan(2, :double, :space)]
  draft = samples.above_loops(steps)
  finished = fabric_of(draft.text())
  if finished.stop is not none { return }
  var longer = copy draft
  longer.lines[1].steps.push(:skip_spaces(3))
  left =
    stop_of(longer.text()).trim_suffix(" left").cut_last(' ').1?.to_int() else panic("it stops")
  spaces = left.with_noun("chain space", "chain spaces")
  note = "{draft.heading(2).lower_ascii()} leaves {spaces} unworked"
  expect finished.remarks() == if left == 0 { [] } else { [note] }
}

test "every grip in every place agrees with the model, on a start and above it" {
  lead = each(every_place(), :plain(1, :slip))
  steps: List<Step> = [lead, samples.one_dc(each(Grip.all), each(Spot.all))]
  start = each(samples.Start.chain(8), :joined_chain(8), :magic_ring)
  on_start = Draft { start, lines: [Line { steps, is_closed: true }] }
  expect_model_agrees(each(on_start, above_lace(steps)))
}

test "a chain that counts as a stitch has a post and loops" {
  expect stop_of("Start: ch 1\nRow 1: ch 3 as dc\nRow 2: {each("fpdc", "dc blo")}") == "none"
}

test "a missing post or loop leaves out a repeat, even if only a second pass misses it" {
  gripped = samples.one_dc(each(Grip.front_post, :back_loop), each(Spot.same, :chain, :space))
  inner = Step.repeat([gripped, every_place()], each(samples.Ending.times(1), :times(3), :to_end))
  expect_model_agrees(above_lace([:plain(3, :single), :repeat([inner], :to_last(3)), :increase]))
}

test "a stop in one of several increases quotes just those" {
  increases = each("3 inc", "3 dc inc blo")
  expect fabric_of("Start: ch 2\nRow 1: {increases}  , sc").stop?.instruction == increases
}

// These leave a stitch that can take a picot, or don't, or make nothing, and some need one.
fn every_step_near_picot() -> Step {
  each(
    Step.picot,
    :chains(1),
    :skip_chains(1),
    :fan(1, each(stitches.Kind.double, :slip), :same),
    :group(each([samples.Member.picot, :puff], [:puff, :picot], [:puff, :chain]), :chain),
  )
}

test "a picot after anything agrees with the model, and so does the room that it takes" {
  opening: List<Step> = each([], [:chains(2)], [:plain(1, :slip)], [:standing_chain(2)])
  steps = opening + [every_step_near_picot(), every_step_near_picot(), :plain(1, :double)]
  expect_model_agrees(above_lace(steps))
  if opening == [:standing_chain(2)] { expect_limit_is_exact(above_lace(steps)) }
}

test "a picot with nothing to sit on leaves out a repeat, even if that's only in a second pass" {
  ending = each(samples.Ending.times(1), :times(3), :to_end)
  inner = Step.repeat([every_step_near_picot(), every_step_near_picot()], ending)
  repeat = Step.repeat([inner, :skip_chains(1)], :to_last(3))
  expect_model_agrees(above_lace([:plain(3, :single), repeat, :picot]))
}

// Swaps textured stitches for plain ones, and drops the picots and any repeat of only those.
fn without_texture(steps: [Step]) -> List<Step> {
  steps.filter_map(step => match step {
    :picot => none
    :gripped(stitches) => Step.gripped(samples.Gripped { ..stitches, grip: :plain })
    :bobbles(count, _, spot) =>
      Step.gripped(samples.Gripped { count, kind: :double, legs: 1, grip: :plain, spot })
    :group(members, spot) => {
      kept = members.filter(member => member is not :picot)
      Step.group(
        kept.map(member => if member is :dc(_) | :puff { :dc(:plain) } else { member }),
        spot,
      )
    }
    :repeat(body, ending) => {
      plain = without_texture(body)
      if plain.is_empty() { none } else { Step.repeat(plain, ending) }
    }
    else => step
  })
}

// Steps that are drawn one by one would seldom put a picot where it fits. A repeat "to last" is
// given a number, so that none is left out.
fn with_picot(step: Step) -> List<Step> {
  match step {
    :gripped(_) | :bobbles(_, _, _) | :standing_chain(_) => [step, :picot]
    :repeat(body, :to_last(count)) => [:repeat(body, :times(count))]
    else => [step]
  }
}

fn places_in(draft: Draft) -> List<(Text, List<Place>, List<List<Place>>)> {
  work = fabric_of(draft.text())
  expect work.stop is none
  work.courses.map(course => (course.tally(), course.travel, course.stitches.map(one => one.feet)))
}

test "texture never changes what goes where" (sample: Sample) {
  var draft = sample.draft()
  for edit line in draft.lines { line.steps = line.steps.flat_map(with_picot) }
  textured = model.fitted(draft, 4)
  lines = textured.lines.map(line => Line { ..line, steps: without_texture(line.steps) })
  expect places_in(textured) == places_in(Draft { ..textured, lines })
}

test "a line that repeats a row stops where the instruction is written, however it came by it" {
  text = "Start: ch 7\nRow 1: dec, 3 sc, sc to end\n\nRow 2: rep row 1\nRows 3-9: rep row 2"
  expect stop_of(text)
    == "2:19 sc: row 3 (repeat 1) needs 1 stitch here, but row 2 (5 sts) has 0 left"
}

test "a count isn't carried over from a line that repeats a row either" {
  expect tallies("Start: ch 2\nRow 1: inc, sc to end (3)\nRow 2: rep row 1 (4)\nRow 3: rep row 2")
    == "2 ch; 3 sts; 4 sts; 5 sts"
}

test "a repeated row leaves out a repeat, or doesn't, by the row just below it" {
  expect tallies("Start: ch 8\nRow 1: ch 1, dec, sc to last 2, dec\nRows 2-3: repeat row 1")
    == "8 ch; 6 sts; 4 sts; 2 sts"
}

test "a repeat of row 1 works into stitches for its chains, and can leave its last stitches" {
  expect tallies("Start: ch 2\nRow 1: sc in ch to end\nRow 2: repeat row 1") == "2 ch; 2 sts; 2 sts"
  expect tallies("Start: ch 5\nRow 1: sc to last 2 ch, dec\nRow 2: repeat row 1")
    == "5 ch; 4 sts; 3 sts"
}

test "row 1 makes as many stitches when it's repeated, whatever it calls the starting chains" {
  row = "ch 1, [2 sc {each("in next", "in ch")}, ch 1] to last 1, sc"
  expect tallies("Start: ch 9\nRow 1: {row}\nRow 2: repeat row 1")
    == "9 ch; 17 sts, 8 sps; 33 sts, 16 sps"
}

// The start is on line 1, so the entry at index 0 is on line 2.
fn line_of(entry: Int) -> Int { entry + 2 }

test "repeated rows agree with the model, and so does the place of a stop" (outline: Outline) {
  short = outline.shorthand()
  (draft, origins) = model.written_out(short)
  expected = model.outcome_of(draft) else {
    expect pattern.parse(short.text()) fails pattern.Mistake { .. }
    return
  }

  actual = fabric_of(short.text())
  expect translation.rows_of(actual) == expected.rows
  expect actual.remarks() == expected.notes
  expect actual.stop?.instruction == expected.halt?.instruction
  (some(stop), some(halt)) = (actual.stop, expected.halt) else return
  number = expected.rows.size - 1
  source = origins[number - 1].written_in
  entry = short.entries[source]
  shift = short.heading(entry.first, entry.last).size - draft.heading(number).size
  expect (stop.line, stop.column) == (line_of(source), halt.column + shift)
  expect stop.reason.starts_with("{draft.heading(number).lower_ascii()} ")
}

test "a repeated row that passes the limit is refused at the line that adds it" (outline: Outline) {
  short = outline.shorthand()
  (draft, origins) = model.written_out(short)
  expected = model.outcome_of(draft) else return
  written = pattern.parse(short.text())
  var size = expected.rows[0].size()
  for index, row in expected.rows[1..] {
    size += row.size()
    if row.size() == 0 { continue }
    adding = line_of(origins[index].added_by)
    expect work(written, size - 1) fails TooLarge { line: adding }
  }

  expect work(written, size) == work(written)
}
