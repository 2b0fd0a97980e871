// A slow model of the notation, written from README.md and NOTES.md. It works a draft's steps and
// never reads their text, and it shares no logic with the program.
import ./samples { Draft, Ending, Gripped, Line, Shorthand, Spot, Step }
import ./stitches { Grip, Symbol }

// The numbers are indexes into the row below, as it was made.
pub type Foot = stitch(Int) | chain(Int) | space(List<Int>) | gap(Int, Int) | ring

pub data Made {
  symbol: Symbol,
  feet: List<Foot> = [],
  grip: Grip = :plain,
  has_picot: Bool = false,
}

// A row or a round.
pub data Row {
  made: List<Made>,
  travel: List<Foot> = [],
  chains_before: Int = 0,
  chains_after: Int = 0,
  is_joined: Bool = false,
}

// Where a line stops, and phrases that the reason has to have. `step` counts the line's own steps.
pub data Halt { step: Int = 0, column: Int = 0, instruction: Text = "", says: List<Text> }

pub data Outcome { rows: List<Row>, halt: Halt?, notes: List<Text> }

// A starting chain goes by either name.
pub fn is_stitch(made: Made) -> Bool { made.symbol is not (:chain | :post(:slip)) }
fn is_chain(made: Made) -> Bool { made.symbol is :chain | :foundation }

pub fn spaces_in(made: [Made]) -> Int {
  made.chunks_by(one => one.symbol is :chain).count(run => run[0].symbol is :chain)
}

// The count that a row should be shown with.
pub fn Outcome.tally(self, number: Int) -> Text {
  made = @rows[number].made
  if number == 0 {
    return if made.is_empty() { "magic ring" } else { "{made.size} ch" }
  }

  var text = made.count(is_stitch).with_noun("st", "sts")
  if spaces_in(made) > 0 { text.add(", {spaces_in(made).with_noun("sp", "sps")}") }
  if @halt is not none and number == @rows.size - 1 { text.add(" so far") }
  text
}

// A row's part in the size of its chart.
pub fn Row.size(self) -> Int {
  var size = @travel.size + @chains_before + @chains_after
  for made in @made {
    size += match made.symbol {
      :foundation | :chain => 1
      :chain_post(chains, _) => chains
      :post(_) => made.feet.size
      :puff => 3
      :popcorn => 5
    }

    if made.has_picot { size += 4 }
  }

  size
}

// Returns none if the draft can't be read.
pub fn outcome_of(draft: Draft) -> Outcome? {
  for number in 1..=draft.lines.size {
    if unreadable_step(draft, number) is not none { return none }
  }

  var rows: List<Row> = [starting_row(draft)], notes = List<Text>()
  for number in 1..=draft.lines.size {
    (row, halt, unworked) = work_line(draft, number, rows[number - 1])
    rows.push(row)
    if halt is not none { return Outcome { rows, halt, notes } }
    if unworked is some(what) {
      notes.push("{draft.heading(number).lower_ascii()} leaves {what} unworked")
    }
  }

  Outcome { rows, halt: none, notes }
}

// The indexes of the entry that adds a row, and of the one where its steps are written.
pub data Origin { added_by: Int, written_in: Int }

// Returns the pattern with a line for every row, and where each of those came from. Named rows wait
// in a queue, and each goes to the back once it has had its turn.
pub fn written_out(short: Shorthand) -> (Draft, List<Origin>) {
  var rows = List<(Line, Origin)>()
  for index, entry in short.entries {
    var queue: List<(Line, Origin)> = match entry.says {
      :steps(line) => [(line, Origin { added_by: index, written_in: index })]
      :repeat(from, to) => copy rows[from - 1..to]
    }

    while rows.size < entry.last {
      (line, origin) = queue.remove(0)
      is_first_again = origin.written_in == 0 and not rows.is_empty()
      rows.push((Line { ..line, is_first_again }, Origin { ..origin, added_by: index }))
      queue.push((line, origin))
    }
  }

  (Draft { start: short.start, lines: rows.map(row => row.0) }, rows.map(row => row.1))
}

// Most generated lines don't fit, so a test would seldom get far. This takes out every step that
// can't be read, those that would stop the first `count` lines, and the lines that have none left.
pub fn fitted(take original: Draft, count: Int) -> Draft {
  var draft = original, below = starting_row(draft), number = 1
  while number <= draft.lines.size {
    var fault = unreadable_step(draft, number)
    if fault is none and number <= count {
      (row, halt, _) = work_line(draft, number, below)
      fault = halt?.step
      if halt is none { below = row }
    }

    if fault is some(step) {
      _ = draft.lines[number - 1].steps.remove(step)
      if draft.lines[number - 1].steps.is_empty() { _ = draft.lines.remove(number - 1) }
    } else {
      number += 1
    }
  }

  draft
}

fn starting_row(draft: Draft) -> Row {
  (:chain(length) | :joined_chain(length)) = draft.start else return Row { made: [] }
  Row { made: List.filled(length, Made { symbol: :foundation }), is_joined: draft.is_round() }
}

// Returns a step and all those that are inside it, in the order that they're written.
fn flattened(step: Step) -> List<Step> {
  if step is :repeat(body, _) { [step] + body.flat_map(flattened) } else { [step] }
}

// Where a step puts its feet, or what it skips.
fn spot_of(step: Step) -> Spot? {
  match step {
    :fan(_, _, spot) | :cluster(_, spot) | :corner(_, spot) | :group(_, spot) => spot
    :plain(_, _) | :increase | :together(_) | :standing_chain(_) | :skip(_) => :next
    :gripped(stitches) => stitches.spot else :next
    :bobbles(_, _, spot) => spot else :next
    :skip_chains(_) => :chain
    :skip_spaces(_) => :space
    :chains(_) | :picot | :repeat(_, _) => none
  }
}

// What a repeat starts in, or none if it never moves along.
fn starts_in(step: Step) -> Spot? {
  flattened(step).filter_map(spot_of).first_where(spot => spot is :next | :chain | :space)
}

fn is_endless(step: Step) -> Bool {
  step is :repeat(_, :to_end | :to_last(_)) and starts_in(step) is none
}

fn makes_stitch(step: Step) -> Bool {
  step is not (:chains(_) | :picot | :skip(_) | :skip_chains(_) | :skip_spaces(_) | :repeat(_, _))
}

fn is_in_ring(step: Step) -> Bool { flattened(step).any(inner => spot_of(inner) is some(:ring)) }

fn leaves_ring(step: Step) -> Bool {
  flattened(step).filter_map(spot_of).any(spot => spot is not (:ring | :same))
}

fn is_slips(step: Step) -> Bool {
  flattened(step).all(
    inner => inner is :plain(_, :slip)
      | :fan(_, :slip, _)
      | :group([:slip], _)
      | :repeat(_, :times(_))
  )
}

fn first_of(step: Step) -> Step {
  if step is :repeat(body, _) { first_of(body[0]) } else { step }
}

fn opens_in_same(steps: [Step]) -> Bool {
  steps.first() is some(step) and spot_of(first_of(step)) is some(:same)
}

// A line's steps before `travel` only move the hook, and those from `from` up to `to` are its work.
// Any others are turning chains. `stands_in` is the place of an opening "ch 3 as dc", if it's
// given.
data Parts { travel: Int, from: Int, to: Int, stands_in: Spot? }

fn parts_of(steps: [Step], is_round: Bool) -> Parts {
  var travel = 0
  if steps.find_where(step => not is_slips(step)) is some(slips) {
    next = first_of(steps[slips])
    if makes_stitch(next) and not is_slips(next) { travel = slips }
    if steps[slips] is :chains(_) and opens_in_same(steps[slips + 1..]) { travel = slips }
  }

  from = if steps[travel] is :chains(_) { travel + 1 } else { travel }
  to = if not is_round and steps.last() is some(:chains(_)) { steps.size - 1 } else { steps.size }
  var stands_in: Spot? = none
  if steps[from] is :standing_chain(_) {
    if travel > 0 { stands_in = :same } else if steps.any(is_in_ring) { stands_in = :ring }
  }

  Parts { travel, from, to, stands_in }
}

fn unreadable_step(draft: Draft, number: Int) -> Int? {
  steps = draft.lines[number - 1].steps
  if not steps.flat_map(flattened).any(makes_stitch) { return 0 }
  if steps.find_where(step => flattened(step).any(is_endless)) is some(endless) { return endless }
  in_ring = try steps.find_where(is_in_ring)
  if number > 1 or not draft.is_round() { return in_ring }
  parts = parts_of(steps, is_round: true)
  for index, step in steps {
    if leaves_ring(step) and not (index == parts.from and parts.stands_in is not none) {
      return index
    }
  }

  none
}

// Returns the row, its stop and what it leaves unworked. A repeat is only left out if the finished
// row still has a stitch.
fn work_line(draft: Draft, number: Int, below: Row) -> (Row, Halt?, Text?) {
  (row, halt, unworked) = attempt_line(draft, number, below, may_leave_out: true)
  if halt is not none or row.made.any(is_stitch) { return (row, halt, unworked) }
  attempt_line(draft, number, below, may_leave_out: false)
}

fn attempt_line(draft: Draft, number: Int, below: Row, may_leave_out: Bool) -> (Row, Halt?, Text?) {
  line = draft.lines[number - 1]
  parts = parts_of(line.steps, draft.is_round())
  var ahead = List.filled_by(below.made.size, index => index)
  if not draft.is_round() { ahead.reverse() }
  var hands = Hands { below: below.made, is_round: draft.is_round(), ahead }
  hands.chains_are_stitches = line.is_first_again
  var row = Row { made: [] }, column = draft.heading(number).size + 3
  for index, step in line.steps {
    if index == parts.travel and index > 0 {
      row.travel = hands.made.flat_map(slip => slip.feet)
      hands.come_back(
        stays: parts.stands_in is some(:same) or opens_in_same(line.steps[parts.from..])
      )
    }

    hands.is_traveling = index < parts.travel
    {
      match (step, parts.stands_in) {
        (:chains(count), _) if index < parts.from => row.chains_before = count
        (:chains(count), _) if index >= parts.to => row.chains_after = count
        (:standing_chain(count), some(spot)) if index == parts.from =>
          hands.make(1, :chain_post(count + 1, :double), [hands.aim(spot)])
        (:repeat(_, :to_last(count)), _)
          if may_leave_out and hands.offers(:next).size == count and hands.would_halt(step) => {}
        else => hands.work_all([step], column)
      }
    } catch halt {
      if hands.made.is_empty() { row.chains_before = 0 }
      return (Row { ..row, made: hands.made }, Halt { ..halt, step: index }, none)
    }

    column += samples.words(step).size + 2
  }

  (
    Row { ..row, made: hands.made, is_joined: line.is_closed and draft.is_round() },
    none,
    hands.unworked(),
  )
}

type Hands {
  below: List<Made>,
  is_round: Bool,
  ahead: List<Int>,        // what's left of the row below, in the order that it will be met
  passed: List<Int> = [],  // what's been taken off the front of that
  made: List<Made> = [],
  last_foot: Foot? = none,
  is_traveling: Bool = false,
  chains_are_stitches: Bool = false,
  used: List<Int> = [],  // the numbers of the chain spaces below that are used
}

// The slip stitches so far aren't part of the work, and a round comes back to what they passed. It
// doesn't come back to the last one's place if the first stitch `stays` there.
fn Hands.come_back(edit self, stays: Bool) {
  @made.clear()
  if not @is_round { return }
  used = match @last_foot {
    some(:stitch(_) | :chain(_)) if stays => 1
    some(:space(chains)) if stays => chains.size
    else => 0
  }

  @ahead.extend(@passed[..@passed.size - used])
}

fn Hands.unworked(self) -> Text? {
  (spot, one, many) = match @last_foot {
    some(:ring) => return none
    some(:space(_)) => (Spot.space, "chain space", "chain spaces")
    else => (Spot.next, "stitch", "stitches")
  }

  left = @offers(spot).size
  if left == 0 { none } else { left.with_noun(one, many) }
}

fn Hands.would_halt(self, step: Step) -> Bool {
  var other = copy self
  other.work_all([step], 1) catch _ { return true }
  false
}

fn Hands.work_all(edit self, steps: [Step], first_column: Int) fails Halt {
  var column = first_column
  for step in steps {
    @work(step, column) catch halt {
      if halt.column > 0 { fail halt }
      fail Halt { ..halt, column, instruction: samples.words(step) }
    }

    column += samples.words(step).size + 2
  }
}

fn Hands.work(edit self, step: Step, column: Int) fails Halt {
  match step {
    :plain(count, kind) => for foot in @use_up(count, :next) { @make(1, :post(kind), [foot]) }
    :fan(count, kind, spot) => @make(count, :post(kind), [@aim(spot)])
    :increase => @make(2, :post(:half_double), [@aim(:next)])
    :together(count) => @make(1, :post(:double), @use_up(count + 1, :next))
    :cluster(count, spot) => @make(1, :post(:treble), List.filled(count + 1, @aim(spot)))
    :corner(count, spot) => {
      foot = @aim(spot)
      @make(2, :post(:double), [foot])
      @make(count, :chain, [])
      @make(1, :post(:half_double), [foot, foot])
    }
    :gripped(Gripped { count, kind, legs, grip, spot }) => {
      feet = @feet_for(count * legs, spot)
      for foot in feet { @take_hold(grip, foot) }
      for own in feet.chunks(legs) { @make(1, :post(kind), own, grip) }
    }
    :bobbles(count, bobble, spot) => for foot in @feet_for(count, spot) {
      @make(1, if bobble is :puff { :puff } else { :popcorn }, [foot])
    }
    :picot => @make_picot()
    :group(members, spot) => {
      // It's made by other hands first, since a group that stops makes nothing.
      var other = copy self
      foot = other.aim(spot)
      for member in members { other.make_member(member, foot) }
      self = other
    }
    :standing_chain(count) => @make(1, :chain_post(count + 1, :double), [@aim(:next)])
    :skip(count) => _ = @use_up(count, :next)
    :skip_chains(count) => _ = @use_up(count, :chain)
    :skip_spaces(count) => @used.extend(@use_up(count, :space).filter_map(foot => @space_of(foot)))
    :chains(count) => @make(count, :chain, [])
    :repeat(body, ending) => {
      var passes = 0
      while passes == 0 or not @is_done(step, ending, passes) {
        @work_all(body, column + if samples.needs_brackets(body) { 1 } else { 0 })
        passes += 1
      }
    }
  }
}

fn Hands.is_done(self, repeat: Step, ending: Ending, passes: Int) -> Bool {
  if ending is :times(count) { return passes == count }
  if ending is :to_last(count) {
    left = @offers(:next).size
    if left < count {
      fail Halt { says: ["should leave {count} here", "leaves {left}"] }
    }

    if left == count { return true }
  }

  @offers(starts_in(repeat) else panic("it was readable")).is_empty()
}

fn Hands.make_member(edit self, member: samples.Member, foot: Foot) {
  match member {
    :dc(grip) => {
      @take_hold(grip, foot)
      @make(1, :post(:double), [foot], grip)
    }
    :slip => @make(1, :post(:slip), [foot])
    :chain => @make(1, :chain, [])
    :puff => @make(1, :puff, [foot])
    :picot => @make_picot()
  }
}

fn Hands.make_picot(edit self) {
  if not (@made.last() is some(last) and is_stitch(last) and not last.has_picot) {
    fail Halt { says: ["nothing for a picot"] }
  }

  @made[@made.size - 1].has_picot = true
}

fn Hands.feet_for(edit self, count: Int, spot: Spot?) -> List<Foot> {
  if spot is some(given) { List.filled(count, @aim(given)) } else { @use_up(count, :next) }
}

fn Hands.take_hold(self, grip: Grip, foot: Foot) {
  match (grip, foot) {
    (:plain, _) | (:front_loop | :back_loop, :stitch(_) | :chain(_)) => {}
    (:front_loop | :back_loop, _) => fail Halt { says: ["no loop"] }
    (_, :stitch(index)) if not is_chain(@below[index]) => {}
    else => fail Halt { says: ["no post"] }
  }
}

fn Hands.make(edit self, count: Int, symbol: Symbol, feet: [Foot], grip: Grip = :plain) {
  @made.grow_by(count, Made { symbol, feet, grip })
  if not feet.is_empty() { @last_foot = feet.last() }
  if not @is_traveling { @used.extend(feet.filter_map(foot => @space_of(foot))) }
}

// The number of the chain space that a foot is in, or whose chain it's in, as `--list` gives it.
fn Hands.space_of(self, foot: Foot) -> Int? {
  match foot {
    :chain(index) => spaces_in(@below[..index + 1])
    :space(chains) => spaces_in(@below[..chains[0] + 1])
    :stitch(_) | :gap(_, _) | :ring => none
  }
}

fn Hands.aim(edit self, spot: Spot) -> Foot {
  match spot {
    :next | :chain | :space => @use_up(1, spot)[0]
    :same => @last_foot else fail Halt { says: ["no same place"] }
    :ring => :ring
    :gap => {
      size = @below.size
      if @is_round and size > 1 {
        behind = @passed.last() else size - 1
        return :gap(behind, (behind + 1) % size)
      }

      if not @is_round and @passed.last() is some(behind) and @ahead.first() is some(next) {
        return :gap(behind, next)
      }

      fail Halt { says: ["no gap"] }
    }
  }
}

// Lists every stitch, chain or unused space that's still ahead, and how much of `ahead` it uses up.
fn Hands.offers(self, spot: Spot) -> List<(Foot, Int)> {
  if spot is :chain and @chains_are_stitches { return @offers(:next) }
  var found = List<(Foot, Int)>()
  for at, index in @ahead {
    made = @below[index]
    if spot is :space {
      if made.symbol is not :chain { continue }
      if found.last() is some((:space(chains), end))
          and end == at
          and (index - @ahead[at - 1]).abs() == 1 {
        found[found.size - 1] = (:space(chains + [index]), at + 1)
      } else {
        found.push((:space([index]), at + 1))
      }
    } else if (spot is :next and is_stitch(made)) or (spot is :chain and is_chain(made)) {
      found.push((if is_stitch(made) { :stitch(index) } else { :chain(index) }, at + 1))
    }
  }

  if spot is not :space { return found }

  // A round can have both ends of one space ahead of it, and that's still one space.
  var seen = copy @used, unused = List<(Foot, Int)>()
  for (foot, end) in found {
    number = @space_of(foot) else panic("these are spaces")
    if not seen.has(number) { unused.push((foot, end)) }
    seen.push(number)
  }

  unused
}

fn Hands.use_up(edit self, count: Int, spot: Spot) -> List<Foot> {
  found = @offers(spot)
  if found.size < count {
    needed = match spot {
      :chain if not @chains_are_stitches => count.with_noun("chain", "chains")
      :space => count.with_noun("chain space", "chain spaces")
      else => count.with_noun("stitch", "stitches")
    }

    left = if @below.is_empty() { "a magic ring has none" } else { " has {found.size} left" }
    fail Halt { says: ["needs {needed} here", left] }
  }

  for _ in 0..found[count - 1].1 { @passed.push(@ahead.remove(0)) }
  found[..count].map(((foot, _)) => foot)
}
