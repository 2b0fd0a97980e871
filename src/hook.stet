// Works one row or round, and decides what each of its stitches is made into.
part hook_rules, rehearsal

import ./notation { Instruction, Part, Piece, Supply, Target }
import ./stitches { Count, Grip, Symbol, picot_size }

pub type PlaceKind = stitch | chain | space | gap | ring

// Somewhere to put a stitch. `first` and `last` are positions in the row below, counted from 0 in
// the order that the hook meets them. They're the ends of a space, or the two sides of a gap. In a
// round, positions wrap around.
pub data Place { kind: PlaceKind, first: Int, last: Int }

// A chain has no feet, and stitches that are worked together have one for each.
pub data Stitch { symbol: Symbol, feet: List<Place>, grip: Grip = :plain }

pub type Obstacle =
  | too_few(supply: Supply, needed: Int, left: Int)
  | nothing_worked_yet
  | no_gap
  | no_ring
  | no_post
  | no_loop
  | no_stitch_for_picot
  | overshoots(wanted: Int, left: Int)  // a repeat "to last 3" left fewer than 3

// Which time through a repeat it is. `of` is none if the repeat runs to the end.
pub data Pass { number: Int, of: Count? }

// An instruction that can't be worked, by its offsets. The outermost repeat's pass comes first.
pub data Snag { obstacle: Obstacle, start: Size, end: Size, passes: List<Pass> = [] }

// There's no room in the chart for what an instruction makes.
pub data Full {}

pub type Hook {
  below: List<Symbol>,
  is_round: Bool,
  has_ring: Bool,
  seam: Size,  // where the row below ends. Positions from here on are a round's second lap
  at: Size = 0,  // the first position that hasn't been used or passed
  space_starts: List<Int>,  // where the chain space at each position begins, on the first lap
  used_spaces: Set<Int> = Set(),  // by where they begin
  room: Size,  // how much more may be made
  is_traveling: Bool = true,  // The opening slip stitches come first, and use no space.
  pub readonly stitches_left: Size,  // from `at` on. A repeat asks after every pass.
  pub readonly last_place: Place? = none,
  pub readonly made: List<Stitch> = [],
  pub readonly picots: List<Int> = [],  // the indexes in `made` of the stitches that have one
}
  claim @at <= @below.size and @seam <= @below.size
  claim @stitches_left == @below[@at..].count(counts)
  claim @has_ring == is_on_ring(self)
  claim if @last_place is some(place) { is_really_there(place, self) }
  claim every stitch in @made { stands_on(stitch, self) }
  claim every stitch in @made { has_hold(stitch, @below) }
  claim are_seated(@picots, @made)
  claim knows_spaces(@space_starts, @below, @seam)

  // A second lap has only what the hook has already passed.
  claim @below.size <= @seam + if @is_traveling { 0 } else { min(@at, @seam) }
  claim if @last_place is some(place) { place.first <= @at }

  // Opening slip stitches use no space, and after them no space is entered twice.
  claim if @is_traveling { @used_spaces.is_empty() }
  claim @is_traveling or every stitch in @made { has_used_spaces_of(stitch, self) }
  claim @is_traveling or enters_spaces_once(@made, @below[..@seam])
  claim if @last_place is some(place) { may_enter(place, self) }

pub fn Hook.new(take below: List<Symbol>, is_round: Bool, room: Size) -> Hook {
  has_ring = is_round and below.all(symbol => symbol is :foundation)
  space_starts = space_starts_in(below)
  stitches_left = stitches_in(below)
  Hook { is_round, has_ring, seam: below.size, space_starts, stitches_left, below, room }
}

// Anything that isn't a chain gets its own position, which no chain space has.
fn space_starts_in(below: [Symbol]) -> List<Int> {
  claim knows_spaces(result, below, below.size)

  var starts = List<Int>()
  for position, symbol in below {
    is_inside = position > 0 and symbol is :chain and below[position - 1] is :chain
    starts.push(if is_inside { starts[position - 1] } else { position })
  }

  starts
}

fn stitches_in(symbols: [Symbol]) -> Size {
  claim result == symbols.count(counts)

  symbols.count(symbol => symbol.role() is :stitch)
}

pub fn Hook.spaces_left(self) -> Size {
  // It's the number that a stop here would give.
  claim result == offered(self, :space).size

  @find(:space, @below.size + 1).size
}

// Works the instructions in order. If one can't be worked, all that came before it is kept.
pub fn Hook.work_all(edit self, instructions: [Instruction]) fails Snag | Full {
  claim carries_on(old self, self)
  claim if succeeds and all_are_fixed(instructions) {
    counted(@made) == counted(old @made) + all_written(instructions)
  }

  for done, instruction in instructions {
    invariant if all_are_fixed(instructions[..done]) {
      counted(@made) == counted(old @made) + all_written(instructions[..done])
    }

    @work(instruction)
  }
}

// Any opening slip stitches have carried the hook to where the work really starts, and spaces get
// used from here on. This takes them out of the work and returns their places. A round will come
// back to what they passed, so that's offered again at its end, apart from the last place if the
// first stitch `stays` there.
pub fn Hook.finish_travel(edit self, stays: Bool) -> List<Place> {
  proved require @is_traveling
  claim not @is_traveling and @used_spaces.is_empty()
  claim every place in result { is_really_there(place, old self) }

  places = @made.flat_map(slip => slip.feet)
  @made.clear()
  @picots.clear()
  @is_traveling = false
  if @is_round and @last_place is some(place) {
    passed = if stays and place.kind is not :gap { place.first } else { @at }
    @stitches_left += stitches_in(@below[..passed])
    @below.append(copy @below[..passed])
    @space_starts.append(copy @space_starts[..passed])
  }

  places
}

fn Hook.work(edit self, instruction: Instruction) fails Snag | Full {
  claim carries_on(old self, self)
  claim if succeeds and is_fixed(instruction) {
    counted(@made) == counted(old @made) + written(instruction)
  }

  // An instruction is refused just when it needs more than the row below has left, or a post or a
  // loop that isn't there, or has a picot with nothing to sit on.
  claim match instruction.action {
    :chain(_) => succeeds or fails Full(_)
    :picot => (fails Snag(_)) == not has_free_head(old self)
    :skip(count, supply) => (fails Snag(_)) == (offered(old self, supply).size < count)
    :along(piece) => (fails Snag(_)) == not fits_along(old self, piece)
    :into(target, parts) =>
      (fails Snag(_)) == not (has_place(old self, target) and fits_into(old self, target, parts))
    :repeat(_, _) => true
  }

  // It takes up just the room that it needs, and the chart is only full if there's less than that.
  claim if succeeds and room_for(instruction) is some(needed) { @room == old @room - needed }
  claim if fails Full(_) and room_for(instruction) is some(needed) { needed > old @room }

  // If too few are left, the refusal says truly what was needed, and how many there are.
  claim if fails Snag(snag) {
    match instruction.action {
      :skip(count, supply) => tells_shortage(snag, supply, count, offered(old self, supply))
      :along(piece) =>
        tells_shortage(snag, :stitch, piece.count * piece.legs, offered(old self, :stitch))
      :into(:next(supply), _) => tells_shortage(snag, supply, 1, offered(old self, supply))
      else => true
    }
  }

  // Feet go just where the instruction says, and the hook moves just past what it used or skipped.
  claim if succeeds {
    match instruction.action {
      :chain(count) => has_chained(old self, self, count)
      :picot => has_added_picot(old self, self)
      :skip(count, supply) => has_skipped(old self, self, count, supply)
      :along(piece) => has_worked_along(old self, self, piece)
      :into(target, parts) => @last_place is some(place)
        and has_aimed(old self, self, target, place)
        and has_filled(old @made, @made, parts, place)
      :repeat(body, :until_left(wanted)) => has_reached_end(self, body, wanted)
      :repeat(_, :exactly(_)) => true
    }
  }

  // A space is used by a foot in it or in one of its chains, or by "skip sp", and by nothing else.
  claim match instruction.action {
    :skip(count, :space) if succeeds => has_used(old self, self, offered(old self, :space)[..count])
    :into(_, _) if succeeds and @last_place is some(place) and is_in_space(place) =>
      has_used(old self, self, [place.first])
    :repeat(_, _) => true
    else => identical(@used_spaces, old @used_spaces)
  }

  // There are just as many new picots as it says.
  claim if succeeds {
    match instruction.action {
      :chain(_) | :skip(_, _) | :along(_) => @picots == old @picots
      :into(_, parts) => @picots.size == old @picots.size + parts.count(part => part is :picot)
      :picot | :repeat(_, _) => true
    }
  }

  // An instruction that stops the chart leaves the hook just as it was, and so makes nothing. Only
  // a repeat can be partly worked.
  claim if fails Snag(_) and instruction.action is not :repeat(_, _) { identical(self, old self) }

  match instruction.action {
    :chain(count) => {
      @make_room(:piece(Piece { symbol: :chain, count }))
      @add(Stitch { symbol: :chain, feet: [] }, count)
    }
    :picot => {
      check_picot(@takes_picot(), instruction)
      @make_room(:picot)
      @add_picot()
    }
    :skip(count, supply) => @skip(count, supply, instruction)
    :along(piece) => @work_along(piece, instruction)
    :into(target, parts) => {
      place = @aim(target, instruction)
      _ = @check_group(parts, place, @takes_picot(), instruction)
      if target is :next(_) { @move_past(place) }
      @work_into(place, parts)
    }
    :repeat(body, :exactly(times)) => for done in 0..times {
      invariant if all_are_fixed(body) {
        counted(@made) == counted(old @made) + done * all_written(body)
      }

      @work_pass(body, Pass { number: done + 1, of: times })
    }
    :repeat(body, :until_left(wanted)) => @work_until(body, wanted, instruction)
  }
}

fn Hook.work_pass(edit self, body: [Instruction], pass: Pass) fails Snag | Full {
  claim carries_on(old self, self)
  claim if succeeds and all_are_fixed(body) {
    counted(@made) == counted(old @made) + all_written(body)
  }

  @work_all(body) catch Snag(snag) { fail Snag { ..snag, passes: [pass] + snag.passes } }
}

// Repeats at least once, and then for as long as there's something for the repeat to start in.
fn Hook.work_until(edit self, body: [Instruction], wanted: Size, whole: Instruction)
    fails Snag | Full {
  claim carries_on(old self, self)
  claim if succeeds { has_reached_end(self, body, wanted) }

  supply = supply_of(body)
  var number = 1
  loop {
    @work_pass(body, Pass { number, of: none })
    if @ends_repeat(supply, wanted, whole) { return }
    number += 1
  }
}

fn supply_of(body: [Instruction]) -> Supply {
  notation.first_supply(body) else panic("the parser refuses a repeat that doesn't move")
}

// Whether a repeat that starts in `supply`, and should leave `wanted` stitches, is over.
fn Hook.ends_repeat(self, supply: Supply, wanted: Size, whole: Instruction) -> Bool {
  left = @stitches_left
  if left < wanted { fail snag_at(whole, :overshoots(wanted, left)) }
  (wanted > 0 and left == wanted) or @find(supply, 1).is_empty()
}

fn Hook.skip(edit self, count: Count, supply: Supply, instruction: Instruction) {
  claim carries_on(old self, self)
  claim if succeeds { has_skipped(old self, self, count, supply) }
  claim if succeeds and supply is :space {
    has_used(old self, self, offered(old self, :space)[..count])
  } else {
    identical(@used_spaces, old @used_spaces)
  }

  places = @look_ahead(supply, count, instruction)
  @move_past(places[count - 1])
  for place in places {
    if supply is :space { @use_space_of(place) }
  }
}

fn Hook.work_along(edit self, piece: Piece, instruction: Instruction) {
  claim (fails Snag(_)) == not fits_along(old self, piece)
  claim if succeeds { has_worked_along(old self, self, piece) }
  claim if succeeds { @room == old @room - size_of_piece(piece) }
  claim if fails Full(_) { size_of_piece(piece) > old @room }
  claim if fails Snag(_) { identical(self, old self) }
  claim if fails Snag(snag) {
    tells_shortage(snag, :stitch, piece.count * piece.legs, offered(old self, :stitch))
  }

  claim carries_on(old self, self)
  claim if succeeds { counted(@made) == counted(old @made) + written_in(piece) }

  spec ahead = offered(self, :stitch)
  places = @look_ahead(:stitch, piece.count * piece.legs, instruction)
  @check_grip(piece.grip, places, instruction)
  @move_past(places[places.size - 1])
  @make_room(:piece(piece))
  for index in 0..piece.count {
    feet = copy places[index * piece.legs..(index + 1) * piece.legs]
    prove feet.map(foot => foot.first) == ahead[index * piece.legs..(index + 1) * piece.legs]
    @made.push(Stitch { symbol: piece.symbol, feet, grip: piece.grip })
  }

  @last_place = places.last()
}

fn Hook.work_into(edit self, place: Place, parts: [Part]) {
  proved require is_really_there(place, self) and place.first <= @at and may_enter(place, self)
  proved require fits_group(parts, has_post(place, @below), has_loop(place), has_free_head(self))
  claim carries_on(old self, self) and @at == old @at
  claim if succeeds {
    @picots.size == old @picots.size + parts.count(part => part is :picot)
  }

  claim if succeeds {
    counted(@made) == counted(old @made) + parts.sum(written_in_part)
  }

  claim if succeeds {
    has_filled(old @made, @made, parts, place) and @last_place == place
  }

  claim if succeeds { @room == old @room - parts.sum(size_of_part) }
  claim fails == (parts.sum(size_of_part) > old @room)
  claim if succeeds and is_in_space(place) {
    has_used(old self, self, [place.first])
  } else {
    identical(@used_spaces, old @used_spaces)
  }

  for done, part in parts {
    invariant @room == old @room - parts[..done].sum(size_of_part)

    @make_room(part)
  }

  @last_place = place
  if place.kind is :chain | :space { @use_space_of(place) }
  for done, part in parts {
    invariant counted(@made) == counted(old @made) + parts[..done].sum(written_in_part)
    invariant has_filled(old @made, @made, parts[..done], place)
    invariant @picots.size == old @picots.size + parts[..done].count(one => one is :picot)
    invariant if follows_stitch(parts, done, has_free_head(old self)) { has_free_head(self) }

    match part {
      :piece(piece) => {
        feet = List.filled(if piece.symbol is :chain { 0 } else { piece.legs }, place)
        @add(Stitch { symbol: piece.symbol, feet, grip: piece.grip }, piece.count)
      }
      :picot => @add_picot()
    }
  }
}

// A group is checked before any of it is made, so that one which stops makes nothing. Returns
// whether a picot could follow it.
fn Hook.check_group(
  self,
  parts: [Part],
  place: Place,
  took_picot: Bool,
  instruction: Instruction,
) -> Bool {
  proved require is_really_there(place, self)
  claim succeeds == fits_group(parts, has_post(place, @below), has_loop(place), took_picot)
  claim if fails Snag(snag) { snag.obstacle is not :too_few(_, _, _) }

  var takes_picot = took_picot
  for done, part in parts {
    invariant takes_picot == follows_stitch(parts, done, took_picot)

    match part {
      :piece(piece) => @check_grip(piece.grip, [place], instruction)
      :picot => check_picot(takes_picot, instruction)
    }

    takes_picot = part is :piece(piece) and piece.symbol.role() is :stitch
  }

  takes_picot
}

fn Hook.takes_picot(self) -> Bool {
  claim result == has_free_head(self)

  @made.last() is some(stitch)
    and stitch.symbol.role() is :stitch
    and @picots.last() != @made.size - 1
}

fn check_picot(takes_picot: Bool, instruction: Instruction) {
  if not takes_picot { fail snag_at(instruction, :no_stitch_for_picot) }
}

fn Hook.add_picot(edit self) {
  proved require has_free_head(self)

  @picots.push(@made.size - 1)
}

fn Hook.check_grip(self, grip: Grip, places: [Place], instruction: Instruction) {
  claim succeeds
    == every place in places { can_grip(grip, has_post(place, @below), has_loop(place)) }
  claim if fails Snag(snag) { snag.obstacle is :no_post | :no_loop }

  for place in places {
    if grip.is_on_post() and (place.kind is not :stitch or @below[place.first] is :foundation) {
      fail snag_at(instruction, :no_post)
    }

    if grip.is_in_loop() and place.kind is not (:stitch | :chain) {
      fail snag_at(instruction, :no_loop)
    }
  }
}

// This comes before the stitches are made, since they might not even fit in memory.
fn Hook.make_room(edit self, part: Part) {
  size = if part is :piece(piece) {
    piece.count * piece.symbol.size(piece.legs)
  } else {
    picot_size
  }

  @room = Size.of(@room - size) else fail Full {}
}

fn Hook.use_space_of(edit self, place: Place) {
  if not @is_traveling { @used_spaces.add(@space_starts[place.first]) }
}

fn Hook.add(edit self, stitch: Stitch, count: Count) {
  proved require every foot in stitch.feet { foot == @last_place }
  proved require stands_on(stitch, self) and (@is_traveling or has_used_spaces_of(stitch, self))
  proved require has_hold(stitch, @below)

  @made.grow_by(count, stitch)
}

fn Hook.aim(self, target: Target, instruction: Instruction) -> Place {
  claim if succeeds {
    is_named_by(target, result, self) and may_enter(result, self)
  }

  match target {
    :next(supply) => @look_ahead(supply, 1, instruction)[0]
    :same => @last_place else fail snag_at(instruction, :nothing_worked_yet)
    :ring => {
      if not @has_ring { fail snag_at(instruction, :no_ring) }
      Place { kind: :ring, first: 0, last: 0 }
    }
    :gap => {
      has_two_sides = if @is_round { @seam > 1 } else { 0 < @at < @below.size }
      if not has_two_sides { fail snag_at(instruction, :no_gap) }
      Place { kind: :gap, first: @at - 1, last: @at }
    }
  }
}

// Returns the next `needed` places of a kind. The hook only moves once nothing can refuse them.
fn Hook.look_ahead(self, supply: Supply, needed: Int, instruction: Instruction) -> List<Place> {
  require needed > 0
  spec ahead = offered(self, supply)

  // The chart stops just when the row below has too few.
  claim fails == (ahead.size < needed)
  claim if fails Snag(snag) { tells_shortage(snag, supply, needed, ahead) }

  // These are the very next places, in order.
  claim if succeeds {
    are_in_order(result) and every place in result {
      is_of(place, supply, @below) and is_whole(self, supply, place.first, place.last)
    }
  }

  claim if succeeds { result.map(place => place.first) == ahead[..needed] }
  claim if succeeds {
    every place in result { @at <= place.first and place.last <= result[needed - 1].last }
  }

  claim if succeeds {
    every place in result {
      is_really_there(place, self) and place.first <= place.last < @below.size
    }
  }

  places = @find(supply, needed)
  if places.size < needed {
    fail snag_at(instruction, :too_few(supply, needed, places.size))
  }

  places
}

fn Hook.move_past(edit self, place: Place) {
  proved require @at <= place.last < @below.size
  claim @at == place.last + 1

  @stitches_left -= stitches_in(@below[@at..place.last + 1])
  @at = place.last + 1
}

// Returns the next `wanted` places of a kind, or as many as there are.
fn Hook.find(self, supply: Supply, wanted: Int) -> List<Place> {
  require wanted > 0
  spec ahead = offered(self, supply)
  claim every place in result {
    is_of(place, supply, @below) and is_whole(self, supply, place.first, place.last)
  }

  claim result.size == min(wanted, ahead.size) and are_in_order(result)
  claim result.map(place => place.first) == ahead[..result.size]
  claim every place in result {
    is_really_there(place, self) and place.first <= place.last < @below.size
  }

  var places = List<Place>()
  for position in @at..@below.size {
    invariant places.size <= wanted and are_in_order(places)
    invariant places.map(place => place.first)
      == range_list(@at, position).filter(start => begins_at(self, supply, start))
    invariant every place in places {
      is_really_there(place, self)
        and @at <= place.first < position
        and is_whole(self, supply, place.first, place.last)
    }

    if places.size >= wanted {
      spec passed = range_list(@at, position)
      spec rest = range_list(position, @below.size)
      prove range_list(@at, @below.size) == passed + rest
      break
    }

    if @offers(supply, position) { places.push(@place_at(supply, position)) }
  }

  places
}

// On a starting chain, asking for chains finds the very same places as asking for stitches. That's
// the hook's part of the rule in first_line.stet.
pub proof fn either_wording_finds_the_same(yarn: Hook, wanted: Int) {
  require wanted > 0, every symbol in yarn.below { symbol is :foundation }
  claim yarn.find(:chain, wanted) == yarn.find(:stitch, wanted)
}

fn Hook.offers(self, supply: Supply, position: Size) -> Bool {
  match supply {
    :stitch => @below[position].role() is :stitch
    :chain => @below[position] is :chain | :foundation
    :space => @below[position] is :chain
      and not @used_spaces.has(@space_starts[position])
      and @first_meets_space(position)
  }
}

// If the hook is inside a space, a round may come back to that space's first chains. It's still
// only one space.
fn Hook.first_meets_space(self, position: Size) -> Bool {
  position == @at
    or (not @continues_space(position) and @space_starts[position] != @space_starts[@at])
}

// The chains that end a round and those that begin it are two spaces, as its count says.
fn Hook.continues_space(self, position: Size) -> Bool {
  position != @seam and @below[position] is :chain and @below[position - 1] is :chain
}

fn Hook.place_at(self, supply: Supply, position: Size) -> Place {
  proved require begins_at(self, supply, position)
  claim result.first == position and is_of(result, supply, @below)
  claim is_really_there(result, self) and is_whole(self, supply, position, result.last)

  match supply {
    :stitch | :chain => {
      // A starting chain is worked into like a stitch, whichever the pattern calls it.
      kind: PlaceKind = if @below[position] is :chain { :chain } else { :stitch }
      Place { kind, first: position, last: position }
    }
    :space => {
      var last = position
      while last + 1 < @below.size and @continues_space(last + 1) { last += 1 }
      Place { kind: :space, first: position, last }
    }
  }
}

fn snag_at(instruction: Instruction, obstacle: Obstacle) -> Snag {
  Snag { obstacle, start: instruction.start, end: instruction.end }
}
