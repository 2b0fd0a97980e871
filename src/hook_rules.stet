// The terms that the hook's claims use. They restate the rules, and the only code that they share
// with the hook is `first_supply`.
part of hook

// The positions where each stitch, chain or unused chain space begins, from the hook on.
spec fn offered(hook: Hook, supply: Supply) -> [Int] {
  range_list(hook.at, hook.below.size).filter(position => begins_at(hook, supply, position))
}

spec fn begins_at(hook: Hook, supply: Supply, position: Int) -> Bool {
  symbol = hook.below.get(position) else return false
  match supply {
    :stitch => counts(symbol)
    :chain => symbol is :chain | :foundation
    :space => symbol is :chain
      and not is_used(hook, position)
      and every earlier in hook.at..position { space_at(hook, earlier) != space_at(hook, position) }
  }
}

spec fn space_at(hook: Hook, position: Int) -> Int { hook.space_starts.get(position) else -1 }

spec fn is_used(hook: Hook, position: Int) -> Bool {
  hook.used_spaces.has(space_at(hook, position))
}

// Each space goes by its first chain, and a round's second lap has the same spaces as its first.
spec fn knows_spaces(starts: [Int], below: [Symbol], seam: Int) -> Bool {
  starts.size == below.size
    and 0 <= seam <= below.size
    and (every position in 0..seam { is_space_start(starts[position], position, below) })
    and every position in seam..below.size {
      starts[position] == starts[position - seam] and below[position] == below[position - seam]
    }
}

spec fn is_space_start(start: Int, position: Int, below: [Symbol]) -> Bool {
  if below.get(position) is not some(:chain) { return start == position }
  0 <= start <= position
    and below.get(start - 1) is not some(:chain)
    and every between in start..position { below[between] is :chain }
}

// Whether the row below has a stitch, chains, a gap or the ring just where a foot says that it has.
spec fn is_really_there(place: Place, hook: Hook) -> Bool {
  below = hook.below
  match place.kind {
    :stitch =>
      place.first == place.last and below.get(place.first) is some(symbol) and counts(symbol)
    :chain => place.first == place.last and below.get(place.first) is some(:chain)
    :space => 0 <= place.first <= place.last < below.size
      and every position in place.first..place.last + 1 { below[position] is :chain }
    :gap => place.first + 1 == place.last and has_gap_before(hook, place.last)
    :ring => is_on_ring(hook)
  }
}

// A gap has something on each side. A round's ends meet, unless they're the same stitch.
spec fn has_gap_before(hook: Hook, position: Int) -> Bool {
  if hook.is_round {
    hook.seam > 1 and 0 <= position <= hook.below.size
  } else {
    0 < position < hook.below.size
  }
}

// Only a magic ring or a joined starting chain is a ring, and no round that's been worked on it.
spec fn is_on_ring(hook: Hook) -> Bool {
  hook.is_round and every symbol in hook.below { symbol is :foundation }
}

// A starting chain is a stitch's place, even when it's asked for as a chain.
spec fn is_of(place: Place, supply: Supply, below: [Symbol]) -> Bool {
  if supply is :chain and below.get(place.first) is some(:foundation) {
    return place.kind is :stitch
  }

  (place.kind, supply) is (:stitch, :stitch) | (:chain, :chain) | (:space, :space)
}

// Whether `first` to `last` is all of one stitch, chain or chain space, and no more.
spec fn is_whole(hook: Hook, supply: Supply, first: Int, last: Int) -> Bool {
  if supply is not :space { return last == first }
  first <= last
    and not (first < hook.seam <= last)
    and (last + 1 == hook.seam or hook.below.get(last + 1) is not some(:chain))
    and every position in first..last + 1 { hook.below.get(position) is some(:chain) }
}

// Nothing that was made is changed, nor is the row below. The hook never goes back, and a used
// space stays used.
spec fn carries_on(before: Hook, after: Hook) -> Bool {
  before.made.is_prefix_of(after.made)
    and before.picots.is_prefix_of(after.picots)
    and after.at >= before.at
    and after.below == before.below
    and after.seam == before.seam
    and after.is_round == before.is_round
    and after.is_traveling == before.is_traveling
    and after.space_starts == before.space_starts
    and after.used_spaces.has_all(before.used_spaces)
}

// A repeat leaves the stitches that it should, and only more if it has nothing left to start in.
spec fn has_reached_end(hook: Hook, body: [Instruction], wanted: Int) -> Bool {
  left = offered(hook, :stitch).size
  left >= wanted
    and ((wanted > 0 and left == wanted)
      or (notation.first_supply(body) is some(supply) and offered(hook, supply).size == 0))
}

// The functions from here to `has_filled` compare the hook before and after one instruction.
spec fn has_chained(before: Hook, after: Hook, count: Int) -> Bool {
  after.at == before.at
    and after.last_place == before.last_place
    and after.made.size == before.made.size + count
    and every stitch in after.made[before.made.size..] {
      stitch.symbol is :chain and stitch.feet.size == 0
    }
}

spec fn has_added_picot(before: Hook, after: Hook) -> Bool {
  after.picots == before.picots + [before.made.size - 1]
    and after.made == before.made
    and after.at == before.at
    and after.last_place == before.last_place
}

// The spaces at `positions` are used now, unless the hook is traveling, and no other has changed.
spec fn has_used(before: Hook, after: Hook, positions: [Int]) -> Bool {
  every start: Int {
    after.used_spaces.has(start)
      == (before.used_spaces.has(start)
        or (not before.is_traveling
          and any position in positions { space_at(before, position) == start }))
  }
}

// The hook is just past the last of the next `count` stitches, chains or chain spaces.
spec fn has_passed(before: Hook, after: Hook, count: Int, supply: Supply) -> Bool {
  offered(before, supply).get(count - 1) is some(first)
    and is_whole(before, supply, first, after.at - 1)
}

spec fn has_skipped(before: Hook, after: Hook, count: Int, supply: Supply) -> Bool {
  has_passed(before, after, count, supply)
    and after.made == before.made
    and after.last_place == before.last_place
}

// The legs go into the next stitches below, one each and in order.
spec fn has_worked_along(before: Hook, after: Hook, piece: Piece) -> Bool {
  ahead = offered(before, :stitch)
  ahead.size >= piece.count * piece.legs
    and has_passed(before, after, piece.count * piece.legs, :stitch)
    and after.last_place is some(place)
    and place.kind is :stitch
    and place.first == after.at - 1
    and after.made.size == before.made.size + piece.count
    and every index in 0..piece.count {
      stitch = after.made[before.made.size + index]
      stitch.symbol == piece.symbol
        and stitch.grip == piece.grip
        and stitch.feet.all(foot => foot.kind is :stitch)
        and stitch.feet.map(foot => foot.first)
          == ahead[index * piece.legs..(index + 1) * piece.legs]
    }
}

// `place` is the very one that the target names. Only "in next", "in sp" and "in ch" move the hook.
spec fn has_aimed(before: Hook, after: Hook, target: Target, place: Place) -> Bool {
  is_named_by(target, place, before)
    and after.at == if target is :next(_) { place.last + 1 } else { before.at }
}

spec fn is_named_by(target: Target, place: Place, hook: Hook) -> Bool {
  match target {
    :next(supply) => offered(hook, supply).first() == place.first
      and is_of(place, supply, hook.below)
      and is_whole(hook, supply, place.first, place.last)
    :same => hook.last_place == place
    :gap => place.kind is :gap and place.last == hook.at
    :ring => place.kind is :ring
  }
}

// The new stitches are those of the pieces, and all their feet are in one place.
spec fn has_filled(before: [Stitch], after: [Stitch], parts: [Part], place: Place) -> Bool {
  after.size == before.size + parts.sum(part => if part is :piece(piece) { piece.count } else { 0 })
    and before.size <= after.size
    and every index in before.size..after.size {
      after[index].feet.all(foot => foot == place)
        and any part in parts { part is :piece(piece) and is_made_from(after[index], piece) }
    }
}

spec fn is_made_from(stitch: Stitch, piece: Piece) -> Bool {
  stitch.symbol == piece.symbol
    and stitch.grip == piece.grip
    and stitch.feet.size == if piece.symbol is :chain { 0 } else { piece.legs }
}

// Every counted stitch has a post, but a starting chain doesn't.
spec fn has_post(place: Place, below: [Symbol]) -> Bool {
  place.kind is :stitch and below.get(place.first) is not some(:foundation)
}

spec fn has_loop(place: Place) -> Bool { place.kind is :stitch | :chain }

spec fn can_grip(grip: Grip, is_post: Bool, is_loop: Bool) -> Bool {
  match grip {
    :plain => true
    :front_post | :back_post => is_post
    :front_loop | :back_loop => is_loop
  }
}

spec fn has_hold(stitch: Stitch, below: [Symbol]) -> Bool {
  every foot in stitch.feet { can_grip(stitch.grip, has_post(foot, below), has_loop(foot)) }
}

// Each picot is on a counted stitch, and no stitch has two.
pub spec fn are_seated(picots: [Int], made: [Stitch]) -> Bool {
  every at in 0..picots.size {
    made.get(picots[at]) is some(stitch)
      and counts(stitch.symbol)
      and every earlier in 0..at { picots[earlier] < picots[at] }
  }
}

// Whether the last thing made is a counted stitch with no picot yet.
spec fn has_free_head(hook: Hook) -> Bool {
  hook.made.last() is some(stitch)
    and counts(stitch.symbol)
    and not hook.picots.has(hook.made.size - 1)
}

// Whether a counted stitch comes just before a part of a group. For the first, that's `was_free`.
spec fn follows_stitch(parts: [Part], at: Int, was_free: Bool) -> Bool {
  if at == 0 {
    was_free
  } else {
    parts.get(at - 1) is some(:piece(piece)) and counts(piece.symbol)
  }
}

spec fn fits_group(parts: [Part], is_post: Bool, is_loop: Bool, was_free: Bool) -> Bool {
  every at in 0..parts.size {
    match parts[at] {
      :piece(piece) => can_grip(piece.grip, is_post, is_loop)
      :picot => follows_stitch(parts, at, was_free)
    }
  }
}

spec fn has_place(hook: Hook, target: Target) -> Bool {
  match target {
    :next(supply) => offered(hook, supply).size > 0
    :same => hook.last_place is not none
    :gap => has_gap_before(hook, hook.at)
    :ring => is_on_ring(hook)
  }
}

// Whether a group can be made in the place that the target names, if there's such a place.
spec fn fits_into(hook: Hook, target: Target, parts: [Part]) -> Bool {
  is_post = match target {
    :next(:stitch) =>
      offered(hook, :stitch).first() is some(next) and hook.below.get(next) is not some(:foundation)
    :same => hook.last_place is some(place) and has_post(place, hook.below)
    else => false
  }

  is_loop = match target {
    :next(supply) => supply is not :space
    :same => hook.last_place is some(place) and has_loop(place)
    :gap | :ring => false
  }

  fits_group(parts, is_post, is_loop, has_free_head(hook))
}

spec fn fits_along(hook: Hook, piece: Piece) -> Bool {
  ahead = offered(hook, :stitch)
  ahead.size >= piece.count * piece.legs and every leg in 0..piece.count * piece.legs {
    can_grip(piece.grip, hook.below.get(ahead[leg]) is not some(:foundation), true)
  }
}

// Whether a snag gives the true numbers for an instruction that needs more than is `ahead`, and
// speaks of no shortage if it doesn't.
spec fn tells_shortage(snag: Snag, supply: Supply, needed: Int, ahead: [Int]) -> Bool {
  if ahead.size >= needed { return snag.obstacle is not :too_few(_, _, _) }
  snag.obstacle is :too_few(said_supply, said_needed, said_left)
    and said_supply == supply
    and said_needed == needed
    and said_left == ahead.size
}

spec fn are_in_order(places: [Place]) -> Bool {
  every later in 0..places.size {
    every earlier in 0..later { places[earlier].last < places[later].first }
  }
}

spec fn stands_on(stitch: Stitch, hook: Hook) -> Bool {
  every foot in stitch.feet { is_really_there(foot, hook) }
}

spec fn is_in_space(place: Place) -> Bool { place.kind is :chain | :space }

spec fn has_used_spaces_of(stitch: Stitch, hook: Hook) -> Bool {
  every foot in stitch.feet {
    if is_in_space(foot) { is_used(hook, foot.first) }
  }
}

// Whether two positions are in one run of chains, on whichever lap of a round they're met.
spec fn share_space(one: Int, other: Int, lap: [Symbol]) -> Bool {
  a = if one < lap.size { one } else { one - lap.size }
  b = if other < lap.size { other } else { other - lap.size }
  every position in min(a, b)..max(a, b) + 1 { lap.get(position) is some(:chain) }
}

// Whether `place` is a chain space that already has a foot somewhere else in it.
spec fn enters_again(place: Place, earlier: [Stitch], lap: [Symbol]) -> Bool {
  place.kind is :space and any stitch in earlier {
    any foot in stitch.feet {
      is_in_space(foot) and foot != place and share_space(foot.first, place.first, lap)
    }
  }
}

spec fn may_enter(place: Place, hook: Hook) -> Bool {
  hook.is_traveling or not enters_again(place, hook.made, hook.below[..hook.seam])
}

pub spec fn enters_spaces_once(made: [Stitch], lap: [Symbol]) -> Bool {
  every index in 0..made.size {
    every foot in made[index].feet { not enters_again(foot, made[..index], lap) }
  }
}

spec fn counts(symbol: Symbol) -> Bool { symbol is not (:chain | :post(:slip)) }

spec fn counted(made: [Stitch]) -> Int { made.count(stitch => counts(stitch.symbol)) }

// Whether an instruction's count can be read off the page, with no repeat that runs "to end".
spec fn is_fixed(instruction: Instruction) -> Bool {
  match instruction.action {
    :repeat(body, times) => times is :exactly(_) and all_are_fixed(body)
    else => true
  }
}

pub spec fn all_are_fixed(instructions: [Instruction]) -> Bool {
  every instruction in instructions { is_fixed(instruction) }
}

// How many stitches a fixed instruction says to make. Those worked together count as one.
spec fn written(instruction: Instruction) -> Int {
  match instruction.action {
    :chain(_) | :picot | :skip(_, _) | :repeat(_, :until_left(_)) => 0
    :along(piece) => written_in(piece)
    :into(_, parts) => parts.sum(written_in_part)
    :repeat(body, :exactly(times)) => times * all_written(body)
  }
}

pub spec fn all_written(instructions: [Instruction]) -> Int { instructions.sum(written) }

spec fn written_in(piece: Piece) -> Int {
  if counts(piece.symbol) { piece.count } else { 0 }
}

spec fn written_in_part(part: Part) -> Int {
  if part is :piece(piece) { written_in(piece) } else { 0 }
}

// Each stitch, slip stitch and chain counts one toward a chart's size, and so does each leg. A
// puff counts three, and a popcorn five.
spec fn size_with(symbol: Symbol, legs: Int) -> Int {
  match symbol {
    :chain_post(chains, _) => chains
    :puff => 3
    :popcorn => 5
    else => legs
  }
}

spec fn size_of(stitch: Stitch) -> Int { size_with(stitch.symbol, max(stitch.feet.size, 1)) }

pub spec fn total_size(made: [Stitch]) -> Int { made.sum(size_of) }

spec fn size_of_piece(piece: Piece) -> Int { piece.count * size_with(piece.symbol, piece.legs) }

spec fn size_of_part(part: Part) -> Int {
  if part is :piece(piece) { size_of_piece(piece) } else { 4 }
}

// The size of what an instruction makes, unless it's a repeat.
spec fn room_for(instruction: Instruction) -> Int? {
  match instruction.action {
    :chain(count) => count
    :along(piece) => size_of_piece(piece)
    :picot => 4
    :into(_, parts) => parts.sum(size_of_part)
    :skip(_, _) => 0
    :repeat(_, _) => none
  }
}
