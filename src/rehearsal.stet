// A dry run, which makes nothing and so needs no room.
part of hook

// `takes_picot` is what the hook would say if it had made everything.
pub type Rehearsal { pub readonly yarn: Hook, takes_picot: Bool }

pub fn Rehearsal.new(yarn: Hook) -> Rehearsal {
  Rehearsal { yarn, takes_picot: yarn.takes_picot() }
}

// Takes the hook to the same places as working the instruction would, and uses the same spaces. It
// has a snag just when working it would have one, given room.
pub fn Rehearsal.work(edit self, instruction: Instruction, is_again: Bool = false)
    fails Snag | Full {
  match instruction.action {
    :chain(_) => @takes_picot = false
    :picot => {
      check_picot(@takes_picot, instruction)
      @takes_picot = false
    }
    :skip(count, supply) => @yarn.skip(count, supply, instruction)
    :along(piece) => {
      places = @yarn.look_ahead(:stitch, piece.count * piece.legs, instruction)
      @yarn.check_grip(piece.grip, places, instruction)
      @yarn.move_past(places[places.size - 1])
      @yarn.work_into(places[places.size - 1], [])
      @takes_picot = piece.symbol.role() is :stitch
    }
    :into(target, parts) => {
      place = @yarn.aim(target, instruction)
      @takes_picot = @yarn.check_group(parts, place, @takes_picot, instruction)
      if target is :next(_) { @yarn.move_past(place) }
      @yarn.work_into(place, [])
    }
    :repeat(body, :exactly(times)) => {
      from = @yarn.at
      for inner in body { @work(inner, is_again) }
      if times == 1 or is_again { return }

      // A repeat that never moves along leaves the hook the same after every pass, so its second
      // pass stands for the rest. In that one, the repeats inside it have been tried already, and
      // one pass of each is enough. Two would take 2^100 in all, if they nest that deep.
      stays = @yarn.at == from
      for _ in 1..if stays { 2 } else { times } {
        for inner in body { @work(inner, is_again: stays) }
      }
    }
    :repeat(body, :until_left(wanted)) => {
      supply = supply_of(body)
      loop {
        for inner in body { @work(inner) }
        if @yarn.ends_repeat(supply, wanted, instruction) { return }
      }
    }
  }
}
