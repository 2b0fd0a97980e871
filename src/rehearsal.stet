// A dry run, which makes nothing and so needs no room.
part of hook

// Takes the hook to the same places as working the instruction would, and uses the same spaces. It
// has a snag just when working it would have one, given room.
pub fn Hook.rehearse(edit self, instruction: Instruction, is_again: Bool = false)
    fails Snag | Full {
  match instruction.action {
    :chain(_) => {}
    :skip(count, supply) => @skip(count, supply, instruction)
    :along(piece) => {
      places = @use_up(:stitch, piece.count * piece.legs, instruction)
      for place in places { @check_grip(piece.grip, place, instruction) }
      @work_into(places[places.size - 1], [])
    }
    :into(target, pieces) => {
      place = @aim(target, instruction)
      @check_all(pieces, place, instruction)
      @work_into(place, [])
    }
    :repeat(body, :exactly(times)) => {
      from = @at
      for inner in body { @rehearse(inner, is_again) }
      if times == 1 or is_again { return }

      // A repeat that never moves along leaves the hook the same after every pass, so its second
      // pass stands for the rest. In that one, the repeats inside it have been tried already, and
      // one pass of each is enough. Two would take 2^100 in all, if they nest that deep.
      stays = @at == from
      for _ in 1..if stays { 2 } else { times } {
        for inner in body { @rehearse(inner, is_again: stays) }
      }
    }
    :repeat(body, :until_left(wanted)) => {
      supply = supply_of(body)
      loop {
        for inner in body { @rehearse(inner) }
        if @ends_repeat(supply, wanted, instruction) { return }
      }
    }
  }
}
