// A dry run, which makes nothing and so needs no room.
part of hook

// Takes the hook to the same places as working the instruction would, and uses the same spaces. It
// has a snag just when working it would have one, given room.
pub fn Hook.rehearse(edit self, instruction: Instruction) fails Snag | Full {
  match instruction.action {
    :chain(_) => {}
    :skip(count, supply) => @skip(count, supply, instruction)
    :along(piece) => {
      places = @use_up(:stitch, piece.count * piece.legs, instruction)
      @work_into(places[places.size - 1], [])
    }
    :into(target, _) => @work_into(@aim(target, instruction), [])
    :repeat(body, :exactly(times)) => for _ in 0..times {
      from = @at
      for inner in body { @rehearse(inner) }

      // If a repeat never moves along, its later passes leave the hook as its first one did.
      if @at == from { return }
    }
    :repeat(body, :until_left(wanted)) => {
      supply = supply_of(body)
      loop {
        for inner in body { @rehearse(inner) }
        if @ends_repeat(supply, wanted, instruction) { return }
      }
    }
  }
}
