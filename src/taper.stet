// Decides which of a line's repeats "to last" are worked no times, as at the point of a taper.
import ./hook { Hook, Snag }
import ./notation { Action, Instruction }

// Returns the instructions that are to be worked, from where the hook is. They're found by a dry
// run, since a repeat could make more than memory holds before it turned out not to fit.
pub fn instructions_to_work(yarn: Hook, line: [Instruction]) -> List<Instruction> {
  // Nothing but a repeat "to last" is ever left out, and the rest keep their order.
  claim if succeeds { result.filter(must_be_worked) == line.filter(must_be_worked) }
  claim if succeeds and hook.all_are_fixed(line) { result == line }

  if line.all(must_be_worked) { return copy line }
  var trial = copy yarn, kept = List<Instruction>()
  for index, instruction in line {
    moves = moves_of([instruction])
    if last_stitches(instruction) == trial.stitches_left and not fits(trial, moves) { continue }
    trial.work_all(moves) catch Snag(_) { return kept + line[index..] }
    kept.push(instruction)
  }

  if notation.does_any(kept, makes_stitch) { kept } else { copy line }
}

// How many stitches an instruction should leave, if it's a repeat "to last".
fn last_stitches(instruction: Instruction) -> Int? {
  if instruction.action is :repeat(_, :until_left(wanted)) and wanted > 0 { wanted } else { none }
}

fn must_be_worked(instruction: Instruction) -> Bool { last_stitches(instruction) is none }

fn fits(yarn: Hook, moves: [Instruction]) -> Bool {
  var trial = copy yarn
  trial.work_all(moves) catch Snag(_) { return false }
  true
}

fn makes_stitch(action: Action) -> Bool {
  match action {
    :along(piece) => piece.symbol.role() is :stitch
    :into(_, pieces) => pieces.any(piece => piece.symbol.role() is :stitch)
    :chain(_) | :skip(_, _) | :repeat(_, _) => false
  }
}

// Returns instructions that make nothing, but take the hook to the same places and use the same
// spaces. They're refused just when the given ones are.
fn moves_of(instructions: [Instruction]) -> List<Instruction> {
  instructions.filter_map(instruction => {
    action: Action = match instruction.action {
      :chain(_) => return none
      :skip(_, _) => instruction.action
      :into(target, _) => :into(target, [])
      :along(piece) => {
        leg = Instruction { ..instruction, action: :into(:next(:stitch), []) }
        stitch = Instruction { ..instruction, action: :repeat([leg], :exactly(piece.legs)) }
        :repeat([stitch], :exactly(piece.count))
      }

      // If a repeat never moves along, its later passes leave the hook as its first one did.
      :repeat(body, times) => :repeat(
        moves_of(body),
        if notation.first_supply(body) is none { :exactly(1) } else { times },
      )
    }

    Instruction { ..instruction, action }
  })
}
