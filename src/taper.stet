// Decides which of a line's repeats "to last" are worked no times, as at the point of a taper.
import ./hook { Hook, Rehearsal, Snag }
import ./notation { Action, Instruction }

// Returns the instructions that are to be worked, from where the hook is. They're found by a dry
// run, since a repeat could make more than memory holds before it turned out not to fit.
pub fn instructions_to_work(yarn: Hook, line: [Instruction]) -> List<Instruction> {
  // Nothing but a repeat "to last" is ever left out, and the rest keep their order.
  claim if succeeds { result.filter(must_be_worked) == line.filter(must_be_worked) }
  claim if succeeds and hook.all_are_fixed(line) { result == line }

  if line.all(must_be_worked) { return copy line }
  var trial = Rehearsal(yarn), kept = List<Instruction>()
  for index, instruction in line {
    is_at_last = last_stitches(instruction) == trial.yarn.stitches_left
    if is_at_last and not fits(trial, instruction) { continue }
    trial.work(instruction) catch Snag(_) { return kept + line[index..] }
    kept.push(instruction)
  }

  if notation.does_any(kept, makes_stitch) { kept } else { copy line }
}

// How many stitches an instruction should leave, if it's a repeat "to last".
fn last_stitches(instruction: Instruction) -> Int? {
  if instruction.action is :repeat(_, :until_left(wanted)) and wanted > 0 { wanted } else { none }
}

fn must_be_worked(instruction: Instruction) -> Bool { last_stitches(instruction) is none }

fn fits(so_far: Rehearsal, instruction: Instruction) -> Bool {
  var trial = copy so_far
  trial.work(instruction) catch Snag(_) { return false }
  true
}

fn makes_stitch(action: Action) -> Bool {
  match action {
    :along(piece) => piece.symbol.role() is :stitch
    :into(_, parts) => parts.any(part => part is :piece(piece) and piece.symbol.role() is :stitch)
    :chain(_) | :picot | :skip(_, _) | :repeat(_, _) => false
  }
}
