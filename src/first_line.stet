// The line for row or round 1 may call stitches chains, since it's worked into the starting chain.
// Three stages share that rule, because each knows something that the others don't:
//
// 1. The reader knows which line it's on. It reads "in ch" and "skip 2 ch" alike on every line, but
//    only this line's `notation.Reader` takes "to last 2 ch", which it reads as "to last 2".
// 2. The hook knows what's below it. It offers a starting chain as a chain or a stitch, and gives
//    the same place for both (`hook.either_wording_finds_the_same`). So row 1 is worked as it's
//    written, and a stop there says "needs 3 chains" if the pattern asked for chains.
// 3. The fabric knows when the line is worked again, above row 1. The hook would take its chains
//    for those of a chain space there, so it's given the line in stitches (`is_worked_again` and
//    `in_stitches`).
import ./hook
import ./notation { Action, Instruction }
import ./pattern { Recipe }

// Whether row or round `number` is above the first, and has the first line's instructions. `source`
// is the index of the line that has them.
pub fn is_worked_again(source: Int, number: Int) -> Bool { source == 0 and number > 1 }

pub fn in_stitches(line: Recipe) -> Recipe {
  Recipe { ..line, travel: reworded(line.travel), body: reworded(line.body) }
}

// Returns the instructions with "in next" for each "in ch", and "skip 2" for each "skip 2 ch".
fn reworded(instructions: [Instruction]) -> List<Instruction> {
  claim hook.all_are_fixed(result) == hook.all_are_fixed(instructions)
  claim hook.all_written(result) == hook.all_written(instructions)

  var so_far = List<Instruction>()
  for done, instruction in instructions {
    invariant hook.all_written(so_far) == hook.all_written(instructions[..done])

    action: Action = match instruction.action {
      :skip(count, :chain) => :skip(count, :stitch)
      :into(:next(:chain), parts) => :into(:next(:stitch), parts)
      :repeat(body, times) => :repeat(reworded(body), times)
      else => instruction.action
    }

    so_far.push(Instruction { ..instruction, action })
  }

  so_far
}
