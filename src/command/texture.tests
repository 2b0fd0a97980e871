// What the command lists for post stitches, single loops, puffs, popcorns, picots and bobbles.
import server/scenarios { CommandResult }
import /src/main { expect_list }

test "post stitches go around the stitches that plain ones would take" with scenarios {
  input = """
    Start: magic ring
    Round 1: ch 3 as dc, 5 dc in ring, join (6)
    Round 2: ch 2, [fpdc, bpdc] around, join (6)
    Round 3: ch 2, fpdc2tog, bphdc inc, (dc, fptr) in next, 2 BPdc, join (7)
    """
  stdout = """
    Start: magic ring
    Round 1: 6 sts
      st 1: ch 3 as dc in the ring
      st 2: dc in the ring
      st 3: dc in the ring
      st 4: dc in the ring
      st 5: dc in the ring
      st 6: dc in the ring
      join
    Round 2: 6 sts
      turning ch 2
      st 1: fpdc around st 1
      st 2: bpdc around st 2
      st 3: fpdc around st 3
      st 4: bpdc around st 4
      st 5: fpdc around st 5
      st 6: bpdc around st 6
      join
    Round 3: 7 sts
      turning ch 2
      st 1: fpdc2tog around st 1 + st 2
      st 2: bphdc around st 3
      st 3: bphdc around st 3
      st 4: dc in st 4
      st 5: fptr around st 4
      st 6: bpdc around st 5
      st 7: bpdc around st 6
      join

    """
  expect_list(input, CommandResult { stdout })
}

test "stitches, starting chains and single chains have loops" with scenarios {
  input = """
    Start: ch 6
    Row 1: ch 1, sc blo in ch, sc blo to end (6)
    Row 2: ch 3 as dc, dc2tog blo, ch 2, dec flo, dc inc flo (5)
    Row 3: ch 1, 3 sc flo, hdc blo in ch x2, 2 bpsc
    """
  stdout = """
    Start: 6 ch
    Row 1: 6 sts
      turning ch 1
      st 1: sc blo in ch 6
      st 2: sc blo in ch 5
      st 3: sc blo in ch 4
      st 4: sc blo in ch 3
      st 5: sc blo in ch 2
      st 6: sc blo in ch 1
    Row 2: 5 sts, 1 sp
      st 1: ch 3 as dc in st 6
      st 2: dc2tog blo in st 5 + st 4
      sp 1: ch 2
      st 3: sc2tog flo in st 3 + st 2
      st 4: dc flo in st 1
      st 5: dc flo in st 1
    Row 3: 7 sts
      turning ch 1
      st 1: sc flo in st 5
      st 2: sc flo in st 4
      st 3: sc flo in st 3
      st 4: hdc blo in ch 2 of sp 1
      st 5: hdc blo in ch 1 of sp 1
      st 6: bpsc around st 2
      st 7: bpsc around st 1

    """
  expect_list(input, CommandResult { stdout })
}

test "a starting chain has no post" with scenarios {
  input = """
    Start: ch 4
    Row 1: ch 3 as dc, dc, fpdc, dc
    """
  stdout = """
    Start: 4 ch
    Row 1: 2 sts so far
      st 1: ch 3 as dc in ch 4
      st 2: dc in ch 3

    """
  stderr = "crochet-chart: line 2, column 24: stopped at \"fpdc\": "
    + "row 1 has no post to go around here: a chain, space, gap or ring has none\n"
  expect_list(input, CommandResult { exit_code: 1, stdout, stderr })
}

test "a space has no loop, and a group that stops makes nothing" with scenarios {
  input = """
    Start: ch 3
    Row 1: ch 1, sc, ch 1, skip 1, sc
    Row 2: ch 1, sc blo, (sc, sc blo) in sp, sc blo
    """
  stdout = """
    Start: 3 ch
    Row 1: 2 sts, 1 sp
      turning ch 1
      st 1: sc in ch 3
      sp 1: ch 1
      st 2: sc in ch 1
    Row 2: 1 st so far
      turning ch 1
      st 1: sc blo in st 2

    """
  stderr = "crochet-chart: line 3, column 22: stopped at \"(sc, sc blo) in sp\": "
    + "row 2 has no loop to go into here: a space, gap or ring has none\n"
  expect_list(input, CommandResult { exit_code: 1, stdout, stderr })
}

test "puffs and popcorns are stitches, and a picot can be inside a group" with scenarios {
  input = """
    Start: ch 4, join
    Round 1: ch 3, [popcorn in ring, ch 2] x3, join (3)
    Round 2: ch 1, [fpsc, (puff, picot, puff) in sp] around, join (9)
    Round 3: ch 3, 2 popcorn, puff to end, join (9)
    """
  stdout = """
    Start: 4 ch
    Round 1: 3 sts, 3 sps
      turning ch 3
      st 1: popcorn in the ring
      sp 1: ch 2
      st 2: popcorn in the ring
      sp 2: ch 2
      st 3: popcorn in the ring
      sp 3: ch 2
      join
    Round 2: 9 sts
      turning ch 1
      st 1: fpsc around st 1
      st 2: puff in sp 1
      picot on st 2
      st 3: puff in sp 1
      st 4: fpsc around st 2
      st 5: puff in sp 2
      picot on st 5
      st 6: puff in sp 2
      st 7: fpsc around st 3
      st 8: puff in sp 3
      picot on st 8
      st 9: puff in sp 3
      join
    Round 3: 9 sts
      turning ch 3
      st 1: popcorn in st 1
      st 2: popcorn in st 2
      st 3: puff in st 3
      st 4: puff in st 4
      st 5: puff in st 5
      st 6: puff in st 6
      st 7: puff in st 7
      st 8: puff in st 8
      st 9: puff in st 9
      join

    """
  expect_list(input, CommandResult { stdout })
}

test "a picot moves nothing, and the next row is worked as if it weren't there" with scenarios {
  input = """
    Start: ch 5
    Row 1: ch 3 as dc, picot, dc, ch 1, skip 1, dc, picot, dc in same, dc, picot (5)
    Row 2: ch 1, sc, sc in gap, 3 sc in sp, 2 sc (7)
    """
  stdout = """
    Start: 5 ch
    Row 1: 5 sts, 1 sp
      st 1: ch 3 as dc in ch 5
      picot on st 1
      st 2: dc in ch 4
      sp 1: ch 1
      st 3: dc in ch 2
      picot on st 3
      st 4: dc in ch 2
      st 5: dc in ch 1
      picot on st 5
    Row 2: 7 sts
      turning ch 1
      st 1: sc in st 5
      st 2: sc in the gap between st 5 and st 4
      st 3: sc in sp 1
      st 4: sc in sp 1
      st 5: sc in sp 1
      st 6: sc in st 2
      st 7: sc in st 1

    """
  expect_list(input, CommandResult { stdout })
}

test "a picot can't sit on a chain" with scenarios {
  input = """
    Start: ch 3
    Row 1: ch 1, sc, picot, sc, ch 2, picot, sc
    """
  stdout = """
    Start: 3 ch
    Row 1: 2 sts, 1 sp so far
      turning ch 1
      st 1: sc in ch 3
      picot on st 1
      st 2: sc in ch 2
      sp 1: ch 2

    """
  stderr = "crochet-chart: line 2, column 35: stopped at \"picot\": "
    + "row 1 has nothing for a picot to sit on here: it needs a counted stitch that has none yet\n"
  expect_list(input, CommandResult { exit_code: 1, stdout, stderr })
}

test "a bobble is one stitch in one place" with scenarios {
  input = """
    Start: ch 5
    Row 1: ch 1, sc to end
    Row 2: ch 1, sc, [dc5tog in next, sc] to end
    Row 3: ch 1, sc to end
    Row 4: ch 1, sc, [dc5tog in next, sc] to end
    """
  stdout = """
    Start: 5 ch
    Row 1: 5 sts
      turning ch 1
      st 1: sc in ch 5
      st 2: sc in ch 4
      st 3: sc in ch 3
      st 4: sc in ch 2
      st 5: sc in ch 1
    Row 2: 5 sts
      turning ch 1
      st 1: sc in st 5
      st 2: dc5tog in st 4
      st 3: sc in st 3
      st 4: dc5tog in st 2
      st 5: sc in st 1
    Row 3: 5 sts
      turning ch 1
      st 1: sc in st 5
      st 2: sc in st 4
      st 3: sc in st 3
      st 4: sc in st 2
      st 5: sc in st 1
    Row 4: 5 sts
      turning ch 1
      st 1: sc in st 5
      st 2: dc5tog in st 4
      st 3: sc in st 3
      st 4: dc5tog in st 2
      st 5: sc in st 1

    """
  expect_list(input, CommandResult { stdout })
}
