# Notes

## Open questions about the spec
- The spec gives no notation. This one uses US stitch names, and README.md describes it.
- Is a chain a stitch? Printed patterns usually leave chains and slip stitches out of their counts, so they are left out here, and a plain stitch passes over them. The starting chain, and a chain written as `ch 3 as dc`, do count.
- "Stops the chart" is read as: draw all that comes before the instruction, mark the place, say why, and exit with 1.
- "In rows or rounds" is read as one or the other, so a border worked around a blanket's rows can't be charted.

## Rules that must always hold
1. Each stitch goes into the stitch or gap that my pattern says, in the round just below it.
2. Every symbol's foot points to the stitch or gap that it's worked into.
3. The count shown for a round is exactly what my pattern makes, and I see one symbol for each stitch.
4. If a round needs more stitches than the one below provides, the chart stops at that instruction. Nothing is made up, and a pattern that fits is never stopped.
5. The left-handed chart is the mirror image of the right-handed one, and its text still reads forward.
6. I can read the chart: fans spread, chains arch, and neighboring rounds differ in color.
