# Notes

## Open questions about the spec
None.

## Rules that must always hold
1. Each stitch goes into the stitch or gap that my pattern says, in the round just below it, and its symbol's foot points there.
2. The count shown for a round is exactly what my pattern makes, and I see one symbol for each stitch. That goes for repeated rows too, which follow the named ones in turn.
3. If a round needs more stitches than the one below provides, the chart stops at that instruction, and a run of stitches that's refused leaves the hook just as it was. Nothing is made up, a pattern that fits is never stopped, and a stop never misstates how many stitches, chains or unused spaces are left.
4. `in sp` never goes into a chain space that this row or round has already used.
5. Whether I call the starting chains "chains" or "stitches", I get the same whole chart and list, for either hand, however often row 1 is repeated.
6. Texture never changes what goes where. If I swap textured stitches for plain ones and drop the picots, a pattern that fitted, with no repeat left out, has the same counts and places.
7. The left-handed chart is the mirror image of the right-handed one, but its text and the hooks of its post stitches only move, and aren't reversed.
8. Front never reads as back. With its stitch upright, every hook and arc faces as its own entry in the key does, in every row, all around a round, and for either hand.
9. I can read the chart: fans spread, chains arch, ripples zigzag, shawls fan out, tapers narrow, and neighboring rounds differ in color.
10. A straight-sided blanket is charted flat, from a swatch up to 150 stitches by 150 rows and for either hand, and I can tell each stitch from its neighbors. In any piece, no set of rows that comes back to the same count is drawn wider with every repeat.
11. A granny square, pentagon or hexagon of up to 20 rounds has all its corners. No legs cross, and neighboring heads are in order and at least half a stitch apart.
12. No chart is over the size limit, no pattern within it is refused for its size, and no pattern crashes the program, whatever number I mistype.
13. `-o` never destroys my pattern. However that's given, it refuses the pattern's own file, and any file that holds exactly its text.

## Other rules
- A chart is in rows or in rounds, so a border worked around a blanket's rows can't be charted.
- The starting chain is counted, though other chains aren't.
- A right-handed chart has row 1 running from right to left, and rounds running counterclockwise. `--list` is the same for both hands.
- A stop quotes its instruction and uses its wording, so on a starting chain `skip 3 ch` "needs 3 chains" where `skip 3` "needs 3 stitches". The number left is the same. Above row 1, both "need 3 stitches" if they're in row 1's line.
- If a finished row's or round's last stitch went into a chain space, its note only counts the unused spaces ahead of the hook, and if it went into the ring there's no note. Here a slip stitch can be the last stitch, and one `in ch` is in a chain and not in its space.
- A round that stops well short of its start is drawn open, and so are the rounds above it. What counts is how far its last foot is from its first, less any chains between them, and not how it's written. It's closed if that's at most a stitch more than it passes over elsewhere, or three with `join`. A skip elsewhere counts as eight stitches at most.
- Open rounds are a strap if they keep their length for a few rounds and take up at most a fifth of the circle.
- A repeat `to end` or `to last` that's worked goes on while there's a stitch, chain or unused space for it to start in. If it runs out partway, or passes the last stitches that it should leave, the chart stops.
- Whether a repeat `to last` fits depends on that repeat alone, and not on what follows it. Brackets with no number are a repeat too, so one inside them is never left out.
- How a line opens and ends goes by how it's written, even if a repeat is left out. So a chain beside that repeat doesn't become a turning chain, and what a round comes back to doesn't change.
- `to last 2 ch` is only read in the line for row or round 1, on a starting chain. Anywhere else, the pattern can't be read.
- A repeated row has the named row's opening slip stitches, turning chains and `join`.
- A line can't name a later row even if it ends too soon to reach that row.
- A round comes back at its end to the stitches that its opening slip stitches passed. Before a loop of chains or a skip, slip stitches are part of the work, so one in a chain uses that chain's space.
- After opening slip stitches, `ch 3 as dc` stands in the same place as the last one, and a plain chain is a turning chain if `in same` follows it, even as the start of a repeat. If the first stitch stands in that place, the round doesn't come back to it.
- A `ch 3 as dc` inside brackets takes the next stitch unless it's told where to go. A group in one place counts as a stitch for opening slip stitches to lead to, even if it begins with chains.
- A space that the opening slip stitches end inside is one space, though a round meets it twice. `in sp` goes into the part of it that the hook comes to next.
- The chains that end a round and those that begin it are two chain spaces, and not one.
- A gap can have a chain or a slip stitch on either side. A round has one between its last stitch and its first, but a row has none at its ends. Working into a gap uses no chain space, even between two of its chains.
- `fp` and `bp` can go on a cluster too, and can have a space after them. `blo` and `flo` come after any `inc`, `dec`, `tog` or count, and before `in`.
- `puff inc` and `popcorn inc` make two in the next stitch. `puff dec`, `ch 3 as puff`, `2 picot` and `picot in next` can't be read, nor can a group of only chains and picots.
- A skip makes nothing, so a picot after one sits on the stitch before it. So does a picot that opens a group or a repeat.
- An instruction with too few places left stops for that, even if it would find no post or loop either. Otherwise a group stops for the first thing in it that can't be made.
- A missing post or loop, or a picot with nothing to sit on, leaves out a repeat `to last` as any other stop would.
- A cluster's legs share one foot, so they have one hook or arc.
- A picot takes no room in the chart, so a stitch that's worked into the one under it is drawn across it.
- A chart that stops shows that row's or round's opening turning chain only if something after it was made.
- In a round that's worked `in ring`, an opening `ch 3 as dc` is in the ring too, and no stitch can go anywhere else, not even an opening slip stitch. Only round 1 can be.
- A hat is drawn flat: a round with too few stitches for its circle is spread out, and one with too many gets longer posts. Rows under a ruffle are spread out in the same way, but no more for a ruffle or gather that's made again at the same size. That's unless ruffles on ruffles would make the starting chain 10^16 stitches wide. Then no row is.
- A polygon is rounds that grow, and have the same three or more corners. Its corners and short spaces get their whole width, which makes a granny hexagon's posts nearly twice their height.
- In a blocked blanket, every stitch gets as much room as the widest two neighbors need, so one bobble spreads the whole chart a little. In a shaped piece, a row that's crowded with clusters spreads the other rows.
- A blocked row reaches both sides even if it passes over a few stitches there, but chains that row 1 never reaches stick out past the side.
- A blocked row is kept level, unless a row within five of it has stitches that are shifted sideways, as a ripple's are. To stay level, short stitches beside tall ones are drawn longer, and the tall ones shorter.
- A slip stitch's dot has no leg to point with, so it lies less than a stitch's width from its place, even in a ruffle.
- A row's count is beside its start. Rounds, and rows that fan out like a shawl's, are numbered on the chart and have their counts listed at the side.
- Lines are numbered from 1 with none left out. Case doesn't matter, and `#` starts a comment, except in the title.
- A number in a pattern is from 1 to 1,000,000,000, and brackets nest at most 100 deep.
- The size of a chart that stops is that of what it shows. So a turning chain that it leaves out counts nothing, and a chart that passes the limit before its stop is refused.
