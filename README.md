# crochet-chart

Turns a written crochet pattern into a symbol chart. It works out which stitch is made into which, relaxes the network so that fans spread and chains arch, and writes an SVG with alternating colors, a key, and a count for every row or round.

    stet build -o tmp/crochet-chart
    tmp/crochet-chart examples/baby-hat.txt -o tmp/hat.svg
    tmp/crochet-chart examples/shell-blanket.txt --left-handed -o tmp/shells.svg
    tmp/crochet-chart examples/granny-square.txt --list

`--list` says in words what each stitch is made into. With no file the pattern is read from standard input, and with no `-o` the result is printed.

If a round needs more stitches than the one below provides, the chart is drawn up to that instruction, and marked there:

    $ printf 'Start: magic ring\nRound 1: 6 sc in ring\nRound 2: [sc, inc] x6' | tmp/crochet-chart -o tmp/short.svg
    crochet-chart: line 3, column 11: stopped at "sc": round 2 (repeat 4 of 6) needs 1 stitch here, but round 1 (6 sts) has 0 left

The exit code is 1 if the chart stopped, 2 if the pattern or the options can't be read, and 3 if the result can't be saved.

## The notation

    Title: A small crown
    Start: magic ring
    Round 1: ch 3 as dc, 11 dc in ring, join (12)
    Round 2: ch 3 as dc, dc in same, dc inc x11, join (24)
    Rounds 3-4: ch 3 as dc, dc around, join  # no more increases

Start with `ch 20` for rows, which are always turned, or with `magic ring` or `ch 4, join` for rounds. Then write a line for each `Row` or `Round`, with commas between its instructions. A count in parentheses at the end is checked, and stops the chart if it's wrong. The stitches are `ch`, `sl st`, `sc`, `hdc`, `dc`, `tr` and `dtr`, by their US names.

| Write | For |
|-|-|
| `dc`, `5 dc` | one in the next stitch, or in each of the next five |
| `5 dc in next` | all five in the next stitch |
| `inc`, `dc inc` | two in the next stitch. Without a name, they're sc |
| `dec`, `dc3tog` | the next two or three stitches worked together |
| `dc3tog in next` | a cluster, with all its legs in one place |
| `skip 2`, `skip sp` | passing over stitches, or a chain space |
| `ch 3` | a chain space. At the start of a line or the end of a row, it's a turning chain |
| `ch 3 as dc` | a chain that counts as a stitch, and takes that stitch's place |
| `in sp`, `in ch` | the next chain space or single chain, passing any stitches before it |
| `in gap` | between the stitch just passed and the next one |
| `in same`, `in ring` | the place that was last worked into, or the starting ring |
| `(2 dc, ch 1, 2 dc) in sp` | several things in one place |
| `[sc, inc] x6` | a repeat. Repeats can nest, and one instruction needs no brackets |
| `to end`, `around`, `to last 2` | repeating until nothing is left, or two stitches are. You can add `sts` or `stitches` |
| `join`, `turn` | ending a round with a slip stitch, or ending a row |

On a starting chain, straight or joined, `in ch` and `in next ch` mean `in next`, `skip 2 ch` means `skip 2`, and `to last 2 ch` means `to last 2`. You can mix the two wordings. Above row or round 1, `in ch` and `skip 2 ch` mean only the chains of a chain space, and never a stitch or a `ch 3 as dc`. A starting chain has no chain space, and a magic ring has no chains.

Chain spaces, turning chains and slip stitches aren't counted as stitches, and a plain stitch passes over them. examples/ has whole patterns.

## What's proved, and what's tested

Proved, for every input on which the code returns:
- The legs of a run of stitches or a decrease go into the very next stitches of the round below, one each and in order.
- A stitch, a decrease or a skip is refused exactly when the round below has too few stitches, chains or chain spaces left for it. The refusal has the true numbers needed and left.
- On a starting chain, looking for the next chains finds the same places as looking for the next stitches.
- When a foot is attached to a stitch, a chain or a chain space, the round below really has one there.
- An instruction that's refused makes nothing, though a repeat keeps what it had already made.
- Instructions with numbered repeats make exactly as many stitches as they say.
- Working a round whose stated count is wrong always gives a stop.
- Mirroring a drawing reflects every point of every symbol and label, and changes no label's text.

Only tested: reading the notation; repeats that run `to end` or `to last`; `in gap`, `in same` and `in ring`; turning a row, and opening slip stitches; ending the chart at a stop, and the messages; that both wordings of a first row give the same list and chart; the layout; that each drawn foot points to its place; and the SVG itself. Generated patterns are compared with a slow model of the notation, and their drawn feet are measured. Nothing guarantees that symbols never overlap, and they can in a pattern that wouldn't lie flat.
