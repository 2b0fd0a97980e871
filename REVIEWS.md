# Reviews

## 2027-01-08, at 66c9b23

Tried the built program on about 30 hats, squares, blankets and shawls at full size, looking at the charts and counting legs that cross. Also ran over 11,000 random patterns as chart and list, watching only for crashes, and tried the edges of `repeat rows`, odd titles and line endings, charts near the size limit (22 s at worst), and `-o` through links and pipes. The lists that I read had no wrong count or place. Straight blankets, ripples and granny squares looked right. Bugs 1 to 5 are in the drawing.

### Bugs, worst first

**1. A narrow strap on a hat is drawn ever longer, and then crashes.**

    Start: ch 48, join
    Round 1: ch 1, sc around, join
    Round 2: ch 3 as dc, ch 1, skip 1, dc
    Rounds 3-20: ch 3 as dc, ch 1, dc

It should be a ring with a ladder standing on it. The pattern fits, `--list` is right, and NOTES.md says that such rounds are drawn open. The program panics with `Overflow at src/labels.stet:53`, exit code 101, and no chart. With `Rounds 3-22` the panic is "a position is a finite number". A shorter strap exits with 0 and a useless chart: round 3's dc is about 80 stitch widths tall in place of 2, and with `Rounds 3-8` the page is 86 million pixels tall and looks blank. `ch 1, sc, ch 1, sc` does the same. A strap with two or more spaces is drawn well.

**2. Plain shawls and diagonal blankets knot, with no warning.**

    Start: ch 3
    Row 1: ch 1, sc to end
    Row 2: ch 1, inc, sc to last 1, inc
    Rows 3-90: repeat row 2

This is the ticket's shawl, with more rows. It's a flat triangle, so it should fan out and be readable (rules 6 and 13). Its lower rows are squeezed into a stalk and its middle into a dark knot, with 322 pairs of crossed legs in rows 19 to 61. At 60 rows none cross. README.md says that nothing keeps a shaped piece flat, but warns of knots only for bobbles, blanket stitch and rounded corners. These knot too:
- The same in dc (`ch 3 as dc, 2 dc in same, dc to last 1, 3 dc in next`), at 45, 60 and 70 rows.
- A half granny square, from only 7 rows. At 18, its first rows are a blot. On `ch 1`, row 1 is `ch 3 as dc, (ch 1, 3 dc, ch 2, 3 dc, ch 1, dc) in same`. With K one less than the row's number, each later row is `ch 3 as dc, ch 1, [3 dc in sp, ch 1] xK, (3 dc, ch 2, 3 dc) in sp, [ch 1, 3 dc in sp] xK, ch 1, dc`.

**3. README.md's mesh round, repeated for a hat or a bag, flies apart.**

    Start: magic ring
    Round 1: ch 1, 12 sc in ring, join
    Round 2: ch 1, [sc, ch 5] around, join
    Round 3: sl st in ch x3, ch 1, sc in same, ch 5, [sc in sp, ch 5] around, join
    Rounds 4-25: repeat round 3

Its loops should be readable arches (rule 6). NOTES.md lets a hat's rounds spread around their circle, but here each round is also taller than the last. The radius is 27 stitch widths at 10 rounds, 142 at 25 and 495 at 40. At 25 the outer chains are specks 13 widths apart, and no loop can be made out. At 40 the chart looks blank. The exit code is 0.

**4. In diamond mesh, the loop that begins each row isn't a loop.**

    Start: ch 21
    Row 1: ch 1, sc, [ch 5, skip 3, sc] to end
    Rows 2-10: [ch 5, sc in sp] to end

Each row's first five chains should arch from the end of the row below to its first sc (rule 6). They're drawn as a straight spike that sticks out sideways and ends in the air. The next row's last sc lies almost flat to reach it.

**5. A ring round that stops just after an opening slip stitch crashes.**

    Start: magic ring
    Round 1: sl st in ring, 6 sc blo in ring

It should give a chart that's stopped at `6 sc blo in ring`, with exit code 1, since a ring has no loop. `--list` does stop there. Drawing it panics with `Index at src/layout.stet:320`, exit code 101, and no chart or reason. So does `fpdc in ring`.

**6. `-o` overwrites a pattern that's piped in by name.** `cat hat.txt | crochet-chart /dev/stdin -o hat.txt` should be refused, as NOTES.md says of a pattern from standard input, and as it is without `/dev/stdin`. It replaces hat.txt with the SVG, and exits with 0. So does `crochet-chart <(cat hat.txt) -o hat.txt`.

### For the owner to decide

README.md or NOTES.md names each of these gaps, and I saw each one.
- Repeating a row 1 that says `in ch` usually stops the chart, but not always. On `ch 7`, `ch 1, sc in ch, [ch 2, skip 2 ch, sc in ch] to end` makes 3 stitches. `Row 2: repeat row 1` makes 2, both in chains, with only a note that 1 stitch is unworked.
- Rounded corners do make a blanket knot. On `ch 61`, a row of sc, three of `ch 1, inc, sc to last 1, inc` and 66 of `ch 1, [(sc, dc) in next, skip 1] to last 1, sc` have one side crushed and unreadable. An 80-row shawl with bobbles has over 1,000 pairs of crossed legs. Neither gets a warning.
- A small change of count doesn't show in a blocked outline, so a piece that goes from 30 stitches to 29 and then 26 has straight sides. The counts beside it are right.

### A gap in the proofs

The claim that only repeats `to last` are left out shares `must_be_worked` with the code that it checks, so a slip there would leave it true. README.md now says so.

## 2027-01-09, at 47dbaf1

Looked where the review above didn't, and didn't retry its bugs, since no code has changed. Tried about 70 pieces by eye: motifs of three to eight sides, hats that decrease or have holes, garment shaping, edgings, stopped charts and more stitch patterns. Also measured the width and the crossed legs of about 800 random blankets of 60 rows, whose counts repeat every two to four rows. Last, tried patterns that are cut short or doubled, control characters, a full disk and more spellings of `-o`. I saw no crash, lost file or wrong count. Every bug below is in the drawing, and comes with exit code 0 and no note.

### Bugs, worst first

**1. A blanket with a three-row repeat is drawn wider with every repeat, until the page looks blank.**

    Start: ch 61
    Row 1: ch 1, sc to end
    Row 2: ch 1, sc, [5 dc in next, sc] to end
    Row 3: ch 1, sc, [ch 1, dc5tog, ch 1, sc] to end
    Rows 4-24: repeat rows 1-3

Each fan is closed in the next row, so the counts go 61, 181, 61 for ever and the sides are straight. It should be readable, and as wide at 24 rows as at 6 (rules 6 and 13). Row 1 is drawn 174 stitch widths wide at 6 rows, 898 at 12, 15,503 at 24 and 39 million at 60. At 12 rows the stitches are specks, and at 24 only the key and counts can be seen. At 150 rows the page is small again, with 44,000 pairs of crossed legs. Without row 3's two `ch 1` inside the brackets, it stays about 250 wide up to 120 rows.

A milder gather does it too. Repeat `ch 1, sc, [ch 3, skip 2, sc] to end`, then `ch 1, sc, [sc in sp, sc] to end`, then `ch 2, dc, [dc inc, dc] to end` on `ch 61`, and it's blank at 60 rows. Of the random blankets, many of them ruffled, 114 of 792 had a page over ten times as wide as their longest row.

**2. A granny hexagon folds over itself from round 3.**

    Start: magic ring
    Round 1: ch 3 as dc, (2 dc, ch 2) in ring, (3 dc, ch 2) in ring x5, join
    Round 2: sl st in sp, ch 3 as dc, (2 dc, ch 2, 3 dc) in same, ch 1, [(3 dc, ch 2, 3 dc) in sp, ch 1] x5, join
    Round 3: sl st in sp, ch 3 as dc, (2 dc, ch 2, 3 dc) in same, ch 1, 3 dc in sp, ch 1, [(3 dc, ch 2, 3 dc) in sp, ch 1, 3 dc in sp, ch 1] x5, join

This is examples/granny-square.txt with six corners. It should have six like sides, and NOTES.md says that a round with too many stitches gets longer posts. Here groups lie on top of each other in three places. Carried on to 9 rounds, a whole side is a dark blot (391 pairs of crossed legs), and the outline has five corners. With five corners, 6 rounds are drawn as a square with a blot. An octagon of `2 dc` groups and `ch 1` corners is clear at 9 rounds and has a blot at 12. Squares, and hexagons of `2 dc` groups, are clear up to 30 rounds.

**3. Adding stitches on a chain at the end of a row, as for a sleeve, knots a small flat piece.**

    Start: ch 20
    Rows 1-4: ch 2, dc to end
    Row 5: ch 2, dc to end, ch 15, ch 2, turn
    Row 6: dc in ch x15, dc to end
    Rows 7-12: ch 2, dc to end

It should be a plain upside-down L, as it is with 8 or 10 chains. With 15, the left half of rows 3 to 12 is a knot that can't be read (232 pairs of crossed legs). A T with ten rows of body and two such sleeves knots too. With 5 chains there's no step at all: the five are crushed into one mark, and row 6's first dcs lie almost flat.

**4. A row that begins or ends with several slip stitches has its other stitches dragged across them.**

    Start: ch 24
    Rows 1-6: ch 2, dc to end
    Row 7: ch 2, 6 dc, 6 hdc, 6 sc, 6 sl st

This is the usual sloped shoulder. Each stitch should stand over its own place, as it does for `Row 7: 6 sl st, 6 sc, 6 hdc, 6 dc`. The scs are drawn up to 5.6 stitch widths long, lying flat in a heap over the slip stitches, so they can't be told apart (rule 13). A `ch 1` before that second row 7 does the same. On `ch 30`, four rows of sc, `ch 1, 15 sc, 15 sl st` and four more of sc have legs 14 long, the whole chart slopes, and the 15-stitch rows are as wide as the 30-stitch ones.

**5. In a fanned piece, `ch 3, turn` is drawn on top of the next row.**

    Start: ch 1
    Row 1: ch 3, 6 dc in next, ch 3, turn
    Row 2: dc inc to end, ch 3, turn
    Row 3: [dc, dc inc] to end, ch 3, turn
    Row 4: [2 dc, dc inc] to end

Each turning chain should stand beside the row's edge, as it does when it's written at the start of the next line. Each of the three points straight up the page, across the first stitches of the next row.

**6. In that same chart, row 2's count is beside row 4.** NOTES.md says that a row's count is beside its start, or else that the row is numbered on the chart. "Row 2: 12 sts" is outside the start of row 4, which has the same color and 24 stitches, and nothing marks row 2. With 10 such rows, they're numbered properly.

### For the owner to decide

README.md or NOTES.md names each of these gaps, and I saw each one.
- README.md says that nothing keeps an unblocked piece flat. I counted bugs 1 to 3 anyway, since their charts can't be used and nothing warns of it. A raglan yoke in rows also knots at its middle, in only 8 rows.
- A row that ends in a chain space gets no note for the stitches that it leaves. On `ch 30`, `ch 1, 25 sc, ch 2, skip 2, 3 sc` and then `ch 1, 3 sc, 2 sc in sp` leave 25 unworked, and nothing is said. So a forgotten `sc to end` after a buttonhole goes unremarked.
- Passing over slip stitches pinches as a long skip does. On a 48-stitch hat, `ch 1, 10 sc, 14 sl st, 10 sc, 14 sl st, join` for two earflaps and then a round of sc pull the flaps' corners down into the rounds below.
