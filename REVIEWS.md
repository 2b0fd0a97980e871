# Reviews

## 2027-01-08, at 66c9b23

Tried the built program on about 30 hats, squares, blankets and shawls at full size, looking at the charts and counting legs that cross. Also ran over 11,000 random patterns as chart and list, watching only for crashes, and tried the edges of `repeat rows`, odd titles and line endings, charts near the size limit (22 s at worst), and `-o` through links and pipes. The lists that I read had no wrong count or place. Straight blankets, ripples and granny squares looked right. Bugs 1 to 5 are in the drawing.

### Bugs, worst first

**1. A narrow strap on a hat is drawn ever longer, and then crashes.**

    Start: ch 48, join
    Round 1: ch 1, sc around, join
    Round 2: ch 3 as dc, ch 1, skip 1, dc
    Rounds 3-20: ch 3 as dc, ch 1, dc

It should be a ring with a ladder standing on it. The pattern fits, `--list` is right, and NOTES.md says that such rounds are drawn open. The program panics with `Overflow at src/labels.stet:53`, exit code 101, and no chart. With `Rounds 3-22` the panic is "a position is a finite number". A shorter strap exits with 0 and a useless chart: round 3's dc is about 80 stitch widths tall in place of 2, and with `Rounds 3-8` the page is 86 million pixels tall and looks blank. `ch 1, sc, ch 1, sc` does the same. A strap with two or more spaces is drawn well.

**2. Plain shawls and diagonal blankets knot, with no warning.**

    Start: ch 3
    Row 1: ch 1, sc to end
    Row 2: ch 1, inc, sc to last 1, inc
    Rows 3-90: repeat row 2

This is the ticket's shawl, with more rows. It's a flat triangle, so it should fan out and be readable (rules 6 and 13). Its lower rows are squeezed into a stalk and its middle into a dark knot, with 322 pairs of crossed legs in rows 19 to 61. At 60 rows none cross. README.md says that nothing keeps a shaped piece flat, but warns of knots only for bobbles, blanket stitch and rounded corners. These knot too:
- The same in dc (`ch 3 as dc, 2 dc in same, dc to last 1, 3 dc in next`), at 45, 60 and 70 rows.
- A half granny square, from only 7 rows. At 18, its first rows are a blot. On `ch 1`, row 1 is `ch 3 as dc, (ch 1, 3 dc, ch 2, 3 dc, ch 1, dc) in same`. With K one less than the row's number, each later row is `ch 3 as dc, ch 1, [3 dc in sp, ch 1] xK, (3 dc, ch 2, 3 dc) in sp, [ch 1, 3 dc in sp] xK, ch 1, dc`.

**3. README.md's mesh round, repeated for a hat or a bag, flies apart.**

    Start: magic ring
    Round 1: ch 1, 12 sc in ring, join
    Round 2: ch 1, [sc, ch 5] around, join
    Round 3: sl st in ch x3, ch 1, sc in same, ch 5, [sc in sp, ch 5] around, join
    Rounds 4-25: repeat round 3

Its loops should be readable arches (rule 6). NOTES.md lets a hat's rounds spread around their circle, but here each round is also taller than the last. The radius is 27 stitch widths at 10 rounds, 142 at 25 and 495 at 40. At 25 the outer chains are specks 13 widths apart, and no loop can be made out. At 40 the chart looks blank. The exit code is 0.

**4. In diamond mesh, the loop that begins each row isn't a loop.**

    Start: ch 21
    Row 1: ch 1, sc, [ch 5, skip 3, sc] to end
    Rows 2-10: [ch 5, sc in sp] to end

Each row's first five chains should arch from the end of the row below to its first sc (rule 6). They're drawn as a straight spike that sticks out sideways and ends in the air. The next row's last sc lies almost flat to reach it.

**5. A ring round that stops just after an opening slip stitch crashes.**

    Start: magic ring
    Round 1: sl st in ring, 6 sc blo in ring

It should give a chart that's stopped at `6 sc blo in ring`, with exit code 1, since a ring has no loop. `--list` does stop there. Drawing it panics with `Index at src/layout.stet:320`, exit code 101, and no chart or reason. So does `fpdc in ring`.

**6. `-o` overwrites a pattern that's piped in by name.** `cat hat.txt | crochet-chart /dev/stdin -o hat.txt` should be refused, as NOTES.md says of a pattern from standard input, and as it is without `/dev/stdin`. It replaces hat.txt with the SVG, and exits with 0. So does `crochet-chart <(cat hat.txt) -o hat.txt`.

### For the owner to decide

README.md or NOTES.md names each of these gaps, and I saw each one.
- Repeating a row 1 that says `in ch` usually stops the chart, but not always. On `ch 7`, `ch 1, sc in ch, [ch 2, skip 2 ch, sc in ch] to end` makes 3 stitches. `Row 2: repeat row 1` makes 2, both in chains, with only a note that 1 stitch is unworked.
- Rounded corners do make a blanket knot. On `ch 61`, a row of sc, three of `ch 1, inc, sc to last 1, inc` and 66 of `ch 1, [(sc, dc) in next, skip 1] to last 1, sc` have one side crushed and unreadable. An 80-row shawl with bobbles has over 1,000 pairs of crossed legs. Neither gets a warning.
- A small change of count doesn't show in a blocked outline, so a piece that goes from 30 stitches to 29 and then 26 has straight sides. The counts beside it are right.

### A gap in the proofs

The claim that only repeats `to last` are left out shares `must_be_worked` with the code that it checks, so a slip there would leave it true. README.md now says so.
