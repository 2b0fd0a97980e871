# crochet-chart

This command turns a written crochet pattern into a symbol chart. It's for a crocheter who finds a chart easier to follow than written instructions, and it suits blankets, hats and granny squares best.

It works out which stitch is made into which, and then spreads the stitches out so that fans open and chains arch. The chart is an SVG picture, which any web browser can show or print. It has standard symbols in alternating colors, a key, and a count for every row or round.

## Charting a pattern

Build the command from the top of this project, write a pattern in a text file, and chart it:

```sh
stet build -o tmp/crochet-chart
cat > tmp/crown.txt <<'END'
Title: A small crown
Start: magic ring
Round 1: ch 3 as dc, 11 dc in ring, join (12)
Round 2: ch 3 as dc, dc in same, dc inc x11, join (24)
Rounds 3-4: ch 3 as dc, dc around, join  # no more increases
END
tmp/crochet-chart tmp/crown.txt -o tmp/crown.svg
```

Then open tmp/crown.svg in a browser. [The notation](#the-notation) says what a pattern can have in it, and the folder examples/ has whole hats and blankets to start from.

Add `--left-handed` to mirror the chart, or `--list` to be told in words what each stitch is made into:

```sh
tmp/crochet-chart examples/shell-blanket.txt --left-handed -o tmp/shells.svg
tmp/crochet-chart examples/granny-square.txt --list
```

If you name no file, the pattern is read from standard input, and without `-o` the result is printed.

If a round needs more stitches than the one below provides, the chart is drawn up to that instruction and marked there, and the command says why:

```console
$ printf 'Start: magic ring\nRound 1: 6 sc in ring\nRound 2: [sc, inc] x6' | tmp/crochet-chart -o tmp/short.svg
crochet-chart: line 3, column 11: stopped at "sc": round 2 (repeat 4 of 6) needs 1 stitch here, but round 1 (6 sts) has 0 left
```

A row or round that falls short gets a note on standard error, such as "round 2 leaves 3 stitches unworked", or "round 2 leaves 1 chain space unworked" if it ends in a chain space. That isn't an error.

## What's proved, and what's only tested

A proof holds for every pattern, while a test tries only some. These things are proved:
- Each instruction puts its stitches in the places that it names, and those places are really in the row or round just below.
- A stitch or a skip is refused just when something that it needs isn't there. If too few stitches are left, the refusal has the true numbers.
- A finished row or round has as many stitches as its instructions say, unless it has a repeat such as `to end`. Then its count is only tested.
- The drawing has one symbol for each stitch that's counted, and mirroring it moves every symbol and label to its mirrored place.

Reading your pattern, working a line's instructions in order, placing the symbols on the page and writing the SVG are only tested. So it's only tested that each drawn foot points to its stitch, and that a blanket is drawn flat. The proofs don't rule out a crash, either: they hold whenever the program gives an answer. [The last section](#the-proofs-and-tests-in-full) has the whole list.

## What's drawn badly

Some patterns are charted with knots or piled-up symbols, even though they'd lie flat in yarn. **There's no warning when that happens,** so look over a chart before you rely on it. These faults are only in the drawing, and `--list` still says where each stitch goes.

Only a straight-sided blanket is [pinned out flat](#whats-kept-flat), or "blocked". In any other piece, rows can lean and symbols can overlap. These are the known faults:
- Shawls can knot. A plain one in sc does at 90 rows, and a half granny square does from 7 rows.
- A half circle that doubles its count between bands of eyelets can knot.
- A sleeve that's added on 15 chains can knot, and so can a raglan yoke in rows.
- A large shaped piece in bobbles or blanket stitch can knot, and so can a blanket that begins with rounded corners.
- A mesh round that's repeated to 25 rounds spreads into specks.
- Diamond mesh begins each row with a spike, where there should be a loop.
- A row's stitches are dragged across the slip stitches that end it.
- A long skip with no chains over it, as in `6 dc, skip 12, 6 dc`, is a pinch. Unless its row is blocked, it's pulled together as real fabric would be, and its symbols may pile up. Passing over slip stitches pinches earflaps in the same way.
- In a small half circle, the chains of `ch 3, turn` lie on the next row, and a count can be beside the wrong row.
- A granny triangle in stitches taller than dc has too little yarn to lie flat, and its corners are blunt.
- Even in a blocked blanket, a long leg that leans far can cross into the next row.

## The notation

A pattern may have a `Title:` line. It begins with `Start: ch 20` for rows, which are always turned, or with `Start: magic ring` or `Start: ch 4, join` for rounds. Then it has a line for each `Row` or `Round`, with commas between its instructions. A count in parentheses at the end is checked, and stops the chart if it's wrong. The stitches are `ch`, `sl st`, `sc`, `hdc`, `dc`, `tr` and `dtr`, by their US names.

| Write | For |
|-|-|
| `dc`, `5 dc` | one in the next stitch, or in each of the next five |
| `5 dc in next` | all five in the next stitch |
| `inc`, `dc inc` | two in the next stitch. Without a name, they're sc |
| `dec`, `dc3tog` | the next two or three stitches worked together |
| `dc3tog in next` | a cluster, with all its legs in one place |
| `fpdc`, `bphdc inc`, `fpdc2tog` | going around the front or back of the post of the stitch that a plain leg would take |
| `sc blo`, `dc inc flo`, `dc3tog blo` | going into only the back or front loop |
| `puff`, `2 popcorn` | one counted stitch each, made in one place |
| `picot` | a small loop on the stitch just made |
| `skip 2`, `skip sp` | passing over stitches, or an unused chain space |
| `ch 3` | a chain space. At the start of a line or the end of a row, it's a turning chain |
| `ch 3 as dc` | a chain that counts as a stitch, and takes that stitch's place |
| `in sp`, `in ch` | the next unused chain space or the next single chain, passing any stitches before it |
| `in gap` | between the stitch just passed and the next one |
| `in same`, `in ring` | the place that was last worked into, or the starting ring |
| `(2 dc, ch 1, 2 dc) in sp` | several things in one place |
| `[sc, inc] x6` | a repeat. Repeats can nest, and one instruction needs no brackets |
| `to end`, `around`, `to last 2` | repeating until nothing is left, or two stitches are. You can add `sts` or `stitches` |
| `join`, `turn` | ending a round with a slip stitch, or ending a row |

Chain spaces, turning chains and slip stitches aren't counted as stitches, and a plain stitch passes over them.

### Tapers

A repeat is worked at least once, unless it's `to last`, exactly its last stitches are left, and working it would stop the chart. Then it's left out, so on `ch 8` this taper counts 6, 4 and 2:

    Rows 1-3: ch 1, dec, sc to last 2, dec

A repeat inside another is never left out, and nothing is if the finished row or round would then have no stitches.

### Chains in the first line

On a starting chain, straight or joined, the line for row or round 1 can call stitches chains: `in ch` and `in next ch` mean `in next`, `skip 2 ch` means `skip 2`, and `to last 2 ch` means `to last 2`. You can mix the two wordings. That goes for every row of a range such as `Rows 1-3`, and for every repeat of those rows. On any other line, `in ch` and `skip 2 ch` mean only the chains of a chain space, and never a stitch or a `ch 3 as dc`. A starting chain has no chain space, and a magic ring has no chains.

### Chain spaces

A chain space is used once the row or round works into it or into one of its chains, or passes it with `skip sp`. `in sp` and `skip sp` never take a used space, even when a round comes back to its start. It isn't among the spaces that a stop says are left, and doesn't keep a repeat `to end` or `around` going, but its other chains are still there for `in ch` and `skip 2 ch`. So this mesh round has one stitch in each loop:

    Round 3: sl st in ch x3, ch 1, sc in same, ch 5, [sc in sp, ch 5] around, join

Slip stitches that open a line and lead to a stitch only move the hook, and use no space. Nor does skipping single chains. After `sl st in ch x2` in a five-chain loop, `sc in sp` goes into that loop, and a round comes back to an unused space that its opening slip stitches crossed.

### Brackets

Brackets change how a line opens: a chain inside them is never a turning chain, and `(…) in` puts all of a group in one place.
- `(ch 3, 11 dc) in ring` makes a chain space and 11 stitches. For the usual 12, write `ch 3 as dc, 11 dc in ring`, or if the chain isn't to count, `ch 3, 11 dc in ring`.
- After `sl st in ch x3`, `(ch 5, sc) in sp around` begins in the loop that the slip stitches are in, and so has one more stitch. To begin in the next loop, write `[ch 5, sc in sp] around`.

### Repeating rows

In place of instructions, a line can name earlier rows or rounds:

    Start: ch 97
    Row 1: ch 1, sc to end
    Row 2: ch 1, sc, [skip 2, 5 dc in next, skip 2, sc] to end
    Row 3: ch 3 as dc, 2 dc in same, skip 2, sc, [skip 2, 5 dc in next, skip 2, sc] to last 3, skip 2, 3 dc in next
    Rows 4-90: repeat rows 2-3 (97)

Row 4 is worked as row 2 is, row 5 as row 3, row 6 as row 2 again, and so on up to row 90, even if that's partway through the set. The chart and `--list` show every row in full.
- `Row 7: repeat row 2` and `Rounds 5-12: rep rnd 4` work too. Any rows before the line can be named, including those that a range or another such line gave.
- Each new row is worked into the row just below it, so `to end` goes as far as that row allows.
- A count on a named row isn't carried over, so a shawl can grow. A count at the end of the new line is checked on each of its rows.
- A stop names the row that was being worked, and gives the line and column where its instruction or count is written. A chart that grows too large is refused at the line that was adding rows.

The pattern can't be read if the line names a row that isn't before it, a range that runs backward, rounds in a pattern of rows or the reverse, or a round that's worked `in ring`. Nor can it if the line has any other instruction, even `turn` or `join`.

### Texture

`fp` and `bp` go before `sc`, `hdc`, `dc`, `tr` or `dtr`, and `blo` and `flo` go after one of those five, or its increase, decrease or cluster. Other mixtures, such as `fpdc blo`, `puff blo`, `sl st blo`, `puff2tog` and `ch 3 as fpdc`, can't be read.

Every counted stitch has a post, even `ch 3 as dc`, but a starting chain, chain, space, gap or ring has none. Stitches and single chains have loops, including starting chains, but a space, gap or ring has none. The chart stops where a post or loop is missing.

A picot isn't a stitch, chain or space. It changes no count, doesn't move the hook or `in same`, and the next row is worked as if it weren't there. The chart stops unless the last thing made in its row or round is a counted stitch with no picot yet. It can be in a group, as in `(3 dc, picot, 2 dc) in next`, and a group that stops makes nothing.

| With the stitch upright | Is drawn as |
|-|-|
| a post stitch | a leg that ends in a hook on the post below. A front hook opens left, like a J, and a back hook opens right |
| a single loop | an arc at each foot: a cup (∪) for front, and a cap (∩) for back |
| a puff | a plump oval of three legs under a bar |
| a popcorn | five dc legs closed by an oval cap |
| a picot | a loop of three chains with a dot, on its stitch's head |

Symbols show stitches as they're written, on odd and even rows alike. In the left-handed chart a hook moves to its mirrored place but, like text, isn't reversed. See examples/ribbed-hat.txt and examples/textured-blanket.txt.

## What's kept flat

A straight-sided blanket is pinned out as it would be for blocking, whatever its size. In each blocked row:
- The heads of the counted stitches are in the order that they're made, and at least half a plain stitch's width apart.
- Each of those heads is higher on the page than its feet.
- The first and last counted stitches are on the same two sides as every other row's.

That covers clusters, bobbles, blanket and primrose stitch, waves, shells, mesh, ripples and samplers of them. Rows needn't have the same count. A ripple still zigzags between its straight sides.

Rows are blocked from row 1 up, and that ends at the first row for which one of these is so:
- It takes the first step of shaping. Shaping is three equal steps to new sizes, or two that are never taken back, with no return to an older size between them. The steps can be any number of rows apart, but aren't shaping if they lie between two like ruffles or gathers. A row's size is its stitches and chains.
- It has fewer than two stitches, or stops the chart.
- It leaves more than four stitches unworked at either end.
- It couldn't be pulled to within a quarter of the width of all the rows below it, like a full ruffle or a deep gather. A set of rows that comes back to its size is let off, however many rows it has.

So one or two small changes of count are pinned out to the same width, and don't show in the outline. If no more than half the rows are straight, none is blocked, and rounds never are. What isn't blocked finds its own shape, so that shawls fan out and tapers narrow, and its rows aren't spread any more for repeating a set.

## Straps and polygons

A narrow strap on a hat is drawn as a ladder that runs straight out from it, and keeps its width. Wider flaps fan out as the hat does.

A granny square, pentagon, hexagon or other polygon is drawn flat with all its corners. With more than four sides it has too much yarn for that, so its posts are drawn longer.

## Limits and exit codes

A chart's size may be 250,000 at most. Each stitch, slip stitch and chain counts one, including starting chains, turning chains and opening slip stitches. `ch 3 as dc` counts three, a decrease or cluster counts one for each leg, a puff counts three, a picot four and a popcorn five, and `join` and a magic ring count nothing. A pattern that would make more is refused at the line where it passes the limit, and nothing is printed or saved. Only what would be made counts, so `66666666 sc` over six stitches just stops the chart.

`-o` won't overwrite your pattern. It refuses any file that holds exactly the pattern's text.

The exit code is 1 if the chart stopped. It's 2 if the chart is too large, the pattern or the options can't be read, or `-o` is refused. It's 3 if the result can't be saved.

## The proofs and tests in full

Below, "the hook" is how far along the row or round below the work has got, and what's said of a round goes for a row too.

The following are proved of each instruction, wherever the hook is, if the chart has room for it:
- The legs of a run of stitches or a decrease go into the very next stitches of the round below, one each and in order.
- `in next`, `in sp` and `in ch` put all their feet in the very next such place, and the hook moves just past it. A skip moves the hook past just as many as it says, and makes nothing.
- A chain space is used by a foot in it or in one of its chains, or by `skip sp`, and by nothing else. It then stays used. No space is used until the opening slip stitches are over.
- `in same` goes into the place that was last worked into, `in gap` goes where the hook is, and `in ring` goes into the ring. Those and plain chains don't move the hook.
- A stitch, a decrease, a group, a picot or a skip is refused exactly when one of these is so:
  - The round below has too few stitches, chains or chain spaces left for it. The refusal then has the true numbers needed and left.
  - There's no such place as its `in same`, `in gap` or `in ring`.
  - A post or loop that it needs isn't there, or a picot has nothing to sit on.
- A picot by itself goes on the last stitch made, and doesn't move the hook or `in same`. A group makes as many picots as it has. Which of its stitches get them is only tested.
- A refused instruction, such as `5 dc` with four stitches left, makes nothing and leaves the hook just as it was. But a repeat keeps what it had already worked, and `3 inc` is a repeat. No instruction changes an earlier stitch or moves the hook back.
- A finished repeat `to last 2` leaves two stitches, and one `to end` leaves none. It only leaves more if what it starts in, such as a chain space, has run out. Finding what it starts in is only tested, and so is that it doesn't try one time too many.
- Wherever these speak of the next chain spaces, or of those that are left, they mean the unused ones. A space that a round would meet twice counts once.
- On a starting chain, looking for the next chains finds the same places as looking for the next stitches.

It's proved that an instruction that isn't a repeat takes up just as much of a chart's size as it counts for, and only finds the chart full if there's less than that.

The following are proved of a whole pattern that isn't refused for its size:
- Its chart isn't over the limit. That's checked after each row or round. That the limit is 250,000, that a pattern within it is never refused, and the line that a refusal names are only tested.
- Each stitch, chain, chain space, gap or ring that a foot is attached to is really in the row or round just below, with rows turned. That includes the opening slip stitches.
- No stitch goes around a post or into a loop that isn't there. Each picot is on a counted stitch, and no stitch has two.
- A finished round never goes into a chain space after working into one of its chains, or into another part of it. Opening slip stitches don't count as working into it.
- Each round takes its instructions from the line with its number. If that line repeats earlier rounds, it takes theirs in turn.
- A finished round with no `to end`, `around` or `to last` has exactly as many stitches as its instructions say, and none of those is left out. With one of them, its count is only tested, and so is the rule that nothing but a repeat `to last` is ever left out.
- A finished round stops the chart exactly when the count stated on its own line is wrong.
- A round that's cut short is the last one, and gives a stop at the line that has its instructions. With no stop, there are as many rounds as the pattern has.

These rely on the reading to refuse lines that are numbered out of order or name a later round.

The following are proved of the drawing:
- It has one symbol for each stitch that a round counts, and a stop mark just when the chart stopped. That each symbol has the right shape is only tested.
- Mirroring it moves every symbol and label to its mirrored place. A label keeps its words, and lies on the other side of its point. A front or back post stitch stays front or back, but the way that its hook curls is only tested.
- The colors that are chosen for neighboring rounds differ.

It's proved that the command saves nothing until it has checked that the output isn't the pattern. The check itself, including that it refuses a copy of the pattern, is only tested.

These things are also only tested:
- That a line's instructions are worked in order, and that a round is only cut short when one of them is refused.
- The order and kinds of the stitches in a group.
- Which slip stitches and chains open a line, and what a round comes back to after them.
- The counts as they're printed, the notes, `--list`, and a stop's words, its column and where it's marked.
- That a repeated row is charted just as if it were written out, that both wordings of the first line give the same list and chart wherever it's worked, and that a pattern has the same counts and places without its texture.
- Which rounds are drawn open, which rows are blocked, and that those are flat.
- The shapes of straps and polygons, and that repeated rows keep their width.

The tests work in these ways:
- Generated hats, squares, tubes and blankets of up to four rows or rounds are compared with a slow model of the notation, stitch by stitch, and are tried with every size limit up to their own size.
- Their SVGs are read back, to check each symbol, count and color, where each foot points, where each slip stitch lies, that hooks and arcs face as they do in the key, that nothing is cut off, and that the two hands are mirror images. The examples' feet, hooks, arcs and mirror images are checked in the same way, and so are the feet of mesh that starts partway along a loop.
- Generated patterns of up to 43 rows or rounds, with lines that repeat earlier ones, are compared with the model too, and with the charts of the same patterns written out.
- Fans of 2 to 9 stitches are tested to spread, and loops of 3 to 9 chains to arch, over plain stitches. Rows of puffs and popcorns, and blocked clusters, are tested not to touch, and ripples to zigzag.
- Generated samplers of up to 30 stitches by 24 rows are read back and tested to be flat, and so are clusters, bobbles, waves, and blanket and primrose stitch at about 150 by 150.
- Generated sets of fans and gathers are tested to be flat, and to keep their width as they're repeated.
- Generated straps of up to 40 rounds, and two of 150, are tested to be ladders with no stitch twice its height. Generated granny motifs of three to eight sides and up to 7 rounds, and a pentagon and a hexagon of 20, are tested to have their corners, their heads in order and no legs that cross.
- Scripts type huge numbers into every part of a pattern, to test that the answer comes within seconds, and draw ruffles of many lengths.
