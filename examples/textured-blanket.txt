Title: Waffles, popcorns and puffs
Start: ch 21
Row 1: ch 3 as dc, dc to end (21)
Row 2: ch 3 as dc, [fpdc, 2 dc] to last 2, fpdc, dc (21)
Row 3: ch 3 as dc, [dc, 2 fpdc] to last 2, 2 dc (21)
Row 4: ch 3 as dc, [fpdc, 2 dc] to last 2, fpdc, dc (21)
Row 5: ch 3 as dc, [dc, 2 fpdc] to last 2, 2 dc (21)
Row 6: ch 1, sc blo to end (21)
Row 7: ch 3 as dc, popcorn to last 1, dc (21)
Row 8: ch 1, sc flo to end (21)
Row 9: ch 3 as dc, [puff, dc] to end (21)
Row 10: ch 1, 2 sc, picot, [3 sc, picot] to last 1, sc (21)
