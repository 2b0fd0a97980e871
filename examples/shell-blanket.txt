Title: Shell baby blanket
Start: ch 25
Row 1: ch 1, sc, [skip 2, 5 dc in next, skip 2, sc] x4 (25)
Row 2: ch 3 as dc, 2 dc in same, skip 2, sc, [skip 2, 5 dc in next, skip 2, sc] x3, skip 2, 3 dc in next (25)
Row 3: ch 1, sc, [skip 2, 5 dc in next, skip 2, sc] to end (25)
Row 4: ch 3 as dc, 2 dc in same, skip 2, sc, [skip 2, 5 dc in next, skip 2, sc] to last 3, skip 2, 3 dc in next
Rows 5-7: repeat rows 3-4 (25)
