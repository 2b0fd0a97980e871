Title: Ripple baby blanket
Start: ch 37
Rows 1-7: ch 3 as dc, dc in same, 4 dc, dc3tog, 4 dc, [3 dc in next, 4 dc, dc3tog, 4 dc] x2, 2 dc in next (37)
