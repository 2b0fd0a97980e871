Title: Baby hat with a scalloped brim
Start: magic ring
Round 1: ch 3 as dc, 11 dc in ring, join (12)
Round 2: ch 3 as dc, dc in same, dc inc x11, join (24)
Round 3: ch 3 as dc, dc inc, [dc, dc inc] x11, join (36)
Round 4: ch 3 as dc, dc, dc inc, [2 dc, dc inc] x11, join (48)
Rounds 5-6: ch 3 as dc, dc around, join (48)
Round 7: ch 1, sc around, join (48)
Round 8: ch 1, [sc, skip 1, 5 dc in next, skip 1] around, join (72)
