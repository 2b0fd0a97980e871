Title: Baby hat with a ribbed brim
Start: magic ring
Round 1: ch 3 as dc, 11 dc in ring, join (12)
Round 2: ch 3 as dc, dc in same, dc inc x11, join (24)
Round 3: ch 3 as dc, dc inc, [dc, dc inc] x11, join (36)
Round 4: ch 3 as dc, dc, dc inc, [2 dc, dc inc] x11, join (48)
Round 5: ch 3 as dc, dc blo around, join (48)  # a ridge above the brim
Rounds 6-8: ch 2, [fpdc, bpdc] around, join (48)
