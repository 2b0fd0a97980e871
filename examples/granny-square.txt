Title: Granny square
Start: ch 4, join
Round 1: ch 3 as dc, (2 dc, ch 2) in ring, (3 dc, ch 2) in ring x3, join (12)
Round 2: sl st in sp, ch 3 as dc, (2 dc, ch 2, 3 dc) in same, ch 1, [(3 dc, ch 2, 3 dc) in sp, ch 1] x3, join (24)
Round 3: sl st in sp, ch 3 as dc, (2 dc, ch 2, 3 dc) in same, ch 1, 3 dc in sp, ch 1, [(3 dc, ch 2, 3 dc) in sp, ch 1, 3 dc in sp, ch 1] x3, join (36)
Round 4: sl st in sp, ch 3 as dc, (2 dc, ch 2, 3 dc) in same, ch 1, [3 dc in sp, ch 1] x2, [(3 dc, ch 2, 3 dc) in sp, ch 1, [3 dc in sp, ch 1] x2] x3, join (48)
