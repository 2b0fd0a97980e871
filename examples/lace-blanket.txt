Title: Arches and clusters
Start: ch 25
Row 1: ch 1, sc to end (25)
Row 2: ch 1, sc, [ch 5, skip 3, sc] to end
Row 3: ch 3 as dc, ch 2, sc in sp, [ch 5, sc in sp] to end, ch 2, dc
Row 4: ch 1, sc, skip sp, [ch 1, (dc3tog, ch 2, dc3tog) in sp, ch 1, sc in sp] x2, ch 1, (dc3tog, ch 2, dc3tog) in sp, ch 1, skip 1, sc
Row 5: ch 4 as tr, [ch 3, skip sp, sc in sp, ch 3, skip 1, tr] x3
Row 6: ch 3 as dc, [3 dc in sp, dc] to end (25)
Row 7: ch 3 as dc, [ch 1, skip 1, dc] to end
Row 8: ch 1, sc, [sc in sp, sc] to end (25)
