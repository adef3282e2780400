Paper: 12 x 18 inches. Crops are in pixels.

Sheet 1, batch 3B, SEALED for order 1001, waste 66 square inches (30.6%)
order  family  photo  size    x      y       rotation  crop
1001   Ames    ann    8 x 10  0.25   0.25    0         4000 x 5000 at 0, 418.75
1001   Ames    ann    5 x 7   0.25   10.375  0         4000 x 5600 at 0, 200
1001   Ames    ann    5 x 7   5.375  10.375  0         4000 x 5600 at 0, 200

Sheet 2, batch 3B, shared, round 1, waste 66 square inches (30.6%)
order  family  bin  photo     size    x      y       rotation  crop
1003   Cole    2    class-3b  10 x 8  0.25   0.25    90        5000 x 4000 at 500, 0
1002   Berg    1    bo        5 x 7   0.25   10.375  0         3200 x 4480 at 0, 710 (zoomed in)
1002   Berg    1    bo        5 x 7   5.375  10.375  0         3200 x 4480 at 0, 710 (zoomed in)

Sheet 3, batch 1A, shared, round 2, waste 56 square inches (25.9%)
order  family  bin  photo  size    x     y      rotation  crop
1004   Ames    1    ann    8 x 10  0.25  0.25   90        4000 x 5000 at 0, 418.75
1004   Ames    1    ann    8 x 10  0.25  8.375  90        4000 x 5000 at 0, 418.75

Sheet 4, batch 1A, shared, round 2, waste 136 square inches (63.0%)
order  family  bin  photo  size    x     y     rotation  crop
1004   Ames    1    ann    8 x 10  0.25  0.25  0         4000 x 5000 at 0, 418.75

HELD BACK
order  family  photo     size    quantity  reason
1002   Berg    class-3b  8 x 10  1         no crop keeps every face inside the safe box

PACKING LIST
batch  order  family  sealed  round  bin  placed  held  sheets
3B     1001   Ames    yes     -      -    3       0     1
3B     1002   Berg    no      1      1    2       1     2
3B     1003   Cole    no      1      2    1       0     2
1A     1004   Ames    no      2      1    3       0     3-4

Sheets: 4 (1 sealed)
Prints: 9 placed, 1 held back
Waste: 324 square inches (37.5%)
