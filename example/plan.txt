Paper: 12 x 18 inches. Crops are in pixels.

Sheet 1, SEALED for order 1001, waste 66 square inches (30.6%)
order  family  photo  size    x      y       rotation  crop
1001   Ames    ann    8 x 10  0.25   0.25    0         4000 x 5000 at 0, 418.75
1001   Ames    ann    5 x 7   0.25   10.375  0         4000 x 5600 at 0, 200
1001   Ames    ann    5 x 7   5.375  10.375  0         4000 x 5600 at 0, 200

Sheet 2, shared, waste 66 square inches (30.6%)
order  family  photo     size    x      y       rotation  crop
1003   Cole    class-3b  10 x 8  0.25   0.25    90        5000 x 4000 at 500, 0
1002   Berg    bo        5 x 7   0.25   10.375  0         3200 x 4480 at 0, 710 (zoomed in)
1002   Berg    bo        5 x 7   5.375  10.375  0         3200 x 4480 at 0, 710 (zoomed in)

HELD BACK
order  family  photo     size    quantity  reason
1002   Berg    class-3b  8 x 10  1         no crop keeps every face inside the safe box

Sheets: 2 (1 sealed)
Prints: 6 placed, 1 held back
Waste: 132 square inches (30.6%)
