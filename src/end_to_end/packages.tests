// How a sealed package is laid out.
import server/scenarios { CommandResult }
import ../main { run_job }
import ./jobs { eight_by_ten, five_by_sevens, job_of, order_of, paper_of, prints_of }

with scenarios

test "a tight package takes one sheet" {
  package = [five_by_sevens("ann", 4), prints_of("ann", 2.5, 3.5, 8)]
  job = job_of(paper_of(13, 19), [order_of("1001", "Ames", package, sealed: true)])
  expect run_job(job) == CommandResult {
    stdout: """
      Paper: 13 x 19 inches. Crops are in pixels.

      Sheet 1, SEALED for order 1001, waste 37 square inches (15.0%)
      order  family  photo  size       x       y       rotation  crop
      1001   Ames    ann    5 x 7      0.25    0.25    90        4000 x 5600 at 0, 200
      1001   Ames    ann    5 x 7      7.5     0.25    0         4000 x 5600 at 0, 200
      1001   Ames    ann    5 x 7      0.25    5.375   90        4000 x 5600 at 0, 200
      1001   Ames    ann    2.5 x 3.5  7.5     7.375   0         4000 x 5600 at 0, 200
      1001   Ames    ann    2.5 x 3.5  10.125  7.375   0         4000 x 5600 at 0, 200
      1001   Ames    ann    5 x 7      0.25    10.5    90        4000 x 5600 at 0, 200
      1001   Ames    ann    2.5 x 3.5  7.5     11      0         4000 x 5600 at 0, 200
      1001   Ames    ann    2.5 x 3.5  10.125  11      0         4000 x 5600 at 0, 200
      1001   Ames    ann    2.5 x 3.5  7.5     14.625  0         4000 x 5600 at 0, 200
      1001   Ames    ann    2.5 x 3.5  10.125  14.625  0         4000 x 5600 at 0, 200
      1001   Ames    ann    2.5 x 3.5  0.25    15.625  90        4000 x 5600 at 0, 200
      1001   Ames    ann    2.5 x 3.5  3.875   15.625  90        4000 x 5600 at 0, 200

      Sheets: 1 (1 sealed)
      Prints: 12 placed, 0 held back
      Waste: 37 square inches (15.0%)

      """,
  }
}

test "one package that's ordered three ways gets the same places each time" {
  // The first order's batch is null, which is the same as none.
  in_three_lines = """
    \{"id": "1001", "family": "Ames", "batch": null, "sealed": true, "prints":
      [{five_by_sevens("ann", 1)}, {eight_by_ten("ann")}, {five_by_sevens("ann", 1)}]}
    """

  orders = [
    in_three_lines,
    order_of("1002", "Berg", [five_by_sevens("bo", 2), prints_of("bo", 10, 8, 1)], sealed: true),
    order_of("1003", "Ames", [five_by_sevens("ann", 2), eight_by_ten("ann")], sealed: true),
  ]

  expect run_job(job_of(paper_of(12, 18), orders), "--packing-list") == CommandResult {
    stdout: """
      Paper: 12 x 18 inches. Crops are in pixels.

      Sheet 1, SEALED for order 1001, waste 66 square inches (30.6%)
      order  family  photo  size    x      y       rotation  crop
      1001   Ames    ann    8 x 10  0.25   0.25    0         4000 x 5000 at 0, 418.75
      1001   Ames    ann    5 x 7   0.25   10.375  0         4000 x 5600 at 0, 200
      1001   Ames    ann    5 x 7   5.375  10.375  0         4000 x 5600 at 0, 200

      Sheet 2, SEALED for order 1002, waste 66 square inches (30.6%)
      order  family  photo  size    x      y       rotation  crop
      1002   Berg    bo     10 x 8  0.25   0.25    90        4000 x 3200 at 0, 425
      1002   Berg    bo     5 x 7   0.25   10.375  0         4000 x 5600 at 0, 200
      1002   Berg    bo     5 x 7   5.375  10.375  0         4000 x 5600 at 0, 200

      Sheet 3, SEALED for order 1003, waste 66 square inches (30.6%)
      order  family  photo  size    x      y       rotation  crop
      1003   Ames    ann    8 x 10  0.25   0.25    0         4000 x 5000 at 0, 418.75
      1003   Ames    ann    5 x 7   0.25   10.375  0         4000 x 5600 at 0, 200
      1003   Ames    ann    5 x 7   5.375  10.375  0         4000 x 5600 at 0, 200

      PACKING LIST
      batch  order  family  sealed  round  bin  placed  held  sheets
      -      1001   Ames    yes     -      -    3       0     1
      -      1002   Berg    yes     -      -    3       0     2
      -      1003   Ames    yes     -      -    3       0     3

      Sheets: 3 (3 sealed)
      Prints: 9 placed, 0 held back
      Waste: 198 square inches (30.6%)

      """,
  }
}
