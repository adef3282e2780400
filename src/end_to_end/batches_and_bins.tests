// The order of the batches, and the rounds and bins that open orders take.
import server/scenarios { CommandResult }
import ../main { run_job }
import ./jobs { eight_by_ten, five_by_sevens, job_of, order_of, paper_of, too_large, two_up_paper }

with scenarios

test "batches come as the file first names them, each with its sealed orders first" {
  orders = [
    order_of("1001", "Ames", [five_by_sevens("ann", 0)], batch: "4A"),
    order_of("1002", "Berg", [five_by_sevens("bo", 1)], batch: "3B"),
    order_of("1003", "Cole", [five_by_sevens("cy", 1)], batch: "4A"),
    order_of("1004", "Diaz", [five_by_sevens("di", 1)], sealed: true, batch: "3B"),
    order_of("1005", "Egan", [five_by_sevens("ed", 1)], batch: "3B"),
    order_of("1006", "Ford", [five_by_sevens("flo", 1)], batch: "3b"),
  ]

  job = job_of(each(two_up_paper(), two_up_paper(bins: 0)), orders)
  expect run_job(job) == CommandResult {
    stdout: """
      Paper: 10.625 x 7.5 inches. Crops are in pixels.

      Sheet 1, batch 4A, shared, waste 44.69 square inches (56.1%)
      order  family  photo  size   x     y     rotation  crop
      1003   Cole    cy     5 x 7  0.25  0.25  0         4000 x 5600 at 0, 200

      Sheet 2, batch 3B, SEALED for order 1004, waste 44.69 square inches (56.1%)
      order  family  photo  size   x     y     rotation  crop
      1004   Diaz    di     5 x 7  0.25  0.25  0         4000 x 5600 at 0, 200

      Sheet 3, batch 3B, shared, waste 9.69 square inches (12.2%)
      order  family  photo  size   x      y     rotation  crop
      1002   Berg    bo     5 x 7  0.25   0.25  0         4000 x 5600 at 0, 200
      1005   Egan    ed     5 x 7  5.375  0.25  0         4000 x 5600 at 0, 200

      Sheet 4, batch 3b, shared, waste 44.69 square inches (56.1%)
      order  family  photo  size   x     y     rotation  crop
      1006   Ford    flo    5 x 7  0.25  0.25  0         4000 x 5600 at 0, 200

      Sheets: 4 (1 sealed)
      Prints: 5 placed, 0 held back
      Waste: 143.75 square inches (45.1%)

      """,
  }
}

test "an order with no prints sets its batch's place, for the sheets and for the rows" {
  orders = [
    order_of("1000", "Ames", [], batch: "4A"),
    order_of("1001", "Berg", [eight_by_ten("bo")], batch: "3B", rush: true),
    order_of("1002", "Ames", [eight_by_ten("ann")], sealed: true, batch: "3B"),
    order_of("1003", "Cole", [eight_by_ten("cy")], batch: "4A"),
    order_of("1004", "Ames", [five_by_sevens("ann", 1)], sealed: true, batch: "4A", rush: true),
  ]

  expect run_job(job_of(paper_of(12, 18, bins: 2), orders), "--packing-list") == CommandResult {
    stdout: """
      Paper: 12 x 18 inches. Crops are in pixels.

      Sheet 1, RUSH, batch 4A, SEALED for order 1004, waste 181 square inches (83.8%)
      order  family  photo  size   x     y     rotation  crop
      1004   Ames    ann    5 x 7  0.25  0.25  0         4000 x 5600 at 0, 200

      Sheet 2, RUSH, batch 3B, shared, round 1, waste 136 square inches (63.0%)
      order  family  bin  photo  size    x     y     rotation  crop
      1001   Berg    1    bo     8 x 10  0.25  0.25  0         4000 x 5000 at 0, 418.75

      Sheet 3, batch 4A, shared, round 2, waste 136 square inches (63.0%)
      order  family  bin  photo  size    x     y     rotation  crop
      1003   Cole    1    cy     8 x 10  0.25  0.25  0         4000 x 5000 at 0, 418.75

      Sheet 4, batch 3B, SEALED for order 1002, waste 136 square inches (63.0%)
      order  family  photo  size    x     y     rotation  crop
      1002   Ames    ann    8 x 10  0.25  0.25  0         4000 x 5000 at 0, 418.75

      PACKING LIST
      batch  order  family  sealed  round  bin  placed  held  sheets
      4A     1003   Cole    no      2      1    1       0     3
      4A     1004   Ames    yes     -      -    1       0     1
      3B     1001   Berg    no      1      1    1       0     2
      3B     1002   Ames    yes     -      -    1       0     4

      Sheets: 4 (2 sealed)
      Prints: 4 placed, 0 held back
      Waste: 589 square inches (68.2%)

      """,
  }
}

test "open orders that have a print placed take the bins, a round at a time" {
  orders = [
    order_of("1001", "Ames", [five_by_sevens("ann", 1)]),
    order_of("1002", "Berg", [too_large("bo", 1)]),
    order_of("1003", "Cole", [five_by_sevens("cy", 1)], sealed: true),
    order_of("1004", "Diaz", [five_by_sevens("di", 2)]),
    order_of("1005", "Egan", [five_by_sevens("ed", 1)]),
  ]

  job = job_of(two_up_paper(bins: 2), orders)
  expect run_job(job) == CommandResult {
    exit_code: 1,
    stdout: """
      Paper: 10.625 x 7.5 inches. Crops are in pixels.

      Sheet 1, SEALED for order 1003, waste 44.69 square inches (56.1%)
      order  family  photo  size   x     y     rotation  crop
      1003   Cole    cy     5 x 7  0.25  0.25  0         4000 x 5600 at 0, 200

      Sheet 2, shared, round 1, waste 9.69 square inches (12.2%)
      order  family  bin  photo  size   x      y     rotation  crop
      1001   Ames    1    ann    5 x 7  0.25   0.25  0         4000 x 5600 at 0, 200
      1004   Diaz    2    di     5 x 7  5.375  0.25  0         4000 x 5600 at 0, 200

      Sheet 3, shared, round 1, waste 44.69 square inches (56.1%)
      order  family  bin  photo  size   x     y     rotation  crop
      1004   Diaz    2    di     5 x 7  0.25  0.25  0         4000 x 5600 at 0, 200

      Sheet 4, shared, round 2, waste 44.69 square inches (56.1%)
      order  family  bin  photo  size   x     y     rotation  crop
      1005   Egan    1    ed     5 x 7  0.25  0.25  0         4000 x 5600 at 0, 200

      HELD BACK
      order  family  photo  size     quantity  reason
      1002   Berg    bo     11 x 14  1         the print doesn't fit between the paper's margins

      Sheets: 4 (1 sealed)
      Prints: 5 placed, 1 held back
      Waste: 143.75 square inches (45.1%)

      """,
    stderr: "impose: 1 print is held back\n",
  }
}
