// Rush orders: alone, then with bins, and then with batches.
import server/scenarios { CommandResult }
import ../main { run_job }
import ./jobs {
  Job, eight_by_ten, example, example_plan, five_by_sevens, job_of, large_paper, list_of, order_of,
  prints_of,
}

with scenarios

test "a rush of false is the same as none" {
  ames = [eight_by_ten("ann"), five_by_sevens("ann", 2)]
  berg = [five_by_sevens("bo", 2), eight_by_ten("class-3b")]
  orders = [
    order_of("1001", "Ames", ames, sealed: true, rush: false),
    order_of("1002", "Berg", berg, rush: false),
    order_of("1003", "Cole", [prints_of("class-3b", 10, 8, 1)], rush: false),
  ]

  expect run_job(Job { ..example, orders: list_of(orders) }).stdout == example_plan
}

test "an open rush order comes even before a sealed one, on a sheet of its own" {
  orders = [
    order_of("1001", "Ames", [eight_by_ten("ann")], sealed: true),
    order_of("1002", "Berg", [five_by_sevens("bo", 2)]),
    order_of("1003", "Cole", [five_by_sevens("cy", 2)], rush: true),
  ]

  expect run_job(job_of(large_paper(), orders)) == CommandResult {
    stdout: """
      Paper: 12 x 18 inches. Crops are in pixels.

      Sheet 1, RUSH, shared, waste 146 square inches (67.6%)
      order  family  photo  size   x      y     rotation  crop
      1003   Cole    cy     5 x 7  0.25   0.25  0         4000 x 5600 at 0, 200
      1003   Cole    cy     5 x 7  5.375  0.25  0         4000 x 5600 at 0, 200

      Sheet 2, SEALED for order 1001, waste 136 square inches (63.0%)
      order  family  photo  size    x     y     rotation  crop
      1001   Ames    ann    8 x 10  0.25  0.25  0         4000 x 5000 at 0, 418.75

      Sheet 3, shared, waste 146 square inches (67.6%)
      order  family  photo  size   x      y     rotation  crop
      1002   Berg    bo     5 x 7  0.25   0.25  0         4000 x 5600 at 0, 200
      1002   Berg    bo     5 x 7  5.375  0.25  0         4000 x 5600 at 0, 200

      Sheets: 3 (1 sealed)
      Prints: 5 placed, 0 held back
      Waste: 428 square inches (66.0%)

      """,
  }
}

test "the JSON marks just the rush sheets, whose sealed orders come first" {
  short = [prints_of("cy", 8, 10, 3), prints_of("cy", 16, 20, 2)]
  orders = [
    order_of("1001", "Ames", [eight_by_ten("ann")], sealed: true, rush: false),
    order_of("1002", "Berg", [five_by_sevens("bo", 1)], rush: true),
    order_of("1003", "Cole", short, sealed: true, rush: true),
    order_of("1004", "Diaz", [five_by_sevens("di", 1)], rush: true),
    order_of("1005", "Egan", [five_by_sevens("ed", 1)]),
  ]

  parts = [
    `{"unit":"inches","sheet_width":12.00000,"sheet_height":18.00000,"sheets":[`,
    `{"number":1,"rush":true,"sealed_for":"1003","missing":2,"waste":{"area":56.00,`,
    `"percent":25.9},"prints":[`,
    `{"order":"1003","family":"Cole","photo":"cy","width":8.00000,"height":10.00000,"x":0.25000,`,
    `"y":0.25000,"rotation":90,`,
    `"crop":{"x":0.000,"y":418.750,"width":4000.000,"height":5000.000},"zoomed":false},`,
    `{"order":"1003","family":"Cole","photo":"cy","width":8.00000,"height":10.00000,"x":0.25000,`,
    `"y":8.37500,"rotation":90,`,
    `"crop":{"x":0.000,"y":418.750,"width":4000.000,"height":5000.000},"zoomed":false}]},`,
    `{"number":2,"rush":true,"sealed_for":"1003","missing":2,"waste":{"area":136.00,`,
    `"percent":63.0},"prints":[`,
    `{"order":"1003","family":"Cole","photo":"cy","width":8.00000,"height":10.00000,"x":0.25000,`,
    `"y":0.25000,"rotation":0,`,
    `"crop":{"x":0.000,"y":418.750,"width":4000.000,"height":5000.000},"zoomed":false}]},`,
    `{"number":3,"rush":true,"waste":{"area":146.00,"percent":67.6},"prints":[`,
    `{"order":"1002","family":"Berg","photo":"bo","width":5.00000,"height":7.00000,"x":0.25000,`,
    `"y":0.25000,"rotation":0,`,
    `"crop":{"x":0.000,"y":200.000,"width":4000.000,"height":5600.000},"zoomed":false},`,
    `{"order":"1004","family":"Diaz","photo":"di","width":5.00000,"height":7.00000,"x":5.37500,`,
    `"y":0.25000,"rotation":0,`,
    `"crop":{"x":0.000,"y":200.000,"width":4000.000,"height":5600.000},"zoomed":false}]},`,
    `{"number":4,"sealed_for":"1001","waste":{"area":136.00,"percent":63.0},"prints":[`,
    `{"order":"1001","family":"Ames","photo":"ann","width":8.00000,"height":10.00000,"x":0.25000,`,
    `"y":0.25000,"rotation":0,`,
    `"crop":{"x":0.000,"y":418.750,"width":4000.000,"height":5000.000},"zoomed":false}]},`,
    `{"number":5,"waste":{"area":181.00,"percent":83.8},"prints":[`,
    `{"order":"1005","family":"Egan","photo":"ed","width":5.00000,"height":7.00000,"x":0.25000,`,
    `"y":0.25000,"rotation":0,`,
    `"crop":{"x":0.000,"y":200.000,"width":4000.000,"height":5600.000},"zoomed":false}]}],`,
    `"held_back":[`,
    `{"order":"1003","family":"Cole","photo":"cy","width":16.00000,"height":20.00000,`,
    `"quantity":2,"reason":"too_large"}],`,
    `"totals":{"sheets":5,"sealed_sheets":3,"prints":7,"held_back":2,"waste":{"area":655.00,`,
    `"percent":60.6}}}`,
  ]

  expect run_job(job_of(large_paper(), orders), "--json") == CommandResult {
    exit_code: 1,
    stdout: parts.join("") + "\n",
    stderr: "impose: 2 prints are held back\n",
  }
}

test "rush orders have rounds of their own, and keep their rows in the packing list" {
  orders = [
    order_of("1001", "Ames", [five_by_sevens("ann", 1)]),
    order_of("1002", "Berg", [five_by_sevens("bo", 1)], rush: true),
    order_of("1003", "Cole", [five_by_sevens("cy", 1)], rush: true),
    order_of("1004", "Diaz", [five_by_sevens("di", 2)]),
    order_of("1005", "Egan", [eight_by_ten("ed")], rush: true),
  ]

  job = job_of(large_paper(bins: 2), orders)
  expect run_job(job, "--packing-list") == CommandResult {
    stdout: """
      Paper: 12 x 18 inches. Crops are in pixels.

      Sheet 1, RUSH, shared, round 1, waste 146 square inches (67.6%)
      order  family  bin  photo  size   x      y     rotation  crop
      1002   Berg    1    bo     5 x 7  0.25   0.25  0         4000 x 5600 at 0, 200
      1003   Cole    2    cy     5 x 7  5.375  0.25  0         4000 x 5600 at 0, 200

      Sheet 2, RUSH, shared, round 2, waste 136 square inches (63.0%)
      order  family  bin  photo  size    x     y     rotation  crop
      1005   Egan    1    ed     8 x 10  0.25  0.25  0         4000 x 5000 at 0, 418.75

      Sheet 3, shared, round 3, waste 111 square inches (51.4%)
      order  family  bin  photo  size   x     y      rotation  crop
      1001   Ames    1    ann    5 x 7  0.25  0.25   90        4000 x 5600 at 0, 200
      1004   Diaz    2    di     5 x 7  0.25  5.375  90        4000 x 5600 at 0, 200
      1004   Diaz    2    di     5 x 7  0.25  10.5   90        4000 x 5600 at 0, 200

      PACKING LIST
      batch  order  family  sealed  round  bin  placed  held  sheets
      -      1001   Ames    no      3      1    1       0     3
      -      1002   Berg    no      1      1    1       0     1
      -      1003   Cole    no      1      2    1       0     1
      -      1004   Diaz    no      3      2    2       0     3
      -      1005   Egan    no      2      1    1       0     2

      Sheets: 3 (0 sealed)
      Prints: 6 placed, 0 held back
      Waste: 393 square inches (60.6%)

      """,
  }
}

test "a rush order with nothing placed has no sheet and no bin" {
  orders = [
    order_of("1001", "Ames", [five_by_sevens("ann", 1), prints_of("ann", 16, 20, 1)], rush: false),
    order_of("1002", "Berg", [prints_of("bo", 16, 20, 2)], rush: true),
    order_of("1003", "Cole", [five_by_sevens("cy", 0)], sealed: true, rush: true),
    order_of("1004", "Diaz", [five_by_sevens("di", 1)]),
  ]

  job = job_of(large_paper(bins: 2), orders)
  expect run_job(job, "--packing-list") == CommandResult {
    exit_code: 1,
    stdout: """
      Paper: 12 x 18 inches. Crops are in pixels.

      Sheet 1, shared, round 1, waste 146 square inches (67.6%)
      order  family  bin  photo  size   x      y     rotation  crop
      1001   Ames    1    ann    5 x 7  0.25   0.25  0         4000 x 5600 at 0, 200
      1004   Diaz    2    di     5 x 7  5.375  0.25  0         4000 x 5600 at 0, 200

      HELD BACK
      order  family  photo  size     quantity  reason
      1001   Ames    ann    16 x 20  1         the print doesn't fit between the paper's margins
      1002   Berg    bo     16 x 20  2         the print doesn't fit between the paper's margins

      PACKING LIST
      batch  order  family  sealed  round  bin  placed  held  sheets
      -      1001   Ames    no      1      1    1       1     1
      -      1002   Berg    no      -      -    0       2     -
      -      1004   Diaz    no      1      2    1       0     1

      Sheets: 1 (0 sealed)
      Prints: 2 placed, 3 held back
      Waste: 146 square inches (67.6%)

      """,
    stderr: "impose: 3 prints are held back\n",
  }
}

test "a batch's rush orders come before its others" {
  orders = [
    order_of("1001", "Ames", [five_by_sevens("ann", 1)], batch: "3B"),
    order_of("1002", "Berg", [eight_by_ten("bo")], batch: "3B", rush: true),
  ]

  parts = [
    `{"unit":"inches","sheet_width":12.00000,"sheet_height":18.00000,"sheets":[`,
    `{"number":1,"rush":true,"batch":"3B","round":1,"waste":{"area":136.00,"percent":63.0},`,
    `"prints":[`,
    `{"order":"1002","family":"Berg","bin":1,"photo":"bo","width":8.00000,"height":10.00000,`,
    `"x":0.25000,"y":0.25000,"rotation":0,`,
    `"crop":{"x":0.000,"y":418.750,"width":4000.000,"height":5000.000},"zoomed":false}]},`,
    `{"number":2,"batch":"3B","round":2,"waste":{"area":181.00,"percent":83.8},"prints":[`,
    `{"order":"1001","family":"Ames","bin":1,"photo":"ann","width":5.00000,"height":7.00000,`,
    `"x":0.25000,"y":0.25000,"rotation":0,`,
    `"crop":{"x":0.000,"y":200.000,"width":4000.000,"height":5600.000},"zoomed":false}]}],`,
    `"held_back":[],"packing_list":[`,
    `{"batch":"3B","order":"1001","family":"Ames","sealed":false,"round":2,"bin":1,"placed":1,`,
    `"held":0,"sheets":[2]},`,
    `{"batch":"3B","order":"1002","family":"Berg","sealed":false,"round":1,"bin":1,"placed":1,`,
    `"held":0,"sheets":[1]}],`,
    `"totals":{"sheets":2,"sealed_sheets":0,"prints":2,"held_back":0,"waste":{"area":317.00,`,
    `"percent":73.4}}}`,
  ]

  job = job_of(large_paper(bins: 1), orders)
  expect run_job(job, "--json --packing-list") == CommandResult { stdout: parts.join("") + "\n" }
}

test "a batch of rush orders comes before the others, but not in the packing list" {
  short = [eight_by_ten("di"), prints_of("di", 16, 20, 1)]
  orders = [
    order_of("1001", "Ames", [five_by_sevens("ann", 2)], batch: "3B"),
    order_of("1002", "Berg", [eight_by_ten("bo")], sealed: true, batch: "3B"),
    order_of("1003", "Cole", [five_by_sevens("cy", 1)], batch: "Retakes", rush: true),
    order_of("1004", "Diaz", short, sealed: true, batch: "Retakes", rush: true),
  ]

  job = job_of(large_paper(bins: 24), orders)
  expect run_job(job, "--packing-list") == CommandResult {
    exit_code: 1,
    stdout: """
      Paper: 12 x 18 inches. Crops are in pixels.

      Sheet 1, RUSH, batch Retakes, SEALED for order 1004, INCOMPLETE (1 held back), waste 136 square inches (63.0%)
      order  family  photo  size    x     y     rotation  crop
      1004   Diaz    di     8 x 10  0.25  0.25  0         4000 x 5000 at 0, 418.75

      Sheet 2, RUSH, batch Retakes, shared, round 1, waste 181 square inches (83.8%)
      order  family  bin  photo  size   x     y     rotation  crop
      1003   Cole    1    cy     5 x 7  0.25  0.25  0         4000 x 5600 at 0, 200

      Sheet 3, batch 3B, SEALED for order 1002, waste 136 square inches (63.0%)
      order  family  photo  size    x     y     rotation  crop
      1002   Berg    bo     8 x 10  0.25  0.25  0         4000 x 5000 at 0, 418.75

      Sheet 4, batch 3B, shared, round 2, waste 146 square inches (67.6%)
      order  family  bin  photo  size   x      y     rotation  crop
      1001   Ames    1    ann    5 x 7  0.25   0.25  0         4000 x 5600 at 0, 200
      1001   Ames    1    ann    5 x 7  5.375  0.25  0         4000 x 5600 at 0, 200

      HELD BACK
      order  family  photo  size     quantity  reason
      1004   Diaz    di     16 x 20  1         the print doesn't fit between the paper's margins

      PACKING LIST
      batch    order  family  sealed  round  bin  placed  held  sheets
      3B       1001   Ames    no      2      1    2       0     4
      3B       1002   Berg    yes     -      -    1       0     3
      Retakes  1003   Cole    no      1      1    1       0     2
      Retakes  1004   Diaz    yes     -      -    1       1     1

      Sheets: 4 (2 sealed)
      Prints: 5 placed, 1 held back
      Waste: 599 square inches (69.3%)

      """,
    stderr: "impose: 1 print is held back\n",
  }
}

test "a rush order doesn't wait for another batch's ordinary one" {
  orders = [
    order_of("1001", "Ames", [eight_by_ten("ann")], sealed: true, batch: "A", rush: true),
    order_of("1002", "Berg", [eight_by_ten("bo")], sealed: true, batch: "A"),
    order_of("1003", "Cole", [eight_by_ten("cy")], sealed: true, batch: "B", rush: true),
    order_of("1004", "De Witt", [eight_by_ten("wim")], sealed: true, batch: "B"),
  ]

  waste = `"waste":{"area":136.00,"percent":63.0},`
  placed = `"width":8.00000,"height":10.00000,"x":0.25000,"y":0.25000,"rotation":0,`
    + `"crop":{"x":0.000,"y":418.750,"width":4000.000,"height":5000.000},"zoomed":false`
  parts: List<Text> = [
    `{"unit":"inches","sheet_width":12.00000,"sheet_height":18.00000,"sheets":[`,
    `{"number":1,"rush":true,"batch":"A","sealed_for":"1001",` + waste,
    `"prints":[{"order":"1001","family":"Ames","photo":"ann",` + placed + "}]},",
    `{"number":2,"rush":true,"batch":"B","sealed_for":"1003",` + waste,
    `"prints":[{"order":"1003","family":"Cole","photo":"cy",` + placed + "}]},",
    `{"number":3,"batch":"A","sealed_for":"1002",` + waste,
    `"prints":[{"order":"1002","family":"Berg","photo":"bo",` + placed + "}]},",
    `{"number":4,"batch":"B","sealed_for":"1004",` + waste,
    `"prints":[{"order":"1004","family":"De Witt","photo":"wim",` + placed + "}]}],",
    `"held_back":[],"totals":{"sheets":4,"sealed_sheets":4,"prints":4,"held_back":0,`,
    `"waste":{"area":544.00,"percent":63.0}}}`,
  ]

  expect run_job(job_of(large_paper(), orders), "--json")
    == CommandResult { stdout: parts.join("") + "\n" }
}

test "the rush sheets and then the others go by batch, as the file first names them" {
  orders = [
    order_of("1001", "Ames", [eight_by_ten("ann")], batch: "3B"),
    order_of("1002", "Berg", [five_by_sevens("bo", 2)], batch: "Room 4", rush: true),
    order_of("1003", "Cole", [eight_by_ten("cy")], sealed: true, batch: "1A", rush: true),
    order_of("1004", "De Witt", [eight_by_ten("wim")], batch: "3B", rush: true),
    order_of("1005", "Ames", [eight_by_ten("ann")], sealed: true, batch: "Room 4"),
  ]

  job = job_of(large_paper(bins: 2), orders)
  expect run_job(job, "--packing-list") == CommandResult {
    stdout: """
      Paper: 12 x 18 inches. Crops are in pixels.

      Sheet 1, RUSH, batch 3B, shared, round 1, waste 136 square inches (63.0%)
      order  family   bin  photo  size    x     y     rotation  crop
      1004   De Witt  1    wim    8 x 10  0.25  0.25  0         4000 x 5000 at 0, 418.75

      Sheet 2, RUSH, batch Room 4, shared, round 2, waste 146 square inches (67.6%)
      order  family  bin  photo  size   x      y     rotation  crop
      1002   Berg    1    bo     5 x 7  0.25   0.25  0         4000 x 5600 at 0, 200
      1002   Berg    1    bo     5 x 7  5.375  0.25  0         4000 x 5600 at 0, 200

      Sheet 3, RUSH, batch 1A, SEALED for order 1003, waste 136 square inches (63.0%)
      order  family  photo  size    x     y     rotation  crop
      1003   Cole    cy     8 x 10  0.25  0.25  0         4000 x 5000 at 0, 418.75

      Sheet 4, batch 3B, shared, round 3, waste 136 square inches (63.0%)
      order  family  bin  photo  size    x     y     rotation  crop
      1001   Ames    1    ann    8 x 10  0.25  0.25  0         4000 x 5000 at 0, 418.75

      Sheet 5, batch Room 4, SEALED for order 1005, waste 136 square inches (63.0%)
      order  family  photo  size    x     y     rotation  crop
      1005   Ames    ann    8 x 10  0.25  0.25  0         4000 x 5000 at 0, 418.75

      PACKING LIST
      batch   order  family   sealed  round  bin  placed  held  sheets
      3B      1001   Ames     no      3      1    1       0     4
      3B      1004   De Witt  no      1      1    1       0     1
      Room 4  1002   Berg     no      2      1    2       0     2
      Room 4  1005   Ames     yes     -      -    1       0     5
      1A      1003   Cole     yes     -      -    1       0     3

      Sheets: 5 (2 sealed)
      Prints: 6 placed, 0 held back
      Waste: 690 square inches (63.9%)

      """,
  }
}
