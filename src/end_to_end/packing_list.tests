// The packing list, in the text and in the JSON.
import server/scenarios { CommandResult }
import ../main { run_job }
import ./jobs { five_by_sevens, job_of, order_of, prints_of, small_paper, too_large, two_up_paper }

with scenarios

const two_classes: List<Text> = [
  order_of("1001", "Ames", [five_by_sevens("ann", 1)], batch: "3B"),
  order_of("1002", "Berg", [five_by_sevens("bo", 1), too_large("bo", 1)], batch: "1A"),
  order_of(
    "1003",
    "Cole",
    [five_by_sevens("cy", 1), too_large("cy", 3)],
    sealed: true,
    batch: "3B",
  ),
  order_of("1004", "Diaz", [five_by_sevens("di", 2)], batch: "3B"),
  order_of("1005", "Egan", [too_large("ed", 2)], sealed: true, batch: "1A"),
  order_of("1006", "Ford", [five_by_sevens("flo", 1)], batch: "3B"),
  order_of("1007", "Gray", [], batch: "1A"),
]

test "the packing list goes by batch, and has each order that asks for a print" {
  job = job_of(two_up_paper(bins: 2), two_classes)
  expect run_job(job, "--packing-list") == CommandResult {
    exit_code: 1,
    stdout: """
      Paper: 10.625 x 7.5 inches. Crops are in pixels.

      Sheet 1, batch 3B, SEALED for order 1003, INCOMPLETE (3 held back), waste 44.69 square inches (56.1%)
      order  family  photo  size   x     y     rotation  crop
      1003   Cole    cy     5 x 7  0.25  0.25  0         4000 x 5600 at 0, 200

      Sheet 2, batch 3B, shared, round 1, waste 9.69 square inches (12.2%)
      order  family  bin  photo  size   x      y     rotation  crop
      1001   Ames    1    ann    5 x 7  0.25   0.25  0         4000 x 5600 at 0, 200
      1004   Diaz    2    di     5 x 7  5.375  0.25  0         4000 x 5600 at 0, 200

      Sheet 3, batch 3B, shared, round 1, waste 44.69 square inches (56.1%)
      order  family  bin  photo  size   x     y     rotation  crop
      1004   Diaz    2    di     5 x 7  0.25  0.25  0         4000 x 5600 at 0, 200

      Sheet 4, batch 3B, shared, round 2, waste 44.69 square inches (56.1%)
      order  family  bin  photo  size   x     y     rotation  crop
      1006   Ford    1    flo    5 x 7  0.25  0.25  0         4000 x 5600 at 0, 200

      Sheet 5, batch 1A, shared, round 3, waste 44.69 square inches (56.1%)
      order  family  bin  photo  size   x     y     rotation  crop
      1002   Berg    1    bo     5 x 7  0.25  0.25  0         4000 x 5600 at 0, 200

      HELD BACK
      order  family  photo  size     quantity  reason
      1002   Berg    bo     11 x 14  1         the print doesn't fit between the paper's margins
      1003   Cole    cy     11 x 14  3         the print doesn't fit between the paper's margins
      1005   Egan    ed     11 x 14  2         the print doesn't fit between the paper's margins

      PACKING LIST
      batch  order  family  sealed  round  bin  placed  held  sheets
      3B     1001   Ames    no      1      1    1       0     2
      3B     1003   Cole    yes     -      -    1       3     1
      3B     1004   Diaz    no      1      2    2       0     2-3
      3B     1006   Ford    no      2      1    1       0     4
      1A     1002   Berg    no      3      1    1       1     5
      1A     1005   Egan    yes     -      -    0       2     -

      Sheets: 5 (1 sealed)
      Prints: 6 placed, 6 held back
      Waste: 188.44 square inches (47.3%)

      """,
    stderr: "impose: 6 prints are held back\n",
  }
}

test "the JSON has the batches, the rounds, the bins and the packing list" {
  parts = [
    `{"unit":"inches","sheet_width":10.62500,"sheet_height":7.50000,"sheets":[`,
    `{"number":1,"batch":"3B","sealed_for":"1003","missing":3,"waste":{"area":44.69,`,
    `"percent":56.1},"prints":[`,
    `{"order":"1003","family":"Cole","photo":"cy","width":5.00000,"height":7.00000,`,
    `"x":0.25000,"y":0.25000,"rotation":0,`,
    `"crop":{"x":0.000,"y":200.000,"width":4000.000,"height":5600.000},"zoomed":false}]},`,
    `{"number":2,"batch":"3B","round":1,"waste":{"area":9.69,"percent":12.2},"prints":[`,
    `{"order":"1001","family":"Ames","bin":1,"photo":"ann","width":5.00000,"height":7.00000,`,
    `"x":0.25000,"y":0.25000,"rotation":0,`,
    `"crop":{"x":0.000,"y":200.000,"width":4000.000,"height":5600.000},"zoomed":false},`,
    `{"order":"1004","family":"Diaz","bin":2,"photo":"di","width":5.00000,"height":7.00000,`,
    `"x":5.37500,"y":0.25000,"rotation":0,`,
    `"crop":{"x":0.000,"y":200.000,"width":4000.000,"height":5600.000},"zoomed":false}]},`,
    `{"number":3,"batch":"3B","round":1,"waste":{"area":44.69,"percent":56.1},"prints":[`,
    `{"order":"1004","family":"Diaz","bin":2,"photo":"di","width":5.00000,"height":7.00000,`,
    `"x":0.25000,"y":0.25000,"rotation":0,`,
    `"crop":{"x":0.000,"y":200.000,"width":4000.000,"height":5600.000},"zoomed":false}]},`,
    `{"number":4,"batch":"3B","round":2,"waste":{"area":44.69,"percent":56.1},"prints":[`,
    `{"order":"1006","family":"Ford","bin":1,"photo":"flo","width":5.00000,"height":7.00000,`,
    `"x":0.25000,"y":0.25000,"rotation":0,`,
    `"crop":{"x":0.000,"y":200.000,"width":4000.000,"height":5600.000},"zoomed":false}]},`,
    `{"number":5,"batch":"1A","round":3,"waste":{"area":44.69,"percent":56.1},"prints":[`,
    `{"order":"1002","family":"Berg","bin":1,"photo":"bo","width":5.00000,"height":7.00000,`,
    `"x":0.25000,"y":0.25000,"rotation":0,`,
    `"crop":{"x":0.000,"y":200.000,"width":4000.000,"height":5600.000},"zoomed":false}]}],`,
    `"held_back":[`,
    `{"order":"1002","family":"Berg","photo":"bo","width":11.00000,"height":14.00000,`,
    `"quantity":1,"reason":"too_large"},`,
    `{"order":"1003","family":"Cole","photo":"cy","width":11.00000,"height":14.00000,`,
    `"quantity":3,"reason":"too_large"},`,
    `{"order":"1005","family":"Egan","photo":"ed","width":11.00000,"height":14.00000,`,
    `"quantity":2,"reason":"too_large"}],`,
    `"packing_list":[`,
    `{"batch":"3B","order":"1001","family":"Ames","sealed":false,"round":1,"bin":1,"placed":1,`,
    `"held":0,"sheets":[2]},`,
    `{"batch":"3B","order":"1003","family":"Cole","sealed":true,"placed":1,"held":3,`,
    `"sheets":[1]},`,
    `{"batch":"3B","order":"1004","family":"Diaz","sealed":false,"round":1,"bin":2,"placed":2,`,
    `"held":0,"sheets":[2,3]},`,
    `{"batch":"3B","order":"1006","family":"Ford","sealed":false,"round":2,"bin":1,"placed":1,`,
    `"held":0,"sheets":[4]},`,
    `{"batch":"1A","order":"1002","family":"Berg","sealed":false,"round":3,"bin":1,"placed":1,`,
    `"held":1,"sheets":[5]},`,
    `{"batch":"1A","order":"1005","family":"Egan","sealed":true,"placed":0,"held":2,`,
    `"sheets":[]}],`,
    `"totals":{"sheets":5,"sealed_sheets":1,"prints":6,"held_back":6,"waste":{"area":188.44,`,
    `"percent":47.3}}}`,
  ]

  job = job_of(two_up_paper(bins: 2), two_classes)
  expect run_job(job, "--json --packing-list") == CommandResult {
    exit_code: 1,
    stdout: parts.join("") + "\n",
    stderr: "impose: 6 prints are held back\n",
  }
}

test "the packing list needs no batches or bins, and joins consecutive sheets" {
  ames = [prints_of("ann", 8, 10, 2), prints_of("ann", 7, 9, 1), prints_of("ann", 6, 8, 3)]
  orders = [
    order_of("1001", "Ames", ames),
    order_of("1002", "Berg", [prints_of("bo", 8, 10, 2), prints_of("bo", 7, 9, 1)]),
    order_of("1003", "Cole", [too_large("cy", 2)]),
  ]

  expect run_job(job_of(small_paper(), orders), "--packing-list") == CommandResult {
    exit_code: 1,
    stdout: """
      Paper: 8.5 x 10.5 inches. Crops are in pixels.

      Sheet 1, shared, waste 9.25 square inches (10.4%)
      order  family  photo  size    x     y     rotation  crop
      1001   Ames    ann    8 x 10  0.25  0.25  0         4000 x 5000 at 0, 418.75

      Sheet 2, shared, waste 9.25 square inches (10.4%)
      order  family  photo  size    x     y     rotation  crop
      1001   Ames    ann    8 x 10  0.25  0.25  0         4000 x 5000 at 0, 418.75

      Sheet 3, shared, waste 9.25 square inches (10.4%)
      order  family  photo  size    x     y     rotation  crop
      1002   Berg    bo     8 x 10  0.25  0.25  0         4000 x 5000 at 0, 418.75

      Sheet 4, shared, waste 9.25 square inches (10.4%)
      order  family  photo  size    x     y     rotation  crop
      1002   Berg    bo     8 x 10  0.25  0.25  0         4000 x 5000 at 0, 418.75

      Sheet 5, shared, waste 26.25 square inches (29.4%)
      order  family  photo  size   x     y     rotation  crop
      1001   Ames    ann    7 x 9  0.25  0.25  0         4000 x 5142.857 at 0, 414.286

      Sheet 6, shared, waste 26.25 square inches (29.4%)
      order  family  photo  size   x     y     rotation  crop
      1002   Berg    bo     7 x 9  0.25  0.25  0         4000 x 5142.857 at 0, 414.286

      Sheet 7, shared, waste 41.25 square inches (46.2%)
      order  family  photo  size   x     y     rotation  crop
      1001   Ames    ann    6 x 8  0.25  0.25  0         4000 x 5333.333 at 0, 333.333

      Sheet 8, shared, waste 41.25 square inches (46.2%)
      order  family  photo  size   x     y     rotation  crop
      1001   Ames    ann    6 x 8  0.25  0.25  0         4000 x 5333.333 at 0, 333.333

      Sheet 9, shared, waste 41.25 square inches (46.2%)
      order  family  photo  size   x     y     rotation  crop
      1001   Ames    ann    6 x 8  0.25  0.25  0         4000 x 5333.333 at 0, 333.333

      HELD BACK
      order  family  photo  size     quantity  reason
      1003   Cole    cy     11 x 14  2         the print doesn't fit between the paper's margins

      PACKING LIST
      batch  order  family  sealed  round  bin  placed  held  sheets
      -      1001   Ames    no      -      -    6       0     1-2, 5, 7-9
      -      1002   Berg    no      -      -    3       0     3-4, 6
      -      1003   Cole    no      -      -    0       2     -

      Sheets: 9 (0 sealed)
      Prints: 9 placed, 2 held back
      Waste: 213.25 square inches (26.5%)

      """,
    stderr: "impose: 2 prints are held back\n",
  }
}

test "a packing list with no rows is in the JSON, but not in the text" {
  orders = [order_of("1001", "Ames", [five_by_sevens("ann", 0)], batch: "3B")]
  parts = [
    `{"unit":"inches","sheet_width":10.62500,"sheet_height":7.50000,"sheets":[],"held_back":[],`,
    `"packing_list":[],"totals":{"sheets":0,"sealed_sheets":0,"prints":0,"held_back":0,`,
    `"waste":{"area":0.00,"percent":0.0}}}`,
  ]

  job = job_of(two_up_paper(bins: 10000), orders)
  expect run_job(job, "--json --packing-list") == CommandResult { stdout: parts.join("") + "\n" }
  expect run_job(job, "--packing-list") == run_job(job)
}
