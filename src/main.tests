// These tests run the real main on a simulated machine.
import server/scenarios { CommandResult, run_command, start_command, write_file }

const paper_json: Str = embed "../example/paper.json"
const photos_json: Str = embed "../example/photos.json"
const orders_json: Str = embed "../example/orders.json"
const example_plan: Str = embed "../example/plan.txt"

fn with_example(scene: fn()) {
  files = [("paper", paper_json), ("photos", photos_json), ("orders", orders_json)]
  scenarios.run(main, autostart: false, files: files.map(x => (x.0, x.1.bytes)), scene)
}

test "the example's plan is printed, and its held print gives exit code 1" with scenarios {
  with_example(() => {
    expect run_command("paper photos orders") == CommandResult {
      exit_code: 1,
      stdout: example_plan,
      stderr: "impose: 1 print is held back\n",
    }
  })
}

const class_paper: Str = embed "../example/by_class/paper.json"
const class_orders: Str = embed "../example/by_class/orders.json"
const class_plan: Str = embed "../example/by_class/plan.txt"

test "the example with batches, bins and a packing list is printed" with scenarios {
  with_example(() => {
    write_file("paper", class_paper)
    write_file("orders", class_orders)
    expect run_command("--packing-list paper photos orders").stdout == class_plan
  })
}

test "--json prints the plan for another program" with scenarios {
  with_example(() => {
    write_file(
      "orders",
      """
        [\{"id": "7", "family": "Berg", "sealed": true, "prints": [
          \{"photo": "bo", "width": 5, "height": 7, "quantity": 1},
          \{"photo": "bo", "width": 20, "height": 30, "quantity": 2}]}]
        """,
    )
    parts = [
      `{"unit":"inches","sheet_width":12.00000,"sheet_height":18.00000,"sheets":[`,
      `{"number":1,"sealed_for":"7","missing":2,"waste":{"area":181.00,"percent":83.8},"prints":[`,
      `{"order":"7","family":"Berg","photo":"bo","width":5.00000,"height":7.00000,`,
      `"x":0.25000,"y":0.25000,"rotation":0,`,
      `"crop":{"x":0.000,"y":710.000,"width":3200.000,"height":4480.000},"zoomed":true}]}],`,
      `"held_back":[{"order":"7","family":"Berg","photo":"bo","width":20.00000,"height":30.00000,`,
      `"quantity":2,"reason":"too_large"}],`,
      `"totals":{"sheets":1,"sealed_sheets":1,"prints":1,"held_back":2,`,
      `"waste":{"area":181.00,"percent":83.8}}}`,
    ]
    expect run_command("--json paper photos orders") == CommandResult {
      exit_code: 1,
      stdout: parts.join("") + "\n",
      stderr: "impose: 2 prints are held back\n",
    }
  })
}

test "no orders make an empty plan" with scenarios {
  with_example(() => {
    write_file("orders", "[]")
    expect run_command("paper photos orders") == CommandResult {
      stdout: """
        Paper: 12 x 18 inches. Crops are in pixels.

        Sheets: 0 (0 sealed)
        Prints: 0 placed, 0 held back
        Waste: 0 square inches (0.0%)

        """,
    }
  })
}

// Expects a run with one file changed to print no plan, and just this message.
fn expect_refusal(file: Str, contents: Str, message: Str) {
  with_example(() => {
    write_file(file, contents)
    expect run_command("paper photos orders")
      == CommandResult { exit_code: 2, stderr: "impose: {message}\n" }
  })
}

test "a mistake in a file is refused, with its place" with scenarios {
  (file, from, to, message) = each(
    ("paper", "0.25", "6", "edge_margin leaves no room for prints"),
    ("paper", "0.25", "-1", `"edge_margin": must be 0 to 10000`),
    ("paper", "0.25", "0.123456", `"edge_margin": must have at most 5 digits after the point`),
    ("photos", "1400", "2801", `"[0]": has a face that reaches outside the photo`),
    ("photos", "family", "famly", `"[0]": line 2: famly isn't allowed here. Did you mean family?`),
    ("orders", `"sealed": true,`, "", `"[0].sealed": is needed`),
    ("orders", "1001", `a\nb`, `"[0].id": can't be blank or hold control characters`),
    ("orders", `"quantity": 2`, `"quantity": -2`, `"[0].prints[1].quantity": must be 0 to 1000000`),
  )
  original = match file {
    "paper" => paper_json
    "photos" => photos_json
    else => orders_json
  }

  expect_refusal(file, original.replace(from, to), "{file}: {message}")
}

test "a photo whose faces were never marked isn't taken to have none" with scenarios {
  expect_refusal(
    "photos",
    `[{"id": "ann", "width": 4, "height": 6}]`,
    `photos: "[0].faces": is needed`,
  )
}

test "a sealed order for another family's photo is refused" with scenarios {
  expect_refusal(
    "orders",
    orders_json.replace(`"ann", "width": 8`, `"bo", "width": 8`),
    "order 1001 is sealed, but asks for photo bo, which is another family's",
  )
}

test "each mistake in the orders gets a line" with scenarios {
  expect_refusal(
    "orders",
    orders_json.replace("1003", "1002").replace(`"bo"`, `"cy"`),
    "order 1002 asks for photo cy, which isn't listed\nimpose: order 1002 is listed more than once",
  )
}

test "a missing file or operand gives exit code 2" with scenarios {
  with_example(() => {
    expect run_command("paper photos x")
      == CommandResult { exit_code: 2, stderr: "impose: x: no such file or folder\n" }
    expect run_command("paper photos").exit_code == 2
  })
}

test "lost output gives exit code 3" with scenarios {
  with_example(() => {
    process = start_command("paper photos orders")
    process.close_output()
    expect process.wait_for_exit(1m) == 3
  })
}

// Paper that holds one 8 x 10 to a sheet.
const small_paper = """
  \{"unit": "inches", "width": 8.5, "height": 10.5, "edge_margin": 0.25, "gap": 0.125,
   "safe_inset": 0.125}
  """

// A photo that suits an 8 x 10. `labels` are its id, and any fields that say whose it is.
fn portrait(labels: Str) -> Text {
  """
    \{{labels}, "width": 4000, "height": 6000,
     "faces": [\{"x": 1400, "y": 900, "width": 1200, "height": 1600}]}
    """
}

const class_picture = """
  \{"id": "class-3b", "class_picture": true, "width": 6000, "height": 4000,
   "faces": [\{"x": 700, "y": 1500, "width": 300, "height": 400},
             \{"x": 5000, "y": 1600, "width": 300, "height": 400}]}
  """

// The face is 3 pixels from the edge, so an 8 x 10 can only use 192 x 240 pixels.
const bo_at_the_edge = """
  \{"id": "bo", "family": "Berg", "width": 4000, "height": 6000,
   "faces": [\{"x": 3, "y": 2000, "width": 150, "height": 200}]}
  """

fn order_of(id: Str, family: Str, sealed: Bool, prints: [Text]) -> Text {
  """
    \{"id": "{id}", "family": "{family}", "sealed": {sealed}, "prints": [{prints.join(", ")}]}
    """
}

fn prints_of(photo: Str, width: Str, height: Str, quantity: Int) -> Text {
  """
    \{"photo": "{photo}", "width": {width}, "height": {height}, "quantity": {quantity}}
    """
}

fn with_job(paper: Str, photos: [Text], orders: [Text], scene: fn()) {
  scenarios.run(main, autostart: false, () => {
    write_file("paper", paper)
    write_file("photos", "[{photos.join(", ")}]")
    write_file("orders", "[{orders.join(", ")}]")
    scene()
  })
}

test "a sealed order for a portrait whose family was forgotten is refused" with scenarios {
  orders = [order_of("1001", "Ames", true, [prints_of("bo", "8", "10", each(1, 0))])]
  with_job(small_paper, [portrait(`"id": "bo"`)], orders, () => {
    expect run_command("paper photos orders") == CommandResult {
      exit_code: 2,
      stderr: "impose: order 1001 is sealed, but asks for photo bo, "
        + "which has no family and isn't a class picture\n",
    }
  })
}

test "a class picture with a family is refused, ordered or not" with scenarios {
  photos = [
    portrait(`"id": "ann", "family": "Ames"`),
    portrait(`"id": "class-3b", "family": "Ames", "class_picture": true`),
  ]

  orders = [order_of("1001", "Ames", true, [prints_of(each("ann", "class-3b"), "8", "10", 1)])]
  with_job(small_paper, photos, orders, () => {
    expect run_command("paper photos orders") == CommandResult {
      exit_code: 2,
      stderr: `impose: photos: "[1]": can't have a family if class_picture is true` + "\n",
    }
  })
}

test "a sealed order may have a class picture, and an open one an unmarked photo" with scenarios {
  orders = [
    order_of("1001", "Ames", true, [prints_of("class-3b", "10", "8", 1)]),
    order_of("1002", "Berg", true, [prints_of("bo", "8", "10", 1)]),
    order_of("1003", "Cole", false, [prints_of("cy", "8", "10", 1)]),
  ]

  with_job(small_paper, [class_picture, portrait(`"id": "cy"`), bo_at_the_edge], orders, () => {
    expect run_command("paper photos orders") == CommandResult {
      stdout: """
        Paper: 8.5 x 10.5 inches. Crops are in pixels.

        Sheet 1, SEALED for order 1001, waste 9.25 square inches (10.4%)
        order  family  photo     size    x     y     rotation  crop
        1001   Ames    class-3b  10 x 8  0.25  0.25  90        5000 x 4000 at 500, 0

        Sheet 2, SEALED for order 1002, waste 9.25 square inches (10.4%)
        order  family  photo  size    x     y     rotation  crop
        1002   Berg    bo     8 x 10  0.25  0.25  0         192 x 240 at 0, 1980 (zoomed in)

        Sheet 3, shared, waste 9.25 square inches (10.4%)
        order  family  photo  size    x     y     rotation  crop
        1003   Cole    cy     8 x 10  0.25  0.25  0         4000 x 5000 at 0, 418.75

        Sheets: 3 (2 sealed)
        Prints: 3 placed, 0 held back
        Waste: 27.75 square inches (10.4%)

        """,
    }
  })
}

fn with_floor(paper: Str, floor: Str) -> Text {
  paper.replace("}", `, "min_resolution": ` + floor + "}")
}

test "a print that would be blurred is held back" with scenarios {
  orders = [order_of("1002", "Berg", true, [prints_of("bo", "8", "10", 1)])]
  with_job(with_floor(small_paper, "150"), [bo_at_the_edge], orders, () => {
    expect run_command("paper photos orders") == CommandResult {
      exit_code: 1,
      stdout: """
        Paper: 8.5 x 10.5 inches. Crops are in pixels.

        HELD BACK
        order  family  photo  size    quantity  reason
        1002   Berg    bo     8 x 10  1         the largest safe crop has too few pixels

        Sheets: 0 (0 sealed)
        Prints: 0 placed, 1 held back
        Waste: 0 square inches (0.0%)

        """,
      stderr: "impose: 1 print is held back\n",
    }
  })
}

test "the floor is a whole number from 0 to 10,000" with scenarios {
  (floor, message) = each(
    ("150.5", "must be a whole number"),
    ("-1", "must be 0 to 10000"),
    ("10001", "must be 0 to 10000"),
  )
  expect_refusal("paper", with_floor(small_paper, floor), `paper: "min_resolution": ` + message)
}

test "the floor is in pixels to the inch, even on paper in centimeters" with scenarios {
  paper = """
    \{"unit": "centimeters", "width": 21.32, "height": 26.4, "edge_margin": 0.5, "gap": 0.3,
     "safe_inset": 0.3, "min_resolution": 150}
    """

  rest = `"height": 1500, "faces": [{"x": 400, "y": 400, "width": 400, "height": 500}]}`
  photos = [`{"id": "at", "width": 1200, ` + rest, `{"id": "under", "width": 1199, ` + rest]
  prints = [prints_of("at", "20.32", "25.4", 1), prints_of("under", "20.32", "25.4", 2)]
  parts = [
    `{"unit":"centimeters","sheet_width":21.32000,"sheet_height":26.40000,"sheets":[`,
    `{"number":1,"waste":{"area":46.72,"percent":8.3},"prints":[`,
    `{"order":"7","family":"Diaz","photo":"at","width":20.32000,"height":25.40000,`,
    `"x":0.50000,"y":0.50000,"rotation":0,`,
    `"crop":{"x":0.000,"y":0.000,"width":1200.000,"height":1500.000},"zoomed":false}]}],`,
    `"held_back":[{"order":"7","family":"Diaz","photo":"under","width":20.32000,"height":25.40000,`,
    `"quantity":2,"reason":"low_resolution"}],`,
    `"totals":{"sheets":1,"sealed_sheets":0,"prints":1,"held_back":2,`,
    `"waste":{"area":46.72,"percent":8.3}}}`,
  ]

  with_job(paper, photos, [order_of("7", "Diaz", false, prints)], () => {
    expect run_command("--json paper photos orders") == CommandResult {
      exit_code: 1,
      stdout: parts.join("") + "\n",
      stderr: "impose: 2 prints are held back\n",
    }
  })
}

test "each sheet of a sealed order that's short says how many prints are held back" with scenarios {
  photos = [portrait(`"id": "ben", "family": "Berg"`), bo_at_the_edge, class_picture]
  short = [
    prints_of("ben", "8", "10", 2),
    prints_of("bo", "8", "10", 2),
    prints_of("class-3b", "8", "10", 1),
    prints_of("bo", "11", "14", 4),
  ]

  orders = [
    order_of("1001", "Berg", true, short),
    order_of("1002", "Berg", true, [prints_of("ben", "8", "10", 1)]),
  ]

  with_job(with_floor(small_paper, "150"), photos, orders, () => {
    expect run_command("paper photos orders") == CommandResult {
      exit_code: 1,
      stdout: """
        Paper: 8.5 x 10.5 inches. Crops are in pixels.

        Sheet 1, SEALED for order 1001, INCOMPLETE (7 held back), waste 9.25 square inches (10.4%)
        order  family  photo  size    x     y     rotation  crop
        1001   Berg    ben    8 x 10  0.25  0.25  0         4000 x 5000 at 0, 418.75

        Sheet 2, SEALED for order 1001, INCOMPLETE (7 held back), waste 9.25 square inches (10.4%)
        order  family  photo  size    x     y     rotation  crop
        1001   Berg    ben    8 x 10  0.25  0.25  0         4000 x 5000 at 0, 418.75

        Sheet 3, SEALED for order 1002, waste 9.25 square inches (10.4%)
        order  family  photo  size    x     y     rotation  crop
        1002   Berg    ben    8 x 10  0.25  0.25  0         4000 x 5000 at 0, 418.75

        HELD BACK
        order  family  photo     size     quantity  reason
        1001   Berg    bo        8 x 10   2         the largest safe crop has too few pixels
        1001   Berg    class-3b  8 x 10   1         no crop keeps every face inside the safe box
        1001   Berg    bo        11 x 14  4         the print doesn't fit between the paper's margins

        Sheets: 3 (3 sealed)
        Prints: 3 placed, 7 held back
        Waste: 27.75 square inches (10.4%)

        """,
      stderr: "impose: 7 prints are held back\n",
    }
  })
}

test "the JSON marks a short order's sealed sheet, but not a shared one" with scenarios {
  photos = [portrait(`"id": "ben", "family": "Berg", "class_picture": false`)]
  fits = prints_of("ben", "8", "10", 1)
  orders = [
    order_of("1001", "Berg", true, [fits, prints_of("ben", "11", "14", 3)]),
    order_of("1002", "Berg", false, [fits, prints_of("ben", "11", "14", 1)]),
  ]

  placed = `"family":"Berg","photo":"ben","width":8.00000,"height":10.00000,`
    + `"x":0.25000,"y":0.25000,"rotation":0,`
    + `"crop":{"x":0.000,"y":418.750,"width":4000.000,"height":5000.000},"zoomed":false`
  held = `"family":"Berg","photo":"ben","width":11.00000,"height":14.00000,`
  parts: List<Text> = [
    `{"unit":"inches","sheet_width":8.50000,"sheet_height":10.50000,"sheets":[`,
    `{"number":1,"sealed_for":"1001","missing":3,"waste":{"area":9.25,"percent":10.4},`,
    `"prints":[{"order":"1001",` + placed + "}]},",
    `{"number":2,"waste":{"area":9.25,"percent":10.4},`,
    `"prints":[{"order":"1002",` + placed + "}]}],",
    `"held_back":[{"order":"1001",` + held + `"quantity":3,"reason":"too_large"},`,
    `{"order":"1002",` + held + `"quantity":1,"reason":"too_large"}],`,
    `"totals":{"sheets":2,"sealed_sheets":1,"prints":2,"held_back":4,`,
    `"waste":{"area":18.50,"percent":10.4}}}`,
  ]

  with_job(small_paper, photos, orders, () => {
    expect run_command("--json paper photos orders") == CommandResult {
      exit_code: 1,
      stdout: parts.join("") + "\n",
      stderr: "impose: 4 prints are held back\n",
    }
  })
}

fn in_batch(batch: Str, order: Str) -> Text {
  order.replace(`"sealed"`, `"batch": "` + batch + `", "sealed"`)
}

test "if one order has a batch, each that has none is a mistake, even with no prints"
    with scenarios {
  orders = [
    order_of("1002", "Berg", false, []),
    in_batch("3B", order_of("1001", "Ames", false, [prints_of("ann", "5", "7", each(1, 0))])),
    order_of("1003", "Cole", true, [prints_of("cy", "5", "7", 1)]),
  ]

  with_job(small_paper, [portrait(`"id": "ann", "family": "Ames"`)], orders, () => {
    expect run_command("paper photos orders") == CommandResult {
      exit_code: 2,
      stderr: """
        impose: order 1003 asks for photo cy, which isn't listed
        impose: order 1002 has no batch, but other orders do
        impose: order 1003 has no batch, but other orders do

        """,
    }
  })
}

test "a batch is checked as an id is" with scenarios {
  order = in_batch(each("", " ", `3\nB`), order_of("1001", "Ames", false, []))
  expect_refusal(
    "orders",
    "[{order}]",
    `orders: "[0].batch": can't be blank or hold control characters`,
  )
}

// Paper that holds two 5 x 7s to a sheet.
const two_up_paper = """
  \{"unit": "inches", "width": 10.625, "height": 7.5, "edge_margin": 0.25, "gap": 0.125,
   "safe_inset": 0.125}
  """

const pupils: List<Text> = [
  portrait(`"id": "ann", "family": "Ames"`),
  portrait(`"id": "bo", "family": "Berg"`),
  portrait(`"id": "cy", "family": "Cole"`),
  portrait(`"id": "di", "family": "Diaz"`),
  portrait(`"id": "ed", "family": "Egan"`),
  portrait(`"id": "flo", "family": "Ford"`),
]

fn five_by_sevens(photo: Str, quantity: Int) -> Text { prints_of(photo, "5", "7", quantity) }

test "batches come as the file first names them, each with its sealed orders first" with scenarios {
  orders = [
    in_batch("4A", order_of("1001", "Ames", false, [five_by_sevens("ann", 0)])),
    in_batch("3B", order_of("1002", "Berg", false, [five_by_sevens("bo", 1)])),
    in_batch("4A", order_of("1003", "Cole", false, [five_by_sevens("cy", 1)])),
    in_batch("3B", order_of("1004", "Diaz", true, [five_by_sevens("di", 1)])),
    in_batch("3B", order_of("1005", "Egan", false, [five_by_sevens("ed", 1)])),
    in_batch("3b", order_of("1006", "Ford", false, [five_by_sevens("flo", 1)])),
  ]

  with_job(each("{two_up_paper}", with_bins(two_up_paper, "0")), pupils, orders, () => {
    expect run_command("paper photos orders") == CommandResult {
      stdout: """
        Paper: 10.625 x 7.5 inches. Crops are in pixels.

        Sheet 1, batch 4A, shared, waste 44.69 square inches (56.1%)
        order  family  photo  size   x     y     rotation  crop
        1003   Cole    cy     5 x 7  0.25  0.25  0         4000 x 5600 at 0, 200

        Sheet 2, batch 3B, SEALED for order 1004, waste 44.69 square inches (56.1%)
        order  family  photo  size   x     y     rotation  crop
        1004   Diaz    di     5 x 7  0.25  0.25  0         4000 x 5600 at 0, 200

        Sheet 3, batch 3B, shared, waste 9.69 square inches (12.2%)
        order  family  photo  size   x      y     rotation  crop
        1002   Berg    bo     5 x 7  0.25   0.25  0         4000 x 5600 at 0, 200
        1005   Egan    ed     5 x 7  5.375  0.25  0         4000 x 5600 at 0, 200

        Sheet 4, batch 3b, shared, waste 44.69 square inches (56.1%)
        order  family  photo  size   x     y     rotation  crop
        1006   Ford    flo    5 x 7  0.25  0.25  0         4000 x 5600 at 0, 200

        Sheets: 4 (1 sealed)
        Prints: 5 placed, 0 held back
        Waste: 143.75 square inches (45.1%)

        """,
    }
  })
}

fn with_bins(paper: Str, bins: Str) -> Text { paper.replace("}", `, "bins": ` + bins + "}") }

test "open orders that have a print placed take the bins, a round at a time" with scenarios {
  orders = [
    order_of("1001", "Ames", false, [five_by_sevens("ann", 1)]),
    order_of("1002", "Berg", false, [prints_of("bo", "11", "14", 1)]),
    order_of("1003", "Cole", true, [five_by_sevens("cy", 1)]),
    order_of("1004", "Diaz", false, [five_by_sevens("di", 2)]),
    order_of("1005", "Egan", false, [five_by_sevens("ed", 1)]),
  ]

  with_job(with_bins(two_up_paper, "2"), pupils, orders, () => {
    expect run_command("paper photos orders") == CommandResult {
      exit_code: 1,
      stdout: """
        Paper: 10.625 x 7.5 inches. Crops are in pixels.

        Sheet 1, SEALED for order 1003, waste 44.69 square inches (56.1%)
        order  family  photo  size   x     y     rotation  crop
        1003   Cole    cy     5 x 7  0.25  0.25  0         4000 x 5600 at 0, 200

        Sheet 2, shared, round 1, waste 9.69 square inches (12.2%)
        order  family  bin  photo  size   x      y     rotation  crop
        1001   Ames    1    ann    5 x 7  0.25   0.25  0         4000 x 5600 at 0, 200
        1004   Diaz    2    di     5 x 7  5.375  0.25  0         4000 x 5600 at 0, 200

        Sheet 3, shared, round 1, waste 44.69 square inches (56.1%)
        order  family  bin  photo  size   x     y     rotation  crop
        1004   Diaz    2    di     5 x 7  0.25  0.25  0         4000 x 5600 at 0, 200

        Sheet 4, shared, round 2, waste 44.69 square inches (56.1%)
        order  family  bin  photo  size   x     y     rotation  crop
        1005   Egan    1    ed     5 x 7  0.25  0.25  0         4000 x 5600 at 0, 200

        HELD BACK
        order  family  photo  size     quantity  reason
        1002   Berg    bo     11 x 14  1         the print doesn't fit between the paper's margins

        Sheets: 4 (1 sealed)
        Prints: 5 placed, 1 held back
        Waste: 143.75 square inches (45.1%)

        """,
      stderr: "impose: 1 print is held back\n",
    }
  })
}

test "the bins are a whole number from 0 to 10,000" with scenarios {
  (bins, message) = each(
    ("2.5", "must be a whole number"),
    ("-1", "must be 0 to 10000"),
    ("10001", "must be 0 to 10000"),
  )
  expect_refusal("paper", with_bins(two_up_paper, bins), `paper: "bins": ` + message)
}

fn too_large(photo: Str, quantity: Int) -> Text { prints_of(photo, "11", "14", quantity) }

const two_classes: List<Text> = [
  in_batch("3B", order_of("1001", "Ames", false, [five_by_sevens("ann", 1)])),
  in_batch("1A", order_of("1002", "Berg", false, [five_by_sevens("bo", 1), too_large("bo", 1)])),
  in_batch("3B", order_of("1003", "Cole", true, [five_by_sevens("cy", 1), too_large("cy", 3)])),
  in_batch("3B", order_of("1004", "Diaz", false, [five_by_sevens("di", 2)])),
  in_batch("1A", order_of("1005", "Egan", true, [too_large("ed", 2)])),
  in_batch("3B", order_of("1006", "Ford", false, [five_by_sevens("flo", 1)])),
  in_batch("1A", order_of("1007", "Gray", false, [])),
]

test "the packing list goes by batch, and has each order that asks for a print" with scenarios {
  with_job(with_bins(two_up_paper, "2"), pupils, two_classes, () => {
    expect run_command("--packing-list paper photos orders") == CommandResult {
      exit_code: 1,
      stdout: """
        Paper: 10.625 x 7.5 inches. Crops are in pixels.

        Sheet 1, batch 3B, SEALED for order 1003, INCOMPLETE (3 held back), waste 44.69 square inches (56.1%)
        order  family  photo  size   x     y     rotation  crop
        1003   Cole    cy     5 x 7  0.25  0.25  0         4000 x 5600 at 0, 200

        Sheet 2, batch 3B, shared, round 1, waste 9.69 square inches (12.2%)
        order  family  bin  photo  size   x      y     rotation  crop
        1001   Ames    1    ann    5 x 7  0.25   0.25  0         4000 x 5600 at 0, 200
        1004   Diaz    2    di     5 x 7  5.375  0.25  0         4000 x 5600 at 0, 200

        Sheet 3, batch 3B, shared, round 1, waste 44.69 square inches (56.1%)
        order  family  bin  photo  size   x     y     rotation  crop
        1004   Diaz    2    di     5 x 7  0.25  0.25  0         4000 x 5600 at 0, 200

        Sheet 4, batch 3B, shared, round 2, waste 44.69 square inches (56.1%)
        order  family  bin  photo  size   x     y     rotation  crop
        1006   Ford    1    flo    5 x 7  0.25  0.25  0         4000 x 5600 at 0, 200

        Sheet 5, batch 1A, shared, round 3, waste 44.69 square inches (56.1%)
        order  family  bin  photo  size   x     y     rotation  crop
        1002   Berg    1    bo     5 x 7  0.25  0.25  0         4000 x 5600 at 0, 200

        HELD BACK
        order  family  photo  size     quantity  reason
        1002   Berg    bo     11 x 14  1         the print doesn't fit between the paper's margins
        1003   Cole    cy     11 x 14  3         the print doesn't fit between the paper's margins
        1005   Egan    ed     11 x 14  2         the print doesn't fit between the paper's margins

        PACKING LIST
        batch  order  family  sealed  round  bin  placed  held  sheets
        3B     1001   Ames    no      1      1    1       0     2
        3B     1003   Cole    yes     -      -    1       3     1
        3B     1004   Diaz    no      1      2    2       0     2-3
        3B     1006   Ford    no      2      1    1       0     4
        1A     1002   Berg    no      3      1    1       1     5
        1A     1005   Egan    yes     -      -    0       2     -

        Sheets: 5 (1 sealed)
        Prints: 6 placed, 6 held back
        Waste: 188.44 square inches (47.3%)

        """,
      stderr: "impose: 6 prints are held back\n",
    }
  })
}

test "the JSON has the batches, the rounds, the bins and the packing list" with scenarios {
  parts = [
    `{"unit":"inches","sheet_width":10.62500,"sheet_height":7.50000,"sheets":[`,
    `{"number":1,"batch":"3B","sealed_for":"1003","missing":3,"waste":{"area":44.69,`,
    `"percent":56.1},"prints":[`,
    `{"order":"1003","family":"Cole","photo":"cy","width":5.00000,"height":7.00000,`,
    `"x":0.25000,"y":0.25000,"rotation":0,`,
    `"crop":{"x":0.000,"y":200.000,"width":4000.000,"height":5600.000},"zoomed":false}]},`,
    `{"number":2,"batch":"3B","round":1,"waste":{"area":9.69,"percent":12.2},"prints":[`,
    `{"order":"1001","family":"Ames","bin":1,"photo":"ann","width":5.00000,"height":7.00000,`,
    `"x":0.25000,"y":0.25000,"rotation":0,`,
    `"crop":{"x":0.000,"y":200.000,"width":4000.000,"height":5600.000},"zoomed":false},`,
    `{"order":"1004","family":"Diaz","bin":2,"photo":"di","width":5.00000,"height":7.00000,`,
    `"x":5.37500,"y":0.25000,"rotation":0,`,
    `"crop":{"x":0.000,"y":200.000,"width":4000.000,"height":5600.000},"zoomed":false}]},`,
    `{"number":3,"batch":"3B","round":1,"waste":{"area":44.69,"percent":56.1},"prints":[`,
    `{"order":"1004","family":"Diaz","bin":2,"photo":"di","width":5.00000,"height":7.00000,`,
    `"x":0.25000,"y":0.25000,"rotation":0,`,
    `"crop":{"x":0.000,"y":200.000,"width":4000.000,"height":5600.000},"zoomed":false}]},`,
    `{"number":4,"batch":"3B","round":2,"waste":{"area":44.69,"percent":56.1},"prints":[`,
    `{"order":"1006","family":"Ford","bin":1,"photo":"flo","width":5.00000,"height":7.00000,`,
    `"x":0.25000,"y":0.25000,"rotation":0,`,
    `"crop":{"x":0.000,"y":200.000,"width":4000.000,"height":5600.000},"zoomed":false}]},`,
    `{"number":5,"batch":"1A","round":3,"waste":{"area":44.69,"percent":56.1},"prints":[`,
    `{"order":"1002","family":"Berg","bin":1,"photo":"bo","width":5.00000,"height":7.00000,`,
    `"x":0.25000,"y":0.25000,"rotation":0,`,
    `"crop":{"x":0.000,"y":200.000,"width":4000.000,"height":5600.000},"zoomed":false}]}],`,
    `"held_back":[`,
    `{"order":"1002","family":"Berg","photo":"bo","width":11.00000,"height":14.00000,`,
    `"quantity":1,"reason":"too_large"},`,
    `{"order":"1003","family":"Cole","photo":"cy","width":11.00000,"height":14.00000,`,
    `"quantity":3,"reason":"too_large"},`,
    `{"order":"1005","family":"Egan","photo":"ed","width":11.00000,"height":14.00000,`,
    `"quantity":2,"reason":"too_large"}],`,
    `"packing_list":[`,
    `{"batch":"3B","order":"1001","family":"Ames","sealed":false,"round":1,"bin":1,"placed":1,`,
    `"held":0,"sheets":[2]},`,
    `{"batch":"3B","order":"1003","family":"Cole","sealed":true,"placed":1,"held":3,`,
    `"sheets":[1]},`,
    `{"batch":"3B","order":"1004","family":"Diaz","sealed":false,"round":1,"bin":2,"placed":2,`,
    `"held":0,"sheets":[2,3]},`,
    `{"batch":"3B","order":"1006","family":"Ford","sealed":false,"round":2,"bin":1,"placed":1,`,
    `"held":0,"sheets":[4]},`,
    `{"batch":"1A","order":"1002","family":"Berg","sealed":false,"round":3,"bin":1,"placed":1,`,
    `"held":1,"sheets":[5]},`,
    `{"batch":"1A","order":"1005","family":"Egan","sealed":true,"placed":0,"held":2,`,
    `"sheets":[]}],`,
    `"totals":{"sheets":5,"sealed_sheets":1,"prints":6,"held_back":6,"waste":{"area":188.44,`,
    `"percent":47.3}}}`,
  ]

  with_job(with_bins(two_up_paper, "2"), pupils, two_classes, () => {
    expect run_command("--json --packing-list paper photos orders") == CommandResult {
      exit_code: 1,
      stdout: parts.join("") + "\n",
      stderr: "impose: 6 prints are held back\n",
    }
  })
}

test "the packing list needs no batches or bins, and joins consecutive sheets" with scenarios {
  ames = [
    prints_of("ann", "8", "10", 2),
    prints_of("ann", "7", "9", 1),
    prints_of("ann", "6", "8", 3),
  ]
  orders = [
    order_of("1001", "Ames", false, ames),
    order_of("1002", "Berg", false, [prints_of("bo", "8", "10", 2), prints_of("bo", "7", "9", 1)]),
    order_of("1003", "Cole", false, [too_large("cy", 2)]),
  ]

  with_job(small_paper, pupils, orders, () => {
    expect run_command("--packing-list paper photos orders") == CommandResult {
      exit_code: 1,
      stdout: """
        Paper: 8.5 x 10.5 inches. Crops are in pixels.

        Sheet 1, shared, waste 9.25 square inches (10.4%)
        order  family  photo  size    x     y     rotation  crop
        1001   Ames    ann    8 x 10  0.25  0.25  0         4000 x 5000 at 0, 418.75

        Sheet 2, shared, waste 9.25 square inches (10.4%)
        order  family  photo  size    x     y     rotation  crop
        1001   Ames    ann    8 x 10  0.25  0.25  0         4000 x 5000 at 0, 418.75

        Sheet 3, shared, waste 9.25 square inches (10.4%)
        order  family  photo  size    x     y     rotation  crop
        1002   Berg    bo     8 x 10  0.25  0.25  0         4000 x 5000 at 0, 418.75

        Sheet 4, shared, waste 9.25 square inches (10.4%)
        order  family  photo  size    x     y     rotation  crop
        1002   Berg    bo     8 x 10  0.25  0.25  0         4000 x 5000 at 0, 418.75

        Sheet 5, shared, waste 26.25 square inches (29.4%)
        order  family  photo  size   x     y     rotation  crop
        1001   Ames    ann    7 x 9  0.25  0.25  0         4000 x 5142.857 at 0, 414.286

        Sheet 6, shared, waste 26.25 square inches (29.4%)
        order  family  photo  size   x     y     rotation  crop
        1002   Berg    bo     7 x 9  0.25  0.25  0         4000 x 5142.857 at 0, 414.286

        Sheet 7, shared, waste 41.25 square inches (46.2%)
        order  family  photo  size   x     y     rotation  crop
        1001   Ames    ann    6 x 8  0.25  0.25  0         4000 x 5333.333 at 0, 333.333

        Sheet 8, shared, waste 41.25 square inches (46.2%)
        order  family  photo  size   x     y     rotation  crop
        1001   Ames    ann    6 x 8  0.25  0.25  0         4000 x 5333.333 at 0, 333.333

        Sheet 9, shared, waste 41.25 square inches (46.2%)
        order  family  photo  size   x     y     rotation  crop
        1001   Ames    ann    6 x 8  0.25  0.25  0         4000 x 5333.333 at 0, 333.333

        HELD BACK
        order  family  photo  size     quantity  reason
        1003   Cole    cy     11 x 14  2         the print doesn't fit between the paper's margins

        PACKING LIST
        batch  order  family  sealed  round  bin  placed  held  sheets
        -      1001   Ames    no      -      -    6       0     1-2, 5, 7-9
        -      1002   Berg    no      -      -    3       0     3-4, 6
        -      1003   Cole    no      -      -    0       2     -

        Sheets: 9 (0 sealed)
        Prints: 9 placed, 2 held back
        Waste: 213.25 square inches (26.5%)

        """,
      stderr: "impose: 2 prints are held back\n",
    }
  })
}

test "a packing list with no rows is in the JSON, but not in the text" with scenarios {
  orders = [in_batch("3B", order_of("1001", "Ames", false, [five_by_sevens("ann", 0)]))]
  parts = [
    `{"unit":"inches","sheet_width":10.62500,"sheet_height":7.50000,"sheets":[],"held_back":[],`,
    `"packing_list":[],"totals":{"sheets":0,"sealed_sheets":0,"prints":0,"held_back":0,`,
    `"waste":{"area":0.00,"percent":0.0}}}`,
  ]

  with_job(with_bins(two_up_paper, "10000"), pupils, orders, () => {
    expect run_command("--json --packing-list paper photos orders")
      == CommandResult { stdout: parts.join("") + "\n" }
    expect run_command("--packing-list paper photos orders") == run_command("paper photos orders")
  })
}

fn with_rush(value: Str, order: Str) -> Text {
  order.replace(`"sealed"`, `"rush": ` + value + `, "sealed"`)
}

test "rush is true or false, and any other value refuses the job" with scenarios {
  (value, message) = each(
    (`"yes"`, "must be true or false"),
    (`"true"`, "must be true or false"),
    ("1", "must be true or false"),
    ("0", "must be true or false"),
    ("null", "is null"),
  )
  order = with_rush(value, order_of("1001", "Ames", false, []))
  expect_refusal("orders", "[{order}]", `orders: "[0].rush": ` + message)
}

test "a rush of false is the same as none" with scenarios {
  with_example(() => {
    write_file("orders", with_rush("false", orders_json))
    expect run_command("paper photos orders").stdout == example_plan
  })
}

fn rushed(order: Str) -> Text { with_rush("true", order) }

const rush_pupils: List<Text> = [
  portrait(`"id": "ann", "family": "Ames"`),
  portrait(`"id": "bo", "family": "Berg"`),
  portrait(`"id": "cy", "family": "Cole"`),
  portrait(`"id": "di", "family": "Dunn"`),
  portrait(`"id": "ed", "family": "Eng"`),
]

test "an open rush order comes even before a sealed one, on a sheet of its own" with scenarios {
  orders = [
    order_of("1001", "Ames", true, [prints_of("ann", "8", "10", 1)]),
    order_of("1002", "Berg", false, [five_by_sevens("bo", 2)]),
    rushed(order_of("1003", "Cole", false, [five_by_sevens("cy", 2)])),
  ]

  with_job(paper_json, rush_pupils, orders, () => {
    expect run_command("paper photos orders") == CommandResult {
      stdout: """
        Paper: 12 x 18 inches. Crops are in pixels.

        Sheet 1, RUSH, shared, waste 146 square inches (67.6%)
        order  family  photo  size   x      y     rotation  crop
        1003   Cole    cy     5 x 7  0.25   0.25  0         4000 x 5600 at 0, 200
        1003   Cole    cy     5 x 7  5.375  0.25  0         4000 x 5600 at 0, 200

        Sheet 2, SEALED for order 1001, waste 136 square inches (63.0%)
        order  family  photo  size    x     y     rotation  crop
        1001   Ames    ann    8 x 10  0.25  0.25  0         4000 x 5000 at 0, 418.75

        Sheet 3, shared, waste 146 square inches (67.6%)
        order  family  photo  size   x      y     rotation  crop
        1002   Berg    bo     5 x 7  0.25   0.25  0         4000 x 5600 at 0, 200
        1002   Berg    bo     5 x 7  5.375  0.25  0         4000 x 5600 at 0, 200

        Sheets: 3 (1 sealed)
        Prints: 5 placed, 0 held back
        Waste: 428 square inches (66.0%)

        """,
    }
  })
}

test "the JSON marks just the rush sheets, whose sealed orders come first" with scenarios {
  orders = [
    with_rush("false", order_of("1001", "Ames", true, [prints_of("ann", "8", "10", 1)])),
    rushed(order_of("1002", "Berg", false, [five_by_sevens("bo", 1)])),
    rushed(order_of("1003", "Cole", true, [
      prints_of("cy", "8", "10", 3),
      prints_of("cy", "16", "20", 2),
    ])),
    rushed(order_of("1004", "Dunn", false, [five_by_sevens("di", 1)])),
    order_of("1005", "Eng", false, [five_by_sevens("ed", 1)]),
  ]

  parts = [
    `{"unit":"inches","sheet_width":12.00000,"sheet_height":18.00000,"sheets":[`,
    `{"number":1,"rush":true,"sealed_for":"1003","missing":2,"waste":{"area":56.00,`,
    `"percent":25.9},"prints":[`,
    `{"order":"1003","family":"Cole","photo":"cy","width":8.00000,"height":10.00000,"x":0.25000,`,
    `"y":0.25000,"rotation":90,`,
    `"crop":{"x":0.000,"y":418.750,"width":4000.000,"height":5000.000},"zoomed":false},`,
    `{"order":"1003","family":"Cole","photo":"cy","width":8.00000,"height":10.00000,"x":0.25000,`,
    `"y":8.37500,"rotation":90,`,
    `"crop":{"x":0.000,"y":418.750,"width":4000.000,"height":5000.000},"zoomed":false}]},`,
    `{"number":2,"rush":true,"sealed_for":"1003","missing":2,"waste":{"area":136.00,`,
    `"percent":63.0},"prints":[`,
    `{"order":"1003","family":"Cole","photo":"cy","width":8.00000,"height":10.00000,"x":0.25000,`,
    `"y":0.25000,"rotation":0,`,
    `"crop":{"x":0.000,"y":418.750,"width":4000.000,"height":5000.000},"zoomed":false}]},`,
    `{"number":3,"rush":true,"waste":{"area":146.00,"percent":67.6},"prints":[`,
    `{"order":"1002","family":"Berg","photo":"bo","width":5.00000,"height":7.00000,"x":0.25000,`,
    `"y":0.25000,"rotation":0,`,
    `"crop":{"x":0.000,"y":200.000,"width":4000.000,"height":5600.000},"zoomed":false},`,
    `{"order":"1004","family":"Dunn","photo":"di","width":5.00000,"height":7.00000,"x":5.37500,`,
    `"y":0.25000,"rotation":0,`,
    `"crop":{"x":0.000,"y":200.000,"width":4000.000,"height":5600.000},"zoomed":false}]},`,
    `{"number":4,"sealed_for":"1001","waste":{"area":136.00,"percent":63.0},"prints":[`,
    `{"order":"1001","family":"Ames","photo":"ann","width":8.00000,"height":10.00000,"x":0.25000,`,
    `"y":0.25000,"rotation":0,`,
    `"crop":{"x":0.000,"y":418.750,"width":4000.000,"height":5000.000},"zoomed":false}]},`,
    `{"number":5,"waste":{"area":181.00,"percent":83.8},"prints":[`,
    `{"order":"1005","family":"Eng","photo":"ed","width":5.00000,"height":7.00000,"x":0.25000,`,
    `"y":0.25000,"rotation":0,`,
    `"crop":{"x":0.000,"y":200.000,"width":4000.000,"height":5600.000},"zoomed":false}]}],`,
    `"held_back":[`,
    `{"order":"1003","family":"Cole","photo":"cy","width":16.00000,"height":20.00000,`,
    `"quantity":2,"reason":"too_large"}],`,
    `"totals":{"sheets":5,"sealed_sheets":3,"prints":7,"held_back":2,"waste":{"area":655.00,`,
    `"percent":60.6}}}`,
  ]

  with_job(paper_json, rush_pupils, orders, () => {
    expect run_command("--json paper photos orders") == CommandResult {
      exit_code: 1,
      stdout: parts.join("") + "\n",
      stderr: "impose: 2 prints are held back\n",
    }
  })
}

test "rush orders have rounds of their own, and keep their rows in the packing list"
    with scenarios {
  orders = [
    order_of("1001", "Ames", false, [five_by_sevens("ann", 1)]),
    rushed(order_of("1002", "Berg", false, [five_by_sevens("bo", 1)])),
    rushed(order_of("1003", "Cole", false, [five_by_sevens("cy", 1)])),
    order_of("1004", "Dunn", false, [five_by_sevens("di", 2)]),
    rushed(order_of("1005", "Eng", false, [prints_of("ed", "8", "10", 1)])),
  ]

  with_job(with_bins(paper_json, "2"), rush_pupils, orders, () => {
    expect run_command("--packing-list paper photos orders") == CommandResult {
      stdout: """
        Paper: 12 x 18 inches. Crops are in pixels.

        Sheet 1, RUSH, shared, round 1, waste 146 square inches (67.6%)
        order  family  bin  photo  size   x      y     rotation  crop
        1002   Berg    1    bo     5 x 7  0.25   0.25  0         4000 x 5600 at 0, 200
        1003   Cole    2    cy     5 x 7  5.375  0.25  0         4000 x 5600 at 0, 200

        Sheet 2, RUSH, shared, round 2, waste 136 square inches (63.0%)
        order  family  bin  photo  size    x     y     rotation  crop
        1005   Eng     1    ed     8 x 10  0.25  0.25  0         4000 x 5000 at 0, 418.75

        Sheet 3, shared, round 3, waste 111 square inches (51.4%)
        order  family  bin  photo  size   x     y      rotation  crop
        1001   Ames    1    ann    5 x 7  0.25  0.25   90        4000 x 5600 at 0, 200
        1004   Dunn    2    di     5 x 7  0.25  5.375  90        4000 x 5600 at 0, 200
        1004   Dunn    2    di     5 x 7  0.25  10.5   90        4000 x 5600 at 0, 200

        PACKING LIST
        batch  order  family  sealed  round  bin  placed  held  sheets
        -      1001   Ames    no      3      1    1       0     3
        -      1002   Berg    no      1      1    1       0     1
        -      1003   Cole    no      1      2    1       0     1
        -      1004   Dunn    no      3      2    2       0     3
        -      1005   Eng     no      2      1    1       0     2

        Sheets: 3 (0 sealed)
        Prints: 6 placed, 0 held back
        Waste: 393 square inches (60.6%)

        """,
    }
  })
}

test "a batch's rush orders come before its others" with scenarios {
  orders = [
    in_batch("3B", order_of("1001", "Ames", false, [five_by_sevens("ann", 1)])),
    rushed(in_batch("3B", order_of("1002", "Berg", false, [prints_of("bo", "8", "10", 1)]))),
  ]

  parts = [
    `{"unit":"inches","sheet_width":12.00000,"sheet_height":18.00000,"sheets":[`,
    `{"number":1,"rush":true,"batch":"3B","round":1,"waste":{"area":136.00,"percent":63.0},`,
    `"prints":[`,
    `{"order":"1002","family":"Berg","bin":1,"photo":"bo","width":8.00000,"height":10.00000,`,
    `"x":0.25000,"y":0.25000,"rotation":0,`,
    `"crop":{"x":0.000,"y":418.750,"width":4000.000,"height":5000.000},"zoomed":false}]},`,
    `{"number":2,"batch":"3B","round":2,"waste":{"area":181.00,"percent":83.8},"prints":[`,
    `{"order":"1001","family":"Ames","bin":1,"photo":"ann","width":5.00000,"height":7.00000,`,
    `"x":0.25000,"y":0.25000,"rotation":0,`,
    `"crop":{"x":0.000,"y":200.000,"width":4000.000,"height":5600.000},"zoomed":false}]}],`,
    `"held_back":[],"packing_list":[`,
    `{"batch":"3B","order":"1001","family":"Ames","sealed":false,"round":2,"bin":1,"placed":1,`,
    `"held":0,"sheets":[2]},`,
    `{"batch":"3B","order":"1002","family":"Berg","sealed":false,"round":1,"bin":1,"placed":1,`,
    `"held":0,"sheets":[1]}],`,
    `"totals":{"sheets":2,"sealed_sheets":0,"prints":2,"held_back":0,"waste":{"area":317.00,`,
    `"percent":73.4}}}`,
  ]

  with_job(with_bins(paper_json, "1"), rush_pupils, orders, () => {
    expect run_command("--json --packing-list paper photos orders")
      == CommandResult { stdout: parts.join("") + "\n" }
  })
}

test "a rush order with nothing placed has no sheet and no bin" with scenarios {
  orders = [
    with_rush("false", order_of("1001", "Ames", false, [
      five_by_sevens("ann", 1),
      prints_of("ann", "16", "20", 1),
    ])),
    rushed(order_of("1002", "Berg", false, [prints_of("bo", "16", "20", 2)])),
    rushed(order_of("1003", "Cole", true, [five_by_sevens("cy", 0)])),
    order_of("1004", "Dunn", false, [five_by_sevens("di", 1)]),
  ]

  with_job(with_bins(paper_json, "2"), rush_pupils, orders, () => {
    expect run_command("--packing-list paper photos orders") == CommandResult {
      exit_code: 1,
      stdout: """
        Paper: 12 x 18 inches. Crops are in pixels.

        Sheet 1, shared, round 1, waste 146 square inches (67.6%)
        order  family  bin  photo  size   x      y     rotation  crop
        1001   Ames    1    ann    5 x 7  0.25   0.25  0         4000 x 5600 at 0, 200
        1004   Dunn    2    di     5 x 7  5.375  0.25  0         4000 x 5600 at 0, 200

        HELD BACK
        order  family  photo  size     quantity  reason
        1001   Ames    ann    16 x 20  1         the print doesn't fit between the paper's margins
        1002   Berg    bo     16 x 20  2         the print doesn't fit between the paper's margins

        PACKING LIST
        batch  order  family  sealed  round  bin  placed  held  sheets
        -      1001   Ames    no      1      1    1       1     1
        -      1002   Berg    no      -      -    0       2     -
        -      1004   Dunn    no      1      2    1       0     1

        Sheets: 1 (0 sealed)
        Prints: 2 placed, 3 held back
        Waste: 146 square inches (67.6%)

        """,
      stderr: "impose: 3 prints are held back\n",
    }
  })
}

test "a batch of rush orders comes before the others, but not in the packing list" with scenarios {
  orders = [
    in_batch("3B", order_of("1001", "Ames", false, [five_by_sevens("ann", 2)])),
    in_batch("3B", order_of("1002", "Berg", true, [prints_of("bo", "8", "10", 1)])),
    rushed(in_batch("Retakes", order_of("1003", "Cole", false, [five_by_sevens("cy", 1)]))),
    rushed(in_batch("Retakes", order_of("1004", "Dunn", true, [
      prints_of("di", "8", "10", 1),
      prints_of("di", "16", "20", 1),
    ]))),
  ]

  with_job(with_bins(paper_json, "24"), rush_pupils, orders, () => {
    expect run_command("--packing-list paper photos orders") == CommandResult {
      exit_code: 1,
      stdout: """
        Paper: 12 x 18 inches. Crops are in pixels.

        Sheet 1, RUSH, batch Retakes, SEALED for order 1004, INCOMPLETE (1 held back), waste 136 square inches (63.0%)
        order  family  photo  size    x     y     rotation  crop
        1004   Dunn    di     8 x 10  0.25  0.25  0         4000 x 5000 at 0, 418.75

        Sheet 2, RUSH, batch Retakes, shared, round 1, waste 181 square inches (83.8%)
        order  family  bin  photo  size   x     y     rotation  crop
        1003   Cole    1    cy     5 x 7  0.25  0.25  0         4000 x 5600 at 0, 200

        Sheet 3, batch 3B, SEALED for order 1002, waste 136 square inches (63.0%)
        order  family  photo  size    x     y     rotation  crop
        1002   Berg    bo     8 x 10  0.25  0.25  0         4000 x 5000 at 0, 418.75

        Sheet 4, batch 3B, shared, round 2, waste 146 square inches (67.6%)
        order  family  bin  photo  size   x      y     rotation  crop
        1001   Ames    1    ann    5 x 7  0.25   0.25  0         4000 x 5600 at 0, 200
        1001   Ames    1    ann    5 x 7  5.375  0.25  0         4000 x 5600 at 0, 200

        HELD BACK
        order  family  photo  size     quantity  reason
        1004   Dunn    di     16 x 20  1         the print doesn't fit between the paper's margins

        PACKING LIST
        batch    order  family  sealed  round  bin  placed  held  sheets
        3B       1001   Ames    no      2      1    2       0     4
        3B       1002   Berg    yes     -      -    1       0     3
        Retakes  1003   Cole    no      1      1    1       0     2
        Retakes  1004   Dunn    yes     -      -    1       1     1

        Sheets: 4 (2 sealed)
        Prints: 5 placed, 1 held back
        Waste: 599 square inches (69.3%)

        """,
      stderr: "impose: 1 print is held back\n",
    }
  })
}

const four_pupils: List<Text> = [
  portrait(`"id": "ann", "family": "Ames"`),
  portrait(`"id": "bo", "family": "Berg"`),
  portrait(`"id": "cy", "family": "Cole"`),
  portrait(`"id": "di", "family": "De Witt"`),
]

fn eight_by_ten(photo: Str) -> Text { prints_of(photo, "8", "10", 1) }

test "a rush order doesn't wait for another batch's ordinary one" with scenarios {
  orders = [
    rushed(in_batch("A", order_of("1001", "Ames", true, [eight_by_ten("ann")]))),
    in_batch("A", order_of("1002", "Berg", true, [eight_by_ten("bo")])),
    rushed(in_batch("B", order_of("1003", "Cole", true, [eight_by_ten("cy")]))),
    in_batch("B", order_of("1004", "De Witt", true, [eight_by_ten("di")])),
  ]

  waste = `"waste":{"area":136.00,"percent":63.0},`
  placed = `"width":8.00000,"height":10.00000,"x":0.25000,"y":0.25000,"rotation":0,`
    + `"crop":{"x":0.000,"y":418.750,"width":4000.000,"height":5000.000},"zoomed":false`
  parts: List<Text> = [
    `{"unit":"inches","sheet_width":12.00000,"sheet_height":18.00000,"sheets":[`,
    `{"number":1,"rush":true,"batch":"A","sealed_for":"1001",` + waste,
    `"prints":[{"order":"1001","family":"Ames","photo":"ann",` + placed + "}]},",
    `{"number":2,"rush":true,"batch":"B","sealed_for":"1003",` + waste,
    `"prints":[{"order":"1003","family":"Cole","photo":"cy",` + placed + "}]},",
    `{"number":3,"batch":"A","sealed_for":"1002",` + waste,
    `"prints":[{"order":"1002","family":"Berg","photo":"bo",` + placed + "}]},",
    `{"number":4,"batch":"B","sealed_for":"1004",` + waste,
    `"prints":[{"order":"1004","family":"De Witt","photo":"di",` + placed + "}]}],",
    `"held_back":[],"totals":{"sheets":4,"sealed_sheets":4,"prints":4,"held_back":0,`,
    `"waste":{"area":544.00,"percent":63.0}}}`,
  ]

  with_job(paper_json, four_pupils, orders, () => {
    expect run_command("--json paper photos orders")
      == CommandResult { stdout: parts.join("") + "\n" }
  })
}

test "the rush sheets and then the others go by batch, as the file first names them"
    with scenarios {
  orders = [
    in_batch("3B", order_of("1001", "Ames", false, [eight_by_ten("ann")])),
    rushed(in_batch("Room 4", order_of("1002", "Berg", false, [five_by_sevens("bo", 2)]))),
    rushed(in_batch("1A", order_of("1003", "Cole", true, [eight_by_ten("cy")]))),
    rushed(in_batch("3B", order_of("1004", "De Witt", false, [eight_by_ten("di")]))),
    in_batch("Room 4", order_of("1005", "Ames", true, [eight_by_ten("ann")])),
  ]

  with_job(with_bins(paper_json, "2"), four_pupils, orders, () => {
    expect run_command("--packing-list paper photos orders") == CommandResult {
      stdout: """
        Paper: 12 x 18 inches. Crops are in pixels.

        Sheet 1, RUSH, batch 3B, shared, round 1, waste 136 square inches (63.0%)
        order  family   bin  photo  size    x     y     rotation  crop
        1004   De Witt  1    di     8 x 10  0.25  0.25  0         4000 x 5000 at 0, 418.75

        Sheet 2, RUSH, batch Room 4, shared, round 2, waste 146 square inches (67.6%)
        order  family  bin  photo  size   x      y     rotation  crop
        1002   Berg    1    bo     5 x 7  0.25   0.25  0         4000 x 5600 at 0, 200
        1002   Berg    1    bo     5 x 7  5.375  0.25  0         4000 x 5600 at 0, 200

        Sheet 3, RUSH, batch 1A, SEALED for order 1003, waste 136 square inches (63.0%)
        order  family  photo  size    x     y     rotation  crop
        1003   Cole    cy     8 x 10  0.25  0.25  0         4000 x 5000 at 0, 418.75

        Sheet 4, batch 3B, shared, round 3, waste 136 square inches (63.0%)
        order  family  bin  photo  size    x     y     rotation  crop
        1001   Ames    1    ann    8 x 10  0.25  0.25  0         4000 x 5000 at 0, 418.75

        Sheet 5, batch Room 4, SEALED for order 1005, waste 136 square inches (63.0%)
        order  family  photo  size    x     y     rotation  crop
        1005   Ames    ann    8 x 10  0.25  0.25  0         4000 x 5000 at 0, 418.75

        PACKING LIST
        batch   order  family   sealed  round  bin  placed  held  sheets
        3B      1001   Ames     no      3      1    1       0     4
        3B      1004   De Witt  no      1      1    1       0     1
        Room 4  1002   Berg     no      2      1    2       0     2
        Room 4  1005   Ames     yes     -      -    1       0     5
        1A      1003   Cole     yes     -      -    1       0     3

        Sheets: 5 (2 sealed)
        Prints: 6 placed, 0 held back
        Waste: 690 square inches (63.9%)

        """,
    }
  })
}

test "a photo with no faces listed is printed, with a warning" with scenarios {
  photos: List<Text> = [
    `{"id": "ann", "family": "Ames", "width": 6000, "height": 4000, "faces": []}`,
  ]

  with_job(paper_json, photos, [order_of("1001", "Ames", true, [eight_by_ten("ann")])], () => {
    expect run_command("paper photos orders") == CommandResult {
      stdout: """
        Paper: 12 x 18 inches. Crops are in pixels.

        Sheet 1, SEALED for order 1001, waste 136 square inches (63.0%)
        order  family  photo  size    x     y     rotation  crop
        1001   Ames    ann    8 x 10  0.25  0.25  0         3200 x 4000 at 1400, 0

        Sheets: 1 (1 sealed)
        Prints: 1 placed, 0 held back
        Waste: 136 square inches (63.0%)

        """,
      stderr: "impose: warning: photo ann has no faces listed, so check its crop\n",
    }
  })
}

test "an open order gets another family's portrait, with a warning" with scenarios {
  prints = [eight_by_ten("bo"), prints_of("ann", "20", "30", 1)]
  parts = [
    `{"unit":"inches","sheet_width":12.00000,"sheet_height":18.00000,"sheets":[`,
    `{"number":1,"waste":{"area":136.00,"percent":63.0},"prints":[`,
    `{"order":"1001","family":"Ames","photo":"bo","width":8.00000,"height":10.00000,`,
    `"x":0.25000,"y":0.25000,"rotation":0,`,
    `"crop":{"x":0.000,"y":418.750,"width":4000.000,"height":5000.000},"zoomed":false}]}],`,
    `"held_back":[{"order":"1001","family":"Ames","photo":"ann","width":20.00000,`,
    `"height":30.00000,"quantity":1,"reason":"too_large"}],`,
    `"totals":{"sheets":1,"sealed_sheets":0,"prints":1,"held_back":1,`,
    `"waste":{"area":136.00,"percent":63.0}}}`,
  ]

  with_job(paper_json, four_pupils, [order_of("1001", "Ames", false, prints)], () => {
    expect run_command("--json paper photos orders") == CommandResult {
      exit_code: 1,
      stdout: parts.join("") + "\n",
      stderr: """
        impose: warning: order 1001 gets photo bo, which is another family's
        impose: 1 print is held back

        """,
    }
  })
}

// Jobs with three photos, so that lines often name the same one.
type PhotoNumber = Int where 0 <= it < 3
type FewCopies = Int where 0 <= it <= 2
type Family = ames | berg
type Mark = owned_by(Family) | of_class | unmarked
data DrawnPhoto { has_face: Bool, mark: Mark }
data DrawnLine { photo: PhotoNumber, is_too_large: Bool, quantity: FewCopies }
type DrawnLines = List<DrawnLine> where it.size <= 5
data DrawnOrder { family: Family, wants_seal: Bool, is_rush: Bool, lines: DrawnLines }
type DrawnOrders = List<DrawnOrder> where it.size <= 4

// Neither is in the order of the alphabet.
const photo_ids: List<Text> = ["cy", "ann lee", "bo"]
const order_ids: List<Text> = ["7", "3", "9", "1"]

fn DrawnLine.is_placed(self) -> Bool { @quantity > 0 and not @is_too_large }

fn DrawnPhoto.written(self, id: Str) -> Text {
  faces = if @has_face { `{"x": 180, "y": 280, "width": 40, "height": 40}` } else { "" }
  mark = match @mark {
    :owned_by(family) => `"family": "` + family.name + `",`
    :of_class => `"class_picture": true,`
    :unmarked => ""
  }

  """
    \{"id": "{id}", {mark} "width": 400, "height": 600, "faces": [{faces}]}
    """
}

// An order is sealed only if it may be, since the job would otherwise be refused.
fn DrawnOrder.written(self, id: Str, photos: [DrawnPhoto]) -> Text {
  prints = @lines.map(line => if line.is_too_large {
    too_large(photo_ids[line.photo], line.quantity)
  } else {
    five_by_sevens(photo_ids[line.photo], line.quantity)
  })

  marks = @lines.map(line => photos[line.photo].mark)
  is_sealed = @wants_seal and marks.all(mark => mark == :of_class or mark == :owned_by(@family))
  with_rush("{@is_rush}", order_of(id, @family.name, is_sealed, prints))
}

fn expected_warnings(photos: [DrawnPhoto], orders: [DrawnOrder]) -> List<Text> {
  var warnings = List<Text>()
  for number, photo in photos {
    is_printed =
      orders.any(order => order.lines.any(line => line.photo == number and line.is_placed()))
    if is_printed and not photo.has_face {
      warnings.push("photo {photo_ids[number]} has no faces listed, so check its crop")
    }
  }

  for at, order in orders {
    for line in order.lines {
      if line.is_placed()
          and photos[line.photo].mark is :owned_by(owner)
          and owner != order.family {
        warnings.push_unique(
          "order {order_ids[at]} gets photo {photo_ids[line.photo]}, which is another family's"
        )
      }
    }
  }

  warnings
}

test "any job gets just the warnings that its placed prints call for, before the held count" (
  photos: [DrawnPhoto; 3],
  orders: DrawnOrders,
  as_json: Bool,
) with scenarios {
  var messages = expected_warnings(photos, orders).map(warning => "impose: warning: {warning}\n")
  held = orders.flat_map(order => order.lines).filter(line => line.is_too_large)
  count = held.sum(line => line.quantity)
  if count > 0 {
    messages.push("impose: {count.with_noun("print is", "prints are")} held back\n")
  }

  written_photos = List.filled_by(photos.size, at => photos[at].written(photo_ids[at]))
  written_orders = List.filled_by(orders.size, at => orders[at].written(order_ids[at], photos))
  with_job(small_paper, written_photos, written_orders, () => {
    done = run_command(if as_json { "--json paper photos orders" } else { "paper photos orders" })
    expect done.stderr == messages.join("")
    expect done.exit_code == if count > 0 { 1 } else { 0 }
  })
}

test "a batch with a space after it isn't taken for another class" with scenarios {
  orders = [
    in_batch("3B", order_of("1001", "Ames", true, [eight_by_ten("ann")])),
    in_batch("1A", order_of("1002", "Berg", true, [eight_by_ten("bo")])),
    in_batch("3B ", order_of("1003", "Cole", true, [eight_by_ten("cy")])),
  ]

  with_job(paper_json, four_pupils, orders, () => {
    expect run_command("paper photos orders") == CommandResult {
      exit_code: 2,
      stderr: `impose: orders: "[2].batch": can't begin or end with a space` + "\n",
    }
  })
}

test "an id with a no-break space before it isn't taken for another order" with scenarios {
  orders = ["1001", `\u00a01001`].map(id => order_of(id, "Ames", true, [eight_by_ten("ann")]))
  with_job(paper_json, four_pupils, orders, () => {
    expect run_command("paper photos orders") == CommandResult {
      exit_code: 2,
      stderr: `impose: orders: "[1].id": can't begin or end with a space` + "\n",
    }
  })
}

// Unicode's white space, as JSON writes it: the spaces, and then the tab and the line breaks.
const spaces: List<Text> = [
  " ",
  `\u00a0`,
  `\u1680`,
  `\u2000`,
  `\u2001`,
  `\u2002`,
  `\u2003`,
  `\u2004`,
  `\u2005`,
  `\u2006`,
  `\u2007`,
  `\u2008`,
  `\u2009`,
  `\u200a`,
  `\u202f`,
  `\u205f`,
  `\u3000`,
]

const breaks: List<Text> = [`\t`, `\n`, `\u000b`, `\f`, `\r`, `\u0085`, `\u2028`, `\u2029`]

// Every field that holds a name.
table NameField | place: Str {
  photo_id      | `photos: "[0].id"`
  photo_family  | `photos: "[0].family"`
  order_id      | `orders: "[0].id"`
  order_family  | `orders: "[0].family"`
  batch         | `orders: "[0].batch"`
  line_photo    | `orders: "[0].prints[0].photo"`
}

// A job with one print, whose names are given by `name_in`.
fn with_names(name_in: fn(NameField) -> Text, scene: fn()) {
  photo = portrait("\"id\": \"{name_in(:photo_id)}\", \"family\": \"{name_in(:photo_family)}\"")
  prints = [eight_by_ten(name_in(:line_photo))]
  order = order_of(name_in(:order_id), name_in(:order_family), true, prints)
  with_job(paper_json, [photo], [in_batch(name_in(:batch), order)], scene)
}

test "no name may begin or end with any white space" with scenarios {
  (field, space) = (each(NameField.all), each(spaces + breaks))
  stray = each("{space}Núñez", "李{space}")
  with_names(
    other => if other == field { stray } else { "plain" },
    () => {
      expect run_command("paper photos orders") == CommandResult {
        exit_code: 2,
        stderr: "impose: {field.place}: can't begin or end with a space\n",
      }
    },
  )
}

// In UTF-8, à ends with the same byte as a no-break space. Malayalam can end a word with a joiner.
test "any name may have spaces inside it, and end with what isn't one" with scenarios {
  name = "De{each(spaces)}Witt" + each("", "à", `\u0d28\u0d4d\u200d`)
  with_names(
    _ => name,
    () => {
      done = run_command("paper photos orders")
      expect done.exit_code == 0 and done.stderr == ""
    },
  )
}
