// Which photos a sealed order may have, and how its sheets are marked if it's short.
import server/scenarios { CommandResult }
import ../main { refusal, run_job }
import ./jobs {
  Job, bo_at_the_edge, class_photo, eight_by_ten, example, job_of, order_of, portrait, prints_of,
  small_paper, too_large,
}

with scenarios

test "a sealed order may have a class picture, and an open one an unmarked photo" {
  orders = [
    order_of("1001", "Ames", [prints_of("class-3b", 10, 8, 1)], sealed: true),
    order_of("1002", "Berg", [eight_by_ten("bo")], sealed: true),
    order_of("1003", "Cole", [eight_by_ten("cy")]),
  ]

  job = job_of(small_paper(), orders, [class_photo, portrait("cy"), bo_at_the_edge])
  expect run_job(job) == CommandResult {
    stdout: """
      Paper: 8.5 x 10.5 inches. Crops are in pixels.

      Sheet 1, SEALED for order 1001, waste 9.25 square inches (10.4%)
      order  family  photo     size    x     y     rotation  crop
      1001   Ames    class-3b  10 x 8  0.25  0.25  90        5000 x 4000 at 500, 0

      Sheet 2, SEALED for order 1002, waste 9.25 square inches (10.4%)
      order  family  photo  size    x     y     rotation  crop
      1002   Berg    bo     8 x 10  0.25  0.25  0         192 x 240 at 0, 1980 (zoomed in)

      Sheet 3, shared, waste 9.25 square inches (10.4%)
      order  family  photo  size    x     y     rotation  crop
      1003   Cole    cy     8 x 10  0.25  0.25  0         4000 x 5000 at 0, 418.75

      Sheets: 3 (2 sealed)
      Prints: 3 placed, 0 held back
      Waste: 27.75 square inches (10.4%)

      """,
  }
}

test "a sealed order for another family's photo is refused" {
  orders = example.orders.replace(`"ann", "width": 8`, `"bo", "width": 8`)
  expect run_job(Job { ..example, orders })
    == refusal("order 1001 is sealed, but asks for photo bo, which is another family's")
}

test "a sealed order for a portrait whose family was forgotten is refused" {
  orders = [order_of("1001", "Ames", [prints_of("bo", 8, 10, each(1, 0))], sealed: true)]
  job = job_of(small_paper(), orders, [portrait("bo")])
  expect run_job(job) == refusal(
    "order 1001 is sealed, but asks for photo bo, which has no family and isn't a class picture"
  )
}

test "a class picture with a family is refused, ordered or not" {
  photos = [portrait("ann", "Ames"), portrait("class-3b", "Ames", class_picture: true)]

  orders = [order_of("1001", "Ames", [eight_by_ten(each("ann", "class-3b"))], sealed: true)]
  job = job_of(small_paper(), orders, photos)
  expect run_job(job) == refusal(`photos: "[1]": can't have a family if class_picture is true`)
}

test "each sheet of a sealed order that's short says how many prints are held back" {
  photos = [portrait("ben", "Berg"), bo_at_the_edge, class_photo]
  short = [
    prints_of("ben", 8, 10, 2),
    prints_of("bo", 8, 10, 2),
    eight_by_ten("class-3b"),
    too_large("bo", 4),
  ]

  orders = [
    order_of("1001", "Berg", short, sealed: true),
    order_of("1002", "Berg", [eight_by_ten("ben")], sealed: true),
  ]

  job = job_of(small_paper(min_resolution: 150), orders, photos)
  expect run_job(job) == CommandResult {
    exit_code: 1,
    stdout: """
      Paper: 8.5 x 10.5 inches. Crops are in pixels.

      Sheet 1, SEALED for order 1001, INCOMPLETE (7 held back), waste 9.25 square inches (10.4%)
      order  family  photo  size    x     y     rotation  crop
      1001   Berg    ben    8 x 10  0.25  0.25  0         4000 x 5000 at 0, 418.75

      Sheet 2, SEALED for order 1001, INCOMPLETE (7 held back), waste 9.25 square inches (10.4%)
      order  family  photo  size    x     y     rotation  crop
      1001   Berg    ben    8 x 10  0.25  0.25  0         4000 x 5000 at 0, 418.75

      Sheet 3, SEALED for order 1002, waste 9.25 square inches (10.4%)
      order  family  photo  size    x     y     rotation  crop
      1002   Berg    ben    8 x 10  0.25  0.25  0         4000 x 5000 at 0, 418.75

      HELD BACK
      order  family  photo     size     quantity  reason
      1001   Berg    bo        8 x 10   2         the largest safe crop has too few pixels
      1001   Berg    class-3b  8 x 10   1         no crop keeps every face inside the safe box
      1001   Berg    bo        11 x 14  4         the print doesn't fit between the paper's margins

      Sheets: 3 (3 sealed)
      Prints: 3 placed, 7 held back
      Waste: 27.75 square inches (10.4%)

      """,
    stderr: "impose: 7 prints are held back\n",
  }
}

test "the JSON marks a short order's sealed sheet, but not a shared one" {
  photos = [portrait("ben", "Berg", class_picture: false)]
  fits = eight_by_ten("ben")
  orders = [
    order_of("1001", "Berg", [fits, too_large("ben", 3)], sealed: true),
    order_of("1002", "Berg", [fits, too_large("ben", 1)]),
  ]

  placed = `"family":"Berg","photo":"ben","width":8.00000,"height":10.00000,`
    + `"x":0.25000,"y":0.25000,"rotation":0,`
    + `"crop":{"x":0.000,"y":418.750,"width":4000.000,"height":5000.000},"zoomed":false`
  held = `"family":"Berg","photo":"ben","width":11.00000,"height":14.00000,`
  parts: List<Text> = [
    `{"unit":"inches","sheet_width":8.50000,"sheet_height":10.50000,"sheets":[`,
    `{"number":1,"sealed_for":"1001","missing":3,"waste":{"area":9.25,"percent":10.4},`,
    `"prints":[{"order":"1001",` + placed + "}]},",
    `{"number":2,"waste":{"area":9.25,"percent":10.4},`,
    `"prints":[{"order":"1002",` + placed + "}]}],",
    `"held_back":[{"order":"1001",` + held + `"quantity":3,"reason":"too_large"},`,
    `{"order":"1002",` + held + `"quantity":1,"reason":"too_large"}],`,
    `"totals":{"sheets":2,"sealed_sheets":1,"prints":2,"held_back":4,`,
    `"waste":{"area":18.50,"percent":10.4}}}`,
  ]

  job = job_of(small_paper(), orders, photos)
  expect run_job(job, "--json") == CommandResult {
    exit_code: 1,
    stdout: parts.join("") + "\n",
    stderr: "impose: 4 prints are held back\n",
  }
}
