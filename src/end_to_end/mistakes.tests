// Mistakes that refuse a job. Those in a name are in names.tests, and those that would break a seal
// are in seals.tests.
import server/scenarios { CommandResult }
import ../main { refusal, run_job }
import ./jobs { Job, example, five_by_sevens, job_of, order_of, photo_of, portrait, small_paper }

with scenarios

// Paper with one optional field, whose value may be any JSON.
fn paper_with(field: Str, value: Str) -> Text {
  """
    \{"unit": "inches", "width": 8.5, "height": 10.5, "edge_margin": 0.25, "gap": 0.125,
     "safe_inset": 0.125, "{field}": {value}}
    """
}

test "a mistake in a file is refused, with its place" {
  (file, from, to, message) = each(
    ("paper", "0.25", "6", "edge_margin leaves no room for prints"),
    ("paper", "0.25", "-1", `"edge_margin": must be 0 to 10000`),
    ("paper", "0.25", "0.123456", `"edge_margin": must have at most 5 digits after the point`),
    ("photos", "1400", "2801", `"[0]": has a face that reaches outside the photo`),
    ("photos", "family", "famly", `"[0]": line 2: famly isn't allowed here. Did you mean family?`),
    ("orders", `"sealed": true,`, "", `"[0].sealed": is needed`),
    ("orders", "1001", `a\nb`, `"[0].id": can't be blank or hold control characters`),
    ("orders", `"quantity": 2`, `"quantity": -2`, `"[0].prints[1].quantity": must be 0 to 1000000`),
  )
  job = match file {
    "paper" => Job { ..example, paper: example.paper.replace(from, to) }
    "photos" => Job { ..example, photos: example.photos.replace(from, to) }
    else => Job { ..example, orders: example.orders.replace(from, to) }
  }

  expect run_job(job) == refusal("{file}: {message}")
}

test "a photo whose faces were never marked isn't taken to have none" {
  expect run_job(Job { ..example, photos: `[{"id": "ann", "width": 4, "height": 6}]` })
    == refusal(`photos: "[0].faces": is needed`)
}

test "a face outside its photo is refused, even if nobody orders that photo" {
  photos = [portrait("ann", "Ames"), photo_of("bo", 4000, 6000, [(2801, 900, 1200, 1600)], "Berg")]
  orders = [order_of("1001", "Ames", [five_by_sevens("ann", 1)], sealed: true)]
  expect run_job(job_of(small_paper(), orders, photos))
    == refusal(`photos: "[1]": has a face that reaches outside the photo`)
}

test "the floor is a whole number from 0 to 10,000" {
  (floor, message) = each(
    ("150.5", "must be a whole number"),
    ("-1", "must be 0 to 10000"),
    ("10001", "must be 0 to 10000"),
  )
  expect run_job(Job { ..example, paper: paper_with("min_resolution", floor) })
    == refusal(`paper: "min_resolution": ` + message)
}

test "the bins are a whole number from 0 to 10,000" {
  (bins, message) = each(
    ("2.5", "must be a whole number"),
    ("-1", "must be 0 to 10000"),
    ("10001", "must be 0 to 10000"),
  )
  expect run_job(Job { ..example, paper: paper_with("bins", bins) })
    == refusal(`paper: "bins": ` + message)
}

test "rush is true or false, and any other value refuses the job" {
  (value, message) = each(
    (`"yes"`, "must be true or false"),
    (`"true"`, "must be true or false"),
    ("1", "must be true or false"),
    ("0", "must be true or false"),
    ("null", "is null"),
  )
  orders =
    `[{"id": "1001", "family": "Ames", "rush": ` + value + `, "sealed": false, "prints": []}]`
  expect run_job(Job { ..example, orders }) == refusal(`orders: "[0].rush": ` + message)
}

test "a repeated id is refused, even on an order with no prints" {
  orders = [order_of("1001", "Ames", [five_by_sevens("ann", 1)]), order_of("1001", "Ames", [])]
  expect run_job(job_of(small_paper(), orders)) == refusal("order 1001 is listed more than once")
}

test "each mistake in the orders gets a line" {
  orders = example.orders.replace("1003", "1002").replace(`"bo"`, `"cy"`)
  expect run_job(Job { ..example, orders }) == CommandResult {
    exit_code: 2,
    stderr: """
      impose: order 1002 asks for photo cy, which isn't listed
      impose: order 1002 is listed more than once

      """,
  }
}

test "if one order has a batch, each that has none is a mistake, even with no prints" {
  orders = [
    order_of("1002", "Berg", []),
    order_of("1001", "Ames", [five_by_sevens("ann", each(1, 0))], batch: "3B"),
    order_of("1003", "Cole", [five_by_sevens("cy", 1)], sealed: true),
  ]

  job = job_of(small_paper(), orders, [portrait("ann", "Ames")])
  expect run_job(job) == CommandResult {
    exit_code: 2,
    stderr: """
      impose: order 1003 asks for photo cy, which isn't listed
      impose: order 1002 has no batch, but other orders do
      impose: order 1003 has no batch, but other orders do

      """,
  }
}
