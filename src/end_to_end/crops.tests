// Crops, and the prints that are held back for want of a safe or a sharp one.
import server/scenarios { CommandResult }
import ../main { run_job }
import ./jobs { bo_at_the_edge, eight_by_ten, job_of, order_of, photo_of, prints_of, small_paper }

with scenarios

test "a print that would be blurred is held back" {
  orders = [order_of("1002", "Berg", [eight_by_ten("bo")], sealed: true)]
  job = job_of(small_paper(min_resolution: 150), orders, [bo_at_the_edge])
  expect run_job(job) == CommandResult {
    exit_code: 1,
    stdout: """
      Paper: 8.5 x 10.5 inches. Crops are in pixels.

      HELD BACK
      order  family  photo  size    quantity  reason
      1002   Berg    bo     8 x 10  1         the largest safe crop has too few pixels

      Sheets: 0 (0 sealed)
      Prints: 0 placed, 1 held back
      Waste: 0 square inches (0.0%)

      """,
    stderr: "impose: 1 print is held back\n",
  }
}

test "the floor is in pixels to the inch, even on paper in centimeters" {
  paper = """
    \{"unit": "centimeters", "width": 21.32, "height": 26.4, "edge_margin": 0.5, "gap": 0.3,
     "safe_inset": 0.3, "min_resolution": 150}
    """

  faces = [(400, 400, 400, 500)]
  photos = [photo_of("at", 1200, 1500, faces), photo_of("under", 1199, 1500, faces)]
  prints = [prints_of("at", 20.32, 25.4, 1), prints_of("under", 20.32, 25.4, 2)]
  parts = [
    `{"unit":"centimeters","sheet_width":21.32000,"sheet_height":26.40000,"sheets":[`,
    `{"number":1,"waste":{"area":46.72,"percent":8.3},"prints":[`,
    `{"order":"7","family":"Diaz","photo":"at","width":20.32000,"height":25.40000,`,
    `"x":0.50000,"y":0.50000,"rotation":0,`,
    `"crop":{"x":0.000,"y":0.000,"width":1200.000,"height":1500.000},"zoomed":false}]}],`,
    `"held_back":[{"order":"7","family":"Diaz","photo":"under","width":20.32000,"height":25.40000,`,
    `"quantity":2,"reason":"low_resolution"}],`,
    `"totals":{"sheets":1,"sealed_sheets":0,"prints":1,"held_back":2,`,
    `"waste":{"area":46.72,"percent":8.3}}}`,
  ]

  job = job_of(paper, [order_of("7", "Diaz", prints)], photos)
  expect run_job(job, "--json") == CommandResult {
    exit_code: 1,
    stdout: parts.join("") + "\n",
    stderr: "impose: 2 prints are held back\n",
  }
}
