// Crops, and the prints that are held back for want of a safe or a sharp one.
import server/scenarios { CommandResult }
import ../main { run_job }
import ./jobs {
  bo_at_the_edge, eight_by_ten, job_of, order_of, paper_of, photo_of, prints_of, small_paper,
}

with scenarios

test "a face may touch the safe box's edge, but not cross it" {
  photos = [
    photo_of("touch", 4000, 6000, [(125, 500, 1000, 1000), (2875, 4250, 1000, 1000)], "Ames"),
    photo_of("over", 4000, 6000, [(125, 500, 1000, 1000), (2875, 4251, 1000, 1000)], "Ames"),
    photo_of("near", 4000, 6000, [(100, 2500, 1000, 1000)], "Ames"),
    photo_of("edge", 4000, 6000, [(0, 2500, 1000, 1000)], "Ames"),
  ]

  prints = ["touch", "over", "near", "edge"].map(photo => eight_by_ten(photo))
  job = job_of(paper_of(12, 18, safe_inset: 0.25), [order_of("1001", "Ames", prints)], photos)
  expect run_job(job) == CommandResult {
    exit_code: 1,
    stdout: """
      Paper: 12 x 18 inches. Crops are in pixels.

      Sheet 1, shared, waste 56 square inches (25.9%)
      order  family  photo  size    x     y      rotation  crop
      1001   Ames    touch  8 x 10  0.25  0.25   90        4000 x 5000 at 0, 375
      1001   Ames    near   8 x 10  0.25  8.375  90        3200 x 4000 at 0, 1000 (zoomed in)

      HELD BACK
      order  family  photo  size    quantity  reason
      1001   Ames    over   8 x 10  1         no crop keeps every face inside the safe box
      1001   Ames    edge   8 x 10  1         no crop keeps every face inside the safe box

      Sheets: 1 (0 sealed)
      Prints: 2 placed, 2 held back
      Waste: 56 square inches (25.9%)

      """,
    stderr: "impose: 2 prints are held back\n",
  }
}

test "a print that would be blurred is held back" {
  orders = [order_of("1002", "Berg", [eight_by_ten("bo")], sealed: true)]
  job = job_of(small_paper(min_resolution: 150), orders, [bo_at_the_edge])
  expect run_job(job) == CommandResult {
    exit_code: 1,
    stdout: """
      Paper: 8.5 x 10.5 inches. Crops are in pixels.

      HELD BACK
      order  family  photo  size    quantity  reason
      1002   Berg    bo     8 x 10  1         the largest safe crop has too few pixels

      Sheets: 0 (0 sealed)
      Prints: 0 placed, 1 held back
      Waste: 0 square inches (0.0%)

      """,
    stderr: "impose: 1 print is held back\n",
  }
}

test "the floor is in pixels to the inch, even on paper in centimeters" {
  paper = """
    \{"unit": "centimeters", "width": 21.32, "height": 26.4, "edge_margin": 0.5, "gap": 0.3,
     "safe_inset": 0.3, "min_resolution": 150}
    """

  faces = [(400, 400, 400, 500)]
  photos = [photo_of("at", 1200, 1500, faces), photo_of("under", 1199, 1500, faces)]
  prints = [prints_of("at", 20.32, 25.4, 1), prints_of("under", 20.32, 25.4, 2)]
  parts = [
    `{"unit":"centimeters","sheet_width":21.32000,"sheet_height":26.40000,"sheets":[`,
    `{"number":1,"waste":{"area":46.72,"percent":8.3},"prints":[`,
    `{"order":"7","family":"Diaz","photo":"at","width":20.32000,"height":25.40000,`,
    `"x":0.50000,"y":0.50000,"rotation":0,`,
    `"crop":{"x":0.000,"y":0.000,"width":1200.000,"height":1500.000},"zoomed":false}]}],`,
    `"held_back":[{"order":"7","family":"Diaz","photo":"under","width":20.32000,"height":25.40000,`,
    `"quantity":2,"reason":"low_resolution"}],`,
    `"totals":{"sheets":1,"sealed_sheets":0,"prints":1,"held_back":2,`,
    `"waste":{"area":46.72,"percent":8.3}}}`,
  ]

  job = job_of(paper, [order_of("7", "Diaz", prints)], photos)
  expect run_job(job, "--json") == CommandResult {
    exit_code: 1,
    stdout: parts.join("") + "\n",
    stderr: "impose: 2 prints are held back\n",
  }
}

test "on paper in millimeters, a print at the floor is made, and one with a pixel less is held" {
  paper = """
    \{"unit": "millimeters", "width": 210, "height": 297, "edge_margin": 5, "gap": 2,
     "safe_inset": 2, "min_resolution": 300}
    """

  faces = [(400, 500, 400, 500)]
  photos = [photo_of("at", 1200, 1800, faces, "Ames"), photo_of("under", 1199, 1800, faces, "Ames")]
  prints = [prints_of("at", 101.6, 152.4, 1), prints_of("under", 101.6, 152.4, 1)]
  job = job_of(paper, [order_of("1001", "Ames", prints, sealed: true)], photos)
  expect run_job(job) == CommandResult {
    exit_code: 1,
    stdout: """
      Paper: 210 x 297 millimeters. Crops are in pixels.

      Sheet 1, SEALED for order 1001, INCOMPLETE (1 held back), waste 46886.16 square millimeters (75.2%)
      order  family  photo  size           x  y  rotation  crop
      1001   Ames    at     101.6 x 152.4  5  5  0         1200 x 1800 at 0, 0

      HELD BACK
      order  family  photo  size           quantity  reason
      1001   Ames    under  101.6 x 152.4  1         the largest safe crop has too few pixels

      Sheets: 1 (1 sealed)
      Prints: 1 placed, 1 held back
      Waste: 46886.16 square millimeters (75.2%)

      """,
    stderr: "impose: 1 print is held back\n",
  }
}
