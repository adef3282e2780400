// The warnings, compared with a model on generated jobs, and shown on two plain ones.
import server/scenarios { CommandResult }
import ../main { run_job }
import ./jobs {
  eight_by_ten, five_by_sevens, job_of, large_paper, order_of, photo_of, prints_of, small_paper,
  too_large,
}

with scenarios

// Jobs with three photos, so that lines often name the same one.
type PhotoNumber = Int where 0 <= it < 3
type FewCopies = Int where 0 <= it <= 2
type Family = ames | berg
type Mark = owned_by(Family) | of_class | unmarked
data DrawnPhoto { has_face: Bool, mark: Mark }
data DrawnLine { photo: PhotoNumber, is_too_large: Bool, quantity: FewCopies }
type DrawnLines = List<DrawnLine> where it.size <= 5
data DrawnOrder { family: Family, wants_seal: Bool, is_rush: Bool, lines: DrawnLines }
type DrawnOrders = List<DrawnOrder> where it.size <= 4

// Neither is in the order of the alphabet.
const photo_ids: List<Text> = ["cy", "ann lee", "bo"]
const order_ids: List<Text> = ["7", "3", "9", "1"]

fn DrawnLine.is_placed(self) -> Bool { @quantity > 0 and not @is_too_large }

fn DrawnPhoto.written(self, id: Str) -> Text {
  faces: List<(Int, Int, Int, Int)> = if @has_face { [(180, 280, 40, 40)] } else { [] }
  match @mark {
    :owned_by(family) => photo_of(id, 400, 600, faces, family.name)
    :of_class => photo_of(id, 400, 600, faces, class_picture: true)
    :unmarked => photo_of(id, 400, 600, faces)
  }
}

// An order is sealed only if it may be, since the job would otherwise be refused.
fn DrawnOrder.written(self, id: Str, photos: [DrawnPhoto]) -> Text {
  prints = @lines.map(line => if line.is_too_large {
    too_large(photo_ids[line.photo], line.quantity)
  } else {
    five_by_sevens(photo_ids[line.photo], line.quantity)
  })

  marks = @lines.map(line => photos[line.photo].mark)
  is_sealed = @wants_seal and marks.all(mark => mark == :of_class or mark == :owned_by(@family))
  order_of(id, @family.name, prints, sealed: is_sealed, rush: @is_rush)
}

fn expected_warnings(photos: [DrawnPhoto], orders: [DrawnOrder]) -> List<Text> {
  var warnings = List<Text>()
  for number, photo in photos {
    is_printed =
      orders.any(order => order.lines.any(line => line.photo == number and line.is_placed()))
    if is_printed and not photo.has_face {
      warnings.push("photo {photo_ids[number]} has no faces listed, so check its crop")
    }
  }

  for at, order in orders {
    for line in order.lines {
      if line.is_placed()
          and photos[line.photo].mark is :owned_by(owner)
          and owner != order.family {
        warnings.push_unique(
          "order {order_ids[at]} gets photo {photo_ids[line.photo]}, which is another family's"
        )
      }
    }
  }

  warnings
}

test "any job gets just the warnings that its placed prints call for, before the held count" (
  photos: [DrawnPhoto; 3],
  orders: DrawnOrders,
  as_json: Bool,
) {
  var messages = expected_warnings(photos, orders).map(warning => "impose: warning: {warning}\n")
  held = orders.flat_map(order => order.lines).filter(line => line.is_too_large)
  count = held.sum(line => line.quantity)
  if count > 0 {
    messages.push("impose: {count.with_noun("print is", "prints are")} held back\n")
  }

  written_photos = List.filled_by(photos.size, at => photos[at].written(photo_ids[at]))
  written_orders = List.filled_by(orders.size, at => orders[at].written(order_ids[at], photos))
  job = job_of(small_paper(), written_orders, written_photos)
  done = run_job(job, if as_json { "--json" } else { "" })
  expect done.stderr == messages.join("")
  expect done.exit_code == if count > 0 { 1 } else { 0 }
}

test "a photo with no faces listed is printed, with a warning" {
  photos = [photo_of("ann", 6000, 4000, [], "Ames")]
  orders = [order_of("1001", "Ames", [eight_by_ten("ann")], sealed: true)]
  job = job_of(large_paper(), orders, photos)
  expect run_job(job) == CommandResult {
    stdout: """
      Paper: 12 x 18 inches. Crops are in pixels.

      Sheet 1, SEALED for order 1001, waste 136 square inches (63.0%)
      order  family  photo  size    x     y     rotation  crop
      1001   Ames    ann    8 x 10  0.25  0.25  0         3200 x 4000 at 1400, 0

      Sheets: 1 (1 sealed)
      Prints: 1 placed, 0 held back
      Waste: 136 square inches (63.0%)

      """,
    stderr: "impose: warning: photo ann has no faces listed, so check its crop\n",
  }
}

test "an open order gets another family's portrait, with a warning" {
  prints = [eight_by_ten("bo"), prints_of("ann", 20, 30, 1)]
  parts = [
    `{"unit":"inches","sheet_width":12.00000,"sheet_height":18.00000,"sheets":[`,
    `{"number":1,"waste":{"area":136.00,"percent":63.0},"prints":[`,
    `{"order":"1001","family":"Ames","photo":"bo","width":8.00000,"height":10.00000,`,
    `"x":0.25000,"y":0.25000,"rotation":0,`,
    `"crop":{"x":0.000,"y":418.750,"width":4000.000,"height":5000.000},"zoomed":false}]}],`,
    `"held_back":[{"order":"1001","family":"Ames","photo":"ann","width":20.00000,`,
    `"height":30.00000,"quantity":1,"reason":"too_large"}],`,
    `"totals":{"sheets":1,"sealed_sheets":0,"prints":1,"held_back":1,`,
    `"waste":{"area":136.00,"percent":63.0}}}`,
  ]

  job = job_of(large_paper(), [order_of("1001", "Ames", prints)])
  expect run_job(job, "--json") == CommandResult {
    exit_code: 1,
    stdout: parts.join("") + "\n",
    stderr: """
      impose: warning: order 1001 gets photo bo, which is another family's
      impose: 1 print is held back

      """,
  }
}
