// Jobs for the tests that run the whole command. The JSON is written here by hand, and not from the
// program's types, so that a test can get a file wrong, and notices if a field is renamed.

// The contents of the three files.
pub data Job { paper: Text, photos: Text, orders: Text }

// A job from the JSON of each photo and each order.
pub fn job_of(paper: Str, orders: [Text], photos: [Text] = pupils) -> Job {
  Job { paper, photos: list_of(photos), orders: list_of(orders) }
}

pub const example = Job { paper: example_paper, photos: example_photos, orders: example_orders }

const example_paper: Str = embed "../../example/paper.json"
const example_photos: Str = embed "../../example/photos.json"
const example_orders: Str = embed "../../example/orders.json"
pub const example_plan: Str = embed "../../example/plan.txt"

// Paper in inches, with the example's margin and gap.
pub fn paper_of(
  width: F64,
  height: F64,
  safe_inset: F64 = 0.125,
  min_resolution: Int? = none,
  bins: Int? = none,
) -> Text {
  object_of([
    quoted("unit", "inches"),
    bare("width", width),
    bare("height", height),
    bare("edge_margin", 0.25),
    bare("gap", 0.125),
    bare("safe_inset", safe_inset),
    min_resolution.map(floor => bare("min_resolution", floor)),
    bins.map(count => bare("bins", count)),
  ])
}

// Paper that holds one 8 x 10 to a sheet.
pub fn small_paper(min_resolution: Int? = none) -> Text {
  paper_of(8.5, 10.5, min_resolution: min_resolution)
}

// Paper that holds two 5 x 7s to a sheet.
pub fn two_up_paper(bins: Int? = none) -> Text { paper_of(10.625, 7.5, bins: bins) }

// The same paper as the example's.
pub fn large_paper(bins: Int? = none) -> Text { paper_of(12, 18, min_resolution: 150, bins: bins) }

// A face is its x, y, width and height.
pub fn photo_of(
  id: Str,
  width: Int,
  height: Int,
  faces: [(Int, Int, Int, Int)],
  family: Str? = none,
  class_picture: Bool? = none,
) -> Text {
  rectangles = faces.map(((x, y, across, down)) => object_of([
    bare("x", x),
    bare("y", y),
    bare("width", across),
    bare("height", down),
  ]))

  object_of([
    quoted("id", id),
    family.map(name => quoted("family", name)),
    class_picture.map(is_one => bare("class_picture", is_one)),
    bare("width", width),
    bare("height", height),
    bare("faces", list_of(rectangles)),
  ])
}

// A photo that suits an 8 x 10.
pub fn portrait(id: Str, family: Str? = none, class_picture: Bool? = none) -> Text {
  photo_of(id, 4000, 6000, [(1400, 900, 1200, 1600)], family, class_picture)
}

const pupils: List<Text> = [
  portrait("ann", "Ames"),
  portrait("bo", "Berg"),
  portrait("cy", "Cole"),
  portrait("di", "Diaz"),
  portrait("ed", "Egan"),
  portrait("flo", "Ford"),
  portrait("wim", "De Witt"),
]

// The faces are too far apart for an upright print.
pub const class_photo = photo_of(
  "class-3b",
  6000,
  4000,
  [(700, 1500, 300, 400), (5000, 1600, 300, 400)],
  class_picture: true,
)

// The face is 3 pixels from the edge, so an 8 x 10 can only use 192 x 240 pixels.
pub const bo_at_the_edge = photo_of("bo", 4000, 6000, [(3, 2000, 150, 200)], "Berg")

pub fn order_of(
  id: Str,
  family: Str,
  prints: [Text],
  sealed: Bool = false,
  batch: Str? = none,
  rush: Bool? = none,
) -> Text {
  object_of([
    quoted("id", id),
    quoted("family", family),
    batch.map(name => quoted("batch", name)),
    rush.map(is_rush => bare("rush", is_rush)),
    bare("sealed", sealed),
    bare("prints", list_of(prints)),
  ])
}

pub fn prints_of(photo: Str, width: F64, height: F64, quantity: Int) -> Text {
  object_of([
    quoted("photo", photo),
    bare("width", width),
    bare("height", height),
    bare("quantity", quantity),
  ])
}

pub fn five_by_sevens(photo: Str, quantity: Int) -> Text { prints_of(photo, 5, 7, quantity) }
pub fn eight_by_ten(photo: Str) -> Text { prints_of(photo, 8, 10, 1) }

// Too large for the small paper and the two-up paper.
pub fn too_large(photo: Str, quantity: Int) -> Text { prints_of(photo, 11, 14, quantity) }

// A field that's none is left out.
fn object_of(fields: [Text?]) -> Text { "\{{fields.filter_map(field => field).join(", ")}}" }
pub fn list_of(values: [Text]) -> Text { "[{values.join(", ")}]" }

// Nothing is escaped, so a test can write JSON's own escapes.
fn quoted(name: Str, value: Str) -> Text { bare(name, "\"{value}\"") }
fn bare<T: Shown>(name: Str, value: T) -> Text { "\"{name}\": {value}" }
