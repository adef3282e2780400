// Finds the fewest sheets for a small number of pieces, by trying all that straight cuts allow.
//
// A straight cut parts a layout into two smaller ones. So the layouts for any selection of the
// pieces come from joining those of two smaller selections, side by side or one above the other.
import ./layout { Block, Shape }

// The work grows steeply with both of these.
const most_pieces = 16
const most_shapes = 3

pub fn is_small_enough(wanted: [Int]) -> Bool {
  wanted.size <= most_shapes and wanted.sum() <= most_pieces
}

// Some of the pieces, as a number with a digit for each shape that says how many are taken. Taking
// `part` out of `whole` leaves `whole - part`.
type Selection = Size

// Pieces that lie together, and the rectangle that they take up.
data Cluster { bounds: Shape, blocks: List<Block> }

// The clusters of one selection that could be of use. They fit on the sheet, take up no more than
// `most_area`, and none fits inside another's bounds.
type Clusters { sheet: Shape, most_area: i128, all: List<Cluster> = [] }

// Returns a layout for each of the fewest sheets that hold `wanted[i]` of shape i, or none if that
// takes more than `most_sheets`.
pub fn pack(sheet: Shape, shapes: [Shape], wanted: [Int], most_sheets: Int) -> List<List<Block>>? {
  require shapes.size == wanted.size, is_small_enough(wanted)

  spare_area = i128(sheet.area()) * most_sheets - area_of(shapes, wanted)
  clusters = clusters_by_selection(sheet, shapes, wanted, spare_area)
  parts = try fewest_parts(clusters, wanted)
  if parts.size > most_sheets { return none }
  parts.map(part => clusters[part].all[0].blocks)
}

// No cluster may waste more than `spare_area`. Most would, so that saves most of the work.
fn clusters_by_selection(
  sheet: Shape,
  shapes: [Shape],
  wanted: [Int],
  spare_area: i128,
) -> List<Clusters> {
  var found = List<Clusters>()
  for whole in 0..selection_count(wanted) {
    counts = counts_in(whole, wanted)
    var clusters = Clusters { sheet, most_area: area_of(shapes, counts) + spare_area }
    if counts.sum() == 1 and counts.find(1) is some(piece) {
      for shape in [shapes[piece], shapes[piece].turned()] {
        if clusters.has_use_for(shape.width, shape.height) {
          clusters.add(shape, [Block { piece, shape, x: 0, y: 0, columns: 1, rows: 1 }])
        }
      }
    }

    // It makes no difference to the bounds which of two parts comes first.
    for part in parts_of(whole, wanted) {
      if part > whole - part { break }
      for first in found[whole - part].all {
        for second in found[part].all { clusters.join(first, second) }
      }
    }

    found.push(clusters)
  }

  found
}

// Divides all the pieces into the fewest selections that have a cluster.
fn fewest_parts(clusters: [Clusters], wanted: [Int]) -> List<Selection>? {
  var best: List<List<Selection>?> = [some([])]
  for whole in 1..clusters.size {
    var fewest: List<Selection>? = none
    for part in parts_of(whole, wanted) {
      if clusters[part].all.is_empty() { continue }
      rest = best[whole - part] else continue
      if fewest is some(other) and other.size <= rest.size + 1 { continue }
      fewest = rest + [part]
    }

    best.push(fewest)
  }

  best[clusters.size - 1]
}

fn area_of(shapes: [Shape], counts: [Int]) -> i128 {
  var area: i128 = 0
  for index, shape in shapes { area += i128(shape.area()) * counts[index] }
  area
}

fn selection_count(wanted: [Int]) -> Size {
  var count = 1
  for most in wanted { count *= most + 1 }
  count
}

fn counts_in(selection: Selection, wanted: [Int]) -> List<Int> {
  List.filled_by(
    wanted.size,
    shape => selection / selection_count(wanted[..shape]) % (wanted[shape] + 1),
  )
}

// The selections that can be taken out of `whole`, rising. They include it, but not the empty one.
fn parts_of(whole: Selection, wanted: [Int]) -> List<Selection> {
  var parts: List<Selection> = [0]
  for shape, count in counts_in(whole, wanted) {
    one_piece = selection_count(wanted[..shape])
    earlier = parts.size
    for at in 0..earlier * count { parts.push(parts[at] + one_piece) }
  }

  parts.split_off(1)
}

// Tries the second cluster to the right of the first, and below it.
fn Clusters.join(edit self, first: Cluster, second: Cluster) {
  for (x, y) in [(Int(first.bounds.width), 0), (0, Int(first.bounds.height))] {
    width = max(first.bounds.width, x + second.bounds.width)
    height = max(first.bounds.height, y + second.bounds.height)
    if not @has_use_for(width, height) { continue }
    moved = second.blocks.map(block => Block { ..block, x: x + block.x, y: y + block.y })
    @add(Shape { width, height }, first.blocks + moved)
  }
}

fn Clusters.has_use_for(self, width: Int, height: Int) -> Bool {
  width <= @sheet.width
    and height <= @sheet.height
    and width * height <= @most_area
    and not @all.any(other => other.bounds.width <= width and other.bounds.height <= height)
}

fn Clusters.add(edit self, bounds: Shape, take blocks: List<Block>) {
  @all.retain(other => other.bounds.width < bounds.width or other.bounds.height < bounds.height)
  @all.push(Cluster { bounds, blocks })
}
