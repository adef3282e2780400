// Packs rectangles onto as few sheets as it can. It knows nothing of photos, orders or margins.
import ./exhaustive
import ./layout { Block, Effort, Piece, Shape }

pub data Demand { shape: Shape, count: Int } where count > 0

// One layout, and the number of sheets that use it. A block's `piece` is the index of its demand.
pub data Run { blocks: List<Block>, sheets: Int }

// A search ends at whichever limit comes first. The steps take about half a second.
const search_steps = 150_000_000
const search_rounds = 30

// Places exactly what's demanded. Every shape has to fit on the sheet, one way or the other.
//
// A small demand takes the fewest sheets that straight cuts allow.
pub fn pack(sheet: Shape, demands: [Demand]) -> List<Run> {
  // The search's layout is only given up to save a sheet.
  claim result == search_both_ways(sheet, demands)
    or sheet_count(result) < sheet_count(search_both_ways(sheet, demands))

  runs = search_both_ways(sheet, demands)
  wanted = demands.map(demand => demand.count)
  if not exhaustive.is_small_enough(wanted) or is_unbeatable(runs, sheet, demands) { return runs }

  shapes = demands.map(demand => demand.shape)
  fewer = exhaustive.pack(sheet, shapes, wanted, sheet_count(runs) - 1) else return runs
  fewer.map(blocks => Run { blocks, sheets: 1 })
}

// A search favors rows over columns, so it's made with the sheet each way round.
fn search_both_ways(sheet: Shape, demands: [Demand]) -> List<Run> {
  runs = search(sheet, demands)
  if is_unbeatable(runs, sheet, demands) { return runs }

  sideways = search(sheet.turned(), demands)
  if sheet_count(runs) <= sheet_count(sideways) { return runs }
  sideways.map(run => Run { ..run, blocks: run.blocks.map(block => block.transposed()) })
}

// Filling each sheet as full as possible uses up the handy small pieces, and leaves the awkward
// ones to waste the last sheets. So the whole demand is packed many times, and the pieces that
// ended up on wasteful sheets are worth more the next time (sequential value correction).
fn search(sheet: Shape, demands: [Demand]) -> List<Run> {
  var pieces =
    demands.map(demand => Piece { shape: demand.shape, value: share(demand.shape, sheet) })
  var no_effort = Effort { steps: 0 }, effort = Effort { steps: search_steps }
  var best = pack_once(sheet, demands, pieces, edit no_effort)
  for _ in 0..search_rounds {
    if effort.is_spent() or is_unbeatable(best, sheet, demands) { break }
    runs = pack_once(sheet, demands, pieces, edit effort)
    correct_values(edit pieces, runs, demands)
    if sheet_count(runs) < sheet_count(best) { best = runs }
  }

  best
}

fn share(shape: Shape, sheet: Shape) -> F64 { F64(shape.area()) / F64(sheet.area()) }

// Whether one sheet fewer would have less area than the pieces.
fn is_unbeatable(runs: [Run], sheet: Shape, demands: [Demand]) -> Bool {
  needed = demands.sum(demand => i128(demand.shape.area()) * demand.count)
  i128(sheet.area()) * (sheet_count(runs) - 1) < needed
}

// Shares out each sheet among its pieces in proportion to their values, and sets each value to
// the share of a sheet that a copy of that piece cost on average.
fn correct_values(edit pieces: List<Piece>, runs: [Run], demands: [Demand]) {
  var costs = List.filled(pieces.size, 0.0)
  for run in runs {
    sheet_value = run.blocks.sum(block => F64(block.count()) * pieces[block.piece].value)
    for block in run.blocks {
      costs[block.piece] += F64(block.count() * run.sheets) * pieces[block.piece].value
        / sheet_value
    }
  }

  for index, demand in demands { pieces[index].value = costs[index] / F64(demand.count) }
}

// Finds a valuable layout, repeats it as often as the demand allows, and goes on with what's left.
fn pack_once(sheet: Shape, demands: [Demand], pieces: [Piece], edit effort: Effort) -> List<Run> {
  var wanted = demands.map(demand => demand.count), runs = List<Run>()
  while wanted.any(count => count > 0) {
    blocks = layout.fill(sheet, pieces, wanted, edit effort)
    counts = count_pieces(blocks)
    sheets = counts.map((piece, count) => wanted[piece] / count).min()
      else panic("every shape fits on an empty sheet")
    for piece, count in counts { wanted[piece] -= count * sheets }
    runs.push(Run { blocks, sheets })
  }

  runs
}

fn count_pieces(blocks: [Block]) -> Map<Size, Int> {
  var counts = Map<Size, Int>()
  for block in blocks { counts.get_or_insert(block.piece, 0) += block.count() }
  counts
}

fn sheet_count(runs: [Run]) -> Int { runs.sum(run => run.sheets) }
