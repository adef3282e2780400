// Packs rectangles onto as few sheets as it can. It knows nothing of photos, orders or margins.
import ./layout { Block, Effort, Piece, Shape }

pub data Demand { shape: Shape, count: Int } where count > 0

// One layout, and the number of sheets that use it. A block's `piece` is the index of its demand.
pub data Run { blocks: List<Block>, sheets: Int }

// About a second of searching.
const search_steps = 300_000_000

// Places exactly what's demanded. Every shape has to fit on the sheet, one way or the other.
pub fn pack(sheet: Shape, demands: [Demand]) -> List<Run> {
  pieces = demands.map(demand => Piece { shape: demand.shape, value: F64(demand.shape.area()) })
  var no_effort = Effort { steps: 0 }, effort = Effort { steps: search_steps }
  greedy = pack_once(sheet, demands, pieces, edit no_effort)
  searched = pack_once(sheet, demands, pieces, edit effort)
  if sheet_count(searched) < sheet_count(greedy) { searched } else { greedy }
}

// Finds a valuable layout, repeats it as often as the demand allows, and goes on with what's left.
fn pack_once(sheet: Shape, demands: [Demand], pieces: [Piece], edit effort: Effort) -> List<Run> {
  var wanted = demands.map(demand => demand.count), runs = List<Run>()
  while wanted.any(count => count > 0) {
    blocks = layout.fill(sheet, pieces, wanted, edit effort)
    counts = count_pieces(blocks)
    sheets = counts.map((piece, count) => wanted[piece] / count).min()
      else panic("every shape fits on an empty sheet")
    for piece, count in counts { wanted[piece] -= count * sheets }
    runs.push(Run { blocks, sheets })
  }

  runs
}

fn count_pieces(blocks: [Block]) -> Map<Size, Int> {
  var counts = Map<Size, Int>()
  for block in blocks { counts.get_or_insert(block.piece, 0) += block.count() }
  counts
}

fn sheet_count(runs: [Run]) -> Int { runs.sum(run => run.sheets) }
