// Fills one sheet with rectangles. Each block of them goes in the corner of a free space, and the
// rest of that space is split by a straight cut, so a guillotine can take any layout apart.

// A print's side and a gap, in a Measure's last place. The limit keeps an area inside an Int.
pub type Side = Int where 1 <= it <= 2_000_000_000

pub data Shape { width: Side, height: Side }

pub fn Shape.area(self) -> Int { @width * @height }
pub fn Shape.turned(self) -> Shape { Shape { width: @height, height: @width } }

pub fn Shape.upright(self) -> Shape {
  if @width <= @height { self } else { @turned() }
}

// A shape that's wanted, and what it's worth to place one.
pub data Piece { shape: Shape, value: F64 }

// A grid of copies of one piece. `shape` is the piece's as it lies on the sheet.
pub data Block { piece: Size, shape: Shape, x: Int, y: Int, columns: Int, rows: Int }

pub fn Block.count(self) -> Int { @columns * @rows }

// The same block on a sheet whose width and height have changed places.
pub fn Block.transposed(self) -> Block {
  Block { piece: @piece, shape: @shape.turned(), x: @y, y: @x, columns: @rows, rows: @columns }
}

data Space { x: Int, y: Int, width: Int, height: Int }

// The first cut beside a block: below it and across its whole space, or to its right and down.
type Cut = across | down

// A sheet that's partly filled. `wanted` says how many more of each piece it may take.
type Draft { blocks: List<Block> = [], spaces: List<Space>, wanted: List<Int>, value: F64 = 0.0 }

// How much more searching is allowed. It counts steps and not time, so a job always gets one plan.
pub data Effort { steps: Int }

pub fn Effort.is_spent(self) -> Bool { @steps <= 0 }

// A step is a look at one piece. These are rough costs in the same unit.
const steps_to_copy = 40
const steps_to_place = 10

// How many of the most valuable pieces are tried in each space.
const search_breadth = 10

// The most rows or columns that are tried in a block that leaves some of its space to others.
const search_strips = 16

// Returns a layout with at most `wanted[i]` of piece i. It's empty only if no wanted piece fits.
// Each block is chosen by looking ahead, until the effort is spent, and greedily after that.
pub fn fill(sheet: Shape, pieces: [Piece], wanted: [Int], edit effort: Effort) -> List<Block> {
  require wanted.size == pieces.size

  whole = Space { x: 0, y: 0, width: sheet.width, height: sheet.height }
  var draft = Draft { spaces: [whole], wanted }
  while not effort.is_spent() and draft.spaces.pop() is some(space) {
    (block, cut) = draft.best_move(space, pieces, edit effort) else continue
    draft.place(block, space, cut, pieces[block.piece].value)
  }

  draft.finish_greedily(pieces, edit effort)
  draft.blocks
}

// Returns the block and the cut that give the most valuable sheet, if the rest is filled greedily.
fn Draft.best_move(self, space: Space, pieces: [Piece], edit effort: Effort) -> (Block, Cut)? {
  var best: (Block, Cut)? = none, best_value = 0.0
  for block in @candidates(space, pieces) {
    for cut in Cut.all {
      var trial = copy self
      trial.place(block, space, cut, pieces[block.piece].value)
      trial.finish_greedily(pieces, edit effort)
      effort.steps -= steps_to_copy + pieces.size
      if best is none or trial.value > best_value {
        best = (block, cut)
        best_value = trial.value
      }
    }
  }

  best
}

// The blocks that are worth trying in a space, of the most valuable pieces, each way round.
fn Draft.candidates(self, space: Space, pieces: [Piece]) -> List<Block> {
  var fitting = List<Size>()
  for index, piece in pieces {
    if @wanted[index] > 0 and space.holds_either_way(piece.shape) { fitting.push(index) }
  }

  fitting.sort_by(index => -pieces[index].value)
  var blocks = List<Block>()
  for index in fitting.first_items(search_breadth) {
    for shape in [pieces[index].shape, pieces[index].shape.turned()] {
      if not space.holds(shape) { continue }
      for block in space.blocks_to_try(index, shape, @wanted[index]) { blocks.push_unique(block) }
    }
  }

  blocks
}

// Gives each space as many as it holds of the most valuable piece that fits.
fn Draft.finish_greedily(edit self, pieces: [Piece], edit effort: Effort) {
  while @spaces.pop() is some(space) {
    effort.steps -= steps_to_place + pieces.size
    var best: Size? = none
    for index, piece in pieces {
      if @wanted[index] == 0 or not space.holds_either_way(piece.shape) { continue }
      if best is some(other) and pieces[other].value >= piece.value { continue }
      best = index
    }

    index = best else continue
    block = space.greedy_block(index, pieces[index].shape, @wanted[index])
    @place(block, space, space.roomiest_cut(block), pieces[index].value)
  }
}

fn Draft.place(edit self, block: Block, space: Space, cut: Cut, piece_value: F64) {
  @blocks.push(block)
  @wanted[block.piece] -= block.count()
  @value += F64(block.count()) * piece_value

  // The smaller space is filled first, since fewer pieces suit it.
  (right, below) = space.split(block, cut)
  for rest in if right.area() > below.area() { [right, below] } else { [below, right] } {
    if rest.area() > 0 { @spaces.push(rest) }
  }
}

fn Space.area(self) -> Int { @width * @height }
fn Space.holds(self, shape: Shape) -> Bool { shape.width <= @width and shape.height <= @height }
fn Space.holds_either_way(self, shape: Shape) -> Bool { @holds(shape) or @holds(shape.turned()) }
fn Space.capacity(self, shape: Shape) -> Int { (@width / shape.width) * (@height / shape.height) }

// Returns as many full rows as there's room and demand for, which is none if the shape doesn't fit.
fn Space.largest_block(self, piece: Size, shape: Shape, wanted: Int) -> Block {
  columns = min(@width / shape.width, wanted)
  rows = if columns == 0 { 0 } else { min(@height / shape.height, wanted / columns) }
  Block { piece, shape, x: @x, y: @y, columns, rows }
}

// Turns the shape whichever way has room for more of what's wanted. That counts a last row that's
// only partly filled, which isn't in the block but can follow it.
fn Space.greedy_block(self, piece: Size, shape: Shape, wanted: Int) -> Block {
  upright = @largest_block(piece, shape, wanted)
  turned = @largest_block(piece, shape.turned(), wanted)
  upright_merit = (min(@capacity(shape), wanted), upright.count())
  turned_merit = (min(@capacity(shape.turned()), wanted), turned.count())
  if turned_merit > upright_merit { turned } else { upright }
}

// A full grid, each number of whole rows or whole columns, and a single copy. Stopping short of a
// full grid can leave room for more prints that lie the other way. The shape has to fit.
fn Space.blocks_to_try(self, piece: Size, shape: Shape, wanted: Int) -> List<Block> {
  grid = @largest_block(piece, shape, wanted)
  var blocks: List<Block> = [grid]
  for rows in 1..=min(grid.rows, search_strips) { blocks.push(Block { ..grid, rows }) }

  tallest = min(@height / shape.height, wanted)
  widest = min(@width / shape.width, wanted / tallest)
  for columns in 1..=min(widest, search_strips) {
    blocks.push(Block { ..grid, columns, rows: tallest })
  }

  blocks.push(Block { ..grid, columns: 1, rows: 1 })
  blocks
}

// Returns what's left to the right of a block in this space's corner, and below it.
fn Space.split(self, block: Block, cut: Cut) -> (Space, Space) {
  width = block.columns * block.shape.width
  height = block.rows * block.shape.height
  (right_height, below_width) = match cut {
    :across => (height, @width)
    :down => (@height, width)
  }

  right = Space { x: @x + width, y: @y, width: @width - width, height: right_height }
  below = Space { x: @x, y: @y + height, width: below_width, height: @height - height }
  (right, below)
}

// Returns the cut that leaves the largest space in one piece.
fn Space.roomiest_cut(self, block: Block) -> Cut {
  (_, below) = @split(block, :across)
  (right, _) = @split(block, :down)
  if below.area() >= right.area() { :across } else { :down }
}
