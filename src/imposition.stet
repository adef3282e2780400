// Turns items into sheets: keeps the groups apart, allows for the cutting margins, and hands the
// places that the packer finds to the prints that need them.
import ./grouping { Group }
import ./job { Item }
import ./layout { Block, Shape }
import ./measure { Measure, PrintSize }
import ./packing { Demand, Run }
import ./paper { Paper }
import ./sheet { Placement, Sheet }

// Proposes sheets with `copies[i]` prints of item i, which has to fit on the paper if any are asked
// for. The groups follow one another, and share no sheets.
pub fn propose(paper: Paper, items: [Item], copies: [Int], groups: [Group]) -> List<Sheet> {
  var layouts = Layouts()
  groups.flat_map(group => impose(paper, items, copies, group, edit layouts))
}

// What's been packed on this paper so far. Many orders are for the same package, and packing it
// again would give the same runs.
type Layouts = Map<List<Demand>, List<Run>>

// Lays out a group of items that may share sheets.
fn impose(
  paper: Paper,
  items: [Item],
  copies: [Int],
  group: Group,
  edit layouts: Layouts,
) -> List<Sheet> {
  // For each shape, the prints that need a place, as indexes of items. The next one is the last.
  var waiting = Map<Shape, List<Size>>()
  for index in reverse group.items {
    shape = padded(items[index].size, paper).upright()
    waiting.get_or_insert(shape, []).grow_by(copies[index], index)
  }

  demands = waiting.map((shape, prints) => Demand { shape, count: prints.size })
  var queues = waiting.values()
  usable = PrintSize { width: paper.usable_width(), height: paper.usable_height() }
  runs = layouts.get_or_insert_by(demands, () => packing.pack(padded(usable, paper), demands))

  var sheets = List<Sheet>()
  for run in runs {
    for _ in 0..run.sheets {
      var prints = List<Placement>()
      for block in run.blocks {
        prints.append(fill_block(block, edit queues[block.piece], paper, items))
      }

      prints.sort_by(print => (print.y.units, print.x.units))
      sheets.push(Sheet { is_rush: group.is_rush, batch: group.batch, round: group.round, prints })
    }
  }

  sheets
}

// Each print is packed with a gap to its right and below it. The usable area gets the same padding,
// since the last print in a row needs no gap.
fn padded(size: PrintSize, paper: Paper) -> Shape {
  Shape { width: size.width.units + paper.gap.units, height: size.height.units + paper.gap.units }
}

// Takes a waiting print for each place in the block.
fn fill_block(
  block: Block,
  edit waiting: List<Size>,
  paper: Paper,
  items: [Item],
) -> List<Placement> {
  var prints = List<Placement>()
  for row in 0..block.rows {
    for column in 0..block.columns {
      item = waiting.pop() else panic("the packer places no more than is demanded")
      prints.push(Placement {
        item,
        x: paper.edge_margin + Measure.units(block.x + column * block.shape.width),
        y: paper.edge_margin + Measure.units(block.y + row * block.shape.height),
        is_turned: padded(items[item].size, paper) != block.shape,
      })
    }
  }

  prints
}
