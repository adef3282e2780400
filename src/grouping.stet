// Decides which items may share sheets, the order in which they're printed, and the bins that
// they're sorted into.
import ./job { Item }
import ./name { Name }
import ./paper { BinCount }

// `bins` has each order that takes one, by its id.
pub data Grouping { groups: List<Group>, bins: Map<Text, Bin> }

// Items that are laid out together, as indexes into the job's items, in the order of the file.
pub data Group { batch: Name?, is_rush: Bool, round: Int? = none, items: List<Size> }

// An order has its bin for one round. Both are numbered from 1.
pub data Bin { round: Int, number: Int }

// The items that a batch has to print, either for its rush orders or for its others.
type Part { sealed: Map<Text, List<Size>> = Map(), open: List<Size> = [] }

// Groups the items that have any copies to print. The rush parts come first and then the others,
// both in the order of `batches`. A part has a group for each sealed order, and then one for
// each round, or for all its open orders if there are no bins.
pub fn Grouping.of(
  items: [Item],
  copies: [Int],
  batches: [Name?],
  bin_count: BinCount,
) -> Grouping {
  var groups = List<Group>(), bins = Map<Text, Bin>(), round = 0
  for is_rush in [true, false] {
    for batch, part in parts_by_batch(items, copies, batches, is_rush) {
      blank = Group { batch, is_rush, items: [] }
      for _, order in part.sealed { groups.push(Group { ..blank, items: order }) }
      if bin_count == 0 {
        if not part.open.is_empty() { groups.push(Group { ..blank, items: part.open }) }
        continue
      }

      open_orders = part.open.group_by(index => items[index].order).entry_list()
      for orders in open_orders.chunks(bin_count) {
        round += 1
        for at, order in orders { bins[order.key] = Bin { round, number: at + 1 } }
        groups.push(Group { ..blank, round, items: orders.flat_map(order => order.value) })
      }
    }
  }

  Grouping { groups, bins }
}

fn parts_by_batch(
  items: [Item],
  copies: [Int],
  batches: [Name?],
  is_rush: Bool,
) -> Map<Name?, Part> {
  var found = Map.of(batches, batch => (batch, Part {}))
  for index, item in items {
    if copies[index] == 0 or item.is_rush != is_rush { continue }
    edit part = found.get(item.batch) else panic("every item's batch is listed")
    if item.is_sealed {
      part.sealed.get_or_insert(item.order, []).push(index)
    } else {
      part.open.push(index)
    }
  }

  found
}
