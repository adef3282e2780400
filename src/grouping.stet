// Decides which items may share sheets, the order in which they're printed, and the bins that
// they're sorted into.
import ./job { Item }
import ./name { Name }
import ./paper { BinCount }

// `bins` has each order that takes one, by its id.
pub data Grouping { groups: List<Group>, bins: Map<Text, Bin> }

// Items that are laid out together, as indexes into the job's items, in the order of the file.
pub data Group { batch: Name?, round: Int? = none, items: List<Size> }

// An order has its bin for one round. Both are numbered from 1.
pub data Bin { round: Int, number: Int }

// The items that a batch has to print.
type Batch { sealed: Map<Text, List<Size>> = Map(), open: List<Size> = [] }

// Groups the items that have any copies to print. The batches come in the order of `batch_names`.
// Each has a group for each sealed order, and then one for each round, or for all its open orders
// if there are no bins.
pub fn Grouping.of(
  items: [Item],
  copies: [Int],
  batch_names: [Name],
  bin_count: BinCount,
) -> Grouping {
  var groups = List<Group>(), bins = Map<Text, Bin>(), round = 0
  for name, batch in batches(items, copies, batch_names) {
    for _, order in batch.sealed { groups.push(Group { batch: name, items: order }) }
    if bin_count == 0 {
      if not batch.open.is_empty() { groups.push(Group { batch: name, items: batch.open }) }
      continue
    }

    open_orders = batch.open.group_by(index => items[index].order).entry_list()
    for orders in open_orders.chunks(bin_count) {
      round += 1
      for at, order in orders { bins[order.key] = Bin { round, number: at + 1 } }
      groups.push(Group { batch: name, round, items: orders.flat_map(order => order.value) })
    }
  }

  Grouping { groups, bins }
}

fn batches(items: [Item], copies: [Int], names: [Name]) -> Map<Name?, Batch> {
  var found = Map<Name?, Batch>()
  for name in names { found[name] = Batch {} }
  for index, item in items {
    if copies[index] == 0 { continue }
    edit batch = found.get_or_insert(item.batch, Batch {})
    if item.is_sealed {
      batch.sealed.get_or_insert(item.order, []).push(index)
    } else {
      batch.open.push(index)
    }
  }

  found
}
