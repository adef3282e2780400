// Decides which items may share sheets, the order in which they're printed, and the bins that
// they're sorted into.
import ./job { Item }
import ./name { Name }
import ./paper { BinCount }

// `bins` has each order that takes one, by its id.
pub data Grouping { groups: List<Group>, bins: Map<Text, Bin> }

// Items that are laid out together, as indexes into the job's items, in the order of the file.
pub data Group { batch: Name?, is_rush: Bool, round: Int? = none, items: List<Size> }

// An order has its bin for one round. Both are numbered from 1.
pub data Bin { round: Int, number: Int }

// The items that a batch has to print, with those of its rush orders kept apart.
type Batch { rush: Part = Part {}, ordinary: Part = Part {} }
type Part { sealed: Map<Text, List<Size>> = Map(), open: List<Size> = [] }

fn Part.is_empty(self) -> Bool { @sealed.is_empty() and @open.is_empty() }

// Rush sheets come first, but a batch is never split (rule 9 in NOTES.md). So a batch that has both
// parts goes between those that are all rush and those that have none.
fn Batch.rank(self) -> Int {
  if @rush.is_empty() { 2 } else if @ordinary.is_empty() { 0 } else { 1 }
}

// Groups the items that have any copies to print. The batches come by rank and then in the order of
// `batch_names`, each with its rush part first. A part has a group for each sealed order, and then
// one for each round, or for all its open orders if there are no bins.
pub fn Grouping.of(
  items: [Item],
  copies: [Int],
  batch_names: [Name],
  bin_count: BinCount,
) -> Grouping {
  var ranked = batches(items, copies, batch_names).entry_list()
  ranked.sort_by_int(entry => entry.value.rank())

  var groups = List<Group>(), bins = Map<Text, Bin>(), round = 0
  for MapEntry { key: name, value: batch } in ranked {
    for is_rush in [true, false] {
      part = if is_rush { batch.rush } else { batch.ordinary }
      blank = Group { batch: name, is_rush, items: [] }
      for _, order in part.sealed { groups.push(Group { ..blank, items: order }) }
      if bin_count == 0 {
        if not part.open.is_empty() { groups.push(Group { ..blank, items: part.open }) }
        continue
      }

      open_orders = part.open.group_by(index => items[index].order).entry_list()
      for orders in open_orders.chunks(bin_count) {
        round += 1
        for at, order in orders { bins[order.key] = Bin { round, number: at + 1 } }
        groups.push(Group { ..blank, round, items: orders.flat_map(order => order.value) })
      }
    }
  }

  Grouping { groups, bins }
}

fn batches(items: [Item], copies: [Int], names: [Name]) -> Map<Name?, Batch> {
  var found = Map<Name?, Batch>()
  for name in names { found[name] = Batch {} }
  for index, item in items {
    if copies[index] == 0 { continue }
    edit batch = found.get_or_insert(item.batch, Batch {})
    edit part = if item.is_rush { batch.rush } else { batch.ordinary }
    if item.is_sealed {
      part.sealed.get_or_insert(item.order, []).push(index)
    } else {
      part.open.push(index)
    }
  }

  found
}
