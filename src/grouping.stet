// Decides which items may share sheets, and the order in which they're printed.
import ./job { Item }
import ./name { Name }

// Items that are laid out together, as indexes into the job's items, in the order of the file.
pub data Group { batch: Name?, items: List<Size> }

// The items that a batch has to print.
type Batch { sealed: Map<Text, List<Size>> = Map(), open: List<Size> = [] }

// Groups the items that have any copies to print. The batches come in the order of `batch_names`,
// and each has a group for each sealed order and then one for its open orders.
pub fn groups(items: [Item], copies: [Int], batch_names: [Name]) -> List<Group> {
  var found = List<Group>()
  for name, batch in batches(items, copies, batch_names) {
    for _, order in batch.sealed { found.push(Group { batch: name, items: order }) }
    if not batch.open.is_empty() { found.push(Group { batch: name, items: batch.open }) }
  }

  found
}

fn batches(items: [Item], copies: [Int], names: [Name]) -> Map<Name?, Batch> {
  var found = Map<Name?, Batch>()
  for name in names { found[name] = Batch {} }
  for index, item in items {
    if copies[index] == 0 { continue }
    edit batch = found.get_or_insert(item.batch, Batch {})
    if item.is_sealed {
      batch.sealed.get_or_insert(item.order, []).push(index)
    } else {
      batch.open.push(index)
    }
  }

  found
}
