// The rules for sorting a day's sheets. Like the packer, the grouping is only trusted to propose:
// the checks here are proved to accept nothing that breaks a rule.
import ./job { Item }
import ./sheet { Sheet }

// Each print is on a sheet of its own batch, and each batch's sheets are consecutive.
pub spec fn keeps_batches(sheets: [Sheet], items: [Item]) -> Bool {
  are_consecutive(sheets.map(page => page.batch)) and every page in sheets {
    every print in page.prints {
      items.get(print.item) is some(item) and item.batch == page.batch
    }
  }
}

// Between two equal labels, there's only that label.
pub spec fn are_consecutive<T: Exact>(labels: [T?]) -> Bool {
  every last in 0..labels.size {
    every first in 0..last {
      every between in first..last {
        if labels[last] is not none and labels[first] == labels[last] {
          labels[between] == labels[last]
        }
      }
    }
  }
}

pub fn are_batches_sound(sheets: [Sheet], items: [Item]) -> Bool {
  claim if result { keeps_batches(sheets, items) }

  never_resumes(sheets.map(page => page.batch))
    and sheets.all(page => page.prints.all(print => items[print.item].batch == page.batch))
}

// Whether no label comes back once it has been left.
fn never_resumes<T: Key + Copy>(labels: [T?]) -> Bool {
  claim if result { are_consecutive(labels) }

  var seen = Set<T>()
  for at, label in labels {
    invariant every earlier in 0..at {
      if labels[earlier] is some(name) { seen.has(name) }
    }

    invariant are_consecutive(labels[..at])

    name = label else continue
    if seen.has(name) and labels[at - 1] != label { return false }
    seen.add(name)
  }

  true
}
