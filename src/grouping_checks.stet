// Checks a plan's batches, rush sheets and bins. Like the packer, the grouping is only trusted to
// propose: these checks are proved to accept nothing that breaks a rule.
import ./grouping { Bin }
import ./job { Item }
import ./name { Name }
import ./paper { BinCount }
import ./sheet { Sheet }

// A batch is printed in two parts: its rush sheets, and its others.
fn part_of(page: Sheet) -> (Name, Bool)? { (try page.batch, page.is_rush) }

// Each print is on a sheet of its own batch, and each part's sheets are consecutive.
pub spec fn keeps_batches(sheets: [Sheet], items: [Item]) -> Bool {
  are_consecutive(sheets.map(page => part_of(page))) and every page in sheets {
    every print in page.prints {
      items.get(print.item) is some(item) and item.batch == page.batch
    }
  }
}

// A print is on a rush sheet just when it's a rush order's, and those sheets come first.
pub spec fn keeps_rush(sheets: [Sheet], items: [Item]) -> Bool {
  has_rush_first(sheets) and every page in sheets {
    every print in page.prints {
      items.get(print.item) is some(item) and item.is_rush == page.is_rush
    }
  }
}

spec fn has_rush_first(sheets: [Sheet]) -> Bool {
  every at, page in sheets {
    every earlier in 0..at { sheets[earlier].is_rush or not page.is_rush }
  }
}

// Each print is on a sheet of its bin's round, and each round's sheets are consecutive. No two
// orders have one bin in the same round.
pub spec fn keeps_bins(
  sheets: [Sheet],
  items: [Item],
  bins: Map<Text, Bin>,
  bin_count: Int,
) -> Bool {
  are_consecutive(sheets.map(page => page.round)) and are_unshared(bins) and every page in sheets {
    every print in page.prints {
      items.get(print.item) is some(item)
        and if item.is_sealed or bin_count == 0 {
          page.round is none and not bins.has(item.order)
        } else {
          bins.get(item.order) is some(bin)
            and page.round == bin.round
            and 1 <= bin.number <= bin_count
        }
    }
  }
}

spec fn are_unshared(bins: Map<Text, Bin>) -> Bool {
  every order, bin in bins {
    every other, other_bin in bins { order == other or bin != other_bin }
  }
}

// Between two equal labels, there's only that label.
pub spec fn are_consecutive<T: Exact>(labels: [T?]) -> Bool {
  every last in 0..labels.size {
    every first in 0..last {
      every between in first..last {
        if labels[last] is not none and labels[first] == labels[last] {
          labels[between] == labels[last]
        }
      }
    }
  }
}

pub fn are_batches_sound(sheets: [Sheet], items: [Item]) -> Bool {
  claim if result { keeps_batches(sheets, items) }

  never_resumes(sheets.map(page => part_of(page)))
    and sheets.all(page => page.prints.all(print => items[print.item].batch == page.batch))
}

pub fn is_rush_sound(sheets: [Sheet], items: [Item]) -> Bool {
  claim if result { keeps_rush(sheets, items) }

  sheets.map(page => if page.is_rush { 0 } else { 1 }).is_sorted()
    and sheets.all(page => page.prints.all(print => items[print.item].is_rush == page.is_rush))
}

pub fn are_bins_sound(
  sheets: [Sheet],
  items: [Item],
  bins: Map<Text, Bin>,
  bin_count: BinCount,
) -> Bool {
  claim if result { keeps_bins(sheets, items, bins, bin_count) }

  never_resumes(sheets.map(page => page.round))
    and has_no_repeats(bins)
    and sheets.all(page => page.prints.all(print => {
      item = items[print.item]
      needs_bin = bin_count > 0 and not item.is_sealed
      bin = bins.get(item.order) else return not needs_bin and page.round is none
      needs_bin and page.round == bin.round and 1 <= bin.number <= bin_count
    }))
}

fn has_no_repeats(bins: Map<Text, Bin>) -> Bool {
  claim if result { are_unshared(bins) }

  owners = Map.of_pairs(bins.map((order, bin) => (bin, order)))
  bins.all((order, bin) => owners.get(bin) == order)
}

// Whether no label comes back once it has been left.
fn never_resumes<T: Key + Copy>(labels: [T?]) -> Bool {
  claim if result { are_consecutive(labels) }

  var seen = Set<T>()
  for at, label in labels {
    name = label else continue
    if seen.has(name) and labels[at - 1] != label { return false }
    seen.add(name)
  }

  true
}
