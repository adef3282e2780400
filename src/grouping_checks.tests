import ./name { Name }
import ./samples { item, sealed }
import ./sheet { Placement }

fn sheet_of(items: [Size], batch: Name? = none) -> Sheet {
  Sheet {
    batch,
    prints: items.map(index => Placement { item: index, x: 0, y: 0, is_turned: false }),
  }
}

test "a sheet that mixes batches, has the wrong one or splits one is refused" {
  items = [Item { ..item("a", 4, 6, 1), batch: "3B" }, Item { ..item("b", 4, 6, 1), batch: "1A" }]
  (first, second) = (sheet_of([0], "3B"), sheet_of([1], "1A"))
  expect are_batches_sound([first, first, second, second], items)
  expect not are_batches_sound([first, second, first], items)
  expect not are_batches_sound([sheet_of([0, 1], "3B")], items)
  expect not are_batches_sound([sheet_of([0], "1A")], items)
  expect not are_batches_sound([sheet_of([0])], items)
}

test "a rush sheet with an ordinary print is refused, as is a rush print on an ordinary sheet" {
  items = [Item { ..item("a", 4, 6, 1), is_rush: true }, item("b", 4, 6, 1)]
  expect is_rush_sound([Sheet { ..sheet_of([0]), is_rush: true }, sheet_of([1])], items)
  expect not is_rush_sound([Sheet { ..sheet_of([0, 1]), is_rush: each(true, false) }], items)
  expect not is_rush_sound([Sheet { ..sheet_of([1]), is_rush: true }], items)
  expect not is_rush_sound([sheet_of([0])], items)
}

fn rushed(take page: Sheet) -> Sheet { Sheet { ..page, is_rush: true } }

test "rush may split a batch in two, and no further" {
  (a, b) = (sheet_of([], "A"), sheet_of([], "B"))
  expect are_batches_sound([rushed(a), rushed(b), a, b], [])
  expect not are_batches_sound([rushed(a), rushed(b), rushed(a), a], [])
  expect not are_batches_sound([rushed(a), a, b, a], [])
}

test "a rush sheet after an ordinary one is refused" {
  (a, b) = (sheet_of([], "A"), sheet_of([], "B"))
  expect is_rush_sound([rushed(a), rushed(b), a, b], [])
  expect not is_rush_sound([rushed(a), a, rushed(b), b], [])
}

fn in_round(round: Int, items: [Size]) -> Sheet { Sheet { ..sheet_of(items), round } }

// There are two bins. Item 0 has the first in round 1, item 1 has `second`, and item 2 is sealed.
fn accepts(sheets: [Sheet], second: Bin?) -> Bool {
  items = [item("a", 4, 6, 1), item("b", 4, 6, 1), sealed(item("c", 4, 6, 1))]
  var bins = Map<Text, Bin>()
  bins["a"] = Bin { round: 1, number: 1 }
  if second is some(bin) { bins["b"] = bin }
  are_bins_sound(sheets, items, bins, 2)
}

test "an open order needs a bin that exists, and that's its own for the round" {
  expect accepts([sheet_of([2]), in_round(1, [0, 1])], Bin { round: 1, number: 2 })
  expect not accepts([in_round(1, [0, 1])], Bin { round: 1, number: each(0, 1, 3) })
  expect not accepts([in_round(1, [0]), sheet_of([1])], none)
}

test "a bin is used again only once its round is over" {
  reused = Bin { round: 2, number: 1 }
  expect accepts([in_round(1, [0]), in_round(1, [0]), in_round(2, [1])], reused)
  expect not accepts([in_round(1, [0]), in_round(2, [1]), in_round(1, [0])], reused)
  expect not accepts([in_round(1, [0, 1])], reused)
}
