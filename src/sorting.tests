import ./name { Name }
import ./samples { item }
import ./sheet { Placement }

fn sheet_of(items: [Size], batch: Name? = none) -> Sheet {
  Sheet {
    batch,
    prints: items.map(index => Placement { item: index, x: 0, y: 0, is_turned: false }),
  }
}

test "a sheet that mixes batches, has the wrong one or splits one is refused" {
  items = [Item { ..item("a", 4, 6, 1), batch: "3B" }, Item { ..item("b", 4, 6, 1), batch: "1A" }]
  (first, second) = (sheet_of([0], "3B"), sheet_of([1], "1A"))
  expect are_batches_sound([first, first, second, second], items)
  expect not are_batches_sound([first, second, first], items)
  expect not are_batches_sound([sheet_of([0, 1], "3B")], items)
  expect not are_batches_sound([sheet_of([0], "1A")], items)
  expect not are_batches_sound([sheet_of([0])], items)
}
