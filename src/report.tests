import ./measure { PrintSize }
import ./photo { Photo }
import ./samples { item, plan_for, sealed, twelve_by_eighteen }

fn report_for(items: [Item]) -> Report { Report.of(plan_for(twelve_by_eighteen, items)) }

test "a print is reported with its place, rotation and crop" {
  expect report_for([item("a", 16, 10, 1)]).sheets[0].prints == [
    PlacedPrint {
      order: "a",
      family: "a",
      bin: none,
      photo: "a",
      width: 16,
      height: 10,
      x: 0.25,
      y: 0.25,
      rotation: 90,
      crop: Window { x: 0, y: 1750, width: 4000, height: 2500 },
      zoomed: false,
    },
  ]
}

test "a print is reported under the family that ordered it, whoever is in the picture" {
  friend = Frozen.of(Photo { id: "bo", family: "Berg", width: 400, height: 600, faces: [] })
  placed = Item { ..item("1", 4, 6, 1), family: "Ames", photo: friend }
  report = report_for([placed, Item { ..placed, size: PrintSize { width: 20, height: 30 } }])
  expect report.sheets[0].prints.map(print => [print.order, print.family, print.photo].join(" "))
    == ["1 Ames bo"]
  expect report.held_back.map(line => [line.order, line.family, line.photo].join(" "))
    == ["1 Ames bo"]
}

test "waste is all the paper that isn't a print" {
  report = report_for([item("a", 8, 10, 2), sealed(item("b", 5, 7, 1)), item("c", 20, 30, 4)])
  expect report.sheets.map(page => (page.number, page.sealed_for else "shared", page.waste)) == [
    (1, "b", Waste { area: 181, percent: 83.8 }),
    (2, "shared", Waste { area: 56, percent: 25.9 }),
  ]
  expect report.totals == Totals {
    sheets: 2,
    sealed_sheets: 1,
    prints: 3,
    held_back: 4,
    waste: Waste { area: 237, percent: 54.9 },
  }
}

test "a job that's all held back wastes nothing" {
  report = report_for([item("a", 20, 30, 4)])
  expect report.held_back == [
    HeldPrint {
      order: "a",
      family: "a",
      photo: "a",
      width: 20,
      height: 30,
      quantity: 4,
      reason: :too_large,
    },
  ]
  expect report.totals.waste == Waste { area: 0, percent: 0 }
}

test "the waste of many huge sheets doesn't overflow" {
  paper = Paper { ..twelve_by_eighteen, width: 10_000, height: 10_000, edge_margin: 0 }
  expect Report.of(plan_for(paper, [item("a", 6000, 10_000, 100)])).totals.waste
    == Waste { area: 4_000_000_000, percent: 40 }
}
