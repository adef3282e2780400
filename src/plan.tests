import ./measure { Length, Margin, PrintSize }
import ./order { Quantity }
import ./paper { Resolution, Unit }
import ./photo { Extent, Face, Photo }
import ./samples { item, plan_for, sealed, twelve_by_eighteen }

// The orders on each sheet, with a name for each print.
fn orders_by_sheet(items: [Item]) -> List<Text> {
  plan = plan_for(twelve_by_eighteen, items)
  plan.sheets.map(page => page.prints.map(print => items[print.item].order).sorted().join(""))
}

fn with_face_on_edge(take good: Item) -> Item {
  face = Face { x: 0, y: 100, width: 50, height: 50 }
  Item { ..good, photo: Frozen.of(Photo { id: "edge", width: 400, height: 600, faces: [face] }) }
}

expect orders_by_sheet([]).is_empty()

test "open orders share a sheet, and sealed ones don't" {
  (a, b, c, d) = (item("a", 4, 6, 1), item("b", 4, 6, 2), item("c", 5, 7, 1), item("d", 6, 4, 1))
  expect orders_by_sheet([a, b, c, d]) == ["abbcd"]
  expect orders_by_sheet([a, sealed(b), c, sealed(d), sealed(item("b", 5, 7, 1))])
    == ["bbb", "d", "ac"]
}

test "a held print doesn't hold back the rest of its order" {
  items = [with_face_on_edge(item("a", 4, 6, 1)), item("a", 5, 7, 2), item("a", 12, 18, 1)]
  expect plan_for(twelve_by_eighteen, items).decisions
    is [:hold(:no_safe_crop), :print(_), :hold(:too_large)]
  expect orders_by_sheet(items) == ["aa"]
}

// What becomes of an 8 x 10 in inches, from a photo with no faces.
fn decision_at(min_resolution: Resolution, unit: Unit, pixels: Extent) -> Decision {
  size = match unit {
    :inches => PrintSize { width: 8, height: 10 }
    :centimeters => PrintSize { width: 20.32, height: 25.4 }
    :millimeters => PrintSize { width: 203.2, height: 254 }
  }

  photo = Frozen.of(Photo { id: "p", width: pixels, height: 1_000_000, faces: [] })
  paper = Paper { ..twelve_by_eighteen, unit, width: 300, height: 300, min_resolution }
  decide(photo, size, paper)
}

test "a print exactly at the floor is made, and one with a pixel less is held, in every unit" {
  unit = each(Unit.all)
  expect decision_at(150, unit, 1200) is :print(_)
  expect decision_at(150, unit, 1199) is :hold(:low_resolution)
  expect decision_at(10_000, unit, 80_000) is :print(_)
  expect decision_at(10_000, unit, 79_999) is :hold(:low_resolution)
  expect decision_at(0, unit, 1) is :print(_)
}

test "resolution is judged before the crop is rounded" {
  // The crop is 149.9998... pixels wide, which would be reported as 150.
  strip = Frozen.of(Photo { id: "p", width: 1000, height: 1500, faces: [] })
  tall = PrintSize { width: 1, height: 10.00001 }
  expect decide(strip, tall, twelve_by_eighteen) is :print(chosen)
    and chosen.window(tall).width == 150
  expect decide(strip, tall, Paper { ..twelve_by_eighteen, min_resolution: 150 })
    is :hold(:low_resolution)
}

test "the other reasons to hold a print come before its resolution" {
  paper = Paper { ..twelve_by_eighteen, min_resolution: 10_000 }
  items = [item("a", 12, 18, 1), with_face_on_edge(item("a", 4, 6, 1)), item("a", 4, 6, 1)]
  expect plan_for(paper, items).decisions
    is [:hold(:too_large), :hold(:no_safe_crop), :hold(:low_resolution)]
}

test "a sealed order with nothing to print uses no sheet" {
  expect orders_by_sheet([sealed(with_face_on_edge(item("a", 4, 6, 3)))]).is_empty()
}

test "a gap is only needed between prints" {
  expect orders_by_sheet([item("a", 11.5, 17.5, 1), item("b", 17.5, 11.5, 1)]).size == 2
  expect orders_by_sheet([item("a", 11.5, 8.6875, 2)]) == ["aa"]
  expect orders_by_sheet([item("a", 11.5, 8.68751, 2)]) == ["a", "a"]
}

test "a block of upright prints and a block of turned ones share a sheet" {
  // Two columns of four upright wallets and two of six turned ones make 20 to a sheet.
  letter = Paper { ..twelve_by_eighteen, width: 8.5, height: 11, edge_margin: 0, gap: 0 }
  expect plan_for(letter, [item("a", 1.75, 2.5, 400)]).sheets.size == 20

  // Six lie one way and four the other.
  eighteen_by_twelve = Paper { ..twelve_by_eighteen, width: 18, height: 12 }
  expect plan_for(eighteen_by_twelve, [item("a", 3.5, 5, 10)]).sheets.size == 1
}

test "letter paper goes as far whether it's called 8.5 x 11 or 11 x 8.5" {
  items = [item("a", 2.5, 3.5, 975), item("b", 1.75, 2.5, 1024)]
  upright = Paper { ..twelve_by_eighteen, width: 8.5, height: 11 }
  sideways = Paper { ..twelve_by_eighteen, width: 11, height: 8.5 }
  expect plan_for(sideways, items).sheets.size <= 176
  expect plan_for(upright, items).sheets.size <= 176
}

type Package = List<(Length, Length, Quantity)>

fn sheets_for_package(width: Length, height: Length, package: Package) -> Int {
  items = package.map(line => sealed(item("a", line.0, line.1, line.2)))
  plan_for(Paper { ..twelve_by_eighteen, width, height }, items).sheets.size
}

expect sheets_for_package(13, 19, [(5, 7, 4), (2.5, 3.5, 8)]) == 1
expect sheets_for_package(11, 14, [(2.5, 3.5, 12), (2, 3, 4)]) == 1
expect sheets_for_package(13, 19, [(5, 7, 6), (4, 6, 8)]) == 2
expect sheets_for_package(12, 18, [(10, 13, 2), (2.5, 3.5, 4), (2, 3, 8)]) == 2

// Where each of an order's prints lies, sheet by sheet.
fn places_of(order: Str, items: [Item]) -> List<Text> {
  plan_for(twelve_by_eighteen, items).sheets
    .filter(page => items[page.prints[0].item].order == order)
    .map(
      page => "{page.prints.map(print => (items[print.item].size, print.x, print.y, print.is_turned))}"
    )
}

test "a package is laid out as it would be alone, even after the same one or one like it" {
  earlier = [sealed(item("a", 5, 7, 3)), sealed(item("a", 4, 6, 5))]
  (large, small) = (
    sealed(item("b", 5, 7, each(3, 4))),
    sealed(each(item("b", 4, 6, 5), item("b", 6, 4, 5), item("b", 4, 5, 5))),
  )
  later: List<Item> = if each(true, false) { [large, small] } else { [small, large] }
  expect places_of("b", earlier + later) == places_of("b", later)
}

test "the largest lengths don't overflow" {
  paper = Paper { ..twelve_by_eighteen, width: 10_000, height: 10_000, edge_margin: 0, gap: 10_000 }
  no_faces = Frozen.of(Photo { id: "logo", width: 1, height: 1, faces: [] })
  items = [item("a", 10_000, 10_000, 5), Item { ..item("b", 0.00001, 10_000, 5), photo: no_faces }]
  expect plan_for(Paper { ..paper, safe_inset: 0 }, items).sheets.size == 10
}

table Family | is_sealed: Bool {
  ames       | true
  berg       | true
  cole       | false
  diaz       | false
}

type PrintSide = Length where 0.5 <= it <= 14
type PaperSide = Length where 3 <= it <= 30
type SmallMargin = Margin where it <= 1
type Copies = Int where 1 <= it <= 9
data Line { family: Family, width: PrintSide, height: PrintSide, copies: Copies, is_bad: Bool }
type Lines = List<Line> where it.size <= 10

fn owner_of(printed: Item) -> Text {
  if printed.is_sealed { printed.order } else { "shared" }
}

// The proofs allow `Plan.new` to panic if the packer breaks a rule, so this shows that it doesn't.
test "any job gets a plan, with the right prints, its sheets in order and none blank" (
  lines: Lines,
  width: PaperSide,
  height: PaperSide,
  edge_margin: SmallMargin,
  gap: SmallMargin,
) {
  paper = Paper { unit: :inches, width, height, edge_margin, gap, safe_inset: 0.01 }
  items = lines.map(line => {
    good = Item {
      ..item(line.family.name, line.width, line.height, line.copies),
      is_sealed: line.family.is_sealed,
    }

    if line.is_bad { with_face_on_edge(good) } else { good }
  })

  plan = plan_for(paper, items)
  expect plan.sheets.all(page => not page.prints.is_empty())
  for index, line in lines {
    count = plan.sheets.sum(page => page.prints.count(print => print.item == index))
    expect count == if plan.decisions[index] is :print(_) { line.copies } else { 0 }
    expect count == 0 or not line.is_bad
  }

  // Each sealed order's sheets are together, in the order of the file, and the shared ones follow.
  var expected = List<Text>()
  for index, each_item in items {
    if each_item.is_sealed and plan.decisions[index] is :print(_) {
      expected.push_unique(each_item.order)
    }
  }

  var owners = plan.sheets.map(page => owner_of(items[page.prints[0].item]))
  owners.dedup()
  expect owners == expected or owners == expected + ["shared"]
}

// Each order is written as its batch, with "!" if it's rush and "?" if it's too large to print.
// Each sheet is written as its batch, with "!" if it's rush.
fn batches_by_sheet(orders: Str) -> Text {
  var items = List<Item>(), names = List<Name?>()
  for index, order in orders.words() {
    batch: Name = order[..1]
    names.push_unique(batch)
    plain = item("{index}", if order.has('?') { 20 } else { 8 }, 10, 1)
    items.push(Item { ..plain, batch, is_rush: order.has('!') })
  }

  sheets = Plan.new(twelve_by_eighteen, items, names).sheets
  sheets.map(page => "{page.batch else "-"}{if page.is_rush { "!" } else { "" }}").join(" ")
}

test "rush sheets come first, and batches keep the file's order among them and among the rest" {
  expect batches_by_sheet("A B! C D!") == "B! D! A C"
  expect batches_by_sheet("A! B C B!") == "A! B! B C"
  expect batches_by_sheet("A? B! A!") == "A! B!"
}

test "a batch's rush orders leave its others where they were" {
  expect batches_by_sheet("A B B!") == "B! A B"
  expect batches_by_sheet("A! A B!") == "A! B! A"
  expect batches_by_sheet("A B C C! B! D!") == "B! C! D! A B C"
}

test "an order with nothing placed has no sheet, but sets its batch's place if it's the first" {
  expect batches_by_sheet("A B B!?") == "A B"
  expect batches_by_sheet("A! A? B!") == "A! B!"
  expect batches_by_sheet(each("B? A B", "B!? A B")) == "B A"
}

type Class = first | second | third
type FewBins = Int where 0 <= it <= 3
type FewSizes = List<(PrintSide, PrintSide)> where it.size <= 2
data SmallOrder { class: Class, is_sealed: Bool, is_rush: Bool, sizes: FewSizes }
type SmallOrders = List<SmallOrder> where it.size <= 8

fn small_items(orders: SmallOrders) -> List<Item> {
  var items = List<Item>()
  for index, SmallOrder { class, is_sealed, is_rush, sizes } in orders {
    for (width, height) in sizes {
      items.push(Item {
        ..item("{index}", width, height, 2),
        batch: class.name,
        is_sealed,
        is_rush,
      })
    }
  }

  items
}

// `Plan.new` would also panic if the grouping mixed batches or bins.
test "any job gets a plan, with rush sheets first, batches in order and no round skipped" (
  orders: SmallOrders,
  bins: FewBins,
) {
  set_time_limit(240s)

  // Drawn orders are seldom all ordinary, so each job is also tried with no rush.
  drawn = small_items(orders)
  items = each(drawn, drawn.map(each_item => Item { ..each_item, is_rush: false }))
  batches: List<Name?> = ["third", "first", "second"]
  sheets = Plan.new(Paper { ..twelve_by_eighteen, bins }, items, batches).sheets
  places =
    sheets.map(page => (not page.is_rush, batches.find(page.batch) else panic("it's listed")))
  expect places.is_sorted()

  var rounds = sheets.filter_map(page => page.round)
  rounds.dedup()
  expect rounds == List.filled_by(rounds.size, index => index + 1)
}
