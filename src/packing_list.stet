// The list for whoever fills the envelopes. It's read off the reported sheets and the held list.
import ./name { Name }
import ./order { Order }
import ./report { HeldPrint, PackingRow, PlacedPrint, SheetReport }
import ./rules

// What the sheets have of one order.
data Tally { round: Int? = none, bin: Int? = none, placed: Int = 0, sheets: List<Int> = [] }

// A row for each order that asks for any prints, in the order of `batches` and then of the file.
pub fn rows(
  orders: [Order],
  batches: [Name?],
  sheets: [SheetReport],
  held_back: [HeldPrint],
) -> List<PackingRow> {
  proved require rules.are_numbered(sheets)
  claim rules.has_row_for_each(result, orders)
  claim every row in result { rules.is_true_to(row, sheets, held_back) }

  tallies = tally_by_order(sheets)
  held_counts = report.count_by_order(held_back)
  asking = orders.filter(order => order.prints.sum(line => line.quantity) > 0)
  var found = asking.map(
    order => row_for(order, tallies.get(order.id) else Tally {}, held_counts.get(order.id) else 0)
  )

  spec unsorted = found
  prove found.map(row => (row.batch, row.order, row.family, row.sealed))
    == asking.map(order => (order.batch, order.id, order.family, order.sealed))
  sort_by_batch(edit found, batches)
  proof permutation_map(found, unsorted, row => (row.batch, row.order, row.family, row.sealed))
  found
}

fn row_for(order: Order, tally: Tally, held: Int) -> PackingRow {
  PackingRow {
    batch: order.batch,
    order: order.id,
    family: order.family,
    sealed: order.sealed,
    round: tally.round,
    bin: tally.bin,
    placed: tally.placed,
    held,
    sheets: tally.sheets,
  }
}

fn sort_by_batch(edit found: List<PackingRow>, batches: [Name?]) {
  claim is_permutation(found, old found)

  var places = Map<Text?, Int>()
  for at, batch in batches { places[batch] = at }
  found.sort_by_int(row => places.get(row.batch) else panic("every order's batch is listed"))
}

fn tally_by_order(sheets: [SheetReport]) -> Map<Text, Tally> {
  proved require rules.are_numbered(sheets)
  claim every order: Text { tally_of(order, result).describes(order, sheets) }

  var tallies = Map<Text, Tally>()
  for at, page in sheets {
    invariant every order: Text { tally_of(order, tallies).describes(order, sheets[..at]) }

    add_sheet(edit tallies, page)
  }

  tallies
}

fn add_sheet(edit tallies: Map<Text, Tally>, page: SheetReport) {
  proved require every order: Text { tally_of(order, tallies).sheets.last() != page.number }
  claim every order: Text {
    tally_of(order, tallies).adds(tally_of(order, old tallies), order, page, page.prints)
  }

  for at, print in page.prints {
    invariant every order: Text {
      tally_of(order, tallies).adds(tally_of(order, old tallies), order, page, page.prints[..at])
    }

    edit tally = tallies.get_or_insert(print.order, Tally {})
    (tally.round, tally.bin) = (page.round, print.bin)
    tally.placed += 1
    if tally.sheets.last() != page.number { tally.sheets.push(page.number) }
  }
}

spec fn tally_of(order: Text, tallies: Map<Text, Tally>) -> Tally {
  tallies.get(order) else Tally {}
}

spec fn Tally.describes(self, order: Text, sheets: [SheetReport]) -> Bool {
  @sheets == rules.sheets_of(order, sheets)
    and @placed == rules.placed_for(order, sheets)
    and if @placed == 0 {
      @round is none and @bin is none
    } else {
      rules.is_sorted_to(order, @round, @bin, sheets)
    }
}

// Whether this is `earlier`, with what the order has among these prints of a sheet.
spec fn Tally.adds(
  self,
  earlier: Tally,
  order: Text,
  page: SheetReport,
  prints: [PlacedPrint],
) -> Bool {
  if not prints.any(print => print.order == order) { return self == earlier }
  @placed == earlier.placed + prints.count(print => print.order == order)
    and @sheets == earlier.sheets + [page.number]
    and @round == page.round
    and any print in prints { print.order == order and print.bin == @bin }
}
