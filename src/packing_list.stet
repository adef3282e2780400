// The list for whoever fills the envelopes. It's read off the reported sheets and the held list.
import ./job { Order }
import ./report { HeldPrint, PackingRow, SheetReport }

// What the sheets have of one order.
data Tally { round: Int? = none, bin: Int? = none, placed: Int = 0, sheets: List<Int> = [] }

// A row for each order that asks for any prints, by batch and then in the order of the file.
pub fn rows(orders: [Order], sheets: [SheetReport], held_back: [HeldPrint]) -> List<PackingRow> {
  tallies = tally_by_order(sheets)
  held_counts = report.count_by_order(held_back)
  var found = orders
    .filter(order => order.prints.any(line => line.quantity > 0))
    .map(
      order => row_for(order, tallies.get(order.id) else Tally {}, held_counts.get(order.id) else 0)
    )

  sort_by_batch(edit found, orders)
  found
}

fn row_for(order: Order, tally: Tally, held: Int) -> PackingRow {
  PackingRow {
    batch: order.batch,
    order: order.id,
    family: order.family,
    sealed: order.sealed,
    round: tally.round,
    bin: tally.bin,
    placed: tally.placed,
    held,
    sheets: tally.sheets,
  }
}

// A batch takes its place from the first order to name it, even if that one has no row.
fn sort_by_batch(edit found: List<PackingRow>, orders: [Order]) {
  var first_named = Map<Text?, Int>()
  for at, order in reverse orders { first_named[order.batch] = at }
  found.sort_by_int(row => first_named.get(row.batch) else panic("each row is an order's"))
}

fn tally_by_order(sheets: [SheetReport]) -> Map<Text, Tally> {
  var tallies = Map<Text, Tally>()
  for page in sheets { add_sheet(edit tallies, page) }
  tallies
}

fn add_sheet(edit tallies: Map<Text, Tally>, page: SheetReport) {
  for print in page.prints {
    edit tally = tallies.get_or_insert(print.order, Tally { round: page.round, bin: print.bin })
    tally.placed += 1
    if tally.sheets.last() != page.number { tally.sheets.push(page.number) }
  }
}
