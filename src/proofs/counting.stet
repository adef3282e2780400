// The proof that prints are neither lost nor added, from the orders file to the report. In each
// lemma, `counts` picks the products to count, such as a single one or all of an order's.
import ../job { Request }
import ../order { Order }
import ../plan { Plan }
import ../product { Product }
import ../report { PlacedPrint, Report, SheetReport }
import ../rules
import ../sheet { Placement, Sheet }

// What's placed and what's held add up to what was ordered, for each product and for each order.
pub proof fn prints_add_up(summary: Report, plan: Plan, orders: [Order]) {
  require summary.describes(plan), plan.items.map(item => item.request()) == job.requests(orders)
  require job.are_distinct(orders.map(order => order.id))
  claim every product: Product { rules.is_accounted_for(product, summary, orders) } by {
    all_are_counted(other => other == product, summary, plan, orders)
  }

  claim every at, order in orders {
    rules.placed_for(order.id, summary.sheets) + report.held_for(order.id, summary.held_back)
      == order.copies()
  } by {
    all_are_counted(product => product.order == order.id, summary, plan, orders)
    one_order_is_counted(order.id, at, orders)
  }
}

proof fn all_are_counted(
  counts: fn(Product) -> Bool,
  summary: Report,
  plan: Plan,
  orders: [Order],
) {
  require summary.describes(plan), plan.items.map(item => item.request()) == job.requests(orders)
  claim summary.sheets.sum(page => page.prints.count(print => counts(Product.of_print(print))))
      + summary.held_back.sum(line => if counts(Product.of_held(line)) { line.quantity } else { 0 })
    == copies_ordered(counts, orders)

  placed_are_counted(counts, summary.sheets, plan.sheets, plan)
  held_are_counted(counts, summary, plan)
  requests_are_counted(counts, orders)
  prove plan.items.sum(item => if counts(Product.of_item(item)) { item.quantity } else { 0 })
    == copies_requested(counts, job.requests(orders))
}

spec fn copies_ordered(counts: fn(Product) -> Bool, orders: [Order]) -> Int {
  orders.sum(
    order => order.prints.sum(line => if counts(Product.of_line(order.id, order.family, line)) {
      line.quantity
    } else {
      0
    })
  )
}

spec fn copies_requested(counts: fn(Product) -> Bool, requests: [Request]) -> Int {
  requests.sum(request => if counts(Product.of_line(request.order, request.family, request.line)) {
    request.line.quantity
  } else {
    0
  })
}

proof fn requests_are_counted(counts: fn(Product) -> Bool, orders: [Order]) {
  claim copies_requested(counts, job.requests(orders)) == copies_ordered(counts, orders)

  if orders.size > 0 { requests_are_counted(counts, orders[..orders.size - 1]) }
}

// Only the order at `at` has this id, and it may lie beyond these orders.
proof fn one_order_is_counted(id: Text, at: Int, orders: [Order]) {
  require 0 <= at, every index, order in orders { (order.id == id) == (index == at) }
  claim copies_ordered(product => product.order == id, orders)
    == if at < orders.size { orders[at].copies() } else { 0 }

  if orders.size > 0 { one_order_is_counted(id, at, orders[..orders.size - 1]) }
}

// Counting sheet by sheet gives the same as counting item by item, which is how a Plan's claim
// does.
proof fn placed_are_counted(
  counts: fn(Product) -> Bool,
  pages: [SheetReport],
  sheets: [Sheet],
  plan: Plan,
) {
  require pages.size == sheets.size, every at, page in pages { page.describes(sheets[at], plan) }
  claim pages.sum(page => page.prints.count(print => counts(Product.of_print(print))))
    == range_list(0, plan.items.size).sum(index => if counts(Product.of_item(plan.items[index])) {
      sheet.times_printed(sheets, index)
    } else {
      0
    })

  if pages.size > 0 {
    last = pages.size - 1
    placed_are_counted(counts, pages[..last], sheets[..last], plan)
    sheet_is_counted(counts, pages[last].prints, sheets[last].prints, plan)
    prove every index in 0..plan.items.size {
      sheet.times_printed(sheets, index)
        == sheet.times_printed(sheets[..last], index)
          + sheets[last].prints.count(place => place.item == index)
    }
  }
}

proof fn sheet_is_counted(
  counts: fn(Product) -> Bool,
  prints: [PlacedPrint],
  places: [Placement],
  plan: Plan,
) {
  require prints.size == places.size,
    every at, place in places { prints[at].describes(place, plan) }
  claim prints.count(print => counts(Product.of_print(print)))
    == range_list(0, plan.items.size).sum(index => if counts(Product.of_item(plan.items[index])) {
      places.count(place => place.item == index)
    } else {
      0
    })

  if prints.size > 0 {
    last = prints.size - 1
    sheet_is_counted(counts, prints[..last], places[..last], plan)

    sum_differs_at(
      range_list(0, plan.items.size),
      places[last].item,
      index => if counts(Product.of_item(plan.items[index])) {
        places.count(place => place.item == index)
      } else {
        0
      },
      index => if counts(Product.of_item(plan.items[index])) {
        places[..last].count(place => place.item == index)
      } else {
        0
      },
    )
  }
}

proof fn held_are_counted(counts: fn(Product) -> Bool, summary: Report, plan: Plan) {
  require summary.describes(plan)
  claim summary.held_back.sum(line => if counts(Product.of_held(line)) { line.quantity } else { 0 })
    == range_list(0, plan.items.size)
      .sum(
        index => if counts(Product.of_item(plan.items[index]))
            and plan.decisions[index] is :hold(_) {
          plan.items[index].quantity
        } else {
          0
        }
      )

  held = range_list(0, plan.items.size).filter(index => plan.decisions.get(index) is some(:hold(_)))
  prove summary.held_back.sum(line => if counts(Product.of_held(line)) { line.quantity } else { 0 })
    == held.sum(index => if counts(Product.of_item(plan.items[index])) {
      plan.items[index].quantity
    } else {
      0
    })
}
