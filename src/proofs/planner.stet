// The lemmas that carry what's known of a Plan over to its report, for the claims of `run`.
part of planner

proof fn sheets_keep_rules(summary: Report, plan: Plan, orders: [Order], photos: [Photo]) {
  require job.is_valid(orders, photos), every item in plan.items { item.comes_from(orders, photos) }
  require summary.describes(plan)
  claim every index, page in summary.sheets {
    rules.keeps_seal(page, orders, photos)
      and rules.keeps_batch(page, orders)
      and rules.keeps_rush(page, orders)
      and rules.has_bins(page, orders, plan.paper)
      and rules.keeps_distances(page, plan.paper)
      and every print in page.prints { rules.is_cropped_safely(print, plan.paper, photos) }
  } by {
    sheet_keeps_rules(page, index, plan, orders, photos)
  }
}

proof fn sheet_keeps_rules(
  page: SheetReport,
  index: Int,
  plan: Plan,
  orders: [Order],
  photos: [Photo],
) {
  require job.is_valid(orders, photos), every item in plan.items { item.comes_from(orders, photos) }
  require 0 <= index < plan.sheets.size, page.describes(plan.sheets[index], plan)
  claim rules.keeps_seal(page, orders, photos)
  claim rules.keeps_batch(page, orders)
  claim rules.keeps_rush(page, orders)
  claim rules.has_bins(page, orders, plan.paper)
  claim rules.keeps_distances(page, plan.paper)
  claim every at, print in page.prints { rules.is_cropped_safely(print, plan.paper, photos) } by {
    print_is_cropped_safely(print, plan.sheets[index].prints[at], plan, photos)
  }
}

proof fn print_is_cropped_safely(
  print: PlacedPrint,
  place: Placement,
  plan: Plan,
  photos: [Photo],
) {
  require print.describes(place, plan), photos.has(plan.items[place.item].photo.value)
  claim rules.is_cropped_safely(print, plan.paper, photos)

  item = plan.items[place.item]
  if plan.decisions[place.item] is :print(chosen) {
    crop.rounding_keeps_faces(chosen, print.crop, item.photo, item.size, plan.paper.safe_inset)
  }
}

// An order's first and last sheets are in one round, so those between them are too.
proof fn bins_are_private(summary: Report, plan: Plan) {
  require summary.describes(plan)
  claim rules.keeps_bins_private(summary.sheets)

  // A print's bin and its sheet's round depend on its order alone.
  prove every page in summary.sheets {
    every print in page.prints {
      print.bin == plan.bins.get(print.order)?.number
        and page.round == plan.bins.get(print.order)?.round
    }
  }
}

// An item that isn't held has a print on some sheet.
proof fn warnings_are_on_sheets(summary: Report, plan: Plan, orders: [Order], photos: [Photo]) {
  require summary.describes(plan), job.are_distinct(photos.map(photo => photo.id))
  require is_plan_for(plan, plan.paper, photos, orders)
  claim every given: Warning {
    rules.is_called_for(given, summary.sheets, photos) == any index, item in plan.items {
      plan.decisions[index] is :print(_) and given.is_about(item.order, item.family, item.photo)
    }
  }

  prove every request in job.requests(orders) { request.line.quantity > 0 }
  prove every at, item in plan.items { item.request() == job.requests(orders)[at] }
  prove every item in plan.items { item.quantity > 0 }
  prove every item in plan.items {
    every photo in photos {
      if photo.id == item.photo.id { photo == item.photo.value }
    }
  }

  prove every index, decision in plan.decisions {
    if decision is :print(_) {
      any page in plan.sheets {
        any place in page.prints { place.item == index }
      }
    }
  }

  prove every index, item in plan.items {
    if plan.decisions[index] is :print(_) {
      any page in summary.sheets {
        any print in page.prints {
          (print.order, print.family, print.photo) == (item.order, item.family, item.photo.id)
        }
      }
    }
  }

  prove every page in summary.sheets {
    every print in page.prints {
      any index, item in plan.items {
        plan.decisions[index] is :print(_)
          and (print.order, print.family, print.photo) == (item.order, item.family, item.photo.id)
      }
    }
  }
}
