// The whole job, from what the three files say to the report.
import ./crop
import ./job
import ./mistake { Mistakes }
import ./order { Order }
import ./packing_list
import ./paper { Paper }
import ./photo { Photo }
import ./plan { Plan }
import ./product { Product }
import ./proofs/counting
import ./report { PlacedPrint, Report, SheetReport }
import ./rules
import ./sheet { Placement }
import ./warning { Warning }

pub fn run(paper: Paper, photos: [Photo], orders: [Order], with_packing_list: Bool) -> Report
    fails Mistakes {
  claim succeeds == job.is_valid(orders, photos)
  claim if succeeds {
    (result.unit, result.sheet_width, result.sheet_height)
        == (paper.unit, paper.width, paper.height)
      and result.adds_up()
  }

  claim if succeeds {
    every page in result.sheets {
      every print in page.prints { rules.is_cropped_safely(print, paper, photos) }
    }
  }

  claim if succeeds {
    every line in result.held_back { rules.is_rightly_held(line, paper, photos) }
  }

  claim if succeeds {
    every page in result.sheets { rules.keeps_seal(page, orders, photos) }
  }

  claim if succeeds {
    every page in result.sheets { rules.keeps_distances(page, paper) }
  }

  claim if succeeds {
    every product: Product { rules.is_accounted_for(product, result, orders) }
  }

  claim if succeeds {
    every page in result.sheets { page.tells_missing(result.held_back) }
  }

  claim if succeeds {
    rules.keeps_batches_together(result.sheets)
      and every page in result.sheets { rules.keeps_batch(page, orders) }
  }

  claim if succeeds {
    rules.puts_rush_first(result.sheets)
      and every page in result.sheets { rules.keeps_rush(page, orders) }
  }

  claim if succeeds {
    rules.keeps_bins_private(result.sheets)
      and every page in result.sheets { rules.has_bins(page, orders, paper) }
  }

  claim if succeeds {
    rules.are_numbered(result.sheets)
      and with_packing_list == (result.packing_list is not none)
      and if result.packing_list is some(rows) { rules.lists_orders(rows, result, orders) }
  }

  claim if succeeds {
    every given: Warning {
      result.warnings.has(given) == rules.is_called_for(given, result.sheets, photos)
    }
  }

  claim if succeeds {
    any source: Plan {
      is_plan_for(source, paper, photos, orders) and result.describes(source)
    }
  }

  plan = Plan.new(paper, job.items(orders, photos), order.batch_names(orders))
  var summary = Report.of(plan)
  prove every index, page in summary.sheets {
    rules.keeps_seal(page, orders, photos)
      and rules.keeps_batch(page, orders)
      and rules.keeps_rush(page, orders)
      and rules.has_bins(page, orders, paper)
      and rules.keeps_distances(page, paper)
      and every print in page.prints { rules.is_cropped_safely(print, paper, photos) }
  } by {
    sheet_keeps_rules(page, index, plan, orders, photos)
  }

  proof counting.prints_add_up(summary, plan, orders)
  proof bins_are_private(summary, plan)
  summary.warnings = warning.list(plan, photos)
  prove every given: Warning {
    summary.warnings.has(given) == rules.is_called_for(given, summary.sheets, photos)
  } by {
    warning_is_on_sheets(given, summary, plan, photos)
  }

  if with_packing_list {
    summary.packing_list = packing_list.rows(orders, summary.sheets, summary.held_back)
  }

  prove is_plan_for(plan, paper, photos, orders) and summary.describes(plan)
  summary
}

// The plan is for these files' paper, lines and photos.
pub spec fn is_plan_for(plan: Plan, paper: Paper, photos: [Photo], orders: [Order]) -> Bool {
  plan.paper == paper
    and plan.items.map(item => item.request()) == job.requests(orders)
    and every item in plan.items { photos.has(item.photo.value) }
}

proof fn sheet_keeps_rules(
  page: SheetReport,
  index: Int,
  plan: Plan,
  orders: [Order],
  photos: [Photo],
) {
  require job.is_valid(orders, photos), every item in plan.items { item.comes_from(orders, photos) }
  require 0 <= index < plan.sheets.size, page.describes(plan.sheets[index], plan)
  claim rules.keeps_seal(page, orders, photos)
  claim rules.keeps_batch(page, orders)
  claim rules.keeps_rush(page, orders)
  claim rules.has_bins(page, orders, plan.paper)
  claim rules.keeps_distances(page, plan.paper)
  claim every at, print in page.prints { rules.is_cropped_safely(print, plan.paper, photos) } by {
    print_is_cropped_safely(print, plan.sheets[index].prints[at], plan, photos)
  }
}

// An order's first and last sheets are in one round, so those between them are too.
proof fn bins_are_private(summary: Report, plan: Plan) {
  require summary.describes(plan)
  claim rules.keeps_bins_private(summary.sheets)

  // A print's bin and its sheet's round depend on its order alone.
  prove every page in summary.sheets {
    every print in page.prints {
      print.bin == plan.bins.get(print.order)?.number
        and page.round == plan.bins.get(print.order)?.round
    }
  }
}

// An item that isn't held has a print on some sheet.
proof fn warning_is_on_sheets(given: Warning, summary: Report, plan: Plan, photos: [Photo]) {
  require summary.describes(plan), job.are_distinct(photos.map(photo => photo.id))
  require every item in plan.items { photos.has(item.photo.value) and item.quantity > 0 }
  claim rules.is_called_for(given, summary.sheets, photos) == any index, item in plan.items {
    plan.decisions[index] is :print(_) and given.is_about(item.order, item.family, item.photo)
  }

  prove every item in plan.items {
    every photo in photos {
      if photo.id == item.photo.id { photo == item.photo.value }
    }
  }

  prove every index, decision in plan.decisions {
    if decision is :print(_) {
      any page in plan.sheets {
        any place in page.prints { place.item == index }
      }
    }
  }

  prove every index, item in plan.items {
    if plan.decisions[index] is :print(_) {
      any page in summary.sheets {
        any print in page.prints {
          (print.order, print.family, print.photo) == (item.order, item.family, item.photo.id)
        }
      }
    }
  }

  prove every page in summary.sheets {
    every print in page.prints {
      any index, item in plan.items {
        plan.decisions[index] is :print(_)
          and (print.order, print.family, print.photo) == (item.order, item.family, item.photo.id)
      }
    }
  }
}

proof fn print_is_cropped_safely(
  print: PlacedPrint,
  place: Placement,
  plan: Plan,
  photos: [Photo],
) {
  require print.describes(place, plan), photos.has(plan.items[place.item].photo.value)
  claim rules.is_cropped_safely(print, plan.paper, photos)

  item = plan.items[place.item]
  if plan.decisions[place.item] is :print(chosen) {
    crop.rounding_keeps_faces(chosen, print.crop, item.photo, item.size, plan.paper.safe_inset)
  }
}
