// The whole job, from what the three files say to the report.
part proofs/planner

import ./crop
import ./job
import ./mistake { Mistakes }
import ./order { Order }
import ./packing_list
import ./paper { Paper }
import ./photo { Photo }
import ./plan { Plan }
import ./product { Product }
import ./proofs/counting
import ./report { PlacedPrint, Report, SheetReport }
import ./rules
import ./sheet { Placement }
import ./warning { Warning }

// The numbered rules are those in NOTES.md.
pub fn run(paper: Paper, photos: [Photo], orders: [Order], with_packing_list: Bool) -> Report
    fails Mistakes {
  // A job is refused just when it has a mistake.
  claim succeeds == job.is_valid(orders, photos)

  // The report names the paper, and its totals and waste follow from the prints that it lists.
  claim if succeeds {
    (result.unit, result.sheet_width, result.sheet_height)
        == (paper.unit, paper.width, paper.height)
      and result.adds_up()
  }

  // Rules 1 and 2. No print has a face cut, or is below the floor.
  claim if succeeds {
    every page in result.sheets {
      every print in page.prints { rules.is_cropped_safely(print, paper, photos) }
    }
  }

  // Rule 2. Nothing is held back without cause.
  claim if succeeds {
    every line in result.held_back { rules.is_rightly_held(line, paper, photos) }
  }

  // Rule 3. No envelope gets another family's picture.
  claim if succeeds {
    every page in result.sheets { rules.keeps_seal(page, orders, photos) }
  }

  // Rule 4. Each print that was ordered is placed or held, and no other is.
  claim if succeeds {
    every product: Product { rules.is_accounted_for(product, result, orders) }
  }

  // Rule 5. The prints keep the margins and the gaps.
  claim if succeeds {
    every page in result.sheets { rules.keeps_distances(page, paper) }
  }

  // Rule 6. A sealed order that's short says so on its sheets.
  claim if succeeds {
    every page in result.sheets { page.tells_missing(result.held_back) }
  }

  // Rule 7. Batches aren't mixed, and only rush splits one.
  claim if succeeds {
    rules.keeps_batches_together(result.sheets)
      and every page in result.sheets { rules.keeps_batch(page, orders) }
  }

  // Rule 7. Rush prints have sheets of their own, which come first.
  claim if succeeds {
    rules.puts_rush_first(result.sheets)
      and every page in result.sheets { rules.keeps_rush(page, orders) }
  }

  // Rule 9. With bins, each open order has one to itself.
  claim if succeeds {
    rules.keeps_bins_private(result.sheets)
      and every page in result.sheets { rules.has_bins(page, orders, paper) }
  }

  // Rule 10. The packing list is there just when it's asked for, and is true.
  claim if succeeds {
    rules.are_numbered(result.sheets)
      and with_packing_list == (result.packing_list is not none)
      and if result.packing_list is some(rows) { rules.lists_orders(rows, result, orders) }
  }

  // Rule 11. The warnings are those that the placed prints call for.
  claim if succeeds {
    every given: Warning {
      result.warnings.has(given) == rules.is_called_for(given, result.sheets, photos)
    }
  }

  // Rule 8 compares two runs, so it's in proofs/rush_changes_no_print.stet. That proof needs this
  // claim, to compare the plans behind the two reports.
  claim if succeeds {
    any source: Plan {
      is_plan_for(source, paper, photos, orders) and result.describes(source)
    }
  }

  batches = order.batches(orders)
  plan = Plan.new(paper, job.items(orders, photos), batches)
  var summary = Report.of(plan)
  summary.warnings = warning.list(plan, photos)
  if with_packing_list {
    summary.packing_list = packing_list.rows(orders, batches, summary.sheets, summary.held_back)
  }

  proof sheets_keep_rules(summary, plan, orders, photos)
  proof counting.prints_add_up(summary, plan, orders)
  proof bins_are_private(summary, plan)
  proof warnings_are_on_sheets(summary, plan, orders, photos)
  prove is_plan_for(plan, paper, photos, orders) and summary.describes(plan)
  summary
}

// The plan is for these files' paper, lines and photos.
pub spec fn is_plan_for(plan: Plan, paper: Paper, photos: [Photo], orders: [Order]) -> Bool {
  plan.paper == paper
    and plan.items.map(item => item.request()) == job.requests(orders)
    and every item in plan.items { photos.has(item.photo.value) }
}
