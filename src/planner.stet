// The whole job, from what the three files say to the report.
import ./crop
import ./job { Order }
import ./paper { Paper }
import ./photo { Photo }
import ./plan { Plan }
import ./report { PlacedPrint, Report, SheetReport }
import ./rules
import ./sheet { Placement }

pub fn run(paper: Paper, photos: [Photo], orders: [Order]) -> Report fails job.Mistakes {
  claim succeeds == job.is_valid(orders, photos)
  claim if succeeds {
    (result.unit, result.sheet_width, result.sheet_height)
        == (paper.unit, paper.width, paper.height)
      and result.adds_up()
  }

  claim if succeeds {
    every page in result.sheets {
      every print in page.prints { rules.is_cropped_safely(print, paper, photos) }
    }
  }

  claim if succeeds {
    every line in result.held_back { rules.is_rightly_held(line, paper, photos) }
  }

  claim if succeeds {
    every page in result.sheets { rules.keeps_seal(page, orders, photos) }
  }

  claim if succeeds {
    every page in result.sheets { rules.keeps_distances(page, paper) }
  }

  plan = Plan.new(paper, job.items(orders, photos))
  summary = Report.of(plan)
  prove every index, page in summary.sheets {
    rules.keeps_seal(page, orders, photos)
      and rules.keeps_distances(page, paper)
      and every print in page.prints { rules.is_cropped_safely(print, paper, photos) }
  } by {
    sheet_keeps_rules(page, index, plan, orders, photos)
  }

  summary
}

proof fn sheet_keeps_rules(
  page: SheetReport,
  index: Int,
  plan: Plan,
  orders: [Order],
  photos: [Photo],
) {
  require job.is_valid(orders, photos), every item in plan.items { item.comes_from(orders, photos) }
  require 0 <= index < plan.sheets.size, page.describes(plan.sheets[index], plan)
  claim rules.keeps_seal(page, orders, photos)
  claim rules.keeps_distances(page, plan.paper)
  claim every at, print in page.prints { rules.is_cropped_safely(print, plan.paper, photos) } by {
    print_is_cropped_safely(print, plan.sheets[index].prints[at], plan, photos)
  }
}

proof fn print_is_cropped_safely(
  print: PlacedPrint,
  place: Placement,
  plan: Plan,
  photos: [Photo],
) {
  require print.describes(place, plan), photos.has(plan.items[place.item].photo.value)
  claim rules.is_cropped_safely(print, plan.paper, photos)

  item = plan.items[place.item]
  if plan.decisions[place.item] is :print(chosen) {
    crop.rounding_keeps_faces(chosen, print.crop, item.photo, item.size, plan.paper.safe_inset)
  }
}
