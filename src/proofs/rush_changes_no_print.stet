// Rule 8 in NOTES.md, which compares two runs. There's no code here, only its proof. Three facts
// are claimed elsewhere just for it:
// - `planner.run` claims that its report describes some plan for the files.
// - `Plan` claims that each decision is the one that `decide` makes, which isn't told about rush.
// - `PlacedPrint.describes` says that a reported crop is the chosen one's `window`.
import ../job
import ../order { Order }
import ../paper { Paper }
import ../photo { Photo }
import ../plan { Plan }
import ../planner
import ../report { Report }

// Whichever orders are made rush, the held list is the same, and so is the crop of any photo at any
// size.
pub proof fn changes_no_print(
  paper: Paper,
  photos: [Photo],
  orders: [Order],
  hurried: [Order],
  with_list: Bool,
) {
  require differ_only_in_rush(orders, hurried)
  claim job.is_valid(orders, photos) == job.is_valid(hurried, photos)
  claim if planner.run(paper, photos, orders, with_list) returns one {
    if planner.run(paper, photos, hurried, with_list) returns other {
      one.held_back == other.held_back and have_same_crops(one, other)
    }
  }

  same_requests(orders, hurried)
  prove every one: Report, other: Report, a: Plan, b: Plan {
    if job.is_valid(orders, photos)
        and planner.is_plan_for(a, paper, photos, orders)
        and planner.is_plan_for(b, paper, photos, hurried)
        and one.describes(a)
        and other.describes(b) {
      one.held_back == other.held_back and have_same_crops(one, other)
    }
  } by {
    same_prints(one, other, a, b, photos)
  }
}

proof fn same_requests(orders: [Order], hurried: [Order]) {
  require differ_only_in_rush(orders, hurried)
  claim job.requests(orders) == job.requests(hurried)

  if orders.size > 0 {
    same_requests(orders[..orders.size - 1], hurried[..orders.size - 1])
  }
}

proof fn same_prints(one: Report, other: Report, a: Plan, b: Plan, photos: [Photo]) {
  require one.describes(a), other.describes(b), a.paper == b.paper
  require a.items.map(item => item.request()) == b.items.map(item => item.request())
  require job.are_distinct(photos.map(photo => photo.id))
  require every item in a.items { photos.has(item.photo.value) }
  require every item in b.items { photos.has(item.photo.value) }
  claim one.held_back == other.held_back
  claim have_same_crops(one, other)

  prove a.items.size == b.items.size
  prove every at, item in a.items { item.request() == b.items[at].request() }
  prove every x in a.items {
    every y in b.items {
      if x.photo.id == y.photo.id { x.photo.value == y.photo.value }
    }
  }

  prove every at, item in a.items {
    item.photo.value == b.items[at].photo.value and item.size == b.items[at].size
  }

  prove a.decisions == b.decisions
}

spec fn differ_only_in_rush(orders: [Order], hurried: [Order]) -> Bool {
  orders.size == hurried.size
    and every at, order in orders { hurried[at] == Order { ..order, rush: hurried[at].rush } }
}

spec fn have_same_crops(one: Report, other: Report) -> Bool {
  every page in one.sheets {
    every other_page in other.sheets {
      every a in page.prints {
        every b in other_page.prints {
          if (a.photo, a.width, a.height) == (b.photo, b.width, b.height) {
            (a.crop, a.zoomed) == (b.crop, b.zoomed)
          }
        }
      }
    }
  }
}
