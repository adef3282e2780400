// What the technician is told about a plan: every position, rotation and crop, what was held back,
// and how much paper is wasted.
import json { Json }
import ./crop { Window }
import ./job { Item }
import ./measure { Measure }
import ./paper { Paper, Unit }
import ./plan { HoldReason, Plan }
import ./sheet { Placement, Sheet }

pub data Report {
  unit: Unit,
  sheet_width: Measure,
  sheet_height: Measure,
  sheets: List<SheetReport>,
  held_back: List<HeldPrint>,
  totals: Totals,
}

Report is Json

// `sealed_for` is the sealed order whose envelope the sheet goes in, or none for a shared sheet.
pub data SheetReport { number: Int, sealed_for: Text?, waste: Waste, prints: List<PlacedPrint> }

// `width` and `height` are as ordered, so a rotated print covers `height` across the sheet.
pub data PlacedPrint {
  order: Text,
  family: Text,
  photo: Text,
  width: Measure,
  height: Measure,
  x: Measure,
  y: Measure,
  rotation: Int,  // degrees clockwise
  crop: Window,
  zoomed: Bool,
}

pub data HeldPrint {
  order: Text,
  family: Text,
  photo: Text,
  width: Measure,
  height: Measure,
  quantity: Int,
  reason: HoldReason,
}

pub data Totals { sheets: Int, sealed_sheets: Int, prints: Int, held_back: Int, waste: Waste }

// All the paper that isn't a print, margins and gaps included. The area is in square units.
pub data Waste { area: Area, percent: Percent }
pub type Area = Decimal(2)
pub type Percent = Decimal(1)

pub fn Report.of(plan: Plan) -> Report {
  sheets = List.filled_by(plan.sheets.size, index => describe_sheet(plan, index))
  held_back = held_prints(plan)
  Report {
    unit: plan.paper.unit,
    sheet_width: plan.paper.width,
    sheet_height: plan.paper.height,
    sheets,
    held_back,
    totals: Totals {
      sheets: sheets.size,
      sealed_sheets: sheets.count(page => page.sealed_for is not none),
      prints: sheets.sum(page => page.prints.size),
      held_back: held_back.sum(held => held.quantity),
      waste: waste_of(plan.sheets, plan.paper, plan.items),
    },
  }
}

fn describe_sheet(plan: Plan, index: Size) -> SheetReport {
  prints = plan.sheets[index].prints
  sealed = prints.first_where(print => plan.items[print.item].is_sealed)
  SheetReport {
    number: index + 1,
    sealed_for: sealed.map(print => plan.items[print.item].order),
    waste: waste_of(plan.sheets[index..index + 1], plan.paper, plan.items),
    prints: prints.map(print => describe_print(plan, print)),
  }
}

fn describe_print(plan: Plan, print: Placement) -> PlacedPrint {
  item = plan.items[print.item]
  :print(chosen) = plan.decisions[print.item] else panic("a held print is on no sheet")
  PlacedPrint {
    order: item.order,
    family: item.family,
    photo: item.photo.id,
    width: item.size.width,
    height: item.size.height,
    x: print.x,
    y: print.y,
    rotation: if print.is_turned { 90 } else { 0 },
    crop: chosen.window(item.size),
    zoomed: chosen.is_zoomed(item.photo, item.size),
  }
}

fn held_prints(plan: Plan) -> List<HeldPrint> {
  var held = List<HeldPrint>()
  for index, item in plan.items {
    :hold(reason) = plan.decisions[index] else continue
    held.push(HeldPrint {
      order: item.order,
      family: item.family,
      photo: item.photo.id,
      width: item.size.width,
      height: item.size.height,
      quantity: item.quantity,
      reason,
    })
  }

  held
}

fn waste_of(sheets: [Sheet], paper: Paper, items: [Item]) -> Waste {
  if sheets.is_empty() { return Waste { area: 0, percent: 0 } }

  whole = i128(paper.width.units) * paper.height.units * sheets.size
  var wasted = whole
  for page in sheets {
    for print in page.prints {
      size = items[print.item].size
      wasted -= size.width.units * size.height.units
    }
  }

  // A product of two Measures has ten places, and an Area keeps two.
  Waste {
    area: Area.units(nearest(wasted, 100_000_000)),
    percent: Percent.units(nearest(wasted * 1000, whole)),
  }
}

fn nearest(numerator: i128, denominator: i128) -> Int {
  Int(numerator.div_round(denominator, :half_up) else panic("paper has an area"))
}
