// What the technician is told about a plan: every position, rotation and crop, what was held back,
// and how much paper is wasted.
import json { Json }
import ./crop { Window }
import ./job { Item }
import ./measure { Length, Measure }
import ./paper { Paper, Unit }
import ./plan { Decision, HoldReason, Plan }
import ./sheet { Placement, Sheet }
import ./warning { Warning }

pub data Report {
  unit: Unit,
  sheet_width: Measure,
  sheet_height: Measure,
  sheets: List<SheetReport>,
  held_back: List<HeldPrint>,
  packing_list: List<PackingRow>? = none,  // only if it's asked for
  totals: Totals,
  warnings: List<Warning> = [],
}

Report is Json { skip warnings }  // They go to standard error.

pub data SheetReport {
  number: Int,
  rush: Bool = false,
  batch: Text?,
  sealed_for: Text?,  // the order whose envelope the sheet goes in, or none for a shared sheet
  missing: Int?,      // how many of that order's prints are held back, if any are
  round: Int?,
  waste: Waste,
  prints: List<PlacedPrint>,
}

SheetReport is Json { omits_defaults = true }  // Only a rush sheet has `rush`.

// `width` and `height` are as ordered, so a rotated print covers `height` across the sheet.
pub data PlacedPrint {
  order: Text,
  family: Text,
  bin: Int?,
  photo: Text,
  width: Length,
  height: Length,
  x: Measure,
  y: Measure,
  rotation: Int,  // degrees clockwise
  crop: Window,
  zoomed: Bool,
}

pub data HeldPrint {
  order: Text,
  family: Text,
  photo: Text,
  width: Length,
  height: Length,
  quantity: Int,
  reason: HoldReason,
}

// One order, for whoever fills its envelope. `placed` and `held` count copies.
pub data PackingRow {
  batch: Text?,
  order: Text,
  family: Text,
  sealed: Bool,
  round: Int?,
  bin: Int?,
  placed: Int,
  held: Int,
  sheets: List<Int>,
}

pub data Totals { sheets: Int, sealed_sheets: Int, prints: Int, held_back: Int, waste: Waste }

// All the paper that isn't a print, margins and gaps included. The area is in square units.
pub data Waste { area: Area, percent: Percent }
pub type Area = Decimal(2)
pub type Percent = Decimal(1)

// The report gives the plan's sheets and prints one for one, and lists every item that's held.
pub spec fn Report.describes(self, plan: Plan) -> Bool {
  @unit == plan.paper.unit
    and @sheet_width == plan.paper.width
    and @sheet_height == plan.paper.height
    and @sheets.size == plan.sheets.size
    and every index, page in @sheets {
      page.number == index + 1 and page.describes(plan.sheets[index], plan)
    }
    and lists_held(@held_back, plan.items, plan.decisions)
}

spec fn lists_held(lines: [HeldPrint], items: [Item], decisions: [Decision]) -> Bool {
  held = range_list(0, items.size).filter(index => decisions.get(index) is some(:hold(_)))
  lines.size == held.size
    and every at, index in held { lines[at].describes(items[index], decisions[index]) }
}

// A sheet is labeled for an envelope just when it has a sealed order's print.
pub spec fn SheetReport.describes(self, page: Sheet, plan: Plan) -> Bool {
  (@rush, @batch, @round) == (page.is_rush, page.batch, page.round)
    and @prints.size == page.prints.size
    and every at, print in page.prints { @prints[at].describes(print, plan) }
    and every print in page.prints {
      if plan.items.get(print.item) is some(item) and item.is_sealed { @sealed_for == item.order }
    }
    and (@sealed_for is none
      or any print in page.prints { plan.items.get(print.item) is some(item) and item.is_sealed })
}

// `rounds` says that the reported crop is accurate, whatever `window` does. The proof that rush
// changes no print also needs the `==`, to show that two reports round a crop to the same numbers.
pub spec fn PlacedPrint.describes(self, print: Placement, plan: Plan) -> Bool {
  plan.items.get(print.item) is some(item)
    and plan.decisions[print.item] is :print(chosen)
    and (@order, @family, @photo) == (item.order, item.family, item.photo.id)
    and (@width, @height) == (item.size.width, item.size.height)
    and @bin == plan.bins.get(item.order)?.number
    and (@x, @y) == (print.x, print.y)
    and @rotation == (if print.is_turned { 90 } else { 0 })
    and @crop.rounds(chosen, item.size)
    and @crop == chosen.window(item.size)
    and @zoomed == chosen.trims_both_ways(item.photo, item.size)
}

spec fn HeldPrint.describes(self, item: Item, decision: Decision) -> Bool {
  (@order, @family, @photo) == (item.order, item.family, item.photo.id)
    and (@width, @height) == (item.size.width, item.size.height)
    and @quantity == item.quantity
    and decision == :hold(@reason)
}

// Rule 6 in NOTES.md. A sheet is marked just when it's sealed for an order that has prints in the
// held list, and gives their number.
pub spec fn SheetReport.tells_missing(self, held_back: [HeldPrint]) -> Bool {
  order = @sealed_for else return @missing is none
  held = held_for(order, held_back)
  if held > 0 { @missing is some(count) and count == held } else { @missing is none }
}

pub spec fn held_for(order: Text, held_back: [HeldPrint]) -> Int {
  held_back.sum(line => if line.order == order { line.quantity } else { 0 })
}

// The totals and the waste follow from the prints that the report itself lists.
pub spec fn Report.adds_up(self) -> Bool {
  sheet_area = @sheet_width.units * @sheet_height.units
  @totals.sheets == @sheets.size
    and @totals.sealed_sheets == @sheets.count(page => page.sealed_for is not none)
    and @totals.prints == @sheets.sum(page => page.prints.size)
    and @totals.held_back == @held_back.sum(line => line.quantity)
    and @totals.waste.is_rest_of(
      sheet_area * @sheets.size,
      @sheets.sum(page => page.printed_area()),
    )
    and every page in @sheets { page.waste.is_rest_of(sheet_area, page.printed_area()) }
}

spec fn SheetReport.printed_area(self) -> Int {
  @prints.sum(print => print.width.units * print.height.units)
}

// `whole` and `used` count ten-billionths of a square unit.
spec fn Waste.is_rest_of(self, whole: Int, used: Int) -> Bool {
  if whole == 0 { return @area == 0 and @percent == 0 }
  is_within_half(@area.units, 100 * (whole - used), 10_000_000_000)
    and is_within_half(@percent.units, 1000 * (whole - used), whole)
}

// A tie may go either way.
spec fn is_within_half(rounded: Int, numerator: Int, denominator: Int) -> Bool {
  -denominator <= 2 * (rounded * denominator - numerator) <= denominator
}

pub fn Report.of(plan: Plan) -> Report {
  claim result.describes(plan)
  claim result.adds_up()
  claim every page in result.sheets { page.tells_missing(result.held_back) }

  held_back = held_prints(plan)
  held_counts = count_by_order(held_back)
  sheets = List.filled_by(plan.sheets.size, index => describe_sheet(plan, index, held_counts))
  Report {
    unit: plan.paper.unit,
    sheet_width: plan.paper.width,
    sheet_height: plan.paper.height,
    sheets,
    held_back,
    totals: Totals {
      sheets: sheets.size,
      sealed_sheets: sheets.count(page => page.sealed_for is not none),
      prints: sheets.sum(page => page.prints.size),
      held_back: held_back.sum(held => held.quantity),
      waste: waste_of(plan.sheets, plan.paper, plan.items),
    },
  }
}

fn describe_sheet(plan: Plan, index: Size, held_counts: Map<Text, Int>) -> SheetReport {
  claim result.number == index + 1 and result.describes(plan.sheets[index], plan)
  claim result.printed_area() == covered_area(plan.sheets[index].prints, plan.items)
  claim result.waste.is_rest_of(
    plan.paper.width.units * plan.paper.height.units,
    result.printed_area(),
  )

  prints = plan.sheets[index].prints
  sealed = prints.first_where(print => plan.items[print.item].is_sealed)
  sealed_for = sealed.map(print => plan.items[print.item].order)
  held = if sealed_for is some(order) { held_counts.get(order) else 0 } else { 0 }
  SheetReport {
    number: index + 1,
    rush: plan.sheets[index].is_rush,
    batch: plan.sheets[index].batch,
    sealed_for,
    missing: if held > 0 { held } else { none },
    round: plan.sheets[index].round,
    waste: waste_of(plan.sheets[index..index + 1], plan.paper, plan.items),
    prints: prints.map(print => describe_print(plan, print)),
  }
}

fn describe_print(plan: Plan, print: Placement) -> PlacedPrint {
  claim result.describes(print, plan)

  item = plan.items[print.item]
  :print(chosen) = plan.decisions[print.item] else panic("a held print is on no sheet")
  PlacedPrint {
    order: item.order,
    family: item.family,
    bin: plan.bins.get(item.order)?.number,
    photo: item.photo.id,
    width: item.size.width,
    height: item.size.height,
    x: print.x,
    y: print.y,
    rotation: if print.is_turned { 90 } else { 0 },
    crop: chosen.window(item.size),
    zoomed: chosen.is_zoomed(item.photo, item.size),
  }
}

fn held_prints(plan: Plan) -> List<HeldPrint> {
  claim lists_held(result, plan.items, plan.decisions)

  var held = List<HeldPrint>()
  for index, item in plan.items {
    :hold(reason) = plan.decisions[index] else continue
    held.push(HeldPrint {
      order: item.order,
      family: item.family,
      photo: item.photo.id,
      width: item.size.width,
      height: item.size.height,
      quantity: item.quantity,
      reason,
    })
  }

  held
}

// How many prints each order has held back, counting copies.
pub fn count_by_order(held_back: [HeldPrint]) -> Map<Text, Int> {
  claim every order: Text { (result.get(order) else 0) == held_for(order, held_back) }

  var counts = Map<Text, Int>()
  for line in held_back { counts.get_or_insert(line.order, 0) += line.quantity }
  counts
}

fn waste_of(sheets: [Sheet], paper: Paper, items: [Item]) -> Waste {
  claim result.is_rest_of(
    paper.width.units * paper.height.units * sheets.size,
    sheets.sum(page => covered_area(page.prints, items)),
  )

  if sheets.is_empty() { return Waste { area: 0, percent: 0 } }

  whole = i128(paper.width.units) * paper.height.units * sheets.size
  var wasted = whole
  for page in sheets {
    spec before = wasted
    for index, print in page.prints {
      invariant wasted == before - covered_area(page.prints[..index], items)

      size = items[print.item].size
      wasted -= size.width.units * size.height.units
    }
  }

  // A product of two Measures has ten places, and an Area keeps two.
  Waste {
    area: Area.units(nearest(wasted, 100_000_000)),
    percent: Percent.units(nearest(wasted * 1000, whole)),
  }
}

fn nearest(numerator: i128, denominator: i128) -> Int {
  Int(numerator.div_round(denominator, :half_up) else panic("paper has an area"))
}

spec fn covered_area(prints: [Placement], items: [Item]) -> Int {
  prints.sum(print => if items.get(print.item) is some(item) {
    item.size.width.units * item.size.height.units
  } else {
    0
  })
}
