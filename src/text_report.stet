// A report as tables for a person to read.
import unicode
import ./report { HeldPrint, PackingRow, PlacedPrint, Report, SheetReport, Waste }

pub fn render(report: Report) -> Text {
  unit = report.unit.name
  var sections: List<Text> = [
    "Paper: {size(report.sheet_width, report.sheet_height)} {unit}. Crops are in pixels.\n",
  ]

  for sheet in report.sheets { sections.push(sheet_section(sheet, unit)) }
  if not report.held_back.is_empty() { sections.push(held_section(report.held_back)) }
  if report.packing_list is some(rows) and not rows.is_empty() {
    sections.push(packing_section(rows))
  }

  totals = report.totals
  sections.push("""
    Sheets: {totals.sheets} ({totals.sealed_sheets} sealed)
    Prints: {totals.prints} placed, {totals.held_back} held back
    Waste: {waste(totals.waste, unit)}

    """)
  sections.join("\n")
}

fn sheet_section(sheet: SheetReport, unit: Str) -> Text {
  rush = if sheet.rush { ", RUSH" } else { "" }
  batch = if sheet.batch is some(name) { ", batch {name}" } else { "" }
  owner = if sheet.sealed_for is some(order) { "SEALED for order {order}" } else { "shared" }
  incomplete = if sheet.missing is some(count) { ", INCOMPLETE ({count} held back)" } else { "" }
  round = if sheet.round is some(count) { ", round {count}" } else { "" }
  has_bins = sheet.round is not none
  var header: List<Text> = ["order", "family", "photo", "size", "x", "y", "rotation", "crop"]
  if has_bins { header.insert(bin_column, "bin") }
  "Sheet {sheet.number}{rush}{batch}, {owner}{incomplete}{round}, waste {waste(sheet.waste, unit)}\n"
    + columns(header, sheet.prints.map(print => print_row(print, has_bins)))
}

const bin_column = 2  // after the family

fn print_row(print: PlacedPrint, has_bins: Bool) -> List<Text> {
  crop = print.crop
  zoom = if print.zoomed { " (zoomed in)" } else { "" }
  var row: List<Text> = [
    print.order,
    print.family,
    print.photo,
    size(print.width, print.height),
    number(print.x),
    number(print.y),
    "{print.rotation}",
    "{size(crop.width, crop.height)} at {number(crop.x)}, {number(crop.y)}{zoom}",
  ]

  if has_bins { row.insert(bin_column, or_dash(print.bin)) }
  row
}

fn held_section(held: [HeldPrint]) -> Text {
  "HELD BACK\n" + columns(
    ["order", "family", "photo", "size", "quantity", "reason"],
    held.map(print => held_row(print)),
  )
}

fn held_row(print: HeldPrint) -> List<Text> {
  [
    print.order,
    print.family,
    print.photo,
    size(print.width, print.height),
    "{print.quantity}",
    print.reason.message,
  ]
}

fn packing_section(rows: [PackingRow]) -> Text {
  "PACKING LIST\n" + columns(
    ["batch", "order", "family", "sealed", "round", "bin", "placed", "held", "sheets"],
    rows.map(row => packing_row(row)),
  )
}

fn packing_row(row: PackingRow) -> List<Text> {
  [
    or_dash(row.batch),
    row.order,
    row.family,
    if row.sealed { "yes" } else { "no" },
    or_dash(row.round),
    or_dash(row.bin),
    "{row.placed}",
    "{row.held}",
    if row.sheets.is_empty() { "-" } else { ranges(row.sheets) },
  ]
}

// Joins each run of consecutive numbers, as in "1-2, 5, 7-9".
fn ranges(numbers: [Int]) -> Text {
  var runs = List<Text>(), start = 0
  for at, last in numbers {
    if numbers.get(at + 1) is some(next) and next == i128(last) + 1 { continue }
    runs.push(if at == start { "{last}" } else { "{numbers[start]}-{last}" })
    start = at + 1
  }

  runs.join(", ")
}

fn columns(take header: List<Text>, take rows: List<List<Text>>) -> Text {
  rows.insert(0, header)
  unicode.format_table(rows, [])
}

fn or_dash<T: Shown>(cell: T?) -> Text {
  if cell is some(value) { "{value}" } else { "-" }
}

fn waste(wasted: Waste, unit: Str) -> Text {
  "{number(wasted.area)} square {unit} ({wasted.percent}%)"
}

fn size<D: Decimal>(width: D, height: D) -> Text { "{number(width)} x {number(height)}" }
fn number<D: Decimal>(value: D) -> Text { value.text().without_trailing_zeros() }
