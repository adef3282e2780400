import ./crop { Pixels, Window }
import ./job { Item }
import ./measure { Measure }
import ./paper { Paper, Unit }
import ./photo { Face, Photo }
import ./report { Area, Percent, Totals }
import ./samples { item, plan_for, sealed, twelve_by_eighteen }

test "every held print is listed with its own quantity and reason, in the paper's unit" {
  (unit, word) = each(
    (Unit.inches, "inches"),
    (Unit.centimeters, "centimeters"),
    (Unit.millimeters, "millimeters"),
  )
  face = Face { x: 0, y: 100, width: 50, height: 50 }
  edge = Frozen.of(Photo { id: "bo", family: "Berg", width: 400, height: 600, faces: [face] })
  items = [
    Item { ..item("1", 20, 30.5, 3), family: "Ames" },
    Item { ..sealed(item("2", 16, 10, 1)), family: "Núñez" },
    Item { ..item("3", 4, 6, 12), family: "de la Cruz", photo: edge },
  ]

  expect render(Report.of(plan_for(Paper { ..twelve_by_eighteen, unit }, items))) == """
    Paper: 12 x 18 {word}. Crops are in pixels.

    Sheet 1, SEALED for order 2, waste 56 square {word} (25.9%)
    order  family  photo  size     x     y     rotation  crop
    2      Núñez   2      16 x 10  0.25  0.25  90        4000 x 2500 at 0, 1750

    HELD BACK
    order  family      photo  size       quantity  reason
    1      Ames        1      20 x 30.5  3         the print doesn't fit between the paper's margins
    3      de la Cruz  bo     4 x 6      12        no crop keeps every face inside the safe box

    Sheets: 1 (1 sealed)
    Prints: 1 placed, 15 held back
    Waste: 56 square {word} (25.9%)

    """
}

// The names are set apart, since a generated Text could hold what no Name can. Only a round's
// prints have bins.
test "all of a report can be read back from its text" (generated: Report) {
  var report = copy generated
  for at, edit sheet in report.sheets {
    sheet.batch = sheet.batch.map(_ => "Class {at}")
    sheet.sealed_for = sheet.sealed_for.map(_ => "S {at}")
    for index, edit print in sheet.prints {
      (print.order, print.family, print.photo) = ("A{index}", "de Núñez {index}", "p-{at}-{index}")
      if sheet.round is none { print.bin = none }
    }
  }

  for index, edit line in report.held_back {
    (line.order, line.family, line.photo) = ("B{index}", "李 {index}", "q-{index}")
  }

  if edit report.packing_list is some(rows) {
    for index, edit row in rows {
      (row.batch, row.order, row.family) = (row.batch.map(_ => "3 B"), "C{index}", "O'Neil {index}")
    }
  }

  // A packing list with no rows is left out, and so are the warnings.
  text = render(report)
  report.warnings = []
  expect render(report) == text
  if report.packing_list is some([]) { report.packing_list = none }
  expect read_report(text) == report
}

expect ranges([1, 2, 5, 7, 8, 9]) == "1-2, 5, 7-9"
expect ranges([4]) == "4" and ranges([1, 3]) == "1, 3"

// What follows reads the text as a technician would. It uses none of the writer's code or words.
fn read_report(text: Str) -> Report {
  sections = text.split_text("\n\n").map(section => section.lines())
  paper = blanks(sections[0][0], "Paper: _ x _ _. Crops are in pixels.")
  unit = Unit.from_name(paper[2]) else panic("not a unit: {paper[2]}")

  var sheets = List<SheetReport>(), held_back = List<HeldPrint>()
  var packing_list: List<PackingRow>? = none
  for lines in sections[1..sections.size - 1] {
    if lines[0] == "HELD BACK" {
      held_back.append(lines[2..].map(line => read_held(cells(line))))
    } else if lines[0] == "PACKING LIST" {
      packing_list = lines[2..].map(line => read_packing_row(cells(line)))
    } else {
      sheets.push(read_sheet(lines, paper[2]))
    }
  }

  totals = blanks(
    sections[sections.size - 1].join("\n"),
    "Sheets: _ (_ sealed)\nPrints: _ placed, _ held back\nWaste: _ square {paper[2]} (_%)",
  )

  Report {
    unit,
    sheet_width: decimal<Measure>(paper[0]),
    sheet_height: decimal<Measure>(paper[1]),
    sheets,
    held_back,
    packing_list,
    totals: Totals {
      sheets: whole(totals[0]),
      sealed_sheets: whole(totals[1]),
      prints: whole(totals[2]),
      held_back: whole(totals[3]),
      waste: read_waste(totals[4], totals[5]),
    },
  }
}

fn read_sheet(lines: [Str], unit: Str) -> SheetReport {
  title = blanks(lines[0], "Sheet _, _, waste _ square {unit} (_%)")
  var labels = title[1].split_text(", ").map(label => "{label}")
  rush = labels[0] == "RUSH"
  if rush { _ = labels.remove(0) }
  batch = take_label(edit labels, "batch _")
  owner = labels.remove(0)
  missing = take_label(edit labels, "INCOMPLETE (_ held back)")
  round = take_label(edit labels, "round _")
  expect labels.is_empty()
  has_bins = cells(lines[1])[2] == "bin"
  expect has_bins == (round is not none)
  SheetReport {
    number: whole(title[0]),
    rush,
    batch,
    sealed_for: if owner == "shared" { none } else { blanks(owner, "SEALED for order _")[0] },
    missing: missing.map(text => whole(text)),
    round: round.map(text => whole(text)),
    waste: read_waste(title[2], title[3]),
    prints: lines[2..].map(line => read_print(cells(line), has_bins)),
  }
}

// If the first label has this form, removes it and returns what it has in place of the _.
fn take_label(edit labels: List<Text>, form: Str) -> Text? {
  if not (try labels.first()).starts_with(form.cut('_').0) { return none }
  blanks(labels.remove(0), form)[0]
}

fn read_print(take row: List<Text>, has_bins: Bool) -> PlacedPrint {
  bin = if has_bins { whole_or_dash(row.remove(2)) } else { none }
  sides = blanks(row[3], "_ x _")
  crop =
    blanks(row[7].trim_suffix(" (zoomed in)"), "_ x _ at _, _").map(text => decimal<Pixels>(text))
  PlacedPrint {
    order: row[0],
    family: row[1],
    bin,
    photo: row[2],
    width: decimal<Measure>(sides[0]),
    height: decimal<Measure>(sides[1]),
    x: decimal<Measure>(row[4]),
    y: decimal<Measure>(row[5]),
    rotation: whole(row[6]),
    crop: Window { width: crop[0], height: crop[1], x: crop[2], y: crop[3] },
    zoomed: row[7].ends_with(" (zoomed in)"),
  }
}

fn read_held(row: [Text]) -> HeldPrint {
  sides = blanks(row[3], "_ x _")
  HeldPrint {
    order: row[0],
    family: row[1],
    photo: row[2],
    width: decimal<Measure>(sides[0]),
    height: decimal<Measure>(sides[1]),
    quantity: whole(row[4]),
    reason: match row[5] {
      "the print doesn't fit between the paper's margins" => :too_large
      "no crop keeps every face inside the safe box" => :no_safe_crop
      "the largest safe crop has too few pixels" => :low_resolution
      else => panic("not a reason: {row[5]}")
    },
  }
}

fn read_packing_row(row: [Text]) -> PackingRow {
  PackingRow {
    batch: if row[0] == "-" { none } else { row[0] },
    order: row[1],
    family: row[2],
    sealed: match row[3] {
      "yes" => true
      "no" => false
      else => panic("not yes or no: {row[3]}")
    },
    round: whole_or_dash(row[4]),
    bin: whole_or_dash(row[5]),
    placed: whole(row[6]),
    held: whole(row[7]),
    sheets: if row[8] == "-" {
      []
    } else {
      row[8].split_text(", ").list().flat_map(run => read_run(run))
    },
  }
}

// A generated number may be negative, so the first character never joins two.
fn read_run(run: Str) -> List<Int> {
  dash = run[1..].find('-') else return [whole(run)]
  var numbers = List<Int>()
  for next in whole(run[..dash + 1])..=whole(run[dash + 2..]) { numbers.push(next) }
  numbers
}

fn read_waste(area: Str, percent: Str) -> Waste {
  Waste { area: decimal<Area>(area), percent: decimal<Percent>(percent) }
}

// Columns are at least two spaces apart.
fn cells(line: Str) -> List<Text> {
  line.split_text("  ").filter(cell => not cell.is_blank()).map(cell => "{cell.trim()}")
}

// Returns what the text has in place of each _ in the form. The rest has to match.
fn blanks(text: Str, form: Str) -> List<Text> {
  fixed = form.split('_').list()
  var rest = text.strip_prefix(fixed[0]) else panic("{text} isn't {form}")
  var found = List<Text>()
  for next in fixed[1..] {
    if next.is_empty() { return found + ["{rest}"] }
    (blank, some(after)) = rest.cut_text(next) else panic("{text} isn't {form}")
    found.push(blank)
    rest = after
  }

  if not rest.is_empty() { panic("{text} isn't {form}") }
  found
}

fn whole_or_dash(text: Str) -> Int? {
  if text == "-" { none } else { whole(text) }
}

fn whole(text: Str) -> Int { text.to_int() else panic("not a whole number: {text}") }
fn decimal<D: Decimal>(text: Str) -> D { D.read(text) else panic("not a number: {text}") }
