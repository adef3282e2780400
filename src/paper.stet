// The paper, and what the cutter needs around each print.
import json { Json }
import ./measure { Length, Margin, PrintSize }

pub table Unit | inch: Length {
  inches       | 1
  centimeters  | 2.54
  millimeters  | 25.4
}

pub type Resolution = Int where 0 <= it <= 10_000  // pixels to the inch, whatever the unit
pub type BinCount = Int where 0 <= it <= 10_000

pub data Paper {
  unit: Unit,
  width: Length,
  height: Length,
  edge_margin: Margin,             // left blank along each edge of a sheet
  gap: Margin,                     // left blank between two prints
  safe_inset: Margin,              // from each edge of a print to its safe box
  min_resolution: Resolution = 0,  // a print below this is held back
  bins: BinCount = 0,              // how many open orders can be sorted at once, or 0 for no bins
}
  where 2 * edge_margin.units < min(width.units, height.units),
    "edge_margin leaves no room for prints"

Paper is Json

pub fn Paper.usable_width(self) -> measure.Measure { @width - @edge_margin * 2 }
pub fn Paper.usable_height(self) -> measure.Measure { @height - @edge_margin * 2 }

// Whether a print fits between the margins, upright or on its side.
pub fn Paper.can_hold(self, size: PrintSize) -> Bool {
  (size.width <= @usable_width() and size.height <= @usable_height())
    or (size.height <= @usable_width() and size.width <= @usable_height())
}

pub spec fn Paper.is_too_small_for(self, size: PrintSize) -> Bool {
  across = @width.units - 2 * @edge_margin.units
  down = @height.units - 2 * @edge_margin.units
  (width, height) = (size.width.units, size.height.units)
  (width > across or height > down) and (height > across or width > down)
}

// Whether `pixels` are enough for `length` on paper, which is counted in a Measure's last place.
pub spec fn Paper.is_sharp_at(self, pixels: Int, length: Int) -> Bool {
  inch = match @unit {
    :inches => 100_000
    :centimeters => 254_000
    :millimeters => 2_540_000
  }

  pixels * inch >= @min_resolution * length
}

test "a print fits if it can lie either way between the margins" {
  paper = Paper {
    unit: :inches,
    width: 10.5,
    height: 8.5,
    edge_margin: 0.25,
    gap: 1,
    safe_inset: 0,
  }

  expect paper.can_hold(PrintSize { width: 10, height: 8 })
  expect paper.can_hold(PrintSize { width: 8, height: 10 })
  expect not paper.can_hold(PrintSize { width: 8, height: 10.00001 })
  expect not paper.can_hold(PrintSize { width: 8.00001, height: 10 })
}
