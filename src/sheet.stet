// Where the prints sit, and the rules for that. The packer is only trusted to propose sheets:
// `are_sound` is proved to accept none that break a rule.
import ./job { Item }
import ./measure { Margin, PrintSize }
import ./name { Name }
import ./paper { Paper }

// One print. `x` and `y` run from the sheet's top left corner to that of the area that it covers.
// A turned print is rotated a quarter turn clockwise. `item` is an index into the job's items.
pub data Placement { item: Size, x: Margin, y: Margin, is_turned: Bool }

// The prints are in reading order.
pub data Sheet {
  is_rush: Bool = false,
  batch: Name? = none,
  round: Int? = none,
  prints: List<Placement>,
}

// The width and the height of the area that a print covers.
pub fn Placement.footprint(self, items: [Item]) -> PrintSize {
  size = items[@item].size
  if @is_turned { PrintSize { width: size.height, height: size.width } } else { size }
}

spec fn Placement.right(self, items: [Item]) -> Int {
  item = items.get(@item) else return 0
  @x.units + if @is_turned { item.size.height.units } else { item.size.width.units }
}

spec fn Placement.bottom(self, items: [Item]) -> Int {
  item = items.get(@item) else return 0
  @y.units + if @is_turned { item.size.width.units } else { item.size.height.units }
}

// Every print is one of the job's, and lies between the sheet's margins.
pub spec fn Sheet.keeps_margins(self, paper: Paper, items: [Item]) -> Bool {
  margin = paper.edge_margin.units
  every print in @prints {
    print.item < items.size
      and margin <= print.x.units
      and print.right(items) <= paper.width.units - margin
      and margin <= print.y.units
      and print.bottom(items) <= paper.height.units - margin
  }
}

spec fn are_apart(a: Placement, b: Placement, gap: Int, items: [Item]) -> Bool {
  a.right(items) + gap <= b.x.units
    or b.right(items) + gap <= a.x.units
    or a.bottom(items) + gap <= b.y.units
    or b.bottom(items) + gap <= a.y.units
}

// No two prints overlap, or come closer than the gap.
pub spec fn Sheet.keeps_gaps(self, paper: Paper, items: [Item]) -> Bool {
  every i in 0..@prints.size {
    every j in i + 1..@prints.size { are_apart(@prints[i], @prints[j], paper.gap.units, items) }
  }
}

// If any print is from a sealed order, all of them are from that order and for that family.
pub spec fn Sheet.keeps_seal(self, items: [Item]) -> Bool {
  every print in @prints {
    every other in @prints {
      if items.get(print.item) is some(a) and items.get(other.item) is some(b) and a.is_sealed {
        b.order == a.order and b.family == a.family
      }
    }
  }
}

pub spec fn times_printed(sheets: [Sheet], item: Int) -> Int {
  sheets.sum(sheet => sheet.prints.count(print => print.item == item))
}

// `copies` says how many times each item should appear.
pub fn are_sound(sheets: [Sheet], paper: Paper, items: [Item], copies: [Int]) -> Bool {
  require copies.size == items.size
  claim if result {
    every sheet in sheets {
      sheet.keeps_margins(paper, items)
        and sheet.keeps_gaps(paper, items)
        and sheet.keeps_seal(items)
    }
  }

  claim if result {
    every item in 0..items.size { times_printed(sheets, item) == copies[item] }
  }

  sheets.all(sheet => sheet.is_sound(paper, items)) and tally(sheets, items.size) == copies
}

fn Sheet.is_sound(self, paper: Paper, items: [Item]) -> Bool {
  claim if result {
    @keeps_margins(paper, items) and @keeps_gaps(paper, items) and @keeps_seal(items)
  }

  @prints.all(print => print.item < items.size and print.is_on_paper(paper, items))
    and @is_private(items)
    and @is_spaced(paper.gap, items)
}

fn Placement.is_on_paper(self, paper: Paper, items: [Item]) -> Bool {
  size = @footprint(items)
  @x >= paper.edge_margin
    and @x + size.width + paper.edge_margin <= paper.width
    and @y >= paper.edge_margin
    and @y + size.height + paper.edge_margin <= paper.height
}

fn Sheet.is_private(self, items: [Item]) -> Bool {
  claim if result { @keeps_seal(items) }

  sealed = @prints.first_where(print => items[print.item].is_sealed) else return true
  owner = items[sealed.item]
  @prints.all(
    print => items[print.item].order == owner.order and items[print.item].family == owner.family
  )
}

// The prints run from top to bottom, so each is only compared with those that start above its foot.
fn Sheet.is_spaced(self, gap: Margin, items: [Item]) -> Bool {
  claim if result {
    every i in 0..@prints.size {
      every j in i + 1..@prints.size { are_apart(@prints[i], @prints[j], gap.units, items) }
    }
  }

  heights = @prints.map(print => print.y.units)
  if not heights.is_sorted() { return false }
  for i, upper in @prints {
    size = upper.footprint(items)
    for j in i + 1..@prints.size {
      lower = @prints[j]
      if upper.y + size.height + gap <= lower.y { break }
      is_beside = upper.x + size.width + gap <= lower.x
        or lower.x + lower.footprint(items).width + gap <= upper.x
      if not is_beside { return false }
    }
  }

  true
}

// Counts the prints of each item.
fn tally(sheets: [Sheet], item_count: Size) -> List<Int> {
  claim result.size == item_count
  claim every item in 0..item_count { result[item] == times_printed(sheets, item) }

  var counts = List.filled(item_count, 0)
  for sheet in sheets {
    for print in sheet.prints { counts[print.item] += 1 }
  }

  counts
}
