// The rules in NOTES.md, as a technician could check them: they name only what's in the three files
// and what's in the report. `planner.run` is proved to keep them. Ids are unique in any job that it
// accepts, so `any photo` or `any order` with a given id is the only one.
import ./crop { Crop }
import ./measure { PrintSize }
import ./order { Order }
import ./paper { Paper }
import ./photo { Photo }
import ./product { Product }
import ./report { HeldPrint, PackingRow, PlacedPrint, Report, SheetReport }
import ./warning { Warning }

// Rules 1 and 2. The crop is the largest safe one and has enough pixels, and rounding it costs
// no part of a face.
pub spec fn is_cropped_safely(print: PlacedPrint, paper: Paper, photos: [Photo]) -> Bool {
  size = PrintSize { width: print.width, height: print.height }
  any photo in photos {
    photo.id == print.photo and print.crop.frames(photo) and any exact: Crop {
      print.crop.rounds(exact, size)
        and exact.is_safe_for(photo, size, paper.safe_inset)
        and exact.is_largest_for(photo, size, paper.safe_inset)
        and paper.is_sharp_at(exact.scale.pixels, exact.scale.length)
        and print.zoomed == exact.trims_both_ways(photo, size)
    }
  }
}

// Rule 2. The reason that's given for holding a print back is true, and it's resolution only if
// neither of the others applies.
pub spec fn is_rightly_held(line: HeldPrint, paper: Paper, photos: [Photo]) -> Bool {
  size = PrintSize { width: line.width, height: line.height }
  match line.reason {
    :too_large => paper.is_too_small_for(size)
    :no_safe_crop => any photo in photos {
      photo.id == line.photo and crop.has_no_safe_crop(photo, size, paper.safe_inset)
    }
    :low_resolution => not paper.is_too_small_for(size) and any photo in photos {
      photo.id == line.photo and crop.has_only_blurred_crops(photo, size, paper)
    }
  }
}

// Rule 3. A sealed order's print is on a sheet that's labeled for that order, and is marked as that
// family's picture or as a class picture. An open order's is on a sheet with no label. So the two
// never mix.
pub spec fn keeps_seal(page: SheetReport, orders: [Order], photos: [Photo]) -> Bool {
  every print in page.prints {
    any order in orders {
      order.id == print.order
        and order.family == print.family
        and if order.sealed {
          page.sealed_for == order.id and every photo in photos {
            if photo.id == print.photo { photo.family == order.family or photo.class_picture }
          }
        } else {
          page.sealed_for is none
        }
    }
  }
}

// Rule 4, and that the technician is told of every held print. Each product appears on the sheets
// or in the held list just as often as it was ordered, which may be not at all.
pub spec fn is_accounted_for(product: Product, summary: Report, orders: [Order]) -> Bool {
  times_placed(product, summary.sheets) + times_held(product, summary.held_back)
    == times_ordered(product, orders)
}

spec fn times_ordered(product: Product, orders: [Order]) -> Int {
  orders.sum(
    order => order.prints.sum(line => if Product.of_line(order.id, order.family, line) == product {
      line.quantity
    } else {
      0
    })
  )
}

spec fn times_placed(product: Product, sheets: [SheetReport]) -> Int {
  sheets.sum(page => page.prints.count(print => Product.of_print(print) == product))
}

spec fn times_held(product: Product, lines: [HeldPrint]) -> Int {
  lines.sum(line => if Product.of_held(line) == product { line.quantity } else { 0 })
}

// Rule 5. Each print lies upright or a quarter turn clockwise. It keeps the margin from the sheet's
// edges, and the gap from every other print.
pub spec fn keeps_distances(page: SheetReport, paper: Paper) -> Bool {
  (margin, gap) = (paper.edge_margin.units, paper.gap.units)
  every i, a in page.prints {
    (a.rotation == 0 or a.rotation == 90)
      and margin <= a.x.units
      and right(a) <= paper.width.units - margin
      and margin <= a.y.units
      and bottom(a) <= paper.height.units - margin
      and every j, b in page.prints {
        i == j
          or right(a) + gap <= b.x.units
          or right(b) + gap <= a.x.units
          or bottom(a) + gap <= b.y.units
          or bottom(b) + gap <= a.y.units
      }
  }
}

spec fn right(print: PlacedPrint) -> Int {
  print.x.units + if print.rotation == 90 { print.height.units } else { print.width.units }
}

spec fn bottom(print: PlacedPrint) -> Int {
  print.y.units + if print.rotation == 90 { print.width.units } else { print.height.units }
}

// Rule 7. A sheet names the batch of every order on it, so it can't carry two.
pub spec fn keeps_batch(page: SheetReport, orders: [Order]) -> Bool {
  every print in page.prints {
    any order in orders { order.id == print.order and order.batch == page.batch }
  }
}

// Rule 7. Between two rush sheets of a batch, there are only that batch's rush sheets, and likewise
// for its others.
pub spec fn keeps_batches_together(sheets: [SheetReport]) -> Bool {
  every last, page in sheets {
    every first in 0..last {
      if page.batch is not none and are_in_one_part(sheets[first], page) {
        every between in first..last { are_in_one_part(sheets[between], page) }
      }
    }
  }
}

spec fn are_in_one_part(a: SheetReport, b: SheetReport) -> Bool {
  a.batch == b.batch and a.rush == b.rush
}

// Rule 9. With bins, an open order's print is in a round, and goes to a bin that exists. No other
// print has either.
pub spec fn has_bins(page: SheetReport, orders: [Order], paper: Paper) -> Bool {
  every print in page.prints {
    any order in orders {
      order.id == print.order
        and if paper.bins > 0 and not order.sealed {
          page.round is not none and print.bin is some(bin) and 1 <= bin <= paper.bins
        } else {
          page.round is none and print.bin is none
        }
    }
  }
}

// Rule 9, as whoever sorts the prints sees it. Any two prints of an order go to the same bin in
// the same round, and nobody else's go there in between.
pub spec fn keeps_bins_private(sheets: [SheetReport]) -> Bool {
  every last in 0..sheets.size {
    every first in 0..=last {
      every a in sheets[first].prints {
        every b in sheets[last].prints {
          if a.order == b.order {
            a.bin == b.bin
              and sheets[first].round == sheets[last].round
              and every between in first..=last { leaves_bin_to(a, sheets[between]) }
          }
        }
      }
    }
  }
}

pub spec fn leaves_bin_to(owner: PlacedPrint, page: SheetReport) -> Bool {
  every print in page.prints {
    if print.bin is not none and print.bin == owner.bin { print.order == owner.order }
  }
}

// Rule 10. The packing list has one row for each order that asks for any prints, and no others.
// Each row agrees with the rest of the report, and accounts for all that was ordered.
pub spec fn lists_orders(rows: [PackingRow], summary: Report, orders: [Order]) -> Bool {
  has_row_for_each(rows, orders) and every row in rows {
    is_true_to(row, summary.sheets, summary.held_back) and every order in orders {
      if order.id == row.order { row.placed + row.held == order.copies() }
    }
  }
}

pub spec fn has_row_for_each(rows: [PackingRow], orders: [Order]) -> Bool {
  asking = orders.filter(order => order.copies() > 0)
  is_permutation(
    rows.map(row => (row.batch, row.order, row.family, row.sealed)),
    asking.map(order => (order.batch, order.id, order.family, order.sealed)),
  )
}

pub spec fn is_true_to(row: PackingRow, sheets: [SheetReport], held_back: [HeldPrint]) -> Bool {
  row.sheets == sheets_of(row.order, sheets)
    and row.placed == placed_for(row.order, sheets)
    and row.held == report.held_for(row.order, held_back)
    and (row.placed > 0 or (row.round is none and row.bin is none))
    and (row.placed == 0 or is_sorted_to(row.order, row.round, row.bin, sheets))
}

// So a list of sheets in the report's order is rising, and has each once.
pub spec fn are_numbered(sheets: [SheetReport]) -> Bool {
  every index, page in sheets { page.number == index + 1 }
}

pub spec fn sheets_of(order: Text, sheets: [SheetReport]) -> [Int] {
  sheets.filter(page => page.prints.any(print => print.order == order)).map(page => page.number)
}

pub spec fn placed_for(order: Text, sheets: [SheetReport]) -> Int {
  sheets.sum(page => page.prints.count(print => print.order == order))
}

pub spec fn is_sorted_to(order: Text, round: Int?, bin: Int?, sheets: [SheetReport]) -> Bool {
  any page in sheets {
    page.round == round and any print in page.prints { print.order == order and print.bin == bin }
  }
}

// Rule 7. A sheet is marked rush just when each order on it is rush, so it can't carry both kinds.
pub spec fn keeps_rush(page: SheetReport, orders: [Order]) -> Bool {
  every print in page.prints {
    any order in orders { order.id == print.order and order.rush == page.rush }
  }
}

// Rule 7. No rush sheet waits for one that isn't.
pub spec fn puts_rush_first(sheets: [SheetReport]) -> Bool {
  every at, page in sheets {
    every earlier in 0..at {
      if page.rush { sheets[earlier].rush }
    }
  }
}

// Rule 11. Some print on the sheets calls for this warning.
pub spec fn is_called_for(given: Warning, sheets: [SheetReport], photos: [Photo]) -> Bool {
  any page in sheets {
    any print in page.prints {
      any photo in photos {
        photo.id == print.photo and given.is_about(print.order, print.family, photo)
      }
    }
  }
}
