// The whole plan: what becomes of each item, and the sheets that carry the prints.
import ./crop { Crop }
import ./grouping { Bin, Grouping }
import ./grouping_checks
import ./imposition
import ./job { Item }
import ./measure { PrintSize }
import ./name { Name }
import ./paper { Paper }
import ./photo { Photo }
import ./sheet { Sheet }

pub type Decision = print(Crop) | hold(HoldReason)

pub table HoldReason | message: Str {
  too_large          | "the print doesn't fit between the paper's margins"
  no_safe_crop       | "no crop keeps every face inside the safe box"
  low_resolution     | "the largest safe crop has too few pixels"
}

// `decisions` has an entry for each item, and `bins` for each order that takes one. The rules are
// on the type, so no report can be given a plan that breaks one.
pub type Plan {
  pub readonly paper: Paper,
  pub readonly items: List<Item>,
  pub readonly decisions: List<Decision>,
  pub readonly sheets: List<Sheet>,
  pub readonly bins: Map<Text, Bin>,
}
  claim @decisions.size == @items.size
  // Each crop is safe and sharp enough, and each reason to hold a print is true.
  claim every index, item in @items {
    @decisions[index].is_right_for(item.photo, item.size, @paper)
  }
  // Several crops may be right, and the proof that rush changes no print needs two plans to choose
  // the same one.
  claim every index, item in @items { @decisions[index] == decide(item.photo, item.size, @paper) }
  // A held item is on no sheet, so every print that's made has a safe crop.
  claim every index, item in @items {
    sheet.times_printed(@sheets, index)
      == if @decisions[index] is :print(_) { item.quantity } else { 0 }
  }
  claim every page in @sheets {
    page.keeps_margins(@paper, @items)
      and page.keeps_gaps(@paper, @items)
      and page.keeps_seal(@items)
  }
  claim grouping_checks.keeps_batches(@sheets, @items)
  claim grouping_checks.keeps_rush(@sheets, @items)
  claim grouping_checks.keeps_bins(@sheets, @items, @bins, @paper.bins)

spec fn Decision.is_right_for(self, photo: Photo, size: PrintSize, paper: Paper) -> Bool {
  match self {
    :print(chosen) => chosen.is_safe_for(photo, size, paper.safe_inset)
      and chosen.is_largest_for(photo, size, paper.safe_inset)
      and paper.is_sharp_at(chosen.scale.pixels, chosen.scale.length)
    :hold(:no_safe_crop) => crop.has_no_safe_crop(photo, size, paper.safe_inset)
    :hold(:too_large) => paper.is_too_small_for(size)
    :hold(:low_resolution) =>
      not paper.is_too_small_for(size) and crop.has_only_blurred_crops(photo, size, paper)
  }
}

// `batches` has every item's batch, in the order to print them.
pub fn Plan.new(paper: Paper, items: [Item], batches: [Name?]) -> Plan {
  claim result.paper == paper and result.items == items

  decisions = items.map(item => decide(item.photo, item.size, paper))
  copies = List.filled_by(items.size, index => if decisions[index] is :print(_) {
    items[index].quantity
  } else {
    0
  })

  Grouping { groups, bins } = Grouping.of(items, copies, batches, paper.bins)
  sheets = imposition.propose(paper, items, copies, groups)
  if not sheet.are_sound(sheets, paper, items, copies) { panic("the packer broke a rule") }
  if not grouping_checks.are_batches_sound(sheets, items) { panic("the batches are mixed") }
  if not grouping_checks.is_rush_sound(sheets, items) { panic("a rush print is out of place") }
  if not grouping_checks.are_bins_sound(sheets, items, bins, paper.bins) {
    panic("the bins are mixed")
  }

  Plan { paper, items, decisions, sheets, bins }
}

// It isn't told whose print this is, or whether it's rush.
fn decide(photo: Photo, size: PrintSize, paper: Paper) -> Decision {
  claim result.is_right_for(photo, size, paper)

  if not paper.can_hold(size) { return :hold(:too_large) }
  chosen = crop.choose(photo, size, paper.safe_inset) else return :hold(:no_safe_crop)
  if chosen.is_sharp_on(paper) { :print(chosen) } else { :hold(:low_resolution) }
}
