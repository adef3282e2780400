import random
import ./layout { Side }

fn demand(width: Side, height: Side, count: Int) -> Demand {
  Demand { shape: Shape { width, height }, count }
}

fn sheets_for(width: Side, height: Side, demands: [Demand]) -> Int {
  sheet_count(pack(Shape { width, height }, demands))
}

expect sheets_for(8, 10, []) == 0
expect sheets_for(8, 10, [demand(4, 5, 9)]) == 3

test "pieces are turned to fit, and small ones fill the gaps" {
  expect sheets_for(10, 8, [demand(8, 10, 2)]) == 2
  expect sheets_for(12, 10, [demand(8, 10, 50), demand(4, 5, 100)]) == 50
}

test "looking ahead finds a full sheet that the greedy choice misses" {
  // Greedily, two 5 x 10s share a sheet and leave a strip that nothing fits in.
  expect sheets_for(12, 10, [demand(7, 5, 20), demand(5, 10, 10)]) == 10
}

test "small pieces are saved for the sheets that need them" {
  // The fullest sheet is four 6 x 5s, but each 7 x 10 needs a sheet anyway, and has room for one.
  expect sheets_for(12, 10, [demand(7, 10, 40), demand(6, 5, 40)]) == 40
}

test "a last row that's partly filled counts when a piece is turned one way or the other" {
  expect sheets_for(157, 73, [demand(7, 6, 540)]) == 2
}

data Rectangle { left: Int, top: Int, right: Int, bottom: Int }

fn rectangles(blocks: [Block]) -> List<Rectangle> {
  var all = List<Rectangle>()
  for block in blocks {
    for index in 0..block.count() {
      left = block.x + index % block.columns * block.shape.width
      top = block.y + index / block.columns * block.shape.height
      all.push(Rectangle {
        left,
        top,
        right: left + block.shape.width,
        bottom: top + block.shape.height,
      })
    }
  }

  all
}

// Whether cuts from edge to edge can part all of the rectangles. If so, none overlap.
fn suits_guillotine(all: [Rectangle]) -> Bool {
  if all.size <= 1 { return true }
  for edge in all {
    for (before, after) in [
      (all.filter(r => r.right <= edge.right), all.filter(r => r.left >= edge.right)),
      (all.filter(r => r.bottom <= edge.bottom), all.filter(r => r.top >= edge.bottom)),
    ] {
      if not after.is_empty() and before.size + after.size == all.size {
        return suits_guillotine(before) and suits_guillotine(after)
      }
    }
  }

  false
}

type SmallSide = Int where 1 <= it <= 12
type SmallCount = Int where 1 <= it <= 30
type FewDemands = List<(SmallSide, SmallSide, SmallCount)> where it.size <= 8

test "exactly what's demanded is placed, where a guillotine can cut it out" (
  wishes: FewDemands,
  extra_height: SmallSide,
) {
  sheet = Shape { width: 12, height: 11 + extra_height }
  demands = wishes.map(((width, height, count)) => demand(width, height, count))
  expect_sound(pack(sheet, demands), sheet, demands)
}

fn expect_sound(runs: [Run], sheet: Shape, demands: [Demand]) {
  var placed = List.filled(demands.size, 0)
  for run in runs {
    all = rectangles(run.blocks)
    expect run.sheets > 0 and not all.is_empty() and suits_guillotine(all)
    expect all.all(r => r.left >= 0 and r.top >= 0)
    expect all.all(r => r.right <= sheet.width and r.bottom <= sheet.height)
    for block in run.blocks {
      asked = demands[block.piece].shape
      expect block.shape == asked
        or block.shape == Shape { width: asked.height, height: asked.width }
      placed[block.piece] += block.count() * run.sheets
    }
  }

  expect placed == demands.map(each_demand => each_demand.count)
}

test "a job takes as many sheets whichever side of the paper is called its width" (
  wishes: FewDemands,
  extra_height: SmallSide,
) {
  demands = wishes.map(((width, height, count)) => demand(width, height, 10 * count))
  expect sheets_for(12, 12 + extra_height, demands) == sheets_for(12 + extra_height, 12, demands)
}

// The most prints that a technician could lay out by hand: one cut, anywhere and in either
// direction, with a grid of upright prints on one side and a grid of turned ones on the other.
fn most_in_two_grids(sheet: Shape, print: Shape) -> Int {
  var most = 0
  for cut in 0..=sheet.width {
    upright = (cut / print.width) * (sheet.height / print.height)
    turned = ((sheet.width - cut) / print.height) * (sheet.height / print.width)
    most = max(most, upright + turned)
  }

  for cut in 0..=sheet.height {
    upright = (sheet.width / print.width) * (cut / print.height)
    turned = (sheet.width / print.height) * ((sheet.height - cut) / print.width)
    most = max(most, upright + turned)
  }

  most
}

// In quarters of an inch, prints are from 1.25 to 10 inches, and sheets from 10 to 40.
type PrintSide = Int where 5 <= it <= 40
type SheetSide = Int where 40 <= it <= 160

test "prints of one size never take more sheets than two grids to a sheet would" (
  print_sides: (PrintSide, PrintSide),
  sheet_sides: (SheetSide, SheetSide),
  sheets: SmallCount,
) {
  print = Shape { width: print_sides.0, height: print_sides.1 }
  sheet = Shape { width: sheet_sides.0, height: sheet_sides.1 }
  count = sheets * most_in_two_grids(sheet, print)
  expect sheet_count(pack(sheet, [Demand { shape: print, count }])) <= sheets
}

// A number of prints of each size.
type Counts = List<Int>

// Every choice of some of the prints, from none to all. Each comes after those that it contains.
fn choices(counts: [Int]) -> List<Counts> {
  [first, ..] = counts else return [[]]
  rests = choices(counts[1..])
  List.filled_by(first + 1, count => count).flat_map(count => rests.map(rest => [count] + rest))
}

// Every way to deal the prints into two piles that aren't empty.
fn deals(counts: [Int]) -> List<(Counts, Counts)> {
  choices(counts)
    .filter(pile => 0 < pile.sum() < counts.sum())
    .map(pile => (pile, List.filled_by(counts.size, at => counts[at] - pile[at])))
}

const too_tall = 1_000_000

// A slow model, which tries each straight cut at each position. For every choice of the prints, it
// gives the least height of one sheet that holds them, by the sheet's width.
fn least_heights(shapes: [Shape], counts: [Int], widest: Int) -> Map<Counts, List<Int>> {
  var heights = Map<Counts, List<Int>>()
  for chosen in choices(counts) {
    var least = List.filled(widest + 1, too_tall)
    if chosen.sum() == 1 and chosen.find(1) is some(at) {
      for print in [shapes[at], shapes[at].turned()] {
        for width in print.width..=widest { least[width] = min(least[width], print.height) }
      }
    }

    for (one, other) in deals(chosen) {
      first = heights[one]
      second = heights[other]
      for width in 0..=widest {
        least[width] = min(least[width], first[width] + second[width])
        for cut in 0..width {
          least[width] = min(least[width], max(first[cut], second[width - cut]))
        }
      }
    }

    heights[chosen] = least
  }

  heights
}

// The least height of paper on which the prints take one sheet, two sheets, and so on.
fn tightest_papers(shapes: [Shape], counts: [Int], width: Int, most_sheets: Int) -> List<Int> {
  on_one = Map.of_pairs(least_heights(shapes, counts, width).map((key, all) => (key, all[width])))
  var on_several = copy on_one, found: List<Int> = [on_one[counts]]
  for _ in 1..most_sheets {
    for chosen in choices(counts).reversed() {
      for (one, rest) in deals(chosen) {
        on_several[chosen] = min(on_several[chosen], max(on_one[one], on_several[rest]))
      }
    }

    found.push(on_several[counts])
  }

  found
}

// Most jobs have room to spare, and any search does well on them. So each is tried on paper that's
// only just tall enough for some number of sheets, and on paper that's only just too short.
test "up to 16 prints of up to three sizes take the fewest sheets that straight cuts allow" {
  set_time_limit(120s)
  var rng = random.new(each(0..150))
  shapes = List.filled_by(3, _ => Shape { width: 2 + rng.below(11), height: 2 + rng.below(11) })
  var counts = List.filled(3, 0)
  for _ in 0..max(16 - rng.below(4) * rng.below(6), 1) { counts[rng.below(3)] += 1 }
  demands = [0, 1, 2]
    .filter(at => counts[at] > 0)
    .map(at => Demand { shape: shapes[at], count: counts[at] })

  width = 12 + rng.below(18)
  tightest = tightest_papers(shapes, counts, width, 16)
  for height in Set.of(tightest.flat_map(least => [least, least - 1])) {
    fewest = tightest.find_where(least => least <= height) else continue
    paper = Shape { width, height }
    for sheet in [paper, paper.turned()] {
      runs = pack(sheet, demands)
      expect sheet_count(runs) == fewest + 1
      expect_sound(runs, sheet, demands)
    }
  }
}
