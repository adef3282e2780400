import ./samples { item, sealed, twelve_by_eighteen }

fn at(index: Size, x: Margin, y: Margin, is_turned: Bool = false) -> Placement {
  Placement { item: index, x, y, is_turned }
}

// Items 0 and 1 are from two open orders, and 2 and 3 are from one sealed order. All are 4 x 6.
fn accepts(take prints: List<Placement>, copies: [Int]) -> Bool {
  items = [
    item("a", 4, 6, 1),
    item("b", 4, 6, 1),
    sealed(item("c", 4, 6, 1)),
    sealed(item("c", 4, 6, 1)),
  ]
  are_sound([Sheet { prints }], twelve_by_eighteen, items, copies)
}

test "a print may touch the margins, but not cross them" {
  expect accepts([at(0, 0.25, 0.25), at(1, 7.75, 11.75)], [1, 1, 0, 0])
  expect accepts([at(0, 5.75, 13.75, is_turned: true)], [1, 0, 0, 0])
  for outside in [
    at(0, 0.24, 1),
    at(0, 1, 0.24),
    at(0, 7.76, 1),
    at(0, 1, 11.76),
    at(0, 5.76, 1, true),
  ] {
    expect not accepts([outside], [1, 0, 0, 0])
  }
}

test "prints have to be a gap apart" {
  for apart in [at(1, 5.125, 1), at(1, 1, 7.125)] {
    expect accepts([at(0, 1, 1), apart], [1, 1, 0, 0])
  }

  for close in [at(1, 1, 1), at(1, 5.124, 1), at(1, 1, 7.124), at(1, 0.25, 3)] {
    expect not accepts([at(0, 1, 1), close], [1, 1, 0, 0])
  }
}

test "an overlap can't hide behind a print that's out of order" {
  expect not accepts([at(0, 1, 1), at(0, 1, 10), at(1, 1, 1)], [2, 1, 0, 0])
}

test "a sealed order shares a sheet only with itself" {
  expect accepts([at(2, 1, 1), at(3, 6, 1)], [0, 0, 1, 1])
  expect not accepts([at(2, 1, 1), at(0, 6, 1)], [1, 0, 1, 0])
  expect not accepts([at(0, 1, 1), at(2, 6, 1)], [1, 0, 1, 0])
}

test "a missing, extra or unknown print is refused" {
  expect not accepts([at(0, 1, 1)], [2, 0, 0, 0])
  expect not accepts([at(0, 1, 1), at(0, 6, 1)], [1, 0, 0, 0])
  expect not accepts([at(4, 1, 1)], [0, 0, 0, 0])
}
