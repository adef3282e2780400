import ./photo { Face }

const eight_by_ten = PrintSize { width: 8, height: 10 }

fn portrait(take faces: List<Face>) -> Photo { Photo { id: "p", width: 4000, height: 6000, faces } }

// The 8 x 10 crop of a portrait, with a quarter of an inch to spare for the cut.
fn window_for(faces: [Face]) -> Window? {
  choose(portrait(faces), eight_by_ten, 0.25).map(crop => crop.window(eight_by_ten))
}

test "a crop is centered if no face is in the way" {
  centered = Window { x: 0, y: 500, width: 4000, height: 5000 }
  expect window_for([]) == centered
  expect window_for([Face { x: 1500, y: 2000, width: 1000, height: 1200 }]) == centered
}

test "a crop moves to keep a face" {
  expect window_for([Face { x: 1500, y: 325, width: 1000, height: 1200 }])
    == Window { x: 0, y: 100, width: 4000, height: 5000 }
  expect window_for([Face { x: 1500, y: 4675, width: 1000, height: 1200 }])
    == Window { x: 0, y: 1000, width: 4000, height: 5000 }
}

test "a crop sits in the middle of the safe positions, from side to side too" {
  // The crop may start anywhere from 0 to 775, so even the photo's center at 500 isn't chosen.
  size = PrintSize { width: 10, height: 8 }
  face = Face { x: 900, y: 1500, width: 1000, height: 1000 }
  landscape = Photo { id: "p", width: 6000, height: 4000, faces: [face] }
  expect choose(landscape, size, 0.25).map(crop => crop.window(size))
    == Window { x: 387.5, y: 0, width: 5000, height: 4000 }
}

test "faces may touch the safe box, but not cross it by a pixel" {
  upper = Face { x: 125, y: 500, width: 1000, height: 1000 }
  expect window_for([upper, Face { x: 2875, y: 4250, width: 1000, height: 1000 }])
    == Window { x: 0, y: 375, width: 4000, height: 5000 }
  expect window_for([upper, Face { x: 2875, y: 4251, width: 1000, height: 1000 }]) is none
}

test "a crop zooms in to save a face near the photo's edge" {
  near_edge = portrait([Face { x: 100, y: 2500, width: 1000, height: 1000 }])
  crop = choose(near_edge, eight_by_ten, 0.25) else panic("there's a safe crop")
  expect crop.window(eight_by_ten) == Window { x: 0, y: 1000, width: 3200, height: 4000 }
  expect crop.is_zoomed(near_edge, eight_by_ten)
}

test "a crop zooms in for each edge, only as far as the nearest face needs" {
  (x, y) = each((100, 2500), (2900, 2500), (1500, 100), (1500, 4900))
  window = window_for([Face { x, y, width: 1000, height: 1000 }]) else panic("there's a safe crop")
  expect window.width == 3200 and window.height == 4000
}

test "a face on the photo's edge is safe only if cuts are perfect" {
  on_edge = portrait([Face { x: 0, y: 2500, width: 1000, height: 1000 }])
  expect choose(on_edge, eight_by_ten, 0.00001) is none
  expect choose(on_edge, eight_by_ten, 0) is some(crop)
    and not crop.is_zoomed(on_edge, eight_by_ten)
}

test "a print with no safe box can only show a photo without faces" {
  expect choose(portrait([Face { x: 2000, y: 3000, width: 1, height: 1 }]), eight_by_ten, 4) is none
  expect choose(portrait([]), eight_by_ten, 4) is not none
}

test "the largest photo and print don't overflow" {
  size = PrintSize { width: 10_000, height: 10_000 }
  face = Face { x: 1, y: 1, width: 999_998, height: 999_998 }
  huge = Photo { id: "p", width: 1_000_000, height: 1_000_000, faces: [face] }
  expect choose(huge, size, 0.01).map(crop => crop.window(size))
    == Window { x: 0, y: 0, width: 1_000_000, height: 1_000_000 }
  expect choose(huge, size, 10_000) is none
}

test "two ties in the rounding don't push a window off its photo" {
  // The exact crop is 1.0625 wide, and starts at 98.9375.
  size = PrintSize { width: 1, height: 16 }
  face = Face { x: 99, y: 5, width: 1, height: 1 }
  strip = Photo { id: "p", width: 100, height: 17, faces: [face] }
  expect choose(strip, size, 0).map(crop => crop.window(size))
    == Window { x: 98.938, y: 0, width: 1.062, height: 17 }
}

type Spot = Int where 0 <= it <= 3000
type Span = Int where 1 <= it <= 1000
type Inches = Int where 1 <= it <= 12

test "the reported window is safe, to a hundredth of a pixel" (
  marks: List<(Spot, Spot, Span, Span)>,
  across: Inches,
  down: Inches,
) {
  faces = marks.map(((x, y, width, height)) => Face { x, y: 2 * y / 3 + 1500, width, height })
  size = PrintSize {
    width: measure.Measure.units(across * 100_000),
    height: measure.Measure.units(down * 100_000),
  }

  crop = choose(portrait(faces), size, 0.125) else return
  window = crop.window(size)
  (x, y, width, height) = (window.x.units, window.y.units, window.width.units, window.height.units)
  expect x >= 0 and y >= 0 and x + width <= 4_000_000 and y + height <= 6_000_000
  expect (width * down - height * across).abs() <= 12
  border = width / across / 8 - 10
  for face in faces {
    expect x + border <= face.x * 1000 and (face.x + face.width) * 1000 <= x + width - border
    expect y + border <= face.y * 1000 and (face.y + face.height) * 1000 <= y + height - border
  }
}
