fn photo_of(id: Name, family: Name?) -> Photo {
  Photo { id, family, width: 400, height: 600, faces: [] }
}

fn school_photos() -> List<Photo> {
  class = Photo { ..photo_of("class", none), class_picture: true }
  [photo_of("ann", "Ames"), photo_of("bo", "Berg"), class, photo_of("stray", none)]
}

fn ames_order(id: Name, sealed: Bool, photos: [Name]) -> Order {
  prints = photos.map(photo => OrderLine { photo, width: 5, height: 7, quantity: 2 })
  Order { id, family: "Ames", sealed, prints }
}

test "each line becomes an item, with its photo" {
  orders = [ames_order("1", true, ["ann", "class"]), ames_order("2", false, ["bo"])]
  found = items(orders, school_photos())
  expect found.map(item => "{item.order} {item.is_sealed} {item.photo.id} {item.quantity}")
    == ["1 true ann 2", "1 true class 2", "2 false bo 2"]
  expect found.all(item => item.size == PrintSize { width: 5, height: 7 })
}

test "an open order may have any photo, marked or not" {
  order = ames_order("1", false, ["ann", "bo", "class", "stray"])
  expect items([order], school_photos()).size == 4
}

test "a line that repeats the one before it asks for more prints" {
  orders = [ames_order("1", true, ["ann", "ann"]), ames_order("2", true, ["ann"])]
  expect items(orders, school_photos()).map(item => "{item.order} {item.quantity}")
    == ["1 2", "1 2", "2 2"]
}

test "ids and families are compared exactly as they're written" {
  expect items([ames_order("a", true, []), ames_order("A", true, [])], []) succeeds
  expect items([ames_order("1", true, ["Ann"])], school_photos()) fails Mistakes { .. }
  expect items([ames_order("1", true, ["ann"])], [photo_of("ann", "ames")]) fails Mistakes { .. }
}

test "a line for no prints is left out" {
  var order = ames_order("1", false, ["ann"])
  order.prints[0].quantity = 0
  expect items([order], school_photos()).is_empty()
  expect items([order], []) fails Mistakes { .. }
}

test "every mistake is reported at once" {
  orders = [ames_order("1", true, ["bo", "stray", "cy"]), ames_order("1", false, [])]
  _ = items(orders, school_photos() + [photo_of("ann", "Ames")]) catch mistakes {
    expect mistakes.all.map(mistake => mistake.message()) == [
      "photo ann is listed more than once",
      "order 1 is sealed, but asks for photo bo, which is another family's",
      "order 1 is sealed, but asks for photo stray, which has no family and isn't a class picture",
      "order 1 asks for photo cy, which isn't listed",
      "order 1 is listed more than once",
    ]
    return
  }

  panic("the mistakes were accepted")
}

test "an item is in its order's batch" {
  order = Order { ..ames_order("1", false, ["ann", "bo"]), batch: "3B" }
  expect items([order], school_photos()).map(item => item.batch else "none") == ["3B", "3B"]
}

test "an item is rush just when its order is" {
  hurried = Order { ..ames_order("1", each(true, false), ["ann", "class"]), rush: true }
  found = items([hurried, ames_order("2", false, ["bo"])], school_photos())
  expect found.map(item => item.is_rush) == [true, true, false]
}
