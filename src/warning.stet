// Prints that go ahead, but may come from a slip in the files that only a person can judge.
import ./job { Item }
import ./photo { Photo }
import ./plan { Plan }

pub type Warning = no_faces(photo: Text) | open_with_foreign_photo(order: Text, photo: Text)

pub fn Warning.message(self) -> Text {
  match self {
    :no_faces(photo) => "photo {photo} has no faces listed, so check its crop"
    :open_with_foreign_photo(order, photo) =>
      "order {order} gets photo {photo}, which is another family's"
  }
}

// Whether a print of this photo, for this order and its family, calls for the warning.
pub spec fn Warning.is_about(self, order: Text, family: Text, photo: Photo) -> Bool {
  match self {
    :no_faces(id) => id == photo.id and photo.faces.is_empty()
    :open_with_foreign_photo(buyer, id) =>
      (buyer, id) == (order, photo.id) and photo.family is some(owner) and owner != family
  }
}

// The warnings for a plan's placed prints, each once, in the order that they're given.
pub fn list(plan: Plan, photos: [Photo]) -> List<Warning> {
  proved require job.are_distinct(photos.map(photo => photo.id)),
    every item in plan.items { photos.has(item.photo.value) }
  claim every given: Warning {
    result.has(given) == any index, item in plan.items {
      plan.decisions[index] is :print(_) and given.is_about(item.order, item.family, item.photo)
    }
  }

  placed = placed_items(plan)
  about_faces(placed, photos) + about_families(placed)
}

fn placed_items(plan: Plan) -> List<Item> {
  claim every item in result {
    any index, other in plan.items { plan.decisions[index] is :print(_) and other == item }
  }

  claim every index, item in plan.items {
    if plan.decisions[index] is :print(_) { result.has(item) }
  }

  var placed = List<Item>()
  for index, item in plan.items {
    if plan.decisions[index] is :print(_) { placed.push(item) }
  }

  placed
}

// In the order of the photos file.
fn about_faces(placed: [Item], photos: [Photo]) -> List<Warning> {
  proved require job.are_distinct(photos.map(photo => photo.id)),
    every item in placed { photos.has(item.photo.value) }
  claim every given: Warning {
    result.has(given)
      == (given is :no_faces(_)
        and any item in placed { given.is_about(item.order, item.family, item.photo) })
  }

  printed = Set.of(placed.map(item => item.photo.id))
  prove every item in placed {
    every photo in photos {
      if photo.id == item.photo.id { photo == item.photo.value }
    }
  }

  prove every photo in photos {
    if printed.has(photo.id) {
      any item in placed { item.photo.value == photo }
    }
  }

  photos
    .filter(photo => photo.faces.is_empty() and printed.has(photo.id))
    .map(photo => Warning.no_faces(photo.id))
}

// In the order of the first line that calls for each.
fn about_families(placed: [Item]) -> List<Warning> {
  claim every given: Warning {
    result.has(given)
      == (given is :open_with_foreign_photo(_, _)
        and any item in placed { given.is_about(item.order, item.family, item.photo) })
  }

  foreign = placed.filter(item => item.photo.family is some(owner) and owner != item.family)
  Set.of(foreign.map(item => Warning.open_with_foreign_photo(item.order, item.photo.id))).keys()
}
