// Prints that go ahead, but may come from a slip in the files that only a person can judge.
import ./job { Item }
import ./photo { Photo }
import ./plan { Plan }

pub type Warning = no_faces(photo: Text) | foreign_photo(order: Text, photo: Text)

pub fn Warning.message(self) -> Text {
  match self {
    :no_faces(photo) => "photo {photo} has no faces listed, so check its crop"
    :foreign_photo(order, photo) => "order {order} gets photo {photo}, which is another family's"
  }
}

// The warnings for a plan's placed prints, each once, in the order that they're given.
pub fn list(plan: Plan, photos: [Photo]) -> List<Warning> {
  placed = placed_items(plan)
  about_faces(placed, photos) + about_families(placed)
}

fn placed_items(plan: Plan) -> List<Item> {
  var placed = List<Item>()
  for index, item in plan.items {
    if plan.decisions[index] is :print(_) { placed.push(item) }
  }

  placed
}

// In the order of the photos file.
fn about_faces(placed: [Item], photos: [Photo]) -> List<Warning> {
  printed = Set.of(placed.map(item => item.photo.id))
  photos
    .filter(photo => photo.faces.is_empty() and printed.has(photo.id))
    .map(photo => Warning.no_faces(photo.id))
}

// In the order of the first line that calls for each.
fn about_families(placed: [Item]) -> List<Warning> {
  foreign = placed.filter(item => item.photo.family is some(owner) and owner != item.family)
  Set.of(foreign.map(item => Warning.foreign_photo(item.order, item.photo.id))).keys()
}
