// Prints that go ahead, but may come from a slip in the files that only a person can judge.
import ./job { Item }
import ./photo { Photo }
import ./plan { Plan }

pub type Warning = no_faces(photo: Text)

pub fn Warning.message(self) -> Text {
  match self {
    :no_faces(photo) => "photo {photo} has no faces listed, so check its crop"
  }
}

// The warnings for a plan's placed prints, each once, in the order that they're given.
pub fn list(plan: Plan, photos: [Photo]) -> List<Warning> {
  about_faces(placed_items(plan), photos)
}

fn placed_items(plan: Plan) -> List<Item> {
  var placed = List<Item>()
  for index, item in plan.items {
    if plan.decisions[index] is :print(_) { placed.push(item) }
  }

  placed
}

// In the order of the photos file.
fn about_faces(placed: [Item], photos: [Photo]) -> List<Warning> {
  printed = Set.of(placed.map(item => item.photo.id))
  photos
    .filter(photo => photo.faces.is_empty() and printed.has(photo.id))
    .map(photo => Warning.no_faces(photo.id))
}
