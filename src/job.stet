// Joins the orders to their photos, and finds the mistakes that no single file shows.
import json { Json }
import ./measure { Length, PrintSize }
import ./name { Name }
import ./photo { Photo }

// `sealed` has no default, so that a forgotten one can't put strangers in a family's envelope.
pub data Order { id: Name, family: Name, sealed: Bool, prints: List<OrderLine> }
pub data OrderLine { photo: Name, width: Length, height: Length, quantity: Quantity }
pub type Quantity = Int where 0 <= it <= 1_000_000

Order is Json

// One line of an order, with all that's needed to plan it.
pub data Item {
  order: Name,
  family: Name,
  is_sealed: Bool,
  photo: Frozen<Photo>,
  size: PrintSize,
  quantity: Quantity,
}

pub type Mistake =
  | repeated_photo(photo: Name)
  | repeated_order(order: Name)
  | unknown_photo(order: Name, photo: Name)
  | foreign_photo(order: Name, photo: Name)

pub data Mistakes { all: List<Mistake> }

pub fn Mistake.message(self) -> Text {
  match self {
    :repeated_photo(photo) => "photo {photo} is listed more than once"
    :repeated_order(order) => "order {order} is listed more than once"
    :unknown_photo(order, photo) => "order {order} asks for photo {photo}, which isn't listed"
    :foreign_photo(order, photo) =>
      "order {order} is sealed, but asks for photo {photo}, which is another family's"
  }
}

// Returns an item for each line that asks for a print, or fails with every mistake that it finds.
pub fn items(orders: [Order], photos: [Photo]) -> List<Item> {
  // No sealed order goes ahead with a photo that's marked as another family's.
  claim if succeeds {
    every item in result {
      if item.is_sealed and item.photo.family is some(owner) { owner == item.family }
    }
  }

  var mistakes = List<Mistake>(), photos_by_id = Map<Text, Frozen<Photo>>()
  for photo in photos {
    if photos_by_id.has(photo.id) { mistakes.push(:repeated_photo(photo.id)) }
    photos_by_id[photo.id] = Frozen.of(photo)
  }

  var found = List<Item>(), order_ids = Set<Text>()
  for order in orders {
    if order_ids.has(order.id) { mistakes.push(:repeated_order(order.id)) }
    order_ids.add(order.id)
    for line in order.prints {
      photo = photos_by_id.get(line.photo) else {
        mistakes.push(:unknown_photo(order.id, line.photo))
        continue
      }

      if order.sealed and photo.family is some(owner) and owner != order.family {
        mistakes.push(:foreign_photo(order.id, line.photo))
      } else if line.quantity > 0 {
        found.push(Item {
          order: order.id,
          family: order.family,
          is_sealed: order.sealed,
          photo,
          size: PrintSize { width: line.width, height: line.height },
          quantity: line.quantity,
        })
      }
    }
  }

  if not mistakes.is_empty() { fail Mistakes { all: mistakes } }
  found
}
