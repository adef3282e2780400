// Joins the orders to their photos, and finds the mistakes that no single file shows.
import ./measure { PrintSize }
import ./mistake { Mistake, Mistakes }
import ./name { Name }
import ./order { Order, OrderLine, Quantity }
import ./photo { Photo }

// One line of an order, with all that's needed to plan it.
pub data Item {
  order: Name,
  family: Name,
  batch: Name?,
  is_sealed: Bool,
  is_rush: Bool,
  photo: Frozen<Photo>,
  size: PrintSize,
  quantity: Quantity,
}

// Returns an item for each line that asks for a print, or fails with every mistake that it finds.
pub fn items(orders: [Order], photos: [Photo]) -> List<Item> {
  claim succeeds == is_valid(orders, photos)

  // No line is lost, added or changed.
  claim if succeeds { result.map(item => item.request()) == requests(orders) }

  // Each gets the photo that's listed under its name. A sealed order gets only its family's, and
  // class pictures.
  claim if succeeds {
    every item in result { item.comes_from(orders, photos) }
  }

  var mistakes = List<Mistake>()
  photos_by_id = index_photos(photos, edit mistakes)

  var found = List<Item>(), order_ids = Set<Text>()
  for at, order in orders {
    invariant every id: Text {
      order_ids.has(id) == any earlier in orders[..at] { earlier.id == id }
    }

    invariant mistakes.is_empty() == has_valid_ids(orders[..at], photos)
    invariant if mistakes.is_empty() { found.map(item => item.request()) == requests(orders[..at]) }
    invariant every item in found { item.comes_from(orders, photos) }

    if order_ids.has(order.id) { mistakes.push(:repeated_order(order.id)) }
    order_ids.add(order.id)
    found.append(items_in(order, photos_by_id, edit mistakes))
  }

  mistakes.append(missing_batches(orders))
  if not mistakes.is_empty() { fail Mistakes { all: mistakes } }
  found
}

type PhotosById = Map<Text, Frozen<Photo>>

fn index_photos(photos: [Photo], edit mistakes: List<Mistake>) -> PhotosById {
  claim mistakes.is_empty()
    == ((old mistakes).is_empty() and are_distinct(photos.map(photo => photo.id)))
  claim every photo in photos { result.has(photo.id) }
  claim every id, photo in result { photo.id == id and photos.has(photo.value) }

  var photos_by_id = Map<Text, Frozen<Photo>>()
  for at, photo in photos {
    invariant every done in photos[..at] { photos_by_id.has(done.id) }
    invariant every id, done in photos_by_id { done.id == id and photos[..at].has(done.value) }

    if photos_by_id.has(photo.id) { mistakes.push(:repeated_photo(photo.id)) }
    photos_by_id[photo.id] = Frozen.of(photo)
  }

  photos_by_id
}

fn items_in(order: Order, photos_by_id: PhotosById, edit mistakes: List<Mistake>) -> List<Item> {
  proved require every id, photo in photos_by_id { photo.id == id }
  claim mistakes.is_empty()
    == ((old mistakes).is_empty() and finds_photos(order, order.prints, photos_by_id))
  claim if mistakes.is_empty() {
    result.map(item => item.request()) == requests_in(order, order.prints)
  }

  claim every item in result {
    photos_by_id.get(item.photo.id) == item.photo
      and order.may_have(item.photo)
      and (item.order, item.family, item.batch, item.is_sealed)
        == (order.id, order.family, order.batch, order.sealed)
      and item.is_rush == order.rush
  }

  var found = List<Item>()
  for at, line in order.prints {
    invariant mistakes.is_empty()
      == ((old mistakes).is_empty() and finds_photos(order, order.prints[..at], photos_by_id))
    invariant if mistakes.is_empty() {
      found.map(item => item.request()) == requests_in(order, order.prints[..at])
    }

    photo = photos_by_id.get(line.photo) else {
      mistakes.push(:unknown_photo(order.id, line.photo))
      continue
    }

    if order.sealed and photo.family is some(owner) and owner != order.family {
      mistakes.push(:sealed_with_foreign_photo(order.id, line.photo))
    } else if order.sealed and photo.family is none and not photo.class_picture {
      mistakes.push(:sealed_with_unmarked_photo(order.id, line.photo))
    } else if line.quantity > 0 {
      found.push(Item {
        order: order.id,
        family: order.family,
        batch: order.batch,
        is_sealed: order.sealed,
        is_rush: order.rush,
        photo,
        size: PrintSize { width: line.width, height: line.height },
        quantity: line.quantity,
      })
    }
  }

  found
}

fn missing_batches(orders: [Order]) -> List<Mistake> {
  if orders.all(order => order.batch is none) { return [] }
  orders.filter(order => order.batch is none).map(order => Mistake.missing_batch(order.id))
}

// The rest of this file defines the terms that the claims use.

// The ids are valid, and either every order has a batch or none does.
pub spec fn is_valid(orders: [Order], photos: [Photo]) -> Bool {
  has_valid_ids(orders, photos)
    and (every order in orders { order.batch is none }
      or every order in orders { order.batch is not none })
}

// No id is repeated, and each line asks for a photo that's listed and that its order may have.
spec fn has_valid_ids(orders: [Order], photos: [Photo]) -> Bool {
  are_distinct(photos.map(photo => photo.id))
    and are_distinct(orders.map(order => order.id))
    and every order in orders {
      every line in order.prints {
        any photo in photos { photo.id == line.photo and order.may_have(photo) }
      }
    }
}

pub spec fn are_distinct(ids: [Name]) -> Bool {
  every i in 0..ids.size {
    every j in 0..i { ids[j] != ids[i] }
  }
}

spec fn finds_photos(order: Order, lines: [OrderLine], photos_by_id: PhotosById) -> Bool {
  every line in lines {
    photos_by_id.get(line.photo) is some(photo) and order.may_have(photo)
  }
}

// What a line asks for, and who asks.
pub spec data Request { order: Name, family: Name, is_sealed: Bool, line: OrderLine }

// The lines that ask for any prints, in the order of the file.
pub spec fn requests(orders: [Order]) -> [Request] {
  orders.flat_map(order => requests_in(order, order.prints))
}

spec fn requests_in(order: Order, lines: [OrderLine]) -> [Request] {
  lines
    .filter(line => line.quantity > 0)
    .map(line => Request { order: order.id, family: order.family, is_sealed: order.sealed, line })
}

pub spec fn Item.request(self) -> Request {
  line = OrderLine {
    photo: @photo.id,
    width: @size.width,
    height: @size.height,
    quantity: @quantity,
  }

  Request { order: @order, family: @family, is_sealed: @is_sealed, line }
}

// The item has a listed photo, and the labels of an order that may have that photo.
pub spec fn Item.comes_from(self, orders: [Order], photos: [Photo]) -> Bool {
  photos.has(@photo.value) and any order in orders {
    (@order, @family, @batch, @is_sealed) == (order.id, order.family, order.batch, order.sealed)
      and @is_rush == order.rush
      and order.may_have(@photo)
  }
}
