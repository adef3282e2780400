// What the claims count. A line of an order, an item, a placed print and a held line each name one
// product, and two of them are for the same print just when their products are equal.
import ./job { Item }
import ./measure { Length }
import ./order { OrderLine }
import ./report { HeldPrint, PlacedPrint }

// One photo at one size, for one order. Several lines may ask for the same one.
pub data Product { order: Text, family: Text, photo: Text, width: Length, height: Length }

pub spec fn Product.of_line(order: Text, family: Text, line: OrderLine) -> Product {
  Product { order, family, photo: line.photo, width: line.width, height: line.height }
}

pub spec fn Product.of_item(item: Item) -> Product {
  Item { order, family, photo, size, .. } = item
  Product { order, family, photo: photo.id, width: size.width, height: size.height }
}

pub spec fn Product.of_print(print: PlacedPrint) -> Product {
  PlacedPrint { order, family, photo, width, height, .. } = print
  Product { order, family, photo, width, height }
}

pub spec fn Product.of_held(line: HeldPrint) -> Product {
  HeldPrint { order, family, photo, width, height, .. } = line
  Product { order, family, photo, width, height }
}
