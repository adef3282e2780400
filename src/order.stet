// What the orders file says.
import json { Json }
import ./measure { Length }
import ./name { Name }
import ./photo { Photo }

// `sealed` has no default, so that a forgotten one can't put strangers in a family's envelope.
pub data Order {
  id: Name,
  family: Name,
  batch: Name? = none,  // what it's delivered with, such as its class
  sealed: Bool,
  rush: Bool = false,  // its sheets are printed first
  prints: List<OrderLine>,
}

pub data OrderLine { photo: Name, width: Length, height: Length, quantity: Quantity }
pub type Quantity = Int where 0 <= it <= 1_000_000

Order is Json

// The order of the batches, for the sheets and for the packing list. It's the order that the file
// first names them, even on an order that prints nothing. A job with no batches has just `none`.
pub fn batches(orders: [Order]) -> List<Name?> { Set.of(orders.map(order => order.batch)).keys() }

pub spec fn Order.copies(self) -> Int { @prints.sum(line => line.quantity) }

pub spec fn Order.may_have(self, photo: Photo) -> Bool {
  not @sealed or photo.class_picture or photo.family == @family
}
