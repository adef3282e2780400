// The mistakes that refuse a job whose three files could each be read. `job.items` finds them.
import ./name { Name }

pub type Mistake =
  | repeated_photo(photo: Name)
  | repeated_order(order: Name)
  | missing_batch(order: Name)
  | unknown_photo(order: Name, photo: Name)
  | sealed_with_foreign_photo(order: Name, photo: Name)
  | sealed_with_unmarked_photo(order: Name, photo: Name)

pub data Mistakes { all: List<Mistake> }

pub fn Mistake.message(self) -> Text {
  match self {
    :repeated_photo(photo) => "photo {photo} is listed more than once"
    :repeated_order(order) => "order {order} is listed more than once"
    :missing_batch(order) => "order {order} has no batch, but other orders do"
    :unknown_photo(order, photo) => "order {order} asks for photo {photo}, which isn't listed"
    :sealed_with_foreign_photo(order, photo) =>
      "order {order} is sealed, but asks for photo {photo}, which is another family's"
    :sealed_with_unmarked_photo(order, photo) =>
      "order {order} is sealed, but asks for photo {photo}, "
        + "which has no family and isn't a class picture"
  }
}
