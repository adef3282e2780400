// What's known about a photo. Everything is in pixels, from the photo's top left corner.
import json { Json }
import ./name { Name }

// The upper limit keeps a product of pixels and a length inside an Int.
pub type Offset = Int where 0 <= it <= 1_000_000
pub type Extent = Int where 1 <= it <= 1_000_000

pub data Face { x: Offset, y: Offset, width: Extent, height: Extent }

pub data Photo {
  id: Name,
  family: Name? = none,         // whose picture it is
  class_picture: Bool = false,  // any family may have it
  width: Extent,
  height: Extent,
  faces: List<Face>,
}
  where not class_picture or family is none, "can't have a family if class_picture is true",
    faces.all(face => face.x + face.width <= width and face.y + face.height <= height),
    "has a face that reaches outside the photo"

Photo is Json
