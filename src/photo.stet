// What's known about a photo. Everything is in pixels, from the photo's top left corner.
import json { Json }
import ./name { Name }

// The upper limit keeps a product of pixels and a length inside an Int.
pub type Offset = Int where 0 <= it <= 1_000_000
pub type Extent = Int where 1 <= it <= 1_000_000

pub data Face { x: Offset, y: Offset, width: Extent, height: Extent }

// `family` is whose picture it is. A class picture has none.
pub data Photo { id: Name, family: Name? = none, width: Extent, height: Extent, faces: List<Face> }
  where faces.all(face => face.x + face.width <= width and face.y + face.height <= height),
    "has a face that reaches outside the photo"

Photo is Json
