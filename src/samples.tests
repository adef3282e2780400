// Paper, items and plans for the tests of several modules.
import ./job { Item }
import ./measure { Length, PrintSize }
import ./name { Name }
import ./order { Quantity }
import ./paper { Paper }
import ./photo { Face, Photo }
import ./plan { Plan }

pub const twelve_by_eighteen = Paper {
  unit: :inches,
  width: 12,
  height: 18,
  edge_margin: 0.25,
  gap: 0.125,
  safe_inset: 0.125,
}

// An item of an open order, whose photo suits any ordinary size.
pub fn item(order: Name, width: Length, height: Length, quantity: Quantity) -> Item {
  face = Face { x: 1700, y: 2600, width: 600, height: 800 }
  Item {
    order,
    family: order,
    batch: none,
    is_sealed: false,
    is_rush: false,
    photo: Frozen.of(Photo { id: order, width: 4000, height: 6000, faces: [face] }),
    size: PrintSize { width, height },
    quantity,
  }
}

pub fn sealed(take open: Item) -> Item { Item { ..open, is_sealed: true } }

// The plan for items that are in no batch.
pub fn plan_for(paper: Paper, items: [Item]) -> Plan { Plan.new(paper, items, [none]) }
