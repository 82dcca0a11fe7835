// Short ways to write pieces and orders in tests.
import ./cloth { Fabric, Piece, Side }
import ./orders { Material, Order, Panel, Stripes }

pub fn piece(fabric: Fabric, length: Side, width: Side) -> Piece { Piece { fabric, length, width } }

pub fn pinned_piece(fabric: Fabric, length: Side, width: Side) -> Piece {
  Piece { fabric, length, width, is_pinned: true }
}

// Each panel is given as its height, its width and its stripes.
pub fn order_of(material: Material, shapes: [(Side, Side, Stripes)]) -> Order {
  panels = shapes.map(((height, width, stripes)) => Panel {
    part: :side,
    height,
    width,
    stripes,
    left: 0,
    top: 0,
  })

  Order { garment: :bag, size: :small, material, panels }
}
