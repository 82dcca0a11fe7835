// Short ways to write pieces, orders and stock in tests.
import bytes { Bytes }
import ./cloth { Fabric, Piece, Side }
import ./orders { Material, Order, Panel, Stripes }
import ./stock { Stock }

pub fn piece(fabric: Fabric, length: Side, width: Side) -> Piece { Piece { fabric, length, width } }

pub fn pinned_piece(fabric: Fabric, length: Side, width: Side) -> Piece {
  Piece { fabric, length, width, is_pinned: true }
}

// Each panel is given as its height, its width and its stripes.
pub fn order_of(material: Material, shapes: [(Side, Side, Stripes)]) -> Order {
  panels = shapes.map(((height, width, stripes)) => Panel {
    part: :side,
    height,
    width,
    stripes,
    left: 0,
    top: 0,
  })

  Order { garment: :bag, size: :small, material, panels }
}

// Only its own module can build a Stock, so a test's is read as a saved one would be.
data SavedStock { pieces: List<Piece>, bought: Size, panels: Size }

SavedStock is Bytes

pub fn stock_with(pieces: [Piece], panels: Size = 0) -> Stock {
  saved = SavedStock {
    pieces: copy pieces,
    bought: panels + pieces.sum(each => each.area()),
    panels,
  }

  bytes.try_decode<Stock>(bytes.encode(saved)) else panic("it isn't a stock")
}
