// All the cloth in the workshop, and the books that say where the rest went.
import ./cloth { Fabric, Piece, total_area }

pub type Stock { pub readonly pieces: List<Piece> = [], pub readonly bought: Size = 0 }
  // No cloth appears or vanishes.
  claim @bought == total_area(@pieces)

pub fn Stock.new() -> Stock { Stock {} }

pub fn Stock.add_bolt(edit self, fabric: Fabric) {
  claim @pieces == old @pieces + [Piece { fabric, length: 24, width: 10 }]

  bolt = Piece.bolt(fabric)
  @pieces.push(bolt)
  @bought += bolt.area()
}

// Returns the pieces of this fabric that are on the shelf.
pub fn Stock.shelf(self, fabric: Fabric) -> List<Piece> {
  @pieces.filter(piece => piece.fabric == fabric)
}
