// A slow cutter, written from NOTES.md, for tests to compare the planner with. It mustn't call the
// program's own code, or one slip would be in both.
import ./cloth { Fabric, Piece }
import ./helpers { piece }
import ./orders { Material, Order, Panel }

// Returns the most panels that any attempt places, which is all of them if he can take the order.
pub fn panels_placed(order: Order, stock: [Piece]) -> Int {
  most_placed(order.panels, order.material, [], stock, none)
}

pub fn fits_slowly(order: Order, pieces: [Piece]) -> Bool {
  panels_placed(order, pieces) == order.panels.size
}

fn most_placed(
  panels: [Panel],
  material: Material,
  on_table: [Piece],
  in_stock: [Piece],
  last_fabric: Fabric?,
) -> Int {
  panel = panels.first() else return 0

  // In this order, the first of several with the same area is the one that he prefers.
  at_hand = on_table + in_stock
  chosen = smallest_for(at_hand, panel, material, last_fabric) else return 0
  var table_left = copy on_table, stock_left = copy in_stock
  from = if chosen < on_table.size {
    table_left.remove(chosen)
  } else {
    stock_left.remove(chosen - on_table.size)
  }

  var most = 0
  for offcuts in ways_to_cut(from, panel) {
    rest = most_placed(panels[1..], material, table_left + offcuts, stock_left, from.fabric)
    most = max(most, 1 + rest)
    if most == panels.size { break }
  }

  most
}

// Says that these panels can be placed whatever else is in stock, if `bolt` is what's left of one
// new bolt. Other pieces can only draw a panel away from the bolt, so at each panel this asks for a
// way to finish both if it's drawn away and if it isn't.
pub fn fits_among_any_scraps(panels: [Panel], material: Material, bolt: [Piece]) -> Bool {
  panel = panels.first() else return true
  chosen = smallest_for(bolt, panel, material, none) else return false
  var left = copy bolt
  from = left.remove(chosen)
  fits_among_any_scraps(panels[1..], material, bolt) and ways_to_cut(from, panel)
    .any(offcuts => { fits_among_any_scraps(panels[1..], material, left + offcuts) })
}

fn smallest_for(pieces: [Piece], panel: Panel, material: Material, last_fabric: Fabric?) -> Int? {
  suitable = pieces.filter(each => would_do(each, panel, material, last_fabric))
  least = try suitable.map(squares).min()
  pieces.find(try suitable.first_where(each => squares(each) == least))
}

pub fn squares(cloth: Piece) -> Int { cloth.length * cloth.width }

// `last_fabric` is that of the panel before this one.
pub fn would_do(cloth: Piece, panel: Panel, material: Material, last_fabric: Fabric?) -> Bool {
  is_right_cloth = match material {
    :cloth(fabric) => cloth.fabric == fabric
    :scraps => not (cloth.width == 10 and cloth.length >= 6) and last_fabric != cloth.fabric
  }

  is_right_cloth and not ways_to_lie(cloth, panel).is_empty()
}

// Returns the length and width of cloth that the panel takes up, for each way that it may lie.
fn ways_to_lie(cloth: Piece, panel: Panel) -> List<(Int, Int)> {
  is_striped = cloth.fabric is :indigo | :mango
  var ways = List<(Int, Int)>()
  if not (is_striped and panel.stripes is :across) { ways.push((panel.height, panel.width)) }
  if not (is_striped and panel.stripes is :down) { ways.push((panel.width, panel.height)) }
  ways.filter(((length, width)) => length <= cloth.length and width <= cloth.width)
}

// Returns the offcuts for each way to turn the panel and to order its two cuts.
fn ways_to_cut(from: Piece, panel: Panel) -> List<List<Piece>> {
  ways_to_lie(from, panel).flat_map(((length, width)) => {
    (spare_length, spare_width) = (from.length - length, from.width - width)
    [
      real_pieces(from.fabric, [(spare_length, from.width), (length, spare_width)]),
      real_pieces(from.fabric, [(from.length, spare_width), (spare_length, width)]),
    ]
  })
}

fn real_pieces(fabric: Fabric, shapes: [(Int, Int)]) -> List<Piece> {
  shapes
    .filter(((length, width)) => length > 0 and width > 0)
    .map(((length, width)) => piece(fabric, length, width))
}
