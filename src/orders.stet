// What a customer can order, and the rectangular panels that it's made of.
import ./cloth { Fabric, Side }

pub table Garment | title: Str | is_patchwork: Bool | usual_price: Size {
  shirt           | "shirt"    | false              | 60
  uniform         | "uniform"  | false              | 72
  bag             | "bag"      | false              | 36
  purse           | "purse"    | true               | 20
  cushion         | "cushion"  | true               | 40
  quilt           | "quilt"    | true               | 90
}

// `ease` is how many squares are added to the small pattern.
pub table GarmentSize | ease: u8 {
  small               | 0
  medium              | 1
  large               | 2
}

pub type Part = back | front | sleeve | collar | pocket | leg | belt | side | base | strap | patch

// The way that stripes have to run on the finished garment.
pub type Stripes = down | across | any_way

// `height` and `width` are as the garment is worn. `left` and `top` say where the panel lies when
// it's laid out for sewing.
pub data Panel { part: Part, height: Side, width: Side, stripes: Stripes, left: u8, top: u8 }

// A panel has this one size, whichever way it lies on the cloth.
pub fn Panel.size_text(self) -> Text { "{@height}×{@width}" }

// An order is cut from one fabric, or as patchwork from whatever is in the basket.
pub type Material = cloth(Fabric) | scraps

// The panels are cut in the order that they're listed.
pub data Order { garment: Garment, size: GarmentSize, material: Material, panels: List<Panel> }

// The largest panels come first, since they're the hardest to place.
pub fn Order.new(garment: Garment, size: GarmentSize, material: Material) -> Order {
  panels = pattern(garment, size.ease).sorted_by(each => -each.height * each.width)
  Order { garment, size, material, panels }
}

// Patchwork is cut from scraps, so the fabric counts only for the other garments.
pub fn Order.in_fabric(garment: Garment, size: GarmentSize, fabric: Fabric) -> Order {
  Order(garment, size, if garment.is_patchwork { :scraps } else { :cloth(fabric) })
}

pub fn Order.title(self) -> Text {
  match @material {
    :cloth(fabric) => "{@size.name} {fabric.title} {@garment.title}"
    :scraps => "{@size.name} patchwork {@garment.title}"
  }
}

// Returns the area of its panels, which is the same in any cloth.
pub fn Garment.area(self, size: GarmentSize) -> Int {
  pattern(self, size.ease).sum(each => each.height * each.width)
}

fn pattern(garment: Garment, ease: Int) -> List<Panel> {
  match garment {
    :shirt => shirt_pattern(ease)
    :uniform => uniform_pattern(ease)
    :bag => bag_pattern(ease)
    :purse => patch_grid([2], [2, 1 + ease, 2])
    :cushion => patch_grid([3, 2], [3, 2 + ease])
    :quilt => patch_grid([3, 2 + ease / 2], [3, 2 + ease, 2, 3])
  }
}

fn shirt_pattern(ease: Int) -> List<Panel> {
  (body, chest, arm) = (6 + ease, 4 + ease, 3 + ease)
  [
    panel(:front, body, chest, :down, (arm, 1)),
    panel(:back, body, chest, :down, (2 * arm + chest + 1, 1)),
    panel(:sleeve, 3, arm, :across, (0, 1)),
    panel(:sleeve, 3, arm, :across, (arm + chest, 1)),
    panel(:collar, 1, chest, :across, (arm, 0)),
    panel(:pocket, 2, 2, :across, (arm + chest - 3, 3)),
  ]
}

fn uniform_pattern(ease: Int) -> List<Panel> {
  (body, leg) = (5 + ease, 7 + ease)
  [
    panel(:front, body, 4, :down, (3, 1)),
    panel(:back, body, 4, :down, (11, 1)),
    panel(:sleeve, 2, 3, :across, (0, 1)),
    panel(:sleeve, 2, 3, :across, (7, 1)),
    panel(:leg, leg, 3, :down, (16, 1)),
    panel(:leg, leg, 3, :down, (20, 1)),
    panel(:belt, 1, 7, :across, (16, 0)),
  ]
}

fn bag_pattern(ease: Int) -> List<Panel> {
  (depth, breadth) = (3 + ease, 4 + ease)
  [
    panel(:side, depth, breadth, :across, (0, 2)),
    panel(:side, depth, breadth, :across, (breadth + 1, 2)),
    panel(:base, 2, breadth, :any_way, (0, depth + 2)),
    panel(:strap, 1, 7 + ease, :across, (1, 0)),
  ]
}

// Returns patches that fill a rectangle, in rows of these heights and columns of these widths.
fn patch_grid(heights: [Int], widths: [Int]) -> List<Panel> {
  var patches = List<Panel>()
  for row, height in heights {
    for column, width in widths {
      corner = (widths[..column].sum(), heights[..row].sum())
      patches.push(panel(:patch, height, width, :any_way, corner))
    }
  }

  patches
}

fn panel(part: Part, height: Side, width: Side, stripes: Stripes, corner: (Int, Int)) -> Panel {
  Panel { part, height, width, stripes, left: u8(corner.0), top: u8(corner.1) }
}
