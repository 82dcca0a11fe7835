import extra/tui { Color }
import ../cloth { Fabric }
import ../orders { Material, Order }
import ../player { Player }
import ./cells { Cell, among_256, cells_of, is_brown, is_green }

test "with 256 colors, the leaves are green and the wood is brown all day" {
  set_time_limit(120s)
  var shop = Workshop(1)
  for _ in 0..ticks_per_day by 5 {
    grid = cells_of(draw(shop, 28, 12, :coarse))
    for y, line in tree.lines() {
      for x, letter in line.bytes {
        style = grid[y / 2][x].style
        shown = among_256(if y % 2 == 0 { style.color } else { style.background })
        if letter is 'l' | 'L' | 'e' { expect is_green(shown) }
        if letter is 'b' | 'B' { expect is_brown(shown) }
      }
    }

    // This is the top of the sewing machine's table.
    expect is_brown(among_256(pixel(grid, 18, 18)))
    for _ in 0..5 { shop.tick() }
  }
}

fn pixel(grid: [List<Cell>], x: Int, y: Int) -> Color {
  style = grid[y / 2][x].style
  if y % 2 == 0 { style.color } else { style.background }
}

test "in the narrowest yard, each garment hangs in its own colors, even in a festival" {
  var shop = Workshop(1)
  for fabric in Fabric.all { shop.toggle_standing_order(fabric) }
  materials: List<Material> = [
    :cloth(:wax),
    :cloth(:indigo),
    :cloth(:mango),
    :scraps,
    :scraps,
    :scraps,
  ]
  for peg, garment in Garment.all { shop.set_label(peg, Order(garment, :small, materials[peg])) }

  for peg in 0..peg_count {
    while shop.hanging[peg] is none or shop.festival() is none {
      expect shop.now < 200_000
      shop.tick()
    }

    garment = shop.hanging[peg] else panic("it hangs there")
    var sold = copy shop
    expect sold.sell_to_peddler(peg)
    for palette in Palette.all {
      own = garment.marks.map(mark => palette.look_of(mark.spot.piece.fabric).ground.color())
      shown = colors_on_peg(shop, peg, palette).filter(color => own.has(color))
      expect shown.size >= 2 and (Set.of(shown).size > 1) == garment.order.garment.is_patchwork
      expect not colors_on_peg(sold, peg, palette).any(color => own.has(color))
    }

    expect is_brown(among_256(pixel(cells_of(draw(shop, 28, 12, :coarse)), 12 + 3 * peg, 8)))
  }
}

fn colors_on_peg(shop: Workshop, peg: Int, palette: Palette) -> List<Color> {
  grid = cells_of(draw(shop, 28, 12, palette, is_racing: true))
  List.filled_by(6, at => pixel(grid, 11 + 3 * peg + at % 2, 9 + at / 2))
}

test "no garment touches the sewing machine, even at a corner" {
  set_time_limit(120s)
  (garment, peg) = (each(Garment.all), each(1, 2, 3))
  var shop = Workshop(1)
  for fabric in Fabric.all { shop.toggle_standing_order(fabric) }
  shop.set_label(peg, Order.in_fabric(garment, :small, :indigo))
  while shop.hanging[peg] is none {
    expect shop.now < 200_000
    shop.tick()
  }

  var sold = copy shop
  expect sold.sell_to_peddler(peg)
  machine_colors = "kgn".bytes.filter_map(color_of).map(each => each.color())
  for palette in Palette.all {
    for columns in [28, 60] {
      grid = cells_of(draw(shop, columns, 12, palette, is_racing: true))
      bare = cells_of(draw(sold, columns, 12, palette, is_racing: true))
      points = List.filled_by(columns * 24, at => (at % columns, at / columns))
      cloth = points.filter(((x, y)) => pixel(grid, x, y) != pixel(bare, x, y))
      machine = points.filter(((x, y)) => machine_colors.has(pixel(bare, x, y)))
      expect cloth.size >= 2 and machine.size >= 20
      for (x, y) in cloth {
        expect machine.all(part => max((part.0 - x).abs(), (part.1 - y).abs()) >= 2)
      }
    }
  }
}

test "the treadle moves while he sews" {
  var player = Player()
  _ = player.press("bjbjb")
  player.tick_shop_until(shop => shop.job?.stage == :sewing)
  before = draw(player.app.shop, 28, 12, :full).text()
  _ = player.watch(3)
  expect draw(player.app.shop, 28, 12, :full).text() != before
}
