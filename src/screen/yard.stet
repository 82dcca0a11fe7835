// The tailor at his machine, under the tree.
import extra/tui { Frame }
import ../calendar { ticks_per_day }
import ../customers { Customer }
import ../layout { Layout }
import ../orders { Garment }
import ../workshop { Workshop, peg_count }
import ./paint { Palette, Rgb, rgb }
import ./pixels { Picture }

const horizon = 18

const tree = """
  .llllLLllllllLLlllll......
  lllLLLLllLLllllLLLllll....
  llLLlllllllLLllllllLLlll..
  lllllelllLLLLllellllllll..
  elllleellllllleelllelllle.
  eemleeeellmelleeeeleemlee.
  .eMeebeeeeMeeeebeeee.Me...
  ...bbb.ebbe..bbe.m........
  ...bbbbbb.bbbb...M........
  ..bbbbbbbbb...............
  ..bbB.....................
  ..bbB.....................
  ..bbB.....................
  ..bbB.....................
  ..bbB.....................
  ..bbB.....................
  ..bbB.....................
  ..bbB.....................
  .bbbBB....................
  """

const tailor = """
  .ccc...........
  .ssh...........
  .ssss..kkkkkk..
  ..s....kgggkk..
  .ttt...k...kk..
  .tttt......kk..
  .tttsss....kk..
  .ttt.wwwwwwwwww
  .pppppi.......i
  wwwwppi.......i
  w..wppi.......i
  w..w..i.......i
  w..w..i.......i
  """

// The needle, the wheels and his foot on the treadle, at the two ends of a stroke.
const pedal_down = """
  ...............
  ...............
  .............n.
  .............k.
  .............k.
  .......n.......
  ...............
  ...............
  ..........knk..
  ..........k.k..
  ..........knk..
  ....pp.........
  ....sss.nnn....
  """

const pedal_up = """
  ...............
  ...............
  .............k.
  .............k.
  .......n.....n.
  ...............
  ...............
  ...............
  ..........kkk..
  ..........n.n..
  ..........kkk..
  ....sss.n......
  .........nn....
  """

const basket = """
  yYyY
  YyYy
  .yY.
  """

const customer_sprite = """
  hhh
  ssh
  .s.
  ddd
  ddd
  sdd
  ddd
  ddd
  s.s
  """

// A garment on the rail. Each digit is one of its panels, so patchwork shows several fabrics.
table garment_sprite(garment: Garment) -> Str {
  :shirt   => "01\n01\n.."
  :uniform => "01\n01\n23"
  :bag     => "3.\n01\n22"
  :purse   => "01\n..\n.."
  :cushion => "01\n32\n.."
  :quilt   => "01\n32\n45"
}

table color_of(letter: u8) -> Rgb? {
  'l'  => rgb(0x2f7d32)  // leaves
  'L'  => rgb(0x57a846)
  'e'  => rgb(0x1d5a28)
  'm'  => rgb(0xffc233)  // mangoes
  'M'  => rgb(0xf2701d)
  'b'  => rgb(0x5d3d24)  // bark
  'B'  => rgb(0x452c19)
  'c'  => rgb(0xc8322d)  // his cap, skin, tunic and trousers
  's'  => rgb(0x7a4526)
  't'  => rgb(0xfaf3e0)
  'p'  => rgb(0x33477f)
  'k'  => rgb(0x17171c)  // the machine, its gilding and its steel
  'g'  => rgb(0xd9a927)
  'n'  => rgb(0xd5dade)
  'i'  => rgb(0x33333b)
  'w'  => rgb(0x8f5425)  // wood
  'y'  => rgb(0xe8c878)  // wicker
  'Y'  => rgb(0x9c7434)
  'h'  => rgb(0x221612)  // hair
  else => none
}

table tree_color(palette: Palette, letter: u8) -> Rgb? {
  :coarse | 'l'        => rgb(0x008700)
  :coarse | 'e'        => rgb(0x005f00)
  :coarse | 'b' or 'B' => rgb(0x875f00)
  _       | _          => color_of(letter)
}

const bright_colors = [rgb(0xe5484d), rgb(0xffd23f), rgb(0x3e63dd), rgb(0xd6409f), rgb(0x12a594)]

// If the days are racing by, the sun stays at noon, so that the picture doesn't flash.
pub fn draw(
  shop: Workshop,
  columns: Size,
  rows: Size,
  palette: Palette,
  is_racing: Bool = false,
) -> Frame {
  time_of_day = if is_racing { ticks_per_day / 2 } else { shop.now % ticks_per_day }
  var picture = Picture(columns, rows, rgb(0xc98d52))
  draw_sky(edit picture, time_of_day)

  // In a wide window, the tree moves in from the edge.
  left = (columns - 28) / 4
  picture.block(left, horizon + 2, 22, 4, rgb(0xa9713f))
  draw_rail(edit picture, left + 10, shop, palette)
  picture.stamp(left, 0, tree, letter => tree_color(palette, letter))
  if shop.festival() is not none { draw_bunting(edit picture, left + 5, shop.now) }

  for seat, customer in shop.bench { draw_customer(edit picture, left + 21, seat, customer) }

  draw_tailor(edit picture, left + 6, shop, palette)
  draw_basket(edit picture, left + 1, shop, palette)

  // With 256 colors, this would turn the tree gray, so only the sky shows the dusk.
  if palette is :full { picture.tint(rgb(0x2a1a4a), dusk(time_of_day) / 3) }
  picture.frame()
}

// Returns 0 in broad daylight, and up to 100 where one day meets the next.
fn dusk(time_of_day: Int) -> Int {
  twilight = ticks_per_day / 6
  100 * max(twilight - min(time_of_day, ticks_per_day - time_of_day), 0) / twilight
}

fn draw_sky(edit picture: Picture, time_of_day: Int) {
  high = rgb(0x5fb0e8).mixed(rgb(0x6a4c9c), dusk(time_of_day))
  low = rgb(0xd6ecf0).mixed(rgb(0xff9d5c), dusk(time_of_day))
  for y in 0..horizon {
    picture.block(0, y, picture.width, 1, high.mixed(low, 100 * y / horizon))
  }

  from_noon = time_of_day - ticks_per_day / 2
  sun_y = 1 + 4 * horizon * from_noon.pow(2) / ticks_per_day.pow(2)
  picture.block(picture.width - 3, min(sun_y, horizon - 2), 2, 2, rgb(0xfff2a8))
  picture.block(0, horizon - 1, picture.width, 1, rgb(0x8aa653))
}

// It's strung well above the rail, so that a flag isn't taken for a garment.
fn draw_bunting(edit picture: Picture, left: Int, now: Int) {
  for x in left..picture.width by 3 {
    flag = (x - left) / 3
    sag = if flag % 6 is 0 | 5 { 0 } else { 1 }
    flutter = (flag + now / 5) % 2
    picture.block(x, 4 + sag, 2, 1, bright_colors[flag % bright_colors.size])
    picture.dot(x + flutter, 5 + sag, bright_colors[flag % bright_colors.size])
  }
}

// It's a pole that's lashed to the lowest branch, above his head.
fn draw_rail(edit picture: Picture, left: Int, shop: Workshop, palette: Palette) {
  top = 8
  picture.stamp(left, top, "w".repeat(3 * peg_count), color_of)
  for peg, hanging in shop.hanging {
    x = left + 1 + 3 * peg
    garment = hanging else {
      picture.stamp(x, top + 1, "w", color_of)
      continue
    }

    picture.stamp(x, top + 1, garment_sprite(garment.order.garment), letter => {
      palette.look_of(garment.marks[try letter.to_digit(10)].spot.piece.fabric).ground
    })
  }
}

// He sits low enough to leave a gap between his machine and the longest garment on the rail.
fn draw_tailor(edit picture: Picture, left: Int, shop: Workshop, palette: Palette) {
  top = 11
  is_pedaling = shop.is_mending() or shop.job?.stage == :sewing
  picture.stamp(left, top, tailor, color_of)
  picture.stamp(
    left,
    top,
    if is_pedaling and shop.now / 3 % 2 == 1 { pedal_up } else { pedal_down },
    color_of,
  )

  job = shop.job else return
  cloth = palette.look_of(job.layout.marks[job.current_panel()].spot.piece.fabric).ground
  picture.block(left + 7, top + 6, 4, 1, cloth)
  picture.block(left + 7, top + 7, 2, if job.stage is :sewing { 3 } else { 1 }, cloth)
  if job.stage is :cutting {
    picture.dot(left + 6 + shop.now / 3 % 2, top + 5, rgb(0xd5dade))
  }
}

// The newest scraps are heaped on top.
fn draw_basket(edit picture: Picture, left: Int, shop: Workshop, palette: Palette) {
  picture.stamp(left, 20, basket, color_of)
  for at, scrap in shop.stock.basket().last_items(7) {
    picture.dot(left + at % 4, 19 - at / 4, palette.look_of(scrap.fabric).ground)
  }
}

// In a narrow window, the queue runs off the edge.
fn draw_customer(edit picture: Picture, left: Int, seat: Int, customer: Customer) {
  dress = bright_colors[customer.leaves_at % bright_colors.size]
  picture.stamp(left + 4 * seat, 14 - seat % 2, customer_sprite, letter => {
    if letter == 'd' { dress } else { color_of(letter) }
  })
}
