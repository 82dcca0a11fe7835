import random
import ../customers { Customer }
import ../helpers { order_of, piece }
import ../orders { Garment, GarmentSize, Order }
import ../planner { find_plan }
import ../player { Player }
import ../workshop { Stage, indigo_shirt, seat_in, shop_with }
import ./cells { Cell, among_256, are_far_apart, cells_of, is_brown }

fn job_for(order: Order, stock: [Piece], stage: Stage, progress: Size) -> Job {
  customer = Customer { name: "Ama", order, price: 1, leaves_at: 0 }
  Job { recipient: :customer(customer), layout: find_plan(order, stock).layout, stage, progress }
}

fn frame_of(job: Job, palette: Palette = :full) -> Frame {
  var frame = blank(columns, rows, palette.board)
  if job.stage is :cutting {
    draw_cutting(edit frame, job, palette)
  } else {
    draw_sewing(edit frame, job, palette)
  }

  frame
}

fn picture(order: Order, stock: [Piece], stage: Stage, progress: Size) -> List<Text> {
  lines =
    frame_of(job_for(order, stock, stage, progress)).text().lines().map(line => "{line.trim()}")
  lines.filter(line => not line.is_empty())
}

test "the scissors follow the chalk line, and a panel that's cut leaves a hole" {
  order = order_of(:cloth(:indigo), [(4, 3, :down), (3, 2, :down)])
  expect picture(order, [piece(:indigo, 7, 3)], :cutting, 40) == [
    "side───▕side──",
    "───────✂▁▁▁▁▁▁",
    "───────▕──────",
    "Cutting a side, 4×3, from a piece 7×3",
  ]
  expect picture(order, [piece(:indigo, 7, 3)], :cutting, 150)
    == ["side   ▕side──", "▕▁▁▁✂▁▁", "▕──────", "Cutting a side, 3×2, from a piece 3×3"]
}

test "on the garment, stripes run the way that was asked for" {
  down = picture(order_of(:cloth(:mango), [(2, 3, :down)]), [Piece.bolt(:mango)], :sewing, 0)
  across = picture(order_of(:cloth(:mango), [(2, 3, :across)]), [Piece.bolt(:mango)], :sewing, 0)
  expect down[1] == "┃ ┃ ┃" and across[1] == "━━━━━━"
}

test "pieces that don't fit on the table together take turns" {
  taken = [piece(:wax, 6, 4), piece(:wax, 5, 4), Piece.bolt(:wax), piece(:wax, 2, 2)]
  expect pieces_in_view(taken, 1) == [(0, 0), (1, 7)]
  expect pieces_in_view(taken, 2) == [(2, 0)]
  expect pieces_in_view(taken, 3) == [(3, 0)]
}

fn has_line_on_right(cell: Cell) -> Bool { cell.char is '▕' | '✂' }

fn has_line_below(cell: Cell) -> Bool { cell.char is '▁' | '✂' or cell.style.underline }

fn cutting_abenas_sleeve(palette: Palette = :full) -> Frame {
  var shop = Workshop.opening_day(1)
  while shop.job?.current_panel() != 2 { shop.tick() }
  draw(shop, palette)
}

test "a panel that lies crosswise has the size that Orders gives, and its piece is length by width" {
  expect cutting_abenas_sleeve().text().contains("Cutting a sleeve, 3×4, from a piece 17×10")
}

test "the table says when a job is for the rail" {
  var shop = Workshop(1)
  _ = shop.buy_bolt(:khaki)
  shop.set_label(2, Order(:uniform, :medium, :cloth(:khaki)))
  expect draw(shop, :full).text().contains("He's reaching for his chalk.")
  shop.tick()
  expect draw(shop, :full).text().contains("For the rail, peg 3: medium khaki uniform")
}

test "a panel that's already loose is lifted, with no scissors" {
  shirt = Order(:shirt, :medium, :cloth(:indigo))
  lines = picture(shirt, [Piece.bolt(:indigo)], :cutting, 150)
  expect lines.last() == "Lifting a back, 7×5, which needs no cut"
  expect not lines.any(line => line.contains("✂"))
}

test "on Abena's shirt, the cuts beside the front and under the collar have no gaps" {
  frame = cutting_abenas_sleeve()
  grid = cells_of(frame)
  expect grid[1..=10].count(row => has_line_on_right(row[2 + 2 * 7 - 1])) == 10

  row = frame.text().lines().find_where(line => line.contains("collar")) else panic("no collar")
  (before, _) = frame.text().lines()[row].cut_text("collar")
  under_collar = grid[row][before.char_count()..][..2 * 5]
  expect under_collar.all(cell => has_line_below(cell) and cell.style.color == chalk.color())
}

test "all through any order, every cut is drawn whole and every panel is named" (seed: u64) {
  set_time_limit(120s)
  var rng = random.new(seed)
  for garment in Garment.all {
    fabric = Fabric.all[rng.below(Fabric.all.size)]

    // The bolt and the large scraps see that the order fits, and the rest vary its layout.
    var stock = Fabric.all.map(each => piece(each, 12, 9)) + [Piece.bolt(fabric)]
    for _ in 0..rng.below(6) {
      stock.push(piece(fabric, rng.between(1, 9), rng.between(1, 9)))
    }

    order = Order.in_fabric(garment, GarmentSize.all[rng.below(3)], fabric)
    job = job_for(order, stock, :cutting, 0)
    for at in 0..order.panels.size {
      check_lines(Job { ..job, progress: at * effort_per_panel + rng.below(effort_per_panel) })
    }
  }
}

// Works out from the layout which cells should have a line on their right or below them, and checks
// that just those do. The one cell with the scissors in it is let off.
fn check_lines(job: Job) {
  grid = cells_of(frame_of(job))
  spread = pieces_in_view(job.layout.taken, job.layout.marks[job.current_panel()].spot.source)
  var on_right = Set<(Int, Int)>(), below = Set<(Int, Int)>()
  for (source, start) in spread {
    for mark in job.layout.marks.filter(each => each.spot.source == source) {
      for cut in mark.cuts {
        (left, top) = (2 + 2 * (start + cut.through.x), 1 + cut.through.y)
        if cut.way is :crosswise {
          for y in 0..cut.through.piece.width { on_right.add((left + 2 * cut.at - 1, top + y)) }
        } else {
          for x in 0..2 * cut.through.piece.length { below.add((left + x, top + cut.at - 1)) }
        }
      }

      name = mark.panel.part.name.first_bytes(2 * mark.spot.piece.length - 1)
      from_corner = grid[1 + mark.spot.y][2 + 2 * (start + mark.spot.x)..]
      for at, letter in name.char_list() {
        expect from_corner[at].char == letter or from_corner[at].char == '✂'
      }
    }
  }

  expect grid.sum(row => row.count(cell => cell.char == '✂')) <= 1
  for y, row in grid {
    expect row.size == columns
    for x, cell in row {
      if cell.char == '✂' { continue }
      expect has_line_on_right(cell) == on_right.has((x, y))
      expect has_line_below(cell) == below.has((x, y))
    }
  }
}

test "with 256 colors the table is brown, around the cloth and where a panel has been lifted" {
  grid = cells_of(cutting_abenas_sleeve(:coarse))
  for cell in [grid[0][0], grid[3][5], grid[rows - 1][columns - 1]] {
    expect is_brown(among_256(cell.style.background))
  }
}

test "with 256 colors, every panel shows against the table while he sews" {
  fabric = each(Fabric.all)
  job = job_for(Order(:shirt, :medium, :cloth(fabric)), [Piece.bolt(fabric)], :sewing, 0)
  board = among_256(Palette.coarse.board.color())
  for mark in job.layout.marks {
    (sewn, waiting) = (sewn_look(mark, true, :coarse), sewn_look(mark, false, :coarse))
    expect among_256(sewn.ground.color()) != board
    expect [waiting.ground, waiting.thread].any(color => among_256(color.color()) != board)
  }
}

test "with 256 colors, a collar, a sleeve and a base keep their weave, sewn or not" {
  (garment, fabric, part): (Garment, Fabric, Part) =
    each((:shirt, :mango, :collar), (:uniform, :khaki, :sleeve), (:bag, :khaki, :base))
  job = job_for(Order(garment, :medium, :cloth(fabric)), [Piece.bolt(fabric)], :sewing, 0)
  mark = job.layout.marks.first_where(each => each.panel.part == part) else panic("no such part")
  look = sewn_look(mark, each(true, false), :coarse)
  expect among_256(look.thread.color()) != among_256(look.ground.color())
}

test "with 256 colors, all the weave on the table stands out, at every step of every garment" {
  (fabric, garment, stage) = (each(Fabric.all), each(Garment.all), each(Stage.all))
  other = Fabric.all[(Int(fabric) + 1) % Fabric.all.size]
  order = Order.in_fabric(garment, :large, fabric)
  job = job_for(order, [Piece.bolt(fabric), piece(fabric, 12, 9), piece(other, 12, 9)], stage, 0)
  for at in 0..order.panels.size {
    grid = cells_of(frame_of(Job { ..job, progress: at * effort_per_panel }, :coarse))
    woven =
      grid.flat_map(row => row.filter(cell => cell.char is '·' | '░' | '─' | '│' | '━' | '┃' | '◆'))
    expect not woven.is_empty()
    for cell in woven {
      expect are_far_apart(cell.style.color, cell.style.background)
    }
  }
}

test "while he's idle, the table shows what's on the shelf" {
  var player = Player()
  expect player.press("bbb8").contains("calico        72 long")
}

test "while he's idle, the table says why" {
  var poor = Player.at(shop_with([], coins: 99)), player = Player.at(shop_with([], coins: 100))
  expect poor.screen().contains("With no order to cut, he mends for small coins.")
  expect player.screen().contains("He's waiting for a customer.")
  seat_in(edit player.app.shop, "Ama", indigo_shirt)
  expect player.screen().contains("No order fits the cloth that he has.")
}
