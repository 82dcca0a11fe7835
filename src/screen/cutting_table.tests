import extra/tui { Style }
import ../customers { Customer }
import ../helpers { order_of, piece }
import ../orders { Order }
import ../planner { find_plan }
import ../workshop { Stage }

fn picture(order: Order, stock: [Piece], stage: Stage, progress: Size) -> List<Text> {
  customer = Customer { name: "Ama", order, price: 1, leaves_at: 0 }
  job = Job { customer, layout: find_plan(order, stock).layout, stage, progress }
  var frame = Frame.new((columns, rows))
  if stage is :cutting { draw_cutting(edit frame, job) } else { draw_sewing(edit frame, job) }
  frame.text().lines().filter(line => not line.is_blank()).map(line => "{line.trim()}")
}

test "the scissors follow the chalk line, and a panel that's cut leaves a hole" {
  order = order_of(:cloth(:indigo), [(4, 3, :down), (3, 2, :down)])
  expect picture(order, [piece(:indigo, 7, 3)], :cutting, 40) == [
    "side───▕side──",
    "───────✂▁▁▁▁▁▁",
    "───────▕──────",
    "Cutting a side, 4×3, from a piece 7×3",
  ]
  expect picture(order, [piece(:indigo, 7, 3)], :cutting, 150)
    == ["side   ▕side──", "▕▁▁▁✂▁▁", "▕──────", "Cutting a side, 3×2, from a piece 3×3"]
}

test "on the garment, stripes run the way that was asked for" {
  down = picture(order_of(:cloth(:mango), [(2, 3, :down)]), [Piece.bolt(:mango)], :sewing, 0)
  across = picture(order_of(:cloth(:mango), [(2, 3, :across)]), [Piece.bolt(:mango)], :sewing, 0)
  expect down[1] == "┃ ┃ ┃" and across[1] == "━━━━━━"
}

test "pieces that don't fit on the table together take turns" {
  taken = [piece(:wax, 6, 4), piece(:wax, 5, 4), Piece.bolt(:wax), piece(:wax, 2, 2)]
  expect pieces_in_view(taken, 1) == [(0, 0), (1, 7)]
  expect pieces_in_view(taken, 2) == [(2, 0)]
  expect pieces_in_view(taken, 3) == [(3, 0)]
}

data Cell { char: Char, style: Style }

fn cells_of(frame: Frame) -> List<List<Cell>> {
  frame.runs().map(runs => {
    runs.flat_map(run => run.text.char_list().map(char => Cell { char, style: run.style }))
  })
}

fn Cell.has_line_on_right(self) -> Bool { @char is '▕' | '✂' }

fn Cell.has_line_below(self) -> Bool { @char is '▁' | '✂' or @style.underline }

fn cutting_abenas_sleeve() -> Frame {
  var shop = Workshop.opening_day(1)
  while shop.job?.current_panel() != 2 { shop.tick() }
  draw(shop)
}

test "on Abena's shirt, the cuts beside the front and under the collar have no gaps" {
  frame = cutting_abenas_sleeve()
  cells = cells_of(frame)
  expect cells[1..=10].count(row => row[2 + 2 * 7 - 1].has_line_on_right()) == 10

  row = frame.text().lines().find_where(line => line.contains("collar")) else panic("no collar")
  (before, _) = frame.text().lines()[row].cut_text("collar")
  under_collar = cells[row][before.char_count()..][..2 * 5]
  expect under_collar.all(cell => cell.has_line_below() and cell.style.color == chalk.color())
}
