// Better tools, and what they'd do.
import extra/tui { Frame }
import ../app { App }
import ../tools { Level, Tool, top_level }
import ./keys { choose_row, is_typed }
import ./paint { faint, good, meter, number, plain, row_title, strong }

pub fn handle_keys(edit app: App) {
  choose_row(edit app, Tool.all.size)
  tool = Tool.all[app.row]
  if is_typed('b') and not app.shop.improve(tool) {
    if app.shop.level(tool) == top_level {
      app.warn("There's none better to be had.")
    } else {
      app.warn("There aren't enough coins for that.")
    }
  }
}

pub fn draw(edit frame: Frame, app: App) {
  frame.put(21, 0, "Level   Cost   Now                   Next", faint)
  for at, tool in Tool.all {
    (row, level) = (at + 1, app.shop.level(tool))
    row_title(edit frame, row, tool.title, at == app.row)
    frame.put(21, row, meter(level, top_level, top_level), strong)
    frame.put(36, row, describe(tool, level), plain)
    if tool.cost(level) is some(cost) {
      frame.put(27, row, number(cost, 6), if cost <= app.shop.coins { good } else { faint })
      frame.put(58, row, describe(tool, level + 1), faint)
    }
  }
}

fn describe(tool: Tool, level: Level) -> Text {
  percent = 100 * tool.effect(level) / tool.base
  match tool {
    :basket => "holds {tool.effect(level)} scraps"
    :shears => "{percent}% cutting speed"
    :treadle => "{percent}% sewing speed"
    :sign => "{percent}% visitors"
  }
}
