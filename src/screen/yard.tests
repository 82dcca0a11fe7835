import ./cells { among_256, cells_of, is_brown, is_green }

test "with 256 colors, the leaves are green and the wood is brown all day" {
  set_time_limit(120s)
  var shop = Workshop(1)
  for _ in 0..ticks_per_day by 5 {
    grid = cells_of(draw(shop, 28, 12, :coarse))
    for y, line in tree.lines() {
      for x, letter in line.bytes {
        style = grid[y / 2][x].style
        shown = among_256(if y % 2 == 0 { style.color } else { style.background })
        if letter is 'l' | 'L' | 'e' { expect is_green(shown) }
        if letter is 'b' | 'B' { expect is_brown(shown) }
      }
    }

    // This is the top of the sewing machine's table.
    expect is_brown(among_256(grid[8][18].style.background))
    for _ in 0..5 { shop.tick() }
  }
}
