// Pictures that are drawn with two square pixels in each cell.
import extra/tui { Frame }
import ./paint { Rgb, ink }

pub type Picture { pub readonly width: Size, height: Size, pixels: List<Rgb> }

pub fn Picture.new(width: Size, rows: Size, background: Rgb) -> Picture {
  Picture { width, height: 2 * rows, pixels: List.filled(width * 2 * rows, background) }
}

// Anything outside the picture is clipped, here and below.
pub fn Picture.dot(edit self, x: Int, y: Int, color: Rgb) {
  if 0 <= x < @width and 0 <= y < @height { @pixels[y * @width + x] = color }
}

pub fn Picture.block(edit self, left: Int, top: Int, width: Int, height: Int, color: Rgb) {
  for y in top..top + height {
    for x in left..left + width { @dot(x, y, color) }
  }
}

// Each letter of the sprite is a pixel, which is left as it was if it has no color.
pub fn Picture.stamp(edit self, left: Int, top: Int, sprite: Str, color_of: fn(u8) -> Rgb?) {
  for y, line in sprite.lines() {
    for x, letter in line.bytes {
      if color_of(letter) is some(color) { @dot(left + x, top + y, color) }
    }
  }
}

pub fn Picture.tint(edit self, color: Rgb, percent: Int) {
  for edit pixel in @pixels { pixel = pixel.mixed(color, percent) }
}

pub fn Picture.frame(self) -> Frame {
  var frame = Frame.new((@width, @height / 2))
  for row in 0..@height / 2 {
    for x in 0..@width {
      (upper, lower) = (@pixels[2 * row * @width + x], @pixels[(2 * row + 1) * @width + x])
      frame.put(x, row, if upper == lower { " " } else { "▀" }, ink(upper, lower))
    }
  }

  frame
}
