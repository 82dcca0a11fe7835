// Reads back what a frame shows.
import extra/tui { Color, Frame, Run, Style, format_runs }
import ./paint { Rgb }

pub data Cell { char: Char, style: Style }

pub fn cells_of(frame: Frame) -> List<List<Cell>> {
  frame.runs().map(runs => {
    runs.flat_map(run => run.text.char_list().map(char => Cell { char, style: run.style }))
  })
}

// Returns what a terminal with 256 colors shows for this one, going by the code that it's sent.
pub fn among_256(color: Color) -> Rgb {
  sent = format_runs([Run { text: "x", style: Style { color } }], :ansi256)
  (_, some(rest)) = sent.cut_text("38;5;") else panic("no numbered color was sent")
  code = rest.cut('m').0.to_int() else panic("its code isn't a number")
  if code >= 232 {
    gray = u8(8 + 10 * (code - 232))
    return Rgb { red: gray, green: gray, blue: gray }
  }

  (levels, at): ([u8; 6], Int) = ([0, 95, 135, 175, 215, 255], code - 16)
  Rgb { red: levels[at / 36], green: levels[at / 6 % 6], blue: levels[at % 6] }
}

// Says that 256 colors show these two steps apart or more, in red, green or blue.
pub fn are_far_apart(first: Color, second: Color) -> Bool {
  (one, other) = (among_256(first), among_256(second))
  apart = [Int(one.red) - other.red, Int(one.green) - other.green, Int(one.blue) - other.blue]
  apart.any(difference => difference.abs() >= 80)
}

pub fn is_green(color: Rgb) -> Bool { color.green > color.red and color.green > color.blue }

pub fn is_brown(color: Rgb) -> Bool { 200 > color.red > color.green > color.blue }
