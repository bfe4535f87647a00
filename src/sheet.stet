// An 80 by 24 page to paint on. It remembers each cell's background, so that ink shows what's
// behind it.
import extra/tui { Color, Frame, Run, Style }

pub const columns = 80
pub const rows = 24

pub data Rgb { red: u8, green: u8, blue: u8 }

pub fn rgb(red: u8, green: u8, blue: u8) -> Rgb { Rgb { red, green, blue } }

pub const night = rgb(18, 15, 15)
pub const chalk = rgb(232, 222, 205)
pub const faint = rgb(150, 138, 126)
pub const good = rgb(150, 225, 140)
pub const bad = rgb(245, 120, 110)
pub const gold = rgb(255, 200, 90)

pub fn Rgb.color(self) -> Color { :rgb(@red, @green, @blue) }

// Blends toward another color, by a percentage that stops at 0 and 100.
pub fn Rgb.toward(self, other: Rgb, percent: Int) -> Rgb {
  share = percent.clamp(0, 100)
  rgb(
    blend(@red, other.red, share),
    blend(@green, other.green, share),
    blend(@blue, other.blue, share),
  )
}

fn blend(from: Int, to: Int, percent: Int) -> u8 { u8(from + (to - from) * percent / 100) }

pub fn run(text: Str, ink: Rgb = chalk, is_selected: Bool = false) -> Run {
  Run { text, style: Style { color: ink.color(), background: night.color(), reverse: is_selected } }
}

pub type Sheet { pub readonly frame: Frame, backgrounds: [[Rgb; columns]; rows] }

pub fn Sheet.new() -> Sheet {
  var sheet = Sheet { frame: Frame.new((columns, rows)), backgrounds: [[night; columns]; rows] }
  for y in 0..rows { sheet.line(0, y, [run(" ".repeat(columns))]) }
  sheet
}

// Blanks one cell, and gives it a background.
pub fn Sheet.fill(edit self, x: Int, y: Int, background: Rgb) {
  @backgrounds[y][x] = background
  @frame.put(x, y, " ", Style { background: background.color() })
}

// Draws over the backgrounds. A space leaves its cell alone.
pub fn Sheet.ink(edit self, x: Int, y: Int, text: Str, ink: Rgb) {
  for offset, char in text.char_list() {
    if char == ' ' { continue }
    background = @backgrounds[y][x + offset].color()
    @frame.put(x + offset, y, "{char}", Style { color: ink.color(), background })
  }
}

// Draws text on a solid block. It's in reverse video, so it's still a block with no colors.
pub fn Sheet.stamp(edit self, x: Int, y: Int, text: Str, block: Rgb) {
  is_dark = 2 * Int(block.red) + 5 * Int(block.green) + Int(block.blue) < 900
  letters = if is_dark { chalk } else { night }
  @frame.put(x, y, text, Style { color: block.color(), background: letters.color(), reverse: true })
}

// Frame.put_row isn't used, since it drops the spaces at the end, and their background with them.
pub fn Sheet.line(edit self, x: Int, y: Int, runs: [Run]) {
  for at, part in runs { @frame.put(x + width(runs[..at]), y, part.text, part.style) }
}

pub fn Sheet.center(edit self, y: Int, runs: [Run]) { @line((columns - width(runs)) / 2, y, runs) }

pub fn width(runs: [Run]) -> Int { runs.sum(part => part.text.char_count()) }
