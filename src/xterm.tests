// What a player sees in xterm, with its standard colors on black. This is written apart from the
// game's own sums about colors, so that it can judge them.
import colors { ColorSupport }
import extra/tui { Color, Frame }

const first_sixteen = [
  0x000000, 0xcd0000, 0x00cd00, 0xcdcd00, 0x0000ee, 0xcd00cd, 0x00cdcd, 0xe5e5e5,
  0x7f7f7f, 0xff0000, 0x00ff00, 0xffff00, 0x5c5cff, 0xff00ff, 0x00ffff, 0xffffff,
]

const cube_steps = [0, 95, 135, 175, 215, 255]

fn numbered(number: Int) -> [Int; 3] {
  if number >= 232 { return [8 + 10 * (number - 232); 3] }
  if number >= 16 {
    step = number - 16
    return [cube_steps[step / 36], cube_steps[step / 6 % 6], cube_steps[step % 6]]
  }

  hex = first_sixteen[number]
  [hex >> 16, (hex >> 8) & 255, hex & 255]
}

fn channels(color: Color, usual: Int) -> [Int; 3] {
  match color {
    :usual => numbered(usual)
    :black => numbered(0)
    :red => numbered(1)
    :green => numbered(2)
    :yellow => numbered(3)
    :blue => numbered(4)
    :magenta => numbered(5)
    :cyan => numbered(6)
    :white => numbered(7)
    :numbered(number) => numbered(number)
    :rgb(red, green, blue) => [Int(red), Int(green), Int(blue)]
  }
}

// WCAG's relative luminance.
fn luminance(color: [Int; 3]) -> F64 {
  linear = color.map(channel => {
    share = F64(channel) / 255.0
    if share <= 0.04045 { share / 12.92 } else { ((share + 0.055) / 1.055).pow(2.4) }
  })

  0.2126 * linear[0] + 0.7152 * linear[1] + 0.0722 * linear[2]
}

// A cell that isn't blank, and the contrast of its character with its background.
pub data Mark { x: Int, y: Int, char: Char, contrast: F64, is_same_color: Bool }

pub fn marks_on(screen: Frame) -> List<Mark> {
  var marks = List<Mark>()
  for y, line in screen.runs() {
    var x = 0
    for part in line {
      (ink, paper) = (channels(part.style.color, 7), channels(part.style.background, 0))
      (one, other) = (luminance(ink) + 0.05, luminance(paper) + 0.05)
      contrast = if one > other { one / other } else { other / one }
      for char in part.text.chars {
        if char != ' ' {
          marks.push(Mark { x, y, char, contrast, is_same_color: ink == paper })
        }

        x += 1
      }
    }
  }

  marks
}

// What's on the screen once a terminal with these colors has been sent the frame.
pub fn as_shown(frame: Frame, palette: ColorSupport) -> Frame {
  var display = tui.Display.new(tui.Modes { palette })
  var pane = tui.Pane.new(80, 24, 0)
  _ = pane.push(display.draw(frame).bytes)
  pane.frame(0)
}

// Lists the letters and figures with less than 3 to 1, and any part of a picture that has vanished.
// With fewer colors, the posts and the shading need 1.5 to 1, about what the shading has in full.
pub fn hard_to_see(screen: Frame, palette: ColorSupport) -> List<Mark> {
  marks_on(screen).filter(mark => {
    if palette is not :true_color and "░▌▐".contains("{mark.char}") { return mark.contrast < 1.5 }

    // Full color keeps its look, in which a tongue of flame melts into white heat.
    if palette is :true_color and mark.char == '‹' and mark.x > 2 and mark.y > 0 { return false }
    is_picture = "░▌▐▀▄█▛▜▗▖▔▁▏▕‹·▶◀".contains("{mark.char}")
    if is_picture { mark.is_same_color } else { mark.contrast < 3.0 }
  })
}
