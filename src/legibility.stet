// Makes a page legible in the colors that the terminal has. The screens choose their colors freely,
// and two that differ may come out alike once each is rounded to one of 16 or 256.
import colors { ColorSupport, srgb_to_linear }
import extra/tui { Color, Frame, Run, Style }
import ./picture { CharKind, kind_of }
import ./sheet { Rgb, rgb }

const black = rgb(0, 0, 0)
const white = rgb(255, 255, 255)

// The least contrast that a character may have with its background. Pictures are left alone in full
// color. With fewer colors they only have to show, which takes more for the posts and the shading.
table least_contrast(kind: CharKind, palette: ColorSupport) -> F64 {
  :blank                       | _                   => 1.0
  _                            | :plain or :no_color => 1.0
  :text                        | _                   => 3.0
  :picture or :post_or_shading | :true_color         => 1.0
  :post_or_shading             | _                   => 1.5
  :picture                     | _                   => 1.1
}

// Lightens or darkens each character that's too like its background. No background changes.
pub fn legible(take page: Frame, palette: ColorSupport) -> Frame {
  for y, line in page.runs() {
    var x = 0
    for part in line {
      for char in part.text.chars {
        style = with_contrast(part.style, least_contrast(kind_of(char), palette), palette)
        if style != part.style { page.put(x, y, "{char}", style) }
        x += 1
      }
    }
  }

  page
}

fn with_contrast(style: Style, least: F64, palette: ColorSupport) -> Style {
  if least <= 1.0 { return style }
  if style.reverse {
    Style { ..style, background: ink_on(style.color, style.background, least, palette) }
  } else {
    Style { ..style, color: ink_on(style.background, style.color, least, palette) }
  }
}

// Returns the nearest shade of the ink that has this much contrast. Light ink goes toward white and
// dark ink toward black, unless only the other way will do.
fn ink_on(paper: Color, ink: Color, least: F64, palette: ColorSupport) -> Color {
  behind = luminance(as_shown(paper, palette))
  if contrast(luminance(as_shown(ink, palette)), behind) >= least { return ink }

  wanted = in_xterm(ink)
  is_light = luminance(wanted) >= luminance(in_xterm(paper))
  for end in if is_light { [white, black] } else { [black, white] } {
    for percent in 5..=100 by 5 {
      shade = wanted.toward(end, percent).color()
      if contrast(luminance(as_shown(shade, palette)), behind) >= least { return shade }
    }
  }

  panic("black or white has over 4 to 1 on any color")
}

// These two are as WCAG defines them.
fn contrast(one: F64, other: F64) -> F64 { (max(one, other) + 0.05) / (min(one, other) + 0.05) }

fn luminance(color: Rgb) -> F64 {
  0.2126 * light_of(color.red) + 0.7152 * light_of(color.green) + 0.0722 * light_of(color.blue)
}

const lights = List.filled_by(256, channel => srgb_to_linear(F64(channel) / 255.0))

fn light_of(channel: u8) -> F64 { lights[channel] }

// tui does the rounding, and the only way to ask for its choice is to read the codes that it
// writes.
fn as_shown(color: Color, palette: ColorSupport) -> Rgb {
  if palette is :true_color { return in_xterm(color) }
  written = tui.format_runs([Run { text: "x", style: Style { color } }], palette)
  (codes, _) = written.trim_prefix("\x1b[").cut('m')
  in_xterm(Style {}.after_codes(codes).color)
}

// xterm's standard colors.
table in_xterm(color: Color) -> Rgb {
  :rgb(red, green, blue)           => rgb(red, green, blue)
  :black or :numbered(0)           => black
  :red or :numbered(1)             => rgb(205, 0, 0)
  :green or :numbered(2)           => rgb(0, 205, 0)
  :yellow or :numbered(3)          => rgb(205, 205, 0)
  :blue or :numbered(4)            => rgb(0, 0, 238)
  :magenta or :numbered(5)         => rgb(205, 0, 205)
  :cyan or :numbered(6)            => rgb(0, 205, 205)
  :white or :numbered(7) or :usual => rgb(229, 229, 229)
  :numbered(8)                     => rgb(127, 127, 127)
  :numbered(9)                     => rgb(255, 0, 0)
  :numbered(10)                    => rgb(0, 255, 0)
  :numbered(11)                    => rgb(255, 255, 0)
  :numbered(12)                    => rgb(92, 92, 255)
  :numbered(13)                    => rgb(255, 0, 255)
  :numbered(14)                    => rgb(0, 255, 255)
  :numbered(15)                    => white
  :numbered(number)                => beyond_sixteen(number)
}

// A cube of six steps each way is followed by 24 grays.
fn beyond_sixteen(number: u8) -> Rgb {
  if number >= 232 {
    gray = 8 + 10 * (number - 232)
    return rgb(gray, gray, gray)
  }

  steps: [u8; 6] = [0, 95, 135, 175, 215, 255]
  at = number - 16
  rgb(steps[at / 36], steps[at / 6 % 6], steps[at % 6])
}
