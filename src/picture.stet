// The kiln from the side, with the back wall on the left and the door on the right. A place is
// eight cells wide and three tall, and its last line is for the shelf or the floor under it.
import ./firing { Firing }
import ./flame { Element, Flow }
import ./layout { Layout, Level, Place, bays, levels, places }
import ./pots { Glaze, Grade, Pot, Potter, Shape }
import ./sheet { Rgb, Sheet, bad, chalk, faint, gold, good, night, rgb }

const bay_width = 8
const level_height = 3
const inside_left = 3
const inside_right = inside_left + bays * bay_width
const roof_line = 1
const floor_line = roof_line + levels * level_height

// The first line below the picture.
pub const panel_line = floor_line + 1

const brick = rgb(128, 66, 48)
const mortar = rgb(70, 42, 34)
const shelf_color = rgb(205, 195, 178)

pub type CharKind = blank | post_or_shading | picture | text

// legibility.stet gives each kind its own contrast. So list here any new character that's drawn as
// part of a picture, or it will be made as bright as a letter. '▀' to '▟' are the block characters.
pub table kind_of(char: Char) -> CharKind {
  ' '                                   => :blank
  '▌' or '▐' or '░'                     => :post_or_shading
  '▀'..='▟' or '‹' or '·' or '▶' or '◀' => :picture
  _                                     => :text
}

pub table potter_color(potter: Potter) -> Rgb {
  :you   => rgb(245, 232, 200)
  :mei   => rgb(130, 185, 240)
  :bruno => rgb(205, 150, 225)
}

pub table grade_color(grade: Grade) -> Rgb {
  :spoiled => bad
  :plain   => faint
  :fine    => good
  :prize   => gold
}

// The color of a fired pot at its rim and at its foot.
pub table fired_colors(glaze: Glaze, grade: Grade) -> (Rgb, Rgb) {
  :copper  | :spoiled => (rgb(125, 118, 108), rgb(98, 90, 82))
  :copper  | :plain   => (rgb(150, 92, 70), rgb(112, 66, 52))
  :copper  | :fine    => (rgb(250, 185, 150), rgb(228, 112, 108))
  :copper  | :prize   => (rgb(250, 60, 55), rgb(150, 8, 32))
  :ash     | :spoiled => (rgb(160, 135, 112), rgb(135, 110, 90))
  :ash     | :plain   => (rgb(222, 190, 112), rgb(182, 135, 70))
  :ash     | :fine    => (rgb(128, 158, 58), rgb(165, 135, 62))
  :ash     | :prize   => (rgb(110, 240, 175), rgb(16, 145, 100))
  :celadon | :spoiled => (rgb(62, 56, 56), rgb(84, 72, 66))
  :celadon | :plain   => (rgb(140, 150, 152), rgb(112, 120, 126))
  :celadon | :fine    => (rgb(240, 246, 250), rgb(200, 216, 228))
  :celadon | :prize   => (rgb(160, 238, 248), rgb(70, 185, 225))
}

pub table glaze_mark(glaze: Glaze) -> Str {
  :copper  => "▲"
  :ash     => "∴"
  :celadon => "○"
}

// From the rim down. The potter's initial and the glaze's mark go where the @@ is.
table outline(shape: Shape) -> List<Str> {
  :cup => [" ▜@@▛ "]
  :jar => [" ▄██▄ ", "▜█@@█▛"]
  :urn => [" ▀██▀ ", "▗████▖", "██@@██", "▜████▛", " ▜██▛ "]
}

pub fn left_of(place: Place) -> Int { inside_left + place.bay * bay_width }

// The line that the shelf or the floor under a level is drawn on.
pub fn line_under(level: Level) -> Int { floor_line - level * level_height }

pub fn draw_walls(edit sheet: Sheet, open_bays: Int) {
  for x in 1..inside_right + 2 {
    sheet.fill(x, roof_line, brick)
    sheet.fill(x, floor_line, brick)
  }

  for y in roof_line + 1..floor_line {
    is_flue = (floor_line - y) % level_height == 2
    for x in 1..inside_left {
      sheet.fill(x, y, if is_flue { mortar } else { brick })
    }

    sheet.ink(1, y, if is_flue { "‹‹" } else { " ▕" }, if is_flue { faint } else { mortar })
  }

  for level in 0..levels { sheet.ink(0, line_under(level) - 1, "{level + 1}", faint) }
  for bay in 0..bays {
    place = Place { bay, level: 0 }
    sheet.ink(left_of(place), floor_line, "▔".repeat(bay_width), mortar)
    if bay < open_bays {
      sheet.ink(left_of(place) + 3, roof_line, place.label().first_bytes(1), chalk)
    } else {
      sheet.ink(left_of(place), roof_line, "░".repeat(bay_width), mortar)
    }
  }
}

pub fn write_on_floor(edit sheet: Sheet, x: Int, text: Str, block: Rgb = brick) {
  sheet.stamp(x, floor_line, text, block)
}

// Returns the heat or ash at a cell, blended between places so that streams have soft edges.
fn strength_at(layout: Layout, flow: Flow, x: Int, y: Int) -> Int {
  (bay, across) = ((x - inside_left) / bay_width, (x - inside_left) % bay_width)
  (level, up) = ((floor_line - y) / level_height, (floor_line - y) % level_height)
  leaving = if bay == 0 { flow.chimney } else { flow.arriving[bay - 1] }
  here = (flow.arriving[bay][level] * across + leaving[level] * (bay_width - across)) / bay_width
  if up > 0 { return here }

  below =
    (flow.arriving[bay][level - 1] * across + leaving[level - 1] * (bay_width - across)) / bay_width
  if layout.has_footing(bay, level) { below } else { (here + below) / 2 }
}

// Tints the inside by the heat or ash that would pass, and writes the amount in each gap.
pub fn draw_draft(edit sheet: Sheet, layout: Layout, flow: Flow, element: Element) {
  (tint, full) = if element is :heat { (rgb(150, 58, 14), 130) } else { (rgb(84, 98, 84), 55) }
  for y in roof_line + 1..floor_line {
    for x in inside_left..inside_right {
      sheet.fill(x, y, night.toward(tint, strength_at(layout, flow, x, y) * 100 / full))
    }
  }

  for place in places {
    if not layout.is_gap(place.bay, place.level) { continue }
    amount = flow.arriving[place.bay][place.level]
    ink = rgb(95, 85, 80).toward(tint.toward(chalk, 60), amount * 100 / full)
    sheet.ink(left_of(place) + 2, line_under(place.level) - 2, "{amount}".pad_start(3), ink)
  }
}

// Draws one frame of the fire, which advances from the door and then roars. It's only a picture of
// the draft, and its flicker has no effect on the pots.
pub fn draw_fire(edit sheet: Sheet, layout: Layout, firing: Firing, tick: Size) {
  front = inside_right - 3 * tick
  for y in roof_line + 1..floor_line {
    for x in max(front, inside_left)..inside_right {
      // Moving the pattern left with each tick makes the tongues of flame run toward the chimney.
      along = x + 2 * tick + y * y * 5
      tongue = (along % 14 - 7).abs() * 5 + (along % 9 - 4).abs() * 5
      heat = strength_at(layout, firing.heat, x, y) * (70 + tongue) * min(x - front, 12) / 1200
      sheet.fill(x, y, flame_color(heat))
      speck = (x + tick) * (x + tick + 3 * y) * 7919 % 809
      if speck < strength_at(layout, firing.ash, x, y) { sheet.ink(x, y, "·", chalk) }
      if heat > 60 and along % 14 == 0 { sheet.ink(x, y, "‹", flame_color(heat + 40)) }
    }
  }

  for y in roof_line + 1..floor_line {
    for x in inside_right..inside_right + 2 {
      is_stoke_hole = (floor_line - y) % level_height == 2
      sheet.fill(x, y, if is_stoke_hole { flame_color(90 + (tick + y) * 17 % 50) } else { brick })
    }
  }
}

fn flame_color(heat: Int) -> Rgb {
  night
    .toward(rgb(165, 30, 10), heat * 100 / 40)
    .toward(rgb(250, 135, 20), (heat - 40) * 100 / 45)
    .toward(rgb(255, 240, 170), (heat - 85) * 100 / 70)
}

// Draws the shelves, and each pot in its potter's color, darkened by `shade` percent.
pub fn draw_load(edit sheet: Sheet, layout: Layout, shade: Int = 0) {
  for place in places {
    if layout.shelves[place.bay][place.level] { draw_shelf(edit sheet, layout, place, shelf_color) }
  }

  for place in places {
    pot = layout.pot_at(place) else continue
    color = potter_color(pot.owner).toward(night, shade)
    draw_pot(edit sheet, pot, place, color, color)
  }
}

pub fn draw_shelf(edit sheet: Sheet, layout: Layout, place: Place, color: Rgb) {
  sheet.ink(left_of(place), line_under(place.level), "▀".repeat(2 * bay_width), color)
  for (bay, x, post) in [
    (place.bay, left_of(place), "▌"),
    (place.bay + 1, left_of(place) + 2 * bay_width - 1, "▐"),
  ] {
    drop = if layout.has_footing(bay, place.level - 1) { 1 } else { 2 }
    sheet.ink(x, line_under(place.level), if bay == place.bay { "▛" } else { "▜" }, color)
    for y in line_under(place.level) + 1..line_under(place.level - drop) {
      sheet.ink(x, y, post, color.toward(night, 35))
    }
  }
}

// Draws a pot whose color runs from its rim to its foot.
pub fn draw_pot(edit sheet: Sheet, pot: Pot, place: Place, rim: Rgb, foot: Rgb) {
  lines = outline(pot.shape)
  for from_rim, line in lines {
    (x, y) = (left_of(place) + 1, line_under(place.level) - lines.size + from_rim)
    color = rim.toward(foot, (2 * from_rim + 1) * 50 / lines.size)
    sheet.ink(x, y, line, color)
    if line.contains("@") {
      sheet.stamp(x + 2, y, pot.owner.title.first_bytes(1) + glaze_mark(pot.glaze), color)
    }
  }
}

// Brackets one or more bays on a level.
pub fn draw_cursor(edit sheet: Sheet, place: Place, width: Int, color: Rgb) {
  y = line_under(place.level) - 1
  sheet.ink(left_of(place), y, "▶", color)
  sheet.ink(min(left_of(place) + width * bay_width, inside_right) - 1, y, "◀", color)
}

// Covers this many levels, from the floor up.
pub fn draw_bricks(edit sheet: Sheet, covered: Int) {
  for y in max(floor_line - covered * level_height + 1, roof_line + 1)..floor_line {
    for x in inside_left..inside_right + 2 {
      along = x + y % 2 * 4
      sheet.fill(x, y, brick.toward(mortar, (along / 8 * 37 + y * 53) % 45))
      sheet.ink(x, y, if along % 8 == 0 { "▏" } else { "▁" }, mortar.toward(night, 40))
    }
  }
}
