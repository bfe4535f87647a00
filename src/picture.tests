import ./flame { Wood, follow }
import ./game { Move }
import ./helpers { loaded, loaded_by }

// Returns the lowest three levels of the first four bays.
fn corner(sheet: Sheet) -> Text {
  lines = sheet.frame.text().lines()[8..floor_line].map(line => {
    chars = line.pad_end(80).char_list()[inside_left..inside_left + 4 * bay_width]
    chars.map(char => "{char}").join("") + "|"
  })

  lines.join("\n")
}

test "pots stand on the floor and on shelves, and shelves on posts" {
  var sheet = Sheet.new()
  draw_load(edit sheet, loaded("urn A1, shelf A3, jar B3, shelf C2, cup C1, cup D2").layout)
  expect corner(sheet) == """
              ▄██▄                  |
             ▜█M∴█▛                 |
    ▛▀▀▀▀▀▀▀▀▀▀▀▀▀▀▜                |
    ▌ ▀██▀         ▐                |
    ▌▗████▖        ▐          ▜Y○▛  |
    ▌██B▲██        ▐▛▀▀▀▀▀▀▀▀▀▀▀▀▀▀▜|
    ▌▜████▛        ▐▌              ▐|
    ▌ ▜██▛         ▐▌ ▜Y○▛         ▐|
    """
}

test "any load can be drawn, with each pot's mark in view" (
  attempts: List<Move>,
  element: Element,
  wood: Wood,
) {
  layout = loaded_by(attempts).layout
  var sheet = Sheet.new()
  draw_walls(edit sheet, bays)
  draw_draft(edit sheet, layout, follow(layout, wood, element), element)
  draw_load(edit sheet, layout)
  marks = Glaze.all.sum(glaze => sheet.frame.text().count(glaze_mark(glaze)))
  expect marks == places.count(place => layout.pot_at(place) is not none)
}
