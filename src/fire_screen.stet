// What's shown while the fire burns.
import ./firing { fire }
import ./flame { Wood }
import ./layout { Layout, bays }
import ./picture { panel_line }
import ./sheet { Sheet, faint, gold, run }

pub fn draw(edit sheet: Sheet, layout: Layout, wood: Wood, tick: Size) {
  sheet.line(1, 0, [run("The door is bricked up, and the fire is lit.", gold)])
  picture.draw_walls(edit sheet, bays)
  picture.draw_fire(edit sheet, layout, fire(layout, wood), tick)
  picture.draw_load(edit sheet, layout, shade: 30)
  sheet.center(panel_line + 2, [run("The flame divides through whatever gaps remain.", faint)])
}
