// Which page is showing. Each has one function, with its picture, its hints and its keys.
import colors { ColorSupport }
import extra/term_ui as ui
import extra/tui { Style }
import ./app { App }
import ./fire_screen
import ./legibility { legible }
import ./loading_screen
import ./opening { Opening }
import ./opening_screen
import ./picture { panel_line }
import ./rules_screen
import ./season_screen
import ./sheet { Sheet, bad, columns, faint, gold, night, rows, run, width }
import ./takings_screen

// Long enough to see where each rival's piece lands.
pub const rival_pause = 700ms
const fire_frame = 80ms

// What every page is drawn with: the terminal's colors, and whether the latest save failed.
pub data Display { palette: ColorSupport, is_unsaved: Bool }

// This runs again after every key or timer, so the state changes only inside a handler.
pub fn show(edit app: App, display: Display) {
  if ui.is_pressed(:char('q')) { ui.quit() }

  // The game waits while it can't be seen.
  ui.with_size((across, down) => {
    if across < columns or down < rows {
      ui.label("Enlarge to {columns}×{rows}.")
    } else {
      show_page(edit app, display)
    }
  })
}

// Each page draws before it takes keys, since a key may turn to another page.
fn show_page(edit app: App, display: Display) {
  match app.rules {
    some(:game) => show_rules(edit app, display)
    some(:seasons) => show_season_rules(edit app, display)
    none => match app.stage {
      :season_page => show_season(edit app, display)
      :question => show_question(edit app, display)
      :loading => show_loading(edit app, display)
      :firing(tick) => show_fire(edit app, tick, display)
      :opening(door) => show_opening(edit app, door, display)
      :takings(door) => show_takings(edit app, door, display)
    }
  }

  if ui.is_pressed(:char('?')) { app.flip_rules() }
}

fn show_rules(edit app: App, display: Display) {
  hints: List<Hint> = [("Enter", "play"), ("Tab", "change their skill"), ("s", "seasons")]
  display.draw(hints, (edit sheet) => rules_screen.draw(edit sheet, app.skill))

  if ui.is_pressed(:enter) or ui.is_pressed(:escape) { app.flip_rules() }
  if ui.is_pressed(:tab) { app.next_skill() }
  if ui.is_pressed(:char('s')) { app.rules = :seasons }
}

fn show_season_rules(edit app: App, display: Display) {
  hints: List<Hint> = [("Enter", "play"), ("s", "back")]
  display.draw(hints, (edit sheet) => rules_screen.draw_seasons(edit sheet))

  if ui.is_pressed(:enter) or ui.is_pressed(:escape) { app.flip_rules() }
  if ui.is_pressed(:char('s')) { app.rules = :game }
}

fn show_season(edit app: App, display: Display) {
  hints: List<Hint> = match app.wood_picker() {
    some(:you) => [("↑↓", "wood"), ("Enter", "pick it and start loading")]
    some(_) => [("Enter", "start loading")]
    none => [("n", "new season")]
  }

  display.draw(hints, (edit sheet) => {
    season_screen.draw(edit sheet, app.season else panic("there's no season"), app.wood)
  })

  if ui.is_pressed(:left) or ui.is_pressed(:up) { app.next_wood(-1) }
  if ui.is_pressed(:right) or ui.is_pressed(:down) { app.next_wood(1) }
  if ui.is_pressed(:enter) { app.start_loading() }
  if ui.is_pressed(:char('n')) { app.ask_for_new_season() }
}

// This takes every key but the two that quit, so that even ? only withdraws the question.
fn show_question(edit app: App, display: Display) {
  hints: List<Hint> = [("y", "start it"), ("n", "keep this one")]
  display.draw(hints, offers_rules: false, (edit sheet) => {
    season_screen.draw_question(edit sheet, app.season else panic("there's no season"))
  })

  ui.intercept_keys(event => {
    match event {
      :key(:char('q'), :plain) | :key(:char('c'), :ctrl) => return false
      :key(:char('y'), :plain) => app.start_new_season()
      else => app.withdraw_question()
    }

    true
  })
}

fn show_loading(edit app: App, display: Display) {
  hints: List<Hint> = if app.game.is_over {
    [("Enter", "brick up the door and light the fire"), ("f", "heat/ash")]
  } else {
    [("Tab", "piece"), ("←↑↓→", "move"), ("Space", "jump"), ("Enter", "place"), ("f", "heat/ash")]
  }

  display.draw(hints, (edit sheet) => loading_screen.draw(edit sheet, app))

  if app.is_rivals_turn() and ui.every("rival", rival_pause) { app.play_rival() }
  if ui.is_pressed(:tab) { app.pick_next() }
  for choice, digit in "1234567".char_list() {
    if ui.is_pressed(:char(digit)) { app.pick(choice) }
  }

  if ui.is_pressed(:left) { app.move_cursor(-1, 0) }
  if ui.is_pressed(:right) { app.move_cursor(1, 0) }
  if ui.is_pressed(:up) { app.move_cursor(0, 1) }
  if ui.is_pressed(:down) { app.move_cursor(0, -1) }
  if ui.is_pressed(:char(' ')) { app.jump_to_free_place() }
  if ui.is_pressed(:enter) {
    if app.game.is_over { app.light_fire() } else { app.place_piece() }
  }

  if ui.is_pressed(:char('f')) { app.flip_shown() }
}

fn show_fire(edit app: App, tick: Size, display: Display) {
  display.draw([("Enter", "let it cool")], (edit sheet) => {
    fire_screen.draw(edit sheet, app.game.kiln.layout, app.wood, tick)
  })

  if ui.every("fire", fire_frame) { app.stoke() }
  if ui.is_pressed(:enter) { app.let_cool() }
}

fn show_opening(edit app: App, door: Opening, display: Display) {
  hints: List<Hint> = [
    ("Enter", if door.is_done() { "see the takings" } else { "take down a row" }),
    ("←→", "pots"),
  ]

  // A result's causes can fill the notice's usual line.
  display.draw(hints, notice_line: panel_line, (edit sheet) => {
    opening_screen.draw(edit sheet, door, app.cursor)
  })

  if ui.is_pressed(:enter) {
    if door.is_done() { app.flip_takings() } else { app.take_down_row() }
  }

  if ui.is_pressed(:left) or ui.is_pressed(:up) { app.inspect_next(-1) }
  if ui.is_pressed(:right) or ui.is_pressed(:down) { app.inspect_next(1) }
}

fn show_takings(edit app: App, door: Opening, display: Display) {
  hints: List<Hint> = [
    ("Enter", "back to the kiln"),
    ("n", if app.season is none { "new firing" } else { "season page" }),
  ]

  display.draw(hints, (edit sheet) => {
    sale = door.settled() else panic("the takings were shown before the door was down")
    takings_screen.draw(edit sheet, app.game, sale)
    if app.season is some(season) {
      takings_screen.draw_orders(edit sheet, sale, season.is_last_firing())
    }
  })

  if ui.is_pressed(:enter) { app.flip_takings() }
  if ui.is_pressed(:char('n')) {
    if app.season is none { app.start_again() } else { app.finish_firing() }
  }
}

// A key, and what it does.
type Hint = (Str, Str)

// Puts a page in the middle of the terminal, with its hints on its last line. If a save has failed,
// a notice goes at the end of `notice_line`.
fn Display.draw(
  self,
  hints: [Hint],
  offers_rules: Bool = true,
  notice_line: Int = rows - 2,
  paint: fn(edit Sheet),
) {
  ui.canvas((edit frame) => {
    var sheet = Sheet.new()
    paint(edit sheet)
    if @is_unsaved {
      notice = [run(" Not saved ", bad, is_selected: true)]
      sheet.line(columns - width(notice), notice_line, notice)
    }

    rules: List<Hint> = if offers_rules { [("?", "rules")] } else { [] }
    sheet.center(rows - 1, (hints + rules + [("q", "quit")]).flat_map(((key, action)) => [
      run(key, gold),
      run(" {action}  ", faint),
    ]))

    for y in 0..frame.rows {
      frame.put(0, y, " ".repeat(frame.columns), Style { background: night.color() })
    }

    (left, top) = ((frame.columns - columns) / 2, (frame.rows - rows) / 2)
    frame.put_frame(left, top, legible(sheet.frame, @palette))
  })
}
