// Which screen is shown, and what each key does.
import colors { ColorSupport }
import extra/term_ui as ui
import extra/tui { Run, Style }
import ./app { App }
import ./firing { fire }
import ./flame { Wood }
import ./layout { Layout, bays }
import ./takings_screen
import ./legibility { legible }
import ./loading_screen
import ./opening_screen
import ./picture
import ./rules_screen
import ./season_screen
import ./sheet { Sheet, bad, faint, gold, night, run }

// Long enough to see where each rival's piece lands.
pub const rival_pause = 700ms
const fire_frame = 80ms

// This runs again after every key or timer, so the state changes only inside a handler.
pub fn show(edit app: App, palette: ColorSupport) {
  if ui.is_pressed(:char('q')) { ui.quit() }

  // The game waits while it can't be seen.
  ui.with_size((columns, rows) => {
    if columns < sheet.columns or rows < sheet.rows {
      ui.label("Enlarge to {sheet.columns}×{sheet.rows}.")
    } else {
      show_game(edit app, palette)
    }
  })
}

fn show_game(edit app: App, palette: ColorSupport) {
  match app.stage {
    _ if app.is_showing_rules => rules_keys(edit app)
    :season_page if app.is_asking => question_keys(edit app)
    :season_page => season_keys(edit app)
    :loading => loading_keys(edit app)
    :firing(_) => firing_keys(edit app)
    :opening(_) => opening_keys(edit app)
    :takings(_) => takings_keys(edit app)
  }

  if ui.is_pressed(:char('?')) { app.flip_rules() }

  ui.canvas((edit frame) => {
    for y in 0..frame.rows {
      frame.put(0, y, " ".repeat(frame.columns), Style { background: night.color() })
    }

    frame.put_frame(
      (frame.columns - sheet.columns) / 2,
      (frame.rows - sheet.rows) / 2,
      legible(paint(app).frame, palette),
    )
  })
}

fn paint(app: App) -> Sheet {
  var page = Sheet.new()
  match app.stage {
    _ if app.is_explaining_seasons => rules_screen.draw_seasons(edit page)
    _ if app.is_showing_rules => rules_screen.draw(edit page, app.skill)
    :season_page =>
      season_screen.draw(edit page, app.season else panic("there's no season"), app.wood)
    :loading => loading_screen.draw(edit page, app)
    :firing(tick) => draw_firing(edit page, app.game.kiln.layout, app.wood, tick)
    :opening(door) => opening_screen.draw(edit page, door, app.cursor)
    :takings(door) => {
      sale = door.settled() else panic("the takings were shown before the door was down")
      takings_screen.draw(edit page, app.game, sale)
      if app.season is some(season) {
        takings_screen.draw_orders(edit page, sale, season.is_last_firing())
      }
    }
  }

  if app.is_asking { season_screen.draw_question(edit page) }
  if app.has_save_failed { draw_not_saved(edit page, app) }
  page.center(sheet.rows - 1, key_hints(app))
  page
}

// This goes at the end of the line above the keys, unless a result's causes could reach that far.
fn draw_not_saved(edit page: Sheet, app: App) {
  y = if app.stage is :opening(_) and not app.is_showing_rules {
    picture.panel_line
  } else {
    sheet.rows - 2
  }

  notice = [run(" Not saved ", bad, is_selected: true)]
  page.line(sheet.columns - sheet.width(notice), y, notice)
}

fn draw_firing(edit page: Sheet, layout: Layout, wood: Wood, tick: Size) {
  page.line(1, 0, [run("The door is bricked up, and the fire is lit.", gold)])
  picture.draw_walls(edit page, bays)
  picture.draw_fire(edit page, layout, fire(layout, wood), tick)
  picture.draw_load(edit page, layout, shade: 30)
  page.center(picture.panel_line + 2, [
    run("The flame divides through whatever gaps remain.", faint),
  ])
}

fn key_hints(app: App) -> List<Run> {
  hints: List<(Str, Str)> = match app.stage {
    _ if app.is_explaining_seasons => [("Enter", "play"), ("s", "back")]
    _ if app.is_showing_rules => [
      ("Enter", "play"),
      ("Tab", "change their skill"),
      ("s", "seasons"),
    ]
    :season_page if app.is_asking => [("y", "start it"), ("n", "keep this one")]
    :season_page => match app.wood_picker() {
      none => [("n", "new season")]
      some(:you) => [("↑↓", "wood"), ("Enter", "pick it and start loading")]
      some(_) => [("Enter", "start loading")]
    }
    :loading if app.game.is_over => [
      ("Enter", "brick up the door and light the fire"),
      ("f", "heat/ash"),
    ]
    :loading => [
      ("Tab", "piece"),
      ("←↑↓→", "move"),
      ("Space", "jump"),
      ("Enter", "place"),
      ("f", "heat/ash"),
    ]
    :firing(_) => [("Enter", "let it cool")]
    :opening(door) if door.is_done() => [("Enter", "see the takings"), ("←→", "pots")]
    :opening(_) => [("Enter", "take down a row"), ("←→", "pots")]
    :takings(_) => [
      ("Enter", "back to the kiln"),
      ("n", if app.season is none { "new firing" } else { "season page" }),
    ]
  }

  rules: List<(Str, Str)> = if app.is_asking { [] } else { [("?", "rules")] }
  (hints + rules + [("q", "quit")]).flat_map(((key, action)) => [
    run(key, gold),
    run(" {action}  ", faint),
  ])
}

fn rules_keys(edit app: App) {
  if not app.is_explaining_seasons and ui.is_pressed(:tab) { app.next_skill() }
  if ui.is_pressed(:char('s')) { app.is_explaining_seasons = not app.is_explaining_seasons }
  if ui.is_pressed(:enter) or ui.is_pressed(:escape) { app.flip_rules() }
}

fn season_keys(edit app: App) {
  if ui.is_pressed(:left) or ui.is_pressed(:up) { app.next_wood(-1) }
  if ui.is_pressed(:right) or ui.is_pressed(:down) { app.next_wood(1) }
  if ui.is_pressed(:enter) { app.start_loading() }
  if ui.is_pressed(:char('n')) { app.ask_for_new_season() }
}

// This takes every key but the two that quit, so that even ? only withdraws the question.
fn question_keys(edit app: App) {
  ui.intercept_keys(event => {
    match event {
      :key(:char('q'), :plain) | :key(:char('c'), :ctrl) => return false
      :key(:char('y'), :plain) => app.start_new_season()
      else => app.is_asking = false
    }

    true
  })
}

fn loading_keys(edit app: App) {
  if app.is_rivals_turn() and ui.every("rival", rival_pause) { app.play_rival() }
  if ui.is_pressed(:left) { app.move_cursor(-1, 0) }
  if ui.is_pressed(:right) { app.move_cursor(1, 0) }
  if ui.is_pressed(:up) { app.move_cursor(0, 1) }
  if ui.is_pressed(:down) { app.move_cursor(0, -1) }
  if ui.is_pressed(:char(' ')) { app.jump_to_free_place() }
  if ui.is_pressed(:tab) { app.pick_next() }
  for choice, digit in "1234567".char_list() {
    if ui.is_pressed(:char(digit)) { app.pick(choice) }
  }

  if ui.is_pressed(:char('f')) { app.flip_shown() }
  if ui.is_pressed(:enter) {
    if app.game.is_over { app.light_fire() } else { app.place_piece() }
  }
}

fn firing_keys(edit app: App) {
  if ui.every("fire", fire_frame) { app.stoke() }
  if ui.is_pressed(:enter) { app.let_cool() }
}

fn opening_keys(edit app: App) {
  if ui.is_pressed(:left) or ui.is_pressed(:up) { app.inspect_next(-1) }
  if ui.is_pressed(:right) or ui.is_pressed(:down) { app.inspect_next(1) }
  if ui.is_pressed(:enter) {
    if app.stage is :opening(door) and door.is_done() {
      app.flip_takings()
    } else {
      app.take_down_row()
    }
  }
}

fn takings_keys(edit app: App) {
  if ui.is_pressed(:enter) { app.flip_takings() }
  if ui.is_pressed(:char('n')) {
    if app.season is none { app.start_again() } else { app.finish_firing() }
  }
}
