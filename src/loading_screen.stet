// What's shown while the kiln is being loaded.
import extra/tui { Run }
import ./app { App }
import ./firing { are_outcomes, fire, outcomes }
import ./flame { Wood, follow }
import ./game { Game, Move }
import ./kiln { Piece }
import ./layout { Layout, Place }
import ./orders { Sale, is_fair }
import ./picture { grade_color, left_of, line_under, panel_line, potter_color }
import ./pots { Potter }
import ./sheet { Sheet, bad, chalk, columns, faint, gold, good, run }
import ./wording { glaze_wants, grade_marks, pot_label }

// Each order keeps its column while its leader changes. The widest is "▲urn $60 Bruno A1 105".
const first_order_column = 13
const order_width = 23

pub fn draw(edit sheet: Sheet, app: App) {
  drawn = app.as_drawn()
  sheet.line(1, 0, heading(app))
  draw_kiln(edit sheet, app, drawn.kiln.layout)
  if app.season is not none { draw_orders(edit sheet, app, leaders(app, drawn)) }

  sheet.line(1, panel_line, your_hand(app))
  if app.proposal() is some(move) { draw_held_piece(edit sheet, app, move, drawn.kiln.layout) }

  if not app.choices().is_empty() and not app.game.can_place(:you) {
    fate = if app.game.is_over {
      "Unfired pots earn nothing."
    } else {
      "You'll be skipped until one has."
    }

    sheet.line(1, panel_line + 2, [run("None of your pieces has anywhere to go. {fate}", bad)])
  }

  sheet.line(1, panel_line + 4, rival_line(app, :mei))
  sheet.line(1, panel_line + 5, rival_line(app, :bruno))
}

fn heading(app: App) -> List<Run> {
  if app.game.is_over {
    return [run("The kiln is loaded: nobody can place anything more.", gold)]
  }

  mover = app.game.mover()
  turn = if mover is :you { "Your turn" } else { "{mover.title} is choosing" }
  [
    run("Round {app.game.round()}".pad_end(10), faint),
    run(turn.pad_end(20), potter_color(mover)),
    run("Numbers show {app.shown.name} flowing from the door ‹‹‹".pad_start(46), faint),
  ]
}

// Draws what's loaded so far, in the draft that there would be with your piece in place.
fn draw_kiln(edit sheet: Sheet, app: App, drawn: Layout) {
  picture.draw_walls(edit sheet, app.game.open_bays())
  picture.draw_draft(edit sheet, drawn, follow(drawn, app.wood, app.shown), app.shown)
  for place in app.free_places() {
    sheet.ink(left_of(place) + 3, line_under(place.level) - 1, "··", good)
  }

  picture.draw_load(edit sheet, app.game.kiln.layout)
}

// Draws your piece and says what it would do, or says why it can't go there.
fn draw_held_piece(edit sheet: Sheet, app: App, move: Move, drawn: Layout) {
  sheet.line(1, panel_line + 1, [run(advice(move.piece), faint)])
  width = if move.piece is :shelf { 2 } else { 1 }
  if app.game.refusal(move) is some(reason) {
    picture.draw_cursor(edit sheet, move.place, width, bad)
    sheet.line(1, panel_line + 2, [run("{move.place.label()}: {reason.message()}", bad)])
    return
  }

  match move.piece {
    :pot(pot) => picture.draw_pot(edit sheet, pot, move.place, good, good)
    :shelf => picture.draw_shelf(edit sheet, app.game.kiln.layout, move.place, good)
  }

  picture.draw_cursor(edit sheet, move.place, width, good)
  sheet.line(1, panel_line + 2, forecast(drawn, app.wood, move.place))
  sheet.line(1, panel_line + 3, side_effects(app.game.kiln.layout, drawn, app.wood))
}

// How the orders would be settled if nothing more were loaded. It's none for a finished kiln, since
// that would tell who fills them before the door is down.
fn leaders(app: App, drawn: Game) -> Sale? {
  proved require drawn == app.as_drawn()
  claim (result is none) == drawn.is_over
  claim if result is some(sale) {
    are_outcomes(drawn.kiln.layout, app.wood, 0, sale.sold)
      and sale.is_for(app.orders)
      and every settled in sale.settlements { is_fair(sale.sold, settled) }
  }

  // The kiln that will be fired is never settled here.
  claim if app.game.is_over { result is none }

  if drawn.is_over { none } else { Sale(outcomes(drawn.kiln.layout, app.wood), app.orders) }
}

// Writes the wood on the floor, and then each order with the pot that leads it.
fn draw_orders(edit sheet: Sheet, app: App, sale: Sale?) {
  picture.write_on_floor(edit sheet, 0, " {app.wood.name} wood".pad_end(columns))
  for at, order in app.orders {
    wanted = "{pot_label(order.glaze, order.shape)} ${order.pay} "
    x = first_order_column + at * order_width
    picture.write_on_floor(edit sheet, x, wanted)

    beside = x + wanted.char_count()
    if sale?.settlements[at].filled_by is some(leader) {
      owner = leader.pot.owner
      label = "{owner.title} {leader.place.label()} {leader.amount}"
      picture.write_on_floor(edit sheet, beside, label, potter_color(owner))
    } else {
      picture.write_on_floor(edit sheet, beside, if sale is none { "hidden" } else { "none" })
    }
  }
}

// How a pot would come out if nothing more were loaded. Its color and price wait for the opening.
fn forecast(drawn: Layout, wood: Wood, place: Place) -> List<Run> {
  outcome =
    fire(drawn, wood).outcome(drawn, place) else return [run("{place.label()}: The shelf fits.")]
  [
    run("{place.label()} as things stand: {outcome.conditions()}: "),
    run(outcome.grade.name, grade_color(outcome.grade)),
  ]
}

// Lists the pots that would go up or down a grade, each in its potter's color.
fn side_effects(layout: Layout, drawn: Layout, wood: Wood) -> List<Run> {
  firing = fire(drawn, wood)
  var helped = List<Run>(), hurt = List<Run>()
  for before in outcomes(layout, wood) {
    after = firing.outcome(drawn, before.place) else panic("placing a piece removed a pot")
    name = run(" {before.place.label()}", potter_color(before.pot.owner))
    if after.price() > before.price() { helped.push(name) }
    if after.price() < before.price() { hurt.push(name) }
  }

  var runs = List<Run>()
  if not helped.is_empty() { runs += [run("Would help", good)] + helped + [run("   ")] }
  if not hurt.is_empty() { runs += [run("Would hurt", bad)] + hurt }
  runs
}

fn piece_name(piece: Piece) -> Text {
  match piece {
    :pot(pot) => pot_label(pot.glaze, pot.shape)
    :shelf => "shelf"
  }
}

fn counted_name(hand: [Piece], piece: Piece) -> Text {
  count = hand.count(other => other == piece)
  piece_name(piece) + if count > 1 { "×{count}" } else { "" }
}

fn your_hand(app: App) -> List<Run> {
  var runs: List<Run> = [run("You".pad_end(6), potter_color(:you))]
  for at, piece in app.choices() {
    is_held = app.is_your_turn() and at == app.choice
    runs.push(
      run(
        " {at + 1} {counted_name(app.game.hand(:you), piece)} ",
        if is_held { good } else { chalk },
        is_held,
      )
    )
    runs.push(run(" "))
  }

  if app.choices().is_empty() { runs.push(run(" have nothing left to place.", faint)) }
  runs
}

fn rival_line(app: App, rival: Potter) -> List<Run> {
  hand = app.game.hand(rival)
  var pieces = copy hand
  pieces.dedup()
  held = if hand.is_empty() {
    "nothing"
  } else {
    pieces.map(piece => counted_name(hand, piece)).join(" ")
  }

  last = if app.last_moves[Int(rival)] is some(move) {
    "put {piece_name(move.piece)} on {move.place.label()},"
  } else {
    ""
  }

  [
    run("{rival.title.pad_end(7)}{last.pad_end(17)}", potter_color(rival)),
    run("holds {held}", faint),
  ]
}

fn advice(piece: Piece) -> Text {
  :pot(pot) =
    piece else return "A shelf makes two places, and stops heat rising and ash sinking across it."
  "{glaze_wants(pot.glaze)}: {grade_marks(pot.glaze)}"
}
