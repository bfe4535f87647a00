// The page that comes before each firing of a season, and the one that ends it.
import extra/tui { Run }
import ./firing { takings }
import ./flame { Streams, Wood }
import ./picture { glaze_mark, potter_color }
import ./pots { Glaze, Potter }
import ./season { Season, firings }
import ./sheet { Sheet, chalk, columns, faint, gold, run }
import ./wording { verdict }

const first_column = 15
const column_width = 21

const orders_help = """
  The best fine or prize pot of that glaze and shape earns the
  order on top of its price. Unfilled pay is added to that glaze's
  next order, or lapses after the third firing.
  """

// `wood` is the one that Enter would burn.
pub fn draw(edit sheet: Sheet, season: Season, wood: Wood) {
  if season.is_over() { return draw_end(edit sheet, season) }

  sheet.center(0, [run("Firing {season.sales.size + 1} of {firings}", gold)])
  draw_row(edit sheet, 2, "Money", by_potter(potter => "{potter.title} ${season.money(potter)}"))
  order_of_turns = season.turn_order()
  draw_row(
    edit sheet,
    3,
    "Turn order",
    List.filled_by(
      3,
      at => run("{at + 1}. {order_of_turns[at].title}", potter_color(order_of_turns[at])),
    ),
  )

  draw_row(edit sheet, 5, "The deal", Glaze.all.map(glaze => {
    shapes = season.shapes_dealt(glaze).map(shape => shape.name).join(", ")
    run("{glaze_mark(glaze)} {glaze.name} {shapes}")
  }))

  sheet.line(first_column, 6, [run("Everyone gets these six pots, and three shelves.", faint)])

  orders = season.orders().map(order => run("{glaze_mark(order.glaze)} {order.title()}", gold))
  draw_row(edit sheet, 8, "Orders", orders)
  for at, line in orders_help.lines() { sheet.line(first_column, 9 + at, [run(line, faint)]) }

  draw_woods(edit sheet, season, wood)
}

fn draw_woods(edit sheet: Sheet, season: Season, picked: Wood) {
  sheet.line(1, 13, [run("Wood")])
  sheet.line(first_column + 12, 13, [run("Heat, from level 1 up     Ash, from level 1 up", faint)])
  for at, wood in season.unused_woods() {
    (mark, color) = if wood == picked { ("▶", gold) } else { (" ", chalk) }
    line = "{mark} {wood.name.pad_end(10)}{figures(wood.heat).pad_end(26)}{figures(wood.ash)}"
    sheet.line(first_column, 14 + at, [run(line, color)])
  }

  picker = season.wood_picker()
  pick = if picker is :you { "You pick the wood." } else { "{picker.title} picks {picked.name}." }
  sheet.line(first_column, 19, [run(pick, potter_color(picker))])
  sheet.line(first_column, 20, [
    run("The poorest potter picks, and ties go to the latest in the turn", faint),
  ])
  sheet.line(first_column, 21, [run("order. No wood burns twice in a season.", faint)])
}

fn figures(streams: Streams) -> Text { streams.map(amount => "{amount}").join(" ") }

fn draw_end(edit sheet: Sheet, season: Season) {
  sheet.center(1, [run(verdict("season", potter => season.money(potter)), gold)])
  draw_row(edit sheet, 4, "", by_potter(potter => "{potter.title}"))
  for at, sale in season.sales {
    y = 6 + 4 * at
    draw_row(edit sheet, y, "Firing {at + 1}", by_potter(potter => "${sale.earnings(potter)}"))
    draw_row(
      edit sheet,
      y + 1,
      "  takings",
      Potter.all.map(potter => run("${takings(sale.sold, potter)}", faint)),
    )
    draw_row(
      edit sheet,
      y + 2,
      "  orders",
      Potter.all.map(potter => run("${sale.order_pay(potter)}", faint)),
    )
  }

  sheet.line(1, 17, [run("─".repeat(columns - 2), faint)])
  draw_row(edit sheet, 18, "Money", by_potter(potter => "${season.money(potter)}"))
}

// The last page, with the question below its result.
pub fn draw_question(edit sheet: Sheet, season: Season) {
  draw_end(edit sheet, season)
  sheet.center(20, [run("Start a new season in place of the saved one?", gold)])
}

fn by_potter(text: fn(Potter) -> Text) -> List<Run> {
  Potter.all.map(potter => run(text(potter), potter_color(potter)))
}

fn draw_row(edit sheet: Sheet, y: Int, heading: Str, cells: [Run]) {
  sheet.line(1, y, [run(heading)])
  for at, cell in cells { sheet.line(first_column + at * column_width, y, [cell]) }
}
