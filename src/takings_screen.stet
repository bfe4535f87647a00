// The takings page: what each potter's pots fetched, and who did best.
import ./firing { Outcome, takings }
import ./game { Game }
import ./orders { Sale }
import ./picture { fired_colors, glaze_mark, grade_color, potter_color }
import ./pots { Potter, color_name }
import ./sheet { Sheet, bad, faint, gold, run }
import ./wording { pot_label, verdict }

const column_width = 26
const total_line = 19

pub fn draw(edit sheet: Sheet, game: Game, sale: Sale) {
  sold = sale.sold
  sheet.center(1, [run(verdict("firing", potter => sale.earnings(potter)), gold)])
  for potter in Potter.all {
    x = column_of(potter)
    rule = "─".repeat(column_width - 3)
    sheet.line(x, 4, [run(potter.title, potter_color(potter))])
    sheet.line(x, 5, [run(rule, faint)])

    var y = 6
    for outcome in sold
        .filter(outcome => outcome.pot.owner == potter)
        .sorted_by(outcome => -outcome.price()) {
      draw_sale(edit sheet, x, y, outcome)
      y += 2
    }

    for piece in game.hand(potter) {
      :pot(pot) = piece else continue
      sheet.line(x, y, [run("   {pot_label(pot.glaze, pot.shape)}".pad_end(20) + " $0")])
      sheet.line(x, y + 1, [run("   found no place", bad)])
      y += 2
    }

    sheet.line(x, total_line - 1, [run(rule, faint)])
    sheet.line(x, total_line, [
      run("Takings" + "${takings(sold, potter)}".pad_start(16), potter_color(potter)),
    ])
  }
}

fn column_of(potter: Potter) -> Int { 2 + Int(potter) * column_width }

// Adds what became of a season's orders.
pub fn draw_orders(edit sheet: Sheet, sale: Sale, is_last_firing: Bool) {
  for potter in Potter.all {
    fillers = sale.settlements
      .filter_map(settled => settled.filled_by)
      .filter(outcome => outcome.pot.owner == potter)
      .map(outcome => " {glaze_mark(outcome.pot.glaze)}{outcome.place.label()}")
    line = "Orders{fillers.join("")}".pad_end(18) + "${sale.order_pay(potter)}".pad_start(5)
    sheet.line(column_of(potter), total_line + 1, [run(line, potter_color(potter))])
  }

  unfilled = sale.unfilled().map(order => order.title()).join(", ")
  fate = if is_last_firing { "lapsed" } else { "carried over" }
  summary = if unfilled.is_empty() {
    "Every order was filled."
  } else {
    "Unfilled, and {fate}: {unfilled}"
  }

  sheet.center(2, [run(summary)])
}

fn draw_sale(edit sheet: Sheet, x: Int, y: Int, outcome: Outcome) {
  pot = outcome.pot
  (rim, foot) = fired_colors(pot.glaze, outcome.grade)
  sheet.line(x, y, [
    run("▄▄ ", rim),
    run("{pot_label(pot.glaze, pot.shape)} {outcome.place.label()} "),
    run(outcome.grade.name.pad_end(8), grade_color(outcome.grade)),
    run("${outcome.price()}".pad_start(4)),
  ])
  sheet.line(x, y + 1, [run("▜▛ ", foot), run(color_name(pot.glaze, outcome.grade), faint)])
}
