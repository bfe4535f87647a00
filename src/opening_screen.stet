// What's shown while the door comes down: the colors and prices so far, and one pot's story.
import extra/tui { Run }
import ./causes { Cause, Credit, Together }
import ./firing { Outcome, takings }
import ./layout { Place, bays, levels }
import ./opening { Opening }
import ./orders { Order }
import ./picture { fired_colors, grade_color, left_of, line_under, panel_line, potter_color }
import ./pots { Potter, color_name }
import ./sheet { Sheet, columns, faint, gold, run, width }

// The lines between a pot's result and the keys.
const lines_for_causes = 4

// How far in the names begin, unless a longer heading is in the way.
const names_indent = 16

pub fn draw(edit sheet: Sheet, opening: Opening, cursor: Place) {
  revealed = opening.revealed()
  title = if opening.is_done() {
    "The door is down."
  } else {
    "The door comes down: {opening.rows_down} of {levels} rows"
  }

  sheet.line(1, 0, [run(title, gold)])
  for seat, potter in Potter.all {
    sheet.line(42 + 12 * seat, 0, [
      run("{potter.title} ${takings(revealed, potter)}", potter_color(potter)),
    ])
  }

  // The neck of an urn shows a row before its foot, and stays in shadow till then.
  picture.draw_walls(edit sheet, bays)
  picture.draw_load(edit sheet, opening.in_sight(), shade: 75)
  for outcome in revealed {
    (rim, foot) = fired_colors(outcome.pot.glaze, outcome.grade)
    picture.draw_pot(edit sheet, outcome.pot, outcome.place, rim, foot)
    sheet.stamp(
      left_of(outcome.place) + 2,
      line_under(outcome.place.level),
      "${outcome.price()}".pad_end(3).pad_start(4),
      potter_color(outcome.pot.owner),
    )
  }

  picture.draw_bricks(edit sheet, levels - opening.rows_down)
  if opening.inspect(cursor) is some((outcome, given)) {
    picture.draw_cursor(edit sheet, cursor, 1, gold)
    filled = opening.settled()?.order_filled_at(cursor)
    for at, line in story(outcome, given, filled) { sheet.line(1, panel_line + at, line) }
  } else {
    waiting = if opening.rows_down == 0 {
      "The kiln has cooled. The bricks tick quietly."
    } else {
      "No pot is in full view yet."
    }

    sheet.center(panel_line + 2, [run(waiting, faint)])
  }
}

fn story(outcome: Outcome, given: Credit, filled: Order? = none) -> List<List<Run>> {
  pot = outcome.pot
  var lines: List<List<Run>> = [
    [
      run("{outcome.place.label()}, {pot.title()}: ", potter_color(pot.owner)),
      run("{color_name(pot.glaze, outcome.grade)}, "),
      run("{outcome.grade.name}, ${outcome.price()}", grade_color(outcome.grade)),
    ],
    [
      run(
        "Its {pot.glaze.name} glaze wanted {pot.glaze.wants}. It got {outcome.conditions()}.",
        faint,
      ),
    ],
  ]

  if filled is some(order) { lines[0].push(run("  Fills the order: +${order.pay}", gold)) }
  lines + fitted_lines(given)
}

// A crowd of causes is named by place alone, so that none is left out.
fn fitted_lines(given: Credit) -> List<List<Run>> {
  in_full = credit_lines(given, true)
  if in_full.size <= lines_for_causes { in_full } else { credit_lines(given, false) }
}

fn credit_lines(given: Credit, has_titles: Bool) -> List<List<Run>> {
  first_lines: List<List<Run>> = match given.together {
    some(together) => together_lines(together, has_titles)
    none if given.singly.is_empty() => [
      [run("No other pot sheltered it or turned flame toward it.")],
    ]
    none => []
  }

  sheltering = given.singly.filter(cause => cause.change < 0)
  turning = given.singly.filter(cause => cause.change > 0)
  first_lines
    + cause_lines("Sheltered by:", sheltering, has_titles, has_figures: true)
    + cause_lines("Flame turned by:", turning, has_titles, has_figures: true)
}

fn together_lines(together: Together, has_titles: Bool) -> List<List<Run>> {
  figure = signed(together.change)
  if together.named.is_empty() {
    return [[run("Other pots together changed it by {figure}.")]]
  }

  deed = if together.change < 0 { "Sheltered" } else { "Flame turned" }
  cause_lines("{deed} together ({figure}) by:", together.named, has_titles, has_figures: false)
}

// Lists these causes after a heading. If there are none, the heading is left out too.
fn cause_lines(
  heading: Str,
  found: [Cause],
  has_titles: Bool,
  has_figures: Bool,
) -> List<List<Run>> {
  var lines = List<List<Run>>()
  var line: List<Run> = [run(heading.pad_end(names_indent))]
  for cause in found {
    title = if has_titles { "{cause.pot.title()} " } else { "" }
    figure = if has_figures { " {signed(cause.change)}" } else { "" }
    name = run(" {title}{cause.place.label()}{figure} ", potter_color(cause.pot.owner))
    if width(line) + width([name]) >= columns {
      lines.push(replace(edit line, [run(" ".repeat(names_indent))]))
    }

    line.push(name)
  }

  if line.size > 1 { lines.push(line) }
  lines
}

fn signed(change: Int) -> Text {
  if change > 0 { "+{change}" } else { "{change}" }
}
