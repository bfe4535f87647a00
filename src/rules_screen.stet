// The title page, which is also the help.
import ./firing { shield_range }
import ./loading_screen { grade_marks }
import ./picture { fired_colors, glaze_mark }
import ./pots { Glaze, Grade, Shape }
import ./rivals { Skill }
import ./sheet { Sheet, chalk, faint, gold, run }

const rules = """
  You, Mei and Bruno load one kiln from the back to the door, taking turns to
  place a pot or a shelf. One more bay opens each round. A piece must be
  supported, and there must still be a way to carry it in from the door.

  Then flame runs from the door, on the right, to the back. Each pot keeps a
  little, and turns some into the nearest gaps above and below: the bigger the
  pot, the more. Heat rises and ash sinks, unless a shelf is in the way.
  Whoever's pots fetch the most wins. Later pots can make or ruin earlier ones.
  """

pub fn draw(edit sheet: Sheet, skill: Skill) {
  sheet.center(0, [run("P L A C E S   I N   T H E   S H A R E D   K I L N", gold)])
  for at, line in rules.lines() { sheet.line(1, 2 + at, [run(line)]) }

  for at, glaze in Glaze.all {
    y = 11 + 2 * at
    for column, grade in Grade.all {
      (rim, foot) = fired_colors(glaze, grade)
      sheet.line(1 + 3 * column, y, [run("▄▄", rim)])
      sheet.line(1 + 3 * column, y + 1, [run("▜▛", foot)])
    }

    sheet.line(14, y, [run("{glaze_mark(glaze)} {glaze.name} wants {glaze.wants}")])
    sheet.line(16, y + 1, [run(grade_marks(glaze), faint)])
  }

  sheet.line(16, 17, [
    run("shielded: the next pot in front is bigger, and within {shield_range} bays", faint),
  ])

  worths = Shape.all.map(shape => "{shape.name} ${shape.worth}").join(", ")
  factors = Grade.all.map(grade => "{grade.name} ×{grade.price_factor}").join(", ")
  sheet.line(1, 19, [run("Prices: "), run("{worths}; {factors}", faint)])

  skills = Skill.all.map(
    each_skill => run(
      " {each_skill.name} ",
      if each_skill == skill { gold } else { chalk },
      each_skill == skill,
    )
  )
  sheet.center(21, [run("Your rivals' skill: ")] + skills)
}
