// The title page, which is also the help.
import ./firing { shield_range }
import ./picture { fired_colors }
import ./pots { Glaze, Grade, Shape }
import ./rivals { Skill }
import ./sheet { Sheet, chalk, faint, gold, run }
import ./wording { glaze_wants, grade_marks }

const rules = """
  You, Mei and Bruno load one kiln from the back to the door, taking turns to
  place a pot or a shelf. One more bay opens each round. A piece must be
  supported, and there must still be a way to carry it in from the door.

  Then flame runs from the door, on the right, to the back. Each pot keeps a
  little, and turns some into the nearest gaps above and below: the bigger the
  pot, the more. Heat rises and ash sinks, unless a shelf is in the way.
  Whoever's pots fetch the most wins. Later pots can make or ruin earlier ones.
  """

const seasons = """
  Start with --season FILE to play three firings, each with a fresh deal and
  the next potter loading first. Your money is your takings plus your orders.
  The most money wins the season, and ties share it.

  Wood: before each firing the poorest potter picks one that hasn't burned yet,
  and so sets the heat and ash. Ties go to the latest in the turn order.

  Orders: each firing has one for each glaze, for one shape. When the last row
  is down, the best fine or prize pot of that glaze and shape fills it: most
  heat for ▲ copper, most ash for ∴ ash, least heat for ○ celadon. Ties go to
  the pot nearer the back, then the lower. It pays $20 on top of the price.
  Unfilled pay goes to that glaze's next order, or lapses at the season's end.

  Leaders: "▲urn $20 Mei A1 62" says that Mei's pot on A1, with 62 heat (or ash
  for ∴), would fill the copper urn order if nothing more were loaded. If no
  pot would, it says "none". A piece that you hold counts where it fits. Later
  pieces can change the leaders, and those of a finished kiln are "hidden".

  Leaving: FILE is saved after every step, so quit when you like, and come back
  with the same FILE. If a save fails, the screen says so until one succeeds.
  """

pub fn draw_seasons(edit sheet: Sheet) {
  sheet.center(0, [run("S E A S O N S", gold)])
  for at, line in seasons.lines() { sheet.line(1, 2 + at, [run(line)]) }
}

pub fn draw(edit sheet: Sheet, skill: Skill) {
  sheet.center(0, [run("P L A C E S   I N   T H E   S H A R E D   K I L N", gold)])
  for at, line in rules.lines() { sheet.line(1, 2 + at, [run(line)]) }

  for at, glaze in Glaze.all {
    y = 11 + 2 * at
    for column, grade in Grade.all {
      (rim, foot) = fired_colors(glaze, grade)
      sheet.line(1 + 3 * column, y, [run("▄▄", rim)])
      sheet.line(1 + 3 * column, y + 1, [run("▜▛", foot)])
    }

    sheet.line(14, y, [run(glaze_wants(glaze))])
    sheet.line(16, y + 1, [run(grade_marks(glaze), faint)])
  }

  sheet.line(16, 17, [
    run("shielded: the next pot in front is bigger, and within {shield_range} bays", faint),
  ])

  worths = Shape.all.map(shape => "{shape.name} ${shape.worth}").join(", ")
  factors = Grade.all.map(grade => "{grade.name} ×{grade.price_factor}").join(", ")
  sheet.line(1, 18, [run("Prices: "), run("{worths}; {factors}", faint)])
  sheet.line(1, 19, [
    run("Seasons: "),
    run("three firings, with woods and orders, and the most money wins", faint),
  ])

  skills = Skill.all.map(
    each_skill => run(
      " {each_skill.name} ",
      if each_skill == skill { gold } else { chalk },
      each_skill == skill,
    )
  )
  sheet.center(21, [run("Your rivals' skill: ")] + skills)
}
