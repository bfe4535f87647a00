import ./firing { fire }
import ./helpers { at, loaded, urn }
import ./layout { places }
import ./sheet { columns, width }

fn words(lines: [List<Run>]) -> List<Text> {
  lines.map(line => line.map(part => part.text).join("").trim_end())
}

fn story_of(steps: Str, label: Str) -> List<Text> {
  layout = loaded(steps).layout
  words(
    story(layout, fire(layout).outcome(layout, at(label)) else panic("there's no pot on {label}"))
  )
}

test "a result gives the color and price, and names the pots behind them" {
  expect story_of("cup H1, urn I1", "H1") == [
    "H1, your cup: moon white, fine, $18",
    "Its celadon glaze wanted shelter. It got 14 heat, shielded by I1.",
    "Sheltered by:    Bruno's urn I1 -51",
  ]
  expect story_of("shelf G3, urn H3, urn I1", "H3") == [
    "H3, Bruno's urn: oxblood red, prize, $50",
    "Its copper glaze wanted fierce heat. It got 137 heat.",
    "Flame turned by: Bruno's urn I1 +77",
  ]
  expect story_of("jar I1", "I1")[2] == "No other pot sheltered it or turned flame toward it."
}

test "all seventeen other pots can be named at once" {
  sheltering = each(0..=17)
  found = List.filled_by(17, i => Cause {
    place: places[i],
    pot: urn,
    change: if i < sheltering { -100 } else { 100 },
  })

  lines = cause_lines(found, false)
  expect lines.size <= lines_for_causes and lines.all(line => width(line) < columns)
  expect found.all(cause => words(lines).join("").contains(cause.place.label()))
}

test "a pot behind the bricks gives nothing away" {
  // The hidden jar spoils the urn, whose neck is in view.
  screens = ["shelf G3, urn G3", "shelf G3, urn G3, jar H3"].map(steps => {
    layout = loaded(steps).layout
    var page = Sheet.new(), door = Opening.new(layout)
    for _ in 0..2 { door.take_down_row() }
    draw(edit page, layout, door, at("G3"))
    page.frame.runs()
  })

  expect screens[0] == screens[1]
}
