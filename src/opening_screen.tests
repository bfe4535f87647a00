import ./causes { credit }
import ./firing { fire, outcomes }
import ./flame { Wood }
import ./game { Move }
import ./helpers { at, full_kilns, loaded, loaded_by, put, random_moves, urn, words }
import ./layout { places }
import ./model { Model }
import ./pots { Glaze, Pot, Shape }

// Returns these lines as one, with single spaces.
fn run_together(lines: [List<Run>]) -> Text { lines.map(words).join(" ").words().list().join(" ") }

fn story_of(load: Str, label: Str) -> List<Text> {
  layout = loaded(load).layout
  outcome = fire(layout, :mixed).outcome(layout, at(label)) else panic("there's no pot on {label}")
  story(outcome, credit(layout, :mixed, outcome)).map(words)
}

test "a result gives the color and price, and names the pots behind them" {
  expect story_of("cup H1, urn I1", "H1") == [
    "H1, your cup: moon white, fine, $18",
    "Its celadon glaze wanted shelter. It got 14 heat, shielded by I1.",
    "Sheltered by:    Bruno's urn I1 -51",
  ]
  expect story_of("shelf G3, urn H3, urn I1", "H3") == [
    "H3, Bruno's urn: oxblood red, prize, $50",
    "Its copper glaze wanted fierce heat. It got 137 heat.",
    "Flame turned by: Bruno's urn I1 +77",
  ]
  expect story_of("jar I1", "I1")[2] == "No other pot sheltered it or turned flame toward it."
}

test "celadon with a bigger pot in front that doesn't shield it isn't told that there's none" {
  // The first urn comes after another cup, and the second is three bays off.
  expect story_of("cup A1, cup B1, urn C1", "A1")[1]
    == "Its celadon glaze wanted shelter. It got 8 heat, not shielded."
  expect story_of("cup A1, urn D1", "A1")[1]
    == "Its celadon glaze wanted shelter. It got 10 heat, not shielded."
}

test "a result says just what the plain model gives the pot" (seed: Int, wood: Wood) {
  for moves in full_kilns(seed) {
    model = Model(moves, wood)
    for outcome in outcomes(loaded_by(moves).layout, wood) {
      (_, got) = words(story(outcome, Credit {})[1]).cut_text(" It got ")
      expect got == "{model.got(outcome.place, outcome.pot)}."
    }
  }
}

test "pots that only shelter it together are named, the strongest first" {
  // As the only other pot, they'd take 29, 28, 27 and 27 of its 38.
  expect story_of("cup A1, urn B1, urn C1, urn D1, urn E1", "A1")[1..] == [
    "Its celadon glaze wanted shelter. It got 2 heat, shielded by B1.",
    "Sheltered together (-36) by: Bruno's urn B1  Bruno's urn D1  Bruno's urn C1",
    "                 Bruno's urn E1",
  ]
}

test "a result doesn't speak of pots together if a single pot goes the same way" {
  expect story_of("cup A1, urn B1, urn C1, urn D1", "A1")[1..] == [
    "Its celadon glaze wanted shelter. It got 1 heat, shielded by B1.",
    "Sheltered by:    Bruno's urn D1 -3  Bruno's urn B1 -2  Bruno's urn C1 -2",
  ]
}

test "shelter that pots gave together comes before a single pot that turned flame" {
  load = "celadon jar B1, jar C1, urn D1, urn E1, cup F1, jar G1, shelf G2, urn H2, urn I1"
  expect story_of(load, "B1")[1..] == [
    "Its celadon glaze wanted shelter. It got 3 heat, not shielded.",
    "Sheltered together (-44) by: Bruno's urn D1  Bruno's urn E1  Bruno's urn I1",
    "                 Mei's jar C1  Mei's jar G1  your cup F1",
    "Flame turned by: Bruno's urn H2 +2",
  ]
}

test "flame that pots turned together comes before a single pot that sheltered it" {
  expect story_of("urn A1, jar B1, cup C1, jar E1, cup I1", "A1")[1..] == [
    "Its copper glaze wanted fierce heat. It got 66 heat.",
    "Flame turned together (+4) by: Mei's jar B1  Mei's jar E1  your cup C1",
    "Sheltered by:    your cup I1 -9",
  ]
}

test "a pot that's named singly is left out of those named together" {
  // As the only other pot, E1 would take 3 and F1 would take 4.
  expect story_of("ash urn C1, jar E1, jar F1", "C1")[1..] == [
    "Its ash glaze wanted drifting ash. It got 36 ash.",
    "Sheltered together (-2) by: Mei's jar F1",
    "Flame turned by: Mei's jar E1 +2",
  ]
}

test "the whole change is given without names if they're all named singly" {
  expect story_of("ash urn C1, cup F1, jar G1", "C1")[1..] == [
    "Its ash glaze wanted drifting ash. It got 34 ash.",
    "Other pots together changed it by -4.",
    "Flame turned by: Mei's jar G1 +3  your cup F1 +2",
  ]
}

test "a whole change of 1 isn't told, even if the single pot goes the other way" {
  expect story_of("shelf B2, jar C2, cup E1, urn G1", "C2")[1..]
    == ["Its ash glaze wanted drifting ash. It got 31 ash.", "Sheltered by:    Bruno's urn G1 -2"]
}

test "pots that only turn flame toward it together are named" {
  expect story_of("urn C1, cup G1, jar I1", "C1")[1..] == [
    "Its copper glaze wanted fierce heat. It got 69 heat.",
    "Flame turned together (+3) by: your cup G1  Mei's jar I1",
  ]
}

test "a change that no pot would make as the only other one is given without names" {
  expect story_of("shelf B3, shelf E3, copper jar C3, jar F1, cup G1", "C3")[1..] == [
    "Its copper glaze wanted fierce heat. It got 55 heat.",
    "Other pots together changed it by +2.",
  ]
  expect fitted_lines(Credit { together: Together { change: -2, named: [] } }).map(words)
    == ["Other pots together changed it by -2."]
}

test "an ash pot's shelter is measured in ash, and a tie within a bay goes to the lower pot" {
  load =
    "shelf A2, jar B1, shelf A4, urn C1, jar D1, shelf D2, shelf A5, jar E2, shelf D3, jar E1, "
      + "urn F1, shelf F3, shelf F5, urn G1, urn G3, jar F5, shelf H2, jar I2, urn H2, cup I1, "
      + "shelf H4, urn H4"

  // As the only other pot, D1 and E1 would each take 11, and I1 and I2 would each take 3.
  expect story_of(load, "B1")[1..] == [
    "Its ash glaze wanted drifting ash. It got 2 ash.",
    "Sheltered together (-22) by: Bruno's urn F1  Bruno's urn C1  Bruno's urn G1",
    "                 Mei's jar D1  Mei's jar E1  your cup I1  Mei's jar I2",
  ]
}

test "a pot that's within 1 of its amount alone names nobody" {
  expect story_of("urn D1, cup H1", "D1")[1..] == [
    "Its copper glaze wanted fierce heat. It got 69 heat.",
    "No other pot sheltered it or turned flame toward it.",
  ]
}

// Loads a new kiln with the same shelves, this pot and its company, and returns the pot's amount.
fn amount_with(moves: [Move], wood: Wood, place: Place, company: [Place]) -> Int {
  kept =
    moves.filter(move => move.piece is :shelf or move.place == place or company.has(move.place))
  layout = loaded_by(kept).layout
  (fire(layout, wood).outcome(layout, place) else panic("it's gone")).amount
}

// A slow model of what a result should say before its single causes, without the pots' titles.
fn said_of_together(moves: [Move], wood: Wood, outcome: Outcome, singly: [Cause]) -> Text {
  alone = amount_with(moves, wood, outcome.place, [])
  change = outcome.amount - alone
  if -1 <= change <= 1 {
    return if singly.is_empty() {
      "No other pot sheltered it or turned flame toward it."
    } else {
      ""
    }
  }

  if singly.any(cause => (cause.change < 0) == (change < 0)) { return "" }

  var named = List<(Int, Place)>()
  for move in moves {
    place = move.place
    if move.piece is :shelf or place == outcome.place { continue }
    if singly.any(cause => cause.place == place) { continue }
    with_it = amount_with(moves, wood, outcome.place, [place])
    strength = if change < 0 { alone - with_it } else { with_it - alone }
    if strength >= 2 { named.push((strength, place)) }
  }

  named.sort_by(((strength, place)) => (-strength, place.bay, place.level))
  labels = named.map(((_, place)) => place.label()).join(" ")
  match (change < 0, named.is_empty()) {
    (true, true) => "Other pots together changed it by {change}."
    (false, true) => "Other pots together changed it by +{change}."
    (true, false) => "Sheltered together ({change}) by: {labels}"
    (false, false) => "Flame turned together (+{change}) by: {labels}"
  }
}

test "a result with no single cause says what the other pots did together" (seed: Int, wood: Wood) {
  set_time_limit(120s)
  whole = random_moves(seed)

  // The last pieces stand nearest the fire, so leaving them out gives quite different kilns.
  for count in 3..=whole.size by 3 {
    moves = whole[..count]
    layout = loaded_by(moves).layout
    sold = outcomes(layout, wood)
    for outcome in sold {
      given = credit(layout, wood, outcome)
      if not given.singly.is_empty() { continue }
      var said = run_together(story(outcome, given)[2..])
      for other in sold { said = said.replace("{other.pot.title()} ", "") }
      expect said == said_of_together(moves, wood, outcome, [])
    }
  }
}

// Returns what this page says of the other pots, without their owners and shapes.
fn credit_on(page: Sheet, sold: [Outcome]) -> Text {
  var said = run_together(page.frame.runs()[panel_line + 2..][..lines_for_causes])
  for other in sold { said = said.replace("{other.pot.title()} ", "") }
  said
}

test "a result tells of a change the way the other pots moved it, and lists no pot twice" (
  seed: Int,
  wood: Wood,
) {
  set_time_limit(120s)
  for moves in full_kilns(seed) {
    (door, model) = (door_after(moves, wood, levels), Model(moves, wood))
    for (place, pot) in model.pots() {
      var page = Sheet.new()
      draw(edit page, door, place)
      said = credit_on(page, door.revealed())
      figures = said.words().filter_map(word => word.trim_chars(ascii_set("().")).to_int())
      change = model.amount(place, pot) - model.keeping([place]).amount(place, pot)
      if change <= -2 { expect figures.any(figure => figure < 0) }
      if change >= 2 { expect figures.any(figure => figure > 0) }
      expect places.all(other => said.count(other.label()) <= 1)
    }
  }
}

test "a result puts each single cause under the right heading, with its figure" (
  seed: Int,
  wood: Wood,
) {
  moves = random_moves(seed)
  door = door_after(moves, wood, levels)
  sold = door.revealed()
  for place in places {
    some((outcome, given)) = door.inspect(place) else continue
    var page = Sheet.new()
    draw(edit page, door, place)

    var sheltering = "", turning = ""
    for cause in given.singly {
      if cause.change < 0 {
        sheltering += " {cause.place.label()} {cause.change}"
      } else {
        turning += " {cause.place.label()} +{cause.change}"
      }
    }

    if not sheltering.is_empty() { sheltering = "Sheltered by:{sheltering}" }
    if not turning.is_empty() { turning = "Flame turned by:{turning}" }
    parts = [said_of_together(moves, wood, outcome, given.singly), sheltering, turning]
    expect credit_on(page, sold) == parts.filter(part => not part.is_empty()).join(" ")
    expect page.frame.text().contains("{outcome.grade.name}, ${outcome.price()}")
  }
}

test "all seventeen other pots can be named at once" {
  sheltering = each(0..=17)
  found = List.filled_by(17, i => Cause {
    place: places[i],
    pot: urn,
    change: if i < sheltering { -100 } else { 100 },
  })

  lines = credit_lines(Credit { singly: found }, false)
  expect lines.size <= lines_for_causes and lines.all(line => width(line) < columns)
  expect found.all(cause => lines.map(words).join("").contains(cause.place.label()))
}

test "pots that are named together lose their titles only when those wouldn't fit" {
  count = each(1..=17)
  change = each(-100, 100)
  found = List.filled_by(count, i => Cause { place: places[i], pot: urn, change })
  lines = fitted_lines(Credit { together: Together { change, named: found } })
  expect lines.size <= lines_for_causes and lines.all(line => width(line) < columns)

  // Three of the longest titles fit on a line, but only two beside the longer heading.
  (heading, most) = if change < 0 {
    ("Sheltered together (-100) by:", 12)
  } else {
    ("Flame turned together (+100) by:", 11)
  }

  title = if count <= most { "Bruno's urn " } else { "" }
  expect run_together(lines)
    == ([heading] + found.map(cause => title + cause.place.label())).join(" ")
}

// A result with both lists, whose titles and figures are as long as any can be.
fn crowd(together_count: Size, single_count: Size, change: Int) -> Credit {
  named = List.filled_by(together_count, i => Cause { place: places[i], pot: urn, change })
  singly = List.filled_by(single_count, i => Cause {
    place: places[together_count + i],
    pot: urn,
    change: -change,
  })

  Credit { together: Together { change, named }, singly }
}

test "both lists lose their titles at once, only when those wouldn't fit, and no name is dropped" {
  together_count = each(0..17)
  single_count = each(1..=17 - together_count)
  change = each(-100, 100)
  lines = fitted_lines(crowd(together_count, single_count, change))
  expect lines.size <= lines_for_causes and lines.all(line => width(line) < columns)

  // Three titles fit on a line, with or without figures, but only two beside the longest heading.
  together_rows = max(together_count + if change > 0 { 1 } else { 0 }, 1).ceil_div(3)
  title = if together_rows + single_count.ceil_div(3) <= 4 { "Bruno's urn " } else { "" }
  names = places[..together_count + single_count].map(place => title + place.label())
  first = match (change < 0, together_count == 0) {
    (true, true) => "Other pots together changed it by -100."
    (false, true) => "Other pots together changed it by +100."
    (true, false) => "Sheltered together (-100) by: {names[..together_count].join(" ")}"
    (false, false) => "Flame turned together (+100) by: {names[..together_count].join(" ")}"
  }

  (heading, figure) = if change < 0 {
    ("Flame turned by:", "+100")
  } else {
    ("Sheltered by:", "-100")
  }

  singles = names[together_count..].map(name => "{name} {figure}").join(" ")
  expect run_together(lines) == "{first} {heading} {singles}"
}

test "a pot behind the bricks gives nothing away" {
  // The hidden jar spoils the urn, whose neck is in view.
  screens = ["shelf G3, urn G3", "shelf G3, urn G3, jar H3"].map(load => {
    layout = loaded(load).layout
    var page = Sheet.new(), door = Opening.new(layout, :mixed, [])
    for _ in 0..2 { door.take_down_row() }
    draw(edit page, door, at("G3"))
    page.frame.runs()
  })

  expect screens[0] == screens[1]
}

fn door_after(moves: [Move], wood: Wood, rows_down: Size, orders: [Order] = []) -> Opening {
  var door = Opening.new(loaded_by(moves).layout, wood, orders)
  for _ in 0..rows_down { door.take_down_row() }
  door
}

test "an urn's neck above the bricks isn't captioned as no pots" {
  var page = Sheet.new()
  draw(edit page, door_after([put(:shelf, "G3"), put(:pot(urn), "G3")], :mixed, 2), at("G3"))
  expect page.frame.text().contains("B▲")
  expect page.frame.text().lines()[panel_line + 2].trim() == "No pot is in full view yet."
}

type RowsDown = Int where 0 <= it <= levels

test "the pots that the screen isn't given are wholly behind the bricks" (
  seed: Int,
  rows_down: RowsDown,
  wood: Wood,
) {
  for moves in full_kilns(seed) {
    pictures = [loaded_by(moves).layout, door_after(moves, wood, rows_down).in_sight()].map(
      layout => {
        var page = Sheet.new()
        picture.draw_load(edit page, layout)
        picture.draw_bricks(edit page, levels - rows_down)
        page.frame.runs()
      }
    )

    expect pictures[0] == pictures[1]
  }
}

// Returns the screen with its colors. An urn's neck shows its glaze's mark, which is no secret, so
// the marks are all made alike.
fn unmarked_screen(door: Opening, cursor: Place) -> List<List<Run>> {
  var page = Sheet.new()
  draw(edit page, door, cursor)
  page.frame.runs().map(line => line.map(part => Run {
    ..part,
    text: part.text.replace("▲", "○").replace("∴", "○"),
  }))
}

// An order for each kind of pot, each with its own pay.
fn every_order() -> List<Order> {
  List.filled_by(9, i => Order { glaze: Glaze.all[i / 3], shape: Shape.all[i % 3], pay: 20 + i })
}

test "the screen is the same whatever the covered pots come out as" (
  seed: Int,
  rows_down: RowsDown,
  cursor: Place,
  wood: Wood,
) {
  set_time_limit(120s)
  for moves in full_kilns(seed) {
    // Another glaze gives a pot another color and price, and changes nothing for the other pots.
    reglazed = moves.map(move => match move.piece {
      :pot(pot) if move.place.level < levels - rows_down => Move {
        ..move,
        piece: :pot(Pot { ..pot, glaze: Glaze.all[(Int(pot.glaze) + 1) % 3] }),
      }
      else => move
    })

    expect unmarked_screen(door_after(moves, wood, rows_down, every_order()), cursor)
      == unmarked_screen(door_after(reglazed, wood, rows_down, every_order()), cursor)
  }
}

test "an order is settled only when the last row is down" {
  load = "you ash jar C1, shelf D3, jar D3, shelf G2, ash urn G2"
  order = Order { glaze: :ash, shape: :jar, pay: 40 }
  var door = Opening.new(loaded(load).layout, :pine, [order])
  for (rows_down, label, headline, amount) in [
    (3, "D3", "D3, Mei's jar: jade glass, prize, $40", 38),
    (4, "D3", "D3, Mei's jar: jade glass, prize, $40", 38),
    (5, "D3", "D3, Mei's jar: jade glass, prize, $40", 38),
    (5, "C1", "C1, your jar: jade glass, prize, $40  Fills the order: +$40", 66),
  ] {
    while door.rows_down < rows_down { door.take_down_row() }
    var page = Sheet.new()
    draw(edit page, door, at(label))
    screen = page.frame.text()
    expect screen.lines()[panel_line].trim() == headline
    expect screen.contains("It got {amount} ash.") and screen.contains("order") == (label == "C1")
  }
}

test "just the plain model's pots are said to fill orders, each with its pay" (
  seed: Int,
  wood: Wood,
) {
  set_time_limit(120s)
  moves = random_moves(seed)
  (door, model) = (door_after(moves, wood, levels, every_order()), Model(moves, wood))
  for (place, pot) in model.pots() {
    var page = Sheet.new()
    draw(edit page, door, place)
    screen = page.frame.text()
    (_, pay) = screen.lines()[panel_line].trim().cut_text("Fills the order: +$")
    if model.fills(pot.glaze, pot.shape) == (place, pot) {
      expect pay == "{20 + 3 * Int(pot.glaze) + Int(pot.shape)}"
    } else {
      expect pay is none
    }
  }
}
