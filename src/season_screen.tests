import ./helpers { first_seed, plain_lines, sell }

fn lines_of(season: Season) -> List<Text> {
  var page = Sheet.new()
  draw(edit page, season, season.rivals_wood())
  plain_lines(page.frame.text()).filter(line => not line.is_empty())
}

// A season in which you load first, after this many firings.
fn season_after(finished: Int) -> Season {
  var season = Season.new(first_seed(seed => Season.new(seed).first is :you))
  if finished >= 1 { sell(edit season, [100, 90, 110], [:you, none, :mei]) }
  if finished >= 2 { sell(edit season, [80, 100, 120], [:mei, none, :mei]) }
  if finished >= 3 { sell(edit season, [110, 100, 90], [:mei, :you, none]) }
  season
}

test "the season page gives the money, the turns, the deal, the orders and the unused woods" {
  expect lines_of(season_after(1)) == [
    "Firing 2 of 3",
    "Money You $120 Mei $110 Bruno $110",
    "Turn order 1. Mei 2. Bruno 3. You",
    "The deal ▲ copper cup, cup ∴ ash urn, urn ○ celadon jar, jar",
    "Everyone gets these six pots, and three shelves.",
    "Orders ▲ copper cup $20 ∴ ash urn $40 ○ celadon jar $20",
    "The best fine or prize pot of that glaze and shape earns the",
    "order on top of its price. Unfilled pay is added to that glaze's",
    "next order, or lapses after the third firing.",
    "Wood Heat, from level 1 up Ash, from level 1 up",
    "oak 85 85 80 60 40 10 10 20 30 40",
    "pine 40 50 60 70 80 30 35 45 50 40",
    "▶ apple 40 60 60 40 20 30 30 30 30 30",
    "Bruno picks apple.",
    "The poorest potter picks, and ties go to the latest in the turn",
    "order. No wood burns twice in a season.",
  ]
}

test "the last page gives what each potter made in each firing, and a tie shares the season" {
  expect lines_of(season_after(3)) == [
    "You and Mei share the season, with $370 each.",
    "You Mei Bruno",
    "Firing 1 $120 $110 $110",
    "takings $100 $90 $110",
    "orders $20 $20 $0",
    "Firing 2 $80 $140 $120",
    "takings $80 $100 $120",
    "orders $0 $40 $0",
    "Firing 3 $170 $120 $90",
    "takings $110 $100 $90",
    "orders $60 $20 $0",
    "─".repeat(78),
    "Money $370 $370 $320",
  ]
}
