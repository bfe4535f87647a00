// What the keys and the timers do in a single game. The view_*.tests files have the rest.
import extra/tui { Run }
import ./flame { Wood }
import ./helpers { at, hold, plain_lines, put, random_moves }
import ./player { Choices, Player, first_player, left, player_after, right, single_player, up }

test "Enter places the piece, and the rivals reply one at a time" {
  var player = first_player()
  expect player.press("\r").contains("Mei is choosing")
  expect player.app.game.kiln.layout.pot_at(at("A1"))?.owner == :you
  expect player.wait(rival_pause).contains("Bruno is choosing")
  screen = player.wait(rival_pause)
  expect screen.contains("Round 2") and screen.contains("Your turn") and screen.count(" put ") == 2
}

test "keys can't play a rival's turn" {
  var player = first_player()
  _ = player.press("\r \r\t\r")
  expect player.app.game.turns_taken == 1
}

test "a place that's refused says why, and doesn't use the turn" {
  var player = first_player()
  expect player.press("{up}\r").contains("A2: A pot needs the floor or a shelf under it.")
  expect player.press("{right}{right}\r").contains("C2: That bay isn't open yet.")
  expect player.app.game.turns_taken == 0
}

test "a shelf that would reach into a closed bay is refused in that bay's name" {
  var player = single_player(8)
  hold(edit player.app, put(:shelf, "A3"))
  expect player.press("").contains("A3: The shelf fits.")

  before = player.app.game
  expect player.press("{right}\r")
    .contains("B3: The shelf would reach into bay C, which isn't open yet.")
  expect player.app.game == before
  expect player.press(right).contains("C3: That bay isn't open yet. One more opens each round.")
}

test "the cursor stays in the kiln, and Space visits each free place" {
  var player = first_player()
  for (keys, label) in [(left[..], "A1"), (" ", "B1"), (" ", "A1")] {
    _ = player.press(keys)
    expect player.app.cursor == at(label)
  }
}

test "Tab and the digits pick a piece, and take it to a free place" {
  var player = first_player()
  count = player.app.choices().size
  _ = player.press(each("{count}", "\t".repeat(count - 1)))
  expect player.app.proposal()?.piece == :shelf and player.app.cursor == at("A2")
  expect player.press("\t").contains("celadon wants shelter")
}

test "f shows the ash" {
  var player = first_player()
  expect player.press("f").contains("Numbers show ash")
}

test "a pot turns the numbers to what grades it, and a shelf leaves them so" {
  var player = single_player(8)
  for (key, shown) in [("3", "ash"[..]), ("7", "ash"), ("5", "heat"), ("7", "heat")] {
    expect player.press(key).contains("Numbers show {shown}")
  }
}

test "each rival's line gives their last move and their hand" {
  var player = single_player(8)
  expect plain_lines(player.press(""))[21..23] == [
    "Mei put ○jar on B1, holds ○cup ∴urn ∴cup ▲jar ▲urn shelf×3",
    "Bruno put ○cup on A1, holds ○jar ∴urn ∴cup ▲jar ▲urn shelf×3",
  ]
}

test "the fire burns for a few seconds, and then the kiln is cool" {
  var player = first_player()
  player.load_kiln()
  expect player.press("\r").contains("the fire is lit")
  for _ in 0..70 { expect not player.wait(fire_frame).contains("$") }
  expect player.wait(fire_frame).contains("0 of 5 rows")
}

test "the takings come after the last row, and n starts another firing" {
  var player = first_player()
  player.fire_kiln()
  expect player.press("\r".repeat(6)).contains("The door is down.")
  expect player.press("\r").count("Takings") == 3
  expect player.press("\r").contains("The door is down.")
  expect player.press("\rn\r").contains("Round 1") and player.app.game.turns_taken == 0
}

test "the rules pause the game, and Tab there changes the rivals' skill" {
  var player = first_player()
  expect player.press("\r?\t").contains("S H A R E D")
  _ = player.wait(10s)
  expect player.app.game.turns_taken == 1 and player.app.skill == :journeyman
  expect player.press(each("\r", "?")).contains("Mei is choosing")
}

test "s on the rules page explains seasons, and the rules always open at their first page" {
  var player = first_player()
  expect player.press("s?").contains("s seasons")
  expect player.press("s\t").contains("--season FILE") and player.app.skill == :apprentice
  expect player.press("s").contains("S H A R E D")
  expect player.press(each("s\r", "s?")).contains("Your turn")
  expect player.press("?").contains("S H A R E D")
}

test "Esc closes either page of the rules" {
  var player = single_player(8)
  before = player.look("")
  expect player.look(each("?", "?s")) != before
  expect player.look("\x1b") == before
}

// Each cell's character and style, line by line.
fn cells(screen: [List<Run>]) -> List<List<(Char, Style)>> {
  screen.map(line => line.flat_map(part => part.text.char_list().map(char => (char, part.style))))
}

test "a larger terminal has the same page in its middle, and is dark around it" {
  var player = single_player(8)
  var expected = List.filled(30, List.filled(100, (Char(' '), Style { background: night.color() })))
  for y, line in cells(player.look("")) {
    for x, cell in line { expected[3 + y][10 + x] = cell }
  }

  player.session.resize((100, 30))
  expect cells(player.look("")) == expected
}

test "a terminal that's too small says so" {
  var player = first_player()
  player.session.resize(each((79, 24), (80, 23)))
  expect player.press("").contains("Enlarge to 80×24.")
}

test "Enter doesn't place a piece while the terminal is too small to show it" {
  var player = first_player()
  player.session.resize((60, 20))
  _ = player.press("")
  _ = player.press("\r")
  expect player.app.game.turns_taken == 0

  player.session.resize((80, 24))
  expect player.press("").contains("Your turn")
  expect player.press("\r").contains("Mei is choosing")
}

type Enters = Int where 0 <= it <= 9

test "nothing happens while the terminal is too small, except that q quits" (
  seed: Int,
  is_loaded: Bool,
  enters: Enters,
  wood: Wood,
) {
  set_time_limit(120s)

  // This starts on the rules, on anyone's turn, at the fire, at any row or at the takings.
  var player = player_after(seed, if is_loaded { random_moves(seed) } else { [] }, wood)
  if enters == 9 { player.app.rules = :game }
  before = player.look("\r".repeat(enters % 9))
  events = player.session.active_events().filter(event => event is not :key(:char('q'), _))
  expect not events.is_empty()

  small = if seed % 2 == 0 { (79, 24) } else { (80, 23) }
  for event in events {
    player.session.resize(small)
    _ = player.press("")
    player.session.send_event(event)
    _ = player.wait(rival_pause)
    player.session.resize((80, 24))
    expect player.look("") == before
  }

  player.session.resize(small)
  _ = player.press("")
  _ = player.press("q")
  expect player.session.has_quit()
}

test "no keys at any time break a screen" (seed: Int, choices: Choices) {
  set_time_limit(120s)
  var player = Player(App.new(seed))

  // Starting partway through, or at the end, lets a few keys reach every screen.
  for _ in 0..seed.floor_mod(40) {
    if player.app.is_your_turn() { player.app.place_piece() } else { player.app.play_rival() }
  }

  _ = player.press("\r")
  for choice in choices {
    events = player.session.active_events()
    player.session.send_event(events[choice % events.size])
    expect player.wait(10ms * Int(choice)).contains("q quit")
  }
}
