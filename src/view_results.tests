// What the view shows once the kiln is fired, and that it shows nothing early.
import ./firing { outcomes }
import ./flame { Wood }
import ./game { Move }
import ./helpers { at, hold, put, random_moves, words, your }
import ./layout { levels }
import ./model { Model }
import ./picture { panel_line }
import ./player { Player, first_player, left, player_after, right, single_player }
import ./pots { Pot, Potter }
import ./sheet { rows }

test "each Enter takes down a row, and shows that level's prices and no others" {
  var player = first_player()
  player.fire_kiln()
  sold = outcomes(player.app.game.kiln.layout, :mixed)
  for rows_down in 0..=5 {
    screen = player.press("\r")
    in_view = sold.filter(outcome => outcome.place.level >= 5 - rows_down)
    expect screen.lines()[1..17].join("").count("$") == in_view.size
    for potter in Potter.all {
      total = in_view.filter(outcome => outcome.pot.owner == potter).sum(outcome => outcome.price())
      expect (screen.lines()[0] + " ").contains("{potter.title} ${total} ")
    }
  }
}

test "each row tells of a pot in full view, or says only that there's none yet" (
  seed: Int,
  wood: Wood,
) {
  set_time_limit(120s)
  moves = random_moves(seed)
  var player = player_after(seed, moves, wood)
  _ = player.press("\r\r")
  for rows_down in 1..=levels {
    panel = player.press("\r").lines()[panel_line..rows - 1].join("").trim()
    in_full_view = Model(moves, wood).pots().filter(((foot, _)) => foot.level + rows_down >= levels)
    if in_full_view.is_empty() {
      expect panel == "No pot is in full view yet."
    } else {
      expect in_full_view.any(((foot, pot)) => panel.starts_with("{foot.label()}, {pot.title()}: "))
    }
  }
}

test "the arrows go through every pot's result" {
  var player = first_player()
  player.fire_kiln()
  _ = player.press("\r".repeat(6))
  sold = outcomes(player.app.game.kiln.layout, :mixed)
  key = each(left, right)
  var screens = ""
  for _ in sold { screens += player.press(key) }
  for outcome in sold {
    expect screens.contains("{outcome.place.label()}, {outcome.pot.title()}: ")
  }
}

test "each row shows its best pot, and the arrows go on from there in both directions" {
  var player = single_player(8)
  player.fire_kiln()
  expect player.press("\r\r").contains("No pot is in full view yet.")
  for (key, labels) in [("\r"[..], "B4 G3 B2 H1"[..]), (right, "I1 B4 E4 A3"), (left, "E4 B4 I1")] {
    for label in labels.words() {
      expect player.press(key).lines()[panel_line].starts_with(" {label}, ")
    }
  }
}

test "the takings name the winner, and the next firing opens at the rules with the same skill" {
  var player = single_player(8)
  player.fire_kiln()
  expect player.press("\r".repeat(7))
    .contains("Bruno wins the firing with $149, $62 more than you.")
  chosen = player.look("?\t\rn").flat_map(line => line).filter(part => part.style.reverse)
  expect player.press("").contains("S H A R E D") and words(chosen) == " journeyman"
  expect player.press("\r").contains("Round 1") and player.app.game.turns_taken == 0
}

// Plays these moves against apprentices, takes the door down, and returns the lines of one result.
fn result_after(seed: Int, moves: [Move], inspected: Str) -> List<Text> {
  var player = single_player(seed)
  for move in moves {
    _ = player.wait_for_rivals()
    hold(edit player.app, move)
    _ = player.press("\r")
  }

  _ = player.wait_for_rivals()
  _ = player.press("\r".repeat(7))
  player.app.cursor = at(inspected)
  panel = player.press("").lines()[panel_line..rows - 1].map(line => "{line.trim()}")
  panel.filter(line => not line.is_empty())
}

test "a jar behind six pots is told that they sheltered it together" {
  moves: List<Move> = [
    put(your(:ash, :urn), "B1"),
    put(your(:copper, :urn), "A3"),
    put(your(:copper, :jar), "A5"),
    put(:shelf, "D3"),
    put(your(:ash, :cup), "D3"),
    put(:shelf, "F3"),
    put(your(:celadon, :jar), "F3"),
    put(:shelf, "F5"),
    put(your(:celadon, :cup), "G5"),
  ]
  expect result_after(133, moves, "A1") == [
    "A1, Mei's jar: sky after rain, prize, $40",
    "Its celadon glaze wanted shelter. It got 2 heat, shielded by B1.",
    "Sheltered together (-49) by: your urn B1  Mei's urn C1  Bruno's jar D1",
    "Mei's cup E1  Bruno's cup G1  Bruno's cup H1",
  ]
}

test "a jar that won by shelter is told so, above the pots that turned flame toward it" {
  moves: List<Move> = [
    put(:shelf, "A2"),
    put(your(:ash, :urn), "B3"),
    put(your(:ash, :jar), "C3"),
    put(your(:copper, :urn), "E1"),
    put(your(:copper, :cup), "D4"),
    put(:shelf, "F3"),
    put(:shelf, "F2"),
    put(your(:celadon, :jar), "F5"),
    put(your(:celadon, :cup), "I3"),
  ]
  expect result_after(222, moves, "B1") == [
    "B1, Mei's jar: sky after rain, prize, $40",
    "Its celadon glaze wanted shelter. It got 3 heat, shielded by C1.",
    "Sheltered together (-44) by: Mei's urn C1  your urn E1  Bruno's urn I1",
    "Mei's jar D1  Bruno's cup F1  Mei's cup G1",
    "Flame turned by: your jar C3 +2  Mei's urn C4 +2",
  ]
}

test "each potter's column in the takings has their pots' prices, and adds them up" (
  seed: Int,
  wood: Wood,
) {
  set_time_limit(120s)
  moves = random_moves(seed)
  var player = player_after(seed, moves, wood)
  lines = player.press("\r".repeat(8)).lines().map(line => line.pad_end(80).char_list())
  model = Model(moves, wood)
  for seat, potter in Potter.all {
    column =
      lines[4..20].flat_map(line => copy line[2 + 26 * seat..][..26]).map(char => "{char}").join("")
    fired = model.pots().filter(((_, pot)) => pot.owner == potter)
    prices = fired.map(((place, pot)) => model.grade_and_price(place, pot).1)
    expect column.starts_with(potter.title)
    expect column.words().filter_map(word => (try word.strip_prefix("$")).to_int())
      == prices.sorted().reversed() + List.filled(6 - fired.size, 0) + [prices.sum()]
  }
}

// The same game, except that a potter's two pots of one shape trade places if both are hidden. The
// flame is the same, so only the colors and prices behind the bricks can differ.
fn with_hidden_swapped(moves: [Move], rows_down: Int) -> List<Move> {
  var swapped = copy moves
  for one, move in moves {
    for other, twin in moves {
      (:pot(pot), :pot(twins_pot)) = (move.piece, twin.piece) else continue
      top = max(move.place.level, twin.place.level) + pot.shape.height
      if one != other
          and Pot { ..twins_pot, glaze: pot.glaze } == pot
          and top <= levels - rows_down {
        swapped[one].piece = twin.piece
      }
    }
  }

  swapped
}

type RowsDown = Int where 0 <= it < levels

test "no key shows anything of the results behind the bricks" (
  seed: Int,
  rows_down: RowsDown,
  wood: Wood,
) {
  set_time_limit(120s)
  moves = random_moves(seed)
  var one = player_after(seed, moves, wood)
  var other = player_after(seed, with_hidden_swapped(moves, rows_down), wood)

  // The pots' glazes are in plain view until the fire has cooled.
  _ = one.press("\r")
  _ = other.press("\r")
  for keys in ["\r".repeat(1 + rows_down), left, right, right, "fn 1\t"] {
    expect one.look(keys) == other.look(keys)
  }
}

test "swapping the hidden pots often changes their prices, so that a leak would show" {
  rows_down = each(0..levels)
  changes = List.filled_by(20, seed => {
    moves = random_moves(seed)
    prices = [copy moves, with_hidden_swapped(moves, rows_down)].map(played => {
      outcomes(player_after(seed, played, :mixed).app.game.kiln.layout, :mixed)
        .map(outcome => outcome.price())
    })

    prices[0] != prices[1]
  })

  expect changes.count(has_changed => has_changed) >= 5
}
