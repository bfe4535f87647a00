// README.md's first game runs as it's shown there.
import ./picture { panel_line }
import ./player { single_player }

const readme: [u8] = embed "../README.md"

fn is_quoted(lines: [Str]) -> Bool {
  readme.contains(lines.map(line => "\n    {line.trim_end()}").join("") + "\n\n")
}

test "the first game's screen, last result and winner are those in README.md" {
  var player = single_player(8)
  _ = player.press("\r")
  expect is_quoted(player.wait_for_rivals().lines())

  player.fire_kiln()
  while player.app.stage is :firing(_) { _ = player.wait(1s) }
  expect is_quoted(player.press("\r".repeat(5)).lines()[panel_line..][..3])
  expect is_quoted([player.press("\r").lines()[1].trim()])
}
