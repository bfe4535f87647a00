// Runs the real main on a simulated machine, which has a disk and an xterm of 16 colors.
import extra/tui
import server/scenarios { HostProcess, becomes_true, start_command }
import ./main as program

pub fn on_a_machine(scene: fn()) { scenarios.run(program.main, autostart: false, scene) }

pub fn frame_of(kiln: HostProcess) -> tui.Frame {
  var pane = tui.Pane.new(80, 24, 0)
  _ = pane.push(kiln.terminal_output().bytes)
  pane.frame(0)
}

pub fn screen(kiln: HostProcess) -> Text { frame_of(kiln).text() }

// Types the keys, and waits for the screen to show the text.
pub fn press(kiln: HostProcess, keys: Str, expected: Str) {
  kiln.type_text(keys)
  expect becomes_true(5s, () => screen(kiln).contains(expected))
}

pub fn start(arguments: Str) -> HostProcess {
  kiln = start_command(arguments, has_terminal: true)
  press(kiln, "", "Your rivals' skill")
  kiln
}
