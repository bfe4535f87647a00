// Runs the built program on a terminal of its own.
import exec
import net
import tasks
import extra/tui

// Plays the program's output on `screen`, which is a terminal emulator, until that shows `text`.
// Meanwhile it answers each piece of output with `keys`.
pub fn wait_for(terminal: net.Conn, edit screen: tui.Pane, text: Str, keys: Str = "") {
  while not screen.frame(0).text().contains(text) {
    if not keys.is_empty() { terminal.add(keys.bytes) }
    output = tasks.limit_waits(10s, () => terminal.next()) catch _ { none }
    _ = screen.push(output else panic("it didn't show {text}, but {screen.frame(0).text()}"))
  }
}

// Starts the program in this folder, lets `play` type into it from the rules page on, and quits.
pub fn with_program<E>(folder: Path, arguments: [Text], play: fn(net.Conn, edit tui.Pane) fails E) {
  program = Env.get("PROGRAM") else panic("PROGRAM isn't set")
  command = exec.any_command(["{program}"] + arguments)
  options = exec.Start {
    folder,
    input: :terminal,
    output: :terminal,
    rows: 24,
    columns: 80,
    input_permit: exec.any_input(),
  }

  :started(child) = exec.start(command, options) else panic("it didn't start")
  terminal = Exec.stream(child, :input) else panic("it has no terminal")
  var screen = tui.Pane.new(80, 24, 0)
  wait_for(terminal, edit screen, "Your rivals' skill")
  play(terminal, edit screen)
  terminal.add("q".bytes)

  // Read to the end, since it can't end while the terminal's buffer is full.
  while tasks.limit_waits(10s, () => terminal.next()) is not none {}
  if not exec.wait_for_end(child) is :exited(0) { panic("it didn't end cleanly") }
}
