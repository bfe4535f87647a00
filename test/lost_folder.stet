// Removes a season's folder in the middle of loading, on a real disk, and then puts it back.
import io
import ./driver { wait_for, with_program }

fn main() {
  io.make_folders("seasons")
  with_program(["--season", "seasons/a", "--seed", "8"], (terminal, edit screen) => {
    terminal.add("\r\r".bytes)
    wait_for(terminal, edit screen, "Round 1   Your turn")

    io.remove_tree("seasons")
    terminal.add("\r".bytes)
    wait_for(terminal, edit screen, "Not saved")
    wait_for(terminal, edit screen, "Round 2   Your turn")

    io.make_folders("seasons")
    terminal.add("\r?".bytes)
    wait_for(terminal, edit screen, "change their skill")
    if screen.frame(0).text().contains("Not saved") { panic("it still isn't saved") }
  })

  with_program(["--season", "seasons/a"], (terminal, edit screen) => {
    terminal.add("\r".bytes)
    wait_for(terminal, edit screen, "Enter place")
    shown = screen.frame(0).text()
    if shown.count("Y○") != 2 { panic("your two pots aren't in {shown}") }
  })
}
