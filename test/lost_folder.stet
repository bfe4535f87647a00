// Removes a season's folder in the middle of loading, on a real disk, and then puts it back.
import io
import ./driver { wait_for, with_program }

fn main() {
  lose_folder(".", "seasons/a")
  lose_folder("seasons", "a")
}

// The program runs in `folder`, from where `file` is the path of seasons/a.
fn lose_folder(folder: Path, file: Str) {
  io.remove_tree("seasons")
  io.make_folders("seasons")
  with_program(folder, ["--season", file, "--seed", "8"], (terminal, edit screen) => {
    terminal.add("\r\r".bytes)
    wait_for(terminal, edit screen, "Round 1   Your turn")

    io.remove_tree("seasons")
    terminal.add("\r".bytes)
    wait_for(terminal, edit screen, "Not saved")
    wait_for(terminal, edit screen, "Round 2   Your turn")

    io.make_folders("seasons")
    terminal.add("\r?".bytes)
    wait_for(terminal, edit screen, "change their skill")
    if screen.frame(0).text().contains("Not saved") { panic("it still isn't saved") }
  })

  with_program(folder, ["--season", file], (terminal, edit screen) => {
    terminal.add("\r".bytes)
    wait_for(terminal, edit screen, "Enter place")
    shown = screen.frame(0).text()
    if shown.count("Y○") != 2 { panic("your two pots aren't in {shown}") }
  })
}
