// Plays a whole game against the strongest rivals, in the built program on a terminal of its own.
import ./driver { wait_for, with_program }

fn main() {
  with_program(".", [], (terminal, edit screen) => {
    terminal.add("\t\t\r".bytes)
    wait_for(terminal, edit screen, "Your turn")
    terminal.add("\r".bytes)
    wait_for(terminal, edit screen, "Round 2")
    wait_for(terminal, edit screen, "Takings", keys: "\r")
  })
}
