// What the program says of its command line.
import server/scenarios { CommandResult, read_file, run_command }
import ./machine { on_a_machine }

test "a seed that isn't a number is refused before any file is made" with scenarios {
  on_a_machine(() => {
    expect run_command("--seed x --season b")
      == CommandResult { exit_code: 2, stderr: "kiln: --seed has to be an integer (see --help)\n" }
    expect read_file("b") is none
  })
}

test "--help names both options" with scenarios {
  on_a_machine(() => {
    help = run_command("--help")
    expect help.exit_code == 0 and help.stderr == ""
    expect help.stdout.contains("--seed N") and help.stdout.contains("--season FILE")
  })
}
