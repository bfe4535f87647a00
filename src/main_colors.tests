// The whole program can be read in the colors that its terminal has.
import colors { ColorSupport }
import extra/tui
import server/scenarios { HostProcess }
import ./machine { frame_of, on_a_machine, press, start }
import ./main as program
import ./xterm { hard_to_see, marks_on }

// The lines inside the kiln, without the levels' numbers or any character that can't be read.
fn readable_flow(kiln: HostProcess) -> List<Text> {
  var lines = List.filled(14, List.filled(80, Text(" ")))
  for mark in marks_on(frame_of(kiln)) {
    if mark.x > 0 and 2 <= mark.y < 16 and mark.char.is_digit() and mark.contrast >= 3.0 {
      lines[mark.y - 2][mark.x] = "{mark.char}"
    }
  }

  lines.map(line => line.join(""))
}

test "the flow numbers and the closed bays can be seen in 16 colors" with scenarios {
  on_a_machine(() => {
    kiln = start("--seed 8")
    press(kiln, "\r", "A2: The shelf fits.")
    heat = readable_flow(kiln)
    expect heat.sum(line => line.words().count()) == 43
    expect heat[0].words().first() == "72" and heat[0].words().last() == "40"
    shading = marks_on(frame_of(kiln)).filter(mark => mark.char == '░' and mark.contrast >= 1.5)
    expect shading.size == 7 * 8 and shading[0].x == 3 + 2 * 8

    press(kiln, "f", "Numbers show ash")
    ash = readable_flow(kiln)
    expect ash.sum(line => line.words().count()) == 43
    expect ash[3].words().get(5) == "36" and ash[0].words().last() == "40"
  })
}

test "a whole firing can be read in the colors that the terminal says it has" with scenarios {
  set_time_limit(120s)
  run_as_written()  // After a lost key, the firing would rightly stop.
  terminals: List<(Str, ColorSupport)> = [
    ("TERM=xterm", :ansi16),
    ("TERM=xterm-256color", :ansi256),
    ("COLORTERM=truecolor", :true_color),
  ]
  (setting, palette) = each(terminals)
  scenarios.run(program.main, autostart: false, settings: [setting], () => {
    kiln = start("--season a --seed 8")
    var pane = tui.Pane.new(80, 24, 0), seen = 0
    while not pane.frame(0).text().contains("Takings") {
      for key in ["f", "f", "\r"] {
        output = kiln.terminal_output()
        _ = pane.push(output.bytes[replace(edit seen, output.size)..])
        expect hard_to_see(pane.frame(0), palette) == []
        kiln.type_text(key)
        scenarios.wait(300ms)
      }
    }

    expect kiln.terminal_output().contains("38;2;") == (palette is :true_color)
    expect kiln.terminal_output().contains("38;5;") == (palette is :ansi256)
  })
}
