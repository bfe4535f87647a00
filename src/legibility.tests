import ./xterm { hard_to_see, marks_on }

fn drawn(text: Str, style: Style) -> Frame {
  var page = Frame.new((80, 24))
  page.put(0, 0, text, style)
  page
}

test "any ink can be seen on any background" (ink: Rgb, paper: Rgb, reverse: Bool) {
  page = drawn("A7 $∴░▌█▶", Style { color: ink.color(), background: paper.color(), reverse })
  for palette in [ColorSupport.ansi16, :ansi256] {
    expect hard_to_see(xterm.as_shown(legible(page, palette), palette), palette) == []
  }

  expect marks_on(legible(page, :true_color))[..4].all(mark => mark.contrast >= 3.0)
}

test "full color changes only the ink of faint letters, and NO_COLOR changes nothing" (
  ink: Rgb,
  paper: Rgb,
) {
  style = Style { color: ink.color(), background: paper.color() }
  (letter, picture) = (drawn("7", style), drawn("░▌▐▀▄█▛▜▗▖▔▁▏▕‹·▶◀", style))
  expect legible(picture, :true_color).runs() == picture.runs()
  expect legible(letter, :no_color).runs() == letter.runs()

  mended = legible(letter, :true_color).runs()[0][0].style
  expect Style { ..mended, color: style.color } == style
  expect (mended == style) == (marks_on(letter)[0].contrast >= 3.0)
}
