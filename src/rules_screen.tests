test "the rules say that only the next pot in front can be a shield" {
  var page = Sheet.new()
  draw(edit page, :apprentice)
  expect page.frame.text().contains("shielded: the next pot in front is bigger, and within 2 bays")
}

test "all that's said of seasons fits, above the line for a failed save and the keys" {
  var page = Sheet.new()
  draw_seasons(edit page)
  expect page.frame.text().lines()[2..22].map(line => line.trim()).join("\n").trim() == seasons
}

test "the page on seasons says how to read the leaders, and that they can change" {
  var page = Sheet.new()
  draw_seasons(edit page)
  said = page.frame.text().words().list().join(" ")
  expect said.contains("Mei's pot on A1, with 62 heat")
  expect said.contains("Later pieces can change the leaders")
}
