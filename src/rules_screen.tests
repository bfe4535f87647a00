test "the rules say that only the next pot in front can be a shield" {
  var page = Sheet.new()
  draw(edit page, :apprentice)
  expect page.frame.text().contains("shielded: the next pot in front is bigger, and within 2 bays")
}
