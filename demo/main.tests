import system { FakeStdout }

test "the demo prints margins, corrections and exceptions" {
  var stdout = FakeStdout.new()
  shapes = capitals().map(letter => Shape.from_outline(letter.name, letter.contours))
  with Console = edit stdout { print_table(space(shapes), shapes) }
  lines = stdout.out.utf8_lossy().lines()
  expect lines.has(each("  85 H 85", "  37 O 37", "  [T V] [A] -66", "  [L] [T] -98"))
}

test "the word is drawn with a path for each letter" {
  shapes = capitals().map(letter => Shape.from_outline(letter.name, letter.contours))
  paths = draw_word(space(shapes), 950)
  expect paths.size == word.size
  expect paths[0].text().contains(`matrix(1 0 0 -1 186 950)" d="M0,700 `)
}
