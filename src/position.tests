fn place_of_x(text: Str) -> (Int, Int) {
  position = Position {}.moved_to(text, text.bytes.find_or_end('x'))
  (position.line, position.column)
}

test "each kind of line ending counts once" {
  expect place_of_x("x") == (1, 1)
  expect place_of_x("a\n x") == (2, 2)
  expect place_of_x("a\r\n x") == (2, 2)
  expect place_of_x("a\r x") == (2, 2)
  expect place_of_x("\n\r\r\nx") == (4, 1)
}

test "a tab or a character of several bytes is one column" {
  expect place_of_x("\tλ€😀x") == (1, 5)
}

test "a byte-order mark is no column, though each character beside it in Unicode is" {
  expect place_of_x("\u{feff}a\u{feff}\u{feff}x") == (1, 2)
  expect place_of_x("\u{fefe}\u{ff00}\u{febf}\u{eeff}x") == (1, 5)
}

test "stopping on the way changes nothing, even inside a CR LF or a character" {
  text = "a\r\nλ\r€\n\nb\u{feff}😀"
  stop = Position {}.moved_to(text, each(0..text.size))
  expect stop.moved_to(text, text.size) == Position { offset: text.size, line: 5, column: 3 }
}
