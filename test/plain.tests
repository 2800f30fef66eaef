// These answers were worked out by hand.

test "the plain scan measures tabs, wide characters, marks and stray bytes" {
  text = concat(["a\t語e\u{301}", [0xff], "\r\nb"])
  columns = List.filled_by(text.size + 1, offset => at_offset(text, offset, 4).column)
  expect columns == [0, 1, 4, 4, 4, 6, 7, 7, 7, 8, 8, 0, 1]
  expect at_offset(text, text.size, 4) == Place { offset: 12, line: 1, column: 1 }
  expect line_starts(text) == [0, 11]
}

test "the plain scan finds the character that covers a column" {
  text = concat(["a\t語e\u{301}", [0xff], "\r\nb"])
  offsets = List.filled_by(10, column => at_column(text, 0, column, 4)?.offset else -1)
  expect offsets == [0, 1, 1, 1, 2, 2, 5, 8, 9, 9]
  expect at_column(text, 1, 5, 4)?.offset == 12
  expect at_column(text, 2, 0, 4) is none
}

test "the plain scan finds where the cursor can stop" {
  text = concat(["a\t語e\u{301}", [0xff], "\r\n\rb"])
  expect cursor_stops(text, 4) == [0, 1, 2, 5, 8, 9, 12, 13]
}
