fn at(line: Int, column: Int) -> Position { Position { line, column } }

test "offsets and positions convert both ways" {
  index = TextIndex("id\tname\n7\t日本語!\n", tab_width: 4)
  expect index.size() == 21 and index.line_count() == 3
  for (offset, position) in [
    (0, at(0, 0)),
    (3, at(0, 4)),
    (13, at(1, 6)),
    (19, at(1, 10)),
    (21, at(2, 0)),
  ] {
    expect index.position_of(offset) == position
    expect index.offset_of(position) == offset
  }
}

test "an empty text has one empty line" {
  index = TextIndex("")
  expect index.size() == 0 and index.line_count() == 1
  expect index.position_of(0) == at(0, 0) and index.offset_of(at(0, 5)) == 0
  expect index.line_start(0) == 0 and index.line_end(0) == 0
  expect index.slice(0, 0)?.size == 0
}

test "a column inside a tab or a wide character gives its start" {
  index = TextIndex("a\t語b")
  expect index.offset_of(at(0, each(1..8))) == 1
  expect index.offset_of(at(0, each(8, 9))) == 2
  expect index.offset_of(at(0, 10)) == 5
}

test "an offset inside a character has that character's position" {
  expect TextIndex("a😀b").position_of(each(1..5)) == at(0, 1)
}

test "a column past the end of a line gives that line's end" {
  index = TextIndex("one\r\ntwo\nsix\r")
  column = each(3, 4, Int.max_value())
  for line, end in [3, 8, 13] {
    expect index.offset_of(at(line, column)) == end and index.line_end(line) == end
  }
}

test "a jump passes over characters that have no width" {
  index = TextIndex("\u{feff}e\u{301}x")
  expect index.line_start(0) == 0
  expect index.offset_of(at(0, 0)) == 3 and index.offset_of(at(0, 1)) == 6
}

test "bytes that aren't UTF-8 are kept, and each is one column wide" {
  text = concat(["a", [0xff, 0xe8, 0xaa], "b"])
  index = TextIndex(text)
  expect index.position_of(4) == at(0, 4) and index.slice(0, 5) == text
}

test "the widest tabs make columns that don't fit in 32 bits" {
  index = TextIndex("\t".repeat(70_000), tab_width: 65_535)
  expect index.position_of(70_000) == at(0, 70_000 * 65_535)
  expect index.offset_of(at(0, 70_000 * 65_535 - 1)) == 69_999
}

test "there's no answer for what's outside the text" {
  index = TextIndex("a\nb")
  outside = each(Int.min_value(), -1, 4, Int.max_value())
  expect index.position_of(outside) is none
  expect index.slice(0, outside) is none and index.slice(outside, 3) is none
  expect index.slice(2, 1) is none and index.offset_of(at(0, -1)) is none

  line = each(Int.min_value(), -1, 2, Int.max_value())
  expect index.offset_of(at(line, 0)) is none
  expect index.line_start(line) is none and index.line_end(line) is none
}
