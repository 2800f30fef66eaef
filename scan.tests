import random
import ./summary { Cursor }
import ./tests/plain
import ./tests/samples { Style }

test "newlines and tabs are found where a plain scan finds them" (
  seed: u16,
  style: Style,
  pieces: u8,
) {
  var rng = random.new(seed)
  text = samples.text(edit rng, style, pieces)
  starts = plain.line_starts(text)
  expect count_newlines(text) == (starts.size - 1, starts[starts.size - 1])

  for byte in "\n\t".bytes {
    var seen = 0
    for offset in 0..text.size {
      if text[offset] != byte { continue }
      expect find(text, byte, seen) == offset
      seen += 1
    }

    expect find(text, byte, seen) is none
  }
}

test "a newline is found in every lane of a whole or partial block" {
  size = each(1, 63, 64, 65, 128, 130)
  for offset in 0..size {
    var text = List.filled(size, u8('x'))
    text[offset] = '\n'
    expect count_newlines(text) == (1, offset + 1)
    expect find(text, '\n') == offset
  }
}

type SmallTabWidth = Int where 1 <= it <= 9

test "a summary moves a cursor as a plain scan does" (
  seed: u16,
  style: Style,
  pieces: u8,
  column: u8,
  tab_width: SmallTabWidth,
) {
  var rng = random.new(seed)
  text = samples.text(edit rng, style, pieces)
  end = plain.at_offset(text, text.size, tab_width, plain.Place { column })
  expect Cursor { column }.after(summarize(text, tab_width), tab_width)
    == Cursor { offset: end.offset, line: end.line, column: end.column }
}

test "a walk stops where a plain scan does, for every limit" (
  seed: u16,
  style: Style,
  pieces: u8,
  start: u8,
  tab_width: SmallTabWidth,
) {
  var rng = random.new(seed)
  line = samples.text(edit rng, style, pieces).filter(byte => byte != '\n')
  var place = plain.Place { column: start }
  end = plain.at_offset(line, line.size, tab_width, place)
  for limit in Int(start)..end.column + 2 {
    place = plain.at_column(line, 0, limit, tab_width, place) else panic("there's always a line 0")
    expect walk(line, start, limit, tab_width) == (place.offset, place.column)
  }
}

test "a character is measured once wherever it lies across the end of a block" {
  line = "x".repeat(each(59..66)) + "😀y"
  expect walk(line, 0, 999, 8) == (line.size, line.size - 2)
  expect walk(line, 0, line.size - 4, 8) == (line.size - 5, line.size - 5)
}

test "every byte by itself is as wide as a plain scan says" {
  for code in 0..256 {
    text = [u8(code)]
    expect Cursor {}.after(summarize(text, 8), 8).column == plain.at_offset(text, 1, 8).column
  }
}

test "a character starts where a plain scan says" (seed: u16, pieces: u8) {
  var rng = random.new(seed), place = plain.Place {}
  text = samples.text(edit rng, :broken, pieces)
  for offset in 0..=text.size {
    place = plain.at_offset(text, offset, 8, place)
    expect char_start(text, offset) == place.offset
  }
}
