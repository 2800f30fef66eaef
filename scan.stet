// The plain scan that the claims compare with. It goes one byte at a time from the start of the
// text, and gives a character's whole width to its first byte. None of this is compiled.
import unicode

// The first multiple of the tab width that's past a column.
pub spec fn stop_after(column: Int, tab_width: Int) -> Int {
  opaque

  require tab_width >= 1

  claim column < result <= column + tab_width

  (column.floor_div(tab_width) + 1) * tab_width
}

// The size of the valid UTF-8 character that starts at `at`, or 0 if none does.
pub spec fn char_size(text: [u8], at: Int) -> Int {
  if 0 <= at < text.size and utf8_whole(text, at) { utf8_width(text[at]) } else { 0 }
}

// Whether `at` is after the first byte of a character, and before its end.
pub spec fn is_inside_char(text: [u8], at: Int) -> Bool {
  char_size(text, at - 1) > 1 or char_size(text, at - 2) > 2 or char_size(text, at - 3) > 3
}

// Where the character that holds the byte at `at` starts.
pub spec fn first_byte(text: [u8], at: Int) -> Int {
  claim at - 3 <= result <= at and (result < at) == is_inside_char(text, at)
  claim result == at or result + char_size(text, result) > at

  if char_size(text, at - 1) > 1 { return at - 1 }
  if char_size(text, at - 2) > 2 { return at - 2 }
  if char_size(text, at - 3) > 3 { at - 3 } else { at }
}

// The width of the one character that `bytes` spell.
pub spec fn char_width(bytes: [u8]) -> Int {
  opaque

  claim 0 <= result <= 2

  if bytes.size <= 4 and bytes.decode_char(0) is some((char, _)) {
    unicode.char_width(char)
  } else {
    1
  }
}

// How far a byte moves the cursor, unless it's a tab or a newline.
pub spec fn width_at(text: [u8], at: Int) -> Int {
  opaque

  claim 0 <= result <= 2

  size = char_size(text, at)
  if size > 0 { return char_width(text[at..at + size]) }
  if is_inside_char(text, at) { 0 } else { 1 }
}

// The line that the cursor is on after the first `offset` bytes.
pub spec fn line_at(text: [u8], offset: Int) -> Int {
  require 0 <= offset <= text.size

  if offset == 0 { 0 } else { line_at(text, offset - 1) + Int(text[offset - 1] == '\n') }
}

// The column that it's in there.
pub spec fn column_at(text: [u8], offset: Int, tab_width: Int) -> Int {
  require 0 <= offset <= text.size, tab_width >= 1

  if offset == 0 or text[offset - 1] == '\n' { return 0 }
  column = column_at(text, offset - 1, tab_width)
  if text[offset - 1] == '\t' {
    stop_after(column, tab_width)
  } else {
    column + width_at(text, offset - 1)
  }
}

// Whether `offset` is at an LF, a CR LF or the end of the text.
pub spec fn is_line_end(text: [u8], offset: Int) -> Bool {
  require 0 <= offset <= text.size

  offset == text.size
    or text[offset] == '\n'
    or (text[offset] == '\r' and text.get(offset + 1) == '\n')
}

// Whether a scan for a line and column would stop at `offset`, if it got that far.
pub spec fn stops_jump(text: [u8], offset: Int, line: Int, column: Int, tab_width: Int) -> Bool {
  0 <= offset <= text.size
    and tab_width >= 1
    and line_at(text, offset) == line
    and (is_line_end(text, offset) or column_at(text, offset + 1, tab_width) > column)
}

// Whether the cursor can stop at `offset`: at a line's end, or before anything that has width.
pub spec fn is_cursor_stop(text: [u8], offset: Int) -> Bool {
  0 <= offset <= text.size
    and (is_line_end(text, offset) or text[offset] == '\t' or width_at(text, offset) > 0)
    and not (text.get(offset - 1) == '\r' and text.get(offset) == '\n')
}

// Whether it can stop nowhere from `start` up to `end`.
pub spec fn has_no_stop(text: [u8], start: Int, end: Int) -> Bool {
  every offset in start..end { not is_cursor_stop(text, offset) }
}

// A text with the bytes from `start` up to `end` replaced.
pub spec fn edited(text: [u8], start: Int, end: Int, added: [u8]) -> List<u8> {
  require 0 <= start <= end <= text.size

  text[..start] + added + text[end..]
}

// Where an anchor is, and how it leans.
pub spec data Spot { offset: Int, leans_right: Bool }

// Moves an anchor by hand, for an edit that replaces `start..end` with `added` bytes.
pub spec fn Spot.moved(self, start: Int, end: Int, added: Int) -> Spot {
  by_lean = if @leans_right { start + added } else { start }
  offset = if @offset < start {
    @offset
  } else if @offset > end {
    @offset + added - (end - start)
  } else if start == end {
    by_lean
  } else if @offset == start {
    start
  } else if @offset == end {
    start + added
  } else {
    by_lean
  }

  Spot { ..self, offset }
}
