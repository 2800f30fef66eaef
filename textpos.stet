// Holds a text of any size, and converts among its byte offsets, lines and screen columns.
//
// All three count from zero. A line ends at LF or CR LF. A tab reaches to the next tab stop, a byte
// that isn't valid UTF-8 is one column wide, and any other character is as wide as
// `unicode.char_width` says.

pub module

import ./page { Layout }
import ./summary
import ./tree { Tree }

pub type TabWidth = summary.TabWidth

pub data Position { line: Int, column: Int }

// An edit named offsets that aren't a range of the text, which has `size` bytes.
pub data BadRange { start: Int, end: Int, size: Int }

BadRange is Shown {
  fn text(self) -> Text { "{@start}..{@end} isn't a range of a text of {@size} bytes" }
}

pub type TextIndex { tree: Tree }

// Indexes a copy of `text`, which may be any bytes.
pub fn TextIndex.new(text: [u8], tab_width: TabWidth = 8) -> TextIndex {
  TextIndex { tree: Tree(text, Layout { tab_width }) }
}

// The length of the text in bytes.
pub fn TextIndex.size(self) -> Int { @tree.size() }

// One more than the number of newlines, since a cursor can stand after the last one.
pub fn TextIndex.line_count(self) -> Int { @tree.newlines() + 1 }

// Returns the line and column of an offset, or none unless it's from 0 to `size()`. An offset
// inside a character has that character's position.
pub fn TextIndex.position_of(self, offset: Int) -> Position? {
  if not @has_range(offset, offset) { return none }
  cursor = @tree.cursor_at(offset)
  Position { line: cursor.line, column: cursor.column }
}

// Returns the offset of the character that covers a position on screen, so a column inside a tab or
// a wide character gives its start. A column past the end of the line gives `line_end`. Returns
// none if there's no such line, or the column is negative.
pub fn TextIndex.offset_of(self, position: Position) -> Int? {
  if not @has_line(position.line) or position.column < 0 { return none }
  @tree.offset_at(position.line, position.column)
}

// Returns the offset of a line's first byte, or none if there's no such line. It's before column
// 0's offset if the line begins with characters that have no width.
pub fn TextIndex.line_start(self, line: Int) -> Int? {
  if @has_line(line) { @tree.line_start(line) } else { none }
}

// Returns the offset of a line's LF or CR LF, or `size()` for the last line. Returns none if
// there's no such line.
pub fn TextIndex.line_end(self, line: Int) -> Int? {
  if @has_line(line) { @tree.line_end(line) } else { none }
}

// Copies the bytes from `start` up to `end`, or returns none if that isn't a range of the text.
pub fn TextIndex.slice(self, start: Int, end: Int) -> List<u8>? {
  if @has_range(start, end) { @tree.bytes(start, end) } else { none }
}

// Replaces the bytes from `start` up to `end`. Either may be inside a character, so a file can be
// appended in pieces of any size.
pub fn TextIndex.replace(edit self, start: Int, end: Int, bytes: [u8]) fails BadRange {
  claim fails == not (0 <= start <= end <= (old self).size())
  claim if fails { identical(self, old self) }

  if not @has_range(start, end) { fail BadRange { start, end, size: @size() } }
  @tree.replace(start, end, bytes)
}

pub fn TextIndex.insert(edit self, offset: Int, bytes: [u8]) fails BadRange {
  claim fails == not (0 <= offset <= (old self).size())
  claim if fails { identical(self, old self) }

  @replace(offset, offset, bytes)
}

pub fn TextIndex.delete(edit self, start: Int, end: Int) fails BadRange {
  claim fails == not (0 <= start <= end <= (old self).size())
  claim if fails { identical(self, old self) }

  @replace(start, end, [])
}

fn TextIndex.has_line(self, line: Int) -> Bool { 0 <= line <= @tree.newlines() }

fn TextIndex.has_range(self, start: Int, end: Int) -> Bool { 0 <= start <= end <= @size() }
