// Holds a text of any size, and converts among its byte offsets, lines and screen columns.
//
// All three count from zero. A line ends at LF or CR LF. A tab reaches to the next tab stop, a byte
// that isn't valid UTF-8 is one column wide, and any other character is as wide as
// `unicode.char_width` says.

pub module

import ./page { Layout }
import ./pool { Pool, too_many_pages }
import ./scan { column_at, edited, first_byte, is_inside_char, is_line_end, line_at, stops_jump }
import ./summary
import ./tree { Tree }

pub type TabWidth = summary.TabWidth

pub data Position { line: Int, column: Int }

// An edit named offsets that aren't a range of the text, which has `size` bytes.
pub data BadRange { start: Int, end: Int, size: Int }

BadRange is Shown {
  fn text(self) -> Text { "{@start}..{@end} isn't a range of a text of {@size} bytes" }
}

pub type TextIndex { tree: Tree }
  claim @tree.is_sound()

// The text that an index holds. The claims below compare each call with a plain scan of it.
pub spec fn TextIndex.text(self) -> List<u8> { @tree.text() }

pub spec fn TextIndex.tab_width(self) -> Int { @tree.tab_width() }

pub spec fn TextIndex.last_line(self) -> Int { line_at(@text(), @text().size) }

// Indexes a copy of `text`, which may be any bytes.
pub fn TextIndex.new(text: [u8], tab_width: TabWidth = 8) -> TextIndex {
  claim result.text() == text and result.tab_width() == tab_width
  claim never panics except [too_many_pages]
  claim terminates

  TextIndex { tree: Tree(text, Layout { tab_width }) }
}

// The length of the text in bytes.
pub fn TextIndex.size(self) -> Int {
  claim result == @text().size
  claim never panics
  claim terminates

  @tree.size()
}

// One more than the number of newlines, since a cursor can stand after the last one.
pub fn TextIndex.line_count(self) -> Int {
  claim result == @last_line() + 1
  claim never panics
  claim terminates

  @tree.newlines() + 1
}

// Returns the line and column of an offset, or none unless it's from 0 to `size()`. An offset
// inside a character has that character's position.
pub fn TextIndex.position_of(self, offset: Int) -> Position? {
  claim (result is not none) == (0 <= offset <= @text().size)
  claim if result is some(position) {
    position.line == line_at(@text(), first_byte(@text(), offset))
      and position.column == column_at(@text(), first_byte(@text(), offset), @tab_width())
  }

  claim Pool.page.calls.size <= 1
  claim never panics
  claim terminates

  if not @has_range(offset, offset) { return none }
  cursor = @tree.cursor_at(offset)
  Position { line: cursor.line, column: cursor.column }
}

// Returns the offset of the character that covers a position on screen, so a column inside a tab or
// a wide character gives its start. A column past the end of the line gives `line_end`. Returns
// none if there's no such line, or the column is negative.
pub fn TextIndex.offset_of(self, position: Position) -> Int? {
  claim (result is not none) == (0 <= position.line <= @last_line() and position.column >= 0)

  // It's the first offset where a scan would stop.
  claim if result is some(offset) {
    stops_jump(@text(), offset, position.line, position.column, @tab_width())
      and every earlier in 0..offset {
        not stops_jump(@text(), earlier, position.line, position.column, @tab_width())
      }
  }

  // The cursor is never left on another line, inside a character, or between a CR and its LF.
  claim if result is some(offset) {
    line_at(@text(), offset) == position.line
      and not is_inside_char(@text(), offset)
      and not (@text().get(offset - 1) == '\r' and @text().get(offset) == '\n')
  }

  claim Pool.page.calls.size <= 2
  claim never panics
  claim terminates

  if not @has_line(position.line) or position.column < 0 { return none }
  @tree.offset_at(position.line, position.column)
}

// Returns the offset of a line's first byte, or none if there's no such line. It's before column
// 0's offset if the line begins with characters that have no width.
pub fn TextIndex.line_start(self, line: Int) -> Int? {
  claim (result is not none) == (0 <= line <= @last_line())
  claim if result is some(offset) {
    0 <= offset <= @text().size
      and line_at(@text(), offset) == line
      and every earlier in 0..offset { line_at(@text(), earlier) != line }
  }

  claim Pool.page.calls.size <= 1
  claim never panics
  claim terminates

  if @has_line(line) { @tree.line_start(line) } else { none }
}

// Returns the offset of a line's LF or CR LF, or `size()` for the last line. Returns none if
// there's no such line.
pub fn TextIndex.line_end(self, line: Int) -> Int? {
  claim (result is not none) == (0 <= line <= @last_line())
  claim if result is some(offset) {
    0 <= offset <= @text().size
      and line_at(@text(), offset) == line
      and is_line_end(@text(), offset)
      and every earlier in 0..offset {
        line_at(@text(), earlier) != line or not is_line_end(@text(), earlier)
      }
  }

  claim Pool.page.calls.size <= 3
  claim never panics
  claim terminates

  if @has_line(line) { @tree.line_end(line) } else { none }
}

// Copies the bytes from `start` up to `end`, or returns none if that isn't a range of the text.
pub fn TextIndex.slice(self, start: Int, end: Int) -> List<u8>? {
  claim (result is not none) == (0 <= start <= end <= @text().size)
  claim if result is some(bytes) { bytes == @text()[start..end] }
  claim never panics
  claim terminates

  if @has_range(start, end) { @tree.bytes(start, end) } else { none }
}

// Replaces the bytes from `start` up to `end`. Either may be inside a character, so a file can be
// appended in pieces of any size.
pub fn TextIndex.replace(edit self, start: Int, end: Int, bytes: [u8]) fails BadRange {
  claim fails == not (0 <= start <= end <= (old self).size())
  claim if fails { identical(self, old self) }
  claim if succeeds { @text() == edited((old self).text(), start, end, bytes) }
  claim @tab_width() == (old self).tab_width()
  claim never panics except [too_many_pages, "deep recursion"]
  claim terminates

  if not @has_range(start, end) { fail BadRange { start, end, size: @size() } }
  @tree.replace(start, end, bytes)
}

pub fn TextIndex.insert(edit self, offset: Int, bytes: [u8]) fails BadRange {
  claim fails == not (0 <= offset <= (old self).size())
  claim if fails { identical(self, old self) }
  claim if succeeds { @text() == edited((old self).text(), offset, offset, bytes) }
  claim @tab_width() == (old self).tab_width()
  claim never panics except [too_many_pages, "deep recursion"]
  claim terminates

  @replace(offset, offset, bytes)
}

pub fn TextIndex.delete(edit self, start: Int, end: Int) fails BadRange {
  claim fails == not (0 <= start <= end <= (old self).size())
  claim if fails { identical(self, old self) }
  claim if succeeds { @text() == edited((old self).text(), start, end, []) }
  claim @tab_width() == (old self).tab_width()
  claim never panics except [too_many_pages, "deep recursion"]
  claim terminates

  @replace(start, end, [])
}

fn TextIndex.has_line(self, line: Int) -> Bool { 0 <= line <= @tree.newlines() }

fn TextIndex.has_range(self, start: Int, end: Int) -> Bool { 0 <= start <= end <= @size() }
