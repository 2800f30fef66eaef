// The tree finds the last offset that's at or before a position. These show that that's where a
// plain scan would stop.
import ../scan { column_at, is_inside_char, is_line_end, line_at, stops_jump }
import ./chars { char_shape }
import ./stretch { same_line }

// Steps back from the LF of a CR LF.
pub spec fn before_return(text: [u8], offset: Int) -> Int {
  offset - Int(0 < offset < text.size and text[offset] == '\n' and text[offset - 1] == '\r')
}

pub spec fn is_by(text: [u8], offset: Int, line: Int, column: Int, tab_width: Int) -> Bool {
  require 0 <= offset <= text.size, tab_width >= 1

  line_at(text, offset) < line
    or (line_at(text, offset) == line and column_at(text, offset, tab_width) <= column)
}

pub proof fn columns_rise(text: [u8], low: Int, high: Int, tab_width: Int) {
  require 0 <= low <= high <= text.size, tab_width >= 1, line_at(text, low) == line_at(text, high)
  decreases high

  claim column_at(text, low, tab_width) <= column_at(text, high, tab_width)

  if low < high { columns_rise(text, low, high - 1, tab_width) }
}

// A line ends just once.
pub proof fn line_ends_once(text: [u8], end: Int) {
  require 0 <= end <= text.size

  spec (line, found) = (line_at(text, end), before_return(text, end))

  claim line_at(text, found) == line
  claim if end == text.size or text[end] == '\n' { is_line_end(text, found) }
  claim every offset in 0..found {
    line_at(text, offset) != line or not is_line_end(text, offset)
  }
}

pub proof fn line_starts_once(text: [u8], newline: Int) {
  require 0 <= newline < text.size, text[newline] == '\n'

  claim line_at(text, newline + 1) == line_at(text, newline) + 1
  claim every offset in 0..=newline { line_at(text, offset) <= line_at(text, newline) }
}

pub proof fn jump_is_scanned(text: [u8], last: Int, line: Int, column: Int, tab_width: Int) {
  require 0 <= last <= text.size, tab_width >= 1, column >= 0, line <= line_at(text, text.size)
  require is_by(text, last, line, column, tab_width),
    last == text.size or not is_by(text, last + 1, line, column, tab_width)

  spec found = before_return(text, last)

  claim stops_jump(text, found, line, column, tab_width)
  claim every offset in 0..found { not stops_jump(text, offset, line, column, tab_width) } by {
    if line_at(text, offset + 1) == line_at(text, last) {
      columns_rise(text, offset + 1, last, tab_width)
    }
  }

  claim not is_inside_char(text, found) and before_return(text, found) == found
}
