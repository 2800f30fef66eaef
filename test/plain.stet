// The plain version that the tests compare with. It reads one character at a time from the start of
// the text, and calls nothing of the package's.
import unicode

pub data Place { offset: Int = 0, line: Int = 0, column: Int = 0 }

// Returns the place after the character that starts at `place`. CR LF counts as one character.
pub fn step(text: [u8], place: Place, tab_width: Int) -> Place {
  require place.offset < text.size

  Place { offset, line, column } = place
  if is_line_end(text, offset) {
    return Place { offset: offset + if text[offset] == '\r' { 2 } else { 1 }, line: line + 1 }
  }

  if text[offset] == '\t' {
    return Place { offset: offset + 1, line, column: (column / tab_width + 1) * tab_width }
  }

  match text.decode_char(offset) {
    some((char, size)) => Place {
      offset: offset + size,
      line,
      column: column + unicode.char_width(char),
    }
    none => Place { offset: offset + 1, line, column: column + 1 }
  }
}

pub fn is_line_end(text: [u8], offset: Int) -> Bool {
  offset == text.size
    or text[offset] == '\n'
    or (text[offset] == '\r' and text.get(offset + 1) == '\n')
}

// Returns the place of the character that holds the byte at `offset`, or of the text's end. A scan
// may be resumed `from` an earlier answer.
pub fn at_offset(text: [u8], offset: Int, tab_width: Int, from: Place = Place {}) -> Place {
  require from.offset <= text.size

  var place = from
  while place.offset < text.size {
    next = step(text, place, tab_width)
    if next.offset > offset { break }
    place = next
  }

  place
}

// Returns the place of the character that covers a column of a line, or else of that line's end.
pub fn at_column(
  text: [u8],
  line: Int,
  column: Int,
  tab_width: Int,
  from: Place = Place {},
) -> Place? {
  require from.offset <= text.size

  if line < 0 or column < 0 { return none }

  var place = from
  while place.line < line {
    if place.offset == text.size { return none }
    place = step(text, place, tab_width)
  }

  while not is_line_end(text, place.offset) {
    next = step(text, place, tab_width)
    if next.column > column { break }
    place = next
  }

  place
}

// Returns the first place, at or after `from`, where the cursor can stop. That's a line's end or a
// character that has width.
pub fn first_stop(text: [u8], tab_width: Int, from: Place = Place {}) -> Place {
  require from.offset <= text.size

  var place = from
  while not is_line_end(text, place.offset) {
    next = step(text, place, tab_width)
    if next.column > place.column { break }
    place = next
  }

  place
}

pub fn cursor_stops(text: [u8], tab_width: Int) -> List<Int> {
  var stop = first_stop(text, tab_width)
  var offsets: List<Int> = [stop.offset]
  while stop.offset < text.size {
    stop = first_stop(text, tab_width, step(text, stop, tab_width))
    offsets.push(stop.offset)
  }

  offsets
}

pub fn line_starts(text: [u8]) -> List<Int> {
  var starts: List<Int> = [0]
  for offset, byte in text {
    if byte == '\n' { starts.push(offset + 1) }
  }

  starts
}

// Moves an anchor by hand, for an edit that replaces `start..end` with `added` bytes.
pub fn moved(offset: Int, leans_right: Bool, start: Int, end: Int, added: Int) -> Int {
  if offset < start { return offset }
  if offset > end { return offset + added - (end - start) }
  goes_after = if (offset == start) == (offset == end) { leans_right } else { offset == end }
  if goes_after { start + added } else { start }
}
