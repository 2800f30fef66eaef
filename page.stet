// A page holds about 4 KB of text in one piece, and a ruler with a mark every 256 bytes or so. The
// text between two marks is a *chunk*, and a question or a keystroke reads just one.
part caret

import ./chunk { Chunk }
import ./ruler { Ruler }
import ./summary { Cursor, Summary, TabWidth }
import ./widths { block_size, continues_char, is_continuation, lanes_before, max_continuation }

pub const usual_chunk_size = 256
const max_chunks = 15

// The sizes are fields so that tests can make a deep tree from a short text.
pub data Layout {
  tab_width: TabWidth,
  chunk_size: Int = usual_chunk_size,
  page_chunks: Int = max_chunks,
  fanout: Int = 56,
}
  where 12 <= chunk_size <= usual_chunk_size
    and 2 <= page_chunks <= max_chunks
    and 3 <= fanout <= 56

// How much text a new page gets.
pub inline fn Layout.page_size(self) -> Int { @chunk_size * @page_chunks }

// How far a chunk or a page may grow past its first size, so that most typing doesn't split it.
pub inline fn Layout.slack(self) -> Int { @chunk_size / 4 }

// The most text that a page can hold, which is a whole number of blocks.
pub const room = 3904

// It takes 192 bytes, which is three cache lines.
pub type Marks {
  pub readonly size: Int = 0,
  irregular: u64 = 0,  // A bit for each chunk that may be irregular.
  pub readonly ruler: Ruler<i16, i32, 16>,
}

pub inline fn Marks.new() -> Marks { Marks { ruler: Ruler() } }

// `bytes` is all of the page's room: its text, and then zeros.
pub data Page { marks: read Marks, bytes: [u8] }

pub inline fn Page.text(self) -> [u8] { @bytes[..@marks.size] }

inline fn Marks.chunk(self, bytes: [u8], index: Int) -> Chunk {
  Chunk {
    bytes,
    start: @ruler.offset(index),
    end: @ruler.offset(index + 1),
    is_regular: (@irregular >> index) & 1 == 0,
  }
}

// Returns the marks for a page whose first `size` bytes have just been written.
pub fn marks_for(edit bytes: [u8], size: Int, layout: Layout) -> Marks {
  bytes[size..].fill(0)
  var marks = Marks()
  marks.size = size
  marks.mark_from(bytes, 0, layout)
  marks
}

// Cuts the text into chunks again, keeping those before `first` if they're still evenly spaced.
simd fn Marks.mark_from(edit self, bytes: [u8], first: Int, layout: Layout) {
  require bytes.size == room

  var kept = first
  while @ruler.offset(kept) != kept * layout.chunk_size { kept -= 1 }

  @ruler.truncate(kept, proof_only(layout.tab_width))
  @irregular &= lanes_before(kept)
  irregular_blocks = widths.irregular_blocks(bytes, @ruler.size(), @size)
  count = max(@size.ceil_div(layout.chunk_size), 1)
  for index in kept..min(count, layout.page_chunks) {
    start = index * layout.chunk_size
    end = if index < layout.page_chunks - 1 { min(start + layout.chunk_size, @size) } else { @size }
    is_regular =
      (irregular_blocks & lanes_before(end.ceil_div(block_size))) >> (start / block_size) == 0
    @irregular |= u64(not is_regular) << index
    @ruler.push(Chunk { bytes, start, end, is_regular }.summary(layout.tab_width), layout.tab_width)
  }
}

// Replaces the bytes from `start` up to `end`, and measures the chunks that that touches.
pub simd fn Marks.replace(
  edit self,
  edit bytes: [u8],
  start: Int,
  end: Int,
  added: [u8],
  layout: Layout,
) {
  // The edit may make or break a character at either end of it.
  first = @ruler.part_at_offset(max(start - max_continuation, 0))
  last = @ruler.part_at_offset(end + max_continuation - 1)
  (span_start, count) = (@ruler.offset(first), last - first + 1)
  span = @ruler.offset(last + 1) - span_start + added.size - (end - start)
  @move_text(edit bytes, start, end, added)
  if last == @ruler.count - 1 or span > count * (layout.chunk_size + layout.slack()) {
    return @mark_from(bytes, first, layout)
  }

  // Those chunks share the text that's now between their neighbors.
  for number in 0..count {
    (from, to) = (span_start + span * number / count, span_start + span * (number + 1) / count)
    (part, is_regular) = measure(bytes, from, to, layout.tab_width)
    bit = u64(1) << (first + number)
    @irregular = if is_regular { @irregular & ~bit } else { @irregular | bit }
    _ = @ruler.set(first + number, part, layout.tab_width)
  }
}

inline fn Marks.move_text(edit self, edit bytes: [u8], start: Int, end: Int, added: [u8]) {
  (old_size, new_end) = (@size, start + added.size)
  @size += new_end - end
  if end < old_size { bytes.copy_items(end, new_end, old_size - end) }
  bytes[start..new_end].copy_from(added)
  if @size < old_size { bytes[@size..old_size].fill(0) }
}

// In what follows, `start` is the place where the page starts in the whole text.

// Returns the place of the character that holds the byte at `offset`, or of the page's end.
pub inline fn Page.cursor_at(self, offset: Int, start: Cursor, tab_width: TabWidth) -> Cursor {
  end = @char_start(offset - start.offset)
  index = @marks.ruler.part_at_offset(end)
  mark = @marks.ruler.place_of(index, start, tab_width)
  passed = Chunk { ..@marks.chunk(@bytes, index), end }
  (newlines, last_line) = passed.count_newlines()
  first_column = if newlines == 0 { mark.column } else { 0 }
  Cursor {
    offset: start.offset + end,
    line: mark.line + newlines,
    column: Chunk { ..passed, start: last_line }.column_after(first_column, tab_width),
  }
}

inline fn Page.char_start(self, offset: Int) -> Int {
  if offset == @marks.size or not is_continuation(@bytes[offset]) { return offset }
  if @marks.irregular != 0 { return widths.char_start(@bytes, offset) }

  // Regular text is valid UTF-8.
  var at = offset - 1
  for _ in 1..max_continuation { at -= Int(is_continuation(@bytes[at])) }
  at
}

// Returns the offset in the page of the newline before one of its lines, counted from its first.
pub inline fn Page.newline_before(self, line: Int) -> Int {
  index = @marks.ruler.part_before_line(line)
  @marks.chunk(@bytes, index).nth_newline(line - @marks.ruler.line(index) - 1)
}

// Returns the offset in the page of the character that covers a column of a line, or else of that
// line's newline or the page's end.
pub inline fn Page.offset_at(
  self,
  line: Int,
  column: Int,
  start: Cursor,
  tab_width: TabWidth,
) -> Int {
  index = @marks.ruler.part_at_position(line, column, start, tab_width)
  mark = @marks.ruler.place_of(index, start, tab_width)
  var rest = @marks.chunk(@bytes, index), first_column = mark.column
  if line > mark.line {
    rest.start = rest.nth_newline(line - mark.line - 1) + 1
    first_column = 0
  }

  rest.walk(first_column, column, tab_width)
}
