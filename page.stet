// A page holds about 4 KB of text in one piece, and a ruler with a mark every 256 bytes or so. The
// text between two marks is a *chunk*, and a question or a keystroke reads just one.
import ./chunk { Chunk }
import ./ruler { Ruler }
import ./summary { Cursor, Summary, TabWidth }
import ./widths { block_size, is_continuation, lanes_before, max_continuation }

const max_chunks = 15

// The sizes are fields so that tests can make a deep tree from a short text.
pub data Layout {
  tab_width: TabWidth,
  chunk_size: Int = 256,
  page_chunks: Int = max_chunks,
  fanout: Int = 56,
} where 12 <= chunk_size <= 256 and 2 <= page_chunks <= max_chunks and 3 <= fanout <= 56

// How much text a new page gets.
pub inline fn Layout.page_size(self) -> Int { @chunk_size * @page_chunks }

// How far a chunk or a page may grow past its first size, so that most typing doesn't split it.
pub inline fn Layout.slack(self) -> Int { @chunk_size / 4 }

// The fields before `bytes` take 192 bytes, which puts each block in a cache line of its own and
// makes the page 4,096 bytes in all.
pub type Page {
  pub readonly size: Int,
  irregular: u64,  // A bit for each chunk that may be irregular.
  pub readonly ruler: Ruler<i16, i32, 16>,
  bytes: [u8; 3904],  // The text, and then zeros.
}

// Returns a page of `size` bytes, which `fill` writes.
pub inline fn new(size: Int, layout: Layout, fill: fn(edit [u8])) -> Box<Page> {
  var page = Box.of(Page { size, irregular: 0, ruler: Ruler(), bytes: [0; 3904] })
  fill(edit page.bytes[..size])
  page.mark_from(0, layout)
  page
}

pub inline fn Page.text(self) -> [u8] { @bytes[..@size] }

inline fn Page.chunk(self, index: Int) -> Chunk {
  Chunk {
    blocks: @bytes,
    start: @ruler.offset(index),
    end: @ruler.offset(index + 1),
    is_regular: (@irregular >> index) & 1 == 0,
  }
}

// Cuts the text into chunks again, keeping those before `first` if they're still evenly spaced.
simd fn Page.mark_from(edit self, first: Int, layout: Layout) {
  var kept = first
  while @ruler.offset(kept) != kept * layout.chunk_size { kept -= 1 }

  @ruler.truncate(kept)
  @irregular &= lanes_before(kept)
  irregular_blocks = widths.irregular_blocks(@bytes, @ruler.size(), @size)
  count = max(@size.ceil_div(layout.chunk_size), 1)
  for index in kept..min(count, layout.page_chunks) {
    start = index * layout.chunk_size
    end = if index < layout.page_chunks - 1 { min(start + layout.chunk_size, @size) } else { @size }
    is_regular =
      (irregular_blocks & lanes_before(end.ceil_div(block_size))) >> (start / block_size) == 0
    @irregular |= u64(not is_regular) << index
    @ruler.push(
      Chunk { blocks: @bytes, start, end, is_regular }.summary(layout.tab_width),
      layout.tab_width,
    )
  }
}

// Replaces the bytes from `start` up to `end`. Returns false if that changed nothing in the page's
// summary but its size.
pub simd fn Page.replace(edit self, start: Int, end: Int, bytes: [u8], layout: Layout) -> Bool {
  require 0 <= start <= end <= @size
  require @size - (end - start) + bytes.size <= layout.page_size() + layout.slack()

  (old_size, new_end) = (@size, start + bytes.size)
  growth = new_end - end
  @size += growth
  @bytes.copy_items(end, new_end, old_size - end)
  @bytes[start..new_end].copy_from(bytes)
  if growth < 0 { @bytes[@size..old_size].fill(0) }

  // The edit may have made or broken a character at either end of it.
  (reach_start, reach_end) =
    (max(start - max_continuation, 0), min(new_end + max_continuation, @size))
  index = @ruler.part_at_offset(reach_start)
  chunk_end = @ruler.offset(index + 1) + growth
  if reach_end > chunk_end
      or chunk_end - @ruler.offset(index) > layout.chunk_size + layout.slack() {
    @mark_from(index, layout)
    return true
  }

  @irregular |= u64(widths.irregular_blocks(@bytes, reach_start, reach_end) != 0) << index
  changed = Chunk { ..@chunk(index), end: chunk_end }.summary(layout.tab_width)
  @ruler.set(index, changed, layout.tab_width)
}

// In what follows, `start` is the place where the page starts in the whole text.

// Returns the place of the character that holds the byte at `offset`, or of the page's end.
pub inline fn Page.cursor_at(self, offset: Int, start: Cursor, tab_width: TabWidth) -> Cursor {
  end = @char_start(offset - start.offset)
  index = @ruler.part_at_offset(end)
  mark = @ruler.place_of(index, start, tab_width)
  passed = Chunk { ..@chunk(index), end }
  (newlines, last_line) = passed.count_newlines()
  first_column = if newlines == 0 { mark.column } else { 0 }
  Cursor {
    offset: start.offset + end,
    line: mark.line + newlines,
    column: Chunk { ..passed, start: last_line }.column_after(first_column, tab_width),
  }
}

inline fn Page.char_start(self, offset: Int) -> Int {
  if offset == @size or not is_continuation(@bytes[offset]) { return offset }
  if @irregular != 0 { return widths.char_start(@bytes, offset) }

  // Regular text is valid UTF-8.
  var at = offset - 1
  for _ in 1..max_continuation { at -= Int(is_continuation(@bytes[at])) }
  at
}

// Returns the offset in the page of the newline before one of its lines, counted from its first.
pub inline fn Page.newline_before(self, line: Int) -> Int {
  index = @ruler.part_before_line(line)
  nth_newline(@chunk(index), line - @ruler.line(index))
}

inline fn nth_newline(text: Chunk, number: Int) -> Int {
  text.find('\n', number - 1) else panic("a summary counts its chunk's newlines")
}

// Returns the offset in the page of the character that covers a column of a line, or else of that
// line's newline or the page's end.
pub inline fn Page.offset_at(
  self,
  line: Int,
  column: Int,
  start: Cursor,
  tab_width: TabWidth,
) -> Int {
  index = @ruler.part_at_position(line, column, start, tab_width)
  mark = @ruler.place_of(index, start, tab_width)
  var rest = @chunk(index), first_column = mark.column
  if line > mark.line {
    rest.start = nth_newline(rest, line - mark.line) + 1
    first_column = 0
  }

  rest.walk(first_column, column, tab_width)
}
