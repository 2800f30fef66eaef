// A page holds about 4 KB of text in one piece, and a ruler with a mark every 256 bytes or so. The
// text between two marks is a *chunk*, and a question or a keystroke reads just one.
part caret, proofs/page

import ./bit_masks { bits_before, with_bit, without_bits }
import ./chunk { Chunk }
import ./proofs/chars {
  are_copied, char_is_copied, char_shape, continues, copies_read_alike, one_byte_width, read_alike,
}
import ./proofs/row { mark_is_possible, mark_steps }
import ./proofs/stretch {
  Stretch, column_over, column_splits, column_steps, join_moves_in_turn, measured, measured_alike,
  measured_is_possible, measured_splits, one_char_is_measured, same_line,
}
import ./ruler { Ruler }
import ./scan { char_size, char_width, first_byte, edited, is_inside_char, line_at, width_at }
import ./summary { Cursor, Summary, TabWidth, max_column, max_size }
import ./widths {
  block_size, continues_char, guessed_width, is_continuation, is_regular_at, max_continuation,
}

pub const usual_chunk_size = 256
const max_chunks = 15
const max_chunk_size = usual_chunk_size + usual_chunk_size / 4

// The sizes are fields so that tests can make a deep tree from a short text.
pub data Layout {
  tab_width: TabWidth,
  chunk_size: Int = usual_chunk_size,
  page_chunks: Int = max_chunks,
  fanout: Int = 56,
}
  where 12 <= chunk_size <= usual_chunk_size
    and 2 <= page_chunks <= max_chunks
    and 3 <= fanout <= 56

// How much text a new page gets.
pub inline fn Layout.page_size(self) -> Int { @chunk_size * @page_chunks }

// How far a chunk or a page may grow past its first size, so that most typing doesn't split it.
pub inline fn Layout.slack(self) -> Int { @chunk_size / 4 }

// The most text that a page can hold, which is a whole number of blocks.
pub const room = 3904

// It takes 192 bytes, which is three cache lines.
pub type Marks {
  pub readonly size: Int = 0,
  irregular: u64 = 0,  // A bit for each chunk that may be irregular.
  pub readonly ruler: Ruler<i16, i32, 16>,
}

// Whether the marks are right for a page's bytes.
pub spec fn Marks.is_sound(self, bytes: [u8], tab_width: Int) -> Bool {
  opaque

  claim if result {
    @is_padded(bytes) and @ruler.is_sound(tab_width) and @ruler.size() == @size
  }

  @is_padded(bytes)
    and @ruler.is_sound(tab_width)
    and @ruler.count >= 1
    and @ruler.size() == @size
    and every k in 0..@ruler.count { @is_right_at(k, bytes, 0, tab_width) }
}

pub spec fn Marks.fits(self, layout: Layout) -> Bool {
  @ruler.count <= layout.page_chunks and @size <= layout.page_size() + layout.slack()
}

pub inline fn Marks.new() -> Marks { Marks { ruler: Ruler() } }

// `bytes` is all of the page's room: its text, and then zeros.
pub data Page { marks: read Marks, bytes: [u8] }

pub inline fn Page.text(self) -> [u8] { @bytes[..@marks.size] }

inline fn Marks.chunk(self, bytes: [u8], index: Int) -> Chunk {
  Chunk {
    bytes,
    start: @ruler.offset(index),
    end: @ruler.offset(index + 1),
    is_regular: (@irregular >> index) & 1 == 0,
  }
}

// Returns the marks for a page whose first `size` bytes have just been written.
pub fn marks_for(edit bytes: [u8], size: Int, layout: Layout) -> Marks {
  proved require bytes.size == room, 0 <= size <= layout.page_size() + layout.slack()

  claim never panics
  claim result.is_sound(bytes, layout.tab_width) and result.fits(layout)
  claim result.size == size and bytes[..size] == (old bytes)[..size]

  bytes[size..].fill(0)
  var marks = Marks()
  marks.size = size
  marks.mark_from(bytes, 0, layout)
  marks
}

// Cuts the text into chunks again, keeping those before `first` if they're still evenly spaced.
simd fn Marks.mark_from(edit self, bytes: [u8], first: Int, layout: Layout) {
  require bytes.size == room
  proved require @is_padded(bytes), @size <= layout.page_size() + layout.slack()
  proved require @ruler.is_sound(layout.tab_width),
    0 <= first <= @ruler.count,
    first < layout.page_chunks
  proved require @ruler.offset(first) <= @size
  proved require every k in 0..first { @is_right_at(k, bytes, 0, layout.tab_width) }

  claim never panics
  claim @is_sound(bytes, layout.tab_width) and @fits(layout) and @size == old @size

  proof @ruler.marks_are_ordered(layout.tab_width)
  var kept = first
  while @ruler.offset(kept) != kept * layout.chunk_size { kept -= 1 }

  @ruler.truncate(kept, proof_only(layout.tab_width))
  @irregular &= bits_before(kept)
  irregular_blocks = widths.irregular_blocks(bytes, @ruler.size(), @size)
  count = min(max(@size.ceil_div(layout.chunk_size), 1), layout.page_chunks)
  prove @size
    <= count * layout.chunk_size + if count == layout.page_chunks { layout.slack() } else { 0 }

  for index in kept..count {
    invariant @ruler.is_sound(layout.tab_width) and @ruler.count == index
    invariant @ruler.size() == if index < count { index * layout.chunk_size } else { @size }
    invariant every k in 0..index { @is_right_at(k, bytes, 0, layout.tab_width) }

    start = index * layout.chunk_size
    end = if index < count - 1 { start + layout.chunk_size } else { @size }
    prove kept * layout.chunk_size <= start <= end <= @size
    is_regular = misses_blocks(irregular_blocks, start, end)
    @irregular = with_bit(@irregular, index, not is_regular)
    @ruler.push(Chunk { bytes, start, end, is_regular }.summary(layout.tab_width), layout.tab_width)
  }
}

// Returns whether the bytes from `start` up to `end` are in none of some blocks.
inline fn misses_blocks(blocks: u64, start: Int, end: Int) -> Bool {
  proved require 0 <= start <= end <= room

  claim never panics
  claim if result {
    every i in start..end { not has_bit(blocks, i / block_size) }
  }

  early = blocks & bits_before(end.ceil_div(block_size))
  early >> (start / block_size) == 0
}

// Replaces the bytes from `start` up to `end`, and measures the chunks that that touches.
pub simd fn Marks.replace(
  edit self,
  edit bytes: [u8],
  start: Int,
  end: Int,
  added: [u8],
  layout: Layout,
) {
  proved require @is_sound(bytes, layout.tab_width), @fits(layout), 0 <= start <= end <= @size
  proved require @size - (end - start) + added.size <= layout.page_size() + layout.slack()

  claim never panics
  claim @is_sound(bytes, layout.tab_width) and @fits(layout)
  claim bytes[..@size] == edited((old bytes)[..old @size], start, end, added)

  proof @ruler.marks_are_ordered(layout.tab_width)

  // The edit may make or break a character at either end of it.
  first = @ruler.part_at_offset(max(start - max_continuation, 0))
  last = @ruler.part_at_offset(end + max_continuation - 1)
  (span_start, count) = (@ruler.offset(first), last - first + 1)
  span = @ruler.offset(last + 1) - span_start + added.size - (end - start)
  @move_text(edit bytes, start, end, added)
  proof {
    if start >= 3 { copies_read_alike(old bytes, 0, bytes, 0, start, 0, 3) }
    (old self).chunks_survive(old bytes, bytes, 0, first, 0, layout.tab_width)
  }

  if last == @ruler.count - 1 or span > count * (layout.chunk_size + layout.slack()) {
    return @mark_from(bytes, first, layout)
  }

  proof {
    copies_read_alike(old bytes, end, bytes, start + added.size, old @size - end, 3, 0)
    (old self).chunks_survive(
      old bytes,
      bytes,
      last + 1,
      @ruler.count,
      @size - old @size,
      layout.tab_width,
    )
  }

  @share(bytes, first, count, span, layout.tab_width)
}

// Has `count` chunks share the `span` bytes that are now between their neighbors.
inline fn Marks.share(
  edit self,
  bytes: [u8],
  first: Int,
  count: Int,
  span: Int,
  tab_width: TabWidth,
) {
  spec growth = (old @size) - (old @ruler).size()
  proved require @is_padded(bytes), @ruler.is_sound(tab_width), @ruler.size() <= room
  proved require 0 <= first < first + count < @ruler.count, 0 <= span <= count * max_chunk_size
  proved require @ruler.offset(first) + span == @ruler.offset(first + count) + growth
  proved require every k in 0..first { @is_right_at(k, bytes, 0, tab_width) }
  proved require every k in first + count..@ruler.count {
    @is_right_at(k, bytes, growth, tab_width)
  }

  claim never panics
  claim @is_sound(bytes, tab_width) and @size == old @size and @ruler.count == old @ruler.count

  proof @ruler.marks_are_ordered(tab_width)
  span_start = @ruler.offset(first)
  for number in 0..count {
    spec next = first + number
    spec moved = span_start + span * number / count - (old @ruler).offset(next)

    invariant every k in 0..next { @is_right_at(k, bytes, 0, tab_width) }
    invariant every k in next..=@ruler.count { @ruler.offset(k) == (old @ruler).offset(k) + moved }
    invariant every k in next..@ruler.count {
      @ruler.parts[k] == (old @ruler).parts[k]
        and has_bit(@irregular, k) == has_bit(old @irregular, k)
    }

    spec before = self
    proof {
      shares_are_even(span, number, count)
      mark_steps(@ruler.row(tab_width), next)
      @ruler.marks_are_ordered(tab_width)
    }

    (from, to) = (span_start + span * number / count, span_start + span * (number + 1) / count)
    (part, is_regular) = summarize(bytes, from, to, tab_width)
    @irregular =
      with_bit(without_bits(@irregular, first + number, 1), first + number, not is_regular)
    _ = @ruler.set(first + number, part, tab_width)
    prove @is_right_at(next, bytes, 0, tab_width)
    prove every k in 0..next { @is_right_at(k, bytes, 0, tab_width) } by {
      prove before.is_right_at(k, bytes, 0, tab_width)
    }
  }

  prove span * count / count == span
  prove every k in first + count..@ruler.count { @is_right_at(k, bytes, 0, tab_width) } by {
    prove (old self).is_right_at(k, bytes, growth, tab_width)
  }
}

inline fn Marks.move_text(edit self, edit bytes: [u8], start: Int, end: Int, added: [u8]) {
  proved require @is_padded(bytes),
    0 <= start <= end <= @size,
    @size - (end - start) + added.size <= room

  claim never panics
  claim @is_padded(bytes) and @size == old @size - (end - start) + added.size
  claim are_copied(old bytes, 0, bytes, 0, start) and are_copied(added, 0, bytes, start, added.size)
  claim are_copied(old bytes, end, bytes, start + added.size, old @size - end)
  claim bytes[..@size] == edited((old bytes)[..old @size], start, end, added)

  (old_size, new_end) = (@size, start + added.size)
  @size += new_end - end
  if end < old_size { bytes.copy_items(end, new_end, old_size - end) }
  bytes[start..new_end].copy_from(added)
  if @size < old_size { bytes[@size..old_size].fill(0) }
}

// In what follows, `start` is the place where the page starts in the whole text.

// Returns the place of the character that holds the byte at `offset`, or of the page's end.
pub inline fn Page.cursor_at(self, offset: Int, start: Cursor, tab_width: TabWidth) -> Cursor {
  proved require @marks.is_sound(@bytes, tab_width), start.is_in_range()
  proved require 0 <= offset - start.offset <= @marks.size

  claim never panics
  claim result.is_after(
    start,
    measured(@bytes, 0, first_byte(@bytes, offset - start.offset), tab_width),
    tab_width,
  )

  proof @marks.ruler.marks_are_ordered(tab_width)
  end = @char_start(offset - start.offset, proof_only(tab_width))
  index = @marks.ruler.part_at_offset(end)
  proof @marks.chunk_is_scanned(@bytes, index, start.column, tab_width)
  mark = @marks.ruler.place_of(index, start, tab_width)
  passed = Chunk { ..@marks.chunk(@bytes, index), end }
  (newlines, last_line) = passed.count_newlines()
  first_column = if newlines == 0 { mark.column } else { 0 }
  proof {
    column_splits(@bytes, 0, last_line, end, start.column, tab_width)
    if newlines != 0 {
      column_steps(@bytes, 0, last_line - 1, start.column, tab_width)
    }
  }

  Cursor {
    offset: start.offset + end,
    line: mark.line + newlines,
    column: Chunk { ..passed, start: last_line }.column_after(first_column, tab_width),
  }
}

inline fn Page.char_start(self, offset: Int, tab_width: ProofOnly<Int>) -> Int {
  proved require @marks.is_sound(@bytes, tab_width), 0 <= offset <= @marks.size

  claim never panics
  claim result == first_byte(@bytes, offset) >= 0

  if offset == @marks.size or not is_continuation(@bytes[offset]) { return offset }
  if @marks.irregular != 0 { return widths.char_start(@bytes, offset) }

  // In regular text, every continuation byte is part of a character.
  proof {
    @marks.ruler.marks_are_ordered(tab_width)
    prove @marks.is_right_at(@marks.ruler.part_at_offset(offset), @bytes, 0, tab_width)
    prove is_regular_at(@bytes, offset)
    char_shape(@bytes, offset)
  }

  second = offset - 1 - Int(is_continuation(@bytes[offset - 1]))
  second - Int(is_continuation(@bytes[second]))
}

// Returns the offset in the page of the newline before one of its lines, counted from its first.
pub inline fn Page.newline_before(self, line: Int, tab_width: ProofOnly<Int>) -> Int {
  proved require @marks.is_sound(@bytes, tab_width), 0 < line <= line_at(@bytes, @marks.size)

  claim never panics
  claim 0 <= result < @marks.size and @bytes[result] == '\n' and line_at(@bytes, result) == line - 1

  proof {
    @marks.ruler.marks_are_ordered(tab_width)
    @marks.marks_are_scanned(@bytes, @marks.ruler.count, tab_width)
  }

  index = @marks.ruler.part_before_line(line)
  proof @marks.chunk_is_scanned(@bytes, index, 0, tab_width)
  @marks.chunk(@bytes, index).nth_newline(line - @marks.ruler.line(index) - 1)
}

// Returns the offset in the page of the character that covers a column of a line, or else of that
// line's newline or the page's end.
pub inline fn Page.offset_at(
  self,
  line: Int,
  column: Int,
  start: Cursor,
  tab_width: TabWidth,
) -> Int {
  proved require @marks.is_sound(@bytes, tab_width), start.is_in_range(), column >= 0
  proved require start.stays_by(Stretch {}, line, column, tab_width)
  proved require line <= start.line + line_at(@bytes, @marks.size)

  claim never panics
  claim 0 <= result <= @marks.size
  claim start.stays_by(measured(@bytes, 0, result, tab_width), line, column, tab_width)
  claim result == @marks.size
    or not start.stays_by(measured(@bytes, 0, result + 1, tab_width), line, column, tab_width)

  proof @marks.marks_are_scanned(@bytes, @marks.ruler.count, tab_width)
  index = @marks.ruler.part_at_position(line, column, start, tab_width)
  proof @marks.chunk_is_scanned(@bytes, index, start.column, tab_width)
  mark = @marks.ruler.place_of(index, start, tab_width)
  var rest = @marks.chunk(@bytes, index), first_column = mark.column
  if line > mark.line {
    rest.start = rest.nth_newline(line - mark.line - 1) + 1
    first_column = 0
    proof column_steps(@bytes, 0, rest.start - 1, start.column, tab_width)
  }

  prove first_column == column_over(@bytes, 0, rest.start, start.column, tab_width)
  prove line == start.line + line_at(@bytes, rest.start)
  stop = rest.walk(first_column, column, tab_width)
  proof {
    column_splits(@bytes, 0, rest.start, stop, start.column, tab_width)
    if stop < rest.end {
      column_splits(@bytes, 0, rest.start, stop + 1, start.column, tab_width)
    }
  }

  stop
}
