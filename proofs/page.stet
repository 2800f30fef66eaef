// The terms and lemmas that only the proofs about pages use.
part of page

// A page of any layout fits its room, even when it has grown.
pub proof fn pages_have_room(layout: Layout) {
  claim 24 <= layout.page_size() and layout.page_size() + layout.slack() <= room
  claim 3 <= layout.slack() and layout.chunk_size + layout.slack() <= max_chunk_size
}

pub spec fn Marks.is_padded(self, bytes: [u8]) -> Bool {
  0 <= @size <= bytes.size == room and every i in @size..room { bytes[i] == 0 }
}

// Whether a chunk's summary and flag are right for the bytes that are `moved` past its marks.
spec fn Marks.is_right_at(self, index: Int, bytes: [u8], moved: Int, tab_width: Int) -> Bool {
  if not (0 <= index < @ruler.parts.size < 16 and tab_width >= 1) { return false }
  (start, end) = (@ruler.offset(index) + moved, @ruler.offset(index + 1) + moved)
  0 <= start <= end <= bytes.size
    and end - start <= max_chunk_size
    and @ruler.parts[index] == measured(bytes, start, end, tab_width)
    and (has_bit(@irregular, index) or every i in start..end { is_regular_at(bytes, i) })
}

// Each mark is what a scan of the page gives there.
pub proof fn Marks.marks_are_scanned(self, bytes: [u8], index: Int, tab_width: Int) {
  require @is_sound(bytes, tab_width), 0 <= index <= @ruler.count
  decreases index

  claim 0 <= @ruler.offset(index) <= @size and @ruler.count >= 1
  claim @ruler.row(tab_width).up_to(index) == measured(bytes, 0, @ruler.offset(index), tab_width)

  if index > 0 {
    @marks_are_scanned(bytes, index - 1, tab_width)
    measured_splits(bytes, 0, @ruler.offset(index - 1), @ruler.offset(index), tab_width)
  }
}

proof fn Marks.chunk_is_scanned(self, bytes: [u8], index: Int, column: Int, tab_width: Int) {
  require @is_sound(bytes, tab_width), 0 <= index < @ruler.count, column >= 0

  spec (start, end) = (@ruler.offset(index), @ruler.offset(index + 1))

  claim @is_right_at(index, bytes, 0, tab_width)
    and @chunk(bytes, index).is_sound()
    and end <= @size
  claim @ruler.row(tab_width).up_to(index) == measured(bytes, 0, start, tab_width)
  claim @ruler.row(tab_width).up_to(index + 1) == measured(bytes, 0, end, tab_width)
  claim 0 <= column_over(bytes, 0, start, column, tab_width) <= column + 65_535 * room
  claim column_over(bytes, 0, start, column, tab_width)
    == measured(bytes, 0, start, tab_width).column_from(column, tab_width)

  @marks_are_scanned(bytes, index + 1, tab_width)
  column_splits(bytes, 0, start, start, column, tab_width)
}

// Chunks are still right after an edit, if their bytes read as they did.
proof fn Marks.chunks_survive(
  self,
  was: [u8],
  now: [u8],
  first: Int,
  end: Int,
  moved: Int,
  tab_width: Int,
) {
  require @is_sound(was, tab_width), 0 <= first <= end <= @ruler.count

  spec (from, size) = (@ruler.offset(first), @ruler.offset(end) - @ruler.offset(first))

  require read_alike(was, from, now, from + moved, size)

  claim every k in first..end { @is_right_at(k, now, moved, tab_width) } by {
    @ruler.marks_are_ordered(tab_width)
    prove @is_right_at(k, was, 0, tab_width)
    (start, stop) = (@ruler.offset(k), @ruler.offset(k + 1))
    measured_alike(was, start, now, start + moved, stop - start, tab_width)
  }
}

proof fn shares_are_even(span: Int, number: Int, count: Int) {
  require 0 <= number < count <= 15, 0 <= span <= count * max_chunk_size

  spec (from, to) = (span * number / count, span * (number + 1) / count)

  claim 0 <= from <= to <= span and to - from <= max_chunk_size
}

spec fn Key.is_right_about(self, bytes: [u8]) -> Bool {
  char_size(bytes, 0) == bytes.size > 0
    and bytes[0] >= ' '
    and @width == width_at(bytes, 0)
    and (not @is_regular or @width == guessed_width(bytes[0]))
}

proof fn key_is_measured(key: Key, typed: [u8], bytes: [u8], at: Int, tab_width: Int) {
  require key.is_right_about(typed), are_copied(typed, 0, bytes, at, typed.size), tab_width >= 1

  claim measured(bytes, at, at + typed.size, tab_width)
    == Stretch { size: typed.size, width: key.width }
  claim if key.is_regular {
    every i in at..at + typed.size { is_regular_at(bytes, i) }
  }

  one_char_is_measured(bytes, at, typed.size, tab_width)
}

// An edit between characters changes how nothing else is read.
proof fn Page.typing_is_local(
  self,
  now: [u8],
  from: Int,
  to: Int,
  added: [u8],
  size: Int,
  chunk: Int,
  tab_width: Int,
) {
  require @marks.is_sound(@bytes, tab_width), 0 <= chunk < @marks.ruler.count

  spec (start, end, cut) =
    (@marks.ruler.offset(chunk), @marks.ruler.offset(chunk + 1), from + added.size)

  require 0 <= start <= from <= to <= end <= @marks.size, size == @marks.size + cut - to
  require not continues(@bytes, from), not continues(@bytes, to), not continues(added, 0)
  require are_copied(@bytes, 0, now, 0, from), are_copied(added, 0, now, from, added.size)
  require are_copied(@bytes, to, now, cut, @marks.size - to), not continues(now, size)

  claim not continues(now, cut)
  claim every k in 0..chunk { @marks.is_right_at(k, now, 0, tab_width) }
  claim every k in chunk + 1..@marks.ruler.count { @marks.is_right_at(k, now, cut - to, tab_width) }
  claim measured(now, 0, start, tab_width) == measured(@bytes, 0, start, tab_width)
  claim measured(now, start, from, tab_width) == measured(@bytes, start, from, tab_width)
  claim measured(now, cut, end + cut - to, tab_width) == measured(@bytes, to, end, tab_width)
  claim has_bit(@marks.irregular, chunk)
    or every i in start..end + cut - to { from <= i < cut or is_regular_at(now, i) }

  @marks.ruler.marks_are_ordered(tab_width)
  prove not continues(now, cut) and not continues(now, from) and not continues(@bytes, @marks.size)
  copies_read_alike(@bytes, 0, now, 0, from, 0, 0)
  copies_read_alike(@bytes, to, now, cut, @marks.size - to, 0, 0)
  @marks.chunks_survive(@bytes, now, 0, chunk, 0, tab_width)
  @marks.chunks_survive(@bytes, now, chunk + 1, @marks.ruler.count, cut - to, tab_width)
  measured_alike(@bytes, start, now, start, from - start, tab_width)
  measured_alike(@bytes, to, now, cut, end - to, tab_width)
}

pub proof fn Page.caret_is_placed(self, caret: Caret, start: Cursor, tab_width: TabWidth) {
  require @has_caret(caret, start, tab_width), start.is_in_range()

  spec cut = caret.offset - start.offset

  claim not continues(@bytes, cut) and caret.is_in_range(tab_width)
  claim caret.place(tab_width).is_after(start, measured(@bytes, 0, cut, tab_width), tab_width)

  from = @marks.ruler.offset(caret.chunk)
  measured_splits(@bytes, 0, from, cut, tab_width)
  join_moves_in_turn(
    measured(@bytes, 0, from, tab_width),
    measured(@bytes, from, cut, tab_width),
    start.column,
    tab_width,
  )
}

// Whether a caret's numbers are too small to overflow.
pub spec fn Caret.is_in_range(self, tab_width: Int) -> Bool {
  0 <= @page_start <= @chunk_start.offset <= @offset <= 2 * max_size
    and 0 <= @chunk_start.line <= 2 * max_size
    and 0 <= @chunk_start.column <= 2 * max_column
    and @before.is_possible(tab_width)
    and @before.size <= room
    and 0 <= @after.size <= room
}
