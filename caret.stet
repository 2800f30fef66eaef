// Typing. Most edits begin where the last one ended, so a caret remembers the summaries of its
// chunk on either side of that place. A keystroke then only has to measure the key.
part of page

pub type Caret {
  pub readonly offset: Int,  // In the whole text, as the cursors are.
  pub readonly page_start: Int,
  chunk: Int,
  chunk_start: Cursor,
  before: Summary,
  after: Summary,
}

// Whether a caret is right for a page that starts at `start`.
pub spec fn Page.has_caret(self, caret: Caret, start: Cursor, tab_width: Int) -> Bool {
  opaque

  claim if result {
    caret.page_start == start.offset
      and 0 <= caret.offset - start.offset <= @marks.size
      and @marks.is_sound(@bytes, tab_width)
  }

  if not (@marks.is_sound(@bytes, tab_width) and 0 <= caret.chunk < @marks.ruler.count) {
    return false
  }

  (from, to) = (@marks.ruler.offset(caret.chunk), @marks.ruler.offset(caret.chunk + 1))
  cut = caret.offset - start.offset
  0 <= from <= cut <= to <= @marks.size
    and not continues(@bytes, cut)
    and caret.page_start == start.offset
    and caret.chunk_start.is_after(start, measured(@bytes, 0, from, tab_width), tab_width)
    and caret.before.sums_up(measured(@bytes, from, cut, tab_width), tab_width)
    and caret.after.sums_up(measured(@bytes, cut, to, tab_width), tab_width)
}

pub inline fn Caret.place(self, tab_width: TabWidth) -> Cursor {
  proved require @is_in_range(tab_width)

  claim never panics
  claim result.is_after(@chunk_start, @before.stretch(), tab_width)

  @chunk_start.after(@before, tab_width)
}

// Returns whether the text from `start` up to the caret is all in its chunk.
pub inline fn Caret.reaches(self, start: Int) -> Bool { start >= @chunk_start.offset }

// Returns a caret at `end` that reaches back to `start`, unless those are in different chunks, or
// `end` is inside a character.
pub simd fn Page.caret_for(
  self,
  start: Int,
  end: Int,
  page_start: Cursor,
  tab_width: TabWidth,
) -> Caret? {
  proved require @marks.is_sound(@bytes, tab_width), page_start.is_in_range()
  proved require 0 <= start - page_start.offset <= @marks.size, start <= end

  claim never panics
  claim if result is some(caret) { @has_caret(caret, page_start, tab_width) }

  proof @marks.ruler.marks_are_ordered(tab_width)
  index = @marks.ruler.part_at_offset(start - page_start.offset)
  proof @marks.chunk_is_scanned(@bytes, index, page_start.column, tab_width)
  whole = @marks.chunk(@bytes, index)
  cut = end - page_start.offset
  if cut > whole.end or continues_char(@bytes.get(cut)) { return none }

  Caret {
    offset: end,
    page_start: page_start.offset,
    chunk: index,
    chunk_start: @marks.ruler.place_of(index, page_start, tab_width),
    before: summary_of(Chunk { ..whole, end: cut }, tab_width),
    after: summary_of(Chunk { ..whole, start: cut }, tab_width),
  }
}

// Returns whether `type_at` can replace the bytes from `start` up to a caret. They have to be whole
// characters, and so do those that are added, and the chunk mustn't grow too long.
pub inline fn Page.can_type(self, caret: Caret, start: Int, added: [u8], layout: Layout) -> Bool {
  size = start - caret.chunk_start.offset + added.size + caret.after.size
  size <= layout.chunk_size + layout.slack()
    and not continues_char(@bytes.get(start - caret.page_start))
    and not continues_char(@bytes.get(caret.offset - caret.page_start))
    and not continues_char(added.first())
}

// Replaces the bytes from `start` up to a caret, and moves it past the new ones. Returns false if
// that changed nothing in the page's summary but its size.
pub inline fn Marks.type_at(
  edit self,
  edit bytes: [u8],
  edit caret: Caret,
  start: Int,
  added: [u8],
  layout: Layout,
  page_start: ProofOnly<Cursor>,
) -> Bool {
  spec was = Page { marks: old self, bytes: old bytes }
  proved require was.has_caret(caret, page_start, layout.tab_width),
    page_start.is_in_range(),
    @fits(layout)
  proved require caret.reaches(start),
    start <= caret.offset,
    was.can_type(caret, start, added, layout)
  proved require @size - (caret.offset - start) + added.size <= layout.page_size() + layout.slack()

  claim never panics
  claim Page { marks: self, bytes }.has_caret(caret, page_start, layout.tab_width) and @fits(layout)
  claim caret.offset == start + added.size
  claim bytes[..@size]
    == edited(was.text(), start - page_start.offset, old caret.offset - page_start.offset, added)
  claim result
    or @ruler.row(layout.tab_width).total()
      == was.marks.ruler.row(layout.tab_width).total().grown(@size - old @size)

  tab_width = layout.tab_width
  (from, to) = (start - caret.page_start, caret.offset - caret.page_start)
  spec (chunk_start, chunk_end) = (@ruler.offset(caret.chunk), @ruler.offset(caret.chunk + 1))
  proof {
    pages_have_room(layout)
    @chunk_is_scanned(bytes, caret.chunk, 0, tab_width)
    @ruler.marks_are_ordered(tab_width)
  }

  prove 0 <= chunk_start <= from <= to <= chunk_end <= @size
  prove not continues(bytes, from) and not continues(bytes, to)
  if from < to {
    caret.before = shortened(caret.before, @chunk(bytes, caret.chunk), from, to, tab_width)
  }

  prove caret.before.sums_up(measured(bytes, chunk_start, from, tab_width), tab_width)

  @move_text(edit bytes, from, to, added)
  spec cut = from + added.size
  proof was.typing_is_local(bytes, from, to, added, @size, caret.chunk, tab_width)
  if not added.is_empty() {
    (typed, is_regular) = summarize_typed(bytes, from, added, tab_width)
    proof measured_splits(bytes, chunk_start, from, cut, tab_width)
    caret.before = in_turn(caret.before, typed, tab_width)
    @irregular = with_bit(@irregular, caret.chunk, not is_regular)
  }

  prove caret.before.sums_up(measured(bytes, chunk_start, cut, tab_width), tab_width)
  prove has_bit(@irregular, caret.chunk)
    or every i in chunk_start..chunk_end + cut - to { is_regular_at(bytes, i) }
  proof measured_splits(bytes, chunk_start, cut, chunk_end + cut - to, tab_width)
  caret.offset = start + added.size
  has_moved = @ruler.set(caret.chunk, in_turn(caret.before, caret.after, tab_width), tab_width)
  prove every k in 0..@ruler.count { @is_right_at(k, bytes, 0, tab_width) } by {
    if k < caret.chunk { prove was.marks.is_right_at(k, bytes, 0, tab_width) }
    if k > caret.chunk { prove was.marks.is_right_at(k, bytes, cut - to, tab_width) }
  }

  prove @is_sound(bytes, tab_width)
  has_moved
}

// Joins two summaries from one page, whose numbers are too small to overflow.
inline fn in_turn(first: Summary, second: Summary, tab_width: TabWidth) -> Summary {
  proved require first.is_possible(tab_width),
    second.is_possible(tab_width),
    first.size + second.size <= room

  claim never panics
  claim result.sums_up(first.stretch().join(second.stretch(), tab_width), tab_width)

  first.then(second, tab_width)
}

// Returns the summary of a chunk up to `from`, given its summary up to `to`.
inline fn shortened(
  before: Summary,
  whole: Chunk,
  from: Int,
  to: Int,
  tab_width: TabWidth,
) -> Summary {
  proved require whole.is_sound(), whole.start <= from < to <= whole.end
  proved require before.sums_up(measured(whole.bytes, whole.start, to, tab_width), tab_width)

  claim never panics
  claim result.sums_up(measured(whole.bytes, whole.start, from, tab_width), tab_width)

  key = key_of(whole.bytes[from..to])
    else return summary_of(Chunk { ..whole, end: from }, tab_width)
  proof {
    key_is_measured(key, whole.bytes[from..to], whole.bytes, from, tab_width)
    measured_splits(whole.bytes, whole.start, from, to, tab_width)
  }

  before.without(to - from, key.width)
}

// Returns the summary of the bytes that have been `added` at `from`, and whether they're regular.
inline fn summarize_typed(
  bytes: [u8],
  from: Int,
  added: [u8],
  tab_width: TabWidth,
) -> (Summary, Bool) {
  proved require bytes.size == room, are_copied(added, 0, bytes, from, added.size)

  claim never panics
  claim result.0.sums_up(measured(bytes, from, from + added.size, tab_width), tab_width)
  claim if result.1 {
    every i in from..from + added.size { is_regular_at(bytes, i) }
  }

  key = key_of(added) else return summarize(bytes, from, from + added.size, tab_width)
  proof key_is_measured(key, added, bytes, from, tab_width)
  (Summary { size: added.size, motion: :forward(key.width) }, key.is_regular)
}

data Key { width: Int, is_regular: Bool }

// Measures bytes that are one character, unless it's a tab, a newline or the like.
inline fn key_of(bytes: [u8]) -> Key? {
  claim never panics
  claim if result is some(key) { key.is_right_about(bytes) }

  if bytes is [byte] {
    return if byte is ' '..='~' { Key { width: 1, is_regular: true } } else { none }
  }

  (size, width) = widths.measure_char(bytes, 0)
  if size != bytes.size { return none }
  Key { width, is_regular: width == widths.guess_from_first_byte(bytes[0]) }
}

// Returns the summary of some whole characters, and whether they're regular.
simd fn summarize(bytes: [u8], start: Int, end: Int, tab_width: TabWidth) -> (Summary, Bool) {
  proved require 0 <= start <= end <= bytes.size == room

  claim never panics
  claim result.0.sums_up(measured(bytes, start, end, tab_width), tab_width)
  claim if result.1 {
    every i in start..end { is_regular_at(bytes, i) }
  }

  is_regular = widths.irregular_blocks(bytes, start, end) == 0
  (Chunk { bytes, start, end, is_regular }.summary(tab_width), is_regular)
}

// This keeps `Chunk.summary`, which is long, from being inlined in the code for a keystroke.
// Without it, typing was 10 to 15% slower.
simd fn summary_of(text: Chunk, tab_width: TabWidth) -> Summary {
  proved require text.is_sound()

  claim never panics
  claim result.sums_up(measured(text.bytes, text.start, text.end, tab_width), tab_width)

  text.summary(tab_width)
}
