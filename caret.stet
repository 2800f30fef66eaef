// Typing. Most edits begin where the last one ended, so a caret remembers the summaries of its
// chunk on either side of that place. A keystroke then only has to measure the key.
part of page

pub type Caret {
  pub readonly offset: Int,  // In the whole text, as the cursors are.
  pub readonly page_start: Int,
  chunk: Int,
  chunk_start: Cursor,
  before: Summary,
  after: Summary,
}

pub inline fn Caret.place(self, tab_width: TabWidth) -> Cursor {
  @chunk_start.after(@before, tab_width)
}

// Returns whether the text from `start` up to the caret is all in its chunk.
pub inline fn Caret.reaches(self, start: Int) -> Bool { start >= @chunk_start.offset }

// Returns a caret at `end` that reaches back to `start`, unless those are in different chunks, or
// `end` is inside a character.
pub simd fn Page.caret_for(
  self,
  start: Int,
  end: Int,
  page_start: Cursor,
  tab_width: TabWidth,
) -> Caret? {
  index = @marks.ruler.part_at_offset(start - page_start.offset)
  whole = @marks.chunk(@bytes, index)
  cut = end - page_start.offset
  if cut > whole.end or continues_char(@bytes.get(cut)) { return none }

  Caret {
    offset: end,
    page_start: page_start.offset,
    chunk: index,
    chunk_start: @marks.ruler.place_of(index, page_start, tab_width),
    before: summary_of(Chunk { ..whole, end: cut }, tab_width),
    after: summary_of(Chunk { ..whole, start: cut }, tab_width),
  }
}

// Returns whether `type_at` can replace the bytes from `start` up to a caret. They have to be whole
// characters, and so do those that are added, and the chunk mustn't grow too long.
pub inline fn Page.can_type(self, caret: Caret, start: Int, added: [u8], layout: Layout) -> Bool {
  size = start - caret.chunk_start.offset + added.size + caret.after.size
  size <= layout.chunk_size + layout.slack()
    and not continues_char(@bytes.get(start - caret.page_start))
    and not continues_char(@bytes.get(caret.offset - caret.page_start))
    and not continues_char(added.first())
}

// Replaces the bytes from `start` up to a caret, and moves it past the new ones. Returns false if
// that changed nothing in the page's summary but its size.
pub inline fn Marks.type_at(
  edit self,
  edit bytes: [u8],
  edit caret: Caret,
  start: Int,
  added: [u8],
  tab_width: TabWidth,
) -> Bool {
  (from, to) = (start - caret.page_start, caret.offset - caret.page_start)
  if from < to {
    caret.before = match key_of(bytes[from..to]) {
      some(key) => caret.before.without(to - from, key.width)
      none => summary_of(Chunk { ..@chunk(bytes, caret.chunk), end: from }, tab_width)
    }
  }

  @move_text(edit bytes, from, to, added)
  if not added.is_empty() {
    (typed, is_regular) = match key_of(added) {
      some(key) => (Summary { size: added.size, motion: :forward(key.width) }, key.is_regular)
      none => measure(bytes, from, from + added.size, tab_width)
    }

    caret.before = caret.before.then(typed, tab_width)
    @irregular |= u64(not is_regular) << caret.chunk
  }

  caret.offset = start + added.size
  @ruler.set(caret.chunk, caret.before.then(caret.after, tab_width), tab_width)
}

data Key { width: Int, is_regular: Bool }

// Measures bytes that are one character, unless it's a tab, a newline or the like.
inline fn key_of(bytes: [u8]) -> Key? {
  if bytes is [byte] {
    return if byte is ' '..='~' { Key { width: 1, is_regular: true } } else { none }
  }

  (size, width) = widths.measure_char(bytes, 0)
  if size != bytes.size { return none }
  Key { width, is_regular: width == widths.guess_from_lead(bytes[0]) }
}

// Returns the summary of some whole characters, and whether they're regular.
simd fn measure(bytes: [u8], start: Int, end: Int, tab_width: TabWidth) -> (Summary, Bool) {
  is_regular = widths.irregular_blocks(bytes, start, end) == 0
  (Chunk { bytes, start, end, is_regular }.summary(tab_width), is_regular)
}

simd fn summary_of(text: Chunk, tab_width: TabWidth) -> Summary { text.summary(tab_width) }
