// Edits the text of one of the pool's pages, or of two that are merged.
part of pool

// Replaces the bytes from `start` up to a caret in a page. Returns false if that changed nothing in
// the page's summary but its size.
pub inline fn Pool.type_at(
  edit self,
  id: PageId,
  edit caret: Caret,
  start: Int,
  added: [u8],
  page_start: ProofOnly<Cursor>,
) -> Bool {
  proved require @is_sound(),
    @is_used(id),
    @page(id).has_caret(caret, page_start, @layout.tab_width)
  proved require page_start.is_in_range(), caret.reaches(start), start <= caret.offset
  proved require @page(id).can_type(caret, start, added, @layout)
  proved require @text_at(id).size - (caret.offset - start) + added.size
    <= @layout.page_size() + @layout.slack()

  spec was = (old self).page_ref(id)
  claim never panics
  claim @has_replaced(old self, [was], [@page_ref(id)]) and @is_used(id)
  claim @page(id).has_caret(caret, page_start, @layout.tab_width)
    and caret.offset == start + added.size
  claim @text_at(id)
    == edited(was.text, start - page_start.offset, old caret.offset - page_start.offset, added)
  claim result
    or @page_ref(id).stretch(@layout.tab_width)
      == was.stretch(@layout.tab_width).grown(@text_at(id).size - was.text.size)

  proof @page_is_summed(id)
  edit slab = @slabs[id / slab_pages]
  edit bytes = slab.bytes.chunk(id % slab_pages, room)
  has_moved =
    slab.marks[id % slab_pages].type_at(edit bytes, edit caret, start, added, @layout, page_start)
  proof @page_is_summed(id)

  has_moved
}

// Replaces a range of a page's text with some that fits.
pub fn Pool.replace(edit self, id: PageId, start: Int, end: Int, added: [u8]) {
  proved require @is_sound(), @is_used(id), 0 <= start <= end <= @text_at(id).size
  proved require @text_at(id).size - (end - start) + added.size
    <= @layout.page_size() + @layout.slack()

  claim never panics
  claim @has_replaced(old self, [(old self).page_ref(id)], [@page_ref(id)]) and @is_used(id)
  claim @text_at(id) == edited((old self).text_at(id), start, end, added)

  edit slab = @slabs[id / slab_pages]
  edit bytes = slab.bytes.chunk(id % slab_pages, room)
  slab.marks[id % slab_pages].replace(edit bytes, start, end, added, @layout)
}

// Replaces a range of a page's text, and returns the pages that take its place.
pub fn Pool.splice(
  edit self,
  page: PageRef,
  start: Int,
  end: Int,
  bytes: [u8],
  budget: Budget,
) -> List<Leaf> {
  proved require @is_sound(), @holds(page), 0 <= start <= end <= page.text.size

  claim never panics except [too_many_pages]
  claim @has_replaced(old self, [page], pages_of(result))
  claim is_cut_from(pages_of(result), edited(page.text, start, end, bytes))
  claim every leaf in result { leaf.is_sound(@layout) }
  claim result.size > 0 or edited(page.text, start, end, bytes).size == 0

  id = page.id
  size = @page(id).marks.size - (end - start) + bytes.size
  if 0 < size <= @layout.page_size() + @layout.slack() {
    @replace(id, start, end, bytes)
    only = @leaf(id)
    proof one_page(only.page, 1)
    return [only]
  }

  if size == 0 {
    @release(page)
    return []
  }

  // The page keeps as much as a new one would get, so what's before the edit needn't be read again.
  old_text = copy @page(id).text()
  text = Pieces { head: old_text[..start], middle: bytes, tail: old_text[end..] }
  spec whole = edited(page.text, start, end, bytes)
  prove text.whole() == whole
  cut = text.cut_near(@layout.page_size())
  kept = min(start, cut)
  var filler = List.filled(cut - kept, u8(0))
  text.copy_to(kept, edit filler)
  @replace(id, kept, old_text.size, filler)
  first = @leaf(id)

  spec shortened = self
  rest = @add(text.from(cut), budget)
  proof {
    one_page(first.page, 1)
    cuts_join([first.page], pages_of(rest), whole, cut, whole.size)
    replacing_part(old self, shortened, self, [page], [first.page], [], pages_of(rest), [])
  }

  [first] + rest
}

// Moves the text of one page to the end of another, which has room for it.
pub fn Pool.merge(edit self, first: PageRef, second: PageRef) -> List<Leaf> {
  proved require @is_sound(), @holds_all([first, second])

  claim never panics except [too_many_pages]
  claim @has_replaced(old self, [first, second], pages_of(result))
  claim is_recut([first, second], pages_of(result))
  claim every leaf in result { leaf.is_sound(@layout) }

  (end, text) = (@page(first.id).marks.size, copy @page(second.id).text())
  @release(second)

  merged = @splice(first, end, end, text, no_budget)
  proof texts_join([first], [second])

  merged
}
