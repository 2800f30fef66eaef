// Chooses the cheapest way to make an edit: at the caret, within one page, or by reshaping the
// tree.
part of tree

// Replaces the bytes from `start` up to `end`.
pub fn Tree.replace(edit self, start: Int, end: Int, bytes: [u8]) {
  proved require @is_sound(), 0 <= start <= end <= @text().size

  claim never panics except [too_many_pages, "deep recursion"]
  claim @is_sound() and @has_made_edit(old self, start, end, bytes)

  old_size = @size()
  if not @type_at_caret(start, end, bytes) { @replace_elsewhere(start, end, bytes) }

  if rules.can_afford_giving_back(old_size, @size())
      and rules.is_worth_giving_back(@pool.total_bytes(), @size()) {
    self = Tree(@bytes(0, @size()), @pool.layout)
  }
}

pub spec fn Tree.has_made_edit(self, earlier: Tree, start: Int, end: Int, bytes: [u8]) -> Bool {
  0 <= start <= end <= earlier.text().size
    and @text() == edited(earlier.text(), start, end, bytes)
    and @tab_width() == earlier.tab_width()
}

// Makes an edit that ends at the caret, if it's within the caret's chunk and the tree can keep its
// shape. Otherwise it returns false.
simd fn Tree.type_at_caret(edit self, start: Int, end: Int, bytes: [u8]) -> Bool {
  proved require @is_sound(), 0 <= start <= end <= @text().size

  claim never panics except ["deep recursion"]
  claim if result {
    @is_sound() and @has_made_edit(old self, start, end, bytes)
  } else {
    identical(self, old self)
  }

  proof if @caret is some(was) {
    @caret_is_scanned(was)
    @root_is_scanned()
    @focus_is_read()
  }

  edit caret = @caret else return false
  if end != caret.offset or not caret.reaches(start) { return false }

  (layout, id, growth) = (@pool.layout, @focus.id, bytes.size - (end - start))
  found = @pool.page(id)
  if not @focus.allows(found.marks.size + growth, layout)
      or not found.can_type(caret, start, bytes, layout) {
    return false
  }

  // The next page may begin with stray bytes that would complete a character.
  if end == caret.page_start + found.marks.size and end < @root.ruler.size() { return false }

  prove not continues(bytes, 0) and not continues((old self).text(), end)
  has_moved = @pool.type_at(id, edit caret, start, bytes, @focus.start)
  spec (place, changed) = (@focus.place, @pool.page_ref(id))
  proof editing_in_focus(old @pool, @pool, place, changed, start, end, bytes)
  if has_moved {
    set_summary(edit @root.value, @focus.path, @pool.leaf(id), layout, @focus.place)
  } else {
    grow(
      edit @root.value,
      @focus.path,
      growth,
      proof_only(changed),
      proof_only(layout),
      @focus.place,
    )
  }

  @focus.place = proof_only(place.with_page(changed))
  proof @focus.place.has_all(@root.children(), @focus.path)
  true
}

inline fn Focus.allows(self, size: Int, layout: Layout) -> Bool {
  @least_size <= size <= layout.page_size() + layout.slack()
}

// Focuses on the page that holds the byte at `offset`, or else on the last page, and returns the
// place where it starts.
simd fn Tree.focus_on(edit self, offset: Int) -> Cursor {
  proved require @has_sound_pages(), 0 <= offset <= @text().size

  claim never panics
  claim identical(self, Tree { ..old self, focus: @focus }) and @is_focused()
  claim result == @focus.start and 0 <= offset - result.offset <= @focus.place.page.text.size

  var start = Cursor {}, path = @focus.path.take()
  path.clear()
  shelf = @trace(:offset(offset), edit start, edit path, notes_path: true)
  spec spot = spot_at(@root.children(), path)
  index = @enter_shelf(shelf, :offset(offset), edit start)
  proof path_goes_on(@root.children(), path, index)
  path.push(index)

  spec (found, leaf) = (spot_at(@root.children(), path), shelf.pages[index])
  spec place = Among { before: found.before, page: leaf, after: found.after }
  proof {
    texts_join(spot.before, pages_under(shelf.children()[..index]))
    one_page(leaf, 1)
    Goal.offset(offset).is_local(@text(), start, leaf.text.size, 0, @tab_width())
    place.has_all(@root.children(), path)
    middle_lies_at([], place.before, [leaf] + place.after, @text(), 0)
    pages_are_scanned(place.before, @text(), 0, @tab_width())
  }

  (id, least_size) = (shelf.pages[index].id, @least_size(shelf, index))
  @focus = Focus { path, id, least_size, place: proof_only(place), start: proof_only(start) }
  start
}

// Returns the size below which one of a shelf's pages would have to be merged or dropped.
inline fn Tree.least_size(self, shelf: Shelf, index: Int) -> Int {
  proved require @has_sound_pages(), shelf.is_sound(@pool.layout), 0 <= index < shelf.ruler.count

  claim never panics

  (ruler, page_size) = (shelf.ruler, @pool.layout.page_size())
  var least = if ruler.size_of(index) == @size() { 0 } else { 1 }
  if index > 0 { least = max(least, page_size - ruler.size_of(index - 1) + 1) }
  if index + 1 < ruler.count { least = max(least, page_size - ruler.size_of(index + 1) + 1) }
  least
}

// Makes an edit that the caret can't take where it is.
fn Tree.replace_elsewhere(edit self, start: Int, end: Int, bytes: [u8]) {
  proved require @is_sound(), 0 <= start <= end <= @text().size

  claim never panics except [too_many_pages, "deep recursion"]
  claim @is_sound() and @has_made_edit(old self, start, end, bytes)

  layout = @pool.layout
  @caret = none
  if max(end - start, bytes.size) <= layout.page_size() {
    page_start = @focus_on(start)
    proof @focus_is_read()

    @caret = @pool.page(@focus.id).caret_for(start, end, page_start, layout.tab_width)
    if @type_at_caret(start, end, bytes) { return }

    @caret = none
    if @replace_in_focus(start, end, bytes, page_start.offset) { return }
  }

  if continues_char(bytes.first()) or continues_char(@byte_at(end)) {
    @splice_with_neighbors(start, end, bytes)
  } else {
    @splice(start, end, bytes)
  }
}

// Makes an edit in the page that's in focus, if the tree can keep its shape and that page has every
// byte that could share a character with the edit's. Otherwise it returns false.
fn Tree.replace_in_focus(edit self, start: Int, end: Int, bytes: [u8], page_start: Int) -> Bool {
  proved require @is_sound(), @caret is none, @is_focused(), page_start == @focus.start.offset
  proved require 0 <= start <= end <= @text().size

  claim never panics except ["deep recursion"]
  claim if result {
    @is_sound() and @has_made_edit(old self, start, end, bytes)
  } else {
    identical(self, old self)
  }

  proof {
    @root_is_scanned()
    @focus_is_read()
  }

  (layout, id) = (@pool.layout, @focus.id)
  size = @pool.page(id).marks.size
  if max(start - max_continuation, 0) < page_start
      or min(end + max_continuation, @size()) > page_start + size
      or not @focus.allows(size - (end - start) + bytes.size, layout) {
    return false
  }

  @pool.replace(id, start - page_start, end - page_start, bytes)
  spec changed = @pool.page_ref(id)
  proof editing_in_focus(old @pool, @pool, @focus.place, changed, start, end, bytes)
  set_summary(edit @root.value, @focus.path, @pool.leaf(id), layout, @focus.place)
  proof @focus.place.with_page(changed).has_all(@root.children(), @focus.path)
  true
}

// An edit beside a continuation byte may put a character together from parts in different pages. A
// splice cuts its new bytes only between characters, so this widens it to take in the whole of any
// such character.
fn Tree.splice_with_neighbors(edit self, start: Int, end: Int, bytes: [u8]) {
  proved require @is_sound(), @caret is none, 0 <= start <= end <= @text().size

  claim never panics except [too_many_pages, "deep recursion"]
  claim @is_sound() and @has_made_edit(old self, start, end, bytes)

  proof @root_is_scanned()
  wide_start = max(start - max_continuation, 0)
  var wide_end = end
  while wide_end < end + max_continuation and continues_char(@byte_at(wide_end)) { wide_end += 1 }

  proof widened_edit(@text(), start, end, bytes, wide_end)
  widened = concat([@bytes(wide_start, start), bytes, @bytes(end, wide_end)])
  @splice(wide_start, wide_end, widened)
}
