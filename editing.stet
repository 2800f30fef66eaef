// Chooses the cheapest way to make an edit: at the caret, within one page, or by reshaping the
// tree.
part of tree

// Replaces the bytes from `start` up to `end`.
pub fn Tree.replace(edit self, start: Int, end: Int, bytes: [u8]) {
  proved require @is_sound(), 0 <= start <= end <= @text().size

  claim never panics except [too_many_pages, "deep recursion"]
  claim @is_sound() and @has_made_edit(old self, start, end, bytes)

  old_size = @size()
  if not @type_at_caret(start, end, bytes) { @replace_elsewhere(start, end, bytes) }

  // Unused pages are kept for later edits, since giving them back means holding what's left twice
  // more while it's indexed again. Under a tenth of the text can afford that.
  prove @is_sound() and @has_made_edit(old self, start, end, bytes)
  if 10 * @size() < old_size and @pool.reserved_bytes() - @size() > max_idle_bytes {
    self = Tree(@bytes(0, @size()), @pool.layout)
  }
}

// With the branches and the list of unused pages, this is still under 1 MB.
const max_idle_bytes = 950_000

pub spec fn Tree.has_made_edit(self, earlier: Tree, start: Int, end: Int, bytes: [u8]) -> Bool {
  0 <= start <= end <= earlier.text().size
    and @text() == edited(earlier.text(), start, end, bytes)
    and @tab_width() == earlier.tab_width()
}

// Makes an edit that ends at the caret, if it's within the caret's chunk and the tree can keep its
// shape. Otherwise it returns false.
simd fn Tree.type_at_caret(edit self, start: Int, end: Int, bytes: [u8]) -> Bool {
  proved require @is_sound(), 0 <= start <= end <= @text().size

  claim never panics except ["deep recursion"]
  claim if result {
    @is_sound() and @has_made_edit(old self, start, end, bytes)
  } else {
    identical(self, old self)
  }

  proof if @caret is some(was) {
    @caret_is_scanned(was)
    @root_is_scanned()
    @focus_is_read()
  }

  edit caret = @caret else return false
  if end != caret.offset or not caret.reaches(start) { return false }

  (layout, id, growth) = (@pool.layout, @focus.id, bytes.size - (end - start))
  found = @pool.page(id)
  if not @focus.allows(found.marks.size + growth, layout)
      or not found.can_type(caret, start, bytes, layout) {
    return false
  }

  // The next page may begin with stray bytes that would complete a character.
  if end == caret.page_start + found.marks.size and end < @root.ruler.size() { return false }

  prove not continues(bytes, 0) and not continues((old self).text(), end)
  has_moved = @pool.type_at(id, edit caret, start, bytes, @focus.start)
  spec (place, changed) = (@focus.place, @pool.page_ref(id))
  proof editing_in_focus(old @pool, @pool, place, changed, start, end, bytes)
  if has_moved {
    set_summary(edit @root.value, @focus.path, @pool.leaf(id), layout, @focus.place)
  } else {
    grow(
      edit @root.value,
      @focus.path,
      growth,
      proof_only(changed),
      proof_only(layout),
      @focus.place,
    )
  }

  @focus.place = proof_only(place.with_page(changed))
  proof @focus.place.has_all(@root.children, @focus.path)
  true
}

inline fn Focus.allows(self, size: Int, layout: Layout) -> Bool {
  @least_size <= size <= layout.page_size() + layout.slack()
}

// Changes the size of the page at the end of a path, which is now `changed`.
simd fn grow(
  edit node: Node,
  path: [Int],
  growth: Int,
  changed: ProofOnly<PageRef>,
  layout: ProofOnly<Layout>,
  place: ProofOnly<Among>,
) {
  proved require node.can_change(path, place, changed, layout)
  proved require changed.stretch(layout.tab_width)
    == place.page.stretch(layout.tab_width).grown(growth)

  claim never panics except ["deep recursion"]
  claim node.has_changed(old node, path, place.with_page(changed), layout)
  claim node.ruler.row(layout.tab_width).total()
    == (old node).ruler.row(layout.tab_width).total().grown(growth)

  proof node.going_down(path, place, changed, layout)
  spec (inner, earlier) = (inner_place(node.children, path, place.page), node.children[path[0]])
  proof earlier.is_a_branch(layout)
  match edit node.children[path[0]] {
    :node(lower) => grow(edit lower.value, path[1..], growth, changed, layout, proof_only(inner))
    :shelf(shelf) => {
      spec was = shelf.value
      proof {
        was.changing_page(path[1..], inner, changed, layout)
        measured_is_possible(changed.text, 0, changed.text.size, layout.tab_width)
      }

      shelf.ruler.grow(path[1], growth, proof_only(layout.tab_width))
      shelf.pages[path[1]].text = proof_only(changed.text)
      prove shelf.pages[path[1]] == changed and shelf.is_sound(layout)
      proof shelf.changed_page(was, path[1..], inner, changed)
    }
    :page(_) => panic("pages are on shelves")
  }

  proof {
    coming_up((old node).children, node.children, path, place, changed)
    node.children[path[0]].is_a_branch(layout)
    inner.with_page(changed).has_all(node.children[path[0]].children(), path[1..])
    sum_is_possible(node.children[path[0]].pages(), layout.tab_width)
  }

  node.ruler.grow(path[0], growth, proof_only(layout.tab_width))
}

// Changes the summary of the page at the end of a path.
simd fn set_summary(
  edit node: Node,
  path: [Int],
  leaf: Leaf,
  layout: Layout,
  place: ProofOnly<Among>,
) {
  proved require node.can_change(path, place, leaf.page, layout), leaf.is_sound(layout)

  claim never panics except ["deep recursion"]
  claim node.has_changed(old node, path, place.with_page(leaf.page), layout)

  proof node.going_down(path, place, leaf.page, layout)
  spec inner = inner_place(node.children, path, place.page)
  tab_width = layout.tab_width
  var part = leaf.summary
  match edit node.children[path[0]] {
    :node(lower) => {
      set_summary(edit lower.value, path[1..], leaf, layout, proof_only(inner))
      part = lower.ruler.summary(tab_width)
    }
    :shelf(shelf) => {
      spec was = shelf.value
      proof was.changing_page(path[1..], inner, leaf.page, layout)
      _ = shelf.ruler.set(path[1], leaf.summary, tab_width)
      shelf.pages[path[1]].text = leaf.page.text
      prove shelf.pages[path[1]] == leaf.page and shelf.is_sound(layout)
      proof shelf.changed_page(was, path[1..], inner, leaf.page)
      part = shelf.ruler.summary(tab_width)
    }
    :page(_) => panic("pages are on shelves")
  }

  proof {
    coming_up((old node).children, node.children, path, place, leaf.page)
    node.children[path[0]].is_a_branch(layout)
    inner.with_page(leaf.page).has_all(node.children[path[0]].children(), path[1..])
  }

  _ = node.ruler.set(path[0], part, tab_width)
}

// Focuses on the page that holds the byte at `offset`, or else on the last page, and returns the
// place where it starts.
simd fn Tree.focus_on(edit self, offset: Int) -> Cursor {
  proved require @has_sound_pages(), 0 <= offset <= @text().size

  claim never panics
  claim identical(self, Tree { ..old self, focus: @focus }) and @is_focused()
  claim result == @focus.start and 0 <= offset - result.offset <= @focus.place.page.text.size

  var start = Cursor {}, path = @focus.path.take()
  path.clear()
  shelf = @trace_path(offset, edit start, edit path)
  spec spot = spot_at(@root.children, path)
  index = @enter_shelf(shelf, :offset(offset), edit start)
  proof path_goes_on(@root.children, path, index)
  path.push(index)

  spec (found, leaf) = (spot_at(@root.children, path), shelf.pages[index])
  spec place = Among { before: found.before, page: leaf, after: found.after }
  proof {
    texts_join(spot.before, pages_under(shelf.children()[..index]))
    one_page(leaf, 1)
    Goal.offset(offset).is_local(@text(), start, leaf.text.size, 0, @tab_width())
    place.has_all(@root.children, path)
    middle_lies_at([], place.before, [leaf] + place.after, @text(), 0)
    pages_are_scanned(place.before, @text(), 0, @tab_width())
  }

  (id, least_size) = (shelf.pages[index].id, @least_size(shelf, index))
  @focus = Focus { path, id, least_size, place: proof_only(place), start: proof_only(start) }
  start
}

// Walks down to the shelf that has an offset as `descend` does, and notes the way there.
inline fn Tree.trace_path(
  self,
  offset: Int,
  edit start: Cursor,
  edit path: List<Int>,
) -> read Shelf {
  from self
  proved require @has_sound_pages(), 0 <= offset <= @text().size, start == Cursor {}, path.size == 0

  claim never panics
  claim result.is_sound(@pool.layout)
    and @has_goal_in(pages_under(result.children()), :offset(offset), start)
  claim @is_traced(path, result.children(), start) and path.size > 0

  proof @starting(:offset(offset))
  var node: read Node = @root.value
  loop {
    invariant @is_traced(path, node.children, start)

    spec levels = node.height.levels

    decreases levels

    index = @enter_node(node, :offset(offset), edit start)
    proof if path.size > 0 {
      path_goes_on(@root.children, path, index)
      texts_join(spot_at(@root.children, path).before, pages_under(node.children[..index]))
    }

    path.push(index)
    match node.children[index] {
      :node(lower) => node = lower.value
      :shelf(shelf) => return shelf.value
      :page(_) => panic("pages are on shelves")
    }
  }
}

// Returns the size below which one of a shelf's pages would have to be merged or dropped.
inline fn Tree.least_size(self, shelf: Shelf, index: Int) -> Int {
  proved require @has_sound_pages(), shelf.is_sound(@pool.layout), 0 <= index < shelf.ruler.count

  claim never panics

  (ruler, page_size) = (shelf.ruler, @pool.layout.page_size())
  var least = if ruler.size_of(index) == @size() { 0 } else { 1 }
  if index > 0 { least = max(least, page_size - ruler.size_of(index - 1) + 1) }
  if index + 1 < ruler.count { least = max(least, page_size - ruler.size_of(index + 1) + 1) }
  least
}

// Makes an edit that the caret can't take where it is.
fn Tree.replace_elsewhere(edit self, start: Int, end: Int, bytes: [u8]) {
  proved require @is_sound(), 0 <= start <= end <= @text().size

  claim never panics except [too_many_pages, "deep recursion"]
  claim @is_sound() and @has_made_edit(old self, start, end, bytes)

  layout = @pool.layout
  @caret = none
  if max(end - start, bytes.size) <= layout.page_size() {
    page_start = @focus_on(start)
    proof @focus_is_read()

    @caret = @pool.page(@focus.id).caret_for(start, end, page_start, layout.tab_width)
    if @type_at_caret(start, end, bytes) { return }

    @caret = none
    if @replace_in_focus(start, end, bytes, page_start.offset) { return }
  }

  if continues_char(bytes.first()) or continues_char(@byte_at(end)) {
    @splice_with_neighbors(start, end, bytes)
  } else {
    @splice(start, end, bytes)
  }
}

// Makes an edit in the page that's in focus, if the tree can keep its shape and that page has every
// byte that could share a character with the edit's. Otherwise it returns false.
fn Tree.replace_in_focus(edit self, start: Int, end: Int, bytes: [u8], page_start: Int) -> Bool {
  proved require @is_sound(), @caret is none, @is_focused(), page_start == @focus.start.offset
  proved require 0 <= start <= end <= @text().size

  claim never panics except ["deep recursion"]
  claim if result {
    @is_sound() and @has_made_edit(old self, start, end, bytes)
  } else {
    identical(self, old self)
  }

  proof {
    @root_is_scanned()
    @focus_is_read()
  }

  (layout, id) = (@pool.layout, @focus.id)
  size = @pool.page(id).marks.size
  if max(start - max_continuation, 0) < page_start
      or min(end + max_continuation, @size()) > page_start + size
      or not @focus.allows(size - (end - start) + bytes.size, layout) {
    return false
  }

  @pool.replace(id, start - page_start, end - page_start, bytes)
  spec changed = @pool.page_ref(id)
  proof editing_in_focus(old @pool, @pool, @focus.place, changed, start, end, bytes)
  set_summary(edit @root.value, @focus.path, @pool.leaf(id), layout, @focus.place)
  proof @focus.place.with_page(changed).has_all(@root.children, @focus.path)
  true
}

// An edit beside a continuation byte may put a character together from parts in different pages. A
// splice cuts its new bytes only between characters, so this widens it to take in the whole of any
// such character.
fn Tree.splice_with_neighbors(edit self, start: Int, end: Int, bytes: [u8]) {
  proved require @is_sound(), @caret is none, 0 <= start <= end <= @text().size

  claim never panics except [too_many_pages, "deep recursion"]
  claim @is_sound() and @has_made_edit(old self, start, end, bytes)

  proof @root_is_scanned()
  wide_start = max(start - max_continuation, 0)
  var wide_end = end
  while wide_end < end + max_continuation and continues_char(@byte_at(wide_end)) { wide_end += 1 }

  proof widened_edit(@text(), start, end, bytes, wide_end)
  widened = concat([@bytes(wide_start, start), bytes, @bytes(end, wide_end)])
  @splice(wide_start, wide_end, widened)
}
