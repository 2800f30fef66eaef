// Chooses the cheapest way to make an edit: at the caret, within one page, or by reshaping the
// tree.
part of tree

// Replaces the bytes from `start` up to `end`.
pub fn Tree.replace(edit self, start: Int, end: Int, bytes: [u8]) {
  require 0 <= start <= end <= @size()

  if not @type_at_caret(start, end, bytes) { @replace_elsewhere(start, end, bytes) }
}

// Makes an edit that ends at the caret, if it's within the caret's chunk and the tree can keep its
// shape. Otherwise it returns false.
simd fn Tree.type_at_caret(edit self, start: Int, end: Int, bytes: [u8]) -> Bool {
  edit caret = @caret else return false
  if end != caret.offset or not caret.reaches(start) { return false }

  (layout, id, growth) = (@pool.layout, @focus.id, bytes.size - (end - start))
  found = @pool.page(id)
  if not @focus.allows(found.marks.size + growth, layout)
      or not found.can_type(caret, start, bytes, layout) {
    return false
  }

  // The next page may begin with stray bytes that would complete a character.
  if end == caret.page_start + found.marks.size and end < @root.ruler.size() { return false }

  if @pool.type_at(id, edit caret, start, bytes, proof_only(Cursor {})) {
    set_summary(edit @root.value, @focus.path, @pool.leaf(id).summary, layout.tab_width)
  } else {
    grow(edit @root.value, @focus.path, growth, layout)
  }

  true
}

inline fn Focus.allows(self, size: Int, layout: Layout) -> Bool {
  @least_size <= size <= layout.page_size() + layout.slack()
}

// Changes the size of the page at the end of a path.
simd fn grow(edit node: Node, path: [Int], growth: Int, layout: Layout) {
  node.ruler.grow(path[0], growth, proof_only(layout.tab_width))
  match edit node.children[path[0]] {
    :node(lower) => grow(edit lower.value, path[1..], growth, layout)
    :shelf(shelf) => shelf.ruler.grow(path[1], growth, proof_only(layout.tab_width))
    :page(_) => panic("pages are on shelves")
  }
}

// Changes the summary of the page at the end of a path.
simd fn set_summary(edit node: Node, path: [Int], leaf: Summary, tab_width: TabWidth) {
  var part = leaf
  match edit node.children[path[0]] {
    :node(lower) => {
      set_summary(edit lower.value, path[1..], leaf, tab_width)
      part = lower.ruler.summary(tab_width)
    }
    :shelf(shelf) => {
      _ = shelf.ruler.set(path[1], leaf, tab_width)
      part = shelf.ruler.summary(tab_width)
    }
    :page(_) => panic("pages are on shelves")
  }

  _ = node.ruler.set(path[0], part, tab_width)
}

// Focuses on the page that holds the byte at `offset`, or else on the last page, and returns the
// place where it starts.
simd fn Tree.focus_on(edit self, offset: Int) -> Cursor {
  layout = @pool.layout
  var start = Cursor {}, path = @focus.path.take()
  path.clear()
  shelf = @descend(row => {
    index = enter_at_offset(row, offset, edit start, layout.tab_width)
    path.push(index)
    index
  })

  index = enter_at_offset(shelf.ruler, offset, edit start, layout.tab_width)
  path.push(index)
  var least_size = if shelf.ruler.size_of(index) == @size() { 0 } else { 1 }
  for neighbor in [index - 1, index + 1] {
    if 0 <= neighbor < shelf.ruler.count {
      least_size = max(least_size, layout.page_size() - shelf.ruler.size_of(neighbor) + 1)
    }
  }

  id = shelf.pages[index].id
  @focus = Focus { path, id, least_size }
  start
}

// Makes an edit that the caret can't take where it is.
fn Tree.replace_elsewhere(edit self, start: Int, end: Int, bytes: [u8]) {
  layout = @pool.layout
  @caret = none
  if max(end - start, bytes.size) <= layout.page_size() {
    page_start = @focus_on(start)
    @caret = @pool.page(@focus.id).caret_for(start, end, page_start, layout.tab_width)
    if @type_at_caret(start, end, bytes) { return }

    @caret = none
    if @replace_in_focus(start, end, bytes, page_start.offset) { return }
  }

  if continues_char(bytes.first()) or continues_char(@byte_at(end)) {
    @splice_with_neighbors(start, end, bytes)
  } else {
    @splice(start, end, bytes)
  }

  // Unused pages are kept for later edits. But an edit that removes most of the text can afford to
  // index the rest again, and so give them back.
  if end - start > @size() and @pool.unused_count() > max_idle_pages {
    self = Tree(@bytes(0, @size()), @pool.layout)
  }
}

const max_idle_pages = 256

// Makes an edit in the page that's in focus, if the tree can keep its shape and that page has every
// byte that could share a character with the edit's. Otherwise it returns false.
fn Tree.replace_in_focus(edit self, start: Int, end: Int, bytes: [u8], page_start: Int) -> Bool {
  (layout, id) = (@pool.layout, @focus.id)
  size = @pool.page(id).marks.size
  if max(start - max_continuation, 0) < page_start
      or min(end + max_continuation, @size()) > page_start + size
      or not @focus.allows(size - (end - start) + bytes.size, layout) {
    return false
  }

  @pool.replace(id, start - page_start, end - page_start, bytes)
  set_summary(edit @root.value, @focus.path, @pool.leaf(id).summary, layout.tab_width)
  true
}

// An edit beside a continuation byte may put a character together from parts in different pages. A
// splice cuts its new bytes only between characters, so this widens it to take in the whole of any
// such character.
fn Tree.splice_with_neighbors(edit self, start: Int, end: Int, bytes: [u8]) {
  wide_start = max(start - max_continuation, 0)
  var wide_end = end
  while wide_end < end + max_continuation and continues_char(@byte_at(wide_end)) { wide_end += 1 }

  widened = concat([@bytes(wide_start, start), bytes, @bytes(end, wide_end)])
  @splice(wide_start, wide_end, widened)
}
