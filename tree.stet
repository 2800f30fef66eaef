// A B-tree whose leaves are pages of text, and whose nodes each keep a ruler of their children.
//
// Between calls, every ruler is current, every page is at the same depth, and no two siblings that
// are next to each other would fit in one. Only an empty text has an empty page. No character is
// split between two pages, so each page can be read by itself.
import ./page { Caret, Layout, Page }
import ./pool { Leaf, PageId, Pieces, Pool }
import ./ruler { Ruler, Tally }
import ./summary { Cursor, Summary, TabWidth }
import ./widths { continues_char, max_continuation }

// A *branch* is a node or a shelf, and has a child for each part of its ruler.
type Child = page(PageId) | shelf(Box<Shelf>) | node(Box<Node>)
type Node { ruler: Ruler<Int, Int, 64>, children: List<Child> }

// Most branches are just above the pages. Their numbers fit in 32 bits, which helps to keep them
// all in the processor's cache.
type Shelf { ruler: Ruler<i32, i32, 64>, pages: [PageId; 64] }

pub type Tree {
  pool: Pool,
  root: Box<Node>,
  focus: Focus = Focus {},
  caret: Caret? = none,  // Where the last edit ended, if it was typed in the page that's in focus.
}

// The page that's being edited.
type Focus {
  path: List<Int> = [],  // The child to take from each branch, starting at the root.
  id: PageId = 0,
  least_size: Int = 0,  // Any smaller, and it would have to be merged or dropped.
}

pub fn Tree.new(text: [u8], layout: Layout) -> Tree {
  var pool = Pool(layout)
  root = root_of(parts_of(pool.add(Pieces { middle: text })), edit pool)
  Tree { pool, root }
}

pub inline fn Tree.size(self) -> Int { @root.ruler.size() }
pub inline fn Tree.newlines(self) -> Int { @root.ruler.newlines() }

// Walks down to a shelf, by the child that `choose` picks from each node's ruler.
inline fn Tree.descend(self, choose: fn(Ruler<Int, Int, 64>) -> Int) -> read Shelf {
  from self

  var node: read Node = @root.value
  loop {
    match node.children[choose(node.ruler)] {
      :node(lower) => node = lower.value
      :shelf(shelf) => {
        // The search of its ruler will wait for memory, so these can be fetched meanwhile.
        for index in 0..64 by 16 { shelf.pages.prefetch(index) }
        return shelf.value
      }
      :page(_) => panic("pages are on shelves")
    }
  }
}

// Each of these picks a part, and moves `start` from the start of the row to the start of that
// part.

inline fn enter_at_offset<T: Tally + Number>(
  row: Ruler<T, T, 64>,
  offset: Int,
  edit start: Cursor,
  tab_width: TabWidth,
) -> Int {
  index = row.part_at_offset(offset - start.offset)
  start = row.place_of(index, start, tab_width)
  index
}

inline fn enter_at_position<T: Tally + Number>(
  row: Ruler<T, T, 64>,
  line: Int,
  column: Int,
  edit start: Cursor,
  tab_width: TabWidth,
) -> Int {
  index = row.part_at_position(line, column, start, tab_width)
  start = row.place_of(index, start, tab_width)
  index
}

// These two don't keep track of the column.

inline fn enter_at_byte<T: Tally + Number>(
  row: Ruler<T, T, 64>,
  offset: Int,
  edit start: Int,
) -> Int {
  index = row.part_at_offset(offset - start)
  start += row.offset(index)
  index
}

inline fn enter_before_line<T: Tally + Number>(
  row: Ruler<T, T, 64>,
  line: Int,
  edit start: Cursor,
) -> Int {
  index = row.part_before_line(line - start.line)
  start.offset += row.offset(index)
  start.line += row.line(index)
  index
}

// Returns the text from `offset` to the end of its page.
inline fn Tree.text_from(self, offset: Int) -> [u8] {
  var start = 0
  shelf = @descend(row => enter_at_byte(row, offset, edit start))
  index = enter_at_byte(shelf.ruler, offset, edit start)
  @pool.page(shelf.pages[index]).bytes[offset - start..shelf.ruler.size_of(index)]
}

simd fn Tree.byte_at(self, offset: Int) -> u8? { @text_from(offset).first() }

// Returns the place of the character that holds the byte at `offset`, or of the text's end.
pub inline fn Tree.cursor_at(self, offset: Int) -> Cursor {
  if @caret is some(caret) and caret.offset == offset { return caret.place(@pool.layout.tab_width) }
  @find_cursor(offset)
}

simd fn Tree.find_cursor(self, offset: Int) -> Cursor {
  require 0 <= offset <= @size()

  tab_width = @pool.layout.tab_width
  var start = Cursor {}
  shelf = @descend(row => enter_at_offset(row, offset, edit start, tab_width))
  index = shelf.ruler.part_at_offset(offset - start.offset)
  id = shelf.pages[index]
  @pool.prefetch_marks(id)
  @pool.prefetch_up_to(id, offset - start.offset - shelf.ruler.offset(index))
  @pool.page(id).cursor_at(offset, shelf.ruler.place_of(index, start, tab_width), tab_width)
}

// Returns the page that holds the newline before a line, where that page starts, and where the
// newline is in it.
inline fn Tree.newline_before(self, line: Int, reads_ahead: Bool) -> (Page, Int, Int) {
  var start = Cursor {}
  shelf = @descend(row => enter_before_line(row, line, edit start))
  line_in_shelf = line - start.line
  index = enter_before_line(shelf.ruler, line, edit start)
  @pool.prefetch_marks(shelf.pages[index])
  if reads_ahead and shelf.ruler.has_long_lines(index) { @read_ahead(shelf, line_in_shelf + 1) }

  found = @pool.page(shelf.pages[index])
  (found, start.offset, found.newline_before(line - start.line))
}

// An editor draws lines in order, and long ones are too far apart for the processor to notice. So
// this starts to fetch the text around the newline before a line, and the marks for the next one.
inline fn Tree.read_ahead(self, shelf: Shelf, line: Int) {
  if line >= shelf.ruler.newlines() { return }
  @pool.prefetch_marks(shelf.pages[shelf.ruler.part_before_line(line + 1)])

  index = shelf.ruler.part_before_line(line)
  marks = @pool.page(shelf.pages[index]).marks.ruler
  chunk = marks.part_before_line(line - shelf.ruler.line(index))
  @pool.prefetch_around(shelf.pages[index], marks.offset(chunk) + marks.size_of(chunk) / 2)
}

pub simd fn Tree.line_start(self, line: Int) -> Int {
  require 0 <= line <= @newlines()

  if line == 0 { return 0 }
  (_, page_start, newline) = @newline_before(line, reads_ahead: false)
  page_start + newline + 1
}

pub simd fn Tree.line_end(self, line: Int) -> Int {
  require 0 <= line <= @newlines()

  if line == @newlines() { return @size() }
  (found, page_start, newline) = @newline_before(line + 1, reads_ahead: true)
  @before_carriage_return(found, page_start, newline)
}

// Returns the offset of the character that covers a column of a line, or else of that line's end.
pub simd fn Tree.offset_at(self, line: Int, column: Int) -> Int {
  require 0 <= line <= @newlines(), column >= 0

  tab_width = @pool.layout.tab_width
  var start = Cursor {}
  shelf = @descend(row => enter_at_position(row, line, column, edit start, tab_width))
  shelf.ruler.prefetch()
  index = enter_at_position(shelf.ruler, line, column, edit start, tab_width)
  id = shelf.pages[index]
  @pool.prefetch_marks(id)
  if shelf.ruler.likely_offset(index, line - start.line, column - start.column) is some(likely) {
    @pool.prefetch_around(id, likely)
  }

  found = @pool.page(id)
  stop = found.offset_at(line, column, start, tab_width)
  if found.text().get(stop) == '\n' {
    @before_carriage_return(found, start.offset, stop)
  } else {
    start.offset + stop
  }
}

// A line ends before its CR LF, and the CR may be in the page before.
inline fn Tree.before_carriage_return(self, found: Page, page_start: Int, newline: Int) -> Int {
  offset = page_start + newline
  follows_return = if newline > 0 {
    found.text()[newline - 1] == '\r'
  } else {
    offset > 0 and @byte_at(offset - 1) == '\r'
  }

  offset - Int(follows_return)
}

// Copies the bytes from `start` up to `end`.
pub simd fn Tree.bytes(self, start: Int, end: Int) -> List<u8> {
  require 0 <= start <= end <= @size()

  var out = List<u8>()
  out.reserve_exact(end - start)
  var at = start
  while at < end {
    text = @text_from(at).first_items(end - at)
    out.extend(text)
    at += text.size
  }

  out
}

// Replaces the bytes from `start` up to `end`.
pub fn Tree.replace(edit self, start: Int, end: Int, bytes: [u8]) {
  require 0 <= start <= end <= @size()

  if not @type_at_caret(start, end, bytes) { @replace_elsewhere(start, end, bytes) }
}

// Makes an edit that ends at the caret, if it's within the caret's chunk and the tree can keep its
// shape. Otherwise it returns false.
simd fn Tree.type_at_caret(edit self, start: Int, end: Int, bytes: [u8]) -> Bool {
  edit caret = @caret else return false
  if end != caret.offset or not caret.reaches(start) { return false }

  (layout, id, growth) = (@pool.layout, @focus.id, bytes.size - (end - start))
  found = @pool.page(id)
  if not @focus.allows(found.marks.size + growth, layout)
      or not found.can_type(caret, start, bytes, layout) {
    return false
  }

  // The next page may begin with stray bytes that would complete a character.
  if end == caret.page_start + found.marks.size and end < @root.ruler.size() { return false }

  if @pool.type_at(id, edit caret, start, bytes) {
    set_summary(edit @root.value, @focus.path, @pool.summary(id), layout.tab_width)
  } else {
    grow(edit @root.value, @focus.path, growth)
  }

  true
}

inline fn Focus.allows(self, size: Int, layout: Layout) -> Bool {
  @least_size <= size <= layout.page_size() + layout.slack()
}

// Changes the size of the page at the end of a path.
simd fn grow(edit node: Node, path: [Int], growth: Int) {
  node.ruler.grow(path[0], growth)
  match edit node.children[path[0]] {
    :node(lower) => grow(edit lower.value, path[1..], growth)
    :shelf(shelf) => shelf.ruler.grow(path[1], growth)
    :page(_) => panic("pages are on shelves")
  }
}

// Changes the summary of the page at the end of a path.
simd fn set_summary(edit node: Node, path: [Int], leaf: Summary, tab_width: TabWidth) {
  var part = leaf
  match edit node.children[path[0]] {
    :node(lower) => {
      set_summary(edit lower.value, path[1..], leaf, tab_width)
      part = lower.ruler.summary(tab_width)
    }
    :shelf(shelf) => {
      _ = shelf.ruler.set(path[1], leaf, tab_width)
      part = shelf.ruler.summary(tab_width)
    }
    :page(_) => panic("pages are on shelves")
  }

  _ = node.ruler.set(path[0], part, tab_width)
}

// Focuses on the page that holds the byte at `offset`, or else on the last page, and returns the
// place where it starts.
simd fn Tree.focus_on(edit self, offset: Int) -> Cursor {
  layout = @pool.layout
  var start = Cursor {}, path = @focus.path.take()
  path.clear()
  shelf = @descend(row => {
    index = enter_at_offset(row, offset, edit start, layout.tab_width)
    path.push(index)
    index
  })

  index = enter_at_offset(shelf.ruler, offset, edit start, layout.tab_width)
  path.push(index)
  var least_size = if shelf.ruler.size_of(index) == @size() { 0 } else { 1 }
  for neighbor in [index - 1, index + 1] {
    if 0 <= neighbor < shelf.ruler.count {
      least_size = max(least_size, layout.page_size() - shelf.ruler.size_of(neighbor) + 1)
    }
  }

  id = shelf.pages[index]
  @focus = Focus { path, id, least_size }
  start
}

fn Tree.replace_elsewhere(edit self, start: Int, end: Int, bytes: [u8]) {
  layout = @pool.layout
  @caret = none
  if max(end - start, bytes.size) <= layout.page_size() {
    page_start = @focus_on(start)
    @caret = @pool.page(@focus.id).caret_for(start, end, page_start, layout.tab_width)
    if @type_at_caret(start, end, bytes) { return }

    @caret = none
    if @replace_in_focus(
      start - page_start.offset,
      end - page_start.offset,
      bytes,
      page_start.offset,
    ) {
      return
    }
  }

  if continues_char(bytes.first()) or continues_char(@byte_at(end)) {
    @splice_with_neighbors(start, end, bytes)
  } else {
    @splice(start, end, bytes)
  }

  // Unused pages are kept for later edits. But an edit that removes most of the text can afford to
  // index the rest again, and so give them back.
  if end - start > @size() and @pool.unused_count() > max_idle_pages {
    self = Tree(@bytes(0, @size()), @pool.layout)
  }
}

const max_idle_pages = 256

// Makes an edit in the page that's in focus, if the tree can keep its shape and that page has every
// byte that could share a character with the edit's. Otherwise it returns false.
fn Tree.replace_in_focus(edit self, start: Int, end: Int, bytes: [u8], page_start: Int) -> Bool {
  (layout, id) = (@pool.layout, @focus.id)
  size = @pool.page(id).marks.size
  if (start < max_continuation and page_start > 0)
      or min(page_start + end + max_continuation, @size()) > page_start + size
      or not @focus.allows(size - (end - start) + bytes.size, layout) {
    return false
  }

  @pool.replace(id, start, end, bytes)
  set_summary(edit @root.value, @focus.path, @pool.summary(id), layout.tab_width)
  true
}

// An edit beside a continuation byte may put a character together from parts in different pages. A
// splice cuts its new bytes only between characters, so this widens it to take in the whole of any
// such character.
fn Tree.splice_with_neighbors(edit self, start: Int, end: Int, bytes: [u8]) {
  wide_start = max(start - max_continuation, 0)
  var wide_end = end
  while wide_end < end + max_continuation and continues_char(@byte_at(wide_end)) { wide_end += 1 }

  widened = concat([@bytes(wide_start, start), bytes, @bytes(end, wide_end)])
  @splice(wide_start, wide_end, widened)
}

// Replaces a range, and reshapes the tree around it.
fn Tree.splice(edit self, start: Int, end: Int, bytes: [u8]) {
  top = replace(edit @root, empty_node())
  row = spliced(:node(top), start, end, bytes, edit @pool)
  @root = root_of(row, edit @pool)
}

// A child that's been taken out of its parent. Its summary comes with it, so that moving it doesn't
// mean reading it.
type Part { summary: Summary, child: Child }

fn parts_of(leaves: [Leaf]) -> List<Part> {
  leaves.map(leaf => Part { summary: leaf.summary, child: :page(leaf.id) })
}

// Replaces a range of a child's text, and returns the children that take its place.
// allow(may-not-terminate): it only recurses to the level below, so the tree's height bounds it.
fn spliced(take child: Child, start: Int, end: Int, bytes: [u8], edit pool: Pool) -> List<Part> {
  if child is :page(id) { return parts_of(pool.splice(id, start, end, bytes)) }

  layout = pool.layout
  (first, first_start, first_end) = child.part_at(start)
  (last, last_start, _) = child.part_at(max(end - 1, start))
  after = child.take_parts(last + 1, layout)
  var touched = child.take_parts(first, layout)

  // The parts before the edit stay where they are, apart from one that it may merge with.
  var row = child.take_parts(max(first - 1, 0), layout)
  (head, tail) = (touched.remove(0), touched.pop())
  for part in touched { release(part.child, edit pool) }

  head_end = min(end, first_end) - first_start
  new_head = spliced(head.child, start - first_start, head_end, bytes, edit pool)
  join(edit row, new_head, edit pool)
  if take tail is some(part) {
    new_tail = spliced(part.child, 0, end - last_start, [], edit pool)
    join(edit row, new_tail, edit pool)
  }

  join(edit row, after, edit pool)
  refilled(child, row, layout)
}

// Gives up all the pages below a child, without reading them.
fn release(child: Child, edit pool: Pool) {
  match child {
    :page(id) => pool.release(id)
    :shelf(shelf) => for id in shelf.pages[..shelf.ruler.count] { pool.release(id) }
    :node(node) => for lower in node.children { release(lower, edit pool) }
  }
}

// Puts one row of siblings after another, and merges the two that meet if they fit in one.
fn join(edit row: List<Part>, take more: List<Part>, edit pool: Pool) {
  if row.last() is some(left)
      and more.first() is some(right)
      and fit_in_one(left, right, pool.layout) {
    both = merged(row.remove(row.size - 1).child, more.remove(0).child, edit pool)
    row.append(both)
  }

  row.append(more)
}

fn fit_in_one(left: Part, right: Part, layout: Layout) -> Bool {
  if left.child is :page(_) {
    return left.summary.size + right.summary.size <= layout.page_size()
  }

  left.child.count() + right.child.count() <= left.child.fanout(layout)
}

// allow(may-not-terminate): it only recurses to the level below, so the tree's height bounds it.
fn merged(take left: Child, take right: Child, edit pool: Pool) -> List<Part> {
  if left is :page(first) and right is :page(second) { return parts_of(pool.merge(first, second)) }

  layout = pool.layout
  var row = left.take_parts(left.count() - 1, layout)
  join(edit row, right.take_parts(0, layout), edit pool)
  refilled(left, row, layout)
}

// Adds parts to a branch. Returns it, unless it's empty, and new branches for those that don't fit.
fn refilled(take branch: Child, take parts: List<Part>, layout: Layout) -> List<Part> {
  // A branch may grow a little past its first size, so that most pastes don't split it.
  fanout = branch.fanout(layout)
  has_room = branch.count() + parts.size <= fanout + fanout / 8
  var row = List<Part>()
  for part in take parts {
    if not has_room and branch.count() >= fanout {
      full = replace(edit branch, empty_parent_of(part.child))
      row.push(Part { summary: full.summary(layout), child: full })
    }

    branch.push(part, layout)
  }

  if branch.count() > 0 {
    row.push(Part { summary: branch.summary(layout), child: branch })
  }

  row
}

// Returns the lowest node that can be above a whole row.
fn root_of(take row: List<Part>, edit pool: Pool) -> Box<Node> {
  if row.is_empty() { row = parts_of(pool.add(Pieces {})) }
  while row.size > 1 or row[0].child is not :node(_) {
    parent = empty_parent_of(row[0].child)
    row = refilled(parent, row, pool.layout)
  }

  while edit row[0].child is :node(node) and node.children is [:node(_)] {
    row = row[0].child.take_parts(0, pool.layout)
  }

  :node(root) = take row.remove(0).child else panic("both loops end at a node")
  root
}

fn empty_node() -> Box<Node> { Box.of(Node { ruler: Ruler(), children: [] }) }

fn empty_parent_of(child: Child) -> Child {
  if child is not :page(_) { return :node(empty_node()) }
  :shelf(Box.of(Shelf { ruler: Ruler(), pages: [0; 64] }))
}

// The rest of these treat the two kinds of branch alike.

// Returns how many children a new branch gets. With very wide tabs a shelf gets fewer, so that its
// columns still fit in 32 bits.
fn Child.fanout(self, layout: Layout) -> Int {
  if self is not :shelf(_) { return layout.fanout }
  widest_page = (layout.page_size() + layout.slack()) * layout.tab_width
  min(layout.fanout, Int(i32.max_value()) / widest_page * 8 / 9)
}

inline fn Child.count(self) -> Int {
  match self {
    :page(_) => panic("a page isn't a branch")
    :shelf(shelf) => shelf.ruler.count
    :node(node) => node.ruler.count
  }
}

fn Child.summary(self, layout: Layout) -> Summary {
  match self {
    :page(_) => panic("a page isn't a branch")
    :shelf(shelf) => shelf.ruler.summary(layout.tab_width)
    :node(node) => node.ruler.summary(layout.tab_width)
  }
}

// Returns the index of the part that holds the byte at `offset`, and where that starts and ends.
simd fn Child.part_at(self, offset: Int) -> (Int, Int, Int) {
  match self {
    :page(_) => panic("a page isn't a branch")
    :shelf(shelf) => span_at(shelf.ruler, offset)
    :node(node) => span_at(node.ruler, offset)
  }
}

inline fn span_at<T: Tally + Number>(row: Ruler<T, T, 64>, offset: Int) -> (Int, Int, Int) {
  index = row.part_at_offset(offset)
  (index, row.offset(index), row.offset(index + 1))
}

// Takes out the parts after the first `kept`.
simd fn Child.take_parts(edit self, kept: Int, layout: Layout) -> List<Part> {
  var parts = List<Part>()
  parts.reserve(@count() - kept)
  match edit self {
    :page(_) => panic("a page isn't a branch")
    :shelf(shelf) => {
      for index in kept..shelf.ruler.count {
        parts.push(Part {
          summary: shelf.ruler.part(index, layout.tab_width),
          child: :page(shelf.pages[index]),
        })
      }

      shelf.ruler.truncate(kept)
    }
    :node(node) => {
      for child in take node.children.split_off(kept) {
        parts.push(Part { summary: node.ruler.part(kept + parts.size, layout.tab_width), child })
      }

      node.ruler.truncate(kept)
    }
  }

  parts
}

inline fn Child.push(edit self, take part: Part, layout: Layout) {
  match edit self {
    :page(_) => panic("a page isn't a branch")
    :shelf(shelf) => {
      :page(id) = part.child else panic("a shelf holds pages")
      shelf.pages[shelf.ruler.count] = id
      shelf.ruler.push(part.summary, layout.tab_width)
    }
    :node(node) => {
      node.ruler.push(part.summary, layout.tab_width)
      node.children.push(part.child)
    }
  }
}
