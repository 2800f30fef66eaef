// A B-tree whose leaves are pages of text, and whose nodes each keep a ruler of their children.
//
// Between calls, every ruler is current, every page is at the same depth, and no two siblings that
// are next to each other would fit in one. Only an empty text has an empty page. No character is
// split between two pages, so each page can be read by itself.
part editing, reshaping, proofs/branches

import ./page { Caret, Layout, Page, pages_have_room, room }
import ./pool {
  Handle, Leaf, PageId, Pieces, Pool, pages_are_bounded, pages_of, replacing_part, replacing_within,
  too_many_pages,
}
import ./proofs/pages {
  cut_is_edit, edit_across, edit_in_context, edit_then_recut, is_edit, is_recut, one_page,
  recut_in_context, recut_twice, size_of, sum_is_possible, summed, sums_join, text_of, texts_join,
}
import ./proofs/row { Row, mark_is_possible, mark_steps, marks_rise }
import ./proofs/stretch { widest }
import ./ruler { Ruler, Tally }
import ./summary { Cursor, Summary, TabWidth, max_size }
import ./widths { continues_char, max_continuation }

// A *branch* is a node or a shelf, and has a child for each part of its ruler.
type Child = page(Handle) | shelf(Box<Shelf>) | node(Box<Node>)
type Node { ruler: Ruler<Int, Int, 64>, children: List<Child>, height: ProofOnly<Height> }

// Most branches are just above the pages. Their numbers fit in 32 bits, which helps to keep them
// all in the processor's cache.
type Shelf { ruler: Ruler<i32, i32, 64>, pages: [Handle; 64] }

pub type Tree {
  pool: Pool,
  root: Box<Node>,
  focus: Focus = Focus {},
  caret: Caret? = none,  // Where the last edit ended, if it was typed in the page that's in focus.
}

pub spec fn Tree.pages(self) -> List<Handle> { pages_under(@root.children) }

// Whether the branches are sound, and the pool has the pages that they name.
spec fn Tree.is_whole(self) -> Bool {
  @pool.is_sound()
    and @root.is_sound(@pool.layout)
    and @pages().size > 0
    and @pool.holds_all(@pages())
}

// The page that's being edited.
type Focus {
  path: List<Int> = [],  // The child to take from each branch, starting at the root.
  id: PageId = 0,
  least_size: Int = 0,  // Any smaller, and it would have to be merged or dropped.
}

pub fn Tree.new(text: [u8], layout: Layout) -> Tree {
  var pool = Pool(layout)
  root = root_of(parts_of(pool.add(Pieces { middle: text }), proof_only(layout)), edit pool)
  Tree { pool, root }
}

pub inline fn Tree.size(self) -> Int { @root.ruler.size() }
pub inline fn Tree.newlines(self) -> Int { @root.ruler.newlines() }

// Walks down to a shelf, by the child that `choose` picks from each node's ruler.
inline fn Tree.descend(self, choose: fn(Ruler<Int, Int, 64>) -> Int) -> read Shelf {
  from self

  var node: read Node = @root.value
  loop {
    match node.children[choose(node.ruler)] {
      :node(lower) => node = lower.value
      :shelf(shelf) => {
        // The search of its ruler will wait for memory, so these can be fetched meanwhile.
        for index in 0..64 by 16 { shelf.pages.prefetch(index) }
        return shelf.value
      }
      :page(_) => panic("pages are on shelves")
    }
  }
}

// Each of these picks a part, and moves `start` from the start of the row to the start of that
// part.

inline fn enter_at_offset<T: Tally + Number>(
  row: Ruler<T, T, 64>,
  offset: Int,
  edit start: Cursor,
  tab_width: TabWidth,
) -> Int {
  index = row.part_at_offset(offset - start.offset)
  start = row.place_of(index, start, tab_width)
  index
}

inline fn enter_at_position<T: Tally + Number>(
  row: Ruler<T, T, 64>,
  line: Int,
  column: Int,
  edit start: Cursor,
  tab_width: TabWidth,
) -> Int {
  index = row.part_at_position(line, column, start, tab_width)
  start = row.place_of(index, start, tab_width)
  index
}

// These two don't keep track of the column.

inline fn enter_at_byte<T: Tally + Number>(
  row: Ruler<T, T, 64>,
  offset: Int,
  edit start: Int,
) -> Int {
  index = row.part_at_offset(offset - start)
  start += row.offset(index)
  index
}

inline fn enter_before_line<T: Tally + Number>(
  row: Ruler<T, T, 64>,
  line: Int,
  edit start: Cursor,
) -> Int {
  index = row.part_before_line(line - start.line)
  start.offset += row.offset(index)
  start.line += row.line(index)
  index
}

// Returns the text from `offset` to the end of its page.
inline fn Tree.text_from(self, offset: Int) -> [u8] {
  var start = 0
  shelf = @descend(row => enter_at_byte(row, offset, edit start))
  index = enter_at_byte(shelf.ruler, offset, edit start)
  @pool.page(shelf.pages[index].id).bytes[offset - start..shelf.ruler.size_of(index)]
}

simd fn Tree.byte_at(self, offset: Int) -> u8? { @text_from(offset).first() }

// Returns the place of the character that holds the byte at `offset`, or of the text's end.
pub inline fn Tree.cursor_at(self, offset: Int) -> Cursor {
  if @caret is some(caret) and caret.offset == offset { return caret.place(@pool.layout.tab_width) }
  @find_cursor(offset)
}

simd fn Tree.find_cursor(self, offset: Int) -> Cursor {
  require 0 <= offset <= @size()

  tab_width = @pool.layout.tab_width
  var start = Cursor {}
  shelf = @descend(row => enter_at_offset(row, offset, edit start, tab_width))
  index = shelf.ruler.part_at_offset(offset - start.offset)
  id = shelf.pages[index].id
  @pool.prefetch_marks(id)
  @pool.prefetch_up_to(id, offset - start.offset - shelf.ruler.offset(index))
  @pool.page(id).cursor_at(offset, shelf.ruler.place_of(index, start, tab_width), tab_width)
}

// Returns the page that holds the newline before a line, where that page starts, and where the
// newline is in it.
inline fn Tree.newline_before(self, line: Int, reads_ahead: Bool) -> (Page, Int, Int) {
  var start = Cursor {}
  shelf = @descend(row => enter_before_line(row, line, edit start))
  line_in_shelf = line - start.line
  index = enter_before_line(shelf.ruler, line, edit start)
  @pool.prefetch_marks(shelf.pages[index].id)
  if reads_ahead and shelf.ruler.has_long_lines(index) { @read_ahead(shelf, line_in_shelf + 1) }

  found = @pool.page(shelf.pages[index].id)
  (found, start.offset, found.newline_before(line - start.line, proof_only(@pool.layout.tab_width)))
}

// An editor draws lines in order, and long ones are too far apart for the processor to notice. So
// this starts to fetch the text around the newline before a line, and the marks for the next one.
inline fn Tree.read_ahead(self, shelf: Shelf, line: Int) {
  if line >= shelf.ruler.newlines() { return }
  @pool.prefetch_marks(shelf.pages[shelf.ruler.part_before_line(line + 1)].id)

  index = shelf.ruler.part_before_line(line)
  marks = @pool.page(shelf.pages[index].id).marks.ruler
  chunk = marks.part_before_line(line - shelf.ruler.line(index))
  @pool.prefetch_around(shelf.pages[index].id, marks.offset(chunk) + marks.size_of(chunk) / 2)
}

pub simd fn Tree.line_start(self, line: Int) -> Int {
  require 0 <= line <= @newlines()

  if line == 0 { return 0 }
  (_, page_start, newline) = @newline_before(line, reads_ahead: false)
  page_start + newline + 1
}

pub simd fn Tree.line_end(self, line: Int) -> Int {
  require 0 <= line <= @newlines()

  if line == @newlines() { return @size() }
  (found, page_start, newline) = @newline_before(line + 1, reads_ahead: true)
  @before_carriage_return(found, page_start, newline)
}

// Returns the offset of the character that covers a column of a line, or else of that line's end.
pub simd fn Tree.offset_at(self, line: Int, column: Int) -> Int {
  require 0 <= line <= @newlines(), column >= 0

  tab_width = @pool.layout.tab_width
  var start = Cursor {}
  shelf = @descend(row => enter_at_position(row, line, column, edit start, tab_width))
  shelf.ruler.prefetch()
  index = enter_at_position(shelf.ruler, line, column, edit start, tab_width)
  id = shelf.pages[index].id
  @pool.prefetch_marks(id)
  if shelf.ruler.likely_offset(index, line - start.line, column - start.column) is some(likely) {
    @pool.prefetch_around(id, likely)
  }

  found = @pool.page(id)
  stop = found.offset_at(line, column, start, tab_width)
  if found.text().get(stop) == '\n' {
    @before_carriage_return(found, start.offset, stop)
  } else {
    start.offset + stop
  }
}

// A line ends before its CR LF, and the CR may be in the page before.
inline fn Tree.before_carriage_return(self, found: Page, page_start: Int, newline: Int) -> Int {
  offset = page_start + newline
  follows_return = if newline > 0 {
    found.text()[newline - 1] == '\r'
  } else {
    offset > 0 and @byte_at(offset - 1) == '\r'
  }

  offset - Int(follows_return)
}

// Copies the bytes from `start` up to `end`.
pub simd fn Tree.bytes(self, start: Int, end: Int) -> List<u8> {
  require 0 <= start <= end <= @size()

  var out = List<u8>()
  out.reserve_exact(end - start)
  var at = start
  while at < end {
    text = @text_from(at).first_items(end - at)
    out.extend(text)
    at += text.size
  }

  out
}
