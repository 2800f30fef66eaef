// A B-tree whose leaves are pages of text, and whose nodes each keep a ruler of their children.
//
// Between calls, every ruler is current, every page is at the same depth, and no two siblings that
// are next to each other would fit in one. Only an empty text has an empty page. No character is
// split between two pages, so each page can be read by itself.
part editing, reshaping, walking, proofs/branches, proofs/goals, proofs/paths

import ./memory/rules { Budget, no_budget }
import ./page { Caret, Layout, Page }
import ./pieces { Pieces }
import ./pool {
  Leaf, PageId, PageRef, Pool, pages_are_bounded, pages_of, replacing_part, replacing_within,
  too_many_pages,
}
import ./proofs/chars { are_copied, continues, copies_read_alike, read_alike }
import ./proofs/jumps { before_return, is_by, jump_is_scanned, line_ends_once, line_starts_once }
import ./proofs/pages {
  edit_across, edit_in_context, is_edit, is_recut, one_page, recut_in_context, size_of,
  sum_is_possible, summed, sums_join, text_of, texts_join,
}
import ./proofs/row { Row, mark_steps, marks_fit, marks_rise }
import ./proofs/seams {
  cuts_split_none, edit_in_page, edit_splits_none, joins_no_chars, lie_at, middle_lies_at,
  pages_are_scanned, split_no_char, widened_edit,
}
import ./proofs/steps {
  back_a_column, back_a_line, jump_in_place, no_stop_inside_char, position_is_valid,
}
import ./proofs/stretch {
  Stretch, join_moves_in_turn, measured, measured_is_possible, measured_is_scanned, measured_splits,
  same_line, widest,
}
import ./ruler { Ruler, Tally }
import ./scan {
  column_at, edited, first_byte, has_no_stop, is_cursor_stop, is_inside_char, is_line_end, line_at,
  stops_jump,
}
import ./summary { Cursor, Summary, TabWidth, max_column, max_size }
import ./widths { continues_char, max_continuation }

// A branch has a child for each part of its ruler. A shelf's children are pages, and a node's are
// other branches.
type Branch = shelf(Box<Shelf>) | node(Box<Node>)
type Node { ruler: Ruler<Int, Int, 64>, branches: List<Branch>, height: ProofOnly<Height> }

// Most branches are just above the pages. Their numbers fit in 32 bits, which helps to keep them
// all in the processor's cache.
type Shelf { ruler: Ruler<i32, i32, 64>, pages: [PageRef; 64] }

pub type Tree {
  pool: Pool,
  root: Box<Node>,
  focus: Focus = Focus {},
  caret: Caret? = none,  // Where the last edit ended, if it was typed in the page that's in focus.
}

pub spec fn Tree.pages(self) -> List<PageRef> { pages_under(@root.children()) }

// Whether the branches are sound, and the pool has the pages that they name.
spec fn Tree.is_whole(self) -> Bool {
  @pool.is_sound()
    and @root.is_sound(@pool.layout)
    and @pages().size > 0
    and @pool.holds_all(@pages())
}

pub spec fn Tree.text(self) -> List<u8> { text_of(@pages()) }

pub spec fn Tree.tab_width(self) -> Int { @pool.layout.tab_width }

pub spec fn Tree.has_sound_pages(self) -> Bool { @is_whole() and split_no_char(@pages()) }

// Whether the focus leads to its page, and knows where that starts.
spec fn Tree.is_focused(self) -> Bool {
  place = @focus.place
  place.is_at(@root.children(), @focus.path)
    and place.page.id == @focus.id
    and @focus.start.is_after(Cursor {}, summed(place.before, @tab_width()), @tab_width())
    and @focus.start.is_in_range()
}

// What every call relies on, and keeps.
pub spec fn Tree.is_sound(self) -> Bool {
  @has_sound_pages()
    and if @caret is some(caret) {
      @is_focused()
        and @pool.is_used(@focus.id)
        and @pool.page(@focus.id).has_caret(caret, @focus.start, @tab_width())
    } else {
      true
    }
}

// The page that's being edited.
type Focus {
  path: List<Int> = [],  // The child to take from each branch, starting at the root.
  id: PageId = 0,
  least_size: Int = 0,  // Any smaller, and it would have to be merged or dropped.
  place: ProofOnly<Among> = proof_only(Among { before: [], page: PageRef {}, after: [] }),
  start: ProofOnly<Cursor> = proof_only(Cursor {}),
}

pub fn Tree.new(text: [u8], layout: Layout) -> Tree {
  claim never panics except [too_many_pages]
  claim result.is_sound() and result.text() == text and result.tab_width() == layout.tab_width

  var pool = Pool(layout)
  leaves = pool.add(Pieces { middle: text }, no_budget)
  root = root_of(parts_of(leaves, proof_only(layout)), edit pool)
  proof cuts_split_none(pages_of(leaves), pages_under(root.children()), text)
  Tree { pool, root }
}

pub fn Tree.restore(edit self, kept: Tree) {
  proved require kept.is_sound()

  claim never panics
  claim identical(self, kept)

  @pool.restore(kept.pool)
  @root = kept.root
  @focus = kept.focus
  @caret = kept.caret
}

pub inline fn Tree.size(self) -> Int {
  proved require @has_sound_pages()

  claim never panics
  claim result == @text().size <= max_size

  proof @root_is_scanned()
  @root.ruler.size()
}

pub inline fn Tree.newlines(self) -> Int {
  proved require @has_sound_pages()

  claim never panics
  claim result == line_at(@text(), @text().size) <= max_size

  proof @root_is_scanned()
  @root.ruler.newlines()
}

// Returns the text from `offset` to the end of its page.
inline fn Tree.text_from(self, offset: Int) -> [u8] {
  proved require @has_sound_pages(), 0 <= offset <= @text().size

  claim never panics
  claim are_copied(@text(), offset, result, 0, result.size)
    and (result.size > 0 or offset == @text().size)

  var start = Cursor {}
  shelf = @descend(:byte(offset), edit start)
  index = @enter_shelf(shelf, :byte(offset), edit start)
  proof {
    @page_is_read(shelf.pages[index], start.offset)
    shelf.ruler.marks_are_ordered(@tab_width())
    mark_steps(shelf.ruler.row(@tab_width()), index)
  }

  @pool.page(shelf.pages[index].id).bytes[offset - start.offset..shelf.ruler.size_of(index)]
}

simd fn Tree.byte_at(self, offset: Int) -> u8? {
  proved require @has_sound_pages(), 0 <= offset <= @text().size

  claim never panics
  claim result == @text().get(offset)

  @text_from(offset).first()
}

// Returns the place of the character that holds the byte at `offset`, or of the text's end.
pub inline fn Tree.cursor_at(self, offset: Int) -> Cursor {
  proved require @is_sound(), 0 <= offset <= @text().size

  claim never panics
  claim @is_scanned(result, first_byte(@text(), offset))

  if @caret is some(caret) and caret.offset == offset {
    proof @caret_is_scanned(caret)
    return caret.place(@pool.layout.tab_width)
  }

  @find_cursor(offset)
}

simd fn Tree.find_cursor(self, offset: Int) -> Cursor {
  proved require @is_sound(), 0 <= offset <= @text().size

  claim never panics
  claim @is_scanned(result, first_byte(@text(), offset))

  var shelf_start = Cursor {}
  shelf = @descend(:offset(offset), edit shelf_start)
  proof {
    shelf.is_outlined(@pool.layout)
    shelf.ruler.marks_are_ordered(@tab_width())
    marks_fit(shelf.ruler.row(@tab_width()))
    @entering(shelf.outline(@pool.layout), :offset(offset), shelf_start)
  }

  // This enters the shelf in two steps, so that the page is fetched while its place is worked out.
  index = shelf.ruler.part_at_offset(offset - shelf_start.offset)
  leaf = shelf.pages[index]
  @pool.prefetch_marks(leaf.id)
  @pool.prefetch_up_to(leaf.id, offset - shelf_start.offset - shelf.ruler.offset(index))
  start = shelf.ruler.place_of(index, shelf_start, @pool.layout.tab_width)
  proof {
    @entered(shelf.outline(@pool.layout), :offset(offset), shelf_start, index, start)
    prove shelf.children()[index].pages() == [leaf]
    @page_is_read(leaf, start.offset)
    Goal.offset(offset).is_local(@text(), start, leaf.text.size, 0, @tab_width())
    bytes = @pool.page(leaf.id).bytes
    same_first_byte(@text(), start.offset, bytes, leaf.text.size, offset - start.offset)
    scan_goes_on(
      @text(),
      start.offset,
      bytes,
      leaf.text.size,
      first_byte(bytes, offset - start.offset),
      @tab_width(),
    )
  }

  @pool.page(leaf.id).cursor_at(offset, start, @pool.layout.tab_width)
}

// Returns the page that holds the newline before a line, where that page starts, and where the
// newline is in it.
inline fn Tree.newline_before(self, line: Int, reads_ahead: Bool) -> (Page, Int, Int) {
  proved require @has_sound_pages(), 0 < line <= line_at(@text(), @text().size)

  claim never panics
  claim @has_newline_in(result.0, result.1, result.2)
    and line_at(@text(), result.1 + result.2) == line - 1

  var start = Cursor {}
  shelf = @descend(:before_line(line), edit start)
  spec shelf_line = start.line
  prove 0 <= shelf_line < line <= max_size by {
    @root_is_scanned()
    Goal.before_line(line)
      .is_local(@text(), start, size_of(pages_under(shelf.children())), 0, @tab_width())
  }

  line_in_shelf = line - start.line
  index = @enter_shelf(shelf, :before_line(line), edit start)
  leaf = shelf.pages[index]
  proof {
    shelf.is_outlined(@pool.layout)
    marks_fit(shelf.ruler.row(@tab_width()))
    @page_is_read(leaf, start.offset)
    scan_goes_on(
      @text(),
      start.offset,
      @pool.page(leaf.id).bytes,
      leaf.text.size,
      leaf.text.size,
      @tab_width(),
    )
  }

  @pool.prefetch_marks(leaf.id)
  if reads_ahead and shelf.ruler.has_long_lines(index) { @read_ahead(shelf, line_in_shelf + 1) }

  found = @pool.page(leaf.id)
  newline = found.newline_before(line - start.line, proof_only(@tab_width()))
  proof scan_goes_on(@text(), start.offset, found.bytes, leaf.text.size, newline, @tab_width())
  (found, start.offset, newline)
}

// An editor draws lines in order, and long ones are too far apart for the processor to notice. So
// this starts to fetch the text around the newline before a line, and the marks for the next one.
inline fn Tree.read_ahead(self, shelf: Shelf, line: Int) {
  proved require shelf.is_sound(@pool.layout), @pool.holds_all(shelf.held()), line > 0

  claim never panics

  proof {
    shelf.ruler.marks_are_ordered(@tab_width())
    marks_fit(shelf.ruler.row(@tab_width()))
  }

  if line >= shelf.ruler.newlines() { return }
  @pool.prefetch_marks(shelf.pages[shelf.ruler.part_before_line(line + 1)].id)

  index = shelf.ruler.part_before_line(line)
  id = shelf.pages[index].id
  proof {
    prove @pool.holds(shelf.held()[index]) and @pool.page_ref(id) == shelf.pages[index]
    @pool.page_is_summed(id)
    mark_steps(shelf.ruler.row(@tab_width()), index)
  }

  marks = @pool.page(id).marks.ruler
  proof marks.marks_are_ordered(@tab_width())
  chunk = marks.part_before_line(line - shelf.ruler.line(index))
  @pool.prefetch_around(id, marks.offset(chunk) + marks.size_of(chunk) / 2)
}

pub simd fn Tree.line_start(self, line: Int) -> Int {
  proved require @is_sound(), 0 <= line <= line_at(@text(), @text().size)

  claim never panics
  claim 0 <= result <= @text().size and line_at(@text(), result) == line
  claim every offset in 0..result { line_at(@text(), offset) != line }

  if line == 0 { return 0 }
  (_, page_start, newline) = @newline_before(line, reads_ahead: false)
  proof line_starts_once(@text(), page_start + newline)
  page_start + newline + 1
}

pub simd fn Tree.line_end(self, line: Int) -> Int {
  proved require @is_sound(), 0 <= line <= line_at(@text(), @text().size)

  claim never panics
  claim 0 <= result <= @text().size
    and line_at(@text(), result) == line
    and is_line_end(@text(), result)
  claim every offset in 0..result {
    line_at(@text(), offset) != line or not is_line_end(@text(), offset)
  }

  proof line_ends_once(@text(), @text().size)
  if line == @newlines() { return @size() }
  (found, page_start, newline) = @newline_before(line + 1, reads_ahead: true)
  proof line_ends_once(@text(), page_start + newline)
  @before_carriage_return(found, page_start, newline)
}

// Returns the offset of the character that covers a column of a line, or else of that line's end.
pub simd fn Tree.offset_at(self, line: Int, column: Int) -> Int {
  proved require @is_sound(), 0 <= line <= line_at(@text(), @text().size), column >= 0

  claim never panics
  claim stops_jump(@text(), result, line, column, @tab_width())
  claim every offset in 0..result { not stops_jump(@text(), offset, line, column, @tab_width()) }
  claim not is_inside_char(@text(), result) and before_return(@text(), result) == result

  (goal, tab_width) = (Goal.position(line, column), @pool.layout.tab_width)
  var start = Cursor {}
  shelf = @descend(goal, edit start)
  shelf.ruler.prefetch()
  index = @enter_shelf(shelf, goal, edit start)
  leaf = shelf.pages[index]
  spec size = leaf.text.size
  proof {
    @page_is_read(leaf, start.offset)
    goal.is_local(@text(), start, size, size, tab_width)
    scan_goes_on(@text(), start.offset, @pool.page(leaf.id).bytes, size, size, tab_width)
    pages_are_scanned([leaf], @text(), start.offset, tab_width)
    one_page(leaf, tab_width)
  }

  @pool.prefetch_marks(leaf.id)
  if shelf.ruler.likely_offset(
    index,
    line - start.line,
    column - start.column,
    proof_only(tab_width),
  ) is some(likely) {
    @pool.prefetch_around(leaf.id, likely)
  }

  found = @pool.page(leaf.id)
  stop = found.offset_at(line, column, start, tab_width)
  proof {
    scan_goes_on(@text(), start.offset, found.bytes, size, stop, tab_width)
    if stop < size {
      scan_goes_on(@text(), start.offset, found.bytes, size, stop + 1, tab_width)
    }

    prove is_by(@text(), start.offset + stop, line, column, tab_width)
    prove stop < size or start.offset + size == @text().size
    jump_is_scanned(@text(), start.offset + stop, line, column, tab_width)
  }

  if found.text().get(stop) == '\n' {
    @before_carriage_return(found, start.offset, stop)
  } else {
    start.offset + stop
  }
}

// A line ends before its CR LF, and the CR may be in the page before.
inline fn Tree.before_carriage_return(self, found: Page, page_start: Int, newline: Int) -> Int {
  proved require @has_sound_pages(), @has_newline_in(found, page_start, newline)

  claim never panics
  claim result == before_return(@text(), page_start + newline)

  offset = page_start + newline
  follows_return = if newline > 0 {
    found.text()[newline - 1] == '\r'
  } else {
    offset > 0 and @byte_at(offset - 1) == '\r'
  }

  offset - Int(follows_return)
}

// Returns the first offset after `offset` where a jump can land, if there's one. Steps are made of
// jumps so that they never read along a run of characters with no width, which may be of any
// length.
pub fn Tree.step_right(self, offset: Int) -> Int? {
  proved require @is_sound(), 0 <= offset <= @text().size

  claim never panics
  claim (result is none) == (offset == @text().size)
  claim if result is some(stop) {
    stop > offset and is_cursor_stop(@text(), stop) and has_no_stop(@text(), offset + 1, stop)
  }

  proof @root_is_scanned()

  // This only goes around again while `next` is inside a character or a CR LF.
  for next in offset + 1..=@size() {
    invariant has_no_stop(@text(), offset + 1, next)

    cursor = @cursor_at(next)
    if cursor.offset < next { continue }
    proof position_is_valid(@text(), next, @tab_width())
    landing = @offset_at(cursor.line, cursor.column)
    proof jump_in_place(@text(), next, landing, @tab_width())
    if landing >= next { return landing }
  }

  none
}

// Returns the last offset before `offset` where a jump can land, if there's one.
pub fn Tree.step_left(self, offset: Int) -> Int? {
  proved require @is_sound(), 0 <= offset <= @text().size

  claim never panics
  claim if result is some(stop) {
    stop < offset and is_cursor_stop(@text(), stop) and has_no_stop(@text(), stop + 1, offset)
  } else {
    has_no_stop(@text(), 0, offset)
  }

  if offset == 0 { return none }
  Cursor { line, column, .. } = @cursor_at(offset - 1)
  spec start = first_byte(@text(), offset - 1)
  proof position_is_valid(@text(), start, @tab_width())
  landing = @offset_at(line, column)
  proof {
    no_stop_inside_char(@text(), offset - 1)
    jump_in_place(@text(), start, landing, @tab_width())
  }

  if landing < offset { return landing }

  // The character on the left has no width, so the jump passed over it.
  if column > 0 {
    previous = @offset_at(line, column - 1)
    proof back_a_column(@text(), start, previous, @tab_width())
    return previous
  }

  proof back_a_line(@text(), start, @tab_width())
  if line > 0 { @line_end(line - 1) } else { none }
}

// Copies the bytes from `start` up to `end`.
pub simd fn Tree.bytes(self, start: Int, end: Int) -> List<u8> {
  proved require @is_sound(), 0 <= start <= end <= @text().size

  claim never panics
  claim result == @text()[start..end]

  var out = List<u8>()
  out.reserve_exact(end - start)
  var at = start
  while at < end {
    decreases end - at

    text = @text_from(at).first_items(end - at)
    out.extend(text)
    at += text.size
  }

  out
}
