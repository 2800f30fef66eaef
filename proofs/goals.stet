// What a walk toward a goal knows about the text at each branch that it enters.
part of tree

// Whether a stretch that begins at `start` ends at or before the goal.
spec fn Goal.allows(self, start: Cursor, passed: Stretch, tab_width: Int) -> Bool {
  match self {
    :offset(offset) | :byte(offset) => start.offset + passed.size <= offset
    :position(line, column) => start.stays_by(passed, line, column, tab_width)
    :before_line(line) => start.line + passed.newlines < line
  }
}

// Whether the goal's offset or line is no further than the end of a stretch.
spec fn Goal.is_within(self, start: Cursor, whole: Stretch) -> Bool {
  match self {
    :offset(offset) | :byte(offset) => offset <= start.offset + whole.size
    :position(line, column) => line <= start.line + whole.newlines and column >= 0
    :before_line(line) => line <= start.line + whole.newlines
  }
}

// Whether `next` is after a stretch, in the ways that this goal keeps track of.
spec fn Goal.moves(self, start: Cursor, next: Cursor, passed: Stretch, tab_width: Int) -> Bool {
  match self {
    :offset(_) | :position(_, _) => next.is_after(start, passed, tab_width)
    :byte(_) => next.offset == start.offset + passed.size
      and next.line == start.line
      and next.column == start.column
    :before_line(_) => next.offset == start.offset + passed.size
      and next.line == start.line + passed.newlines
      and next.column == start.column
  }
}

spec fn Goal.can_enter(self, row: Row, start: Cursor) -> Bool {
  row.parts.size > 0
    and start.is_in_range()
    and @allows(start, Stretch {}, row.tab_width)
    and @is_within(start, row.total())
}

// Whether a part is the last that starts at or before the goal, and starts at `next`.
spec fn Goal.enters(self, row: Row, start: Cursor, index: Int, next: Cursor) -> Bool {
  0 <= index < row.parts.size
    and @moves(start, next, row.up_to(index), row.tab_width)
    and @allows(start, row.up_to(index), row.tab_width)
    and (index == row.parts.size - 1 or not @allows(start, row.up_to(index + 1), row.tab_width))
}

// Whether the goal is in the `size` bytes of a text that begin at `start`.
spec fn Goal.lies_in(self, text: [u8], start: Cursor, size: Int, tab_width: Int) -> Bool {
  end = start.offset + size
  0 <= start.offset <= end <= text.size <= max_size
    and 1 <= tab_width <= 65_535
    and @is_within(Cursor {}, measured(text, 0, text.size, tab_width))
    and @moves(Cursor {}, start, measured(text, 0, start.offset, tab_width), tab_width)
    and @allows(Cursor {}, measured(text, 0, start.offset, tab_width), tab_width)
    and (end == text.size or not @allows(Cursor {}, measured(text, 0, end, tab_width), tab_width))
}

// A stretch of the text can be judged from where it starts, without all that comes before.
proof fn Goal.is_local(self, text: [u8], start: Cursor, size: Int, passed: Int, tab_width: Int) {
  require @lies_in(text, start, size, tab_width), 0 <= passed <= size

  spec end = start.offset + passed
  spec (near, far) =
    (measured(text, start.offset, end, tab_width), measured(text, 0, end, tab_width))

  claim start.is_in_range() and @allows(start, Stretch {}, tab_width)
  claim @allows(start, near, tab_width) == @allows(Cursor {}, far, tab_width)
  claim every next: Cursor {
    @moves(start, next, near, tab_width) == @moves(Cursor {}, next, far, tab_width)
  }

  claim passed < size or @is_within(start, near)

  measured_splits(text, 0, start.offset, end, tab_width)
  join_moves_in_turn(measured(text, 0, start.offset, tab_width), near, 0, tab_width)
  prove widest(start.offset, tab_width) <= max_column
}

// Whether some of the tree's pages start at `start`, and have the goal in them.
spec fn Tree.has_goal_in(self, pages: [PageRef], goal: Goal, start: Cursor) -> Bool {
  @pool.holds_all(pages)
    and pages.size > 0
    and lie_at(pages, @text(), start.offset)
    and goal.lies_in(@text(), start, size_of(pages), @pool.layout.tab_width)
}

spec fn Tree.can_reach(self, goal: Goal) -> Bool {
  match goal {
    :offset(offset) | :byte(offset) => 0 <= offset <= @text().size
    :position(line, column) => 0 <= line <= line_at(@text(), @text().size) and column >= 0
    :before_line(line) => 0 < line <= line_at(@text(), @text().size)
  }
}

proof fn Tree.root_is_scanned(self) {
  require @has_sound_pages()

  claim @root.ruler.size() == @text().size <= max_size
  claim @root.ruler.newlines() == line_at(@text(), @text().size) <= max_size

  Branch.node(@root).is_outlined(@pool.layout)
  pages_are_scanned(@pages(), @text(), 0, @pool.layout.tab_width)
  same_line(@text(), 0, @text().size)
}

proof fn Tree.starting(self, goal: Goal) {
  require @has_sound_pages(), @can_reach(goal)

  claim @has_goal_in(@pages(), goal, Cursor {})

  @root_is_scanned()
}

proof fn Tree.entering(self, outline: Outline, goal: Goal, start: Cursor) {
  spec (pages, layout) = (pages_under(outline.children), @pool.layout)

  require outline.is_sound(layout), @has_goal_in(pages, goal, start)

  claim goal.can_enter(outline.row, start)

  @mark_is_scanned(outline, start.offset, outline.children.size)
  goal.is_local(@text(), start, size_of(pages), size_of(pages), layout.tab_width)
}

proof fn Tree.mark_is_scanned(self, outline: Outline, start: Int, index: Int) {
  require outline.is_sound(@pool.layout), lie_at(pages_under(outline.children), @text(), start)
  require 0 <= index <= outline.children.size

  spec passed = size_of(pages_under(outline.children[..index]))

  claim passed <= size_of(pages_under(outline.children))
  claim outline.row.up_to(index) == measured(@text(), start, start + passed, @pool.layout.tab_width)

  (before, after) = (pages_under(outline.children[..index]), pages_under(outline.children[index..]))
  outline.marks_are_summed(index, @pool.layout)
  children_split(outline.children, index)
  texts_join(before, after)
  middle_lies_at([], before, after, @text(), start)
  pages_are_scanned(before, @text(), start, @pool.layout.tab_width)
}

proof fn Tree.entered(self, outline: Outline, goal: Goal, start: Cursor, index: Int, next: Cursor) {
  spec (pages, layout) = (pages_under(outline.children), @pool.layout)

  require outline.is_sound(layout),
    @has_goal_in(pages, goal, start),
    goal.enters(outline.row, start, index, next)

  spec lower = outline.children[index]

  claim lower.is_part(outline.height - 1, layout) and @has_goal_in(lower.pages(), goal, next)
  claim next.offset == start.offset + size_of(pages_under(outline.children[..index]))

  (before, after) =
    (pages_under(outline.children[..index]), pages_under(outline.children[index + 1..]))
  around_child(outline.children, index)
  middle_lies_at(before, lower.pages(), after, @text(), start.offset)
  texts_join(before, lower.pages())
  @mark_is_scanned(outline, start.offset, index)
  @mark_is_scanned(outline, start.offset, index + 1)
  goal.is_local(@text(), start, size_of(pages), size_of(before), layout.tab_width)
  goal.is_local(@text(), start, size_of(pages), size_of(before + lower.pages()), layout.tab_width)
}

// A page reads as its part of the text does.
proof fn Tree.page_is_read(self, page: PageRef, start: Int) {
  require @pool.holds_all([page]), lie_at([page], @text(), start)

  spec found = @pool.page(page.id)

  claim @pool.holds(page) and found.marks.is_sound(found.bytes, @pool.layout.tab_width)
  claim found.marks.size == page.text.size == size_of([page]) and found.text() == page.text
  claim read_alike(@text(), start, found.bytes, 0, found.marks.size)
  claim every i in 0..=found.marks.size {
    is_inside_char(found.bytes, i) == is_inside_char(@text(), start + i)
  }

  copies_read_alike(@text(), start, found.bytes, 0, found.marks.size, 0, 0)
}

// So a scan of the text can go on from where the page starts, with the page's own bytes.
proof fn scan_goes_on(text: [u8], start: Int, bytes: [u8], size: Int, passed: Int, tab_width: Int) {
  require read_alike(text, start, bytes, 0, size), 0 <= passed <= size, tab_width >= 1

  spec (near, end) = (measured(bytes, 0, passed, tab_width), start + passed)

  claim measured(text, start, end, tab_width) == near
  claim line_at(text, end) == line_at(text, start) + line_at(bytes, passed)
  claim measured(text, 0, start, tab_width).column_from(0, tab_width)
    == column_at(text, start, tab_width)
  claim measured(text, 0, end, tab_width).column_from(0, tab_width)
    == column_at(text, end, tab_width)
  claim column_at(text, end, tab_width)
    == near.column_from(column_at(text, start, tab_width), tab_width)

  measured_splits(text, 0, start, end, tab_width)
  join_moves_in_turn(measured(text, 0, start, tab_width), near, 0, tab_width)
  measured_is_scanned(text, end, tab_width)
}

proof fn same_first_byte(text: [u8], start: Int, bytes: [u8], size: Int, at: Int) {
  require are_copied(text, start, bytes, 0, size), 0 <= at <= size
  require every i in 0..=size { is_inside_char(bytes, i) == is_inside_char(text, start + i) }

  claim 0 <= first_byte(bytes, at) and first_byte(text, start + at) == start + first_byte(bytes, at)
}

// Whether a cursor is at `offset`, in the line and column that the plain scan gives there.
pub spec fn Tree.is_scanned(self, cursor: Cursor, offset: Int) -> Bool {
  0 <= offset <= @text().size
    and cursor.offset == offset
    and cursor.line == line_at(@text(), offset)
    and cursor.column == column_at(@text(), offset, @tab_width())
}

// Whether a page is the one that starts at `start`, and has a newline at `newline`.
spec fn Tree.has_newline_in(self, found: Page, start: Int, newline: Int) -> Bool {
  are_copied(@text(), start, found.bytes, 0, found.marks.size)
    and 0 <= newline < found.marks.size
    and @text().size <= max_size
    and @text()[start + newline] == '\n'
}

proof fn Tree.focus_is_read(self) {
  require @has_sound_pages(), @is_focused()

  spec (place, start) = (@focus.place, @focus.start)

  claim @pages() == place.all() and start.offset == size_of(place.before)
  claim @text() == text_of(place.before) + place.page.text + text_of(place.after)
  claim @pool.holds_all([place.page]) and lie_at([place.page], @text(), start.offset)
  claim @pool.holds(place.page) and @pool.page_ref(@focus.id) == place.page
  claim @is_scanned(start, start.offset)

  place.has_all(@root.children(), @focus.path)
  middle_lies_at([], place.before, [place.page] + place.after, @text(), 0)
  pages_are_scanned(place.before, @text(), 0, @tab_width())
  measured_is_scanned(@text(), start.offset, @tab_width())
}

proof fn Tree.caret_is_scanned(self, caret: Caret) {
  require @is_sound(), @caret == caret

  claim caret.is_in_range(@tab_width()) and first_byte(@text(), caret.offset) == caret.offset
  claim @is_scanned(caret.place(@pool.layout.tab_width), caret.offset)

  (found, start) = (@pool.page(@focus.id), @focus.start)
  @focus_is_read()
  @page_is_read(@focus.place.page, start.offset)
  found.caret_is_placed(caret, start, @pool.layout.tab_width)
  scan_goes_on(
    @text(),
    start.offset,
    found.bytes,
    found.marks.size,
    caret.offset - start.offset,
    @tab_width(),
  )
}
