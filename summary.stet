// What a stretch of text does to a cursor that passes over it.
//
// A tab's width depends on all that comes before it on its line, so a stretch has no width of its
// own. But after its first tab the cursor is on a tab stop, and every stop is like every other. So
// two numbers describe a stretch wherever it starts, however many tabs it has.
import ./proofs/stretch { Stretch, join_is_possible, stops_repeat }
import ./scan { stop_after }

// The distance between tab stops. The upper limit keeps the columns of any text that fits in memory
// within an Int.
pub type TabWidth = Int where 1 <= it <= 65_535

// No text is larger, since a page has under 4 KB and its number has 32 bits.
pub const max_size = 1 << 44
pub const max_column = 65_535 * max_size

// A place in the text, counted from zero in all three ways.
pub data Cursor { offset: Int = 0, line: Int = 0, column: Int = 0 }

// How a stretch changes the column.
pub type Motion =
  | forward(Int)      // It has no tab or newline, and is this wide.
  | tabbed(Int, Int)  // Its width before its first tab, and its width from that tab's stop onward.
  | to_column(Int)    // It has a newline, so it ends in this column wherever it starts.

pub data Summary { size: Int = 0, newlines: Int = 0, motion: Motion = :forward(0) }

// Returns the column that a tab in `column` moves the cursor to.
pub fn next_tab_stop(column: Int, tab_width: TabWidth) -> Int {
  require column >= 0

  claim result == stop_after(column, tab_width)
  claim result % tab_width == 0 and column < result <= column + tab_width

  // The usual widths don't need a division.
  if tab_width.is_power_of_two() { return (column & ~(tab_width - 1)) + tab_width }
  column - column % tab_width + tab_width
}

fn Motion.applied_to(self, column: Int, tab_width: TabWidth) -> Int {
  match self {
    :forward(width) => column + width
    :tabbed(before, after) => next_tab_stop(column + before, tab_width) + after
    :to_column(end) => end
  }
}

fn Motion.then(self, next: Motion, tab_width: TabWidth) -> Motion {
  claim every column: Int {
    moved(result, column, tab_width) == moved(next, moved(self, column, tab_width), tab_width)
  } by {
    if self is :tabbed(before, after) and next is :tabbed(more, _) {
      stops_repeat(column + before, after + more, tab_width)
    }
  }

  match (self, next) {
    (_, :to_column(end)) => :to_column(end)
    (:to_column(end), _) => :to_column(next.applied_to(end, tab_width))
    (:tabbed(before, after), _) => :tabbed(before, next.applied_to(after, tab_width))
    (:forward(width), :tabbed(before, after)) => :tabbed(width + before, after)
    (:forward(width), :forward(more)) => :forward(width + more)
  }
}

// Returns the summary of this stretch followed by `next`.
pub fn Summary.then(self, next: Summary, tab_width: TabWidth) -> Summary {
  // Passing over both at once is the same as passing over each in turn, from any column. This is
  // why it doesn't matter how the tree groups its chunks.
  claim result.size == @size + next.size and result.newlines == @newlines + next.newlines
  claim every column: Int {
    moved(result.motion, column, tab_width)
      == moved(next.motion, moved(@motion, column, tab_width), tab_width)
  }

  claim if @is_possible(tab_width) and next.is_possible(tab_width) {
    result.sums_up(@stretch().join(next.stretch(), tab_width), tab_width)
  }

  Summary {
    size: @size + next.size,
    newlines: @newlines + next.newlines,
    motion: @motion.then(next.motion, tab_width),
  }
}

// Returns the summary of this stretch without its last `size` bytes, which are `width` wide and
// have no tab or newline.
pub fn Summary.without(self, size: Int, width: Int) -> Summary {
  claim result.size == @size - size and result.newlines == @newlines
  claim every column: Int, tab_width: TabWidth {
    moved(result.motion, column, tab_width) + width == moved(@motion, column, tab_width)
  }

  motion: Motion = match @motion {
    :forward(whole) => :forward(whole - width)
    :tabbed(before, after) => :tabbed(before, after - width)
    :to_column(end) => :to_column(end - width)
  }

  Summary { size: @size - size, newlines: @newlines, motion }
}

// Returns where this cursor would be after passing over a stretch.
pub fn Cursor.after(self, stretch: Summary, tab_width: TabWidth) -> Cursor {
  claim result.offset == @offset + stretch.size and result.line == @line + stretch.newlines
  claim result.column == moved(stretch.motion, @column, tab_width)
  claim if stretch.is_possible(tab_width) { result.is_after(self, stretch.stretch(), tab_width) }

  Cursor {
    offset: @offset + stretch.size,
    line: @line + stretch.newlines,
    column: stretch.motion.applied_to(@column, tab_width),
  }
}

// The claims above are written in terms of these definitions, which are never compiled.

spec fn moved(motion: Motion, column: Int, tab_width: TabWidth) -> Int {
  match motion {
    :forward(width) => column + width
    :tabbed(before, after) => stop_after(column + before, tab_width) + after
    :to_column(end) => end
  }
}

// The same numbers, in the form that the proofs use.
pub spec fn Summary.stretch(self) -> Stretch {
  match @motion {
    :forward(width) => Stretch { size: @size, newlines: @newlines, width }
    :tabbed(lead, width) => Stretch { size: @size, newlines: @newlines, lead, width }
    :to_column(width) => Stretch { size: @size, newlines: @newlines, width }
  }
}

// Whether this is the one summary of a stretch that some text could have.
pub spec fn Summary.sums_up(self, whole: Stretch, tab_width: Int) -> Bool {
  @stretch() == whole
    and whole.is_possible(tab_width)
    and (@motion is :to_column(_)) == (whole.newlines > 0)
    and (@motion is :tabbed(_, _)) == (whole.lead >= 0)
}

// Whether this could be a place in some text.
pub spec fn Cursor.is_in_range(self) -> Bool {
  0 <= @offset <= max_size and 0 <= @line <= max_size and 0 <= @column <= max_column
}

// Whether this cursor is where `start` would be after a stretch.
pub spec fn Cursor.is_after(self, start: Cursor, passed: Stretch, tab_width: Int) -> Bool {
  tab_width >= 1
    and @offset == start.offset + passed.size
    and @line == start.line + passed.newlines
    and @column == passed.column_from(start.column, tab_width)
}

// Whether this cursor would still be at or before a position after a stretch.
pub spec fn Cursor.stays_by(self, passed: Stretch, line: Int, column: Int, tab_width: Int) -> Bool {
  tab_width >= 1
    and (@line + passed.newlines < line
      or (@line + passed.newlines == line and passed.column_from(@column, tab_width) <= column))
}

pub spec fn Summary.is_possible(self, tab_width: Int) -> Bool { @sums_up(@stretch(), tab_width) }
