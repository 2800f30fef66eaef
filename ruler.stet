// The summaries of a row of parts, kept as running totals so that they can be searched.
//
// Mark k is where a cursor would be after the first k parts, if the row began in column 0. The mark
// after the last part is the row's total, and those beyond it are as large as can be.
import masks
import ./summary { Cursor, Motion, Summary, TabWidth, next_tab_stop }

// The type of a mark's numbers. A row of small parts can use narrow ones.
pub trait Tally {
  of_int(number: Int) -> Self
  int(self) -> Int
  largest() -> Self
}

i16 is Tally {
  fn of_int(number: Int) -> i16 { i16(number) }
  fn int(self) -> Int { self }
  fn largest() -> i16 { i16.max_value() }
}

i32 is Tally {
  fn of_int(number: Int) -> i32 { i32(number) }
  fn int(self) -> Int { self }
  fn largest() -> i32 { i32.max_value() }
}

Int is Tally {
  fn of_int(number: Int) -> Int { number }
  fn int(self) -> Int { self }
  fn largest() -> Int { Int.max_value() }
}

// A *lead* is the width of the text before the first tab. This stands for there being no such tab.
const no_lead = -1

// It has `n` marks, which is 16 or 64, and so room for one part fewer.
pub type Ruler<Count: Tally + Number, Column: Tally + Number, n> {
  pub readonly count: Int,
  lead: Int,  // The lead of the parts before the first one that has a newline.
  offsets: [Count; n],
  lines: [Count; n],
  columns: [Column; n],
  leads: [Count; n],  // The lead of each part, unless it has a newline.
}

pub fn Ruler.new() -> Ruler<Count, Column, n> {
  require n == 16 or n == 64

  var ruler = Ruler<Count, Column, n> {
    count: 0,
    lead: no_lead,
    offsets: [0; n],
    lines: [0; n],
    columns: [0; n],
    leads: [0; n],
  }

  ruler.truncate(0)
  ruler
}

// Keeps the first `count` parts.
pub inline fn Ruler.truncate(edit self, count: Int) {
  require 0 <= count <= @count

  if @lines[count] == 0 and @column(count) <= @lead { @lead = no_lead }
  @count = count
  for k in 0..n {
    @offsets[k] = if k > count { Count.largest() } else { @offsets[k] }
    @lines[k] = if k > count { Count.largest() } else { @lines[k] }
    @columns[k] = if k > count { Column.largest() } else { @columns[k] }
  }
}

pub inline fn Ruler.push(edit self, part: Summary, tab_width: TabWidth) {
  require @count < n - 1

  index = @count
  end = @mark(index).after(part, tab_width)
  lead = lead_of(part.motion)
  if @lead == no_lead and lead != no_lead and end.line == 0 { @lead = @column(index) + lead }
  @leads[index] = Count.of_int(lead)
  @offsets[index + 1] = Count.of_int(end.offset)
  @lines[index + 1] = Count.of_int(end.line)
  @columns[index + 1] = Column.of_int(end.column)
  @count = index + 1
}

// Changes the summary of one part. Returns false if that changed nothing but sizes.
pub inline fn Ruler.set(edit self, index: Int, part: Summary, tab_width: TabWidth) -> Bool {
  require 0 <= index < @count

  start = @mark(index)
  (old_end, end) = (@mark(index + 1), start.after(part, tab_width))
  lead = lead_of(part.motion)
  @grow(index, end.offset - old_end.offset)
  moved = end.column - old_end.column
  if moved == 0 and end.line == old_end.line and lead == @leads[index].int() { return false }

  // The columns move together as far as the next tab or newline. After a tab they move by whole
  // stops, so they again move together as far as the next newline.
  next = @first_uneven(index + 1)
  next_lead = if next < @count { @leads[next].int() } else { no_lead }
  next_tab = if next_lead == no_lead { no_lead } else { @column(next) + next_lead + moved }
  if moved != 0 {
    if next_tab != no_lead {
      stops = next_tab_stop(next_tab, tab_width) - next_tab_stop(next_tab - moved, tab_width)
      if stops != 0 {
        shift(edit @columns, next + 1, @part_before_line(@line(next) + 1), stops)
      }
    }

    shift(edit @columns, index + 1, next, moved)
  }

  if end.line != old_end.line {
    shift(edit @lines, index + 1, @count, end.line - old_end.line)
  }

  @leads[index] = Count.of_int(lead)
  if start.line == 0 and (@lead == no_lead or start.column <= @lead) {
    @lead = match part.motion {
      :forward(_) => next_tab
      :tabbed(before, _) => start.column + before
      :to_column(_) => no_lead
    }
  }

  true
}

// Changes the size of one part.
pub inline fn Ruler.grow(edit self, index: Int, growth: Int) {
  shift(edit @offsets, index + 1, @count, growth)
}

// Moves the marks from `first` to `last`. It goes by whole rows of 16, as the searches do.
inline fn shift<T: Tally + Number, n>(edit marks: [T; n], first: Int, last: Int, distance: Int) {
  require 0 <= first <= last < n

  // Only the total moves when text is appended.
  if first == last {
    marks[first] += T.of_int(distance)
    return
  }

  (step, from, to) = (T.of_int(distance), T.of_int(first), T.of_int(last))
  for row in first >> 4..=last >> 4 {
    for k in 0..16 {
      index = T.of_int(row * 16 + k)
      marks[row * 16 + k] += if (from <= index) & (index <= to) { step } else { 0 }
    }
  }
}

fn lead_of(motion: Motion) -> Int {
  if motion is :tabbed(before, _) { before } else { no_lead }
}

// Returns the first part from `start` on that has a tab or a newline, or else `count`.
inline fn Ruler.first_uneven(self, start: Int) -> Int {
  if start == @count or @leads[start].int() != no_lead or @lines[start + 1] != @lines[start] {
    return start
  }

  (line, absent) = (@lines[start], Count.of_int(no_lead))
  var with_tab = u64(1) << @count, after_newline = u64(0)
  for row in 0..n / 16 {
    with_tab |= u64(masks.bitmask_x16(k => @leads[row * 16 + k] != absent)) << (row * 16)
    after_newline |= u64(masks.bitmask_x16(k => @lines[row * 16 + k] > line)) << (row * 16)
  }

  start + masks.first_set_bit((with_tab | (after_newline >> 1)) >> start)
}

pub inline fn Ruler.offset(self, index: Int) -> Int { @offsets[index].int() }
pub inline fn Ruler.line(self, index: Int) -> Int { @lines[index].int() }
inline fn Ruler.column(self, index: Int) -> Int { @columns[index].int() }

inline fn Ruler.mark(self, index: Int) -> Cursor {
  Cursor { offset: @offset(index), line: @line(index), column: @column(index) }
}

pub inline fn Ruler.size(self) -> Int { @offset(@count) }
pub inline fn Ruler.size_of(self, index: Int) -> Int { @offset(index + 1) - @offset(index) }
pub inline fn Ruler.newlines(self) -> Int { @line(@count) }

// Returns the summary of the whole row.
pub inline fn Ruler.summary(self, tab_width: TabWidth) -> Summary {
  summary_between(Cursor {}, @mark(@count), @lead, tab_width)
}

// Returns the summary of one part.
pub inline fn Ruler.part(self, index: Int, tab_width: TabWidth) -> Summary {
  summary_between(@mark(index), @mark(index + 1), @leads[index].int(), tab_width)
}

inline fn summary_between(start: Cursor, end: Cursor, lead: Int, tab_width: TabWidth) -> Summary {
  motion: Motion = if end.line > start.line {
    :to_column(end.column)
  } else if lead == no_lead {
    :forward(end.column - start.column)
  } else {
    :tabbed(lead, end.column - next_tab_stop(start.column + lead, tab_width))
  }

  Summary { size: end.offset - start.offset, newlines: end.line - start.line, motion }
}

// Starts to fetch all the marks, so that a search and what follows it wait for memory only once.
pub inline fn Ruler.prefetch(self) {
  for index in 0..n by 16 {
    @offsets.prefetch(index)
    @lines.prefetch(index)
    @columns.prefetch(index)
  }
}

// Returns where a part starts, if the row starts at `start`.
pub inline fn Ruler.place_of(self, index: Int, start: Cursor, tab_width: TabWidth) -> Cursor {
  mark = @mark(index)
  is_past_tab = (@lead != no_lead) & (mark.column > @lead)
  distance = if is_past_tab { @first_stop_distance(start.column, tab_width) } else { start.column }
  Cursor {
    offset: start.offset + mark.offset,
    line: start.line + mark.line,
    column: mark.column + if mark.line == 0 { distance } else { 0 },
  }
}

// Returns how much further right the row's first tab stops, if the row starts in `column`.
inline fn Ruler.first_stop_distance(self, column: Int, tab_width: TabWidth) -> Int {
  lead = max(@lead, 0)
  next_tab_stop(column + lead, tab_width) - next_tab_stop(lead, tab_width)
}

// Returns the part that holds the byte at `offset`, or else the last part.
pub inline fn Ruler.part_at_offset(self, offset: Int) -> Int {
  require offset >= 0

  goal = Count.of_int(offset)
  min(@count_marks(k => @offsets[k] <= goal), @count) - 1
}

// Returns the part that holds the newline before a line, which isn't line 0.
pub inline fn Ruler.part_before_line(self, line: Int) -> Int { @marks_before_line(line) - 1 }

inline fn Ruler.marks_before_line(self, line: Int) -> Int {
  require line > 0

  goal = Count.of_int(line)
  @count_marks(k => @lines[k] < goal)
}

// Returns the last part that starts at or before a position, if the row starts at `start`.
pub inline fn Ruler.part_at_position(
  self,
  line: Int,
  column: Int,
  start: Cursor,
  tab_width: TabWidth,
) -> Int {
  var marked_column = column
  if line > start.line {
    index = @part_before_line(line - start.line)
    if @line(index + 1) > line - start.line { return index }
  } else if @lead == no_lead {
    marked_column = column - start.column
  } else if column < next_tab_stop(start.column + @lead, tab_width) {
    marked_column = min(column - start.column, @lead)
  } else {
    marked_column = column - @first_stop_distance(start.column, tab_width)
  }

  goal_line = Count.of_int(line - start.line)
  goal = Column.of_int(min(marked_column, Column.largest().int()))
  passed = if @newlines() == 0 {
    @count_marks(k => @columns[k] <= goal)
  } else {
    @count_marks(k => (@lines[k] < goal_line) | ((@lines[k] == goal_line) & (@columns[k] <= goal)))
  }

  min(passed, @count) - 1
}

// Guesses how far into a part a position is, from how many lines and columns it's past the part's
// start, as if they were spread evenly. Returns none if that's unlikely to come close.
pub inline fn Ruler.likely_offset(self, index: Int, lines: Int, columns: Int) -> Int? {
  newlines = @line(index + 1) - @line(index)
  if newlines == 0 {
    width = max(@column(index + 1) - @column(index), 1)
    return @size_of(index) * min(columns, width) / width
  }

  if @has_long_lines(index) { none } else { @size_of(index) * lines / newlines }
}

pub inline fn Ruler.has_long_lines(self, index: Int) -> Bool { @line(index + 1) - @line(index) < 8 }

// Counts the marks that pass a test. They all come before those that don't, and mark 0 is one.
// There's no branch here to mispredict.
inline fn Ruler.count_marks(self, passes: fn(Int) -> Bool) -> Int {
  var count = 0
  for row in 0..n / 16 {
    count += masks.bitmask_x16(k => passes(row * 16 + k)).count_ones()
  }

  count
}
