// The summaries of a row of parts, kept as running totals so that they can be searched.
//
// Mark k is where a cursor would be after the first k parts, if the row began in column 0. The mark
// after the last part is the row's total, and those beyond it are as large as can be.
part proofs/ruler

import masks
import ./proofs/row {
  Row, changing_part, lead_after_changing, lead_after_pushing, lead_after_truncating, even_marks,
  later_marks_shift, lead_shows, mark_is_possible, mark_steps, marks_agree, marks_fit, marks_rise,
}
import ./proofs/stretch { Stretch, widest }
import ./summary { Cursor, Motion, Summary, TabWidth, max_column, max_size, next_tab_stop }

// The type of a mark's numbers. A row of small parts can use narrow ones.
pub trait Tally {
  of_int(number: Int) -> Self
  int(self) -> Int
  largest() -> Self
}

i16 is Tally {
  fn of_int(number: Int) -> i16 { i16(number) }
  fn int(self) -> Int { self }
  fn largest() -> i16 { i16.max_value() }
}

i32 is Tally {
  fn of_int(number: Int) -> i32 { i32(number) }
  fn int(self) -> Int { self }
  fn largest() -> i32 { i32.max_value() }
}

Int is Tally {
  fn of_int(number: Int) -> Int { number }
  fn int(self) -> Int { self }
  fn largest() -> Int { Int.max_value() }
}

// A *lead* is the width of the text before the first tab. This stands for there being no such tab.
const no_lead = -1

// It has `n` marks, which is 16 or 64, and so room for one part fewer.
pub type Ruler<Count: Tally + Number, Column: Tally + Number, n> {
  pub readonly count: Int,
  lead: Int,  // The lead of the parts before the first one that has a newline.
  offsets: [Count; n],
  lines: [Count; n],
  columns: [Column; n],
  leads: [Count; n],  // The lead of each part, unless it has a newline.
  pub readonly parts: ProofOnly<List<Stretch>> = proof_only([]),
}

pub spec fn Ruler.row(self, tab_width: Int) -> Row { Row { parts: @parts, tab_width } }

// Whether each mark is what comes of joining the parts before it.
pub spec fn Ruler.is_sound(self, tab_width: Int) -> Bool {
  opaque

  claim if result {
    @count == @parts.size < n
      and 1 <= tab_width <= 65_535
      and @row(tab_width).is_possible()
      and @can_hold(@row(tab_width).total().size, tab_width)
      and @size() == @row(tab_width).total().size
      and @newlines() == @row(tab_width).total().newlines
  }

  row = @row(tab_width)
  (n == 16 or n == 64)
    and 1 <= tab_width <= 65_535
    and @count == @parts.size < n
    and row.is_possible()
    and @can_hold(row.total().size, tab_width)
    and @lead == row.lead()
    and (every k in 0..@count { @leads[k].int() == @parts[k].lead })
    and (every k in 0..=@count { @offsets[k].int() == row.up_to(k).size })
    and (every k in 0..=@count { @lines[k].int() == row.up_to(k).newlines })
    and (every k in 0..=@count { @columns[k].int() == row.column(k) })
    and @is_padded()
}

// Whether the marks have room for any text of this size.
pub spec fn Ruler.can_hold(self, size: Int, tab_width: Int) -> Bool {
  size <= max_size
    and 2 * size < Count.largest().int()
    and widest(size, tab_width) <= Column.largest().int()
}

pub fn Ruler.new() -> Ruler<Count, Column, n> {
  require n == 16 or n == 64

  claim never panics
  claim result.parts.size == 0 and every tab_width: TabWidth { result.is_sound(tab_width) }

  var ruler = Ruler<Count, Column, n> {
    count: 0,
    lead: no_lead,
    offsets: [0; n],
    lines: [0; n],
    columns: [0; n],
    leads: [0; n],
  }

  ruler.pad()

  ruler
}

// Keeps the first `count` parts.
pub inline fn Ruler.truncate(edit self, count: Int, tab_width: ProofOnly<Int>) {
  require 0 <= count <= @count
  proved require @is_sound(tab_width)

  claim never panics
  claim @is_sound(tab_width) and @parts == (old @parts)[..count]
  claim every k in 0..=count { @offset(k) == (old self).offset(k) }

  spec whole = @row(tab_width)
  if @lines[count] == 0 and @column(count) <= @lead { @lead = no_lead }
  @count = count
  @parts = proof_only(@parts[..count])
  @pad()
  proof {
    marks_agree(whole, @row(tab_width), count)
    lead_after_truncating(whole, count)
    marks_fit(whole)
  }
}

inline fn Ruler.pad(edit self) {
  proved require 0 <= @count < n

  claim never panics
  claim @is_padded()
  claim every k in 0..=@count {
    @offsets[k] == (old @offsets)[k]
      and @lines[k] == (old @lines)[k]
      and @columns[k] == (old @columns)[k]
  }

  count = @count
  for k in 0..n {
    @offsets[k] = if k > count { Count.largest() } else { @offsets[k] }
    @lines[k] = if k > count { Count.largest() } else { @lines[k] }
    @columns[k] = if k > count { Column.largest() } else { @columns[k] }
  }
}

pub inline fn Ruler.push(edit self, part: Summary, tab_width: TabWidth) {
  require @count < n - 1
  proved require @is_sound(tab_width), part.is_possible(tab_width)
  proved require @can_hold(@row(tab_width).total().size + part.size, tab_width)

  claim never panics
  claim @is_sound(tab_width) and @parts == old @parts + [part.stretch()]
  claim every k in 0..@count { @offset(k) == (old self).offset(k) }
  claim @size() == (old self).size() + part.size

  spec (before, after) = (@row(tab_width), Row { parts: @parts + [part.stretch()], tab_width })
  proof {
    marks_agree(before, after, @count)
    mark_steps(after, @count)
    mark_is_possible(before, @count)
    mark_is_possible(after, @count + 1)
    lead_after_pushing(before, part.stretch())
  }

  index = @count
  end = @mark(index).after(part, tab_width)
  lead = lead_of(part.motion)
  if @lead == no_lead and lead != no_lead and end.line == 0 { @lead = @column(index) + lead }
  @leads[index] = Count.of_int(lead)
  @offsets[index + 1] = Count.of_int(end.offset)
  @lines[index + 1] = Count.of_int(end.line)
  @columns[index + 1] = Column.of_int(end.column)
  @count = index + 1
  @parts = proof_only(after.parts)
}

// Changes the summary of one part. Returns false if that changed nothing but sizes.
pub inline fn Ruler.set(edit self, index: Int, part: Summary, tab_width: TabWidth) -> Bool {
  require 0 <= index < @count
  spec before = (old self).row(tab_width)
  proved require @is_sound(tab_width), part.is_possible(tab_width)
  proved require @can_hold(before.total().size - @parts[index].size + part.size, tab_width)

  claim never panics
  claim @is_sound(tab_width) and @parts == (old @parts).with_item_at(index, part.stretch())
  claim every k in 0..=@count {
    @offset(k)
      == (old self).offset(k) + if k > index { part.size - (old self).size_of(index) } else { 0 }
  }

  claim result
    or @row(tab_width).total() == Stretch { ..before.total(), size: @row(tab_width).total().size }

  spec after = before.with_part(index, part.stretch())
  proof {
    mark_steps(before, index)
    changing_part(before, index, part.stretch())
    lead_after_changing(before, index, part.stretch())
    marks_fit(before)
    marks_fit(after)
  }

  prove after.column(index + 1) == part.stretch().column_from(before.column(index), tab_width)
  start = @mark(index)
  (old_end, end) = (@mark(index + 1), start.after(part, tab_width))
  (growth, moved) = (end.offset - old_end.offset, end.column - old_end.column)
  lead = lead_of(part.motion)
  if moved == 0 and end.line == old_end.line and lead == @leads[index].int() {
    shift(edit @offsets, index + 1, @count, growth)
    @parts = proof_only(after.parts)
    prove @is_sound(tab_width)
    return false
  }

  next_tab = @move_columns(index, moved, tab_width)
  shift(edit @offsets, index + 1, @count, growth)
  if end.line != old_end.line {
    shift(edit @lines, index + 1, @count, end.line - old_end.line)
  }

  @leads[index] = Count.of_int(lead)
  if start.line == 0 and (@lead == no_lead or start.column <= @lead) {
    @lead = match part.motion {
      :forward(_) => next_tab
      :tabbed(before, _) => start.column + before
      :to_column(_) => no_lead
    }
  }

  @parts = proof_only(after.parts)
  true
}

// Moves the columns after a part whose end has moved. Returns the new column of the next tab, or
// `no_lead` unless that's in a part before any that has a newline.
inline fn Ruler.move_columns(edit self, index: Int, moved: Int, tab_width: TabWidth) -> Int {
  spec row = (old self).row(tab_width)
  proved require @is_sound(tab_width), 0 <= index < @count
  proved require every k in index + 1..=@count {
    0 <= row.column(k) + row.shift_at(index, moved, k) <= min(Column.largest().int(), max_column)
  }

  spec uneven = row.first_uneven(index + 1)
  claim never panics
  claim every k in 0..n {
    @columns[k].int()
      == (old @columns)[k].int()
        + if index < k <= @count { row.shift_at(index, moved, k) } else { 0 }
  }

  claim result
    == if uneven < @count and @parts[uneven].lead >= 0 {
      row.column(uneven) + @parts[uneven].lead + moved
    } else {
      no_lead
    }

  proof {
    @marks_are_ordered(tab_width)
    marks_fit(row)
  }

  // The columns move together as far as the next tab or newline. After a tab they move by whole
  // stops, so they again move together as far as the next newline.
  next = @first_uneven(index + 1)
  prove next == uneven by { stops_at_first_uneven(self, index + 1, next, tab_width) }
  prove 0 <= row.column(next) + moved <= min(Column.largest().int(), max_column)
  proof if next < @count { mark_steps(row, next) }
  next_lead = if next < @count { @leads[next].int() } else { no_lead }
  next_tab = if next_lead == no_lead { no_lead } else { @column(next) + next_lead + moved }
  if moved != 0 {
    if next_tab != no_lead {
      stops = next_tab_stop(next_tab, tab_width) - next_tab_stop(next_tab - moved, tab_width)
      prove stops == row.shift_at(index, moved, next + 1)
      if stops != 0 {
        last = @part_before_line(@line(next) + 1)
        prove every k in next + 1..=@count {
          row.shift_at(index, moved, k) == if k <= last { stops } else { 0 }
        }

        shift(edit @columns, next + 1, last, stops)
      }
    }

    shift(edit @columns, index + 1, next, moved)
  }

  next_tab
}

// Changes the size of one part.
pub inline fn Ruler.grow(edit self, index: Int, growth: Int, tab_width: ProofOnly<Int>) {
  spec before = (old self).row(tab_width)
  proved require @is_sound(tab_width), 0 <= index < @count
  proved require @parts[index].grown(growth).is_possible(tab_width)
  proved require @can_hold(before.total().size + growth, tab_width)

  claim never panics
  claim @is_sound(tab_width)
  claim @parts == (old @parts).with_item_at(index, (old @parts)[index].grown(growth))
  claim @row(tab_width).total() == before.total().grown(growth)

  proof {
    changing_part(before, index, @parts[index].grown(growth))
    mark_steps(before, index)
    marks_fit(before)
    marks_fit(before.with_part(index, @parts[index].grown(growth)))
  }

  @parts = proof_only(@parts.with_item_at(index, @parts[index].grown(growth)))
  shift(edit @offsets, index + 1, @count, growth)
}

// Moves the marks from `first` to `last`. It goes by whole rows of 16, as the searches do.
inline fn shift<T: Tally + Number, n>(edit marks: [T; n], first: Int, last: Int, distance: Int) {
  require 0 <= first <= last < n
  proved require n == 16 or n == 64, -T.largest().int() <= distance <= T.largest().int()
  proved require every k in first..=last { 0 <= marks[k].int() + distance <= T.largest().int() }

  claim never panics
  claim every k in 0..n {
    marks[k].int() == (old marks)[k].int() + if first <= k <= last { distance } else { 0 }
  }

  // Only the total moves when text is appended.
  if first == last {
    marks[first] += T.of_int(distance)
    return
  }

  (step, from, to) = (T.of_int(distance), T.of_int(first), T.of_int(last))
  for row in first >> 4..(last >> 4) + 1 {
    invariant every j in 0..n {
      marks[j].int()
        == (old marks)[j].int() + if first <= j <= last and j < row * 16 { distance } else { 0 }
    }

    for k in 0..16 {
      index = T.of_int(row * 16 + k)
      marks[row * 16 + k] += if (from <= index) & (index <= to) { step } else { 0 }
    }
  }
}

fn lead_of(motion: Motion) -> Int {
  if motion is :tabbed(before, _) { before } else { no_lead }
}

// Returns the first part from `start` on that has a tab or a newline, or else `count`.
inline fn Ruler.first_uneven(self, start: Int) -> Int {
  proved require 0 <= start <= @count, @lines_rise()

  claim never panics
  claim start <= result <= @count
  claim every k in start..result {
    @leads[k].int() == no_lead and @lines[k + 1] == @lines[start]
  }

  claim result == @count or @leads[result].int() != no_lead or @lines[result + 1] != @lines[start]

  if start == @count or @leads[start].int() != no_lead or @lines[start + 1] != @lines[start] {
    return start
  }

  (line, absent) = (@lines[start], Count.of_int(no_lead))
  var with_tab = u64(1) << @count, after_newline = u64(0)
  for row in 0..n / 16 {
    invariant every k in 0..64 {
      has_bit(with_tab, k) == (k == @count or (k < row * 16 and @leads[k] != absent))
    }

    invariant every k in 0..64 {
      has_bit(after_newline, k) == (k < row * 16 and @lines[k] > line)
    }

    with_tab = with_row(with_tab, row, masks.bitmask_x16(k => @leads[row * 16 + k] != absent))
    after_newline =
      with_row(after_newline, row, masks.bitmask_x16(k => @lines[row * 16 + k] > line))
  }

  uneven = (with_tab | (after_newline >> 1)) >> start
  prove has_bit(uneven, @count - start)
  prove every k in start..@count {
    has_bit(uneven, k - start) == (@leads[k] != absent or @lines[k + 1] > line)
  }

  start + masks.first_set_bit(uneven)
}

// Adds the bits of one row of 16 to a mask.
inline fn with_row(mask: u64, row: Int, bits: u16) -> u64 {
  proved require 0 <= row < 4

  claim never panics
  claim every k in 0..64 {
    has_bit(result, k) == (has_bit(mask, k) or has_bit(bits, k - row * 16))
  }

  mask | (u64(bits) << (row * 16))
}

pub inline fn Ruler.offset(self, index: Int) -> Int { @offsets[index].int() }
pub inline fn Ruler.line(self, index: Int) -> Int { @lines[index].int() }
inline fn Ruler.column(self, index: Int) -> Int { @columns[index].int() }

inline fn Ruler.mark(self, index: Int) -> Cursor {
  Cursor { offset: @offset(index), line: @line(index), column: @column(index) }
}

pub inline fn Ruler.size(self) -> Int { @offset(@count) }
pub inline fn Ruler.size_of(self, index: Int) -> Int { @offset(index + 1) - @offset(index) }
pub inline fn Ruler.newlines(self) -> Int { @line(@count) }

// Returns the summary of the whole row.
pub inline fn Ruler.summary(self, tab_width: TabWidth) -> Summary {
  proved require @is_sound(tab_width)

  claim never panics
  claim result.sums_up(@row(tab_width).total(), tab_width)

  proof {
    mark_is_possible(@row(tab_width), @count)
    lead_shows(@row(tab_width), @count)
  }

  summary_between(Cursor {}, @mark(@count), @lead, tab_width)
}

// Returns the summary of one part.
pub inline fn Ruler.part(self, index: Int, tab_width: TabWidth) -> Summary {
  proved require @is_sound(tab_width), 0 <= index < @count

  claim never panics
  claim result.sums_up(@parts[index], tab_width)

  proof {
    marks_fit(@row(tab_width))
    mark_steps(@row(tab_width), index)
  }

  summary_between(@mark(index), @mark(index + 1), @leads[index].int(), tab_width)
}

inline fn summary_between(start: Cursor, end: Cursor, lead: Int, tab_width: TabWidth) -> Summary {
  motion: Motion = if end.line > start.line {
    :to_column(end.column)
  } else if lead == no_lead {
    :forward(end.column - start.column)
  } else {
    :tabbed(lead, end.column - next_tab_stop(start.column + lead, tab_width))
  }

  Summary { size: end.offset - start.offset, newlines: end.line - start.line, motion }
}

// Starts to fetch all the marks, so that a search and what follows it wait for memory only once.
pub inline fn Ruler.prefetch(self) {
  for index in 0..n by 16 {
    @offsets.prefetch(index)
    @lines.prefetch(index)
    @columns.prefetch(index)
  }
}

// Returns where a part starts, if the row starts at `start`.
pub inline fn Ruler.place_of(self, index: Int, start: Cursor, tab_width: TabWidth) -> Cursor {
  proved require @is_sound(tab_width), 0 <= index <= @count, start.is_in_range()

  claim never panics
  claim result.is_after(start, @row(tab_width).up_to(index), tab_width)

  proof {
    marks_fit(@row(tab_width))
    mark_is_possible(@row(tab_width), index)
    lead_shows(@row(tab_width), index)
  }

  mark = @mark(index)
  is_past_tab = (@lead != no_lead) & (mark.column > @lead)
  distance = if is_past_tab { @first_stop_distance(start.column, tab_width) } else { start.column }
  Cursor {
    offset: start.offset + mark.offset,
    line: start.line + mark.line,
    column: mark.column + if mark.line == 0 { distance } else { 0 },
  }
}

// Returns how much further right the row's first tab stops, if the row starts in `column`.
inline fn Ruler.first_stop_distance(self, column: Int, tab_width: TabWidth) -> Int {
  lead = max(@lead, 0)
  next_tab_stop(column + lead, tab_width) - next_tab_stop(lead, tab_width)
}

// Returns the part that holds the byte at `offset`, or else the last part.
pub inline fn Ruler.part_at_offset(self, offset: Int) -> Int {
  require offset >= 0
  proved require @offsets_rise(), offset <= Count.largest().int()

  claim never panics
  claim -1 <= result < @count and (result >= 0) == (@count > 0)
  claim result < 0 or @offset(result) <= offset
  claim result == @count - 1 or offset < @offset(result + 1)

  goal = Count.of_int(offset)
  min(@count_marks(k => @offsets[k] <= goal), @count) - 1
}

// Returns the part that holds the newline before a line, which isn't line 0.
pub inline fn Ruler.part_before_line(self, line: Int) -> Int {
  require line > 0
  proved require @lines_rise(), line <= Count.largest().int()

  claim never panics
  claim 0 <= result <= @count and @line(result) < line
  claim result == @count or line <= @line(result + 1)

  goal = Count.of_int(line)
  @count_marks(k => @lines[k] < goal) - 1
}

// Returns the last part that starts at or before a position, if the row starts at `start`.
pub inline fn Ruler.part_at_position(
  self,
  line: Int,
  column: Int,
  start: Cursor,
  tab_width: TabWidth,
) -> Int {
  spec row = @row(tab_width)
  proved require @is_sound(tab_width), @count > 0, start.is_in_range()
  proved require start.stays_by(Stretch {}, line, column, tab_width), column >= 0
  proved require line <= start.line + row.total().newlines

  claim never panics
  claim 0 <= result < @count and start.stays_by(row.up_to(result), line, column, tab_width)
  claim result == @count - 1 or not start.stays_by(row.up_to(result + 1), line, column, tab_width)

  proof {
    @marks_are_ordered(tab_width)
    marks_fit(row)
  }

  var marked_column = column
  if line > start.line {
    index = @part_before_line(line - start.line)
    if @line(index + 1) > line - start.line { return index }
  } else if @lead == no_lead {
    marked_column = column - start.column
  } else if column < next_tab_stop(start.column + @lead, tab_width) {
    marked_column = min(column - start.column, @lead)
  } else {
    marked_column = column - @first_stop_distance(start.column, tab_width)
  }

  prove every k in 0..=@count {
    start.stays_by(row.up_to(k), line, column, tab_width)
      == (@line(k) < line - start.line
        or (@line(k) == line - start.line and @column(k) <= marked_column))
  } by {
    mark_is_possible(row, k)
    lead_shows(row, k)
  }

  goal_line = Count.of_int(line - start.line)
  goal = Column.of_int(min(marked_column, Column.largest().int()))
  passed = if @newlines() == 0 {
    @count_marks(k => @columns[k] <= goal)
  } else {
    @count_marks(k => (@lines[k] < goal_line) | ((@lines[k] == goal_line) & (@columns[k] <= goal)))
  }

  min(passed, @count) - 1
}

// Guesses how far into a part a position is, from how many lines and columns it's past the part's
// start, as if they were spread evenly. Returns none if that's unlikely to come close.
pub inline fn Ruler.likely_offset(
  self,
  index: Int,
  lines: Int,
  columns: Int,
  tab_width: ProofOnly<Int>,
) -> Int? {
  proved require 0 <= index < @count, @is_sound(tab_width), @size() <= 1 << 30
  proved require 0 <= lines <= @parts[index].newlines, lines > 0 or columns >= 0

  claim never panics
  claim if result is some(offset) { 0 <= offset <= 1 << 30 }

  proof {
    mark_steps(@row(tab_width), index)
    marks_fit(@row(tab_width))
  }

  newlines = @line(index + 1) - @line(index)
  if newlines == 0 {
    width = max(@column(index + 1) - @column(index), 1)
    return @size_of(index) * min(columns, width) / width
  }

  if @has_long_lines(index) { none } else { @size_of(index) * lines / newlines }
}

pub inline fn Ruler.has_long_lines(self, index: Int) -> Bool { @line(index + 1) - @line(index) < 8 }

// Counts the marks that pass a test. They all come before those that don't, and mark 0 is one.
// There's no branch here to mispredict.
inline fn Ruler.count_marks(self, passes: fn(Int) -> Bool) -> Int {
  proved require n == 16 or n == 64
  proved require every high in 0..n {
    every low in 0..high { passes(low) or not passes(high) }
  }

  claim never panics
  claim 0 <= result <= n and every k in 0..n { passes(k) == (k < result) }

  var count = 0
  for row in 0..n / 16 {
    invariant 0 <= count <= row * 16 and every k in 0..row * 16 { passes(k) == (k < count) }

    passed = masks.bitmask_x16(k => passes(row * 16 + k))
    proof low_bits_are_counted(passed)
    count += passed.count_ones()
  }

  count
}
