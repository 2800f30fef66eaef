// How the running totals of a row of parts behave, apart from how a ruler stores them.
import ../scan { stop_after }
import ./stretch {
  Stretch, all_possible, join_moves_in_turn, joined, joined_alike, joined_is_possible,
  joined_splits, stops_repeat, stops_rise, widest,
}

pub spec data Row { parts: List<Stretch>, tab_width: Int }

pub spec fn Row.is_possible(self) -> Bool { all_possible(@parts, @tab_width) }

// Joins the first `count` parts.
pub spec fn Row.up_to(self, count: Int) -> Stretch {
  opaque

  if 0 <= count <= @parts.size and @tab_width >= 1 {
    joined(@parts, 0, count, @tab_width)
  } else {
    Stretch {}
  }
}

pub spec fn Row.total(self) -> Stretch { @up_to(@parts.size) }

// The column after the first `count` parts, if the row begins in column 0.
pub spec fn Row.column(self, count: Int) -> Int {
  if @tab_width >= 1 { @up_to(count).column_from(0, @tab_width) } else { 0 }
}

pub spec fn Row.with_part(self, index: Int, part: Stretch) -> Row {
  require 0 <= index < @parts.size

  Row { ..self, parts: @parts.with_item_at(index, part) }
}

// The first part from `start` on that has a tab or a newline, or else the number of parts.
pub spec fn Row.first_uneven(self, start: Int) -> Int {
  opaque

  require 0 <= start <= @parts.size
  decreases @parts.size - start

  claim start <= result <= @parts.size
  claim every k in start..result { @parts[k].lead < 0 and @parts[k].newlines <= 0 }
  claim result == @parts.size or @parts[result].lead >= 0 or @parts[result].newlines > 0

  if start == @parts.size or @parts[start].lead >= 0 or @parts[start].newlines > 0 { return start }
  @first_uneven(start + 1)
}

// The width before the first tab, or -1 unless that's in a part before any that has a newline.
pub spec fn Row.lead(self) -> Int {
  first = @first_uneven(0)
  if first < @parts.size and @parts[first].lead >= 0 {
    @column(first) + @parts[first].lead
  } else {
    -1
  }
}

pub proof fn mark_is_possible(row: Row, count: Int) {
  require row.is_possible(), 0 <= count <= row.parts.size

  claim row.up_to(count).is_possible(row.tab_width)
  claim 0 <= row.column(count) <= widest(row.up_to(count).size, row.tab_width)
  claim row.up_to(0) == Stretch {}
}

pub proof fn mark_steps(row: Row, index: Int) {
  require row.is_possible(), 0 <= index < row.parts.size

  spec (part, here, next) = (row.parts[index], row.up_to(index), row.up_to(index + 1))

  claim here.is_possible(row.tab_width) and part.is_possible(row.tab_width)
  claim next == here.join(part, row.tab_width)
  claim next.size == here.size + part.size and next.newlines == here.newlines + part.newlines
  claim row.column(index + 1) == part.column_from(row.column(index), row.tab_width)

  mark_is_possible(row, index)
  join_moves_in_turn(here, part, 0, row.tab_width)
}

// A later mark is no further back in any way, wherever the row begins.
pub proof fn marks_rise(row: Row, low: Int, high: Int, column: Int) {
  require row.is_possible(), 0 <= low <= high <= row.parts.size

  spec (early, late) = (row.up_to(low), row.up_to(high))

  claim 0 <= early.size <= late.size and 0 <= early.newlines <= late.newlines
  claim if early.newlines == late.newlines {
    early.column_from(column, row.tab_width) <= late.column_from(column, row.tab_width)
  }
}

// No mark is larger than the row's size allows.
pub proof fn marks_fit(row: Row) {
  require row.is_possible()

  spec size = row.total().size

  claim every k in 0..=row.parts.size {
    0 <= row.up_to(k).newlines <= row.up_to(k).size <= size
      and 0 <= row.column(k) <= widest(size, row.tab_width)
  } by {
    mark_is_possible(row, k)
    marks_rise(row, k, row.parts.size, 0)
  }

  claim -1 <= row.lead() <= 2 * size
  claim 2 * size <= widest(size, row.tab_width) <= 65_535 * size or row.tab_width > 65_535

  first = row.first_uneven(0)
  mark_is_possible(row, row.parts.size)
  mark_is_possible(row, first)
  lead_shows(row, first)
}

// The row's lead tells which marks are past its first tab.
pub proof fn lead_shows(row: Row, count: Int) {
  require row.is_possible(), 0 <= count <= row.parts.size
  decreases count

  spec (first, mark) = (row.first_uneven(0), row.up_to(count))

  claim row.lead() >= -1
  claim if count <= first {
    mark.newlines == 0 and mark.lead == -1 and (row.lead() == -1 or row.column(count) <= row.lead())
  }

  claim if count > first and mark.newlines == 0 { mark.lead == row.lead() and row.lead() >= 0 }

  if count <= first { marks_rise(row, count, first, 0) }
  if count > 0 {
    lead_shows(row, count - 1)
    mark_steps(row, count - 1)
  }

  if count <= first { even_marks(row, 0, first) }
}

// Parts that have no tab or newline add no lines.
pub proof fn even_marks(row: Row, start: Int, end: Int) {
  require row.is_possible(), 0 <= start <= row.parts.size, start <= end <= row.first_uneven(start)
  decreases end

  claim row.up_to(end).newlines == row.up_to(start).newlines

  if start < end { even_marks(row, start, end - 1) }
}

// Rows that begin alike have the same marks there.
pub proof fn marks_agree(a: Row, b: Row, count: Int) {
  require a.tab_width == b.tab_width >= 1, 0 <= count <= a.parts.size, count <= b.parts.size
  require every k in 0..count { a.parts[k] == b.parts[k] }

  claim every k in 0..=count { a.up_to(k) == b.up_to(k) }
}

pub proof fn lead_after_truncating(row: Row, count: Int) {
  require row.is_possible(), 0 <= count <= row.parts.size

  spec kept = Row { ..row, parts: row.parts[..count] }

  claim kept.lead()
    == if row.up_to(count).newlines == 0 and row.column(count) <= row.lead() {
      -1
    } else {
      row.lead()
    }

  lead_shows(row, count)
  mark_is_possible(row, count)
}

pub proof fn lead_after_pushing(row: Row, part: Stretch) {
  require row.is_possible(), part.is_possible(row.tab_width)

  spec longer = Row { ..row, parts: row.parts + [part] }

  claim longer.lead()
    == if row.lead() == -1 and part.lead >= 0 and row.total().newlines == 0 {
      row.column(row.parts.size) + part.lead
    } else {
      row.lead()
    }

  lead_shows(row, row.parts.size)
}

// How far a mark's column moves when the part at `index` is replaced by one that ends `moved`
// columns further right.
pub spec fn Row.shift_at(self, index: Int, moved: Int, count: Int) -> Int {
  require 0 <= index < @parts.size, @tab_width >= 1

  next = @first_uneven(index + 1)
  if count <= next { return moved }
  if next == @parts.size or @up_to(count).newlines > @up_to(next).newlines { return 0 }
  tab = @column(next) + @parts[next].lead
  stop_after(tab + moved, @tab_width) - stop_after(tab, @tab_width)
}

// Replacing one part moves all the later marks together, except for their columns.
pub proof fn later_marks_shift(row: Row, index: Int, part: Stretch, count: Int) {
  require row.is_possible(), part.is_possible(row.tab_width), 0 <= index < count <= row.parts.size
  decreases count

  spec changed = row.with_part(index, part)
  spec moved = part.column_from(row.column(index), row.tab_width) - row.column(index + 1)

  claim changed.up_to(count).size == row.up_to(count).size + part.size - row.parts[index].size
  claim changed.up_to(count).newlines
    == row.up_to(count).newlines + part.newlines - row.parts[index].newlines
  claim changed.column(count) == row.column(count) + row.shift_at(index, moved, count)

  mark_steps(row, count - 1)
  mark_steps(changed, count - 1)
  if count == index + 1 {
    marks_agree(row, changed, index)
    return
  }

  later_marks_shift(row, index, part, count - 1)
  next = row.first_uneven(index + 1)
  if next < count - 1 {
    marks_rise(row, next + 1, count - 1, 0)
    mark_steps(row, next)
    tab = row.column(next) + row.parts[next].lead
    stops_shift(row.column(count - 1) + row.parts[count - 1].lead, tab, tab + moved, row.tab_width)
  }
}

// The lead only changes if the part that's replaced is no later than the first tab or newline.
pub proof fn lead_after_changing(row: Row, index: Int, part: Stretch) {
  require row.is_possible(), part.is_possible(row.tab_width), 0 <= index < row.parts.size

  spec changed = row.with_part(index, part)
  spec (next, column) = (row.first_uneven(index + 1), row.column(index))
  spec moved = part.column_from(column, row.tab_width) - row.column(index + 1)

  claim changed.lead()
    == if row.up_to(index).newlines > 0 or (row.lead() >= 0 and column > row.lead()) {
      row.lead()
    } else if part.lead >= 0 {
      column + part.lead
    } else if part.newlines == 0 and next < row.parts.size and row.parts[next].lead >= 0 {
      row.column(next) + row.parts[next].lead + moved
    } else {
      -1
    }

  claim if moved == 0
      and part.newlines == row.parts[index].newlines
      and part.lead == row.parts[index].lead {
    changed.lead() == row.lead()
  }

  marks_agree(row, changed, index)
  lead_shows(row, index)
  mark_is_possible(row, index)
  later_marks_shift(row, index, part, next)
}

// All that a ruler needs to know to replace one part.
pub proof fn changing_part(row: Row, index: Int, part: Stretch) {
  require row.is_possible(), part.is_possible(row.tab_width), 0 <= index < row.parts.size

  spec (changed, replaced) = (row.with_part(index, part), row.parts[index])
  spec moved = part.column_from(row.column(index), row.tab_width) - row.column(index + 1)

  claim changed.is_possible()
  claim every k in 0..=index { changed.up_to(k) == row.up_to(k) }
  claim every k in index + 1..=row.parts.size {
    changed.up_to(k).size == row.up_to(k).size + part.size - replaced.size
      and changed.up_to(k).newlines == row.up_to(k).newlines + part.newlines - replaced.newlines
      and changed.column(k) == row.column(k) + row.shift_at(index, moved, k)
  } by {
    later_marks_shift(row, index, part, k)
  }

  claim if moved == 0 and part.newlines == replaced.newlines and part.lead == replaced.lead {
    changed.lead() == row.lead() and changed.total() == row.total().grown(part.size - replaced.size)
  }

  marks_agree(row, changed, index)
  count = row.parts.size
  lead_shows(row, count)
  lead_shows(changed, count)
  mark_is_possible(row, count)
  mark_is_possible(changed, count)
}

// Moving a column by whole stops moves its next stop as far.
proof fn stops_shift(column: Int, from: Int, to: Int, tab_width: Int) {
  require tab_width >= 1

  spec distance = stop_after(to, tab_width) - stop_after(from, tab_width)

  claim stop_after(column + distance, tab_width) == stop_after(column, tab_width) + distance

  stops_repeat(to, column - stop_after(from, tab_width), tab_width)
  stops_repeat(from, column - stop_after(from, tab_width), tab_width)
}
