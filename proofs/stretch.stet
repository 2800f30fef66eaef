// The algebra that the proofs share. A Stretch is a Summary whose numbers have no limit. Joining
// them is associative, and joining those of a text's bytes gives what the plain scan does.
import ./chars { char_shape, read_alike }
import ../scan { char_size, column_at, line_at, stop_after, width_at }

// `lead` is the width before the first tab, and `width` is measured from that tab's stop. If
// there's a newline or no tab, then `lead` is -1, and `width` is that of the last line.
pub spec data Stretch { size: Int = 0, newlines: Int = 0, lead: Int = -1, width: Int = 0 }

// The most columns that so many bytes can fill.
pub spec fn widest(size: Int, tab_width: Int) -> Int { size * max(tab_width, 2) }

// Whether some text could have these numbers.
pub spec fn Stretch.is_possible(self, tab_width: Int) -> Bool {
  tab_width >= 1
    and 0 <= @newlines <= @size
    and @width >= 0
    and if @newlines > 0 {
      @lead == -1 and @width <= widest(@size, tab_width)
    } else if @lead < 0 {
      @lead == -1 and @width <= 2 * @size
    } else {
      @lead <= 2 * @size and @lead + tab_width + @width <= widest(@size, tab_width)
    }
}

// The column that it ends in, if it starts in `column`.
pub spec fn Stretch.column_from(self, column: Int, tab_width: Int) -> Int {
  require tab_width >= 1

  if @newlines > 0 { return @width }
  if @lead < 0 { column + @width } else { stop_after(column + @lead, tab_width) + @width }
}

pub spec fn Stretch.join(self, next: Stretch, tab_width: Int) -> Stretch {
  require tab_width >= 1

  (size, newlines) = (@size + next.size, @newlines + next.newlines)
  if next.newlines > 0 { return Stretch { size, newlines, width: next.width } }
  if @newlines > 0 or @lead >= 0 {
    return Stretch { size, newlines, lead: @lead, width: next.column_from(@width, tab_width) }
  }

  if next.lead < 0 {
    return Stretch { size, newlines, width: @width + next.width }
  }

  Stretch { size, newlines, lead: @width + next.lead, width: next.width }
}

pub spec fn Stretch.grown(self, growth: Int) -> Stretch { Stretch { ..self, size: @size + growth } }

// Measuring from a tab stop finds the same stops as measuring from the start of the line.
pub proof fn stops_repeat(column: Int, width: Int, tab_width: Int) {
  require tab_width >= 1

  spec stop = stop_after(column, tab_width)

  claim stop_after(stop + width, tab_width) == stop + stop_after(width, tab_width)
}

pub proof fn stops_rise(low: Int, high: Int, tab_width: Int) {
  require tab_width >= 1, low <= high

  claim stop_after(low, tab_width) <= stop_after(high, tab_width)
}

pub proof fn join_is_possible(a: Stretch, b: Stretch, tab_width: Int) {
  require a.is_possible(tab_width), b.is_possible(tab_width)

  claim a.join(b, tab_width).is_possible(tab_width)
}

pub proof fn join_moves_in_turn(a: Stretch, b: Stretch, column: Int, tab_width: Int) {
  require a.is_possible(tab_width), b.is_possible(tab_width)

  claim a.join(b, tab_width).column_from(column, tab_width)
    == b.column_from(a.column_from(column, tab_width), tab_width)

  stops_repeat(column + a.lead, a.width + b.lead, tab_width)
}

pub proof fn join_is_associative(a: Stretch, b: Stretch, c: Stretch, tab_width: Int) {
  require a.is_possible(tab_width), b.is_possible(tab_width), c.is_possible(tab_width)

  claim a.join(b, tab_width).join(c, tab_width) == a.join(b.join(c, tab_width), tab_width)

  join_moves_in_turn(b, c, a.width, tab_width)
}

pub spec fn all_possible(parts: [Stretch], tab_width: Int) -> Bool {
  tab_width >= 1 and every k in 0..parts.size { parts[k].is_possible(tab_width) }
}

// Joins the parts from `start` up to `end`.
pub spec fn joined(parts: [Stretch], start: Int, end: Int, tab_width: Int) -> Stretch {
  require 0 <= start <= end <= parts.size, tab_width >= 1
  decreases end

  if end == start { return Stretch {} }
  joined(parts, start, end - 1, tab_width).join(parts[end - 1], tab_width)
}

pub proof fn joined_is_possible(parts: [Stretch], start: Int, end: Int, tab_width: Int) {
  require 0 <= start <= end <= parts.size, all_possible(parts, tab_width)
  decreases end

  claim joined(parts, start, end, tab_width).is_possible(tab_width)

  if start < end { joined_is_possible(parts, start, end - 1, tab_width) }
}

// It doesn't matter where a row is split.
pub proof fn joined_splits(parts: [Stretch], start: Int, cut: Int, end: Int, tab_width: Int) {
  require 0 <= start <= cut <= end <= parts.size, all_possible(parts, tab_width)
  decreases end

  spec left = joined(parts, start, cut, tab_width)
  spec right = joined(parts, cut, end, tab_width)

  claim left.is_possible(tab_width) and right.is_possible(tab_width)
  claim joined(parts, start, end, tab_width) == left.join(right, tab_width)

  joined_is_possible(parts, start, cut, tab_width)
  if cut < end {
    joined_splits(parts, start, cut, end - 1, tab_width)
    join_is_associative(left, joined(parts, cut, end - 1, tab_width), parts[end - 1], tab_width)
  }
}

// Equal parts join alike, wherever they are.
pub proof fn joined_alike(
  a: [Stretch],
  from: Int,
  b: [Stretch],
  to: Int,
  size: Int,
  tab_width: Int,
) {
  require 0 <= from, 0 <= to, 0 <= size, from + size <= a.size, to + size <= b.size, tab_width >= 1
  require every k in from..from + size { a[k] == b[k - from + to] }
  decreases size

  claim joined(a, from, from + size, tab_width) == joined(b, to, to + size, tab_width)

  if size > 0 { joined_alike(a, from, b, to, size - 1, tab_width) }
}

// What one byte of a text does.
pub spec fn unit(text: [u8], at: Int) -> Stretch {
  require 0 <= at < text.size

  if text[at] == '\n' { return Stretch { size: 1, newlines: 1 } }
  if text[at] == '\t' { return Stretch { size: 1, lead: 0 } }
  Stretch { size: 1, width: width_at(text, at) }
}

// Joins the bytes from `start` up to `end`.
pub spec fn measured(text: [u8], start: Int, end: Int, tab_width: Int) -> Stretch {
  require 0 <= start <= end <= text.size, tab_width >= 1
  decreases end

  claim result.size == end - start and result.newlines >= 0
  claim result.newlines == line_at(text, end) - line_at(text, start)

  if end == start { return Stretch {} }
  measured(text, start, end - 1, tab_width).join(unit(text, end - 1), tab_width)
}

pub proof fn measured_is_possible(text: [u8], start: Int, end: Int, tab_width: Int) {
  require 0 <= start <= end <= text.size, tab_width >= 1
  decreases end

  claim measured(text, start, end, tab_width).is_possible(tab_width)

  if start < end { measured_is_possible(text, start, end - 1, tab_width) }
}

// It doesn't matter where a text is split.
pub proof fn measured_splits(text: [u8], start: Int, cut: Int, end: Int, tab_width: Int) {
  require 0 <= start <= cut <= end <= text.size, tab_width >= 1
  decreases end

  spec left = measured(text, start, cut, tab_width)
  spec right = measured(text, cut, end, tab_width)

  claim left.is_possible(tab_width) and right.is_possible(tab_width)
  claim measured(text, start, end, tab_width) == left.join(right, tab_width)

  measured_is_possible(text, start, cut, tab_width)
  if cut < end {
    measured_splits(text, start, cut, end - 1, tab_width)
    join_is_associative(
      left,
      measured(text, cut, end - 1, tab_width),
      unit(text, end - 1),
      tab_width,
    )
  }
}

pub proof fn measured_is_scanned(text: [u8], offset: Int, tab_width: Int) {
  require 0 <= offset <= text.size, tab_width >= 1
  decreases offset

  spec whole = measured(text, 0, offset, tab_width)

  claim whole.newlines == line_at(text, offset)
  claim whole.column_from(0, tab_width) == column_at(text, offset, tab_width)

  if offset > 0 {
    measured_is_scanned(text, offset - 1, tab_width)
    measured_is_possible(text, 0, offset - 1, tab_width)
    join_moves_in_turn(
      measured(text, 0, offset - 1, tab_width),
      unit(text, offset - 1),
      0,
      tab_width,
    )
  }
}

// The column after the bytes from `start` up to `end`, if they start in `column`.
pub spec fn column_over(text: [u8], start: Int, end: Int, column: Int, tab_width: Int) -> Int {
  opaque

  if not (0 <= start <= end <= text.size and tab_width >= 1) { return column }
  measured(text, start, end, tab_width).column_from(column, tab_width)
}

pub proof fn column_splits(
  text: [u8],
  start: Int,
  cut: Int,
  end: Int,
  column: Int,
  tab_width: Int,
) {
  require 0 <= start <= cut <= end <= text.size, tab_width >= 1

  spec middle = column_over(text, start, cut, column, tab_width)

  claim column_over(text, start, end, column, tab_width)
    == column_over(text, cut, end, middle, tab_width)
  claim column < 0 or 0 <= middle <= column + widest(cut - start, tab_width)
  claim line_at(text, start) < line_at(text, cut) or middle >= column
  claim line_at(text, start) <= line_at(text, cut) <= line_at(text, end)

  measured_splits(text, start, cut, end, tab_width)
  join_moves_in_turn(
    measured(text, start, cut, tab_width),
    measured(text, cut, end, tab_width),
    column,
    tab_width,
  )
}

pub proof fn column_steps(text: [u8], start: Int, at: Int, column: Int, tab_width: Int) {
  require 0 <= start <= at < text.size, tab_width >= 1

  spec before = column_over(text, start, at, column, tab_width)

  claim column_over(text, start, start, column, tab_width) == column
  claim column_over(text, start, at + 1, column, tab_width) == match text[at] {
    '\n' => 0
    '\t' => stop_after(before, tab_width)
    else => before + width_at(text, at)
  }

  measured_is_possible(text, start, at, tab_width)
  join_moves_in_turn(measured(text, start, at, tab_width), unit(text, at), column, tab_width)
}

pub spec fn lacks(text: [u8], start: Int, end: Int, byte: u8) -> Bool {
  0 <= start <= end <= text.size and every i in start..end { text[i] != byte }
}

// Text has no newline exactly if it ends on the line that it starts on.
pub proof fn same_line(text: [u8], start: Int, end: Int) {
  require 0 <= start <= end <= text.size
  decreases end

  claim 0 <= line_at(text, end) - line_at(text, start) <= end - start
  claim lacks(text, start, end, '\n') == (line_at(text, start) == line_at(text, end))

  if start < end { same_line(text, start, end - 1) }
}

pub proof fn no_tab_no_lead(text: [u8], start: Int, end: Int, tab_width: Int) {
  require lacks(text, start, end, '\t'), tab_width >= 1
  decreases end

  claim measured(text, start, end, tab_width).lead == -1

  if start < end { no_tab_no_lead(text, start, end - 1, tab_width) }
}

pub proof fn measured_alike(a: [u8], from: Int, b: [u8], to: Int, size: Int, tab_width: Int) {
  require read_alike(a, from, b, to, size), tab_width >= 1
  decreases size

  claim measured(a, from, from + size, tab_width) == measured(b, to, to + size, tab_width)

  if size > 0 { measured_alike(a, from, b, to, size - 1, tab_width) }
}

pub proof fn one_char_is_measured(text: [u8], at: Int, size: Int, tab_width: Int) {
  require 1 <= size <= char_size(text, at), text[at] >= ' ', tab_width >= 1
  decreases size

  claim measured(text, at, at + size, tab_width) == Stretch { size, width: width_at(text, at) }

  if size > 1 { one_char_is_measured(text, at, size - 1, tab_width) }
}
