// The terms and lemmas that only the proofs about chunks use.
part of chunk

// Whether `last_line` starts the line that `end` is on, after `count` newlines in the chunk.
pub spec fn Chunk.is_last_line(self, last_line: Int, end: Int, count: Int) -> Bool {
  0 <= @start <= last_line
    and lacks(@bytes, last_line, end, '\n')
    and if count == 0 {
      last_line == @start
    } else {
      last_line > @start and @bytes[last_line - 1] == '\n'
    }
}

proof fn last_bit(mask: u64) {
  claim mask == 0 or has_bit(mask, mask.bit_width() - 1)
  claim every k in 0..64 { k < mask.bit_width() or not has_bit(mask, k) }
  claim (mask == 0) == (mask.count_ones() == 0)
}

proof fn lanes_before_first(mask: u64) {
  claim every k in 0..64 {
    has_bit(~mask & (mask -% 1), k) == (k < masks.first_set_bit(mask))
  }

  claim if mask != 0 {
    every k in 0..64 {
      has_bit(mask ^ (mask - 1), k) == (k <= masks.first_set_bit(mask))
    }
  }
}

proof fn first_two_bits(mask: u64, skipped: Int) {
  require 0 <= skipped <= 1

  spec lane = min(masks.first_set_bit(mask & (mask -% u64(skipped))), 63)

  claim ones_before(mask, lane) <= skipped and (lane == 63 or ones_before(mask, lane + 1) > skipped)

  (first, rest) = (masks.first_set_bit(mask), mask & (mask -% 1))
  prove every k in 0..64 { has_bit(rest, k) == (has_bit(mask, k) and k != first) }
  prove every k in 0..=masks.first_set_bit(rest) { ones_before(mask, k) == Int(k > first) }
  prove mask & (mask -% 0) == mask
}

proof fn newlines_are_counted(mask: u64, bytes: [u8], at: Int, size: Int) {
  require 0 <= at, 0 <= size <= 64, at + size <= bytes.size
  require every k in 0..64 { has_bit(mask, k) == (k < size and bytes[at + k] == '\n') }

  claim every k in 0..=64 {
    ones_before(mask, k) == line_at(bytes, at + min(k, size)) - line_at(bytes, at)
  }

  claim mask.count_ones() == ones_before(mask, 64) == line_at(bytes, at + size) - line_at(bytes, at)
  claim every i in at..at + size { has_bit(mask, i - at) == (bytes[i] == '\n') }
}

proof fn newline_is_found(mask: u64, bytes: [u8], at: Int, lane: Int, skipped: Int) {
  require 0 <= at, every k in 0..64 { has_bit(mask, k) == (byte_or_zero(bytes, at + k) == '\n') }
  require 0 <= lane <= 63, ones_before(mask, lane) <= skipped < mask.count_ones()
  require lane == 63 or ones_before(mask, lane + 1) > skipped

  claim at + lane < bytes.size and bytes[at + lane] == '\n'
  claim line_at(bytes, at + lane) == line_at(bytes, at) + skipped

  newlines_are_counted(mask, bytes, at, min(bytes.size - at, 64))
}

spec fn Cells.is_sound(self) -> Bool {
  0 <= @overhang <= 1 and every k in 0..64 { not (has_bit(@tabs, k) and has_bit(@filled, k)) }
}

// Whether these are the cells of the `size` bytes at `at`.
spec fn Cells.shows(self, bytes: [u8], at: Int, size: Int) -> Bool {
  0 <= at
    and 0 <= size <= 64
    and at + size <= bytes.size
    and @overhang == Int(size == 64 and width_at(bytes, at + 63) == 2)
    and (every k in 0..64 { has_bit(@tabs, k) == (k < size and bytes[at + k] == '\t') })
    and (every k in 0..64 {
      has_bit(@visible, k) == (k < size and width_at(bytes, at + k) >= 1)
    })
    and every k in 0..64 {
      has_bit(@filled, k)
        == (has_bit(@visible, k) or (0 < k <= size and width_at(bytes, at + k - 1) == 2))
    }
}

// The column after the lanes before `lane`.
spec fn Cells.column_at(self, lane: Int, start: Int, tab_width: Int) -> Int {
  require tab_width >= 1
  decreases max(lane, 0)

  claim start <= result and (tab_width > 65_535 or result <= start + 65_535 * max(lane, 0))

  if lane <= 0 { return start }
  column = @column_at(lane - 1, start, tab_width)
  if has_bit(@tabs, lane - 1) {
    stop_after(column, tab_width)
  } else {
    column + Int(has_bit(@filled, lane - 1))
  }
}

// The cells give the plain scan's columns, except that a wide character's second comes a lane late.
proof fn Cells.columns_are_scanned(
  self,
  bytes: [u8],
  at: Int,
  size: Int,
  start: Int,
  tab_width: Int,
) {
  require @shows(bytes, at, size), lacks(bytes, at, at + size, '\n'), tab_width >= 1

  claim @is_sound()
  claim every k in 0..=64 {
    column_over(bytes, at, at + min(k, size), start, tab_width)
      == @column_at(k, start, tab_width) + Int(0 < k <= size and width_at(bytes, at + k - 1) == 2)
  }

  claim column_over(bytes, at, at + size, start, tab_width)
    == @column_at(64, start, tab_width) + @overhang

  prove every k in 0..size {
    (bytes[at + k] != '\t' or width_at(bytes, at + k) == 0)
      and (width_at(bytes, at + k) < 2
        or (width_at(bytes, at + k + 1) == 0 and bytes[at + k + 1] != '\t'))
  } by {
    one_byte_width(bytes, at + k)
  }

  prove every k in 0..=64 {
    column_over(bytes, at, at + min(k, size), start, tab_width)
      == @column_at(k, start, tab_width) + Int(0 < k <= size and width_at(bytes, at + k - 1) == 2)
  } by {
    if 0 < k <= size { column_steps(bytes, at, at + k - 1, start, tab_width) }
  }
}

spec fn Cells.is_first_past(self, lane: Int, start: Int, limit: Int, tab_width: Int) -> Bool {
  require tab_width >= 1

  0 <= lane < 64
    and @column_at(lane, start, tab_width) <= limit
    and @column_at(lane + 1, start, tab_width) + (if lane == 63 { @overhang } else { 0 }) > limit
}

// The first lane that's past a limit is in the first character that is.
proof fn Cells.stops_in_text(
  self,
  bytes: [u8],
  at: Int,
  size: Int,
  lane: Int,
  start: Int,
  limit: Int,
  tab_width: Int,
) {
  require @shows(bytes, at, size), lacks(bytes, at, at + size, '\n'), tab_width >= 1
  require @is_first_past(lane, start, limit, tab_width)

  spec stop = at + lane - Int(not has_bit(@tabs | @visible, lane))

  claim at <= stop < at + size
  claim column_over(bytes, at, stop, start, tab_width)
    <= limit
    < column_over(bytes, at, stop + 1, start, tab_width)

  @columns_are_scanned(bytes, at, size, start, tab_width)
  if stop > at { one_byte_width(bytes, stop - 1) }
  char_shape(bytes, stop)
}

// Whether `tabs` and `filled` are what's left of the cells from `lane` on.
spec fn Cells.has_left(self, tabs: u64, filled: u64, lane: Int) -> Bool {
  is_piece(tabs, @tabs, lane, 64) and is_piece(filled, @filled, lane, 64)
}

// Up to the next tab, each filled lane is one column.
proof fn Cells.passing_filled(self, tabs: u64, filled: u64, lane: Int, start: Int, tab_width: Int) {
  require @has_left(tabs, filled, lane), tab_width >= 1

  spec tab = masks.first_set_bit(tabs)

  claim lane <= tab and every k in 0..=lane { ones_before(filled, k) == 0 }
  claim every k in lane..=tab {
    @column_at(k, start, tab_width) == @column_at(lane, start, tab_width) + ones_before(filled, k)
  }

  claim filled.count_ones() == ones_before(filled, 64) >= ones_before(filled, tab)

  piece_is_counted(filled, filled, 0, 64)
  ones_rise(filled, tab, 64)
}

proof fn Cells.passing_tab(self, tabs: u64, filled: u64, lane: Int, start: Int, tab_width: Int) {
  require @is_sound(), @has_left(tabs, filled, lane), tabs != 0, tab_width >= 1

  spec (tab, before) = (masks.first_set_bit(tabs), filled & (tabs ^ (tabs - 1)))

  claim before.count_ones() == ones_before(filled, tab)
  claim @column_at(tab, start, tab_width)
    == @column_at(lane, start, tab_width) + before.count_ones()
  claim @column_at(tab + 1, start, tab_width)
    == stop_after(@column_at(tab, start, tab_width), tab_width)
  claim @has_left(masks.clear_first_set_bit(tabs), filled ^ before, tab + 1)

  @passing_filled(tabs, filled, lane, start, tab_width)
  lanes_before_first(tabs)
  piece_is_counted(before, filled, 0, tab)
}

// The lanes since the last of `mask` before `lane`.
spec fn lanes_since(mask: u64, lane: Int) -> Int {
  decreases max(lane, 0)

  claim 0 <= result <= max(lane, 0) and every k in lane - result..lane { not has_bit(mask, k) }
  claim result >= lane or has_bit(mask, lane - result - 1)

  if lane <= 0 or has_bit(mask, lane - 1) { 0 } else { lanes_since(mask, lane - 1) + 1 }
}

// How many filled lanes in a row end with `lane`.
spec fn Cells.run_at(self, lane: Int) -> Int {
  decreases max(lane + 1, 0)

  claim 0 <= result <= max(lane + 1, 0)

  if lane < 0 or not has_bit(@filled, lane) { 0 } else { @run_at(lane - 1) + 1 }
}

// Whether a lane is a whole number of tab widths after a tab, and fewer than `reach` lanes after.
spec fn Cells.is_stop(self, lane: Int, reach: Int, tab_width: Int) -> Bool {
  require tab_width >= 1

  run = @run_at(lane)
  has_bit(@tabs, lane - run) and run % tab_width == 0 and run < reach
}

spec fn Cells.has_found(self, stops: u64, runs: u64, length: Int, tab_width: Int) -> Bool {
  require tab_width >= 1

  (every k in 0..64 { has_bit(runs, k) == (@run_at(k) >= length) })
    and every k in 0..64 { has_bit(stops, k) == @is_stop(k, length, tab_width) }
}

proof fn Cells.run_shortens(self, lane: Int, distance: Int) {
  require 0 <= distance <= @run_at(lane)
  decreases distance

  claim @run_at(lane - distance) == @run_at(lane) - distance

  if distance > 0 { @run_shortens(lane - 1, distance - 1) }
}

proof fn Cells.next_round(self, stops: u64, runs: u64, round: Int, tab_width: TabWidth) {
  require 0 <= round < 6,
    tab_width.is_power_of_two(),
    @has_found(stops, runs, 1 << round, tab_width)

  spec length = 1 << round
  spec more = if length >= tab_width { stops | ((stops <<% length) & runs) } else { stops }

  claim @has_found(more, runs & (runs <<% length), 1 << (round + 1), tab_width)

  prove every k in 0..64 {
    has_bit(runs & (runs <<% length), k) == (@run_at(k) >= 2 * length)
      and has_bit(more, k) == @is_stop(k, 2 * length, tab_width)
  } by {
    if @run_at(k) >= length {
      @run_shortens(k, length)
      same_remainder(@run_at(k), length, tab_width)
    }
  }
}

proof fn same_remainder(number: Int, less: Int, divisor: Int) {
  require 1 <= less <= number, divisor >= 1

  claim less % divisor != 0 or (number - less) % divisor == number % divisor
  claim number >= divisor or number % divisor != 0
}

proof fn Cells.columns_follow_stops(self, stops: u64, lane: Int, start: Int, tab_width: Int) {
  require @is_sound(), tab_width >= 1, masks.first_set_bit(@tabs) < lane <= 64
  require every k in 0..64 { has_bit(stops, k) == @is_stop(k, 64, tab_width) }
  require every k in 0..lane { has_bit(@tabs, k) or has_bit(@filled, k) }
  decreases lane

  spec (first, since, run) =
    (masks.first_set_bit(@tabs), lanes_since(stops, lane), @run_at(lane - 1))

  claim has_bit(@tabs, lane - 1 - run)
    and since == run % tab_width
    and since < lane
    and ones_before(stops, lane) >= 1
  claim @column_at(lane, start, tab_width)
    == stop_after(start + first, tab_width) + (ones_before(stops, lane) - 1) * tab_width + since

  if lane == first + 1 {
    prove every k in 0..=first {
      ones_before(stops, k) == 0 and @column_at(k, start, tab_width) == start + k
    }

    return
  }

  @columns_follow_stops(stops, lane - 1, start, tab_width)
  (here, gap) = (lane - 1, lanes_since(stops, lane - 1))
  whole_stops(start + first, ones_before(stops, here) - 1, gap, tab_width)
  if not has_bit(@tabs, here) {
    prove run % tab_width == if gap + 1 == tab_width { 0 } else { gap + 1 }
  }
}

proof fn whole_stops(column: Int, count: Int, gap: Int, tab_width: Int) {
  require 0 <= gap < tab_width

  spec stop = stop_after(column, tab_width)

  claim stop_after(stop + count * tab_width + gap, tab_width) == stop + (count + 1) * tab_width
}

proof fn Cells.stops_are_counted(self, stops: u64, start: Int, tab_width: TabWidth) {
  require @is_sound(), @tabs != 0
  require (@filled | @tabs) & ((@filled | @tabs) +% 1) == 0
  require every k in 0..64 { has_bit(stops, k) == @is_stop(k, 64, tab_width) }

  spec used = @filled | @tabs

  claim stops.count_ones() >= 1
  claim @column_at(64, start, tab_width)
    == stop_after(start + masks.first_set_bit(@tabs), tab_width)
      + (stops.count_ones() - 1) * tab_width
      + used.bit_width()
      - stops.bit_width()

  size = used.bit_width()
  prove every k in 0..64 { (has_bit(@tabs, k) or has_bit(@filled, k)) == (k < size) } by bits
  @columns_follow_stops(stops, size, start, tab_width)
  prove every k in size..64 { not has_bit(stops, k) }
  prove every k in size..=64 {
    @column_at(k, start, tab_width) == @column_at(size, start, tab_width)
  }

  piece_is_counted(stops, stops, 0, size)
  last_bit(stops)
  prove stops.bit_width() == size - lanes_since(stops, size)
}
