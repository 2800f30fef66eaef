// Reads one chunk of text. Each loop compares a block of 64 bytes at once, with vector
// instructions, and then works on masks that have a bit for each byte.
part proofs/chunk

import masks
import ./bit_masks { bits_before }
import ./proofs/bits { is_piece, ones_before, ones_rise, piece_is_counted }
import ./proofs/chars { char_shape, one_byte_width }
import ./proofs/stretch {
  column_over, column_splits, column_steps, lacks, measured, measured_is_possible, measured_splits,
  no_tab_no_lead, same_line,
}
import ./scan { line_at, stop_after, width_at }
import ./summary { Motion, Summary, TabWidth, max_column, next_tab_stop }
import ./widths { block_at, block_size, byte_or_zero, is_regular_at }

// The part from `start` to `end` of `bytes`. It may begin or end inside a character, whose whole
// width belongs to its first byte.
pub data Chunk { bytes: [u8], start: Int, end: Int, is_regular: Bool }

// Whether it's a part of one page, and is only called regular if it is.
pub spec fn Chunk.is_sound(self) -> Bool {
  0 <= @start <= @end <= @bytes.size <= 4096
    and (not @is_regular or every i in @start..@end { is_regular_at(@bytes, i) })
}

// Returns the lanes of the block at `at` that are in the chunk.
inline fn Chunk.lanes(self, at: Int) -> u64 { bits_before(@end - at) }

inline fn Chunk.lanes_with(self, byte: u8, at: Int) -> u64 {
  proved require 0 <= at < @end <= @bytes.size

  claim never panics
  claim every k in 0..64 {
    has_bit(result, k) == (at + k < @end and @bytes[at + k] == byte)
  }

  block = block_at(@bytes, at)
  masks.bitmask_x64(k => block[k] == byte) & @lanes(at)
}

// Returns the position of the set bit that has `skipped` set bits below it, or 63 if there's none.
inline fn nth_set_bit(mask: u64, skipped: Int) -> Int {
  proved require skipped >= 0

  claim never panics
  claim 0 <= result <= 63 and ones_before(mask, result) <= skipped
  claim result == 63 or ones_before(mask, result + 1) > skipped

  // Subtracting 1 clears the lowest bit, and subtracting 0 leaves it.
  if skipped <= 1 {
    proof first_two_bits(mask, skipped)
    return min(masks.first_set_bit(mask & (mask -% u64(skipped))), 63)
  }

  var lane = 0
  lane += 32 * Int(count_before(mask, lane + 32) <= skipped)
  lane += 16 * Int(count_before(mask, lane + 16) <= skipped)
  lane += 8 * Int(count_before(mask, lane + 8) <= skipped)
  lane += 4 * Int(count_before(mask, lane + 4) <= skipped)
  lane += 2 * Int(count_before(mask, lane + 2) <= skipped)
  lane + Int(count_before(mask, lane + 1) <= skipped)
}

inline fn count_before(mask: u64, lane: Int) -> Int {
  proved require 0 <= lane < 64

  claim never panics
  claim result == ones_before(mask, lane)

  proof piece_is_counted(mask & ~(~u64(0) <<% lane), mask, 0, lane)
  (mask & ~(~u64(0) <<% lane)).count_ones()
}

// Returns the number of newlines, and the offset at which the last line starts.
pub inline fn Chunk.count_newlines(self) -> (Int, Int) {
  proved require @is_sound()

  claim never panics
  claim result.0 == line_at(@bytes, @end) - line_at(@bytes, @start)
  claim @is_last_line(result.1, @end, result.0)

  var count = 0, last_line = @start
  for at in @start..@end by block_size {
    invariant count == line_at(@bytes, min(at, @end)) - line_at(@bytes, @start)
    invariant 0 <= count <= at - @start and @is_last_line(last_line, min(at, @end), count)

    newlines = @lanes_with('\n', at)
    proof {
      newlines_are_counted(newlines, @bytes, at, min(@end - at, 64))
      last_bit(newlines)
    }

    count += newlines.count_ones()
    last_line = if newlines != 0 { at + newlines.bit_width() } else { last_line }
  }

  (count, last_line)
}

// Returns the offset of a newline that's in the chunk, after passing over `skipped` of them. It
// looks at four blocks at once, since a loop that stopped at the right one would be mispredicted.
pub inline fn Chunk.nth_newline(self, skipped: Int) -> Int {
  require skipped >= 0
  proved require @is_sound(), skipped < line_at(@bytes, @end) - line_at(@bytes, @start)

  spec line = line_at(@bytes, @start) + skipped
  claim never panics
  claim @start <= result < @end and @bytes[result] == '\n' and line_at(@bytes, result) == line

  var left = skipped
  for at in @start..@end by 4 * block_size {
    invariant 0 <= left == line - line_at(@bytes, min(at, @bytes.size))

    var newlines = [u64(0); 4], before = [0; 5]
    for number in 0..4 {
      newlines[number] = newlines_in(@bytes, at + number * block_size)
      before[number + 1] = before[number] + newlines[number].count_ones()
    }

    prove every k in 0..5 {
      before[k] == line_at(@bytes, min(at + k * block_size, @bytes.size)) - line_at(@bytes, at)
    }

    if before[4] > left {
      number = Int(before[1] <= left) + Int(before[2] <= left) + Int(before[3] <= left)
      lane = nth_set_bit(newlines[number], left - before[number])
      spec found = at + number * block_size + lane
      proof newline_is_found(
        newlines[number],
        @bytes,
        at + number * block_size,
        lane,
        left - before[number],
      )
      proof if found >= @end { same_line(@bytes, @end, found) }
      return at + number * block_size + lane
    }

    left -= before[4]
  }

  panic("a summary counts its chunk's newlines")
}

// Returns the lanes of the block at `at` that have a newline.
inline fn newlines_in(bytes: [u8], at: Int) -> u64 {
  proved require at >= 0

  claim never panics
  claim every k in 0..64 { has_bit(result, k) == (byte_or_zero(bytes, at + k) == '\n') }
  claim result.count_ones()
    == line_at(bytes, min(at + 64, bytes.size)) - line_at(bytes, min(at, bytes.size))

  block = block_at(bytes, at)
  newlines = masks.bitmask_x64(k => block[k] == '\n')
  proof newlines_are_counted(
    newlines,
    bytes,
    min(at, bytes.size),
    min(at + 64, bytes.size) - min(at, bytes.size),
  )
  newlines
}

inline fn Chunk.first_tab(self) -> Int? {
  proved require @is_sound()

  claim never panics
  claim lacks(@bytes, @start, result else @end, '\t')
  claim if result is some(tab) { tab < @end and @bytes[tab] == '\t' }

  for at in @start..@end by block_size {
    tabs = @lanes_with('\t', at)
    if tabs != 0 { return at + masks.first_set_bit(tabs) }
  }

  none
}

// What one block puts on screen. `filled` has a bit for each column that its characters fill: one
// at the first byte of each, and another at the second byte of a wide one. That byte may be in the
// next block, and then `overhang` is 1.
type Cells { tabs: u64, visible: u64, filled: u64, overhang: Int }

// `lanes` has the first `size` lanes.
inline fn Chunk.cells(self, at: Int, lanes: u64, size: ProofOnly<Int>) -> Cells {
  proved require @is_sound(), @start <= at <= at + size <= @end, size <= 64
  proved require every k in 0..64 { has_bit(lanes, k) == (k < size) }

  claim never panics
  claim result.shows(@bytes, at, size)

  block = block_at(@bytes, at)
  found = if @is_regular { widths.guess(block) } else { widths.measure_block(@bytes, at) }
  prove every k in 0..size { found.is_right(k, @bytes, at + k) }
  (visible, wide) = (found.visible & lanes, found.wide & lanes)
  Cells {
    tabs: masks.bitmask_x64(k => block[k] == '\t') & lanes,
    visible,
    filled: visible | (wide <<% 1),
    overhang: Int(wide >> 63),
  }
}

// Returns the column after these cells, if they start in column `start`.
inline fn Cells.column_after(self, start: Int, tab_width: TabWidth) -> Int {
  proved require @is_sound(), 0 <= start <= 3 * max_column

  claim never panics
  claim result == @column_at(64, start, tab_width) + @overhang

  used = @filled | @tabs
  if tab_width.is_power_of_two() and used & (used +% 1) == 0 and @tabs != 0 {
    return @column_after_gapless(start, tab_width)
  }

  var column = start, tabs = @tabs, filled = @filled
  spec var lane = 0
  while tabs != 0 {
    invariant @has_left(tabs, filled, lane) and column == @column_at(lane, start, tab_width)

    proof @passing_tab(tabs, filled, lane, start, tab_width)
    spec lane = masks.first_set_bit(tabs) + 1
    before = filled & (tabs ^ (tabs - 1))
    column = next_tab_stop(column + before.count_ones(), tab_width)
    filled ^= before
    tabs = masks.clear_first_set_bit(tabs)
  }

  proof @passing_filled(tabs, filled, lane, start, tab_width)
  column + filled.count_ones() + @overhang
}

// Passes over all the tabs at once, if all other bytes fill a column, as in ASCII. After the
// first tab, the cursor lands on a stop at each tab and at each `tab_width` columns beyond one.
inline fn Cells.column_after_gapless(self, start: Int, tab_width: TabWidth) -> Int {
  proved require @is_sound(), 0 <= start <= 3 * max_column, tab_width.is_power_of_two()
  proved require (@filled | @tabs) & ((@filled | @tabs) +% 1) == 0, @tabs != 0

  claim never panics
  claim result == @column_at(64, start, tab_width) + @overhang

  stops = @stop_lanes(tab_width)
  proof @stops_are_counted(stops, start, tab_width)
  first_stop = next_tab_stop(start + masks.first_set_bit(@tabs), tab_width)
  left_over = (@filled | @tabs).bit_width() - stops.bit_width() + @overhang
  first_stop + (stops.count_ones() - 1) * tab_width + left_over
}

inline fn Cells.stop_lanes(self, tab_width: TabWidth) -> u64 {
  proved require @is_sound(), tab_width.is_power_of_two()

  claim never panics
  claim every k in 0..64 { has_bit(result, k) == @is_stop(k, 64, tab_width) }

  // `runs` has the lanes that end a run of `length` filled ones.
  var stops = @tabs, runs = @filled
  for round in 0..6 {
    // Each round doubles how far past a tab the stops have been found.
    invariant @has_found(stops, runs, 1 << round, tab_width)

    length = 1 << round
    proof @next_round(stops, runs, round, tab_width)
    if length >= tab_width { stops |= (stops <<% length) & runs }
    runs &= runs <<% length
  }

  stops
}

// Returns the column after a chunk that has no newline, if it starts in column `start`.
pub inline fn Chunk.column_after(self, start: Int, tab_width: TabWidth) -> Int {
  proved require @is_sound(), lacks(@bytes, @start, @end, '\n'), 0 <= start <= 2 * max_column

  claim never panics
  claim result == column_over(@bytes, @start, @end, start, tab_width)

  var column = start
  for at in @start..@end by block_size {
    invariant column == column_over(@bytes, @start, min(at, @end), start, tab_width)

    spec size = min(@end - at, block_size)
    cells = @cells(at, @lanes(at), proof_only(size))
    proof {
      column_splits(@bytes, @start, at, at + size, start, tab_width)
      cells.columns_are_scanned(@bytes, at, size, column, tab_width)
    }

    column = cells.column_after(column, tab_width)
  }

  column
}

// Walks along a chunk that starts in column `start`. Returns the offset of the first newline, or of
// the first character that would end past column `limit`, or else of the chunk's end.
pub inline fn Chunk.walk(self, start: Int, limit: Int, tab_width: TabWidth) -> Int {
  require 0 <= start <= limit
  proved require @is_sound(), start <= 2 * max_column

  claim never panics
  claim @start <= result <= @end and lacks(@bytes, @start, result, '\n')
  claim column_over(@bytes, @start, result, start, tab_width) <= limit
  claim result == @end
    or @bytes[result] == '\n'
    or column_over(@bytes, @start, result + 1, start, tab_width) > limit

  var column = start
  for at in @start..@end by block_size {
    invariant column == column_over(@bytes, @start, min(at, @end), start, tab_width) <= limit

    newlines = @lanes_with('\n', at)
    spec size = min(@end - at, masks.first_set_bit(newlines))
    proof lanes_before_first(newlines)
    cells = @cells(at, @lanes(at) & ~newlines & (newlines -% 1), proof_only(size))
    proof {
      column_splits(@bytes, @start, at, at + size, start, tab_width)
      cells.columns_are_scanned(@bytes, at, size, column, tab_width)
    }

    if limit - column >= block_size {
      whole = cells.column_after(column, tab_width)
      if whole <= limit {
        if newlines != 0 { return at + masks.first_set_bit(newlines) }
        column = whole
        continue
      }
    }

    (lane, after) = cells.walk(column, limit, tab_width)
    if lane < block_size {
      proof {
        cells.stops_in_text(@bytes, at, size, lane, column, limit, tab_width)
        spec stop = at + lane - Int(not has_bit(cells.tabs | cells.visible, lane))
        column_splits(@bytes, @start, at, stop, start, tab_width)
        column_splits(@bytes, @start, at, stop + 1, start, tab_width)
      }

      return at + lane - Int(((cells.tabs | cells.visible) >> lane) & 1 == 0)
    }

    if newlines != 0 { return at + masks.first_set_bit(newlines) }
    column = after
  }

  @end
}

// Returns the first lane that would end past column `limit`. If there's none, it returns 64 and
// the column after them all.
inline fn Cells.walk(self, start: Int, limit: Int, tab_width: TabWidth) -> (Int, Int) {
  proved require @is_sound(), 0 <= start <= min(limit, 3 * max_column)

  claim never panics
  claim 0 <= result.0 <= 64
  claim if result.0 < 64 {
    @is_first_past(result.0, start, limit, tab_width)
  } else {
    result.1 == @column_at(64, start, tab_width) + @overhang <= limit
  }

  var column = start, tabs = @tabs, filled = @filled
  spec var lane = 0
  while tabs != 0 {
    invariant @has_left(tabs, filled, lane)
      and column == @column_at(lane, start, tab_width) <= limit

    proof @passing_tab(tabs, filled, lane, start, tab_width)
    before = filled & (tabs ^ (tabs - 1))
    if before.count_ones() > limit - column { break }
    column = next_tab_stop(column + before.count_ones(), tab_width)
    if column > limit { return (masks.first_set_bit(tabs), column) }
    spec lane = masks.first_set_bit(tabs) + 1
    filled ^= before
    tabs = masks.clear_first_set_bit(tabs)
  }

  proof @passing_filled(tabs, filled, lane, start, tab_width)
  after = column + filled.count_ones() + @overhang
  if after <= limit { return (block_size, after) }
  found = nth_set_bit(filled, limit - column)
  proof if found > masks.first_set_bit(tabs) { ones_rise(filled, masks.first_set_bit(tabs), found) }
  proof if found + 1 < lane { ones_rise(filled, found + 1, lane) }
  (found, after)
}

// Only the last line has to be measured, since a newline resets the column.
pub inline fn Chunk.summary(self, tab_width: TabWidth) -> Summary {
  proved require @is_sound()

  claim never panics
  claim result.sums_up(measured(@bytes, @start, @end, tab_width), tab_width)

  (newlines, last_line) = @count_newlines()
  first_tab = if newlines == 0 { @first_tab() } else { none }
  last_stop = if first_tab is some(tab) { tab + 1 } else { last_line }
  proof {
    measured_is_possible(@bytes, @start, @end, tab_width)
    measured_splits(@bytes, @start, last_stop, @end, tab_width)
    same_line(@bytes, last_stop, @end)
    if newlines == 0 {
      no_tab_no_lead(@bytes, @start, first_tab else @end, tab_width)
    }
  }

  width = Chunk { ..self, start: last_stop }.column_after(0, tab_width)
  motion: Motion = if newlines > 0 {
    :to_column(width)
  } else if first_tab is some(tab) {
    :tabbed(Chunk { ..self, end: tab }.column_after(0, tab_width), width)
  } else {
    :forward(width)
  }

  Summary { size: @end - @start, newlines, motion }
}
