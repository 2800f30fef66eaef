// Reads one chunk of text. Each loop compares a block of 64 bytes at once, with vector
// instructions, and then works on masks that have a bit for each byte.
import masks
import ./summary { Motion, Summary, TabWidth, next_tab_stop }
import ./widths { block_at, block_size, lanes_before }

// The part from `start` to `end` of `bytes`. It may begin or end inside a character, whose whole
// width belongs to its first byte.
pub data Chunk { bytes: [u8], start: Int, end: Int, is_regular: Bool }

// Returns the lanes of the block at `at` that are in the chunk.
inline fn Chunk.lanes(self, at: Int) -> u64 { lanes_before(@end - at) }

inline fn Chunk.lanes_with(self, byte: u8, at: Int) -> u64 {
  block = block_at(@bytes, at)
  masks.bitmask_x64(k => block[k] == byte) & @lanes(at)
}

// Returns the position of the set bit that has `skipped` set bits below it, or 63 if there's none.
inline fn nth_set_bit(mask: u64, skipped: Int) -> Int {
  // Subtracting 1 clears the lowest bit, and subtracting 0 leaves it.
  if skipped <= 1 {
    return min(masks.first_set_bit(mask & (mask -% u64(skipped))), 63)
  }

  var lane = 0
  for step in [32, 16, 8, 4, 2, 1] {
    lane += step * Int((mask & ~(~u64(0) <<% (lane + step))).count_ones() <= skipped)
  }

  lane
}

// Returns the number of newlines, and the offset at which the last line starts.
pub inline fn Chunk.count_newlines(self) -> (Int, Int) {
  var count = 0, last_line = @start
  for at in @start..@end by block_size {
    newlines = @lanes_with('\n', at)
    count += newlines.count_ones()
    last_line = if newlines != 0 { at + newlines.bit_width() } else { last_line }
  }

  (count, last_line)
}

// Returns the offset of a newline that's in the chunk, after passing over `skipped` of them. It
// looks at four blocks at once, since a loop that stopped at the right one would be mispredicted.
pub inline fn Chunk.nth_newline(self, skipped: Int) -> Int {
  require skipped >= 0

  var left = skipped
  for at in @start..@end by 4 * block_size {
    var newlines = [u64(0); 4], before = [0; 5]
    for number in 0..4 {
      block = block_at(@bytes, at + number * block_size)
      newlines[number] = masks.bitmask_x64(k => block[k] == '\n')
      before[number + 1] = before[number] + newlines[number].count_ones()
    }

    if before[4] > left {
      number = Int(before[1] <= left) + Int(before[2] <= left) + Int(before[3] <= left)
      return at + number * block_size + nth_set_bit(newlines[number], left - before[number])
    }

    left -= before[4]
  }

  panic("a summary counts its chunk's newlines")
}

inline fn Chunk.first_tab(self) -> Int? {
  for at in @start..@end by block_size {
    tabs = @lanes_with('\t', at)
    if tabs != 0 { return at + masks.first_set_bit(tabs) }
  }

  none
}

// What one block puts on screen. `filled` has a bit for each column that its characters fill: one
// at the first byte of each, and another at the second byte of a wide one. That byte may be in the
// next block, and then `overhang` is 1.
type Cells { tabs: u64, visible: u64, filled: u64, overhang: Int }

inline fn Chunk.cells(self, at: Int, lanes: u64) -> Cells {
  block = block_at(@bytes, at)
  found = if @is_regular { widths.guess(block) } else { widths.measure(@bytes, at) }
  (visible, wide) = (found.visible & lanes, found.wide & lanes)
  Cells {
    tabs: masks.bitmask_x64(k => block[k] == '\t') & lanes,
    visible,
    filled: visible | (wide <<% 1),
    overhang: Int(wide >> 63),
  }
}

// Returns the column after these cells, if they start in column `start`.
inline fn Cells.column_after(self, start: Int, tab_width: TabWidth) -> Int {
  used = @filled | @tabs
  if tab_width.is_power_of_two() and used & (used +% 1) == 0 and @tabs != 0 {
    return @column_after_gapless(start, tab_width)
  }

  var column = start, tabs = @tabs, filled = @filled
  while tabs != 0 {
    before = filled & (tabs ^ (tabs - 1))
    column = next_tab_stop(column + before.count_ones(), tab_width)
    filled ^= before
    tabs = masks.clear_first_set_bit(tabs)
  }

  column + filled.count_ones() + @overhang
}

// Passes over all the tabs at once, if all other bytes fill a column, as in ASCII. After the
// first tab, the cursor lands on a stop at each tab and at each `tab_width` columns beyond one.
inline fn Cells.column_after_gapless(self, start: Int, tab_width: TabWidth) -> Int {
  // `runs` has the lanes that end a run of `length` filled ones.
  var stops = @tabs, runs = @filled
  for length in [1, 2, 4, 8, 16, 32] {
    if length >= tab_width { stops |= (stops <<% length) & runs }
    runs &= runs <<% length
  }

  first_stop = next_tab_stop(start + masks.first_set_bit(@tabs), tab_width)
  left_over = (@filled | @tabs).bit_width() - stops.bit_width() + @overhang
  first_stop + (stops.count_ones() - 1) * tab_width + left_over
}

// Returns the column after a chunk that has no newline, if it starts in column `start`.
pub inline fn Chunk.column_after(self, start: Int, tab_width: TabWidth) -> Int {
  var column = start
  for at in @start..@end by block_size {
    column = @cells(at, @lanes(at)).column_after(column, tab_width)
  }

  column
}

// Walks along a chunk that starts in column `start`. Returns the offset of the first newline, or of
// the first character that would end past column `limit`, or else of the chunk's end.
pub inline fn Chunk.walk(self, start: Int, limit: Int, tab_width: TabWidth) -> Int {
  require 0 <= start <= limit

  var column = start
  for at in @start..@end by block_size {
    newlines = @lanes_with('\n', at)
    cells = @cells(at, @lanes(at) & ~newlines & (newlines -% 1))
    if limit - column >= block_size {
      after = cells.column_after(column, tab_width)
      if after <= limit {
        if newlines != 0 { return at + masks.first_set_bit(newlines) }
        column = after
        continue
      }
    }

    var tabs = cells.tabs, filled = cells.filled
    while tabs != 0 {
      before = filled & (tabs ^ (tabs - 1))
      if before.count_ones() > limit - column { break }
      column = next_tab_stop(column + before.count_ones(), tab_width)
      if column > limit { return at + masks.first_set_bit(tabs) }
      filled ^= before
      tabs = masks.clear_first_set_bit(tabs)
    }

    if filled.count_ones() + cells.overhang > limit - column {
      lane = nth_set_bit(filled, limit - column)
      return at + lane - Int((cells.visible >> lane) & 1 == 0)
    }

    if newlines != 0 { return at + masks.first_set_bit(newlines) }
    column += filled.count_ones() + cells.overhang
  }

  @end
}

// Only the last line has to be measured, since a newline resets the column.
pub inline fn Chunk.summary(self, tab_width: TabWidth) -> Summary {
  (newlines, last_line) = @count_newlines()
  first_tab = if newlines == 0 { @first_tab() } else { none }
  last_stop = if first_tab is some(tab) { tab + 1 } else { last_line }
  width = Chunk { ..self, start: last_stop }.column_after(0, tab_width)
  motion: Motion = if newlines > 0 {
    :to_column(width)
  } else if first_tab is some(tab) {
    :tabbed(Chunk { ..self, end: tab }.column_after(0, tab_width), width)
  } else {
    :forward(width)
  }

  Summary { size: @end - @start, newlines, motion }
}
