// Reads the bytes of one chunk. Each loop compares a block of 64 bytes at once, with vector
// instructions, and then works on a mask that has a bit for each byte.
import masks
import unicode
import ./summary { Motion, Summary, TabWidth, next_tab_stop }

const block_size = 64

type Block = [u8; block_size]

// Past the end of `bytes` the block is filled with zeros, which no mask here selects.
inline fn block_at(bytes: [u8], at: Int) -> Block {
  require 0 <= at < bytes.size

  var block = [u8(0); block_size]
  if at + block_size <= bytes.size {
    block.copy_from(bytes[at..at + block_size])
  } else {
    block[..bytes.size - at].copy_from(bytes[at..])
  }

  block
}

inline fn mask_of(block: Block, byte: u8) -> u64 { masks.bitmask_x64(k => block[k] == byte) }

// Returns the position of the set bit that has `skipped` set bits below it.
inline fn nth_set_bit(mask: u64, skipped: Int) -> Int {
  var rest = mask
  for _ in 0..skipped { rest = masks.clear_first_set_bit(rest) }
  masks.first_set_bit(rest)
}

// Returns the number of newlines, and the offset at which the last line starts.
pub simd fn count_newlines(bytes: [u8]) -> (Int, Int) {
  var count = 0, last_line = 0
  for at in 0..bytes.size by block_size {
    newlines = mask_of(block_at(bytes, at), '\n')
    count += newlines.count_ones()
    last_line = if newlines != 0 { at + newlines.bit_width() } else { last_line }
  }

  (count, last_line)
}

// Returns the offset of a tab or a newline, after passing over `skipped` of them.
pub simd fn find(bytes: [u8], byte: u8, skipped: Int = 0) -> Int? {
  require byte != 0, skipped >= 0

  var left = skipped
  for at in 0..bytes.size by block_size {
    found = mask_of(block_at(bytes, at), byte)
    if found.count_ones() > left { return at + nth_set_bit(found, left) }
    left -= found.count_ones()
  }

  none
}

// Returns the size and width of the character outside ASCII that starts at `at`. A byte that isn't
// part of valid UTF-8 is a character by itself, as wide as the U+FFFD that an editor shows for it.
inline fn measure_char(bytes: [u8], at: Int) -> (Int, Int) {
  (char, size) = bytes.decode_char(at) else return (1, 1)
  (size, unicode.char_width(char))
}

// Walks along part of a line, which starts in column `start`, and stops before the first character
// that would end past column `limit`. Returns the offset and the column where it stopped.
pub simd fn walk(line: [u8], start: Int, limit: Int, tab_width: TabWidth) -> (Int, Int) {
  require 0 <= start <= limit

  var at = 0, column = start
  while at < line.size {
    block = block_at(line, at)

    // Printable ASCII is counted in bulk, and control characters have no width. That leaves tabs
    // and the bytes outside ASCII to visit in turn.
    var narrow = masks.bitmask_x64(k => block[k] -% 0x20 < 0x5f)
    var special = mask_of(block, '\t') | masks.bitmask_x64(k => block[k] >= 0x80)
    var next_block = at + block_size
    while special != 0 {
      narrow_before = narrow & ~special & (special - 1)
      if narrow_before.count_ones() > limit - column { break }
      column += narrow_before.count_ones()
      narrow ^= narrow_before

      lane = masks.first_set_bit(special)
      (size, width) = if line[at + lane] == '\t' {
        (1, next_tab_stop(column, tab_width) - column)
      } else {
        measure_char(line, at + lane)
      }

      if width > limit - column { return (at + lane, column) }
      column += width
      special &= (~u64(0) <<% size) <<% lane
      next_block = max(next_block, at + lane + size)  // A character may run past the block.
    }

    if narrow.count_ones() > limit - column {
      return (at + nth_set_bit(narrow, limit - column), limit)
    }

    column += narrow.count_ones()
    at = next_block
  }

  (line.size, column)
}

fn width_from_tab_stop(line: [u8], tab_width: TabWidth) -> Int {
  walk(line, 0, Int.max_value(), tab_width).1
}

// Only the last line has to be measured, since a newline resets the column.
pub fn summarize(bytes: [u8], tab_width: TabWidth) -> Summary {
  (newlines, last_line) = count_newlines(bytes)
  motion: Motion = if newlines > 0 {
    :to_column(width_from_tab_stop(bytes[last_line..], tab_width))
  } else if find(bytes, '\t') is some(tab) {
    before = width_from_tab_stop(bytes[..tab], tab_width)
    :tabbed(before, width_from_tab_stop(bytes[tab + 1..], tab_width))
  } else {
    :forward(width_from_tab_stop(bytes, tab_width))
  }

  Summary { size: bytes.size, newlines, motion }
}

// The most bytes that can follow the first byte of a character.
pub const max_continuation = 3

pub fn is_continuation(byte: u8) -> Bool { 0x80 <= byte < 0xc0 }

// Returns where the character that holds the byte at `at` starts, or `at` if that's the end.
pub fn char_start(bytes: [u8], at: Int) -> Int {
  require 0 <= at <= bytes.size

  if at == bytes.size or not is_continuation(bytes[at]) { return at }
  for start in max(at - max_continuation, 0)..at {
    if bytes.decode_char(start) is some((_, size)) and start + size > at { return start }
  }

  at
}
