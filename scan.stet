// Reads the bytes of one chunk. Each loop compares a block of 64 bytes at once, with vector
// instructions, and then works on a mask that has a bit for each byte.
import masks

const block_size = 64

type Block = [u8; block_size]

// Past the end of `bytes` the block is filled with zeros, which no mask here selects.
inline fn block_at(bytes: [u8], at: Int) -> Block {
  require 0 <= at < bytes.size

  var block = [u8(0); block_size]
  if at + block_size <= bytes.size {
    block.copy_from(bytes[at..at + block_size])
  } else {
    block[..bytes.size - at].copy_from(bytes[at..])
  }

  block
}

inline fn mask_of(block: Block, byte: u8) -> u64 { masks.bitmask_x64(k => block[k] == byte) }

// Returns the position of the set bit that has `skipped` set bits below it.
inline fn nth_set_bit(mask: u64, skipped: Int) -> Int {
  var rest = mask
  for _ in 0..skipped { rest = masks.clear_first_set_bit(rest) }
  masks.first_set_bit(rest)
}

// Returns the number of newlines, and the offset at which the last line starts.
pub simd fn count_newlines(bytes: [u8]) -> (Int, Int) {
  var count = 0, last_line = 0
  for at in 0..bytes.size by block_size {
    newlines = mask_of(block_at(bytes, at), '\n')
    count += newlines.count_ones()
    last_line = if newlines != 0 { at + newlines.bit_width() } else { last_line }
  }

  (count, last_line)
}

// Returns the offset of a tab or a newline, after passing over `skipped` of them.
pub simd fn find(bytes: [u8], byte: u8, skipped: Int = 0) -> Int? {
  require byte != 0, skipped >= 0

  var left = skipped
  for at in 0..bytes.size by block_size {
    found = mask_of(block_at(bytes, at), byte)
    if found.count_ones() > left { return at + nth_set_bit(found, left) }
    left -= found.count_ones()
  }

  none
}
