// Finds the widths of the characters in a block of 64 bytes, without decoding most of them.
//
// Nearly every character's width can be guessed from its first byte. Text is *regular* where all
// those guesses are right. That's checked once, when it's indexed, and from then on measuring it
// takes three vector comparisons for each block.
import masks
import unicode

pub const block_size = 64

pub type Block = [u8; block_size]

// A bit for each byte of a block that starts a character at least one column wide, and for each
// that starts one two columns wide. Tabs are in neither.
pub data Widths { visible: u64, wide: u64 }

// The first byte of U+3000, where the East Asian characters begin.
const first_wide_lead = 0xe3

// The most bytes that can follow the first byte of a character.
pub const max_continuation = 3

pub inline fn is_continuation(byte: u8) -> Bool { i8.wrap(byte) < -0x40 }

pub inline fn continues_char(byte: u8?) -> Bool { byte is some(value) and is_continuation(value) }

// Past the end of `bytes` the block is filled with zeros.
pub inline fn block_at(bytes: [u8], at: Int) -> Block {
  require 0 <= at

  var block = [u8(0); block_size]
  if at <= bytes.size - block_size {
    block.copy_from(bytes[at..at + block_size])
  } else {
    block = last_block(bytes, at)
  }

  block
}

fn last_block(bytes: [u8], at: Int) -> Block {
  var block = [u8(0); block_size]
  if at < bytes.size { block[..bytes.size - at].copy_from(bytes[at..]) }
  block
}

// Returns a mask of the lanes before `lane`.
pub inline fn lanes_before(lane: Int) -> u64 {
  require lane >= 0

  if lane < block_size { ~(~u64(0) <<% lane) } else { ~u64(0) }
}

// Returns the width that a character outside ASCII has if it's regular.
pub inline fn guess_from_lead(first_byte: u8) -> Int {
  if first_byte >= first_wide_lead { 2 } else { 1 }
}

// Returns the widths that a block has if it's regular.
pub inline fn guess(block: Block) -> Widths {
  Widths {
    visible: masks.bitmask_x64(k => (block[k] >= 0x20) & (not is_continuation(block[k]))),
    wide: masks.bitmask_x64(k => block[k] >= first_wide_lead),
  }
}

// Returns the widths of the block at `at`, whether or not it's regular.
pub simd fn measure(bytes: [u8], at: Int) -> Widths {
  corrected(guess(block_at(bytes, at)), bytes, at, doubtful_lanes(bytes, at, 0).0)
}

// Returns a bit for each block that may be irregular between `start` and `end`.
pub simd fn irregular_blocks(bytes: [u8], start: Int, end: Int) -> u64 {
  require 0 <= start <= end <= bytes.size <= 64 * block_size

  // Beginning a little early takes in the whole of a character that lies across `start`.
  first = max(start - max_continuation, 0) & ~(block_size - 1)
  var outside_ascii = u64(0)
  for at in first..end by block_size {
    block = block_at(bytes, at)
    outside_ascii |= u64(masks.bitmask_x64(k => block[k] >= 0x7f) != 0) << (at / block_size)
  }

  var irregular = u64(0), overhang = u64(0)
  while outside_ascii != 0 {
    number = masks.first_set_bit(outside_ascii)
    at = number * block_size
    (doubts, next_overhang) = doubtful_lanes(bytes, at, overhang)
    if doubts != 0 {
      asked = doubts & ~lanes_before(max(start - at, 0)) & lanes_before(end - at)
      irregular |= u64(may_be_irregular(bytes, at, asked)) << number
    }

    overhang = next_overhang
    outside_ascii = masks.clear_first_set_bit(outside_ascii)
  }

  irregular
}

// With more doubts than this in a block, it's quicker to call it irregular than to find out.
const max_doubts = 16

simd fn may_be_irregular(bytes: [u8], at: Int, doubts: u64) -> Bool {
  guessed = guess(block_at(bytes, at))
  doubts.count_ones() > max_doubts or corrected(guessed, bytes, at, doubts) != guessed
}

// Decodes the characters in doubtful lanes.
inline fn corrected(guessed: Widths, bytes: [u8], at: Int, doubts: u64) -> Widths {
  block = block_at(bytes, at)
  var strays = doubts & masks.bitmask_x64(k => is_continuation(block[k]))
  var visible = guessed.visible & ~doubts, wide = guessed.wide & ~doubts, starts = doubts & ~strays
  while starts != 0 {
    lane = masks.first_set_bit(starts)
    (size, width) = measure_char(bytes, at + lane)
    visible |= u64(width >= 1) << lane
    wide |= u64(width == 2) << lane
    strays &= ~(lanes_before(size) <<% lane)
    starts = masks.clear_first_set_bit(starts)
  }

  // The first of those that are left may be the end of a character that began earlier.
  if strays != 0 {
    first = at + masks.first_set_bit(strays)
    start = char_start(bytes, first)
    if start < first {
      strays &= ~lanes_before(start + measure_char(bytes, start).0 - at)
    }
  }

  Widths { visible: visible | strays, wide }
}

// Returns the size and width of the character that starts at `at`. A byte that isn't part of valid
// UTF-8 is a character by itself, as wide as the U+FFFD that an editor shows for it.
pub inline fn measure_char(bytes: [u8], at: Int) -> (Int, Int) {
  (char, size) = bytes.decode_char(at) else return (1, 1)
  (size, unicode.char_width(char))
}

// Returns where the character that holds the byte at `at` starts, or `at` if that's the end.
pub fn char_start(bytes: [u8], at: Int) -> Int {
  require 0 <= at <= bytes.size

  if at == bytes.size or not is_continuation(bytes[at]) { return at }
  for start in max(at - max_continuation, 0)..at {
    if bytes.decode_char(start) is some((_, size)) and start + size > at { return start }
  }

  at
}

// Returns the lanes of a block whose widths might not be as guessed, leaving out those that are
// already `vouched_for`, and the lanes of the next block that a familiar character runs into.
inline fn doubtful_lanes(bytes: [u8], at: Int, vouched_for: u64) -> (u64, u64) {
  first = block_at(bytes, at)
  unusual = masks.bitmask_x64(k => first[k] >= 0x7f) & ~vouched_for
  second = block_at(bytes, at + 1)
  third = block_at(bytes, at + 2)
  var shared = [u8(0); block_size]
  for k in 0..block_size {
    shared[k] = families.by_first[Int(first[k] & 63)]
      & families.by_second[Int(second[k] & 63)]
      & families.by_third[Int(third[k] & 63)]
  }

  starts =
    masks.bitmask_x64(k => (shared[k] != 0) & (first[k] >= 0xc0) & is_continuation(second[k]))
  is_long = masks.bitmask_x64(k => first[k] >= 0xe0)
  long = starts & is_long & masks.bitmask_x64(k => is_continuation(third[k]))
  familiar = (starts & ~is_long) | long
  (unusual & ~(familiar | (familiar <<% 1) | (long <<% 2)), (familiar >> 63) | (long >> 62))
}

// A *family* is the characters that have one of some first bytes, one of some second bytes and, if
// they're that long, one of some third bytes. Each table has a bit for each family, and is indexed
// by the low six bits of a byte. A character is *familiar* if its bytes share a bit.
type Families { by_first: Block, by_second: Block, by_third: Block }

// These only say where to look. A character whose width isn't as guessed is left out.
const families: Families = families_of([
  prefixes([0xc2], []),  // Latin-1's punctuation
  // Latin, Greek and Cyrillic
  prefixes([0xc3, 0xc4, 0xc5, 0xc6, 0xc7, 0xc8, 0xc9, 0xce, 0xcf, 0xd0, 0xd1, 0xd3], []),
  prefixes([0xe2], [0x80]),        // Dashes and quotes
  prefixes([0xe3], [0x80]),        // East Asian punctuation
  prefixes([0xe3], [0x81, 0x83]),  // Kana
  prefixes([0xe3], [0x82]),        // The kana that are among combining marks
  // Han and most Hangul
  prefixes([0xe4, 0xe5, 0xe6, 0xe7, 0xe8, 0xe9, 0xeb, 0xec], continuations()),
  prefixes([0xef], [0xbc]),  // Full-width punctuation
])

fn continuations() -> List<u8> { List.filled_by(64, low => u8(0x80 + low)) }

// Returns all but the last byte of each character in a family.
fn prefixes(firsts: [u8], seconds: [u8]) -> List<List<u8>> {
  firsts.flat_map(first => if seconds.is_empty() {
    [[first]]
  } else {
    seconds.map(second => [first, second])
  })
}

fn families_of(prefixes_by_family: [List<List<u8>>]) -> Families {
  var tables = Families { by_first: [0; 64], by_second: [0; 64], by_third: [0; 64] }
  for number, family in prefixes_by_family {
    bit = u8(1) << number
    for last in continuations() {
      if not family.all(prefix => is_as_guessed(prefix + [last])) { continue }
      for prefix in family {
        bytes = prefix + [last]
        tables.by_first[Int(bytes[0] & 63)] |= bit
        tables.by_second[Int(bytes[1] & 63)] |= bit
        if bytes.size == 3 { tables.by_third[Int(last & 63)] |= bit }
      }
    }

    // Any byte may follow a character that has two.
    if family[0].size == 1 {
      for edit bits in tables.by_third { bits |= bit }
    }
  }

  tables
}

fn is_as_guessed(bytes: [u8]) -> Bool {
  bytes.decode_char(0) is some((char, _)) and unicode.char_width(char) == guess_from_lead(bytes[0])
}
