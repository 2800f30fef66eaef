// Finds the widths of the characters in a block of 64 bytes, without decoding most of them.
//
// Nearly every character's width can be guessed from its first byte. Text is *regular* where all
// those guesses are right. That's checked once, when it's indexed, and from then on measuring it
// takes three vector comparisons for each block.
part proofs/widths

import masks
import unicode
import ./bit_masks { bits_before, with_bit, without_bits }
import ./proofs/chars { char_shape, continues, decodes_in_place, one_byte_width }
import ./scan { char_size, char_width, first_byte, is_inside_char, width_at }

pub const block_size = 64

pub type Block = [u8; block_size]

// A bit for each byte of a block that starts a character at least one column wide, and for each
// that starts one two columns wide. Tabs are in neither.
pub data Widths { visible: u64, wide: u64 }

// Whether a lane has the width that the plain scan gives to the byte at `at`.
pub spec fn Widths.is_right(self, lane: Int, bytes: [u8], at: Int) -> Bool {
  has_bit(@visible, lane) == (width_at(bytes, at) >= 1)
    and has_bit(@wide, lane) == (width_at(bytes, at) == 2)
}

pub spec fn guessed_width(byte: u8) -> Int {
  if byte < 0x20 or 0x80 <= byte < 0xc0 { 0 } else if byte >= wide_first_byte { 2 } else { 1 }
}

pub spec fn is_regular_at(bytes: [u8], at: Int) -> Bool {
  0 <= at < bytes.size and width_at(bytes, at) == guessed_width(bytes[at])
}

pub spec fn byte_or_zero(bytes: [u8], at: Int) -> u8 {
  if 0 <= at < bytes.size { bytes[at] } else { 0 }
}

// The first byte of U+3000, where the East Asian characters begin.
const wide_first_byte = 0xe3

// The most bytes that can follow the first byte of a character.
pub const max_continuation = 3

pub inline fn is_continuation(byte: u8) -> Bool {
  claim result == (0x80 <= byte < 0xc0)

  i8.wrap(byte) < -0x40
}

pub inline fn continues_char(byte: u8?) -> Bool { byte is some(value) and is_continuation(value) }

// Past the end of `bytes` the block is filled with zeros.
pub inline fn block_at(bytes: [u8], at: Int) -> Block {
  require 0 <= at

  claim never panics
  claim every k in 0..64 { result[k] == byte_or_zero(bytes, at + k) }

  var block = [u8(0); block_size]
  if at <= bytes.size - block_size {
    block.copy_from(bytes[at..at + block_size])
  } else {
    block = last_block(bytes, at)
  }

  block
}

fn last_block(bytes: [u8], at: Int) -> Block {
  proved require at >= 0, at > bytes.size - block_size

  claim never panics
  claim every k in 0..64 { result[k] == byte_or_zero(bytes, at + k) }

  var block = [u8(0); block_size]
  if at < bytes.size { block[..bytes.size - at].copy_from(bytes[at..]) }
  block
}

// Returns the width that a character outside ASCII has if it's regular.
pub inline fn guess_from_first_byte(first_byte: u8) -> Int {
  if first_byte >= wide_first_byte { 2 } else { 1 }
}

// Returns the widths that a block has if it's regular.
pub inline fn guess(block: Block) -> Widths {
  claim never panics
  claim every k in 0..64 {
    has_bit(result.visible, k) == (guessed_width(block[k]) >= 1)
      and has_bit(result.wide, k) == (guessed_width(block[k]) == 2)
  }

  Widths {
    visible: masks.bitmask_x64(k => (block[k] >= 0x20) & (not is_continuation(block[k]))),
    wide: masks.bitmask_x64(k => block[k] >= wide_first_byte),
  }
}

// Returns the widths of the block at `at`, whether or not it's regular.
pub simd fn measure_block(bytes: [u8], at: Int) -> Widths {
  proved require 0 <= at <= bytes.size

  claim never panics
  claim every k in 0..min(64, bytes.size - at) { result.is_right(k, bytes, at + k) }

  corrected(guess(block_at(bytes, at)), bytes, at, doubtful_lanes(bytes, at, 0).0)
}

// Returns a bit for each block that may be irregular between `start` and `end`.
pub simd fn irregular_blocks(bytes: [u8], start: Int, end: Int) -> u64 {
  require 0 <= start <= end <= bytes.size <= 64 * block_size

  claim never panics
  claim every i in start..end { has_bit(result, i / block_size) or is_regular_at(bytes, i) }

  // Beginning a little early takes in the whole of a character that lies across `start`.
  first = max(start - max_continuation, 0) & ~(block_size - 1)
  var outside_ascii = u64(0)
  for at in first..end by block_size {
    invariant every i in first..min(at, end) {
      has_bit(outside_ascii, i / block_size) or bytes[i] < 0x7f
    }

    invariant every k in 0..64 {
      not has_bit(outside_ascii, k) or first <= k * block_size < end
    }

    block = block_at(bytes, at)
    unusual = masks.bitmask_x64(k => block[k] >= 0x7f)

    outside_ascii = with_bit(outside_ascii, at / block_size, unusual != 0)
  }

  prove every i in start..end {
    has_bit(outside_ascii, i / block_size) or is_regular_at(bytes, i)
  } by {
    one_byte_width(bytes, i)
  }

  spec all_outside = outside_ascii
  spec var done = 0
  var irregular = u64(0), overhang = u64(0)
  while outside_ascii != 0 {
    invariant every k in 0..64 {
      has_bit(outside_ascii, k) == (k >= done and has_bit(all_outside, k))
    }

    invariant every i in start..end {
      has_bit(outside_ascii, i / block_size)
        or has_bit(irregular, i / block_size)
        or is_regular_at(bytes, i)
    }

    invariant are_inside_chars(overhang, bytes, done * block_size)
    invariant overhang == 0 or (done * block_size > first and continues(bytes, done * block_size))

    number = masks.first_set_bit(outside_ascii)
    at = number * block_size
    prove if overhang != 0 { number == done } by {
      prove done * block_size < end and has_bit(all_outside, done * block_size / block_size)
    }

    (doubts, next_overhang) = doubtful_lanes(bytes, at, overhang)
    if doubts != 0 {
      asked = doubts & ~bits_before(max(start - at, 0)) & bits_before(end - at)
      prove every k in 0..64 {
        has_bit(asked, k) == (has_bit(doubts, k) and start <= at + k < end)
      }

      irregular = with_bit(irregular, number, may_be_irregular(bytes, at, asked))
    }

    overhang = next_overhang
    outside_ascii = masks.clear_first_set_bit(outside_ascii)
    spec done = number + 1
  }

  irregular
}

// With more doubts than this in a block, it's quicker to call it irregular than to find out.
const max_doubts = 16

simd fn may_be_irregular(bytes: [u8], at: Int, doubts: u64) -> Bool {
  proved require are_outside_ascii(doubts, bytes, at)

  claim never panics
  claim result or every k in 0..64 { not has_bit(doubts, k) or is_regular_at(bytes, at + k) }

  guessed = guess(block_at(bytes, at))
  doubts.count_ones() > max_doubts or corrected(guessed, bytes, at, doubts) != guessed
}

// Decodes the characters in doubtful lanes.
inline fn corrected(guessed: Widths, bytes: [u8], at: Int, doubts: u64) -> Widths {
  proved require are_outside_ascii(doubts, bytes, at)

  claim never panics
  claim every k in 0..64 {
    if not has_bit(doubts, k) {
      has_bit(result.visible, k) == has_bit(guessed.visible, k)
        and has_bit(result.wide, k) == has_bit(guessed.wide, k)
    } else if is_inside_char(bytes, at + k) and not has_whole_chars(doubts, bytes, at) {
      true
    } else {
      result.is_right(k, bytes, at + k)
    }
  }

  block = block_at(bytes, at)
  var strays = doubts & masks.bitmask_x64(k => is_continuation(block[k]))
  var visible = guessed.visible & ~doubts, wide = guessed.wide & ~doubts, starts = doubts & ~strays
  spec var done = 0
  while starts != 0 {
    invariant every k in 0..64 {
      has_bit(starts, k) == (k >= done and has_bit(doubts, k) and not continues(bytes, at + k))
    }

    invariant every k in 0..64 {
      has_bit(visible, k)
        == if has_bit(doubts, k) {
          k < done and not continues(bytes, at + k) and width_at(bytes, at + k) >= 1
        } else {
          has_bit(guessed.visible, k)
        }
    }

    invariant every k in 0..64 {
      has_bit(wide, k)
        == if has_bit(doubts, k) {
          k < done and not continues(bytes, at + k) and width_at(bytes, at + k) == 2
        } else {
          has_bit(guessed.wide, k)
        }
    }

    invariant every k in 0..64 {
      has_bit(strays, k)
        == (has_bit(doubts, k)
          and continues(bytes, at + k)
          and not (first_lane(bytes, at, k) < done
            and has_bit(doubts, first_lane(bytes, at, k))
            and is_inside_char(bytes, at + k)))
    }

    lane = masks.first_set_bit(starts)
    (size, width) = measure_char(bytes, at + lane)
    visible = with_bit(visible, lane, width >= 1)
    wide = with_bit(wide, lane, width == 2)

    strays = without_bits(strays, lane, size)
    starts = masks.clear_first_set_bit(starts)
    spec done = lane + 1
  }

  // The first of those that are left may be the end of a character that began earlier.
  spec left = strays
  prove every k in 0..64 {
    has_bit(left, k)
      == (has_bit(doubts, k)
        and continues(bytes, at + k)
        and not (has_bit(doubts, first_lane(bytes, at, k)) and is_inside_char(bytes, at + k)))
  }

  if strays != 0 {
    first = at + masks.first_set_bit(strays)
    start = char_start(bytes, first)
    if start < first {
      strays &= ~bits_before(start + measure_char(bytes, start).0 - at)
    }

    prove if has_whole_chars(doubts, bytes, at) {
      every k in 0..64 { not has_bit(strays, k) or not is_inside_char(bytes, at + k) }
    }
  }

  prove every k in 0..64 {
    if continues(bytes, at + k) {
      width_at(bytes, at + k) == Int(not is_inside_char(bytes, at + k))
    }
  }

  Widths { visible: visible | strays, wide }
}

// Returns the size and width of the character that starts at `at`. A byte that isn't part of valid
// UTF-8 is a character by itself, as wide as the U+FFFD that an editor shows for it.
pub inline fn measure_char(bytes: [u8], at: Int) -> (Int, Int) {
  claim never panics
  claim result.0 == max(char_size(bytes, at), 1)
  claim result.1 == if is_inside_char(bytes, at) { 1 } else { width_at(bytes, at) }

  (char, size) = bytes.decode_char(at) else return (1, 1)
  (size, unicode.char_width(char))
}

// Returns where the character that holds the byte at `at` starts, or `at` if that's the end.
pub fn char_start(bytes: [u8], at: Int) -> Int {
  require 0 <= at <= bytes.size

  claim never panics
  claim result == first_byte(bytes, at)

  if at == bytes.size or not is_continuation(bytes[at]) { return at }
  for start in max(at - max_continuation, 0)..at {
    if bytes.decode_char(start) is some((_, size)) and start + size > at { return start }
  }

  at
}

// Returns the lanes of a block whose widths might not be as guessed, leaving out those that are
// already `vouched_for`, and the lanes of the next block that a familiar character runs into.
inline fn doubtful_lanes(bytes: [u8], at: Int, vouched_for: u64) -> (u64, u64) {
  proved require 0 <= at <= bytes.size, are_inside_chars(vouched_for, bytes, at)

  claim never panics
  claim are_outside_ascii(result.0, bytes, at)
  claim every k in 0..min(64, bytes.size - at) {
    has_bit(result.0, k) or is_regular_at(bytes, at + k)
  }

  claim vouched_for != 0 or has_whole_chars(result.0, bytes, at)
  claim are_inside_chars(result.1, bytes, at + block_size)
  claim result.1 == 0 or continues(bytes, at + block_size)

  first = block_at(bytes, at)
  unusual = masks.bitmask_x64(k => first[k] >= 0x7f) & ~vouched_for
  (familiar, long) = familiar_lanes(bytes, at)
  doubts = unusual & ~(familiar | (familiar <<% 1) | (long <<% 2))
  overhang = (familiar >> 63) | (long >> 62)

  prove every k in 0..min(64, bytes.size - at) {
    has_bit(doubts, k) or is_regular_at(bytes, at + k)
  } by {
    one_byte_width(bytes, at + k)
  }

  (doubts, overhang)
}

// Returns the lanes where a familiar character starts, and those of them where it has three bytes.
inline fn familiar_lanes(bytes: [u8], at: Int) -> (u64, u64) {
  proved require 0 <= at <= bytes.size

  claim never panics
  claim every k in 0..64 {
    if has_bit(result.0, k) {
      is_regular_at(bytes, at + k) and char_size(bytes, at + k) == 2 + Int(has_bit(result.1, k))
    } else {
      not has_bit(result.1, k)
    }
  }

  first = block_at(bytes, at)
  second = block_at(bytes, at + 1)
  third = block_at(bytes, at + 2)
  var shared = [u8(0); block_size]
  for k in 0..block_size {
    shared[k] = families.tables.shared_by(first[k], second[k], third[k])
  }

  starts =
    masks.bitmask_x64(k => (shared[k] != 0) & (first[k] >= 0xc0) & is_continuation(second[k]))
  is_long = masks.bitmask_x64(k => first[k] >= 0xe0)
  long = starts & is_long & masks.bitmask_x64(k => is_continuation(third[k]))
  familiar = (starts & ~is_long) | long
  prove every k in 0..64 {
    if has_bit(familiar, k) {
      is_regular_at(bytes, at + k) and char_size(bytes, at + k) == 2 + Int(has_bit(long, k))
    }
  } by {
    familiar_is_regular(bytes, at + k, first[k], second[k], third[k])
  }

  (familiar, long)
}

// A *family* is the characters that have one of some first bytes, one of some second bytes and, if
// they're that long, one of some third bytes. Each table has a bit for each family, and is indexed
// by the low six bits of a byte. A character is *familiar* if its bytes share a bit.
type Families { by_first: Block, by_second: Block, by_third: Block }

inline fn Families.shared_by(self, first: u8, second: u8, third: u8) -> u8 {
  @by_first[Int(first & 63)] & @by_second[Int(second & 63)] & @by_third[Int(third & 63)]
}

// These only say where to look. A character whose width isn't as guessed is left out.
const families: RegularFamilies = checked(families_of([
  prefixes([0xc2], []),  // Latin-1's punctuation
  // Latin, Greek and Cyrillic
  prefixes([0xc3, 0xc4, 0xc5, 0xc6, 0xc7, 0xc8, 0xc9, 0xce, 0xcf, 0xd0, 0xd1, 0xd3], []),
  prefixes([0xe2], [0x80]),        // Dashes and quotes
  prefixes([0xe3], [0x80]),        // East Asian punctuation
  prefixes([0xe3], [0x81, 0x83]),  // Kana
  prefixes([0xe3], [0x82]),        // The kana that are among combining marks
  // Han and most Hangul
  prefixes([0xe4, 0xe5, 0xe6, 0xe7, 0xe8, 0xe9, 0xeb, 0xec], continuations()),
  prefixes([0xef], [0xbc]),  // Full-width punctuation
]))

// How the tables are made isn't proved. Instead the build tries every character that they let
// through, and stops if one isn't regular.
type RegularFamilies { tables: Families }
  claim every code in 0..64 * 64 * 64 { @tables.is_right_about(code) }

fn checked(tables: Families) -> RegularFamilies {
  for code in 0..64 * 64 * 64 {
    if not tables.is_right_about(code) { panic("a family has a character that isn't regular") }
  }

  RegularFamilies { tables }
}

// `code` has the low six bits of three bytes.
fn Families.is_right_about(self, code: Int) -> Bool {
  require 0 <= code < 64 * 64 * 64

  (first, second, third) = (u8(0xc0 + code / 4096), u8(0x80 + code / 64 % 64), u8(0x80 + code % 64))
  @shared_by(first, second, third) == 0 or is_as_guessed([first, second, third])
}

fn continuations() -> List<u8> { List.filled_by(64, low => u8(0x80 + low)) }

// Returns all but the last byte of each character in a family.
fn prefixes(firsts: [u8], seconds: [u8]) -> List<List<u8>> {
  firsts.flat_map(first => if seconds.is_empty() {
    [[first]]
  } else {
    seconds.map(second => [first, second])
  })
}

fn families_of(prefixes_by_family: [List<List<u8>>]) -> Families {
  var tables = Families { by_first: [0; 64], by_second: [0; 64], by_third: [0; 64] }
  for number, family in prefixes_by_family {
    bit = u8(1) << number
    for last in continuations() {
      if not family.all(prefix => is_as_guessed(prefix + [last])) { continue }
      for prefix in family {
        bytes = prefix + [last]
        tables.by_first[Int(bytes[0] & 63)] |= bit
        tables.by_second[Int(bytes[1] & 63)] |= bit
        if bytes.size == 3 { tables.by_third[Int(last & 63)] |= bit }
      }
    }

    // Any byte may follow a character that has two.
    if family[0].size == 1 {
      for edit bits in tables.by_third { bits |= bit }
    }
  }

  tables
}

fn is_as_guessed(bytes: [u8]) -> Bool {
  bytes.decode_char(0) is some((char, _))
    and unicode.char_width(char) == guess_from_first_byte(bytes[0])
}
