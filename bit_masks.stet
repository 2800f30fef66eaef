// Masks of 64 bits. A bit may stand for a byte of a block, or for a block or a chunk of a page.

// Returns a mask of the bits before number `bit`.
pub inline fn bits_before(bit: Int) -> u64 {
  require bit >= 0

  claim every k in 0..64 { has_bit(result, k) == (k < bit) }

  if bit < 64 { ~(~u64(0) <<% bit) } else { ~u64(0) }
}

// Sets one bit of a mask, if `is_set` is true.
pub inline fn with_bit(mask: u64, bit: Int, is_set: Bool) -> u64 {
  proved require 0 <= bit < 64

  claim never panics
  claim every k in 0..64 {
    has_bit(result, k) == (has_bit(mask, k) or (is_set and k == bit))
  }

  mask | (u64(is_set) << bit)
}

// Clears `count` bits of a mask, from number `bit` on.
pub inline fn without_bits(mask: u64, bit: Int, count: Int) -> u64 {
  proved require 0 <= bit < 64, 1 <= count <= 4

  claim never panics
  claim every k in 0..64 {
    has_bit(result, k) == (has_bit(mask, k) and not (bit <= k < bit + count))
  }

  mask & ~(bits_before(count) <<% bit)
}
