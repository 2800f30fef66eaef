// The terms and lemmas that only the proofs about widths use.
part of widths

spec fn are_inside_chars(lanes: u64, bytes: [u8], at: Int) -> Bool {
  every k in 0..64 { not has_bit(lanes, k) or is_inside_char(bytes, at + k) }
}

spec fn are_outside_ascii(lanes: u64, bytes: [u8], at: Int) -> Bool {
  0 <= at <= bytes.size
    and every k in 0..64 { not has_bit(lanes, k) or byte_or_zero(bytes, at + k) >= 0x7f }
}

// The lane where the character in `lane` starts, which is negative if that's in the block before.
spec fn first_lane(bytes: [u8], at: Int, lane: Int) -> Int { first_byte(bytes, at + lane) - at }

// Whether the lanes take in the start of each character that they're in, if it's in the block.
spec fn has_whole_chars(lanes: u64, bytes: [u8], at: Int) -> Bool {
  every k in 0..64 {
    not has_bit(lanes, k)
      or first_lane(bytes, at, k) < 0
      or has_bit(lanes, first_lane(bytes, at, k))
  }
}

proof fn familiar_is_regular(bytes: [u8], at: Int, first: u8, second: u8, third: u8) {
  require bytes.size <= 1 << 48, 0 <= at
  require first == byte_or_zero(bytes, at),
    second == byte_or_zero(bytes, at + 1),
    third == byte_or_zero(bytes, at + 2)
  require first >= 0xc0, 0x80 <= second < 0xc0, first < 0xe0 or 0x80 <= third < 0xc0
  require families.tables.shared_by(first, second, third) != 0

  claim is_regular_at(bytes, at) and char_size(bytes, at) == 2 + Int(first >= 0xe0)

  // These bytes are one of the characters that the build tried, and they decode alike there.
  // `--prune` would remove most of these steps, but without them it needs a long search.
  code = (first - 0xc0) * 4096 + (second - 0x80) * 64 + third % 64
  prove code / 4096 == first - 0xc0 and code / 64 % 64 == second - 0x80 and code % 64 == third % 64
  prove families.tables.is_right_about(code)
  tried: [u8] = [first, second, u8(0x80 + third % 64)]
  prove families.tables.shared_by(first, second, tried[2]) != 0
  prove is_as_guessed(tried)
  size = char_size(tried, 0)
  prove size == char_size(bytes, at) == 2 + Int(first >= 0xe0)
  prove tried[..size] == bytes[at..at + size]
  decodes_in_place(tried, 0)
}
