// Counts the bits of a mask one lane at a time, to tie `count_ones` to a scan of the bytes.

pub spec fn ones_before(mask: u64, lane: Int) -> Int {
  decreases max(lane, 0)

  claim 0 <= result <= max(lane, 0)

  if lane <= 0 { 0 } else { ones_before(mask, lane - 1) + Int(has_bit(mask, lane - 1)) }
}

spec fn low_lanes(mask: u64, lane: Int) -> u64 {
  if lane <= 0 { 0 } else if lane >= 64 { mask } else { mask & ~(~u64(0) <<% lane) }
}

proof fn one_more_lane(mask: u64, lane: Int) {
  require 0 <= lane < 64

  claim low_lanes(mask, lane + 1).count_ones()
    == low_lanes(mask, lane).count_ones() + Int(has_bit(mask, lane))
}

proof fn low_lanes_are_counted(mask: u64, lane: Int) {
  require 0 <= lane <= 64
  decreases lane

  claim low_lanes(mask, lane).count_ones() == ones_before(mask, lane)

  if lane > 0 {
    low_lanes_are_counted(mask, lane - 1)
    one_more_lane(mask, lane - 1)
  }
}

// `piece` has the bits of `mask` from lane `start` up to lane `end`.
pub spec fn is_piece(piece: u64, mask: u64, start: Int, end: Int) -> Bool {
  0 <= start <= end <= 64
    and every k in 0..64 { has_bit(piece, k) == (start <= k < end and has_bit(mask, k)) }
}

pub proof fn piece_is_counted(piece: u64, mask: u64, start: Int, end: Int) {
  require is_piece(piece, mask, start, end)

  claim piece.count_ones() == ones_before(mask, end) - ones_before(mask, start)

  low_lanes_are_counted(piece, 64)
  prove every k in 0..=64 {
    ones_before(piece, k) == ones_before(mask, k.clamp(start, end)) - ones_before(mask, start)
  }
}

pub proof fn ones_rise(mask: u64, low: Int, high: Int) {
  require 0 <= low <= high
  decreases high

  claim ones_before(mask, low) <= ones_before(mask, high)

  if low < high { ones_rise(mask, low, high - 1) }
}
