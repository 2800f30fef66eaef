import random
import ./test/plain
import ./test/samples

// Returns whether `measure_block` agrees with a plain scan, and only regular blocks are called
// regular.
fn is_measured_plainly(text: [u8]) -> Bool {
  bytes = samples.padded(text)
  var expected = List.filled(bytes.size / block_size, Widths { visible: 0, wide: 0 }), offset = 0
  while offset < text.size {
    next = plain.step(text, plain.Place { offset }, 8)
    width = if text[offset] == '\t' { 0 } else { next.column }
    expected[offset / block_size].visible |= u64(width >= 1) << (offset % block_size)
    expected[offset / block_size].wide |= u64(width == 2) << (offset % block_size)
    offset = next.offset
  }

  irregular = irregular_blocks(bytes, 0, text.size)
  for number, widths in expected {
    at = number * block_size
    if measure_block(bytes, at) != widths { return false }
    if (irregular >> number) & 1 == 0 and guess(block_at(bytes, at)) != widths { return false }
  }

  true
}

test "blocks are measured as a plain scan measures them" (
  seed: u16,
  style: samples.Style,
  pieces: u8,
) {
  var rng = random.new(seed)
  expect is_measured_plainly(samples.text(edit rng, style, pieces))
}

test "every character of the first two planes, and a few more, is as wide as a plain scan says" {
  set_time_limit(120s)
  for row in 0..2050 {
    var text = "x".repeat(row % 64)
    for code in row * 64..row * 64 + 64 {
      if Char.of(u32(code)) is some(char) { text.push_char(char) }
    }

    expect is_measured_plainly(text + " ".repeat(block_size))
  }
}

test "every pair of bytes is as wide as a plain scan says, whatever follows it" {
  set_time_limit(120s)
  for first in 0x7f..256 {
    var text = List<u8>()
    for second in 0..256 {
      text.extend([u8(first), u8(second), 0x81, u8(first), u8(second), 'A'])
    }

    expect is_measured_plainly(text)
  }
}

test "a character is measured once wherever it lies across the end of a block" {
  text = "x".repeat(each(59..66)) + each("😀", "語", "é", "✅", "\u{301}") + "y".repeat(each(0, 99))
  expect is_measured_plainly(text)
}

test "everyday text is regular without decoding any of it" {
  bytes = samples.padded("zoë\t«Привет» — 你好，世界。です".bytes + " ".repeat(block_size).bytes)
  expect doubtful_lanes(bytes, 0, 0).0 == 0
  expect irregular_blocks(samples.padded("ok 👍"), 0, 7) == 0
}

test "only the range that's asked about can be irregular" {
  bytes = samples.padded("x".repeat(62) + "✅x語\u{301}" + "x".repeat(99))
  expect irregular_blocks(bytes, 0, 62) == 0 and irregular_blocks(bytes, 0, 63) == 1
  expect irregular_blocks(bytes, 63, 69) == 0 and irregular_blocks(bytes, 67, 70) == 2
}

test "a character starts where a plain scan says" (seed: u16, pieces: u8) {
  var rng = random.new(seed), place = plain.Place {}
  text = samples.text(edit rng, :broken, pieces)
  for offset in 0..=text.size {
    place = plain.at_offset(text, offset, 8, place)
    expect char_start(text, offset) == place.offset
  }
}
