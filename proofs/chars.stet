// Facts about where the plain scan finds characters, and how wide it takes them to be.
import ../scan { char_size, char_width, is_inside_char, width_at }

pub spec fn continues(text: [u8], at: Int) -> Bool { is_continuation_byte(text, at) }

// A character is a byte that doesn't continue one, and then bytes that do and that have no width.
pub proof fn char_shape(text: [u8], at: Int) {
  spec size = char_size(text, at)

  claim if size > 0 { not continues(text, at) and at + size <= text.size }
  claim if is_inside_char(text, at) { continues(text, at) and width_at(text, at) == 0 }
  claim if size == 0 and not is_inside_char(text, at) { width_at(text, at) == 1 }
}

pub proof fn decodes_in_place(text: [u8], at: Int) {
  require text.size <= 1 << 48, char_size(text, at) > 0

  claim text.decode_char(at) == text[at..at + char_size(text, at)].decode_char(0)
}

pub proof fn ascii_width(byte: u8) {
  require byte < 0x80

  claim char_width([byte]) == Int(0x20 <= byte < 0x7f)
}

// Only a character of several bytes is wide.
pub proof fn one_byte_width(text: [u8], at: Int) {
  require 0 <= at < text.size

  claim if text[at] < 0x80 { width_at(text, at) == Int(0x20 <= text[at] < 0x7f) }
  claim if width_at(text, at) == 2 { is_inside_char(text, at + 1) }
}

// Whether `size` bytes of one text are in another, and have the same widths there.
pub spec fn read_alike(a: [u8], from: Int, b: [u8], to: Int, size: Int) -> Bool {
  are_copied(a, from, b, to, size)
    and every i in to..to + size { width_at(b, i) == width_at(a, i - to + from) }
}

pub spec fn are_copied(a: [u8], from: Int, b: [u8], to: Int, size: Int) -> Bool {
  0 <= from
    and 0 <= to
    and 0 <= size
    and from + size <= a.size
    and to + size <= b.size
    and every i in to..to + size { b[i] == a[i - to + from] }
}

// A character only depends on its own bytes.
pub proof fn char_is_copied(a: [u8], from: Int, b: [u8], to: Int, size: Int, at: Int) {
  require are_copied(a, from, b, to, size), 0 <= at

  spec (in_a, in_b) = (char_size(a, from + at), char_size(b, to + at))

  claim if 0 < in_a <= size - at or 0 < in_b <= size - at { in_a == in_b }
}

// Copied bytes keep their widths, apart from three at any end that's inside a character.
pub proof fn copies_read_alike(
  a: [u8],
  from: Int,
  b: [u8],
  to: Int,
  size: Int,
  head: Int,
  tail: Int,
) {
  require are_copied(a, from, b, to, size), 0 <= head, 0 <= tail, head + tail <= size
  require head >= 3 or not (is_inside_char(a, from) or is_inside_char(b, to))
  require tail >= 3 or not (is_inside_char(a, from + size) or is_inside_char(b, to + size))

  claim read_alike(a, from + head, b, to + head, size - head - tail)
  claim every i in to + head..=to + size - tail {
    is_inside_char(b, i) == is_inside_char(a, i - to + from)
  }
}
