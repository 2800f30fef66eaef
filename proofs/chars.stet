// Facts about where the plain scan finds characters, and how wide it takes them to be.
import ../scan { char_size, char_width, is_inside_char, width_at }

pub spec fn continues(text: [u8], at: Int) -> Bool { is_continuation_byte(text, at) }

// Where the character that holds the byte at `at` starts.
pub spec fn first_byte(text: [u8], at: Int) -> Int {
  claim at - 3 <= result <= at and (result < at) == is_inside_char(text, at)
  claim result == at or result + char_size(text, result) > at

  if char_size(text, at - 1) > 1 { return at - 1 }
  if char_size(text, at - 2) > 2 { return at - 2 }
  if char_size(text, at - 3) > 3 { at - 3 } else { at }
}

// A character is a byte that doesn't continue one, and then bytes that do and that have no width.
pub proof fn char_shape(text: [u8], at: Int) {
  spec size = char_size(text, at)

  claim if size > 0 { not continues(text, at) and at + size <= text.size }
  claim if is_inside_char(text, at) { continues(text, at) and width_at(text, at) == 0 }
  claim if size == 0 and not is_inside_char(text, at) { width_at(text, at) == 1 }
}

pub proof fn decodes_in_place(text: [u8], at: Int) {
  require text.size <= 1 << 48, char_size(text, at) > 0

  claim text.decode_char(at) == text[at..at + char_size(text, at)].decode_char(0)
}

pub proof fn ascii_width(byte: u8) {
  require byte < 0x80

  claim char_width([byte]) == Int(0x20 <= byte < 0x7f)
}

// Only a character of several bytes is wide.
pub proof fn one_byte_width(text: [u8], at: Int) {
  require 0 <= at < text.size

  claim if text[at] < 0x80 { width_at(text, at) == Int(0x20 <= text[at] < 0x7f) }
  claim if width_at(text, at) == 2 { is_inside_char(text, at + 1) }

  if text[at] < 0x80 {
    prove text[at..at + 1] == [text[at]]
    ascii_width(text[at])
  }
}
