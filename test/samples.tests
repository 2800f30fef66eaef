// Made-up text that's dense with whatever could go wrong at the edge of a chunk or a vector block.
import random

const characters: List<Text> = [
  "a",
  "~",
  " ",
  "\t",
  "\t",
  "\r",
  "\u{1b}",
  "\u{7f}",
  "\u{0}",
  "é",
  "\u{301}",
  "語",
  "😀",
]

// Every one of these is as wide as its first byte suggests, so they take the quickest paths.
const everyday_characters: List<Text> = ["a", " ", "\t", "\r", "я", "«", "—", "語", "。", "😀"]

// Parts of characters, some of which make a whole one when they meet.
const stray_bytes: List<u8> = [0x80, 0x80, 0x98, 0x9f, 0xa9, 0xc3, 0xe8, 0xed, 0xf0, 0xff]

// With these, even a short text has many tab stops.
pub type SmallTabWidth = Int where 1 <= it <= 9

pub type Style = short_lines | long_lines | one_line | tabs | fields | everyday | broken

pub fn text(edit rng: random.Rng, style: Style, pieces: Int) -> List<u8> {
  var out = List<u8>()
  for _ in 0..pieces {
    match style {
      :short_lines if rng.below(4) == 0 => out.extend(if rng.chance(0.5) { "\n" } else { "\r\n" })
      :long_lines if rng.below(150) == 0 => out.push('\n')
      :long_lines if rng.below(40) != 0 => out.push('x')
      :tabs => out.push(if rng.chance(0.7) { '\t' } else { 'x' })
      :fields => out.extend("x".repeat(rng.below(if rng.chance(0.1) { 20 } else { 6 })) + "\t")
      :everyday if rng.below(60) == 0 => out.push('\n')
      :everyday => out.extend(everyday_characters[rng.below(everyday_characters.size)])
      :broken if rng.below(4) != 0 => out.push(stray_bytes[rng.below(stray_bytes.size)])
      else => out.extend(characters[rng.below(characters.size)])
    }
  }

  out
}

// Adds zeros up to the end of a vector block.
pub fn padded(text: [u8]) -> List<u8> { concat([text, List.filled(64 - text.size % 64, u8(0))]) }
