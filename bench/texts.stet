// Made-up texts of any size: an ordinary log, and the worst case for each of the scanning loops.
import random

pub type Kind = log | one_line_of_tabs | one_line_of_wide | blank_lines

const words: List<Text> = [
  "request",
  "served",
  "cache miss",
  "retrying",
  "/api/v2/orders",
  "user=zoë",
  "timeout after 30s",
  "東京",
  "ok 👍",
]

pub fn make(kind: Kind, size: Int, edit rng: random.Rng) -> List<u8> {
  // Joining passages is much quicker than making up every byte.
  passages = List.filled_by(1000, _ => passage(kind, edit rng))
  var text = List<u8>()
  text.reserve(size)
  while text.size < size {
    text.extend(passages[rng.below(passages.size)].bytes.first_items(size - text.size))
  }

  text
}

pub fn passage(kind: Kind, edit rng: random.Rng) -> Text {
  var out = ""
  match kind {
    :log => {
      out.add("2027-01-06T09:{rng.below(60).zero_pad(2)}:00Z\tINFO\tworker-{rng.below(99)}\t")
      for _ in 0..rng.between(1, 9) { out.add("{words[rng.below(words.size)]} ") }
      out.add(if rng.chance(0.1) { "\r\n" } else { "\n" })
    }
    :one_line_of_tabs => for _ in 0..rng.between(20, 60) {
      out.add(if rng.chance(0.6) { "\t" } else { "x".repeat(rng.between(1, 4)) })
    }
    :one_line_of_wide => for _ in 0..rng.between(10, 30) {
      out.push_char(Char.of(u32(0x4e00 + rng.below(5000))) else panic("these are all ideographs"))
    }
    :blank_lines => out.add("\n".repeat(rng.between(20, 60)))
  }

  out
}
