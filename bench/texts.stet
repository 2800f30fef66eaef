// Made-up texts of any size. test/sitting.sh has digests that depend on the first three kinds, and
// on each random number that's drawn for them.
import random
import textpos { TabWidth, TextIndex }

pub type Kind =
  | log
  | fields            // One line of short words and tabs.
  | prose             // Paragraphs of Russian and Chinese.
  | mixed_log         // Its lines are shorter and have less ASCII, and some end in CR LF.
  | one_line_of_tabs  // These last three are each the worst case for one of the scanning loops.
  | one_line_of_wide
  | blank_lines

// A log's line of 50 bytes, to repeat where the answers have to be easy to work out.
pub const fixed_line = "2027-01-06T09:00:00Z\tINFO\tworker-7\trequest served\n"

const log_words: List<Text> = [
  "request",
  "served",
  "cache miss",
  "retrying",
  "/api/v2/orders",
  "timeout after 30s",
  "status=200",
  "upstream",
  "connection closed",
]

const mixed_log_words: List<Text> = [
  "request",
  "served",
  "cache miss",
  "retrying",
  "/api/v2/orders",
  "user=zoë",
  "timeout after 30s",
  "東京",
  "ok 👍",
]

const rare_log_words: List<Text> = ["user=zoë", "café", "東京", "订单已创建", "👍", "🚀", "✅"]
const russian_marks: List<Text> = [" ", " ", " ", " ", " ", " ", ", ", ". ", " — ", " «", "» "]
const chinese_marks: List<Text> = ["，", "，", "。", "、", "？", "“", "”"]

pub fn make(kind: Kind, size: Int, edit rng: random.Rng) -> List<u8> {
  // Joining passages is much quicker than making up every byte.
  passages = List.filled_by(min(size / 100 + 1, 20_000), _ => passage(kind, edit rng))
  var text = List<u8>()
  text.reserve_exact(size)
  while text.size < size {
    text.extend(pick(passages, edit rng).bytes.first_items(size - text.size))
  }

  text
}

// Indexes a text by appending it a piece at a time, as an editor that's loading a file would.
pub fn appended(text: [u8], piece_size: Int, tab_width: TabWidth = 8) -> TextIndex {
  var index = TextIndex("", tab_width)
  for piece in text.chunks(piece_size) { index.insert(index.size(), piece) }
  index
}

pub fn passage(kind: Kind, edit rng: random.Rng) -> Text {
  match kind {
    :log => log_line(edit rng)
    :fields =>
      List.filled_by(20, _ => letters('a', 26, rng.between(1, 12), edit rng) + "\t").join("")
    :prose => paragraph(edit rng)
    :mixed_log => mixed_log_line(edit rng)
    :one_line_of_tabs => List.filled_by(rng.between(20, 60), _ => tab_or_word(edit rng)).join("")
    :one_line_of_wide => letters('一', 5000, rng.between(10, 30), edit rng)
    :blank_lines => "\n".repeat(rng.between(20, 60))
  }
}

fn log_line(edit rng: random.Rng) -> Text {
  size = rng.between(40, 183)
  var line = "09:{rng.below(60).zero_pad(2)}:00.{rng.below(1000)}\tINFO\tworker-{rng.below(99)}\t"
  while line.size < size {
    line.add(
      if rng.chance(0.08) { pick(rare_log_words, edit rng) } else { pick(log_words, edit rng) }
    )
    line.add(if rng.chance(0.2) { "\t" } else { " " })
  }

  line + "\n"
}

fn mixed_log_line(edit rng: random.Rng) -> Text {
  var line = "2027-01-06T09:{rng.below(60).zero_pad(2)}:00Z\tINFO\tworker-{rng.below(99)}\t"
  for _ in 0..rng.between(1, 9) { line.add("{pick(mixed_log_words, edit rng)} ") }
  line + if rng.chance(0.1) { "\r\n" } else { "\n" }
}

fn tab_or_word(edit rng: random.Rng) -> Text {
  if rng.chance(0.6) { "\t" } else { "x".repeat(rng.between(1, 4)) }
}

fn paragraph(edit rng: random.Rng) -> Text {
  size = rng.between(100, 4950)
  is_russian = rng.chance(0.5)
  var line = ""
  while line.size < size {
    if is_russian {
      line.add(letters('а', 32, rng.between(1, 11), edit rng) + pick(russian_marks, edit rng))
    } else {
      line.add(letters('一', 20_000, rng.between(3, 15), edit rng) + pick(chinese_marks, edit rng))
    }
  }

  line + "\n"
}

fn letters(first: Char, alphabet_size: Int, count: Int, edit rng: random.Rng) -> Text {
  var word = ""
  for _ in 0..count {
    word.push_char(Char.of(u32(Int(first) + rng.below(alphabet_size))) else panic("it's a letter"))
  }

  word
}

fn pick(choices: [Text], edit rng: random.Rng) -> Str { choices[rng.below(choices.size)] }

// Returns what one press of a key types.
pub fn key(kind: Kind, edit rng: random.Rng) -> Text {
  match kind {
    :log | :prose if rng.chance(0.02) => "\n"
    :log | :fields if rng.chance(0.08) => "\t"
    :prose if rng.chance(0.5) => letters('а', 32, 1, edit rng)
    :prose if rng.chance(0.7) => letters('一', 20_000, 1, edit rng)
    else => letters('a', 26, 1, edit rng)
  }
}
