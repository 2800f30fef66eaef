// The three texts of an editor's long sitting, and what's typed into them.
import random

pub type Kind = log | fields | prose

const log_words: List<Text> = [
  "request",
  "served",
  "cache miss",
  "retrying",
  "/api/v2/orders",
  "timeout after 30s",
  "status=200",
  "upstream",
  "connection closed",
]

const rare_log_words: List<Text> = ["user=zoë", "café", "東京", "订单已创建", "👍", "🚀", "✅"]
const russian_marks: List<Text> = [" ", " ", " ", " ", " ", " ", ", ", ". ", " — ", " «", "» "]
const chinese_marks: List<Text> = ["，", "，", "。", "、", "？", "“", "”"]

pub fn make(kind: Kind, size: Int, edit rng: random.Rng) -> List<u8> {
  // Joining passages is much quicker than making up every byte.
  passages = List.filled_by(min(size / 100 + 1, 20_000), _ => passage(kind, edit rng))
  var text = List<u8>()
  text.reserve_exact(size)
  while text.size < size {
    text.extend(pick(passages, edit rng).bytes.first_items(size - text.size))
  }

  text
}

fn passage(kind: Kind, edit rng: random.Rng) -> Text {
  match kind {
    :log => log_line(edit rng)
    :fields =>
      List.filled_by(20, _ => letters('a', 26, rng.between(1, 12), edit rng) + "\t").join("")
    :prose => paragraph(edit rng)
  }
}

fn log_line(edit rng: random.Rng) -> Text {
  size = rng.between(40, 183)
  var line = "09:{rng.below(60).zero_pad(2)}:00.{rng.below(1000)}\tINFO\tworker-{rng.below(99)}\t"
  while line.size < size {
    line.add(
      if rng.chance(0.08) { pick(rare_log_words, edit rng) } else { pick(log_words, edit rng) }
    )
    line.add(if rng.chance(0.2) { "\t" } else { " " })
  }

  line + "\n"
}

fn paragraph(edit rng: random.Rng) -> Text {
  size = rng.between(100, 4950)
  is_russian = rng.chance(0.5)
  var line = ""
  while line.size < size {
    if is_russian {
      line.add(letters('а', 32, rng.between(1, 11), edit rng) + pick(russian_marks, edit rng))
    } else {
      line.add(letters('一', 20_000, rng.between(3, 15), edit rng) + pick(chinese_marks, edit rng))
    }
  }

  line + "\n"
}

fn letters(first: Char, alphabet_size: Int, count: Int, edit rng: random.Rng) -> Text {
  var word = ""
  for _ in 0..count {
    word.push_char(Char.of(u32(Int(first) + rng.below(alphabet_size))) else panic("it's a letter"))
  }

  word
}

fn pick(choices: [Text], edit rng: random.Rng) -> Str { choices[rng.below(choices.size)] }

// Returns what one press of a key types.
pub fn key(kind: Kind, edit rng: random.Rng) -> Text {
  match kind {
    :log | :prose if rng.chance(0.02) => "\n"
    :log | :fields if rng.chance(0.08) => "\t"
    :prose if rng.chance(0.5) => letters('а', 32, 1, edit rng)
    :prose if rng.chance(0.7) => letters('一', 20_000, 1, edit rng)
    else => letters('a', 26, 1, edit rng)
  }
}
