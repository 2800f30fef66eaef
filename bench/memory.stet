// Checks how much memory an index *needs*, which is the least limit that it works under. That
// counts what's reserved and never touched, so resident memory wouldn't show it.
import tasks
import textpos { Position, TextIndex }

const line = "2027-01-06T09:00:00Z\tINFO\tworker-7\trequest served\n"
const mb = 1_000_000

// A check ran out of memory, or got a wrong answer.
data Failed { check: Text }

Failed is Shown {
  fn text(self) -> Text { "failed: {@check}" }
}

// Fails unless `work` returns true without ever having more than `limit` bytes.
fn check_under<E: Copy>(limit: Int, what: Str, work: concurrent fn() -> Bool fails E) {
  is_right = tasks.isolated(
    limits: tasks.Limits { memory: limit },
    work,
  ) catch tasks.StopReport(_) {
    false
  }

  if not is_right {
    fail Failed { check: "{what}, under a limit of {limit} bytes" }
  }
}

fn appended(text: [u8], piece_size: Int) -> TextIndex {
  var index = TextIndex("")
  for piece in text.chunks(piece_size) { index.insert(index.size(), piece) }
  index
}

fn check_indexing_cases(log: [u8]) {
  check_under(6 * mb, "index 4 MB", () => TextIndex(log[..4 * mb]).line_count() == 80_001)
  check_under(85 * mb, "index 67 MB", () => TextIndex(log[..67 * mb]).line_count() == 1_340_001)

  check_under(11 * mb, "type in 3.9 MB", () => {
    var index = TextIndex(log[..3_928_300])
    for offset in 1000..2000 { index.insert(offset, "x") }
    index.size() == 3_929_300
      and index.line_count() == 78_567
      and index.position_of(2000) == Position { line: 20, column: 1000 }
  })

  check_under(26 * mb, "append 200,000 lines", () => {
    appended(log[..200_000 * line.size], line.size).line_count() == 200_001
  })

  check_under(400 * mb, "load 300 MB in pieces", () => {
    appended(log, 50_000).line_count() == 6_000_001
  })
}

fn main() {
  log = line.repeat(300 * mb / line.size)
  check_indexing_cases(log)
}
