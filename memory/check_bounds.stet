// Checks how much memory an index *needs*, which is the least limit that it works under. That
// counts what's reserved and never touched, so resident memory wouldn't show it.
// Under a limit, pages are made on one core, as the build warns.
import random
import runtime
import tasks
import textpos { Position, TabWidth, TextIndex }
import ../bench/texts { appended, fixed_line }

const mb = 1_000_000

// A check ran out of memory, or got a wrong answer.
data Failed { check: Text }

Failed is Shown {
  fn text(self) -> Text { "failed: {@check}" }
}

// Fails unless `work` returns true without ever having more than `limit` bytes.
fn check_under<E: Copy>(limit: Int, what: Str, work: concurrent fn() -> Bool fails E) {
  is_right = tasks.isolated(
    limits: tasks.Limits { memory: limit },
    work,
  ) catch tasks.StopReport(_) {
    false
  }

  if not is_right {
    fail Failed { check: "{what}, under a limit of {limit} bytes" }
  }
}

fn check_indexing_cases(log: [u8]) {
  check_under(6 * mb, "index 4 MB", () => TextIndex(log[..4 * mb]).line_count() == 80_001)
  check_under(85 * mb, "index 67 MB", () => TextIndex(log[..67 * mb]).line_count() == 1_340_001)

  check_under(11 * mb, "type in 3.9 MB", () => {
    var index = TextIndex(log[..3_928_300])
    for offset in 1000..2000 { index.insert(offset, "x") }
    index.size() == 3_929_300
      and index.line_count() == 78_567
      and index.position_of(2000) == Position { line: 20, column: 1000 }
  })

  check_under(26 * mb, "append 200,000 lines", () => {
    appended(log[..200_000 * fixed_line.size], fixed_line.size).line_count() == 200_001
  })

  check_under(400 * mb, "load 300 MB in pieces", () => {
    appended(log, 50_000).line_count() == 6_000_001
  })
}

fn check_deleting_cases(log: [u8]) {
  for (left, lines) in [
    (149, 2_980_001),
    (140, 2_800_001),
    (100, 2_000_001),
    (29, 580_001),
    (0, 1),
  ] {
    check_under(450 * mb, "cut 300 MB down to {left}", () => {
      var index = TextIndex(log)
      index.delete(0, log.size - left * mb)
      index.line_count() == lines
    })
  }

  check_under(450 * mb, "cut 300 MB down to 10, and index 300 more", () => {
    var first = TextIndex(log)
    first.delete(0, log.size - 10 * mb)
    second = TextIndex(log)
    first.line_count() == 200_001 and second.line_count() == 6_000_001
  })
}

// Returns how much more the running check may take.
fn memory_left() -> Int { runtime.read(:memory_left) else panic("a check has a limit") }

// Draws a number from 1 to `most` that's as likely to have few digits as many.
fn any_size(most: Int, edit rng: random.Rng) -> Int {
  F64(most).pow(rng.float()).to_int_clamped(1, most)
}

// The widest tabs make the most branches.
const tab_widths: List<TabWidth> = [8, 65_535]

fn most_when_new(size: Int) -> Int { size + size / 4 + mb }

fn check_new_indexes(log: [u8], edit rng: random.Rng) {
  var size = 0
  while size <= log.size {
    for tab_width in tab_widths {
      check_under(most_when_new(size), "index {size} bytes with tabs of {tab_width}", () => {
        TextIndex(log[..size], tab_width).size() == size
      })
    }

    size += 1 + rng.below(size / 4 + 1)
  }
}

// Where each new piece goes. Those that go at the start can leave every page half empty.
type Way = at_end | at_start | at_cursor

data Growth { first_size: Int, last_size: Int, piece_size: Int, way: Way, tab_width: TabWidth }

fn most_when_grown(size: Int) -> Int { size * 5 / 2 + mb }

const most_reserved = 70_300_000

// Checks what the index has after every piece, and not just the last.
fn Growth.check(self, text: [u8]) {
  check_under(most_when_grown(@last_size), "{self}", () => {
    at_first = memory_left()
    var index = TextIndex(text[..@first_size], @tab_width)
    for piece in text[@first_size..@last_size].chunks(@piece_size) {
      before = memory_left()
      offset = match @way {
        :at_end => index.size()
        :at_start => 0
        :at_cursor => index.size() - @first_size / 2
      }

      index.insert(offset, piece)
      if at_first - memory_left() > most_when_grown(index.size()) { return false }
      if before - memory_left() > piece.size * 5 / 4 + most_reserved { return false }
    }

    index.size() == @last_size
  })
}

fn check_growing_indexes(log: [u8], edit rng: random.Rng) {
  // A piece that starts inside a character is copied once more.
  prose = "Журнал\t日本語\n".repeat(5 * mb)
  for way in Way.all {
    for tab_width in tab_widths {
      for piece_size in [1_921, 4_096] {
        Growth { first_size: 0, last_size: 150 * mb, piece_size, way, tab_width }.check(log)
      }

      for _ in 0..30 {
        last_size = 100_000 * any_size(1000, edit rng)
        first_size = rng.below(2) * rng.below(last_size)
        piece_size = max(any_size(last_size, edit rng), (last_size - first_size) / 100_000)
        Growth { first_size, last_size, piece_size, way, tab_width }.check(prose)
      }
    }
  }
}

data Deletion { size: Int, start: Int, left: Int, is_loaded_in_pieces: Bool }

fn Deletion.index(self, log: [u8]) -> TextIndex {
  if @is_loaded_in_pieces { appended(log[..@size], 50_000) } else { TextIndex(log[..@size]) }
}

fn Deletion.check(self, log: [u8]) {
  (had, _) = tasks.isolated(limits: tasks.Limits { memory: most_when_grown(@size) }, () => {
    at_first = memory_left()
    index = @index(log)
    (at_first - memory_left(), index.size())  // The index would be freed if nothing used it.
  })

  check_under(had + had / 4 + mb, "{self}", () => {
    at_first = memory_left()
    var index = @index(log)
    index.delete(@start, @start + @size - @left)
    has_given_back = at_first - memory_left() <= most_when_new(@left)
    index.size() == @left and (has_given_back or @left * 10 >= @size)
  })
}

fn check_deletions(log: [u8], edit rng: random.Rng) {
  for is_loaded_in_pieces in [false, true] {
    // About here, what's only reserved decides whether over 1 MB is unused.
    for size in 400_000..1_100_000 by 10_000 {
      Deletion { size, start: 0, left: 0, is_loaded_in_pieces }.check(log)
    }

    for _ in 0..25 {
      size = 100_000 * any_size(2000, edit rng)
      for left in [0, rng.below(size / 10), size / 10 - 1, size / 10, rng.below(size)] {
        Deletion { size, start: rng.below(left + 1), left, is_loaded_in_pieces }.check(log)
      }
    }
  }
}

// An undo doesn't hold three indexes at once. Nor does it lose what was reserved, which the next
// edit could only get back by moving a slab.
fn check_undo(log: [u8], size: Int) {
  check_under(2 * most_when_new(size) + most_reserved, "undo in {size} bytes", () => {
    var index = TextIndex(log[..size])
    index.insert(0, log[..10_000])
    kept = copy index
    index.insert(0, log[..10_000])
    index.restore(kept)

    before = memory_left()
    index.insert(0, log[..10_000])
    before - memory_left() < 100_000 and index.size() == kept.size() + 10_000
  })
}

fn main() {
  log = fixed_line.repeat(300 * mb / fixed_line.size)
  var rng = random.new(1)
  check_new_indexes(log, edit rng)
  check_growing_indexes(log, edit rng)
  check_deletions(log, edit rng)
  for size in [3 * mb, 30 * mb, 300 * mb] { check_undo(log, size) }
  check_indexing_cases(log)
  check_deleting_cases(log)
}
