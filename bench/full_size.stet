// Times the package on huge texts, and checks the edited text and its answers against a plain scan.
// It fails if an answer is wrong, or a kind of call is over its limit.
import random
import textpos { Position, TextIndex }
import ../test/plain
import ./texts { Kind }
import ./timing { timed }

const kinds: List<Kind> = [:mixed_log, :one_line_of_tabs, :one_line_of_wide, :blank_lines]
const edit_count = 10_000
const jump_count = 100_000
const run_count = 500

// These leave room for a slow machine. An edit, a jump or a step that scanned the text, or its one
// enormous line, would still be far over.
const call_limit = 20us
const scattered_edit_limit = 200us
const indexing_limit_per_megabyte = 50ms

// Not a power of two, so that tab stops take the slower path.
const tab_width = 6

data Edit { start: Int, end: Int, bytes: List<u8> }

type Mismatch { what: Text }

Mismatch is Shown {
  fn text(self) -> Text { "{@what} differs from the plain version's" }
}

// Returns edits all over the text in a random order, and the text that they should leave.
fn plan_edits(text: [u8], kind: Kind, edit rng: random.Rng) -> (List<Edit>, List<u8>) {
  // Each edit has a region to itself, so the expected text can be built in one pass.
  region = text.size / edit_count
  var edits = List<Edit>(), expected = List<u8>(), copied = 0
  for number in 0..edit_count {
    start = number * region + rng.below(region / 2)
    end = start + rng.below(if rng.chance(0.1) { region / 2 } else { 4 })
    bytes = texts.passage(kind, edit rng).repeat(if rng.chance(0.1) { 50 } else { rng.below(2) })
    expected.extend(text[copied..start])
    expected.extend(bytes)
    copied = end
    edits.push(Edit { start, end, bytes: bytes.into_bytes() })
  }

  expected.extend(text[copied..])
  rng.shuffle(edit edits)
  moved = List.filled_by(edits.size, i => {
    change = edits[i]
    shift = edits[..i].sum(earlier => if earlier.start < change.start {
      earlier.bytes.size - (earlier.end - earlier.start)
    } else {
      0
    })

    Edit { ..change, start: change.start + shift, end: change.end + shift }
  })

  (moved, expected)
}

// Types and backspaces in runs all through the text, and compares the cursor's position with a
// plain scan's after every key. Returns the text that that should leave.
fn check_typing(edit index: TextIndex, text: [u8], kind: Kind, edit rng: random.Rng) -> List<u8> {
  // The runs go from left to right, so the expected text ends at the cursor.
  region = text.size / run_count
  var expected = List<u8>(), known = plain.Place {}, copied = 0
  for number in 1..run_count {
    var spot = number * region
    while text[spot] is 0x80..=0xbf { spot += 1 }
    expected.extend(text[copied..spot])
    copied = spot

    // Backspacing stops short of `known`, where the plain scan resumes.
    known = plain.at_offset(expected, expected.size - 600, tab_width, known)
    backspace_chance = if number % 2 == 0 { 0.2 } else { 0.8 }
    for key in texts.passage(kind, edit rng).repeat(4).chars {
      cursor = expected.size
      if rng.chance(backspace_chance) and cursor > known.offset + 8 {
        while expected.pop() is some(0x80..=0xbf) {}
        index.delete(expected.size, cursor)
      } else {
        expected.extend("{key}")
        index.insert(cursor, "{key}")
      }

      place = plain.at_offset(expected, expected.size, tab_width, known)
      if index.position_of(expected.size) != Position { line: place.line, column: place.column } {
        fail Mismatch { what: "the cursor's position at offset {expected.size}" }
      }
    }
  }

  expected.extend(text[copied..])
  expected
}

fn check(index: TextIndex, text: [u8], edit rng: random.Rng) {
  if index.slice(0, index.size()) != text { fail Mismatch { what: "the text" } }

  var place = plain.Place {}
  for offset in List.filled_by(jump_count, _ => rng.below(text.size)).sorted() + [text.size] {
    place = plain.at_offset(text, offset, tab_width, place)
    if index.position_of(offset) != Position { line: place.line, column: place.column } {
      fail Mismatch { what: "the position of offset {offset}" }
    }

    goal = Position { line: place.line, column: place.column + rng.below(40) }
    if index.offset_of(goal)
        != plain.at_column(text, goal.line, goal.column, tab_width, place)?.offset {
      fail Mismatch { what: "the offset of {goal}" }
    }

    stop = plain.first_stop(text, tab_width, place)
    if stop.offset == text.size { continue }
    next = plain.first_stop(text, tab_width, plain.step(text, stop, tab_width))
    if index.step_right(stop.offset) != next.offset or index.step_left(next.offset) != stop.offset {
      fail Mismatch { what: "a step between offsets {stop.offset} and {next.offset}" }
    }
  }
}

fn run(kind: Kind, megabytes: Int) {
  Console.print("{kind.name}, {megabytes} MB")
  var rng = random.new(1)
  text = texts.make(kind, megabytes * 1_000_000, edit rng)
  indexing_limit = indexing_limit_per_megabyte * megabytes
  var index = timed("index", 1, indexing_limit, () => TextIndex(text, tab_width))
  typed_text = check_typing(edit index, text, kind, edit rng)

  (edits, expected) = plan_edits(typed_text, kind, edit rng)
  timed("{edit_count} scattered edits", edit_count, scattered_edit_limit, () => {
    for change in edits { index.replace(change.start, change.end, change.bytes) }
  })

  // These keystrokes and the cut below are undone, so they leave the expected text alone.
  middle = index.size() / 2
  timed("{edit_count} keys, with cursor", edit_count, call_limit, () => {
    for typed in 0..edit_count {
      index.insert(middle + typed, "k")
      if index.position_of(middle + typed + 1) is none { fail Mismatch { what: "the size" } }
    }
  })

  index.delete(middle, middle + edit_count)
  timed("cut and paste half", 1, forever, () => {
    (start, end) = (middle / 2, middle / 2 + middle)
    clipboard = index.slice(start, end) else fail Mismatch { what: "the size" }
    index.delete(start, end)
    index.insert(start, clipboard)
  })

  var positions = timed("{jump_count} offsets", jump_count, call_limit, () => {
    List.filled_by(jump_count, _ => index.position_of(rng.below(index.size()))
      else fail Mismatch { what: "the size" })
  })

  rng.shuffle(edit positions)
  timed("{jump_count} positions", jump_count, call_limit, () => {
    if positions.any(position => index.offset_of(position) is none) {
      fail Mismatch { what: "the line count" }
    }
  })

  timed("{jump_count} steps right", jump_count, call_limit, () => {
    for _ in 0..jump_count {
      if index.step_right(rng.below(index.size())) is none { fail Mismatch { what: "a step" } }
    }
  })

  first_stop = index.offset_of(Position { line: 0, column: 0 }) else panic("there's a line 0")
  timed("{jump_count} steps left", jump_count, call_limit, () => {
    for _ in 0..jump_count {
      offset = index.size() - rng.below(index.size() - first_stop)
      if index.step_left(offset) is none { fail Mismatch { what: "a step" } }
    }
  })

  check(index, expected, edit rng)
}

// The longest step there is: nearly all of the text is accents on its first letter.
fn run_long_steps(megabytes: Int) {
  Console.print("one letter's accents, {megabytes} MB")
  var rng = random.new(1)
  index = TextIndex("e" + "\u{301}".repeat(megabytes * 500_000) + "!")
  last = index.size() - 1
  timed("{jump_count} steps right", jump_count, call_limit, () => {
    for _ in 0..jump_count {
      if index.step_right(rng.below(last)) != last { fail Mismatch { what: "a long step right" } }
    }
  })

  timed("{jump_count} steps left", jump_count, call_limit, () => {
    for _ in 0..jump_count {
      if index.step_left(1 + rng.below(last)) != 0 { fail Mismatch { what: "a long step left" } }
    }
  })
}

fn main() -> u8 {
  megabytes = match Env.args() {
    [] => 300
    [size] if size.to_int() is some(n) and 1 <= n <= 100_000 => n
    else => {
      Log.line("usage: full_size [MEGABYTES]")
      return 2
    }
  }

  for kind in kinds { run(kind, megabytes) }
  run_long_steps(megabytes)
  Console.print("Every answer that was checked matches a plain scan.")
  0
}
