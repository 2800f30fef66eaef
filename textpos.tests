import random
import ./test/answers { at }
import ./test/plain
import ./test/samples { Style }

test "offsets and positions convert both ways" {
  index = TextIndex("id\tname\n7\t日本語!\n", tab_width: 4)
  expect index.size() == 21 and index.line_count() == 3
  for (offset, position) in [
    (0, at(0, 0)),
    (3, at(0, 4)),
    (13, at(1, 6)),
    (19, at(1, 10)),
    (21, at(2, 0)),
  ] {
    expect index.position_of(offset) == position
    expect index.offset_of(position) == offset
  }
}

test "an empty text has one empty line" {
  index = TextIndex("")
  expect index.size() == 0 and index.line_count() == 1
  expect index.position_of(0) == at(0, 0) and index.offset_of(at(0, 5)) == 0
  expect index.line_start(0) == 0 and index.line_end(0) == 0
  expect index.slice(0, 0)?.size == 0
}

test "a column inside a tab or a wide character gives its start" {
  index = TextIndex("a\t語b")
  expect index.offset_of(at(0, each(1..8))) == 1
  expect index.offset_of(at(0, each(8, 9))) == 2
  expect index.offset_of(at(0, 10)) == 5
}

test "an offset inside a character has that character's position" {
  expect TextIndex("a😀b").position_of(each(1..5)) == at(0, 1)
}

test "a column past the end of a line gives that line's end" {
  index = TextIndex("one\r\ntwo\nsix\r")
  column = each(3, 4, Int.max_value())
  for line, end in [3, 8, 13] {
    expect index.offset_of(at(line, column)) == end and index.line_end(line) == end
  }
}

test "a jump passes over characters that have no width" {
  index = TextIndex("\u{feff}e\u{301}x")
  expect index.line_start(0) == 0
  expect index.offset_of(at(0, 0)) == 3 and index.offset_of(at(0, 1)) == 6
}

test "bytes that aren't UTF-8 are kept, and each is one column wide" {
  text = concat(["a", [0xff, 0xe8, 0xaa], "b"])
  index = TextIndex(text)
  expect index.position_of(4) == at(0, 4) and index.slice(0, 5) == text
}

test "the widest tabs make columns that don't fit in 32 bits" {
  index = TextIndex("\t".repeat(70_000), tab_width: 65_535)
  expect index.position_of(70_000) == at(0, 70_000 * 65_535)
  expect index.offset_of(at(0, 70_000 * 65_535 - 1)) == 69_999
}

test "the widest tabs can fill many pages, through edits" {
  tab_width = each(8_000, 9_000, 40_000, 65_535)
  var index = TextIndex("\t".repeat(300_000), tab_width)
  for number in 0..100 {
    index.insert(number * 3_000, "\t".repeat(60 + number % 2 * 4_000))
  }

  for offset in [1, 123_456, index.size()] {
    expect index.position_of(offset) == at(0, offset * tab_width)
    expect index.offset_of(at(0, offset * tab_width - 1)) == offset - 1
  }
}

test "a tab width is from 1 to 65,535" {
  expect TabWidth.of(0) is none and TabWidth.of(65_536) is none
  expect TabWidth.of(1) == 1 and TabWidth.of(65_535) == 65_535
  expect TextIndex("a\t\tb", tab_width: 1).position_of(3) == at(0, 3)
}

test "there's no answer for what's outside the text" {
  index = TextIndex("a\nb")
  outside = each(Int.min_value(), -1, 4, Int.max_value())
  expect index.position_of(outside) is none
  expect index.slice(0, outside) is none and index.slice(outside, 3) is none
  expect index.slice(2, 1) is none and index.offset_of(at(0, -1)) is none

  line = each(Int.min_value(), -1, 2, Int.max_value())
  expect index.offset_of(at(line, 0)) is none
  expect index.line_start(line) is none and index.line_end(line) is none
}

fn contents(index: TextIndex) -> List<u8> {
  index.slice(0, index.size()) else panic("it's a range")
}

test "answers follow insertions, deletions and replacements" {
  var index = TextIndex("ab\tc", tab_width: 4)
  index.insert(0, "xy")
  expect index.position_of(5) == at(0, 8)
  index.replace(1, 2, "\n")
  expect index.position_of(5) == at(1, 4) and index.line_count() == 2
  index.delete(0, 4)
  expect contents(index) == "\tc".bytes and index.line_count() == 1
}

test "the tab width outlasts a deletion that indexes the text again" {
  var index = TextIndex("x".repeat(1_200_000) + "\tb", tab_width: 5)
  index.delete(0, 1_199_998)
  expect index.size() == 4
  expect index.position_of(3) == at(0, 5) and index.offset_of(at(0, 4)) == 2
}

test "typing carries on from where it was when the restored copy was kept" {
  var index = TextIndex("a\tb", tab_width: 4)
  index.insert(1, "x")
  kept = copy index
  index.insert(2, "yz")
  expect index.position_of(5) == at(0, 8)
  index.restore(kept)
  expect index.position_of(3) == at(0, 4)
  index.insert(2, "日")
  expect index.size() == 7
  expect index.position_of(5) == at(0, 4) and index.position_of(6) == at(0, 8)
}

test "restoring another index takes its text and its tab width" {
  var index = TextIndex("xyz", tab_width: 4)
  index.restore(TextIndex("a\tb", tab_width: 8))
  expect contents(index) == "a\tb".bytes and index.position_of(2) == at(0, 8)
}

test "an edit outside the text is refused, and changes nothing" {
  var index = TextIndex("a\nb")
  (start, end) = each((-1, 1), (2, 1), (0, 4), (4, 4), (Int.min_value(), Int.max_value()))
  expect index.replace(start, end, "x") fails BadRange { start, end, size: 3 }
  expect index.delete(start, end) fails BadRange { start, end, size: 3 }
  expect index.insert(4, "x") fails BadRange { start: 4, end: 4, size: 3 }
  expect contents(index) == "a\nb".bytes
}

test "a refusal says what was asked for" {
  expect "{BadRange { start: 2, end: 9, size: 3 }}" == "2..9 isn't a range of a text of 3 bytes"
}

test "a file can be appended in pieces that cut its characters" {
  text = "語\t😀é".repeat(300)
  var index = TextIndex("")
  for piece in text.bytes.chunks(each(1, 7, 1500)) { index.insert(index.size(), piece) }
  expect contents(index) == text.bytes
  expect index.position_of(index.size()) == at(0, 300 * 8 + 3)
}

// Unlike the tree's own tests, this one has chunks of the real size.
test "after each edit, the answers are a plain scan's" (
  seed: u16,
  style: Style,
  tab_width: TabWidth,
) {
  set_time_limit(120s)
  var rng = random.new(seed)
  var text = samples.text(edit rng, style, 3000)
  var index = TextIndex(text, tab_width)
  for _ in 0..12 {
    reach = if rng.chance(0.5) { 4 } else { 2000 }
    start = rng.below(text.size + 1)
    end = min(start + rng.below(reach), text.size)
    added = samples.text(edit rng, style, rng.below(reach))
    index.replace(start, end, added)
    text.replace_range(start, end, added)
    expect contents(index) == text and index.line_count() == plain.line_starts(text).size

    offset = rng.below(text.size + 1)
    place = plain.at_offset(text, offset, tab_width)
    expect index.position_of(offset) == at(place.line, place.column)

    column = rng.below(place.column + 20)
    expect index.offset_of(at(place.line, column))
      == plain.at_column(text, place.line, column, tab_width)?.offset
  }
}

test "a jump stays on its line, and never lands inside a character or a CR LF" (
  parts: List<Part>,
  column: u8,
) {
  text = parts.map(part => part.text).join("")
  index = TextIndex(text)
  for line in 0..index.line_count() {
    offset = try index.offset_of(at(line, column))
    expect text.is_boundary(offset)
    expect text[..offset].count("\n") == line
    expect not (text[..offset].ends_with("\r") and text[offset..].starts_with("\n"))
  }
}

table Part | text: Str {
  letter   | "a"
  tab      | "\t"
  wide     | "語"
  mark     | "\u{301}"
  cr       | "\r"
  lf       | "\n"
}
