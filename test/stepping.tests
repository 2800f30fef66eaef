import random
import textpos { TextIndex }
import ./answers { at }
import ./samples { Style }

// Lists where steps right go, until one has no answer.
fn steps_right(index: TextIndex, start: Int) -> List<Int> {
  next = index.step_right(start) else return []
  [next] + steps_right(index, next)
}

fn steps_left(index: TextIndex, start: Int) -> List<Int> {
  next = index.step_left(start) else return []
  [next] + steps_left(index, next)
}

test "steps cross lines, and don't wrap around" {
  index = TextIndex("ab\ncd", tab_width: 4)
  expect steps_right(index, 0) == [1, 2, 3, 4, 5]
  expect steps_left(index, 5) == [4, 3, 2, 1, 0]
}

test "a tab or a wide character is one step" {
  index = TextIndex("a\t日b", tab_width: 4)
  expect steps_right(index, 0) == [1, 2, 5, 6]
  inside = each(3, 4)
  expect index.step_left(inside) == 2 and index.step_right(inside) == 5
}

test "a step passes over an accent" {
  index = TextIndex("cafe\u{301}s", tab_width: 4)
  expect index.step_right(each(3, 4, 5)) == 6
  expect index.step_left(each(4, 5, 6)) == 3
}

test "the first stop is after a byte order mark" {
  index = TextIndex("\u{feff}x\n\ny", tab_width: 4)
  expect steps_right(index, 0) == [3, 4, 5, 6, 7]
  expect index.step_left(3) is none
}

test "each stray byte is a step, until an edit completes its character" {
  var index = TextIndex([0x61, 0xe6, 0x97, 0x62], tab_width: 4)
  expect steps_right(index, 0) == [1, 2, 3, 4]
  expect steps_left(index, 4) == [3, 2, 1, 0]
  index.insert(3, [0xa5])
  expect steps_right(index, 0) == [1, 4, 5]
  expect steps_left(index, 5) == [4, 1, 0]
}

test "each part of a joined emoji is a step" {
  index = TextIndex("\u{1f469}\u{200d}\u{1f4bb}!", tab_width: 4)
  expect steps_right(index, 0) == [7, 11, 12]
  expect steps_left(index, 12) == [11, 7, 0]
}

test "a vowel sign that takes space is a step, and so is each half of a flag" {
  index = TextIndex("\u{915}\u{93e}\u{1f1eb}\u{1f1f7}")
  expect steps_right(index, 0) == [3, 6, 10, 14]
  expect index.position_of(6) == at(0, 2) and index.offset_of(at(0, 1)) == 3
}

test "there's no step in an empty text, or from outside a text" {
  (empty, index) = (TextIndex("", tab_width: 4), TextIndex("abc", tab_width: 4))
  outside = each(Int.min_value(), -1, 4, Int.max_value())
  expect empty.step_right(0) is none and index.step_right(outside) is none
  expect empty.step_left(0) is none and index.step_left(outside) is none
}

test "a CR LF is one step, and a CR by itself is passed over" {
  index = TextIndex("a\r\nb\r\r\n\rc\r")
  expect steps_right(index, 0) == [1, 3, 5, 8, 10] and index.step_right(2) == 3
  expect steps_left(index, 10) == [8, 5, 3, 1, 0] and index.step_left(2) == 1
}

test "an edit can join a CR to an LF, and part them again" {
  var index = TextIndex("a\rx\nb")
  expect index.line_end(0) == 3 and index.step_right(0) == 2
  index.delete(2, 3)
  expect index.line_end(0) == 1 and steps_right(index, 0) == [1, 3, 4]
  index.insert(2, "y")
  expect index.line_end(0) == 3
}

test "a line with no width has one stop, at its end" {
  index = TextIndex("\u{301}\n\u{301}\r\n\u{301}")
  expect steps_right(index, 0) == [2, 5, 9]
  expect steps_left(index, 9) == [5, 2]
}

test "steps visit just the places where a jump lands, and come back the same way" (
  seed: u16,
  style: Style,
  pieces: u8,
) {
  var rng = random.new(seed)
  index = TextIndex(samples.text(edit rng, style, pieces))
  var landings = List<Int>()
  for offset in 0..=index.size() {
    position = index.position_of(offset) else panic("it's in the text")
    if index.offset_of(position) == offset { landings.push(offset) }
  }

  expect steps_right(index, landings[0]) == landings[1..]
  expect steps_left(index, index.size()) == landings.reversed()[1..]
}
