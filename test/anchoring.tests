import random
import textpos { Anchor, BadRange, Lean, TextIndex }
import ./answers { at }
import ./plain

fn offsets(index: TextIndex, anchors: [Anchor]) -> List<Int> {
  anchors.map(anchor => index.anchor_offset(anchor) else panic("the anchor is there"))
}

fn listed(index: TextIndex, first: Int, last: Int) -> List<(Anchor, Int)> {
  found = index.anchors_between(first, last) else panic("it's a range")
  found.map(one => (one.anchor, one.offset))
}

test "an anchor's offset and position follow edits before it" {
  var index = TextIndex("ab\ncd\tx", tab_width: 4)
  a = index.place_anchor(6)
  expect index.anchor_offset(a) == 6 and index.anchor_position(a) == at(1, 4)
  index.insert(0, "new\n")
  expect index.anchor_offset(a) == 10 and index.anchor_position(a) == at(2, 4)
  index.insert(7, "日")
  expect index.anchor_offset(a) == 13 and index.anchor_position(a) == at(2, 8)
}

test "anchors at an insertion part by their leans" {
  var index = TextIndex("abcd", tab_width: 4)
  a = index.place_anchor(2, :right)
  b = index.place_anchor(2)
  expect listed(index, 2, 2) == [(a, 2), (b, 2)]
  index.insert(2, "XY")
  expect offsets(index, [a, b]) == [4, 2] and listed(index, 0, 6) == [(b, 2), (a, 4)]
  index.delete(2, 4)
  expect offsets(index, [a, b]) == [2, 2] and listed(index, 2, 2) == [(a, 2), (b, 2)]
}

test "leans only matter strictly inside what's removed, and outlast the whole text" {
  var index = TextIndex("one two three", tab_width: 4)
  a = index.place_anchor(4, :right)
  b = index.place_anchor(5, :right)
  c = index.place_anchor(6)
  d = index.place_anchor(7)
  e = index.place_anchor(13)
  index.replace(4, 7, "seven")
  expect offsets(index, [a, b, c, d, e]) == [4, 9, 4, 9, 15]
  expect listed(index, 0, 15) == [(a, 4), (c, 4), (b, 9), (d, 9), (e, 15)]
  index.delete(0, 15)
  expect offsets(index, [a, b, c, d, e]) == [0, 0, 0, 0, 0]
  index.insert(0, "hi")
  expect offsets(index, [a, b, c, d, e]) == [2, 2, 0, 0, 0]
}

test "inserting nothing moves no anchor, but replacing a text with itself does" {
  var index = TextIndex("abc")
  a = index.place_anchor(1, :left)
  b = index.place_anchor(1, :right)
  index.insert(1, "")
  expect offsets(index, [a, b]) == [1, 1]
  index.replace(0, 3, "abc")
  expect offsets(index, [a, b]) == [0, 3]
}

test "an anchor inside a character or a CR LF isn't rounded" {
  var index = TextIndex("a\r", tab_width: 4)
  a = index.place_anchor(2)
  index.insert(2, "\n日".bytes[..2])
  b = index.place_anchor(4)
  expect index.anchor_position(b) == at(1, 1)
  index.insert(4, "日".bytes[1..])
  expect offsets(index, [a, b]) == [2, 4]
  expect index.anchor_position(a) == at(0, 1) and index.anchor_position(b) == at(1, 0)
}

test "an anchor outside the text is refused" {
  var index = TextIndex("abc")
  offset = each(Int.min_value(), -1, 4, Int.max_value())
  expect index.place_anchor(offset, each(Lean.all)) fails BadRange {
    start: offset,
    end: offset,
    size: 3,
  }
}

test "a removed anchor has no answer, whatever is placed later" {
  var index = TextIndex("abc")
  a = index.place_anchor(1)
  expect index.remove_anchor(a)
  b = index.place_anchor(1)
  expect index.anchor_offset(a) is none and index.anchor_position(a) is none
  expect not index.remove_anchor(a)
  expect a != b and index.anchor_offset(b) == 1
}

test "a refused edit moves no anchor" {
  var index = TextIndex("abc")
  b = index.place_anchor(1)
  expect index.delete(0, 4) fails BadRange { .. }
  expect index.anchor_offset(b) == 1
}

test "a copy has the same anchors, and is then independent" {
  var index = TextIndex("abc")
  b = index.place_anchor(1)
  var other = copy index
  other.insert(0, "zz")
  expect other.anchor_offset(b) == 3 and index.anchor_offset(b) == 1
  index.remove_anchor(b)
  expect other.anchor_offset(b) == 3
}

test "after an undo, removing a search hit leaves my bookmark" {
  var index = TextIndex("one two three")
  kept = copy index
  hit = index.place_anchor(4)
  index.restore(kept)
  bookmark = index.place_anchor(8)
  expect hit != bookmark and index.anchor_offset(hit) is none
  expect not index.remove_anchor(hit)
  expect index.anchor_offset(bookmark) == 8
}

test "an undo brings back the copy's text and anchors, and no others" {
  var index = TextIndex("one two three")
  a = index.place_anchor(0)
  kept = copy index
  index.remove_anchor(a)
  h = index.place_anchor(4)
  index.insert(0, "x")
  index.restore(kept)
  b = index.place_anchor(8)
  expect index.slice(0, index.size()) == "one two three".bytes
  expect index.anchor_offset(h) is none and index.anchor_position(h) is none and h != b
  expect not index.remove_anchor(h)
  expect listed(index, 0, 13) == [(a, 0), (b, 8)]
}

test "an undo brings back a log that was wholly deleted, with its anchor and its lean" {
  var index = TextIndex(("x".repeat(49) + "\n").repeat(40_000), tab_width: 8)
  a = index.place_anchor(1_000_000, :right)
  kept = copy index
  index.delete(0, index.size())
  expect index.anchor_offset(a) == 0
  index.restore(kept)
  expect index.line_count() == 40_001
  expect index.anchor_offset(a) == 1_000_000 and index.anchor_position(a) == at(20_000, 0)
  index.insert(1_000_000, "\t")
  expect index.anchor_offset(a) == 1_000_001 and index.anchor_position(a) == at(20_000, 8)
}

test "no handle is given out twice, through undo and redo" {
  var index = TextIndex("abc")
  first = copy index
  a = index.place_anchor(1)
  second = copy index
  index.restore(first)
  b = index.place_anchor(2)
  index.restore(second)
  c = index.place_anchor(1)
  expect listed(index, 0, 3) == [(a, 1), (c, 1)] and index.anchor_offset(b) is none

  index.restore(first)
  d = index.place_anchor(0)
  expect [a, b, c].all(anchor => index.anchor_offset(anchor) is none)
  expect index.anchor_offset(d) == 0 and Set.of([a, b, c, d]).size == 4
}

test "a handle from another index names nothing, or an unrelated anchor" {
  var index = TextIndex("abc"), other = TextIndex("a longer text")
  _ = index.place_anchor(1)
  first = other.place_anchor(12)
  second = other.place_anchor(13)
  expect index.anchor_offset(first) == 1
  expect index.anchor_offset(second) is none and index.anchor_position(second) is none
  expect not index.remove_anchor(second)
}

test "a handle can be the key of a map" {
  var index = TextIndex("abc"), labels = Map<Anchor, Text>()
  a = index.place_anchor(1)
  b = index.place_anchor(1)
  labels[a] = "typo"
  expect labels.get(a) == "typo" and not labels.has(b)
}

test "anchors outlast an edit that indexes the text again" {
  var index = TextIndex("x".repeat(1_200_000))
  a = index.place_anchor(600_000, :right)
  b = index.place_anchor(1_200_000)
  index.replace(1, 1_199_999, "ab")
  expect offsets(index, [a, b]) == [3, 4]
}

test "anchors can be listed, counted and stepped through" {
  var index = TextIndex("0123456789")
  a = index.place_anchor(10)
  b = index.place_anchor(5)
  c = index.place_anchor(0)
  d = index.place_anchor(5)
  expect listed(index, 0, 10) == [(c, 0), (b, 5), (d, 5), (a, 10)]
  expect index.count_anchors(5, 10) == 3
  expect index.count_anchors(6, 9) == 0 and listed(index, 6, 9).is_empty()
  expect index.next_anchor_offset(0) == 5 and index.next_anchor_offset(5) == 10
  expect index.previous_anchor_offset(10) == 5
  expect index.next_anchor_offset(10) is none and index.previous_anchor_offset(0) is none
}

test "there's nothing to find outside the text, or in a backward range" {
  var index = TextIndex("0123456789")
  _ = index.place_anchor(5, each(Lean.all))
  outside = each(Int.min_value(), -1, 11, Int.max_value())
  expect index.next_anchor_offset(outside) is none and index.previous_anchor_offset(outside) is none
  for (first, last) in [(0, outside), (outside, 10), (6, 5)] {
    expect index.anchors_between(first, last) is none and index.count_anchors(first, last) is none
  }
}

test "ties are in the order placed, even where a removed anchor's memory is used again" {
  var index = TextIndex("abc")
  a = index.place_anchor(1)
  b = index.place_anchor(2)
  index.remove_anchor(a)
  c = index.place_anchor(1)
  index.delete(1, 2)
  expect listed(index, 1, 1) == [(b, 1), (c, 1)]
}

// The rest compares random sessions with a plain model.

data ModelAnchor { anchor: Anchor, offset: Int, lean: Lean }

// What an index should hold, with its anchors in the order placed.
data Model { text: List<u8>, anchors: List<ModelAnchor> = [] }

fn Model.replace(edit self, start: Int, end: Int, added: [u8]) {
  @text.replace_range(start, end, copy added)
  for edit one in @anchors {
    one.offset = plain.moved(one.offset, one.lean is :right, start, end, added.size)
  }
}

fn Model.offset_of(self, anchor: Anchor) -> Int? {
  @anchors.first_where(one => one.anchor == anchor)?.offset
}

// Compares each of an index's searches with one through the model's list.
fn Model.check_searches(self, index: TextIndex, first: Int, last: Int) {
  inside = @anchors.filter(one => first <= one.offset <= last).sorted_by(one => one.offset)
  expect listed(index, first, last) == inside.map(one => (one.anchor, one.offset))
  expect index.count_anchors(first, last) == inside.size

  all = @anchors.map(one => one.offset)
  expect index.next_anchor_offset(first) == all.filter(offset => offset > first).min()
  expect index.previous_anchor_offset(last) == all.filter(offset => offset < last).max()
}

type Action =
  | place
  | remove              // An anchor that's there.
  | remove_any          // Any handle that was ever given out.
  | replace_up_to(Int)  // About this many bytes, by about as many. Half of these remove nothing.
  | replace_any
  | keep_copy
  | restore

type Session {
  index: TextIndex,
  model: Model,
  kept: List<(TextIndex, Model)>,
  given: List<Anchor> = [],
}

fn Session.act(edit self, action: Action, edit rng: random.Rng) {
  size = @model.text.size
  start = rng.below(size + 1)
  match action {
    :place => @place(start, Lean.all[rng.below(2)])
    :remove => if rng.choice(@model.anchors) is some(one) { @remove(one.anchor) }
    :remove_any => if rng.choice(@given) is some(anchor) { @remove(anchor) }
    :replace_up_to(reach) => {
      end = min(start + rng.below(2) * rng.between(1, reach), size)
      @replace(start, end, rng.bytes(rng.below(reach)))
    }
    :replace_any => @replace(start, rng.between(start, size), rng.bytes(rng.below(9)))
    :keep_copy => @kept.push((@index, @model))
    :restore => {
      (kept_index, kept_model) = @kept[rng.below(@kept.size)]
      @index.restore(kept_index)
      @model = kept_model
    }
  }
}

fn Session.place(edit self, offset: Int, lean: Lean) {
  anchor = @index.place_anchor(offset, lean)
  expect not @given.has(anchor)
  @given.push(anchor)
  @model.anchors.push(ModelAnchor { anchor, offset, lean })
}

fn Session.remove(edit self, anchor: Anchor) {
  expect @index.remove_anchor(anchor) == (@model.offset_of(anchor) is not none)
  @model.anchors.retain(one => one.anchor != anchor)
}

fn Session.replace(edit self, start: Int, end: Int, added: [u8]) {
  @index.replace(start, end, added)
  @model.replace(start, end, added)
}

fn Session.check(self, edit rng: random.Rng) {
  size = @model.text.size
  expect @index.slice(0, @index.size()) == @model.text
  expect @given.all(anchor => @index.anchor_offset(anchor) == @model.offset_of(anchor))
  @model.check_searches(@index, 0, size)
  first = rng.below(size + 1)
  @model.check_searches(@index, first, rng.between(first, size))
}

// Takes 100 actions that are drawn from `choices`, and checks the index after each.
fn check_session(text: [u8], choices: [Action], edit rng: random.Rng) {
  (index, model) = (TextIndex(text), Model { text: copy text })
  var session = Session { index, model, kept: [(index, model)] }
  for _ in 0..100 {
    session.act(choices[rng.below(choices.size)], edit rng)
    session.check(edit rng)
  }

  without_anchors = TextIndex(session.model.text)
  for one in session.model.anchors {
    expect session.index.anchor_position(one.anchor) == without_anchors.position_of(one.offset)
  }
}

test "every anchor is where moving it by hand would put it" (seed: u16) {
  var rng = random.new(seed)
  reach = each(2, 30)
  text = "é\t\r\n".repeat(rng.below(reach))
  change = Action.replace_up_to(reach)
  check_session(text, [:place, :place, :place, :remove, change, change], edit rng)
}

test "however often I undo and redo, a handle names its own anchor or nothing" (seed: u16) {
  var rng = random.new(seed)
  check_session("abc", [:place, :remove_any, :replace_any, :keep_copy, :restore], edit rng)
}
