// Holds a text of any size, and converts among its byte offsets, lines and screen columns.
//
// All three count from zero. A line ends at LF or CR LF. A tab reaches to the next tab stop, a byte
// that isn't valid UTF-8 is one column wide, and any other character is as wide as
// `unicode.char_width` says.
//
// It also keeps *anchors*, which are places in the text that follow it through edits.

pub module

import ./anchors { Anchors, is_in_order }
import ./page { Layout }
import ./pool { Pool, too_many_pages }
import ./proofs/steps { jump_in_place, landing_is_stop, no_stop_inside_char }
import ./roster { too_many_anchors }
import ./scan {
  column_at, edited, first_byte, has_no_stop, is_cursor_stop, is_inside_char, is_line_end, line_at,
  stops_jump,
}
import ./summary
import ./tree { Tree }

pub type Spot = scan.Spot

pub type TabWidth = summary.TabWidth

pub data Position { line: Int, column: Int }

// An anchor's handle. One from another index names either nothing or some unrelated anchor, and so
// does one that a copy of this index gave out after it was made. To undo, use `restore`.
pub type Anchor = roster.Anchor

// It's `:left` for an anchor that stays before what's typed at it, or `:right` to go after that.
pub type Lean = anchors.Lean

// An `anchor` and its `offset`.
pub type FoundAnchor = anchors.FoundAnchor

// An edit or a new anchor named offsets that aren't a range of the text, which has `size` bytes.
pub data BadRange { start: Int, end: Int, size: Int }

BadRange is Shown {
  fn text(self) -> Text { "{@start}..{@end} isn't a range of a text of {@size} bytes" }
}

pub type TextIndex { tree: Tree, anchors: Anchors }
  claim @tree.is_sound()
  claim @anchors.is_sound() and @anchors.text_size == @tree.text().size
  // A new handle's serial is `placed()`, so none is ever given out twice.
  claim every pub method { @placed() >= (old self).placed() }
  // A handle that was given out, and names nothing now, only comes back with a copy that has it.
  claim every pub method except [restore] {
    every anchor: Anchor {
      if anchor.serial < (old self).placed() and (old self).spot(anchor) is none {
        @spot(anchor) is none
      }
    }
  }

// The text that an index holds. The claims below compare each call with a plain scan of it.
pub spec fn TextIndex.text(self) -> List<u8> { @tree.text() }

pub spec fn TextIndex.tab_width(self) -> Int { @tree.tab_width() }

pub spec fn TextIndex.last_line(self) -> Int { line_at(@text(), @text().size) }

// Where the anchor that a handle names is, if it names one.
pub spec fn TextIndex.spot(self, anchor: Anchor) -> Spot? { @anchors.spot(anchor) }

// How many anchors have ever been placed. It's the next one's serial.
pub spec fn TextIndex.placed(self) -> Int { @anchors.placed() }

pub spec fn TextIndex.has_anchor_in(self, first: Int, last: Int) -> Bool {
  any anchor: Anchor { @spot(anchor) is some(spot) and first <= spot.offset <= last }
}

// Whether it has just the anchors of `earlier`, each moved by hand for an edit.
pub spec fn TextIndex.has_moved_anchors(
  self,
  earlier: TextIndex,
  start: Int,
  end: Int,
  added: Int,
) -> Bool {
  every anchor: Anchor {
    @spot(anchor) == earlier.spot(anchor)?.moved(start, end, added)
  }
}

// Indexes a copy of `text`, which may be any bytes.
pub fn TextIndex.new(text: [u8], tab_width: TabWidth = 8) -> TextIndex {
  claim result.text() == text and result.tab_width() == tab_width
  claim every anchor: Anchor { result.spot(anchor) is none }
  claim never panics except [too_many_pages]
  claim terminates

  TextIndex { tree: Tree(text, Layout { tab_width }), anchors: Anchors(text.size) }
}

// The length of the text in bytes.
pub fn TextIndex.size(self) -> Int {
  claim result == @text().size
  claim never panics
  claim terminates

  @tree.size()
}

// One more than the number of newlines, since a cursor can stand after the last one.
pub fn TextIndex.line_count(self) -> Int {
  claim result == @last_line() + 1
  claim never panics
  claim terminates

  @tree.newlines() + 1
}

// Returns the line and column of an offset, or none unless it's from 0 to `size()`. An offset
// inside a character has that character's position.
pub fn TextIndex.position_of(self, offset: Int) -> Position? {
  claim (result is not none) == (0 <= offset <= @text().size)
  claim if result is some(position) {
    position.line == line_at(@text(), first_byte(@text(), offset))
      and position.column == column_at(@text(), first_byte(@text(), offset), @tab_width())
  }

  claim Pool.page.calls.size <= 1
  claim never panics
  claim terminates

  if not @has_range(offset, offset) { return none }
  cursor = @tree.cursor_at(offset)
  Position { line: cursor.line, column: cursor.column }
}

// Returns the offset of the character that covers a position on screen, so a column inside a tab or
// a wide character gives its start. A column past the end of the line gives `line_end`. Returns
// none if there's no such line, or the column is negative.
pub fn TextIndex.offset_of(self, position: Position) -> Int? {
  claim (result is not none) == (0 <= position.line <= @last_line() and position.column >= 0)

  // It's the first offset where a scan would stop.
  claim if result is some(offset) {
    stops_jump(@text(), offset, position.line, position.column, @tab_width())
      and every earlier in 0..offset {
        not stops_jump(@text(), earlier, position.line, position.column, @tab_width())
      }
  }

  // The cursor is never left on another line, inside a character, or between a CR and its LF.
  claim if result is some(offset) {
    line_at(@text(), offset) == position.line
      and not is_inside_char(@text(), offset)
      and not (@text().get(offset - 1) == '\r' and @text().get(offset) == '\n')
  }

  claim Pool.page.calls.size <= 2
  claim never panics
  claim terminates

  if not @has_line(position.line) or position.column < 0 { return none }
  @tree.offset_at(position.line, position.column)
}

// Returns the offset of a line's first byte, or none if there's no such line. It's before column
// 0's offset if the line begins with characters that have no width.
pub fn TextIndex.line_start(self, line: Int) -> Int? {
  claim (result is not none) == (0 <= line <= @last_line())
  claim if result is some(offset) {
    0 <= offset <= @text().size
      and line_at(@text(), offset) == line
      and every earlier in 0..offset { line_at(@text(), earlier) != line }
  }

  claim Pool.page.calls.size <= 1
  claim never panics
  claim terminates

  if @has_line(line) { @tree.line_start(line) } else { none }
}

// Returns the offset of a line's LF or CR LF, or `size()` for the last line. Returns none if
// there's no such line.
pub fn TextIndex.line_end(self, line: Int) -> Int? {
  claim (result is not none) == (0 <= line <= @last_line())
  claim if result is some(offset) {
    0 <= offset <= @text().size
      and line_at(@text(), offset) == line
      and is_line_end(@text(), offset)
      and every earlier in 0..offset {
        line_at(@text(), earlier) != line or not is_line_end(@text(), earlier)
      }
  }

  claim Pool.page.calls.size <= 3
  claim never panics
  claim terminates

  if @has_line(line) { @tree.line_end(line) } else { none }
}

// Returns where the right arrow goes, which is the nearest offset strictly after `offset` where a
// jump can land. Returns none if there's no such place, or `offset` is outside the text.
pub fn TextIndex.step_right(self, offset: Int) -> Int? {
  claim (result is not none) == (0 <= offset < @text().size)
  claim if result is some(stop) {
    stop > offset and is_cursor_stop(@text(), stop) and has_no_stop(@text(), offset + 1, stop)
  }

  claim never panics
  claim terminates

  if @has_range(offset, offset) { @tree.step_right(offset) } else { none }
}

// Returns where the left arrow goes, which is the nearest offset strictly before `offset` where a
// jump can land. Returns none if there's no such place, or `offset` is outside the text.
pub fn TextIndex.step_left(self, offset: Int) -> Int? {
  claim (result is not none)
    == (0 <= offset <= @text().size and not has_no_stop(@text(), 0, offset))
  claim if result is some(stop) {
    stop < offset and is_cursor_stop(@text(), stop) and has_no_stop(@text(), stop + 1, offset)
  }

  claim never panics
  claim terminates

  if @has_range(offset, offset) { @tree.step_left(offset) } else { none }
}

// From where the cursor can stop, a step the other way undoes a step.
pub proof fn TextIndex.steps_come_back(self, offset: Int) {
  require is_cursor_stop(@text(), offset)

  claim if @step_right(offset) is some(stop) { @step_left(stop) == offset }
  claim if @step_left(offset) is some(stop) { @step_right(stop) == offset }
}

// Steps and jumps agree on where the cursor can be, so the arrows never leave it inside a character
// or a CR LF, and can reach any place that a jump can.
pub proof fn TextIndex.stops_are_landings(self, offset: Int, position: Position) {
  claim if @offset_of(position) == offset { is_cursor_stop(@text(), offset) }
  claim if is_cursor_stop(@text(), offset) and @position_of(offset) == position {
    @offset_of(position) == offset
  }

  if @offset_of(position) is some(landing) {
    landing_is_stop(@text(), landing, position.line, position.column, @tab_width())
    if is_cursor_stop(@text(), offset) and @position_of(offset) == position {
      no_stop_inside_char(@text(), offset)
      jump_in_place(@text(), offset, landing, @tab_width())
    }
  }
}

// Copies the bytes from `start` up to `end`, or returns none if that isn't a range of the text.
pub fn TextIndex.slice(self, start: Int, end: Int) -> List<u8>? {
  claim (result is not none) == (0 <= start <= end <= @text().size)
  claim if result is some(bytes) { bytes == @text()[start..end] }
  claim never panics
  claim terminates

  if @has_range(start, end) { @tree.bytes(start, end) } else { none }
}

// Replaces the bytes from `start` up to `end`. Either may be inside a character, so a file can be
// appended in pieces of any size.
//
// An anchor at the start of what's removed stays, and one at its end goes after the new bytes. One
// that's strictly inside, or at an edit that removes nothing, goes to the side that it leans to.
pub fn TextIndex.replace(edit self, start: Int, end: Int, bytes: [u8]) fails BadRange {
  claim fails == not (0 <= start <= end <= (old self).size())
  claim if fails { identical(self, old self) }
  claim if succeeds { @text() == edited((old self).text(), start, end, bytes) }
  claim if succeeds { @has_moved_anchors(old self, start, end, bytes.size) }
  claim @tab_width() == (old self).tab_width()
  claim never panics except [too_many_pages, "deep recursion"]
  claim terminates

  if not @has_range(start, end) { fail BadRange { start, end, size: @size() } }
  @tree.replace(start, end, bytes)
  @anchors.follow(start, end, bytes.size)
}

pub fn TextIndex.insert(edit self, offset: Int, bytes: [u8]) fails BadRange {
  claim fails == not (0 <= offset <= (old self).size())
  claim if fails { identical(self, old self) }
  claim if succeeds { @text() == edited((old self).text(), offset, offset, bytes) }
  claim if succeeds { @has_moved_anchors(old self, offset, offset, bytes.size) }
  claim @tab_width() == (old self).tab_width()
  claim never panics except [too_many_pages, "deep recursion"]
  claim terminates

  @replace(offset, offset, bytes)
}

pub fn TextIndex.delete(edit self, start: Int, end: Int) fails BadRange {
  claim fails == not (0 <= start <= end <= (old self).size())
  claim if fails { identical(self, old self) }
  claim if succeeds { @text() == edited((old self).text(), start, end, []) }
  claim if succeeds { @has_moved_anchors(old self, start, end, 0) }
  claim @tab_width() == (old self).tab_width()
  claim never panics except [too_many_pages, "deep recursion"]
  claim terminates

  @replace(start, end, [])
}

// Takes the index to a copy that was kept of it, earlier or later, for undo and redo. Its text
// and anchors are then the copy's, and any other handle that it has given out names nothing. Unlike
// overwriting it with the copy, this never lets it give out the same handle twice.
pub fn TextIndex.restore(edit self, kept: TextIndex) {
  claim @text() == kept.text() and @tab_width() == kept.tab_width()
  claim every anchor: Anchor { @spot(anchor) == kept.spot(anchor) }
  claim @placed() == max((old self).placed(), kept.placed())
  claim never panics
  claim terminates

  @tree.restore(kept.tree)
  @anchors.restore(kept.anchors)
}

// Places an anchor at any offset from 0 to `size()`, even inside a character.
pub fn TextIndex.place_anchor(edit self, offset: Int, lean: Lean = :left) -> Anchor fails BadRange {
  claim fails == not (0 <= offset <= (old self).size())
  claim if fails { identical(self, old self) }
  claim if succeeds {
    (old self).spot(result) is none
      and @spot(result) == Spot { offset, leans_right: lean is :right }
      and every other: Anchor { other == result or @spot(other) == (old self).spot(other) }
  }

  claim if succeeds {
    result.serial == (old self).placed() and @placed() == result.serial + 1
  }

  claim @text() == (old self).text() and @tab_width() == (old self).tab_width()
  claim never panics except [too_many_anchors]
  claim terminates

  if not @has_range(offset, offset) { fail BadRange { start: offset, end: offset, size: @size() } }
  @anchors.place(offset, lean)
}

// Removes an anchor, and returns whether it was there. Its handle never names another, and only
// `restore` can bring it back.
pub fn TextIndex.remove_anchor(edit self, anchor: Anchor) -> ignorable Bool {
  claim result == ((old self).spot(anchor) is not none) and @spot(anchor) is none
  claim if result { anchor.serial < @placed() }
  claim every other: Anchor { other == anchor or @spot(other) == (old self).spot(other) }
  claim @text() == (old self).text() and @tab_width() == (old self).tab_width()
  claim never panics
  claim terminates

  @anchors.remove(anchor)
}

// Returns where an anchor is now, or none if it has been removed.
pub fn TextIndex.anchor_offset(self, anchor: Anchor) -> Int? {
  claim result == @spot(anchor)?.offset
  claim if result is some(offset) { 0 <= offset <= @text().size }
  claim never panics
  claim terminates

  @anchors.offset_of(anchor)
}

// Returns the position of an anchor's offset, or none if it has been removed.
pub fn TextIndex.anchor_position(self, anchor: Anchor) -> Position? {
  claim (result is not none) == (@spot(anchor) is not none)
  claim if @anchor_offset(anchor) is some(offset) { result == @position_of(offset) }
  claim never panics
  claim terminates

  @position_of(try @anchor_offset(anchor))
}

// Lists the anchors from `first` to `last`, including both. They come by offset, and ties in the
// order that they were placed. Returns none if that isn't a range of the text.
pub fn TextIndex.anchors_between(self, first: Int, last: Int) -> List<FoundAnchor>? {
  claim (result is not none) == (0 <= first <= last <= @text().size)
  claim if result is some(found) {
    is_in_order(found)
      and (every one in found {
        @spot(one.anchor)?.offset == one.offset and first <= one.offset <= last
      })
      and every anchor: Anchor {
        if @spot(anchor) is some(spot) and first <= spot.offset <= last {
          any one in found { one.anchor == anchor }
        }
      }
  }

  claim result?.size == @count_anchors(first, last)
  claim never panics except ["deep recursion"]
  claim terminates

  if @has_range(first, last) { @anchors.between(first, last) } else { none }
}

// Counts the anchors that `anchors_between` would list, without visiting them.
pub fn TextIndex.count_anchors(self, first: Int, last: Int) -> Int? {
  // The last claim of `anchors_between` says what the count is.
  claim (result is not none) == (0 <= first <= last <= @text().size)
  claim never panics
  claim terminates

  if @has_range(first, last) { @anchors.count(first, last) } else { none }
}

// Returns the nearest offset strictly after `offset` that has an anchor. Returns none if there's no
// such anchor, or `offset` is outside the text.
pub fn TextIndex.next_anchor_offset(self, offset: Int) -> Int? {
  claim (result is not none)
    == (0 <= offset <= @text().size and @has_anchor_in(offset + 1, @text().size))
  claim if result is some(next) {
    next > offset and @has_anchor_in(next, next) and not @has_anchor_in(offset + 1, next - 1)
  }

  claim never panics
  claim terminates

  if @has_range(offset, offset) { @anchors.next_after(offset) } else { none }
}

// Returns the nearest offset strictly before `offset` that has an anchor. Returns none if there's
// no such anchor, or `offset` is outside the text.
pub fn TextIndex.previous_anchor_offset(self, offset: Int) -> Int? {
  claim (result is not none) == (0 <= offset <= @text().size and @has_anchor_in(0, offset - 1))
  claim if result is some(last) {
    last < offset and @has_anchor_in(last, last) and not @has_anchor_in(last + 1, offset - 1)
  }

  claim never panics
  claim terminates

  if @has_range(offset, offset) { @anchors.last_before(offset) } else { none }
}

fn TextIndex.has_line(self, line: Int) -> Bool { 0 <= line <= @tree.newlines() }

fn TextIndex.has_range(self, start: Int, end: Int) -> Bool { 0 <= start <= end <= @size() }
