// The anchors of a text.
//
// An edit can carry an anchor that leans right past one that leans left, but two that lean the same
// way never pass each other. So the tree has all that lean left, and then all that lean right, as
// if each kind had its own copy of the text. No edit changes that order.
part proofs/spots

import ./key_tree { KeyTree, Shift }
import ./roster { Anchor, Roster, too_many_anchors }
import ./scan { Spot }
import ./summary { max_size }

// Which side of some new bytes an anchor takes, where either would do.
pub type Lean = left | right

pub data FoundAnchor { anchor: Anchor, offset: Int }

// Whether a list is by offset, with ties in the order placed, and has no anchor twice.
pub spec fn is_in_order(found: [FoundAnchor]) -> Bool {
  every k in 0..found.size {
    every j in 0..k {
      found[j].anchor != found[k].anchor
        and (found[j].offset, found[j].anchor.serial) <= (found[k].offset, found[k].anchor.serial)
    }
  }
}

pub type Anchors {
  pub readonly text_size: Int,
  roster: Roster = Roster(),
  tree: KeyTree = KeyTree(),
}

pub fn Anchors.new(text_size: Int) -> Anchors {
  proved require 0 <= text_size <= max_size

  claim result.is_sound() and result.text_size == text_size
  claim every anchor: Anchor { result.spot(anchor) is none }

  Anchors { text_size }
}

// The key of an anchor at offset 0.
inline fn Anchors.first_key(self, lean: Lean) -> Int {
  match lean {
    :left => 0
    :right => @text_size + 1
  }
}

pub fn Anchors.place(edit self, offset: Int, lean: Lean) -> Anchor {
  proved require @is_sound(), 0 <= offset <= @text_size

  claim never panics except [too_many_anchors]
  claim @is_sound() and @text_size == old @text_size
  claim result.serial == (old self).placed() and @placed() == result.serial + 1
  claim (old self).spot(result) is none
    and @spot(result) == Spot { offset, leans_right: lean is :right }
  claim every other: Anchor { other == result or @spot(other) == (old self).spot(other) }

  anchor = @roster.add()
  @tree.insert(anchor.id, @first_key(lean) + offset)
  anchor
}

pub fn Anchors.remove(edit self, anchor: Anchor) -> Bool {
  proved require @is_sound()

  claim never panics
  claim @is_sound() and @text_size == old @text_size and @placed() == (old self).placed()
  claim result == ((old self).spot(anchor) is not none) and @spot(anchor) is none
  claim if result { anchor.serial < @placed() }
  claim every other: Anchor { other == anchor or @spot(other) == (old self).spot(other) }

  if not @roster.has(anchor) { return false }
  @roster.remove(anchor)
  @tree.remove(anchor.id)
  true
}

pub fn Anchors.restore(edit self, kept: Anchors) {
  proved require @is_sound(), kept.is_sound()

  claim never panics
  claim @is_sound() and @text_size == kept.text_size
  claim @placed() == max((old self).placed(), kept.placed())
  claim every anchor: Anchor { @spot(anchor) == kept.spot(anchor) }

  @text_size = kept.text_size
  @roster.restore(kept.roster)
  @tree = kept.tree
}

pub fn Anchors.offset_of(self, anchor: Anchor) -> Int? {
  proved require @is_sound()

  claim never panics
  claim result == @spot(anchor)?.offset
  claim if result is some(offset) { 0 <= offset <= @text_size }

  if @roster.has(anchor) { @offset_at(@tree.key_of(anchor.id)) } else { none }
}

inline fn Anchors.offset_at(self, key: Int) -> Int {
  if key < @first_key(:right) { key } else { key - @first_key(:right) }
}

pub fn Anchors.between(self, first: Int, last: Int) -> List<FoundAnchor> {
  proved require @is_sound(), 0 <= first <= last <= @text_size

  claim never panics except ["deep recursion"]
  claim result.size == @tally(first, last) and is_in_order(result)
  claim every one in result {
    @spot(one.anchor)?.offset == one.offset and first <= one.offset <= last
  }

  claim every anchor: Anchor {
    if @is_between(anchor, first, last) {
      any one in result { one.anchor == anchor }
    }
  }

  right = @first_key(:right)
  entries = @tree.between(first, last) + @tree.between(right + first, right + last)
  var found = entries.map(entry => FoundAnchor {
    anchor: @roster.holder_of(entry.id),
    offset: @offset_at(entry.key),
  })

  // Ties are in no order in the tree, since an edit that joins two piles can't afford to merge
  // them.
  found.sort_by(one => (one.offset, one.anchor.serial))
  found
}

pub fn Anchors.count(self, first: Int, last: Int) -> Int {
  proved require @is_sound(), 0 <= first <= last <= @text_size

  claim never panics
  claim result == @tally(first, last)

  @count_leaning(:left, first, last) + @count_leaning(:right, first, last)
}

fn Anchors.count_leaning(self, lean: Lean, first: Int, last: Int) -> Int {
  proved require @is_sound(), 0 <= first <= last <= @text_size

  base = @first_key(lean)
  @tree.split_at(base + last + 1).below - @tree.split_at(base + first).below
}

pub fn Anchors.next_after(self, offset: Int) -> Int? {
  proved require @is_sound(), 0 <= offset <= @text_size

  claim never panics
  claim if result is some(next) { next > offset and @has_any(next, next) }
  claim not @has_any(offset + 1, (result else (@text_size + 1)) - 1)

  (left, right) = (@next_leaning(:left, offset), @next_leaning(:right, offset))
  if left is some(a) and right is some(b) { min(a, b) } else { left else right }
}

fn Anchors.next_leaning(self, lean: Lean, offset: Int) -> Int? {
  proved require @is_sound(), 0 <= offset <= @text_size

  claim never panics
  claim if result is some(next) { next > offset and @has_any(next, next) }
  claim every anchor: Anchor {
    if @spot(anchor) is some(spot)
        and spot.leans_right == (lean is :right)
        and spot.offset > offset {
      result is some(next) and next <= spot.offset
    }
  }

  base = @first_key(lean)
  key = try @tree.split_at(base + offset + 1).next
  proof @key_has_anchor(key)
  if key <= base + @text_size { key - base } else { none }
}

pub fn Anchors.last_before(self, offset: Int) -> Int? {
  proved require @is_sound(), 0 <= offset <= @text_size

  claim never panics
  claim if result is some(last) { last < offset and @has_any(last, last) }
  claim not @has_any((result else -1) + 1, offset - 1)

  (left, right) = (@last_leaning(:left, offset), @last_leaning(:right, offset))
  if left is some(a) and right is some(b) { max(a, b) } else { left else right }
}

fn Anchors.last_leaning(self, lean: Lean, offset: Int) -> Int? {
  proved require @is_sound(), 0 <= offset <= @text_size

  claim never panics
  claim if result is some(last) { last < offset and @has_any(last, last) }
  claim every anchor: Anchor {
    if @spot(anchor) is some(spot)
        and spot.leans_right == (lean is :right)
        and spot.offset < offset {
      result is some(last) and last >= spot.offset
    }
  }

  base = @first_key(lean)
  key = try @tree.split_at(base + offset).last
  proof @key_has_anchor(key)
  if key >= base { key - base } else { none }
}

// Moves the anchors for an edit that replaced the bytes from `start` up to `end` with `added`
// others.
pub inline fn Anchors.follow(edit self, start: Int, end: Int, added: Int) {
  proved require @is_sound(), 0 <= start <= end <= @text_size
  proved require 0 <= added, @text_size + added - (end - start) <= max_size

  claim never panics except ["deep recursion"]
  claim @is_sound() and @text_size == old @text_size + added - (end - start)
  claim @placed() == (old self).placed()
  claim every anchor: Anchor {
    @spot(anchor) == (old self).spot(anchor)?.moved(start, end, added)
  }

  if not @tree.is_empty() {
    // The later keys go first, since the other shift moves them all.
    @tree.shift(@shift_for(:right, start, end, added))
    @tree.shift(@shift_for(:left, start, end, added))
  }

  @text_size += added - (end - start)
}

fn Anchors.shift_for(self, lean: Lean, start: Int, end: Int, added: Int) -> Shift {
  base = @first_key(lean)
  first_moved = if start == end and lean is :right { start } else { start + 1 }
  Shift {
    start: base + first_moved,
    end: base + max(end, first_moved),
    landing: base + if lean is :right { start + added } else { start },
    growth: added - (end - start),
  }
}
