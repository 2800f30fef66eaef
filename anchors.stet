// The anchors of a text.
//
// An edit can carry an anchor that leans right past one that leans left, but two that lean the same
// way never pass each other. So the tree has all that lean left, and then all that lean right, as
// if each kind had its own copy of the text. No edit changes that order.

import ./key_tree { KeyTree, Shift }
import ./roster { Anchor, Roster }

// Which side of some new bytes an anchor takes, where either would do.
pub type Lean = left | right

pub data FoundAnchor { anchor: Anchor, offset: Int }

pub type Anchors {
  pub readonly text_size: Int,
  roster: Roster = Roster(),
  tree: KeyTree = KeyTree(),
}

pub fn Anchors.new(text_size: Int) -> Anchors { Anchors { text_size } }

// The key of an anchor at offset 0.
inline fn Anchors.first_key(self, lean: Lean) -> Int {
  match lean {
    :left => 0
    :right => @text_size + 1
  }
}

pub fn Anchors.place(edit self, offset: Int, lean: Lean) -> Anchor {
  anchor = @roster.add()
  @tree.insert(anchor.id, @first_key(lean) + offset)
  anchor
}

pub fn Anchors.remove(edit self, anchor: Anchor) -> Bool {
  if not @roster.has(anchor) { return false }
  @roster.remove(anchor)
  @tree.remove(anchor.id)
  true
}

pub fn Anchors.offset_of(self, anchor: Anchor) -> Int? {
  if @roster.has(anchor) { @offset_at(@tree.key_of(anchor.id)) } else { none }
}

inline fn Anchors.offset_at(self, key: Int) -> Int {
  if key < @first_key(:right) { key } else { key - @first_key(:right) }
}

pub fn Anchors.between(self, first: Int, last: Int) -> List<FoundAnchor> {
  right = @first_key(:right)
  entries = @tree.between(first, last) + @tree.between(right + first, right + last)
  var found = entries.map(entry => FoundAnchor {
    anchor: @roster.holder_of(entry.id),
    offset: @offset_at(entry.key),
  })

  // Ties are in no order in the tree, since an edit that joins two piles can't afford to merge
  // them.
  found.sort_by(one => (one.offset, one.anchor.serial))
  found
}

pub fn Anchors.count(self, first: Int, last: Int) -> Int {
  @count_leaning(:left, first, last) + @count_leaning(:right, first, last)
}

fn Anchors.count_leaning(self, lean: Lean, first: Int, last: Int) -> Int {
  base = @first_key(lean)
  @tree.split_at(base + last + 1).below - @tree.split_at(base + first).below
}

pub fn Anchors.next_after(self, offset: Int) -> Int? {
  (left, right) = (@next_leaning(:left, offset), @next_leaning(:right, offset))
  if left is some(a) and right is some(b) { min(a, b) } else { left else right }
}

fn Anchors.next_leaning(self, lean: Lean, offset: Int) -> Int? {
  base = @first_key(lean)
  key = try @tree.split_at(base + offset + 1).next
  if key <= base + @text_size { key - base } else { none }
}

pub fn Anchors.last_before(self, offset: Int) -> Int? {
  (left, right) = (@last_leaning(:left, offset), @last_leaning(:right, offset))
  if left is some(a) and right is some(b) { max(a, b) } else { left else right }
}

fn Anchors.last_leaning(self, lean: Lean, offset: Int) -> Int? {
  base = @first_key(lean)
  key = try @tree.split_at(base + offset).last
  if key >= base { key - base } else { none }
}

// Moves the anchors for an edit that replaced the bytes from `start` up to `end` with `added`
// others.
pub inline fn Anchors.follow(edit self, start: Int, end: Int, added: Int) {
  if not @tree.is_empty() {
    // The later keys go first, since the other shift moves them all.
    @tree.shift(@shift_for(:right, start, end, added))
    @tree.shift(@shift_for(:left, start, end, added))
  }

  @text_size += added - (end - start)
}

fn Anchors.shift_for(self, lean: Lean, start: Int, end: Int, added: Int) -> Shift {
  base = @first_key(lean)
  first_moved = if start == end and lean is :right { start } else { start + 1 }
  Shift {
    start: base + first_moved,
    end: base + max(end, first_moved),
    landing: base + if lean is :right { start + added } else { start },
    growth: added - (end - start),
  }
}
