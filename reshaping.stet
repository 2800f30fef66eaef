// Edits that add or remove pages. Each branch on the way down gives up its children from the edit
// onward, and is refilled with those that come back.
part of tree

// Replaces a range, and reshapes the tree around it.
fn Tree.splice(edit self, start: Int, end: Int, bytes: [u8]) {
  top = replace(edit @root, empty_node())
  row = spliced(:node(top), start, end, bytes, edit @pool)
  @root = root_of(row, edit @pool)
}

// A child that's been taken out of its parent. Its summary comes with it, so that moving it doesn't
// mean reading it.
type Part { summary: Summary, child: Child }

fn parts_of(leaves: [Leaf]) -> List<Part> {
  leaves.map(leaf => Part { summary: leaf.summary, child: :page(leaf.page) })
}

// Replaces a range of a child's text, and returns the children that take its place.
fn spliced(take child: Child, start: Int, end: Int, bytes: [u8], edit pool: Pool) -> List<Part> {
  if child is :page(leaf) { return parts_of(pool.splice(leaf, start, end, bytes)) }

  layout = pool.layout
  (first, first_start, first_end) = child.part_at(start)
  (last, last_start, _) = child.part_at(max(end - 1, start))
  after = child.take_parts(last + 1, layout)
  var touched = child.take_parts(first, layout)

  // The parts before the edit stay where they are, apart from one that it may merge with.
  var row = child.take_parts(max(first - 1, 0), layout)
  (head, tail) = (touched.remove(0), touched.pop())
  for part in touched { release(part.child, edit pool) }

  head_end = min(end, first_end) - first_start

  // allow(may-not-terminate): it only recurses to the level below, so the height bounds it.
  new_head = spliced(head.child, start - first_start, head_end, bytes, edit pool)
  join(edit row, new_head, edit pool)
  if take tail is some(part) {
    new_tail = spliced(part.child, 0, end - last_start, [], edit pool)
    join(edit row, new_tail, edit pool)
  }

  join(edit row, after, edit pool)
  refilled(child, row, layout)
}

// Gives up all the pages below a child, without reading them.
fn release(child: Child, edit pool: Pool) {
  match child {
    :page(leaf) => pool.release(leaf)
    :shelf(shelf) => for leaf in shelf.pages[..shelf.ruler.count] { pool.release(leaf) }
    :node(node) => for lower in node.children { release(lower, edit pool) }
  }
}

// Puts one row of siblings after another, and merges the two that meet if they fit in one.
fn join(edit row: List<Part>, take more: List<Part>, edit pool: Pool) {
  if row.last() is some(left)
      and more.first() is some(right)
      and fit_in_one(left, right, pool.layout) {
    // allow(may-not-terminate): it only recurses to the level below, so the height bounds it.
    both = merged(row.remove(row.size - 1).child, more.remove(0).child, edit pool)
    row.append(both)
  }

  row.append(more)
}

fn fit_in_one(left: Part, right: Part, layout: Layout) -> Bool {
  if left.child is :page(_) {
    return left.summary.size + right.summary.size <= layout.page_size()
  }

  left.child.count() + right.child.count() <= left.child.fanout(layout)
}

fn merged(take left: Child, take right: Child, edit pool: Pool) -> List<Part> {
  if left is :page(first) and right is :page(second) { return parts_of(pool.merge(first, second)) }

  layout = pool.layout
  var row = left.take_parts(left.count() - 1, layout)
  join(edit row, right.take_parts(0, layout), edit pool)
  refilled(left, row, layout)
}

// Adds parts to a branch. Returns it, unless it's empty, and new branches for those that don't fit.
fn refilled(take branch: Child, take parts: List<Part>, layout: Layout) -> List<Part> {
  // A branch may grow a little past its first size, so that most pastes don't split it.
  fanout = branch.fanout(layout)
  has_room = branch.count() + parts.size <= fanout + fanout / 8
  var row = List<Part>()
  for part in take parts {
    if not has_room and branch.count() >= fanout {
      full = replace(edit branch, empty_parent_of(part.child))
      row.push(Part { summary: full.summary(layout), child: full })
    }

    branch.push(part, layout)
  }

  if branch.count() > 0 {
    row.push(Part { summary: branch.summary(layout), child: branch })
  }

  row
}

// Returns the lowest node that can be above a whole row.
fn root_of(take row: List<Part>, edit pool: Pool) -> Box<Node> {
  if row.is_empty() { row = parts_of(pool.add(Pieces {})) }
  while row.size > 1 or row[0].child is not :node(_) {
    parent = empty_parent_of(row[0].child)
    row = refilled(parent, row, pool.layout)
  }

  while edit row[0].child is :node(node) and node.children is [:node(_)] {
    row = row[0].child.take_parts(0, pool.layout)
  }

  :node(root) = take row.remove(0).child else panic("both loops end at a node")
  root
}

fn empty_node() -> Box<Node> { Box.of(Node { ruler: Ruler(), children: [] }) }

fn empty_parent_of(child: Child) -> Child {
  if child is not :page(_) { return :node(empty_node()) }
  :shelf(Box.of(Shelf { ruler: Ruler(), pages: [Handle {}; 64] }))
}

// The rest of these treat the two kinds of branch alike.

// Returns how many children a new branch gets. With very wide tabs a shelf gets fewer, so that its
// columns still fit in 32 bits.
fn Child.fanout(self, layout: Layout) -> Int {
  if self is not :shelf(_) { return layout.fanout }
  widest_page = (layout.page_size() + layout.slack()) * layout.tab_width
  min(layout.fanout, Int(i32.max_value()) / widest_page * 8 / 9)
}

inline fn Child.count(self) -> Int {
  match self {
    :page(_) => panic("a page isn't a branch")
    :shelf(shelf) => shelf.ruler.count
    :node(node) => node.ruler.count
  }
}

fn Child.summary(self, layout: Layout) -> Summary {
  match self {
    :page(_) => panic("a page isn't a branch")
    :shelf(shelf) => shelf.ruler.summary(layout.tab_width)
    :node(node) => node.ruler.summary(layout.tab_width)
  }
}

// Returns the index of the part that holds the byte at `offset`, and where that starts and ends.
simd fn Child.part_at(self, offset: Int) -> (Int, Int, Int) {
  match self {
    :page(_) => panic("a page isn't a branch")
    :shelf(shelf) => span_at(shelf.ruler, offset)
    :node(node) => span_at(node.ruler, offset)
  }
}

inline fn span_at<T: Tally + Number>(row: Ruler<T, T, 64>, offset: Int) -> (Int, Int, Int) {
  index = row.part_at_offset(offset)
  (index, row.offset(index), row.offset(index + 1))
}

// Takes out the parts after the first `kept`.
simd fn Child.take_parts(edit self, kept: Int, layout: Layout) -> List<Part> {
  var parts = List<Part>()
  parts.reserve(@count() - kept)
  match edit self {
    :page(_) => panic("a page isn't a branch")
    :shelf(shelf) => {
      for index in kept..shelf.ruler.count {
        parts.push(Part {
          summary: shelf.ruler.part(index, layout.tab_width),
          child: :page(shelf.pages[index]),
        })
      }

      shelf.ruler.truncate(kept, proof_only(layout.tab_width))
    }
    :node(node) => {
      for child in take node.children.split_off(kept) {
        parts.push(Part { summary: node.ruler.part(kept + parts.size, layout.tab_width), child })
      }

      node.ruler.truncate(kept, proof_only(layout.tab_width))
    }
  }

  parts
}

inline fn Child.push(edit self, take part: Part, layout: Layout) {
  match edit self {
    :page(_) => panic("a page isn't a branch")
    :shelf(shelf) => {
      :page(leaf) = part.child else panic("a shelf holds pages")
      shelf.pages[shelf.ruler.count] = leaf
      shelf.ruler.push(part.summary, layout.tab_width)
    }
    :node(node) => {
      node.ruler.push(part.summary, layout.tab_width)
      node.children.push(part.child)
    }
  }
}
