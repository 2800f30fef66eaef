// What's below a branch, and what it means for one to be sound.
part of tree

// A node's height, which only the proofs keep. A page's is 0, and a shelf's is 1.
spec data Height { levels: Int }

spec fn Branch.height(self) -> Int {
  match self {
    :shelf(_) => 1
    :node(node) => node.height.levels
  }
}

spec fn Child.height(self) -> Int {
  if self is :branch(branch) { branch.height() } else { 0 }
}

spec fn Shelf.held(self) -> List<PageRef> { @pages[..@ruler.count.clamp(0, 64)] }

spec fn Shelf.children(self) -> List<Child> { @held().map(leaf => Child.page(leaf)) }

spec fn Node.children(self) -> List<Child> { @branches.map(lower => Child.branch(lower)) }

spec fn Branch.children(self) -> List<Child> {
  match self {
    :shelf(shelf) => shelf.children()
    :node(node) => node.children()
  }
}

spec fn Child.children(self) -> List<Child> {
  if self is :branch(branch) { branch.children() } else { [] }
}

// All the pages below a branch, in order.
spec fn Branch.pages(self) -> List<PageRef> {
  opaque

  match self {
    :shelf(shelf) => shelf.held()
    :node(node) => node.branches.flat_map(lower => lower.pages())
  }
}

spec fn Child.pages(self) -> List<PageRef> {
  match self {
    :page(leaf) => [leaf]
    :branch(branch) => branch.pages()
  }
}

spec fn pages_under(children: [Child]) -> List<PageRef> {
  opaque

  claim children.size > 0 or result.size == 0

  children.flat_map(lower => lower.pages())
}

spec fn children_of(row: [Part]) -> List<Child> { row.map(part => part.child) }

spec fn pages_in(row: [Part]) -> List<PageRef> { pages_under(children_of(row)) }

// The most children that a branch has room for. A shelf's columns have to fit in 32 bits, even if
// each of its pages is full of tabs.
spec fn room_at(height: Int, layout: Layout) -> Int {
  if height != 1 { return 63 }
  min(
    63,
    Int(i32.max_value()) / max(widest(layout.page_size() + layout.slack(), layout.tab_width), 1),
  )
}

spec fn Shelf.is_sound(self, layout: Layout) -> Bool {
  @ruler.is_sound(layout.tab_width)
    and @ruler.count <= room_at(1, layout)
    and every k in 0..@ruler.count {
      @pages[k].fits(layout) and @ruler.parts[k] == @pages[k].stretch(layout.tab_width)
    }
}

spec fn Node.is_sound(self, layout: Layout) -> Bool {
  decreases (max(@height.levels, 0), 0)

  @ruler.is_sound(layout.tab_width)
    and @ruler.count == @branches.size
    and @height.levels >= 2
    and every k in 0..@branches.size {
      @branches[k].height() == @height.levels - 1
        and @branches[k].is_sound(layout)
        and @branches[k].pages().size > 0
        and @ruler.parts[k] == summed(@branches[k].pages(), layout.tab_width)
    }
}

// Whether each ruler at or below a branch has its children's summaries, and its pages are all at
// one depth.
spec fn Branch.is_sound(self, layout: Layout) -> Bool {
  decreases (max(@height(), 0), 1)

  match self {
    :shelf(shelf) => shelf.is_sound(layout)
    :node(node) => node.is_sound(layout)
  }
}

spec fn Child.is_sound(self, layout: Layout) -> Bool {
  match self {
    :page(leaf) => leaf.fits(layout)
    :branch(branch) => branch.is_sound(layout)
  }
}

spec fn Branch.is_part(self, height: Int, layout: Layout) -> Bool {
  @height() == height and @is_sound(layout) and @pages().size > 0
}

spec fn Child.is_part(self, height: Int, layout: Layout) -> Bool {
  @height() == height and @is_sound(layout) and @pages().size > 0
}

spec fn Part.is_sound(self, height: Int, layout: Layout) -> Bool {
  @child.is_part(height, layout)
    and @summary.sums_up(summed(@child.pages(), layout.tab_width), layout.tab_width)
}

spec fn are_parts(row: [Part], height: Int, layout: Layout) -> Bool {
  every k in 0..row.size { row[k].is_sound(height, layout) }
}

spec fn height_of(row: [Part]) -> Int {
  if row.size > 0 { row[0].child.height() } else { 0 }
}

// A node or a shelf, apart from how it's stored.
spec data Outline { row: Row, children: List<Child>, height: Int }

spec fn Node.outline(self, layout: Layout) -> Outline {
  Outline { row: @ruler.row(layout.tab_width), children: @children(), height: @height.levels }
}

spec fn Shelf.outline(self, layout: Layout) -> Outline {
  Outline { row: @ruler.row(layout.tab_width), children: @children(), height: 1 }
}

spec fn Branch.outline(self, layout: Layout) -> Outline {
  match self {
    :shelf(shelf) => shelf.outline(layout)
    :node(node) => node.outline(layout)
  }
}

spec fn Outline.is_sound(self, layout: Layout) -> Bool {
  @row.tab_width == layout.tab_width
    and @row.is_possible()
    and @row.parts.size == @children.size
    and every k in 0..@children.size {
      @children[k].is_part(@height - 1, layout)
        and @row.parts[k] == summed(@children[k].pages(), layout.tab_width)
    }
}

proof fn children_join(a: [Child], b: [Child]) {
  claim pages_under(a + b) == pages_under(a) + pages_under(b)
}

proof fn children_split(children: [Child], cut: Int) {
  require 0 <= cut <= children.size

  claim pages_under(children) == pages_under(children[..cut]) + pages_under(children[cut..])
}

proof fn around_child(children: [Child], index: Int) {
  require 0 <= index < children.size

  spec (before, after) = (pages_under(children[..index]), pages_under(children[index + 1..]))

  claim pages_under(children[..index + 1]) == before + children[index].pages()
  claim pages_under(children[index..]) == children[index].pages() + after
  claim pages_under(children) == before + children[index].pages() + after
}

proof fn rows_join(a: [Part], b: [Part]) {
  claim pages_in(a + b) == pages_in(a) + pages_in(b)

  prove children_of(a + b) == children_of(a) + children_of(b)
}

proof fn one_part(part: Part) { claim pages_in([part]) == part.child.pages() }

proof fn around_part(row: [Part], index: Int) {
  require 0 <= index < row.size

  spec (before, after) = (pages_in(row[..index]), pages_in(row[index + 1..]))

  claim pages_in(row[..index + 1]) == before + row[index].child.pages()
  claim pages_in(row[index..]) == row[index].child.pages() + after
  claim pages_in(row) == before + row[index].child.pages() + after

  children = children_of(row)
  prove children_of(row[..index]) == children[..index]
    and children_of(row[index..]) == children[index..]
  around_child(children, index)
}

proof fn pages_as_children(pages: [PageRef], children: [Child]) {
  require children.size == pages.size,
    every k in 0..pages.size { children[k] == Child.page(pages[k]) }
  decreases pages.size

  claim pages_under(children) == pages

  if pages.size > 0 {
    last = pages.size - 1
    pages_as_children(pages[..last], children[..last])
  }
}

proof fn branches_as_children(branches: [Branch], children: [Child]) {
  require children.size == branches.size,
    every k in 0..branches.size { children[k] == Child.branch(branches[k]) }
  decreases branches.size

  claim pages_under(children) == branches.flat_map(lower => lower.pages())

  if branches.size > 0 {
    last = branches.size - 1
    branches_as_children(branches[..last], children[..last])
  }
}

proof fn pages_are_below(branch: Branch) {
  claim branch.pages() == pages_under(branch.children())

  match branch {
    :shelf(shelf) => pages_as_children(shelf.held(), shelf.children())
    :node(node) => branches_as_children(node.branches, node.children())
  }
}

proof fn Shelf.is_outlined(self, layout: Layout) {
  require @is_sound(layout)

  claim @outline(layout).is_sound(layout) and pages_under(@children()) == @held()

  pages_as_children(@held(), @children())
}

proof fn Branch.is_outlined(self, layout: Layout) {
  require @is_sound(layout)

  spec outline = @outline(layout)

  claim outline.is_sound(layout)
    and outline.children == @children()
    and outline.height == @height() >= 1
  claim @pages() == pages_under(@children()) and (@pages().size > 0) == (@children().size > 0)
  claim outline.row.total() == summed(@pages(), layout.tab_width)
    and @children().size <= room_at(@height(), layout)

  pages_are_below(self)
  if self is :shelf(shelf) { shelf.is_outlined(layout) }
  outline.marks_are_summed(outline.children.size, layout)
}

// Each mark is the sum of the pages before it.
proof fn Outline.marks_are_summed(self, index: Int, layout: Layout) {
  require @is_sound(layout), 0 <= index <= @children.size
  decreases index

  claim @row.up_to(index) == summed(pages_under(@children[..index]), layout.tab_width)

  if index > 0 {
    @marks_are_summed(index - 1, layout)
    around_child(@children, index - 1)
    sums_join(pages_under(@children[..index - 1]), @children[index - 1].pages(), layout.tab_width)
  }
}

// Whether `parts` are the children from `start` up to `end`, with their summaries.
spec fn Outline.has_given(self, parts: [Part], start: Int, end: Int) -> Bool {
  0 <= start <= end <= min(@children.size, @row.parts.size)
    and parts.size == end - start
    and every k in 0..parts.size {
      parts[k].child == @children[start + k]
        and parts[k].summary.sums_up(@row.parts[start + k], @row.tab_width)
    }
}

// Whether a child holds the byte at `offset`, or else is the last.
spec fn Outline.has_byte_in(self, index: Int, offset: Int) -> Bool {
  0 <= index < @children.size
    and @row.up_to(index).size <= offset
    and (index == @children.size - 1 or offset < @row.up_to(index + 1).size)
}

// A range begins in the child that has its first byte, and ends in the one that has its last.
proof fn Branch.range_is_found(self, start: Int, end: Int, first: Int, last: Int, layout: Layout) {
  require @is_sound(layout), 0 <= start <= end <= size_of(@pages())
  require @outline(layout).has_byte_in(first, start),
    @outline(layout).has_byte_in(last, max(end - 1, start))

  spec lower = @children()
  spec base = size_of(pages_under(lower[..first]))

  claim 0 <= first <= last < lower.size
  claim @pages()
    == pages_under(lower[..first])
      + pages_under(lower[first..last + 1])
      + pages_under(lower[last + 1..])
  claim size_of(pages_under(lower[..last]))
    == base + size_of(pages_under(lower[first..last]))
    <= end
  claim base <= start <= base + size_of(lower[first].pages())
  claim end <= base + size_of(pages_under(lower[first..last + 1])) <= max_size

  outline = @outline(layout)
  @is_outlined(layout)
  if last < first { marks_rise(outline.row, last + 1, first, 0) }
  marks_rise(outline.row, last + 1, lower.size, 0)
  mark_steps(outline.row, first)
  outline.marks_are_summed(first, layout)
  outline.marks_are_summed(last, layout)
  outline.marks_are_summed(last + 1, layout)
  children_split(lower, last + 1)
  prove lower[..last + 1] == lower[..first] + lower[first..last + 1]
  children_join(lower[..first], lower[first..last + 1])
  children_join(lower[..first], lower[first..last])
  texts_join(pages_under(lower[..first]), pages_under(lower[first..last + 1]))
  texts_join(pages_under(lower[..first]), pages_under(lower[first..last]))
}

// A shelf's 32-bit totals are wide enough for any pages that it has room for.
proof fn shelf_can_hold(ruler: Ruler<i32, i32, 64>, pages: [PageRef], layout: Layout) {
  require pages.size <= room_at(1, layout), every k in 0..pages.size { pages[k].fits(layout) }

  claim ruler.can_hold(size_of(pages), layout.tab_width)

  most = layout.page_size() + layout.slack()
  pages_are_bounded(pages, most)
  at_most_the_quotient(pages.size, widest(most, layout.tab_width), Int(i32.max_value()))
}

proof fn at_most_the_quotient(count: Int, each: Int, total: Int) {
  require each >= 1, total >= 0, 0 <= count <= total / each

  claim count * each <= total
}

// Whether a pool has the pages `now` in place of `was`, with the same text.
spec fn has_recut(earlier: Pool, later: Pool, was: [PageRef], now: [PageRef]) -> Bool {
  later.has_replaced(earlier, was, now) and is_recut(was, now)
}

proof fn recutting_within(
  earlier: Pool,
  later: Pool,
  left: [PageRef],
  was: [PageRef],
  now: [PageRef],
  right: [PageRef],
) {
  require earlier.holds_all(left + was + right), has_recut(earlier, later, was, now)

  claim has_recut(earlier, later, left + was + right, left + now + right)

  replacing_within(earlier, later, left, was, now, right)
  recut_in_context(left, was, now, right)
}

// One step of a longer change, which works on the first few pages.
proof fn recutting_front(
  first: Pool,
  earlier: Pool,
  later: Pool,
  whole: [PageRef],
  was: [PageRef],
  now: [PageRef],
  right: [PageRef],
) {
  require has_recut(first, earlier, whole, was + right), has_recut(earlier, later, was, now)

  claim has_recut(first, later, whole, now + right)

  replacing_part(first, earlier, later, whole, [], was, now, right)
  recut_in_context([], was, now, right)
}

proof fn replacing_front(
  first: Pool,
  earlier: Pool,
  later: Pool,
  whole: [PageRef],
  was: [PageRef],
  now: [PageRef],
  right: [PageRef],
) {
  require earlier.has_replaced(first, whole, was + right), later.has_replaced(earlier, was, now)

  claim later.has_replaced(first, whole, now + right)
}
