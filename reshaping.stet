// Edits that add or remove pages. Each branch on the way down gives up its children from the edit
// onward, and is refilled with those that come back.
part of tree

// Replaces a range, and reshapes the tree around it.
fn Tree.splice(edit self, start: Int, end: Int, bytes: [u8]) {
  proved require @is_sound(), @caret is none, 0 <= start <= end <= @text().size
  proved require joins_no_chars(@text(), start, end, bytes)

  claim never panics except [too_many_pages, "deep recursion"]
  claim @is_sound() and @has_made_edit(old self, start, end, bytes)

  budget = rules.edit_budget(@size(), @pool.layout)
  top = replace(edit @root, empty_node(proof_only(@root.height)))
  proof pages_are_below(:node(top))
  row = spliced(:branch(:node(top)), start, end, bytes, budget, edit @pool)
  @root = root_of(row, edit @pool)
  proof {
    edit_splits_none((old self).pages(), @pages(), start, end, bytes)
  }
}

// One of a row of siblings, which are all pages or all branches.
type Child = page(PageRef) | branch(Branch)

// A child that's been taken out of its parent. Its summary comes with it, so that moving it doesn't
// mean reading it.
type Part { summary: Summary, child: Child }

fn parts_of(leaves: [Leaf], layout: ProofOnly<Layout>) -> List<Part> {
  proved require every leaf in leaves { leaf.is_sound(layout) }

  claim never panics
  claim result.size == leaves.size
    and are_parts(result, 0, layout)
    and pages_in(result) == pages_of(leaves)

  row = leaves.map(leaf => Part { summary: leaf.summary, child: :page(leaf.page) })
  proof pages_as_children(pages_of(leaves), children_of(row))
  prove every k in 0..row.size { row[k].is_sound(0, layout) } by {
    prove row[k].child.pages() == [leaves[k].page]
    one_page(leaves[k].page, layout.tab_width)
  }

  row
}

// Replaces a range of a child's text, and returns the children that take its place.
fn spliced(
  take child: Child,
  start: Int,
  end: Int,
  bytes: [u8],
  budget: Budget,
  edit pool: Pool,
) -> List<Part> {
  proved require pool.is_sound(),
    child.is_part(child.height(), pool.layout),
    pool.holds_all(child.pages())
  proved require 0 <= start <= end <= size_of(child.pages())
  decreases (max(child.height(), 0), 0)

  claim never panics except [too_many_pages, "deep recursion"]
  claim terminates
  claim pool.has_replaced(old pool, child.pages(), pages_in(result))
  claim is_edit(child.pages(), pages_in(result), start, end, bytes)
  claim are_parts(result, child.height(), pool.layout)

  layout = pool.layout
  var branch = match take child {
    :page(leaf) => return parts_of(pool.splice(leaf, start, end, bytes, budget), proof_only(layout))
    :branch(found) => found
  }

  spec (whole, lower) = (branch.pages(), branch.children())
  (first, first_start) = branch.part_at(start, proof_only(layout))
  (last, last_start) = branch.part_at(max(end - 1, start), proof_only(layout))
  proof branch.range_is_found(start, end, first, last, layout)
  after = branch.take_parts(last + 1, layout)
  touched = branch.take_parts(first, layout)

  // The parts before the edit stay where they are, apart from one that it may merge with.
  var row = branch.take_parts(max(first - 1, 0), layout)
  spec (left, was, right) = (pages_under(lower[..first]), pages_in(touched), pages_in(after))
  prove children_of(touched) == lower[first..last + 1] and children_of(after) == lower[last + 1..]
  prove children_of(touched[..touched.size - 1]) == lower[first..last]
  prove whole == left + was + right and left == branch.pages() + pages_in(row)

  // allow(deep-input): it only recurses to the level below, so the height bounds it.
  (head, tail) = spliced_ends(
    touched,
    start - first_start,
    end - first_start,
    last_start - first_start,
    bytes,
    budget,
    edit pool,
  )
  spec (spliced_pool, now) = (pool, pages_in(head) + pages_in(tail))
  spec loose = pages_in(row) + pages_in(head) + pages_in(tail) + right
  proof {
    replacing_within(old pool, pool, left, was, now, right)
    edit_in_context(left, was, now, right, start - first_start, end - first_start, bytes)
    prove left + now + right == branch.pages() + loose + []
  }

  join_all(
    edit row,
    head,
    tail,
    after,
    edit pool,
    proof_only(Height { levels: branch.height() - 1 }),
  )
  proof {
    replacing_part(old pool, spliced_pool, pool, whole, branch.pages(), loose, pages_in(row), [])
    recut_in_context(branch.pages(), loose, pages_in(row), [])
    pool.text_is_bounded(branch.pages() + pages_in(row))
  }

  refilled(branch, row, layout)
}

// Replaces a range that begins in the first of some siblings and ends in the last, which starts at
// `last_start`. Returns the children that take the place of the first, and of the others.
fn spliced_ends(
  take touched: List<Part>,
  start: Int,
  end: Int,
  last_start: Int,
  bytes: [u8],
  budget: Budget,
  edit pool: Pool,
) -> (List<Part>, List<Part>) {
  proved require pool.is_sound(),
    touched.size > 0,
    are_parts(touched, height_of(touched), pool.layout)
  proved require pool.holds_all(pages_in(touched)),
    last_start == size_of(pages_in(touched[..touched.size - 1]))
  proved require 0 <= start <= min(end, size_of(touched[0].child.pages())),
    last_start <= end <= size_of(pages_in(touched))
  decreases (max(height_of(touched), 0), 1)

  claim never panics except [too_many_pages, "deep recursion"]
  claim pool.has_replaced(old pool, pages_in(touched), pages_in(result.0) + pages_in(result.1))
  claim is_edit(pages_in(touched), pages_in(result.0) + pages_in(result.1), start, end, bytes)
  claim are_parts(result.0, height_of(touched), pool.layout)
    and are_parts(result.1, height_of(touched), pool.layout)

  spec all = touched
  head = touched.remove(0)
  tail = touched.pop() else {
    only = spliced(head.child, start, end, bytes, budget, edit pool)
    return (only, [])
  }

  spec (first, between, last) = (head.child.pages(), pages_in(touched), tail.child.pages())
  proof {
    prove all[..all.size - 1] == [head] + touched and all == [head] + touched + [tail]
    one_part(head)
    rows_join([head], touched)
    rows_join([head] + touched, [tail])
    texts_join(first + between, last)
  }

  release_all(touched, edit pool)
  spec released = pool
  proof replacing_within(old pool, pool, first, between, [], last)

  new_head = spliced(head.child, start, head.summary.size, bytes, budget, edit pool)
  spec halfway = pool
  proof {
    replacing_front(old pool, released, pool, pages_in(all), first, pages_in(new_head), last)
  }

  new_tail = spliced(tail.child, 0, end - last_start, [], budget, edit pool)
  proof {
    replacing_part(
      old pool,
      halfway,
      pool,
      pages_in(all),
      pages_in(new_head),
      last,
      pages_in(new_tail),
      [],
    )
    edit_across(
      first,
      pages_in(new_head),
      between,
      last,
      pages_in(new_tail),
      start,
      end - last_start,
      bytes,
    )
  }

  (new_head, new_tail)
}

// Gives up all the pages below some parts, without reading them.
fn release_all(row: [Part], edit pool: Pool) {
  proved require pool.is_sound(), pool.holds_all(pages_in(row))
  proved require every k in 0..row.size { row[k].child.is_sound(pool.layout) }

  claim never panics except ["deep recursion"]
  claim pool.has_replaced(old pool, pages_in(row), [])

  for index, part in row {
    invariant pool.has_replaced(old pool, pages_in(row), pages_in(row[index..]))

    spec (earlier, rest) = (pool, pages_in(row[index + 1..]))
    proof around_part(row, index)

    match part.child {
      :page(leaf) => pool.release(leaf)
      :branch(branch) => release_branch(branch, edit pool)
    }

    proof replacing_front(old pool, earlier, pool, pages_in(row), part.child.pages(), [], rest)
  }
}

fn release_branch(branch: Branch, edit pool: Pool) {
  proved require pool.is_sound(), pool.holds_all(branch.pages()), branch.is_sound(pool.layout)

  claim never panics except ["deep recursion"]
  claim pool.has_replaced(old pool, branch.pages(), [])

  proof pages_are_below(branch)
  match branch {
    :shelf(shelf) => release_pages(shelf.pages[..shelf.ruler.count], edit pool)
    :node(node) => for index, lower in node.branches {
      invariant pool.has_replaced(old pool, branch.pages(), pages_under(node.children()[index..]))

      spec (earlier, rest) = (pool, pages_under(node.children()[index + 1..]))
      proof around_child(node.children(), index)
      release_branch(lower, edit pool)
      proof replacing_front(old pool, earlier, pool, branch.pages(), lower.pages(), [], rest)
    }
  }
}

fn release_pages(pages: [PageRef], edit pool: Pool) {
  proved require pool.is_sound(), pool.holds_all(pages)

  claim never panics
  claim pool.has_replaced(old pool, pages, [])

  for leaf in pages { pool.release(leaf) }
}

fn join_all(
  edit row: List<Part>,
  take head: List<Part>,
  take tail: List<Part>,
  take after: List<Part>,
  edit pool: Pool,
  height: ProofOnly<Height>,
) {
  spec whole = pages_in(old row) + pages_in(old head) + pages_in(old tail) + pages_in(old after)
  proved require pool.is_sound(), pool.holds_all(whole)
  proved require are_parts(row, height.levels, pool.layout),
    are_parts(head, height.levels, pool.layout)
  proved require are_parts(tail, height.levels, pool.layout),
    are_parts(after, height.levels, pool.layout)

  claim never panics except [too_many_pages, "deep recursion"]
  claim has_recut(old pool, pool, whole, pages_in(row))
    and are_parts(row, height.levels, pool.layout)

  spec (second, third, fourth) = (pages_in(head), pages_in(tail), pages_in(after))

  join(edit row, head, edit pool, height)
  spec (once, with_head) = (pool, pages_in(row))
  proof {
    recutting_front(
      old pool,
      old pool,
      pool,
      whole,
      pages_in(old row) + second,
      with_head,
      third + fourth,
    )
  }

  join(edit row, tail, edit pool, height)
  spec (twice, with_tail) = (pool, pages_in(row))
  proof recutting_front(old pool, once, pool, whole, with_head + third, with_tail, fourth)

  join(edit row, after, edit pool, height)
}

// Puts one row of siblings after another, and merges the two that meet if they fit in one.
fn join(edit row: List<Part>, take more: List<Part>, edit pool: Pool, height: ProofOnly<Height>) {
  spec whole = pages_in(old row) + pages_in(old more)
  proved require pool.is_sound(), pool.holds_all(whole)
  proved require are_parts(row, height.levels, pool.layout),
    are_parts(more, height.levels, pool.layout)
  spec levels = max(height.levels, 0)
  decreases (levels, 1)

  claim never panics except [too_many_pages, "deep recursion"]
  claim terminates
  claim has_recut(old pool, pool, whole, pages_in(row))
    and are_parts(row, height.levels, pool.layout)

  if row.last() is some(left)
      and more.first() is some(right)
      and fit_in_one(left, right, pool.layout) {
    spec (before, after) = (pages_in(row[..row.size - 1]), pages_in(more[1..]))
    spec pair = left.child.pages() + right.child.pages()
    proof {
      around_part(row, row.size - 1)
      around_part(more, 0)
    }

    (first, second) = (row.remove(row.size - 1), more.remove(0))

    // allow(deep-input): it only recurses to the level below, so the height bounds it.
    both = merged(first.child, second.child, edit pool)
    proof {
      recutting_within(old pool, pool, before, pair, pages_in(both), after)
      rows_join(row, both)
    }

    row.append(both)
  }

  row.append(more)
}

fn fit_in_one(left: Part, right: Part, layout: Layout) -> Bool {
  proved require left.is_sound(left.child.height(), layout),
    right.is_sound(left.child.height(), layout)

  claim never panics

  if left.child is :branch(first) and right.child is :branch(second) {
    return first.count() + second.count() <= first.fanout(layout)
  }

  left.summary.size + right.summary.size <= layout.page_size()
}

fn merged(take left: Child, take right: Child, edit pool: Pool) -> List<Part> {
  spec whole = (old left).pages() + (old right).pages()
  proved require pool.is_sound(), pool.holds_all(whole)
  proved require left.is_part(left.height(), pool.layout), right.is_part(left.height(), pool.layout)
  decreases (max(left.height(), 0), 0)

  claim never panics except [too_many_pages, "deep recursion"]
  claim has_recut(old pool, pool, whole, pages_in(result))
    and are_parts(result, left.height(), pool.layout)

  layout = pool.layout

  // The proofs know that siblings have one height. To say that in their type would take two copies
  // of this file's code, one for rows of pages and one for rows of branches.
  var (first, second) = match (take left, take right) {
    (:page(a), :page(b)) => return parts_of(pool.merge(a, b), proof_only(layout))
    (:branch(a), :branch(b)) => (a, b)
    else => panic("siblings are all pages or all branches")
  }

  var row = first.take_parts(first.count() - 1, layout)
  more = second.take_parts(0, layout)
  spec loose = pages_in(row) + pages_in(more)

  join(edit row, more, edit pool, proof_only(Height { levels: first.height() - 1 }))
  proof {
    recutting_within(old pool, pool, first.pages(), loose, pages_in(row), [])
    pool.text_is_bounded(first.pages() + pages_in(row))
  }

  refilled(first, row, layout)
}

// Adds parts to a branch. Returns it, unless it's empty, and new branches for those that don't fit.
fn refilled(take branch: Branch, take parts: List<Part>, layout: Layout) -> List<Part> {
  spec height = (old branch).height()
  spec whole = (old branch).pages() + pages_in(old parts)
  proved require branch.is_sound(layout), are_parts(parts, height - 1, layout)
  proved require size_of(whole) <= max_size

  claim never panics
  claim pages_in(result) == whole and are_parts(result, height, layout)
  claim 3 * result.size <= branch.children().size + parts.size + 2

  // A branch may grow a little past its first size, so that most pastes don't split it.
  proof branch.is_outlined(layout)
  fanout = branch.fanout(layout)
  has_room = branch.count() + parts.size <= fanout + fanout / 8
  spec (all, first_count) = (parts, branch.children().size)
  var row = List<Part>()
  for index, part in take parts {
    invariant branch.is_sound(layout) and branch.height() == height
    invariant are_parts(row, height, layout)
      and whole == pages_in(row) + branch.pages() + pages_in(all[index..])
    invariant not has_room or branch.children().size == first_count + index
    invariant 3 * row.size + branch.children().size <= first_count + index

    proof {
      branch.is_outlined(layout)
      around_part(all, index)
    }

    if not has_room and branch.count() >= fanout {
      full = part_for(replace(edit branch, empty_parent_of(part.child, proof_only(layout))), layout)
      proof {
        one_part(full)
        rows_join(row, [full])
      }

      row.push(full)
    }

    spec grown = branch.pages() + part.child.pages()
    proof {
      prove whole == pages_in(row) + grown + pages_in(all[index + 1..])
      texts_join(pages_in(row), grown)
      texts_join(pages_in(row) + grown, pages_in(all[index + 1..]))
    }

    branch.push(part, layout)
  }

  proof branch.is_outlined(layout)
  if branch.count() > 0 {
    last = part_for(branch, layout)
    proof {
      one_part(last)
      rows_join(row, [last])
    }

    row.push(last)
  }

  row
}

// Returns the lowest node that can be above a whole row.
fn root_of(take row: List<Part>, edit pool: Pool) -> Box<Node> {
  proved require pool.is_sound(),
    pool.holds_all(pages_in(row)),
    are_parts(row, height_of(row), pool.layout)

  claim never panics except [too_many_pages]
  claim result.is_sound(pool.layout) and pages_under(result.children()).size > 0
  claim has_recut(old pool, pool, pages_in(row), pages_under(result.children()))

  layout = pool.layout
  spec given = pages_in(row)
  proof pool.replacing_nothing(given)
  if row.is_empty() {
    row = parts_of(pool.add(Pieces {}, no_budget), proof_only(layout))
  }

  spec whole = pages_in(row)
  prove has_recut(old pool, pool, given, whole)
  proof {
    around_part(row, 0)
    pool.text_is_bounded(whole)
  }

  while row.size > 1 or row[0].child is not :branch(:node(_)) {
    invariant row.size > 0 and pages_in(row) == whole and are_parts(row, height_of(row), layout)

    spec missing_levels = max(2 - height_of(row), 0)

    decreases (row.size, missing_levels)

    parent = empty_parent_of(row[0].child, proof_only(layout))
    prove parent.pages() + whole == whole
    row = refilled(parent, row, layout)
  }

  proof around_part(row, 0)
  var top = row.remove(0).child
  loop {
    invariant top is :branch(:node(_)) and top.is_sound(layout) and top.pages() == whole

    spec levels = top.height()

    decreases levels

    :branch(:node(node)) = take top else panic("both loops stop at a node")
    proof pages_are_below(:node(node))
    if node.branches is not [:node(_)] { return node }
    proof around_child(node.children(), 0)
    var branches = take node.branches
    top = :branch(branches.remove(0))
  }
}

fn empty_node(height: ProofOnly<Height>) -> Box<Node> {
  claim never panics
  claim result.branches.size == 0 and result.height == height
  claim every tab_width: TabWidth { result.ruler.is_sound(tab_width) }
  claim result.ruler.parts.size == 0

  Box.of(Node { ruler: Ruler(), branches: [], height })
}

fn empty_parent_of(child: Child, layout: ProofOnly<Layout>) -> Branch {
  proved require child.is_sound(layout)

  claim never panics
  claim result.is_sound(layout) and result.height() == child.height() + 1
  claim result.children().size == 0 and result.pages().size == 0

  if child is not :page(_) {
    return :node(empty_node(proof_only(Height { levels: child.height() + 1 })))
  }

  :shelf(Box.of(Shelf { ruler: Ruler(), pages: [PageRef {}; 64] }))
}

// The rest of these treat the two kinds of branch alike.

// Returns how many children a new branch gets. With very wide tabs a shelf gets fewer, so that its
// columns still fit in 32 bits.
fn Branch.fanout(self, layout: Layout) -> Int {
  proved require @is_sound(layout)

  claim never panics
  claim 3 <= result and result + result / 8 <= room_at(@height(), layout) <= 63

  if self is not :shelf(_) { return layout.fanout }
  widest_page = (layout.page_size() + layout.slack()) * layout.tab_width
  min(layout.fanout, Int(i32.max_value()) / widest_page * 8 / 9)
}

inline fn Branch.count(self) -> Int {
  match self {
    :shelf(shelf) => shelf.ruler.count
    :node(node) => node.ruler.count
  }
}

fn Branch.summary(self, layout: Layout) -> Summary {
  proved require @is_sound(layout)

  claim never panics
  claim result.sums_up(summed(@pages(), layout.tab_width), layout.tab_width)

  proof @is_outlined(layout)
  match self {
    :shelf(shelf) => shelf.ruler.summary(layout.tab_width)
    :node(node) => node.ruler.summary(layout.tab_width)
  }
}

inline fn part_for(take branch: Branch, layout: Layout) -> Part {
  proved require branch.is_part(branch.height(), layout)

  claim never panics
  claim result.child == :branch(branch) and result.is_sound(branch.height(), layout)

  Part { summary: branch.summary(layout), child: :branch(branch) }
}

// Returns the index of the part that holds the byte at `offset`, and where that starts.
simd fn Branch.part_at(self, offset: Int, layout: ProofOnly<Layout>) -> (Int, Int) {
  proved require @is_part(@height(), layout), 0 <= offset <= size_of(@pages())

  claim never panics
  claim @outline(layout).has_byte_in(result.0, offset)
  claim result.1 == size_of(pages_under(@children()[..result.0]))

  proof @is_outlined(layout)
  found = match self {
    :shelf(shelf) => start_at(shelf.ruler, offset, proof_only(layout.tab_width))
    :node(node) => start_at(node.ruler, offset, proof_only(layout.tab_width))
  }

  proof @outline(layout).marks_are_summed(found.0, layout)
  found
}

inline fn start_at<T: Tally + Number>(
  row: Ruler<T, T, 64>,
  offset: Int,
  tab_width: ProofOnly<Int>,
) -> (Int, Int) {
  proved require row.is_sound(tab_width), row.count > 0, 0 <= offset <= row.size()

  claim never panics
  claim 0 <= result.0 < row.count and result.1 == row.row(tab_width).up_to(result.0).size <= offset
  claim result.0 == row.count - 1 or offset < row.row(tab_width).up_to(result.0 + 1).size

  proof row.marks_are_ordered(tab_width)
  index = row.part_at_offset(offset)
  (index, row.offset(index))
}

// Takes out the parts after the first `kept`.
simd fn Branch.take_parts(edit self, kept: Int, layout: Layout) -> List<Part> {
  proved require @is_sound(layout), 0 <= kept <= @children().size

  spec lower = (old self).children()
  claim never panics
  claim @is_sound(layout) and @height() == (old self).height()
  claim @children() == lower[..kept] and children_of(result) == lower[kept..]
  claim are_parts(result, @height() - 1, layout)
  claim @pages() == pages_under(lower[..kept]) and (old self).pages() == @pages() + pages_in(result)

  spec outline = @outline(layout)
  proof {
    @is_outlined(layout)
    children_split(lower, kept)
  }

  var parts = List<Part>()
  parts.reserve(@count() - kept)
  match edit self {
    :shelf(shelf) => {
      for index in kept..shelf.ruler.count {
        invariant outline.has_given(parts, kept, index)

        parts.push(Part {
          summary: shelf.ruler.part(index, layout.tab_width),
          child: :page(shelf.pages[index]),
        })
      }

      shelf.ruler.truncate(kept, proof_only(layout.tab_width))
    }
    :node(node) => {
      for index, branch in take node.branches.split_off(kept) {
        invariant outline.has_given(parts, kept, kept + index)

        parts.push(Part {
          summary: node.ruler.part(kept + index, layout.tab_width),
          child: :branch(branch),
        })
      }

      node.ruler.truncate(kept, proof_only(layout.tab_width))
    }
  }

  proof pages_are_below(self)
  parts
}

// Adds a part from the level below. As in `merged`, it's the proofs that rule out any other.
inline fn Branch.push(edit self, take part: Part, layout: Layout) {
  proved require @is_sound(layout), part.is_sound(@height() - 1, layout)
  proved require @children().size < room_at(@height(), layout),
    size_of(@pages() + part.child.pages()) <= max_size

  claim never panics
  claim @is_sound(layout) and @height() == (old self).height()
  claim @children() == (old self).children() + [part.child]
    and @pages() == (old self).pages() + part.child.pages()

  spec (lower, added) = (@children(), part.child)
  proof {
    @is_outlined(layout)
    texts_join(@pages(), added.pages())
  }

  match edit self {
    :shelf(shelf) => {
      :page(leaf) = part.child else panic("a shelf holds pages")
      proof {
        prove added.pages() == [leaf]
        one_page(leaf, layout.tab_width)
        shelf_can_hold(shelf.ruler, shelf.held() + [leaf], layout)
      }

      shelf.pages[shelf.ruler.count] = leaf
      shelf.ruler.push(part.summary, layout.tab_width)
    }
    :node(node) => {
      node.ruler.push(part.summary, layout.tab_width)
      :branch(branch) = take part.child else panic("a node holds branches")
      node.branches.push(branch)
    }
  }

  prove @children() == lower + [added]
}
