// The walks between the root and one page: down to find the page, and back up once it has changed.
// They're why a jump or a keystroke touches only the branches above its page.
part of tree

// What a walk down the tree is looking for. The last two don't keep track of the column.
type Goal = offset(Int) | position(Int, Int) | byte(Int) | before_line(Int)

// Picks the part that has the goal, and moves `start` from the start of the row to the start of
// that part.
inline fn enter<T: Tally + Number>(
  row: Ruler<T, T, 64>,
  goal: Goal,
  edit start: Cursor,
  tab_width: TabWidth,
) -> Int {
  proved require row.is_sound(tab_width), goal.can_enter(row.row(tab_width), start)

  claim never panics
  claim goal.enters(row.row(tab_width), old start, result, start)

  proof row.marks_are_ordered(tab_width)

  index = match goal {
    :offset(offset) | :byte(offset) => row.part_at_offset(offset - start.offset)
    :position(line, column) => row.part_at_position(line, column, start, tab_width)
    :before_line(line) => row.part_before_line(line - start.line)
  }

  match goal {
    :offset(_) | :position(_, _) => start = row.place_of(index, start, tab_width)
    :byte(_) => start.offset += row.offset(index)
    :before_line(_) => {
      start.offset += row.offset(index)
      start.line += row.line(index)
    }
  }

  index
}

inline fn Tree.enter_node(self, node: Node, goal: Goal, edit start: Cursor) -> Int {
  proved require node.is_sound(@pool.layout),
    @has_goal_in(pages_under(node.children()), goal, start)

  claim never panics
  claim 0 <= result < node.branches.size
  claim node.branches[result].is_part(node.height.levels - 1, @pool.layout)
  claim @has_goal_in(pages_under(node.branches[result].children()), goal, start)
  claim start.offset == old start.offset + size_of(pages_under(node.children()[..result]))

  proof @entering(node.outline(@pool.layout), goal, start)
  index = enter(node.ruler, goal, edit start, @pool.layout.tab_width)
  proof {
    @entered(node.outline(@pool.layout), goal, old start, index, start)
    pages_are_below(node.branches[index])
  }

  index
}

inline fn Tree.enter_shelf(self, shelf: Shelf, goal: Goal, edit start: Cursor) -> Int {
  proved require shelf.is_sound(@pool.layout),
    @has_goal_in(pages_under(shelf.children()), goal, start)

  claim never panics
  claim 0 <= result < shelf.ruler.count and @has_goal_in([shelf.pages[result]], goal, start)
  claim start.offset == old start.offset + size_of(pages_under(shelf.children()[..result]))
  claim goal.allows(old start, Stretch {}, @tab_width()) and (old start).is_in_range()

  proof {
    shelf.is_outlined(@pool.layout)
    @entering(shelf.outline(@pool.layout), goal, start)
  }

  index = enter(shelf.ruler, goal, edit start, @pool.layout.tab_width)
  proof @entered(shelf.outline(@pool.layout), goal, old start, index, start)
  index
}

// Walks down to the shelf that has the goal, and moves `start` to where that starts.
inline fn Tree.descend(self, goal: Goal, edit start: Cursor) -> read Shelf {
  from self
  proved require @has_sound_pages(), @can_reach(goal), start == Cursor {}

  claim never panics
  claim result.is_sound(@pool.layout) and @has_goal_in(pages_under(result.children()), goal, start)

  // This is inlined, so a jump pays nothing for the path.
  var no_path = List<Int>()
  @trace(goal, edit start, edit no_path, notes_path: false)
}

// Does the work of `descend`, and can note the child that it takes from each node.
inline fn Tree.trace(
  self,
  goal: Goal,
  edit start: Cursor,
  edit path: List<Int>,
  notes_path: Bool,
) -> read Shelf {
  from self
  proved require @has_sound_pages(), @can_reach(goal), start == Cursor {}, path.size == 0

  claim never panics
  claim result.is_sound(@pool.layout) and @has_goal_in(pages_under(result.children()), goal, start)
  claim if notes_path { @is_traced(path, result.children(), start) and path.size > 0 }

  proof @starting(goal)
  var node: read Node = @root.value
  loop {
    // The goal is in this node's part of the text, and `start` is where that begins.
    invariant node.is_sound(@pool.layout)
      and @has_goal_in(pages_under(node.children()), goal, start)
    invariant if notes_path { @is_traced(path, node.children(), start) }

    spec levels = node.height.levels

    decreases levels

    index = @enter_node(node, goal, edit start)
    if notes_path {
      proof if path.size > 0 {
        path_goes_on(@root.children(), path, index)
        texts_join(spot_at(@root.children(), path).before, pages_under(node.children()[..index]))
      }

      path.push(index)
    }

    match node.branches[index] {
      :node(lower) => node = lower.value
      :shelf(shelf) => {
        // The search of its ruler will wait for memory, so these can be fetched meanwhile.
        for first in 0..64 by 16 { shelf.pages.prefetch(first) }
        return shelf.value
      }
    }
  }
}

// Changes the size of the page at the end of a path, which is now `changed`.
//
// Most keystrokes change nothing else in a page's summary. `set_summary` would do for them too, but
// it sums up each branch again, which made typing 9 to 14% slower. One walk that's told which job
// to do took 2 to 3% more instructions for a keystroke, so the two are kept apart.
simd fn grow(
  edit node: Node,
  path: [Int],
  growth: Int,
  changed: ProofOnly<PageRef>,
  layout: ProofOnly<Layout>,
  place: ProofOnly<Among>,
) {
  proved require node.can_change(path, place, changed, layout)
  proved require changed.stretch(layout.tab_width)
    == place.page.stretch(layout.tab_width).grown(growth)

  claim never panics except ["deep recursion"]
  claim node.has_changed(old node, path, place.with_page(changed), layout)
  claim node.ruler.row(layout.tab_width).total()
    == (old node).ruler.row(layout.tab_width).total().grown(growth)

  proof node.going_down(path, place, changed, layout)
  spec (inner, earlier) = (inner_place(node.children(), path, place.page), node.branches[path[0]])
  proof earlier.is_outlined(layout)
  match edit node.branches[path[0]] {
    :node(lower) => grow(edit lower.value, path[1..], growth, changed, layout, proof_only(inner))
    :shelf(shelf) => {
      spec was = shelf.value
      proof {
        was.changing_page(path[1..], inner, changed, layout)
        measured_is_possible(changed.text, 0, changed.text.size, layout.tab_width)
      }

      shelf.ruler.grow(path[1], growth, proof_only(layout.tab_width))
      shelf.pages[path[1]].text = proof_only(changed.text)
      proof shelf.changed_page(was, path[1..], inner, changed)
    }
  }

  proof {
    coming_up((old node).children(), node.children(), path, place, changed)
    node.branches[path[0]].is_outlined(layout)
    inner.with_page(changed).has_all(node.branches[path[0]].children(), path[1..])
    sum_is_possible(node.branches[path[0]].pages(), layout.tab_width)
  }

  node.ruler.grow(path[0], growth, proof_only(layout.tab_width))
}

// Changes the summary of the page at the end of a path.
simd fn set_summary(
  edit node: Node,
  path: [Int],
  leaf: Leaf,
  layout: Layout,
  place: ProofOnly<Among>,
) {
  proved require node.can_change(path, place, leaf.page, layout), leaf.is_sound(layout)

  claim never panics except ["deep recursion"]
  claim node.has_changed(old node, path, place.with_page(leaf.page), layout)

  proof node.going_down(path, place, leaf.page, layout)
  spec inner = inner_place(node.children(), path, place.page)
  tab_width = layout.tab_width
  var part = leaf.summary
  match edit node.branches[path[0]] {
    :node(lower) => {
      set_summary(edit lower.value, path[1..], leaf, layout, proof_only(inner))
      part = lower.ruler.summary(tab_width)
    }
    :shelf(shelf) => {
      spec was = shelf.value
      proof was.changing_page(path[1..], inner, leaf.page, layout)
      _ = shelf.ruler.set(path[1], leaf.summary, tab_width)
      shelf.pages[path[1]].text = leaf.page.text
      proof shelf.changed_page(was, path[1..], inner, leaf.page)
      part = shelf.ruler.summary(tab_width)
    }
  }

  proof {
    coming_up((old node).children(), node.children(), path, place, leaf.page)
    node.branches[path[0]].is_outlined(layout)
    inner.with_page(leaf.page).has_all(node.branches[path[0]].children(), path[1..])
  }

  _ = node.ruler.set(path[0], part, tab_width)
}
