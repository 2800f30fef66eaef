// Where a path through the tree leads, and what a walk down it knows at each branch.
part of tree

// A child, and the pages on either side of it.
spec data Spot { before: List<PageRef>, child: Child, after: List<PageRef> }

spec fn leads_down(children: [Child], path: [Int]) -> Bool {
  decreases path.size

  path.size > 0
    and 0 <= path[0] < children.size
    and (path.size == 1 or leads_down(children[path[0]].children(), path[1..]))
}

spec fn spot_at(children: [Child], path: [Int]) -> Spot {
  require leads_down(children, path)
  decreases path.size

  index = path[0]
  (before, after) = (pages_under(children[..index]), pages_under(children[index + 1..]))
  if path.size == 1 { return Spot { before, child: children[index], after } }
  inner = spot_at(children[index].children(), path[1..])
  Spot { before: before + inner.before, child: inner.child, after: inner.after + after }
}

// Whether a path leads to a page, with these others on either side.
spec fn leads_to(
  children: [Child],
  path: [Int],
  before: [PageRef],
  page: PageRef,
  after: [PageRef],
) -> Bool {
  opaque

  leads_down(children, path)
    and spot_at(children, path) == Spot { before, child: :page(page), after }
}

// A page, and the others on either side.
spec data Among { before: List<PageRef>, page: PageRef, after: List<PageRef> }

spec fn Among.all(self) -> List<PageRef> { @before + [@page] + @after }

spec fn Among.with_page(self, page: PageRef) -> Among { Among { ..self, page } }

spec fn Among.is_at(self, children: [Child], path: [Int]) -> Bool {
  leads_to(children, path, @before, @page, @after)
}

proof fn spot_has_all(children: [Child], path: [Int]) {
  require leads_down(children, path)
  decreases path.size

  spec spot = spot_at(children, path)

  claim pages_under(children) == spot.before + spot.child.pages() + spot.after

  around_child(children, path[0])
  if path.size > 1 {
    spot_has_all(children[path[0]].children(), path[1..])
    if children[path[0]] is :branch(lower) { pages_are_below(lower) }
  }
}

proof fn Among.has_all(self, children: [Child], path: [Int]) {
  require @is_at(children, path)

  claim pages_under(children) == @all()

  spot_has_all(children, path)
}

proof fn path_goes_on(children: [Child], path: [Int], index: Int) {
  require leads_down(children, path)

  spec spot = spot_at(children, path)
  spec lower = spot.child.children()

  require 0 <= index < lower.size
  decreases path.size

  claim leads_down(children, path + [index])
  claim spot_at(children, path + [index]) == Spot {
    before: spot.before + pages_under(lower[..index]),
    child: lower[index],
    after: pages_under(lower[index + 1..]) + spot.after,
  }

  if path.size > 1 { path_goes_on(children[path[0]].children(), path[1..], index) }
}

// The same page, among just those that are below the path's first child.
spec fn inner_place(children: [Child], path: [Int], page: PageRef) -> Among {
  require leads_down(children, path), path.size > 1

  spot = spot_at(children[path[0]].children(), path[1..])
  Among { before: spot.before, page, after: spot.after }
}

proof fn Node.going_down(self, path: [Int], place: Among, page: PageRef, layout: Layout) {
  require @is_sound(layout),
    place.is_at(@children(), path),
    size_of(place.with_page(page).all()) <= max_size

  claim leads_down(@children(), path) and path.size > 1
  claim @branches[path[0]].is_part(@height.levels - 1, layout)
  claim @ruler.parts[path[0]] == summed(@branches[path[0]].pages(), layout.tab_width)
  claim inner_place(@children(), path, place.page).is_at(@branches[path[0]].children(), path[1..])
  claim @branches[path[0]].pages() == inner_place(@children(), path, place.page).all()
  claim size_of(inner_place(@children(), path, page).all()) - size_of(@branches[path[0]].pages())
    == page.text.size - place.page.text.size
  claim size_of(inner_place(@children(), path, page).all())
    <= @ruler.size() + page.text.size - place.page.text.size
    <= max_size

  lower = @branches[path[0]]
  inner = inner_place(@children(), path, place.page)
  pages_are_below(lower)
  place.has_all(@children(), path)
  @outline(layout).marks_are_summed(@children().size, layout)
  place.sizes_add_up()
  place.with_page(page).sizes_add_up()
  inner.sizes_add_up()
  texts_join(pages_under(@children()[..path[0]]), inner.before)
  texts_join(inner.after, pages_under(@children()[path[0] + 1..]))
}

proof fn coming_up(was: [Child], now: [Child], path: [Int], place: Among, page: PageRef) {
  require place.is_at(was, path), leads_down(was, path), path.size > 1, now.size == was.size
  require every k in 0..was.size { k == path[0] or now[k] == was[k] }
  require inner_place(was, path, page).is_at(now[path[0]].children(), path[1..])

  claim place.with_page(page).is_at(now, path)
}

proof fn Shelf.page_on_path(self, path: [Int], place: Among) {
  require place.is_at(@children(), path)

  claim path.size == 1 and 0 <= path[0] < @held().size and @pages[path[0]] == place.page
  claim place.before == pages_under(@children()[..path[0]])
    and place.after == pages_under(@children()[path[0] + 1..])
}

// A shelf's totals are wide enough whatever one of its pages is changed to.
proof fn Shelf.changing_page(self, path: [Int], place: Among, page: PageRef, layout: Layout) {
  require @is_sound(layout), place.is_at(@children(), path), page.fits(layout)

  claim path.size == 1 and 0 <= path[0] < @ruler.count and @pages[path[0]] == place.page
  claim @ruler.can_hold(@ruler.size() + page.text.size - place.page.text.size, layout.tab_width)

  @page_on_path(path, place)
  @is_outlined(layout)
  place.has_all(@children(), path)
  @outline(layout).marks_are_summed(@ruler.count, layout)
  prove @children()[..@ruler.count] == @children()
  place.sizes_add_up()
  place.with_page(page).sizes_add_up()
  (was, now) = (place.all(), place.with_page(page).all())

  shelf_can_hold(@ruler, now, layout)
}

proof fn Shelf.changed_page(self, earlier: Shelf, path: [Int], place: Among, page: PageRef) {
  require place.is_at(earlier.children(), path), path.size == 1, 0 <= path[0] < earlier.held().size
  require @held() == earlier.held().with_item_at(path[0], page)

  claim place.with_page(page).is_at(@children(), path)
}

proof fn Among.sizes_add_up(self) {
  claim text_of(@all()) == text_of(@before) + @page.text + text_of(@after)
}

// Whether the page at the end of a path can be changed to another with the same id.
spec fn Node.can_change(self, path: [Int], place: Among, page: PageRef, layout: Layout) -> Bool {
  @is_sound(layout)
    and place.is_at(@children(), path)
    and page.id == place.page.id
    and page.fits(layout)
    and size_of(place.with_page(page).all()) <= max_size
}

spec fn Node.has_changed(self, earlier: Node, path: [Int], place: Among, layout: Layout) -> Bool {
  @is_sound(layout) and @height == earlier.height and place.is_at(@children(), path)
}

// Whether a path leads to the branch that has these children, and that starts at `start`.
spec fn Tree.is_traced(self, path: [Int], children: [Child], start: Cursor) -> Bool {
  if path.size == 0 { return children == @root.children() and start.offset == 0 }
  leads_down(@root.children(), path)
    and spot_at(@root.children(), path).child.children() == children
    and size_of(spot_at(@root.children(), path).before) == start.offset
}

proof fn editing_in_focus(
  earlier: Pool,
  later: Pool,
  place: Among,
  changed: PageRef,
  start: Int,
  end: Int,
  added: [u8],
) {
  spec (base, now) = (size_of(place.before), place.with_page(changed).all())

  require earlier.holds_all(place.all()),
    split_no_char(place.all()),
    later.has_replaced(earlier, [place.page], [changed])
  require base <= start <= end <= base + place.page.text.size
  require changed.text == edited(place.page.text, start - base, end - base, added)
  require (not continues(added, 0) and not continues(text_of(place.all()), end))
    or ((base == 0 or base + 3 <= start)
      and (size_of(place.after) == 0 or end + 3 <= base + place.page.text.size))

  claim end <= size_of(place.all())
    and text_of(now) == edited(text_of(place.all()), start, end, added)
  claim later.holds_all(now)
    and split_no_char(now)
    and size_of(now) <= max_size
    and changed.fits(later.layout)

  edit_in_page(place.before, place.page, changed, place.after, start, end, added)
  replacing_within(earlier, later, place.before, [place.page], [changed], place.after)
  later.text_is_bounded(now)
  prove later.holds([changed][0])
}
