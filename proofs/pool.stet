// What a pool holds, and what a change to some of its pages leaves alone.
part of pool

pub spec fn PageRef.stretch(self, tab_width: Int) -> Stretch {
  require tab_width >= 1

  measured(@text, 0, @text.size, tab_width)
}

pub spec fn PageRef.fits(self, layout: Layout) -> Bool {
  @text.size <= layout.page_size() + layout.slack()
}

pub spec fn Leaf.is_sound(self, layout: Layout) -> Bool {
  @page.fits(layout) and @summary.sums_up(@page.stretch(layout.tab_width), layout.tab_width)
}

pub spec fn pages_of(leaves: [Leaf]) -> List<PageRef> { leaves.map(leaf => leaf.page) }

// The most slabs that it can take to reserve so many pages. Each adds a sixteenth, which is at
// least 128 pages once there are 2,048, and a whole slab before there are 4,300 slabs.
spec fn most_slabs(pages: Int) -> Int {
  min(pages, min(2048 + pages / 128, 4300 + pages / slab_pages))
}

// How many of the slabs' ids have no page, and aren't reserved for one.
spec fn Pool.skipped_ids(self) -> Int {
  @slabs.sum(slab => slab_pages - slab.marks.size) - @pages_ahead
}

pub spec fn Pool.is_sound(self) -> Bool {
  @page_count >= 0
    and @pages_ahead >= 0
    and @page_count + @pages_ahead <= @slabs.size * slab_pages
    and @page_count + @pages_ahead + @skipped_ids() == @slabs.size * slab_pages
    and @slabs.size <= min(most_slabs(@page_count + @pages_ahead), max_slabs)
    and (@slabs.size == 0 or @slabs[@slabs.size - 1].marks.size + @pages_ahead <= slab_pages)
    and (every k in 0..@slabs.size {
      @slabs[k].marks.size <= slab_pages and @slabs[k].bytes.size == @slabs[k].marks.size * room
    })
    and (every k in 0..@free_ids.size { @has_page(@free_ids[k]) })
    and every k in 0..@free_ids.size {
      every j in 0..k { @free_ids[j] != @free_ids[k] }
    }
}

spec fn Pool.is_free(self, id: Int) -> Bool {
  any k in 0..@free_ids.size { @free_ids[k] == id }
}

spec fn Pool.has_page(self, id: Int) -> Bool {
  0 <= id < max_pages
    and id / slab_pages < @slabs.size
    and id % slab_pages < @slabs[id / slab_pages].marks.size
    and (id % slab_pages + 1) * room <= @slabs[id / slab_pages].bytes.size
}

spec fn Pool.marks_of(self, id: Int) -> Marks {
  require @has_page(id)

  @slabs[id / slab_pages].marks[id % slab_pages]
}

spec fn Pool.room_of(self, id: Int) -> List<u8> {
  require @has_page(id)

  start = id % slab_pages * room
  @slabs[id / slab_pages].bytes[start..start + room]
}

// Whether a page is in use, and its marks are right.
pub spec fn Pool.is_used(self, id: Int) -> Bool {
  @has_page(id)
    and not @is_free(id)
    and @marks_of(id).is_sound(@room_of(id), @layout.tab_width)
    and @marks_of(id).fits(@layout)
}

pub spec fn Pool.text_at(self, id: Int) -> List<u8> {
  require @is_used(id)

  @room_of(id)[..@marks_of(id).size]
}

pub spec fn Pool.page_ref(self, id: PageId) -> PageRef {
  require @is_used(id)

  PageRef { id, text: @text_at(id) }
}

pub spec fn Pool.holds(self, page: PageRef) -> Bool {
  @is_used(page.id) and @text_at(page.id) == page.text
}

// Whether these are different pages of the pool, with the text that the references say.
pub spec fn Pool.holds_all(self, pages: [PageRef]) -> Bool {
  opaque

  claim pages.size > 0 or result

  (every k in 0..pages.size { @holds(pages[k]) }) and every k in 0..pages.size {
    every j in 0..k { pages[j].id != pages[k].id }
  }
}

spec fn has_id(pages: [PageRef], id: Int) -> Bool {
  any k in 0..pages.size { pages[k].id == id }
}

spec fn Pool.keeps(self, earlier: Pool, id: Int) -> Bool {
  earlier.is_used(id) and @is_used(id) and @text_at(id) == earlier.text_at(id)
}

// Whether this pool has the pages `now` where an earlier one had `was`, and all its others as they
// were.
pub spec fn Pool.has_replaced(self, earlier: Pool, was: [PageRef], now: [PageRef]) -> Bool {
  opaque

  claim if result {
    @is_sound() and @layout == earlier.layout and @holds_all(now)
  }

  @is_sound() and @layout == earlier.layout and @holds_all(now) and every id in 0..max_pages {
    if earlier.is_used(id) and not has_id(was, id) { @keeps(earlier, id) and not has_id(now, id) }
  }
}

// Whether it has all of an earlier pool's pages as they were, apart from some in a row.
spec fn Pool.keeps_others(self, earlier: Pool, first: Int, end: Int) -> Bool {
  every id in 0..max_pages {
    first <= id < end or not earlier.is_used(id) or @keeps(earlier, id)
  }
}

pub proof fn Pool.holds_each(self, a: [PageRef], b: [PageRef]) {
  require @holds_all(a + b)

  claim @holds_all(a) and @holds_all(b)
}

// Replacing some of a list of pages leaves those on either side as they were.
pub proof fn replacing_within(
  earlier: Pool,
  later: Pool,
  left: [PageRef],
  was: [PageRef],
  now: [PageRef],
  right: [PageRef],
) {
  require earlier.holds_all(left + was + right), later.has_replaced(earlier, was, now)

  spec (before, after) = (left + was + right, left + now + right)

  claim later.has_replaced(earlier, before, after)
}

// One step of a longer change.
pub proof fn replacing_part(
  first: Pool,
  earlier: Pool,
  later: Pool,
  whole: [PageRef],
  left: [PageRef],
  was: [PageRef],
  now: [PageRef],
  right: [PageRef],
) {
  require earlier.has_replaced(first, whole, left + was + right),
    later.has_replaced(earlier, was, now)

  claim later.has_replaced(first, whole, left + now + right)
}

pub proof fn Pool.replacing_nothing(self, pages: [PageRef]) {
  require @is_sound(), @holds_all(pages)

  claim @has_replaced(self, pages, pages)
}

// There are only so many ids, so there's only so much text.
pub proof fn Pool.text_is_bounded(self, pages: [PageRef]) {
  require @holds_all(pages)

  claim size_of(pages) <= max_size

  pigeonhole_in_range(pages, page => Int(page.id), 0, max_pages)
  pages_are_bounded(pages, room)
}

pub proof fn pages_are_bounded(pages: [PageRef], most: Int) {
  require every k in 0..pages.size { pages[k].text.size <= most }
  decreases pages.size

  claim size_of(pages) <= pages.size * most

  if pages.size > 0 { pages_are_bounded(pages[..pages.size - 1], most) }
}

// The zeros after a page's text don't change how it's read.
pub proof fn Pool.page_is_summed(self, id: PageId) {
  require @is_used(id)

  spec (found, tab_width) = (@page(id), @layout.tab_width)

  claim found.marks.is_sound(found.bytes, tab_width)
    and found.text() == @text_at(id)
    and @page_ref(id).fits(@layout)
  claim found.marks.ruler.row(tab_width).total() == @page_ref(id).stretch(tab_width)

  found.marks.marks_are_scanned(found.bytes, found.marks.ruler.count, tab_width)
  copies_read_alike(found.bytes, 0, @text_at(id), 0, found.marks.size, 0, 0)
  measured_alike(found.bytes, 0, @text_at(id), 0, found.marks.size, tab_width)
}
