// All the pages of a text, in no particular order. They're in a few long lists because that wastes
// no memory between them and gets huge pages from the system, which makes a jump much quicker.
part proofs/pool

import ./page { Caret, Layout, Marks, Page, pages_have_room, room, usual_chunk_size }
import ./pieces { Pieces }
import ./proofs/chars { continues, copies_read_alike }
import ./proofs/pages {
  cut_is_edit, cuts_join, is_clean_cut, is_cut_from, is_edit, is_recut, one_page, size_of, text_of,
  texts_join,
}
import ./proofs/stretch { Stretch, measured, measured_alike }
import ./scan { edited }
import ./summary { Cursor, Summary, max_size }
import ./widths { block_size, is_continuation, max_continuation }

pub type PageId = u32

const max_pages = 1 << 32

// Refers to a page by its id. The proofs also keep its text here, so that they can say what a tree
// holds.
pub data PageRef { id: PageId = 0, text: ProofOnly<List<u8>> = proof_only([]) }

pub type Pool {
  pub readonly layout: Layout,
  pub readonly page_count: Int = 0,  // It counts those that are in use, and those that are free.
  pages_ahead: Int = 0,  // How many more the last slab has reserved. The others are full.
  budget: Int = 0,  // How many it may have in all, if it reserves ahead.
  slabs: List<Slab> = [],
  free_ids: List<PageId> = [],  // The pages that were released, and can be used again.
}

// Some pages whose ids are next to each other. Its memory is reserved once, so that it needn't move
// as it fills. Each slab has `slab_pages` ids to itself, and a short one skips the rest.
type Slab {
  marks: List<Marks> = [],
  bytes: List<u8> = [],  // The room of each page in turn.
}
  // A list may be copied when it grows, and a keystroke can't wait for a long one.
  claim @bytes.size <= 1 << 26 and @marks.size * room <= 1 << 26

inline fn Slab.reserve(edit self, more_pages: Int) {
  @marks.reserve_exact(more_pages)
  @bytes.reserve_exact(more_pages * room)
}

// Their text just fits in 32 huge pages. The allocator keeps smaller blocks when they're freed, and
// doesn't return them to the system. A jump divides its PageId by this in 32 bits, since with an
// Int the compiler leaves out some of the versions for AVX-512.
pub const slab_pages = 17_152

// A page's room and its marks.
const page_bytes = room + 192

const max_slabs = max_pages / slab_pages

// A page that's been made or changed.
pub data Leaf { page: PageRef, summary: Summary }

pub fn Pool.new(layout: Layout) -> Pool {
  claim result.is_sound() and result.layout == layout

  Pool { layout }
}

// Becomes the same as another pool. A plain copy would hold both pools' pages at once, and would
// leave out those reserved ahead, so that the last slab would have to move as it filled.
pub fn Pool.restore(edit self, kept: Pool) {
  proved require kept.is_sound()

  claim never panics
  claim identical(self, kept)

  @slabs.clear()
  var slabs = List<Slab>()
  for number, slab in kept.slabs {
    var copied = Slab {}
    copied.reserve(
      slab.marks.size + if number == kept.slabs.size - 1 { kept.pages_ahead } else { 0 }
    )
    copied.marks.extend(slab.marks)
    copied.bytes.extend(slab.bytes)
    slabs.push(copied)
  }

  self = Pool { ..kept, slabs }
}

pub inline fn Pool.page(self, id: PageId) -> Page {
  slab = @slabs[id / slab_pages]
  Page { marks: slab.marks[id % slab_pages], bytes: slab.bytes.chunk(id % slab_pages, room) }
}

// Waiting for memory is most of a jump's time. Fetching a page's text along with its marks, and not
// after they've said where to look, means waiting only once.

pub inline fn Pool.prefetch_marks(self, id: PageId) {
  // Like any prefetch, this is only a hint, and does nothing for a page that isn't there.
  if id / slab_pages < @slabs.size { @slabs[id / slab_pages].marks.prefetch(id % slab_pages) }
}

// Starts to fetch the text up to `offset` from where the mark before it is likely to be.
pub inline fn Pool.prefetch_up_to(self, id: PageId, offset: Int) {
  bytes = @slabs[id / slab_pages].bytes
  last = Int(id % slab_pages) * room + offset
  for step in 0..usual_chunk_size / block_size {
    bytes.prefetch(min(last - (offset & (usual_chunk_size - 1)) + step * block_size, last))
  }
}

// Starts to fetch all of the chunk that's likely to hold `offset`.
pub inline fn Pool.prefetch_around(self, id: PageId, offset: Int) {
  bytes = @slabs[id / slab_pages].bytes
  first = Int(id % slab_pages) * room + (offset & ~(usual_chunk_size - 1))
  for step in 0..usual_chunk_size / block_size { bytes.prefetch(first + step * block_size) }
}

pub inline fn Pool.leaf(self, id: PageId) -> Leaf {
  proved require @is_used(id)

  claim never panics
  claim result.page.id == id and @holds(result.page) and result.is_sound(@layout)
  claim result.summary.stretch() == @page(id).marks.ruler.row(@layout.tab_width).total()

  proof @page_is_summed(id)
  Leaf {
    page: PageRef { id, text: proof_only(@text_at(id)) },
    summary: @page(id).marks.ruler.summary(@layout.tab_width),
  }
}

pub fn Pool.release(edit self, page: PageRef) {
  proved require @is_sound(), @holds(page)

  claim never panics
  claim @has_replaced(old self, [page], [])

  @free_ids.push(page.id)
}

pub fn Pool.free_count(self) -> Int { @free_ids.size }

// The memory of all its pages: in use, free or reserved ahead.
pub fn Pool.total_bytes(self) -> Int {
  proved require @is_sound()

  claim never panics
  claim result >= 0

  (@page_count + @pages_ahead) * page_bytes
}

// Lets the pool reserve ahead, up to twice the pages that a text would fill. That goes by the text
// and not by the pages that it's in, since those may be half empty.
pub fn Pool.budget_for(edit self, text_size: Int) {
  proved require @is_sound(), 0 <= text_size <= max_size

  claim never panics
  claim @has_replaced(old self, [], [])

  @budget = 2 * text_size / @layout.page_size()
}

// Cuts text between characters into new pages, which are full but for the last. Empty text makes
// one empty page.
pub fn Pool.add(edit self, text: Pieces) -> List<Leaf> {
  proved require @is_sound()

  claim never panics except [too_many_pages]
  claim @has_replaced(old self, [], pages_of(result))
    and is_cut_from(pages_of(result), text.whole())
  claim result.size > 0 and every leaf in result { leaf.is_sound(@layout) }

  layout = @layout
  proof pages_have_room(layout)
  count = max(text.size().ceil_div(layout.page_size()), 1)
  var leaves = List<Leaf>()
  leaves.reserve(count)
  while leaves.size < count {
    invariant leaves.size <= count and @has_replaced(old self, [], pages_of(leaves))
    invariant every k in 0..leaves.size {
      leaves[k].is_sound(layout) and leaves[k].page.text == text.page_text(k, layout)
    }

    spec (earlier, done) = (self, pages_of(leaves))
    @add_run(text, count, edit leaves)
    proof {
      prove pages_of(leaves) == done + pages_of(leaves[done.size..]) + [] and done == done + [] + []
      replacing_part(old self, earlier, self, [], done, [], pages_of(leaves[done.size..]), [])
    }
  }

  proof text.pages_are_cut(pages_of(leaves), layout)
  prove text.page_start(count, layout) == text.whole().size
  leaves
}

// Makes some more of a text's `count` pages, as many as the pool has next to each other.
fn Pool.add_run(edit self, text: Pieces, count: Int, edit leaves: List<Leaf>) {
  proved require @is_sound(), leaves.size < count <= 1 << 46

  spec kept = (old leaves).size
  claim never panics except [too_many_pages]
  claim kept < leaves.size <= count and leaves[..kept] == old leaves
  claim @has_replaced(old self, [], pages_of(leaves[kept..]))
  claim every k in kept..leaves.size {
    leaves[k].is_sound(@layout) and leaves[k].page.text == text.page_text(k, @layout)
  }

  done = leaves.size
  (first, end) = @claim_run(count - done)
  edit slab = @slabs[first / slab_pages]
  from = first % slab_pages
  to = from + end - first
  text.fill_pages(done, edit slab.marks[from..to], edit slab.bytes[from * room..to * room], @layout)
  prove every id in first..end {
    @is_used(id) and @text_at(id) == text.page_text(done + id - first, @layout)
  }

  for id in first..end {
    invariant leaves.size == done + id - first and leaves[..done] == old leaves
    invariant every k in done..leaves.size {
      leaves[k].is_sound(@layout)
        and leaves[k].page.id == first + k - done
        and @holds(leaves[k].page)
    }

    leaves.push(@leaf(PageId(id)))
  }
}

// Returns the range of ids of up to `most` pages that are together in a slab, and aren't in use.
fn Pool.claim_run(edit self, most: Int) -> (Int, Int) {
  proved require @is_sound(), 1 <= most <= 1 << 46

  claim never panics except [too_many_pages]
  claim @is_sound() and @layout == old @layout
  claim 0 <= result.0 < result.1 <= result.0 + most and @has_page(result.1 - 1)
  claim result.0 / slab_pages == (result.1 - 1) / slab_pages
  claim every id in result.0..result.1 { not @is_free(id) and not (old self).is_used(id) }
  claim @keeps_others(old self, 0, 0)

  // It only gives up when every page is in use, and they have nearly all the ids that fit in 32
  // bits.
  claim before too_many_pages() {
    (old @free_ids).is_empty() and old @page_count > 4_200_000_000
  }

  last = @free_ids.pop() else {
    if @pages_ahead == 0 { @add_slab(most) }
    count = min(most, @pages_ahead)
    first_new = @grow_by(count)
    return (first_new, first_new + count)
  }

  var first = Int(last), end = Int(last) + 1
  while end - first < most
      and first % slab_pages > 0
      and @free_ids.last() is some(id)
      and Int(id) == first - 1 {
    invariant @free_ids.size + end - first == (old @free_ids).size
      and @free_ids == (old @free_ids)[..@free_ids.size]

    @free_ids.pop()
    first -= 1
  }

  (first, end)
}

// Starts a slab that has room for `wanted` pages, or is as long as a slab can be.
fn Pool.add_slab(edit self, wanted: Int) {
  proved require @is_sound(), @pages_ahead == 0, wanted >= 1

  claim never panics except [too_many_pages]
  claim @is_sound() and @layout == old @layout and @free_ids == old @free_ids
  claim @pages_ahead >= 1 and @keeps_others(old self, 0, 0)
  claim every id in 0..max_pages { @has_page(id) == (old self).has_page(id) }

  if @slabs.size == max_slabs { too_many_pages() }
  @slabs.push(Slab {})

  // Even over its budget it grows by a sixteenth, so that few slabs are short.
  ahead = max(@budget - @page_count, @page_count / 16)
  @pages_ahead = min(max(wanted, ahead), slab_pages)
}

// Adds some of the pages that the last slab has reserved, and returns the id of the first.
fn Pool.grow_by(edit self, count: Int) -> Int {
  proved require @is_sound(), 1 <= count <= @pages_ahead

  claim never panics
  claim @is_sound() and @layout == old @layout and @free_ids == old @free_ids
  claim @keeps_others(old self, 0, 0)
  claim result >= 0 and result / slab_pages == (result + count - 1) / slab_pages
  claim every id in result..result + count { @has_page(id) and not (old self).has_page(id) }

  number = @slabs.size - 1
  edit slab = @slabs[number]
  held = slab.marks.size

  // A slab that's filled at once isn't reserved, so that it gets memory that's already zeroed.
  if count < held + @pages_ahead { slab.reserve(@pages_ahead) }

  slab.marks.grow_by(count, Marks())
  slab.bytes.grow_by(count * room, 0)
  @page_count += count
  @pages_ahead -= count
  number * slab_pages + held
}

pub fn too_many_pages() -> never { panic("a text's pages have used up their {max_pages} ids") }

// Replaces the bytes from `start` up to a caret in a page. Returns false if that changed nothing in
// the page's summary but its size.
pub inline fn Pool.type_at(
  edit self,
  id: PageId,
  edit caret: Caret,
  start: Int,
  added: [u8],
  page_start: ProofOnly<Cursor>,
) -> Bool {
  proved require @is_sound(),
    @is_used(id),
    @page(id).has_caret(caret, page_start, @layout.tab_width)
  proved require page_start.is_in_range(), caret.reaches(start), start <= caret.offset
  proved require @page(id).can_type(caret, start, added, @layout)
  proved require @text_at(id).size - (caret.offset - start) + added.size
    <= @layout.page_size() + @layout.slack()

  spec was = (old self).page_ref(id)
  claim never panics
  claim @has_replaced(old self, [was], [@page_ref(id)]) and @is_used(id)
  claim @page(id).has_caret(caret, page_start, @layout.tab_width)
    and caret.offset == start + added.size
  claim @text_at(id)
    == edited(was.text, start - page_start.offset, old caret.offset - page_start.offset, added)
  claim result
    or @page_ref(id).stretch(@layout.tab_width)
      == was.stretch(@layout.tab_width).grown(@text_at(id).size - was.text.size)

  proof @page_is_summed(id)
  edit slab = @slabs[id / slab_pages]
  edit bytes = slab.bytes.chunk(id % slab_pages, room)
  has_moved =
    slab.marks[id % slab_pages].type_at(edit bytes, edit caret, start, added, @layout, page_start)
  proof @page_is_summed(id)

  has_moved
}

// Replaces a range of a page's text with some that fits.
pub fn Pool.replace(edit self, id: PageId, start: Int, end: Int, added: [u8]) {
  proved require @is_sound(), @is_used(id), 0 <= start <= end <= @text_at(id).size
  proved require @text_at(id).size - (end - start) + added.size
    <= @layout.page_size() + @layout.slack()

  claim never panics
  claim @has_replaced(old self, [(old self).page_ref(id)], [@page_ref(id)]) and @is_used(id)
  claim @text_at(id) == edited((old self).text_at(id), start, end, added)

  edit slab = @slabs[id / slab_pages]
  edit bytes = slab.bytes.chunk(id % slab_pages, room)
  slab.marks[id % slab_pages].replace(edit bytes, start, end, added, @layout)
}

// Replaces a range of a page's text, and returns the pages that take its place.
pub fn Pool.splice(edit self, page: PageRef, start: Int, end: Int, bytes: [u8]) -> List<Leaf> {
  proved require @is_sound(), @holds(page), 0 <= start <= end <= page.text.size

  claim never panics except [too_many_pages]
  claim @has_replaced(old self, [page], pages_of(result))
  claim is_cut_from(pages_of(result), edited(page.text, start, end, bytes))
  claim every leaf in result { leaf.is_sound(@layout) }
  claim result.size > 0 or edited(page.text, start, end, bytes).size == 0

  id = page.id
  size = @page(id).marks.size - (end - start) + bytes.size
  if 0 < size <= @layout.page_size() + @layout.slack() {
    @replace(id, start, end, bytes)
    only = @leaf(id)
    proof one_page(only.page, 1)
    return [only]
  }

  if size == 0 {
    @release(page)
    return []
  }

  // The page keeps as much as a new one would get, so what's before the edit needn't be read again.
  old_text = copy @page(id).text()
  text = Pieces { head: old_text[..start], middle: bytes, tail: old_text[end..] }
  spec whole = edited(page.text, start, end, bytes)
  prove text.whole() == whole
  cut = text.cut_near(@layout.page_size())
  kept = min(start, cut)
  var filler = List.filled(cut - kept, u8(0))
  text.copy_to(kept, edit filler)
  @replace(id, kept, old_text.size, filler)
  first = @leaf(id)

  spec shortened = self
  rest = @add(text.from(cut))
  proof {
    one_page(first.page, 1)
    cuts_join([first.page], pages_of(rest), whole, cut, whole.size)
    replacing_part(old self, shortened, self, [page], [first.page], [], pages_of(rest), [])
  }

  [first] + rest
}

// Moves the text of one page to the end of another, which has room for it.
pub fn Pool.merge(edit self, first: PageRef, second: PageRef) -> List<Leaf> {
  proved require @is_sound(), @holds_all([first, second])

  claim never panics except [too_many_pages]
  claim @has_replaced(old self, [first, second], pages_of(result))
  claim is_recut([first, second], pages_of(result))
  claim every leaf in result { leaf.is_sound(@layout) }

  (end, text) = (@page(first.id).marks.size, copy @page(second.id).text())
  @release(second)

  merged = @splice(first, end, end, text)
  proof texts_join([first], [second])

  merged
}
