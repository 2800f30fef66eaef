// Finds room for new pages, and takes back those that are released. memory/rules.stet says how
// much to reserve.
part of pool

// Some pages whose ids are next to each other. Its memory is reserved once, so that it needn't move
// as it fills. Each slab has `slab_pages` ids to itself, and a short one skips the rest.
type Slab {
  marks: List<Marks> = [],
  bytes: List<u8> = [],  // The room of each page in turn.
}
  // A list may be copied when it grows, and a keystroke can't wait for a long one.
  claim @bytes.size <= 1 << 26 and @marks.size * room <= 1 << 26

inline fn Slab.reserve(edit self, more_pages: Int) {
  @marks.reserve_exact(more_pages)
  @bytes.reserve_exact(more_pages * room)
}

const max_slabs = max_pages / slab_pages

pub fn Pool.release(edit self, page: PageRef) {
  proved require @is_sound(), @holds(page)

  claim never panics
  claim @has_replaced(old self, [page], [])

  @free_ids.push(page.id)
}

pub fn Pool.free_count(self) -> Int { @free_ids.size }

// The memory of all its pages: in use, free or reserved ahead.
pub fn Pool.total_bytes(self) -> Int {
  proved require @is_sound()

  claim never panics
  claim result >= 0

  (@page_count + @pages_ahead) * page_bytes
}

// Returns the range of ids of up to `most` pages that are together in a slab, and aren't in use.
fn Pool.claim_run(edit self, most: Int, budget: Budget) -> (Int, Int) {
  proved require @is_sound(), 1 <= most <= 1 << 46

  claim never panics except [too_many_pages]
  claim @is_sound() and @layout == old @layout
  claim 0 <= result.0 < result.1 <= result.0 + most and @has_page(result.1 - 1)
  claim result.0 / slab_pages == (result.1 - 1) / slab_pages
  claim every id in result.0..result.1 { not @is_free(id) and not (old self).is_used(id) }
  claim @keeps_others(old self, 0, 0)

  // It only gives up when every page is in use and the ids have run out. Apart from too few for
  // another slab, each id that fits in 32 bits is then a page's, or was skipped by a short slab.
  // Under one in fifty are skipped.
  claim before too_many_pages() {
    (old @free_ids).is_empty()
      and old @page_count + (old self).skipped_ids() + slab_pages > 1 << 32
      and (old self).skipped_ids() < (1 << 32) / 50
  }

  last = @free_ids.pop() else {
    if @pages_ahead == 0 { @add_slab(most, budget) }
    count = min(most, @pages_ahead)
    first_new = @grow_by(count)
    return (first_new, first_new + count)
  }

  var first = Int(last), end = Int(last) + 1
  while end - first < most
      and first % slab_pages > 0
      and @free_ids.last() is some(id)
      and Int(id) == first - 1 {
    invariant @free_ids.size + end - first == (old @free_ids).size
      and @free_ids == (old @free_ids)[..@free_ids.size]

    @free_ids.pop()
    first -= 1
  }

  (first, end)
}

// Starts a slab that has room for `wanted` pages, or is as long as a slab can be.
fn Pool.add_slab(edit self, wanted: Int, budget: Budget) {
  proved require @is_sound(), @pages_ahead == 0, wanted >= 1

  claim never panics except [too_many_pages]
  claim @is_sound() and @layout == old @layout and @free_ids == old @free_ids
  claim @pages_ahead >= 1 and @keeps_others(old self, 0, 0)
  claim every id in 0..max_pages { @has_page(id) == (old self).has_page(id) }

  if @slabs.size == max_slabs { too_many_pages() }
  @slabs.push(Slab {})
  @pages_ahead = rules.new_slab_pages(@page_count, wanted, budget)
}

// Adds some of the pages that the last slab has reserved, and returns the id of the first.
fn Pool.grow_by(edit self, count: Int) -> Int {
  proved require @is_sound(), 1 <= count <= @pages_ahead

  claim never panics
  claim @is_sound() and @layout == old @layout and @free_ids == old @free_ids
  claim @page_count == old @page_count + count and @keeps_others(old self, 0, 0)
  claim result >= 0 and result / slab_pages == (result + count - 1) / slab_pages
  claim every id in result..result + count { @has_page(id) and not (old self).has_page(id) }

  number = @slabs.size - 1
  edit slab = @slabs[number]
  held = slab.marks.size

  // Reserving waits until now, since a slab that's filled at once gets memory that's already zeroed
  // if it isn't reserved, and a plain copy of a pool has lost what was.
  if count < held + @pages_ahead { slab.reserve(@pages_ahead) }

  slab.marks.grow_by(count, Marks())
  slab.bytes.grow_by(count * room, 0)
  @page_count += count
  @pages_ahead -= count
  number * slab_pages + held
}

// Becomes the same as another pool. A plain copy would hold both pools' pages at once, and would
// leave out those reserved ahead, so that the last slab would have to move as it filled.
pub fn Pool.restore(edit self, kept: Pool) {
  proved require kept.is_sound()

  claim never panics
  claim identical(self, kept)

  @slabs.clear()
  var slabs = List<Slab>()
  for number, slab in kept.slabs {
    var copied = Slab {}
    copied.reserve(
      slab.marks.size + if number == kept.slabs.size - 1 { kept.pages_ahead } else { 0 }
    )
    copied.marks.extend(slab.marks)
    copied.bytes.extend(slab.bytes)
    slabs.push(copied)
  }

  self = Pool { ..kept, slabs }
}

pub fn too_many_pages() -> never { panic("a text's pages have used up their {max_pages} ids") }
