// All the pages of a text, in no particular order. They're in a few long lists because that wastes
// no memory between them and gets huge pages from the system, which makes a jump much quicker.
part allocating, page_editing, prefetching, proofs/pool

import ./memory/rules { Budget, no_budget, page_bytes, slab_pages }
import ./page { Caret, Layout, Marks, Page, pages_have_room, room, usual_chunk_size }
import ./pieces { Pieces }
import ./proofs/chars { copies_read_alike }
import ./proofs/pages { cuts_join, is_cut_from, is_recut, one_page, size_of, texts_join }
import ./proofs/stretch { Stretch, measured, measured_alike }
import ./scan { edited }
import ./summary { Cursor, Summary, max_size }
import ./widths { block_size }

pub type PageId = u32

const max_pages = 1 << 32

// Refers to a page by its id. The proofs also keep its text here, so that they can say what a tree
// holds.
pub data PageRef { id: PageId = 0, text: ProofOnly<List<u8>> = proof_only([]) }

pub type Pool {
  pub readonly layout: Layout,
  pub readonly page_count: Int = 0,  // It counts those that are in use, and those that are free.
  pages_ahead: Int = 0,  // How many more the last slab has reserved. The others are full.
  slabs: List<Slab> = [],
  free_ids: List<PageId> = [],  // The pages that were released, and can be used again.
}

// A page that's been made or changed.
pub data Leaf { page: PageRef, summary: Summary }

pub fn Pool.new(layout: Layout) -> Pool {
  claim result.is_sound() and result.layout == layout

  Pool { layout }
}

pub inline fn Pool.page(self, id: PageId) -> Page {
  // This divides in 32 bits, since with an Int the compiler leaves out some of the versions for
  // AVX-512.
  slab = @slabs[id / slab_pages]
  Page { marks: slab.marks[id % slab_pages], bytes: slab.bytes.chunk(id % slab_pages, room) }
}

pub inline fn Pool.leaf(self, id: PageId) -> Leaf {
  proved require @is_used(id)

  claim never panics
  claim result.page.id == id and @holds(result.page) and result.is_sound(@layout)
  claim result.summary.stretch() == @page(id).marks.ruler.row(@layout.tab_width).total()

  proof @page_is_summed(id)
  Leaf {
    page: PageRef { id, text: proof_only(@text_at(id)) },
    summary: @page(id).marks.ruler.summary(@layout.tab_width),
  }
}

// Cuts text between characters into new pages, which are full but for the last. Empty text makes
// one empty page.
pub fn Pool.add(edit self, text: Pieces, budget: Budget) -> List<Leaf> {
  proved require @is_sound()

  claim never panics except [too_many_pages]
  claim @has_replaced(old self, [], pages_of(result))
    and is_cut_from(pages_of(result), text.whole())
  claim result.size > 0 and every leaf in result { leaf.is_sound(@layout) }

  layout = @layout
  proof pages_have_room(layout)
  count = max(text.size().ceil_div(layout.page_size()), 1)
  var leaves = List<Leaf>()
  leaves.reserve(count)
  while leaves.size < count {
    invariant leaves.size <= count and @has_replaced(old self, [], pages_of(leaves))
    invariant every k in 0..leaves.size {
      leaves[k].is_sound(layout) and leaves[k].page.text == text.page_text(k, layout)
    }

    spec (earlier, done) = (self, pages_of(leaves))
    @add_run(text, count, budget, edit leaves)
    proof {
      prove pages_of(leaves) == done + pages_of(leaves[done.size..]) + [] and done == done + [] + []
      replacing_part(old self, earlier, self, [], done, [], pages_of(leaves[done.size..]), [])
    }
  }

  proof text.pages_are_cut(pages_of(leaves), layout)
  prove text.page_start(count, layout) == text.whole().size
  leaves
}

// Makes some more of a text's `count` pages, as many as the pool has next to each other.
fn Pool.add_run(edit self, text: Pieces, count: Int, budget: Budget, edit leaves: List<Leaf>) {
  proved require @is_sound(), leaves.size < count <= 1 << 46

  spec kept = (old leaves).size
  claim never panics except [too_many_pages]
  claim kept < leaves.size <= count and leaves[..kept] == old leaves
  claim @has_replaced(old self, [], pages_of(leaves[kept..]))
  claim every k in kept..leaves.size {
    leaves[k].is_sound(@layout) and leaves[k].page.text == text.page_text(k, @layout)
  }

  done = leaves.size
  (first, end) = @claim_run(count - done, budget)
  edit slab = @slabs[first / slab_pages]
  from = first % slab_pages
  to = from + end - first
  text.fill_pages(done, edit slab.marks[from..to], edit slab.bytes[from * room..to * room], @layout)
  prove every id in first..end {
    @is_used(id) and @text_at(id) == text.page_text(done + id - first, @layout)
  }

  for id in first..end {
    invariant leaves.size == done + id - first and leaves[..done] == old leaves
    invariant every k in done..leaves.size {
      leaves[k].is_sound(@layout)
        and leaves[k].page.id == first + k - done
        and @holds(leaves[k].page)
    }

    leaves.push(@leaf(PageId(id)))
  }
}
