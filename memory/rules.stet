// The rules for how much memory a text takes, and why they keep to README.md's bounds. The pool
// follows them in allocating.stet, and check_bounds.stet tries the bounds under real limits.
//
// - A new index has no budget, so its slabs just hold its pages. Those are full, and each takes
//   4,096 bytes for 3,840 of text. With the branches, that's well under a quarter more.
// - Edits leave pages at least half full on average, since two neighbors that would fit in one are
//   merged. So a growing text has at most about twice the pages that it would fill. Reserving ahead
//   takes the pool to that same number, or a sixteenth past what it has, whichever is more. Either
//   is under two and a half times the text.
// - Only the last slab has pages reserved ahead, and the longest slab is about 70 MB. Each is
//   reserved whole, even by `restore`, so that it never has to move as it fills.
// - Giving memory back means indexing what's left again, which holds that twice more for a moment.
//   It's under a tenth of the text, so both fit in a quarter of what the index had.
import ../page { Layout, room }
import ../summary { max_size }

// A page's room and its marks.
pub const page_bytes = room + 192

// The most pages in a slab. Their text just fits in 32 huge pages. The allocator keeps smaller
// blocks when they're freed, and doesn't return them to the system.
pub const slab_pages = 17_152

// How many pages a pool may have in all, if it reserves ahead.
pub data Budget { pages: Size }

pub const no_budget = Budget { pages: 0 }

// An edit's budget is twice the pages that the text would have filled before it. That goes by the
// text and not by the pages that it's in, since those may be half empty. It leaves out the new
// bytes, since the edit may be holding a copy of them.
pub fn edit_budget(old_text_size: Int, layout: Layout) -> Budget {
  proved require 0 <= old_text_size <= max_size

  claim never panics

  Budget { pages: 2 * old_text_size / layout.page_size() }
}

// Returns how many pages a new slab gets, in a pool that has `page_count` and needs `wanted` more.
pub fn new_slab_pages(page_count: Int, wanted: Int, budget: Budget) -> Int {
  proved require page_count >= 0, wanted >= 1

  claim never panics
  claim 1 <= result <= slab_pages

  // Even over its budget a pool grows by a sixteenth, so that few slabs are short.
  claim result >= min(page_count / 16, slab_pages)

  ahead = max(budget.pages - page_count, page_count / 16)
  min(max(wanted, ahead), slab_pages)
}

// An edit gives memory back if both of these hold. Otherwise the pages that it freed are kept for
// later edits. They're apart so that a keystroke only has to ask the first.

pub inline fn can_afford_giving_back(old_text_size: Int, text_size: Int) -> Bool {
  10 * text_size < old_text_size
}

pub inline fn is_worth_giving_back(pool_bytes: Int, text_size: Int) -> Bool {
  // With the branches and the list of free pages, this is still under 1 MB.
  pool_bytes - text_size > 950_000
}
