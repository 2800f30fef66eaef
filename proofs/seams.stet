// No character is split between two pages, so pages that are read by themselves give the answers of
// one scan of the whole text.
import ../pool { PageRef }
import ../scan { edited, is_inside_char }
import ./chars { are_copied, char_is_copied, continues, copies_read_alike }
import ./pages {
  is_clean_cut, is_cut_from, is_edit, is_recut, is_seam, one_page, seams_join, size_of, summed,
  text_of, texts_join, three_join,
}
import ./stretch { measured, measured_alike, measured_splits }

// Whether some pages hold the part of a text from `start` on, and split none of its characters.
pub spec fn lie_at(pages: [PageRef], text: [u8], start: Int) -> Bool {
  opaque

  claim if result {
    are_copied(text_of(pages), 0, text, start, size_of(pages))
      and not is_inside_char(text, start)
      and not is_inside_char(text, start + size_of(pages))
  }

  are_copied(text_of(pages), 0, text, start, size_of(pages))
    and every offset in 0..=size_of(pages) {
      not is_seam(pages, offset) or not is_inside_char(text, start + offset)
    }
}

pub spec fn split_no_char(pages: [PageRef]) -> Bool { lie_at(pages, text_of(pages), 0) }

pub proof fn middle_lies_at(
  left: [PageRef],
  middle: [PageRef],
  right: [PageRef],
  text: [u8],
  start: Int,
) {
  require lie_at(left + middle + right, text, start)

  claim lie_at(middle, text, start + size_of(left))

  three_join(left, middle, right, 0)
  prove every offset in 0..=size_of(middle) {
    not is_seam(middle, offset) or not is_inside_char(text, start + size_of(left) + offset)
  } by {
    three_join(left, middle, right, size_of(left) + offset)
  }
}

pub proof fn pages_are_scanned(pages: [PageRef], text: [u8], start: Int, tab_width: Int) {
  require lie_at(pages, text, start), tab_width >= 1
  decreases pages.size

  claim summed(pages, tab_width) == measured(text, start, start + size_of(pages), tab_width)

  if pages.size == 0 { return }
  (early, last) = (pages[..pages.size - 1], pages[pages.size - 1])
  pages_are_scanned(early, text, start, tab_width)
  cut = start + size_of(early)
  measured_alike(last.text, 0, text, cut, last.text.size, tab_width)
  measured_splits(text, start, cut, cut + last.text.size, tab_width)
}

pub proof fn clean_cut_splits_none(text: [u8], offset: Int) {
  require is_clean_cut(text, offset)

  claim not is_inside_char(text, offset)
}

pub proof fn cuts_split_none(cut: [PageRef], pages: [PageRef], text: [u8]) {
  require is_cut_from(cut, text), is_recut(cut, pages)

  claim split_no_char(pages)
}

// An edit makes no character across an earlier offset, unless it's near and may continue one.
pub proof fn earlier_offset(text: [u8], start: Int, end: Int, added: [u8], offset: Int) {
  require 0 <= offset <= start <= end <= text.size

  spec now = edited(text, start, end, added)

  require offset == 0 or offset + 3 <= start or not continues(now, start)

  claim not is_inside_char(now, offset) or is_inside_char(text, offset)
}

// Nor across a later one, unless it's near and the edit ends inside a character.
proof fn later_offset(text: [u8], start: Int, end: Int, added: [u8], past: Int) {
  require 0 <= start <= end <= end + past <= text.size

  spec (now, cut) = (edited(text, start, end, added), start + added.size)

  require end + past == text.size or past >= 3 or not is_inside_char(now, cut)

  claim not is_inside_char(now, cut + past) or is_inside_char(text, end + past)
}

// Whether an edit ends between characters, and makes none across an earlier offset.
pub spec fn joins_no_chars(text: [u8], start: Int, end: Int, added: [u8]) -> Bool {
  opaque

  require 0 <= start <= end <= text.size

  now = edited(text, start, end, added)
  not is_inside_char(now, start + added.size) and every offset in 0..=start {
    not is_inside_char(now, offset) or is_inside_char(text, offset)
  }
}

pub proof fn edit_between_chars(text: [u8], start: Int, end: Int, added: [u8]) {
  require 0 <= start <= end <= text.size, not continues(added, 0), not continues(text, end)

  claim joins_no_chars(text, start, end, added)
}

pub proof fn widened_edit(text: [u8], start: Int, end: Int, added: [u8], wide_end: Int) {
  require 0 <= start <= end <= wide_end <= min(end + 3, text.size)
  require every i in end..wide_end { continues(text, i) },
    wide_end == end + 3 or not continues(text, wide_end)

  spec wide_start = max(start - 3, 0)
  spec widened = text[wide_start..start] + added + text[end..wide_end]

  claim edited(text, wide_start, wide_end, widened) == edited(text, start, end, added)
  claim joins_no_chars(text, wide_start, wide_end, widened)
}

pub proof fn edit_splits_none(was: [PageRef], now: [PageRef], start: Int, end: Int, added: [u8]) {
  require split_no_char(was),
    is_edit(was, now, start, end, added),
    joins_no_chars(text_of(was), start, end, added)

  claim split_no_char(now)
}

// An edit within one page splits no character if it's far from that page's ends, or is between
// characters.
pub proof fn edit_in_page(
  before: [PageRef],
  page: PageRef,
  changed: PageRef,
  after: [PageRef],
  start: Int,
  end: Int,
  added: [u8],
) {
  spec (was, now, base) = (before + [page] + after, before + [changed] + after, size_of(before))

  require split_no_char(was), base <= start <= end <= base + page.text.size
  require changed.text == edited(page.text, start - base, end - base, added)
  require (not continues(added, 0) and not continues(text_of(was), end))
    or ((base == 0 or base + 3 <= start)
      and (size_of(after) == 0 or end + 3 <= base + page.text.size))

  claim end <= size_of(was) and text_of(now) == edited(text_of(was), start, end, added)
  claim split_no_char(now)

  one_page(page, 1)
  one_page(changed, 1)
  three_join(before, [page], after, 0)
  three_join(before, [changed], after, 0)
  (text, cut) = (text_of(was), start + added.size)
  prove text_of(now) == edited(text, start, end, added)
  prove continues(text_of(now), cut) == continues(text, end)
  prove every offset in 0..=size_of(now) {
    not is_seam(now, offset) or not is_inside_char(text_of(now), offset)
  } by {
    three_join(before, [changed], after, offset)
    if offset <= base {
      three_join(before, [page], after, offset)
      earlier_offset(text, start, end, added, offset)
    } else if offset >= base + changed.text.size {
      three_join(before, [page], after, offset - cut + end)
      later_offset(text, start, end, added, offset - cut)
    }
  }
}
