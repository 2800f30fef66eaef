// What a list of pages holds, and how an edit may change where one page ends and the next begins.
import ../pool { PageRef }
import ../scan { char_size, edited, is_inside_char }
import ./chars { are_copied, char_is_copied, char_shape, continues, copies_read_alike, read_alike }
import ./stretch {
  Stretch, join_is_associative, join_is_possible, measured, measured_alike, measured_is_possible,
  measured_splits,
}

pub spec fn text_of(pages: [PageRef]) -> List<u8> {
  opaque

  decreases pages.size

  claim pages.size > 0 or result.size == 0

  if pages.size == 0 {
    []
  } else {
    text_of(pages[..pages.size - 1]) + pages[pages.size - 1].text
  }
}

pub spec fn size_of(pages: [PageRef]) -> Int { text_of(pages).size }

// Joins the summaries of pages that are each read by themselves.
pub spec fn summed(pages: [PageRef], tab_width: Int) -> Stretch {
  opaque

  require tab_width >= 1
  decreases pages.size

  claim result.size == size_of(pages)
  claim pages.size > 0 or result == Stretch {}

  if pages.size == 0 { return Stretch {} }
  summed(pages[..pages.size - 1], tab_width)
    .join(pages[pages.size - 1].stretch(tab_width), tab_width)
}

// Whether a page begins or ends at `offset`.
pub spec fn is_seam(pages: [PageRef], offset: Int) -> Bool {
  opaque

  decreases pages.size

  claim if result { 0 <= offset <= size_of(pages) }
  claim if offset == 0 or offset == size_of(pages) { result }

  offset == size_of(pages) or (pages.size > 0 and is_seam(pages[..pages.size - 1], offset))
}

pub proof fn one_page(page: PageRef, tab_width: Int) {
  require tab_width >= 1

  claim text_of([page]) == page.text and summed([page], tab_width) == page.stretch(tab_width)
  claim every offset in 1..page.text.size { not is_seam([page], offset) }

  measured_is_possible(page.text, 0, page.text.size, tab_width)
}

pub proof fn texts_join(a: [PageRef], b: [PageRef]) {
  decreases b.size

  claim text_of(a + b) == text_of(a) + text_of(b)

  if b.size > 0 { texts_join(a, b[..b.size - 1]) }
}

pub proof fn seams_join(a: [PageRef], b: [PageRef], offset: Int) {
  decreases b.size

  claim is_seam(a + b, offset) == (is_seam(a, offset) or is_seam(b, offset - size_of(a)))

  if b.size > 0 { seams_join(a, b[..b.size - 1], offset) }
}

pub proof fn sums_join(a: [PageRef], b: [PageRef], tab_width: Int) {
  require tab_width >= 1
  decreases b.size

  claim summed(a, tab_width).is_possible(tab_width) and summed(b, tab_width).is_possible(tab_width)
  claim summed(a + b, tab_width) == summed(a, tab_width).join(summed(b, tab_width), tab_width)

  sum_is_possible(a, tab_width)
  if b.size > 0 {
    (early, last) = (b[..b.size - 1], b[b.size - 1])
    sums_join(a, early, tab_width)
    measured_is_possible(last.text, 0, last.text.size, tab_width)
    join_is_associative(
      summed(a, tab_width),
      summed(early, tab_width),
      last.stretch(tab_width),
      tab_width,
    )
  }
}

pub proof fn sum_is_possible(pages: [PageRef], tab_width: Int) {
  require tab_width >= 1
  decreases pages.size

  claim summed(pages, tab_width).is_possible(tab_width)

  if pages.size > 0 {
    (early, last) = (pages[..pages.size - 1], pages[pages.size - 1])
    sum_is_possible(early, tab_width)
    measured_is_possible(last.text, 0, last.text.size, tab_width)
  }
}

// Whether no character could lie across `offset`, whatever came before or after the text.
pub spec fn is_clean_cut(text: [u8], offset: Int) -> Bool {
  0 <= offset < text.size
    and (not continues(text, offset)
      or (continues(text, offset - 1)
        and continues(text, offset - 2)
        and continues(text, offset - 3)))
}

// Whether `now` has the text of `was` with a range replaced. Each of its seams is an old one, or is
// at the end of the new bytes, or is a clean cut.
pub spec fn is_edit(was: [PageRef], now: [PageRef], start: Int, end: Int, added: [u8]) -> Bool {
  opaque

  claim if result {
    0 <= start <= end <= size_of(was) and text_of(now) == edited(text_of(was), start, end, added)
  }

  0 <= start <= end <= size_of(was)
    and text_of(now) == edited(text_of(was), start, end, added)
    and every offset in 0..=size_of(now) {
      not is_seam(now, offset)
        or (offset <= start and is_seam(was, offset))
        or offset == start + added.size
        or (offset > start + added.size and is_seam(was, offset - start - added.size + end))
        or is_clean_cut(text_of(now), offset)
    }
}

// Whether `now` has the text of `was`, and no seam that could split a character unless `was` has
// it.
pub spec fn is_recut(was: [PageRef], now: [PageRef]) -> Bool {
  opaque

  claim if result { text_of(now) == text_of(was) }
  claim if now == was { result }

  text_of(now) == text_of(was) and every offset in 0..=size_of(now) {
    not is_seam(now, offset) or is_seam(was, offset) or is_clean_cut(text_of(now), offset)
  }
}

pub proof fn three_join(left: [PageRef], middle: [PageRef], right: [PageRef], offset: Int) {
  spec (all, inner) = (left + middle + right, offset - size_of(left))

  claim text_of(all) == text_of(left) + text_of(middle) + text_of(right)
  claim is_seam(all, offset)
    == (is_seam(left, offset) or is_seam(middle, inner) or is_seam(right, inner - size_of(middle)))
  claim if is_clean_cut(text_of(middle), inner) { is_clean_cut(text_of(all), offset) }
}

pub proof fn recut_in_context(left: [PageRef], was: [PageRef], now: [PageRef], right: [PageRef]) {
  require is_recut(was, now)

  spec (before, after) = (left + was + right, left + now + right)

  claim is_recut(before, after)

  three_join(left, was, right, 0)
  three_join(left, now, right, 0)
  prove every offset in 0..=size_of(after) {
    not is_seam(after, offset) or is_seam(before, offset) or is_clean_cut(text_of(after), offset)
  } by {
    three_join(left, was, right, offset)
    three_join(left, now, right, offset)
  }
}

pub proof fn edit_in_context(
  left: [PageRef],
  was: [PageRef],
  now: [PageRef],
  right: [PageRef],
  start: Int,
  end: Int,
  added: [u8],
) {
  require is_edit(was, now, start, end, added)

  spec (before, after, base) = (left + was + right, left + now + right, size_of(left))

  claim is_edit(before, after, base + start, base + end, added)

  three_join(left, was, right, 0)
  three_join(left, now, right, 0)
  prove every offset in 0..=size_of(after) {
    not is_seam(after, offset)
      or (offset <= base + start and is_seam(before, offset))
      or offset == base + start + added.size
      or (offset > base + start + added.size and is_seam(before, offset - start - added.size + end))
      or is_clean_cut(text_of(after), offset)
  } by {
    three_join(left, was, right, offset)
    three_join(left, was, right, offset - start - added.size + end)
    three_join(left, now, right, offset)
  }
}

pub proof fn edit_then_recut(
  was: [PageRef],
  now: [PageRef],
  later: [PageRef],
  start: Int,
  end: Int,
  added: [u8],
) {
  require is_edit(was, now, start, end, added), is_recut(now, later)

  claim is_edit(was, later, start, end, added)
}

// An edit that runs off the end of `head`, and a deletion from the start of `tail`, are one edit if
// the pages between them are dropped.
pub proof fn edit_across(
  head: [PageRef],
  new_head: [PageRef],
  dropped: [PageRef],
  tail: [PageRef],
  new_tail: [PageRef],
  start: Int,
  end: Int,
  added: [u8],
) {
  require is_edit(head, new_head, start, size_of(head), added), is_edit(tail, new_tail, 0, end, [])

  spec (before, after, stop) =
    (head + dropped + tail, new_head + new_tail, size_of(head) + size_of(dropped) + end)

  claim is_edit(before, after, start, stop, added)

  texts_join(new_head, new_tail)
  prove size_of(new_head) == start + added.size
  prove text_of(after) == edited(text_of(before), start, stop, added)
  prove every offset in 0..=size_of(after) {
    not is_seam(after, offset)
      or (offset <= start and is_seam(before, offset))
      or offset == start + added.size
      or (offset > start + added.size and is_seam(before, offset - start - added.size + stop))
      or is_clean_cut(text_of(after), offset)
  } by {
    three_join(head, dropped, tail, offset)
    three_join(head, dropped, tail, offset - start - added.size + stop)
    seams_join(new_head, new_tail, offset)
  }
}

pub proof fn recut_twice(was: [PageRef], now: [PageRef], later: [PageRef]) {
  require is_recut(was, now), is_recut(now, later)

  claim is_recut(was, later)
}

// Whether the pages were cut from one text, so that each seam between them is a clean cut.
pub spec fn is_cut_from(pages: [PageRef], text: [u8]) -> Bool {
  text_of(pages) == text
    and every offset in 1..text.size { not is_seam(pages, offset) or is_clean_cut(text, offset) }
}

pub proof fn cut_is_edit(page: PageRef, now: [PageRef], start: Int, end: Int, added: [u8]) {
  require 0 <= start <= end <= page.text.size,
    is_cut_from(now, edited(page.text, start, end, added))

  claim is_edit([page], now, start, end, added)
}

// Pages that are cut from the two sides of a clean cut are cut from the whole.
pub proof fn cuts_join(a: [PageRef], b: [PageRef], text: [u8], cut: Int, end: Int) {
  require 0 <= cut <= end <= text.size, cut == 0 or cut == end or is_clean_cut(text[..end], cut)
  require is_cut_from(a, text[..cut]), is_cut_from(b, text[cut..end])

  claim is_cut_from(a + b, text[..end])

  prove every offset in 1..end {
    not is_seam(a + b, offset) or is_clean_cut(text[..end], offset)
  } by {
    seams_join(a, b, offset)
  }
}
