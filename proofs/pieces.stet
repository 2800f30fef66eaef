// Where a text is cut, and what each of its pages holds.
part of pieces

pub spec fn Pieces.whole(self) -> List<u8> { @head + @middle + @tail }

pub spec fn clean_cut_near(text: [u8], offset: Int) -> Int {
  require offset == 0 or offset >= 3

  claim 0 <= result <= min(offset, text.size)
  claim if 0 < offset < text.size {
    offset - 3 <= result and is_clean_cut(text, result)
  } else {
    result == min(offset, text.size)
  }

  if offset == 0 or offset >= text.size { return min(offset, text.size) }
  if not continues(text, offset) { return offset }
  if not continues(text, offset - 1) { return offset - 1 }
  if not continues(text, offset - 2) { return offset - 2 }
  if not continues(text, offset - 3) { offset - 3 } else { offset }
}

pub spec fn Pieces.page_start(self, number: Int, layout: Layout) -> Int {
  claim 0 <= result <= @whole().size

  if number <= 0 { 0 } else { clean_cut_near(@whole(), number * layout.page_size()) }
}

pub spec fn Pieces.page_text(self, number: Int, layout: Layout) -> List<u8> {
  opaque

  start = @page_start(number, layout)
  @whole()[start..max(start, @page_start(number + 1, layout))]
}

pub spec fn Pieces.has_filled(
  self,
  number: Int,
  marks: Marks,
  bytes: [u8],
  layout: Layout,
) -> Bool {
  marks.is_sound(bytes, layout.tab_width)
    and marks.fits(layout)
    and bytes[..marks.size] == @page_text(number, layout)
}

pub proof fn Pieces.pages_are_cut(self, pages: [PageRef], layout: Layout) {
  require every k in 0..pages.size { pages[k].text == @page_text(k, layout) }
  decreases pages.size

  claim is_cut_from(pages, @whole()[..@page_start(pages.size, layout)])

  if pages.size == 0 { return }
  (early, last) = (pages[..pages.size - 1], pages[pages.size - 1])
  @pages_are_cut(early, layout)
}
