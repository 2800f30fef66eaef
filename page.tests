import random
import ./summary { Cursor }
import ./test/answers
import ./test/plain
import ./test/samples { SmallTabWidth, Style }

type Sizes { tab_width: SmallTabWidth, chunk_size: Int } where 12 <= chunk_size <= 70

// Checks a page that holds `text`, and begins at `start` in some larger one.
fn check_page(page: Page, text: [u8], start: Cursor, tab_width: TabWidth) {
  expect page.text() == text and page.bytes[text.size..].all(byte => byte == 0)

  places = answers.places(text, tab_width, start.column)
  for offset, place in places {
    cursor = page.cursor_at(start.offset + offset, start, tab_width)
    expect (cursor.line, cursor.column) == (start.line + place.line, place.column)
  }

  end = places[text.size]
  expect start.after(page.marks.ruler.summary(tab_width), tab_width)
    == Cursor { offset: start.offset + text.size, line: start.line + end.line, column: end.column }

  for number, line in answers.lines(text, tab_width, start.column) {
    expect number == 0 or page.newline_before(number, proof_only(tab_width)) == line.start - 1
    for (column, offset) in line.landings {
      // It's the tree that steps back over the CR of a CR LF.
      expect page.offset_at(start.line + number, column, start, tab_width)
        == offset + Int(text[offset..].starts_with("\r\n"))
    }
  }
}

test "after any edits, a page answers as a plain scan does" (
  seed: u16,
  style: Style,
  edit_count: u8,
  column: u8,
  sizes: Sizes,
) {
  set_time_limit(120s)
  layout = Layout { tab_width: sizes.tab_width, chunk_size: sizes.chunk_size }
  var rng = random.new(seed)
  var text = copy samples.text(edit rng, style, rng.below(200)).first_items(layout.page_size())
  var bytes = concat([text, List.filled(room - text.size, u8(0x80))])
  var marks = marks_for(edit bytes, text.size, layout)
  for _ in 0..edit_count % 16 {
    reach = if rng.chance(0.8) { 4 } else { 100 }
    start = rng.below(text.size + 1)
    end = min(start + rng.below(reach), text.size)
    free = layout.page_size() + layout.slack() - text.size + (end - start)
    added = copy samples.text(edit rng, style, rng.below(reach)).first_items(free)

    text.replace_range(start, end, added)
    marks.replace(edit bytes, start, end, added, layout)
  }

  check_page(Page { marks, bytes }, text, Cursor { offset: 7, line: 3, column }, layout.tab_width)
}

test "a page can be typed full, and then emptied" {
  set_time_limit(120s)
  layout = Layout { tab_width: each(4, 65_535) }
  text = "я\t語😀\t\t\t\t\t\t".repeat(244).bytes
  var bytes = List.filled(room, u8(0))
  var marks = marks_for(edit bytes, 0, layout)
  for byte in text {
    marks.replace(edit bytes, marks.size, marks.size, [byte], layout)
  }

  expect marks.size == room
  expect Page { marks, bytes }.cursor_at(room, Cursor {}, layout.tab_width).column
    == plain.at_offset(text, text.size, layout.tab_width).column

  while marks.size > 0 { marks.replace(edit bytes, 0, 1, [], layout) }
  check_page(Page { marks, bytes }, "", Cursor {}, layout.tab_width)
}
