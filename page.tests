import random
import ./summary { Cursor }
import ./test/plain
import ./test/samples { Style }

type Sizes { tab_width: Int, chunk_size: Int } where 1 <= tab_width <= 9 and 12 <= chunk_size <= 70

// Asks for every offset, every line, and every column up to just past the end of each line.
fn check_answers(page: Page, text: [u8], start: Cursor, tab_width: TabWidth) {
  expect page.text() == text and page.bytes[text.size..].all(byte => byte == 0)

  var place = plain.Place { column: start.column }
  for offset in 0..=text.size {
    place = plain.at_offset(text, offset, tab_width, place)
    cursor = page.cursor_at(start.offset + offset, start, tab_width)
    expect (cursor.line, cursor.column) == (start.line + place.line, place.column)
  }

  expect start.after(page.marks.ruler.summary(tab_width), tab_width) == Cursor {
    offset: start.offset + text.size,
    line: start.line + place.line,
    column: place.column,
  }

  for line, offset in plain.line_starts(text) {
    expect line == 0 or page.newline_before(line, proof_only(tab_width)) == offset - 1
    place = plain.Place { offset, line, column: if line == 0 { start.column } else { 0 } }
    end = plain.at_column(text, line, Int.max_value(), tab_width, place) else panic("no such line")
    for column in place.column..end.column + 2 {
      place = plain.at_column(text, line, column, tab_width, place) else panic("no such line")

      // It's the tree that steps back over the CR of a CR LF.
      expect page.offset_at(start.line + line, column, start, tab_width)
        == place.offset + Int(text[place.offset..].starts_with("\r\n"))
    }
  }
}

test "after any edits, a page answers as a plain scan does" (
  seed: u16,
  style: Style,
  edit_count: u8,
  column: u8,
  sizes: Sizes,
) {
  set_time_limit(120s)
  layout = Layout { tab_width: sizes.tab_width, chunk_size: sizes.chunk_size }
  var rng = random.new(seed)
  var text = copy samples.text(edit rng, style, rng.below(200)).first_items(layout.page_size())
  var bytes = concat([text, List.filled(room - text.size, u8(0x80))])
  var marks = marks_for(edit bytes, text.size, layout)
  for _ in 0..edit_count % 16 {
    reach = if rng.chance(0.8) { 4 } else { 100 }
    start = rng.below(text.size + 1)
    end = min(start + rng.below(reach), text.size)
    free = layout.page_size() + layout.slack() - text.size + (end - start)
    added = copy samples.text(edit rng, style, rng.below(reach)).first_items(free)

    text.replace_range(start, end, added)
    marks.replace(edit bytes, start, end, added, layout)
  }

  check_answers(
    Page { marks, bytes },
    text,
    Cursor { offset: 7, line: 3, column },
    layout.tab_width,
  )
}

test "a page can be typed full, and then emptied" {
  set_time_limit(120s)
  layout = Layout { tab_width: each(4, 65_535) }
  text = "я\t語😀\t\t\t\t\t\t".repeat(244).bytes
  var bytes = List.filled(room, u8(0))
  var marks = marks_for(edit bytes, 0, layout)
  for byte in text {
    marks.replace(edit bytes, marks.size, marks.size, [byte], layout)
  }

  expect marks.size == room
  expect Page { marks, bytes }.cursor_at(room, Cursor {}, layout.tab_width).column
    == plain.at_offset(text, text.size, layout.tab_width).column

  while marks.size > 0 { marks.replace(edit bytes, 0, 1, [], layout) }
  check_answers(Page { marks, bytes }, "", Cursor {}, layout.tab_width)
}
