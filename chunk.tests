import random
import ./summary { Cursor }
import ./test/plain
import ./test/samples { SmallTabWidth, Style }
import ./widths

// Puts text in blocks, after `margin` bytes that aren't part of the chunk, and before a few more.
fn surrounded(text: [u8], margin: Int) -> List<u8> {
  samples.padded(concat(["x\t\n".repeat(margin).bytes[..margin], text, "x\t\n"]))
}

fn chunk_of(blocks: [u8], start: Int, end: Int) -> Chunk {
  Chunk { bytes: blocks, start, end, is_regular: widths.irregular_blocks(blocks, start, end) == 0 }
}

test "newlines and tabs are found where a plain scan finds them" (
  seed: u16,
  style: Style,
  pieces: u8,
  margin: u8,
) {
  var rng = random.new(seed)
  text = samples.text(edit rng, style, pieces)
  blocks = surrounded(text, margin)
  chunk = chunk_of(blocks, margin, margin + text.size)
  starts = plain.line_starts(text)
  expect chunk.count_newlines() == (starts.size - 1, margin + starts[starts.size - 1])

  for skipped, start in starts[1..] { expect chunk.nth_newline(skipped) == margin + start - 1 }
  expect chunk.first_tab() == text.find('\t').map(tab => margin + tab)
}

test "a newline is found in every lane of a whole or partial block" {
  size = each(1, 63, 64, 65, 128, 130, 256, 320)
  for offset in 0..size {
    var blocks = surrounded("x".repeat(size), 0)
    blocks[offset] = '\n'
    expect chunk_of(blocks, 0, size).count_newlines() == (1, offset + 1)
    expect chunk_of(blocks, 0, size).nth_newline(0) == offset
  }
}

test "two summaries move a cursor as a plain scan does, even if they share a character" (
  seed: u16,
  style: Style,
  pieces: u8,
  margin: u8,
  column: u8,
  tab_width: SmallTabWidth,
) {
  var rng = random.new(seed)
  text = samples.text(edit rng, style, pieces)
  blocks = surrounded(text, margin)
  end = plain.at_offset(text, text.size, tab_width, plain.Place { column })
  for cut in [0, rng.below(text.size + 1)] {
    first = chunk_of(blocks, margin, margin + cut).summary(tab_width)
    second = chunk_of(blocks, margin + cut, margin + text.size).summary(tab_width)
    expect Cursor { column }.after(first, tab_width).after(second, tab_width)
      == Cursor { offset: end.offset, line: end.line, column: end.column }
  }
}

test "a walk stops where a plain scan does, for every limit" (
  seed: u16,
  style: Style,
  pieces: u8,
  margin: u8,
  start: u8,
  tab_width: SmallTabWidth,
) {
  set_time_limit(120s)
  var rng = random.new(seed)
  line = samples.text(edit rng, style, pieces).filter(byte => byte != '\n')
  blocks = surrounded(concat([line, "\n"]), margin)
  chunk = chunk_of(blocks, margin, margin + line.size + rng.below(4))
  var place = plain.Place { column: start }
  end = plain.at_offset(line, line.size, tab_width, place)
  for limit in Int(start)..end.column + 2 {
    place = plain.at_column(line, 0, limit, tab_width, place) else panic("there's always a line 0")
    expect chunk.walk(start, limit, tab_width) == margin + place.offset
  }
}

test "a character is measured once wherever it lies across the end of a block" {
  before = each(59..66)
  blocks = surrounded("x".repeat(before) + "😀y", 0)
  chunk = chunk_of(blocks, 0, before + 5)
  expect chunk.column_after(0, 8) == before + 3 and chunk.walk(0, 999, 8) == before + 5
  expect chunk.walk(0, before + each(0, 1), 8) == before
}

test "fields of any two lengths end where a plain scan says" {
  set_time_limit(120s)
  tab_width = each(1, 2, 4, 8, 16, 32, 64, 128)
  for first in 0..66 {
    for second in 0..66 - first {
      text = "x\t"
        + "x".repeat(first)
        + "\t"
        + "x".repeat(second)
        + if second % 3 == 0 { "語" } else { "" }
      blocks = surrounded(text, 0)
      expect chunk_of(blocks, 0, text.size).column_after(first, tab_width)
        == plain.at_offset(text, text.size, tab_width, plain.Place { column: first }).column
    }
  }
}

test "every byte by itself is as wide as a plain scan says" {
  for code in 0..256 {
    text = [u8(code)]
    blocks = surrounded(text, 0)
    expect Cursor {}.after(chunk_of(blocks, 0, 1).summary(8), 8).column
      == plain.at_offset(text, 1, 8).column
  }
}
