// Cuts a text into pages, and never inside a character. An edit gives it the text in three pieces,
// so that they needn't be joined first.
part proofs/pieces

import parallel
import ./page { Layout, Marks, room }
import ./pool { PageRef }
import ./proofs/chars { continues }
import ./proofs/pages { is_clean_cut, is_cut_from }
import ./widths { is_continuation, max_continuation }

pub data Pieces { head: [u8] = [], middle: [u8] = [], tail: [u8] = [] }

pub fn Pieces.size(self) -> Int { @head.size + @middle.size + @tail.size }

pub fn Pieces.copy_to(self, start: Int, edit out: [u8]) {
  proved require 0 <= start, start + out.size <= @size()

  claim never panics
  claim out == @whole()[start..start + out.size]

  copy_overlap(@head, -start, edit out)
  copy_overlap(@middle, @head.size - start, edit out)
  copy_overlap(@tail, @head.size + @middle.size - start, edit out)
}

// Copies as much of a piece as lands in `out`, if it's put at `at`.
inline fn copy_overlap(piece: [u8], at: Int, edit out: [u8]) {
  proved require at.abs() <= 1 << 60

  claim never panics
  claim every i in 0..out.size {
    out[i] == if at <= i < at + piece.size { piece[i - at] } else { (old out)[i] }
  }

  (from, to) = (max(at, 0), min(at + piece.size, out.size))
  if from < to { out[from..to].copy_from(piece[from - at..to - at]) }
}

pub fn Pieces.from(self, offset: Int) -> Pieces {
  proved require 0 <= offset <= @size()

  claim never panics
  claim result.whole() == @whole()[offset..]

  head = min(offset, @head.size)
  middle = min(offset - head, @middle.size)
  Pieces { head: @head[head..], middle: @middle[middle..], tail: @tail[offset - head - middle..] }
}

fn Pieces.byte_at(self, offset: Int) -> u8 {
  proved require 0 <= offset < @size()

  claim never panics
  claim result == @whole()[offset]

  if offset < @head.size { return @head[offset] }
  inner = offset - @head.size
  if inner < @middle.size { @middle[inner] } else { @tail[inner - @middle.size] }
}

// Returns an offset at or just before `offset` that isn't inside a character.
pub fn Pieces.cut_near(self, offset: Int) -> Int {
  proved require offset == 0 or offset >= max_continuation

  claim never panics
  claim result == clean_cut_near(@whole(), offset)

  if offset == 0 or offset >= @size() { return min(offset, @size()) }
  for cut in reverse offset - max_continuation..offset + 1 {
    if not is_continuation(@byte_at(cut)) { return cut }
  }

  offset  // No character is long enough to reach it.
}

// A long paste is indexed sooner on several cores, but typing shouldn't wake them.
const min_parallel_pages = 4

// Copies the text's pages from number `first` on to `bytes`, and makes their marks.
pub fn Pieces.fill_pages(self, first: Int, edit marks: [Marks], edit bytes: [u8], layout: Layout) {
  proved require 0 <= first, first + marks.size <= 1 << 46, bytes.size == marks.size * room

  claim never panics
  claim every k in 0..marks.size {
    @has_filled(first + k, marks[k], bytes[k * room..(k + 1) * room], layout)
  }

  if marks.size < min_parallel_pages {
    for k in 0..marks.size {
      marks[k] = @fill_page(first + k, edit bytes.chunk(k, room), layout)
    }
  } else {
    parallel.each_index(marks.size, k => {
      marks[k] = @fill_page(first + k, edit bytes.chunk(k, room), layout)
    })
  }
}

// Copies one page's worth of the text to `bytes`, and returns that page's marks.
fn Pieces.fill_page(self, number: Int, edit bytes: [u8], layout: Layout) -> Marks {
  proved require 0 <= number < 1 << 46, bytes.size == room

  claim never panics
  claim @has_filled(number, result, bytes, layout)

  start = @cut_near(number * layout.page_size())
  size = @cut_near((number + 1) * layout.page_size()) - start
  @copy_to(start, edit bytes[..size])
  page.marks_for(edit bytes, size, layout)
}
