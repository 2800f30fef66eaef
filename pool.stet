// All the pages of a text, in no particular order. They're in one list because that wastes no
// memory between them and gets huge pages from the system, which makes a jump much quicker.
import parallel
import ./page { Caret, Layout, Marks, Page, room, usual_chunk_size }
import ./summary { Cursor, Summary }
import ./widths { block_size, is_continuation, max_continuation }

pub type PageId = u32

pub type Pool {
  pub readonly layout: Layout,
  marks: List<Marks> = [],
  bytes: List<u8> = [],  // The room of each page in turn.
  unused: List<PageId> = [],
}

// A page that's been made or changed.
pub data Leaf { id: PageId, summary: Summary }

pub fn Pool.new(layout: Layout) -> Pool { Pool { layout } }

pub inline fn Pool.page(self, id: PageId) -> Page {
  Page { marks: @marks[id], bytes: @bytes.chunk(id, room) }
}

// Waiting for memory is most of a jump's time. Fetching a page's text along with its marks, and not
// after they've said where to look, means waiting only once.

pub inline fn Pool.prefetch_marks(self, id: PageId) { @marks.prefetch(id) }

// Starts to fetch the text up to `offset` from where the mark before it is likely to be.
pub inline fn Pool.prefetch_up_to(self, id: PageId, offset: Int) {
  last = Int(id) * room + offset
  for step in 0..usual_chunk_size / block_size {
    @bytes.prefetch(min(last - (offset & (usual_chunk_size - 1)) + step * block_size, last))
  }
}

// Starts to fetch all of the chunk that's likely to hold `offset`.
pub inline fn Pool.prefetch_around(self, id: PageId, offset: Int) {
  first = Int(id) * room + (offset & ~(usual_chunk_size - 1))
  for step in 0..usual_chunk_size / block_size { @bytes.prefetch(first + step * block_size) }
}

pub inline fn Pool.summary(self, id: PageId) -> Summary {
  @marks[id].ruler.summary(@layout.tab_width)
}

pub fn Pool.release(edit self, id: PageId) { @unused.push(id) }

// Counts the pages, whether or not they're in use.
pub fn Pool.size(self) -> Int { @marks.size }

pub fn Pool.unused_count(self) -> Int { @unused.size }

// A long paste is indexed sooner on several cores, but typing shouldn't wake them.
const min_parallel_pages = 4

// Cuts text between characters into new pages, which are full but for the last. Empty text makes
// one empty page.
pub fn Pool.add(edit self, text: Pieces) -> List<Leaf> {
  layout = @layout
  count = max(text.size().ceil_div(layout.page_size()), 1)
  var leaves = List<Leaf>()
  leaves.reserve(count)
  while leaves.size < count {
    done = leaves.size
    (first, end) = @claim_run(count - done)
    edit marks = @marks[first..end]
    edit bytes = @bytes[first * room..end * room]

    if end - first < min_parallel_pages {
      for k, edit made in marks {
        made = text.fill_page(done + k, edit bytes.chunk(k, room), layout)
      }
    } else {
      parallel.each_index(end - first, k => {
        marks[k] = text.fill_page(done + k, edit bytes.chunk(k, room), layout)
      })
    }

    for id in first..end {
      leaves.push(Leaf { id: PageId(id), summary: @summary(PageId(id)) })
    }
  }

  leaves
}

// Returns the range of ids of up to `most` pages that are next to each other, and aren't in use.
fn Pool.claim_run(edit self, most: Int) -> (Int, Int) {
  last = @unused.pop() else {
    @marks.grow_by(most, Marks())
    @bytes.grow_by(most * room, 0)
    return (@marks.size - most, @marks.size)
  }

  var first = Int(last), end = Int(last) + 1
  while end - first < most and @unused.last() is some(id) and Int(id) == first - 1 {
    @unused.pop()
    first -= 1
  }

  (first, end)
}

// Replaces the bytes from `start` up to a caret in a page. Returns false if that changed nothing in
// the page's summary but its size.
pub inline fn Pool.type_at(
  edit self,
  id: PageId,
  edit caret: Caret,
  start: Int,
  added: [u8],
  page_start: ProofOnly<Cursor>,
) -> Bool {
  @marks[id].type_at(edit @bytes.chunk(id, room), edit caret, start, added, @layout, page_start)
}

// Replaces a range of a page's text with some that fits.
pub fn Pool.replace(edit self, id: PageId, start: Int, end: Int, added: [u8]) {
  @marks[id].replace(edit @bytes.chunk(id, room), start, end, added, @layout)
}

// Replaces a range of a page's text, and returns the pages that take its place.
pub fn Pool.splice(edit self, id: PageId, start: Int, end: Int, bytes: [u8]) -> List<Leaf> {
  size = @marks[id].size - (end - start) + bytes.size
  if 0 < size <= @layout.page_size() + @layout.slack() {
    @replace(id, start, end, bytes)
    return [Leaf { id, summary: @summary(id) }]
  }

  if size == 0 {
    @release(id)
    return []
  }

  // The page keeps as much as a new one would get, so what's before the edit needn't be read again.
  old_text = copy @page(id).text()
  text = Pieces { head: old_text[..start], middle: bytes, tail: old_text[end..] }
  cut = text.cut_near(@layout.page_size())
  kept = min(start, cut)
  var filler = List.filled(cut - kept, u8(0))
  text.copy_to(kept, edit filler)
  @replace(id, kept, old_text.size, filler)
  [Leaf { id, summary: @summary(id) }] + @add(text.from(cut))
}

// Moves the text of one page to the end of another, which has room for it.
pub fn Pool.merge(edit self, first: PageId, second: PageId) -> List<Leaf> {
  @release(second)
  (end, text) = (@marks[first].size, copy @page(second).text())
  @splice(first, end, end, text)
}

// A text that's in three pieces.
pub data Pieces { head: [u8] = [], middle: [u8] = [], tail: [u8] = [] }

fn Pieces.size(self) -> Int { @head.size + @middle.size + @tail.size }

fn Pieces.copy_to(self, start: Int, edit out: [u8]) {
  var at = -start
  for piece in [@head, @middle, @tail] {
    (from, to) = (max(at, 0), min(at + piece.size, out.size))
    if from < to { out[from..to].copy_from(piece[from - at..to - at]) }
    at += piece.size
  }
}

fn Pieces.from(self, offset: Int) -> Pieces {
  head = min(offset, @head.size)
  middle = min(offset - head, @middle.size)
  Pieces { head: @head[head..], middle: @middle[middle..], tail: @tail[offset - head - middle..] }
}

fn Pieces.byte_at(self, offset: Int) -> u8 {
  if offset < @head.size { return @head[offset] }
  inner = offset - @head.size
  if inner < @middle.size { @middle[inner] } else { @tail[inner - @middle.size] }
}

// Returns an offset at or just before `offset` that isn't inside a character.
fn Pieces.cut_near(self, offset: Int) -> Int {
  if offset == 0 or offset >= @size() { return min(offset, @size()) }
  for cut in reverse offset - max_continuation..=offset {
    if not is_continuation(@byte_at(cut)) { return cut }
  }

  offset  // No character is long enough to reach it.
}

// Copies one page's worth of the text to `bytes`, and returns that page's marks.
fn Pieces.fill_page(self, number: Int, edit bytes: [u8], layout: Layout) -> Marks {
  start = @cut_near(number * layout.page_size())
  size = @cut_near((number + 1) * layout.page_size()) - start
  @copy_to(start, edit bytes[..size])
  page.marks_for(edit bytes, size, layout)
}
