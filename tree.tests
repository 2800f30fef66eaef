// How a new tree is built and what it answers, and the checks that the tests of its parts share.
// editing.tests has its answers after edits, reshaping.tests its memory, and walking.tests what a
// call touches.
import random
import ./page { Layout }
import ./pool { PageId, PageRef, Pool }
import ./summary { Cursor, TabWidth }
import ./test/answers
import ./test/plain
import ./test/samples { SmallTabWidth, Style }
import ./widths

// With these, a few hundred bytes make a tree of several levels.
type Sizes { tab_width: SmallTabWidth, chunk_size: Int, page_chunks: Int, fanout: Int }
  where 12 <= chunk_size <= 20 and 2 <= page_chunks <= 3 and 3 <= fanout <= 9

fn Sizes.layout(self) -> Layout {
  Layout {
    tab_width: @tab_width,
    chunk_size: @chunk_size,
    page_chunks: @page_chunks,
    fanout: @fanout,
  }
}

const smallest = Layout { tab_width: 3, chunk_size: 12, page_chunks: 2, fanout: 3 }

fn parts_in(branch: Branch, layout: Layout) -> List<Part> {
  var emptied = copy branch
  emptied.take_parts(0, layout)
}

fn whole_of(tree: Tree) -> Part {
  Part {
    summary: tree.root.ruler.summary(tree.pool.layout.tab_width),
    child: :branch(:node(tree.root)),
  }
}

// Checks a child and all below it, collects its pages, and returns its height.
fn check_part(part: Part, pool: Pool, edit ids: List<PageId>) -> Int {
  layout = pool.layout
  branch = match part.child {
    :page(PageRef { id, .. }) => {
      expect part.summary == pool.leaf(id).summary
      expect part.summary.size <= layout.page_size() + layout.slack()
      ids.push(id)
      return 0
    }
    :branch(found) => found
  }

  expect part.summary == branch.summary(layout)
  parts = parts_in(branch, layout)
  expect 1 <= parts.size <= layout.fanout + layout.fanout / 8
  for index in 1..parts.size {
    (left, right) = (parts[index - 1], parts[index])
    if left.child is :branch(first) and right.child is :branch(second) {
      expect first.count() + second.count() > layout.fanout
    } else {
      expect left.summary.size + right.summary.size > layout.page_size()
    }
  }

  heights = parts.map(lower => check_part(lower, pool, edit ids))
  expect heights.all(height => height == heights[0])
  heights[0] + 1
}

// Counts the levels of branches.
fn Tree.height(self) -> Int {
  var ids = List<PageId>()
  check_part(whole_of(self), @pool, edit ids)
}

// Checks all that the top of tree.stet promises, and that the tree holds `text`.
fn check_structure(tree: Tree, text: [u8]) {
  tab_width = tree.pool.layout.tab_width
  whole = whole_of(tree)
  var ids = List<PageId>(), place = plain.Place {}, seam = 0
  height = check_part(whole, tree.pool, edit ids)
  expect Set.of(ids).size == ids.size and ids.size + tree.pool.free_count() == tree.pool.page_count

  texts = ids.map(id => copy tree.pool.page(id).text())
  expect height == 2 or tree.root.ruler.count >= 2
  expect texts.flatten() == text

  for held in texts {
    expect not held.is_empty() or texts.size == 1
    seam += held.size
    place = plain.at_offset(text, seam, tab_width, place)
    expect place.offset == seam or text[seam] == '\n'  // A seam may follow the CR of a CR LF.
  }

  expect Cursor {}.after(whole.summary, tab_width) == cursor_of(place)
}

// Asks for every offset, every line, and every column up to just past the end of each line.
fn check_answers(tree: Tree, text: [u8]) {
  tab_width = tree.pool.layout.tab_width
  for offset, place in answers.places(text, tab_width) {
    cursor = tree.cursor_at(offset)
    expect (cursor.line, cursor.column) == (place.line, place.column)
  }

  for number, line in answers.lines(text, tab_width) {
    expect tree.line_start(number) == line.start and tree.line_end(number) == line.end
    expect tree.offset_at(number, Int.max_value()) == line.end
    for (column, offset) in line.landings { expect tree.offset_at(number, column) == offset }
  }

  check_steps(tree, text)
}

// Steps from every offset.
fn check_steps(tree: Tree, text: [u8]) {
  stops = plain.cursor_stops(text, tree.pool.layout.tab_width)
  for offset in 0..=text.size {
    expect tree.step_right(offset) == stops.get(stops.partition_point(stop => stop <= offset))
    expect tree.step_left(offset) == stops.get(stops.partition_point(stop => stop < offset) - 1)
  }
}

fn cursor_of(place: plain.Place) -> Cursor {
  Cursor { offset: place.offset, line: place.line, column: place.column }
}

// Asks for the position of an offset, and for the offset of a column near it. The plain scan
// resumes from `known`.
fn check_jumps(tree: Tree, text: [u8], offset: Int, known: plain.Place) -> ignorable plain.Place {
  tab_width = tree.pool.layout.tab_width
  place = plain.at_offset(text, offset, tab_width, known)
  found = tree.cursor_at(offset)
  expect (found.line, found.column) == (place.line, place.column)

  column = place.column + offset % 3
  expect tree.offset_at(place.line, column)
    == plain.at_column(text, place.line, column, tab_width, place)?.offset
  place
}

// Makes an edit in both the tree and a plain list.
fn replace_in_both(edit tree: Tree, edit text: List<u8>, start: Int, end: Int, bytes: [u8]) {
  tree.replace(start, end, bytes)
  text.replace_range(start, end, copy bytes)
  check_structure(tree, text)
}

type Amount = nothing | little | lot | most
type Edit { removed: Amount, added: Amount }
type Edits = List<Edit> where it.size <= 24

fn Amount.of(self, whole: Int, edit rng: random.Rng) -> Int {
  match self {
    :nothing => 0
    :little => min(1 + rng.below(4), whole)
    :lot => rng.below(whole / 2 + 1)
    :most => max(whole - rng.below(8), 0)
  }
}

type Stroke = key | several_keys | backspace | erase_bytes | forward_delete | overtype | move
type Strokes = List<Stroke> where it.size <= 60

// Returns the range that a stroke replaces, and how many characters it types there.
fn Stroke.at(self, cursor: Int, text: [u8], edit rng: random.Rng) -> (Int, Int, Int) {
  previous = widths.char_start(text, max(cursor - 1, 0))
  match self {
    :key => (cursor, cursor, 1)
    :several_keys => (cursor, cursor, 3)
    :backspace => (previous, cursor, 0)
    :erase_bytes => (max(cursor - rng.below(6), 0), cursor, 0)
    :forward_delete => (cursor, min(cursor + 1, text.size), 0)
    :overtype => (previous, cursor, 1)
    :move => panic("a move edits nothing")
  }
}

test "a new tree is sound, and gives back any part of its text" (
  seed: u16,
  style: Style,
  pieces: u8,
  sizes: Sizes,
) {
  var rng = random.new(seed)
  text = samples.text(edit rng, style, pieces)
  tree = Tree(text, sizes.layout())
  check_structure(tree, text)

  for _ in 0..20 {
    start = rng.below(text.size + 1)
    end = start + rng.below(text.size - start + 1)
    expect tree.bytes(start, end) == text[start..end]
  }
}

test "text of any length is cut into pages that are neither too full nor too empty" {
  for count in 0..100 {
    text = "x".repeat(count % 4) + "😀".repeat(count / 4)
    check_structure(Tree(text, smallest), text)
  }
}

test "a new tree answers as a plain scan does" (seed: u16, style: Style, pieces: u8, sizes: Sizes) {
  var rng = random.new(seed)
  text = samples.text(edit rng, style, pieces)
  check_answers(Tree(text, sizes.layout()), text)
}

test "a line ends before its CR LF wherever the pages split" {
  for before in 0..30 {
    text = "x".repeat(before) + "\r\n" + "y".repeat(30 - before)
    tree = Tree(text, smallest)
    expect tree.offset_at(0, 99) == before
    check_answers(tree, text)
  }
}
