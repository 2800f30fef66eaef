import codec
import random
import ./page { Layout }
import ./pool { PageRef, PageId, Pool }
import ./summary { Cursor, TabWidth }
import ./test/answers
import ./test/plain
import ./test/samples { SmallTabWidth, Style }
import ./widths

// With these, a few hundred bytes make a tree of several levels.
type Sizes { tab_width: SmallTabWidth, chunk_size: Int, page_chunks: Int, fanout: Int }
  where 12 <= chunk_size <= 20 and 2 <= page_chunks <= 3 and 3 <= fanout <= 9

fn Sizes.layout(self) -> Layout {
  Layout {
    tab_width: @tab_width,
    chunk_size: @chunk_size,
    page_chunks: @page_chunks,
    fanout: @fanout,
  }
}

const smallest = Layout { tab_width: 3, chunk_size: 12, page_chunks: 2, fanout: 3 }

// Checks a child and all below it, collects its pages, and returns its height.
fn check_part(part: Part, pool: Pool, edit ids: List<PageId>) -> Int {
  layout = pool.layout
  if part.child is :page(PageRef { id, .. }) {
    expect part.summary == pool.leaf(id).summary
    expect part.summary.size <= layout.page_size() + layout.slack()
    ids.push(id)
    return 0
  }

  expect part.summary == part.child.summary(layout)
  parts = parts_in(part.child, layout)
  expect 1 <= parts.size <= layout.fanout + layout.fanout / 8
  for index in 1..parts.size {
    (left, right) = (parts[index - 1], parts[index])
    if right.child is :page(_) {
      expect left.summary.size + right.summary.size > layout.page_size()
    } else {
      expect left.child.count() + right.child.count() > layout.fanout
    }
  }

  heights = parts.map(lower => check_part(lower, pool, edit ids))
  expect heights.all(height => height == heights[0])
  heights[0] + 1
}

// Checks all that the top of tree.stet promises, and that the tree holds `text`.
fn check_structure(tree: Tree, text: [u8]) {
  tab_width = tree.pool.layout.tab_width
  whole = whole_of(tree)
  var ids = List<PageId>(), place = plain.Place {}, seam = 0
  height = check_part(whole, tree.pool, edit ids)
  expect Set.of(ids).size == ids.size and ids.size + tree.pool.unused_count() == tree.pool.size

  texts = ids.map(id => copy tree.pool.page(id).text())
  expect height == 2 or tree.root.ruler.count >= 2
  expect texts.flatten() == text

  for held in texts {
    expect not held.is_empty() or texts.size == 1
    seam += held.size
    place = plain.at_offset(text, seam, tab_width, place)
    expect place.offset == seam or text[seam] == '\n'  // A seam may follow the CR of a CR LF.
  }

  expect Cursor {}.after(whole.summary, tab_width) == cursor_of(place)
}

// Asks for every offset, every line, and every column up to just past the end of each line.
fn check_answers(tree: Tree, text: [u8]) {
  tab_width = tree.pool.layout.tab_width
  for offset, place in answers.places(text, tab_width) {
    cursor = tree.cursor_at(offset)
    expect (cursor.line, cursor.column) == (place.line, place.column)
  }

  for number, line in answers.lines(text, tab_width) {
    expect tree.line_start(number) == line.start and tree.line_end(number) == line.end
    expect tree.offset_at(number, Int.max_value()) == line.end
    for (column, offset) in line.landings { expect tree.offset_at(number, column) == offset }
  }

  check_steps(tree, text)
}

// Steps from every offset.
fn check_steps(tree: Tree, text: [u8]) {
  stops = plain.cursor_stops(text, tree.pool.layout.tab_width)
  for offset in 0..=text.size {
    expect tree.step_right(offset) == stops.get(stops.partition_point(stop => stop <= offset))
    expect tree.step_left(offset) == stops.get(stops.partition_point(stop => stop < offset) - 1)
  }
}

fn cursor_of(place: plain.Place) -> Cursor {
  Cursor { offset: place.offset, line: place.line, column: place.column }
}

test "a new tree is sound, and gives back any part of its text" (
  seed: u16,
  style: Style,
  pieces: u8,
  sizes: Sizes,
) {
  var rng = random.new(seed)
  text = samples.text(edit rng, style, pieces)
  tree = Tree(text, sizes.layout())
  check_structure(tree, text)

  for _ in 0..20 {
    start = rng.below(text.size + 1)
    end = start + rng.below(text.size - start + 1)
    expect tree.bytes(start, end) == text[start..end]
  }
}

test "text of any length is cut into pages that are neither too full nor too empty" {
  for count in 0..100 {
    text = "x".repeat(count % 4) + "😀".repeat(count / 4)
    check_structure(Tree(text, smallest), text)
  }
}

test "a new tree answers as a plain scan does" (seed: u16, style: Style, pieces: u8, sizes: Sizes) {
  var rng = random.new(seed)
  text = samples.text(edit rng, style, pieces)
  check_answers(Tree(text, sizes.layout()), text)
}

test "a line ends before its CR LF wherever the pages split" {
  for before in 0..30 {
    text = "x".repeat(before) + "\r\n" + "y".repeat(30 - before)
    tree = Tree(text, smallest)
    expect tree.offset_at(0, 99) == before
    check_answers(tree, text)
  }
}

// Makes an edit in both the tree and a plain list.
fn replace_in_both(edit tree: Tree, edit text: List<u8>, start: Int, end: Int, bytes: [u8]) {
  tree.replace(start, end, bytes)
  text.replace_range(start, end, copy bytes)
  check_structure(tree, text)
}

type Amount = nothing | little | lot | most
type Edit { removed: Amount, added: Amount }
type Edits = List<Edit> where it.size <= 24

fn Amount.of(self, whole: Int, edit rng: random.Rng) -> Int {
  match self {
    :nothing => 0
    :little => min(1 + rng.below(4), whole)
    :lot => rng.below(whole / 2 + 1)
    :most => max(whole - rng.below(8), 0)
  }
}

test "after any edits, a tree is sound and answers as a plain scan does" (
  seed: u16,
  style: Style,
  edits: Edits,
  sizes: Sizes,
) {
  set_time_limit(120s)
  var rng = random.new(seed)
  var text = samples.text(edit rng, style, 200)
  var tree = Tree(text, sizes.layout())
  for change in edits {
    removed = change.removed.of(text.size, edit rng)
    start = rng.below(text.size - removed + 1)
    added = samples.text(edit rng, style, change.added.of(200, edit rng))
    replace_in_both(edit tree, edit text, start, start + removed, added)
  }

  check_answers(tree, text)
}

type Stroke = key | several_keys | backspace | erase_bytes | forward_delete | overtype | move
type Strokes = List<Stroke> where it.size <= 60

// Returns the range that a stroke replaces, and how many characters it types there.
fn Stroke.at(self, cursor: Int, text: [u8], edit rng: random.Rng) -> (Int, Int, Int) {
  previous = widths.char_start(text, max(cursor - 1, 0))
  match self {
    :key => (cursor, cursor, 1)
    :several_keys => (cursor, cursor, 3)
    :backspace => (previous, cursor, 0)
    :erase_bytes => (max(cursor - rng.below(6), 0), cursor, 0)
    :forward_delete => (cursor, min(cursor + 1, text.size), 0)
    :overtype => (previous, cursor, 1)
    :move => panic("a move edits nothing")
  }
}

test "after any typing, a tree is sound and knows where the cursor is" (
  seed: u16,
  style: Style,
  strokes: Strokes,
  sizes: Sizes,
) {
  set_time_limit(120s)
  var rng = random.new(seed)
  var text = samples.text(edit rng, style, 60)
  var tree = Tree(text, sizes.layout()), cursor = rng.below(text.size + 1)
  for stroke in strokes {
    if stroke is :move {
      cursor = rng.below(text.size + 1)
      continue
    }

    (start, end, keys) = stroke.at(cursor, text, edit rng)
    added = samples.text(edit rng, style, keys)
    replace_in_both(edit tree, edit text, start, end, added)
    cursor = start + added.size
    place = plain.at_offset(text, cursor, sizes.tab_width)
    found = tree.cursor_at(cursor)
    expect (found.line, found.column) == (place.line, place.column)
  }

  check_answers(tree, text)
}

// Asks for the position of an offset, and for the offset of a column near it. The plain scan
// resumes from `known`.
fn check_jumps(tree: Tree, text: [u8], offset: Int, known: plain.Place) -> ignorable plain.Place {
  tab_width = tree.pool.layout.tab_width
  place = plain.at_offset(text, offset, tab_width, known)
  found = tree.cursor_at(offset)
  expect (found.line, found.column) == (place.line, place.column)

  column = place.column + offset % 3
  expect tree.offset_at(place.line, column)
    == plain.at_column(text, place.line, column, tab_width, place)?.offset
  place
}

// Types `count` strokes from `start` on, of which three in four are `usual`. After each one it asks
// about the cursor and the text after it, which is answered without the caret.
fn check_run(
  edit tree: Tree,
  edit text: List<u8>,
  start: Int,
  usual: Stroke,
  count: Int,
  style: Style,
  edit rng: random.Rng,
) {
  tab_width = tree.pool.layout.tab_width
  var cursor = start, known = plain.Place {}
  for _ in 0..count {
    stroke = if rng.chance(0.75) { usual } else { Stroke.all[rng.below(Int(Stroke.move))] }
    (from, to, keys) = stroke.at(cursor, text, edit rng)
    added = samples.text(edit rng, style, keys)

    // No character that starts before `known` may reach the edit.
    if known.offset > from - 4 { known = plain.at_offset(text, max(from - 200, 0), tab_width) }
    known = plain.at_offset(text, from - 100, tab_width, known)

    tree.replace(from, to, added)
    text.replace_range(from, to, copy added)
    cursor = from + added.size
    place = check_jumps(tree, text, cursor, known)
    check_jumps(tree, text, min(cursor + 1 + rng.below(400), text.size), place)
  }

  check_structure(tree, text)
  var place = plain.Place {}
  for offset in 0..=text.size by 61 { place = check_jumps(tree, text, offset, place) }
}

// The runs are long enough to fill a chunk and a page, and to empty a chunk.
fn check_runs(seed: Int, style: Style, tab_width: TabWidth) {
  layout = Layout { tab_width }
  var rng = random.new(seed), text = List<u8>()
  while text.size < 2 * layout.page_size() { text.append(samples.text(edit rng, style, 200)) }
  var tree = Tree(text, layout)
  for usual in [Stroke.key, :backspace, :forward_delete, :several_keys, :overtype] {
    near_seam = layout.page_size() + rng.between(-20, 100)
    start = if rng.chance(0.5) { min(near_seam, text.size) } else { rng.below(text.size + 1) }
    check_run(edit tree, edit text, start, usual, rng.between(20, 300), style, edit rng)
  }
}

test "at the real sizes, runs of typing and backspacing answer as a plain scan does" (
  seed: u16,
  style: Style,
  tab_width: TabWidth,
) {
  set_time_limit(120s)
  check_runs(seed, style, tab_width)
}

test "so do runs in each style of text, with the usual tabs and the widest" {
  set_time_limit(120s)
  tab_width = each(4, 8, 100, 65_535)
  check_runs(tab_width, each(Style.all), tab_width)
}

test "backspacing can empty whole pages, and typing can fill new ones" {
  set_time_limit(120s)
  var rng = random.new(1)
  var text = samples.text(edit rng, :everyday, 5_000)
  var tree = Tree(text, Layout { tab_width: 8 })
  check_run(edit tree, edit text, text.size - 300, :erase_bytes, 2_500, :everyday, edit rng)
  expect tree.pool.unused_count() > 0
  check_run(edit tree, edit text, 300, :several_keys, 1_800, :everyday, edit rng)
  expect tree.pool.size > 3
}

test "ordinary typing keeps its caret" {
  var tree = Tree("a\tb\n".repeat(2000), Layout { tab_width: 4 }), cursor = 1001
  for key in ["x", "я", "語", "\t", "\n", "\u{301}", "word"] {
    tree.replace(cursor, cursor, key + key)
    cursor += key.size
    expect tree.type_at_caret(cursor, cursor + key.size, []) and tree.caret?.offset == cursor
  }
}

test "a tree grows and shrinks by several levels, one byte at a time" {
  set_time_limit(120s)
  var rng = random.new(1), tree = Tree("", smallest), text = List<u8>()
  for byte in samples.text(edit rng, each(Style.all), 300) {
    at = rng.below(text.size + 1)
    replace_in_both(edit tree, edit text, at, at, [byte])
  }

  check_answers(tree, text)
  while not text.is_empty() {
    at = rng.below(text.size)
    replace_in_both(edit tree, edit text, at, at + 1, [])
  }

  check_answers(tree, text)
}

test "any range can be deleted from a tree of three levels" {
  set_time_limit(120s)
  original = "a\t語\n😀é".repeat(8)
  for start in 0..=original.size {
    for end in start..=original.size {
      var tree = Tree(original, smallest), text = copy original.bytes
      replace_in_both(edit tree, edit text, start, end, [])
    }
  }
}

test "a character that an edit puts together is never split between pages" {
  emoji = "😀".bytes
  cut = each(0..4)
  missing = each(0..=4 - cut)
  gap = each(0, 1, 20)
  for before in 0..30 {
    var text = concat([
      "x".repeat(before),
      emoji[..cut],
      "-".repeat(gap),
      emoji[cut + missing..],
      "y".repeat(30 - before),
    ])
    var tree = Tree(text, smallest)
    replace_in_both(
      edit tree,
      edit text,
      before + cut,
      before + cut + gap,
      emoji[cut..cut + missing],
    )
    expect tree.cursor_at(text.size).column == 32
  }
}

test "the pages that a cut frees are used again, and deleting most of a text gives them back" {
  var text = copy "a\t語\n".repeat(2000).bytes
  var tree = Tree(text, smallest)
  page_count = tree.pool.size
  replace_in_both(edit tree, edit text, 1200, 3600, [])
  replace_in_both(edit tree, edit text, 6000, 6000, "x".repeat(2000))
  expect tree.pool.size == page_count

  replace_in_both(edit tree, edit text, 100, text.size - 100, [])
  expect tree.pool.size == 9
  check_answers(tree, text)
}

test "a text that's deleted a line at a time gives its pages back" {
  line = "a\t語\n"
  var tree = Tree(line.repeat(2000), smallest)
  while tree.size() > 0 { tree.replace(0, line.size, []) }
  expect tree.pool.size == 1
}

test "any edit that leaves under a tenth of the text gives back the unused pages" (
  seed: u16,
  style: Style,
  left: u8,
  edits: Edits,
  sizes: Sizes,
) {
  set_time_limit(120s)
  var rng = random.new(seed)
  var tree = Tree(samples.text(edit rng, style, 30_000), sizes.layout())

  // These cuts are each too small to give anything back.
  while tree.size() > Int(left) + 3 { tree.replace(0, tree.size() / 3, []) }

  for change in edits {
    removed = change.removed.of(tree.size(), edit rng)
    start = rng.below(tree.size() - removed + 1)
    added = samples.text(edit rng, style, change.added.of(10, edit rng))
    text = concat([tree.bytes(0, start), added, tree.bytes(start + removed, tree.size())])
    is_under_a_tenth = 10 * text.size < tree.size()
    tree.replace(start, start + removed, added)
    check_structure(tree, text)
    if is_under_a_tenth { expect tree.pool.unused_count() * 4096 <= 1_000_000 }
  }
}

test "new pages and reused ones can run on from one of the pool's slabs to the next" {
  set_time_limit(120s)
  var rng = random.new(1)
  var text = samples.text(edit rng, :everyday, 195_000)
  var tree = Tree(text, smallest)
  expect tree.pool.size < 17_152

  // The paste starts a second slab, the cut frees pages in both, and the next paste takes them.
  added = samples.text(edit rng, :everyday, 20_000)
  replace_in_both(edit tree, edit text, 1000, 1000, added)
  page_count = tree.pool.size
  expect page_count > 17_152
  replace_in_both(edit tree, edit text, 900, 1100 + added.size, [])
  replace_in_both(edit tree, edit text, 50_000, 50_000, added)
  expect tree.pool.size == page_count

  var place = plain.Place {}
  for offset in 0..=text.size by 61 { place = check_jumps(tree, text, offset, place) }
}

// These test that a keystroke or a jump touches only a few pages and the branches above them. To
// see what one reads, they make it on a tree whose other parts have been cut off.

fn parts_in(branch: Child, layout: Layout) -> List<Part> {
  var emptied = copy branch
  emptied.take_parts(0, layout)
}

fn whole_of(tree: Tree) -> Part {
  Part { summary: tree.root.ruler.summary(tree.pool.layout.tab_width), child: :node(tree.root) }
}

// Collects where each part begins and ends, if it's within a character of the byte at `offset`.
fn add_seams(part: Part, start: Int, offset: Int, layout: Layout, edit seams: List<Int>) {
  end = start + part.summary.size
  if offset < start - 4 or offset > end + 4 { return }
  seams.extend([start, end])
  if part.child is :page(_) { return }

  var at = start
  for lower in parts_in(part.child, layout) {
    add_seams(lower, at, offset, layout, edit seams)
    at += lower.summary.size
  }
}

fn Part.touches(self, start: Int, seams: [Int]) -> Bool {
  seams.any(seam => start <= seam <= start + @summary.size)
}

// Cuts off each part that touches none of `seams`. Its parent keeps its summary, but a branch is
// left with no children, and a page with an id that the pool will panic at.
fn pruned(part: Part, start: Int, seams: [Int], layout: Layout) -> Part {
  is_kept = part.touches(start, seams)
  if part.child is :page(_) {
    return if is_kept {
      part
    } else {
      Part { ..part, child: :page(PageRef { id: PageId.max_value() }) }
    }
  }

  var branch = copy part.child, at = start
  parts = branch.take_parts(0, layout)
  if is_kept {
    for lower in parts {
      branch.push(pruned(lower, at, seams, layout), layout)
      at += lower.summary.size
    }
  }

  Part { summary: part.summary, child: branch }
}

fn Tree.pruned_to(self, seams: [Int]) -> Tree {
  :node(root) = pruned(whole_of(self), 0, seams, @pool.layout).child else panic("it's a node")
  Tree { ..self, root }
}

// Describes each part that touches none of `seams`: a page by its bytes, and a branch by its ruler.
fn add_contents(part: Part, start: Int, seams: [Int], pool: Pool, edit contents: Set<Text>) {
  is_wanted = not part.touches(start, seams)
  if part.child is :page(PageRef { id, .. }) {
    if is_wanted { contents.add("{id}: {codec.hex(pool.page(id).text())}") }
    return
  }

  parts = parts_in(part.child, pool.layout)
  if is_wanted { contents.add("{parts.map(lower => lower.summary)}") }
  var at = start
  for lower in parts {
    add_contents(lower, at, seams, pool, edit contents)
    at += lower.summary.size
  }
}

fn Tree.contents_apart_from(self, seams: [Int]) -> Set<Text> {
  var contents = Set<Text>()
  add_contents(whole_of(self), 0, seams, @pool, edit contents)
  contents
}

// Counts the levels of branches.
fn Tree.height(self) -> Int {
  var ids = List<PageId>()
  check_part(whole_of(self), @pool, edit ids)
}

test "a jump reads only the page that it lands in, and the branches above that" (
  seed: u16,
  style: Style,
  sizes: Sizes,
) {
  set_time_limit(120s)
  var rng = random.new(seed)
  text = samples.text(edit rng, style, 1000)
  tree = Tree(text, sizes.layout())
  for _ in 0..10 {
    offset = rng.below(text.size + 1)
    cursor = tree.cursor_at(offset)
    expect tree.pruned_to([offset]).cursor_at(offset) == cursor

    // Each answer may be on a page's edge, and a line's end may be before a CR in the page before.
    (line, column) = (cursor.line, cursor.column + rng.below(100))
    landing = tree.offset_at(line, column)
    expect tree.pruned_to([landing, landing + 1]).offset_at(line, column) == landing
    start = tree.line_start(line)
    expect tree.pruned_to([start]).line_start(line) == start

    // This one also looks at the marks of the page where the next line ends, to fetch it early.
    (end, next_end) = (tree.line_end(line), tree.line_end(min(line + 1, tree.newlines())))
    expect tree.pruned_to([end, end + 1, next_end + 1]).line_end(line) == end
  }
}

test "a step reads only a few pages, however much it passes over" (
  seed: u16,
  style: Style,
  sizes: Sizes,
) {
  set_time_limit(120s)
  var rng = random.new(seed), text = List<u8>()
  for widthless in ["\u{301}", "\u{0}", "\r", "\u{200d}"] {
    text.extend(widthless.repeat(rng.below(200)))
    text.append(samples.text(edit rng, style, rng.below(60)))
  }

  tree = Tree(text, sizes.layout())
  check_steps(tree, text)
  for _ in 0..10 {
    offset = rng.below(text.size + 1)
    (left, right) = (tree.step_left(offset), tree.step_right(offset))

    // A step right may look to the end of a character, and a step left may try the next stop first.
    (before, after) = (left else offset, right else offset)
    near: List<Int> = [offset - 1, offset + 4, after, after + 1]
    expect tree.pruned_to(near).step_right(offset) == right
    expect tree.pruned_to(near + [before, before + 1]).step_left(offset) == left
  }
}

// Makes a keystroke, and checks what it reads and what it changes.
fn check_reach(edit tree: Tree, start: Int, end: Int, added: [u8]) {
  // It may split or merge each part that it's in, and so meet what's at either end of that part.
  var seams = List<Int>()
  add_seams(whole_of(tree), 0, start, tree.pool.layout, edit seams)
  add_seams(whole_of(tree), 0, end, tree.pool.layout, edit seams)
  var cut_off = tree.pruned_to(seams)
  elsewhere = tree.contents_apart_from(seams)

  tree.replace(start, end, added)
  cut_off.replace(start, end, added)
  expect whole_of(cut_off).summary == whole_of(tree).summary
  expect cut_off.cursor_at(start) == tree.cursor_at(start)
  expect tree.contents_apart_from([]).has_all(elsewhere)
}

test "a keystroke reads and changes only a few pages, and the branches above them" (
  seed: u16,
  style: Style,
  strokes: Strokes,
  sizes: Sizes,
) {
  set_time_limit(120s)
  var rng = random.new(seed)
  text = samples.text(edit rng, style, 1000)
  var tree = Tree(text, sizes.layout()), cursor = rng.below(text.size + 1)
  for stroke in strokes {
    if stroke is :move {
      cursor = rng.below(tree.size() + 1)
      continue
    }

    (start, end, keys) = stroke.at(cursor, tree.bytes(0, tree.size()), edit rng)
    added = samples.text(edit rng, style, keys)
    check_reach(edit tree, start, end, added)
    cursor = start + added.size
  }
}

test "a keystroke that splits every level touches nothing else" {
  var tree = Tree("x\t語".repeat(129), smallest)
  height = tree.height()
  for _ in 0..200 { check_reach(edit tree, 300, 300, "y") }
  expect tree.height() == height + 1
}

test "nor does one that splits or merges pages of the real size, on one long line" {
  set_time_limit(120s)
  var tree = Tree("x\t語".repeat(50_000), Layout { tab_width: 8 })
  cursor = each(5, 125_000, tree.size())
  check_reach(edit tree, cursor, cursor, "y")
  tree.replace(cursor, cursor, "y".repeat(63))
  page_count = tree.pool.size
  check_reach(edit tree, cursor, cursor, "\t")
  expect cursor == 250_000 or tree.pool.size == page_count + 1

  tree.replace(cursor, cursor + 64, [])
  check_reach(edit tree, cursor, cursor + 1, [])
  expect tree.pool.size - tree.pool.unused_count() == page_count
}

test "the tree stays shallow, however unevenly it's edited" {
  set_time_limit(120s)
  var rng = random.new(1), tree = Tree("", smallest)
  spot = each(0, 1, 2)
  for round in 0..3000 {
    at = tree.size() * spot / 2
    if round % 1000 < 700 {
      tree.replace(at, at, "x".repeat(rng.below(40)))
    } else {
      tree.replace(max(at - 20, 0), min(at + 20, tree.size()), [])
    }

    // Two siblings have more children than fit in one, so each level is about twice as wide.
    if round % 100 == 99 { expect 2.pow(tree.height() - 2) <= tree.size() / 12 + 1 }
  }
}
