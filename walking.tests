// These test that a keystroke or a jump touches only a few pages and the branches above them. To
// see what one reads, they make it on a tree whose other parts have been cut off.
import codec
import random
import ./test/samples { Style }

// Collects where each part begins and ends, if it's within a character of the byte at `offset`.
fn add_seams(part: Part, start: Int, offset: Int, layout: Layout, edit seams: List<Int>) {
  end = start + part.summary.size
  if offset < start - 4 or offset > end + 4 { return }
  seams.extend([start, end])
  :branch(branch) = part.child else return

  var at = start
  for lower in parts_in(branch, layout) {
    add_seams(lower, at, offset, layout, edit seams)
    at += lower.summary.size
  }
}

fn Part.touches(self, start: Int, seams: [Int]) -> Bool {
  seams.any(seam => start <= seam <= start + @summary.size)
}

// Cuts off each part that touches none of `seams`. Its parent keeps its summary, but a branch is
// left with no children, and a page with an id that the pool will panic at.
fn pruned(part: Part, start: Int, seams: [Int], layout: Layout) -> Part {
  is_kept = part.touches(start, seams)
  :branch(whole) = part.child else {
    return if is_kept {
      part
    } else {
      Part { ..part, child: :page(PageRef { id: PageId.max_value() }) }
    }
  }

  var branch = copy whole, at = start
  parts = branch.take_parts(0, layout)
  if is_kept {
    for lower in parts {
      branch.push(pruned(lower, at, seams, layout), layout)
      at += lower.summary.size
    }
  }

  Part { summary: part.summary, child: :branch(branch) }
}

fn Tree.pruned_to(self, seams: [Int]) -> Tree {
  :branch(:node(root)) =
    pruned(whole_of(self), 0, seams, @pool.layout).child else panic("it's a node")
  Tree { ..self, root }
}

// Describes each part that touches none of `seams`: a page by its bytes, and a branch by its ruler.
fn add_contents(part: Part, start: Int, seams: [Int], pool: Pool, edit contents: Set<Text>) {
  is_wanted = not part.touches(start, seams)
  parts = match part.child {
    :page(PageRef { id, .. }) => {
      if is_wanted { contents.add("{id}: {codec.hex(pool.page(id).text())}") }
      return
    }
    :branch(branch) => parts_in(branch, pool.layout)
  }

  if is_wanted { contents.add("{parts.map(lower => lower.summary)}") }
  var at = start
  for lower in parts {
    add_contents(lower, at, seams, pool, edit contents)
    at += lower.summary.size
  }
}

fn Tree.contents_apart_from(self, seams: [Int]) -> Set<Text> {
  var contents = Set<Text>()
  add_contents(whole_of(self), 0, seams, @pool, edit contents)
  contents
}

test "a jump reads only the page that it lands in, and the branches above that" (
  seed: u16,
  style: Style,
  sizes: Sizes,
) {
  set_time_limit(120s)
  var rng = random.new(seed)
  text = samples.text(edit rng, style, 1000)
  tree = Tree(text, sizes.layout())
  for _ in 0..10 {
    offset = rng.below(text.size + 1)
    cursor = tree.cursor_at(offset)
    expect tree.pruned_to([offset]).cursor_at(offset) == cursor

    // Each answer may be on a page's edge, and a line's end may be before a CR in the page before.
    (line, column) = (cursor.line, cursor.column + rng.below(100))
    landing = tree.offset_at(line, column)
    expect tree.pruned_to([landing, landing + 1]).offset_at(line, column) == landing
    start = tree.line_start(line)
    expect tree.pruned_to([start]).line_start(line) == start

    // This one also looks at the marks of the page where the next line ends, to fetch it early.
    (end, next_end) = (tree.line_end(line), tree.line_end(min(line + 1, tree.newlines())))
    expect tree.pruned_to([end, end + 1, next_end + 1]).line_end(line) == end
  }
}

test "a step reads only a few pages, however much it passes over" (
  seed: u16,
  style: Style,
  sizes: Sizes,
) {
  set_time_limit(120s)
  var rng = random.new(seed), text = List<u8>()
  for widthless in ["\u{301}", "\u{0}", "\r", "\u{200d}"] {
    text.extend(widthless.repeat(rng.below(200)))
    text.append(samples.text(edit rng, style, rng.below(60)))
  }

  tree = Tree(text, sizes.layout())
  check_steps(tree, text)
  for _ in 0..10 {
    offset = rng.below(text.size + 1)
    (left, right) = (tree.step_left(offset), tree.step_right(offset))

    // A step right may look to the end of a character, and a step left may try the next stop first.
    (before, after) = (left else offset, right else offset)
    near: List<Int> = [offset - 1, offset + 4, after, after + 1]
    expect tree.pruned_to(near).step_right(offset) == right
    expect tree.pruned_to(near + [before, before + 1]).step_left(offset) == left
  }
}

// Makes a keystroke, and checks what it reads and what it changes.
fn check_reach(edit tree: Tree, start: Int, end: Int, added: [u8]) {
  // It may split or merge each part that it's in, and so meet what's at either end of that part.
  var seams = List<Int>()
  add_seams(whole_of(tree), 0, start, tree.pool.layout, edit seams)
  add_seams(whole_of(tree), 0, end, tree.pool.layout, edit seams)
  var cut_off = tree.pruned_to(seams)
  elsewhere = tree.contents_apart_from(seams)

  tree.replace(start, end, added)
  cut_off.replace(start, end, added)
  expect whole_of(cut_off).summary == whole_of(tree).summary
  expect cut_off.cursor_at(start) == tree.cursor_at(start)
  expect tree.contents_apart_from([]).has_all(elsewhere)
}

test "a keystroke reads and changes only a few pages, and the branches above them" (
  seed: u16,
  style: Style,
  strokes: Strokes,
  sizes: Sizes,
) {
  set_time_limit(120s)
  var rng = random.new(seed)
  text = samples.text(edit rng, style, 1000)
  var tree = Tree(text, sizes.layout()), cursor = rng.below(text.size + 1)
  for stroke in strokes {
    if stroke is :move {
      cursor = rng.below(tree.size() + 1)
      continue
    }

    (start, end, keys) = stroke.at(cursor, tree.bytes(0, tree.size()), edit rng)
    added = samples.text(edit rng, style, keys)
    check_reach(edit tree, start, end, added)
    cursor = start + added.size
  }
}

test "a keystroke that splits every level touches nothing else" {
  var tree = Tree("x\t語".repeat(129), smallest)
  height = tree.height()
  for _ in 0..200 { check_reach(edit tree, 300, 300, "y") }
  expect tree.height() == height + 1
}

test "a keystroke that splits or merges real pages on one long line touches nothing else" {
  set_time_limit(120s)
  var tree = Tree("x\t語".repeat(50_000), Layout { tab_width: 8 })
  cursor = each(5, 125_000, tree.size())
  check_reach(edit tree, cursor, cursor, "y")
  tree.replace(cursor, cursor, "y".repeat(63))
  page_count = tree.pool.page_count
  check_reach(edit tree, cursor, cursor, "\t")
  expect cursor == 250_000 or tree.pool.page_count == page_count + 1

  tree.replace(cursor, cursor + 64, [])
  check_reach(edit tree, cursor, cursor + 1, [])
  expect tree.pool.page_count - tree.pool.free_count() == page_count
}

test "the tree stays shallow, however unevenly it's edited" {
  set_time_limit(120s)
  var rng = random.new(1), tree = Tree("", smallest)
  spot = each(0, 1, 2)
  for round in 0..3000 {
    at = tree.size() * spot / 2
    if round % 1000 < 700 {
      tree.replace(at, at, "x".repeat(rng.below(40)))
    } else {
      tree.replace(max(at - 20, 0), min(at + 20, tree.size()), [])
    }

    // Two siblings have more children than fit in one, so each level is about twice as wide.
    if round % 100 == 99 { expect 2.pow(tree.height() - 2) <= tree.size() / 12 + 1 }
  }
}
