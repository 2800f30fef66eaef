// What a tree answers after edits and typing.
import random
import ./test/plain
import ./test/samples { Style }

test "after any edits, a tree is sound and answers as a plain scan does" (
  seed: u16,
  style: Style,
  edits: Edits,
  sizes: Sizes,
) {
  set_time_limit(120s)
  var rng = random.new(seed)
  var text = samples.text(edit rng, style, 200)
  var tree = Tree(text, sizes.layout())
  for change in edits {
    removed = change.removed.of(text.size, edit rng)
    start = rng.below(text.size - removed + 1)
    added = samples.text(edit rng, style, change.added.of(200, edit rng))
    replace_in_both(edit tree, edit text, start, start + removed, added)
  }

  check_answers(tree, text)
}

test "after any typing, a tree is sound and knows where the cursor is" (
  seed: u16,
  style: Style,
  strokes: Strokes,
  sizes: Sizes,
) {
  set_time_limit(120s)
  var rng = random.new(seed)
  var text = samples.text(edit rng, style, 60)
  var tree = Tree(text, sizes.layout()), cursor = rng.below(text.size + 1)
  for stroke in strokes {
    if stroke is :move {
      cursor = rng.below(text.size + 1)
      continue
    }

    (start, end, keys) = stroke.at(cursor, text, edit rng)
    added = samples.text(edit rng, style, keys)
    replace_in_both(edit tree, edit text, start, end, added)
    cursor = start + added.size
    place = plain.at_offset(text, cursor, sizes.tab_width)
    found = tree.cursor_at(cursor)
    expect (found.line, found.column) == (place.line, place.column)
  }

  check_answers(tree, text)
}

// Types `count` strokes from `start` on, of which three in four are `usual`. After each one it asks
// about the cursor and the text after it, which is answered without the caret.
fn check_run(
  edit tree: Tree,
  edit text: List<u8>,
  start: Int,
  usual: Stroke,
  count: Int,
  style: Style,
  edit rng: random.Rng,
) {
  tab_width = tree.pool.layout.tab_width
  var cursor = start, known = plain.Place {}
  for _ in 0..count {
    stroke = if rng.chance(0.75) { usual } else { Stroke.all[rng.below(Int(Stroke.move))] }
    (from, to, keys) = stroke.at(cursor, text, edit rng)
    added = samples.text(edit rng, style, keys)

    // No character that starts before `known` may reach the edit.
    if known.offset > from - 4 { known = plain.at_offset(text, max(from - 200, 0), tab_width) }
    known = plain.at_offset(text, from - 100, tab_width, known)

    tree.replace(from, to, added)
    text.replace_range(from, to, copy added)
    cursor = from + added.size
    place = check_jumps(tree, text, cursor, known)
    check_jumps(tree, text, min(cursor + 1 + rng.below(400), text.size), place)
  }

  check_structure(tree, text)
  var place = plain.Place {}
  for offset in 0..=text.size by 61 { place = check_jumps(tree, text, offset, place) }
}

// The runs are long enough to fill a chunk and a page, and to empty a chunk.
fn check_runs(seed: Int, style: Style, tab_width: TabWidth) {
  layout = Layout { tab_width }
  var rng = random.new(seed), text = List<u8>()
  while text.size < 2 * layout.page_size() { text.append(samples.text(edit rng, style, 200)) }
  var tree = Tree(text, layout)
  for usual in [Stroke.key, :backspace, :forward_delete, :several_keys, :overtype] {
    near_seam = layout.page_size() + rng.between(-20, 100)
    start = if rng.chance(0.5) { min(near_seam, text.size) } else { rng.below(text.size + 1) }
    check_run(edit tree, edit text, start, usual, rng.between(20, 300), style, edit rng)
  }
}

test "at the real sizes, runs of typing and backspacing answer as a plain scan does" (
  seed: u16,
  style: Style,
  tab_width: TabWidth,
) {
  set_time_limit(120s)
  check_runs(seed, style, tab_width)
}

test "runs of typing answer as a plain scan does in each style, with usual and widest tabs" {
  set_time_limit(120s)
  tab_width = each(4, 8, 100, 65_535)
  check_runs(tab_width, each(Style.all), tab_width)
}

test "backspacing can empty whole pages, and typing can fill new ones" {
  set_time_limit(120s)
  var rng = random.new(1)
  var text = samples.text(edit rng, :everyday, 5_000)
  var tree = Tree(text, Layout { tab_width: 8 })
  check_run(edit tree, edit text, text.size - 300, :erase_bytes, 2_500, :everyday, edit rng)
  expect tree.pool.free_count() > 0
  check_run(edit tree, edit text, 300, :several_keys, 1_800, :everyday, edit rng)
  expect tree.pool.page_count > 3
}

test "ordinary typing keeps its caret" {
  var tree = Tree("a\tb\n".repeat(2000), Layout { tab_width: 4 }), cursor = 1001
  for key in ["x", "я", "語", "\t", "\n", "\u{301}", "word"] {
    tree.replace(cursor, cursor, key + key)
    cursor += key.size
    expect tree.type_at_caret(cursor, cursor + key.size, []) and tree.caret?.offset == cursor
  }
}

test "a tree grows and shrinks by several levels, one byte at a time" {
  set_time_limit(120s)
  var rng = random.new(1), tree = Tree("", smallest), text = List<u8>()
  for byte in samples.text(edit rng, each(Style.all), 300) {
    at = rng.below(text.size + 1)
    replace_in_both(edit tree, edit text, at, at, [byte])
  }

  check_answers(tree, text)
  while not text.is_empty() {
    at = rng.below(text.size)
    replace_in_both(edit tree, edit text, at, at + 1, [])
  }

  check_answers(tree, text)
}

test "any range can be deleted from a tree of three levels" {
  set_time_limit(120s)
  original = "a\t語\n😀é".repeat(8)
  for start in 0..=original.size {
    for end in start..=original.size {
      var tree = Tree(original, smallest), text = copy original.bytes
      replace_in_both(edit tree, edit text, start, end, [])
    }
  }
}

test "a character that an edit puts together is never split between pages" {
  emoji = "😀".bytes
  cut = each(0..4)
  missing = each(0..=4 - cut)
  gap = each(0, 1, 20)
  for before in 0..30 {
    var text = concat([
      "x".repeat(before),
      emoji[..cut],
      "-".repeat(gap),
      emoji[cut + missing..],
      "y".repeat(30 - before),
    ])
    var tree = Tree(text, smallest)
    replace_in_both(
      edit tree,
      edit text,
      before + cut,
      before + cut + gap,
      emoji[cut..cut + missing],
    )
    expect tree.cursor_at(text.size).column == 32
  }
}
