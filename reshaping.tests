// When a tree uses its pages again, and when it gives them back.
import random
import ./memory/rules { slab_pages }
import ./test/plain
import ./test/samples { Style }

test "the pages that a cut frees are used again, and deleting most of a text gives them back" {
  var text = copy "a\t語\n".repeat(2000).bytes
  var tree = Tree(text, smallest)
  page_count = tree.pool.page_count
  replace_in_both(edit tree, edit text, 1200, 3600, [])
  replace_in_both(edit tree, edit text, 6000, 6000, "x".repeat(2000))
  expect tree.pool.page_count == page_count

  replace_in_both(edit tree, edit text, 100, text.size - 100, [])
  expect tree.pool.page_count == 9
  check_answers(tree, text)
}

test "a text that's trimmed a line at a time keeps its pages, until the last deletion empties it" {
  line = "a\t語\n"
  var tree = Tree(line.repeat(2000), smallest)
  page_count = tree.pool.page_count
  while tree.size() > line.size { tree.replace(0, line.size, []) }
  expect tree.pool.page_count == page_count

  // This is the only one that leaves under a tenth of the text.
  tree.replace(0, line.size, [])
  expect tree.pool.page_count == 1
}

test "any edit that leaves under a tenth of the text gives back the unused pages" (
  seed: u16,
  style: Style,
  left: u8,
  edits: Edits,
  sizes: Sizes,
) {
  set_time_limit(120s)
  var rng = random.new(seed)
  var tree = Tree(samples.text(edit rng, style, 30_000), sizes.layout())

  // These cuts are each too small to give anything back.
  while tree.size() > Int(left) + 3 { tree.replace(0, tree.size() / 3, []) }

  for change in edits {
    removed = change.removed.of(tree.size(), edit rng)
    start = rng.below(tree.size() - removed + 1)
    added = samples.text(edit rng, style, change.added.of(10, edit rng))
    text = concat([tree.bytes(0, start), added, tree.bytes(start + removed, tree.size())])
    is_under_a_tenth = 10 * text.size < tree.size()
    tree.replace(start, start + removed, added)
    check_structure(tree, text)
    if is_under_a_tenth { expect tree.pool.free_count() * 4096 <= 1_000_000 }
  }
}

test "new pages and reused ones can run on from one of the pool's slabs to the next" {
  set_time_limit(120s)
  var rng = random.new(1)
  var text = samples.text(edit rng, :everyday, 195_000)
  var tree = Tree(text, smallest)
  expect tree.pool.page_count < slab_pages

  // The paste starts a second slab, the cut frees pages in both, and the next paste takes them.
  added = samples.text(edit rng, :everyday, 20_000)
  replace_in_both(edit tree, edit text, 1000, 1000, added)
  page_count = tree.pool.page_count
  expect page_count > slab_pages
  replace_in_both(edit tree, edit text, 900, 1100 + added.size, [])
  replace_in_both(edit tree, edit text, 50_000, 50_000, added)
  expect tree.pool.page_count == page_count

  var place = plain.Place {}
  for offset in 0..=text.size by 61 { place = check_jumps(tree, text, offset, place) }
}
