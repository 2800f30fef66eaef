import random

// Checks the links, counts and balance of a subtree, and returns its keys in order.
fn KeyTree.checked_keys(self, id: Int, parent: Int, parent_key: Int) -> List<Int> {
  if id == no_node { return [] }
  node = @nodes.at(id)
  key = parent_key + node.delta
  (left, right) = (@checked_keys(node.left, id, key), @checked_keys(node.right, id, key))
  expect node.parent == parent and node.count == left.size + 1 + right.size
  expect max(left.size, right.size) + 1 <= 3 * (min(left.size, right.size) + 1)
  left + [key] + right
}

fn KeyTree.expect_keys(self, keys: [Int?]) {
  expect @checked_keys(@root, no_node, 0) == keys.filter_map(key => key).sorted()
  for id, key in keys {
    if key is not none { expect @key_of(id) == key }
  }
}

test "it stays in order and balanced as keys come and go" (seed: u16) {
  var rng = random.new(seed), tree = KeyTree(), keys = List<Int?>()
  spread = each(1, 5, 1000)
  for _ in 0..150 {
    id = min(rng.below(60), keys.size)
    if id == keys.size { keys.push(none) }
    if keys[id].take() is none {
      key = rng.below(spread)
      keys[id] = key
      tree.insert(id, key)
    } else {
      tree.remove(id)
    }

    tree.expect_keys(keys)
  }
}

test "it stays balanced when keys rise, fall or tie, and when the root is always removed" {
  var tree = KeyTree(), keys = List<Int?>()
  step = each(1, -1, 0)
  for id in 0..300 {
    keys.push(300 + id * step)
    tree.insert(id, 300 + id * step)
    tree.expect_keys(keys)
  }

  for _ in 0..300 {
    keys[tree.root] = none
    tree.remove(tree.root)
    tree.expect_keys(keys)
  }
}

fn tree_of(keys: [Int]) -> KeyTree {
  var tree = KeyTree()
  for id, key in keys { tree.insert(id, key) }
  tree
}

test "a shift leaves the early keys, gathers those in its range, and moves the rest" {
  var tree = tree_of([9, 3, 4, 6, 7, 4, 0])
  tree.shift(Shift { start: 4, end: 7, landing: 3, growth: -2 })
  tree.expect_keys([7, 3, 3, 3, 5, 3, 0])
}

// Returns a copy that panics if any node is read, but for those on the way to where `key` starts.
fn KeyTree.with_only_path_to(self, key: Int) -> KeyTree {
  var cut = self, at = @root, at_key = 0
  while at != no_node {
    var node = @nodes.at(at)
    at_key += node.delta
    if at_key < key { node.left = @nodes.size } else { node.right = @nodes.size }
    cut.nodes.set(at, node)
    at = if at_key < key { node.right } else { node.left }
  }

  cut
}

test "a shift that gathers nothing follows one path, even between two piles" {
  keys = List.filled_by(500, i => 10 + i % 2 * 5)
  (start, end) = each((10, 10), (11, 11), (11, 15), (16, 16))
  var tree = tree_of(keys).with_only_path_to(start)
  tree.shift(Shift { start, end, landing: start, growth: 1 })
  for id, key in keys { expect tree.key_of(id) == key + Int(key >= end) }
}
