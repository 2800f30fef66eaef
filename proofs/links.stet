// What a KeyTree holds, and what its links have to do with that.
//
// The proofs keep a place for each id, and each node only has to agree with its neighbors' places.
part of key_tree

// An id's key, and how many nodes are before it in order. Its subtree has the ranks `low..high`.
spec data Place { is_used: Bool = true, key: Int, low: Int, rank: Int, high: Int }

spec fn Place.covers(self, other: Place) -> Bool { @low <= other.rank < @high }

pub spec fn KeyTree.id_count(self) -> Int { @places.size }

pub spec fn KeyTree.has(self, id: Int) -> Bool { 0 <= id < @places.size and @places[id].is_used }

pub spec fn KeyTree.key(self, id: Int) -> Int {
  require @has(id)

  @places[id].key
}

// Whether an id has the same key that it had, or still has none.
pub spec fn KeyTree.keeps(self, earlier: KeyTree, id: Int) -> Bool {
  if earlier.has(id) { @has(id) and @key(id) == earlier.key(id) } else { not @has(id) }
}

spec fn KeyTree.node(self, id: Int) -> Node {
  @nodes.items.get(id) else Node { delta: 0, parent: no_node }
}

spec fn KeyTree.total(self) -> Int {
  if @has(@root) { @places[@root].high } else { 0 }
}

spec fn KeyTree.width(self, id: Int) -> Int {
  if @has(id) { max(@places[id].high - @places[id].low, 0) } else { 0 }
}

// The key that a child's delta is counted from.
spec fn KeyTree.base(self, parent: Int) -> Int {
  if @has(parent) { @key(parent) } else { 0 }
}

// Whether `id` is in the subtree of `top`, which includes `top`.
spec fn KeyTree.is_under(self, id: Int, top: Int) -> Bool {
  @has(id) and @has(top) and @places[top].covers(@places[id])
}

spec fn KeyTree.is_child(self, child: Int, parent: Int, low: Int, high: Int) -> Bool {
  if child == no_node { return low == high }
  @has(child)
    and @node(child).parent == parent
    and @places[child].low == low
    and @places[child].high == high
}

spec fn KeyTree.is_linked_at(self, id: Int) -> Bool {
  require @has(id)

  (node, place) = (@node(id), @places[id])
  0 <= place.low <= place.rank < place.high <= @total()
    and 0 <= place.key <= max_key
    and node.delta == place.key - @base(node.parent)
    and @is_child(node.left, id, place.low, place.rank)
    and @is_child(node.right, id, place.rank + 1, place.high)
    and if node.parent == no_node {
      @root == id and place.low == 0
    } else {
      @has(node.parent) and (@node(node.parent).left == id or @node(node.parent).right == id)
    }
}

spec fn KeyTree.is_linked(self) -> Bool {
  opaque

  @is_child(@root, no_node, 0, @total()) and every id in 0..@places.size {
    if @has(id) { @is_linked_at(id) }
  }
}

// Whether the keys rise with the ranks, and no two ids have the same rank.
spec fn are_ordered(places: [Place]) -> Bool {
  opaque

  every a in 0..places.size {
    every b in 0..places.size {
      if places[a].is_used and places[b].is_used and a != b and places[a].rank <= places[b].rank {
        places[a].rank < places[b].rank and places[a].key <= places[b].key
      }
    }
  }
}

// Whether it's a search tree, whatever its counts and its balance.
spec fn KeyTree.is_whole(self) -> Bool {
  @nodes.size == @places.size and @is_linked() and are_ordered(@places)
}

proof fn KeyTree.links_of(self, id: Int) {
  require @is_linked()

  claim @is_child(@root, no_node, 0, @total())
  claim if @has(id) { @is_linked_at(id) }
}

proof fn KeyTree.links_around(self, id: Int) {
  require @is_linked()

  spec node = @node(id)
  claim @is_child(@root, no_node, 0, @total())
  claim if @has(id) { @is_linked_at(id) }
  claim if @has(node.parent) { @is_linked_at(node.parent) }
  claim if @has(node.left) { @is_linked_at(node.left) }
  claim if @has(node.right) { @is_linked_at(node.right) }
}

proof fn KeyTree.order_around(self, id: Int) {
  require are_ordered(@places), @has(id)

  claim every other in 0..@places.size {
    if @has(other) and other != id {
      (@places[other].rank < @places[id].rank and @key(other) <= @key(id))
        or (@places[other].rank > @places[id].rank and @key(other) >= @key(id))
    }
  }
}

// Whether a node's subtree is all on one side of `top`, and its parent is under `top`.
spec fn KeyTree.is_nested(self, id: Int, top: Int) -> Bool {
  require @has(id), @has(top)

  (inner, outer) = (@places[id], @places[top])
  @is_under(@node(id).parent, top)
    and outer.low <= inner.low
    and inner.high <= outer.high
    and not inner.covers(outer)
}

proof fn KeyTree.nests(self, id: Int, top: Int) {
  require @is_whole(), @is_under(id, top)
  decreases @places[top].high - @places[top].low

  claim id == top or @is_nested(id, top)

  if id != top {
    child = if @places[id].rank < @places[top].rank { @node(top).left } else { @node(top).right }
    @nests(id, child)
  }
}

// What's known of the nodes under a node, and of those that it's under.
proof fn KeyTree.nesting_around(self, id: Int) {
  require @is_whole(), @has(id)

  claim every other in 0..@places.size {
    if other != id and @is_under(other, id) { @is_nested(other, id) }
  } by {
    @nests(other, id)
  }

  claim every other in 0..@places.size {
    if other != id and @is_under(id, other) { @is_nested(id, other) }
  }
}

proof fn KeyTree.all_are_under_root(self) {
  require @is_linked()

  claim @is_child(@root, no_node, 0, @total())
  claim every id in 0..@places.size {
    if @has(id) { @is_under(id, @root) and 0 <= @key(id) <= max_key }
  }
}

// A node as it has to be after a shift.
spec fn KeyTree.is_shifted(self, id: Int, shift: Shift, node: Node) -> Bool {
  require @has(id)

  was = @node(id)
  node == Node { ..was, delta: node.delta }
    and node.delta == shift.moved(@key(id)) - @shifted_base(was.parent, shift)
}

spec fn KeyTree.shifted_base(self, parent: Int, shift: Shift) -> Int {
  if @has(parent) { shift.moved(@key(parent)) } else { 0 }
}

// A shift moves all of a subtree that it skips by as much as that subtree's parent.
proof fn KeyTree.skipped_is_shifted(self, id: Int, top: Int, shift: Shift) {
  require @is_whole(), @is_under(id, top), id != top, shift.is_sound()
  require if @places[id].rank < @places[top].rank {
    @key(top) < shift.start
  } else {
    @key(top) >= shift.end
  }

  claim @is_shifted(id, shift, @node(id))

  @nests(id, if @places[id].rank < @places[top].rank { @node(top).left } else { @node(top).right })
}

proof fn KeyTree.shifting_under(self, top: Int, shift: Shift) {
  require @is_whole(), @has(top), shift.is_sound()

  claim @is_linked_at(top) and 0 <= @base(@node(top).parent) <= max_key
  claim every id in 0..@places.size {
    if @has(id) and id != top { @places[id].rank != @places[top].rank }
  }

  claim every id in 0..@places.size {
    if (@is_under(id, @node(top).left) and @key(top) < shift.start)
        or (@is_under(id, @node(top).right) and @key(top) >= shift.end) {
      @is_shifted(id, shift, @node(id))
    }
  } by {
    @skipped_is_shifted(id, top, shift)
  }
}

proof fn KeyTree.shifted(self, was: KeyTree, shift: Shift) {
  require was.is_sound(), shift.is_sound(), @root == was.root, @nodes.size == was.nodes.size
  require @places == was.places.map(place => Place { ..place, key: shift.moved(place.key) })
  require every id in 0..@places.size {
    if was.has(id) {
      was.is_shifted(id, shift, @node(id)) and shift.moved(was.key(id)) <= max_key
    }
  }

  claim @is_sound()

  prove every id in 0..@places.size {
    if @has(id) { @is_linked_at(id) }
  }
}
