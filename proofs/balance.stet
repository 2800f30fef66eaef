// What it is for a KeyTree to be counted and balanced, and how far from that a change leaves it.
part of key_tree

// Whether neither side weighs over three times what the other would with `slack` more nodes.
spec fn Place.is_balanced(self, slack: Int) -> Bool {
  (left, right) = (@rank - @low + 1, @high - @rank)
  left <= 3 * (right + slack) and right <= 3 * (left + slack)
}

spec fn KeyTree.is_counted(self, id: Int) -> Bool { not @has(id) or @node(id).count == @width(id) }

spec fn KeyTree.is_counted_under(self, top: Int) -> Bool {
  every id in 0..@places.size {
    if @is_under(id, top) { @is_counted(id) }
  }
}

spec fn KeyTree.is_settled(self, id: Int) -> Bool {
  not @has(id) or (@is_counted(id) and @places[id].is_balanced(0))
}

// Whether a node is settled, or else a repair from `first` will reach it and can settle it.
spec fn KeyTree.can_wait(self, id: Int, first: Int) -> Bool {
  @is_settled(id) or (@is_under(first, id) and @places[id].is_balanced(1))
}

spec fn KeyTree.needs_repair_from(self, first: Int) -> Bool {
  @is_whole()
    and (first == no_node or @has(first))
    and every id in 0..@places.size { @can_wait(id, first) }
}

// What every call relies on, and keeps.
pub spec fn KeyTree.is_sound(self) -> Bool {
  opaque

  @needs_repair_from(no_node)
}

// Whether the ids have the same keys and ranks that they had.
spec fn KeyTree.has_order_of(self, earlier: KeyTree) -> Bool {
  @places.size == earlier.places.size and every id in 0..@places.size {
    @keeps(earlier, id) and @places[id].rank == earlier.places[id].rank
  }
}

spec fn KeyTree.has_order_without(self, earlier: KeyTree, gone: Int) -> Bool {
  earlier.has(gone)
    and not @has(gone)
    and @places.size == earlier.places.size
    and every id in 0..@places.size {
      id == gone
        or (@keeps(earlier, id)
          and @places[id].rank == earlier.places[id].without_rank(earlier.places[gone].rank).rank)
    }
}

// It gets smaller with each step toward the root.
spec fn KeyTree.room_above(self, id: Int) -> Int {
  if @has(id) { max(max_items - @width(id), 0) + 1 } else { 0 }
}

// The rank of a new leaf.
spec fn KeyTree.rank_under(self, parent: Int, key: Int) -> Int {
  if @has(parent) { @places[parent].rank + Int(key >= @key(parent)) } else { 0 }
}

// Whether the keys before rank `low` are below `limit`, and those from rank `high` on aren't.
spec fn KeyTree.splits_within(self, limit: Int, low: Int, high: Int) -> Bool {
  every id in 0..@places.size {
    if @has(id) {
      if @key(id) < limit { @places[id].rank < high } else { @places[id].rank >= low }
    }
  }
}

spec fn KeyTree.has_room_under(self, parent: Int, key: Int) -> Bool {
  rank = @rank_under(parent, key)
  @splits_within(key + 1, rank, rank)
    and if @has(parent) {
      no_node == if key < @key(parent) { @node(parent).left } else { @node(parent).right }
    } else {
      parent == no_node and @root == no_node
    }
}

// A place once another node has been given `rank`.
spec fn Place.with_rank(self, rank: Int) -> Place {
  Place {
    ..self,
    low: @low + Int(@low > rank),
    rank: @rank + Int(@rank >= rank),
    high: @high + Int(@high >= rank),
  }
}

// A place once the node that had `rank` has gone.
spec fn Place.without_rank(self, rank: Int) -> Place {
  Place {
    ..self,
    is_used: @is_used and @rank != rank,
    low: @low - Int(@low > rank),
    rank: @rank - Int(@rank > rank),
    high: @high - Int(@high > rank),
  }
}

spec fn with_leaf(places: [Place], id: Int, key: Int, rank: Int) -> List<Place> {
  opaque

  require 0 <= id <= places.size

  claim result.size == max(places.size, id + 1)
  claim result[id] == Place { key, low: rank, rank, high: rank + 1 }
  claim every other in 0..result.size {
    other == id or result[other] == places[other].with_rank(rank)
  }

  leaf = Place { key, low: rank, rank, high: rank + 1 }
  others = places.map(place => place.with_rank(rank))
  if id == places.size { others + [leaf] } else { others.with_item_at(id, leaf) }
}

// The nodes just before and just after a subtree are both above it.
proof fn KeyTree.borders(self, id: Int, next: Int) {
  require @is_whole(), @has(id), @has(next)
  decreases max(@total() - @width(id), 0)

  spec (inner, outer) = (@places[id], @places[next])
  claim if outer.rank == inner.high or outer.rank + 1 == inner.low {
    outer.low <= inner.low and inner.high <= outer.high
  }

  parent = @node(id).parent
  if parent != no_node { @borders(parent, next) }
}

// Whether a repair has settled all that's under a node, and has counted that node.
spec fn KeyTree.is_next_to_balance(self, top: Int) -> Bool {
  @has(top) and @is_counted(top) and @places[top].is_balanced(1) and every id in 0..@places.size {
    id == top or if @is_under(id, top) { @is_settled(id) } else { @can_wait(id, @node(top).parent) }
  }
}

proof fn KeyTree.recounted(self, was: KeyTree, top: Int) {
  require was.needs_repair_from(top), was.has(top), @root == was.root, @places == was.places
  require @nodes.items
    == was.nodes.items.with_item_at(top, Node { ..was.node(top), count: @node(top).count })
  require @is_counted(top)

  claim @is_whole() and @is_next_to_balance(top)

  was.links_of(top)
  prove every id in 0..@places.size {
    if @has(id) { @is_linked_at(id) }
  } by {
    was.links_of(id)
  }

  prove @is_linked() by { unfold @is_linked() }
  was.nesting_around(top)
}

spec fn KeyTree.inner_of(self, id: Int) -> Int {
  if @node(@node(id).parent).left == id { @node(id).right } else { @node(id).left }
}

// The places once a node has been rotated above its parent.
spec fn lifted(places: [Place], id: Int, parent: Int) -> List<Place> {
  require 0 <= id < places.size, 0 <= parent < places.size

  (lower, upper) = (places[id], places[parent])
  lowered = if lower.rank < upper.rank {
    Place { ..upper, low: lower.rank + 1 }
  } else {
    Place { ..upper, high: lower.rank }
  }

  places
    .with_item_at(id, Place { ..lower, low: upper.low, high: upper.high })
    .with_item_at(parent, lowered)
}

spec fn KeyTree.has_lifted(self, was: KeyTree, id: Int) -> Bool {
  parent = was.node(id).parent
  was.has(id)
    and was.has(parent)
    and @places == lifted(was.places, id, parent)
    and @node(id).parent == was.node(parent).parent
    and @is_counted(id)
    and @is_counted(parent)
    and every other in 0..@places.size {
      other == id or other == parent or @node(other).count == was.node(other).count
    }
}

// Rotations that settle `top` and two nodes under it leave the rest of the repair as it was.
proof fn KeyTree.rebalanced(self, was: KeyTree, top: Int, a: Int, b: Int) {
  require was.is_whole(), was.is_next_to_balance(top), was.is_under(a, top), was.is_under(b, top)
  require @is_whole(), @has_order_of(was), @is_settled(top), @is_settled(a), @is_settled(b)
  require every id in 0..@places.size {
    id == top
      or id == a
      or id == b
      or (@places[id] == was.places[id] and @node(id).count == was.node(id).count)
  }

  spec above = was.node(top).parent
  claim @needs_repair_from(above) and @width(above) == was.width(above)

  was.links_of(top)
  was.links_of(above)
}
