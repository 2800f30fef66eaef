// Keeps a number, or *key*, for each of many ids, in order of those keys.
//
// It's a weight-balanced binary tree with a node for each id. A node only knows how far its key is
// from its parent's, so changing one node moves all the keys under it.
part proofs/balance, proofs/links, proofs/ranks

import ./slab_list { SlabList, max_items }

pub type KeyTree {
  nodes: SlabList<Node> = SlabList.new(),  // By id. One whose id has no key means nothing.
  root: Int = no_node,
  places: ProofOnly<List<Place>> = proof_only([]),
}

const no_node = -1

// Keys are from 0 to this, which leaves room to add a few together.
pub const max_key = 1 << 60

data Node {
  delta: Int,  // Its key less its parent's, or just its key at the root.
  parent: Int,
  left: Int = no_node,
  right: Int = no_node,
  count: Int = 1,  // It counts itself, and all the nodes under it.
}

pub fn KeyTree.new() -> KeyTree {
  claim result.is_sound() and result.id_count() == 0

  KeyTree {}
}

pub inline fn KeyTree.is_empty(self) -> Bool {
  proved require @is_sound()

  claim if result {
    every id: Int { not @has(id) }
  }

  @root == no_node
}

pub fn KeyTree.key_of(self, id: Int) -> Int {
  proved require @is_sound(), @has(id)

  claim never panics
  claim terminates
  claim result == @key(id)

  var key = 0, at = id
  while at != no_node {
    invariant (at == no_node or @has(at)) and key == @key(id) - @base(at)
    decreases if @has(at) { @total() - @places[at].high + @places[at].low + 1 } else { 0 }

    proof {
      @links_of(id)
      @links_of(at)
      @links_of(@node(at).parent)
    }

    node = @nodes.at(at)
    key += node.delta
    at = node.parent
  }

  key
}

// How many keys are below some limit, the last of those, and the first of the rest.
pub data Split { below: Int = 0, last: Int? = none, next: Int? = none }

pub spec fn Split.is_as_near_as(self, key: Int, limit: Int) -> Bool {
  if key < limit {
    @last is some(last) and key <= last
  } else {
    @next is some(next) and next <= key
  }
}

pub fn KeyTree.split_at(self, limit: Int) -> Split {
  proved require @is_sound()

  claim never panics
  claim terminates
  claim result.below == @count_below(limit) and 0 <= result.below <= max_items
  claim if result.last is some(last) { last < limit and @has_key(last) }
  claim if result.next is some(next) { next >= limit and @has_key(next) }
  claim every id in 0..@id_count() {
    if @has(id) { result.is_as_near_as(@key(id), limit) }
  }

  proof {
    @splitting(limit)
    @all_are_under_root()
  }

  var split = Split {}, key = 0, at = @root
  while at != no_node {
    invariant if at == no_node {
      0 <= split.below <= @total() and @splits_within(limit, split.below, split.below)
    } else {
      @has(at)
        and key == @base(@node(at).parent)
        and split.below == @places[at].low
        and @splits_within(limit, split.below, @places[at].high)
    }

    invariant if split.last is some(last) { last < limit and @has_key(last) }
    invariant if split.next is some(next) { next >= limit and @has_key(next) }
    invariant every id in 0..@id_count() {
      if @has(id) { @is_under(id, at) or split.is_as_near_as(@key(id), limit) }
    }

    decreases @width(at)

    proof {
      @links_of(at)
      @links_of(@node(at).right)
      @order_around(at)
    }

    prove @is_counted(at) and @is_counted(@node(at).right)
    node = @nodes.at(at)
    key += node.delta
    if key < limit {
      split.below += node.count - @count_under(node.right)
      split.last = key
      at = node.right
    } else {
      split.next = key
      at = node.left
    }
  }

  proof @split_is_found(limit, no_node, split.below, split.below)
  split
}

pub data Entry { id: Int, key: Int }

// Returns each id whose key is from `first` to `last`, in order of their keys.
pub fn KeyTree.between(self, first: Int, last: Int) -> List<Entry> {
  proved require @is_sound(), first <= last

  claim never panics except ["deep recursion"]
  claim @lists(result, first, last) and result.size == @count_below(last + 1) - @count_below(first)

  // The keys in the range have the ranks between these two splits.
  proof {
    @splitting(first)
    @splitting(last + 1)
  }

  var entries = List<Entry>()
  @collect_under(@root, 0, first, last, edit entries)
  prove every id in 0..@id_count() {
    if @has(id) and first <= @key(id) <= last {
      any entry in entries { entry.id == id }
    }
  } by {
    @is_listed(id, entries, @count_below(first))
  }

  entries
}

fn KeyTree.collect_under(
  self,
  id: Int,
  base: Int,
  first: Int,
  last: Int,
  edit entries: List<Entry>,
) {
  spec start = @count_below(first)
  spec end = @count_below(last + 1)
  proved require @is_whole(), @splits_at_count(first), @splits_at_count(last + 1), start <= end
  proved require @lists_from(entries, start)
  proved require id == no_node
    or (@has(id)
      and base == @base(@node(id).parent)
      and entries.size == max(min(@places[id].low, end) - start, 0))
  decreases @width(id)

  claim never panics except ["deep recursion"]
  claim terminates
  claim @lists_from(entries, start)
  claim entries.size
    == if id == no_node { (old entries).size } else { max(min(@places[id].high, end) - start, 0) }

  if id == no_node { return }
  proof @links_of(id)
  node = @nodes.at(id)
  key = base + node.delta

  // allow(deep-input): the tree is balanced
  if first <= key { @collect_under(node.left, key, first, last, edit entries) }
  if first <= key <= last { entries.push(Entry { id, key }) }
  if key <= last { @collect_under(node.right, key, first, last, edit entries) }
}

// Keys before `start` stay, those from there up to `end` go to `landing`, and the rest grow.
pub data Shift { start: Int, end: Int, landing: Int, growth: Int }

pub spec fn Shift.moved(self, key: Int) -> Int {
  if key >= @end { key + @growth } else if key >= @start { @landing } else { key }
}

// Whether it leaves any keys in order.
pub spec fn Shift.is_sound(self) -> Bool {
  0 <= @start <= @end
    and max(@start - 1, 0) <= @landing <= min(@end + @growth, max_key)
    and @growth.abs() <= max_key
}

inline fn Shift.apply(self, key: Int) -> Int {
  if key < @start { key } else if key < @end { @landing } else { key + @growth }
}

// Makes a shift that leaves the keys in order. It only visits the nodes whose keys go to its
// landing, and the paths down to either end of those.
pub fn KeyTree.shift(edit self, shift: Shift) {
  proved require @is_sound(), shift.is_sound()
  proved require every id in 0..@id_count() {
    if @has(id) { shift.moved(@key(id)) <= max_key }
  }

  claim never panics except ["deep recursion"]
  claim @is_sound() and @id_count() == (old self).id_count()
  claim every id in 0..@id_count() {
    if (old self).has(id) {
      @has(id) and @key(id) == shift.moved((old self).key(id))
    } else {
      not @has(id)
    }
  }

  @shift_under(@root, 0, 0, shift, proof_only(self))
  @places = proof_only(@places.map(place => Place { ..place, key: shift.moved(place.key) }))
  proof @shifted(old self, shift)
}

// Shifts a subtree whose parent's key has gone from `old_base` to `new_base`.
fn KeyTree.shift_under(
  edit self,
  id: Int,
  old_base: Int,
  new_base: Int,
  shift: Shift,
  was: ProofOnly<KeyTree>,
) {
  proved require was.is_whole(), shift.is_sound(), @nodes.size == was.nodes.size
  proved require id == no_node
    or (was.has(id)
      and old_base == was.base(was.node(id).parent)
      and new_base == was.shifted_base(was.node(id).parent, shift))
  proved require every i in 0..@nodes.size {
    if was.is_under(i, id) { @node(i) == was.node(i) }
  }

  decreases was.width(id)

  claim never panics except ["deep recursion"]
  claim terminates
  claim @nodes.size == old @nodes.size and @root == old @root and @places == old @places
  claim every i in 0..@nodes.size {
    if was.is_under(i, id) {
      was.is_shifted(i, shift, @node(i))
    } else {
      @node(i) == (old self).node(i)
    }
  }

  if id == no_node { return }
  proof was.shifting_under(id, shift)
  node = @nodes.at(id)
  old_key = old_base + node.delta
  new_key = shift.apply(old_key)
  @nodes.set(id, Node { ..node, delta: new_key - new_base })

  // allow(deep-input): the tree is balanced
  if old_key >= shift.start { @shift_under(node.left, old_key, new_key, shift, was) }
  if old_key < shift.end { @shift_under(node.right, old_key, new_key, shift, was) }
}

// Gives a key to an id that has none. A new id has to be the next in turn.
pub fn KeyTree.insert(edit self, id: Int, key: Int) {
  proved require @is_sound(), 0 <= id <= @id_count(), id < max_items, not @has(id)
  proved require 0 <= key <= max_key

  claim never panics
  claim @is_sound() and @id_count() == max((old self).id_count(), id + 1)
  claim @has(id) and @key(id) == key
  claim every other: Int { other == id or @keeps(old self, other) }

  (parent, parent_key) = @parent_for(key)
  @add_leaf(id, parent, key - parent_key)
  @repair_from(parent)
}

// Returns the node that a new key would go under, and that node's key.
fn KeyTree.parent_for(self, key: Int) -> (Int, Int) {
  proved require @is_whole()

  claim never panics
  claim terminates
  claim @has_room_under(result.0, key) and 0 <= result.1 <= max_key and result.1 == @base(result.0)

  proof @all_are_under_root()

  var parent = no_node, parent_key = 0, at = @root
  while at != no_node {
    invariant 0 <= parent_key <= max_key and parent_key == @base(parent)
    invariant if at == no_node {
      @has_room_under(parent, key)
    } else {
      @has(at)
        and @node(at).parent == parent
        and @splits_within(key + 1, @places[at].low, @places[at].high)
    }

    decreases @width(at)

    proof {
      @links_of(at)
      @order_around(at)
    }

    node = @nodes.at(at)
    parent = at
    parent_key += node.delta
    at = if key < parent_key { node.left } else { node.right }
  }

  (parent, parent_key)
}

fn KeyTree.add_leaf(edit self, id: Int, parent: Int, delta: Int) {
  spec key = (old self).base(parent) + delta
  proved require @needs_repair_from(no_node), 0 <= id <= @id_count(), id < max_items, not @has(id)
  proved require 0 <= key <= max_key, @has_room_under(parent, key)

  claim never panics
  claim @needs_repair_from(parent) and @id_count() == max((old self).id_count(), id + 1)
  claim @has(id) and @key(id) == key
  claim every other: Int { other == id or @keeps(old self, other) }

  spec was = self
  @places = proof_only(with_leaf(@places, id, key, @rank_under(parent, key)))

  leaf = Node { delta, parent }
  if id == @nodes.size { @nodes.push(leaf) } else { @nodes.set(id, leaf) }
  if parent == no_node {
    @root = id
  } else {
    above = @nodes.at(parent)
    @nodes.set(
      parent,
      if delta < 0 { Node { ..above, left: id } } else { Node { ..above, right: id } },
    )
  }

  proof {
    was.links_of(parent)
    was.links_of(was.root)
    prove @total() == was.total() + 1
    prove every i in 0..@places.size {
      if @has(i) { @is_linked_at(i) }
    } by {
      if i != id {
        was.links_of(i)
        if parent != no_node {
          was.borders(i, parent)
          was.borders(parent, i)
        }
      }
    }

    prove @is_linked() by { unfold @is_linked() }
    prove are_ordered(@places) by { unfold are_ordered(was.places) }

    prove every i in 0..@places.size {
      if @has(i) { @can_wait(i, parent) }
    } by {
      if i != id {
        was.links_of(i)
        if parent != no_node {
          was.borders(i, parent)
          was.borders(parent, i)
        }
      }
    }
  }
}

// Takes away an id's key.
pub fn KeyTree.remove(edit self, id: Int) {
  proved require @is_sound(), @has(id)

  claim never panics
  claim @is_sound() and @id_count() == (old self).id_count() and not @has(id)
  claim every other: Int { other == id or @keeps(old self, other) }

  proof @links_of(id)

  node = @nodes.at(id)
  if node.left == no_node or node.right == no_node { return @cut_out(id) }

  // The next node in order has no left child, so it can be cut out and put in this one's place.
  (heir, gap) = @first_under(node.right)
  proof {
    @links_of(heir)
    @order_around(id)
  }

  @cut_out(heir)
  @hand_over(id, heir, gap)
}

// Returns the first node of a subtree, and its key less that of the subtree's parent.
fn KeyTree.first_under(self, top: Int) -> (Int, Int) {
  proved require @is_whole(), @has(top)

  claim never panics
  claim terminates
  claim @has(result.0)
    and @places[result.0].rank == @places[top].low
    and @node(result.0).left == no_node
  claim result.1 == @key(result.0) - @base(@node(top).parent)

  proof {
    @links_of(top)
    @links_of(@node(top).parent)
  }

  var at = top, gap = @nodes.at(top).delta
  while @nodes.at(at).left != no_node {
    invariant @has(at) and @is_linked_at(at) and @places[at].low == @places[top].low
    invariant gap == @key(at) - @base(@node(top).parent)
    decreases @width(at)

    proof @links_of(@node(at).left)
    at = @nodes.at(at).left
    gap += @nodes.at(at).delta
  }

  (at, gap)
}

// Removes a node that has at most one child.
fn KeyTree.cut_out(edit self, id: Int) {
  proved require @needs_repair_from(no_node),
    @has(id),
    @node(id).left == no_node or @node(id).right == no_node

  claim never panics
  claim @needs_repair_from(no_node) and @has_order_without(old self, id)

  parent = @nodes.at(id).parent
  @unlink(id)
  @repair_from(parent)
}

fn KeyTree.unlink(edit self, id: Int) {
  proved require @needs_repair_from(no_node),
    @has(id),
    @node(id).left == no_node or @node(id).right == no_node

  claim never panics
  claim @needs_repair_from((old self).node(id).parent) and @has_order_without(old self, id)

  spec was = self
  proof @links_around(id)

  node = @nodes.at(id)
  child = if node.left == no_node { node.right } else { node.left }
  @set_parent(child, node.parent, node.delta)
  @replace_child(node.parent, id, child)
  @places = proof_only(was.places.map(place => place.without_rank(was.places[id].rank)))
  proof {
    was.order_around(id)
    prove @total() == was.total() - 1
    prove every i in 0..@places.size {
      if @has(i) { @is_linked_at(i) }
    } by {
      was.links_of(i)
    }

    prove @is_linked()
    prove are_ordered(@places)

    prove every i in 0..@places.size { @can_wait(i, node.parent) } by {
      was.links_of(i)
      if was.is_under(id, i) { was.nests(id, i) }
    }
  }
}

// Puts `heir`, which isn't in the tree, in place of a node whose key is `gap` less than its own.
fn KeyTree.hand_over(edit self, id: Int, heir: Int, gap: Int) {
  spec key = (old self).base(id) + gap
  proved require @needs_repair_from(no_node), @has(id), 0 <= heir < @id_count(), not @has(heir)
  proved require 0 <= gap, key <= max_key, @splits_within(key, 0, @places[id].rank + 1)

  claim never panics
  claim @needs_repair_from(no_node) and @id_count() == (old self).id_count()
  claim not @has(id) and @has(heir) and @key(heir) == key
  claim every other: Int { other == id or other == heir or @keeps(old self, other) }

  spec was = self
  proof @links_around(id)

  node = @nodes.at(id)
  @nodes.set(heir, Node { ..node, delta: node.delta + gap })
  @set_parent(node.left, heir, -gap)
  @set_parent(node.right, heir, -gap)
  @replace_child(node.parent, id, heir)
  spec place = was.places[id]
  @places = proof_only(
    was.places
      .with_item_at(heir, Place { ..place, key })
      .with_item_at(id, Place { ..place, is_used: false })
  )
  proof {
    was.order_around(id)
    prove @total() == was.total()
    prove every i in 0..@places.size {
      if @has(i) { @is_linked_at(i) }
    } by {
      was.links_of(i)
    }

    prove @is_linked()
    prove are_ordered(@places)
  }
}

// Counts and balances each node from `first` up to the root, after they gained or lost one below.
fn KeyTree.repair_from(edit self, first: Int) {
  proved require @needs_repair_from(first)

  claim never panics
  claim terminates
  claim @needs_repair_from(no_node) and @has_order_of(old self)

  var at = first
  while at != no_node {
    // Only this node and those above it can still be miscounted or out of balance.
    invariant @needs_repair_from(at) and @has_order_of(old self)
    decreases @room_above(at)

    parent = @nodes.at(at).parent
    @repair(at)
    at = parent
  }
}

fn KeyTree.repair(edit self, id: Int) {
  proved require @needs_repair_from(id), id != no_node

  spec parent = (old self).node(id).parent
  claim never panics
  claim @needs_repair_from(parent) and @has_order_of(old self)
  claim @room_above(parent) < (old self).room_above(id)

  spec was = self
  proof {
    @links_around(id)
    @total_fits()
  }

  node = @nodes.at(id)
  (left, right) = (@weight(node.left), @weight(node.right))
  @nodes.set(id, Node { ..node, count: left + right - 1 })
  proof @recounted(was, id)
  if left > 3 * right { @lighten(node.left) } else if right > 3 * left { @lighten(node.right) }
}

// Balances the parent of a node that's over three times its sibling's weight.
fn KeyTree.lighten(edit self, heavy: Int) {
  spec top = (old self).node(heavy).parent
  proved require @is_whole(), @has(heavy), @has(top), @is_next_to_balance(top)
  proved require @width(heavy) + 1 > 3 * (@width(top) - @width(heavy))

  spec above = (old self).node(top).parent
  claim never panics
  claim @needs_repair_from(above) and @has_order_of(old self)
  claim @width(above) == (old self).width(above)

  proof {
    @links_of(heavy)
    @links_of(top)
    @links_of(@inner_of(heavy))
    @total_fits()
  }

  inner = @inner_child(heavy)
  if @weight(inner) < 2 * (@weight(heavy) - @weight(inner)) {
    @lift(heavy)
    prove @is_settled(heavy) and @is_settled(top)
    proof @rebalanced(old self, top, heavy, heavy)
  } else {
    @lift(inner)
    @lift(inner)
    prove @is_settled(heavy) and @is_settled(top) and @is_settled(inner)
    proof @rebalanced(old self, top, heavy, inner)
  }
}

// Rotates a node above its parent, which leaves the order and the keys as they were.
fn KeyTree.lift(edit self, id: Int) {
  proved require @is_whole(), @has(id), @has(@node(id).parent)
  proved require @is_counted_under(@node(id).parent)

  claim never panics
  claim @is_whole() and @has_lifted(old self, id)

  spec was = self
  proof {
    @links_around(id)
    @links_around(@node(id).parent)
  }

  node = @nodes.at(id)
  (parent, inner) = (node.parent, @inner_child(id))
  above = @nodes.at(parent)
  var raised = Node {
    ..node,
    delta: above.delta + node.delta,
    parent: above.parent,
    count: above.count,
  }

  var lowered = Node {
    ..above,
    delta: -node.delta,
    parent: id,
    count: above.count - node.count + @count_under(inner),
  }

  if above.left == id {
    raised.right = parent
    lowered.left = inner
  } else {
    raised.left = parent
    lowered.right = inner
  }

  @nodes.set(id, raised)
  @nodes.set(parent, lowered)
  @set_parent(inner, parent, node.delta)
  @replace_child(above.parent, parent, id)
  @places = proof_only(lifted(was.places, id, parent))
  proof {
    prove @total() == was.total()
    prove @node(id) == raised and @node(parent) == lowered
    prove @is_linked_at(id)
    prove @is_linked_at(parent)
    prove if @has(inner) { @is_linked_at(inner) }
    prove if @has(above.parent) { @is_linked_at(above.parent) }
    prove every i in 0..@places.size {
      if @has(i) { @is_linked_at(i) }
    } by {
      was.links_of(i)
    }

    prove @is_linked()
    prove are_ordered(@places)
  }
}

// Returns the child that's between a node and its parent in order.
inline fn KeyTree.inner_child(self, id: Int) -> Int {
  proved require @is_whole(), @has(id), @has(@node(id).parent)

  claim never panics
  claim result == @inner_of(id)

  node = @nodes.at(id)
  if @nodes.at(node.parent).left == id { node.right } else { node.left }
}

inline fn KeyTree.count_under(self, id: Int) -> Int {
  proved require no_node <= id < @nodes.size

  claim never panics
  claim result == if id == no_node { 0 } else { @node(id).count }

  if id == no_node { 0 } else { @nodes.at(id).count }
}

inline fn KeyTree.weight(self, id: Int) -> Int { @count_under(id) + 1 }

// Gives a node a new parent, whose key is `gap` less than the old one's.
inline fn KeyTree.set_parent(edit self, id: Int, parent: Int, gap: Int) {
  if id == no_node { return }
  node = @nodes.at(id)
  @nodes.set(id, Node { ..node, delta: node.delta + gap, parent })
}

inline fn KeyTree.replace_child(edit self, parent: Int, child: Int, other: Int) {
  if parent == no_node {
    @root = other
    return
  }

  var node = @nodes.at(parent)
  if node.left == child { node.left = other } else { node.right = other }
  @nodes.set(parent, node)
}
