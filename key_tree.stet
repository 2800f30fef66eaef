// Keeps a number, or *key*, for each of many ids, in order of those keys.
//
// It's a weight-balanced binary tree with a node for each id. A node only knows how far its key is
// from its parent's, so changing one node moves all the keys under it.
part proofs/links

import ./slab_list { SlabList }

pub type KeyTree {
  nodes: SlabList<Node> = SlabList.new(),  // By id. One whose id has no key means nothing.
  root: Int = no_node,
  places: ProofOnly<List<Place>> = proof_only([]),
}

const no_node = -1

// Keys are from 0 to this, which leaves room to add a few together.
pub const max_key = 1 << 60

data Node {
  lead: Int,  // Its key less its parent's, or just its key at the root.
  parent: Int,
  left: Int = no_node,
  right: Int = no_node,
  count: Int = 1,  // It counts itself, and all the nodes under it.
}

pub fn KeyTree.new() -> KeyTree {
  claim result.is_sound() and result.id_count() == 0

  KeyTree {}
}

pub inline fn KeyTree.is_empty(self) -> Bool {
  proved require @is_sound()

  claim if result {
    every id: Int { not @has(id) }
  }

  proof @all_are_under_root()

  @root == no_node
}

pub fn KeyTree.key_of(self, id: Int) -> Int {
  proved require @is_sound(), @has(id)

  claim never panics
  claim terminates
  claim result == @key(id)

  var key = 0, at = id
  while at != no_node {
    invariant (at == no_node or @has(at)) and key == @key(id) - @base(at)
    decreases if @has(at) { @total() - @places[at].high + @places[at].low + 1 } else { 0 }

    proof {
      @links_of(id)
      @links_of(at)
      @links_of(@node(at).parent)
    }

    node = @nodes.at(at)
    key += node.lead
    at = node.parent
  }

  key
}

// How many keys are below some limit, the last of those, and the first of the rest.
pub data Split { below: Int = 0, last: Int? = none, next: Int? = none }

pub fn KeyTree.split_at(self, limit: Int) -> Split {
  var split = Split {}, key = 0, at = @root
  while at != no_node {
    node = @nodes.at(at)
    key += node.lead
    if key < limit {
      split.below += node.count - @count_under(node.right)
      split.last = key
      at = node.right
    } else {
      split.next = key
      at = node.left
    }
  }

  split
}

pub data Entry { id: Int, key: Int }

// Adds each id whose key is from `first` to `last`, in order of their keys.
pub fn KeyTree.collect(self, first: Int, last: Int, edit entries: List<Entry>) {
  @collect_under(@root, 0, first, last, edit entries)
}

fn KeyTree.collect_under(
  self,
  id: Int,
  base: Int,
  first: Int,
  last: Int,
  edit entries: List<Entry>,
) {
  if id == no_node { return }
  node = @nodes.at(id)
  key = base + node.lead
  if first <= key { @collect_under(node.left, key, first, last, edit entries) }
  if first <= key <= last { entries.push(Entry { id, key }) }
  if key <= last { @collect_under(node.right, key, first, last, edit entries) }
}

// Keys before `start` stay, those from there up to `end` go to `landing`, and the rest grow.
pub data Shift { start: Int, end: Int, landing: Int, growth: Int }

pub spec fn Shift.moved(self, key: Int) -> Int {
  if key >= @end { key + @growth } else if key >= @start { @landing } else { key }
}

// Whether it leaves any keys in order.
pub spec fn Shift.is_sound(self) -> Bool {
  0 <= @start <= @end
    and max(@start - 1, 0) <= @landing <= min(@end + @growth, max_key)
    and @growth.abs() <= max_key
}

inline fn Shift.apply(self, key: Int) -> Int {
  if key < @start { key } else if key < @end { @landing } else { key + @growth }
}

// Makes a shift that leaves the keys in order. It only visits the nodes whose keys go to its
// landing, and the paths down to either end of those.
pub fn KeyTree.shift(edit self, shift: Shift) {
  proved require @is_sound(), shift.is_sound()
  proved require every id in 0..@id_count() {
    if @has(id) { shift.moved(@key(id)) <= max_key }
  }

  claim never panics except ["deep recursion"]
  claim @is_sound() and @id_count() == (old self).id_count()
  claim every id in 0..@id_count() {
    if (old self).has(id) {
      @has(id) and @key(id) == shift.moved((old self).key(id))
    } else {
      not @has(id)
    }
  }

  proof @all_are_under_root()

  @shift_under(@root, 0, 0, shift, proof_only(self))
  @places = proof_only(@places.map(place => Place { ..place, key: shift.moved(place.key) }))
  proof @shifted(old self, shift)
}

// Shifts a subtree whose parent's key has gone from `old_base` to `new_base`.
fn KeyTree.shift_under(
  edit self,
  id: Int,
  old_base: Int,
  new_base: Int,
  shift: Shift,
  was: ProofOnly<KeyTree>,
) {
  proved require was.is_whole(), shift.is_sound(), @nodes.size == was.nodes.size
  proved require id == no_node
    or (was.has(id)
      and old_base == was.base(was.node(id).parent)
      and new_base == was.shifted_base(was.node(id).parent, shift))
  proved require every i in 0..@nodes.size {
    if was.is_under(i, id) { @node(i) == was.node(i) }
  }

  decreases was.width(id)

  claim never panics except ["deep recursion"]
  claim terminates
  claim @nodes.size == old @nodes.size and @root == old @root and @places == old @places
  claim every i in 0..@nodes.size {
    if was.is_under(i, id) {
      was.is_shifted(i, shift, @node(i))
    } else {
      @node(i) == (old self).node(i)
    }
  }

  if id == no_node { return }
  proof was.shifting_under(id, shift)
  node = @nodes.at(id)
  old_key = old_base + node.lead
  new_key = shift.apply(old_key)
  @nodes.set(id, Node { ..node, lead: new_key - new_base })
  if old_key >= shift.start { @shift_under(node.left, old_key, new_key, shift, was) }
  if old_key < shift.end { @shift_under(node.right, old_key, new_key, shift, was) }
}

// Gives a key to an id that has none. A new id has to be the next in turn.
pub fn KeyTree.insert(edit self, id: Int, key: Int) {
  (parent, parent_key) = @parent_for(key)
  @add_leaf(id, parent, key - parent_key)
  @repair_from(parent)
}

// Returns the node that a new key would go under, and that node's key.
fn KeyTree.parent_for(self, key: Int) -> (Int, Int) {
  var parent = no_node, parent_key = 0, at = @root
  while at != no_node {
    node = @nodes.at(at)
    parent = at
    parent_key += node.lead
    at = if key < parent_key { node.left } else { node.right }
  }

  (parent, parent_key)
}

fn KeyTree.add_leaf(edit self, id: Int, parent: Int, lead: Int) {
  leaf = Node { lead, parent }
  if id == @nodes.size { @nodes.push(leaf) } else { @nodes.set(id, leaf) }
  if parent == no_node {
    @root = id
  } else {
    above = @nodes.at(parent)
    @nodes.set(
      parent,
      if lead < 0 { Node { ..above, left: id } } else { Node { ..above, right: id } },
    )
  }
}

// Takes away an id's key.
pub fn KeyTree.remove(edit self, id: Int) {
  node = @nodes.at(id)
  if node.left == no_node or node.right == no_node { return @cut_out(id) }

  // The next node in order has no left child, so it can be cut out and put in this one's place.
  (heir, gap) = @first_under(node.right)
  @cut_out(heir)
  @hand_over(id, heir, gap)
}

// Returns the first node of a subtree, and its key less that of the subtree's parent.
fn KeyTree.first_under(self, top: Int) -> (Int, Int) {
  var at = top, gap = @nodes.at(top).lead
  while @nodes.at(at).left != no_node {
    at = @nodes.at(at).left
    gap += @nodes.at(at).lead
  }

  (at, gap)
}

// Removes a node that has at most one child.
fn KeyTree.cut_out(edit self, id: Int) {
  parent = @nodes.at(id).parent
  @unlink(id)
  @repair_from(parent)
}

fn KeyTree.unlink(edit self, id: Int) {
  node = @nodes.at(id)
  child = if node.left == no_node { node.right } else { node.left }
  @set_parent(child, node.parent, node.lead)
  @replace_child(node.parent, id, child)
}

// Puts `heir`, which isn't in the tree, in place of a node whose key is `gap` less than its own.
fn KeyTree.hand_over(edit self, id: Int, heir: Int, gap: Int) {
  node = @nodes.at(id)
  @nodes.set(heir, Node { ..node, lead: node.lead + gap })
  @set_parent(node.left, heir, -gap)
  @set_parent(node.right, heir, -gap)
  @replace_child(node.parent, id, heir)
}

// Counts and balances each node from `first` up to the root, after they gained or lost one below.
fn KeyTree.repair_from(edit self, first: Int) {
  var at = first
  while at != no_node {
    parent = @nodes.at(at).parent
    @repair(at)
    at = parent
  }
}

fn KeyTree.repair(edit self, id: Int) {
  node = @nodes.at(id)
  (left, right) = (@weight(node.left), @weight(node.right))
  @nodes.set(id, Node { ..node, count: left + right - 1 })
  if left > 3 * right { @lighten(node.left) } else if right > 3 * left { @lighten(node.right) }
}

// Balances the parent of a node that's over three times its sibling's weight.
fn KeyTree.lighten(edit self, heavy: Int) {
  inner = @inner_child(heavy)
  if @weight(inner) < 2 * (@weight(heavy) - @weight(inner)) {
    @lift(heavy)
  } else {
    @lift(inner)
    @lift(inner)
  }
}

// Rotates a node above its parent, which leaves the order and the keys as they were.
fn KeyTree.lift(edit self, id: Int) {
  node = @nodes.at(id)
  (parent, inner) = (node.parent, @inner_child(id))
  above = @nodes.at(parent)
  var raised = Node {
    ..node,
    lead: above.lead + node.lead,
    parent: above.parent,
    count: above.count,
  }

  var lowered = Node {
    ..above,
    lead: -node.lead,
    parent: id,
    count: above.count - node.count + @count_under(inner),
  }

  if above.left == id {
    raised.right = parent
    lowered.left = inner
  } else {
    raised.left = parent
    lowered.right = inner
  }

  @nodes.set(id, raised)
  @nodes.set(parent, lowered)
  @set_parent(inner, parent, node.lead)
  @replace_child(above.parent, parent, id)
}

// Returns the child that's between a node and its parent in order.
inline fn KeyTree.inner_child(self, id: Int) -> Int {
  node = @nodes.at(id)
  if @nodes.at(node.parent).left == id { node.right } else { node.left }
}

inline fn KeyTree.count_under(self, id: Int) -> Int {
  if id == no_node { 0 } else { @nodes.at(id).count }
}

inline fn KeyTree.weight(self, id: Int) -> Int { @count_under(id) + 1 }

// Gives a node a new parent, whose key is `gap` less than the old one's.
inline fn KeyTree.set_parent(edit self, id: Int, parent: Int, gap: Int) {
  if id == no_node { return }
  node = @nodes.at(id)
  @nodes.set(id, Node { ..node, lead: node.lead + gap, parent })
}

inline fn KeyTree.replace_child(edit self, parent: Int, child: Int, other: Int) {
  if parent == no_node {
    @root = other
    return
  }

  var node = @nodes.at(parent)
  if node.left == child { node.left = other } else { node.right = other }
  @nodes.set(parent, node)
}
