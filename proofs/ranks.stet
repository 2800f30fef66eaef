// A node's rank is the number of nodes before it.
part of key_tree

spec fn count_before(places: [Place], rank: Int) -> Int {
  places.count(place => place.is_used and place.rank < rank)
}

proof fn KeyTree.one_has_rank(self, rank: Int, top: Int) {
  require @is_whole(), @has(top), @places[top].low <= rank < @places[top].high
  decreases @width(top)

  claim count_before(@places, rank + 1) == count_before(@places, rank) + 1

  if rank != @places[top].rank {
    @one_has_rank(rank, if rank < @places[top].rank { @node(top).left } else { @node(top).right })
  }
}

proof fn KeyTree.rank_is_count(self, rank: Int) {
  require @is_whole(), 0 <= rank <= @total()
  decreases rank

  claim count_before(@places, rank) == rank

  if rank > 0 {
    @rank_is_count(rank - 1)
    @one_has_rank(rank - 1, @root)
  }
}

proof fn KeyTree.total_fits(self) {
  require @is_whole()

  claim 0 <= @total() <= max_items

  @rank_is_count(@total())
}

pub spec fn KeyTree.count_below(self, limit: Int) -> Int {
  opaque

  @places.count(place => place.is_used and place.key < limit)
}

// Whether the keys that are below a limit have the first ranks.
spec fn KeyTree.splits_at_count(self, limit: Int) -> Bool {
  below = @count_below(limit)
  0 <= below <= @total() and @splits_within(limit, below, below)
}

proof fn KeyTree.split_is_found(self, limit: Int, top: Int, low: Int, high: Int) {
  require @is_whole(), 0 <= low <= high <= @total(), @splits_within(limit, low, high)
  require @is_child(top, @node(top).parent, low, high)
  decreases high - low

  claim @splits_at_count(limit) and low <= @count_below(limit) <= high

  if top == no_node {
    @rank_is_count(low)
  } else {
    if @key(top) < limit {
      @split_is_found(limit, @node(top).right, @places[top].rank + 1, high)
    } else {
      @split_is_found(limit, @node(top).left, low, @places[top].rank)
    }
  }
}

proof fn KeyTree.splitting(self, limit: Int) {
  require @is_whole()

  claim @splits_at_count(limit) and @is_child(@root, no_node, 0, @total()) and @total() <= max_items

  @total_fits()
  @split_is_found(limit, @root, 0, @total())
}

pub spec fn KeyTree.has_key(self, key: Int) -> Bool {
  any id in 0..@places.size { @has(id) and @key(id) == key }
}

// Whether a list has each id whose key is from `first` to `last`, once, and no other.
pub spec fn KeyTree.lists(self, entries: [Entry], first: Int, last: Int) -> Bool {
  (every entry in entries {
    @has(entry.id) and @key(entry.id) == entry.key and first <= entry.key <= last
  })
    and (every k in 0..entries.size {
      every j in 0..k { entries[j].id != entries[k].id }
    })
    and every id in 0..@places.size {
      if @has(id) and first <= @key(id) <= last {
        any entry in entries { entry.id == id }
      }
    }
}

// Whether a list has the nodes from rank `start` on, in order.
spec fn KeyTree.lists_from(self, entries: [Entry], start: Int) -> Bool {
  every k in 0..entries.size {
    @has(entries[k].id)
      and @key(entries[k].id) == entries[k].key
      and @places[entries[k].id].rank == start + k
  }
}

proof fn KeyTree.is_listed(self, id: Int, entries: [Entry], start: Int) {
  require @is_whole(),
    @lists_from(entries, start),
    @has(id),
    0 <= @places[id].rank - start < entries.size

  claim any entry in entries { entry.id == id }

  prove entries[@places[id].rank - start].id == id
}
