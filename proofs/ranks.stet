// A node's rank is the number of nodes before it.
part of key_tree

spec fn count_before(places: [Place], rank: Int) -> Int {
  places.count(place => place.is_used and place.rank < rank)
}

proof fn KeyTree.one_has_rank(self, rank: Int, top: Int) {
  require @is_whole(), @has(top), @places[top].low <= rank < @places[top].high
  decreases @width(top)

  claim count_before(@places, rank + 1) == count_before(@places, rank) + 1

  @links_of(top)
  if rank == @places[top].rank {
    @order_around(top)
    count_differs_at(
      @places,
      top,
      place => place.is_used and place.rank < rank + 1,
      place => place.is_used and place.rank < rank,
    )
  } else {
    @one_has_rank(rank, if rank < @places[top].rank { @node(top).left } else { @node(top).right })
  }
}

proof fn KeyTree.rank_is_count(self, rank: Int) {
  require @is_whole(), 0 <= rank <= @total()
  decreases rank

  claim count_before(@places, rank) == rank

  @all_are_under_root()
  if rank > 0 {
    @rank_is_count(rank - 1)
    @one_has_rank(rank - 1, @root)
  }
}

proof fn KeyTree.total_fits(self) {
  require @is_whole()

  claim 0 <= @total() <= max_items

  @links_of(@root)
  @rank_is_count(@total())
}
