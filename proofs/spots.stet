// Where a text's anchors are, in terms of the roster and the tree.
part of anchors

pub spec fn Anchors.is_sound(self) -> Bool {
  opaque

  0 <= @text_size <= max_size
    and @roster.is_sound()
    and @tree.is_sound()
    and @tree.id_count() == @roster.id_count()
    and every id in 0..@tree.id_count() {
      if @tree.has(id) {
        @roster.is_used(id) and 0 <= @tree.key(id) <= 2 * @text_size + 1
      } else {
        not @roster.is_used(id)
      }
    }
}

pub spec fn Anchors.placed(self) -> Int { @roster.placed }

spec fn spot_at(key: Int, text_size: Int) -> Spot {
  Spot {
    offset: if key > text_size { key - text_size - 1 } else { key },
    leans_right: key > text_size,
  }
}

pub spec fn Anchors.spot(self, anchor: Anchor) -> Spot? {
  if @roster.holds(anchor) and @tree.has(anchor.id) {
    spot_at(@tree.key(anchor.id), @text_size)
  } else {
    none
  }
}

pub spec fn Anchors.is_between(self, anchor: Anchor, first: Int, last: Int) -> Bool {
  @spot(anchor) is some(spot) and first <= spot.offset <= last
}

pub spec fn Anchors.has_any(self, first: Int, last: Int) -> Bool {
  any anchor: Anchor { @is_between(anchor, first, last) }
}

pub spec fn Anchors.tally(self, first: Int, last: Int) -> Int {
  right = @text_size + 1
  @tree.count_below(last + 1)
    - @tree.count_below(first)
    + @tree.count_below(right + last + 1)
    - @tree.count_below(right + first)
}

proof fn Anchors.key_has_anchor(self, key: Int) {
  require @is_sound(), @tree.has_key(key)

  spec offset = spot_at(key, @text_size).offset
  claim @has_any(offset, offset)

  prove every id in 0..@tree.id_count() {
    if @tree.has(id) and @tree.key(id) == key { @has_any(offset, offset) }
  } by {
    prove @is_between(@roster.holder_of(id), offset, offset)
  }
}
