// A list that's kept in slabs, so that adding to it never has to move all of it.

const slab_size = 1 << 16

// An index has to fit in a Size.
pub const max_items = 1 << 56

pub type SlabList<T: Plain> {
  pub readonly size: Int = 0,
  slabs: List<List<T>> = [],  // All but the last are full.
  pub readonly items: ProofOnly<List<T>> = proof_only([]),
}
  claim @size == @items.size <= max_items and are_slabs_of(@slabs, @items)
  // A slab may be copied when it grows, and a caller can't wait for a long one.
  claim every slab in @slabs { slab.size <= 65_536 }

spec fn are_slabs_of<T: Exact>(slabs: [List<T>], items: [T]) -> Bool {
  opaque

  slabs.size == (items.size + slab_size - 1) / slab_size
    and (every k in 0..slabs.size { slabs[k].size == min(items.size - k * slab_size, slab_size) })
    and every i in 0..items.size { identical(slabs[i / slab_size][i % slab_size], items[i]) }
}

pub fn SlabList.new() -> SlabList<T> {
  claim result.size == 0

  SlabList {}
}

pub inline fn SlabList.at(self, index: Size) -> T {
  proved require index < @size

  claim never panics
  claim identical(result, @items[index])

  @slabs[index / slab_size][index % slab_size]
}

pub inline fn SlabList.set(edit self, index: Size, item: T) {
  proved require index < @size

  claim never panics
  claim identical(@items, (old @items).with_item_at(index, item))

  @slabs[index / slab_size][index % slab_size] = item
  @items = proof_only(@items.with_item_at(index, item))
}

pub fn SlabList.push(edit self, item: T) {
  proved require @size < max_items

  claim never panics
  claim identical(@items, old @items + [item])

  if @size % slab_size == 0 { @slabs.push([]) }
  @slabs[@size / slab_size].push(item)
  @size += 1
  @items = proof_only(@items + [item])
}

pub fn SlabList.pop(edit self) -> T? {
  claim never panics
  claim identical(result, (old @items).last())
  claim identical(@items, (old @items)[..max(old @size - 1, 0)])

  if @size == 0 { return none }
  @size -= 1
  @items = proof_only(@items[..@size])
  last = @slabs[@size / slab_size].pop()
  if @size % slab_size == 0 { @slabs.pop() }
  last
}
