// A list that's kept in slabs, so that adding to it never has to move all of it.

const slab_size = 1 << 16

pub type SlabList<T: Plain> {
  pub readonly size: Int = 0,
  slabs: List<List<T>> = [],  // All but the last are full.
}

pub fn SlabList.new() -> SlabList<T> { SlabList {} }

pub inline fn SlabList.at(self, index: Size) -> T { @slabs[index / slab_size][index % slab_size] }

pub inline fn SlabList.set(edit self, index: Size, item: T) {
  @slabs[index / slab_size][index % slab_size] = item
}

pub fn SlabList.push(edit self, item: T) {
  if @size % slab_size == 0 { @slabs.push([]) }
  @slabs[@size / slab_size].push(item)
  @size += 1
}

pub fn SlabList.pop(edit self) -> T? {
  if @size == 0 { return none }
  @size -= 1
  last = @slabs[@size / slab_size].pop()
  if @size % slab_size == 0 { @slabs.pop() }
  last
}
