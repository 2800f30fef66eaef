test "items are kept in order across slabs, as it grows and shrinks" {
  count = 2 * slab_size + 1
  var list = SlabList<Int>.new()
  for i in 0..count { list.push(i) }
  for i in 0..count { list.set(i, -list.at(i)) }
  expect list.size == count and list.slabs.map(slab => slab.size) == [slab_size, slab_size, 1]

  for i in reverse 0..count { expect list.pop() == -i }
  expect list.pop() is none
  expect list.size == 0 and list.slabs.is_empty()
}
