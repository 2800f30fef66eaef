// Waiting for memory is most of a jump's time. Fetching a page's text along with its marks, and not
// after they've said where to look, means waiting only once.
part of pool

pub inline fn Pool.prefetch_marks(self, id: PageId) {
  // Like any prefetch, this is only a hint, and does nothing for a page that isn't there.
  if id / slab_pages < @slabs.size { @slabs[id / slab_pages].marks.prefetch(id % slab_pages) }
}

// Starts to fetch the text up to `offset` from where the mark before it is likely to be.
pub inline fn Pool.prefetch_up_to(self, id: PageId, offset: Int) {
  bytes = @slabs[id / slab_pages].bytes
  last = Int(id % slab_pages) * room + offset
  for step in 0..usual_chunk_size / block_size {
    bytes.prefetch(min(last - (offset & (usual_chunk_size - 1)) + step * block_size, last))
  }
}

// Starts to fetch all of the chunk that's likely to hold `offset`.
pub inline fn Pool.prefetch_around(self, id: PageId, offset: Int) {
  bytes = @slabs[id / slab_pages].bytes
  first = Int(id % slab_pages) * room + (offset & ~(usual_chunk_size - 1))
  for step in 0..usual_chunk_size / block_size { bytes.prefetch(first + step * block_size) }
}
