// Gives out the handles of anchors, and knows which of them are still in use.

import ./slab_list { SlabList }

// An anchor's handle. Its id says where the anchor is kept, and is used again after a removal. Its
// serial counts the anchors that were placed before it, and so never is.
pub type Anchor { internal readonly id: Size, internal readonly serial: Int }

pub Anchor is Equal

pub type Roster {
  serials: SlabList<Int> = SlabList.new(),  // For each id, the serial of the handle that has it.
  unused: SlabList<Size> = SlabList.new(),
  placed: Int = 0,
}

const no_serial = -1

pub fn Roster.new() -> Roster { Roster {} }

pub fn Roster.has(self, anchor: Anchor) -> Bool {
  anchor.id < @serials.size and @serials.at(anchor.id) == anchor.serial
}

// Returns the handle that has an id which is in use.
pub fn Roster.holder_of(self, id: Size) -> Anchor { Anchor { id, serial: @serials.at(id) } }

pub fn Roster.add(edit self) -> Anchor {
  serial = @placed
  @placed = @placed.checked_add(1) else too_many_anchors()
  id = @unused.pop() else @serials.size
  if id == @serials.size { @serials.push(serial) } else { @serials.set(id, serial) }
  Anchor { id, serial }
}

pub fn too_many_anchors() -> never { panic("2^63 anchors have been placed") }

// Takes back a handle that's in use.
pub fn Roster.remove(edit self, anchor: Anchor) {
  @serials.set(anchor.id, no_serial)
  @unused.push(anchor.id)
}
