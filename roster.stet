// Gives out the handles of anchors, and knows which of them are still in use.

import ./slab_list { SlabList, max_items }

// An anchor's handle. Its id says where the anchor is kept, and is used again after a removal. Its
// serial counts the anchors that were placed before it, and so never is.
pub type Anchor { internal readonly id: Size, internal readonly serial: Size }

pub Anchor is Equal

pub type Roster {
  serials: SlabList<Int> = SlabList.new(),  // For each id, the serial of the handle that has it.
  unused: SlabList<Size> = SlabList.new(),
  pub readonly placed: Int = 0,
}

const no_serial = -1

pub spec fn Roster.id_count(self) -> Int { @serials.items.size }

pub spec fn Roster.serial_at(self, id: Int) -> Int { @serials.items.get(id) else no_serial }

pub spec fn Roster.is_used(self, id: Int) -> Bool { @serial_at(id) != no_serial }

pub spec fn Roster.holds(self, anchor: Anchor) -> Bool { @serial_at(anchor.id) == anchor.serial }

pub spec fn Roster.is_sound(self) -> Bool {
  opaque

  (serials, unused) = (@serials.items, @unused.items)
  serials.size <= @placed <= max_items
    and (every id in 0..serials.size { no_serial <= serials[id] < @placed })
    and unused.size == serials.count(serial => serial == no_serial)
    and (every k in 0..unused.size { unused[k] < serials.size and serials[unused[k]] == no_serial })
    and every k in 0..unused.size {
      every j in 0..k { unused[j] != unused[k] }
    }
}

pub fn Roster.new() -> Roster {
  claim result.is_sound() and result.id_count() == 0

  Roster {}
}

pub fn Roster.has(self, anchor: Anchor) -> Bool {
  claim never panics
  claim result == @holds(anchor)

  anchor.id < @serials.size and @serials.at(anchor.id) == anchor.serial
}

// Returns the handle that has an id which is in use.
pub fn Roster.holder_of(self, id: Size) -> Anchor {
  proved require @is_sound(), @is_used(id)

  claim never panics
  claim result.id == id and @holds(result)

  Anchor { id, serial: @serials.at(id) }
}

pub fn Roster.add(edit self) -> Anchor {
  proved require @is_sound()

  claim never panics except [too_many_anchors]
  claim before too_many_anchors() { old @placed == 1 << 56 }
  claim @is_sound() and result.serial == old @placed and @placed == old @placed + 1
  claim @holds(result) and not (old self).is_used(result.id)
  claim every id: Int {
    id == result.id or @serial_at(id) == (old self).serial_at(id)
  }

  claim result.id <= (old self).id_count()
  claim @id_count() == max((old self).id_count(), result.id + 1) <= max_items

  // It only takes more memory when every id is in use.
  claim if result.id == (old self).id_count() {
    every id in 0..result.id { (old self).is_used(id) }
  }

  if @placed == max_items { too_many_anchors() }
  serial = @placed
  @placed += 1
  id = @unused.pop() else @serials.size
  if id == @serials.size { @serials.push(serial) } else { @serials.set(id, serial) }
  Anchor { id, serial }
}

pub fn too_many_anchors() -> never { panic("{max_items} anchors have been placed") }

// Takes back a handle that's in use.
pub fn Roster.remove(edit self, anchor: Anchor) {
  proved require @is_sound(), @holds(anchor)

  claim never panics
  claim @is_sound() and @placed == old @placed and @id_count() == (old self).id_count()
  claim not @is_used(anchor.id) and anchor.serial < @placed
  claim every id: Int {
    id == anchor.id or @serial_at(id) == (old self).serial_at(id)
  }

  @serials.set(anchor.id, no_serial)
  @unused.push(anchor.id)
}

// Has just a copy's handles in use. The serials that were given out since stay spent.
pub fn Roster.restore(edit self, kept: Roster) {
  proved require @is_sound(), kept.is_sound()

  claim never panics
  claim @is_sound() and @placed == max(old @placed, kept.placed) and @id_count() == kept.id_count()
  claim every id: Int { @serial_at(id) == kept.serial_at(id) }

  self = Roster { ..kept, placed: max(@placed, kept.placed) }
}
