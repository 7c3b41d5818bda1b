// The mark phase. It finds every object that the roots lead to, and remembers the reference that
// first led to each, so that a path can be read backward from any of them.

import ./store { Slot, Store, null }

// One cell of the holder, or one of the roots if the holder is null.
pub data Reference { holder: Slot, index: u32 }

// What's asked about an object sits beside its mark, so that marking reads both in one cache line.
data Mark {
  is_reached: Bool = false,
  wants_second_reference: Bool = false,
  via: Reference = Reference { holder: null, index: 0 },
}

pub type Marks { by_slot: List<Mark>, second_references: Map<Slot, Reference> = Map() }

pub fn Marks.new(memory: Store) -> Marks {
  var by_slot = List.filled(memory.slot_count(), Mark {})

  // With null marked, an empty cell needs no test of its own.
  by_slot[null].is_reached = true
  Marks { by_slot }
}

// Asks marking to remember a second reference to this object, if it meets one.
pub fn Marks.watch_for_sharing(edit self, slot: Slot) {
  @by_slot[slot].wants_second_reference = true
}

pub fn Marks.is_reached(self, slot: Slot) -> Bool { @by_slot[slot].is_reached }

// The reference that first led to an object.
pub fn Marks.via(self, slot: Slot) -> Reference { @by_slot[slot].via }

pub fn Marks.second_reference(self, slot: Slot) -> Reference? { @second_references.get(slot) }

pub fn Marks.mark(edit self, memory: Store) {
  // A queue finds shorter paths than a stack would.
  var queue = List<Slot>(), next = 0
  @scan(null, memory.roots.values(), edit queue)
  while next < queue.size {
    holder = queue[next]
    @scan(holder, memory.cells_in(holder), edit queue)
    next += 1
  }
}

inline fn Marks.scan(edit self, holder: Slot, cells: [Slot], edit queue: List<Slot>) {
  for index, target in cells {
    reference = Reference { holder, index: u32(index) }
    edit found = @by_slot[target]
    if not found.is_reached {
      found.is_reached = true
      found.via = reference
      queue.push(target)
    } else if found.wants_second_reference {
      found.wants_second_reference = false
      @second_references[target] = reference
    }
  }
}
