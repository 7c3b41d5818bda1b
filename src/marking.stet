// The mark phase. It finds every object that the roots lead to, and remembers the reference that
// first led to each, so that a path can be read backward from any of them.

import ./store { Slot, Store, null }

// One cell of the holder, or one of the roots if the holder is null.
pub data Reference { holder: Slot, index: u32 }

data Mark { is_reached: Bool = false, via: Reference = Reference { holder: null, index: 0 } }

pub type Marks { by_slot: List<Mark> }

pub fn Marks.is_reached(self, slot: Slot) -> Bool { @by_slot[slot].is_reached }

// The reference that first led to an object.
pub fn Marks.via(self, slot: Slot) -> Reference { @by_slot[slot].via }

pub fn mark(memory: Store) -> Marks {
  var marks = Marks { by_slot: List.filled(memory.slot_count(), Mark {}) }

  // With null marked, an empty cell needs no test of its own.
  marks.by_slot[null].is_reached = true

  // A queue finds shorter paths than a stack would.
  var queue = List<Slot>(), next = 0
  marks.scan(null, memory.roots.values(), edit queue)
  while next < queue.size {
    holder = queue[next]
    marks.scan(holder, memory.cells_in(holder), edit queue)
    next += 1
  }

  marks
}

inline fn Marks.scan(edit self, holder: Slot, cells: [Slot], edit queue: List<Slot>) {
  for index, target in cells {
    edit found = @by_slot[target]
    if not found.is_reached {
      found = Mark { is_reached: true, via: Reference { holder, index: u32(index) } }
      queue.push(target)
    }
  }
}
