// The mark phase. It finds every object that the roots lead to, and remembers the reference that
// first led to each, so that a path can be read backward from any of them.
//
// It marks one region at a time. The open region is all that the roots lead to without entering an
// owner. Each owner that's met then gets a region: itself, and the unmarked objects that it leads
// to without entering another owner. Owners change the order of marking, but not what's marked.

import ./slots { Slot, SlotSet, null }
import ./store { Store }

// One cell of the holder, or one of the roots if the holder is null.
pub data Reference { holder: Slot, index: u32 }

// A region's number is its position in Marks.regions.
pub const open_region: u32 = 0

const unreached: u32 = 0xffff_ffff

// The parent is the region from which the owner was first reached, which has a lower number.
pub data Region { owner: Slot, parent: u32 }

// A reference into a region from outside it, which may be a way around some owner.
pub data Crossing { from: u32, reference: Reference, target: Slot }

// What's asked about an object sits beside its mark, so that marking reads both in one cache line.
data Mark {
  region: u32 = unreached,
  via: Reference = Reference { holder: null, index: 0 },
  is_owner: Bool = false,
  wants_second_reference: Bool = false,
}

pub type Marks {
  pub readonly regions: List<Region> = [Region { owner: null, parent: open_region }],
  // Those that leave the same region are next to each other.
  pub readonly crossings: List<Crossing> = [],
  by_slot: List<Mark>,
  second_references: Map<Slot, Reference> = Map(),
}

pub fn Marks.new(memory: Store) -> Marks {
  var by_slot = List.filled(memory.slot_count(), Mark {})

  // With null marked, an empty cell needs no test of its own.
  by_slot[null].region = open_region
  Marks { by_slot }
}

// Asks marking to remember a second reference to this object, if it meets one.
pub fn Marks.watch_for_sharing(edit self, slot: Slot) {
  @by_slot[slot].wants_second_reference = true
}

// Asks marking to give this object a region of its own.
pub fn Marks.watch_as_owner(edit self, slot: Slot) { @by_slot[slot].is_owner = true }

pub inline fn Marks.prefetch_mark(self, slot: Slot) { @by_slot.prefetch(slot) }

pub fn Marks.is_reached(self, slot: Slot) -> Bool { @by_slot[slot].region != unreached }

pub fn Marks.live(self) -> SlotSet {
  var live = SlotSet.new(@by_slot.size)
  for slot, mark in @by_slot {
    if mark.region != unreached { live.add(Slot(slot)) }
  }

  live
}

pub fn Marks.is_owner(self, slot: Slot) -> Bool { @by_slot[slot].is_owner }

pub fn Marks.region_of(self, slot: Slot) -> u32 { @by_slot[slot].region }

// The reference that first led to an object.
pub fn Marks.via(self, slot: Slot) -> Reference { @by_slot[slot].via }

pub fn Marks.second_reference(self, slot: Slot) -> Reference? { @second_references.get(slot) }

pub fn Marks.mark(edit self, memory: Store) {
  var queue = List<Slot>(), region = open_region
  @scan(null, memory.roots.values(), region, edit queue)
  loop {
    // A queue finds shorter paths than a stack would.
    var next = 0
    while next < queue.size {
      @prefetch(memory, ahead => queue.get(next + ahead))
      holder = queue[next]
      @scan(holder, memory.cells.of(holder), region, edit queue)
      next += 1
    }

    region += 1
    if region == @regions.size { return }
    @prefetch(memory, ahead => @regions.get(region + ahead)?.owner)
    queue.clear()
    queue.push(@regions[region].owner)
  }
}

// Scanning an object waits for its header, then its cells, and then its targets' marks. So this
// asks for each of those some objects ahead, when the one before it should have arrived.
pub inline fn Marks.prefetch(self, memory: Store, upcoming: fn(Int) -> Slot?) {
  if upcoming(24) is some(slot) { memory.cells.prefetch_slot(slot) }
  if upcoming(16) is some(slot) { memory.cells.prefetch_run(slot) }
  if upcoming(8) is some(slot) {
    for target in memory.cells.of(slot).first_items(4) { @prefetch_mark(target) }
  }
}

inline fn Marks.scan(edit self, holder: Slot, cells: [Slot], region: u32, edit queue: List<Slot>) {
  for index, target in cells {
    if cells.get(index + 16) is some(later) { @prefetch_mark(later) }
    reference = Reference { holder, index: u32(index) }
    edit found = @by_slot[target]
    if found.region == unreached {
      found.via = reference
      if found.is_owner {
        found.region = u32(@regions.size)
        @regions.push(Region { owner: target, parent: region })
      } else {
        found.region = region
        queue.push(target)
      }

      continue
    }

    if found.wants_second_reference {
      found.wants_second_reference = false
      @second_references[target] = reference
    }

    if region != open_region and is_crossing(region, found, @regions) {
      @crossings.push(Crossing { from: region, reference, target })
    }
  }
}

// Whether a reference to a marked object may avoid an owner that the first way to it went through.
// It can't if the first way came from the same region, or from the open one.
inline fn is_crossing(from: u32, target: Mark, regions: [Region]) -> Bool {
  if target.region == from or target.region == open_region { return false }
  if not target.is_owner { return true }
  parent = regions[target.region].parent
  parent != from and parent != open_region
}
