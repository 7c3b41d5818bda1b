// The mark phase. It finds every object that the roots lead to, and logs the reference that first
// led to each, so that a path can be read backward from any of them.
//
// It marks one region at a time. The open region is all that the roots lead to without entering an
// owner. Each owner that's met then gets a region: itself, and the unmarked objects that it leads
// to without entering another owner. Owners change the order of marking, but not what's marked.
//
// Regions that turn out to be private trees are marked by quicker code, and are left out of the
// log.

import ./flags
import ./private_trees { View, Source }
import ./slots { Slot, SlotSet, null }

// A position in Marks.visits.
pub type VisitId = u32

// The first visit stands for the roots.
pub const roots_visit: VisitId = 0

// One cell of the holder, or one of the roots.
pub data Reference { holder: VisitId, index: u32 }

// A region's number is its position in Marks.regions.
pub const open_region: u32 = 0

// An object that was reached, the reference that first led to it, and the region that it's in.
pub data Visit { slot: Slot, via: Reference, region: u32 }

// A reference into a region from outside it, which may be a way around some owner.
pub data Crossing { from: u32, reference: Reference, target: VisitId }

pub type Marks {
  // A byte for each slot is all that following a reference has to read.
  pub readonly flags: List<u8>,
  pub readonly visits: List<Visit> = [
    Visit { slot: null, via: Reference { holder: roots_visit, index: 0 }, region: open_region },
  ],
  // The visit to each region's owner.
  pub readonly regions: List<VisitId> = [roots_visit],
  // Those that leave the same region are next to each other.
  pub readonly crossings: List<Crossing> = [],
  pub readonly second_references: Map<Slot, Reference> = Map(),
  // The objects with an attached owner that were first reached from some other region than its.
  strays: List<VisitId> = [],
  // The objects of the current region that have cells, in the order that they're scanned.
  queue: List<VisitId> = [],
  // The owners that have been met, and whose regions haven't been started.
  waiting_owners: SlotSet,
  // The owners of private trees that aren't in the log, and the objects of those trees.
  private_owners: SlotSet = SlotSet.new(0),
  private_objects: SlotSet = SlotSet.new(0),
  // It's only filled in when it's needed, and has the first indexed_count visits.
  visit_by_slot: List<VisitId> = [],
  indexed_count: Size = 0,
}

// Marks from the roots. Each slot's flags say what to look out for.
pub fn Marks.of(source: Source, roots: [Slot], take watched: List<u8>) -> Marks {
  var marks = Marks { waiting_owners: SlotSet.new(watched.size), flags: watched }
  marks.scan(source, roots_visit, roots, open_region)
  marks.scan_queue(source, open_region)

  // A wave is the regions whose owners were met in the wave before.
  var first = 1
  while first < marks.regions.size {
    end = marks.regions.size

    // Looking for private trees takes a pass over a SlotSet, which only a large wave repays.
    if end - first >= marks.flags.size / 64 {
      refused = marks.mark_private_trees(source)
      marks.scan_regions_of(source, refused, first, end)
    } else {
      marks.scan_regions(source, end - first, at => u32(first + at))
    }

    first = end
  }

  marks
}

// Takes all the waiting owners, and returns those whose regions aren't private trees.
fn Marks.mark_private_trees(edit self, source: Source) -> SlotSet {
  var owners = replace(edit @waiting_owners, SlotSet.new(@flags.size))
  view = View { cells: source.cells, asserted_owners: source.asserted_owners, flags: @flags }
  marked = private_trees.mark(view, owners)
  @private_objects.add_all(marked.objects)
  var refused = SlotSet.new(@flags.size)
  for owner in marked.refused { refused.add(owner) }
  owners.remove_all(refused)
  @private_owners.add_all(owners)
  refused
}

// Scans the private trees a second time, for the paths to their objects.
pub fn Marks.log_private_trees(edit self, source: Source) {
  @scan_regions_of(source, replace(edit @private_owners, SlotSet.new(0)), 1, @regions.size)
  @index_visits()
}

// Scans the regions in this range that have one of these owners.
fn Marks.scan_regions_of(edit self, source: Source, owners: SlotSet, first: Size, end: Size) {
  if owners.is_empty() { return }
  var chosen = List<u32>()
  for region in u32(first)..u32(end) {
    if owners.has(@owner_of(region)) { chosen.push(region) }
  }

  @scan_regions(source, chosen.size, at => chosen[at])
}

inline fn Marks.scan_regions(edit self, source: Source, count: Size, region_at: fn(Int) -> u32) {
  for at in 0..count {
    @prefetch(source, ahead => if at + ahead < count {
      @regions[region_at(at + ahead)]
    } else {
      none
    })

    @waiting_owners.remove(@owner_of(region_at(at)))
    @queue.push(@regions[region_at(at)])
    @scan_queue(source, region_at(at))
  }
}

// A queue finds shorter paths than a stack would.
inline fn Marks.scan_queue(edit self, source: Source, region: u32) {
  var next = 0
  while next < @queue.size {
    @prefetch(source, ahead => @queue.get(next + ahead))
    holder = @queue[next]
    @scan(source, holder, source.cells.scan(@visits[holder].slot), region)
    next += 1
  }

  @queue.clear()
}

// Scanning an object waits for its slot, then any spilled cells, and then its targets' flags. So
// this asks for each of those some objects ahead, when the one before it should have arrived.
pub inline fn Marks.prefetch(self, source: Source, upcoming: fn(Int) -> VisitId?) {
  soon = upcoming(8) else return
  cells = source.cells
  for target in cells.peek(@slot_of(soon)) { @prefetch_target(source, target) }
  if upcoming(16).map(visit => @slot_of(visit)) is some(slot) {
    cells.prefetch_run(slot, cells.tags[slot])
  }

  if upcoming(32).map(visit => @slot_of(visit)) is some(slot) {
    cells.prefetch_tag(slot)
    cells.prefetch_pair(slot)
  }
}

inline fn Marks.prefetch_target(self, source: Source, target: Slot) {
  @flags.prefetch(target)
  if target < source.asserted_owners.size { source.asserted_owners.prefetch(target) }
}

inline fn Marks.scan(edit self, source: Source, holder: VisitId, targets: [Slot], region: u32) {
  owner = @owner_of(region)
  for index, target in targets {
    if targets.get(index + 32) is some(later) { @prefetch_target(source, later) }
    found = @flags[target]
    if flags.is_settled(found) { continue }

    via = Reference { holder, index: u32(index) }
    if found & flags.reached != 0 {
      @revisit(via, target, region)
      continue
    }

    @flags[target] = found | flags.reached | (if region == open_region { flags.open } else { 0 })
    visit = VisitId(@visits.size)
    if found & flags.owned != 0 and source.asserted_owners[target] != owner { @strays.push(visit) }
    if found & flags.owner != 0 {
      @visits.push(Visit { slot: target, via, region: u32(@regions.size) })
      @regions.push(visit)
      @waiting_owners.add(target)
    } else {
      @visits.push(Visit { slot: target, via, region })
      if found & flags.form != 0 { @queue.push(visit) }
    }
  }
}

// Follows a reference to an object that's marked already. That can't avoid an owner that the first
// way went through, if the first way came from the same region or from the open one.
fn Marks.revisit(edit self, reference: Reference, slot: Slot, from: u32) {
  found = @flags[slot]
  if found & flags.wants_second_reference != 0 {
    @flags[slot] &= ~flags.wants_second_reference
    @second_references[slot] = reference
  }

  if found & flags.open != 0 or slot == @owner_of(from) { return }
  @index_visits()
  target = @visit_to(slot)
  if @region_of(@via(target).holder) != from {
    @crossings.push(Crossing { from, reference, target })
  }
}

// This has to be called before visit_to.
pub fn Marks.index_visits(edit self) {
  @visit_by_slot.grow_to(@flags.size, roots_visit)
  for visit in @indexed_count..@visits.size {
    if @visits.get(visit + 32) is some(later) { @visit_by_slot.prefetch(later.slot) }
    @visit_by_slot[@visits[visit].slot] = VisitId(visit)
  }

  @indexed_count = @visits.size
}

// It's roots_visit if the object isn't in the log.
pub fn Marks.visit_to(self, slot: Slot) -> VisitId { @visit_by_slot[slot] }

pub inline fn Marks.prefetch_visit_to(self, slot: Slot) { @visit_by_slot.prefetch(slot) }

pub fn Marks.slot_of(self, visit: VisitId) -> Slot { @visits[visit].slot }

pub fn Marks.via(self, visit: VisitId) -> Reference { @visits[visit].via }

pub fn Marks.region_of(self, visit: VisitId) -> u32 { @visits[visit].region }

pub fn Marks.is_owner(self, visit: VisitId) -> Bool { @flags[@slot_of(visit)] & flags.owner != 0 }

// It's null for the open region.
pub fn Marks.owner_of(self, region: u32) -> Slot { @slot_of(@regions[region]) }

// The region from which this one's owner was first reached, which has a lower number.
pub fn Marks.parent_of(self, region: u32) -> u32 { @region_of(@via(@regions[region]).holder) }

// The objects whose attached assertions of ownership may be false. Without a crossing, the only way
// into a region is through its owner.
pub fn Marks.doubtfully_owned(self) -> List<VisitId> {
  if @crossings.is_empty() { return @strays }
  var owned = List<VisitId>()
  for at, visit in @visits {
    if @flags[visit.slot] & flags.owned != 0 { owned.push(VisitId(at)) }
  }

  owned
}

pub fn Marks.into_visits(take self) -> List<Visit> { take @visits }

pub fn Marks.live(self) -> SlotSet {
  var live = flags.slots_with(@flags, flags.reached)
  live.add_all(@private_objects)
  live
}
