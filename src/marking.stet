// The mark phase. It finds every object that the roots lead to, and logs the reference that first
// led to each, so that a path can be read backward from any of them.
//
// It marks one region at a time. The open region is all that the roots lead to without entering an
// owner. Each owner that's met then gets a region: itself, and the unmarked objects that it leads
// to without entering another owner. Owners change the order of marking, but not what's marked.
//
// Regions that turn out to be private trees are marked by quicker code, and are left out of the
// log.

part proofs/marking, proofs/regions

import ./cells { Place }
import ./flags
import ./lookahead
import ./private_trees { Member, Source, View }
import ./reachability { Snapshot }
import ./slots { Slot, SlotSet, null }
import ./store { Store }

// A position in Marks.visits.
pub type VisitId = u32

// The first visit stands for the roots.
pub const roots_visit: VisitId = 0

// What `visit_to` gives for an object that isn't in the log. No object has the first visit.
pub const not_logged = roots_visit

// One cell of the holder, or one of the roots.
pub data Reference { holder: VisitId, index: u32 }

// A region's number is its position in Marks.regions.
pub const open_region: u32 = 0

// An object that was reached, the reference that first led to it, and the region that it's in.
pub data Visit { slot: Slot, via: Reference, region: u32 }

// A reference into a region from outside it, which may be a way around some owner.
pub data Crossing { from: u32, reference: Reference, target: VisitId }

pub type Marks {
  // A byte for each slot is all that following a reference has to read.
  pub readonly flags: List<u8>,
  pub readonly visits: List<Visit> = [
    Visit { slot: null, via: Reference { holder: roots_visit, index: 0 }, region: open_region },
  ],
  // The visit to each region's owner.
  pub readonly regions: List<VisitId> = [roots_visit],
  // Those that leave the same region are next to each other.
  pub readonly crossings: List<Crossing> = [],
  pub readonly second_references: Map<Slot, Reference> = Map(),
  // The objects with an attached owner that were first reached from some other region than its.
  strays: List<VisitId> = [],
  // The objects of the current region that have cells, in the order that they're scanned.
  queue: List<VisitId> = [],
  // The owners that have been met, and whose regions haven't been started.
  waiting_owners: SlotSet,
  // The owners of private trees that aren't in the log, and the objects of those trees.
  private_owners: SlotSet = SlotSet.new(0),
  private_objects: SlotSet = SlotSet.new(0),
  // It's only filled in when it's needed, and has the first indexed_count visits.
  visit_by_slot: List<VisitId> = [],
  indexed_count: Size = 0,
  // What marking started from.
  pub readonly heap: ProofOnly<Snapshot>,
  pub readonly watched: ProofOnly<List<u8>>,
  pub readonly asserted_owners: ProofOnly<List<Slot>>,
  // Each slot's visit, and how many of each visit's cells have been followed.
  visit_ids: ProofOnly<List<VisitId>>,
  followed: ProofOnly<List<Int>> = proof_only([0]),
  // The objects of the trees that weren't refused.
  members: ProofOnly<SpecSet<Member>> = proof_only(SpecSet<Member>()),
}
  claim @heap.is_whole()
  claim @has_right_flags()
  claim @logs_each_once()
  claim @logs_real_references()
  claim @has_right_regions()
  claim @queues_the_rest()
  claim @has_noted_all_followed()
  claim @has_real_findings()
  claim @has_all_strays()
  claim @has_right_index()
  claim @has_right_trees()

// Marks from the roots. Each slot's flags say what to look out for.
pub fn Marks.of(source: Source, roots: [Slot], take watched: List<u8>) -> Marks {
  spec heap = Snapshot { cells: source.cells, roots }
  proved require heap.is_whole() and flags.are_fresh(watched, source.cells)
  claim identical(result.heap, heap) and result.watched == watched
  claim result.asserted_owners == source.asserted_owners and result.is_complete()

  var marks = Marks {
    heap: proof_only(heap),
    watched: proof_only(watched),
    asserted_owners: proof_only(source.asserted_owners),
    visit_ids: proof_only(watched.map(_ => roots_visit)),
    waiting_owners: SlotSet.new(watched.size),
    flags: watched,
  }

  marks.scan(source, roots_visit, roots, open_region)
  marks.scan_queue(source, open_region)

  // A wave is the regions whose owners were met in the wave before.
  var first = 1
  while first < marks.regions.size {
    invariant 1 <= first <= marks.regions.size and marks.is_done_up_to(first)

    end = marks.regions.size
    marks.scan_wave(source, first, end)
    first = end
  }

  marks
}

inline fn Marks.scan_wave(edit self, source: Source, first: Size, end: Size) {
  proved require identical(source.cells, @heap.cells) and source.asserted_owners == @asserted_owners
  proved require 1 <= first <= end == @regions.size and @is_done_up_to(first)
  claim end <= @regions.size and @is_done_up_to(end)

  // Looking for private trees takes a pass over a SlotSet, which only a large wave repays.
  if end - first >= @flags.size / 64 {
    refused = @mark_private_trees(source)
    @scan_regions_of(source, refused, first, end)
  } else {
    @scan_regions(source, first, end)
  }

  prove every region in 0..end {
    @owner_at(region) == (old self).owner_at(region)
      and @owner_visit(region) == (old self).owner_visit(region)
  }

  prove every region in end..@regions.size {
    not (old self).is_reached_owner(@owner_at(region))
  } by {
    new_owner_is_new(self, old self, region)
  }
}

// Takes all the waiting owners, and returns those whose regions aren't private trees.
fn Marks.mark_private_trees(edit self, source: Source) -> SlotSet {
  proved require identical(source.cells, @heap.cells) and source.asserted_owners == @asserted_owners
  proved require @is_scanned(roots_visit)
  claim every slot: Slot {
    not @waiting_owners.holds(slot)
      and @private_owners.holds(slot)
        == ((old @private_owners).holds(slot)
          or ((old @waiting_owners).holds(slot) and not result.holds(slot)))
  }

  var owner_set = replace(edit @waiting_owners, SlotSet.new(@flags.size))
  view = View {
    cells: source.cells,
    asserted_owners: source.asserted_owners,
    flags: @flags,
    roots: proof_only(@heap.roots),
  }

  prove identical(view.heap(), @heap)
  prove every at, slot in @heap.roots { @has_noted(roots_visit, at) and @is_reached(slot) }
  marked = private_trees.mark(view, owner_set)
  @private_objects.add_all(marked.objects)
  var refused = SlotSet.new(@flags.size)
  for at, owner in marked.refused {
    invariant every slot: Slot { refused.holds(slot) == marked.refused[..at].has(slot) }

    refused.add(owner)
  }

  owner_set.remove_all(refused)
  @private_owners.add_all(owner_set)
  @members =
    proof_only(@members.union(marked.members.filter(member => not refused.holds(member.owner))))
  prove every member: Member {
    if marked.members.has(member) and not refused.holds(member.owner) {
      @is_in_private_tree(member.slot, member.owner)
    }
  } by {
    prove marked.is_done_with(view, member) and not marked.refused.has(member.owner)
    prove @is_reached(member.owner) and member.slot != null and member.owner != null
    prove every slot: Slot { view.flags_of(slot) == @flags_of(slot) }
    prove every index: Int {
      @stays_private(member.owner, @heap.target(member.slot, index))
    } by {
      prove marked.has_followed(view, member.owner, view.cells.target(member.slot, index))
    }

    prove flags.have_same_nature(@flags_of(member.slot), @watched.get(member.slot) else 0)
  }

  prove every member: Member {
    if (old @members).has(member) { @is_in_private_tree(member.slot, member.owner) }
  } by {
    prove (old self).is_in_private_tree(member.slot, member.owner)
  }

  refused
}

// Scans the private trees a second time, for the paths to their objects.
pub fn Marks.log_private_trees(edit self, source: Source) {
  proved require @is_complete() and @is_of(source)
  claim @is_complete() and @is_indexed() and (old @visits).is_prefix_of(@visits)
  claim every slot: Slot { @is_reached(slot) == @heap.reaches(slot) }
  claim @regions == old @regions

  prove @is_done_up_to(@regions.size)
  proof complete_marks_are_exact(self)
  @scan_regions_of(source, replace(edit @private_owners, SlotSet.new(0)), 1, @regions.size)
  prove @regions.size == old @regions.size by {
    if @regions.size > old @regions.size { new_owner_is_new(self, old self, old @regions.size) }
  }

  proof no_trees_means_all_logged(self)
  @index_visits()
}

// Scans the regions in this range that have one of these owners.
fn Marks.scan_regions_of(edit self, source: Source, owner_set: SlotSet, first: Size, end: Size) {
  spec before = old self
  proved require @is_of(source) and @queue.is_empty() and 1 <= first and end <= @regions.size
  proved require every region in first..end {
    if owner_set.holds(@owner_at(region)) { @progress(region) == 0 }
  }

  claim @has_scanned(
    before,
    region => first <= region < end and owner_set.holds(before.owner_at(region)),
  )

  if owner_set.is_empty() { return }
  var chosen = List<u32>()
  for region in u32(first)..u32(end) {
    invariant every other: Int {
      chosen.has(other) == (first <= other < region and owner_set.holds(@owner_at(other)))
    }

    invariant every later in 0..chosen.size {
      every earlier in 0..later { chosen[earlier] < chosen[later] }
    }

    if owner_set.has(@owner_of(region)) { chosen.push(region) }
  }

  for at, region in chosen {
    invariant @has_scanned(before, other => chosen[..at].has(other))

    @prefetch(source, ahead => chosen.get(at + ahead).map(later => @regions[later]))
    @scan_region(source, region)
  }
}

inline fn Marks.scan_regions(edit self, source: Source, first: Size, end: Size) {
  proved require @is_of(source) and @queue.is_empty() and 1 <= first and end <= @regions.size
  proved require every region in first..end { @progress(region) == 0 }
  claim @has_scanned(old self, region => first <= region < end)

  for region in first..end {
    invariant @has_scanned(old self, other => first <= other < region)

    @prefetch(source, ahead => if region + ahead < end { @regions[region + ahead] } else { none })
    @scan_region(source, u32(region))
  }
}

inline fn Marks.scan_region(edit self, source: Source, region: u32) {
  proved require @is_of(source) and @queue.is_empty()
  proved require 1 <= region < @regions.size and @progress(region) == 0
  claim @has_scanned(old self, other => other == region)

  @waiting_owners.remove(@owner_of(region))
  @queue.push(@regions[region])
  @scan_queue(source, region)
}

// A queue finds shorter paths than a stack would.
inline fn Marks.scan_queue(edit self, source: Source, region: u32) {
  proved require @is_of(source) and @is_queued_from(0, region) and @may_scan(region)
  claim @has_scanned_queue(old self) and @queue.is_empty()
  claim every visit in old @queue { @is_scanned(visit) }

  var next = 0
  while next < @queue.size {
    invariant 0 <= next <= @queue.size and @is_queued_from(next, region) and @may_scan(region)
    invariant @has_scanned_queue(old self) and (old @queue).is_prefix_of(@queue)
    invariant every at in old @queue.size..@queue.size {
      not @watches(@slot_at(@queue[at]), flags.owner)
    }

    @prefetch(source, ahead => @queue.get(next + ahead))
    holder = @queue[next]
    @scan(source, holder, source.cells.scan(@visits[holder].slot), region)
    next += 1
  }

  @queue.clear()
}

// Asks for what the next scans will read. `upcoming` gives the visit that's so many scans ahead.
pub inline fn Marks.prefetch(self, source: Source, upcoming: fn(Int) -> VisitId?) {
  soon = upcoming(lookahead.scanned_targets) else return
  cells = source.cells
  for target in cells.peek(@slot_of(soon)) { @prefetch_target(source, target) }
  if upcoming(lookahead.scanned_runs).map(visit => @slot_of(visit)) is some(slot) {
    cells.prefetch_run(slot, cells.tags[slot])
  }

  if upcoming(lookahead.scanned_slots).map(visit => @slot_of(visit)) is some(slot) {
    cells.prefetch_tag(slot)
    cells.prefetch_pair(slot)
  }
}

inline fn Marks.prefetch_target(self, source: Source, target: Slot) {
  @flags.prefetch(target)
  if target < source.asserted_owners.size { source.asserted_owners.prefetch(target) }
}

inline fn Marks.scan(edit self, source: Source, holder: VisitId, targets: [Slot], region: u32) {
  spec slot = (old self).slot_at(holder)
  proved require holder < @visits.size
    and @followed_in(holder) == 0
    and region == @region_at(holder)
    and @may_scan(region)
  proved require source.asserted_owners == @asserted_owners and targets.size == @heap.size_of(slot)
  proved require every index, target in targets { target == @heap.target(slot, index) }
  claim @continues_in(old self, holder) and @is_scanned(holder) and @may_scan(region)

  owner = @owner_of(region)
  for index, target in targets {
    invariant @continues_in(old self, holder)
      and @followed_in(holder) == index
      and @may_scan(region)

    if targets.get(index + lookahead.later_cells) is some(later) { @prefetch_target(source, later) }
    via = Reference { holder, index: u32(index) }
    found = @flags[target]
    if flags.is_fully_known(found) {
      @count_as_followed(via)
    } else if found & flags.reached != 0 {
      @revisit(via, target, region)
      @count_as_followed(via)
    } else {
      @visit(source, via, target, region, owner)
    }
  }
}

// This is only for the proof.
inline fn Marks.count_as_followed(edit self, reference: Reference) {
  proved require @is_next(reference) and @has_noted(reference.holder, reference.index)
  claim @followed == (old @followed).with_item_at(reference.holder, reference.index + 1)

  @followed = proof_only(@followed.with_item_at(reference.holder, reference.index + 1))
}

// Follows the first reference to an object, from a region that has this owner.
inline fn Marks.visit(
  edit self,
  source: Source,
  via: Reference,
  target: Slot,
  region: u32,
  owner: Slot,
) {
  proved require @is_next(via) and @leads_to(via, target) and not @is_reached(target)
  proved require region == @region_at(via.holder) and owner == @owner_at(region)
  proved require source.asserted_owners == @asserted_owners
  claim @continues_in(old self, via.holder) and @followed_in(via.holder) == via.index + 1
  claim if (old self).may_scan(region) { @may_scan(region) }

  proof reachability.roots_are_reached(@heap)
  proof reachability.reference_leads_on(@heap, @slot_at(via.holder), target)
  found = @flags[target]
  prove found & flags.open == 0 and @heap.cells.has(target)
  prove if found & flags.form == 0 { @heap.size_of(target) == 0 }
  @flags[target] = found | flags.reached | (if region == open_region { flags.open } else { 0 })
  prove flags.have_same_nature(@flags[target], found) and @is_reached(target)
  prove @is_open(target) == (region == open_region)
    and @wants_second(target) == (old self).wants_second(target)
  visit = VisitId(@visits.size)
  if found & flags.owned != 0 and source.asserted_owners[target] != owner { @strays.push(visit) }
  if found & flags.owner != 0 {
    @visits.push(Visit { slot: target, via, region: u32(@regions.size) })
    @regions.push(visit)
    @waiting_owners.add(target)
  } else {
    @visits.push(Visit { slot: target, via, region })
    if found & flags.form != 0 { @queue.push(visit) }
  }

  @visit_ids = proof_only(@visit_ids.with_item_at(target, visit))
  @followed = proof_only(@followed.with_item_at(via.holder, via.index + 1) + [0])
}

// Follows a reference to an object that's marked already. That can't avoid an owner that the first
// way went through, if the first way came from the same region or from the open one.
fn Marks.revisit(edit self, reference: Reference, slot: Slot, from: u32) {
  proved require @is_next(reference) and @leads_to(reference, slot) and @is_reached(slot)
  proved require from == @region_at(reference.holder) and @may_scan(from)
  claim @has_noted(reference.holder, reference.index)

  found = @flags[slot]
  if found & flags.wants_second_reference != 0 {
    @flags[slot] &= ~flags.wants_second_reference
    prove flags.have_same_nature(@flags[slot], found) and @is_reached(slot)
    prove @is_open(slot) == (old self).is_open(slot) and not @wants_second(slot)
    @second_references[slot] = reference
  }

  if found & flags.open != 0 or slot == @owner_of(from) { return }
  @index_visits()
  target = @visit_to(slot)
  if @region_of(@via(target).holder) != from {
    @crossings.push(Crossing { from, reference, target })
  }
}

// This has to be called before visit_to.
pub fn Marks.index_visits(edit self) {
  claim @is_indexed() and @is_complete() == (old self).is_complete()

  @visit_by_slot.grow_to(@flags.size, not_logged)
  for visit in @indexed_count..@visits.size {
    invariant every slot: Slot {
      (@visit_by_slot.get(slot) else 0) == if @visit_of(slot) < visit { @visit_of(slot) } else { 0 }
    }

    if @visits.get(visit + lookahead.indexed_visits) is some(later) {
      @visit_by_slot.prefetch(later.slot)
    }

    @visit_by_slot[@visits[visit].slot] = VisitId(visit)
  }

  @indexed_count = @visits.size
}

// It's `not_logged` for garbage, and for an object of a private tree that hasn't been logged.
pub fn Marks.visit_to(self, slot: Slot) -> VisitId {
  proved require @is_indexed()
  claim result == @visit_of(slot)

  @visit_by_slot[slot]
}

pub inline fn Marks.prefetch_visit_to(self, slot: Slot) { @visit_by_slot.prefetch(slot) }

pub fn Marks.slot_of(self, visit: VisitId) -> Slot { @visits[visit].slot }

pub fn Marks.via(self, visit: VisitId) -> Reference { @visits[visit].via }

pub fn Marks.region_of(self, visit: VisitId) -> u32 { @visits[visit].region }

pub fn Marks.is_owner(self, visit: VisitId) -> Bool { @flags[@slot_of(visit)] & flags.owner != 0 }

// It's null for the open region.
pub fn Marks.owner_of(self, region: u32) -> Slot { @slot_of(@regions[region]) }

// The region from which this one's owner was first reached, which has a lower number.
pub fn Marks.parent_of(self, region: u32) -> u32 { @region_of(@via(@regions[region]).holder) }

// The objects whose attached assertions of ownership may be false. Without a crossing, the only way
// into a region is through its owner.
pub fn Marks.doubtfully_owned(self) -> List<VisitId> {
  proved require @is_complete()
  claim every visit in result {
    0 < visit < @visits.size and @watches(@slot_at(visit), flags.owned)
  }

  claim every slot: Slot {
    if @heap.reaches(slot) and @watches(slot, flags.owned) {
      result.has(VisitId(@visit_of(slot)))
        or (@has_live_owner(slot) and @is_owned_as_asserted(slot))
    }
  }

  proof owned_objects_are_accounted_for(self)
  proof unsuspected_are_owned(self)
  if @crossings.is_empty() { return @strays }
  var owned = List<VisitId>()
  for at, visit in @visits {
    invariant every earlier in owned {
      0 < earlier < at and @watches(@slot_at(earlier), flags.owned)
    }

    invariant every earlier in 1..at {
      not @watches(@slot_at(earlier), flags.owned) or owned.has(VisitId(earlier))
    }

    if @flags[visit.slot] & flags.owned != 0 { owned.push(VisitId(at)) }
  }

  owned
}

pub fn Marks.into_visits(take self) -> List<Visit> { take @visits }

pub fn Marks.live(self) -> SlotSet {
  proved require @is_complete()
  claim every slot: Slot { result.holds(slot) == @heap.reaches(slot) }

  proof complete_marks_are_exact(self)
  var live = flags.slots_with(@flags, flags.reached)
  live.add_all(@private_objects)
  live
}
