// Marks the simplest regions on all cores, and checks their assertions as it goes.
//
// A region is a private tree if each object below its owner is held by just one cell in the whole
// heap, and its other references lead only to its owner and to objects that are fully known
// (`flags.is_fully_known`). No other region can reach into one. So such trees can be marked in any
// order, and their objects are all unshared and owned by the tree's owner. They needn't be logged,
// unless a broken limit asks for their paths.

part proofs/private_trees

import parallel
import ./cells { Cells }
import ./flags
import ./reachability { Snapshot }
import ./slots { Slot, SlotSet, null }

// Each part has its own set of marks, so there are only a few, and a small heap is one part.
const most_parts = 8
const fewest_words_in_part = 512

// This many trees are marked together, a level at a time, so that their waits for memory overlap.
const trees_per_batch = 64

const not_private = flags.reached | flags.owner | flags.needs_visit

// What marking reads besides its flags. An asserted owner only counts if its slot is flagged as
// owned.
pub data Source { cells: read Cells, asserted_owners: [Slot] }

pub data View {
  cells: read Cells,
  asserted_owners: [Slot],
  flags: [u8],
  roots: ProofOnly<List<Slot>> = proof_only([]),
}

pub spec fn View.heap(self) -> Snapshot { Snapshot { cells: @cells, roots: @roots } }

pub spec fn View.flags_of(self, slot: Slot) -> u8 { @flags.get(slot) else 0 }

// The flags were made for these cells, and the roots have been scanned.
pub spec fn View.is_ready(self) -> Bool {
  @heap().is_whole()
    and flags.describe(@flags, @cells)
    and flags.is_fully_known(@flags_of(null))
    and every slot in @roots { @flags_of(slot) & flags.reached != 0 }
}

spec fn View.is_owner(self, slot: Slot) -> Bool {
  slot != null and @heap().reaches(slot) and @flags_of(slot) & flags.reached != 0
}

// The refused owners are those whose regions aren't private trees, and one may be there twice.
pub data Marked {
  objects: SlotSet,
  refused: List<Slot> = [],
  members: ProofOnly<SpecSet<Member>> = proof_only(SpecSet<Member>()),
}

// An object of a tree, which may be the owner itself.
pub data Member { slot: Slot, owner: Slot }

// Only reachable objects are marked. Each that's below an owner is unshared, and is owned by it.
pub spec fn Marked.is_right(self, view: View) -> Bool {
  heap = view.heap()
  (every slot: Slot {
    if @objects.holds(slot) { heap.reaches(slot) }
  })
    and every member: Member {
      slot = member.slot
      if @members.has(member) {
        view.is_owner(member.owner)
          and slot != null
          and heap.reaches(slot)
          and not heap.reaches_around(slot, member.owner)
          and if slot != member.owner {
            @objects.holds(slot)
              and view.flags_of(slot) & flags.owner == 0
              and view.flags_of(slot) & flags.needs_visit == 0
              and not heap.is_shared(slot)
          }
      }
    }
}

// Its tree has been refused, or else it has been scanned, and any attached owner is the tree's.
pub spec fn Marked.is_done_with(self, view: View, member: Member) -> Bool {
  @has_scanned(view, member) and (member.slot == member.owner or @has_checked_owner(view, member))
}

spec fn Marked.has_checked_owner(self, view: View, member: Member) -> Bool {
  @refused.has(member.owner)
    or view.flags_of(member.slot) & flags.owned == 0
    or view.asserted_owners.get(member.slot) == member.owner
}

spec fn Marked.has_scanned(self, view: View, member: Member) -> Bool {
  every index: Int {
    @has_followed(view, member.owner, view.cells.target(member.slot, index))
  }
}

// A reference from an owner's tree has had it refused, or stays in it, or tells nothing new.
pub spec fn Marked.has_followed(self, view: View, owner: Slot, target: Slot) -> Bool {
  found = view.flags_of(target)
  @refused.has(owner)
    or flags.is_fully_known(found)
    or if target == owner {
      found & flags.wants_second_reference == 0
    } else {
      @members.has(Member { slot: target, owner })
    }
}

pub spec fn Marked.is_finished(self, view: View) -> Bool {
  @is_right(view) and every member: Member {
    if @members.has(member) { @is_done_with(view, member) }
  }
}

pub spec fn Marked.has_tree_of(self, owner: Slot) -> Bool {
  @members.has(Member { slot: owner, owner })
}

// Marks what's below each of these owners. A region that's refused may have been marked in part,
// but only where no other region can reach, so no such object is scanned again for ownership.
pub fn mark(view: View, owner_set: SlotSet, part_size: Size = fewest_words_in_part) -> Marked {
  require part_size > 0, view.flags.size == owner_set.words.size * 64
  proved require view.is_ready() and every slot: Slot {
    if owner_set.holds(slot) { view.is_owner(slot) }
  }

  claim result.is_finished(view)
  claim every slot: Slot {
    if owner_set.holds(slot) { result.has_tree_of(slot) }
  }

  word_count = owner_set.words.size
  size = max(part_size, word_count.ceil_div(most_parts))
  parts = parallel.filled_by(word_count.ceil_div(size), part => {
    mark_part(view, owner_set, part * size, min((part + 1) * size, word_count))
  })

  var marked = Marked { objects: SlotSet.new(0) }
  for at, part in parts {
    invariant marked.is_finished(view)
    invariant every slot: Slot {
      if owner_set.holds(slot) and slot / 64 < at * size { marked.has_tree_of(slot) }
    }

    marked.objects.add_all(part.objects)
    marked.refused.extend(part.refused)
    marked.members = proof_only(marked.members.union(part.members))
  }

  marked
}

// Takes the owners in this range of words in order, since that's the order of their cells.
fn mark_part(view: View, owner_set: SlotSet, first_word: Size, end_word: Size) -> Marked {
  proved require view.is_ready() and every slot: Slot {
    if owner_set.holds(slot) { view.is_owner(slot) }
  }

  claim result.is_finished(view)
  claim every slot: Slot {
    if owner_set.holds(slot) and first_word <= slot / 64 < end_word { result.has_tree_of(slot) }
  }

  var marked = Marked { objects: SlotSet.new(view.flags.size) }
  var batch = List<Slot>(), queue = List<Member>()
  for at in first_word..end_word {
    // No batch is left over after the last word.
    invariant marked.is_finished(view) and (at < end_word or batch.is_empty())
    invariant every slot: Slot {
      if batch.has(slot) { owner_set.holds(slot) }
    }

    invariant every slot: Slot {
      if owner_set.holds(slot) and first_word <= slot / 64 < at {
        marked.has_tree_of(slot) or batch.has(slot)
      }
    }

    owner_set.list_word(at, edit batch, owner => view.cells.prefetch_run(owner, view.flags[owner]))
    if batch.size >= trees_per_batch or at == end_word - 1 {
      mark_batch(view, batch, edit queue, edit marked)
      batch.clear()
    }
  }

  marked
}

inline fn mark_batch(view: View, batch: [Slot], edit queue: List<Member>, edit marked: Marked) {
  proved require view.is_ready() and marked.is_finished(view)
  proved require every owner in batch { view.is_owner(owner) }
  claim marked.is_finished(view) and has_all_of(marked, old marked)
  claim every owner in batch { marked.has_tree_of(owner) }

  queue.clear()
  for at, owner in batch {
    invariant marked.is_right(view) and has_all_of(marked, old marked)
    invariant is_underway(view, marked, queue, 0)
    invariant every earlier in 0..at { marked.has_tree_of(batch[earlier]) }

    marked.members = proof_only(marked.members.with_key(Member { slot: owner, owner }))
    scan(view, Member { slot: owner, owner }, edit queue, edit marked)
  }

  var next = 0
  while next < queue.size {
    invariant is_underway(view, marked, queue, next)

    member = queue[next]
    next += 1
    if view.flags[member.slot] & flags.owned != 0
        and view.asserted_owners[member.slot] != member.owner {
      marked.refused.push(member.owner)
    }

    scan(view, member, edit queue, edit marked)
  }
}

inline fn scan(view: View, holder: Member, edit queue: List<Member>, edit marked: Marked) {
  proved require view.is_ready() and marked.is_right(view) and marked.members.has(holder)
  claim marked.is_right(view) and has_grown(view, marked, old marked, queue, old queue)
  claim marked.has_scanned(view, holder)

  proof reachability.reachable_objects_exist(view.heap())
  prove view.cells.has(holder.slot)
  spec var index = 0
  view.cells.each_of(holder.slot, view.flags[holder.slot], target => {
    invariant marked.is_right(view) and has_grown(view, marked, old marked, queue, old queue)
    invariant every earlier in 0..index {
      marked.has_followed(view, holder.owner, view.cells.target(holder.slot, earlier))
    }

    prove target == view.heap().target(holder.slot, index)
    follow(view, holder, target, edit queue, edit marked)
    spec index += 1
  })
}

inline fn follow(
  view: View,
  holder: Member,
  target: Slot,
  edit queue: List<Member>,
  edit marked: Marked,
) {
  proved require view.is_ready() and marked.is_right(view) and marked.members.has(holder)
  proved require target == null or view.heap().refers_to(holder.slot, target)
  claim marked.is_right(view) and has_grown(view, marked, old marked, queue, old queue)
  claim marked.has_followed(view, holder.owner, target)

  found = view.flags[target]
  if flags.is_fully_known(found) { return }
  if found & not_private != 0 {
    if target != holder.owner or found & flags.wants_second_reference != 0 {
      marked.refused.push(holder.owner)
    }

    return
  }

  prove found == view.flags_of(target)
    and found & flags.needs_visit == 0
    and found & flags.reached == 0
  prove view.cells.has(target) and target != holder.owner
  prove if found & (flags.form | flags.owned) == 0 {
    found & flags.owned == 0 and view.cells.size_of(target) == 0
  }

  proof reachability.reference_leads_on(view.heap(), holder.slot, target)
  proof reachability.only_holder_owns(view.heap(), holder.slot, target, holder.owner)
  marked.members = proof_only(marked.members.with_key(Member { slot: target, owner: holder.owner }))
  marked.objects.add(target)
  if found & (flags.form | flags.owned) != 0 {
    view.cells.prefetch_pair(target)
    view.asserted_owners.prefetch(target)
    queue.push(Member { slot: target, owner: holder.owner })
  }
}
