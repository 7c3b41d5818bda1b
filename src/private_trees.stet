// Marks the simplest regions on all cores, and checks their assertions as it goes.
//
// A region is a private tree if each object below its owner is held by just one cell in the whole
// heap, and its other references lead only to its owner and to settled objects. No other region
// can reach into one. So such trees can be marked in any order, and their objects are all unshared
// and owned by the tree's owner. As none can be on the path to a failure, they needn't be logged.

import parallel
import ./cells { Cells }
import ./flags
import ./slots { Slot, SlotSet }

// A tree with more holders than this is left to the main marker, which prefetches.
const most_holders = 256

// Marking has to log these objects, so they can't be in a private tree.
const needs_visit = flags.reached | flags.owner | flags.listed

// What tracing reads. The last two are by slot.
pub data Heap { cells: read Cells, flags: [u8], asserted_owners: [Slot] }

// What one core found that it couldn't record in its own part of the marks.
data Leftovers { marked: List<Slot> = [], refused: List<Slot> = [] }

// Marks what's below each of these owners, and returns those whose regions aren't private trees.
// Those may have been marked in part. A core takes part_size words of the sets at a time, and goes
// through them in order, since objects that were made together are usually in nearby slots.
pub fn mark(
  heap: Heap,
  owners: SlotSet,
  edit marked: SlotSet,
  part_size: Size = 256,
) -> List<Slot> {
  require part_size > 0

  word_count = marked.words.size
  bounds = List.filled_by(word_count.ceil_div(part_size) + 1, at => min(at * part_size, word_count))
  leftovers = parallel.map_parts(edit marked.words, bounds, (part, edit words) => {
    mark_part(heap, owners, bounds[part], edit words)
  })

  for part in leftovers {
    for slot in part.marked { marked.add(slot) }
  }

  leftovers.flat_map(part => part.refused)
}

fn mark_part(heap: Heap, owners: SlotSet, first_word: Size, edit words: [u64]) -> Leftovers {
  var leftovers = Leftovers {}, holders = [slots.null; most_holders]
  for at in first_word..first_word + words.size {
    slots.each_in_word(at, owners.words[at], owner => {
      is_private = mark_tree(heap, owner, edit holders, slot => {
        if edit words.get(slot / 64 - first_word) is some(word) {
          word |= slots.bit_of(slot)
        } else {
          leftovers.marked.push(slot)
        }
      })

      if not is_private { leftovers.refused.push(owner) }
    })
  }

  leftovers
}

// Stops as soon as it finds that the region isn't a private tree. Until then it has only scanned
// objects that no other region can reach, so none of them is ever scanned again for ownership.
inline fn mark_tree(
  heap: Heap,
  owner: Slot,
  edit holders: [Slot; most_holders],
  mark: fn(Slot),
) -> Bool {
  var holder = owner, scanned = 0, found_count = 0
  loop {
    for target in heap.cells.of(holder) {
      found = heap.flags[target]
      if flags.is_settled(found) { continue }
      if target == owner and found & flags.wants_second_reference == 0 { continue }
      if found & needs_visit != 0 or not heap.cells.is_held_once(target) { return false }
      if found & flags.owned != 0 and heap.asserted_owners[target] != owner { return false }

      mark(target)
      if not heap.cells.has_any(target) { continue }
      if found_count == most_holders { return false }
      holders[found_count] = target
      found_count += 1
    }

    if scanned == found_count { return true }
    holder = holders[scanned]
    scanned += 1
  }
}
