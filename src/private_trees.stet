// Marks the simplest regions on all cores, and checks their assertions as it goes.
//
// A region is a private tree if each object below its owner is held by just one cell in the whole
// heap, and its other references lead only to its owner and to settled objects. No other region
// can reach into one. So such trees can be marked in any order, and their objects are all unshared
// and owned by the tree's owner. They needn't be logged, unless a broken limit asks for their
// paths.

import parallel
import ./cells { Cells }
import ./flags
import ./slots { Slot, SlotSet }

// Each part has its own set of marks, so there are only a few, and a small heap is one part.
const most_parts = 8
const fewest_words_in_part = 512

// This many trees are marked together, a level at a time, so that their waits for memory overlap.
const batch_size = 64

const not_private = flags.reached | flags.owner | flags.needs_visit

// What marking reads besides its flags. An asserted owner only counts if its slot is flagged as
// owned.
pub data Source { cells: read Cells, asserted_owners: [Slot] }

// The flags have to be the ones that this collection made for these cells and owners.
pub data View { cells: read Cells, asserted_owners: [Slot], flags: [u8] }

// The refused owners are those whose regions aren't private trees, and one may be there twice.
pub data Marked { objects: SlotSet, refused: List<Slot> = [] }

data Member { slot: Slot, owner: Slot }

// Marks what's below each of these owners. A region that's refused may have been marked in part,
// but only where no other region can reach, so no such object is scanned again for ownership.
pub fn mark(view: View, owners: SlotSet, part_size: Size = fewest_words_in_part) -> Marked {
  require part_size > 0, view.flags.size == owners.words.size * 64

  word_count = owners.words.size
  size = max(part_size, word_count.ceil_div(most_parts))
  parts = parallel.filled_by(word_count.ceil_div(size), part => {
    mark_part(view, owners, part * size, min((part + 1) * size, word_count))
  })

  var marked = Marked { objects: SlotSet.new(0) }
  for part in parts {
    marked.objects.add_all(part.objects)
    marked.refused.extend(part.refused)
  }

  marked
}

// Takes the owners in this range of words in order, since that's the order of their cells.
fn mark_part(view: View, owners: SlotSet, first_word: Size, end_word: Size) -> Marked {
  var marked = Marked { objects: SlotSet.new(view.flags.size) }
  var batch = List<Slot>(), queue = List<Member>()
  for at in first_word..end_word {
    first_new = batch.size
    owners.list_word(at, edit batch)
    for owner in batch[first_new..] { view.cells.prefetch_run(owner, view.flags[owner]) }
    if batch.size >= batch_size or at == end_word - 1 {
      mark_batch(view, batch, edit queue, edit marked)
      batch.clear()
    }
  }

  marked
}

inline fn mark_batch(view: View, owners: [Slot], edit queue: List<Member>, edit marked: Marked) {
  queue.clear()
  for owner in owners {
    scan(view, Member { slot: owner, owner }, edit queue, edit marked)
  }

  var next = 0
  while next < queue.size {
    member = queue[next]
    next += 1
    if view.flags[member.slot] & flags.owned != 0
        and view.asserted_owners[member.slot] != member.owner {
      marked.refused.push(member.owner)
    }

    scan(view, member, edit queue, edit marked)
  }
}

inline fn scan(view: View, holder: Member, edit queue: List<Member>, edit marked: Marked) {
  view.cells.each_of(holder.slot, view.flags[holder.slot], target => {
    found = view.flags[target]
    if flags.is_settled(found) { return }
    if found & not_private != 0 {
      if target != holder.owner or found & flags.wants_second_reference != 0 {
        marked.refused.push(holder.owner)
      }

      return
    }

    marked.objects.add(target)
    if found & (flags.form | flags.owned) != 0 {
      view.cells.prefetch_pair(target)
      view.asserted_owners.prefetch(target)
      queue.push(Member { slot: target, owner: holder.owner })
    }
  })
}
