part of cells

// A count that's under two is enough to know that an object has only one holder.
pub proof fn low_counts_mean_one_holder(cells: Cells) {
  claim every slot: Slot {
    if cells.has(slot) and not may_be_shared(cells.tags[slot]) { cells.is_held_once(slot) }
  }
}
