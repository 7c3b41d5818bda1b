part of cells

// A count that's under two is enough to know that an object has only one holder.
proof fn low_count_means_one_holder(memory: Cells, slot: Slot) {
  require memory.has(slot), slot < memory.tags.size, not may_be_shared(memory.tags[slot])
  claim memory.is_held_once(slot)

  prove every first: Place {
    every second: Place {
      if memory.target(first.holder, first.index) == slot
          and memory.target(second.holder, second.index) == slot {
        first == second
      }
    }
  } by {
    prove memory.holders[slot].without(first).size() == 0 or not memory.holders[slot].has(first)
  }
}

pub proof fn low_counts_mean_one_holder(memory: Cells) {
  claim every slot: Slot {
    if memory.has(slot) and not may_be_shared(memory.tags[slot]) { memory.is_held_once(slot) }
  } by {
    low_count_means_one_holder(memory, slot)
  }
}
