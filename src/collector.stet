// The collector. This is the work that `ObjectHeap.collect` does.

part of heapcheck

// Marks what the roots lead to, frees the rest, and then judges the assertions about what's left.
fn ObjectHeap.mark_sweep_and_check(edit self) -> Report {
  claim result.live_count == @object_count() == (old self).object_count() - result.freed_count
  claim @memory.is_swept_from(old @memory)
  claim is_right_report(result.failures, old self) and keeps_live_assertions(self, old self)
  claim every failure in result.failures { report.is_shown_in(failure, @memory) }
  claim report.are_found_together(result.failures)
  claim every failure in result.failures {
    failure.way == report.way_of(failure.assertion, @memory)
  }

  count_before = @object_count()
  @collection_count += 1

  var (marks, ownership) = mark(@memory, edit @asserted)
  rescanned_count = ownership.rescanned_count()
  sweep(edit @memory, edit @asserted, edit marks, edit ownership)
  failures =
    checking.find_failures(@memory, marks, ownership, @asserted, @quoted_names, @collection_count)

  proof listed_verdicts_are_enough(old self, self, failures)
  Report {
    failures,
    live_count: @object_count(),
    freed_count: count_before - @object_count(),
    rescanned_count,
  }
}

// Traces the heap, looking out for what the assertions ask about, and then works out the ways
// around owners. This frees nothing.
fn mark(memory: Store, edit asserted: Assertions) -> (Marks, Ownership) {
  proved require asserted.are_about(memory) and asserted.have_owners_in(memory)
  proved require asserted.is_in_order()
  claim asserted.stands_as(old asserted) and is_marked(memory, asserted, result.0, result.1)

  watched = asserted.prepare(memory)
  source = Source { cells: memory.cells, asserted_owners: asserted.owner_by_slot }
  var marks = Marks.of(source, memory.roots.values(), watched)
  ownership = Ownership.of(source, edit marks)
  (marks, ownership)
}

// Frees the objects that weren't marked, along with their assertions. Then it moves each attached
// assertion that's false to the list, since checking only looks there.
fn sweep(
  edit memory: Store,
  edit asserted: Assertions,
  edit marks: Marks,
  edit ownership: Ownership,
) {
  proved require is_marked(memory, asserted, marks, ownership)
  claim memory.is_swept_from(old memory) and asserted.is_in_order()
  claim keeps_only_survivors(asserted, old asserted, memory)
  claim is_ready_to_check(memory, asserted, marks, ownership)

  proof attached_owners_are_watched(asserted, memory, marks)
  live = marks.live()

  // Starting another core would cost a small heap more than it saves.
  broken = if memory.occupied.size > slots.objects_per_batch {
    parallel.both_complete(
      () => memory.sweep(live),
      () => prune_and_find_broken(edit asserted, edit marks, edit ownership, live),
    ).1
  } else {
    memory.sweep(live)
    prune_and_find_broken(edit asserted, edit marks, edit ownership, live)
  }

  spec pruned = asserted
  proof pruned_fit_the_swept_heap(old asserted, pruned, old memory, memory, live)
  asserted.move_to_list(memory, broken)
  proof {
    attached_owners_survive(old asserted, pruned, asserted, old memory, memory, marks, live, broken)
    false_ones_are_listed(old asserted, pruned, asserted, old memory, memory, marks, live, broken)
  }
}

// Forgets the assertions about dead objects, and returns the objects whose attached ones may be
// false.
fn prune_and_find_broken(
  edit asserted: Assertions,
  edit marks: Marks,
  edit ownership: Ownership,
  live: SlotSet,
) -> List<Slot> {
  proved require live.holds(slots.null) and asserted.is_in_order()
  proved require marks.is_complete() and asserted.owner_by_slot == marks.asserted_owners
  proved require ownership.has_all_of(marks) and marks.watches_attached_owners()
  claim asserted.is_pruned_from(old asserted, live) and asserted.is_in_order()
  claim marks.is_complete() and ownership.has_all_of(marks) and has_all_broken(marks, result)

  asserted.prune(live)
  ownership.broken_subjects(edit marks, asserted.owner_by_slot) + marks.second_references.keys()
}
