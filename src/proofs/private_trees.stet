part of private_trees

// Marking has only added to what's marked, refused and queued. Each new member has been dealt
// with, or is waiting in the queue.
spec fn has_grown(
  view: View,
  marked: Marked,
  before: Marked,
  queue: [Member],
  old_queue: [Member],
) -> Bool {
  has_all_of(marked, before)
    and old_queue.is_prefix_of(queue)
    and (every at in old_queue.size..queue.size {
      marked.members.has(queue[at]) and queue[at].slot != queue[at].owner
    })
    and every member: Member {
      if marked.members.has(member) and not before.members.has(member) {
        marked.is_done_with(view, member) or is_queued(member, queue, old_queue.size)
      }
    }
}

spec fn has_all_of(marked: Marked, before: Marked) -> Bool {
  (every member: Member {
    if before.members.has(member) { marked.members.has(member) }
  })
    and every owner: Slot {
      if before.refused.has(owner) { marked.refused.has(owner) }
    }
}

spec fn is_queued(member: Member, queue: [Member], first: Int) -> Bool {
  any at in max(first, 0)..queue.size { queue[at] == member }
}

// The queue has only members that are below their owners, and the rest of it has all that are left
// to deal with.
spec fn is_underway(view: View, marked: Marked, queue: [Member], next: Int) -> Bool {
  (every member in queue { marked.members.has(member) and member.slot != member.owner })
    and every member: Member {
      if marked.members.has(member) {
        marked.is_done_with(view, member) or is_queued(member, queue, next)
      }
    }
}
