part of summary

spec fn is_at(failures: [Failure], at: Int, failure: Failure) -> Bool {
  failures.get(at) is some(found) and identical(found, failure)
}

// How many of the members stand for this failure.
spec fn count_among(members: [Member], failures: [Failure], failure: Failure) -> Int {
  members.sum(member => Int(is_at(failures, member.at, failure)))
}

proof fn none_is_lost(
  groups: [Group],
  by_cause: [List<Member>],
  members: [Member],
  failures: [Failure],
  failure: Failure,
) {
  require members.size == failures.size, every at, member in members { member.at == at }
  require by_cause.sum(alike => count_among(alike, failures, failure))
    == count_among(members, failures, failure)
  require groups.size == by_cause.size
  require every at, group in groups {
    group.count_of(failure) == count_among(by_cause[at], failures, failure)
  }

  claim groups.sum(group => group.count_of(failure)) == failures.count_of(failure)
}

proof fn count_is_sum(all: [Path], path: Path) {
  claim all.count_of(path) == all.sum(other => Int(identical(other, path)))
}
