part of summary

spec fn is_at(failures: [Failure], at: Int, failure: Failure) -> Bool {
  failures.get(at) is some(found) and identical(found, failure)
}

// How many of the members stand for this failure.
spec fn count_among(members: [Member], failures: [Failure], failure: Failure) -> Int {
  members.sum(member => Int(is_at(failures, member.at, failure)))
}

proof fn none_is_lost(
  groups: [Group],
  by_cause: [List<Member>],
  members: [Member],
  failures: [Failure],
  failure: Failure,
) {
  require members.size == failures.size, every at, member in members { member.at == at }
  require by_cause.sum(alike => count_among(alike, failures, failure))
    == count_among(members, failures, failure)
  require groups.size == by_cause.size
  require every at, group in groups {
    group.count_of(failure) == count_among(by_cause[at], failures, failure)
  }

  claim groups.sum(group => group.count_of(failure)) == failures.count_of(failure)
}

proof fn count_is_sum(all: [Path], path: Path) {
  claim all.count_of(path) == all.sum(other => Int(identical(other, path)))
}

// If the failures are from one collection, these are its shapes.
spec fn Survey.suits(self, failures: [Failure]) -> Bool {
  not report.are_found_together(failures) or every failure in failures {
    every path in failure.paths { tell_apart(@shapes, path.trails) }
  }
}

spec fn Survey.is_cause_of(self, cause: Cause, failure: Failure) -> Bool {
  cause.way == failure.way
    and failure.paths.first() is some(first)
    and failure.paths.last() is some(last)
    and first.trails.link_at(first.trail)?.type_number == cause.type_number
    and (failure.way is :over_limit
      or (@shapes.get(first.trail) is some(one)
        and @shapes.get(last.trail) is some(other)
        and (cause.shapes == (one, other) or cause.shapes == (other, one))))
}

spec fn Survey.has_placed(self, member: Member, failures: [Failure]) -> Bool {
  failures.get(member.at) is some(failure)
    and (member.is_behind or @is_cause_of(member.cause, failure))
}

spec fn Survey.has_gathered(self, members: [Member], failures: [Failure]) -> Bool {
  every member in members {
    @has_placed(member, failures) and member.cause == members[0].cause
  }
}

spec fn is_told_from(a: Path, b: Path, by_trail: [Shape]) -> Bool {
  by_trail.get(a.trail) != by_trail.get(b.trail) or are_alike(a, b)
}

proof fn paths_are_told_apart(a: Path, b: Path, by_trail: [Shape]) {
  claim if identical(a.trails.value, b.trails.value) and tell_apart(by_trail, a.trails) {
    is_told_from(a, b, by_trail)
  }
}

proof fn one_cause_means_alike(
  survey: Survey,
  cause: Cause,
  failures: [Failure],
  a: Size,
  b: Size,
) {
  require report.are_found_together(failures), survey.suits(failures)
  require a < failures.size, b < failures.size
  require survey.is_cause_of(cause, failures[a]), survey.is_cause_of(cause, failures[b])
  claim fail_alike(failures[a], failures[b])

  prove every one in failures[a].paths {
    every other in failures[b].paths {
      identical(one.trails.value, other.trails.value) and is_told_from(one, other, survey.shapes)
    }
  } by {
    paths_are_told_apart(one, other, survey.shapes)
  }

  shapes.steps_continue(failures[a].paths[0].trails, failures[a].paths[0].trail)
  shapes.steps_continue(failures[b].paths[0].trails, failures[b].paths[0].trail)
}

proof fn gathered_are_alike(survey: Survey, members: [Member], failures: [Failure]) {
  spec applies = report.are_found_together(failures)
    and survey.suits(failures)
    and survey.has_gathered(members, failures)
  claim every a in members {
    every b in members {
      if applies and not a.is_behind and not b.is_behind {
        fail_alike(failures[a.at], failures[b.at])
      }
    }
  } by {
    one_cause_means_alike(survey, a.cause, failures, a.at, b.at)
  }

  claim every failure in failures {
    every a in failure.paths {
      every b in failure.paths {
        if applies { is_told_from(a, b, survey.shapes) }
      }
    }
  } by {
    paths_are_told_apart(a, b, survey.shapes)
  }
}
