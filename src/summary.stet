// Groups a report's failures by what holds their objects. It goes only by the report's paths.

part proofs/summary

import ./path_text
import ./paths { Path }
import ./report { Failure, Report, Way }
import ./shapes { Shape, have_same_shape, shapes_of, tell_apart }
import ./trails { Trail, Trails, start }
import ./wording { shown_lines }

pub data Summary {
  // The first line of the report's text.
  heading: Text,
  // The one with most failures comes first, counting those behind. Ties go to the one whose own
  // first failure is earlier in the report.
  groups: List<Group>,
}

pub data Group {
  // These failed in the same way, about the same type, with paths of the same shape, or are the
  // broken limits on one type. They're in the report's order, and there's at least one.
  failures: List<Failure>,
  // The not-dead failures that are reached through those failures' objects, in the report's order.
  behind: List<Failure>,
  // Only a limit's group has these: the paths of each shape, oldest instance first. The shape with
  // most comes first, and ties go to the one with the oldest instance.
  shapes: List<List<Path>>,
}

pub spec fn Group.count_of(self, failure: Failure) -> Int {
  @failures.count_of(failure) + @behind.count_of(failure)
}

// It has a failure of its own. If that's a limit, each of its paths is under exactly one shape.
pub spec fn Group.has_every_instance(self) -> Bool {
  first = @failures.first() else return false
  first.way is not :over_limit or every path: Path {
    @shapes.sum(alike => alike.count_of(path)) == first.paths.count_of(path)
  }
}

// Its own failures are all alike, and so are the paths under each shape.
pub spec fn Group.is_uniform(self) -> Bool {
  (every a in @failures {
    every b in @failures { fail_alike(a, b) }
  }) and every alike in @shapes { are_all_alike(alike) }
}

// They failed in the same way, about the same type. Unless they're limits, their paths have the
// same shapes, in either order.
pub spec fn fail_alike(a: Failure, b: Failure) -> Bool {
  a.way == b.way
    and a.paths.first() is some(a_first)
    and a.paths.last() is some(a_last)
    and b.paths.first() is some(b_first)
    and b.paths.last() is some(b_last)
    and a_first.step_list().last()?.type_name == b_first.step_list().last()?.type_name
    and (a.way is :over_limit
      or (are_alike(a_first, b_first) and are_alike(a_last, b_last))
      or (are_alike(a_first, b_last) and are_alike(a_last, b_first)))
}

pub spec fn are_alike(a: Path, b: Path) -> Bool { have_same_shape(a.step_list(), b.step_list()) }

pub spec fn are_all_alike(all: [Path]) -> Bool {
  every a in all {
    every b in all { are_alike(a, b) }
  }
}

pub Summary is Shown {
  fn text(self) -> Text {
    @heading + shown_lines(@groups, indent: "", group => "{group}")
  }
}

pub Group is Shown {
  fn text(self) -> Text {
    first = @failures[0]
    if first.way is :over_limit {
      lines = shown_lines(@shapes, indent: "  ", alike => {
        "{alike.size}x {path_text.shortened(alike[0])}"
      })

      return "{@failures.size}x {first.message}:{lines}"
    }

    var text = "{@failures.size}x {first}"
    if not @behind.is_empty() {
      text.add("\n  and {@behind.size} more reached through these")
    }

    text
  }
}

// What's known of each trail of one collection. A trail's leader goes as far as the first object on
// it that failed to be dead, and is the start if none did.
data Survey { shapes: List<Shape>, leaders: List<Trail> }

// What the failures of one group have in common. A limit's has no shapes.
data Cause { collection: Size, way: Way, type_number: u32, shapes: (Shape, Shape)? }

// Where the failure at this position in the report belongs.
data Member { at: Size, cause: Cause, is_behind: Bool }

pub fn summary_of(whole: Report) -> Summary {
  claim every failure: Failure {
    result.groups.sum(group => group.count_of(failure)) == whole.failures.count_of(failure)
  }

  claim every group in result.groups { group.has_every_instance() }
  claim if report.are_found_together(whole.failures) {
    every group in result.groups { group.is_uniform() }
  }

  failures = whole.failures[..]
  surveys = surveys_of(failures)
  members = List.filled_by(failures.size, at => {
    surveys[collection_of(failures[at])].member(failures[at], at)
  })

  prove every member in members {
    surveys.get(member.cause.collection) is some(survey) and survey.has_placed(member, failures)
  }

  by_cause = in_groups(members, proof_only(whole.failures))

  groups = by_cause.map(alike => surveys[alike[0].cause.collection].group(alike, failures))
  prove every failure: Failure {
    groups.sum(group => group.count_of(failure)) == failures.count_of(failure)
  } by {
    none_is_lost(groups, by_cause, members, failures, failure)
  }

  Summary { heading: report.heading_of(whole), groups }
}

fn in_groups(members: [Member], failures: ProofOnly<List<Failure>>) -> List<List<Member>> {
  claim every failure: Failure {
    result.sum(alike => count_among(alike, failures, failure))
      == count_among(members, failures, failure)
  }

  claim every alike in result {
    alike.first() is some(first)
      and every member in alike { members.has(member) and member.cause == first.cause }
  }

  by_cause = members.group_by(member => member.cause)
  var groups = by_cause.values()
  prove every failure: Failure {
    groups.sum(alike => count_among(alike, failures, failure))
      == count_among(members, failures, failure)
  } by {
    sum_by_groups(
      members,
      member => member.cause,
      by_cause,
      member => Int(is_at(failures, member.at, failure)),
    )
  }

  groups.sort_by(group => (-group.size, first_own(group).at))
  groups
}

// A report's failures are all from one collection, unless its caller has added others.
fn collection_of(failure: Failure) -> Size { failure.paths[0].trails.collection }

fn surveys_of(failures: [Failure]) -> Map<Size, Survey> {
  claim every _, survey in result { survey.suits(failures) }

  var surveys = Map<Size, Survey>()
  positions = List.filled_by(failures.size, at => at)
  for collection, found in positions.group_by(at => collection_of(failures[at])) {
    invariant every _, survey in surveys { survey.suits(failures) }

    trails = failures[found[0]].paths[0].trails
    not_dead =
      found.filter(at => failures[at].way is :not_dead).map(at => failures[at].paths[0].trail)
    surveys[collection] = Survey {
      shapes: shapes_of(trails),
      leaders: leaders_of(trails, not_dead),
    }
  }

  surveys
}

// Every not-dead failure has the path that marking took. So if one passes through another's object,
// it continues that one's trail.
fn leaders_of(trails: Trails, not_dead: [Trail]) -> List<Trail> {
  proved require trails.is_finished()

  var leaders = List.filled(trails.count(), start)
  for trail in not_dead { leaders[trail] = trail }
  for trail in start + 1..leaders.size {
    earlier = leaders[trails.last_link(trail).previous]
    if earlier != start { leaders[trail] = earlier }
  }

  leaders
}

fn Survey.member(self, failure: Failure, at: Size) -> Member {
  claim result.at == at and result.cause.collection == collection_of(failure)
  claim result.is_behind or @is_cause_of(result.cause, failure)

  first = failure.paths[0]
  last = failure.paths[failure.paths.size - 1]
  leader = @leaders[first.trail]
  is_behind = failure.way is :not_dead and leader != first.trail
  (one, other) = if is_behind { (leader, leader) } else { (first.trail, last.trail) }
  cause = Cause {
    collection: collection_of(failure),
    way: failure.way,
    type_number: type_at_end(first.trails, one),
    shapes: if failure.way is :over_limit { none } else { in_order(@shapes[one], @shapes[other]) },
  }

  Member { at, cause, is_behind }
}

fn type_at_end(trails: Trails, trail: Trail) -> u32 {
  require start < trail < trails.count()
  proved require trails.is_finished()
  claim trails.link_at(trail)?.type_number == result

  trails.last_link(trail).type_number
}

// A sharing failure's two shapes may match in either order.
fn in_order(a: Shape, b: Shape) -> (Shape, Shape) {
  if a < b { (a, b) } else { (b, a) }
}

fn first_own(members: [Member]) -> Member {
  members.first_where(member => not member.is_behind) else panic("a leader is in its own group")
}

fn Survey.group(self, members: [Member], failures: [Failure]) -> Group {
  claim every failure: Failure {
    result.count_of(failure) == count_among(members, failures, failure)
  }

  claim result.has_every_instance()
  claim if report.are_found_together(failures)
      and @suits(failures)
      and @has_gathered(members, failures) {
    result.is_uniform()
  }

  proof gathered_are_alike(self, members, failures)

  (own, behind) = own_and_behind(members, failures)
  Group {
    // The broken limits on one type share their paths, so only the first one's are divided.
    shapes: if own[0].way is :over_limit { by_shape(own[0].paths, @shapes) } else { [] },
    failures: own,
    behind,
  }
}

fn own_and_behind(members: [Member], failures: [Failure]) -> (List<Failure>, List<Failure>) {
  claim every failure: Failure {
    result.0.count_of(failure) + result.1.count_of(failure)
      == count_among(members, failures, failure)
  }

  claim every failure in result.0 {
    any member in members { not member.is_behind and is_at(failures, member.at, failure) }
  }

  var own = List<Failure>(), behind = List<Failure>()
  for member in members {
    if member.is_behind { behind.push(failures[member.at]) } else { own.push(failures[member.at]) }
  }

  (own, behind)
}

fn by_shape(instances: [Path], shapes: [Shape]) -> List<List<Path>> {
  require every path in instances { path.trail < shapes.size }
  claim every path: Path {
    result.sum(alike => alike.count_of(path)) == instances.count_of(path)
  }

  claim if every a in instances {
    every b in instances { is_told_from(a, b, shapes) }
  } {
    every alike in result { are_all_alike(alike) }
  }

  found = instances.group_by(path => shapes[path.trail])
  var lists = found.values()
  prove every path: Path {
    lists.sum(alike => alike.count_of(path)) == instances.count_of(path)
  } by {
    sum_by_groups(
      instances,
      other => shapes[other.trail],
      found,
      other => Int(identical(other, path)),
    )
    count_is_sum(instances, path)
    prove every alike in lists {
      alike.count_of(path) == alike.sum(other => Int(identical(other, path)))
    } by {
      count_is_sum(alike, path)
    }
  }

  lists.sort_by(alike => -alike.size)
  lists
}
