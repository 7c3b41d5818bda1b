// Groups a report's failures by what holds their objects. It goes only by the report's paths.

part proofs/summary

import ./paths { Path, Trail, Trails, start }
import ./report { Failure, Report, Way, shown_lines }
import ./shapes { Shape, shapes_of }

pub data Summary {
  // The first line of the report's text.
  heading: Text,
  // The one with most failures comes first, counting those behind. Ties go to the one whose own
  // first failure is earlier in the report.
  groups: List<Group>,
}

pub data Group {
  // These failed in the same way, about the same type, with paths of the same shape, or are the
  // broken limits on one type. They're in the report's order, and there's at least one.
  failures: List<Failure>,
  // The not-dead failures that are reached through those failures' objects, in the report's order.
  behind: List<Failure>,
  // Only a limit's group has these: the paths of each shape, oldest instance first. The shape with
  // most comes first, and ties go to the one with the oldest instance.
  shapes: List<List<Path>>,
}

pub spec fn Group.count_of(self, failure: Failure) -> Int {
  @failures.count_of(failure) + @behind.count_of(failure)
}

// It has a failure of its own. If that's a limit, each of its paths is under exactly one shape.
pub spec fn Group.has_every_instance(self) -> Bool {
  first = @failures.first() else return false
  first.way is not :over_limit or every path: Path {
    @shapes.sum(alike => alike.count_of(path)) == first.paths.count_of(path)
  }
}

pub Summary is Shown {
  fn text(self) -> Text {
    @heading + shown_lines(@groups, indent: "", group => "{group}")
  }
}

pub Group is Shown {
  fn text(self) -> Text {
    first = @failures[0]
    if first.way is :over_limit {
      lines = shown_lines(@shapes, indent: "  ", alike => "{alike.size}x {alike[0]}")
      return "{@failures.size}x {first.message}:{lines}"
    }

    var text = "{@failures.size}x {first}"
    if not @behind.is_empty() {
      text.add("\n  and {@behind.size} more reached through these")
    }

    text
  }
}

// What's known of each trail of one collection. A trail's leader goes as far as the first object on
// it that failed to be dead, and is the start if none did.
data Survey { shapes: List<Shape>, leaders: List<Trail> }

// What the failures of one group have in common. A limit's has no shapes.
data Cause { collection: Size, way: Way, type_number: u32, shapes: (Shape, Shape)? }

// Where the failure at this position in the report belongs.
data Member { at: Size, cause: Cause, is_behind: Bool }

pub fn summary_of(whole: Report) -> Summary {
  claim every failure: Failure {
    result.groups.sum(group => group.count_of(failure)) == whole.failures.count_of(failure)
  }

  claim every group in result.groups { group.has_every_instance() }

  failures = whole.failures[..]
  surveys = surveys_of(failures)
  members = List.filled_by(failures.size, at => {
    surveys[collection_of(failures[at])].member(failures[at], at)
  })

  by_cause = in_groups(members, proof_only(whole.failures))
  groups = by_cause.map(alike => surveys[alike[0].cause.collection].group(alike, failures))
  prove every failure: Failure {
    groups.sum(group => group.count_of(failure)) == failures.count_of(failure)
  } by {
    none_is_lost(groups, by_cause, members, failures, failure)
  }

  Summary { heading: report.heading_of(whole), groups }
}

fn in_groups(members: [Member], failures: ProofOnly<List<Failure>>) -> List<List<Member>> {
  claim every failure: Failure {
    result.sum(alike => count_among(alike, failures, failure))
      == count_among(members, failures, failure)
  }

  by_cause = members.group_by(member => member.cause)
  var groups = by_cause.values()
  prove every failure: Failure {
    groups.sum(alike => count_among(alike, failures, failure))
      == count_among(members, failures, failure)
  } by {
    sum_by_groups(
      members,
      member => member.cause,
      by_cause,
      member => Int(is_at(failures, member.at, failure)),
    )
  }

  groups.sort_by(group => (-group.size, first_own(group).at))
  groups
}

// A report's failures are all from one collection, unless its caller has added others.
fn collection_of(failure: Failure) -> Size { failure.paths[0].trails.collection }

fn surveys_of(failures: [Failure]) -> Map<Size, Survey> {
  var surveys = Map<Size, Survey>()
  positions = List.filled_by(failures.size, at => at)
  for collection, found in positions.group_by(at => collection_of(failures[at])) {
    trails = failures[found[0]].paths[0].trails
    not_dead =
      found.filter(at => failures[at].way is :not_dead).map(at => failures[at].paths[0].trail)
    surveys[collection] = Survey {
      shapes: shapes_of(trails),
      leaders: leaders_of(trails, not_dead),
    }
  }

  surveys
}

// Every not-dead failure has the path that marking took. So if one passes through another's object,
// it continues that one's trail.
fn leaders_of(trails: Trails, not_dead: [Trail]) -> List<Trail> {
  proved require trails.is_finished()

  var leaders = List.filled(trails.count(), start)
  for trail in not_dead { leaders[trail] = trail }
  for trail in start + 1..leaders.size {
    earlier = leaders[trails.last_link(trail).previous]
    if earlier != start { leaders[trail] = earlier }
  }

  leaders
}

fn Survey.member(self, failure: Failure, at: Size) -> Member {
  claim result.at == at

  first = failure.paths[0]
  last = failure.paths[failure.paths.size - 1]
  leader = @leaders[first.trail]
  is_behind = failure.way is :not_dead and leader != first.trail
  (one, other) = if is_behind { (leader, leader) } else { (first.trail, last.trail) }
  cause = Cause {
    collection: collection_of(failure),
    way: failure.way,
    type_number: type_at_end(first.trails, one),
    shapes: if failure.way is :over_limit { none } else { in_order(@shapes[one], @shapes[other]) },
  }

  Member { at, cause, is_behind }
}

fn type_at_end(trails: Trails, trail: Trail) -> u32 {
  require start < trail < trails.count()
  proved require trails.is_finished()

  trails.last_link(trail).type_number
}

// A sharing failure's two shapes may match in either order.
fn in_order(a: Shape, b: Shape) -> (Shape, Shape) {
  if a < b { (a, b) } else { (b, a) }
}

fn first_own(members: [Member]) -> Member {
  members.first_where(member => not member.is_behind) else panic("a leader is in its own group")
}

fn Survey.group(self, members: [Member], failures: [Failure]) -> Group {
  claim every failure: Failure {
    result.count_of(failure) == count_among(members, failures, failure)
  }

  claim result.has_every_instance()

  // The broken limits on one type share their paths, so only the first one's are divided.
  first = failures[first_own(members).at]
  Group {
    failures: members.filter(member => not member.is_behind).map(member => failures[member.at]),
    behind: members.filter(member => member.is_behind).map(member => failures[member.at]),
    shapes: if first.way is :over_limit { by_shape(first.paths, @shapes) } else { [] },
  }
}

fn by_shape(instances: [Path], shapes: [Shape]) -> List<List<Path>> {
  require every path in instances { path.trail < shapes.size }
  claim every path: Path {
    result.sum(alike => alike.count_of(path)) == instances.count_of(path)
  }

  found = instances.group_by(path => shapes[path.trail])
  var lists = found.values()
  prove every path: Path {
    lists.sum(alike => alike.count_of(path)) == instances.count_of(path)
  } by {
    sum_by_groups(
      instances,
      other => shapes[other.trail],
      found,
      other => Int(identical(other, path)),
    )
    count_is_sum(instances, path)
    prove every alike in lists {
      alike.count_of(path) == alike.sum(other => Int(identical(other, path)))
    } by {
      count_is_sum(alike, path)
    }
  }

  lists.sort_by(alike => -alike.size)
  lists
}
