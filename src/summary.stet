// Groups a report's failures by what holds their objects. It goes only by the report's paths.

import ./paths { Path, Trail, Trails, start }
import ./report { Failure, Report, Way, shown_lines }
import ./shapes { Shape, shapes_of }

pub data Summary {
  // The first line of the report's text.
  heading: Text,
  // The one with most failures comes first, counting those behind. Ties go to the one whose own
  // first failure is earlier in the report.
  groups: List<Group>,
}

pub data Group {
  // These failed in the same way, about the same type, with paths of the same shape, or are the
  // broken limits on one type. They're in the report's order, and there's at least one.
  failures: List<Failure>,
  // The not-dead failures that are reached through those failures' objects, in the report's order.
  behind: List<Failure>,
  // Only a limit's group has these: the paths of each shape, oldest instance first. The shape with
  // most comes first, and ties go to the one with the oldest instance.
  shapes: List<List<Path>>,
}

pub Summary is Shown {
  fn text(self) -> Text {
    @heading + shown_lines(@groups, indent: "", group => "{group}")
  }
}

pub Group is Shown {
  fn text(self) -> Text {
    first = @failures[0]
    if first.way is :over_limit {
      lines = shown_lines(@shapes, indent: "  ", alike => "{alike.size}x {alike[0]}")
      return "{@failures.size}x {first.message}:{lines}"
    }

    var text = "{@failures.size}x {first}"
    if not @behind.is_empty() {
      text.add("\n  and {@behind.size} more reached through these")
    }

    text
  }
}

// What's known of each trail of one collection. A trail's leader goes as far as the first object on
// it that failed to be dead, and is the start if none did.
data Survey { shapes: List<Shape>, leaders: List<Trail> }

// What the failures of one group have in common. A limit's has no shapes.
data Cause { collection: Size, way: Way, type_number: u32, shapes: (Shape, Shape)? }

// Where the failure at this position in the report belongs.
data Member { at: Size, cause: Cause, is_behind: Bool }

pub fn summary_of(whole: Report) -> Summary {
  failures = whole.failures[..]
  surveys = surveys_of(failures)
  members = List.filled_by(failures.size, at => {
    surveys[collection_of(failures[at])].member(failures[at], at)
  })

  var groups = members.group_by(member => member.cause).values()
  groups.sort_by(group => (-group.size, first_own(group).at))
  Summary {
    heading: report.heading_of(whole),
    groups: groups.map(group => surveys[group[0].cause.collection].group(group, failures)),
  }
}

// A report's failures are all from one collection, unless its caller has added others.
fn collection_of(failure: Failure) -> Size { failure.paths[0].trails.collection }

fn surveys_of(failures: [Failure]) -> Map<Size, Survey> {
  var surveys = Map<Size, Survey>()
  positions = List.filled_by(failures.size, at => at)
  for collection, found in positions.group_by(at => collection_of(failures[at])) {
    trails = failures[found[0]].paths[0].trails
    not_dead =
      found.filter(at => failures[at].way is :not_dead).map(at => failures[at].paths[0].trail)
    surveys[collection] = Survey {
      shapes: shapes_of(trails),
      leaders: leaders_of(trails, not_dead),
    }
  }

  surveys
}

// Every not-dead failure has the path that marking took. So if one passes through another's object,
// it continues that one's trail.
fn leaders_of(trails: Trails, not_dead: [Trail]) -> List<Trail> {
  proved require trails.is_finished()

  var leaders = List.filled(trails.count(), start)
  for trail in not_dead { leaders[trail] = trail }
  for trail in start + 1..leaders.size {
    earlier = leaders[trails.last_link(trail).previous]
    if earlier != start { leaders[trail] = earlier }
  }

  leaders
}

fn Survey.member(self, failure: Failure, at: Size) -> Member {
  first = failure.paths[0]
  last = failure.paths[failure.paths.size - 1]
  leader = @leaders[first.trail]
  is_behind = failure.way is :not_dead and leader != first.trail
  (one, other) = if is_behind { (leader, leader) } else { (first.trail, last.trail) }
  cause = Cause {
    collection: collection_of(failure),
    way: failure.way,
    type_number: type_at_end(first.trails, one),
    shapes: if failure.way is :over_limit { none } else { in_order(@shapes[one], @shapes[other]) },
  }

  Member { at, cause, is_behind }
}

fn type_at_end(trails: Trails, trail: Trail) -> u32 {
  require start < trail < trails.count()
  proved require trails.is_finished()

  trails.last_link(trail).type_number
}

// A sharing failure's two shapes may match in either order.
fn in_order(a: Shape, b: Shape) -> (Shape, Shape) {
  if a < b { (a, b) } else { (b, a) }
}

fn first_own(members: [Member]) -> Member {
  members.first_where(member => not member.is_behind) else panic("a leader is in its own group")
}

fn Survey.group(self, members: [Member], failures: [Failure]) -> Group {
  Group {
    failures: members.filter(member => not member.is_behind).map(member => failures[member.at]),
    behind: members.filter(member => member.is_behind).map(member => failures[member.at]),
    shapes: @instances_by_shape(failures[first_own(members).at]),
  }
}

// The broken limits on one type share their paths, so this is only done for the first of them.
fn Survey.instances_by_shape(self, failure: Failure) -> List<List<Path>> {
  if failure.way is not :over_limit { return [] }
  var by_shape = failure.paths.group_by(path => @shapes[path.trail]).values()
  by_shape.sort_by(alike => -alike.size)
  by_shape
}
