// Groups a report's failures by what holds their objects. It goes only by the report's paths.

import ./paths { Forest, Path, Trail, start }
import ./report { Failure, Report, Way, shown_lines }
import ./shapes { Shape, shapes_of }

pub data Summary {
  // The first line of the report's text.
  heading: Text,
  // The one with most failures comes first, counting those behind. Ties go to the one whose own
  // first failure is earlier in the report.
  groups: List<Group>,
}

pub data Group {
  // These failed in the same way, about the same type, with paths of the same shape, or are the
  // broken limits on one type. They're in the report's order, and there's at least one.
  failures: List<Failure>,
  // The not-dead failures that are reached through those failures' objects, in the report's order.
  behind: List<Failure>,
  // Only a limit's group has these: the paths of each shape, oldest instance first. The shape with
  // most comes first, and ties go to the one with the oldest instance.
  shapes: List<List<Path>>,
}

pub Summary is Shown {
  fn text(self) -> Text {
    @heading + shown_lines(@groups, indent: "", group => "{group}")
  }
}

pub Group is Shown {
  fn text(self) -> Text {
    first = @failures[0]
    if first.way is :over_limit {
      lines = shown_lines(@shapes, indent: "  ", alike => "{alike.size}x {alike[0]}")
      return "{@failures.size}x {first.message}:{lines}"
    }

    var text = "{@failures.size}x {first}"
    if not @behind.is_empty() {
      text.add("\n  and {@behind.size} more reached through these")
    }

    text
  }
}

// One collection's paths. A report has just one, unless its caller has added another's failures.
data Collection {
  forest: Frozen<Forest>,
  // These two are by trail. A trail's leader goes as far as the first object on it that failed to
  // be dead, and is the start if none did.
  shapes: List<Shape>,
  leaders: List<Trail>,
}

// What the failures of one group have in common. A limit's has no shapes.
data Cause { collection: Size, way: Way, type_number: u32, shapes: (Shape, Shape)? }

// Where the failure at this position in the report belongs.
data Member { at: Size, cause: Cause, is_behind: Bool }

pub fn summary_of(whole: Report) -> Summary {
  failures = whole.failures[..]
  (forests, numbers) = forests_of(failures)
  collections = collections_of(forests, numbers, failures)
  members = List.filled_by(failures.size, at => {
    collections[numbers[at]].member(numbers[at], failures[at], at)
  })

  var groups = members.group_by(member => member.cause).values()
  groups.sort_by(group => (-group.size, first_own(group).at))
  Summary {
    heading: report.heading_of(whole),
    groups: groups.map(group => group_of(group, failures, collections)),
  }
}

// Also returns the position of each failure's forest.
fn forests_of(failures: [Failure]) -> (List<Frozen<Forest>>, List<Size>) {
  var forests = List<Frozen<Forest>>(), numbers = List<Size>()
  for at, failure in failures {
    // Comparing a Frozen with itself takes no time, but comparing it with its equal may be slow.
    forest = failure.paths[0].forest
    if at > 0 and forest == failures[at - 1].paths[0].forest {
      numbers.push(numbers[at - 1])
    } else if forests.find(forest) is some(number) {
      numbers.push(number)
    } else {
      numbers.push(forests.size)
      forests.push(forest)
    }
  }

  (forests, numbers)
}

fn collections_of(
  forests: [Frozen<Forest>],
  numbers: [Size],
  failures: [Failure],
) -> List<Collection> {
  var not_dead = List.filled(forests.size, List<Trail>())
  for at, failure in failures {
    if failure.way is :not_dead { not_dead[numbers[at]].push(failure.paths[0].trail) }
  }

  List.filled_by(forests.size, number => Collection {
    forest: forests[number],
    shapes: shapes_of(forests[number]),
    leaders: leaders_of(forests[number], not_dead[number]),
  })
}

// Every not-dead failure has the path that marking took. So if one passes through another's object,
// it continues that one's trail.
fn leaders_of(forest: Forest, not_dead: [Trail]) -> List<Trail> {
  var leaders = List.filled(forest.trail_count(), start)
  for trail in not_dead { leaders[trail] = trail }
  for trail in start + 1..leaders.size {
    earlier = leaders[forest.last_link(trail).previous]
    if earlier != start { leaders[trail] = earlier }
  }

  leaders
}

fn Collection.member(self, number: Size, failure: Failure, at: Size) -> Member {
  first = trail_of(failure, failure.paths[0])
  last = trail_of(failure, failure.paths[failure.paths.size - 1])
  leader = @leaders[first]
  is_behind = failure.way is :not_dead and leader != first
  (one, other) = if is_behind { (leader, leader) } else { (first, last) }
  cause = Cause {
    collection: number,
    way: failure.way,
    type_number: @forest.last_link(one).type_number,
    shapes: if failure.way is :over_limit { none } else { in_order(@shapes[one], @shapes[other]) },
  }

  Member { at, cause, is_behind }
}

// A sharing failure's two shapes may match in either order.
fn in_order(a: Shape, b: Shape) -> (Shape, Shape) {
  if a < b { (a, b) } else { (b, a) }
}

fn trail_of(failure: Failure, path: Path) -> Trail {
  require path.forest == failure.paths[0].forest

  path.trail
}

fn first_own(members: [Member]) -> Member {
  members.first_where(member => not member.is_behind) else panic("a leader is in its own group")
}

fn group_of(members: [Member], failures: [Failure], collections: [Collection]) -> Group {
  first = first_own(members)
  Group {
    failures: members.filter(member => not member.is_behind).map(member => failures[member.at]),
    behind: members.filter(member => member.is_behind).map(member => failures[member.at]),
    shapes: collections[first.cause.collection].instances_by_shape(failures[first.at]),
  }
}

fn Collection.instances_by_shape(self, failure: Failure) -> List<List<Path>> {
  if failure.way is not :over_limit { return [] }
  var by_shape = failure.paths.group_by(path => @shapes[trail_of(failure, path)]).values()
  by_shape.sort_by(alike => -alike.size)
  by_shape
}
