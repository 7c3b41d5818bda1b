// Groups a report's failures by what holds their objects. It goes only by the report's paths.

import ./paths { Forest, Path, Trail }
import ./report { Failure, Report, Way, shown_lines }
import ./shapes { Shape, shapes_of }

pub data Summary {
  // The first line of the report's text.
  heading: Text,
  // The one with most failures comes first. Ties go to the one whose own first failure is earlier.
  groups: List<Group>,
}

pub data Group {
  // These failed in the same way, about the same type, with paths of the same shape, or are the
  // broken limits on one type. They're in the report's order, and there's at least one.
  failures: List<Failure>,
  // Only a limit's group has these: the paths of each shape, oldest instance first. The shape with
  // most comes first, and ties go to the one with the oldest instance.
  shapes: List<List<Path>>,
}

pub Summary is Shown {
  fn text(self) -> Text {
    @heading + shown_lines(@groups, indent: "", group => "{group}")
  }
}

pub Group is Shown {
  fn text(self) -> Text {
    first = @failures[0]
    if first.way is :over_limit {
      lines = shown_lines(@shapes, indent: "  ", alike => "{alike.size}x {alike[0]}")
      return "{@failures.size}x {first.message}:{lines}"
    }

    "{@failures.size}x {first}"
  }
}

// One collection's paths, and the shape of each by its trail. A report has those of one collection,
// unless its caller has added another's failures to it.
data Collection { forest: Frozen<Forest>, shapes: List<Shape> }

// What the failures of one group have in common. A limit's has no shapes.
data Cause { collection: Size, way: Way, type_number: u32, shapes: (Shape, Shape)? }

// Where the failure at this position in the report belongs.
data Member { at: Size, cause: Cause }

pub fn summary_of(whole: Report) -> Summary {
  failures = whole.failures[..]
  (collections, numbers) = collections_of(failures)
  members = List.filled_by(failures.size, at => {
    collections[numbers[at]].member(numbers[at], failures[at], at)
  })

  var groups = members.group_by(member => member.cause).values()
  groups.sort_by(group => -group.size)
  Summary {
    heading: report.heading_of(whole),
    groups: groups.map(group => group_of(group, failures, collections)),
  }
}

// Also returns the position of each failure's collection.
fn collections_of(failures: [Failure]) -> (List<Collection>, List<Size>) {
  var forests = List<Frozen<Forest>>(), numbers = List<Size>()
  for at, failure in failures {
    // Comparing a Frozen with itself takes no time, but comparing it with its equal may be slow.
    forest = failure.paths[0].forest
    if at > 0 and forest == failures[at - 1].paths[0].forest {
      numbers.push(numbers[at - 1])
    } else if forests.find(forest) is some(number) {
      numbers.push(number)
    } else {
      numbers.push(forests.size)
      forests.push(forest)
    }
  }

  (forests.map(forest => Collection { forest, shapes: shapes_of(forest) }), numbers)
}

fn Collection.member(self, number: Size, failure: Failure, at: Size) -> Member {
  first = trail_of(failure, failure.paths[0])
  last = trail_of(failure, failure.paths[failure.paths.size - 1])
  cause = Cause {
    collection: number,
    way: failure.way,
    type_number: @forest.last_link(first).type_number,
    shapes: if failure.way is :over_limit { none } else { in_order(@shapes[first], @shapes[last]) },
  }

  Member { at, cause }
}

// A sharing failure's two shapes may match in either order.
fn in_order(a: Shape, b: Shape) -> (Shape, Shape) {
  if a < b { (a, b) } else { (b, a) }
}

fn trail_of(failure: Failure, path: Path) -> Trail {
  require path.forest == failure.paths[0].forest

  path.trail
}

fn group_of(members: [Member], failures: [Failure], collections: [Collection]) -> Group {
  first = members[0]
  Group {
    failures: members.map(member => failures[member.at]),
    shapes: collections[first.cause.collection].instances_by_shape(failures[first.at]),
  }
}

fn Collection.instances_by_shape(self, failure: Failure) -> List<List<Path>> {
  if failure.way is not :over_limit { return [] }
  var by_shape = failure.paths.group_by(path => @shapes[trail_of(failure, path)]).values()
  by_shape.sort_by(alike => -alike.size)
  by_shape
}
