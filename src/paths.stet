// Paths from a root to an object.
//
// A million failures in one linked list have paths of half a trillion steps in all. So the paths of
// one collection share their beginnings, and each is only spelled out when it's asked for.

import ./headers { Headers }
import ./marking { Marks, Reference, Visit, VisitId, roots_visit }
import ./slots { Slot }
import ./store { Object, Store }

// Which reference a step follows.
pub type Label = root(Text) | field(Text) | item(Size)

pub Label is Shown {
  fn text(self) -> Text {
    match self {
      :root(name) => name
      :field(name) => ".{name}"
      :item(index) => "[{index}]"
    }
  }
}

// A reference, and the object that it leads to.
pub data Step { label: Label, object: Object, type_name: Text }

// A path that's stored in a Trails, as the position of its last link.
pub type Trail = Size

// The trail that has no steps, from which all the others start.
const start: Trail = roots_visit

data Link { previous: Trail, index: u32, type_number: u32, object: Object }

// It has its own copy of all that it needs, so that a path doesn't change when the heap does.
//
// If there are many paths, it's quicker to keep marking's whole log than to copy links out of it.
// The first trails are then the visits, and the links are numbered after them.
pub type Trails {
  first_link: Trail,
  links: List<Link> = [],
  visits: List<Visit> = [],
  headers: Headers = Headers.new(),
  types: Map<Text, List<Text>> = Map(),
  root_names: List<Text> = [],
}

pub fn Trails.new() -> Trails { Trails { first_link: start + 1 } }

pub fn Trails.with_whole_log(marks: Marks) -> Trails { Trails { first_link: marks.visits.size } }

pub fn Trails.has_whole_log(self) -> Bool { @first_link > start + 1 }

// Takes what the paths will need from the collection, once they've all been added.
pub fn Trails.finish(take self, memory: Store, take marks: Marks) -> Frozen<Trails> {
  (@types, @root_names) = (memory.types, memory.roots.keys())
  if @has_whole_log() { (@visits, @headers) = (marks.into_visits(), memory.headers) }
  Frozen.of(self)
}

// Adds a step to a trail. The index says which root it follows, or which cell of the last object.
pub fn Trails.extend(edit self, memory: Store, previous: Trail, index: u32, target: Slot) -> Trail {
  type_number = memory.type_in(target).number
  @links.push(Link { previous, index, type_number, object: memory.object_in(target) })
  @first_link + @links.size - 1
}

inline fn Trails.last_link(self, trail: Trail) -> Link {
  if trail >= @first_link { return @links[trail - @first_link] }
  visit = @visits[trail]
  Link {
    previous: visit.via.holder,
    index: visit.via.index,
    type_number: @headers.type_number(visit.slot),
    object: store.object_in(@headers, visit.slot),
  }
}

// The trails that have been stored so far for one spanning tree of the heap.
pub type KnownTrails { by_visit: List<Trail> = [] }

pub fn KnownTrails.new() -> KnownTrails { KnownTrails {} }

// Stores the path to an object in a spanning tree, given the reference that leads to each object.
pub fn Trails.add_tree_path(
  edit self,
  memory: Store,
  marks: Marks,
  edit known: KnownTrails,
  target: VisitId,
  via: fn(VisitId) -> Reference,
) -> Trail {
  known.by_visit.grow_to(marks.visits.size, start)

  var missing = List<VisitId>(), visit = target
  while visit != roots_visit and known.by_visit[visit] == start {
    missing.push(visit)
    visit = via(visit).holder
  }

  var trail = known.by_visit[visit]
  for next in reverse missing {
    trail = @extend(memory, trail, via(next).index, marks.slot_of(next))
    known.by_visit[next] = trail
  }

  trail
}

// A path from a root to an object, as it was at the collection that reported it.
pub type Path { trails: Frozen<Trails>, trail: Trail }

pub fn path_of(trails: Frozen<Trails>, trail: Trail) -> Path { Path { trails, trail } }

// The object that the path ends at.
pub fn Path.object(self) -> Object { @trails.last_link(@trail).object }

// From the first step to the last.
fn Path.links(self) -> List<Link> {
  var links = List<Link>(), trail = @trail
  while trail != start {
    link = @trails.last_link(trail)
    links.push(link)
    trail = link.previous
  }

  links.reverse()
  links
}

// The first step follows a root, and each of the others follows a field or an item.
pub fn Path.steps(self) -> List<Step> {
  links = @links()
  List.filled_by(links.size, at => Step {
    label: @trails.label(links, at),
    object: links[at].object,
    type_name: @trails.types.key_at(links[at].type_number),
  })
}

fn Trails.label(self, links: [Link], at: Size) -> Label {
  index = links[at].index
  if at == 0 { return :root(@root_names[index]) }
  fields = @types.value_at(links[at - 1].type_number)
  if index < fields.size { :field(fields[index]) } else { :item(index - fields.size) }
}

// Whether a step follows the same cell of the same type as the step before it, which is quicker to
// tell than whether their labels are the same.
fn repeats_cell(links: [Link], at: Size) -> Bool {
  at >= 2
    and links[at].index == links[at - 1].index
    and links[at - 1].type_number == links[at - 2].type_number
}

// A label that's repeated this often is written once, with a count.
const shortest_run = 4

// Reads as an expression would, such as cache.buckets[3](.next x40).value.
pub Path is Shown {
  fn text(self) -> Text {
    links = @links()
    var text = "", at = 0
    while at < links.size {
      label = @trails.label(links, at)
      var end = at + 1
      while end < links.size and (repeats_cell(links, end) or @trails.label(links, end) == label) {
        end += 1
      }

      run = end - at
      text.add(if run >= shortest_run { "({label} x{run})" } else { "{label}".repeat(run) })
      at = end
    }

    text
  }
}
