// Paths from a root to an object.
//
// A million failures in one linked list have paths of half a trillion steps in all. So the paths of
// one collection share their beginnings, and each is only spelled out when it's asked for.

import ./marking { Reference }
import ./store { Object, Slot, Store, null }

// Which reference a step follows.
pub type Label = root(Text) | field(Text) | item(Size)

pub Label is Shown {
  fn text(self) -> Text {
    match self {
      :root(name) => spelled(name)
      :field(name) => ".{spelled(name)}"
      :item(index) => "[{index}]"
    }
  }
}

// A name is quoted if it could be overlooked, or taken for more than one step of a path.
fn spelled(name: Str) -> Text {
  if name.is_empty() or name.bytes.any(needs_quotes) { store.quote(name) } else { name }
}

fn needs_quotes(byte: u8) -> Bool { byte is not '!'..='~' or `.[]()"`.has(byte) }

// A reference, and the object that it leads to.
pub data Step { label: Label, object: Object, type_name: Text }

// A path that's stored in a Trails, as the position of its last link.
pub type Trail = Size

// The trail that has no steps, from which all the others start.
const start: Trail = 0

data Link { previous: Trail, index: u32, type_number: u32, object: Object }

// It has its own copy of every name, so that a path doesn't change when the heap does.
pub type Trails { links: List<Link>, types: Map<Text, List<Text>>, root_names: List<Text> }

pub fn Trails.new() -> Trails { Trails { links: [], types: Map(), root_names: [] } }

// Adds a step to a trail. The index says which root it follows, or which cell of the last object.
pub fn Trails.extend(edit self, memory: Store, previous: Trail, index: u32, target: Slot) -> Trail {
  // A collection that finds nothing wrong never pays for these copies.
  if @links.is_empty() { (@types, @root_names) = (memory.types, memory.roots.keys()) }

  type_number = memory.type_in(target).number
  @links.push(Link { previous, index, type_number, object: memory.object_in(target) })
  @links.size
}

fn Trails.last_link(self, trail: Trail) -> Link { @links[trail - 1] }

// The trails that have been stored so far for one spanning tree of the heap.
pub type KnownTrails { by_slot: List<Trail> = [] }

pub fn KnownTrails.new() -> KnownTrails { KnownTrails {} }

// Stores the path to an object in a spanning tree, given the reference that leads to each object.
pub fn Trails.add_tree_path(
  edit self,
  memory: Store,
  edit known: KnownTrails,
  target: Slot,
  via: fn(Slot) -> Reference,
) -> Trail {
  known.by_slot.grow_to(memory.slot_count(), start)

  var missing = List<Slot>(), slot = target
  while slot != null and known.by_slot[slot] == start {
    missing.push(slot)
    slot = via(slot).holder
  }

  var trail = known.by_slot[slot]
  for next in reverse missing {
    trail = @extend(memory, trail, via(next).index, next)
    known.by_slot[next] = trail
  }

  trail
}

// A path from a root to an object, as it was at the collection that reported it.
pub type Path { trails: Frozen<Trails>, trail: Trail }

pub fn path_of(trails: Frozen<Trails>, trail: Trail) -> Path { Path { trails, trail } }

// The object that the path ends at.
pub fn Path.object(self) -> Object { @trails.last_link(@trail).object }

// The first step follows a root, and each of the others follows a field or an item.
pub fn Path.steps(self) -> List<Step> {
  var steps = List<Step>(), trail = @trail
  while trail != start {
    link = @trails.last_link(trail)
    type_name = @trails.types.key_at(link.type_number)
    steps.push(Step { label: @trails.label(link), object: link.object, type_name })
    trail = link.previous
  }

  steps.reverse()
  steps
}

fn Trails.label(self, link: Link) -> Label {
  if link.previous == start { return :root(@root_names[link.index]) }
  fields = @types.value_at(@last_link(link.previous).type_number)
  if link.index < fields.size {
    :field(fields[link.index])
  } else {
    :item(link.index - fields.size)
  }
}

// A label that's repeated this often is written once, with a count.
const shortest_run = 4

// Each piece's text, and how many steps it stands for.
fn Path.pieces(self) -> List<(Text, Size)> {
  var pieces = List<(Text, Size)>()
  steps = @steps()
  for run in steps.chunks_by(step => step.label) {
    label = "{run[0].label}"
    if run.size >= shortest_run {
      pieces.push(("({label} x{run.size})", run.size))
    } else {
      pieces.grow_by(run.size, (label, 1))
    }
  }

  pieces
}

// Reads as an expression would, such as cache.buckets[3](.next x40).value.
pub Path is Shown {
  fn text(self) -> Text { @pieces().map(piece => piece.0).join("") }
}

// The path as a report shows it.
pub fn Path.shortened(self) -> Text {
  var pieces = @pieces()
  if pieces.size > 40 {
    count = pieces[20..pieces.size - 20].sum(piece => piece.1)
    pieces.remove_range(20, pieces.size - 20)
    pieces.insert(20, (if count == 1 { "(1 more step)" } else { "({count} more steps)" }, count))
  }

  pieces.map(piece => piece.0).join("")
}
