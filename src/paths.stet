// Paths from a root to an object.
//
// A million failures in one linked list have paths of half a trillion steps in all. So the paths of
// one collection share their beginnings, and each is only spelled out when it's asked for.

part proofs/paths

import ./cells { Place }
import ./headers { Headers }
import ./marking { Marks, Reference, Visit, VisitId, roots_visit }
import ./wording { counted, name_in_path }
import ./ownership { Ownership, Route }
import ./reachability
import ./slots { Slot, null }
import ./store { Object, Store }

// Which reference a step follows.
pub type Label = root(Text) | field(Text) | item(Size)

pub Label is Shown {
  fn text(self) -> Text {
    match self {
      :root(name) => name_in_path(name)
      :field(name) => ".{name_in_path(name)}"
      :item(index) => "[{index}]"
    }
  }
}

// A reference, and the object that it leads to.
pub data Step { label: Label, object: Object, type_name: Text }

// A path that's stored in a Trails, as the position of its last link.
pub type Trail = Size

// The trail that has no steps, from which all the others start.
pub const start: Trail = roots_visit

// A trail's last step. The index says which root it follows, or which cell of the previous object.
pub data Link { previous: Trail, index: u32, type_number: u32, object: Object }

// It has its own copy of all that it needs, so that a path doesn't change when the heap does.
//
// If there are many paths, it's quicker to keep marking's whole log than to copy links out of it.
// The first trails are then the visits, and the links are numbered after them.
pub type Trails {
  // Which of its heap's collections they're from.
  pub readonly collection: Size,
  first_link: Trail,
  links: List<Link> = [],
  visits: List<Visit> = [],
  headers: Headers = Headers.new(),
  pub readonly types: Map<Text, List<Text>> = Map(),
  pub readonly root_names: List<Text> = [],
  // The heap as it was at the collection, the object and the reference that each trail ends in,
  // and the objects on each.
  pub readonly memory: ProofOnly<Store>,
  ends: ProofOnly<List<Slot>>,
  last_references: ProofOnly<List<Place>>,
  objects: ProofOnly<List<List<Slot>>>,
}
  claim @first_link > start and @ends.size == @last_references.size == @first_link + @links.size
  claim @objects.size == @ends.size and @objects_on(start).is_empty()
  claim every trail, slot in @ends { (slot == null) == (trail == start) }
  claim every at, link in @links { @ends_with(@first_link + at, link) }

pub fn Trails.new(memory: Store, marks: Marks, collection: Size, keeps_log: Bool) -> Trails {
  claim identical(result.memory, memory) and result.are_of(marks)

  first_link = if keeps_log { marks.visits.size } else { start + 1 }
  Trails {
    collection,
    first_link,
    memory: proof_only(memory),
    ends: proof_only(range_list(0, first_link).map(visit => marks.slot_at(visit))),
    last_references: proof_only(
      range_list(0, first_link).map(visit => marks.first_reference(visit))
    ),
    objects: proof_only(range_list(0, first_link).map(visit => marks.path_to(visit))),
  }
}

pub fn Trails.has_whole_log(self) -> Bool { @first_link > start + 1 }

// Takes what the paths will need from the collection, once they've all been added.
pub fn Trails.finish(take self, memory: Store, take marks: Marks) -> Frozen<Trails> {
  proved require identical(@memory, memory)
    and @are_of(marks)
    and marking.is_swept_by(memory, marks)
  claim result.is_finished() and identical(result.memory, memory)
  claim result.ends == @ends and result.last_references == @last_references
  claim result.objects == @objects

  (@types, @root_names) = (memory.types, memory.roots.keys())
  if @has_whole_log() { (@visits, @headers) = (marks.into_visits(), memory.headers) }
  Frozen.of(self)
}

// Adds a step to a trail. The index says which root it follows, or which cell of the last object.
pub fn Trails.extend(edit self, memory: Store, previous: Trail, index: u32, target: Slot) -> Trail {
  spec holder = (old self).end_of(previous)
  proved require identical(@memory, memory) and previous < @ends.size
  proved require target != null and memory.snapshot().target(holder, index) == target
  claim @continues(old self)
    and @end_of(result) == target
    and @last_reference(result) == Place { holder, index }
    and @objects_on(result) == (old self).objects_on(previous) + [target]

  type_number = memory.type_in(target).number
  @links.push(Link { previous, index, type_number, object: memory.object_in(target) })
  @ends = proof_only(@ends + [target])
  @last_references = proof_only(@last_references + [Place { holder, index }])
  @objects = proof_only(@objects + [@objects[previous] + [target]])
  @first_link + @links.size - 1
}

// The trails are numbered from the start, and each comes after the one that it continues.
pub fn Trails.count(self) -> Size { @first_link + @links.size }

// It's finished, and this is one of its trails other than the start.
pub spec fn Trails.has(self, trail: Int) -> Bool { @is_finished() and start < trail < @ends.size }

pub inline fn Trails.last_link(self, trail: Trail) -> Link {
  proved require @has(trail)
  claim @ends_with(trail, result) and @link_at(trail) == result

  if trail >= @first_link { return @links[trail - @first_link] }
  visit = @visits[trail]
  Link {
    previous: visit.via.holder,
    index: visit.via.index,
    type_number: @headers.type_number(visit.slot),
    object: store.object_in(@headers, visit.slot),
  }
}

// The trail that this one continues.
inline fn Trails.previous(self, trail: Trail) -> Trail {
  proved require @has(trail)
  claim result == @last_link(trail).previous

  if trail >= @first_link {
    @links[trail - @first_link].previous
  } else {
    @visits[trail].via.holder
  }
}

// The trails that have been stored so far for one route.
pub type KnownTrails { by_visit: List<Trail> = [] }

pub fn KnownTrails.new() -> KnownTrails { KnownTrails {} }

// An object that has no trail yet, and which cell of its holder leads to it.
data Missing { visit: VisitId, index: u32 }

// Stores the path that a route takes to an object.
pub inline fn Trails.add_route(
  edit self,
  memory: Store,
  marks: Marks,
  owners: Ownership,
  route: Route,
  edit known: KnownTrails,
  target: VisitId,
) -> Trail {
  proved require identical(@memory, memory)
    and marking.is_swept_by(memory, marks)
    and owners.is_of(marks)
  proved require known.are_in(self, marks, owners, route) and target < marks.visits.size
  claim @continues(old self)
    and known.are_in(self, marks, owners, route)
    and @leads_to(result, marks, route, target)
    and @goes_around(result, owners, route, target)

  known.by_visit.grow_to(marks.visits.size, start)

  var missing = List<Missing>(), visit = target
  while visit != roots_visit and known.by_visit[visit] == start {
    invariant visit < marks.visits.size and is_climb(missing, visit, marks, owners, route)

    via = owners.via(marks, route, visit)
    missing.push(Missing { visit, index: via.index })
    visit = via.holder
  }

  var trail = known.by_visit[visit]
  for at, next in reverse missing {
    invariant @leads_to(trail, marks, route, missing.get(at)?.visit else visit)
    invariant @goes_around(trail, owners, route, missing.get(at)?.visit else visit)
    invariant @continues(old self) and known.are_in(self, marks, owners, route)

    trail = @extend(memory, trail, next.index, marks.slot_of(next.visit))
    known.by_visit[next.visit] = trail
  }

  trail
}

// A path from a root to an object, as it was at the collection that reported it.
pub type Path { internal readonly trails: Frozen<Trails>, internal readonly trail: Trail }
  claim @trails.is_finished() and @trails.end_of(@trail) != null

pub fn path_of(trails: Frozen<Trails>, trail: Trail) -> Path {
  proved require trails.is_finished() and trails.end_of(trail) != null
  claim result.is_trail(trails, trail)

  Path { trails, trail }
}

internal spec fn Path.is_trail(self, trails: Trails, trail: Int) -> Bool {
  identical(@trails.value, trails)
    and @is_in(trails.memory)
    and @end() == trails.end_of(trail)
    and @last_reference() == trails.last_reference(trail)
    and @objects() == trails.objects_on(trail)
}

// Whether it was found in this heap.
internal spec fn Path.is_in(self, memory: Store) -> Bool { identical(@trails.memory, memory) }

// The slot that it ends at, and the reference that its last step follows.
internal spec fn Path.end(self) -> Slot { @trails.end_of(@trail) }

internal spec fn Path.last_reference(self) -> Place? { @trails.last_reference(@trail) }

// The slots that its steps lead to.
internal spec fn Path.objects(self) -> [Slot] { @trails.objects_on(@trail) }

// The same as `steps`.
pub spec fn Path.step_list(self) -> [Step] { @trails.steps_to(@trail) }

// The object that the path ends at.
pub fn Path.object(self) -> Object {
  claim result.slot == @end() and @trails.memory.holds(result)

  @trails.last_link(@trail).object
}

// From the first step to the last.
fn Path.links(self) -> List<Link> {
  claim every at, link in result { follows(link, holder_of(result, at), @trails.memory) }
  claim holder_of(result, result.size) == @end() and result == @trails.links_to(@trail)
  claim every link in result { @objects().has(link.object.slot) }
  claim if result.last() is some(link) {
    @last_reference() == Place { holder: holder_of(result, result.size - 1), index: link.index }
  }

  var links = List<Link>(), trail = @trail
  while trail != start {
    invariant every at, link in links {
      follows(link, links.get(at + 1)?.object.slot else @trails.end_of(trail), @trails.memory)
    }

    invariant @trails.links_to(@trail) == @trails.links_to(trail) + links.reversed()
    invariant @trails.objects_on(trail).is_prefix_of(@objects())
    invariant every link in links { @objects().has(link.object.slot) }
    invariant if links.first() is some(link) {
      link.object.slot == @end()
        and @last_reference() == Place {
          holder: links.get(1)?.object.slot else @trails.end_of(trail),
          index: link.index,
        }
    } else {
      trail == @trail
    }

    link = @trails.last_link(trail)
    links.push(link)
    trail = link.previous
  }

  links.reverse()
  links
}

// The first step follows a root, and each of the others follows a field or an item.
pub fn Path.steps(self) -> List<Step> {
  spec memory = @trails.memory
  claim result == @step_list()
  claim can_follow(result, memory) and holder_before(result, result.size) == @end()
  claim every step in result { @objects().has(step.object.slot) }
  claim if result.last() is some(step) {
    @last_reference() is some(place)
      and place.holder == holder_before(result, result.size - 1)
      and every index: Int {
        is_label_of(step.label, memory, place.holder, index) == (index == place.index)
      }
  }

  links = @links()
  steps = List.filled_by(links.size, at => Step {
    label: @trails.label(links, at),
    object: links[at].object,
    type_name: @trails.types.key_at(links[at].type_number),
  })

  prove every at, step in steps {
    look_up(step.label, memory, holder_of(links, at)) == step.object and every index: Int {
      is_label_of(step.label, memory, holder_of(links, at), index) == (index == links[at].index)
    }
  } by {
    label_is_unambiguous(step.label, memory, holder_of(links, at), links[at].index)
  }

  steps
}

// Whether each step's label leads from the object before it to its own, which has that type.
pub spec fn can_follow(steps: [Step], memory: Store) -> Bool {
  every at, step in steps {
    look_up(step.label, memory, holder_before(steps, at)) == step.object
      and memory.holds(step.object)
      and memory.type_entry(step.object.slot)?.key == step.type_name
  }
}

// It's null before the first step.
pub spec fn holder_before(steps: [Step], at: Int) -> Slot {
  steps.get(at - 1)?.object.slot else null
}

// What looking the label up in an object finds, or in the roots if the holder is null.
pub spec fn look_up(label: Label, memory: Store, holder: Slot) -> Object? {
  if (holder == null) != (label is :root(_)) { return none }
  match label {
    :root(name) => store.handle_in(memory.headers, try memory.roots.get(name))
    :field(name) => memory.cell(holder, try memory.field_names(holder).find(name))
    :item(index) => memory.cell(holder, memory.field_names(holder).size + index)
  }
}

fn Trails.label(self, links: [Link], at: Size) -> Label {
  claim if @is_finished()
      and (every k, link in links { follows(link, holder_of(links, k), @memory) }) {
    links.get(at) is some(link) and is_label_of(result, @memory, holder_of(links, at), link.index)
  }

  @label_of(Cell { holder_type: links.get(at - 1)?.type_number, index: links[at].index })
}

// Which cell of which type a step follows, or which root if it has no holder.
data Cell { holder_type: u32?, index: u32 }

fn Trails.label_of(self, cell: Cell) -> Label {
  index = cell.index
  fields = @types.value_at(cell.holder_type else return :root(@root_names[index]))
  if index < fields.size { :field(fields[index]) } else { :item(index - fields.size) }
}

// It copies no name, since a run through several types asks at each step.
inline fn Trails.has_label(self, cell: Cell, label: Label) -> Bool {
  claim result == (@label_of(cell) == label)

  if label is :field(name) and cell.holder_type is some(holder) {
    fields = @types.value_at(holder)
    return cell.index < fields.size and fields[cell.index] == name
  }

  @label_of(cell) == label
}

inline fn Trails.last_cell(self, trail: Trail) -> Cell {
  proved require @has(trail)

  link = @last_link(trail)
  Cell {
    holder_type: if link.previous == start { none } else { @last_link(link.previous).type_number },
    index: link.index,
  }
}

// The trail that ends at each step, from the last step to the first. It's much quicker than
// `links`, which matters as one report's text can go through 400 paths of millions of steps.
fn Path.steps_back(self) -> List<Trail> {
  claim every trail in result { @trails.has(trail) }

  var steps = List<Trail>(), trail = @trail
  while trail != start {
    steps.push(trail)
    trail = @trails.previous(trail)
  }

  steps
}

// A label that's repeated this often is written once, with a count.
const shortest_run = 4

// Writes the piece that these steps begin with, which is a label or a run with its count, and
// returns how many steps that covers. They may go either way along their path.
fn Trails.write_piece(self, steps: [Trail], edit text: Text) -> Size {
  proved require every trail in steps { @has(trail) }

  var cell = @last_cell(steps[0]), run = 1
  label = @label_of(cell)
  while steps.get(run) is some(trail) {
    next = @last_cell(trail)
    if next != cell and not @has_label(next, label) { break }
    cell = next
    run += 1
  }

  if run < shortest_run {
    text.add("{label}")
    return 1
  }

  text.add("({label} x{run})")
  run
}

fn Trails.whole_text(self, take steps_back: List<Trail>) -> Text {
  proved require every trail in steps_back { @has(trail) }

  steps_back.reverse()
  var text = "", at = 0
  while at < steps_back.size { at += @write_piece(steps_back[at..], edit text) }
  text
}

// Reads as an expression would, such as cache.buckets[3](.next x40).value.
pub Path is Shown {
  fn text(self) -> Text { @trails.whole_text(@steps_back()) }
}

// A shortened path has this many pieces at each end.
const end_size = 20

// The text of up to `end_size` pieces that these steps begin with, and how many steps they cover.
fn Trails.first_pieces(self, steps: [Trail]) -> (List<Text>, Size) {
  proved require every trail in steps { @has(trail) }

  var pieces = List<Text>(), at = 0
  while pieces.size < end_size and at < steps.size {
    var piece = ""
    at += @write_piece(steps[at..], edit piece)
    pieces.push(piece)
  }

  (pieces, at)
}

// The path as a report shows it, with a count of steps in place of the middle of a long one.
internal fn Path.shortened(self) -> Text {
  var steps = @steps_back()
  if steps.size <= 2 * end_size { return @trails.whole_text(steps) }
  (last, last_count) = @trails.first_pieces(steps)
  steps.reverse()
  (first, first_count) = @trails.first_pieces(steps[..steps.size - last_count])
  left_out = steps.size - first_count - last_count
  middle = if left_out == 0 { "" } else { "({counted(left_out, "more step")})" }
  first.join("") + middle + last.reversed().join("")
}
