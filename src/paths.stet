// Paths from a root to an object. A path is only a place among its collection's trails, and its
// steps are read when they're asked for.

part proofs/paths

import ./cells { Place }
import ./labels { Label, RawLabel }
import ./path_text
import ./slots { Slot, null }
import ./store { Object, Store }
import ./trails { Link, Trail, Trails, follows, start }

// A reference, and the object that it leads to.
pub data Step { label: Label, object: Object, type_name: Text }

// A path from a root to an object, as it was at the collection that reported it.
pub type Path { internal readonly trails: Frozen<Trails>, internal readonly trail: Trail }
  claim @trails.is_finished() and @trails.end_of(@trail) != null

pub fn path_of(trails: Frozen<Trails>, trail: Trail) -> Path {
  proved require trails.is_finished() and trails.end_of(trail) != null
  claim result.is_trail(trails, trail)

  Path { trails, trail }
}

internal spec fn Path.is_trail(self, trails: Trails, trail: Int) -> Bool {
  identical(@trails.value, trails)
    and @is_in(trails.memory)
    and @end() == trails.end_of(trail)
    and @last_reference() == trails.last_reference(trail)
    and @objects() == trails.objects_on(trail)
}

// Whether it was found in this heap.
internal spec fn Path.is_in(self, memory: Store) -> Bool { identical(@trails.memory, memory) }

// The slot that it ends at, and the reference that its last step follows.
internal spec fn Path.end(self) -> Slot { @trails.end_of(@trail) }

internal spec fn Path.last_reference(self) -> Place? { @trails.last_reference(@trail) }

// The slots that its steps lead to.
internal spec fn Path.objects(self) -> [Slot] { @trails.objects_on(@trail) }

// The same as `steps`.
pub spec fn Path.step_list(self) -> [Step] { steps_to(@trails, @trail) }

// The object that the path ends at.
pub fn Path.object(self) -> Object {
  claim result.slot == @end() and @trails.memory.holds(result)

  @trails.last_link(@trail).object
}

// From the first step to the last.
fn Path.links(self) -> List<Link> {
  claim every at, link in result { follows(link, holder_of(result, at), @trails.memory) }
  claim holder_of(result, result.size) == @end() and result == @trails.links_to(@trail)
  claim every link in result { @objects().has(link.object.slot) }
  claim if result.last() is some(link) {
    @last_reference() == Place { holder: holder_of(result, result.size - 1), index: link.index }
  }

  var links = List<Link>(), trail = @trail
  while trail != start {
    invariant every at, link in links {
      follows(link, links.get(at + 1)?.object.slot else @trails.end_of(trail), @trails.memory)
    }

    invariant @trails.links_to(@trail) == @trails.links_to(trail) + links.reversed()
    invariant @trails.objects_on(trail).is_prefix_of(@objects())
    invariant every link in links { @objects().has(link.object.slot) }
    invariant if links.first() is some(link) {
      link.object.slot == @end()
        and @last_reference() == Place {
          holder: links.get(1)?.object.slot else @trails.end_of(trail),
          index: link.index,
        }
    } else {
      trail == @trail
    }

    link = @trails.last_link(trail)
    links.push(link)
    trail = link.previous
  }

  links.reverse()
  links
}

// The first step follows a root, and each of the others follows a field or an item.
pub fn Path.steps(self) -> List<Step> {
  spec memory = @trails.memory
  claim result == @step_list()
  claim can_follow(result, memory) and holder_before(result, result.size) == @end()
  claim every step in result { @objects().has(step.object.slot) }
  claim if result.last() is some(step) {
    @last_reference() is some(place)
      and place.holder == holder_before(result, result.size - 1)
      and every index: Int {
        is_label_of(step.label, memory, place.holder, index) == (index == place.index)
      }
  }

  links = @links()
  steps = List.filled_by(links.size, at => Step {
    label: label_at(@trails, links, at),
    object: links[at].object,
    type_name: @trails.types.key_at(links[at].type_number),
  })

  prove every at, step in steps {
    look_up(step.label, memory, holder_of(links, at)) == step.object and every index: Int {
      is_label_of(step.label, memory, holder_of(links, at), index) == (index == links[at].index)
    }
  } by {
    label_is_unambiguous(step.label, memory, holder_of(links, at), links[at].index)
  }

  steps
}

// Whether each step's label leads from the object before it to its own, which has that type.
pub spec fn can_follow(steps: [Step], memory: Store) -> Bool {
  every at, step in steps {
    look_up(step.label, memory, holder_before(steps, at)) == step.object
      and memory.holds(step.object)
      and memory.type_entry(step.object.slot)?.key == step.type_name
  }
}

// It's null before the first step.
pub spec fn holder_before(steps: [Step], at: Int) -> Slot {
  steps.get(at - 1)?.object.slot else null
}

// What looking the label up in an object finds, or in the roots if the holder is null.
pub spec fn look_up(label: Label, memory: Store, holder: Slot) -> Object? {
  if (holder == null) != (label is :root(_)) { return none }
  match label {
    :root(name) => store.handle_in(memory.headers, try memory.roots.get(name))
    :field(name) => memory.cell(holder, try memory.field_names(holder).find(name))
    :item(index) => memory.cell(holder, memory.field_names(holder).size + index)
  }
}

fn label_at(trails: Trails, links: [Link], at: Size) -> Label {
  claim if trails.is_finished()
      and (every k, link in links { follows(link, holder_of(links, k), trails.memory) }) {
    links.get(at) is some(link)
      and is_label_of(result, trails.memory, holder_of(links, at), link.index)
  }

  RawLabel { holder_type: links.get(at - 1)?.type_number, index: links[at].index }.named(trails)
}

pub Path is Shown {
  fn text(self) -> Text { path_text.whole(self) }
}
