part of paths

spec fn holder_of(links: [Link], at: Int) -> Slot { links.get(at - 1)?.object.slot else null }

// The step that a link takes, after the link to its holder.
pub spec fn step_of(trails: Trails, holder: Link?, link: Link) -> Step {
  label: Label = if holder is some(before) {
    fields = trails.types.entry_list().get(before.type_number)?.value else []
    if link.index < fields.size {
      :field(fields[link.index])
    } else {
      :item(link.index - fields.size)
    }
  } else {
    :root(trails.root_names.get(link.index) else "")
  }

  Step {
    label,
    object: link.object,
    type_name: trails.types.entry_list().get(link.type_number)?.key else "",
  }
}

pub spec fn steps_to(trails: Trails, trail: Size) -> [Step] {
  links = trails.links_to(trail)
  range_list(0, links.size).map(at => step_of(trails, links.get(at - 1), links[at]))
}

// The label is the name of this cell of the holder, or of this root.
spec fn is_label_of(label: Label, memory: Store, holder: Slot, index: Int) -> Bool {
  match label {
    :root(name) => holder == null and memory.roots.entry_list().get(index)?.key == name
    :field(name) => holder != null and memory.field_names(holder).get(index) == name
    :item(item) => holder != null and index == memory.field_names(holder).size + item
  }
}

// No name stands for two references, so following a label comes to the cell that it was made for.
proof fn label_is_unambiguous(label: Label, memory: Store, holder: Slot, index: Int) {
  spec slot = memory.snapshot().target(holder, index)

  require is_label_of(label, memory, holder, index), slot != null

  claim look_up(label, memory, holder) == store.handle_in(memory.headers, slot)
  claim every other: Int {
    if is_label_of(label, memory, holder, other) { other == index }
  }
}
