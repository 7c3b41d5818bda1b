// What each failure says.

import ./assertions { Assertion }
import ./report { Way }
import ./store { Object, Store, Type }
import ./wording { counted, name_in_message, needs_quotes_in_message }

// The names of a heap's types that need quotes, by number, so that a million failures don't each
// test one.
pub type QuotedNames { by_type: Map<u32, Text> = Map() }

pub fn QuotedNames.new() -> QuotedNames { QuotedNames {} }

pub fn QuotedNames.note(edit self, of: Type, name: Str) {
  if needs_quotes_in_message(name) { @by_type[of.number] = name_in_message(name) }
}

// Writes the messages about the heap that a collection has left.
pub data Messages { memory: read Store, quoted_names: read QuotedNames }

pub fn Messages.of_failure(self, assertion: Assertion, way: Way) -> Text {
  match assertion {
    :dead(object) => "{@object_name(object)} should be dead, but is still reachable"
    :unshared(object) =>
      "{@object_name(object)} should have one reference to it, but has at least two"
    :owned(object, _) if way is :outlived_owner => "{@object_name(object)} has outlived its owner"
    :owned(object, owner) =>
      "{@object_name(object)} can be reached without passing its owner, {@object_name(owner)}"
    :at_most(of, limit) => {
      allowed = counted(limit, "instance")
      "{@type_name(of)} should have at most {allowed}, but has {@memory.instance_count(of)}"
    }
  }
}

// A live object's name, such as Node#7.
fn Messages.object_name(self, object: Object) -> Text {
  "{@type_name(@memory.type_in(object.slot))}#{object.slot}"
}

fn Messages.type_name(self, of: Type) -> Str {
  if @quoted_names.by_type.get(of.number) is some(quoted) { return quoted }
  @memory.types.key_at(of.number)
}
