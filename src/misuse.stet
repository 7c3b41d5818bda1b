// The ways that a call can be refused, and what each refusal says.

import ./slots { capacity }
import ./wording { name_in_message }

// Why a call was refused. A refused call changes nothing.
pub type Misuse =
  | freed_object
  | unknown_type
  | duplicate_name(Text)
  | no_such_field(Text)
  | field_of_another_type
  | no_such_item(Int)
  | owns_itself
  | heap_full

pub Misuse is Shown {
  fn text(self) -> Text {
    match self {
      :freed_object => "the object has been freed, or is from another heap"
      :unknown_type => "the type is from another heap"
      :duplicate_name(name) => "the name {name_in_message(name)} is used twice"
      :no_such_field(name) => "the type has no field named {name_in_message(name)}"
      :field_of_another_type => "the field belongs to a type other than the object's"
      :no_such_item(index) => "the object has no item {index}"
      :owns_itself => "an object can't be its own owner"
      :heap_full => "a heap holds at most {capacity} objects, and as many references"
    }
  }
}
