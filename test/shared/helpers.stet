// What the scripts in test/ have in common.

import heapcheck { Object, ObjectHeap, Type }

pub const million = 1_000_000

// This leaves room for a busy machine. The quadratic time that it's there to catch would be over a
// minute.
const time_limit = 20s

data WrongAnswer { scene: Text, shown: Text? = none }
data TooSlow { scene: Text }

pub fn verify(is_right: Bool, scene: Str) {
  if not is_right { fail WrongAnswer { scene } }
}

pub fn verify_lines(shown: [Str], expected: [Str], scene: Str) {
  if shown != expected { fail WrongAnswer { scene, shown: shown.join("\n") } }
}

// Prints how long the work took, and fails if that's over the limit.
pub fn timed<T>(scene: Str, work: fn() -> T) -> T {
  start = Clock.monotonic()
  answer = work()
  time = Clock.monotonic() - start
  Console.print("{scene}: {time.ms()} ms")
  if time > time_limit { fail TooSlow { scene } }
  answer
}

// Links new objects of these types in order, by their fields `next`, from the root `list`.
pub fn make_list(edit heap: ObjectHeap, types: [Type]) -> List<Object> {
  nodes = types.map(of => heap.allocate(of))
  heap.set_root("list", nodes[0])
  for at in 1..nodes.size {
    heap.set(nodes[at - 1], heap.field(types[at - 1], "next"), nodes[at])
  }

  nodes
}
