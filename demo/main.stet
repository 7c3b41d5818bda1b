// A program that uses the package. A server keeps its sessions in a pool, and a forgotten listener
// holds on to one of them. One collection shows the leak from four sides.
import heapcheck { ObjectHeap }

fn main() {
  var heap = ObjectHeap.new()
  pool_type = heap.define_type("Pool", [])
  session_type = heap.define_type("Session", ["buffer"])
  buffer_type = heap.define_type("Buffer", [])
  listener_type = heap.define_type("Listener", ["session"])
  buffer = heap.field(session_type, "buffer")

  pool = heap.allocate(pool_type, items: 2)
  heap.set_root("pool", pool)
  heap.assert_at_most(2, of: session_type)

  first = heap.allocate(session_type)
  second = heap.allocate(session_type)
  for index, session in [first, second] {
    heap.set_item(pool, index, session)
    heap.set(session, buffer, heap.allocate(buffer_type))
    heap.assert_owned(session, owner: pool)
  }

  Console.print("At the start: {heap.collect()}")

  // Here's the bug: nothing removes this listener when its session closes.
  listener = heap.allocate(listener_type)
  heap.set(listener, heap.field(listener_type, "session"), second)
  heap.set_root("on_timeout", listener)

  // The second session closes, and a third takes over its place and its buffer.
  third = heap.allocate(session_type)
  reused = heap.get(second, buffer) else panic("every session has a buffer")
  heap.set(third, buffer, reused)
  heap.set_item(pool, 1, third)
  heap.assert_dead(second)
  heap.assert_unshared(reused)
  Console.print("\nWith the listener: {heap.collect()}")

  heap.set_root("on_timeout", none)
  Console.print("\nWithout it: {heap.collect()}")
}
