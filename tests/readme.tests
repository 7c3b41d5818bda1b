// README.md's examples, with what it says that they print.

import heapcheck { ObjectHeap }

test "a job can be reached around its queue" {
  var heap = ObjectHeap.new()
  node = heap.define_type("Node", ["next"])
  next = heap.field(node, "next")

  queue = heap.allocate(node)
  job = heap.allocate(node)
  heap.set_root("queue", queue)
  heap.set(queue, next, job)
  heap.assert_owned(job, owner: queue)

  worker = heap.allocate(node)
  heap.set_root("worker", worker)
  heap.set(worker, next, job)

  expect "{heap.collect()}" == """
    3 live, 0 freed, 1 assertion failed
    Node#2 can be reached without passing its owner, Node#1:
      worker.next
    """
}

test "a closed session is let go, though an older one has leaked" {
  var heap = ObjectHeap.new()
  session_type = heap.define_type("Session", [])
  leaked = heap.allocate(session_type)
  heap.set_root("cache", leaked)
  heap.assert_dead(leaked)
  earlier = heap.collect()

  session = heap.allocate(session_type)
  heap.set_root("current", session)
  heap.set_root("current", none)
  heap.assert_dead(session)
  heap.collect().new_since(earlier).require_no_failures()
}
