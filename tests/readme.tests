// README.md's examples, with what it says that they print.

import heapcheck { ObjectHeap }

test "a job can be reached around its queue" {
  var heap = ObjectHeap.new()
  node = heap.define_type("Node", ["next"])
  next = heap.field(node, "next")

  queue = heap.allocate(node)
  job = heap.allocate(node)
  heap.set_root("queue", queue)
  heap.set(queue, next, job)
  heap.assert_owned(job, owner: queue)

  worker = heap.allocate(node)
  heap.set_root("worker", worker)
  heap.set(worker, next, job)

  expect "{heap.collect()}" == """
    3 live, 0 freed, 1 assertion failed
    Node#2 can be reached without passing its owner, Node#1:
      worker.next
    """
}
