# heapcheck
A garbage collector for a simulated heap, which checks your assertions about that heap as it marks. Say that an object should be dead, unshared or reachable only through its owner, or that a type has few instances. Each failure comes back with paths from the roots, labeled with field names.

Add it to a program with `stet add DIR scope/heapcheck`, where DIR is this folder.

```stet
import scope/heapcheck { ObjectHeap }

fn main() {
  var heap = ObjectHeap.new()
  node = heap.define_type("Node", ["next"])
  next = heap.field(node, "next")

  queue = heap.allocate(node)
  job = heap.allocate(node)
  heap.set_root("queue", queue)
  heap.set(queue, next, job)
  heap.assert_owned(job, owner: queue)

  worker = heap.allocate(node)
  heap.set_root("worker", worker)
  heap.set(worker, next, job)  // The job can now be reached around its queue.

  Console.print("{heap.collect()}")
}
```
```text
3 live, 0 freed, 1 assertion failed
Node#2 can be reached without passing its owner, Node#1:
  worker.next
```
demo/main.stet is a longer example, with all four kinds of assertion.

## The heap
| Call | What it does |
|-|-|
| `define_type(name, field_names)` | Declares a type. Each field holds a reference or none. |
| `allocate(type, items: n)` | Makes an object, with `n` numbered items besides its fields. There are none by default. |
| `field(type, name)`, `get`, `set` | Look a field up once, and then read and write it. |
| `item`, `set_item`, `item_count` | The same for items. |
| `root(name)`, `set_root(name, object)` | Read and write a named root. Setting it to none removes it. |
| `has(object)`, `type_of(object)`, `object_count()` | Say what's in the heap. |
| `collect()` | Frees what the roots don't lead to, checks the assertions, and returns a `Report`. Nothing else frees an object. |

An `Object` is a handle that keeps nothing alive, and can be a Map's key if you want to attach data to it. Once its object is freed, a call that needs that object fails with `Misuse`. Use a handle only with the heap that it came from. A heap holds about 2^32 objects, and at least as many references.

## Assertions
| Call | It fails if | The failure's paths |
|-|-|-|
| `assert_dead(object)` | A root leads to the object | One to the object |
| `assert_unshared(object)` | It has two references from roots or live objects | Two, which end in different references |
| `assert_owned(object, owner)` | It can be reached without passing through the owner | One that avoids the owner |
| `assert_at_most(limit, of: type)` | More than that many survive | One to each instance |

Every collection checks an assertion until its object is freed, or you pass the id that it returned to `withdraw`. Owners can nest and overlap in any way.

A report's `failures` each have that `id`, the `assertion`, a `message` and the `paths`. A path prints as `cache.buckets[3](.next x40).value`, and its `steps()` give each label, object and type name.

## What it costs
Marking scans each live object once, and takes one owner's part of the heap at a time. An object that one part shares with another, and that can't be reached without some owner, is scanned once more, along with what it leads to. The report's `rescanned_count` counts those. Paths share their beginnings, so a million failures in one linked list take linear time and memory.

A part is quickest to mark if it's a tree that nothing else points into. Where there are many of those, they're marked on several cores. They may be scanned a second time, if one turns out not to be such a tree, or a broken limit needs paths into them. `rescanned_count` leaves that out, and no object is scanned a third time. The answers are the same on any number of cores.

test/soak.stet keeps a million objects and as many assertions alive, and replaces a tenth of them before each of 50 collections. These are its times and peak memory, on a shared machine whose times drift by a third:

| Run | Before tuning | Four cores | One core |
|-|-:|-:|-:|
| Every assertion holds | 12.4 s, 99 MB | 1.9 s, 49 MB | 2.4 s, 44 MB |
| Sessions leak, and each report has 200,000 paths | 17.1 s, 127 MB | 2.4 s, 62 MB | 2.7 s, 58 MB |

These are one collection's times for a million objects that are scattered in memory, from test/scale.stet:

| Heap | No assertions | With them |
|-|-:|-:|
| A tree, with each node asserted to be unshared | 35 ms | 35 ms |
| A thousand containers, each owning a thousand objects | 50 ms | 110 ms |
| A tree in which each node owns its children | 50 ms | 30 ms |
| Two owners that share the whole heap, so that it's all scanned again | 50 ms | 290 ms |
| A linked list in which a million ownership assertions fail | 130 ms | 1,100 ms |

An object's first assertion of sharing or ownership is the cheap one. Any others, and any that has failed, are judged one at a time. A report whose broken limits name over an eighth of the heap keeps a record of the whole collection, roughly 20 bytes an object, for as long as you keep one of its paths.

## What's proved, and what's tested
These are proved:
- The calls that make or withdraw an assertion change no object, reference or root.
- If `has` says that an object is gone, then reading or writing its fields and items is refused, and so is storing a reference to it. A write that's refused changes nothing.

The collector itself is only tested. On random heaps it's compared with a plain model, which checks which objects survive and what they hold, that a freed one's handle stays stale, and exactly which assertions fail. The model also follows every reported path by its labels. It's also compared with the package as it was before tuning, in tests/plain, and has to give the same numbers, messages and paths. test/soak.stet checks its reports against a checksum of that version's. The search for a way around an owner is tried on every graph of up to five nodes, and on larger random ones. test/scale.stet checks `rescanned_count` in large heaps, but no test counts the second scans of trees. Indexes and sums are checked at run time.
