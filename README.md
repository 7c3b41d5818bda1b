# heapcheck
A test can easily check a value, but it can rarely check who still holds that value. This Stet package gives you a simulated heap, with a garbage collector that checks your assertions as it marks. You can say that an object should be dead, unshared or reachable only through its owner, or that a type has few instances. Each failure comes back with paths from the roots, labeled with field names.

## Checking a heap
Add the package to a program with `stet add DIR scope/heapcheck`, where DIR is this folder. Then put this in src/main.stet, and run it with `stet run src/main.stet`.
```stet
import scope/heapcheck { ObjectHeap }

fn main() {
  var heap = ObjectHeap.new()
  node = heap.define_type("Node", ["next"])
  next = heap.field(node, "next")

  queue = heap.allocate(node)
  job = heap.allocate(node)
  heap.set_root("queue", queue)
  heap.set(queue, next, job)
  heap.assert_owned(job, owner: queue)

  worker = heap.allocate(node)
  heap.set_root("worker", worker)
  heap.set(worker, next, job)  // The job can now be reached around its queue.

  Console.print("{heap.collect()}")
}
```
```text
3 live, 0 freed, 1 assertion failed
Node#2 can be reached without passing its owner, Node#1:
  worker.next
```
An object can also have numbered items, as an array does, which you ask for with `allocate(type, items: n)`. Only `collect` frees objects. It keeps those that a root leads to, and returns a report of the assertions that are false of them.

| Assertion | It fails if | Its failure shows |
|-|-|-|
| `assert_dead(object)` | A root leads to the object. | One path to the object |
| `assert_unshared(object)` | It has two references from roots or live objects. | Two paths, which end in different references |
| `assert_owned(object, owner)` | It can be reached without passing through the owner, or has outlived the owner. | One path that avoids the owner |
| `assert_at_most(limit, of: type)` | More than that many instances survive. | One path to each instance |

Every collection checks an assertion until its object is freed, or until you pass the id that it returned to `withdraw`. demo/main.stet uses all four kinds, heapcheck.stet describes every call, and NOTES.md has the exact rules for paths, names and summaries.

## Using a report
A report's `failures` each have a `message` and their `paths`. One large leak can break a million assertions, so a report has three calls that help:
- `summary()` groups the failures by what holds their objects, so that a large leak doesn't hide a small one.
- `new_since(earlier)` returns a report without the failures that an earlier report had. In a loop, keep each whole report as the next `earlier`, and not this answer.
- `require_no_failures()` is for tests. If the report has a failure, the call fails with the text of its summary.

```stet
import scope/heapcheck { ObjectHeap }

test "a closed session is let go, though an older one has leaked" {
  var heap = ObjectHeap.new()
  session_type = heap.define_type("Session", [])
  leaked = heap.allocate(session_type)
  heap.set_root("cache", leaked)
  heap.assert_dead(leaked)
  earlier = heap.collect()

  session = heap.allocate(session_type)
  heap.set_root("current", session)
  heap.set_root("current", none)  // Without this, the test fails at its last line.
  heap.assert_dead(session)
  heap.collect().new_since(earlier).require_no_failures()
}
```
**Don't write `expect report.failures.is_empty()`.** When that's false, `stet test` prints the collection's private records for every path, and a large leak makes the test inconclusive. The same goes for any value or failure that holds a report, a summary or a path. Use `require_no_failures`, or compare a size or a text.

## What to watch for
- Handles, ids and reports are only for the heap that gave them, and mixing heaps isn't always refused. Another heap's id may silently withdraw one of this heap's assertions, and its report may hide a failure from `new_since` or make a summary panic.
- A copy of a heap is another heap, even one that you save and go back to. Only the handles, ids and reports from before the copy are good in both.
- A report's text leaves out the middle of a long path, so two different paths can read the same. A path that you print by itself is whole.
- `new_since` takes a broken limit with the same count for old, even if the instances differ. The same goes for an object's outliving a second owner.
- A summary panics on a failure whose `paths` you have emptied.

## What it costs
On four cores, a collection of a million objects takes from tens of milliseconds, when each owner's objects form a tree, to about a second, when a million assertions fail or a million references cross between owners. A summary or a comparison of a million failures takes about half a second. The scripts in test/ print these times for your machine.
- A collection's time goes by the most objects that the heap has ever held.
- Each report that has a failure keeps its own copy of all type, field and root names.
- Keeping one failure keeps all of its collection's paths in memory.
- Printing a shortened path still takes a walk along all of it.

Your program's first `stet prove` proves some of this package's claims again, which takes a minute or so.

## What's proved
These hold of every heap, for calls that return:
- A collection keeps exactly the objects that a root leads to, and leaves them and the roots as they were. No other call frees an object, and making or withdrawing an assertion changes no object or root.
- Each assertion fails exactly when it's false of the survivors, and its failure has the right `way`. Failures come in the order that their assertions were made.
- An assertion stands until it's withdrawn or its object is freed, and never passes to another object. One heap never gives out the same id twice.
- Each path's `steps()` can be followed by their labels in the heap that the collection left, and a failure has the paths that the table above says.
- A freed object's handle never becomes good again, and storing it, or reading or writing its fields and items, is refused. A new object holds nothing, a write changes only the field, item or root that it names, and a refused write changes nothing.
- A good call is accepted. Defining a type, allocating, asserting, and using a field, an item or a root are refused only for something that isn't there, a name that's used twice, an object that would own itself or a full heap.
- A summary depends only on its report. Each failure is in exactly one group, and each instance of a limit group's first failure is under exactly one shape.
- In a report as `collect` or `new_since` gave it, a group's own failures all failed in the same way, about the same type. Their paths have the same shape, unless they're limits, and so do the paths under each of a limit's shapes.
- `new_since` leaves a failure out exactly when the earlier report has one with the same message, about the same object, and the same owner if it was reached around one. It keeps the rest of the report as it was, and depends only on the two reports.
- `require_no_failures` succeeds exactly when the report has no failure.

## What's only tested
- All text is only tested, including messages, refusals, the quoting of names and the shortening of paths. So it's also only tested that `new_since` tells apart two limits, two counts of one limit, or two kinds of assertion about one object.
- It's only tested that no object is scanned more than twice, and so are all times and uses of memory.
- It's only tested that a summary always puts like failures together, orders its lists rightly, and puts the right failures behind others, so that an unrelated leak can't hide there.
- It's only tested which `Misuse` a refused call fails with, and that what came from before a copy is good in both heaps.
- It's only tested that a call neither panics nor runs forever. Indexes, sums and a few inner rules are checked on every call, which panics if one is wrong. One of those is that the search for a way around an owner has under 2^32 - 1 objects and references to look through.

The tests compare random heaps, some with over 65,000 objects, with a slow model that's written from the spec, and with a plain version of the package in tests/plain. Summaries and `new_since` have models of their own. To run every check, use `stet prove --thorough` and then `stet test --thorough --scripts`.
