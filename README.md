# heapcheck
A garbage collector for a simulated heap, which checks your assertions about that heap as it marks. Say that an object should be dead, unshared or reachable only through its owner, or that a type has few instances. Each failure comes back with paths from the roots, labeled with field names.

Add it to a program with `stet add DIR scope/heapcheck`, where DIR is this folder. Your program's first `stet prove` then proves some of this package's claims again, which takes a minute or so.

```stet
import scope/heapcheck { ObjectHeap }

fn main() {
  var heap = ObjectHeap.new()
  node = heap.define_type("Node", ["next"])
  next = heap.field(node, "next")

  queue = heap.allocate(node)
  job = heap.allocate(node)
  heap.set_root("queue", queue)
  heap.set(queue, next, job)
  heap.assert_owned(job, owner: queue)

  worker = heap.allocate(node)
  heap.set_root("worker", worker)
  heap.set(worker, next, job)  // The job can now be reached around its queue.

  Console.print("{heap.collect()}")
}
```
```text
3 live, 0 freed, 1 assertion failed
Node#2 can be reached without passing its owner, Node#1:
  worker.next
```
demo/main.stet is a longer example, with all four kinds of assertion.

## The heap
| Call | What it does |
|-|-|
| `define_type(name, field_names)` | Declares a type. Each field holds a reference or none. |
| `allocate(type, items: n)` | Makes an object, with `n` numbered items besides its fields. There are none by default. |
| `field(type, name)`, `get`, `set` | Look a field up once, and then read and write it. |
| `item`, `set_item`, `item_count` | The same for items. |
| `root(name)`, `set_root(name, object)` | Read and write a named root. Setting it to none removes it. |
| `has(object)`, `type_of(object)`, `object_count()` | Say what's in the heap. |
| `collect()` | Frees what the roots don't lead to, checks the assertions, and returns a `Report`. Nothing else frees an object. |

An `Object` is a handle that keeps nothing alive, and can be a Map's key if you want to attach data to it. Once its object is freed, a call that needs that object fails with `Misuse`. Use a handle only with the heap that it came from, since another heap may take it for one of its own. A heap holds about 2^32 objects, and at least as many references.

**A copy of a heap is another heap.** That includes one that you save, as in `saved = heap`, and go back to later. Handles, ids and reports from before the copy are good in both. Later ones are only for the heap that gave them, and the package doesn't tell them apart. So if you compare or join a later report of each, one heap's leak can hide the other's.

## Assertions
| Call | It fails if | The failure's paths |
|-|-|-|
| `assert_dead(object)` | A root leads to the object | One to the object |
| `assert_unshared(object)` | It has two references from roots or live objects | Two, which end in different references |
| `assert_owned(object, owner)` | It can be reached without passing through the owner | One that avoids the owner |
| `assert_at_most(limit, of: type)` | More than that many survive | One to each instance |

Every collection checks an assertion until its object is freed, or you pass the id that it returned to `withdraw`. Owners can nest and overlap in any way. Give `withdraw` only this heap's ids. **Another heap's id may silently withdraw one of this heap's assertions,** and a copy counts as another heap.

A report's `failures` each have that `id`, the `assertion`, the `way` that it failed, a `message` and the `paths`. A path prints as `cache.buckets[3](.next x40).value`, and its `steps()` give each label, object and type name. A name that's empty, or has any of `.[]()"` or anything but visible ASCII, prints as a JSON string, so the root `"stack[0]"` isn't taken for an item of `stack`.

A path's *pieces* are its root, each label that's written out, and each run of four or more that's written with a count, such as `(.next x40)`. In the text of a failure, a report, a group or a summary, a path of over 40 pieces shows only its first 20 and its last 20. Between them is `(1 more step)` or `(N more steps)`, which counts steps and not pieces. So two paths that differ only in their middles can read the same. A path that you print by itself is whole, and so are its `steps()`.

A message or a refusal has its own rule. There a name prints as a JSON string if it's empty, begins or ends with a space, or has a `"` or anything but visible ASCII and the space, so `Map<K, V>` stays bare. A step's `type_name`, and the name inside a `Misuse`, are as you gave them. In a message as in a path, a quoted name also escapes U+0085, U+2028 and U+2029, as in `\u2028`. Every number is written in plain digits, as in `2500 instances`.

## In a test
`report.require_no_failures()` succeeds if the report has no failure. Otherwise it fails with `AssertionsFailed`, whose text is that of the report's summary.
```stet
import scope/heapcheck { ObjectHeap }

test "a closed session is let go" {
  var heap = ObjectHeap.new()
  session = heap.allocate(heap.define_type("Session", []))
  heap.set_root("current", session)

  heap.set_root("current", none)  // Without this, the test fails at its last line.
  heap.assert_dead(session)
  heap.collect().require_no_failures()
}
```
`stet test` shows the summary as a quoted string. If that's long, it names a file that has all of it.

**Don't write `expect report.failures.is_empty()`,** or expect `is_empty()` of a failure's `paths`, a summary's `groups` or a group's lists. When that's false, `stet test` prints the list field by field, and repeats the collection's whole private record for each path. With a few thousand paths, the test is then inconclusive, and names neither your line nor the leak. The package can't change that, and the same goes for a failure of your own that holds a report, a summary or a path. Use the call above, or compare a size or a text, as in `expect report.failures.size == 0`.

## Summaries
One large leak can fill a report's text and hide the others. `report.summary()` groups the failures by what holds their objects, and `"{report.summary()}"` reads like this:
```text
11 live, 0 freed, 7 assertions failed
3x Session#5 should be dead, but is still reachable:
  listeners.session
  and 3 more reached through these
1x Session should have at most 1 instance, but has 4:
  3x listeners.session
  1x pool[0]
```
A summary goes only by the report's paths. So two leaks of one shape share a group, and a holder that no path passes through isn't shown. It's the same whenever you ask, whatever the heap has done since.

**Shapes.** After its root, each step of a path has a kind: its holder's type together with its field, where all of a type's items count as one field. Two paths have the same shape when:
- their roots' names are equal once each run of ASCII digits is replaced by `0`, so `pool0` matches `pool17`, but not `pool`;
- their last steps are of one kind, or both paths are only a root; and
- the steps in between have the same kinds, ignoring order, repeats, and any step that leads to an object of its holder's own type.

**Groups.** Failures share a group when they failed in the same `way`, about the same type, with paths of the same shape. The ways are `not_dead`, `shared`, `reached_around_owner`, `outlived_owner` and `over_limit`. Who the owner is doesn't matter, a sharing failure's two shapes may match in either order, and the broken limits on one type are one group. Each of a summary's `groups` has three lists, which are whole:

| List | What it holds |
|-|-|
| `failures` | The group's own failures, in the report's order. |
| `behind` | The failures behind those, in the report's order. If a not-dead failure's path passes through other objects that failed to be dead, it's behind the first of them, and starts no group. |
| `shapes` | For a limit, the paths of each shape, oldest instance first. The shape with most instances comes first, and ties go to the one with the oldest. |

The group with most failures comes first, counting those behind, and ties go to the one whose own first failure is earlier. The text has the report's first line, which is the summary's `heading`, and then each group's count and first failure. It shows 20 groups, and 20 shapes of each, and counts the rest.

You can filter or reorder a report's `failures` before you ask. Failures that you add from another collection get groups of their own. Don't add another heap's: they may be taken for this one's, and a summary of them can panic.

## What's new since an earlier report
Assertions stand, so each collection repeats the failures that you've already read. `report.new_since(earlier)` leaves those out:
```stet
heap.assert_dead(first_session)
earlier = heap.collect()
heap.assert_dead(second_session)
report = heap.collect()  // Both sessions are still held, so this has two failures.
Console.print("{report.new_since(earlier)}")
```
```text
2 live, 0 freed, 1 assertion failed
Session#2 should be dead, but is still reachable:
  b
```
A failure is old if the earlier report has one with the same message, which names the same objects. Any other is new.
- Paths don't matter, and nor does which assertion failed.
- One earlier failure makes any number of later ones old. A new failure that's there twice is kept twice.
- A limit's message has its count of instances, so it's new whenever that count differs.
- Once `Session#2` is freed, another session may take its number. That one's failures are new, though they read the same. So is a failure whose message names another owner by the same number.

The answer is an ordinary `Report`. It has the new failures, whole and in their order, with the later report's counts of live, freed and rescanned objects. Its text and its summary are what you'd get by taking the old failures out by hand. In a loop, keep the whole report as the next `earlier`, and not this answer, which lacks the old failures.

Neither report changes, and the answer is the same whatever the heap has done since. You can give any two reports of one heap, in either order, or the same one twice. Don't compare reports of different heaps. That isn't refused, and one heap's failure may be taken for the other's.

## What it costs
Marking scans each live object once, and takes one owner's part of the heap at a time. An object that one part shares with another, and that can't be reached without some owner, is scanned once more, along with what it leads to. The report's `rescanned_count` counts those. Paths share their beginnings, so a million failures in one linked list take linear time and memory. A failure's `paths` is a `Frozen` list, which all the broken limits on one type share.

A part is quickest to mark if it's a tree that nothing else points into. Where there are many of those, they're marked on several cores. They may be scanned a second time, if one turns out not to be such a tree, or a broken limit needs paths into them. `rescanned_count` leaves that out, and no object is scanned a third time. The answers are the same on any number of cores.

test/soak.stet keeps a million objects and as many assertions alive, and replaces a tenth of them before each of 50 collections. These are its times and peak memory, on a shared machine whose times drift by a third:

| Run | Before tuning | Four cores | One core |
|-|-:|-:|-:|
| Every assertion holds | 12.4 s, 99 MB | 1.9 s, 49 MB | 2.4 s, 44 MB |
| Sessions leak, and each report has 200,000 paths | 17.1 s, 127 MB | 2.4 s, 62 MB | 2.7 s, 58 MB |

These are one collection's times for a million objects that are scattered in memory, from test/scale.stet:

| Heap | No assertions | With them |
|-|-:|-:|
| A tree, with each node asserted to be unshared | 35 ms | 35 ms |
| A thousand containers, each owning a thousand objects | 50 ms | 110 ms |
| A tree in which each node owns its children | 50 ms | 30 ms |
| Two owners that share the whole heap, so that it's all scanned again | 50 ms | 290 ms |
| A linked list in which a million ownership assertions fail | 130 ms | 1,100 ms |

A reference from one owner's part into another's, even one back to an outer owner, sets off a search for ways around owners. With a million of those, a collection takes about a second, though every assertion holds.

An object's first assertion of sharing or ownership is the cheap one. Any others, and any that has failed, are judged one at a time. A report whose broken limits name over an eighth of the heap keeps a record of the whole collection, roughly 20 bytes an object, for as long as you keep one of its paths.

A summary costs nothing until you ask for it, and is worked out anew each time, with its own copy of the failures. test/summaries.stet summarizes a million failures in one linked list in about 0.4 s, or 0.6 s if the list has 100,000 types. A thousand broken limits on a type with a million instances take under 0.1 s. A `require_no_failures` that fails costs a summary and its text.

Printing a shortened path still takes a walk along all of it. In test/long_paths.stet, a report that shows 400 paths of two million steps each is 98 KB, and takes about 2 s.

`new_since` adds nothing to a collection either. test/comparisons.stet compares two reports of a million failures each in about 0.4 s.

## What's proved, and what's tested
These are proved of every heap, for calls that return:
- **Survival.** A collection keeps exactly the objects that a root leads to. It leaves their types, fields and items as they were, and the roots too. No other call frees an object. Making or withdrawing an assertion changes no object, reference or root.
- **Verdicts.** Each kind of assertion fails exactly when it's false of the survivors. So `assert_owned` fails exactly when the object has outlived its owner, or can be reached without passing through it, however large the objects on the way. Failures come in the order that their assertions were made, and each has the right `way`.
- **Standing.** An assertion stands until its id is withdrawn or its object is freed, and never passes to another object. One heap never gives out the same id twice, even once its assertion has been withdrawn or its object freed.
- **Paths.** Each step's label leads to that step's object, in the heap that the collection left. A path ends at its failure's object, a broken limit has one to each instance, and a sharing failure's two end in different references. No step of an ownership failure's path is the owner.
- **Handles.** Once an object is freed, `has` stays false for it. Reading or writing its fields and items is refused, and so is storing a reference to it. `allocate` never repeats a handle, and `get`, `item` and `root` only give back objects that are there.
- **Writes.** `set` and `set_item` change one field or item, which then reads back. A write that's refused changes nothing. No other call changes what an object holds, and only `set_root` changes a root. A new object has the type and the number of items that you asked for, and holds nothing. A new type has the names that you gave it.
- **Refusals.** A good call is accepted:
  - Reading, writing and asserting are refused only for an object, type, field or item that isn't there, or an object that would own itself.
  - `field` is refused only for an unknown type or a name that the type lacks.
  - `define_type` is refused only for a name that's used twice, or once there are 2^32 - 2 types.
  - `allocate` is refused only for an unknown type or a full heap. A heap has room for 2^32 - 2 fields and items. It has as many object numbers, and each can be used 2^32 - 1 times. Garbage counts until it's collected.
- **Summaries.** A summary depends only on its report, and loses nothing. Each failure is in exactly one group, in its `failures` or its `behind`, and each instance of a limit group's first failure is under exactly one shape. In a report as `collect` gave it, or what's new in one:
  - A group's `failures` all failed in the same way, about the same type. Unless they're limits, their paths have the same shape. This isn't proved of what's `behind`, so it's only tested that an unrelated leak can't hide there.
  - The paths under each of a limit's `shapes` all have one shape.
- **What's new.** `new_since` leaves a failure out exactly when the earlier report has one with the same message, about the same object. If that object was reached around an owner, the owner has to be the same too. A limit goes by its message alone. The other failures, their order and the three counts are just as the later report had them. The answer depends only on the two reports.
- **The call for tests.** `require_no_failures` succeeds exactly when the report has no failure. That it fails with the summary's text is only tested.

Nothing is proved about text. What's proved of a path is about its `steps()`, and a failure's `message` is only tested. So it's also only tested that `new_since` tells apart two limits, two counts of one limit, or two kinds of assertion about one object.

These are only tested too:
- **That no object is scanned more than twice.** The tests count each object's scans, on all cores. `rescanned_count` is a different count, which test/scale.stet checks in large heaps.
- That handles, ids and reports from before a copy are good in both heaps.
- Which `Misuse` a refused call fails with.
- The text of a path, a report, a summary or a refusal, and that no name adds a line to it, or vanishes from it outside a shortened path's middle.
- That a shortened path has its true first and last pieces, and counts all the steps between them.
- That a summary always puts like paths and failures together, which failures are behind which, and the order of its lists.
- How long a summary, a report's text, `new_since` or `require_no_failures` takes, and that one more failure takes about the same memory in a heap of any size.
- That a call neither panics nor runs forever. The largest calls that are tried have 6,000,000 items and 70,000 fields.

These are checked on every call, which panics if one is wrong:
- Indexes and sums are in range.
- The search for a way around an owner has under 2^32 - 1 objects and references to look through, and finds a path from the roots to each of those objects.
- Each group of a summary has a failure of its own.

The tests compare the package with a plain model that's written from the spec. It checks which objects survive and what they hold, that a freed one's handle stays stale, and exactly which assertions fail, and it follows every reported path by its labels. It sees small tangled heaps, forests of owners' trees with over 65,000 objects, 2,000 objects with hundreds of references between owners' parts, arrays of up to 2,048 items that refer to each other, object numbers that are used over 256 times, and over 65,535 types. The search for a way around an owner is also tried on every graph of up to five nodes, and on larger random ones.

The package has to give the same numbers, messages and paths as its untuned version, in tests/plain, and test/soak.stet checks its reports against a checksum of that version's. Summaries of random heaps are compared with a plain one that spells out every path. What's new between a random heap's reports is compared with what's left when the old failures are taken out one by one.
