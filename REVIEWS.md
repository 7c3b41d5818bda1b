# Reviews

## 2027-01-08, at 966eaae
**No bug found.** I tried the package from a program that imports it:
- 350,000 collections of 88,000 random heaps, against a model of my own. Survivors, verdicts, paths and their text, summaries, joined and reversed reports, and `new_since` between random pairs all agreed.
- Heaps of one or two million objects: owners nested a million deep and then entered from the tail, a random graph, a million roots, a million types with a limit each, and a million owners of one object. Each collection took 5 s at most.
- Empty, invisible and control-character names, names that look like a report's own text, the largest sizes and indexes, and one object number used 600 times.

### For the owner to decide
I saw each of these. None breaks a stated rule, but each could hurt a user. The worst is first.
1. **A report's text can run to gigabytes.** Only a run of one label is shortened, so `.next.value.next.value…` is written out in full. Push a million `Node`s on the front of a list, with a `Box` between each two, and assert that `Node` has at most 10 instances. Collecting takes 0.1 s, but that one failure's text is 220 MB, and its summary's is 11 MB. With the limit asserted 20 times, the text is 4.4 GB, and takes 73 s and 8.5 GB of memory. Should a long path's text be shortened?
2. **A copy of a heap acts as another heap, and README.md doesn't say so.** Define `Session`, and keep `saved = heap`. Leak a session through the root `a`, assert that it's dead, and collect. Go back with `heap = copy saved`, and do the same through `b`. The two handles are equal, and `new_since` finds nothing new. A summary of both reports' failures says `2x` under `a`, and never shows `b`.
3. **`new_since` leaves out some failures that a user may think are new,** as the ticket's rule asks. With a limit of 0, leak one instance through `a` and collect. Free it, and leak another through `b`. That broken limit is old since the first report, as its count is the same. So is a buffer's outliving a second owner, once it has outlived a first.
4. **`new_since` departs from the ticket,** which is the open question in NOTES.md. A leak that takes a freed leak's number is new, though its message is the same. I'd keep that, since the ticket's rule would hide the leak.
5. **Keeping one failure keeps all of its collection's paths in memory,** which README.md only warns of for limits. With a million old failures, I kept just the one new failure from each of 100 collections. Peak memory was 4.1 GB, against 0.6 GB without keeping them.
6. **A summary can hide a second holder,** as README.md warns. A session and its buffer should both be dead, and a cache holds the buffer too. The summary shows the session `and 1 more reached through these`, and not the cache.
7. **Mixing heaps goes wrong, mostly in silence.** As README.md warns, another heap's handle was accepted, its report hid a failure from `new_since`, and a summary of both heaps' failures panicked. It doesn't warn that `withdraw`, given another heap's id, can withdraw one of this heap's assertions, as it did.
8. **A summary panics on a failure whose `paths` the caller has emptied,** as someone might to avoid 5. README.md only allows filtering, reordering and joining failures.

### A gap in the checks
Nothing proves that an assertion's id is never given out again. In a scratch copy, I had `assert_dead` of a freed object return the id that a limit asserted next would get, so that withdrawing the first silently withdrew the limit. Every proof and all 95 tests still passed. I didn't run the scripts on it. The committed code gets this case right.

## 2027-01-08, at 4b4be14
**One bug found.** I looked where the review above didn't, and apart from what's listed below, all of this was right:
- Using the package in a caller's own tests, and proving and releasing README.md's example.
- Long-lived forests of owners, with up to 123,000 objects and a few faults at a time, against dominators that I worked out apart. That was 206,000 collections and 5.6 million failures, with every path followed. Old reports never changed, and the largest heaps gave the same text on one core as on four.
- Over 2^32 assertions on one heap, and one object with all 2^32 - 2 fields and items, followed by one too many.
- Copies of a heap collected at once, one report summarized on all cores, and 10,000 collections' failures in one summary.

### Bug: a caller's test that finds a large leak hangs or is inconclusive, when it should fail
```stet
test "no leak" {
  count = 5000
  var heap = ObjectHeap.new()
  session = heap.define_type("Session", [])
  pool = heap.allocate(heap.define_type("Pool", []), items: count)
  heap.set_root("pool", pool)
  for at in 0..count { heap.set_item(pool, at, heap.allocate(session)) }
  heap.assert_at_most(10, of: session)
  expect heap.collect().failures.is_empty()
}
```
`stet test` should fail at the `expect`, in under a second. SPEC.md means the package for tests, its own tests ask in this way, and README.md says that paths take linear time and memory. There's only one failure here. But time and memory grow with the square of the leak:

| `count` | What happened |
|-:|-|
| 20 | It failed, and printed the package's private records, such as `Trails { collection: 1, first_link: 22, …` |
| 1,000 | It failed, and printed nothing of the failure |
| 5,000 | `INCONCLUSIVE`: the test "wasn't checked", as one message to stet was too large. No line or leak is named |
| 30,000, with `set_time_limit(5m)` | The same, after 52 s and 8 GB |
| 100,000 | `INCONCLUSIVE` at the 30 s limit, with 4.8 GB in use. The advice is to allow more time |

With 30,000 and `--optimized`, `expect report.summary().groups.is_empty()` ran out of memory at 11 GB, after 87 s. A list of 10,000 objects that should each be dead is inconclusive too. Written as `failures.size == 0`, the test fails properly in 0.2 s, even with 100,000. The test never passed wrongly. Stet's test runner has a part in this, so the cure may not be the package's alone.

### For the owner to decide
Neither breaks a stated rule, and README.md warns of neither.
1. **A collection's time goes by the most objects that the heap has ever held.** Allocate ten million objects, and collect them. Then keep one object alive, and collect 50,000 times, each with one piece of garbage. That takes 169 s, against 0.03 s without the burst. After a burst of a million, each collection is still some 400 times slower.
2. **Each report that has a failure holds its own copy of all the heap's type, field and root names.** Define 10,000 types of ten fields each, and leak the heap's only object. A thousand collections take 3 s, and keeping their reports takes 5.1 GB. Without the failure, it's 2 ms and 13 MB. With 100,000 roots, a report is about 4 MB.
