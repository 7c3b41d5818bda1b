# Notes
SPEC.md's claims about the heap are called assertions here, since `claim` is a word of Stet's.

## Open questions
None.

## Rules that must always hold
1. A collection frees exactly the objects that I can't reach from a root, and leaves the others as they were. Making an assertion never changes which those are.
2. An assertion fails exactly when it's false of the objects that survive, so garbage never counts against me. For ownership, that's when the object can be reached without passing through its owner, however owners nest or overlap, and however large the objects on the way.
3. Every path that I'm shown is real: I can follow its names from the root to the object. A shortened one has its true first and last pieces, and counts every step between them. An ownership failure's path never passes through the owner, and a sharing failure's two paths end in different references.
4. A freed object is never mistaken for the one that takes its place, and one heap never gives out the same id twice.
5. However many assertions I make, no object is scanned more than twice in a collection.
6. No name that I choose adds a line to a report or a summary. None vanishes from it, apart from those in the middle of a shortened path.
7. A good call is accepted. `allocate`, `define_type` and `field` refuse only an unknown type, a name used twice, a field that the type lacks, or a heap that really is at its limit.
8. A summary loses nothing: each failure is in exactly one group, and each instance of a broken limit is under exactly one shape. Paths of different shapes are never counted as alike, so one leak can't hide in another's count.
9. `new_since` leaves a failure out only if the earlier report has one with the same message. It keeps the others just as they were, in the same order.
10. `require_no_failures` succeeds exactly when the report has no failure, and never shows me the package's private records.
11. A report's summary, and what's new between two reports, are the same whenever I ask, whatever the heap has done since. Asking changes no report.
12. A summary, `new_since` and `require_no_failures` cost nothing until I ask. Each takes seconds at most with a million failures, even in one linked list, or with a thousand broken limits on a type with a million instances.

## Other rules
### The heap and its assertions
- A handle keeps nothing alive, and can be a Map's key. A call that needs a freed object fails with `Misuse`, but asserting that a freed object is dead is accepted, and holds.
- Setting a root to none removes it.
- Two types can't have the same name, and nor can two fields of one type.
- A heap has room for 2^32 - 2 types, and as many fields and items. It has as many object numbers, and each can be used 2^32 - 1 times. Garbage counts until it's collected.
- References are counted, so an object that one referrer holds twice is shared. An object's reference to itself counts too.
- Asserting that an object owns itself is refused, and an assertion that's made twice fails twice.
- The answers are the same on any number of cores.

### Reports
- A failure's `way` is `not_dead`, `shared`, `reached_around_owner`, `outlived_owner` or `over_limit`.
- A path is one real way to the object, and may not be the shortest. A limit's paths go oldest instance first, and the broken limits on one type share one list of them.
- A million failures in one linked list take linear time and memory.
- The number in `Node#7` tells live objects apart, and may be given to another object once that one is freed.
- `rescanned_count` counts the objects that were scanned again to check ownership: those that one owner's part of the heap shares with another, and what they lead to. It leaves out any second scan of a part that was first marked as a tree.

### Text
- A path prints as `cache.buckets[3](.next x40).value`. Its *pieces* are its root, each label that's written out, and each run of four or more that's written with a count.
- In the text of a failure, a report, a group or a summary, a path of over 40 pieces shows its first 20 and its last 20. Between them is `(1 more step)` or `(N more steps)`, which counts steps and not pieces.
- A text shows the first 20 failures or groups, and the first 20 paths or shapes of each, and counts the rest. The lists themselves, and a path's `steps()`, are whole.
- In a path, a name prints as a JSON string if it's empty, or has any of `.[]()"` or anything but visible ASCII.
- In a message or a refusal, a name prints as a JSON string if it's empty, begins or ends with a space, or has a `"` or anything but visible ASCII and the space.
- A quoted name also escapes U+0085, U+2028 and U+2029, as in `\u2028`. A step's `type_name`, and the name inside a `Misuse`, are as I gave them.
- Every number is written in plain digits, as in `2500 instances`.

### Summaries
- A summary goes only by the report's paths. So two leaks of one shape share a group, and a holder that no path passes through isn't shown.
- After its root, each step of a path has a *kind*: its holder's type together with its field, where all of a type's items count as one field. Two paths have the same *shape* when:
  - their roots' names are equal once each run of ASCII digits is replaced by `0`, so `pool0` matches `pool17`, but not `pool`;
  - their last steps are of one kind, or both paths are only a root; and
  - the steps in between have the same kinds, ignoring order, repeats, and any step that leads to an object of its holder's own type.
- Failures share a group when they failed in the same way, about the same type, with paths of the same shape. Who the owner is doesn't matter, a sharing failure's two shapes may match in either order, and the broken limits on one type are one group.
- If a not-dead failure's path passes through other objects that failed to be dead, it's `behind` the first of them, and starts no group.
- The group with most failures comes first, counting those behind, and ties go to the one whose own first failure is earlier. A group's `failures` and `behind` are in the report's order.
- A limit's `shapes` has the paths of each shape, oldest instance first. The shape with most instances comes first, and ties go to the one with the oldest.
- The text has the report's first line, which is the summary's `heading`, and then each group's count and first failure, and how many are behind. For a limit, it has each shape's count and first path.
- If I take failures out of a report or reorder them, its summary goes by the list as I left it, and nothing is behind a failure that I took out. If I join several collections' failures in one report, it groups each collection's apart.

### What's new
- A failure's paths, and which assertion failed, don't matter. One earlier failure makes any number of later ones old, and a new failure that's there twice is kept twice.
- A failure is new if a number in its message has passed to another object or owner, though it reads the same. A broken limit is new whenever its count of instances differs.
- The answer's text and summary are what I'd get by taking the old failures out by hand.
- I may compare any two reports of one heap, in either order, or one with itself.
