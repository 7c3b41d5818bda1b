# Notes
SPEC.md's claims about the heap are called assertions here, since `claim` is a word of Stet's.

## Open questions
None.

## Rules that must always hold
1. A collection frees exactly the objects that I can't reach from a root, and leaves the others as they were. Making an assertion never changes which those are.
2. An assertion fails exactly when it's false of the objects that survive, so garbage never counts against me. For ownership, that's when the object can be reached without passing through its owner, however owners nest or overlap, and however large the objects on the way.
3. Every path that I'm shown is real: I can follow its names from the root to the object. A shortened one has its true first and last pieces, and counts every step between them. An ownership failure's path never passes through the owner, and a sharing failure's two paths end in different references.
4. A freed object is never mistaken for the one that takes its place, and one heap never gives out the same id twice.
5. However many assertions I make, no object is scanned more than twice in a collection.
6. No name that I choose adds a line to a report or a summary. None vanishes from it, apart from those in the middle of a shortened path.
7. A good call is accepted. `allocate`, `define_type` and `field` refuse only an unknown type, a name used twice, a field that the type lacks, or a heap that really is at its limit.
8. A summary loses nothing: each failure is in exactly one group, and each instance of a broken limit is under exactly one shape. Paths of different shapes are never counted as alike, so one leak can't hide in another's count.
9. `new_since` leaves a failure out only if the earlier report has one with the same message. It keeps the others just as they were, in the same order.
10. `require_no_failures` succeeds exactly when the report has no failure, and never shows me the package's private records.
11. A report's summary, and what's new between two reports, are the same whenever I ask, whatever the heap has done since. Asking changes no report.
12. A summary, `new_since` and `require_no_failures` cost nothing until I ask. Each takes seconds at most with a million failures, even in one linked list, or with a thousand broken limits on a type with a million instances.

## Other rules
- References are counted, so an object that one referrer holds twice is shared. An object's reference to itself counts too.
- Asserting that an object owns itself is refused, and so is asserting sharing or ownership of a freed object or owner. Asserting that a freed object is dead is accepted, and holds.
- Two types can't have the same name, and nor can two fields of one type.
- An assertion that's made twice fails twice.
- A path is one real way to the object, and may not be the shortest.
- A report's text shows the first 20 failures, and the first 20 paths of each, and counts the rest. Its lists are whole.
- The number in `Node#7` tells live objects apart, and may be given to another object once that one is freed.
- If I take failures out of a report or reorder them, its summary goes by the list as I left it. Nothing is behind a failure that I took out.
