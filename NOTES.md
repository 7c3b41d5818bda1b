# Notes
SPEC.md's claims about the heap are called assertions here, since `claim` is a word of Stet's.

## Open questions
None.

## Rules that must always hold
1. A collection frees exactly the objects that I can't reach from a root, and leaves the others as they were. Making an assertion never changes which those are.
2. An ownership assertion fails exactly when the object can be reached without passing through its owner, however owners nest or overlap, and however large the objects on the way.
3. Any other assertion fails exactly when it's false of the objects that survive. Garbage never counts against me.
4. Every path that I'm shown is real: I can follow its names from the root to the object, apart from the middle of a shortened one. An ownership failure's path never passes through the owner, and a sharing failure's two paths end in different references.
5. A freed object is never mistaken for the one that takes its place.
6. Checking takes little extra tracing: however many assertions I make, no object is scanned more than twice in a collection.
7. No name that I choose adds a line to a report or a summary. None vanishes from it, apart from those in the middle of a shortened path.
8. A good call is accepted. `allocate`, `define_type` and `field` refuse only an unknown type, a name used twice, a field that the type lacks, or a heap that really is at its limit.
9. A summary loses nothing: each failure is in exactly one group, and each instance of a broken limit is under exactly one shape.
10. Paths of different shapes are never counted as alike, so one leak can't hide in another's count.
11. A report's summary is the same whenever I ask, whatever the heap has done since.
12. A summary costs nothing until I ask for it. A million failures in one linked list are summarized in seconds at most, and so are a thousand broken limits on a type with a million instances.
13. When I ask what's new since an earlier report, a failure is left out only if that report has one with the same message.
14. Each failure that's kept as new is just as the later report had it, and they're in the same order. Neither report changes.
15. What's new between two reports is the same whenever I ask, whatever the heap has done since.
16. Comparing reports costs nothing until I ask. Two with a million failures each are compared in seconds at most.
17. A shortened path's pieces are the true first and last ones, and with its count they account for every step. A path that I print by itself is whole.
18. `require_no_failures` succeeds exactly when the report has no failure, and takes seconds at most with a million failures or instances. It never shows me the package's private records.
19. One heap never gives out the same id twice, even one whose assertion was withdrawn or whose object was freed.

## Other rules
- An assertion stands, and every collection checks it, until it's withdrawn or its object is freed.
- References are counted, so an object that one referrer holds twice is shared. A root is a reference, and so is an object's reference to itself.
- A handle is only for the heap that it came from, and another heap needn't refuse it. The same goes for an id, and another heap's may withdraw one of this heap's assertions.
- A copy of a heap is another heap. Handles, ids and reports from before the copy are good in both, and later ones are only for the heap that gave them.
- An object that outlives its owner breaks its ownership assertion, at each collection until that's withdrawn.
- Asserting that an object owns itself is refused, and so is asserting sharing or ownership of a freed object or owner. Asserting that a freed object is dead is accepted, and holds.
- Two types can't have the same name, and nor can two fields of one type.
- Failures come in the order that their assertions were made. An assertion that's made twice fails twice.
- A path is one real way to the object, and may not be the shortest.
- A report's text shows the first 20 failures, and the first 20 paths of each, and counts the rest. Its lists are whole.
- The number in `Node#7` tells live objects apart, and may be given to another object once that one is freed.
- If I take failures out of a report or reorder them, its summary goes by the list as I left it. Nothing is behind a failure that I took out.
- If I join several collections' failures in one report, its summary groups each collection's apart. I mustn't join another heap's, and a summary of those can panic.
- A failure is old if the earlier report has one with the same message, which names the same objects. Its paths, which assertion failed and how many times don't matter. Any other is new, even one that reads the same because a number has passed to another object or owner.
- I may compare any two reports of one heap, in either order, or one with itself. I mustn't compare different heaps' reports, which needn't be refused.
