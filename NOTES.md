# Notes
SPEC.md's claims about the heap are called assertions here, since `claim` is a word of Stet's.

## Open questions
- **Does an assertion outlast the next collection?** The spec only says that the next one checks it. Here it stands, and every collection checks it, until it's withdrawn or its object is freed.
- **Is an object shared if one referrer holds it twice?** The spec says both "a single referrer" and "two different references". Here references are counted, so it is shared. A root is a reference, and so is an object's reference to itself.
- **Should a handle from another heap be refused?** The spec has only one heap. Here a handle doesn't say which heap it's from, so another heap takes it for its own object, type, field or assertion of the same number, if it has one. Refusing it would need an id for each heap, and larger handles.

## Rules that must always hold
1. A collection frees exactly the objects that I can't reach from a root, and leaves the others as they were. Making an assertion never changes which those are.
2. An ownership assertion fails exactly when the object can be reached without passing through its owner, however owners nest or overlap.
3. Any other assertion fails exactly when it's false of the objects that survive. Garbage never counts against me.
4. Every path that I'm shown is real: I can follow its names from the root to the object. An ownership failure's path avoids the owner, and a sharing failure's two paths end in different references.
5. A freed object is never mistaken for the one that takes its place.
6. Checking takes little extra tracing: however many assertions I make, no object is scanned more than twice in a collection.

## Other rules
- An object that outlives its owner breaks its ownership assertion, at each collection until that's withdrawn.
- Asserting that an object owns itself is refused, and so is asserting sharing or ownership of a freed object or owner. Asserting that a freed object is dead is accepted, and holds.
- Two types can't have the same name, and nor can two fields of one type.
- Failures come in the order that their assertions were made. An assertion that's made twice fails twice.
- A path is one real way to the object, and may not be the shortest.
- A report's text shows the first 20 failures, and the first 20 paths of each, and counts the rest. Its lists are whole.
- The number in `Node#7` tells live objects apart, and may be given to another object once that one is freed.
