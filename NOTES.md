# Notes

## Open questions about the spec
- **Do two immutable objects merge if they point at different mutable objects that are equal right now?** Reads alone can't tell them apart, but a write followed by a read can. They aren't merged, which is the safer reading. The same goes for links to different objects whose identity matters.
- **Who says that identity matters?** The spec doesn't say. The caller declares it for a whole type, before any object of that type exists, since it would be too late to ask once an object had been merged.
- **How does an immutable loop get built?** The spec doesn't say. One object starts as a draft, which can be written until it's frozen. A draft counts as mutable, so it's never merged, and a collection doesn't freeze it.
- **Should sizes and savings count the memory that's really in use?** Equal contents are stored once, so an object whose contents repeat takes less than it's counted at, and any other takes up to 15 bytes more. The tuning ticket had to keep every answer, so `size_in_bytes` and the report still count 17 bytes for an object, 4 for each link, and its own bytes.

## Rules that must always hold
1. Every sequence of reads from my roots gives the same values after a collection as before it.
2. A mutable object, or one whose identity matters, is never merged with another or split in two.
3. Nothing unreachable is left, and no two other objects that can't be told apart, so a second collection saves exactly nothing.
4. A write never shows up in an object that I didn't write to: anything that may be shared refuses writes.
5. A reference from before a collection is refused, and never reads some other object.
6. The savings reported for each type are exactly the objects that the heap lost, and their counted sizes.
7. A very long chain or loop is collected quickly, and doesn't overflow the stack. No choice of bytes or links makes a collection take quadratic time.
8. A heap never reads, writes or stores anything through a Ref or a Type from a heap with another id.

## Other rules
- Bytes are compared exactly, so two floats merge only if their bits are the same.
- Two types never share objects, even if those have the same bytes and links.
- Defining a name again with another kind is refused, and so is freezing an object of a mutable type. Freezing an immutable object does nothing.
- An object keeps the number of bytes and links that it was added with.
- An unreachable object is reported as unreachable, even if it's equal to one that was kept.
- The report has a row for every type, even an unused one. Its table lists the largest savings first, with ties in the order that the types were defined.
- The reported bytes count objects, and leave out the heap's tables and the spare room in its lists. A collection gives that room back, but keeps the room for links and their objects until those take less than three quarters of the most that they took since it last did.
