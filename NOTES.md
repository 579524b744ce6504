# Notes

## Open questions about the spec
None.

## Rules that must always hold
1. Every sequence of reads from my roots, or from a handle that isn't emptied, gives the same values after a collection as before it.
2. A mutable object, or one whose identity matters, is never merged with another or split in two.
3. A collection keeps exactly what links lead to from a root, a held object, or an object that's attached to a reachable owner. It leaves no two values that can't be told apart, so a second collection with the same roots and handles saves exactly nothing, and empties no handle.
4. An object changes only when I write to it. A finished one refuses writes until I reopen it, and again once I freeze it, and a merged value can't be reopened. Reopening and trimming change no bytes, links or handles, and make no Ref stale.
5. A heap never reads, writes or stores anything through a Ref from before a collection, a released handle, or a Ref, a Type or a handle from a heap with another id. It refuses each of those for good.
6. A handle only ever gives the object that it was made for, or a value that this was merged with. A collection empties and lists exactly the handles that lost their watched object or their owner, and they stay empty.
7. A report's savings for each type are exactly the objects that the heap lost, and their counted sizes, whether or not the heap was trimmed. Its memory is what the heap's own measure says, before and after.
8. A very long chain or loop is collected quickly, and doesn't overflow the stack. No choice of bytes, links or attachments makes a collection take quadratic time.
9. What README.md says of memory is true of every heap. Repeats are stored once within its stated limits, whatever else the heap has. Between two collections, a value's corrections cost one extra copy at most, besides any for its equals. A trimmed heap of over 1 MB holds within a fifth of its memory in use. A collection needs no more than its limit, and some heap needs at least half of that.

## Other rules
- Two immutable objects aren't merged if they point at different mutable objects, even ones that are equal right now, since a write and then a read could tell them apart. The same goes for links to different objects whose identity matters.
- Bytes are compared exactly, so two floats merge only if their bits are the same.
- Defining a name again with another kind is refused, and so is freezing an object of a mutable type. Freezing an immutable object does nothing.
- An object keeps the number of bytes and links that it was added with. A write of no bytes is accepted at its very end, but not past that. A finished object refuses any write as `immutable`, even one that's out of range.
- A full heap refuses to reopen a value as `full`, even one that has its extra copy already.
- An unreachable object is reported as unreachable, even if it's equal to one that was kept.
- The report has a row for every type, even an unused one. Its table lists the largest savings first, with ties in the order that the types were defined.
- An object that's attached to itself is just watched.
- A handle that's released before a collection is never listed by it.
- A handle takes the same memory whether or not it's empty. Once it's released, that's spare room, which the next handle uses.
- The memory in use counts a hash table with its empty slots, and the contents of a repeat that's still waiting for a collection. It may rise in a collection, or change in a second one that saves nothing.
- A collection gives spare room back, but keeps the room for links and their objects until those take less than three quarters of the most that they took since it last did, or since the last trim.
