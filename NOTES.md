# Notes

## Open questions about the spec
None.

## Rules that must always hold
1. Every sequence of reads from my roots, or from a handle that isn't emptied, gives the same values after a collection as before it.
2. A mutable object, or one whose identity matters, is never merged with another or split in two.
3. Nothing unreachable is left, and no two other objects that can't be told apart, so a second collection with the same roots and handles saves exactly nothing, and empties no handle.
4. A write never shows up in an object that I didn't write to: anything that may be shared refuses writes, and can't be reopened.
5. A reference from before a collection is refused, and never reads some other object.
6. The savings reported for each type are exactly the objects that the heap lost, and their counted sizes.
7. A very long chain or loop is collected quickly, and doesn't overflow the stack. No choice of bytes, links or attachments makes a collection take quadratic time.
8. A heap never reads, writes or stores anything through a Ref, a Type or a handle from a heap with another id.
9. The memory that a report gives is what the heap's own measure says, before and after.
10. Trimming changes no read, no write, no handle and no later collection's counts.
11. A handle only ever gives the object that it was made for, or a value that this was merged with. An empty one stays empty, and a released one is refused for good.
12. A collection keeps exactly what links lead to from a root, a held object, or an object that's attached to a reachable owner. It empties and lists exactly the handles that lost their watched object or their owner.
13. Reopening, by itself, changes no object's bytes or links and no handle, and makes no Ref stale.
14. A finished object refuses writes until I reopen it, and again once I freeze it.
15. Between two collections, a value's corrections cost one extra copy at most, besides any for its equals. A collection still merges it with those.
16. What README.md says of memory is true of every heap: repeats are stored once within its stated limits, whatever else the heap has, a collection needs no more than its limit, and a trimmed heap of over 1 MB holds within a fifth of its memory in use. Some heap needs at least half of that limit.

## Other rules
- Two immutable objects aren't merged if they point at different mutable objects, even ones that are equal right now, since a write and then a read could tell them apart. The same goes for links to different objects whose identity matters.
- The caller says that identity matters for a whole type, before any object of that type exists.
- An immutable loop starts with a draft, which can be written until it's frozen. A draft counts as mutable, so it's never merged, and a collection doesn't freeze it.
- A reopened object is a draft like any other, with the type and the counted size that it had. Nothing that it links to, or that links to it, is reopened with it.
- A value counts as merged once a collection has made it one with another reachable object, and from then on, even if just one link to it is left. Being equal to another object, or to one that was unreachable, doesn't count. There's no call to correct all its forms at once.
- The contents that a value had before its corrections wait for the next collection. Until then they're in the memory in use, and may count as an object toward the heap's limit. A full heap refuses to reopen any value as `full`, even one that has its copy already.
- Bytes are compared exactly, so two floats merge only if their bits are the same.
- Two types never share objects, even if those have the same bytes and links.
- Defining a name again with another kind is refused, and so is freezing an object of a mutable type. Freezing an immutable object does nothing.
- An object keeps the number of bytes and links that it was added with.
- An unreachable object is reported as unreachable, even if it's equal to one that was kept.
- Handles neither cause nor prevent a merge, so two equal owners merge whatever is attached to them.
- An object that's attached to itself is just watched.
- A handle that's released before a collection is never listed by it.
- The report has a row for every type, even an unused one. Its table lists the largest savings first, with ties in the order that the types were defined.
- That a second collection saves nothing is about objects and counted sizes. The memory in use may rise in a collection, or change in a second one.
- The memory in use counts a hash table with its empty slots, and the contents of a repeat that's still waiting for a collection.
- A handle takes the same memory whether or not it's empty. Once it's released, that's spare room, which the next handle uses.
- A collection gives spare room back, but keeps the room for links and their objects until those take less than three quarters of the most that they took since it last did, or since the last trim.
- Trimming never raises the memory in use.
