# Reviews

## 2027-01-09, of commit 0c6b3f6
One small bug, in the memory that a trimmed heap holds. I found no wrong read, count, handle or refusal, no panic and no stall.

### What I tried
All of it ran from a separate project that added the package with `stet add`.
- About 150,000 random histories of 4 to 28 collections, against a model that I wrote afresh. They had chains, rings, trees and tangles, unrolled and nearly equal copies, copies of old objects, drafts, corrections, all three kinds of handle, and trims. After each collection I compared every read, each row of the report, the emptied handles, and which objects can be reopened. Another 33 histories added up to 800,000 objects at a time, with more different contents than the heap's tables hold.
- Thirteen shapes at 100,000, 1 million and 8 million objects, among them very wide objects, a torus, rings of every length, every object as a root, a chain of attachments, and 2 million types. None took quadratic time, and later collections saved nothing. The slowest was a random graph of 8 million, at 10 s.
- README.md's three programs, which print what it shows. Also an empty heap, the extreme positions and link counts, and type names that are empty or have control characters.
- What trimmed heaps hold, with long type names, large objects and many small ones.

### Bug: a trimmed heap can hold over a fifth more than `memory_in_use()`
It's minor, since it's only just over, and the sizes on either side are fine.

**Input.** In a native build:
```stet
var heap = ObjectHeap.new(1), roots = List<Ref>()
v = heap.define("v", :value)
leaves = List.filled_by(1000, i => heap.add(v, "{i}"))
for i in 0..300 * 256 {
  for _ in 0..2 { roots.push(heap.add(v, "", [leaves[i / 256], leaves[i % 256]])) }
}

heap.collect(edit roots)
roots.truncate(2 * 66_016)
heap.collect(edit roots)
heap.trim()
```

**The right answer.** README.md and NOTES.md say that `trim` gives all spare room back, and that a heap of over 1 MB then holds within a fifth of its measure. The measure is 2,641,356 bytes, so it may hold 3,169,627 at most.

**What it did.** It holds 3,186,888 bytes, or 20.7% more, by the runtime's count as test/trimmed.stet reads it. With 66,015 or 66,017 in place of 66,016, it's within 1%.

### For the owner to decide
README.md or NOTES.md names each of these, so they aren't bugs, but each could hurt a user.
1. **A merged value can never be corrected.** I loaded the form "Address" again, collected, and dropped the earlier copy. `reopen` refuses the one that's left as `merged`, for good. So a service that reloads its forms can't correct them, though the ticket lets any finished value be reopened. This is NOTES.md's first question.
2. **Attachments pile up on a form that's reloaded.** I loaded one form 1,000 times, attached a mutable layout each time, and collected before I dropped the earlier copy. With one form in use, the heap keeps 1,001 objects, since each copy's layout passes to the merged form. A cache that waits for `emptied` wouldn't release them while the form is in use.
3. **Each correction of a value keeps a whole copy until the next collection.** After 1,000 one-byte corrections of one 1 MB value, `memory_in_use()` is 1,001,032,440, while `size_in_bytes()` is still 1,000,017. A caller who collects by the counted size could run out of memory.
4. **Going back to a copy of a heap lets a Ref read another object, with no refusal.** I copied a heap, added "Alice", went back to the copy, and added "Bob". Alice's Ref reads "Bob". Undo is a natural use for a copy.
