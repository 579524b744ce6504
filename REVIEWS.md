# Reviews

## 2027-01-09, of commit 0c6b3f6
One small bug, in the memory that a trimmed heap holds. I found no wrong read, count, handle or refusal, no panic and no stall.

### What I tried
All of it ran from a separate project that added the package with `stet add`.
- About 150,000 random histories of 4 to 28 collections, against a model that I wrote afresh. They had chains, rings, trees and tangles, unrolled and nearly equal copies, copies of old objects, drafts, corrections, all three kinds of handle, and trims. After each collection I compared every read, each row of the report, the emptied handles, and which objects can be reopened. Another 33 histories added up to 800,000 objects at a time, with more different contents than the heap's tables hold.
- Thirteen shapes at 100,000, 1 million and 8 million objects, among them very wide objects, a torus, rings of every length, every object as a root, a chain of attachments, and 2 million types. None took quadratic time, and later collections saved nothing. The slowest was a random graph of 8 million, at 10 s.
- README.md's three programs, which print what it shows. Also an empty heap, the extreme positions and link counts, and type names that are empty or have control characters.
- What trimmed heaps hold, with long type names, large objects and many small ones.

### Bug: a trimmed heap can hold over a fifth more than `memory_in_use()`
It's minor, since it's only just over, and the sizes on either side are fine.

**Input.** In a native build:
```stet
var heap = ObjectHeap.new(1), roots = List<Ref>()
v = heap.define("v", :value)
leaves = List.filled_by(1000, i => heap.add(v, "{i}"))
for i in 0..300 * 256 {
  for _ in 0..2 { roots.push(heap.add(v, "", [leaves[i / 256], leaves[i % 256]])) }
}

heap.collect(edit roots)
roots.truncate(2 * 66_016)
heap.collect(edit roots)
heap.trim()
```

**The right answer.** README.md and NOTES.md say that `trim` gives all spare room back, and that a heap of over 1 MB then holds within a fifth of its measure. The measure is 2,641,356 bytes, so it may hold 3,169,627 at most.

**What it did.** It holds 3,186,888 bytes, or 20.7% more, by the runtime's count as test/trimmed.stet reads it. With 66,015 or 66,017 in place of 66,016, it's within 1%.

### For the owner to decide
README.md or NOTES.md names each of these, so they aren't bugs, but each could hurt a user.
1. **A merged value can never be corrected.** I loaded the form "Address" again, collected, and dropped the earlier copy. `reopen` refuses the one that's left as `merged`, for good. So a service that reloads its forms can't correct them, though the ticket lets any finished value be reopened. This is NOTES.md's first question.
2. **Attachments pile up on a form that's reloaded.** I loaded one form 1,000 times, attached a mutable layout each time, and collected before I dropped the earlier copy. With one form in use, the heap keeps 1,001 objects, since each copy's layout passes to the merged form. A cache that waits for `emptied` wouldn't release them while the form is in use.
3. **Each correction of a value keeps a whole copy until the next collection.** After 1,000 one-byte corrections of one 1 MB value, `memory_in_use()` is 1,001,032,440, while `size_in_bytes()` is still 1,000,017. A caller who collects by the counted size could run out of memory.
4. **Going back to a copy of a heap lets a Ref read another object, with no refusal.** I copied a heap, added "Alice", went back to the copy, and added "Bob". Alice's Ref reads "Bob". Undo is a natural use for a copy.

## 2027-01-09, a second review, of commit d262472
One more small bug, again in memory: repeats are stored many times over in a heap that README.md says stores them once. I found no wrong read, count, handle or refusal, no panic and no stall. The code hasn't changed since the review above, so its bug is still open.

### What I tried
I looked where that review didn't, mostly from a separate project that added the package.
- The limits. A heap with exactly the most links, 4,294,967,294, nearly all of them garbage, collects and corrects rightly, and refuses one more. Heaps with 2.2 billion unreachable leaves, a live chain of 400 million, or values of 4.3 GB collect and correct rightly too. I hadn't the memory for billions of live objects.
- About 160,000 random histories against a new model, which also copied the heap and carried on with both. About half ran on a scratch copy of the package with hashes of five bits and tiny tables, so that collisions and the other rare paths were common.
- The ticket's "same answers, as quickly". The service prints the same reports as at 7ce3a88, before reopening, and the benchmarks' times are the same, as far as a noisy machine can show.
- A service's long life: 100,000 collections, with forms that come and go, watches and reopenings. Neither its time nor its memory crept up.
- About 2,400 more trimmed heaps of over 1 MB, many of them only just over. All were within 8% of their measure.
- A heap in a `const`, copies of one in four tasks at once, a `--dev` build, a long chain in a caller's own tests, and handles kept at even strides from 100 million.

### Bug: objects that can't be merged stop equal values from being stored once
It's minor, since every read is right, and the next collection removes the extra copies.

**Input.**
```stet
var heap = ObjectHeap.new(1), rng = random.new(1)
(text, answer) = (heap.define("text", :value), heap.define("answer", :mutable))
for i in 0..2_000_000 {
  _ = heap.add(text, rng.below(10_000).zero_pad(1000))
  _ = heap.add(answer, "")
  if i % 1000 == 0 { _ = heap.add(text, "new {i}") }
}
```

**The right answer.** README.md says that equal contents are stored once, and that a repeat may wait for a collection "if it was a draft, or if the heap has more than about 250,000 different contents". This heap has no drafts, and 12,001 different contents. By the sizes that README.md gives there, `memory_in_use()` should be about 76 MB.

**What it did.** It's 178,930,059 bytes, which is enough for eleven copies of each text. Without the 2,000 short "new" texts it's 75,419,956.

A smaller case is to add a value of 1 MB, then 270,000 empty objects of a `:mutable` or `:identity` type, then the value "new", and then the 1 MB value again. That last add takes 1,000,028 bytes, in a heap with three different contents. With 260,000 empty objects, it isn't stored again.

### For the owner to decide
These are besides the four above.
1. **A Map that's keyed by Refs loses its keys at each collection, with no refusal.** README.md recommends `:identity` for objects whose Refs you "use as keys". I keyed a name by such a root and collected, and looking up the updated root gave none. README.md does say that Refs go stale, but a Map can't refuse one. Handles don't fill the gap, since two holds on one object are unequal, and nothing leads from an object to its handle.
2. **A collection can need four times `memory_in_use()`, which leaves out its working memory.** One mutable object with 100 million empty links measures 400 MB, and collecting it peaked at 1,602 MB. Two equal chains of 20 million under one value measure 480 MB, and peaked at 2,055 MB. A service that waits until the measure nears its limit would run out of memory in the collection.
