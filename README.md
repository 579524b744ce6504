# cyclemerge
cyclemerge is a heap of linked objects for Stet programs. It suits a service that loads the same structures many times over, such as form definitions whose fields point back at their form.

Its main job is a deep collection. That frees the objects that you can no longer reach, and merges the immutable ones that no sequence of reads can tell apart, even when they form loops. It then compacts the heap, and reports the savings by type. Everything that you can still reach reads as it did before.

## A first example
This program adds the same form a thousand times, and a collection leaves one copy. To run it from this folder, use `stet run demo/forms.stet`. To use it in your own project, first run `stet add PATH/TO/cyclemerge local/cyclemerge` there.

```stet
import local/cyclemerge { ObjectHeap, Ref }

fn main() {
  var heap = ObjectHeap.new(1), forms = List<Ref>()  // Each heap needs its own id.
  form_type = heap.define("form", :value)
  field_type = heap.define("field", :value)
  for _ in 0..1000 {
    form = heap.add_draft(form_type, "Address", 1)  // A loop starts with a draft.
    heap.set_link(form, 0, heap.add(field_type, "Town", [form]))
    heap.freeze(form)
    forms.push(form)
  }

  report = heap.collect(edit forms)  // This updates the roots. Every other Ref is now stale.
  Console.print("{report}".trim_end())
}
```
```text
type   kept  merged  unreachable  bytes kept  bytes saved
form      1     999            0          28       27,972
field     1     999            0          25       24,975
total     2   1,998            0          53       52,947
memory in use: 24,431 bytes before, 499 after
```

demo/main.stet is a longer example, with mutable objects and reads.

## Using it
An object has a type, some bytes, and some links, each of which points at an object or at nothing. You refer to an object by a `Ref`. Its type's kind says what may happen to it.

| Kind | Can be written | Merged |
|-|-|-|
| `:value` | Only as a draft | Once it's immutable, with every value that reads the same |
| `:identity` | Only as a draft | Never. Use it if you compare these objects' Refs, or keep [something for each](#refs-as-keys) |
| `:mutable` | Always | Never |

| Call | What it does |
|-|-|
| `define(name, kind)` | Returns the type of that name, and creates it if it's new. |
| `add(type, bytes, links)` | Adds a finished object. |
| `add_draft(type, bytes, link_count)`, `freeze(object)` | Adds an object whose links you set later, and then makes it immutable. A draft that's never frozen is never merged. |
| `reopen(object)` | Makes a finished object a draft again, so that you can [correct it](#correcting-an-object). |
| `set_link(object, slot, target)`, `set_bytes(object, at, bytes)` | Writes to a draft or a mutable object. |
| `type_of`, `bytes`, `link_count`, `link(object, slot)`, `is_writable`, `has` | Reads an object. `type_name` names a type. |
| `collect(edit roots)` | Collects the heap, updates the roots, and returns a `Report`. |
| `hold`, `watch`, `attach`, `resolve`, `release`, `handle_count` | Makes and uses [handles](#handles). |
| `object_count()`, `size_in_bytes()`, `memory_in_use()` | [Measures the heap](#measuring-a-heap). |
| `trim()` | Gives all spare room back. |

**A collection makes every Ref stale, apart from the roots that you pass it.** So put each Ref that you still need in the roots, or make a handle from it.

A `Report` gives each type's kept, merged and unreachable objects, and their counted bytes. Its `memory_before` and `memory_after` are `memory_in_use()` just before and just after the collection, and `emptied` lists the handles that were emptied.

A call that can't be done fails with a `Refusal`, and changes nothing. A heap holds about 4 billion objects, and as many links. Each value that's been reopened may count as one more object, until the next collection.

### Correcting an object
`reopen` makes a finished value, or a finished object whose identity matters, a draft again. Write to it, and then freeze it. It's corrected in place, so its Ref stays good, and its handles and the links to it lead to the correction. Reopening a draft or a mutable object does nothing. This is demo/correction.stet:

```stet
import local/cyclemerge { ObjectHeap }

fn main() {
  var heap = ObjectHeap.new(1)
  label = heap.add(heap.define("text", :value), "Twon")
  form = heap.add_draft(heap.define("form", :value), "Address", 1)
  field = heap.add(heap.define("field", :value), "", [form, label])
  heap.set_link(form, 0, field)
  heap.freeze(form)

  heap.reopen(label)  // The field and the form stay finished.
  heap.set_bytes(label, 1, "ow")
  heap.freeze(label)

  linked = heap.link(field, 1) else panic("the field has a label")
  Console.print("The field asks for a {heap.bytes(linked).utf8_lossy()}.")
}
```
```text
The field asks for a Town.
```

**A value that a collection has merged is refused as `merged`.** It stands for several of your objects, so correcting it for one form would change the others too. It's refused from then on, even if just one link to it is left, and there's no call to correct all its forms at once. Any other value can be reopened, even if it has been through a collection or has equals that are still waiting for one.

- To replace a merged label, reopen the nearest object above it that isn't merged, and link that to a new one.
- When a whole loop has been merged, none of it can be reopened. Build it again with the correction, and link its owner to the new loop.
- A form that you load again can't be reopened if both copies were reachable in one collection. It can be if you dropped the earlier copy first.
- If some objects must always be open to correction, make their type `:identity`.

### Handles
A `Handle` stays good through any number of collections, and can be compared and used as a key. Each of these calls makes a new one, for any object, even a draft.

| Call | Keeps the object alive | Is emptied by the collection that finds |
|-|-|-|
| `hold(object)` | Always, as a root does | It's never emptied |
| `watch(object)` | Never | The object unreachable |
| `attach(object, owner)` | While the owner is reachable. It doesn't keep the owner alive | The owner unreachable, even if the object survives |

`resolve(handle)` gives the object's current Ref, or none once the handle is empty. `release(handle)` ends a handle, after which it's refused as `stale_handle`. Release the empty ones too: until then they're in `handle_count()` and the memory in use. A report's `emptied` lists the handles that its collection emptied, in the order that they were made.

Reachability is settled before merging, so an unreachable value's watch is emptied even if an equal value is kept. Handles neither cause nor prevent a merge. If a handle's object or owner is merged, the value that's kept takes its place. So once two equal forms have merged, what was attached to either stays for as long as one is in use.

**What you attach to a value each time that you load it piles up.** Whenever a collection reaches both the new copy and the last, they merge, and keep the attachments of both. Attach it to an owner that never merges instead, such as an `:identity` object that links to the form.

This cache, which is demo/layouts.stet, drops a form's layout when the form goes:

```stet
import local/cyclemerge { Handle, ObjectHeap, Ref, Report }

type LayoutCache { by_name: Map<Text, Handle> = Map(), names: Map<Handle, Text> = Map() }

// Each edition of a form has its own name.
fn LayoutCache.layout(edit self, edit heap: ObjectHeap, name: Str, form: Ref) -> Ref {
  if @by_name.get(name) is some(known) {
    return heap.resolve(known) else panic("emptied handles are dropped after each collection")
  }

  layout = heap.add(heap.define("layout", :mutable), "two columns", [form])
  handle = heap.attach(layout, owner: form)
  @by_name[name] = handle
  @names[handle] = name
  layout
}

// Call this after each collection. The report may list other parts' handles too.
fn LayoutCache.drop_emptied(edit self, edit heap: ObjectHeap, report: Report) {
  for handle in report.emptied {
    name = @names.swap_remove(handle) else continue
    @by_name.swap_remove(name)
    heap.release(handle)
  }
}

fn main() {
  var heap = ObjectHeap.new(1), cache = LayoutCache {}, forms = List<Ref>()
  for name in ["Address", "Payment"] {
    form = heap.add(heap.define("form", :value), name)
    _ = cache.layout(edit heap, name, form)
    forms.push(form)
  }

  _ = forms.pop()  // The payment form goes out of use.
  report = heap.collect(edit forms)
  cache.drop_emptied(edit heap, report)
  Console.print("{heap.object_count()} objects, and a layout for {cache.by_name.keys().join(", ")}")
}
```
```text
2 objects, and a layout for Address
```

### Refs as keys
**A Ref serves as a key only until the next collection,** whatever its object's kind. After that the object has a new Ref, and a Map that has the old one finds nothing, with no refusal. A handle stays good, but nothing leads from an object to its handles. So keep a watch beside each entry, and key the Map afresh after each collection. Use `:identity` or `:mutable` objects, since values that merge get one Ref between them. This is demo/names.stet:

```stet
import local/cyclemerge { Handle, ObjectHeap, Ref }

// The watch finds the object again once its Ref is stale.
type Name { text: Text, watch: Handle }
type Names { by_ref: Map<Ref, Name> = Map() }

fn Names.set(edit self, edit heap: ObjectHeap, object: Ref, text: Str) {
  name = Name { text, watch: heap.watch(object) }
  if @by_ref.put(object, name) is some(earlier) { heap.release(earlier.watch) }
}

fn Names.get(self, object: Ref) -> Str? { @by_ref.get(object)?.text }

// Call this after each collection. It keys each name by its object's new Ref, or drops it.
fn Names.renew(edit self, edit heap: ObjectHeap) {
  for _, name in replace(edit @by_ref, Map()) {
    if heap.resolve(name.watch) is some(object) {
      @by_ref[object] = name
    } else {
      heap.release(name.watch)
    }
  }
}

fn main() {
  var heap = ObjectHeap.new(1), names = Names {}
  desk = heap.define("desk", :identity)
  var roots = [heap.add(desk, "Desk"), heap.add(desk, "Desk")].list()
  names.set(edit heap, roots[0], "Ann")
  names.set(edit heap, roots[1], "Bob")
  roots.push(heap.add(heap.define("card", :value), "Card", [roots[1]]))

  for _ in 0..2 {
    heap.collect(edit roots)
    names.renew(edit heap)
    linked = heap.link(roots[2], 0) else panic("the card has a desk")
    Console.print("The card is for {names.get(linked) else "nobody"}.")
  }
}
```
```text
The card is for Bob.
The card is for Bob.
```

### More than one heap
`ObjectHeap.new` takes an id, which is any `u32`. A heap treats a Ref from a heap with another id as stale, and refuses such a Type as `unknown_type` and such a handle as `stale_handle`. So give each heap an id that no other has had, even one that it replaces. Take them all from one counter:

```stet
type HeapMaker { next_id: u32 = 0 }

fn HeapMaker.make(edit self) -> ObjectHeap {
  id = @next_id
  @next_id += 1
  ObjectHeap.new(id)
}
```

If your heaps can't share a counter, use `ObjectHeap.new(u32(Random.below(1 << 32)))`. Any two then have a chance of 1 in 4 billion of getting the same id.

Heaps with one id can't be told apart, and a copy of a heap keeps its id. It has the same handles, and from then on each heap changes only its own. Among heaps with one id, use a Ref, a Type or a handle only with the heap that made it, or with a copy of that heap that was made afterward. Any other may accept it, and read or write some other object. That includes an earlier copy that you've gone back to.

## Memory
### Measuring a heap
`size_in_bytes()` and a report's rows give counted sizes. An object counts as 17 bytes, 4 for each link, and its own bytes. That's not the memory in use, which is less wherever contents repeat.

`memory_in_use()` gives the bytes that the heap's objects, types, handles and tables really take in a native 64-bit build, and counts once whatever is stored once. It leaves out spare room, a collection's working memory, and a bit for each object that says whether it was merged, which is about 1% at most. Its time grows with the types, and not with the objects.

A collection keeps some spare room for speed, and `trim()` gives it all back. Trimming frees and merges no object, changes no handle, and makes no Ref stale. Afterward, a heap of over 1 MB really holds within a fifth of its `memory_in_use()`, though the runtime may take a few seconds to pass what was freed on to the system. Trimming moves the heap's lists, and holds some of them twice meanwhile.

### What objects take
Equal contents are stored once. That's usually done as they're added, but a repeat may wait for the next collection if it was a draft, or if the heap has more than about 250,000 different contents. Only finished values count toward that, including the unreachable ones and what corrected ones held before. Drafts, mutable objects and those whose identity matters never do, however many there are.

An object whose contents are stored already takes 4 bytes if it has no links, and otherwise 8, and 4 for each link. Each different content, and each draft or other object that can't be merged, takes 24 more and its own bytes. The tables that find repeats take 4.4 MB at most, and up to 64 bytes more for each content that they have no slot for, which is rare unless the bytes were chosen to collide. A collection also keeps some records, to speed up the next. `memory_in_use()` counts all of that.

Between two collections, a value's corrections cost one extra copy of its contents at most, however many there are. That's in `memory_in_use()`, and not in the counted size. A corrected value may be stored apart from its equals until the next collection, which merges them.

A handle takes 32 to 40 bytes once there are many.

### What a collection needs
**A collection needs at most this many bytes,** besides what the heap holds already. `roots` is the number of roots that you pass it.

```text
10 * memory_in_use() + 32 * roots + 1 MB
```

So a heap that measures 400 MB and has one root needs up to 4,001 MB more while it's collected. Most need less than four times their measure. The worst that's known needs over half of the limit: it's a long chain of tiny values, with a mutable object that links to each. Call `trim` first if you need to know what the heap holds already, since `memory_in_use()` leaves out its spare room.

## Speed
For n objects and m links, a collection takes O(n + m log n) time besides hashing and moving the bytes, even if the bytes and links were chosen to collide. Nothing recurses, so a long chain can't overflow the stack. It all runs on one core.

A value's first reopening copies its bytes, and looks at no other object. The next collection then looks for that value's equals. If you reopen or freeze an object that has been through a collection, the next one looks at the whole heap again, however many were corrected. For the service below, that takes about four times as long as its usual one.

Making, resolving or releasing a handle is a lookup in a hash table. With h handles in any arrangement, a collection takes O(n + m + h log h) more time at most. It reads an object twice if only attachments keep it alive, so prefer a root or a hold for most of a heap. A million objects that are attached to each other in a ring are collected in about 0.25 s.

| Heap | Objects before | After | To build | To collect | Peak memory |
|-|-:|-:|-:|-:|-:|
| A service's 100,000 forms, of 500 designs | 24.9 million | 844,281 | 0.4 s | 0.13 s | 303 MB |
| The same, each time that 1,000 are replaced | 1.1 million | 844,000 | 15 ms, with its collection | | |
| Two equal chains and two equal loops | 40 million | 20 million | 0.2 s | 0.2 s | 742 MB |
| Two equal chains that hang from one value | 4.0 million | 2.0 million | 0.02 s | 0.2 s | 221 MB |
| Texts that all differ | 4.0 million | 4.0 million | 0.2 s | 0.2 s | 351 MB |
| Two loops that spell a Fibonacci word, the method's worst case | 2.7 million | 1.3 million | 0.04 s | 0.3 s | 86 MB |
| Two tangled copies of a random graph, all added as drafts | 4.0 million | 2.0 million | 1.1 s | 1.4 s | 348 MB |

To time your own machine, run `stet build bench/main.stet -o tmp/bench`. Then run tmp/bench with `100000 service` or `40000000 chains_and_rings` for the first rows, and with no arguments for the rest.

## What's proved
These are claims in cyclemerge.stet, which the compiler proves for every input. They're about calls that return, and none covers running out of memory.

### Adding, reading and writing
- An object reads back as it was added. Adding, freezing or writing changes no other object. An immutable object stays as it is, and refuses writes, until it's reopened.
- A write changes just the link or the bytes that it names. It's accepted exactly when its object is a draft or mutable, its position is inside the object, and any Ref that it stores is current.
- An add is accepted exactly when its type is known, its Refs are current and the heap isn't full. It isn't full before it has 4 billion objects or links, counting at most one more object for each reopening since the last collection.
- Reopening makes just that object writable. It changes no object's type, bytes or links, no handle, and neither the object count nor the counted size, and no Ref goes stale.
- Reopening is accepted exactly when the Ref is current, except that a finished value is refused if it's recorded as merged or the heap is full. Only a collection changes that record.
- Every call refuses a Ref, a Type or a handle from a heap with another id, and two such heaps' Refs, Types and handles are never equal.
- A call that's refused changes nothing.
- `object_count` and `size_in_bytes` are what the objects add up to.
- `define`, `add`, `add_draft`, `freeze`, `reopen`, `trim`, the two writes and the reads of an object never panic, unless the heap's counted size reaches 2^63 bytes.
- `trim` leaves every object and type as it was, and the same Refs current, so it changes no read or write. It never raises `memory_in_use()`.

### Making and using handles
- Making a handle is accepted exactly when its Refs are current. The handle differs from every earlier one, and resolves to that object.
- Resolving and releasing are accepted exactly when the heap made the handle and it hasn't been released, and they never panic. A released handle is refused for good, and an empty one stays empty.
- Making or releasing one changes no object and no other handle, and changes `handle_count` by one. No other call changes that count, and only a collection changes what a handle gives.

### Collecting
- Every sequence of reads from the roots, or from a handle that isn't emptied, gives the same types, bytes and empty links as before, and finds the same objects writable.
- No object is split in two, and only immutable values are merged. So a handle that isn't emptied has the object and the owner that it had, or values that those were merged with.
- A hold is never emptied, and the report lists exactly the handles that were, once each and in the order that they were made.
- Each type's row of the report has what's left as kept, and its merged and unreachable add up to what the type lost.
- The report's two figures for memory are what `memory_in_use()` gives before and after.
- A collection is refused exactly when one of its roots is stale. Afterward every root is current, and every earlier Ref is refused for good.
- A collection always ends.

The first two of those rest partly on checks that run in every collection. It checks that each merge joins objects that read the same, and that it drops nothing that a kept object links to, and it panics if either is false. So a bug in choosing what to merge or drop could cause a panic or miss a saving, but couldn't change a read.

## What's only tested
These three are tested claims, which means that the tests check them after their collections. The checks are in core/audit.stet.
- A collection leaves nothing unreachable and no two values that can't be told apart, so a second pass saves nothing and empties nothing.
- It frees exactly what's unreachable, and empties exactly the handles that lost their watched object or their owner. That's what makes an attachment keep its object alive, and divides a type's losses between merged and unreachable.
- It records as merged exactly the objects that stand for more than one. That's what keeps the correction of one form from showing in its former equals.

The tests also compare the heap with a plain version, which never frees anything and compares objects by trying every sequence of reads. They use every graph of a few tiny sizes, random graphs, long lists, designs that come and go over several collections, and random series of calls. The last two are run with handles and corrections too. Other tests aim at one of the collector's shortcuts each.

These are only tested too:
- A refused call gives the right `Refusal`, a report prints the right table, and `collect` never panics.
- Long chains and loops are collected quickly, and correctly. test/large.stet tries ten shapes of heap, most with two million objects, and the service's load.
- A million attachments are collected quickly in four arrangements, calls on millions of handles are quick, and released handles don't pile up (test/many_handles.stet).
- Two million objects are corrected quickly, and just the service's unmerged labels can be (test/corrections.stet).
- Bytes and links that are chosen to collide don't stall a collection, and their repeats are stored once (test/flood.stet).
- A heap stores no more copies of contents than [Memory](#what-objects-take) allows, in random series of calls (tests/copies.tests), over a thousand corrections of 1 MB values (test/corrections.stet), and among millions of objects that can't be merged (test/measure_of_repeats.stet).
- `memory_in_use()` counts repeats once, and is quick on a large heap (test/measure_of_repeats.stet). A trimmed heap holds what that says, and no spare room, by the runtime's own count (test/measure_after_trim.stet).
- A collection stays within its limit on memory on over 300 heaps, and one of them needs more than half of it (test/peak_memory.stet).
- A collection gives spare room back (test/room_after_set_calls.stet and test/room_after_drawn_calls.stet).
- Trimming changes no later collection's counts (tests/sessions.tests).

## Working on the package
Start with cyclemerge.stet, which has every public call and its claims. Then read core/arena.stet and core/pool.stet for how objects are stored, and core/collection.stet for the steps of a collection. To read a module without its proofs, run `stet doc core/copying.stet --code`.

A collection marks what's reachable (core/marking.stet), groups it by type and contents, splits the groups by Hopcroft's partition refinement (core/refinement.stet), and compacts what's left (core/compaction.stet). A few shortcuts keep most objects out of refinement, which is the slow part.

| Shortcut | Where |
|-|-|
| An exact copy of a structure is left out as soon as it's been marked. | core/copying.stet, core/clusters.stet |
| Two quick forms of refinement single out the objects that can't merge. | core/sifting.stet |
| What the last collection kept is refined again only if something new may equal it. | core/ages.stet, core/recall.stet |
| A structure that can't change and links to nothing else but leaves isn't read again to mark it. | core/seals.stet |

The proofs' terms are in core/soundness.stet, journal.stet, measures.stet, ranks.stet and renumbering.stet, and most of their lemmas are in core/proofs/. None of that is built into a program.

The tests are in tests/ and beside the modules, and the plain version is tests/plain.tests. The scripts in test/ try large heaps, and support/ has the helpers that they share. NOTES.md lists the rules that must always hold. Before you commit a change, run `stet prove --thorough` and `stet test --thorough --scripts`.
