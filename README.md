# cyclemerge
A heap of linked objects for Stet programs, with a deep collection. Besides freeing what's unreachable, it merges immutable objects that no sequence of reads can tell apart, even when they form loops, and then compacts the heap and reports the savings by type. It suits a service that loads the same structures many times over, such as form definitions whose fields point back at their form.

Add it with `stet add PATH/TO/cyclemerge local/cyclemerge`. Then:

```stet
import local/cyclemerge { ObjectHeap, Ref }

fn main() {
  var heap = ObjectHeap.new(1), forms = List<Ref>()  // Each heap needs its own id.
  form_type = heap.define("form", :value)
  field_type = heap.define("field", :value)
  for _ in 0..1000 {
    form = heap.add_draft(form_type, "Address", 1)  // A loop starts with a draft.
    heap.set_link(form, 0, heap.add(field_type, "Town", [form]))
    heap.freeze(form)
    forms.push(form)
  }

  report = heap.collect(edit forms)  // This updates the roots. Every other Ref is now stale.
  Console.print("{report}")
}
```
```text
type   kept  merged  unreachable  bytes kept  bytes saved
form      1     999            0          28       27,972
field     1     999            0          25       24,975
total     2   1,998            0          53       52,947
memory in use: 24,431 bytes before, 499 after
```

demo/main.stet is a longer example, with mutable objects and reads. Build it with `stet build demo/main.stet -o tmp/demo`.

## Using it
An object has a type, some bytes, and some links, each of which points at an object or at nothing. Its type's kind says what may happen to it.

| Kind | Can be written | Merged |
|-|-|-|
| `:value` | Only as a draft | Once it's immutable, with every value that reads the same |
| `:identity` | Only as a draft | Never. Use it if you compare these objects' Refs, or keep [something for each](#refs-as-keys) |
| `:mutable` | Always | Never |

| Call | What it does |
|-|-|
| `define(name, kind)` | Returns the type of that name, and creates it if it's new. |
| `add(type, bytes, links)` | Adds a finished object. |
| `add_draft(type, bytes, link_count)`, `freeze(object)` | Adds an object whose links you set later, and then makes it immutable. A draft that's never frozen is never merged. |
| `reopen(object)` | Makes a finished object a draft again, as below. |
| `set_link(object, slot, target)`, `set_bytes(object, at, bytes)` | Writes to a draft or a mutable object. |
| `type_of`, `bytes`, `link_count`, `link(object, slot)`, `is_writable`, `has` | Reads an object. `type_name` names a type. |
| `collect(edit roots)` | Collects, and returns a `Report` with each type's kept, merged and unreachable objects and counted bytes. Its `memory_before` and `memory_after` are `memory_in_use()` just before and just after, and `emptied` lists the handles that it emptied. |
| `hold`, `watch`, `attach`, `resolve`, `release`, `handle_count` | Make and use handles, as below. |
| `object_count()`, `size_in_bytes()` | Measures the heap. Here and in a report's rows, an object counts as 17 bytes, 4 for each link, and its own bytes. That's not the memory in use, which is less wherever contents repeat. |
| `memory_in_use()` | The bytes that the heap's objects, types, handles and tables really take, with whatever is stored once counted once. It leaves out spare room, a collection's working memory (see [Memory](#memory)), and a bit for each object that says whether it was merged, which is about 1% at most. Its time grows with the types, and not with the objects. |
| `trim()` | Gives all spare room back, some of which a collection keeps for speed. It frees and merges no object, changes no handle, and no Ref goes stale. Afterward, a heap of over 1 MB really holds within a fifth of its `memory_in_use()`, though the runtime may take a few seconds to pass what was freed on to the system. It moves the heap's lists, and holds some of them twice meanwhile. |

A call that can't be done fails with a `Refusal`. Put every Ref that you still need in the roots, or make a handle from it, since any other is refused after a collection. A heap holds about 4 billion objects, and as many links. Each value that's been reopened may count as one more object, until the next collection.

### Correcting an object
`reopen` makes a finished value, or a finished object whose identity matters, a draft again. Write to it, and then freeze it. It's corrected in place, so its Ref stays good, and its handles and the links to it lead to the correction. Reopening a draft or a mutable object does nothing. This is demo/correction.stet:

```stet
import local/cyclemerge { ObjectHeap }

fn main() {
  var heap = ObjectHeap.new(1)
  label = heap.add(heap.define("text", :value), "Twon")
  form = heap.add_draft(heap.define("form", :value), "Address", 1)
  field = heap.add(heap.define("field", :value), "", [form, label])
  heap.set_link(form, 0, field)
  heap.freeze(form)

  heap.reopen(label)  // The field and the form stay finished.
  heap.set_bytes(label, 1, "ow")
  heap.freeze(label)

  linked = heap.link(field, 1) else panic("the field has a label")
  Console.print("The field asks for a {heap.bytes(linked).utf8_lossy()}.")
}
```
```text
The field asks for a Town.
```

**A value that a collection has merged is refused as `merged`.** It stands for several of your objects, so correcting it for one form would change the others too. Any other value can be reopened, even if it has been through a collection or has equals that are still waiting for one. To replace a merged label, reopen the nearest object above it that isn't merged, and link that to a new one. If some objects must always be open to correction, make their type `:identity`.

### Handles
A `Handle` stays good through any number of collections, and can be compared and used as a key. Each of these calls makes a new one, for any object, even a draft.

| Call | Keeps the object alive | Is emptied by the collection that finds |
|-|-|-|
| `hold(object)` | Always, as a root does | It's never emptied |
| `watch(object)` | Never | The object unreachable |
| `attach(object, owner)` | While the owner is reachable. It doesn't keep the owner alive | The owner unreachable, even if the object survives |

`resolve(handle)` gives the object's current Ref, or none once the handle is empty. `release(handle)` ends a handle, after which it's refused as `stale_handle`. Release the empty ones too: until then they're in `handle_count()` and the memory in use. A report's `emptied` lists the handles that its collection emptied, in the order that they were made.

Reachability is settled before merging, so an unreachable value's watch is emptied even if an equal value is kept. If a handle's object or owner is merged, the value that's kept takes its place. So once two equal forms have merged, what was attached to either stays for as long as one is in use.

This cache, which is demo/layouts.stet, drops a form's layout when the form goes:

```stet
import local/cyclemerge { Handle, ObjectHeap, Ref, Report }

type LayoutCache { by_name: Map<Text, Handle> = Map(), names: Map<Handle, Text> = Map() }

// Each edition of a form has its own name.
fn LayoutCache.layout(edit self, edit heap: ObjectHeap, name: Str, form: Ref) -> Ref {
  if @by_name.get(name) is some(known) {
    return heap.resolve(known) else panic("emptied handles are dropped after each collection")
  }

  layout = heap.add(heap.define("layout", :mutable), "two columns", [form])
  handle = heap.attach(layout, owner: form)
  @by_name[name] = handle
  @names[handle] = name
  layout
}

// Call this after each collection. The report may list other parts' handles too.
fn LayoutCache.drop_emptied(edit self, edit heap: ObjectHeap, report: Report) {
  for handle in report.emptied {
    name = @names.swap_remove(handle) else continue
    @by_name.swap_remove(name)
    heap.release(handle)
  }
}

fn main() {
  var heap = ObjectHeap.new(1), cache = LayoutCache {}, forms = List<Ref>()
  for name in ["Address", "Payment"] {
    form = heap.add(heap.define("form", :value), name)
    _ = cache.layout(edit heap, name, form)
    forms.push(form)
  }

  _ = forms.pop()  // The payment form goes out of use.
  report = heap.collect(edit forms)
  cache.drop_emptied(edit heap, report)
  Console.print("{heap.object_count()} objects, and a layout for {cache.by_name.keys().join(", ")}")
}
```
```text
2 objects, and a layout for Address
```

### Refs as keys
**A Ref serves as a key only until the next collection,** whatever its object's kind. After that the object has a new Ref, and a Map that has the old one finds nothing, with no refusal. A handle stays good, but nothing leads from an object to its handles. So keep a watch beside each entry, and key the Map afresh after each collection. Use `:identity` or `:mutable` objects, since values that merge get one Ref between them. This is demo/names.stet:

```stet
import local/cyclemerge { Handle, ObjectHeap, Ref }

// The watch finds the object again once its Ref is stale.
type Name { text: Text, watch: Handle }
type Names { by_ref: Map<Ref, Name> = Map() }

fn Names.set(edit self, edit heap: ObjectHeap, object: Ref, text: Str) {
  name = Name { text, watch: heap.watch(object) }
  if @by_ref.put(object, name) is some(earlier) { heap.release(earlier.watch) }
}

fn Names.get(self, object: Ref) -> Str? { @by_ref.get(object)?.text }

// Call this after each collection. It keys each name by its object's new Ref, or drops it.
fn Names.renew(edit self, edit heap: ObjectHeap) {
  for _, name in replace(edit @by_ref, Map()) {
    if heap.resolve(name.watch) is some(object) {
      @by_ref[object] = name
    } else {
      heap.release(name.watch)
    }
  }
}

fn main() {
  var heap = ObjectHeap.new(1), names = Names {}
  desk = heap.define("desk", :identity)
  var roots = [heap.add(desk, "Desk"), heap.add(desk, "Desk")].list()
  names.set(edit heap, roots[0], "Ann")
  names.set(edit heap, roots[1], "Bob")
  roots.push(heap.add(heap.define("card", :value), "Card", [roots[1]]))

  for _ in 0..2 {
    heap.collect(edit roots)
    names.renew(edit heap)
    linked = heap.link(roots[2], 0) else panic("the card has a desk")
    Console.print("The card is for {names.get(linked) else "nobody"}.")
  }
}
```
```text
The card is for Bob.
The card is for Bob.
```

### More than one heap
`ObjectHeap.new` takes an id, which is any `u32`. A heap treats a Ref from a heap with another id as stale, and refuses such a Type as `unknown_type` and such a handle as `stale_handle`. So give each heap an id that no other has had, even one that it replaces. Take them all from one counter:

```stet
type HeapMaker { next_id: u32 = 0 }

fn HeapMaker.make(edit self) -> ObjectHeap {
  id = @next_id
  @next_id += 1
  ObjectHeap.new(id)
}
```

If your heaps can't share a counter, use `ObjectHeap.new(u32(Random.below(1 << 32)))`. Any two then have a chance of 1 in 4 billion of getting the same id.

Heaps with one id can't be told apart, and a copy of a heap keeps its id. It has the same handles, and from then on each heap changes only its own. Among heaps with one id, use a Ref, a Type or a handle only with the heap that made it, or with a copy of that heap that was made afterward. Any other may accept it, and read or write some other object. That includes an earlier copy that you've gone back to.

## Memory
Equal contents are stored once. That's usually done as they're added, but a repeat may wait for the next collection if it was a draft, or if the heap has more than about 250,000 different contents. Only finished values count toward that, including the unreachable ones and what corrected ones held before. Drafts, mutable objects and those whose identity matters never do, however many there are.

An object whose contents are stored already takes 4 bytes if it has no links, and otherwise 8, and 4 for each link. Each different content, and each draft or other object that can't be merged, takes 24 more and its own bytes. The tables that find repeats take 4.4 MB at most, and up to 64 bytes more for each content that they have no slot for, which is rare unless the bytes were chosen to collide. A collection also keeps some records, to speed up the next. `memory_in_use()` counts all of that.

Between two collections, a value's corrections cost one extra copy of its contents at most, however many there are. That's in `memory_in_use()`, and not in the counted size. A corrected value may be stored apart from its equals until the next collection, which merges them.

**A collection needs at most this many bytes,** besides what the heap holds already. `roots` is the number of roots that you pass it.

```text
10 * memory_in_use() + 32 * roots + 1 MB
```

So a heap that measures 400 MB and has one root needs up to 4,001 MB more while it's collected. Most need less than four times their measure. The worst that's known needs over half of the limit: it's a long chain of tiny values, with a mutable object that links to each. Call `trim` first if you need to know what the heap holds already, since `memory_in_use()` leaves out its spare room.

## Speed
A collection marks what's reachable, groups it by type and contents, and splits the groups by Hopcroft's partition refinement. For n objects and m links, that takes O(n + m log n) time besides hashing and moving the bytes, even if the bytes and links were chosen to collide. Nothing recurses, and it all runs on one core. A few steps keep most objects out of the slow part:

| Step | Where |
|-|-|
| An exact copy of a structure is left out as soon as it's been marked. | core/copying.stet, core/clusters.stet |
| Two quick forms of refinement single out the objects that can't merge. | core/sifting.stet |
| What the last collection kept is refined again only if something new may equal it. Reopening or freezing an object that has been through a collection gives that up once. | core/ages.stet, core/recall.stet |
| A structure that can't change and links to nothing else but leaves isn't read again to mark it. | core/seals.stet |

A value's first reopening copies its bytes, and looks at no other object. The next collection then looks for that value's equals. If the object has been through a collection, the next one looks at the whole heap again, however many were corrected. For the service below, that takes about four times as long as its usual one.

A handle takes 32 to 40 bytes once there are many, and making, resolving or releasing one is a lookup in a hash table. With h handles in any arrangement, a collection takes O(n + m + h log h) more time at most. It reads an object twice if only attachments keep it alive (core/ties.stet), so prefer a root or a hold for most of a heap. A million objects that are attached to each other in a ring are collected in about 0.25 s.

| Heap | Objects before | After | To build | To collect | Peak memory |
|-|-:|-:|-:|-:|-:|
| A service's 100,000 forms, of 500 designs | 24.9 million | 844,281 | 0.4 s | 0.13 s | 303 MB |
| The same, each time that 1,000 are replaced | 1.1 million | 844,000 | 15 ms, with its collection | | |
| Two equal chains and two equal loops | 40 million | 20 million | 0.2 s | 0.2 s | 742 MB |
| Two equal chains that hang from one value | 4.0 million | 2.0 million | 0.02 s | 0.2 s | 221 MB |
| Texts that all differ | 4.0 million | 4.0 million | 0.2 s | 0.2 s | 351 MB |
| Two loops that spell a Fibonacci word, the method's worst case | 2.7 million | 1.3 million | 0.04 s | 0.3 s | 86 MB |
| Two tangled copies of a random graph, all added as drafts | 4.0 million | 2.0 million | 1.1 s | 1.4 s | 348 MB |

To time your own machine, build bench/main.stet in the same way as the demo. Run it with `100000 service` or `40000000 chains_and_rings` for the first rows, and with no arguments for the rest.

## What's proved, and what's tested
The claims that a user relies on are in cyclemerge.stet. They're about calls that return, and none covers running out of memory.

**Proved of adding, reading and writing:**
- An object reads back as it was added. Adding, freezing or writing changes no other object. An immutable object stays as it is, and refuses writes, until it's reopened.
- A write changes just the link or the bytes that it names. It's accepted exactly when its object is a draft or mutable, its position is inside the object, and any Ref that it stores is current.
- An add is accepted exactly when its type is known, its Refs are current and the heap isn't full. It isn't full before it has 4 billion objects or links, counting at most one more object for each reopening since the last collection.
- Reopening makes just that object writable. It changes no object's type, bytes or links, no handle, and neither the object count nor the counted size, and no Ref goes stale.
- Reopening is accepted exactly when the Ref is current, except that a finished value is refused if it's recorded as merged or the heap is full. Only a collection changes that record. Whether the record is right is only tested, so it isn't proved that correcting one form leaves its former equals alone.
- Every call refuses a Ref, a Type or a handle from a heap with another id, and two such heaps' Refs, Types and handles are never equal.
- A call that's refused changes nothing. Which `Refusal` it gives is only tested.
- `object_count` and `size_in_bytes` are what the objects add up to.
- `define`, `add`, `add_draft`, `freeze`, `reopen`, `trim`, the two writes and the reads of an object never panic, unless the heap's counted size reaches 2^63 bytes.
- `trim` leaves every object and type as it was, and the same Refs current, so it changes no read or write. It never raises `memory_in_use()`.

**Proved of handles:**
- Making one is accepted exactly when its Refs are current. The handle differs from every earlier one, and resolves to that object.
- Resolving and releasing are accepted exactly when the heap made the handle and it hasn't been released, and they never panic. A released handle is refused for good, and an empty one stays empty.
- Making or releasing one changes no object and no other handle, and changes `handle_count` by one. No other call changes that count, and only a collection changes what a handle gives.

**Proved of a collection:**
- Every sequence of reads from the roots, or from a handle that isn't emptied, gives the same types, bytes and empty links as before, and finds the same objects writable.
- No object is split in two, and only immutable values are merged. So a handle that isn't emptied has the object and the owner that it had, or values that those were merged with.
- A hold is never emptied, and the report lists exactly the handles that were, once each and in the order that they were made. Which watches and attachments are emptied is only tested, so it isn't proved that an attachment keeps its object alive.
- Each type's row of the report has what's left as kept, and its merged and unreachable add up to what the type lost. How that's divided between the two is only tested, and so is the printed table.
- The report's two figures for memory are what `memory_in_use()` gives before and after. How close that is to what the heap really takes is only tested.
- It's refused exactly when one of its roots is stale. After it, every earlier Ref is refused for good.
- It ends, though the proof doesn't say how soon.

**Checked on every collection.** The first two rules of a collection rest partly on checks that run each time. Choosing which objects to merge or drop isn't all proved. So a collection checks that each merge joins objects that read the same, and that it drops nothing that a kept object links to, and it panics if either is false. A bug in that choice could cause a panic or miss a saving, but couldn't change a read. There's no proof that `collect` never panics: that's only tested.

**Only tested:**
- Nothing unreachable and no two indistinguishable values remain, and a second pass saves nothing and empties nothing. This is a tested claim, which means that it's checked after each collection in a test. Its checks are in core/audit.stet, and also cover the shortcuts that one collection leaves for the next.
- A collection frees exactly what's unreachable, and empties exactly the handles that lost their watched object or their owner. This is a tested claim too.
- A collection records exactly the objects that stand for more than one, so a correction never shows in another object. This is a tested claim as well.
- The collector's answers match a plain version that never frees anything, and compares objects by trying every sequence of reads. The tests cover every graph of a few tiny sizes, random graphs, long lists, designs that come and go over several collections, and random series of calls. The last two are run with handles and corrections too. Others aim at one shortcut each, such as structures that differ only past what's hashed.
- Long chains and loops are collected quickly. test/large.stet checks the time, the counts and the savings on ten shapes of heap, most with two million objects, and reads each back. It also checks the counts over the service's load, and reads that back after five of its collections.
- A million attachments are collected quickly in four arrangements, calls on millions of handles are quick, and released handles don't pile up (test/many_handles.stet).
- Two million objects are corrected quickly, and just the service's unmerged labels can be (test/corrections.stet).
- Bytes and links that are chosen to collide don't stall it, and their repeats are stored once (test/flood.stet).
- A heap stores no more copies of contents than [Memory](#memory) allows, in drawn series of calls (tests/copies.tests), over a thousand corrections of 1 MB values (test/corrections.stet), and among millions of objects that can't be merged (test/measure_of_repeats.stet).
- A collection stays within its limit on memory, by the runtime's own count, on over 300 heaps, and one of them needs more than half of it (test/peak_memory.stet).
- A collection gives spare room back (test/room_after_set_calls.stet), after drawn series of calls too (test/room_after_drawn_calls.stet).
- `memory_in_use()` counts repeats once, and is quick on a large heap (test/measure_of_repeats.stet). A trimmed heap holds what it says, and no spare room, by the runtime's own count (test/measure_after_trim.stet). Its sizes are those of a native 64-bit build.
- Trimming changes no later collection's counts, in drawn series of calls.

The proofs' terms are in core/soundness.stet, journal.stet, measures.stet, ranks.stet and renumbering.stet, and most of their lemmas are in core/proofs/. None of that is built into a program. To read a module without its proofs, run `stet doc core/copying.stet --code`.
