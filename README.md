# cyclemerge
A heap of linked objects for Stet programs, with a deep collection. Besides freeing what's unreachable, it merges immutable objects that no sequence of reads can tell apart, even when they form loops, and then compacts the heap and reports the savings by type. It suits a service that loads the same structures many times over, such as form definitions whose fields point back at their form.

Add it with `stet add PATH/TO/cyclemerge local/cyclemerge`. Then:

```stet
import local/cyclemerge { ObjectHeap, Ref }

fn main() {
  var heap = ObjectHeap.new(), forms = List<Ref>()
  form_type = heap.define("form", :value)
  field_type = heap.define("field", :value)
  for _ in 0..1000 {
    form = heap.add_draft(form_type, "Address", 1)  // A loop starts with a draft.
    heap.set_link(form, 0, heap.add(field_type, "Town", [form]))
    heap.freeze(form)
    forms.push(form)
  }

  report = heap.collect(edit forms)  // This updates the roots. Every other Ref is now stale.
  Console.print("{report}")
}
```
```text
type   kept  merged  unreachable  bytes kept  bytes saved
form      1     999            0          28       27,972
field     1     999            0          25       24,975
total     2   1,998            0          53       52,947
```

demo/main.stet is a longer example, with mutable objects and reads. Build it with `stet build demo/main.stet -o tmp/demo`.

## Using it
An object has a type, some bytes, and some links, each of which points at an object or at nothing. Its type's kind says what may happen to it.

| Kind | Can be written | Merged |
|-|-|-|
| `:value` | Only as a draft | Once it's immutable, with every value that reads the same |
| `:identity` | Only as a draft | Never. Use it if you compare these objects' Refs, or use them as keys |
| `:mutable` | Always | Never |

| Call | What it does |
|-|-|
| `define(name, kind)` | Returns the type of that name, and creates it if it's new. |
| `add(type, bytes, links)` | Adds a finished object. |
| `add_draft(type, bytes, link_count)`, `freeze(object)` | Adds an object whose links you set later, and then makes it immutable. A draft that's never frozen is never merged. |
| `set_link(object, slot, target)`, `set_bytes(object, at, bytes)` | Writes to a draft or a mutable object. |
| `type_of`, `bytes`, `link_count`, `link(object, slot)`, `is_writable`, `has` | Reads an object. `type_name` names a type. |
| `collect(edit roots)` | Collects, and returns a `Report` with each type's kept, merged and unreachable objects and bytes. |
| `object_count()`, `size_in_bytes()` | Measures the heap. An object takes 17 bytes, 4 for each link, and its own bytes. |

A call that can't be done fails with a `Refusal`. Put every Ref that you still need in the roots, since any other is refused after a collection. Use a Ref or a Type only with the heap that made it, as one from another heap isn't always noticed. A heap holds about 4 billion objects, and as many links.

## Speed
A collection marks what's reachable, groups it by type and contents with a hash table, and splits the groups by Hopcroft's partition refinement. For n objects and m links, that takes O(n + m log n) time besides hashing and moving the bytes. Nothing recurses. On the benchmark's heaps, it needs roughly 40 to 60 bytes of scratch memory for each object.

| Heap | Objects before | After | Time on one core |
|-|-:|-:|-:|
| 16,528 circular forms, of 100 designs | 4.0 million | 23,303 | 0.3 s |
| Two equal chains | 4.0 million | 2.0 million | 0.2 s |
| Two equal chains | 100 million | 50 million | 5 s |
| Texts that all differ | 4.0 million | 4.0 million | 0.6 s |
| Two loops that spell a Fibonacci word, the method's worst case | 2.7 million | 1.3 million | 0.8 s |
| Two tangled copies of a random graph | 4.0 million | 2.0 million | 1.6 s |

To time your own machine, build bench/main.stet in the same way as the demo, and run it.

## What's proved, and what's tested
Proved, for calls that return:
- A call that's refused changes nothing.
- A write is accepted exactly when its object is a draft or mutable, its position is inside the object, and any Ref that it stores is current. No call other than `collect` makes an immutable object writable. That `collect` doesn't is only tested.
- A collection is refused exactly when one of its roots is stale. After it, every earlier Ref is refused for good, by every read and write.

The collector's answers are only tested, against a plain version that never merges and compares objects by trying every sequence of reads. The tests cover every graph of a few tiny sizes, random graphs, and random series of calls, and check that:
- Every read gives the same value after a collection, and a write changes only its own object.
- Mutable objects, drafts and those whose identity matters are never merged or split.
- Nothing unreachable and no two indistinguishable values remain, and a second pass saves nothing.
- The report matches what the heap lost.

test/large.stet checks the object counts, the savings and the time on eight shapes of heap, most with two million objects. The collector's indexes and sums are checked at run time where the compiler couldn't prove them.
