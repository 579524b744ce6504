// Examples of what's merged and what isn't, written as a user of the package would write them.

import cyclemerge { Kind, ObjectHeap, Ref }
import ./helpers { counts }

// Adds a loop with one object for each letter, and returns the first.
fn add_ring(edit heap: ObjectHeap, letters: Str, kind: Kind = :value) -> Ref {
  node = heap.define("{kind} node", kind)
  first = heap.add_draft(node, letters[..1], 1)
  var next = first
  for letter in reverse letters.bytes[1..] { next = heap.add(node, [letter], [next]) }
  heap.set_link(first, 0, next)
  if kind != :mutable { heap.freeze(first) }
  first
}

fn objects_left_of_rings(rings: [Str], kind: Kind = :value) -> Int {
  var heap = ObjectHeap.new(1)
  var roots = rings.map(letters => add_ring(edit heap, letters, kind))
  heap.collect(edit roots)
  heap.object_count()
}

test objects_left_of_rings {
  ["ab", "ab"], :value       => 2
  ["abc", "bca"], :value     => 3
  ["a", "aa", "aaa"], :value => 1
  ["abab", "ababab"], :value => 2
  ["abc", "acb"], :value     => 6
  ["aaab", "aab"], :value    => 7
  ["aa", "aa"], :identity    => 4
  ["aa", "aa"], :mutable     => 4
}

test "a chain that leads into a loop of the same values folds into it" {
  var heap = ObjectHeap.new(1)
  ring = add_ring(edit heap, "ab")
  var roots = [heap.add(heap.type_of(ring), "b", [ring])]
  heap.collect(edit roots)
  expect heap.object_count() == 2 and heap.bytes(roots[0]) == "b".bytes
  expect heap.link(try heap.link(roots[0], 0), 0) == roots[0]
}

test "values differ by type, bytes, number of links, and which slot has a link" {
  var heap = ObjectHeap.new(1)
  a = heap.define("a", :value)
  b = heap.define("b", :value)
  var roots = List<Ref>()
  for _ in 0..2 {
    empty = heap.add(a, "")
    roots.extend([
      empty,
      heap.add(b, ""),
      heap.add(a, [0]),
      heap.add(a, [0, 0, 0, 0]),
      heap.add(a, "", [none]),
      heap.add(a, "", [empty]),
      heap.add(a, "", [empty, none]),
      heap.add(a, "", [none, empty]),
    ])
  }

  heap.collect(edit roots)
  expect heap.object_count() == 8 and roots[..8] == roots[8..]
}

test "floats merge only if their bits are the same" {
  var heap = ObjectHeap.new(1)
  float = heap.define("float", :value)
  (zero, negative_zero, nan) = (u64(0), u64(1) << 63, u64(0x7ff8_0000_0000_0000))
  var roots = [zero, negative_zero, nan, nan].map(bits => heap.add(float, bits.le_bytes()))
  report = heap.collect(edit roots)
  expect counts(report) == (3, 1, 0) and report.saved_bytes() == 25
  expect roots[0] != roots[1] and roots[2] == roots[3]
}

test "values merge over the same unmergeable object, and not over an equal one" {
  var heap = ObjectHeap.new(1)
  cell = heap.define("cell", each(Kind.mutable, :identity))
  holder = heap.define("holder", :value)
  first = heap.add(cell, "0")
  second = heap.add(cell, "0")
  var roots = [first, first, second].map(target => heap.add(holder, "", [target]))
  heap.collect(edit roots)
  expect roots[0] == roots[1] and roots[0] != roots[2]
  expect heap.link(roots[0], 0) != heap.link(roots[2], 0)
}

test "a mutable object's links are redirected, and it can still be written" {
  var heap = ObjectHeap.new(1)
  cell = heap.define("cell", :mutable)
  var roots = ["ab", "abab"].map(letters => heap.add(cell, "0", [add_ring(edit heap, letters)]))
  heap.collect(edit roots)
  expect heap.link(roots[0], 0) == heap.link(roots[1], 0) and heap.object_count() == 4

  heap.set_bytes(roots[0], 0, "1")
  expect heap.bytes(roots[0]) == "1".bytes and heap.bytes(roots[1]) == "0".bytes
}

test "a draft stays a draft, and is merged only after it's frozen" {
  var heap = ObjectHeap.new(1)
  text = heap.define("text", :value)
  var roots = [heap.add_draft(text, "a", 0), heap.add(text, "a")]
  heap.collect(edit roots)
  expect roots[0] != roots[1] and heap.is_writable(roots[0])

  heap.freeze(roots[0])
  heap.collect(edit roots)
  expect roots[0] == roots[1] and not heap.is_writable(roots[0])
}
