// The memory that a heap says it's using. test/footprint.stet has the large heaps.

import cyclemerge { Kind, ObjectHeap, Ref, Report }

// What one more object takes, in a heap that has three with the same contents.
fn memory_of_another(kind: Kind, size: Size, link_count: Size) -> Int {
  var heap = ObjectHeap.new(1)
  of = heap.define("type", kind)
  (bytes, links) = ("x".repeat(size), List<Ref?>.filled(link_count, none))
  for _ in 0..3 { _ = heap.add(of, bytes, links) }
  before = heap.memory_in_use()
  _ = heap.add(of, bytes, links)
  heap.memory_in_use() - before
}

test "contents that are stored once are counted once" {
  expect memory_of_another(:value, 100, 0) == 4
  expect memory_of_another(:value, 100, 3) == 8 + 3 * 4
}

test "an object that can't be merged takes memory for its own contents" {
  kind = each(Kind.identity, :mutable)
  expect memory_of_another(kind, 100, 0) == 4 + 24 + 100
  expect memory_of_another(kind, 100, 3) == 8 + 3 * 4 + 24 + 100
}

test "a type takes memory for its name, once" {
  var heap = ObjectHeap.new(1)
  empty = heap.memory_in_use()
  for _ in 0..10 { _ = heap.define("x".repeat(10_000), :value) }
  expect 10_000 < heap.memory_in_use() - empty < 10_500
}

test "the printed report's last line gives the memory in use" {
  report = Report { types: [], memory_before: 1234, memory_after: 567 }
  expect "{report}".ends_with("\nmemory in use: 1,234 bytes before, 567 after\n")
}
