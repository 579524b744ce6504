// The memory that a heap says it's using. test/measure_of_repeats.stet has the large heaps.

import cyclemerge { Kind, ObjectHeap, Ref, Report }

// What one more object takes, in a heap that has three with the same contents.
fn memory_of_another(kind: Kind, size: Size, link_count: Size) -> Int {
  var heap = ObjectHeap.new(1)
  of = heap.define("type", kind)
  (bytes, links) = ("x".repeat(size), List<Ref?>.filled(link_count, none))
  for _ in 0..3 { _ = heap.add(of, bytes, links) }
  before = heap.memory_in_use()
  _ = heap.add(of, bytes, links)
  heap.memory_in_use() - before
}

test "contents that are stored once are counted once" {
  expect memory_of_another(:value, 100, 0) == 4
  expect memory_of_another(:value, 100, 3) == 8 + 3 * 4
}

test "an object that can't be merged takes memory for its own contents" {
  kind = each(Kind.identity, :mutable)
  expect memory_of_another(kind, 100, 0) == 4 + 24 + 100
  expect memory_of_another(kind, 100, 3) == 8 + 3 * 4 + 24 + 100
}

test "a type takes memory for its name, once" {
  var heap = ObjectHeap.new(1)
  empty = heap.memory_in_use()
  for _ in 0..10 { _ = heap.define("x".repeat(10_000), :value) }
  expect 10_000 < heap.memory_in_use() - empty < 10_500
}

test "the printed report's last line gives the memory in use" {
  report = Report { types: [], memory_before: 1234, memory_after: 567 }
  expect "{report}".ends_with("\nmemory in use: 1,234 bytes before, 567 after\n")
}

test "trimming isn't a collection" {
  var heap = ObjectHeap.new(1)
  text = heap.define("text", :value)
  links = List<Ref?>.filled(each(0, 1), none)
  var roots = List.filled_by(2, _ => heap.add(text, "a", links))
  draft = heap.add_draft(text, "b", links.size)

  heap.trim()
  expect heap.object_count() == 3 and heap.has(draft) and roots.all(root => heap.has(root))
  heap.set_bytes(draft, 0, "c")
  heap.freeze(draft)
  expect heap.bytes(draft) == "c".bytes and not heap.is_writable(draft)

  total = heap.collect(edit roots).total()
  expect (total.kept.objects, total.merged.objects, total.unreachable.objects) == (1, 1, 1)
}

test "trimming a new heap leaves it empty and usable" {
  var heap = ObjectHeap.new(1)
  heap.trim()
  expect heap.object_count() == 0 and heap.size_in_bytes() == 0
  expect heap.bytes(heap.add(heap.define("text", :value), "a", [none])) == "a".bytes
}

// Drafts that are frozen newest first as repeats leave the pool's table far too large, so a trim
// builds it again, and the later adds and the collection rely on the new one.
test "values still merge after a trim has shrunk a table" {
  var heap = ObjectHeap.new(1)
  node = heap.define("node", :value)
  links = List<Ref?>.filled(each(0, 1), none)
  var roots = List.filled_by(10, number => heap.add_draft(node, "{number}", links.size))
  drafts = List.filled_by(200, _ => heap.add_draft(node, "0", links.size))
  for root in roots { heap.freeze(root) }  // The table grows, to suit all the drafts.
  for draft in reverse drafts { heap.freeze(draft) }

  before = heap.memory_in_use()
  heap.trim()
  expect heap.memory_in_use() < before

  for number in 0..10 { roots.push(heap.add(node, "{number}", links)) }
  cyclemerge.collect_and_audit(edit heap, edit roots)
  expect heap.object_count() == 10
}
