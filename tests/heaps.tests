// What a heap does with the Refs and Types of another.

import cyclemerge { ObjectHeap, Ref }

// Any two of these number their object alike, so only their ids can tell their Refs apart.
fn heap_with_cell(id: u32, bytes: Str) -> (ObjectHeap, Ref) {
  var heap = ObjectHeap.new(id)
  cell = heap.add(heap.define("cell", :mutable), bytes, [none])
  (heap, cell)
}

fn collected_heap_with_cell(id: u32, bytes: Str) -> (ObjectHeap, Ref) {
  var (heap, cell) = heap_with_cell(id, bytes)
  var roots = [cell]
  heap.collect(edit roots)
  (heap, roots[0])
}

test "another heap's Ref can't be read or written" {
  (first, north) = collected_heap_with_cell(1, "north")
  var (second, south) = collected_heap_with_cell(2, "south")

  expect second.set_bytes(north, 0, "X") fails :stale_ref
  expect second.set_link(north, 0, south) fails :stale_ref
  expect second.freeze(north) fails :stale_ref
  expect not second.has(north) and not second.is_writable(north)
  expect second.bytes(north) fails :stale_ref
  expect second.type_of(north) fails :stale_ref
  expect second.link_count(north) fails :stale_ref
  expect second.link(north, 0) fails :stale_ref

  expect first.bytes(north) == "north".bytes and second.bytes(south) == "south".bytes
  expect north != south
}

test "another heap's Ref can't be a link or a root" {
  (_, foreign) = heap_with_cell(0, "")
  var (heap, own) = heap_with_cell(4_294_967_295, "")
  var roots = [own, foreign]

  expect heap.add(heap.type_of(own), "", [foreign]) fails :stale_ref
  expect heap.set_link(own, 0, foreign) fails :stale_ref
  expect heap.collect(edit roots) fails :stale_ref

  expect heap.object_count() == 1 and heap.has(own) and heap.link(own, 0) is none
  expect roots == [own, foreign]
}

test "another heap's Type is refused" {
  var first = ObjectHeap.new(1), second = ObjectHeap.new(2)
  ticket = first.define("ticket", :identity)
  _ = second.define("label", :value)

  expect second.add(ticket, "7") fails :unknown_type
  expect second.add_draft(ticket, "7", 0) fails :unknown_type
  expect second.type_name(ticket) fails :unknown_type
  expect second.object_count() == 0
}

test "two heaps' Types differ even if they were defined alike" {
  var first = ObjectHeap.new(1), second = ObjectHeap.new(2)
  (one, other) = (first.define("label", :value), second.define("label", :value))

  expect one != other
  expect first.add(other, "") fails :unknown_type
  expect second.add(one, "") fails :unknown_type
  expect first.type_of(first.add(one, "")) == one and second.type_of(second.add(other, "")) == other
}

test "a copy of a heap takes the original's Refs and Types" {
  var heap = ObjectHeap.new(7)
  text = heap.define("text", :value)
  kept = heap.add(text, "keep")

  var twin = copy heap
  expect twin.bytes(kept) == "keep".bytes
  expect twin.bytes(twin.add(text, "more")) == "more".bytes
  expect twin.object_count() == 2 and heap.object_count() == 1
}
