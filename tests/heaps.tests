// What a heap does with the Refs and Types of another.

import cyclemerge { ObjectHeap }

test "a copy of a heap takes the original's Refs and Types" {
  var heap = ObjectHeap.new(7)
  text = heap.define("text", :value)
  kept = heap.add(text, "keep")

  var twin = copy heap
  expect twin.bytes(kept) == "keep".bytes
  expect twin.bytes(twin.add(text, "more")) == "more".bytes
  expect twin.object_count() == 2 and heap.object_count() == 1
}
