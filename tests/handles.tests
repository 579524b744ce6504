// Handles that are held, watched and attached. test/many_handles.stet has the large heaps.

import cyclemerge { Handle, ObjectHeap, Ref, Report }

fn collect(edit heap: ObjectHeap) -> ignorable Report {
  var roots = List<Ref>()
  heap.collect(edit roots)
}

// The objects of all types that were kept, merged and unreachable.
fn counts(report: Report) -> (Int, Int, Int) {
  total = report.total()
  (total.kept.objects, total.merged.objects, total.unreachable.objects)
}

fn object_of(heap: ObjectHeap, handle: Handle) -> Ref {
  heap.resolve(handle) else panic("the handle is empty")
}

test "a hold keeps its object until a collection after its release" {
  var heap = ObjectHeap.new(1)
  text = heap.define("text", :value)
  _ = heap.add(text, "lost")
  object = heap.add(text, "a", List<Ref?>.filled(each(0, 1), none))
  held = heap.hold(object)
  expect heap.resolve(held) == object and heap.handle_count() == 1

  for _ in 0..3 { collect(edit heap) }
  expect heap.bytes(object_of(heap, held)) == "a".bytes and not heap.has(object)

  heap.release(held)
  expect heap.object_count() == 1 and heap.handle_count() == 0
  expect counts(collect(edit heap)) == (0, 0, 1)
}

test "holds neither cause nor prevent a merge" {
  var heap = ObjectHeap.new(1)
  (text, token) = (heap.define("text", :value), heap.define("token", :identity))
  note = heap.define("note", :value)
  values = List.filled_by(2, _ => heap.hold(heap.add(text, "a")))
  tokens = List.filled_by(2, _ => heap.hold(heap.add(token, "a")))
  drafts = List.filled_by(2, _ => heap.hold(heap.add_draft(note, "a", 0)))

  expect counts(collect(edit heap)) == (5, 1, 0)
  expect object_of(heap, values[0]) == object_of(heap, values[1])
  expect Set.of((values + tokens + drafts).map(held => object_of(heap, held))).size == 5
  expect heap.set_bytes(object_of(heap, values[each(0, 1)]), 0, "b") fails :immutable

  for held in drafts { heap.freeze(object_of(heap, held)) }
  expect counts(collect(edit heap)) == (4, 1, 0)
  expect object_of(heap, drafts[0]) == object_of(heap, drafts[1])
}

test "a released handle is refused, and equals no later one" {
  var heap = ObjectHeap.new(1)
  object = heap.add(heap.define("text", :value), "a")
  released = heap.hold(object)
  heap.release(released)
  later = Set.of(List.filled_by(1000, _ => heap.hold(object)))

  expect later.size == 1000 and not later.has(released)
  expect heap.resolve(released) fails :stale_handle
  expect heap.release(released) fails :stale_handle
  expect heap.handle_count() == 1000
}

test "another heap's handle is refused" {
  var heap = ObjectHeap.new(1), other = ObjectHeap.new(2)
  own = heap.hold(heap.add(heap.define("text", :value), "a"))
  foreign = other.hold(other.add(other.define("text", :value), "a"))

  expect own != foreign
  expect heap.resolve(foreign) fails :stale_handle
  expect heap.release(foreign) fails :stale_handle
  expect heap.resolve(own) is not none
}

test "no handle is made from a stale Ref" {
  var heap = ObjectHeap.new(1), other = ObjectHeap.new(2)
  earlier = heap.add(heap.define("text", :value), "a")
  _ = heap.hold(earlier)
  collect(edit heap)
  collect(edit other)
  stale = each(earlier, other.add(other.define("text", :value), "a"))

  expect heap.hold(stale) fails :stale_ref
  expect heap.handle_count() == 1
}

test "a copy of a heap has the same handles, and changes only its own" {
  var heap = ObjectHeap.new(1)
  object = heap.add(heap.define("text", :value), "a")
  held = heap.hold(object)

  var twin = copy heap
  expect twin.resolve(held) == object
  twin.release(held)
  collect(edit twin)
  expect twin.resolve(held) fails :stale_handle
  expect heap.resolve(held) == object
}

test "a handle is in the memory in use until it's released, and in no count of objects" {
  var heap = ObjectHeap.new(1)
  object = heap.add(heap.define("text", :value), "a")
  before = heap.memory_in_use()
  held = heap.hold(object)
  heap.trim()
  expect heap.resolve(held) == object and heap.memory_in_use() > before
  expect heap.object_count() == 1 and heap.size_in_bytes() == 18

  heap.release(held)
  expect heap.memory_in_use() == before
}
