// Handles that are held, watched and attached. test/many_handles.stet has the large heaps.

import cyclemerge { Handle, ObjectHeap, Ref, Report }
import ../support/objects { follow }
import ./helpers { add_form, counts }

fn collect(edit heap: ObjectHeap) -> ignorable Report {
  var roots = List<Ref>()
  heap.collect(edit roots)
}

fn object_of(heap: ObjectHeap, handle: Handle) -> Ref {
  heap.resolve(handle) else panic("the handle is empty")
}

test "a hold keeps its object until a collection after its release" {
  var heap = ObjectHeap.new(1)
  text = heap.define("text", :value)
  _ = heap.add(text, "lost")
  object = heap.add(text, "a", List<Ref?>.filled(each(0, 1), none))
  held = heap.hold(object)
  expect heap.resolve(held) == object and heap.handle_count() == 1

  for _ in 0..3 { collect(edit heap) }
  expect heap.bytes(object_of(heap, held)) == "a".bytes and not heap.has(object)

  heap.release(held)
  expect heap.object_count() == 1 and heap.handle_count() == 0
  expect counts(collect(edit heap)) == (0, 0, 1)
}

test "holds neither cause nor prevent a merge" {
  var heap = ObjectHeap.new(1)
  (text, token) = (heap.define("text", :value), heap.define("token", :identity))
  note = heap.define("note", :value)
  values = List.filled_by(2, _ => heap.hold(heap.add(text, "a")))
  tokens = List.filled_by(2, _ => heap.hold(heap.add(token, "a")))
  drafts = List.filled_by(2, _ => heap.hold(heap.add_draft(note, "a", 0)))

  expect counts(collect(edit heap)) == (5, 1, 0)
  expect object_of(heap, values[0]) == object_of(heap, values[1])
  expect Set.of((values + tokens + drafts).map(held => object_of(heap, held))).size == 5
  expect heap.set_bytes(object_of(heap, values[each(0, 1)]), 0, "b") fails :immutable

  for held in drafts { heap.freeze(object_of(heap, held)) }
  expect counts(collect(edit heap)) == (4, 1, 0)
  expect object_of(heap, drafts[0]) == object_of(heap, drafts[1])
}

test "a released handle is refused, and equals no later one" {
  var heap = ObjectHeap.new(1)
  object = heap.add(heap.define("text", :value), "a")
  released = heap.hold(object)
  heap.release(released)
  later = Set.of(List.filled_by(1000, _ => heap.hold(object)))

  expect later.size == 1000 and not later.has(released)
  expect heap.resolve(released) fails :stale_handle
  expect heap.release(released) fails :stale_handle
  expect heap.handle_count() == 1000
}

test "another heap's handle is refused" {
  var heap = ObjectHeap.new(1), other = ObjectHeap.new(2)
  own = heap.hold(heap.add(heap.define("text", :value), "a"))
  foreign = other.hold(other.add(other.define("text", :value), "a"))

  expect own != foreign
  expect heap.resolve(foreign) fails :stale_handle
  expect heap.release(foreign) fails :stale_handle
  expect heap.resolve(own) is not none
}

test "no handle is made from a stale Ref" {
  var heap = ObjectHeap.new(1), other = ObjectHeap.new(2)
  earlier = heap.add(heap.define("text", :value), "a")
  held = heap.hold(earlier)
  collect(edit heap)
  collect(edit other)
  stale = each(earlier, other.add(other.define("text", :value), "a"))

  expect heap.hold(stale) fails :stale_ref
  expect heap.watch(stale) fails :stale_ref
  expect heap.attach(stale, owner: object_of(heap, held)) fails :stale_ref
  expect heap.attach(object_of(heap, held), owner: stale) fails :stale_ref
  expect heap.handle_count() == 1
}

test "a copy of a heap has the same handles, and changes only its own" {
  var heap = ObjectHeap.new(1)
  object = heap.add(heap.define("text", :value), "a")
  held = heap.hold(object)

  var twin = copy heap
  expect twin.resolve(held) == object
  twin.release(held)
  collect(edit twin)
  expect twin.resolve(held) fails :stale_handle
  expect heap.resolve(held) == object
}

test "a handle is in the memory in use until it's released, and in no count of objects" {
  var heap = ObjectHeap.new(1)
  object = heap.add(heap.define("text", :value), "a")
  before = heap.memory_in_use()
  held = heap.hold(object)
  heap.trim()
  expect heap.resolve(held) == object and heap.memory_in_use() > before
  expect heap.object_count() == 1 and heap.size_in_bytes() == 18

  heap.release(held)
  expect heap.memory_in_use() == before
}

test "the collection that finds a watched object unreachable empties the watch, and lists it" {
  var heap = ObjectHeap.new(1)
  text = heap.define("text", :value)
  (a, b, _) = (heap.add(text, "a"), heap.add(text, "b"), heap.add(text, "c"))
  (held, watched) = (heap.hold(a), heap.watch(b))

  first = collect(edit heap)
  expect counts(first) == (1, 0, 2) and first.saved_bytes() == 36 and first.emptied == [watched]
  expect heap.bytes(object_of(heap, held)) == "a".bytes and not heap.has(a)
  expect heap.resolve(watched) is none
  expect heap.object_count() == 1 and heap.size_in_bytes() == 18 and heap.handle_count() == 2
  expect "{first}" == "{Report { ..first, emptied: [] }}"

  second = collect(edit heap)
  expect second.saved_bytes() == 0 and second.emptied == [] and heap.resolve(watched) is none

  heap.release(held)
  expect heap.object_count() == 1
  expect collect(edit heap).emptied == [] and heap.object_count() == 0

  heap.release(watched)
  expect heap.handle_count() == 0
}

test "a watch follows a merge, but is emptied if only an equal value is reachable" {
  var heap = ObjectHeap.new(1)
  is_loop = each(true, false)
  copies = List.filled_by(3, _ => if is_loop {
    form = add_form(edit heap)
    (form, follow(heap, form, 0))
  } else {
    value = heap.add(heap.define("text", :value), "a")
    (value, value)
  })

  watches = copies.map(((_, field)) => heap.watch(field))
  held = heap.hold(copies[1].0)
  var roots = [copies[0].0]
  report = heap.collect(edit roots)
  for row in report.types {
    expect (row.kept.objects, row.merged.objects, row.unreachable.objects) == (1, 1, 1)
  }

  expect report.emptied == [watches[2]] and watches[0] != watches[1]
  if each(false, true) {
    heap.release(held)
    expect heap.collect(edit roots).emptied == []
  }

  kept = if is_loop { heap.link(roots[0], 0) } else { roots[0] }
  expect watches.map(watch => heap.resolve(watch)) == [kept, kept, none]
}

test "an old value's watch is emptied even if a new one that's equal is kept" {
  var heap = ObjectHeap.new(1)
  (text, links) = (heap.define("text", :value), List<Ref?>.filled(each(0, 1), none))
  var roots = [heap.add(text, "a", links)]
  watched = heap.watch(roots[0])
  heap.collect(edit roots)

  roots[0] = heap.add(text, "a", links)
  expect heap.collect(edit roots).emptied == [watched]
}

test "emptied handles are listed in the order that they were made, whatever was released" {
  var heap = ObjectHeap.new(1)
  object = heap.add(heap.define("text", :value), "a")
  var watches = List.filled_by(6, _ => heap.watch(object))
  for _ in 0..2 { heap.release(watches.remove(each(0..5))) }
  watches.push(heap.watch(object))
  expect collect(edit heap).emptied == watches
}

test "a refused collection empties no handle" {
  var heap = ObjectHeap.new(1)
  text = heap.define("text", :value)
  var roots = [heap.add(text, "stale")]
  collect(edit heap)
  object = heap.add(text, "a")
  watched = heap.watch(object)

  expect heap.collect(edit roots) fails :stale_ref
  expect heap.resolve(watched) == object
}

test "an attachment keeps its object while its owner is reachable, and doesn't keep the owner" {
  var heap = ObjectHeap.new(1)
  form = heap.add(heap.define("form", :value), "form")
  layout = heap.add(heap.define("layout", :mutable), "a", [form])
  (attached, watched) = (heap.attach(layout, owner: form), heap.watch(layout))

  var roots = [form]
  expect counts(heap.collect(edit roots)) == (2, 0, 0)
  kept = object_of(heap, attached)
  expect heap.resolve(watched) == kept and heap.link(kept, 0) == roots[0]
  heap.set_bytes(kept, 0, "b")
  expect heap.bytes(object_of(heap, watched)) == "b".bytes

  if each(false, true) {
    report = collect(edit heap)
    expect counts(report) == (0, 0, 2) and report.emptied == [attached, watched]
  } else {
    heap.set_link(kept, 0, none)
    roots[0] = kept
    expect heap.collect(edit roots).emptied == [attached]
    expect heap.resolve(attached) is none and heap.resolve(watched) == roots[0]
  }
}

test "owners that merge keep all their attachments" {
  var heap = ObjectHeap.new(1)
  (text, cell) = (heap.define("text", :value), heap.define("cell", :mutable))
  links = List<Ref?>.filled(each(0, 1), none)
  var roots = List.filled_by(2, _ => heap.add(text, "a", links))
  p = heap.attach(heap.add(cell, "p"), owner: roots[0])
  q = heap.attach(heap.add(cell, "q"), owner: roots[1])

  expect counts(heap.collect(edit roots)) == (3, 1, 0)
  expect counts(heap.collect(edit roots[..1])) == (3, 0, 0)
  expect heap.bytes(object_of(heap, p)) == "p".bytes and heap.bytes(object_of(heap, q)) == "q".bytes
  expect collect(edit heap).emptied == [p, q] and heap.object_count() == 0
}

type Owner = form | office

// Loads a form 1,000 times, and attaches a layout each time. Each collection sees the latest owner
// and the one before. Returns how many objects are left, and how many handles were emptied.
fn after_many_loads(owner: Owner) -> (Int, Int) {
  var heap = ObjectHeap.new(1), owners = List<Ref>(), emptied = 0
  (office, layout) = (heap.define("office", :identity), heap.define("layout", :mutable))
  for _ in 0..1000 {
    form = add_form(edit heap)
    latest = if owner == :form { form } else { heap.add(office, "", [form]) }
    _ = heap.attach(heap.add(layout, ""), owner: latest)
    owners = owners.last_items(1) + [latest]
    emptied += heap.collect(edit owners).emptied.size
  }

  emptied += heap.collect(edit owners[1..]).emptied.size
  (heap.object_count(), emptied)
}

test "what's attached on each load piles up on a value, but not on an owner that never merges" {
  expect after_many_loads(:form) == (1002, 0)
  expect after_many_loads(:office) == (4, 999)
}

test "an unreachable owner loses its attachments even if an equal value is kept" {
  var heap = ObjectHeap.new(1)
  (text, links) = (heap.define("text", :value), List<Ref?>.filled(each(0, 1), none))
  var roots = [heap.add(text, "a", links)]
  attached = heap.attach(heap.add(text, "b"), owner: heap.add(text, "a", links))
  expect heap.collect(edit roots).emptied == [attached] and heap.object_count() == 1
}

test "objects that only keep each other alive, by links or attachments, are unreachable" {
  var heap = ObjectHeap.new(1)
  cell = heap.define("cell", :mutable)
  third = heap.add(cell, "3")
  (first, second) = (heap.add(cell, "1"), heap.add(cell, "2", [third]))
  handles = [
    heap.attach(first, owner: third),
    heap.attach(second, owner: first),
    heap.attach(second, owner: second),
  ]

  var roots = [each(first, second, third)]
  for _ in 0..each(0..3) { expect counts(heap.collect(edit roots)) == (3, 0, 0) }
  expect collect(edit heap).emptied == handles and heap.object_count() == 0
}
