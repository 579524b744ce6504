import ./core/pool { Pool }

// A forgetful heap's tables lose track of contents after a few objects, as a real heap's do after
// very many.
pub fn new_heap(is_forgetful: Bool) -> ObjectHeap {
  var heap = ObjectHeap.new(1)
  if is_forgetful {
    heap.arena.node_pool = Pool.new(16)
    heap.arena.leaf_pool = Pool.new(16)
  }

  heap
}

pub fn expect_true_old(heap: ObjectHeap) { arena.expect_true_old(heap.arena) }

// The tested claims on `collect` say the same, but they're skipped on a call that takes too long.
pub fn collect_and_audit(edit heap: ObjectHeap, edit roots: [Ref]) fails Refusal {
  expect_true_old(heap)
  (before, old_starts) = (copy heap.arena, roots.map(root => root.index))
  heap.collect(edit roots)
  expect has_true_merged(before, old_starts, heap.arena, roots.map(root => root.index))
  expect_true_old(heap)
  expect is_minimal(heap.arena, roots.map(root => root.index), heap.handles.list())
}

test "an object reads back as it was added" {
  var heap = ObjectHeap.new(1)
  text = heap.define("text", :value)
  field = heap.define("field", :value)
  label = heap.add(text, "Name")
  name = heap.add(field, [7, 0], [none, label])

  expect heap.type_of(name) == field and heap.type_name(field) == "field"
  expect heap.bytes(name) == [7, 0] and heap.link_count(name) == 2
  expect heap.link(name, 0) is none and heap.link(name, 1) == label
  expect heap.link(name, each(-1, 2)) fails :out_of_range
  expect heap.bytes(label) == "Name".bytes and heap.link_count(label) == 0
  expect heap.object_count() == 2 and heap.size_in_bytes() == (17 + 4) + (17 + 2 + 8)
}

test "a name always means one type of one kind" {
  var heap = ObjectHeap.new(1)
  text = heap.define("text", :value)
  expect heap.define("session", :identity) != text
  expect heap.define("text", :value) == text
  expect heap.define("text", each(Kind.identity, :mutable)) fails :kind_conflict
}

test "a type or an object that the heap doesn't have is refused, even if it has the heap's id" {
  var other = ObjectHeap.new(1), heap = ObjectHeap.new(1)
  foreign_type = other.define("text", :value)
  foreign = other.add(foreign_type, "a")
  expect heap.add(foreign_type, "a") fails :unknown_type
  expect heap.add_draft(foreign_type, "a", 0) fails :unknown_type
  expect heap.type_name(foreign_type) fails :unknown_type

  list = heap.define("list", :value)
  expect heap.add(list, "", [foreign]) fails :stale_ref
  expect heap.bytes(foreign) fails :stale_ref
  expect heap.object_count() == 0 and heap.size_in_bytes() == 0
}

test "a draft closes a loop, and refuses writes once it's frozen" {
  var heap = ObjectHeap.new(1)
  node = heap.define("node", each(Kind.value, :identity))
  parent = heap.add_draft(node, "p", 1)
  child = heap.add(node, "c", [parent])
  expect heap.link(parent, 0) is none and heap.is_writable(parent)
  heap.set_link(parent, 0, child)
  heap.freeze(parent)
  heap.freeze(child)

  object = each(parent, child)
  expect heap.set_link(object, 0, none) fails :immutable
  expect heap.set_bytes(object, 0, "x") fails :immutable
  expect heap.link(parent, 0) == child and heap.link(child, 0) == parent
}

test "a mutable object can be written within its bounds, and can't be frozen" {
  var heap = ObjectHeap.new(1)
  cell = heap.define("cell", :mutable)
  first = heap.add(cell, "abc", [none])
  second = heap.add(cell, "def", [first])
  expect heap.freeze(first) fails :mutable_type

  heap.set_bytes(first, 1, "XY")
  heap.set_link(first, 0, second)
  heap.set_link(second, 0, none)
  expect heap.set_bytes(first, each(-1, 2, Int.max_value()), "!!") fails :out_of_range
  expect heap.set_link(first, each(-1, 1), first) fails :out_of_range

  expect heap.bytes(first) == "aXY".bytes and heap.bytes(second) == "def".bytes
  expect heap.link(first, 0) == second and heap.link(second, 0) is none
}

test "a write of no bytes has to be within the object, and is refused once it's frozen" {
  var heap = ObjectHeap.new(1)
  draft = heap.add_draft(heap.define("text", :value), "abc", 0)
  expect heap.set_bytes(draft, 3, "") succeeds
  expect heap.set_bytes(draft, 4, "") fails :out_of_range

  heap.freeze(draft)
  expect heap.set_bytes(draft, each(3, 4), "") fails :immutable
  expect heap.bytes(draft) == "abc".bytes
}

test "a draft with more links than can be numbered is refused" {
  var heap = ObjectHeap.new(1)
  expect heap.add_draft(heap.define("list", :value), "", 1 << 32) fails :full
}

test "a collection frees an unreachable loop, and keeps what the roots lead to" {
  var heap = ObjectHeap.new(1)
  node = heap.define("node", :mutable)
  lost = heap.add(node, "lost", [none])
  leaf = heap.add(node, "leaf")
  heap.set_link(lost, 0, heap.add(node, "lost too", [lost, leaf]))
  var roots = [heap.add(node, "top", [leaf, none]), leaf, leaf]

  heap.collect(edit roots)
  expect heap.object_count() == 2 and heap.size_in_bytes() == (17 + 4) + (17 + 3 + 8)
  expect heap.bytes(roots[0]) == "top".bytes and heap.bytes(roots[1]) == "leaf".bytes
  expect heap.link(roots[0], 0) == roots[1] and heap.link(roots[0], 1) is none
  expect roots[1] == roots[2]
}

test "with no roots, a collection leaves an empty heap that can be used again" {
  var heap = ObjectHeap.new(1), roots = List<Ref>()
  text = heap.define("text", :value)
  for _ in 0..each(0, 3) { _ = heap.add(text, "a", [none]) }
  heap.collect(edit roots)
  expect heap.object_count() == 0 and heap.size_in_bytes() == 0
  expect heap.bytes(heap.add(text, "b")) == "b".bytes
}

test "every call refuses a reference from before a collection" {
  var heap = ObjectHeap.new(1)
  cell = heap.define("cell", :mutable)
  stale = heap.add(cell, "a", [none])
  var roots = [heap.add(cell, "b", [none])]
  heap.collect(edit roots)
  expect roots[0].index == stale.index  // Another object has taken its place.

  expect not heap.has(stale) and not heap.is_writable(stale)
  expect heap.type_of(stale) fails :stale_ref
  expect heap.bytes(stale) fails :stale_ref
  expect heap.link_count(stale) fails :stale_ref
  expect heap.link(stale, 0) fails :stale_ref
  expect heap.freeze(stale) fails :stale_ref
  expect heap.set_bytes(stale, 0, "c") fails :stale_ref
  expect heap.set_link(stale, 0, none) fails :stale_ref
  expect heap.set_link(roots[0], 0, stale) fails :stale_ref
  expect heap.add(cell, "", [stale]) fails :stale_ref

  var mixed = [roots[0], stale]
  expect heap.collect(edit mixed) fails :stale_ref
  expect heap.bytes(mixed[0]) == "b".bytes
}

test "the report says what became of each type's objects" {
  var heap = ObjectHeap.new(1)
  _ = heap.define("unused", :identity)
  field = heap.define("field", :value)
  text = heap.define("text", :value)
  var roots = List.filled_by(3, _ => heap.add(field, "", [heap.add(text, "x".repeat(983))]))
  _ = heap.add(text, "x".repeat(983))  // It's equal to the others, but counts as garbage.
  _ = heap.add(field, "", [roots[0], none])

  report = heap.collect(edit roots)
  expect report.types[1] == TypeReport {
    name: "field",
    kept: Usage { objects: 1, bytes: 21 },
    merged: Usage { objects: 2, bytes: 42 },
    unreachable: Usage { objects: 1, bytes: 25 },
  }

  expect "{report}".lines() == [
    "type    kept  merged  unreachable  bytes kept  bytes saved",
    "text       1       2            1       1,000        3,000",
    "field      1       2            1          21           67",
    "unused     0       0            0           0            0",
    "total      2       4            2       1,021        3,067",
    "memory in use: 1,599 bytes before, 1,563 after",
  ]
}

test "types that save as much are listed in the order that they were defined" {
  var heap = ObjectHeap.new(1), roots = List<Ref>()
  for (name, bytes) in [("zone", "a"), ("area", "b"), ("map", "cd")] {
    _ = heap.add(heap.define(name, :value), bytes)
  }

  expect "{heap.collect(edit roots)}".lines()[..5] == [
    "type   kept  merged  unreachable  bytes kept  bytes saved",
    "map       0       0            1           0           19",
    "zone      0       0            1           0           18",
    "area      0       0            1           0           18",
    "total     0       0            3           0           55",
  ]
}

// The heap guesses each object's contents from the order of those before it.
test "objects that break a repeated order keep their own contents" {
  var heap = ObjectHeap.new(1)
  text = heap.define("text", :value)
  code = heap.define("code", :value)
  links = List<Ref?>.filled(each(0, 1), none)
  draft = heap.add_draft(text, "b", links.size)
  for _ in 0..3 {
    for letter in ["a", "b", "c"] { _ = heap.add(text, letter, links) }
  }

  for (of, bytes) in [(text, "a"), (code, "b"), (text, "c"), (text, "a"), (text, "b"), (text, "")] {
    object = heap.add(of, bytes, links)
    heap.set_bytes(draft, 0, "x")
    expect heap.type_of(object) == of and heap.bytes(object) == bytes.bytes
    expect not heap.is_writable(object)
    heap.set_bytes(draft, 0, "b")
  }
}

// Each step adds a value, adds a draft, or freezes some object, and all their contents are equal
// but for having a link.
test "no add or freeze makes an immutable object writable" (
  steps: List<(u8, Bool)>,
  is_forgetful: Bool,
) {
  var heap = new_heap(is_forgetful)
  var objects = List<Ref>(), is_draft = List<Bool>()
  text = heap.define("text", :value)
  for (choice, has_link) in steps {
    links = List<Ref?>.filled(Int(has_link), none)
    if choice % 3 == 0 and not objects.is_empty() {
      picked = Int(choice / 3) % objects.size
      heap.freeze(objects[picked])
      is_draft[picked] = false
    } else {
      is_draft.push(choice % 3 == 1)
      objects.push(
        if choice % 3 == 1 {
          heap.add_draft(text, "a", links.size)
        } else {
          heap.add(text, "a", links)
        }
      )
    }

    expect objects.map(object => heap.is_writable(object)) == is_draft
  }
}

// Each spelling is two objects that link to each other in some pattern, and all read the same.
test "the memories of one node's many spellings don't pile up" {
  var heap = ObjectHeap.new(1), roots = List<Ref>()
  node = heap.define("node", :value)
  for pattern in 1..32 {
    pair = List.filled_by(2, _ => heap.add_draft(node, "", 5))
    for object in pair {
      for slot in 0..5 { heap.set_link(object, slot, pair[(pattern >> slot) & 1]) }
      heap.freeze(object)
    }

    roots.push(pair[0])
    heap.collect(edit roots)
    expect heap.object_count() == 1

    // They're limited by the four nodes that a collection sees, and it adds one.
    if pattern > 1 { expect 1 <= heap.arena.old.memories.size <= 5 }
  }
}

// A test can't afford to make billions of corrections, so it says that they've been made.
test "the contents that corrections leave behind count toward the limit, until a collection" {
  var heap = ObjectHeap.new(1)
  text = heap.define("text", :value)
  var roots = [heap.add(text, "a"), heap.add(heap.define("token", :identity), "a")]
  heap.arena.extra_entries = arena.max_count - heap.arena.count()

  expect heap.reopen(roots[0]) fails :full
  expect heap.add(text, "b") fails :full
  heap.reopen(roots[1])  // Its contents are its own, so it needs no room.
  heap.collect(edit roots)
  heap.reopen(roots[0])
}
