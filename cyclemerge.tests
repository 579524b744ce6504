test "an object reads back as it was added" {
  var heap = ObjectHeap.new()
  text = heap.define("text", :value)
  field = heap.define("field", :value)
  label = heap.add(text, "Name")
  name = heap.add(field, [7, 0], [none, label])

  expect heap.type_of(name) == field and heap.type_name(field) == "field"
  expect heap.bytes(name) == [7, 0] and heap.link_count(name) == 2
  expect heap.link(name, 0) is none and heap.link(name, 1) == label
  expect heap.link(name, each(-1, 2)) fails :out_of_range
  expect heap.bytes(label) == "Name".bytes and heap.link_count(label) == 0
  expect heap.object_count() == 2 and heap.size_in_bytes() == (17 + 4) + (17 + 2 + 8)
}

test "a name always means one type of one kind" {
  var heap = ObjectHeap.new()
  text = heap.define("text", :value)
  expect heap.define("session", :identity) != text
  expect heap.define("text", :value) == text
  expect heap.define("text", each(Kind.identity, :mutable)) fails :kind_conflict
}

test "a type or an object that the heap doesn't have is refused" {
  var other = ObjectHeap.new(), heap = ObjectHeap.new()
  foreign_type = other.define("text", :value)
  foreign = other.add(foreign_type, "a")
  expect heap.add(foreign_type, "a") fails :unknown_type
  expect heap.type_name(foreign_type) fails :unknown_type

  list = heap.define("list", :value)
  expect heap.add(list, "", [foreign]) fails :stale_ref
  expect heap.bytes(foreign) fails :stale_ref
  expect heap.object_count() == 0 and heap.size_in_bytes() == 0
}

test "a draft closes a loop, and refuses writes once it's frozen" {
  var heap = ObjectHeap.new()
  node = heap.define("node", each(Kind.value, :identity))
  parent = heap.add_draft(node, "p", 1)
  child = heap.add(node, "c", [parent])
  expect heap.link(parent, 0) is none and heap.is_writable(parent)
  heap.set_link(parent, 0, child)
  heap.freeze(parent)
  heap.freeze(child)

  object = each(parent, child)
  expect heap.set_link(object, 0, none) fails :immutable
  expect heap.set_bytes(object, 0, "x") fails :immutable
  expect heap.link(parent, 0) == child and heap.link(child, 0) == parent
}

test "a mutable object can be written within its bounds, and can't be frozen" {
  var heap = ObjectHeap.new()
  cell = heap.define("cell", :mutable)
  first = heap.add(cell, "abc", [none])
  second = heap.add(cell, "def", [first])
  expect heap.freeze(first) fails :mutable_type

  heap.set_bytes(first, 1, "XY")
  heap.set_link(first, 0, second)
  heap.set_link(second, 0, none)
  expect heap.set_bytes(first, each(-1, 2, Int.max_value()), "!!") fails :out_of_range
  expect heap.set_link(first, each(-1, 1), first) fails :out_of_range

  expect heap.bytes(first) == "aXY".bytes and heap.bytes(second) == "def".bytes
  expect heap.link(first, 0) == second and heap.link(second, 0) is none
}

test "a draft with more links than can be numbered is refused" {
  var heap = ObjectHeap.new()
  expect heap.add_draft(heap.define("list", :value), "", 1 << 32) fails :full
}
