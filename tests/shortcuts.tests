// Heaps that are built to trip up one of the collector's shortcuts. The reads are proved, so these
// look for a saving that was missed, or a shortcut's state that has gone wrong.

import cyclemerge { ObjectHeap, Ref, collect_and_audit, new_heap }
import random

// Adds that many equal values, each of which links to the one before, and returns them all.
fn add_chain(edit heap: ObjectHeap, size: Int, end: Ref?) -> List<Ref> {
  node = heap.define("node", :value)
  var chain = List<Ref>()
  for _ in 0..size {
    chain.push(heap.add(node, "", [if chain.last() is some(last) { last } else { end }]))
  }

  chain
}

// Sifting takes a list 32 nodes at a time, so this tries each place in a block.
test "a branch that repeats part of a long list is merged, wherever it joins" {
  var heap = ObjectHeap.new(1)
  list = add_chain(edit heap, 110, heap.add(heap.define("end", :value), ""))
  branch = add_chain(edit heap, each(1, 35), list[each(0..70)])
  var roots = [list[109], branch[branch.size - 1]]
  if each(false, true) { roots.reverse() }
  heap.collect(edit roots)
  expect heap.object_count() == 111
}

test "lists that run side by side, or join each other anywhere" (seed: u64) {
  var rng = random.new(seed)
  for _ in 0..10 {
    var heap = ObjectHeap.new(1), nodes = List<Ref>(), heads = List<Ref?>()
    for _ in 0..rng.between(2, 4) {
      end: Ref? = match rng.below(3) {
        0 => heap.add(heap.define("end", :identity), "")
        1 if not nodes.is_empty() => nodes[rng.below(nodes.size)]
        else => none
      }

      nodes.append(add_chain(edit heap, rng.between(1, 70), end))
      heads.push(nodes.last())
    }

    var roots = heads.filter_map(head => head)
    if rng.below(2) == 0 { roots = [heap.add(heap.define("holder", :value), "", heads)] }
    collect_and_audit(edit heap, edit roots)
  }
}

// Sifting counts the uses of contents, and the links to an object, in one byte each.
test "257 equal values are merged" {
  var heap = ObjectHeap.new(1)
  node = heap.define("node", :value)
  label = heap.add(node, "label")
  items = List<Ref?>.filled_by(257, _ => heap.add(node, "item", [label]))
  var roots = [heap.add(node, "list", items)]
  heap.collect(edit roots)
  expect heap.object_count() == 3
}

test "contents that the table has forgotten are merged, however many there are" {
  var heap = new_heap(is_forgetful: true), roots = List<Ref>()
  text = heap.define("text", :value)
  count = each(1..30)
  link_count = each(0, 1)
  for round in 0..3 {
    for number in 0..count {
      roots.push(heap.add_draft(text, "{number}", link_count))
      heap.freeze(roots[roots.size - 1])
    }

    if round > 0 { collect_and_audit(edit heap, edit roots) }
  }

  expect heap.object_count() == count
}

test "a leaf is kept if only an old mutable object links to it" {
  var heap = ObjectHeap.new(1)
  var roots = [heap.add(heap.define("cell", :mutable), "", [none])]
  heap.collect(edit roots)
  heap.set_link(roots[0], 0, heap.add(heap.define("text", :value), "new"))
  collect_and_audit(edit heap, edit roots)
  expect heap.bytes(try heap.link(roots[0], 0)) == "new".bytes
}

test "a sealed list is reached from before its start, from its start and from its middle" {
  var heap = ObjectHeap.new(1)
  chain = add_chain(edit heap, 8, heap.add(heap.define("end", :value), ""))
  var roots = [chain[7], chain[5], chain[2]]
  heap.collect(edit roots)

  // The root that comes first decides where marking starts, and so what's sealed.
  for _ in 0..3 {
    roots.rotate_left(each(0..3))
    collect_and_audit(edit heap, edit roots)
  }

  collect_and_audit(edit heap, edit roots[..1])
}
