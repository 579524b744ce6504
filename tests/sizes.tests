// What only shows in a large heap.

import cyclemerge { ObjectHeap, Ref }
import ../core/clusters { most_hashed }

// How the end of a structure differs from the usual one's.
type Ending = usual | other_bytes | other_link

// Only the first `most_hashed` nodes and links of a structure go into its hashes.
const length = most_hashed + 10

// Adds a chain, or an array that has one node and many links.
fn add_long(edit heap: ObjectHeap, is_chain: Bool, ending: Ending) -> Ref {
  node = heap.define("node", :value)
  last = heap.add(node, if ending == :other_bytes { "b" } else { "a" }, [
    if ending == :other_link { none } else { heap.add(node, "end") },
  ])

  if not is_chain {
    var items = List<Ref?>.filled(length, heap.add(node, "item"))
    items[length - 1] = last
    return heap.add(node, "", items)
  }

  var head = last
  for _ in 0..length { head = heap.add(node, "", [head]) }
  head
}

fn ending_of(heap: ObjectHeap, start: Ref) -> Ending? {
  var last = start
  while heap.bytes(last).is_empty() { last = try heap.link(last, heap.link_count(last) - 1) }
  if heap.bytes(last) == "b".bytes { return :other_bytes }
  if heap.link(last, 0) is none { :other_link } else { :usual }
}

// The odd one meets the usual one either as a possible copy, or as what's remembered of one.
test "structures that differ only past what's hashed stay apart" {
  is_chain = each(true, false)
  odd = each(Ending.other_bytes, :other_link)
  var heap = ObjectHeap.new(1)
  var roots = List.filled_by(2, _ => add_long(edit heap, is_chain, :usual))
  if each(false, true) { heap.collect(edit roots) }

  for ending in [odd, :usual, odd] { roots.push(add_long(edit heap, is_chain, ending)) }
  heap.collect(edit roots)
  expect roots.map(root => ending_of(heap, root)) == [Ending.usual, :usual, odd, :usual, odd]
  expect Set.of(roots).size == 2
}

// The fields can only be told apart by their forms. One list holds all the forms, so that none is
// left out as a copy before refinement.
test "equal fields are split by their forms, however many point back at one" {
  var heap = ObjectHeap.new(1)
  node = heap.define("node", :value)
  width = each(33, 65, 300)
  forms: List<Ref?> = ["a", "b", "c", "a", "b", "c"].map(title => {
    form = heap.add_draft(node, title, width)
    for slot in 0..width { heap.set_link(form, slot, heap.add(node, "field", [form])) }
    heap.freeze(form)
    some(form)
  })

  var roots = [heap.add(node, "list", forms)]
  cyclemerge.collect_and_audit(edit heap, edit roots)
  expect heap.object_count() == 1 + 3 * 2
}
