// Checks that a collection gives spare room back with no trim, after calls that were chosen to grow
// each list and table. It keeps many heaps that were large and are now small under one limit on
// memory, so that even a little spare room in each adds up.
import cyclemerge { ObjectHeap, Ref }
import tasks

const heap_count = 200
const design_count = 5000

// One heap at its largest takes under 3 MB. If each kept as much as one word for each design that
// it has lost, they'd go over this.
const memory_limit = 4 << 20

// A loop of four values, with a label that only the forms of that design have.
fn add_form(edit heap: ObjectHeap, design: Int) -> Ref {
  node = heap.define("node", :value)
  form = heap.add_draft(node, "form {design}", 1)
  var next = heap.add(node, "", [form, heap.add(node, "label {design}")])
  for _ in 0..2 { next = heap.add(node, "", [next]) }
  heap.set_link(form, 0, next)
  heap.freeze(form)
  form
}

// The forms are lost before their first collection, or once they're old and remembered, or once
// they're sealed too. The newest is kept.
fn shrunken_heap(collections_before: Int) -> ObjectHeap {
  var heap = ObjectHeap.new(1)
  var roots = List.filled_by(2 * design_count, number => add_form(edit heap, number / 2))
  for _ in 0..collections_before { heap.collect(edit roots) }
  heap.collect(edit roots[roots.size - 1..])
  heap
}

// Drafts that repeat a value and are frozen newest first, as nested ones are, leave no garbage in a
// pool. Earlier drafts that are frozen meanwhile make the pool's table grow to suit them.
fn heap_that_had_drafts(link_count: Size) -> ObjectHeap {
  var heap = ObjectHeap.new(1)
  node = heap.define("node", :value)
  var roots = List.filled_by(10, number => heap.add_draft(node, "{number}", link_count))
  drafts = List.filled_by(design_count, _ => heap.add_draft(node, "0", link_count))
  for root in roots { heap.freeze(root) }
  for draft in reverse drafts { heap.freeze(draft) }
  heap.collect(edit roots)
  heap
}

fn main() {
  for collections_before in 0..3 {
    count = tasks.isolated(limits: tasks.Limits { memory: memory_limit }, () => {
      heaps = List.filled_by(heap_count, _ => shrunken_heap(collections_before))
      heaps.sum(heap => heap.object_count())
    })

    if count != 5 * heap_count { panic("the heaps were left with {count} objects") }
  }

  for link_count in 0..2 {
    count = tasks.isolated(limits: tasks.Limits { memory: memory_limit }, () => {
      heaps = List.filled_by(heap_count, _ => heap_that_had_drafts(link_count))
      heaps.sum(heap => heap.object_count())
    })

    if count != 10 * heap_count { panic("the heaps were left with {count} objects") }
  }
}
