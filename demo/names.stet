// Keeps a name for each of some objects, through any number of collections.
import cyclemerge { ObjectHeap, Ref }

type Names { by_ref: Map<Ref, Text> = Map() }

fn Names.set(edit self, edit _heap: ObjectHeap, object: Ref, text: Str) { @by_ref[object] = text }

fn Names.get(self, object: Ref) -> Str? { @by_ref.get(object) }

// Call this after each collection.
fn Names.renew(edit self, edit _heap: ObjectHeap) {}

fn main() {
  var heap = ObjectHeap.new(1), names = Names {}
  desk = heap.define("desk", :identity)
  var roots = [heap.add(desk, "Desk"), heap.add(desk, "Desk")].list()
  names.set(edit heap, roots[0], "Ann")
  names.set(edit heap, roots[1], "Bob")
  roots.push(heap.add(heap.define("card", :value), "Card", [roots[1]]))

  for _ in 0..2 {
    heap.collect(edit roots)
    names.renew(edit heap)
    linked = heap.link(roots[2], 0) else panic("the card has a desk")
    Console.print("The card is for {names.get(linked) else "nobody"}.")
  }
}
