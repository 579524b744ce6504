// Keeps a name for each of some objects, through any number of collections.
import cyclemerge { Handle, ObjectHeap, Ref }

// The watch finds the object again once its Ref is stale.
type Name { text: Text, watch: Handle }
type Names { by_ref: Map<Ref, Name> = Map() }

fn Names.set(edit self, edit heap: ObjectHeap, object: Ref, text: Str) {
  name = Name { text, watch: heap.watch(object) }
  if @by_ref.put(object, name) is some(earlier) { heap.release(earlier.watch) }
}

fn Names.get(self, object: Ref) -> Str? { @by_ref.get(object)?.text }

// Call this after each collection. It keys each name by its object's new Ref, or drops it.
fn Names.renew(edit self, edit heap: ObjectHeap) {
  for _, name in replace(edit @by_ref, Map()) {
    if heap.resolve(name.watch) is some(object) {
      @by_ref[object] = name
    } else {
      heap.release(name.watch)
    }
  }
}

fn main() {
  var heap = ObjectHeap.new(1), names = Names {}
  desk = heap.define("desk", :identity)
  var roots = [heap.add(desk, "Desk"), heap.add(desk, "Desk")].list()
  names.set(edit heap, roots[0], "Ann")
  names.set(edit heap, roots[1], "Bob")
  roots.push(heap.add(heap.define("card", :value), "Card", [roots[1]]))

  for _ in 0..2 {
    heap.collect(edit roots)
    names.renew(edit heap)
    linked = heap.link(roots[2], 0) else panic("the card has a desk")
    Console.print("The card is for {names.get(linked) else "nobody"}.")
  }
}
