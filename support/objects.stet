// Short ways to read and correct objects, for the tests, the scripts and the benchmarks.
import cyclemerge { ObjectHeap, Ref }

pub fn follow(heap: ObjectHeap, object: Ref, slot: Int) -> Ref {
  heap.link(object, slot) else panic("the link is empty")
}

pub fn correct(edit heap: ObjectHeap, object: Ref, bytes: [u8]) {
  heap.reopen(object)
  heap.set_bytes(object, 0, bytes)
  heap.freeze(object)
}
