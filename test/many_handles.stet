// Collects heaps with a million handles, in arrangements that a search might take quadratic time
// over, and checks the time and the memory that so many handles take.
import cyclemerge { Handle, ObjectHeap, Ref, Report }
import random
import tasks
import ../support/scripts { check, memory_left }

const count = 1_000_000

// The owner set this limit for one collection.
const time_limit = 10s

// Each object is the owner of the next, or leads to it, and the last is the owner of the first.
type Arrangement =
  | ring  // The objects are mutable, and have no links.
  | ring_with_links  // The next one's owner is a value that each links to, and all those are equal.
  | star  // The first object owns all the others too.
  | shared_list  // Each object also links to the one before, so it leads to all that came first.

// Returns the first object, and the attachments in the order that they were made.
fn build(edit heap: ObjectHeap, arrangement: Arrangement) -> (Ref, List<Handle>) {
  (cell, value) = (heap.define("cell", :mutable), heap.define("value", :value))
  var objects = List<Ref>(), owners = List<Ref>()
  for number in 0..count {
    match arrangement {
      :ring | :star => objects.push(heap.add(cell, ""))
      :ring_with_links => {
        owners.push(heap.add(value, "", [none]))
        objects.push(heap.add(cell, "", [owners[number]]))
      }
      :shared_list => objects.push(heap.add(value, "", [objects.last()]))
    }

    if owners.size == number {
      owners.push(objects[if arrangement == :star { 0 } else { number }])
    }
  }

  var order = List.filled_by(count - 1, number => number + 1), rng = random.new(7)
  rng.shuffle(edit order)
  var handles = order.map(number => heap.attach(objects[number], owner: owners[number - 1]))
  handles.push(heap.attach(objects[0], owner: objects[count - 1]))
  (objects[0], handles)
}

fn timed<R, E>(name: Str, work: fn() -> R fails E) -> R fails E {
  start = Clock.monotonic()
  answer = work()
  elapsed = Clock.monotonic() - start
  Console.print("{name}: {elapsed.ms()} ms")
  check(elapsed < time_limit, "{name} is quick")
  answer
}

fn collect(name: Str, edit heap: ObjectHeap, edit roots: [Ref]) -> Report {
  timed(name, () => heap.collect(edit roots))
}

// The objects are young in the first collection that keeps them, and old in any later one.
fn check_arrangement(arrangement: Arrangement, keeping_count: Int) {
  var heap = ObjectHeap.new(1)
  (first, handles) = build(edit heap, arrangement)
  var roots = [first]
  for _ in 0..keeping_count {
    report = collect("{arrangement}, kept", edit heap, edit roots)
    check(report.total().unreachable.objects == 0 and report.emptied == [], "all are kept")
    check(heap.object_count() == count + Int(arrangement == :ring_with_links), "owners merge")
    check(heap.resolve(handles[count - 1]) == roots[0], "the last attachment gives the root")
  }

  report = collect("{arrangement}, freed", edit heap, edit roots[..0])
  check(heap.object_count() == 0 and report.emptied == handles, "all are freed, and listed")
}

fn check_calls() {
  var heap = ObjectHeap.new(1), rng = random.new(7)
  object = heap.add(heap.define("value", :value), "a")
  var handles = timed("making", () => List.filled_by(4 * count, _ => heap.watch(object)))
  rng.shuffle(edit handles)
  timed("resolving", () => {
    for handle in handles { check(heap.resolve(handle) == object, "a watch resolves") }
  })

  timed("releasing", () => {
    for handle in handles { heap.release(handle) }
  })

  check(heap.handle_count() == 0, "all are released")
}

// The list of handles is made first, so that it isn't in what the heap is found to hold.
fn check_memory(gives_room_back: fn(edit ObjectHeap) fails cyclemerge.Refusal) {
  var heap = ObjectHeap.new(1)
  object = heap.add(heap.define("value", :value), "a")
  var handles = List.filled(count, heap.hold(object))
  heap.release(handles[0])
  (start, before) = (memory_left(), heap.memory_in_use())

  for edit handle in handles { handle = heap.hold(object) }
  heap.trim()
  (held, measured) = (start - memory_left(), heap.memory_in_use())
  Console.print("a million holds: holds {held}, and measures {measured}")
  check(measured > before, "handles are in the memory in use")
  check(5 * (held - measured).abs() < min(held, measured), "the measure is within a fifth")

  for handle in handles[..count - 1] { heap.release(handle) }
  gives_room_back(edit heap)
  check(heap.memory_in_use() - before < 10_000, "released handles aren't in use")
  check(start - memory_left() < 100_000, "their room is given back")

  kept = heap.resolve(handles[count - 1]) else panic("a hold was emptied")
  for _ in 0..count { heap.release(heap.hold(kept)) }
  check(heap.memory_in_use() - before < 10_000, "released handles don't pile up in the measure")
  check(start - memory_left() < 100_000, "released handles don't pile up")

  // Both are used here, so that a build can't free either before it's been measured.
  check(heap.resolve(handles[count - 1]) == kept and heap.bytes(kept) == "a".bytes, "it resolves")
}

fn main() {
  for arrangement in Arrangement.all {
    for keeping_count in [0, 2] { check_arrangement(arrangement, keeping_count) }
  }

  check_calls()
  limits = tasks.Limits { memory: 1 << 30 }
  tasks.isolated(limits: limits, () => check_memory((edit heap) => heap.trim()))
  tasks.isolated(limits: limits, () => check_memory((edit heap) => {
    var roots = List<Ref>()
    heap.collect(edit roots)
  }))
}
