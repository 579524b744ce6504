// Checks that a collection gives spare room back with no trim, after calls that were drawn at
// random. Once a heap is left with few objects, this asks for nearly all the memory that a limit
// allows, which fails if the heap holds much.
import cyclemerge { Kind, ObjectHeap, Ref }
import random { Rng }
import tasks

const history_count = 1000
const burst_size = 20_000
const lead_count = 20  // The first few of a burst have their own contents, and may outlive it.
const memory_limit = 64 << 20

// This is less than a word for each object of a burst, and twice what a small heap is charged.
const most_held = 48 << 10

// Adds many objects, as drafts or not, with few different contents or many.
fn add_burst(edit heap: ObjectHeap, edit rng: Rng, link_count: Size) -> List<Ref> {
  kind = [Kind.value, :value, :value, :identity, :mutable][rng.below(5)]
  of = heap.define(kind.name, kind)
  variety = [1, 1, 100, burst_size][rng.below(4)]
  is_draft = rng.below(3) > 0
  is_chain = rng.below(2) == 0
  var burst = List<Ref>()
  for number in 0..burst_size {
    bytes = if number < lead_count { "lead {number}" } else { "{number % variety}" }
    links =
      List<Ref?>.filled(link_count, if is_chain and number % 5 > 0 { burst.last() } else { none })
    if is_draft {
      burst.push(heap.add_draft(of, bytes, link_count))
      for slot, link in links { heap.set_link(burst[number], slot, link) }
    } else {
      burst.push(heap.add(of, bytes, links))
    }
  }

  if kind != :mutable {
    if rng.below(2) == 0 {
      for object in burst[..lead_count] { heap.freeze(object) }
    }

    if rng.below(2) == 0 {
      for object in reverse burst { heap.freeze(object) }
    }

    if rng.below(2) == 0 {
      for object in burst { heap.freeze(object) }
    }
  }

  burst
}

// A few objects are kept throughout, and a few bursts come and go.
fn heap_with_history(seed: u64) -> ObjectHeap {
  var heap = ObjectHeap.new(1), rng = random.new(seed), passing = List<Ref>()
  value = heap.define("value", :value)
  links = List<Ref?>.filled(rng.below(3), none)
  var kept = List.filled_by(rng.below(20), number => heap.add(value, "{number}", links))
  for _ in 0..rng.between(1, 3) {
    burst =
      add_burst(edit heap, edit rng, if rng.below(4) == 0 { rng.below(3) } else { links.size })
    if rng.below(2) == 0 { kept.extend(burst[..lead_count]) }
    if rng.below(2) == 0 { passing.extend(burst) }
    for _ in 0..rng.below(3) {
      var roots = kept + passing
      heap.collect(edit roots)
      passing = roots.split_off(kept.size)
      kept = roots
    }
  }

  heap.collect(edit kept)
  heap
}

fn main() {
  for seed in 0..history_count {
    _ = tasks.isolated(limits: tasks.Limits { memory: memory_limit }, () => {
      heap = heap_with_history(u64(seed))
      var rest = List<u8>()
      rest.reserve_exact(memory_limit - most_held)

      // Both are used afterward, so that a build can't free the one or leave out the other.
      rest.extend("{heap.object_count()}")
      rest.size + heap.size_in_bytes()
    }) catch tasks.StopReport(_) {
      panic("history {seed} left its heap holding too much")
    }
  }
}
