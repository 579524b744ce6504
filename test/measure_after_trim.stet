// Compares what trimmed heaps really hold, as the runtime counts it, with their `memory_in_use`.
// Between them, the heaps make each of the lists and tables large.
import cyclemerge { Kind, ObjectHeap, Ref }
import random
import tasks
import ../bench/shapes { Shape }
import ../support/scripts { colliding_text, memory_left }

const limits = tasks.Limits { memory: 4 << 30 }

// The runtime charges for small blocks by the page. A unit keeps a few pages that it has emptied,
// and its pages get larger as it grows.
fn page_slack(held: Int) -> Int { (48 << 10) + held / 500 }

// Trims the heap that `make` returns, checks it, and returns the bytes that it holds.
fn check<E: Copy>(
  name: Str,
  make: fn() -> ObjectHeap fails E,
  has_many_types: Bool = false,
  uncounted: Int = 0,
) -> Int {
  tasks.isolated(limits: limits, () => {
    start = memory_left()
    var heap = make()
    before = heap.memory_in_use()
    heap.trim()
    held = start - memory_left()
    measured = heap.memory_in_use()
    if measured > before { panic("trimming raised the measure") }
    Console.print("{name}: holds {held}, and measures {measured}")
    if max(held, measured) > 1_000_000 and 5 * (held - measured).abs() > min(held, measured) {
      panic("the measure is out by over a fifth")
    }

    // Only what names take is an estimate, so even a small table that's left out shows up here.
    if not has_many_types and (held - measured - uncounted).abs() > page_slack(held) {
      panic("the measure is out by more than a few pages")
    }

    if held > held_by_copy(heap) + page_slack(held) { panic("there's still spare room") }
    held
  })
}

// A table is likeliest to be the wrong size just where the measure says that its size changes. So
// this finds the largest step in the measure between two counts, and checks the heaps around it.
fn check_step<E: Copy>(name: Str, least: Size, most: Size, make: fn(Size) -> ObjectHeap fails E) {
  var low = least, high = most
  var at_low = make(low).memory_in_use(), at_high = make(high).memory_in_use()
  while high - low > 1 {
    middle = (low + high) / 2
    at_middle = make(middle).memory_in_use()
    if at_middle - at_low > at_high - at_middle {
      (high, at_high) = (middle, at_middle)
    } else {
      (low, at_low) = (middle, at_middle)
    }
  }

  for count in low - 2..=high + 2 { _ = check("{count} {name}", () => make(count)) }
}

// A copy's lists have no spare room. It gets a unit of its own, as the original did, since a unit's
// first pages waste more than its later ones.
fn held_by_copy(heap: ObjectHeap) -> Int {
  tasks.isolated(limits: limits, () => {
    start = memory_left()
    var twin = copy heap
    held = start - memory_left()

    // It's used afterward, so that a build can't leave it out.
    twin.trim()
    if twin.object_count() != heap.object_count() { panic("a trim lost objects") }
    held
  })
}

// A collection keeps the room for these links, unless it frees over a quarter of them.
fn heap_of_links(added: Size, kept: Size) -> ObjectHeap {
  var heap = ObjectHeap.new(1)
  (cell, links) = (heap.define("cell", :mutable), List<Ref?>.filled(100, none))
  var roots = List.filled_by(added, _ => heap.add(cell, "", links))
  roots.truncate(kept)
  heap.collect(edit roots)
  heap.trim()
  if not roots.all(root => heap.has(root)) { panic("a root went stale") }
  heap
}

fn heap_of_types(count: Size, name_size: Size) -> ObjectHeap {
  var heap = ObjectHeap.new(1), name = "x".repeat(name_size)
  for number in 0..count {
    name.truncate(name_size - 5)
    name.add(number.zero_pad(5))
    _ = heap.define(name, :value)
  }

  heap
}

// Every third handle is released, and the table may have grown to suit those too.
fn heap_of_handles(count: Size) -> ObjectHeap {
  var heap = ObjectHeap.new(1)
  object = heap.add(heap.define("text", :value), "a")
  handles = List.filled_by(count + count / 2, _ => heap.watch(object))
  for number in 0..count / 2 { heap.release(handles[3 * number]) }
  heap
}

fn add_loop(edit heap: ObjectHeap, size: Size, design: Int) -> Ref {
  node = heap.define("node", :value)
  first = heap.add_draft(node, "", 2)
  var next = first
  for _ in 1..size { next = heap.add(node, "", [next]) }
  heap.set_link(first, 0, next)
  heap.set_link(first, 1, heap.add(node, u32(design).le_bytes()))
  heap.freeze(first)
  first
}

// Two loops of each design are remembered, and then sealed if they're large enough. Each new design
// after that makes the tables grow.
fn heap_of_loops(size: Size, collections: Int) -> ObjectHeap {
  var heap = ObjectHeap.new(1)
  var roots = List.filled_by(100_000, number => add_loop(edit heap, size, number / 2))
  for _ in 0..collections {
    heap.collect(edit roots)
    roots.push(add_loop(edit heap, size, roots.size))
  }

  heap
}

fn heap_of_texts(count: Size) -> ObjectHeap {
  var heap = ObjectHeap.new(1)
  text = heap.define("text", :value)
  var roots = List.filled_by(3 * count, number => heap.add(text, u32(number).le_bytes()))
  heap.collect(edit roots[..count])
  heap
}

// These all have one hash, so few of them fit in the usual table.
fn heap_of_colliding_texts(count: Size) -> ObjectHeap {
  var heap = ObjectHeap.new(1)
  text = heap.define("text", :value)
  var roots = List.filled_by(count + count / 2, number => heap.add(text, colliding_text(number)))
  heap.collect(edit roots[..count])
  heap
}

// Two equal values for each of 76,800 pairs of leaves are merged and remembered, and then some are
// lost.
fn heap_of_pairs(root_count: Size) -> ObjectHeap {
  var heap = ObjectHeap.new(1), roots = List<Ref>()
  value = heap.define("value", :value)
  leaves = List.filled_by(1000, i => heap.add(value, "{i}"))
  for i in 0..76_800 {
    for _ in 0..2 {
      roots.push(heap.add(value, "", [leaves[i / 256], leaves[i % 256]]))
    }
  }

  heap.collect(edit roots)
  heap.collect(edit roots[..root_count])
  heap
}

// A few bursts of objects, each of one drawn sort, with drawn collections between them.
fn heap_with_history(seed: u64) -> ObjectHeap {
  var heap = ObjectHeap.new(1), rng = random.new(seed), roots = List<Ref>()
  for _ in 0..rng.between(1, 4) {
    kind = [Kind.value, :value, :identity, :mutable][rng.below(4)]
    of = heap.define(kind.name, kind)
    (count, link_count) = (rng.between(20_000, 150_000), rng.below(3))
    (variety, is_draft) = ([1, 1000, count][rng.below(3)], rng.below(3) == 0)
    burst = List.filled_by(count, number => {
      bytes = "{number % variety}"
      if is_draft {
        heap.add_draft(of, bytes, link_count)
      } else {
        heap.add(of, bytes, List<Ref?>.filled(link_count, roots.get(number)))
      }
    })

    if kind != :mutable and rng.below(3) > 0 {
      for object in reverse burst { heap.freeze(object) }
    }

    roots.extend(burst)
    for _ in 0..rng.below(3) {
      roots.truncate(roots.size * [1, 8, 10][rng.below(3)] / 10)
      heap.collect(edit roots)
    }
  }

  heap
}

fn main() {
  shrunken = check("fewer links", () => heap_of_links(100_000, 80_000))
  exact = check("as many links", () => heap_of_links(80_000, 80_000))
  if 100 * shrunken > 105 * exact {
    panic("a heap that shrank holds {shrunken}, and not {exact}")
  }

  // These are just either side of where a Map's table grows, or a name needs a larger block.
  for count in [2049, 4097, 8192, 8193, 32_768, 32_769] {
    for size in [5, 16, 17, 33, 49, 128, 129, 257, 385, 513, 1025] {
      _ = check(
        "{count} names of {size} bytes",
        () => heap_of_types(count, size),
        has_many_types: true,
      )
    }
  }

  for count in [8192, 8193, 32_768, 32_769, 524_288, 524_289] {
    _ = check("{count} handles", () => heap_of_handles(count))
  }

  // Each of these has shrunk from a larger size.
  for least in [6000, 24_000, 48_000] {
    check_step("pairs", least, least * 3 / 2, count => heap_of_pairs(2 * count))
    check_step("handles", least, least * 3 / 2, count => heap_of_handles(count))
    check_step("texts", least, least * 2, count => heap_of_texts(count))
  }

  check_step("colliding texts", 24_000, 36_000, count => heap_of_colliding_texts(count))

  if heap_of_pairs(132_032).object_count() != 66_274 { panic("the pairs weren't merged") }
  for root_count in [132_030, 132_032, 132_034] {
    _ = check("{root_count} of the pairs' roots", () => heap_of_pairs(root_count))
  }

  for size in [1, 2, 4] {
    for collections in 0..5 {
      _ = check("loops of {size} after {collections}", () => heap_of_loops(size, collections))
    }
  }

  for shape in Shape.all {
    for collections in 0..3 {
      _ = check("{shape} after {collections}", () => {
        var work = shapes.build(shape, 300_000)
        for _ in 0..collections { work.heap.collect(edit work.roots) }
        take work.heap
      })
    }
  }

  // The measure leaves out the bit that says an object was merged. These objects are the smallest
  // that there are, and there are enough for their bits to show.
  _ = check("two million merged nodes", () => {
    var work = shapes.build(:twin_chains, 4_000_000)
    work.heap.collect(edit work.roots)
    take work.heap
  }, uncounted: 2_000_000 / 8)

  for seed in 0..100 {
    _ = check("history {seed}", () => heap_with_history(u64(seed)))
  }
}
