// Collects heaps with just as much memory to spare as README.md says that a collection may need.
import cyclemerge { Kind, ObjectHeap, Ref }
import random { Rng }
import tasks
import ../bench/shapes { Shape }
import ../support/scripts { memory_left }

const readme: [u8] = embed "../README.md"

type Limit { per_byte_in_use: Int, per_root: Int, fixed: Int }

// The numbers are read from README.md, so that it can't promise something else.
fn Limit.from_readme() -> Limit {
  for line in readme.split('\n') {
    words = line.words().list()
    if words is [in_use, "*", "memory_in_use()", "+", per_root, "*", "roots", "+", fixed, "MB"] {
      return Limit {
        per_byte_in_use: number(in_use),
        per_root: number(per_root),
        fixed: number(fixed) * 1_000_000,
      }
    }
  }

  panic("README.md gives no limit on the memory that a collection needs")
}

fn number(word: [u8]) -> Int { word.to_int() else panic("README.md's limit is unreadable") }

// Whether the heap that `fill` builds can be collected with that percentage of its limit to spare.
// It's trimmed first, so that the collection has no spare room to use or to free.
fn fits<E: Copy>(percent: Int, fill: fn(edit ObjectHeap, edit List<Ref>) fails E) -> Bool {
  limit = Limit.from_readme()
  _ = tasks.isolated(limits: tasks.Limits { memory: 1 << 30 }, () => {
    var heap = ObjectHeap.new(1), roots = List<Ref>()
    fill(edit heap, edit roots)
    heap.trim()

    allowed =
      limit.per_byte_in_use * heap.memory_in_use() + limit.per_root * roots.size + limit.fixed
    left = memory_left()
    var rest = List<u8>()
    rest.reserve_exact(left - allowed * percent / 100)
    heap.collect(edit roots)

    // It's used afterward, so that a build can't free it or leave it out.
    rest.extend("{heap.object_count()}")
    rest.size
  }) catch tasks.StopReport(report) {
    if report.reason != :memory { panic("a collection stopped: {report}") }
    return false
  }

  true
}

fn check<E: Copy>(name: Str, fill: fn(edit ObjectHeap, edit List<Ref>) fails E) {
  Console.print("collecting {name}")
  if not fits(100, fill) { panic("a collection needs more memory than README.md says") }
}

// The lists and tables have just doubled at this size, so they have the most room that they can.
const size = (1 << 17) + 100

// How each object of a series is kept alive.
type Keeper = root | mutable_object | value | hold | attachment | none_but_last

fn keep(edit heap: ObjectHeap, edit roots: List<Ref>, objects: [Ref], keeper: Keeper) {
  links: List<Ref?> = objects.map(object => some(object))
  match keeper {
    :root => roots.extend(objects)
    :mutable_object => roots.push(heap.add(heap.define("cell", :mutable), "", links))
    :value => roots.push(heap.add(heap.define("value", :value), "", links))
    :hold => for object in objects { _ = heap.hold(object) }
    :attachment => {
      roots.push(objects[0])
      for i in 1..objects.size { _ = heap.attach(objects[i], owner: objects[i - 1]) }
    }
    :none_but_last => roots.push(objects[objects.size - 1])
  }
}

// Each object links to the one before it, back to the start, which is a loop. The other links are
// to leaves, or to the start again. Two series with one seed are equal.
fn add_series(
  edit heap: ObjectHeap,
  kind: Kind,
  count: Size,
  link_count: Size,
  variety: Size,
  seed: u64,
) -> List<Ref> {
  var rng = random.new(seed)
  (value, of) = (heap.define("value", :value), heap.define(kind.name, kind))
  leaves = List.filled_by(min(variety, 500), i => heap.add(value, "{i}"))
  start = heap.add_draft(value, "start", 1)
  heap.set_link(start, 0, start)
  heap.freeze(start)

  var last = start
  List.filled_by(count, _ => {
    links = List<Ref?>.filled_by(link_count, slot => {
      if slot == 0 { last } else if variety == 1 { start } else { leaves[rng.below(leaves.size)] }
    })

    last = heap.add(of, if link_count > 1 { "" } else { "{rng.below(variety)}" }, links)
    last
  })
}

// A few series of small or wide objects, which may be collected or corrected along the way.
fn add_drawn(edit heap: ObjectHeap, edit roots: List<Ref>, edit rng: Rng) {
  kind = [Kind.value, :value, :value, :identity, :mutable][rng.below(5)]
  link_count = [0, 1, 1, 1, 2, 3, 20, size / 4][rng.below(8)]
  variety = [1, 1, 2, 300, size][rng.below(5)]
  keeper = Keeper.all[rng.below(Keeper.all.size)]
  series_count = rng.between(1, 3)
  count = max(2, (size + rng.below(2) * rng.below(size)) / series_count / max(1, link_count / 3))
  for _ in 0..series_count {
    if rng.below(4) == 0 { heap.collect(edit roots) }
    var objects = add_series(edit heap, kind, count, link_count, variety, u64(rng.below(2)))
    if kind == :value and rng.below(8) == 0 {
      for object in objects { heap.reopen(object) }
      for object in objects { heap.freeze(object) }
    }

    if keeper != :none_but_last and rng.below(2) == 0 { objects.reverse() }
    keep(edit heap, edit roots, objects, keeper)
  }
}

// The worst heap that's known. Marking meets the chain's objects from its end, so it has to
// remember each as a structure that might have copies.
fn add_worst(edit heap: ObjectHeap, edit roots: List<Ref>) {
  chain = add_series(edit heap, :value, 8 * size, 1, 1, 0)
  keep(edit heap, edit roots, chain.reversed(), :mutable_object)
}

fn main() {
  check("10 million empty links", (edit heap, edit roots) => {
    roots.push(heap.add_draft(heap.define("cell", :mutable), "", 10_000_000))
  })

  check("two chains of 2 million", (edit heap, edit roots) => {
    work = shapes.build(:held_chains, 4_000_000)
    (heap, roots) = (work.heap, work.roots)
  })

  check("an empty heap", (edit _heap, edit _roots) => {})
  check("many types", (edit heap, edit _roots) => {
    for i in 0..size { _ = heap.define("{i}", :value) }
  })

  check("one object that's many roots", (edit heap, edit roots) => {
    roots.grow_by(8 * size, heap.add(heap.define("value", :value), ""))
    _ = heap.hold(roots[0])
  })

  check("many handles that are emptied", (edit heap, edit _roots) => {
    object = heap.add(heap.define("value", :value), "")
    for _ in 0..size { _ = heap.watch(object) }
  })

  for shape in Shape.all {
    check("{shape}", (edit heap, edit roots) => {
      work = shapes.build(shape, size)
      (heap, roots) = (work.heap, work.roots)
    })
  }

  for seed in 0..300 {
    check("heap {seed}", (edit heap, edit roots) => {
      var rng = random.new(u64(seed))
      add_drawn(edit heap, edit roots, edit rng)
    })
  }

  check("the worst heap", (edit heap, edit roots) => add_worst(edit heap, edit roots))
  if fits(50, (edit heap, edit roots) => add_worst(edit heap, edit roots)) {
    panic("no heap is known to need half of README.md's limit")
  }
}
