// Collects heaps with just as much memory to spare as README.md says that a collection may need.
import cyclemerge { ObjectHeap, Ref }
import runtime
import tasks
import ../bench/shapes

const readme: [u8] = embed "../README.md"

type Limit { per_byte_in_use: Int, per_root: Int, fixed: Int }

// The numbers are read from README.md, so that it can't promise something else.
fn Limit.from_readme() -> Limit {
  for line in readme.split('\n') {
    words = line.words().list()
    if words is [in_use, "*", "memory_in_use()", "+", per_root, "*", "roots", "+", fixed, "MB"] {
      return Limit {
        per_byte_in_use: number(in_use),
        per_root: number(per_root),
        fixed: number(fixed) * 1_000_000,
      }
    }
  }

  panic("README.md gives no limit on the memory that a collection needs")
}

fn number(word: [u8]) -> Int { word.to_int() else panic("README.md's limit is unreadable") }

// Whether the heap that `fill` builds can be collected with that percentage of its limit to spare.
// It's trimmed first, so that the collection has no spare room to use or to free.
fn fits<E: Copy>(percent: Int, fill: fn(edit ObjectHeap, edit List<Ref>) fails E) -> Bool {
  limit = Limit.from_readme()
  _ = tasks.isolated(limits: tasks.Limits { memory: 1 << 30 }, () => {
    var heap = ObjectHeap.new(1), roots = List<Ref>()
    fill(edit heap, edit roots)
    heap.trim()

    allowed =
      limit.per_byte_in_use * heap.memory_in_use() + limit.per_root * roots.size + limit.fixed
    left = runtime.read(:memory_left) else panic("there's a limit")
    var rest = List<u8>()
    rest.reserve_exact(left - allowed * percent / 100)
    heap.collect(edit roots)

    // It's used afterward, so that a build can't free it or leave it out.
    rest.extend("{heap.object_count()}")
    rest.size
  }) catch tasks.StopReport(report) {
    if report.reason != :memory { panic("a collection stopped: {report}") }
    return false
  }

  true
}

fn check<E: Copy>(name: Str, fill: fn(edit ObjectHeap, edit List<Ref>) fails E) {
  if not fits(100, fill) {
    panic("collecting {name} needs more memory than README.md says")
  }
}

fn main() {
  check("10 million empty links", (edit heap, edit roots) => {
    roots.push(heap.add_draft(heap.define("cell", :mutable), "", 10_000_000))
  })

  check("two chains of 2 million", (edit heap, edit roots) => {
    work = shapes.build(:held_chains, 4_000_000)
    (heap, roots) = (work.heap, work.roots)
  })
}
