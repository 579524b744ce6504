// Times a collection of each shape of heap, or the life of a service that keeps forms.
import ./service { Service }
import ./shapes { Shape }

type BadArguments {}

BadArguments is Shown {
  fn text(self) -> Text {
    "usage: bench [OBJECTS [SHAPE]] or bench COUNT service|tiny, with at least 100"
  }
}

fn time(shape: Shape, size: Int) {
  build_start = Clock.monotonic()
  var work = shapes.build(shape, size)
  before = work.heap.object_count()
  start = Clock.monotonic()
  work.heap.collect(edit work.roots)
  elapsed = Clock.monotonic() - start

  after = work.heap.object_count()
  if after != work.expected_count { panic("{shape} left {after}, not {work.expected_count}") }
  counts = "{before.with_commas().pad_start(11)} -> {after.with_commas().pad_start(10)} objects"
  times = "in {elapsed.ms()} ms, after {(start - build_start).ms()} ms to build"
  Console.print("{shape.name.pad_end(16)} {counts} {times}")
}

// The times are logged and the answers are printed, so that two builds' outputs can be compared.
fn time_service(form_count: Size) {
  var forms = Service.new(500)
  timed("load", () => forms.load(form_count))
  timed("collect", () => Console.print("{forms.collect()}"))
  timed("read the labels", () => Console.print("{forms.read_labels()}"))
  timed("replace and collect, 20 times", () => {
    for _ in 0..20 {
      forms.replace_forms(form_count / 100)
      Console.print("{forms.collect()}")
    }
  })
}

// Collects one very small heap after another, to show what a collection costs at the least.
fn time_tiny_heaps(count: Size) {
  timed("{count.with_commas()} tiny heaps", () => {
    for _ in 0..count {
      var work = shapes.tiny()
      work.heap.collect(edit work.roots)
      if work.heap.object_count() != work.expected_count { panic("a tiny heap didn't merge") }
    }
  })
}

fn timed<E>(name: Str, work: fn() fails E) fails E {
  start = Clock.monotonic()
  work()
  Log.line("{name}: {(Clock.monotonic() - start).ms()} ms")
}

fn main() {
  args = Env.args()
  size = if args.first() is some(arg) { arg.to_int() else fail BadArguments {} } else { 4_000_000 }
  if size < 100 or args.size > 2 { fail BadArguments {} }
  if args.get(1) is some(arg) {
    name = arg.utf8_lossy()
    if name == "service" { return time_service(size) }
    if name == "tiny" { return time_tiny_heaps(size) }
    time(Shape.from_name(name) else fail BadArguments {}, size)
  } else {
    for shape in Shape.all { time(shape, size) }
  }
}
