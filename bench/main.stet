// Times a collection of each shape of heap. Usage: bench [OBJECTS [SHAPE]]
import ./shapes { Shape }

type Usage {}

Usage is Shown {
  fn text(self) -> Text { "usage: bench [OBJECTS [SHAPE]], with at least 100 objects" }
}

fn time(shape: Shape, size: Int) {
  var work = shapes.build(shape, size)
  before = work.heap.object_count()
  start = Clock.monotonic()
  work.heap.collect(edit work.roots)
  elapsed = Clock.monotonic() - start

  after = work.heap.object_count()
  if after != work.expected_count { panic("{shape} left {after}, not {work.expected_count}") }
  counts = "{before.with_commas().pad_start(11)} -> {after.with_commas().pad_start(10)} objects"
  Console.print("{shape.name.pad_end(16)} {counts} in {elapsed.ms()} ms")
}

fn main() {
  args = Env.args()
  size = if args.first() is some(arg) { arg.to_int() else fail Usage {} } else { 4_000_000 }
  if size < 100 or args.size > 2 { fail Usage {} }
  if args.get(1) is some(name) {
    time(Shape.from_name(name.utf8_lossy()) else fail Usage {}, size)
  } else {
    for shape in Shape.all { time(shape, size) }
  }
}
