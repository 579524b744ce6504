// Collects each shape of heap at full size. A collector that recursed would overflow its stack on
// these, and one that took quadratic time would need hours.
import ../bench/service { Service }
import ../bench/shapes { Shape }

const object_count = 2_000_000

// This is far more than any shape needs, so that a slow or busy machine passes too.
const time_limit = 60s

fn check(shape: Shape) {
  var work = shapes.build(shape, object_count)
  size_before = work.heap.size_in_bytes()
  start = Clock.monotonic()
  report = work.heap.collect(edit work.roots)
  elapsed = Clock.monotonic() - start
  Console.print("{shape}: {elapsed}")

  count = work.heap.object_count()
  if count != work.expected_count { panic("{shape} left {count}, not {work.expected_count}") }
  if elapsed > time_limit { panic("{shape} took {elapsed}") }
  if report.saved_bytes() != size_before - work.heap.size_in_bytes() {
    panic("{shape} reported the wrong savings")
  }

  if work.heap.collect(edit work.roots).saved_bytes() != 0 { panic("{shape} saved more later") }
}

// The expected numbers are those of a collector that refined the whole heap every time, with no
// shortcuts.
fn check_service() {
  var forms = Service.new(500)
  forms.load(100_000)
  labels = forms.read_labels()
  var totals = [forms.collect().total()].list()
  if forms.read_labels() != labels { panic("the service's labels changed") }
  for _ in 0..20 {
    forms.replace_forms(1000)
    totals.push(forms.collect().total())
  }

  numbers = [
    forms.heap.object_count(),
    totals.sum(total => total.merged.objects),
    totals.sum(total => total.unreachable.objects),
    totals.sum(total => total.saved_bytes()),
  ]
  if numbers != [843_980, 28_847_029, 164_591, 1_604_535_462] {
    panic("the service counted {numbers}")
  }
}

fn main() {
  for shape in Shape.all { check(shape) }
  check_service()
}
