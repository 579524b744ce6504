// Collects each shape of heap at full size. A collector that recursed would overflow its stack on
// these, and one that took quadratic time would need hours.
import cyclemerge { ObjectHeap, Ref, TypeReport }
import ../bench/service { Service }
import ../bench/shapes { Shape }

const object_count = 2_000_000

// This is far more than any shape needs, so that a slow or busy machine passes too.
const time_limit = 60s

// Reads all that the roots lead to, in a heap from before a collection and in the heap after it.
fn check_reads(before: ObjectHeap, old_roots: [Ref], after: ObjectHeap, roots: [Ref]) {
  var seen = Map<Ref, Ref>(), pending = List.filled_by(roots.size, i => (old_roots[i], roots[i]))
  while pending.pop() is some((was, now)) {
    if seen.get(was) is some(known) {
      if known != now { panic("an object was split in two") }
      continue
    }

    seen[was] = now
    if after.type_of(now) != before.type_of(was)
        or after.bytes(now) != before.bytes(was)
        or after.link_count(now) != before.link_count(was)
        or after.is_writable(now) != before.is_writable(was) {
      panic("an object's contents changed")
    }

    for slot in 0..before.link_count(was) {
      match (before.link(was, slot), after.link(now, slot)) {
        (some(old_target), some(target)) => pending.push((old_target, target))
        (none, none) => {}
        else => panic("a link was lost or gained")
      }
    }
  }
}

fn check(shape: Shape) {
  var work = shapes.build(shape, object_count)
  before = copy work
  start = Clock.monotonic()
  report = work.heap.collect(edit work.roots)
  elapsed = Clock.monotonic() - start
  Console.print("{shape}: {elapsed}")

  count = work.heap.object_count()
  if count != work.expected_count { panic("{shape} left {count}, not {work.expected_count}") }
  if elapsed > time_limit { panic("{shape} took {elapsed}") }
  if report.saved_bytes() != before.heap.size_in_bytes() - work.heap.size_in_bytes() {
    panic("{shape} reported the wrong savings")
  }

  check_reads(before.heap, before.roots, work.heap, work.roots)
  if work.heap.collect(edit work.roots).saved_bytes() != 0 { panic("{shape} saved more later") }
  check_reads(before.heap, before.roots, work.heap, work.roots)
}

// The owners are read back in batches, which keeps the table of what's been seen small.
fn collect_and_read_back(edit forms: Service) -> TypeReport {
  before = copy forms
  total = forms.collect().total()
  for start in 0..forms.owners.size by 5000 {
    end = min(start + 5000, forms.owners.size)
    check_reads(before.heap, before.owners[start..end], forms.heap, forms.owners[start..end])
  }

  total
}

// The expected numbers are those of a collector that refined the whole heap every time, with no
// shortcuts.
fn check_service() {
  var forms = Service.new(500)
  forms.load(100_000)
  labels = forms.read_labels()
  var totals = [collect_and_read_back(edit forms)].list()
  if forms.read_labels() != labels { panic("the service's labels changed") }
  for round in 1..=20 {
    forms.replace_forms(1000)
    totals.push(
      if round % 5 == 0 { collect_and_read_back(edit forms) } else { forms.collect().total() }
    )
  }

  numbers = [
    forms.heap.object_count(),
    totals.sum(total => total.merged.objects),
    totals.sum(total => total.unreachable.objects),
    totals.sum(total => total.saved_bytes()),
  ]
  if numbers != [843_980, 28_847_029, 164_591, 1_604_535_462] {
    panic("the service counted {numbers}")
  }
}

fn main() {
  for shape in Shape.all { check(shape) }
  check_service()
}
