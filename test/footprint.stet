// Checks `memory_in_use` on large heaps.
import cyclemerge { ObjectHeap, Ref }

fn check(is_true: Bool, what: Str) {
  if not is_true { panic("it isn't true that {what}") }
}

// Adds 100,000 values of 1,000 bytes, which cycle through that many different contents.
fn add_values(edit heap: ObjectHeap, variety: Int) -> List<Ref> {
  text = heap.define("text", :value)
  List.filled_by(100_000, number => heap.add(text, (number % variety).zero_pad(1000)))
}

fn check_equal_values() {
  var heap = ObjectHeap.new(1)
  var roots = add_values(edit heap, 1)
  before = heap.memory_in_use()
  check(heap.size_in_bytes() == 101_700_000, "equal values are each counted")
  check(before < 2_000_000, "equal values are stored once")

  report = heap.collect(edit roots)
  total = report.total()
  check(total.kept.objects == 1 and total.merged.objects == 99_999, "equal values merge")
  check(report.saved_bytes() == 101_698_983, "the counted bytes are saved")

  after = heap.memory_in_use()
  check(after < before, "merging saves memory")
  check(report.memory_before == before and report.memory_after == after, "the report has both")
  line = "memory in use: {before.with_commas()} bytes before, {after.with_commas()} after"
  check("{report}".lines().last() == line, "the printed report ends with both")
}

fn check_different_values() {
  var heap = ObjectHeap.new(1)
  var roots = add_values(edit heap, 100_000)
  for _ in 0..2 {
    check(heap.size_in_bytes() == 101_700_000, "different values are each counted")
    check(100_000_000 <= heap.memory_in_use() <= 110_000_000, "different values are each stored")
    check(heap.collect(edit roots).saved_bytes() == 0, "different values save nothing")
  }
}

// A measure that looked at each object would need many minutes for this.
fn check_time() {
  var heap = ObjectHeap.new(1), measured = 0
  cell = heap.define("cell", :mutable)
  start = Clock.monotonic()
  for number in 0..2_000_000 {
    _ = heap.add(cell, "a", List<Ref?>.filled(number % 2, none))
    check(replace(edit measured, heap.memory_in_use()) < measured, "a new object takes memory")
    if number % 1000 == 0 { check(Clock.monotonic() - start < 20s, "measuring is quick") }
  }
}

fn main() {
  check_equal_values()
  check_different_values()
  check_time()
}
