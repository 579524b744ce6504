// Checks by `memory_in_use` that large heaps store their repeats once, and that it's quick to ask.
// This trusts that measure, which measure_after_trim.stet compares with the runtime's own count.
import cyclemerge { Kind, ObjectHeap, Ref }
import ../support/scripts { check }

// Adds 100,000 values of 1,000 bytes, which cycle through that many different contents.
fn add_values(edit heap: ObjectHeap, variety: Int) -> List<Ref> {
  text = heap.define("text", :value)
  List.filled_by(100_000, number => heap.add(text, (number % variety).zero_pad(1000)))
}

fn check_equal_values() {
  var heap = ObjectHeap.new(1)
  var roots = add_values(edit heap, 1)
  before = heap.memory_in_use()
  check(heap.size_in_bytes() == 101_700_000, "equal values are each counted")
  check(before < 2_000_000, "equal values are stored once")

  report = heap.collect(edit roots)
  total = report.total()
  check(total.kept.objects == 1 and total.merged.objects == 99_999, "equal values merge")
  check(report.saved_bytes() == 101_698_983, "the counted bytes are saved")

  after = heap.memory_in_use()
  check(after < before, "merging saves memory")
  check(report.memory_before == before and report.memory_after == after, "the report has both")
  line = "memory in use: {before.with_commas()} bytes before, {after.with_commas()} after"
  check("{report}".lines().last() == line, "the printed report ends with both")
}

fn check_different_values() {
  var heap = ObjectHeap.new(1)
  var roots = add_values(edit heap, 100_000)
  for _ in 0..2 {
    check(heap.size_in_bytes() == 101_700_000, "different values are each counted")
    check(100_000_000 <= heap.memory_in_use() <= 110_000_000, "different values are each stored")
    check(heap.collect(edit roots).saved_bytes() == 0, "different values save nothing")
  }
}

// The heap has 12,001 different contents, and 2 million objects that can't be merged.
fn check_repeats_among(kind: Kind) {
  var heap = ObjectHeap.new(1)
  (text, answer) = (heap.define("text", :value), heap.define("answer", kind))
  for i in 0..2_000_000 {
    _ = heap.add(text, (i % 10_000).zero_pad(1000))
    _ = heap.add(answer, "")
    if i % 1000 == 0 { _ = heap.add(text, "new {i}") }
  }

  check(heap.memory_in_use() < 80_000_000, "repeats among other objects are stored once")
}

type Filler = mutable | drafts | collected

fn check_repeat_after(filler: Filler, count: Size) {
  var heap = ObjectHeap.new(1)
  (text, cell) = (heap.define("text", :value), heap.define("cell", :mutable))
  large = List.filled(1_000_000, u8(7))
  var roots = [heap.add(text, large)].list()
  for _ in 0..count {
    roots.push(if filler == :drafts { heap.add_draft(text, "", 0) } else { heap.add(cell, "") })
  }

  roots.push(heap.add(text, "new"))
  if filler == :collected { heap.collect(edit roots) }

  before = heap.memory_in_use()
  _ = heap.add(text, large)
  check(heap.memory_in_use() - before < 500_000, "a repeat after other objects is stored once")
}

// These texts happen to fill a long run of the table, just where "137 60732" belongs.
fn check_unlucky_text() {
  var heap = ObjectHeap.new(1)
  text = heap.define("text", :value)
  for i in 0..65_000 { _ = heap.add(text, "137 {i}") }
  _ = heap.add(text, "137 0")  // The first repeat makes a table for guessing the next.

  before = heap.memory_in_use()
  for _ in 0..1000 { _ = heap.add(text, "137 60732") }
  check(heap.memory_in_use() - before == 1000 * 4, "an unlucky text is stored once")
}

// A measure that looked at each object would need many minutes for this.
fn check_time() {
  var heap = ObjectHeap.new(1), measured = 0
  cell = heap.define("cell", :mutable)
  start = Clock.monotonic()
  for number in 0..2_000_000 {
    _ = heap.add(cell, "a", List<Ref?>.filled(number % 2, none))
    check(replace(edit measured, heap.memory_in_use()) < measured, "a new object takes memory")
    if number % 1000 == 0 { check(Clock.monotonic() - start < 20s, "measuring is quick") }
  }
}

fn main() {
  check_equal_values()
  check_different_values()
  for kind in [Kind.mutable, :identity] { check_repeats_among(kind) }
  for filler in Filler.all {
    for count in [270_000, 2_000_000] { check_repeat_after(filler, count) }
  }

  check_unlucky_text()
  check_time()
}
