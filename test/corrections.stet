// Corrects objects in large heaps. A reopening that looked through the heap would need hours.
import cyclemerge { Kind, ObjectHeap, Ref }
import random
import ../bench/service { Service }
import ../support/objects { correct, follow }
import ../support/scripts { check }

const count = 2_000_000
const time_limit = 30s

// The objects all differ, and are corrected in a random order into pairs that are equal.
fn check_every_object(kind: Kind, link_count: Size) {
  var heap = ObjectHeap.new(1), rng = random.new(7)
  (of, links) = (heap.define("object", kind), List<Ref?>.filled(link_count, none))
  var roots = List.filled_by(count, number => heap.add(of, u32(number).le_bytes(), links))
  for _ in 0..2 { heap.collect(edit roots) }

  var order = List.filled_by(count, number => number)
  rng.shuffle(edit order)
  start = Clock.monotonic()
  for done, number in order {
    correct(edit heap, roots[number], u32(number / 2).le_bytes())
    if done % 1000 == 0 {
      check(Clock.monotonic() - start < time_limit, "correcting is quick")
    }
  }

  Console.print("{kind}, with {link_count} links: {(Clock.monotonic() - start).ms()} ms")
  merged = heap.collect(edit roots).total().merged.objects
  check(merged == if kind == :value { count / 2 } else { 0 }, "just the equal values merge")
  for number, root in roots {
    check(heap.bytes(root).le32(0) == u32(number / 2), "each is corrected")
  }
}

// Writes an 8 at each of the first 1,000 positions of a value of 1 MB, a correction at a time.
fn check_one_value_often() {
  var heap = ObjectHeap.new(1)
  var roots = [heap.add(heap.define("text", :value), List.filled(1_000_000, u8(7)))]
  for at in 0..1000 {
    heap.reopen(roots[0])
    check(heap.memory_in_use() <= 2_100_000, "a value's corrections cost one copy")
    heap.set_bytes(roots[0], at, [8])
    heap.freeze(roots[0])
    check(heap.memory_in_use() <= 2_100_000, "a value's corrections cost one copy")
    check(heap.size_in_bytes() == 1_000_017, "a correction keeps the counted size")
  }

  expected = List.filled(1000, u8(8)) + List.filled(999_000, u8(7))
  check(heap.bytes(roots[0]) == expected, "it has every correction")
  heap.collect(edit roots)
  check(heap.memory_in_use() < 1_100_000, "a collection frees the extra copy")
}

// The first value is frozen while the second is still open.
fn check_two_values_often(is_written: Bool) {
  var heap = ObjectHeap.new(1)
  text = heap.define("text", :value)
  values = List.filled_by(2, byte => heap.add(text, List.filled(1_000_000, u8(byte))))
  for at in 0..1000 {
    for value in values {
      heap.reopen(value)
      if is_written { heap.set_bytes(value, at, [8]) }
    }

    check(heap.memory_in_use() <= 4_100_000, "two values' corrections cost two copies")
    for value in values { heap.freeze(value) }
    check(heap.memory_in_use() <= 4_100_000, "two values' corrections cost two copies")
  }
}

// One form in ten has a label of its own. Every other label is merged, and has to be refused.
fn check_service() {
  var forms = Service.new(500)
  forms.load(100_000)
  for _ in 0..2 { _ = forms.collect() }

  var heap = copy forms.heap, owners = copy forms.owners, corrected = 0
  each_label(forms.heap, owners, label => {
    is_own = forms.heap.bytes(label).starts_with("A question for form")
    correct(edit heap, label, "O") catch e {
      check(e == :merged and not is_own, "only a merged label is refused")
      return
    }

    check(is_own, "a merged label is refused")
    corrected += 1
  })

  start = Clock.monotonic()
  saved = heap.collect(edit owners).saved_bytes()
  Console.print("{corrected} labels, collected in {(Clock.monotonic() - start).ms()} ms")

  var seen = 0
  each_label(heap, owners, label => { seen += Int(heap.bytes(label).starts_with("O")) })
  check(saved == 0 and corrected > 9000 and seen == corrected, "each shows in just its own form")
}

fn each_label<E>(heap: ObjectHeap, owners: [Ref], visit: fn(Ref) fails E) {
  for owner in owners {
    form = follow(heap, owner, 0)
    for s in 0..heap.link_count(form) {
      section = follow(heap, form, s)
      for f in 1..heap.link_count(section) { visit(follow(heap, follow(heap, section, f), 1)) }
    }
  }
}

fn main() {
  check_one_value_often()
  for is_written in [true, false] { check_two_values_often(is_written) }
  for kind in [Kind.value, :identity] {
    for link_count in 0..2 { check_every_object(kind, link_count) }
  }

  check_service()
}
