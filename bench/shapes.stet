// Large heaps whose smallest form is known from how they're built.
import cyclemerge { ObjectHeap, Ref, Type }
import random

pub type Shape =
  | forms  // Loops of 241 objects that repeat 100 designs, each with a mutable owner.
  | twin_chains  // Two equal chains, whose objects differ only in how far they are from the end.
  | uniform_ring  // A loop of equal objects, which becomes one object.
  | marked_rings  // Two equal loops, whose objects differ only in how far they are from one mark.
  | chains_and_rings  // The twin chains and the marked rings, in one heap.
  // Two equal chains that hang from one value, so that neither is met before the other.
  | held_chains
  | fibonacci_rings  // Two loops that spell a Fibonacci word, the worst case for refinement.
  | wide_arrays      // Two equal arrays, each of whose items points back at its array.
  | distinct_texts   // Nothing to merge.
  | random_twins     // Two tangled copies of a random graph, so that most reads miss the cache.

pub data Workload { heap: ObjectHeap, roots: List<Ref>, expected_count: Int }

// Builds a heap of about that many objects.
pub fn build(shape: Shape, size: Int) -> Workload {
  require size >= 100

  var heap = ObjectHeap.new(1), roots = List<Ref>()
  node = heap.define("node", :value)
  half = size / 2
  expected_count = match shape {
    :forms => add_forms(edit heap, edit roots, size / 242)
    :twin_chains => {
      for _ in 0..2 { roots.push(add_chain(edit heap, node, half)) }
      half
    }
    :uniform_ring => {
      roots.push(add_ring(edit heap, node, List.filled(size, u8('a'))))
      1
    }
    :marked_rings => add_twin_rings(edit heap, edit roots, node, concat(["b", "a".repeat(half)]))
    :chains_and_rings => {
      quarter = size / 4
      for _ in 0..2 { roots.push(add_chain(edit heap, node, quarter)) }
      quarter + add_twin_rings(edit heap, edit roots, node, concat(["b", "a".repeat(quarter - 1)]))
    }
    :held_chains => {
      roots.push(heap.add(node, "", [
        add_chain(edit heap, node, half),
        add_chain(edit heap, node, half),
      ]))
      half + 1
    }
    :fibonacci_rings => add_twin_rings(edit heap, edit roots, node, fibonacci_word(half))
    :wide_arrays => {
      for _ in 0..2 { roots.push(add_array(edit heap, node, half)) }
      half + 1
    }
    :distinct_texts => {
      for number in 0..size { roots.push(heap.add(node, "text number {number}")) }
      size
    }
    :random_twins => add_random_twins(edit heap, edit roots, node, half)
  }

  Workload { heap, roots, expected_count }
}

// Two equal loops of three objects.
pub fn tiny() -> Workload {
  var heap = ObjectHeap.new(1), roots = List<Ref>()
  expected_count = add_twin_rings(edit heap, edit roots, heap.define("node", :value), "abc")
  Workload { heap, roots, expected_count }
}

const designs = 100
const sections_per_form = 8
const fields_per_section = 7

// Returns the number of different objects.
fn add_forms(edit heap: ObjectHeap, edit roots: List<Ref>, count: Int) -> Int {
  owner = heap.define("owner", :mutable)
  for number in 0..count {
    roots.push(heap.add(owner, "owner", [add_form(edit heap, number % designs)]))
  }

  // Each design has its own form, sections, fields and last rule. The texts and other rules repeat.
  fields = sections_per_form * fields_per_section
  per_design = 1 + sections_per_form + fields + 1
  repeated = if count == 0 { 0 } else { sections_per_form + 2 * fields + fields - 1 }
  count + min(count, designs) * per_design + repeated
}

// Designs differ only in their last rule, which reaches the other fields through their parents.
fn add_form(edit heap: ObjectHeap, design: Int) -> Ref {
  text = heap.define("text", :value)
  rule_type = heap.define("rule", :value)
  field_type = heap.define("field", :value)
  section_type = heap.define("section", :value)
  form = heap.add_draft(heap.define("form", :value), "", sections_per_form)
  for s in 0..sections_per_form {
    section = heap.add_draft(section_type, "", 2 + fields_per_section)
    heap.set_link(section, 0, form)
    heap.set_link(section, 1, heap.add(text, "Section {s}"))
    for f in 0..fields_per_section {
      is_last = s == sections_per_form - 1 and f == fields_per_section - 1
      label = heap.add(text, "Question {s}.{f}")
      hint = heap.add(text, "Write the answer to question {s}.{f} in capitals")
      rule = heap.add(rule_type, u32(if is_last { 1000 + design } else { 80 }).le_bytes(), [hint])
      heap.set_link(section, 2 + f, heap.add(field_type, [1], [section, label, rule]))
    }

    heap.freeze(section)
    heap.set_link(form, s, section)
  }

  heap.freeze(form)
  form
}

fn add_chain(edit heap: ObjectHeap, node: Type, size: Int) -> Ref {
  var head = heap.add(node, "a", [none])
  for _ in 1..size { head = heap.add(node, "a", [head]) }
  head
}

fn add_ring(edit heap: ObjectHeap, node: Type, letters: [u8]) -> Ref {
  first = heap.add_draft(node, letters[..1], 1)
  var next = first
  for letter in reverse letters[1..] { next = heap.add(node, [letter], [next]) }
  heap.set_link(first, 0, next)
  heap.freeze(first)
  first
}

// The letters mustn't be a repeat of something shorter.
fn add_twin_rings(edit heap: ObjectHeap, edit roots: List<Ref>, node: Type, letters: [u8]) -> Int {
  for _ in 0..2 { roots.push(add_ring(edit heap, node, letters)) }
  letters.size
}

// The longest one that's no longer than the limit.
fn fibonacci_word(limit: Int) -> List<u8> {
  var shorter = copy "a".bytes, word = copy "ab".bytes
  while word.size + shorter.size <= limit { (shorter, word) = (copy word, word + shorter) }
  word
}

fn add_array(edit heap: ObjectHeap, node: Type, size: Int) -> Ref {
  array = heap.add_draft(node, "", size)
  for slot in 0..size {
    heap.set_link(array, slot, heap.add(node, u32(slot).le_bytes(), [array]))
  }

  heap.freeze(array)
  array
}

// Slot 0 runs around a loop with one mark, in a random order, which makes the nodes all different.
// Slot 1 points anywhere. Each link goes to either copy of its target.
fn add_random_twins(edit heap: ObjectHeap, edit roots: List<Ref>, node: Type, size: Int) -> Int {
  var rng = random.new(1)
  var twins =
    List.filled_by(size, i => List.filled_by(2, _ => heap.add_draft(node, [u8(min(i, 1))], 2)))
  rng.shuffle(edit twins)
  for i, pair in twins {
    targets = [(i + 1) % size, rng.below(size)]
    for object in pair {
      for slot, target in targets { heap.set_link(object, slot, twins[target][rng.below(2)]) }
      heap.freeze(object)
    }
  }

  roots.extend(twins[0])
  size
}
