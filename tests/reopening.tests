// Reopening a finished object, to correct it.

import cyclemerge { Kind, ObjectHeap, Ref, collect_and_audit }
import ../support/objects { correct, follow }
import ./helpers { add_form, counts }

fn sizes(heap: ObjectHeap) -> (Int, Int) { (heap.object_count(), heap.size_in_bytes()) }

test "a value is corrected in place" {
  var heap = ObjectHeap.new(1)
  text = heap.define("text", :value)
  label = heap.add(text, "Twon")
  holder = heap.add(text, "", [label])
  watched = heap.watch(label)
  expect sizes(heap) == (2, 42)

  heap.reopen(label)
  expect heap.is_writable(label) and heap.bytes(label) == "Twon".bytes
  expect not heap.is_writable(holder) and sizes(heap) == (2, 42)
  heap.set_bytes(label, 1, "ow")
  expect sizes(heap) == (2, 42)
  heap.freeze(label)

  for object in [label, try heap.resolve(watched), follow(heap, holder, 0)] {
    expect heap.bytes(object) == "Town".bytes and heap.type_of(object) == text
  }

  expect heap.set_bytes(label, 0, "D") fails :immutable
  expect sizes(heap) == (2, 42)
}

test "a corrected loop merges with one that it now equals" {
  var heap = ObjectHeap.new(1)
  var forms = [add_form(edit heap, "Town"), add_form(edit heap, "Twon")]
  for _ in 0..each(0..4) { heap.collect(edit forms) }
  correct(edit heap, follow(heap, forms[1], 0), "Town")

  report = heap.collect(edit forms)
  expect report.types.map(row => (row.kept.objects, row.merged.objects)) == [(1, 1), (1, 1)]
  expect report.saved_bytes() == 53
}

test "a reopened value isn't merged until it's frozen" {
  var heap = ObjectHeap.new(1)
  var forms = List.filled_by(2, _ => add_form(edit heap, "Town"))
  heap.reopen(follow(heap, forms[1], 0))
  expect counts(heap.collect(edit forms)) == (4, 0, 0)
  expect heap.is_writable(follow(heap, forms[1], 0))
    and not heap.is_writable(follow(heap, forms[0], 0))

  heap.freeze(follow(heap, forms[1], 0))
  expect counts(heap.collect(edit forms)) == (2, 2, 0)
}

test "an old object can be pointed at a new one" {
  var heap = ObjectHeap.new(1)
  text = heap.define("text", :value)
  desk_type = heap.define("desk", each(Kind.identity, :value))
  var roots = [heap.add(text, "Card", [heap.add(desk_type, "Desk", [none])])]
  for _ in 0..2 { heap.collect(edit roots) }

  desk = follow(heap, roots[0], 0)
  heap.reopen(desk)
  heap.set_link(desk, 0, heap.add(text, "Ann"))
  heap.freeze(desk)

  report = heap.collect(edit roots)
  expect counts(report) == (3, 0, 0) and report.saved_bytes() == 0
  expect heap.bytes(follow(heap, follow(heap, roots[0], 0), 0)) == "Ann".bytes
}

test "a value can be reopened again, and keeps its sizes" {
  var heap = ObjectHeap.new(1)
  value = heap.add(heap.define("text", :value), "ab")
  correct(edit heap, value, "x")
  for _ in 0..2 { heap.reopen(value) }
  expect heap.set_bytes(value, 1, "yz") fails :out_of_range
  expect heap.set_link(value, 0, none) fails :out_of_range

  heap.set_bytes(value, 1, "y")
  heap.freeze(value)
  expect heap.bytes(value) == "xy".bytes and not heap.is_writable(value)
}

test "reopening a draft or a mutable object does nothing" {
  var heap = ObjectHeap.new(1)
  draft = heap.add_draft(heap.define("text", :value), "a", 1)
  cell = heap.add(heap.define("cell", :mutable), "b", [draft])
  heap.reopen(draft)
  heap.reopen(cell)

  expect heap.is_writable(draft) and heap.bytes(draft) == "a".bytes and heap.link(draft, 0) is none
  expect heap.is_writable(cell) and heap.bytes(cell) == "b".bytes and heap.link(cell, 0) == draft
  expect heap.freeze(cell) fails :mutable_type
}

test "a stale Ref, or another heap's, can't be reopened" {
  var heap = ObjectHeap.new(1), other = ObjectHeap.new(2)
  var roots = [heap.add(heap.define("text", :value), "a")]
  stale = roots[0]
  expect heap.reopen(other.add(other.define("text", :value), "a")) fails :stale_ref
  heap.collect(edit roots)
  expect heap.reopen(stale) fails :stale_ref
  expect not heap.is_writable(roots[0])
}

test "a correction doesn't show in equal values, whose contents are stored with its own" {
  var heap = ObjectHeap.new(1)
  text = heap.define("text", :value)
  links = List<Ref?>.filled(each(0, 1), none)
  var roots = [heap.add(text, "a", links)].list()
  if each(false, true) { heap.collect(edit roots) }
  for _ in 0..2 { roots.push(heap.add(text, "a", links)) }

  corrected = each(0..3)
  correct(edit heap, roots[corrected], "b")
  roots.push(heap.add(text, "a", links))
  for _ in 0..2 {
    for i, root in roots {
      expect heap.bytes(root) == (if i == corrected { "b" } else { "a" }).bytes
    }

    collect_and_audit(edit heap, edit roots)
  }

  expect heap.object_count() == 2
}

test "a second correction doesn't show in a value that equaled the first, and they still merge" {
  var heap = ObjectHeap.new(1)
  text = heap.define("text", :value)
  first = heap.add(text, "Twon")
  correct(edit heap, first, "Town")
  var roots = [first, heap.add(text, "Town")]
  correct(edit heap, first, "G")
  expect roots.map(root => heap.bytes(root).utf8_lossy()) == ["Gown", "Town"]

  correct(edit heap, first, "Town")
  report = heap.collect(edit roots)
  expect counts(report) == (1, 1, 0) and report.saved_bytes() == 21
}

test "a merged value is refused, so that correcting one form never changes another" {
  var heap = ObjectHeap.new(1)
  var forms = [add_form(edit heap, "Town")].list()
  if each(false, true) { heap.collect(edit forms) }
  forms.push(add_form(edit heap, "Town"))
  forms.push(add_form(edit heap, "Town", title: "Payment"))
  for _ in 0..each(1..4) { collect_and_audit(edit heap, edit forms) }

  for _ in 0..2 {
    before = heap.memory_in_use()
    expect heap.reopen(forms[0]) fails :merged
    expect heap.reopen(follow(heap, forms[1], 0)) fails :merged
    expect heap.set_bytes(follow(heap, forms[1], 0), 0, "City") fails :immutable
    expect heap.memory_in_use() == before

    // This field has the same contents, but it's in another form, so it was never merged.
    correct(edit heap, follow(heap, forms[2], 0), "City")
    collect_and_audit(edit heap, edit forms)
    labels = forms.map(form => heap.bytes(follow(heap, form, 0)).utf8_lossy())
    expect labels == ["Town", "Town", "City"]
  }
}

test "a value isn't merged by being reached twice, or by equaling garbage or a newer value" {
  var heap = ObjectHeap.new(1)
  text = heap.define("text", :value)
  links = List<Ref?>.filled(each(0, 1), none)
  var roots = List.filled_by(2, _ => heap.add(text, "a", links))
  heap.collect(edit roots)

  // The merged value is lost, and an equal one takes its place.
  value = heap.add(text, "a", links)
  roots = [value, value, heap.add(text, "", [value, value]), heap.add(text, "", [value, value])]
  collect_and_audit(edit heap, edit roots)
  newer = heap.add(text, "a", links)
  correct(edit heap, roots[0], "b")
  expect heap.bytes(follow(heap, roots[3], 0)) == "b".bytes and heap.bytes(newer) == "a".bytes
}

test "the contents that corrections leave behind are freed by the next collection" {
  var heap = ObjectHeap.new(1)
  var roots = [heap.add(heap.define("text", :value), "000", List<Ref?>.filled(each(0, 1), none))]
  before = heap.collect(edit roots).memory_after
  for _ in 0..100 { correct(edit heap, roots[0], "000") }
  expect heap.memory_in_use() <= before

  for number in 0..100 { correct(edit heap, roots[0], number.zero_pad(3)) }
  report = heap.collect(edit roots)
  expect report.saved_bytes() == 0 and report.memory_after == before
  expect heap.bytes(roots[0]) == "099".bytes
}

test "a loop that's been merged is corrected by building it again, and linking its owner to that" {
  var heap = ObjectHeap.new(1)
  office = heap.define("office", :mutable)
  var offices = List.filled_by(2, _ => heap.add(office, "", [add_form(edit heap, "Twon")]))
  expect counts(heap.collect(edit offices)) == (4, 2, 0)
  expect heap.reopen(follow(heap, offices[0], 0)) fails :merged
  expect heap.reopen(field_of(heap, offices[0])) fails :merged

  heap.set_link(offices[0], 0, add_form(edit heap, "Town"))
  first = heap.collect(edit offices)
  expect counts(first) == (6, 0, 0) and first.saved_bytes() == 0
  expect offices.map(each => heap.bytes(field_of(heap, each)).utf8_lossy()) == ["Town", "Twon"]

  heap.set_link(offices[1], 0, follow(heap, offices[0], 0))
  second = heap.collect(edit offices)
  expect counts(second) == (4, 0, 2) and second.saved_bytes() == 53
  expect heap.reopen(field_of(heap, offices[1])) succeeds
}

fn field_of(heap: ObjectHeap, office: Ref) -> Ref { follow(heap, follow(heap, office, 0), 0) }

test "a form that's loaded again is merged only if both copies are reachable in one collection" {
  var heap = ObjectHeap.new(1)
  var forms = [add_form(edit heap)].list()
  heap.collect(edit forms)
  forms.push(add_form(edit heap))

  if each(true, false) {
    expect counts(heap.collect(edit forms)) == (2, 2, 0)
    heap.collect(edit forms[1..])
    expect heap.reopen(forms[1]) fails :merged
  } else {
    expect counts(heap.collect(edit forms[1..])) == (2, 0, 2)
    expect heap.reopen(forms[1]) succeeds
  }
}
