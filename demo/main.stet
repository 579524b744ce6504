// A service loads an address form for each of its offices. The fields point back at their form, so
// every form is a loop, and only a few of the forms really differ.
import cyclemerge { ObjectHeap, Ref }

fn load_form(edit heap: ObjectHeap, labels: [Str]) -> Ref {
  text = heap.define("text", :value)
  field = heap.define("field", :value)

  // The form has to exist before the fields that point at it, so it starts as a draft.
  form = heap.add_draft(heap.define("form", :value), "Address", labels.size)
  for slot, label in labels {
    heap.set_link(form, slot, heap.add(field, "", [heap.add(text, label), form]))
  }

  heap.freeze(form)  // Without this, it would never be merged.
  form
}

fn last_label(heap: ObjectHeap, form: Ref) -> Text {
  field = heap.link(form, heap.link_count(form) - 1) else panic("a form has all its fields")
  label = heap.link(field, 0) else panic("a field has a label")
  heap.bytes(label).utf8_lossy()
}

fn main() {
  var heap = ObjectHeap.new(1), offices = List<Ref>()
  office = heap.define("office", :mutable)
  for number in 0..3000 {
    form =
      load_form(edit heap, ["Street", "Town", if number % 2 == 0 { "Postcode" } else { "ZIP" }])
    offices.push(heap.add(office, u32(0).le_bytes(), [form]))  // Its bytes count its visitors.
  }

  offices.truncate(2500)  // The rest have closed.
  Console.print("{heap.collect(edit offices)}".trim_end())

  // The collection updated `offices`. Any other Ref from before it would now be refused.
  for number in 0..3 {
    form = heap.link(offices[number], 0) else panic("an office has a form")
    Console.print("Office {number} asks for a {last_label(heap, form)}.")
  }

  Console.print("A second pass saves {heap.collect(edit offices).saved_bytes()} bytes.")
}
