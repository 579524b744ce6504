// README.md's first example, in which a thousand equal loops become one.
import cyclemerge { ObjectHeap, Ref }

fn main() {
  var heap = ObjectHeap.new(1), forms = List<Ref>()  // Each heap needs its own id.
  form_type = heap.define("form", :value)
  field_type = heap.define("field", :value)
  for _ in 0..1000 {
    form = heap.add_draft(form_type, "Address", 1)  // A loop starts with a draft.
    heap.set_link(form, 0, heap.add(field_type, "Town", [form]))
    heap.freeze(form)
    forms.push(form)
  }

  report = heap.collect(edit forms)  // This updates the roots. Every other Ref is now stale.
  Console.print("{report}".trim_end())
}
