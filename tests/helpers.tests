// What several files of examples share. Helpers that look inside a heap are in cyclemerge.tests.

import cyclemerge { ObjectHeap, Ref, Report }

// Adds the README's loop of a form and a field, and returns the form.
pub fn add_form(edit heap: ObjectHeap, label: Str = "Town", title: Str = "Address") -> Ref {
  form = heap.add_draft(heap.define("form", :value), title, 1)
  heap.set_link(form, 0, heap.add(heap.define("field", :value), label, [form]))
  heap.freeze(form)
  form
}

// The objects of all types that were kept, merged and unreachable.
pub fn counts(report: Report) -> (Int, Int, Int) {
  total = report.total()
  (total.kept.objects, total.merged.objects, total.unreachable.objects)
}
