// Corrects one label of a form, without building the form again.
import cyclemerge { ObjectHeap }

fn main() {
  var heap = ObjectHeap.new(1)
  label = heap.add(heap.define("text", :value), "Twon")
  form = heap.add_draft(heap.define("form", :value), "Address", 1)
  field = heap.add(heap.define("field", :value), "", [form, label])
  heap.set_link(form, 0, field)
  heap.freeze(form)

  heap.reopen(label)  // The field and the form stay finished.
  heap.set_bytes(label, 1, "ow")
  heap.freeze(label)

  linked = heap.link(field, 1) else panic("the field has a label")
  Console.print("The field asks for a {heap.bytes(linked).utf8_lossy()}.")
}
