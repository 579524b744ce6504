// A cache that keeps a form's layout, which links back to the form, while the form is in use.
import cyclemerge { Handle, ObjectHeap, Ref, Report }

type LayoutCache { by_name: Map<Text, Handle> = Map(), names: Map<Handle, Text> = Map() }

// Each edition of a form has its own name.
fn LayoutCache.layout(edit self, edit heap: ObjectHeap, name: Str, form: Ref) -> Ref {
  if @by_name.get(name) is some(known) {
    return heap.resolve(known) else panic("emptied handles are dropped after each collection")
  }

  layout = heap.add(heap.define("layout", :mutable), "two columns", [form])
  handle = heap.attach(layout, owner: form)
  @by_name[name] = handle
  @names[handle] = name
  layout
}

// Call this after each collection. The report may list other parts' handles too.
fn LayoutCache.drop_emptied(edit self, edit heap: ObjectHeap, report: Report) {
  for handle in report.emptied {
    name = @names.swap_remove(handle) else continue
    @by_name.swap_remove(name)
    heap.release(handle)
  }
}

fn main() {
  var heap = ObjectHeap.new(1), cache = LayoutCache {}, forms = List<Ref>()
  for name in ["Address", "Payment"] {
    form = heap.add(heap.define("form", :value), name)
    _ = cache.layout(edit heap, name, form)
    forms.push(form)
  }

  _ = forms.pop()  // The payment form goes out of use.
  report = heap.collect(edit forms)
  cache.drop_emptied(edit heap, report)
  Console.print("{heap.object_count()} objects, and a layout for {cache.by_name.keys().join(", ")}")
}
