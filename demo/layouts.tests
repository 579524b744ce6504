import system { FakeLog, FakeStdout }

test "a form's layout goes when the form does" {
  var stdout = FakeStdout.new()
  code = with Console = edit stdout, Log = FakeLog.new() { main() }
  expect code == 0
  expect stdout.out.utf8_lossy() == "2 objects, and a layout for Address\n"
}

test "the cache gives the same layout after a collection, and releases only its own handles" {
  var heap = ObjectHeap.new(1), cache = LayoutCache {}
  var forms = [heap.add(heap.define("form", :value), "Address")]
  watched = heap.watch(forms[0])
  heap.set_bytes(cache.layout(edit heap, "Address", forms[0]), 0, "six")

  kept = heap.collect(edit forms)
  cache.drop_emptied(edit heap, kept)
  layout = cache.layout(edit heap, "Address", forms[0])
  expect heap.bytes(layout) == "six columns".bytes and heap.link(layout, 0) == forms[0]

  lost = heap.collect(edit forms[..0])
  cache.drop_emptied(edit heap, lost)
  expect cache.by_name.is_empty() and cache.names.is_empty()
  expect heap.handle_count() == 1 and heap.resolve(watched) is none
}
