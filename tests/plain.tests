// A plain version of the heap's rules, written from the spec's words. Its graph is never collected
// or merged, and it compares two objects by trying every sequence of reads.

import cyclemerge { Kind, ObjectHeap, Ref, Report, Usage }

pub table NodeType | kind: Kind {
  text             | :value
  pair             | :value
  token            | :identity
  cell             | :mutable
}

// A link is a position in the list of nodes.
pub data Node { of: NodeType, bytes: List<u8>, links: List<Int?>, is_draft: Bool = false }

pub fn Node.is_writable(self) -> Bool { @is_draft or @of.kind == :mutable }

fn Node.may_merge(self) -> Bool { not @is_draft and @of.kind == :value }

pub fn indistinguishable(nodes: [Node], first: Int, second: Int) -> Bool {
  var pending: List<(Int, Int)> = [(first, second)], seen = Set<(Int, Int)>()
  while pending.pop() is some((i, j)) {
    if i == j or seen.has((i, j)) { continue }
    seen.add((i, j))
    a = nodes[i]
    b = nodes[j]
    if not a.may_merge() or not b.may_merge() { return false }
    if a.of != b.of or a.bytes != b.bytes or a.links.size != b.links.size { return false }
    for slot, link in a.links {
      match (link, b.links[slot]) {
        (some(x), some(y)) => pending.push((x, y))
        (none, none) => {}
        else => return false
      }
    }
  }

  true
}

// Adds the nodes to the heap, and returns a reference to each.
pub fn load(edit heap: ObjectHeap, nodes: [Node]) -> List<Ref> {
  var objects = Map<Int, Ref>()
  load_from(edit heap, nodes, 0, edit objects)
  objects.values()
}

// Adds the nodes from `first` on, which may link to the earlier ones that are in `objects`.
pub fn load_from(edit heap: ObjectHeap, nodes: [Node], first: Int, edit objects: Map<Int, Ref>) {
  for i in first..nodes.size {
    node = nodes[i]
    objects[i] =
      heap.add_draft(heap.define(node.of.name, node.of.kind), node.bytes, node.links.size)
  }

  for i in first..nodes.size {
    for slot, link in nodes[i].links {
      heap.set_link(objects[i], slot, link.map(target => objects[target]))
    }

    if not nodes[i].is_writable() { heap.freeze(objects[i]) }
  }
}

// Reads everything that the roots lead to, in both the nodes and the heap, and expects the same
// values. Returns the object that stands for each reachable node.
pub fn expect_same_reads(
  nodes: [Node],
  starts: [Int],
  heap: ObjectHeap,
  roots: [Ref],
) -> Map<Int, Ref> {
  var objects = Map<Int, Ref>(), pending = List.filled_by(starts.size, i => (starts[i], roots[i]))
  while pending.pop() is some((i, object)) {
    if objects.get(i) is some(known) {
      expect object == known  // No object was split in two.
      continue
    }

    objects[i] = object
    node = nodes[i]
    expect heap.type_name(heap.type_of(object)) == node.of.name
    expect heap.bytes(object) == node.bytes and heap.link_count(object) == node.links.size
    expect heap.is_writable(object) == node.is_writable()
    for slot, link in node.links {
      target = heap.link(object, slot)
      expect (target is none) == (link is none)
      if link is some(next) and target is some(next_object) { pending.push((next, next_object)) }
    }
  }

  objects
}

// Collects the heap, and expects all that the spec promises of that.
pub fn expect_exact_collection(
  nodes: [Node],
  starts: [Int],
  edit heap: ObjectHeap,
  edit roots: [Ref],
) {
  before = Usage { objects: heap.object_count(), bytes: heap.size_in_bytes() }
  reachable = expect_same_reads(nodes, starts, heap, roots)
  cyclemerge.expect_true_old(heap)
  memory_before = heap.memory_in_use()
  report = heap.collect(edit roots)
  expect report.memory_before == memory_before and report.memory_after == heap.memory_in_use()
  cyclemerge.expect_true_old(heap)
  objects = expect_same_reads(nodes, starts, heap, roots)
  expect heap.object_count() == Set.of(objects.values()).size
  for i, a in objects {
    for j, b in objects {
      if i < j { expect (a == b) == indistinguishable(nodes, i, j) }
    }
  }

  expect_true_report(nodes, reachable, objects, report)
  total = report.total()
  expect total.merged.objects + total.unreachable.objects == before.objects - heap.object_count()
  expect report.saved_bytes() == before.bytes - heap.size_in_bytes()

  // The second pass is on a copy, so that the next collection can start from what the first left.
  var again = copy heap, roots_again = copy roots
  expect again.collect(edit roots_again).saved_bytes() == 0
  cyclemerge.expect_true_old(again)
  expect again.size_in_bytes() == total.kept.bytes
  _ = expect_same_reads(nodes, starts, again, roots_again)
}

// `before` and `after` have the object that stood for each reachable node.
fn expect_true_report(nodes: [Node], before: Map<Int, Ref>, after: Map<Int, Ref>, report: Report) {
  for row in report.types {
    reachable = usage_of(nodes, before, row.name)
    expect row.kept == usage_of(nodes, after, row.name)
    expect row.merged.objects == reachable.objects - row.kept.objects
    expect row.merged.bytes == reachable.bytes - row.kept.bytes
  }
}

fn usage_of(nodes: [Node], objects: Map<Int, Ref>, type_name: Str) -> Usage {
  var sizes = Map<Ref, Int>()
  for i, object in objects {
    node = nodes[i]
    if node.of.name == type_name { sizes[object] = 17 + node.bytes.size + 4 * node.links.size }
  }

  Usage { objects: sizes.size, bytes: sizes.values().sum() }
}
