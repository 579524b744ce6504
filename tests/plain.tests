// A plain version of the heap's rules, written from the spec's words. Its graph is never collected,
// and it compares two objects by trying every sequence of reads.

import cyclemerge { Handle, Kind, ObjectHeap, Ref, Report, Usage }

pub table NodeType | kind: Kind {
  text             | :value
  pair             | :value
  token            | :identity
  cell             | :mutable
}

// A link is a position in the list of nodes.
pub data Node {
  of: NodeType,
  bytes: List<u8>,
  links: List<Int?>,
  is_draft: Bool = false,
  is_merged: Bool = false,
}

pub fn Node.is_writable(self) -> Bool { @is_draft or @of.kind == :mutable }

fn Node.may_merge(self) -> Bool { not @is_draft and @of.kind == :value }

pub fn indistinguishable(nodes: [Node], first: Int, second: Int) -> Bool {
  var pending: List<(Int, Int)> = [(first, second)], seen = Set<(Int, Int)>()
  while pending.pop() is some((i, j)) {
    if i == j or seen.has((i, j)) { continue }
    seen.add((i, j))
    a = nodes[i]
    b = nodes[j]
    if not a.may_merge() or not b.may_merge() { return false }
    if a.of != b.of or a.bytes != b.bytes or a.links.size != b.links.size { return false }
    for slot, link in a.links {
      match (link, b.links[slot]) {
        (some(x), some(y)) => pending.push((x, y))
        (none, none) => {}
        else => return false
      }
    }
  }

  true
}

pub type Purpose = hold | watch | attach(owner: Int)

// An unreleased handle, whose node is none once it's empty.
pub data PlainHandle { handle: Handle, purpose: Purpose, node: Int? }

// `starts` has the nodes that stand for the heap's roots, and the handles are in the order that
// they were made.
pub data Graph {
  nodes: List<Node> = [],
  starts: List<Int> = [],
  handles: List<PlainHandle> = [],

  // A graph without handles is never merged, which shows that reads can't tell what the heap has
  // merged. One with handles has to merge too, since that decides when a handle is emptied.
  uses_handles: Bool = false,
}

// Makes a handle for a node. `object_of` gives the object that stands for any node.
pub fn Graph.make_handle(
  edit self,
  edit heap: ObjectHeap,
  purpose: Purpose,
  node: Int,
  object_of: fn(Int) -> Ref,
) {
  require @uses_handles

  handle = match purpose {
    :hold => heap.hold(object_of(node))
    :watch => heap.watch(object_of(node))
    :attach(owner) => heap.attach(object_of(node), object_of(owner))
  }

  expect @handles.all(other => other.handle != handle)
  @handles.push(PlainHandle { handle, purpose, node })
}

// What links lead to from a root, a held node, or a node that's attached to a reachable owner.
fn Graph.reachable(self) -> Set<Int> {
  var reached = Set.of(@starts)
  loop {
    known = reached.keys()
    for i in known { reached.extend(@nodes[i].links.filter_map(link => link)) }
    for plain in @handles {
      node = plain.node else continue
      match plain.purpose {
        :hold => reached.add(node)
        :watch => {}
        :attach(owner) => if reached.has(owner) { reached.add(node) }
      }
    }

    if reached.size == known.size { return reached }
  }
}

// Empties the handles that have lost their watched node or their owner, and returns them.
fn Graph.empty_lost(edit self) -> List<Handle> {
  reached = @reachable()
  var emptied = List<Handle>()
  for edit plain in @handles {
    node = plain.node else continue
    is_lost = match plain.purpose {
      :hold => false
      :watch => not reached.has(node)
      :attach(owner) => not reached.has(owner)
    }

    if is_lost {
      plain.node = none
      emptied.push(plain.handle)
    }
  }

  emptied
}

// Follows a collection, by noting each node that it found equal to another. The heap has one object
// for both from then on, so it can't write to just one, and has to refuse to reopen either.
pub fn Graph.follow_collection(edit self) {
  reached = @reachable().keys()
  for i in reached {
    if reached.any(j => j != i and indistinguishable(@nodes, i, j)) { @nodes[i].is_merged = true }
  }

  if @uses_handles { @merge(reached) }
}

// Puts one of the reached nodes in the place of all that are equal to it.
fn Graph.merge(edit self, reached: [Int]) {
  kept = Map.of(reached, i => (i, first_equal(@nodes, reached, i)))
  for i in reached {
    for edit link in @nodes[i].links { link = link.map(target => kept[target]) }
  }

  for edit start in @starts { start = kept[start] }
  for edit plain in @handles {
    node = plain.node else continue
    plain.node = kept[node]
    if plain.purpose is :attach(owner) { plain.purpose = :attach(kept[owner]) }
  }
}

fn first_equal(nodes: [Node], candidates: [Int], i: Int) -> Int {
  candidates.first_where(j => indistinguishable(nodes, i, j)) else panic("a node equals itself")
}

// Reopens a node and the object that stands for it.
pub fn reopen(edit node: Node, edit heap: ObjectHeap, object: Ref) {
  if node.is_merged {
    expect heap.reopen(object) fails :merged
  } else {
    sizes = (heap.object_count(), heap.size_in_bytes())
    heap.reopen(object)
    node.is_draft = true
    expect (heap.object_count(), heap.size_in_bytes()) == sizes
  }
}

// Tries each node, on a copy of the heap.
pub fn expect_all_but_merged_reopen(nodes: [Node], heap: ObjectHeap, objects: Map<Int, Ref>) {
  var trial = copy heap
  for i, object in objects {
    var node = copy nodes[i]
    reopen(edit node, edit trial, object)
    expect trial.is_writable(object) == node.is_writable()
  }
}

// Adds the nodes to the heap, and returns a reference to each.
pub fn load(edit heap: ObjectHeap, nodes: [Node]) -> List<Ref> {
  var objects = Map<Int, Ref>()
  load_from(edit heap, nodes, 0, edit objects)
  objects.values()
}

// Adds the nodes from `first` on, which may link to the earlier ones that are in `objects`.
pub fn load_from(edit heap: ObjectHeap, nodes: [Node], first: Int, edit objects: Map<Int, Ref>) {
  for i in first..nodes.size {
    node = nodes[i]
    objects[i] =
      heap.add_draft(heap.define(node.of.name, node.of.kind), node.bytes, node.links.size)
  }

  for i in first..nodes.size {
    for slot, link in nodes[i].links {
      heap.set_link(objects[i], slot, link.map(target => objects[target]))
    }

    if not nodes[i].is_writable() { heap.freeze(objects[i]) }
  }
}

// Reads everything that the roots and the handles lead to, in both the nodes and the heap, and
// expects the same values. Returns the object that stands for each of those nodes.
pub fn Graph.expect_same_reads(self, heap: ObjectHeap, roots: [Ref]) -> ignorable Map<Int, Ref> {
  var objects = Map<Int, Ref>(), pending = List.filled_by(@starts.size, i => (@starts[i], roots[i]))
  for plain in @handles {
    if plain.node is some(node) {
      pending.push((node, heap.resolve(plain.handle) else panic("a handle was emptied")))
    }
  }

  while pending.pop() is some((i, object)) {
    if objects.get(i) is some(known) {
      expect object == known  // No object was split in two.
      continue
    }

    objects[i] = object
    node = @nodes[i]
    expect heap.type_name(heap.type_of(object)) == node.of.name
    expect heap.bytes(object) == node.bytes and heap.link_count(object) == node.links.size
    expect heap.is_writable(object) == node.is_writable()
    for slot, link in node.links {
      target = heap.link(object, slot)
      expect (target is none) == (link is none)
      if link is some(next) and target is some(next_object) { pending.push((next, next_object)) }
    }
  }

  objects
}

// Collects the heap, and expects all that the spec promises of that.
pub fn Graph.expect_exact_collection(edit self, edit heap: ObjectHeap, edit roots: [Ref]) {
  before = Usage { objects: heap.object_count(), bytes: heap.size_in_bytes() }
  emptied = @empty_lost()
  reachable = @expect_same_reads(heap, roots)
  cyclemerge.expect_true_old(heap)
  memory_before = heap.memory_in_use()
  report = heap.collect(edit roots)
  expect report.memory_before == memory_before and report.memory_after == heap.memory_in_use()
  cyclemerge.expect_true_old(heap)
  expect report.emptied == emptied and heap.handle_count() == @handles.size
  for plain in @handles {
    expect (heap.resolve(plain.handle) is none) == (plain.node is none)
  }

  objects = @expect_same_reads(heap, roots)
  expect heap.object_count() == Set.of(objects.values()).size
  for i, a in objects {
    for j, b in objects {
      if i < j { expect (a == b) == indistinguishable(@nodes, i, j) }
    }
  }

  expect_true_report(@nodes, reachable, objects, report)
  total = report.total()
  expect total.merged.objects + total.unreachable.objects == before.objects - heap.object_count()
  expect report.saved_bytes() == before.bytes - heap.size_in_bytes()

  // The second pass is on a copy, so that the next collection can start from what the first left.
  var again = copy heap, roots_again = copy roots
  second = again.collect(edit roots_again)
  expect second.saved_bytes() == 0 and second.emptied == []
  cyclemerge.expect_true_old(again)
  expect again.size_in_bytes() == total.kept.bytes
  @expect_same_reads(again, roots_again)
}

// `before` and `after` have the object that stood for each reachable node.
fn expect_true_report(nodes: [Node], before: Map<Int, Ref>, after: Map<Int, Ref>, report: Report) {
  for row in report.types {
    reachable = usage_of(nodes, before, row.name)
    expect row.kept == usage_of(nodes, after, row.name)
    expect row.merged.objects == reachable.objects - row.kept.objects
    expect row.merged.bytes == reachable.bytes - row.kept.bytes
  }
}

fn usage_of(nodes: [Node], objects: Map<Int, Ref>, type_name: Str) -> Usage {
  var sizes = Map<Ref, Int>()
  for i, object in objects {
    node = nodes[i]
    if node.of.name == type_name { sizes[object] = 17 + node.bytes.size + 4 * node.links.size }
  }

  Usage { objects: sizes.size, bytes: sizes.values().sum() }
}
