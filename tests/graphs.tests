// Compares the collector with the plain version, on whole graphs.

import cyclemerge { ObjectHeap, Ref }
import random { Rng }
import ./plain { Graph, Node, NodeType, Purpose, load, load_from }

fn check_graph(nodes: [Node], starts: [Int]) {
  var heap = ObjectHeap.new(1)
  refs = load(edit heap, nodes)
  var graph = Graph { nodes, starts }, roots = starts.map(i => refs[i])
  graph.expect_exact_collection(edit heap, edit roots)
}

// Tries every way to give the nodes these types and to aim their links.
fn check_all_graphs(node_count: Size, link_count: Size, types: [NodeType]) {
  per_node = types.size * (node_count + 1).pow(link_count)
  for number in 0..per_node.pow(node_count) {
    var digits = number
    nodes = List.filled_by(node_count, _ => Node {
      of: types[next_digit(edit digits, types.size)],
      bytes: [],
      links: List.filled_by(link_count, _ => link_to(next_digit(edit digits, node_count + 1) - 1)),
    })

    check_graph(nodes, List.filled_by(node_count, i => i))
  }
}

fn next_digit(edit digits: Int, base: Int) -> Int {
  digit = digits % base
  digits /= base
  digit
}

fn link_to(target: Int) -> Int? {
  if target < 0 { none } else { target }
}

test "every graph of three nodes with one link each" { check_all_graphs(3, 1, NodeType.all) }
test "every graph of three values with two links each" { check_all_graphs(3, 2, [:pair]) }
test "every graph of five values with one link each" { check_all_graphs(5, 1, [:pair]) }

// With few different contents, most nodes can only be told apart by following links.
fn random_graph(edit rng: Rng, size: Int) -> List<Node> {
  most_links = if rng.below(5) == 0 { rng.between(5, 18) } else { rng.between(1, 4) }
  rarity = rng.between(4, 40)
  List.filled_by(size, _ => Node {
    of: if rng.below(rarity) == 0 { NodeType.all[rng.below(4)] } else { :pair },
    bytes: if rng.below(rarity) == 0 { List.filled(rng.below(20), u8(rng.below(2))) } else { [] },
    links: List.filled_by(
      if rng.below(rarity) == 0 { rng.below(most_links) } else { most_links },
      _ => link_to(if rng.below(rarity) == 0 { -1 } else { rng.below(size) }),
    ),
    is_draft: rng.below(2 * rarity) == 0,
  })
}

// A random graph has few equal nodes. So this makes copies of each, and aims every link at any one
// of its target's copies, which gives equal loops of different lengths.
fn tangled_copies(edit rng: Rng, nodes: [Node], copies: Int) -> List<Node> {
  nodes.repeat(copies).map(node => Node {
    ..node,
    links: node.links.map(link => link.map(target => target + nodes.size * rng.below(copies))),
  })
}

test "tangled copies of a random graph, with a few near misses" (seed: u64) {
  var rng = random.new(seed)
  for _ in 0..10 {
    original = random_graph(edit rng, rng.between(1, 12))
    var nodes = tangled_copies(edit rng, original, rng.between(1, 5))
    for _ in 0..rng.below(3) { nodes[rng.below(nodes.size)].bytes.push(1) }
    check_graph(nodes, List.filled_by(rng.between(1, 8), _ => rng.below(nodes.size)))
  }
}

// A graph that changes between collections. `objects` has the nodes that can still be reached.
type History { rng: Rng, heap: ObjectHeap, graph: Graph, objects: Map<Int, Ref> = Map() }

fn History.any_node(edit self) -> Int { @objects.key_at(@rng.below(@objects.size)) }

// Adds the design, sometimes with a change, and returns its first node.
fn History.add(edit self, design: [Node]) -> Int {
  first = @graph.nodes.size
  for node in design {
    @graph.nodes.push(Node {
      ..node,
      links: node.links.map(link => link.map(target => first + target)),
    })
  }

  changed = first + @rng.below(design.size)
  match @rng.below(6) {
    0 => @graph.nodes[changed].bytes.push(u8(@rng.below(3)))
    1 if not @objects.is_empty() and not @graph.nodes[changed].links.is_empty() => {
      @graph.nodes[changed].links[0] = @any_node()
    }
    else => {}
  }

  load_from(edit @heap, @graph.nodes, first, edit @objects)
  first
}

fn History.write_anywhere(edit self) {
  i = @any_node()
  if @graph.nodes[i].is_draft and @graph.nodes[i].of != :cell and @rng.below(4) == 0 {
    @heap.freeze(@objects[i])
    @graph.nodes[i].is_draft = false
  } else if @graph.nodes[i].is_writable() and not @graph.nodes[i].links.is_empty() {
    target = @any_node()
    @heap.set_link(@objects[i], 0, @objects[target])
    @graph.nodes[i].links[0] = target
  }
}

// The object may be left as a draft, or be frozen with or without a change.
fn History.correct_anywhere(edit self) {
  i = @any_node()
  plain.reopen(edit @graph.nodes[i], edit @heap, @objects[i])
  if not @graph.nodes[i].is_writable() { return }

  if not @graph.nodes[i].bytes.is_empty() and @rng.below(2) == 0 {
    @graph.nodes[i].bytes[0] = u8(@rng.below(3))
    @heap.set_bytes(@objects[i], 0, @graph.nodes[i].bytes)
  }

  if not @graph.nodes[i].links.is_empty() and @rng.below(2) == 0 {
    (slot, target) = (@rng.below(@graph.nodes[i].links.size), @any_node())
    @heap.set_link(@objects[i], slot, @objects[target])
    @graph.nodes[i].links[slot] = target
  }

  if @graph.nodes[i].of != :cell and @rng.below(4) > 0 {
    @heap.freeze(@objects[i])
    @graph.nodes[i].is_draft = false
  }
}

fn History.make_handle(edit self, node: Int) {
  purpose: Purpose = match @rng.below(8) {
    0 => :hold
    1 | 2 => :watch
    else => :attach(@any_node())
  }

  @graph.make_handle(edit @heap, purpose, node, i => @objects[i])
}

// Leaves at most that many roots, in a new order, and at most ten handles.
fn History.let_some_go(edit self, most_starts: Int) {
  while @graph.starts.size > most_starts or (@rng.below(3) == 0 and not @graph.starts.is_empty()) {
    @graph.starts.swap_remove(@rng.below(@graph.starts.size))
  }

  @rng.shuffle(edit @graph.starts)
  while @graph.handles.size > 10 {
    @heap.release(@graph.handles.remove(@rng.below(@graph.handles.size)).handle)
  }
}

fn History.collect(edit self) {
  var roots = @graph.starts.map(i => @objects[i])
  @graph.expect_exact_collection(edit @heap, edit roots)
  @graph.follow_collection()
  @objects = @graph.expect_same_reads(@heap, roots)
  plain.expect_all_but_merged_reopen(@graph.nodes, @heap, @objects)
}

// A design's sections link back to it and its fields to their section, and some fields are equal.
fn random_form(edit rng: Rng) -> List<Node> {
  var nodes: List<Node> = [Node { of: :pair, bytes: [], links: [] }]
  for _ in 0..rng.between(1, 3) {
    section = nodes.size
    nodes[0].links.push(section)
    nodes.push(Node { of: :pair, bytes: [], links: [0] })
    for _ in 0..rng.between(1, 3) {
      nodes[section].links.push(nodes.size)
      nodes.push(Node { of: :pair, bytes: [], links: [section, nodes.size + 1] })
      nodes.push(Node { of: :text, bytes: [u8(rng.below(3))], links: [] })
    }
  }

  nodes
}

fn random_design(edit rng: Rng) -> List<Node> {
  match rng.below(3) {
    0 => random_form(edit rng)
    1 => random_graph(edit rng, rng.between(1, 8))
    else => tangled_copies(edit rng, random_graph(edit rng, rng.between(1, 4)), 2)
  }
}

// Adds three designs again and again over several collections, as earlier copies are dropped.
fn check_designs(
  seed: u64,
  is_forgetful: Bool,
  uses_handles: Bool = false,
  corrects: Bool = false,
) {
  var rng = random.new(seed)
  designs = List.filled_by(3, _ => random_design(edit rng))
  (most_added, most_starts) = (rng.between(2, 4), rng.between(3, 5))
  var history = History {
    rng: random.new(seed +% 1),
    heap: cyclemerge.new_heap(is_forgetful),
    graph: Graph { uses_handles },
  }

  for _ in 0..6 {
    for _ in 0..rng.between(1, most_added) {
      first = history.add(designs[rng.below(designs.size)])
      kept = if rng.below(4) == 0 { history.any_node() } else { first }
      if uses_handles and rng.below(2) == 0 {
        history.make_handle(kept)
      } else {
        history.graph.starts.push(kept)
      }
    }

    // Marking skips a copy of a design, and one that's sealed, so handles go anywhere inside them.
    if uses_handles {
      for _ in 0..rng.below(5) { history.make_handle(history.any_node()) }
    }

    for _ in 0..rng.below(6) { history.write_anywhere() }

    // Some rounds have no correction, so that the next one can be of what's sealed or remembered.
    if corrects {
      for _ in 0..[0, 0, 1, 2, 30][rng.below(5)] { history.correct_anywhere() }
    }

    history.let_some_go(most_starts)
    for _ in 0..rng.between(1, 2) { history.collect() }
  }
}

// This test and the next compare the heap with a graph that's never merged.
test "designs come and go" (seed: u64, is_forgetful: Bool) { check_designs(seed, is_forgetful) }

test "designs come and go, with corrections" (seed: u64, is_forgetful: Bool) {
  check_designs(seed, is_forgetful, corrects: true)
}

test "designs come and go, with handles" (seed: u64, is_forgetful: Bool) {
  check_designs(seed, is_forgetful, uses_handles: true)
}

test "designs come and go, with handles and corrections" (seed: u64, is_forgetful: Bool) {
  check_designs(seed, is_forgetful, uses_handles: true, corrects: true)
}

// Long enough for the collector to take a list in blocks, with anything at all along the way.
test "long lists, laid out in any direction, with a few odd nodes" (seed: u64) {
  var rng = random.new(seed)
  size = rng.between(34, 70)
  stride = [1, size - 1, 1, size - 1, 101][rng.below(5)]
  var list = List.filled_by(size, i => Node { of: :pair, bytes: [], links: [(i + stride) % size] })
  list[rng.below(size)].bytes.push(1)
  if rng.below(2) == 0 { list[size - stride % size].links[0] = none }

  var nodes = copy list
  for node in list {
    nodes.push(Node { ..node, links: node.links.map(link => link.map(target => target + size)) })
  }

  for _ in 0..rng.below(3) {
    edit odd = nodes[rng.below(nodes.size)]
    match rng.below(4) {
      0 => odd.is_draft = true
      1 => odd.links.push(rng.below(2 * size))
      2 => odd.links[0] = rng.below(2 * size)
      else => odd.bytes.push(1)
    }
  }

  check_graph(nodes, [0, size + rng.below(2) * rng.below(size)])
}
