// Compares the collector with the plain version, on whole graphs.

import cyclemerge { ObjectHeap }
import random { Rng }
import ./plain { Node, NodeType, expect_exact_collection, load }

fn check_graph(nodes: [Node], starts: [Int]) {
  var heap = ObjectHeap.new()
  refs = load(edit heap, nodes)
  var roots = starts.map(i => refs[i])
  expect_exact_collection(nodes, starts, edit heap, edit roots)
}

// Tries every way to give the nodes these types and to aim their links.
fn check_all_graphs(node_count: Size, link_count: Size, types: [NodeType]) {
  per_node = types.size * (node_count + 1).pow(link_count)
  for number in 0..per_node.pow(node_count) {
    var digits = number
    nodes = List.filled_by(node_count, _ => Node {
      of: types[next_digit(edit digits, types.size)],
      bytes: [],
      links: List.filled_by(link_count, _ => link_to(next_digit(edit digits, node_count + 1) - 1)),
    })

    check_graph(nodes, List.filled_by(node_count, i => i))
  }
}

fn next_digit(edit digits: Int, base: Int) -> Int {
  digit = digits % base
  digits /= base
  digit
}

fn link_to(target: Int) -> Int? {
  if target < 0 { none } else { target }
}

test "every graph of three nodes with one link each" { check_all_graphs(3, 1, NodeType.all) }
test "every graph of three values with two links each" { check_all_graphs(3, 2, [:pair]) }
test "every graph of five values with one link each" { check_all_graphs(5, 1, [:pair]) }

// With few different contents, most nodes can only be told apart by following links.
fn random_graph(edit rng: Rng, size: Int) -> List<Node> {
  most_links = rng.between(1, 4)
  rarity = rng.between(4, 40)
  List.filled_by(size, _ => Node {
    of: if rng.below(rarity) == 0 { NodeType.all[rng.below(4)] } else { :pair },
    bytes: if rng.below(rarity) == 0 { List.filled(rng.below(20), u8(rng.below(2))) } else { [] },
    links: List.filled_by(
      if rng.below(rarity) == 0 { rng.below(most_links) } else { most_links },
      _ => link_to(if rng.below(rarity) == 0 { -1 } else { rng.below(size) }),
    ),
    is_draft: rng.below(2 * rarity) == 0,
  })
}

// A random graph has few equal nodes. So this makes copies of each, and aims every link at any one
// of its target's copies, which gives equal loops of different lengths.
fn tangled_copies(edit rng: Rng, nodes: [Node], copies: Int) -> List<Node> {
  nodes.repeat(copies).map(node => Node {
    ..node,
    links: node.links.map(link => link.map(target => target + nodes.size * rng.below(copies))),
  })
}

test "tangled copies of a random graph, with a few near misses" (seed: u64) {
  var rng = random.new(seed)
  for _ in 0..10 {
    original = random_graph(edit rng, rng.between(1, 12))
    var nodes = tangled_copies(edit rng, original, rng.between(1, 5))
    for _ in 0..rng.below(3) { nodes[rng.below(nodes.size)].bytes.push(1) }
    check_graph(nodes, List.filled_by(rng.between(1, 8), _ => rng.below(nodes.size)))
  }
}
