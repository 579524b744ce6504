// Slides together the nodes and entries that are kept, and redirects the links to them.

import ./arena { Arena, Old, leaf_at }
import ./guessing { Guesser }
import ./fates { Fate, skip_until }
import ./marking { Marks }
import ./nodes { Nodes }
import ./refinement { Merge }
import ./savings { Usage }

// Also redirects the roots, and counts the arena's usage afresh.
pub fn compact(edit arena: Arena, marks: Marks, merges: [Merge], edit roots: [u32]) {
  leaf_numbers = arena.leaf_pool.compact(entry => marks.is_leaf_used[entry])
  if leaf_numbers.size > arena.leaf_pool.count() or marks.fates.has(:dropped) {
    forwarding = Forwarding.new(leaf_numbers, marks.fates, merges)
    slide(edit arena.nodes, marks.fates, forwarding)
    for edit root in roots { root = forwarding.of(root) }
    for _, edit node in arena.memories { node = forwarding.of(node) }
  }

  arena.leaves = List.filled_by(arena.leaf_pool.count(), entry => u32(entry))

  var uses = List.filled(arena.node_pool.count(), u32(0))
  for entry in arena.nodes.contents { uses[entry] += 1 }

  arena.usage.fill(Usage {})
  for entry in arena.leaves[1..] { arena.leaf_pool.tally(entry, 1, edit arena.usage) }
  for entry in 1..uses.size {
    arena.node_pool.tally(u32(entry), uses[entry], edit arena.usage)
  }

  arena.total_size = arena.usage.sum(usage => usage.bytes)

  numbers = arena.node_pool.compact(entry => uses[entry] > 0)
  if numbers.size > arena.node_pool.count() {
    for edit entry in arena.nodes.contents { entry = numbers[entry] }
  }

  arena.guesser = Guesser.new()
  arena.old = Old {
    nodes: u32(arena.nodes.count()),
    node_entries: u32(arena.node_pool.count()),
    leaves: u32(arena.leaves.size),
  }
}

// Each object's new number. The leaves' numbers are just below the nodes' if they're allowed to
// wrap, so one table serves both, with no branch.
type Forwarding { numbers: List<u32>, leaf_count: u32 }

fn Forwarding.new(leaf_numbers: [u32], fates: [Fate], merges: [Merge]) -> Forwarding {
  var numbers = List.filled(leaf_numbers.size + fates.size, u32(0)), next: u32 = 0
  for entry, number in leaf_numbers { numbers[leaf_numbers.size - 1 - entry] = leaf_at(number) }

  edit of_nodes = numbers[leaf_numbers.size..]
  for node, fate in fates {
    of_nodes[node] = next
    next += u32(fate != :dropped)
  }

  for merge in merges { of_nodes[merge.node] = of_nodes[merge.into] }
  Forwarding { numbers, leaf_count: u32(leaf_numbers.size) }
}

inline fn Forwarding.of(self, object: u32) -> u32 { @numbers[object +% @leaf_count] }

// Moves a run of kept nodes at a time. Everything moves down, so no write reaches a place that's
// still to be read.
fn slide(edit nodes: Nodes, fates: [Fate], forwarding: Forwarding) {
  var kept = 0, links_end: u32 = 0, start = 0
  while start < fates.size {
    end = skip_until(fates, start, fate => fate == :dropped)
    links_start = nodes.link_starts[start]
    link_count = nodes.link_starts[end] - links_start
    for at in 0..link_count {
      nodes.links[links_end + at] = forwarding.of(nodes.links[links_start + at])
    }

    nodes.contents.copy_items(start, kept, end - start)
    nodes.link_starts.copy_items(start, kept, end - start)
    for edit at in nodes.link_starts[kept..kept + end - start] { at -= links_start - links_end }
    kept += end - start
    links_end += link_count
    start = skip_until(fates, end, fate => fate != :dropped)
  }

  nodes.link_starts[kept] = links_end
  nodes.truncate(kept)
}
