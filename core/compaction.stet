// Slides together the nodes and entries that are kept, and redirects the links to them.

import ./arena { Arena }
import ./fates { Fate, each_run, next_with, next_without }
import ./guessing { Guesser }
import ./marking { Marks }
import ./nodes { Nodes, leaf_at }
import ./refinement { Merge }
import ./savings { Usage }

// Also redirects the roots, and counts the arena's usage afresh.
pub fn compact(edit arena: Arena, marks: Marks, merges: [Merge], edit roots: [u32]) {
  count_uses(edit arena, marks.fates)
  leaf_numbers = arena.leaf_pool.compact(marks.is_leaf_used)
  if leaf_numbers.size > arena.leaf_pool.count() or marks.fates.has(:dropped) {
    forwarding = Forwarding.new(leaf_numbers, marks.fates, merges)
    slide(edit arena.nodes, marks.fates, forwarding)
    for edit root in roots { root = forwarding.of(root) }
    for _, edit node in arena.old.memories { node = forwarding.of(node) }
    arena.old.seals.renumber(leaf_numbers, node => forwarding.of(node))
  }

  drop_unused_entries(edit arena)
  arena.leaves = List.filled_by(arena.leaf_pool.count(), entry => u32(entry))
  arena.old.node_count = u32(arena.nodes.count())
  arena.old.leaf_count = u32(arena.leaves.size)
  arena.guesser = Guesser.new()

  arena.usage.fill(Usage {})
  arena.leaf_pool.tally_all(_ => 1, edit arena.usage)
  arena.node_pool.tally_all(entry => arena.old.entry_uses[entry], edit arena.usage)
  arena.total_size = arena.usage.sum(usage => usage.bytes)
}

// Counts the nodes that will have each entry, by looking only at what has changed.
fn count_uses(edit arena: Arena, fates: [Fate]) {
  old_count = arena.old.node_count
  edit uses = arena.old.entry_uses
  uses.grow_to(arena.node_pool.count(), 0)
  each_run(fates[..old_count], :dropped, (start, end) => {
    for entry in arena.nodes.contents[start..end] { uses[entry] -= 1 }
  })

  young = arena.nodes.contents[old_count..]
  each_run(fates[old_count..], :distinct, (start, end) => {
    for entry in young[start..end] { uses[entry] += 1 }
  })
}

fn drop_unused_entries(edit arena: Arena) {
  edit uses = arena.old.entry_uses
  first_unused = uses.find(0) else return
  numbers = arena.node_pool.compact(uses.map(count => count > 0))
  uses.retain(count => count > 0)
  uses.shrink_to_fit()
  if first_unused < uses.size {
    for edit entry in arena.nodes.contents { entry = numbers[entry] }
  }
}

// Each object's new number. The leaves' numbers are just below the nodes' if they're allowed to
// wrap, so one table serves both, with no branch.
type Forwarding { numbers: List<u32>, leaf_count: u32 }

fn Forwarding.new(leaf_numbers: [u32], fates: [Fate], merges: [Merge]) -> Forwarding {
  var numbers = List.filled(leaf_numbers.size + fates.size, u32(0)), next: u32 = 0
  for entry, number in leaf_numbers { numbers[leaf_numbers.size - 1 - entry] = leaf_at(number) }

  edit of_nodes = numbers[leaf_numbers.size..]
  each_run(fates, :distinct, (start, end) => {
    for offset, edit number in of_nodes[start..end] { number = next +% u32.wrap(offset) }
    next += u32(end - start)
  })

  for merge in merges { of_nodes[merge.node] = of_nodes[merge.into] }
  Forwarding { numbers, leaf_count: u32(leaf_numbers.size) }
}

inline fn Forwarding.of(self, object: u32) -> u32 { @numbers[object +% @leaf_count] }

// Moves a run of kept nodes at a time. Everything moves down, so no write reaches a place that's
// still to be read.
fn slide(edit nodes: Nodes, fates: [Fate], forwarding: Forwarding) {
  var kept = 0, links_end: u32 = 0, start = 0
  while start < fates.size {
    end = next_with(fates, start, :dropped)
    links_start = nodes.link_starts[start]
    link_count = nodes.link_starts[end] - links_start
    edit links = nodes.links[links_end..links_start + link_count]
    distance = links.size - link_count
    for at in distance..links.size { links[at - distance] = forwarding.of(links[at]) }

    nodes.contents.copy_items(start, kept, end - start)
    nodes.link_starts.copy_items(start, kept, end - start)
    for edit at in nodes.link_starts[kept..kept + end - start] { at -%= u32(distance) }
    kept += end - start
    links_end += link_count
    start = next_without(fates, end, :dropped)
  }

  nodes.link_starts[kept] = links_end
  nodes.truncate(kept)
}
