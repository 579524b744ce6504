// Finds what's reachable. The old nodes are marked where they are, and the young ones are copied
// out from among their garbage, to follow the old.

import ./arena { Arena, has_no_links, shares_only_shareable }
import ./clusters { Cluster, Original }
import ./copying { Copier, Found, Link }
import ./fates { Fate, each_run }
import ./nodes { Nodes, no_index, null, position_of }
import ./savings { Usage }
import ./seals { Sealing }

pub data Marks {
  fates: List<Fate>,
  is_leaf_used: List<Bool>,  // This has an item for each entry of the pool of leaves.
  is_old_leaf_reached: List<Bool>,
  originals: List<Original>,
  unreachable: List<Usage>,
}

// What's true of an arena from the end of marking until it's compacted.
pub spec fn Marks.fit(self, arena: Arena) -> Bool {
  nodes = arena.nodes
  nodes.is_laid_out(arena.node_pool)
    and shares_only_shareable(nodes.contents, arena.node_pool)
    and @fates.size == nodes.contents.size
    and @fates[null] != :dropped
    and @is_leaf_used.size == arena.leaf_pool.entries.size
    and @is_leaf_used[0]
    and has_no_links(arena.leaf_pool)
    and @fates.size + @is_leaf_used.size <= no_index
    and arena.has_true_counts_and_seals()
    and every node in 0..@fates.size {
      @fates[node] == :dropped
        or every link in nodes.targets(node) { link == null or arena.has_marked(link) }
    }
}

// Afterward, a link or a root gives a leaf's entry in place of its position.
pub fn mark(edit arena: Arena, edit roots: [u32]) -> Marks {
  var copier = Copier.new(arena)
  var found = Found { is_leaf_reached: List.filled(arena.leaves.size, false) }
  var fates = follow_roots(edit arena, edit roots, edit copier, edit found)
  var unreachable = tally_garbage(arena, fates, found.is_leaf_reached)

  // The lists of leaves are freed before the copies are put in place.
  is_old_leaf_reached = copy found.is_leaf_reached[..arena.old.leaf_count]
  found.is_leaf_reached = []
  arena.leaves = [0]
  originals = copier.finish(edit arena, edit unreachable)
  fates.grow_to(arena.nodes.count(), :undecided)
  for node in found.unmergeable { fates[node] = :distinct }

  var is_leaf_used = copy is_old_leaf_reached
  is_leaf_used.grow_to(arena.leaf_pool.count(), false)
  is_leaf_used[0] = true
  note_leaves(roots, edit is_leaf_used)
  note_leaves(arena.nodes.links_in(arena.old.node_count, fates.size), edit is_leaf_used)
  note_leaves(found.new_targets, edit is_leaf_used)
  Marks { fates, is_leaf_used, is_old_leaf_reached, originals, unreachable }
}

// Follows all that the roots lead to, and returns the fates of the old nodes.
fn follow_roots(
  edit arena: Arena,
  edit roots: [u32],
  edit copier: Copier,
  edit found: Found,
) -> List<Fate> {
  old_count = arena.old.node_count
  var marker = OldMarker {
    fates: List.filled(old_count, Fate.dropped),
    sealings: arena.old.seals.by_node(old_count),
  }

  marker.fates[null] = :distinct
  for i in 0..roots.size {
    if i + 16 < roots.size { prefetch_roots(arena.nodes, roots[i + 8], roots[i + 16]) }
    edit root = roots[i]
    if root < old_count {
      marker.visit(arena, edit found, root)
    } else {
      root = copier.follow(edit arena, edit found, root)
    }

    loop {
      while found.old_nodes.pop() is some(node) { marker.visit(arena, edit found, node) }
      copier.follow_link(edit arena, edit found, found.links.pop() else break)
    }
  }

  var fates = take marker.fates
  edit is_old_reached = found.is_leaf_reached[..arena.old.leaf_count]
  arena.old.seals.finish_marking(arena.nodes, marker.newly_sealed, edit fates, edit is_old_reached)
  fates
}

// Counts the old nodes and the leaves that weren't reached.
fn tally_garbage(arena: Arena, old_fates: [Fate], is_leaf_reached: [Bool]) -> List<Usage> {
  var garbage = List.filled(arena.usage.size, Usage {})
  each_run(old_fates, :dropped, (start, end) => {
    for entry in arena.nodes.contents[start..end] { arena.node_pool.tally(entry, 1, edit garbage) }
  })

  var position = 0
  while is_leaf_reached[position + 1..].find(false) is some(gap) {
    position += 1 + gap
    arena.leaf_pool.tally(arena.leaves[position], 1, edit garbage)
  }

  garbage
}

// Roots may be far apart, and each takes a series of cache misses. This starts one step of that
// series for each of two that are coming up.
inline fn prefetch_roots(nodes: Nodes, soon: u32, later: u32) {
  nodes.contents.prefetch(later)
  nodes.link_starts.prefetch(later)
  if nodes.link_starts.get(soon) is some(start) { nodes.links.prefetch(start) }
}

fn note_leaves(links: [u32], edit is_used: [Bool]) {
  for link in links {
    if position_of(link) < is_used.size { is_used[position_of(link)] = true }
  }
}

// An old node is distinct once its links have been looked at, or if it starts a sealed cluster.
type OldMarker { fates: List<Fate>, sealings: List<Sealing>, newly_sealed: List<Cluster> = [] }

inline fn OldMarker.visit(edit self, arena: Arena, edit found: Found, node: u32) {
  if @fates[node] != :dropped { return }
  if @sealings[node] == :first {
    @fates[node] = :distinct
  } else if is_shareable(arena, node) {
    @mark_run(arena, edit found, node)
  } else {
    @fates[node] = :distinct
    for slot, link in arena.nodes.links_of(node) {
      @note(arena, edit found, link, arena.nodes.link_starts[node] + u32(slot))
    }
  }
}

inline fn is_shareable(arena: Arena, node: u32) -> Bool {
  arena.node_pool.entries[arena.nodes.contents[node]].state == :shareable
}

// Only a writable node's link can be to something young.
inline fn OldMarker.note(self, arena: Arena, edit found: Found, link: u32, position: u32) {
  if link < @fates.size {
    if @fates[link] == :dropped { found.old_nodes.push(link) }
  } else if position_of(link) < arena.old.leaf_count {
    found.is_leaf_reached[position_of(link)] = true
  } else {
    found.links.push(Link { position, target: link })
  }
}

// Old nodes are still in breadth-first order, so what one leads to is often a run that starts with
// it. This marks that run for as long as it grows, and seals it if nothing else is linked to.
fn OldMarker.mark_run(edit self, arena: Arena, edit found: Found, first: u32) {
  var node = first, end = first + 1, is_closed = true
  while node < end and @fates[node] == :dropped and is_shareable(arena, node) {
    @fates[node] = :distinct
    for link in arena.nodes.links_of(node) {
      if link >= @fates.size {
        found.is_leaf_reached[position_of(link)] = true
      } else if link == end {
        end += 1
      } else if link != null and not first <= link < end {
        is_closed = false
        if @fates[link] == :dropped { found.old_nodes.push(link) }
      }
    }

    node += 1
  }

  for unmarked in node..end { found.old_nodes.push(unmarked) }
  cluster = Cluster { first, size: end - first }
  if is_closed and node == end and seals.is_worth_sealing(cluster, @sealings) {
    @newly_sealed.push(cluster)
  }
}
