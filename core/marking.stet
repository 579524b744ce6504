// Finds what's reachable. The old nodes are marked where they are, and the young ones are copied
// out from among their garbage, to follow the old.

import ./arena { Arena, position_of }
import ./clusters { Original }
import ./copying { Copier, Found, Link }
import ./fates { Fate, each_run }
import ./nodes { null }
import ./savings { Usage }

pub data Marks {
  fates: List<Fate>,
  is_leaf_used: List<Bool>,  // This has an item for each entry of the pool of leaves.
  is_old_leaf_reached: List<Bool>,
  originals: List<Original>,
  unreachable: List<Usage>,
}

// Afterward, a link or a root gives a leaf's entry in place of its position.
pub fn mark(edit arena: Arena, edit roots: [u32]) -> Marks {
  old = arena.old
  var copier = Copier.new(arena)
  var found = Found { is_leaf_reached: List.filled(arena.leaves.size, false) }
  var fates = List.filled(old.nodes, Fate.dropped)
  fates[null] = :distinct
  for edit root in roots {
    if root < old.nodes {
      found.old_nodes.push(root)
    } else {
      root = copier.follow(edit arena, edit found, root)
    }

    loop {
      while found.old_nodes.pop() is some(node) { mark_old(arena, edit fates, edit found, node) }
      copier.follow_link(edit arena, edit found, found.links.pop() else break)
    }
  }

  var unreachable = List.filled(arena.usage.size, Usage {})
  each_run(fates, :dropped, (start, end) => {
    for entry in arena.nodes.contents[start..end] {
      arena.node_pool.tally(entry, 1, edit unreachable)
    }
  })

  var position = 0
  while found.is_leaf_reached[position + 1..].find(false) is some(gap) {
    position += 1 + gap
    arena.leaf_pool.tally(arena.leaves[position], 1, edit unreachable)
  }

  arena.leaves = [0]
  is_old_leaf_reached = copy found.is_leaf_reached[..old.leaves]
  found.is_leaf_reached = []
  originals = copier.finish(edit arena, edit unreachable)
  fates.grow_to(arena.nodes.count(), :undecided)
  for node in found.unmergeable { fates[node] = :distinct }

  var is_leaf_used = copy is_old_leaf_reached
  is_leaf_used.grow_to(arena.leaf_pool.count(), false)
  note_leaves(roots, edit is_leaf_used)
  note_leaves(arena.nodes.links_in(old.nodes, fates.size), edit is_leaf_used)
  note_leaves(found.new_targets, edit is_leaf_used)
  Marks { fates, is_leaf_used, is_old_leaf_reached, originals, unreachable }
}

// A link to a node sets the first item, which is no leaf's.
fn note_leaves(links: [u32], edit is_used: [Bool]) {
  for link in links {
    is_used[if position_of(link) < is_used.size { position_of(link) } else { 0 }] = true
  }
}

// Old nodes are still in breadth-first order, so what one leads to is mostly a run that starts with
// it. This grows that run for as long as it can, and only branches for a link that leaves it.
fn mark_old(arena: Arena, edit fates: [Fate], edit found: Found, first: u32) {
  old = arena.old
  var start = first, end = first + 1
  loop {
    var unmarked_end = start
    while unmarked_end < end and fates[unmarked_end] == :dropped {
      fates[unmarked_end] = :distinct
      unmarked_end += 1
    }

    for node in unmarked_end + 1..end { found.old_nodes.push(node) }
    if unmarked_end == start { return }

    is_run_broken = unmarked_end < end
    links_start = arena.nodes.link_starts[start]
    links = arena.nodes.links_in(start, unmarked_end)
    start = end
    for offset, link in links {
      is_old_leaf = position_of(link) < old.leaves
      found.is_leaf_reached[if is_old_leaf { position_of(link) } else { 0 }] = true
      end += u32((link == end) & (link < old.nodes))
      if (not is_old_leaf) & (link -% first >= end - first) {
        if link >= old.nodes {
          found.links.push(Link { position: links_start + u32(offset), target: link })
        } else if fates[link] == :dropped {
          found.old_nodes.push(link)
        }
      }
    }

    if is_run_broken {
      for node in start..end { found.old_nodes.push(node) }
      return
    }
  }
}
