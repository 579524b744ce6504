// That sliding keeps each object, the counts of uses and the seals.

part of compaction

// How many of the nodes from `start` up to `end` have that entry.
spec fn uses_in(entry_ids: [u32], start: Int, end: Int, entry: Int) -> Int {
  decreases end - start
  claim if 0 <= start <= end <= entry_ids.size {
    result == entry_ids[start..end].count(each => each == entry)
  }

  if not 0 <= start < end <= entry_ids.size { return 0 }
  uses_in(entry_ids, start, end - 1, entry) + Int(entry_ids[end - 1] == entry)
}

// How many of the nodes before `end` have that entry, and are kept.
spec fn kept_uses(entry_ids: [u32], fates: [Fate], end: Int, entry: Int) -> Int {
  decreases end

  if not 0 < end <= min(entry_ids.size, fates.size) { return 0 }
  kept_uses(entry_ids, fates, end - 1, entry)
    + Int(entry_ids[end - 1] == entry and fates[end - 1] != :dropped)
}

// Across a run of nodes that are all kept or all dropped, the kept uses grow by all or by none.
proof fn in_run(entry_ids: [u32], fates: [Fate], start: Int, end: Int, limit: Int) {
  require 0 <= start <= end <= limit <= entry_ids.size, entry_ids.size == fates.size
  require every node in start..end { (fates[node] == :dropped) == (fates[start] == :dropped) }
  decreases end
  claim every entry: Int {
    kept_uses(entry_ids, fates, end, entry)
      == kept_uses(entry_ids, fates, start, entry)
        + if fates.get(start) == :dropped { 0 } else { uses_in(entry_ids, start, end, entry) }
  }

  claim every entry: Int {
    uses_in(entry_ids, start, limit, entry)
      == uses_in(entry_ids, start, end, entry) + uses_in(entry_ids, end, limit, entry)
  }

  if start < end { in_run(entry_ids, fates, start, end - 1, limit) }
}

proof fn retains(uses: [u32], is_used: [Bool], end: Int) {
  require is_used == uses.map(count => count > 0), 0 <= end <= uses.size
  decreases end

  spec kept = uses[..end].filter(count => count > 0)
  claim kept.size == rank(is_used, end)
  claim every entry in 0..end {
    if is_used[entry] { kept[rank(is_used, entry)] == uses[entry] }
  }

  if end > 0 { retains(uses, is_used, end - 1) }
}

proof fn counts_follow(before: [u32], after: [u32], old_entry: Int, entry: Int) {
  require before.size == after.size
  require every node in 0..before.size { (before[node] == old_entry) == (after[node] == entry) }
  claim after.count(each => each == entry) == before.count(each => each == old_entry)
}

// Whether a node is now at `place`, with its links redirected.
spec fn has_moved(
  before: Nodes,
  node: Int,
  after: Nodes,
  place: Int,
  numbers: Renumbering,
) -> Bool {
  0 <= place < after.entry_ids.size
    and before.entry_ids.get(node) == after.entry_ids[place]
    and numbers.redirects(before.targets(node), after.targets(place))
}

spec fn is_sound_merge(arena: Arena, fates: [Fate], numbers: Renumbering, merge: Merge) -> Bool {
  merge.node >= arena.old.node_count
    and fates.get(merge.node) == :dropped
    and stands_for(arena, fates, numbers, merge.into, merge.node)
}

// Whether a kept node can take another's place.
spec fn stands_for(
  arena: Arena,
  fates: [Fate],
  numbers: Renumbering,
  kept: u32,
  node: u32,
) -> Bool {
  (links, others) = (arena.nodes.targets(node), arena.nodes.targets(kept))
  kept < fates.size
    and fates[kept] != :dropped
    and numbers.of(node) == numbers.of(kept)
    and arena.nodes.entry_ids.get(node) == arena.nodes.entry_ids.get(kept)
    and links.size == others.size
    and every slot in 0..links.size { numbers.of(links[slot]) == numbers.of(others[slot]) }
}

// Whether a node's new number is its own place, or that of a node which stands for it, or none.
spec fn is_placed(arena: Arena, fates: [Fate], numbers: Renumbering, node: u32) -> Bool {
  is_kept = kept_of(fates)
  number = numbers.of(node)
  kept = origin(is_kept, number)
  if fates.get(node) != :dropped { return number == rank(is_kept, node) }
  number == no_index
    or (node >= arena.old.node_count
      and number < rank(is_kept, is_kept.size)
      and 0 <= kept < no_index
      and stands_for(arena, fates, numbers, u32(kept), node))
}

spec fn has_slid(before: Arena, marks: Marks, nodes: Nodes, numbers: Renumbering) -> Bool {
  is_kept = kept_of(marks.fates)
  is_used = marks.is_leaf_used
  nodes.has_runs()
    and nodes.entry_ids.size == rank(is_kept, is_kept.size)
    and numbers.nodes.size == is_kept.size
    and numbers.leaves.size == is_used.size
    and is_kept.size + is_used.size <= no_index
    and (every entry in 0..is_used.size {
      numbers.leaves[entry]
        == if is_used[entry] { no_index - rank(is_used, entry) } else { no_index }
    })
    and every node in 0..is_kept.size {
      is_placed(before, marks.fates, numbers, u32(node))
        and (not is_kept[node]
          or has_moved(before.nodes, node, nodes, rank(is_kept, node), numbers))
    }
}

proof fn counts_kept(before: [u32], fates: [Fate], after: [u32], end: Int) {
  require before.size == fates.size,
    0 <= end <= fates.size,
    after.size == rank(kept_of(fates), fates.size)
  require every node in 0..fates.size {
    fates[node] == :dropped or after.get(rank(kept_of(fates), node)) == before[node]
  }

  decreases end
  claim every entry: Int {
    uses_in(after, 0, rank(kept_of(fates), end), entry) == kept_uses(before, fates, end, entry)
  }

  if end > 0 { counts_kept(before, fates, after, end - 1) }
}

proof fn slid_nodes_are_sound(before: Arena, marks: Marks, nodes: Nodes, numbers: Renumbering) {
  require marks.fit(before), has_slid(before, marks, nodes, numbers)

  spec is_kept = kept_of(marks.fates)
  spec leaf_count = rank(marks.is_leaf_used, marks.is_leaf_used.size)
  claim nodes.is_laid_out(before.node_pool)
    and shares_only_shareable(nodes.entry_ids, before.node_pool)
  claim every link in nodes.links {
    link < nodes.entry_ids.size or 0 < position_of(link) < leaf_count
  }

  prove every node in 0..nodes.entry_ids.size {
    has_moved(before.nodes, origin(is_kept, node), nodes, node, numbers)
  }

  prove every object: u32 {
    numbers.of(object) < nodes.entry_ids.size or position_of(numbers.of(object)) < leaf_count
  }

  prove every node in 0..nodes.entry_ids.size {
    every link in nodes.targets(node) {
      link < nodes.entry_ids.size or 0 < position_of(link) < leaf_count
    }
  }

  prove every at in 0..nodes.links.size {
    nodes.targets(nodes.owner(at, nodes.entry_ids.size)).has(nodes.links[at])
  }
}

proof fn seal_follows(
  before: [u32],
  fates: [Fate],
  after: [u32],
  pool: Pool,
  cluster: Cluster,
  moved: Cluster,
) {
  require before.size == fates.size, cluster.is_shareable(before, pool)
  require every node in 0..fates.size {
    fates[node] == :dropped or after.get(rank(kept_of(fates), node)) == before[node]
  }

  require every node in cluster.first..cluster.first + cluster.size { fates[node] != :dropped }
  require moved.size == cluster.size, moved.first == rank(kept_of(fates), cluster.first)
  claim moved.is_shareable(after, pool)

  ranks.in_run(kept_of(fates), cluster.first, cluster.first + cluster.size, true)
  prove every node in moved.first..moved.first + moved.size {
    after.get(node) == before[node - moved.first + cluster.first]
  }
}

// A kept node has moved, a merged one reads as the node that stands for it, and a leaf has no
// links.
proof fn objects_follow(
  before: Arena,
  marks: Marks,
  slid: Nodes,
  numbers: Renumbering,
  after: Arena,
) {
  require marks.fit(before), has_slid(before, marks, slid, numbers)

  spec is_used = marks.is_leaf_used
  spec is_kept = kept_of(marks.fates)

  require after.nodes.links == slid.links,
    after.nodes.link_starts == slid.link_starts,
    after.nodes.entry_ids.size == slid.entry_ids.size
  require every node in 0..slid.entry_ids.size {
    after.node_pool.contents(after.nodes.entry_ids[node])
      == before.node_pool.contents(slid.entry_ids[node])
  }

  require after.leaves.size == rank(is_used, is_used.size),
    every entry in 0..after.leaves.size { after.leaves[entry] == entry }
  require every entry in 0..is_used.size {
    not is_used[entry]
      or after.leaf_pool.contents(rank(is_used, entry)) == before.leaf_pool.contents(entry)
  }

  claim every object: u32 {
    object == null or has_followed(before, after, numbers, object)
  }

  prove every node in 1..is_kept.size {
    if is_kept[node] { has_followed(before, after, numbers, u32(node)) }
  }

  prove every node in 1..is_kept.size {
    if not is_kept[node] and numbers.of(u32(node)) != no_index {
      has_followed(before, after, numbers, u32(node))
    }
  } by {
    spec kept = u32(origin(is_kept, numbers.of(u32(node))))
    prove has_followed(before, after, numbers, kept)
  }
}

proof fn only_shareable_merge(before: Arena, marks: Marks, slid: Nodes, numbers: Renumbering) {
  require marks.fit(before), has_slid(before, marks, slid, numbers)

  claim every a: u32 {
    every b: u32 {
      if a != b and numbers.of(a) == numbers.of(b) and numbers.of(a) != no_index {
        before.marked_object(a).contents.state == :shareable
      }
    }
  }
}

// If every entry is in use, there are no more entries than nodes.
proof fn entries_are_few(uses: [u32], entry_ids: [u32], limit: Int) {
  require counts_uses(uses, entry_ids), not uses.has(0), 0 <= limit <= uses.size
  decreases limit
  claim limit <= entry_ids.count(entry => entry < limit) <= entry_ids.size

  if limit > 0 {
    entries_are_few(uses, entry_ids, limit - 1)
    prove uses[limit - 1] > 0
  }
}
