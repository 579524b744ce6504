// Slides together the nodes and entries that are kept, and redirects the links to them.
//
// Nothing is proved about which nodes the earlier steps drop or merge. So this checks, as it goes,
// that each merge joins nodes that read the same, and that nothing which is linked to was dropped.

part proofs/compaction

import ./arena { Arena, Object, counts_uses, has_no_links, shares_only_shareable }
import ./by_object { ByObject }
import ./clusters { Cluster }
import ./fates { Fate, each_run, kept_of, next_with, next_without }
import ./guessing { Guesser }
import ./marking { Marks }
import ./nodes { Nodes, leaf_at, no_index, null, position_of }
import ./pool { Pool }
import ./ranks { origin, rank }
import ./refinement { Merge }
import ./renumbering { Renumbering }
import ./ties { Ties }

// Whether each object that was kept or merged reads as it did, by its new number.
pub spec fn is_compaction(
  before: Arena,
  fates: [Fate],
  after: Arena,
  numbers: Renumbering,
) -> Bool {
  numbers.nodes.size == before.nodes.entry_ids.size
    and numbers.leaves.size == before.leaf_pool.count()
    and numbers.of(null) == null
    and (every node in 0..before.old.node_count {
      fates.get(node) != :dropped or numbers.of(node) == no_index
    })
    and (every object: u32 {
      object == null or has_followed(before, after, numbers, object)
    })
    and every a: u32 {
      every b: u32 {
        if a != b and numbers.of(a) == numbers.of(b) and numbers.of(a) != no_index {
          before.marked_object(a).contents.state == :shareable
        }
      }
    }
}

pub spec fn has_followed(before: Arena, after: Arena, numbers: Renumbering, object: u32) -> Bool {
  number = numbers.of(object)
  number == no_index
    or (after.has(number) and numbers.turns(before.marked_object(object), after.object(number)))
}

spec fn are_marked(ties: Ties, arena: Arena) -> Bool {
  (every object in ties.objects { object == null or arena.has_marked(object) })
    and every owner in ties.owners { owner == null or arena.has_marked(owner) }
}

spec fn redirects_ties(numbers: Renumbering, before: Ties, after: Ties) -> Bool {
  numbers.redirects(before.objects, after.objects)
    and numbers.redirects(before.owners, after.owners)
}

// Also redirects the roots and the ties.
pub fn compact(
  edit arena: Arena,
  marks: Marks,
  merges: [Merge],
  edit roots: [u32],
  edit ties: Ties,
) -> ProofOnly<Renumbering> {
  proved require marks.fit(arena) and not marks.fates.has(:undecided)
  proved require not arena.has_corrections()
  proved require (every root in roots { arena.has_marked(root) }) and are_marked(ties, arena)
  claim arena.is_sound() and is_compaction(old arena, marks.fates, arena, result)
  claim result.redirects(old roots, roots) and arena.is_all_old() and arena.extra_entries == 0
  claim redirects_ties(result, old ties, ties)
  claim every merge in merges { result.of(merge.node) == result.of(merge.into) }

  count_uses(
    edit arena.old.entry_uses,
    arena.node_pool.count(),
    arena.nodes.entry_ids,
    arena.old.node_count,
    marks.fates,
  )
  numbers = drop_objects(edit arena, marks, merges, edit roots, edit ties)
  proof counts_kept(
    (old arena).nodes.entry_ids,
    marks.fates,
    arena.nodes.entry_ids,
    marks.fates.size,
  )
  proof slid_nodes_are_sound(old arena, marks, arena.nodes, numbers)
  spec slid = arena.nodes
  drop_unused_entries(edit arena.node_pool, edit arena.old.entry_uses, edit arena.nodes.entry_ids)
  arena.leaves = List.filled_by(arena.leaf_pool.count(), entry => u32(entry))
  arena.old.node_count = u32(arena.nodes.count())
  arena.old.leaf_count = u32(arena.leaves.size)
  arena.guesser = Guesser.new()
  arena.extra_entries = 0
  prove every entry in 0..arena.leaves.size {
    arena.leaf_pool.contents(entry)
      == (old arena).leaf_pool.contents(origin(marks.is_leaf_used, entry))
  }

  prove arena.nodes.is_laid_out(arena.node_pool)
  prove has_no_links(arena.leaf_pool)
  proof entries_are_few(arena.old.entry_uses, arena.nodes.entry_ids, arena.old.entry_uses.size)
  proof objects_follow(old arena, marks, slid, numbers, arena)
  proof only_shareable_merge(old arena, marks, slid, numbers)
  numbers
}

fn drop_objects(
  edit arena: Arena,
  marks: Marks,
  merges: [Merge],
  edit roots: [u32],
  edit ties: Ties,
) -> ProofOnly<Renumbering> {
  proved require marks.fits_objects(arena) and not marks.fates.has(:undecided)
  proved require arena.old.seals.are_shareable(arena.nodes.entry_ids, arena.node_pool)
  proved require (every root in roots { arena.has_marked(root) }) and are_marked(ties, arena)
  spec is_used = marks.is_leaf_used
  claim has_slid(old arena, marks, arena.nodes, result) and result.redirects(old roots, roots)
  claim redirects_ties(result, old ties, ties)
  claim every merge in merges { result.of(merge.node) == result.of(merge.into) }
  claim arena.old.seals.are_shareable(arena.nodes.entry_ids, arena.node_pool)
  claim arena.leaf_pool.count() == rank(is_used, is_used.size)
  claim every entry in 0..is_used.size {
    not is_used[entry]
      or arena.leaf_pool.contents(rank(is_used, entry)) == (old arena.leaf_pool).contents(entry)
  }

  leaf_numbers = arena.leaf_pool.compact(marks.is_leaf_used)
  if leaf_numbers.size == arena.leaf_pool.count()
      and not marks.fates.has(:dropped)
      and merges.is_empty() {
    proof ranks.in_run(kept_of(marks.fates), 0, marks.fates.size, true)
    prove every entry in 0..leaf_numbers.size { is_used[entry] and leaf_numbers[entry] == entry }
    return proof_only(Renumbering.unchanged(marks.fates.size, leaf_numbers.size))
  }

  forwarding = Forwarding.new(leaf_numbers, marks.fates, merges)
  spec numbers = forwarding.renumbering()
  if not are_sound(merges, arena, marks.fates, forwarding) {
    panic("nodes that differ were merged")
  }

  prove every node in 0..marks.fates.size { is_placed(old arena, marks.fates, numbers, u32(node)) }

  slide(edit arena.nodes, marks.fates, forwarding)
  forwarding.redirect(edit roots)
  forwarding.redirect(edit ties.objects)
  forwarding.redirect(edit ties.owners)
  for _, edit node in arena.old.memories { node = forwarding.of(node) }
  arena.old.seals.renumber(marks.fates, forwarding.numbers.of_nodes(), leaf_numbers)
  spec (before, after) = (old arena.nodes.entry_ids, arena.nodes.entry_ids)
  prove every at, cluster in old arena.old.seals.clusters {
    arena.old.seals.clusters[at].is_shareable(after, arena.node_pool)
  } by {
    seal_follows(before, marks.fates, after, arena.node_pool, cluster, arena.old.seals.clusters[at])
  }

  proof_only(numbers)
}

// Counts the nodes that will have each entry, by looking only at what has changed.
fn count_uses(
  edit uses: List<u32>,
  entry_count: Size,
  entry_ids: [u32],
  old_count: Size,
  fates: [Fate],
) {
  proved require fates.size == entry_ids.size
    and old_count <= entry_ids.size
    and not fates.has(:undecided)
  proved require counts_uses(uses, entry_ids[..old_count]) and uses.size <= entry_count
  claim uses.size == entry_count
  claim every entry in 0..uses.size {
    uses[entry] == kept_uses(entry_ids, fates, entry_ids.size, entry)
  }

  uses.grow_to(entry_count, 0)
  spec var done = 0
  each_run(fates[..old_count], :dropped, (start, end) => {
    invariant uses.size == entry_count
      and 0 <= done <= start <= old_count
      and every node in done..start { fates[node] != :dropped }
    invariant every entry in 0..uses.size {
      uses[entry]
        == kept_uses(entry_ids, fates, done, entry) + uses_in(entry_ids, done, old_count, entry)
    }

    proof in_run(entry_ids, fates, done, start, old_count)
    proof in_run(entry_ids, fates, start, end, old_count)
    spec before = uses
    for at, entry in entry_ids[start..end] {
      invariant uses.size == entry_count and every each in 0..uses.size {
        uses[each] == before[each] - uses_in(entry_ids, start, start + at, each)
      }

      uses[entry] -= 1
    }

    spec done = end
  })

  spec done = old_count
  each_run(fates[old_count..], :distinct, (start, end) => {
    invariant uses.size == entry_count
      and old_count <= done <= old_count + start <= fates.size
      and every node in done..old_count + start { fates[node] == :dropped }
    invariant every entry in 0..uses.size {
      uses[entry] == kept_uses(entry_ids, fates, done, entry)
    }

    proof in_run(entry_ids, fates, done, old_count + start, fates.size)
    spec before = uses
    for at, entry in entry_ids[old_count + start..old_count + end] {
      invariant uses.size == entry_count and every each in 0..uses.size {
        uses[each]
          == before[each] + uses_in(entry_ids, old_count + start, old_count + start + at, each)
      }

      uses[entry] += 1
    }

    spec done = old_count + end
  })

  proof in_run(entry_ids, fates, done, fates.size, fates.size)
}

fn drop_unused_entries(edit pool: Pool, edit uses: List<u32>, edit entry_ids: [u32]) {
  proved require uses.size == pool.count()
    and counts_uses(uses, entry_ids)
    and entry_ids.get(null) == 0
  claim uses.size == pool.count() and counts_uses(uses, entry_ids) and entry_ids[null] == 0
  claim not uses.has(0)
  claim every node in 0..entry_ids.size {
    pool.contents(entry_ids[node]) == (old pool).contents((old entry_ids)[node])
  }

  claim every a in 0..entry_ids.size {
    every b in 0..entry_ids.size {
      (entry_ids[a] == entry_ids[b]) == ((old entry_ids)[a] == (old entry_ids)[b])
    }
  }

  first_unused = uses.find(0) else return
  is_used = uses.map(count => count > 0)
  prove every entry in entry_ids { is_used[entry] }
  numbers = pool.compact(is_used)
  uses.retain(count => count > 0)
  uses.shrink_to_fit()
  proof retains(old uses, is_used, is_used.size)
  prove rank(is_used, first_unused) == first_unused
  if first_unused < uses.size {
    for edit entry in entry_ids { entry = numbers[entry] }
  }

  prove every node in 0..entry_ids.size { entry_ids[node] == rank(is_used, (old entry_ids)[node]) }
  prove every entry in 0..uses.size { uses[entry] == entry_ids.count(each => each == entry) } by {
    counts_follow(old entry_ids, entry_ids, origin(is_used, entry), entry)
  }
}

// Each object's new number, or `no_index` for garbage.
type Forwarding { numbers: ByObject<u32> }

spec fn Forwarding.renumbering(self) -> Renumbering {
  ByObject { items, leaf_count } = @numbers
  Renumbering { nodes: items[leaf_count..], leaves: items[..leaf_count].reversed() }
}

fn Forwarding.new(leaf_numbers: [u32], fates: [Fate], merges: [Merge]) -> Forwarding {
  proved require not fates.has(:undecided) and leaf_numbers.size + fates.size <= no_index
  claim result.numbers.leaf_count == leaf_numbers.size
    and result.numbers.items.size == leaf_numbers.size + fates.size
  claim every entry in 0..leaf_numbers.size {
    result.renumbering().leaves[entry] == leaf_at(leaf_numbers[entry])
  }

  claim every node in 0..fates.size {
    merges.any(merge => merge.node == node)
      or result.renumbering().nodes[node]
        == if fates[node] == :dropped { no_index } else { rank(kept_of(fates), node) }
  }

  var numbers = ByObject.filled(leaf_numbers.size, fates.size, no_index), next: u32 = 0
  for entry, number in leaf_numbers {
    invariant numbers.items.size == leaf_numbers.size + fates.size
    invariant every at in 0..numbers.items.size {
      numbers.items[at]
        == if leaf_numbers.size - entry <= at < leaf_numbers.size {
          leaf_at(leaf_numbers[leaf_numbers.size - 1 - at])
        } else {
          no_index
        }
    }

    numbers.at_leaf(entry) = leaf_at(number)
  }

  edit of_nodes = numbers.of_nodes()
  spec var done = 0
  each_run(fates, :distinct, (start, end) => {
    invariant 0 <= done <= start <= fates.size
      and next == rank(kept_of(fates), done)
      and every node in done..start { fates[node] == :dropped }
    invariant every node in 0..fates.size {
      of_nodes[node]
        == if node >= done or fates[node] == :dropped {
          no_index
        } else {
          rank(kept_of(fates), node)
        }
    }

    proof ranks.in_run(kept_of(fates), done, start, false)
    proof ranks.in_run(kept_of(fates), start, end, true)
    for offset, edit number in of_nodes[start..end] { number = next +% u32.wrap(offset) }
    next += u32(end - start)
    spec done = end
  })

  spec unmerged = of_nodes
  for at, merge in merges {
    invariant every node in 0..fates.size {
      merges[..at].any(each => each.node == node) or of_nodes[node] == unmerged[node]
    }

    of_nodes[merge.node] = of_nodes[merge.into]
  }

  Forwarding { numbers }
}

inline fn Forwarding.of(self, object: u32) -> u32 {
  claim if @numbers.items.size <= no_index { result == @renumbering().of(object) }

  @numbers.at(object)
}

// Whether each merge is of a young node, which reads the same as the kept one that it's merged into
// once all of them are made. No two old nodes are equal, and an unmergeable node's entry is its
// own.
fn are_sound(merges: [Merge], arena: Arena, fates: [Fate], forwarding: Forwarding) -> Bool {
  proved require forwarding.numbers.items.size <= no_index
  spec numbers = forwarding.renumbering()
  claim if result {
    every merge in merges { is_sound_merge(arena, fates, numbers, merge) }
  }

  for at, merge in merges {
    invariant every earlier in merges[..at] { is_sound_merge(arena, fates, numbers, earlier) }

    if at + 24 < merges.size {
      prefetch_merges(arena.nodes, forwarding, merges[at + 12], merges[at + 24])
    }

    Merge { node, into } = merge
    (links, others) = (arena.nodes.links_of(node), arena.nodes.links_of(into))
    if node < arena.old.node_count
        or fates[node] != :dropped
        or fates[into] == :dropped
        or forwarding.of(node) != forwarding.of(into)
        or arena.nodes.entry_ids[node] != arena.nodes.entry_ids[into]
        or links.size != others.size {
      return false
    }

    for slot, link in links {
      if forwarding.of(link) != forwarding.of(others[slot]) { return false }
    }
  }

  true
}

// The kept nodes may be anywhere, and each takes a series of cache misses.
inline fn prefetch_merges(nodes: Nodes, forwarding: Forwarding, soon: Merge, later: Merge) {
  nodes.entry_ids.prefetch(later.into)
  nodes.link_starts.prefetch(later.into)
  forwarding.numbers.prefetch(later.into)
  nodes.links.prefetch(nodes.link_starts[soon.into])
}

// Moves a run of kept nodes at a time. Everything moves down, so no write reaches a place that's
// still to be read.
fn slide(edit nodes: Nodes, fates: [Fate], forwarding: Forwarding) {
  proved require nodes.has_runs() and fates.size == nodes.count() and fates[null] != :dropped
  proved require forwarding.numbers.items.size <= no_index
  claim nodes.has_runs() and nodes.count() == rank(kept_of(fates), fates.size)
  claim every node in 0..fates.size {
    fates[node] == :dropped
      or has_moved(old nodes, node, nodes, rank(kept_of(fates), node), forwarding.renumbering())
  }

  var kept: Size = 0, start: Size = 0
  while start < fates.size {
    decreases fates.size - start
    invariant start <= fates.size
      and kept == rank(kept_of(fates), start)
      and (start == fates.size or fates[start] != :dropped)
    invariant nodes.link_starts[null] == 0
      and nodes.link_starts[kept] <= (old nodes.link_starts)[start]
    invariant every later in 0..kept + 1 {
      every node in 0..later { nodes.link_starts[node] <= nodes.link_starts[later] }
    }

    invariant every node in start..fates.size {
      nodes.entry_ids[node] == (old nodes.entry_ids)[node]
    }

    invariant start == fates.size or every node in start..fates.size + 1 {
      nodes.link_starts[node] == (old nodes.link_starts)[node]
    }

    invariant every at in Int((old nodes.link_starts)[start])..nodes.links.size {
      nodes.links[at] == (old nodes.links)[at]
    }

    // Each kept node before `start` is in its new place, with its links redirected.
    invariant every node in 0..start {
      fates[node] == :dropped
        or has_moved(old nodes, node, nodes, rank(kept_of(fates), node), forwarding.renumbering())
    }

    end = next_with(fates, start, :dropped)
    spec before = nodes
    move_run(edit nodes, start, end, kept, forwarding)
    proof ranks.in_run(kept_of(fates), start, end, true)
    prove every node in 0..kept {
      nodes.targets(node) == before.targets(node)
        and nodes.entry_ids[node] == before.entry_ids[node]
    }

    prove every node in start..end {
      has_moved(old nodes, node, nodes, kept + node - start, forwarding.renumbering())
    }

    kept += end - start
    start = next_without(fates, end, :dropped)
    proof ranks.in_run(kept_of(fates), end, start, false)
  }

  spec before = nodes
  nodes.truncate(kept)
  prove every node in 0..kept {
    nodes.targets(node) == before.targets(node) and nodes.entry_ids[node] == before.entry_ids[node]
  }
}

inline fn move_run(edit nodes: Nodes, start: Size, end: Size, to: Size, forwarding: Forwarding) {
  proved require to <= start < end < nodes.link_starts.size
    and nodes.link_starts[to] <= nodes.link_starts[start]
  proved require every node in start..end + 1 {
    nodes.link_starts[start] <= nodes.link_starts[node]
  }

  proved require forwarding.numbers.items.size <= no_index
  spec starts = old nodes.link_starts
  spec gap = starts[start] - starts[to]
  claim nodes.entry_ids.size == old nodes.entry_ids.size
    and nodes.link_starts.size == starts.size
    and nodes.links.size == old nodes.links.size
  claim every node in 0..nodes.entry_ids.size {
    nodes.entry_ids[node]
      == (old nodes.entry_ids)[if to <= node < to + end - start { node + start - to } else { node }]
  }

  claim every node in 0..starts.size {
    nodes.link_starts[node]
      == if to <= node <= to + end - start { starts[node + start - to] - gap } else { starts[node] }
  }

  claim every at in 0..nodes.links.size {
    if starts[to] <= at < starts[end] - gap {
      nodes.links[at] == forwarding.renumbering().of((old nodes.links)[at + gap])
        and nodes.links[at] != no_index
    } else {
      nodes.links[at] == (old nodes.links)[at]
    }
  }

  distance = nodes.link_starts[start] - nodes.link_starts[to]
  edit links = nodes.links[nodes.link_starts[to]..nodes.link_starts[end]]
  for at in Int(distance)..links.size { links[at - distance] = forwarding.of_kept(links[at]) }

  nodes.entry_ids.copy_items(start, to, end - start)
  nodes.link_starts.copy_items(start + 1, to + 1, end - start)
  for edit at in nodes.link_starts[to + 1..][..end - start] { at -%= distance }
}

fn Forwarding.redirect(self, edit objects: [u32]) {
  proved require @numbers.items.size <= no_index
  claim @renumbering().redirects(old objects, objects)

  for edit object in objects { object = @of_kept(object) }
}

inline fn Forwarding.of_kept(self, object: u32) -> u32 {
  number = @of(object)
  if number == no_index { panic("an object that's linked to was dropped") }
  number
}
