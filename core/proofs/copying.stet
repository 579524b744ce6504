// How the copier's own lists stand to the journal.

part of copying

pub spec fn graph_of(arena: Arena) -> Graph {
  Graph {
    nodes: arena.nodes,
    entries: arena.node_pool.store.entries,
    leaves: arena.leaves,
    first_young: arena.old.node_count,
  }
}

spec fn Source.is_for(self, journal: Journal) -> Bool {
  graph = journal.graph
  @first_young == graph.first_young
    and @first_copy == graph.first_young + journal.sources.size
    and @link_starts == graph.nodes.link_starts
    and @entries == graph.entries
    and @leaves == graph.leaves
}

spec fn Stretch.positions(self) -> [u32] { range_list(0, @count).map(index => @position(index)) }

spec fn all_positions(stretches: [Stretch]) -> [u32] {
  stretches.flat_map(stretch => stretch.positions())
}

// Whether the positions and the stretches together have each that's wanted, as often as it is.
spec fn lists_each(positions: [u32], stretches: [Stretch], wanted: [u32]) -> Bool {
  every at: Int {
    positions.count(each => each == at) + all_positions(stretches).count(each => each == at)
      == wanted.count(each => each == at)
  }
}

proof fn stretch_is_listed(
  positions: [u32],
  stretches: [Stretch],
  wanted: [u32],
  stretch: Stretch,
) {
  require lists_each(positions, stretches, wanted)
  claim lists_each(positions, stretches + [stretch], wanted + stretch.positions())
}

spec fn Copier.is_for(self, arena: Arena) -> Bool {
  @task.journal.graph.leaves == arena.leaves and @is_for_nodes(arena)
}

spec fn Copier.is_for_nodes(self, arena: Arena) -> Bool {
  graph = @task.journal.graph
  @first_node == graph.first_young
    and @links_offset == graph.start(graph.first_young) - 1
    and graph.nodes.link_starts == arena.nodes.link_starts
    and graph.entries == arena.node_pool.store.entries
}

spec fn Copier.has_copies(self) -> Bool {
  @node_count == @task.journal.sources.size
    and @links_end == @task.journal.targets.size
    and @task.journal.entries_from(0).is_prefix_of(@entry_ids)
}

// What's true partway through a cluster. The journal tells the truth about the real lists, the
// links before `done.at` are redirected, and the copier knows where it put each node's new number.
spec fn Copier.has_reached(self, arena: Arena, done: Progress) -> Bool {
  journal = @task.journal
  @is_for(arena)
    and journal.sources.size == @node_count + done.count
    and @task.is_at(arena.nodes.entry_ids, arena.nodes.links, @links, done.at, done.end)
    and journal.entries_from(0).is_prefix_of(@entry_ids)
    and done.position_count <= @forwarding_positions.size
    and lists_each(
      @forwarding_positions[..done.position_count],
      @forwarding_stretches,
      journal.positions_from(@node_count),
    )
}

// What each way of copying leaves true. It gets further, or else leaves the queue as it was.
spec fn Copier.has_advanced(
  self,
  earlier: Copier,
  arena: Arena,
  was: Progress,
  now: Progress,
) -> Bool {
  @has_reached(arena, now)
    and @task.continues(earlier.task)
    and (now.count > was.count or (now.count == was.count and now.end == was.end))
    and (now.at > was.at or (now == was and @links == earlier.links))
}

// Whether a link is to an old node, or to a young one that has no copy yet.
spec fn Copier.needs_care(self, target: u32) -> Bool {
  target < @first_node or not @task.journal.knows(target)
}

spec fn Copier.lists_new_positions(self, earlier: Copier, was: Progress, now: Progress) -> Bool {
  @forwarding_positions.first_items(now.position_count)
    == earlier.forwarding_positions.first_items(was.position_count)
      + @task.journal.positions_from(earlier.task.journal.sources.size)
}

// Each original is a run of the copies, and knows where its links are.
spec fn Copier.has_true_originals(self, journal: Journal) -> Bool {
  every cluster: Cluster {
    every start: u32 {
      if @originals.has(cluster, start) {
        index = cluster.first - @first_node
        journal.starts.get(index) == start and index + cluster.size <= journal.sources.size
      }
    }
  }
}

// What's true of the copier and the arena between clusters.
pub spec fn Copier.fits(self, arena: Arena) -> Bool {
  @task.journal.graph.leaves == arena.leaves and @fits_nodes(arena)
}

pub spec fn Copier.fits_nodes(self, arena: Arena) -> Bool {
  journal = @task.journal
  journal.is_true()
    and @is_for_nodes(arena)
    and @has_copies()
    and @has_true_originals(journal)
    and journal.forwards(arena.nodes.entry_ids, arena.nodes.links)
    and journal.has_redirected(@links)
}

pub spec fn Copier.old_links(self, arena: Arena) -> [u32] {
  arena.nodes.links.first_items(max(@links_offset + 1, 0))
}

// Whether each link of the copies has been redirected or is one of these, and each of these that's
// a copy's has its true target.
pub spec fn Copier.awaits(self, pending: [Link]) -> Bool {
  journal = @task.journal
  (every link in pending {
    link.position <= @links_offset or is_deferred(journal, link, 1)
  })
    and every at in 1..journal.targets.size {
      journal.redirects(journal.targets[at], @links.get(at) else null)
        or pending.any(link => link.position == @links_offset + at)
    }
}

spec fn is_deferred(journal: Journal, link: Link, start: Int) -> Bool {
  at = link.position - journal.graph.start(journal.graph.first_young) + 1
  at >= start and journal.targets.get(at) == link.target and journal.is_deferred.get(at) == true
}

// Whether the links that have been left for later since `earlier` are exactly those of the
// unmergeable copies, from `start` on.
pub spec fn Found.has_deferred(self, earlier: Found, journal: Journal, start: Int) -> Bool {
  graph = journal.graph
  earlier.links.is_prefix_of(@links)
    and (every index in earlier.links.size..@links.size {
      is_deferred(journal, @links[index], start)
    })
    and (every at in start..journal.targets.size {
      journal.is_deferred.get(at) != true
        or @links.any(link => link.position == graph.start(graph.first_young) - 1 + at)
    })
    and every node in @unmergeable { node >= graph.first_young or earlier.unmergeable.has(node) }
}

proof fn repeat_is_found(
  before: Journal,
  after: Journal,
  space: Space,
  cluster: Cluster,
  original: Original,
) {
  spec first = before.sources.size
  spec index = original.cluster.first - space.first_node

  require before.is_true(),
    after.is_true(),
    after.keeps(before),
    space.first_node == before.graph.first_young
  require after.entries_from(0).is_prefix_of(space.entry_ids),
    after.targets.size <= space.links.size
  require cluster.first == space.first_node + first,
    cluster.size == after.sources.size - first,
    cluster.size > 0
  require before.starts.get(index) == original.links_start, index + original.cluster.size <= first
  require space.repeats(cluster, space.links[before.targets.size..after.targets.size], original)

  claim after.repeats(before, index, space.links)
}
