// Finds what's reachable. The old nodes are marked where they are, and the young ones are copied
// out from among their garbage, to follow the old.

part old_marking, proofs/marking

import ./arena { Arena, has_no_links, shares_only_shareable }
import ./clusters { Cluster, Original }
import ./copying { Copier, Found, Link, graph_of }
import ./fates { Fate, each_run }
import ./journal { Graph, Journal }
import ./leaf_counts
import ./nodes { Nodes, no_index, null, position_of }
import ./renumbering { Renumbering }
import ./savings { Usage }
import ./seals { Sealing }
import ./ties { Ties }

pub data Marks {
  fates: List<Fate>,
  is_leaf_used: List<Bool>,  // This has an item for each entry of the pool of leaves.
  is_old_leaf_reached: List<Bool>,
  originals: List<Original>,
  unreachable: List<Usage>,
  numbers: ProofOnly<Renumbering>,
}

// What's true of an arena from the end of marking until it's compacted.
pub spec fn Marks.fit(self, arena: Arena) -> Bool {
  @fits_objects(arena) and arena.has_true_counts_and_seals()
}

pub spec fn Marks.fits_objects(self, arena: Arena) -> Bool {
  nodes = arena.nodes
  nodes.is_laid_out(arena.node_pool)
    and shares_only_shareable(nodes.entry_ids, arena.node_pool)
    and @fates.size == nodes.entry_ids.size
    and @fates[null] == :distinct
    and @is_leaf_used.size == arena.leaf_pool.count()
    and @is_leaf_used[0]
    and has_no_links(arena.leaf_pool)
    and @fates.size + @is_leaf_used.size <= no_index
    and arena.old.node_count > null
    and every node in 0..@fates.size {
      @fates[node] == :dropped
        or every link in nodes.targets(node) { link == null or arena.has_marked(link) }
    }
}

// Whether each object that has a new number reads as it did, unless it's an old node that's
// garbage.
pub spec fn is_marking(before: Arena, marks: Marks, after: Arena) -> Bool {
  numbers = marks.numbers
  numbers.nodes.size == before.nodes.entry_ids.size
    and numbers.of(null) == null
    and (every node in Int(after.old.node_count)..marks.fates.size {
      marks.fates[node] != :dropped
    })
    and (every object: u32 { object == null or has_followed(before, marks, after, object) })
    and every a: u32 {
      every b: u32 {
        a == b
          or numbers.of(a) != numbers.of(b)
          or not before.has(a)
          or not before.has(b)
          or numbers.of(a) == no_index
          or before.object(a).contents.state == :shareable
      }
    }
}

pub spec fn has_followed(before: Arena, marks: Marks, after: Arena, object: u32) -> Bool {
  number = marks.numbers.of(object)
  number == no_index
    or (before.has(object)
      and after.has_marked(number)
      and (marks.fates.get(number) == :dropped
        or marks.numbers.turns(before.object(object), after.marked_object(number))))
}

// Afterward, a link, a root or a tie gives a leaf's entry in place of its position.
pub fn mark(edit arena: Arena, edit roots: [u32], edit ties: Ties) -> Marks {
  proved require arena.is_sound() and every root in roots { arena.has(root) }
  proved require every at in 0..ties.count() { ties.at(at).is_in(arena) }
  claim result.fit(arena) and is_marking(old arena, result, arena)
  claim result.numbers.redirects(old roots, roots) and result.numbers.carries_all(old ties, ties)

  var marker = Marker.new(arena)
  marker.follow_roots(edit arena, edit roots)
  marker.follow_ties(edit arena, edit ties)

  var unreachable = marker.tally_garbage(arena)
  arena.merged.note_copies(arena.nodes, arena.old.node_count, marker.copier.originals.repeated)

  // The leaves go first, so that their lists are freed before the copies need room.
  (is_leaf_used, is_old_leaf_reached) = marker.finish_leaves(edit arena)
  spec (journal, old_fates) = (marker.copier.task.journal, marker.old_fates)
  spec old_links = marker.copier.old_links(arena)
  (fates, originals) = marker.finish_nodes(edit arena, edit unreachable)

  marks = Marks {
    fates,
    is_leaf_used,
    is_old_leaf_reached,
    originals,
    unreachable,
    numbers: proof_only(journal.numbers),
  }

  prove is_finished(old arena, journal, marks.fates, arena) by {
    old_links_are_redirected(old arena, journal, old_fates, old_links)
  }

  proof marking_is_done(old arena, journal, marks, arena)
  marks
}

// How far marking has got. An old node's fate is `dropped` until it's reached.
type Marker { copier: Copier, found: Found, old_fates: List<Fate> }

fn Marker.new(arena: Arena) -> Marker {
  proved require arena.is_sound()
  claim result.is_between_roots(arena) and result.copier.task.journal.graph == graph_of(arena)

  var old_fates = List.filled(arena.old.node_count, Fate.dropped)
  old_fates[null] = :distinct
  found = Found { is_leaf_reached: List.filled(arena.leaves.size, false) }
  Marker { copier: Copier.new(arena), found, old_fates }
}

// Marks all that the roots lead to, and redirects them.
fn Marker.follow_roots(edit self, edit arena: Arena, edit roots: [u32]) {
  proved require @is_between_roots(arena)
  spec graph = old @copier.task.journal.graph
  claim @is_between_roots(arena) and @copier.task.journal.keeps(old @copier.task.journal)
  claim every i in 0..roots.size { @copier.task.journal.redirects((old roots)[i], roots[i]) }

  edit copier = @copier
  edit found = @found
  old_count = arena.old.node_count
  var old_marker = OldMarker {
    fates: replace(edit @old_fates, []),
    sealings: arena.old.seals.by_node(old_count),
  }

  for i in 0..roots.size {
    invariant found.links == [] and is_under_way(graph, arena, old_marker, copier, found)
    invariant copier.task.journal.keeps(old @copier.task.journal)
    invariant every each in 0..roots.size {
      if each < i {
        copier.task.journal.redirects((old roots)[each], roots[each])
      } else {
        roots[each] == (old roots)[each]
      }
    }

    if i + 16 < roots.size { prefetch_roots(arena.nodes, roots[i + 8], roots[i + 16]) }
    edit root = roots[i]
    if root < old_count {
      old_marker.visit(arena, edit found, root, proof_only(copier))
    } else {
      root = copier.follow(edit arena, edit found, root)
    }

    spec with_root = copier.task.journal
    loop {
      spec copy_count = copier.task.journal.sources.size

      decreases (
        unmarked(old_marker.fates),
        arena.nodes.entry_ids.size - copy_count,
        found.links.size,
      )
      invariant copier.task.journal.keeps(with_root)
        and is_under_way(graph, arena, old_marker, copier, found)

      spec (were_unmarked, were_pending) = (unmarked(old_marker.fates), found.links)
      while found.old_nodes.pop() is some(node) {
        decreases (unmarked(old_marker.fates), found.old_nodes.size)
        invariant unmarked(old_marker.fates) < were_unmarked
          or (unmarked(old_marker.fates) == were_unmarked and found.links == were_pending)
        invariant is_under_way(graph, arena, old_marker, copier, found)

        old_marker.visit(arena, edit found, node, proof_only(copier))
      }

      spec (journal, old_links, pending) =
        (copier.task.journal, copier.old_links(arena), found.links)
      link = found.links.pop() else break
      prove pending == found.links + [link]
      spec left = found.links
      copier.follow_link(edit arena, edit found, link)
      proof link_is_followed(
        journal,
        old_marker.fates,
        old_links,
        left,
        link,
        copier.task.journal,
        copier.old_links(arena),
        found.links,
      )
    }
  }

  spec unsealed = old_marker.fates
  @old_fates = take old_marker.fates
  edit is_old_reached = found.is_leaf_reached[..arena.old.leaf_count]
  arena.old.seals.finish_marking(
    arena.nodes,
    old_marker.newly_sealed,
    edit @old_fates,
    edit is_old_reached,
  )
  prove every node in 0..@old_fates.size {
    @old_fates[node] == unsealed[node] or graph.is_shareable(node)
  }
}

// Roots may be far apart, and each takes a series of cache misses. This starts one step of that
// series for each of two that are coming up.
inline fn prefetch_roots(nodes: Nodes, soon: u32, later: u32) {
  nodes.entry_ids.prefetch(later)
  nodes.link_starts.prefetch(later)
  if nodes.link_starts.get(soon) is some(start) { nodes.links.prefetch(start) }
}

// Empties the ties whose owners are unreachable, and follows the rest. The roots come first.
fn Marker.follow_ties(edit self, edit arena: Arena, edit ties: Ties) {
  proved require @is_between_roots(arena)
  proved require every at in 0..ties.count() { ties.at(at).is_in(arena) }
  proved require every position in 1..arena.leaves.size { arena.leaves[position] > 0 }
  claim @is_between_roots(arena) and @copier.task.journal.keeps(old @copier.task.journal)
  claim @copier.task.journal.numbers.carries_all(old ties, ties)

  if ties.count() == 0 { return }

  // This can't wait until the ties are redirected, which gives equal objects one number.
  ties.empty_lost(arena, object => @is_marked(arena, object))
  @follow_roots(edit arena, edit ties.objects)
  @follow_roots(edit arena, edit ties.owners)
}

// Whether the roots that have been followed so far lead to the object.
inline fn Marker.is_marked(self, arena: Arena, object: u32) -> Bool {
  if @old_fates.get(object) is some(fate) { return fate != :dropped }
  if arena.is_node(object) { return copying.is_moved(arena.nodes, object) }
  @found.is_leaf_reached[position_of(object)]
}

// Counts the old nodes and the leaves that weren't reached. The copier counts the young nodes.
fn Marker.tally_garbage(self, arena: Arena) -> List<Usage> {
  var garbage = List.filled(arena.usage.size, Usage {})
  each_run(@old_fates, :dropped, (start, end) => {
    for entry in arena.nodes.entry_ids[start..end] { arena.node_pool.tally(entry, 1, edit garbage) }
  })

  var position = 0
  while @found.is_leaf_reached[position + 1..].find(false) is some(gap) {
    position += 1 + gap
    arena.leaf_pool.tally(arena.leaves[position], 1, edit garbage)
  }

  garbage
}

// Frees the lists that know the leaves by their positions. Returns which of their entries are in
// use, and which of the old ones were reached.
fn Marker.finish_leaves(edit self, edit arena: Arena) -> (List<Bool>, List<Bool>) {
  claim result.0.size == arena.leaf_pool.count() and result.0[0]

  (leaves, is_reached) = (replace(edit arena.leaves, [0]), replace(edit @found.is_leaf_reached, []))
  counts = leaf_counts.by_entry(leaves, is_reached, arena.leaf_pool.count())
  is_used = counts.map(count => count > 0)
  arena.merged.note_leaves(leaves, is_reached, counts)
  (is_used, copy is_reached[..arena.old.leaf_count])
}

// Puts the copies in place of the young nodes, and adds those that had none to the garbage. Returns
// every node's fate, and the clusters that were copied.
fn Marker.finish_nodes(
  take self,
  edit arena: Arena,
  edit garbage: [Usage],
) -> (List<Fate>, List<Original>) {
  proved require @copier.fits_nodes(arena) and @copier.awaits([])
  proved require @old_fates.size == @copier.task.journal.graph.first_young
    and @old_fates[null] == :distinct
  proved require every node in @found.unmergeable { node >= @old_fates.size }
  claim (old @copier.task.journal).is_in_place(arena.nodes)
    and (old @copier).old_links(old arena).is_prefix_of(arena.nodes.links)
  claim result.0.size == arena.nodes.count() and result.0[null] == :distinct
  claim every node in 0..result.0.size {
    (result.0[node] == :dropped) == ((old @old_fates).get(node) == :dropped)
  }

  Marker { copier, found, old_fates } = take self
  originals = copier.finish(edit arena, edit garbage)
  var fates = old_fates
  fates.grow_to(arena.nodes.count(), :undecided)
  for node in found.unmergeable { fates[node] = :distinct }
  (fates, originals)
}
