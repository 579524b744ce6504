// Slow, plain checks that a collection leaves nothing to save, and of what its shortcuts take for
// granted. Only tested claims and tests call these. The proofs need none of it, so a slip in what
// these check never changes a read. It costs savings, panics, or lets the wrong values be reopened.

import ./arena { Arena }
import ./nodes { leaf_at, null }
import ./ties { Ties }

// Whether every object is reachable, and no two objects read the same.
pub fn is_minimal(arena: Arena, roots: [u32], ties: Ties) -> Bool {
  reached = reachable(arena, roots, ties)
  reached.size == arena.count() and all_differ(arena, reached.keys())
}

// Whether a collection of that arena emptied just the ties whose owners were unreachable, and found
// just that many objects unreachable.
pub fn has_lost_exactly(
  arena: Arena,
  roots: [u32],
  before: Ties,
  after: Ties,
  unreachable_count: Int,
) -> Bool {
  reached = reachable(arena, roots, before)
  for at, object in before.objects {
    is_kept = object != null and reached.has(before.owners[at])
    if (after.objects[at] != null) != is_kept { return false }
  }

  unreachable_count == arena.count() - reached.size
}

// Whether a collection left just those objects recorded as merged that had been, or that took the
// place of more than one. The starts are the roots and the ties' objects, before it and after it.
pub fn has_true_merged(before: Arena, old_starts: [u32], after: Arena, starts: [u32]) -> Bool {
  var sources = Map<u32, Set<u32>>()
  var pending = List.filled_by(starts.size, i => (old_starts[i], starts[i]))
  while pending.pop() is some((was, now)) {
    if now == null or (sources.get(now)?.has(was) else false) { continue }
    sources.get_or_insert(now, Set()).add(was)
    for slot, link in before.links_of(was) { pending.push((link, after.links_of(now)[slot])) }
  }

  var merged_count = 0
  for now, were in sources {
    is_merged = were.size > 1 or were.any(was => before.merged.has(was))
    if after.merged.has(now) != is_merged { return false }
    merged_count += Int(is_merged)
  }

  // A spare bit would be taken for that of the next object to be added.
  merged_count == after.merged.nodes.count() + after.merged.leaves.count()
}

// Null, and all that links lead to from a root or from an object whose owner is one of these.
fn reachable(arena: Arena, roots: [u32], ties: Ties) -> Set<u32> {
  var reached = Set<u32>(), pending = [null] + roots
  while pending.pop() is some(object) {
    if reached.has(object) { continue }
    reached.add(object)
    pending.extend(arena.links_of(object))
    for at, owner in ties.owners {
      if owner == object { pending.push(ties.objects[at]) }
    }
  }

  reached
}

// Whether all that one collection leaves for the next is true, beyond what `is_sound` says.
pub fn has_true_shortcuts(arena: Arena) -> Bool {
  var old_objects = List.filled_by(arena.old.node_count, node => u32(node))
  for position in 1..arena.old.leaf_count { old_objects.push(leaf_at(position)) }

  all_differ(arena, old_objects)
    and arena.old.memories.all((_, node) => null < node < arena.old.node_count)
    and arena.old.seals.are_true(arena.nodes)
    and arena.node_pool.has_true_table(arena.old.entry_uses.size)
    and arena.leaf_pool.has_true_table(arena.old.leaf_count)
}

// Groups the objects by their contents, and then splits the groups by those of their targets, over
// and over. The shareable ones have to link only to others in the list.
fn all_differ(arena: Arena, objects: [u32]) -> Bool {
  var by_contents = Map<(u32, List<u8>, u32?), Int>(), groups = Map<u32, Int>()
  for object in objects {
    entry = arena.entry_of(object)
    bytes = if object == null { [] } else { copy arena.bytes_of(object) }
    identity = if entry.state == :shareable { none } else { some(object) }
    groups[object] =
      by_contents.get_or_insert((entry.type_index, bytes, identity), by_contents.size)
  }

  var group_count = by_contents.size
  while group_count < objects.size {
    decreases objects.size - group_count

    var by_targets = Map<(Int, List<Int?>), Int>(), split = Map<u32, Int>()
    for object in objects {
      targets = arena.links_of(object).map(target => groups.get(target))
      split[object] = by_targets.get_or_insert((groups[object], targets), by_targets.size)
    }

    if by_targets.size <= group_count { return false }
    (groups, group_count) = (split, by_targets.size)
  }

  true
}
