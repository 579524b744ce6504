import ./audit

// A test can't afford to fill an arena, so the limits are tried on their own.
test has_room {
  max_count - 1, 0, 0 => true
  max_count, 0, 0     => false
  1, max_count - 5, 5 => true
  1, max_count - 5, 6 => false
}

// Works out afresh all that one collection leaves for the next. A slip in that only shows in the
// reads if some later collection happens to rely on it.
pub fn expect_true_old(arena: Arena) {
  Old { node_count, leaf_count, .. } = arena.old
  expect 0 < node_count <= arena.nodes.count() and 0 < leaf_count <= arena.leaves.size
  for position in 0..leaf_count { expect arena.leaves[position] == position }

  var uses = List.filled(arena.old.entry_uses.size, u32(0))
  for node in 0..node_count {
    uses[arena.nodes.entry_ids[node]] += 1
    if arena.entry_of(node).state == :writable { continue }
    for link in arena.links_of(node) { expect link < node_count or position_of(link) < leaf_count }
  }

  expect uses == arena.old.entry_uses and not uses.has(0)
  expect audit.has_true_shortcuts(arena)
}
