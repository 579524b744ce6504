// Nodes 1 and 2 are an old loop, and the rest are a young cluster. Each has two links.
fn is_twin_of_loop(entry_ids: [u32], links: [u32]) -> Bool {
  var arena = Arena.new()
  arena.old.node_count = 3
  arena.nodes.entry_ids.extend([7, 8])
  arena.nodes.entry_ids.extend(entry_ids)
  for node in 1..arena.nodes.count() { arena.nodes.link_starts.push(u32(2 * node)) }
  arena.nodes.links.extend([2, 2, 1, null])
  arena.nodes.links.extend(links)

  var twins = Twins.new(arena)
  twins.pair_up(arena, Cluster { first: 3, size: u32(entry_ids.size) }, 1)
}

// A wrong guess usually takes a collision of fingerprints, which the collector's tests can't make.
test is_twin_of_loop {
  [7, 8, 8], [4, 5, 3, 0, 3, 0]          => true
  [7, 8, 8], [4, 5, 3, 0, 1, 0]          => true
  [7, 8, 9], [4, 5, 3, 0, 3, 0]          => false
  [7, 8, 8], [4, 5, 3, 0, 4, 0]          => false
  [7, 8, 8], [4, 5, 3, 0, 2, 0]          => false
  [7, 8, 8], [4, 2, 3, 5, 3, 0]          => false
  [7, 8, 8, 7], [4, 5, 3, 0, 6, 0, 4, 5] => true
  [7, 8, 8, 7], [4, 5, 3, 6, 6, 0, 4, 5] => false
}
