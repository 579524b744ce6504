// Nodes 1 and 2 are a loop, and 3 and 4 are the cluster to compare with it.
fn is_copy_of_loop(entry_ids: [u32], links: [u32]) -> Bool {
  space = Space {
    first_node: 1,
    entry_ids: [u32(7), 8].list() + entry_ids.list(),
    links: [2, 1, 0],
  }

  original = Original { cluster: Cluster { first: 1, size: 2 }, links_start: 0 }
  is_copy(space, Cluster { first: 3, size: 2 }, links, original)
}

// Only a collision of hashes brings unequal clusters here, so the collector's tests can't.
test is_copy_of_loop {
  [7, 8], [4, 3, 0] => true
  [7, 9], [4, 3, 0] => false
  [7, 8], [4, 4, 0] => false
  [7, 8], [4, 1, 0] => false
  [7, 8], [4, 3, 2] => false
}
