// Nodes 1 and 2 are a loop, and 3 and 4 are the cluster to compare with it.
fn is_copy_of_loop(contents: [u32], links: [u32]) -> Bool {
  nodes = Nodes {
    contents: [u32(0), 7, 8].list() + contents.list(),
    link_starts: [0, 0, 1, 3, 4, 6],
    links: [u32(2), 1, 0].list() + links.list(),
  }

  is_copy(nodes, Cluster { first: 3, size: 2 }, Cluster { first: 1, size: 2 })
}

// Only a collision of hashes brings unequal clusters here, so the collector's tests can't.
test is_copy_of_loop {
  [7, 8], [4, 3, 0] => true
  [7, 9], [4, 3, 0] => false
  [7, 8], [4, 4, 0] => false
  [7, 8], [4, 1, 0] => false
  [7, 8], [4, 3, 2] => false
}
