// Node 1 is old, and links to itself. Nodes 2 and 3 are young, have one link each, and are dropped.
fn merges_are_sound(entry_ids: [u32], links: [u32], intos: [u32]) -> Bool {
  var arena = Arena.new()
  arena.old.node_count = 2
  arena.nodes.entry_ids.extend([7, entry_ids[0], entry_ids[1]])
  arena.nodes.link_starts.extend([1, 2, 3])
  arena.nodes.links.extend([1, links[0], links[1]])

  fates = [Fate.distinct, :distinct, :dropped, :dropped]
  merges = List.filled_by(intos.size, at => Merge { node: 2 + u32(at), into: intos[at] })
  are_sound(merges, arena, fates, Forwarding.new([0], fates, merges))
}

// Only a bug in an earlier step brings a wrong merge here, so the collector's tests can't.
test merges_are_sound {
  [7, 7], [3, 2], [1, 1] => true
  [7, 7], [3, 1], [1, 1] => true
  [7, 8], [3, 2], [1, 1] => false
  [7, 7], [3, 0], [1, 1] => false
  [7, 7], [3, 2], [1]    => false
  [7, 7], [3, 2], [1, 2] => false
}
