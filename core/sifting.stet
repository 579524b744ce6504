// Two quick forms of refinement, which only look for the nodes that end up in a group of their own.
// Neither merges anything, and a node that they miss is left for refinement.stet to decide.

import hint
import ./arena { Arena }
import ./census { Census }
import ./hashing
import ./fates { Fate, each_run }
import ./nodes { Nodes }

pub fn sift(arena: Arena, edit fates: [Fate]) {
  by_sole_links(arena, edit fates)
  if by_hashes(arena.nodes, edit fates) { by_sole_links(arena, edit fates) }
}

// A node is distinct if no other has its contents, or if no other links to some distinct object
// that it links to. That spreads back along a whole chain in one sweep, since marking numbers each
// node before the next. A loop can need a second sweep.
fn by_sole_links(arena: Arena, edit fates: [Fate]) {
  first = fates.find(:undecided) else return
  nodes = arena.nodes
  leaf_count = u32(arena.leaf_pool.count())

  // These count no further than 2. A leaf's number wraps around to an index just below the nodes'.
  var uses = List.filled(arena.node_pool.count(), u8(0))
  var links_into = List.filled(leaf_count + fates.size, u8(0))
  each_run(fates, :undecided, (start, end) => {
    for entry in nodes.contents[start..end] {
      // A branch is quicker here, where a long list would keep storing to one place.
      if uses[entry] < 2 {
        hint.cold_path()
        uses[entry] += 1
      }
    }

    for link in nodes.links_in(start, end) { count_up(edit links_into[link +% leaf_count]) }
  })

  for _ in 0..2 {
    if not fates[first..].has(:undecided) { return }
    for node in reverse first..fates.size {
      if fates[node] != :undecided { continue }
      is_distinct = nodes.links_of(node).any(
        link => links_into[link +% leaf_count] == 1
          and (link >= fates.size or fates[link] == :distinct)
      )
      if is_distinct or uses[nodes.contents[node]] == 1 { fates[node] = :distinct }
    }
  }
}

inline fn count_up(edit count: u8) { count += u8(count < 2) }

// Each round hashes what can be read from a node by following one more link, so equal nodes always
// have equal hashes. Each round has to single out half as many again, so there are O(log n).
// Returns whether any node was decided.
fn by_hashes(nodes: Nodes, edit fates: [Fate]) -> Bool {
  first = u32(fates.find(:undecided) else return false)
  span = u32(fates.size) - first
  var hashes = List.filled_by(span, offset => {
    node = first + u32(offset)
    if fates[node] == :undecided { nodes.contents[node] } else { ~node }
  })

  undecided = fates[first..].count(fate => fate == :undecided)
  var earlier = copy hashes, census = Census.new(undecided), singles_before = 0
  loop {
    swap(edit hashes, edit earlier)
    census.clear()
    each_run(fates, :undecided, (start, end) => {
      for node in start..end {
        var hash = u64(earlier[node - first])
        for link in nodes.links_of(node) {
          hash =
            hashing.extend(hash, if link -% first < span { earlier[link -% first] } else { link })
        }

        hashes[node - first] = hashing.finish(hash)
      }

      for hash in hashes[start - first..end - first] { census.add(hash) }
    })

    singles = census.single_count()
    if singles == 0 { return false }
    if 2 * singles <= 3 * singles_before or 3 * singles > 2 * undecided { break }
    singles_before = singles
  }

  for offset, hash in hashes {
    if fates[first + offset] == :undecided and census.is_single(hash) {
      fates[first + offset] = :distinct
    }
  }

  true
}
