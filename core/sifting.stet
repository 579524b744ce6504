// Two quick forms of refinement, which only look for the nodes that end up in a group of their own.
// Neither merges anything, and a node that they miss is left for refinement.stet to decide.

import ./arena { Arena }
import ./by_object { ByObject }
import ./census { Census }
import ./fates { Fate, each_run, keeps_decided }
import ./hashing
import ./nodes { Nodes }

pub fn sift(arena: Arena, edit fates: [Fate]) {
  claim only_singles_out(old fates, fates)

  by_sole_links(arena, edit fates)
  if by_hashes(arena.nodes, edit fates) { by_sole_links(arena, edit fates) }
}

pub spec fn only_singles_out(before: [Fate], after: [Fate]) -> Bool {
  keeps_decided(before, after)
    and every node in 0..before.size { after[node] != :dropped or before[node] == :dropped }
}

// A node is distinct if no other has its contents, or if no other links to some distinct object
// that it links to. That spreads back along a whole chain in one sweep, since marking numbers each
// node before the next. A loop can need a second sweep.
simd fn by_sole_links(arena: Arena, edit fates: [Fate]) {
  claim only_singles_out(old fates, fates)

  first = fates.find(:undecided) else return
  nodes = arena.nodes
  counts = Counts.new(arena, fates)
  for _ in 0..2 {
    if not fates[first..].has(:undecided) { return }
    var end = fates.size, has_decided = false
    while end > first {
      start = max(first, end - block_size)
      if end < fates.size
          and fates[end] == :distinct
          and is_list(nodes, start, end)
          and are_all(fates[start..end], :undecided)
          and are_all(counts.links_into.of_nodes()[start + 1..end + 1], 1) {
        fates[start..end].fill(:distinct)
        has_decided = true
      } else {
        for node in reverse start..end {
          if fates[node] != :undecided { continue }
          is_distinct = nodes.links_of(node).any(
            link => counts.links_into.at(link) == 1
              and (link >= fates.size or fates[link] == :distinct)
          )
          if is_distinct or counts.uses[nodes.entry_ids[node]] == 1 {
            fates[node] = :distinct
            has_decided = true
          }
        }
      }

      end = start
    }

    if not has_decided { return }
  }
}

// How many undecided nodes have each entry, and how many of their links go to each object, up to 2.
type Counts { uses: List<u8>, links_into: ByObject<u8> }

simd fn Counts.new(arena: Arena, fates: [Fate]) -> Counts {
  nodes = arena.nodes
  var uses = List.filled(arena.node_pool.count(), u8(0))
  var links_into = ByObject.filled(arena.leaf_pool.count(), fates.size, u8(0))
  each_run(fates, :undecided, (run_start, run_end) => {
    for entry in nodes.entry_ids[run_start..run_end] {
      // A branch is quicker here, where a long list would keep storing to one place.
      if uses[entry] < 2 { uses[entry] += 1 }
    }

    for start in run_start..run_end by block_size {
      end = min(start + block_size, run_end)
      if is_list(nodes, start, end) {
        for edit count in links_into.of_nodes()[start + 1..end + 1] { count_up(edit count) }
      } else {
        for link in nodes.links_in(start, end) { count_up(edit links_into.at(link)) }
      }
    }
  })

  Counts { uses, links_into }
}

inline fn count_up(edit count: u8) { count = min(count, 1) + 1 }

// Vector code can deal with this many nodes of a list at once.
const block_size = 32

// Whether the nodes are a whole block, and each has one link, which is to the next node.
inline fn is_list(nodes: Nodes, start: Int, end: Int) -> Bool {
  links = nodes.links_in(start, end)
  if end - start != block_size or links.size != block_size or end >= nodes.count() { return false }
  var differences: u32 = 0
  for k in 0..block_size { differences |= links[k] ^ (u32.wrap(start) +% u32(k + 1)) }
  differences == 0
}

inline fn are_all<T: Equal + Plain>(items: [T], wanted: T) -> Bool {
  require items.size == block_size
  claim result == items.all(item => item == wanted)

  var others: u8 = 0
  for k in 0..block_size { others |= u8(items[k] != wanted) }

  others == 0
}

// Each round hashes what can be read from a node by following one more link, so equal nodes always
// have equal hashes. Each round has to single out half as many again, so there are O(log n).
// Returns whether any node was decided.
fn by_hashes(nodes: Nodes, edit fates: [Fate]) -> Bool {
  claim only_singles_out(old fates, fates)

  first = u32(fates.find(:undecided) else return false)
  span = u32(fates.size) - first
  var hashes = List.filled_by(span, offset => {
    node = first + u32(offset)
    if fates[node] == :undecided { nodes.entry_ids[node] } else { ~node }
  })

  undecided = fates[first..].count(fate => fate == :undecided)
  var earlier = copy hashes, census = Census.new(undecided), singles_before = 0
  loop {
    swap(edit hashes, edit earlier)
    census.clear()
    each_run(fates, :undecided, (start, end) => {
      for node in start..end {
        var hash = u64(earlier[node - first])
        for link in nodes.links_of(node) {
          hash =
            hashing.extend(hash, if link -% first < span { earlier[link -% first] } else { link })
        }

        hashes[node - first] = hashing.finish(hash)
      }

      for hash in hashes[start - first..end - first] { census.add(hash) }
    })

    singles = census.single_count()
    if singles == 0 { return false }
    if 2 * singles <= 3 * singles_before or 3 * singles > 2 * undecided { break }
    singles_before = singles
  }

  for offset, hash in hashes {
    if fates[first + offset] == :undecided and census.is_single(hash) {
      fates[first + offset] = :distinct
    }
  }

  true
}
