// Records which objects stand for more than one that was added, since those mustn't be reopened.
// Equal contents don't say that: objects that share an entry are still separate until they're
// merged.
//
// A collection merges objects in three ways, and calls one method here for each:
// - Marking leaves out the exact copies of a cluster (`note_copies`).
// - The leaves that were reached with one entry become one leaf (`note_leaves`).
// - The later steps list the other nodes to merge (`note_merges`).

import bitset { BitSet }
import ./clusters { Cluster }
import ./copying
import ./fates { Fate, each_run }
import ./leaf_counts { many }
import ./nodes { Nodes, position_of }
import ./refinement { Merge }

// The nodes by their numbers, and the leaves by their positions. Unlike what's in `Old`, this is
// never given up.
pub data Merged { nodes: BitSet = BitSet.new(), leaves: BitSet = BitSet.new() }

pub fn Merged.has(self, object: u32) -> Bool {
  @nodes.has(object) or @leaves.has(position_of(object))
}

// Adds the nodes of the clusters that had copies, and records all by the numbers that marking gives
// them. Call this before the copies are put in place.
pub fn Merged.note_copies(edit self, nodes: Nodes, old_count: Size, repeated: [Cluster]) {
  // Those that earlier collections merged are all old, and keep their numbers, unless every object
  // has been made young again.
  if old_count == 1 {
    earlier = replace(edit @nodes, BitSet.new())
    earlier.each_in(0, nodes.count(), node => {
      if copying.new_number(nodes, u32(node)) is some(number) { @nodes.add(number) }
    })
  }

  for cluster in repeated {
    _ = @nodes.add_range(cluster.first, cluster.first + cluster.size)
  }
}

// Adds the leaves that others will be merged into, and records all by the positions that compaction
// will give them.
pub fn Merged.note_leaves(edit self, leaves: [u32], is_reached: [Bool], take counts: List<u8>) {
  // A leaf that was merged before stands for many by itself.
  @leaves.each_in(0, leaves.size, position => {
    if is_reached[position] { counts[leaves[position]] = many }
  })

  end = (counts.find_last(many) else -1) + 1
  var words = List.filled(end.ceil_div(64), u64(0)), position = 0
  for count in counts[..end] {
    if count == many { words[position / 64] |= 1 << (position % 64) }
    position += Int(count > 0)
  }

  @leaves = set_of(words, position)
}

// Adds the nodes that others are merged into, and records all by the numbers that compaction will
// give them.
pub fn Merged.note_merges(edit self, merges: [Merge], fates: [Fate]) {
  for merge in merges { @nodes.add(merge.into) }

  words = @nodes.key()
  var kept = List.filled(words.size, u64(0)), number = 0
  each_run(fates.first_items(64 * words.size), :distinct, (start, end) => {
    var node = start
    while node < end {
      decreases end - node

      // These nodes' bits are in one word, both before and after.
      count = min(end - node, 64 - max(node % 64, number % 64))
      bits = (words[node / 64] >> (node % 64)) & (u64.max_value() >> (64 - count))
      kept[number / 64] |= bits << (number % 64)
      node += count
      number += count
    }
  })

  @nodes = set_of(kept, number)
}

// The set for that many objects, with no spare room.
fn set_of(take words: List<u64>, object_count: Size) -> BitSet {
  words.truncate(object_count.ceil_div(64))
  words.shrink_to_fit()
  BitSet.of_words(words)
}
