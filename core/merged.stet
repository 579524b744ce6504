// Records which objects stand for more than one that was added, since those mustn't be reopened.
// Equal contents don't say that: objects that share an entry are still separate until they're
// merged.

import bitset { BitSet }
import ./fates { Fate, each_run }
import ./nodes { position_of }
import ./refinement { Merge }

// The nodes by their numbers, and the leaves by their positions. Unlike what's in `Old`, this is
// never given up.
pub data Merged { nodes: BitSet = BitSet.new(), leaves: BitSet = BitSet.new() }

pub fn Merged.has(self, object: u32) -> Bool {
  @nodes.has(object) or @leaves.has(position_of(object))
}

// A collection makes one leaf of all those that it reached with each entry. This says for each
// entry whether there are any, and records the leaves by the positions that compaction will give
// them.
pub fn Merged.merge_leaves(
  edit self,
  leaves: [u32],
  is_reached: [Bool],
  entry_count: Size,
) -> List<Bool> {
  claim result.size == entry_count and result[0]

  var counts = count_reached(leaves, is_reached, entry_count)
  @leaves.each_in(0, leaves.size, position => {
    if is_reached[position] { counts[leaves[position]] = many }
  })

  counts[0] = 1  // A pool always keeps its first entry.
  end = (counts.find_last(many) else -1) + 1
  var words = List.filled(end.ceil_div(64), u64(0)), position = 0
  for count in counts[..end] {
    if count == many { words[position / 64] |= 1 << (position % 64) }
    position += Int(count > 0)
  }

  @leaves = set_of(words, position)
  counts.map(count => count > 0)
}

const many: u8 = 2
const block_size = 16

// How many of the leaves that were reached have each entry, up to `many`.
simd fn count_reached(leaves: [u32], is_reached: [Bool], entry_count: Size) -> List<u8> {
  claim result.size == entry_count

  var counts = List.filled(entry_count, u8(0))
  for start in 0..leaves.size by block_size {
    block = leaves[start..].first_items(block_size)

    // Where contents repeat, most blocks have nothing to add.
    if block.size == block_size {
      var common_bits = many
      for k in 0..block_size { common_bits &= counts[block[k]] }
      leaves.prefetch(start + 512)
      if common_bits == many { continue }
    }

    for k, entry in block {
      counts[entry] = min(counts[entry] + u8(is_reached[start + k]), many)
    }
  }

  counts
}

// Adds the nodes that others are merged into, and records all by the numbers that compaction will
// give them.
pub fn Merged.merge_nodes(edit self, merges: [Merge], fates: [Fate]) {
  for merge in merges { @nodes.add(merge.into) }

  words = @nodes.key()
  var kept = List.filled(words.size, u64(0)), number = 0
  each_run(fates.first_items(64 * words.size), :distinct, (start, end) => {
    var node = start
    while node < end {
      decreases end - node

      // These nodes' bits are in one word, both before and after.
      count = min(end - node, 64 - max(node % 64, number % 64))
      bits = (words[node / 64] >> (node % 64)) & (u64.max_value() >> (64 - count))
      kept[number / 64] |= bits << (number % 64)
      node += count
      number += count
    }
  })

  @nodes = set_of(kept, number)
}

// The set for that many objects, with no spare room.
fn set_of(take words: List<u64>, object_count: Size) -> BitSet {
  words.truncate(object_count.ceil_div(64))
  words.shrink_to_fit()
  BitSet.of_words(words)
}
