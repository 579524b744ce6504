// Counts the leaves that marking reached with each entry of their pool, up to `many`. An entry with
// none is dropped, and the leaves of one with many become one leaf.

pub const many: u8 = 2
const block_size = 16

// A pool always keeps its first entry, so that counts as having one leaf.
pub simd fn by_entry(leaves: [u32], is_reached: [Bool], entry_count: Size) -> List<u8> {
  claim result.size == entry_count and result[0] == 1

  var counts = List.filled(entry_count, u8(0))
  for start in 0..leaves.size by block_size {
    block = leaves[start..].first_items(block_size)

    // Where contents repeat, most blocks have nothing to add.
    if block.size == block_size {
      var common_bits = many
      for k in 0..block_size { common_bits &= counts[block[k]] }
      leaves.prefetch(start + 512)
      if common_bits == many { continue }
    }

    for k, entry in block {
      counts[entry] = min(counts[entry] + u8(is_reached[start + k]), many)
    }
  }

  counts[0] = 1
  counts
}
