// Guesses the contents of the next object to be added. A right guess saves a hash and a series of
// cache misses, and a wrong one costs a comparison.
//
// A structure that's loaded again tends to add its leaves in the same order. So this finds an
// earlier place in the list of leaves that had the same last two, and follows along from there.

import ./footprint
import ./hashing
import ./pool { Pool }
import ./store { Key }

const most_pairs = 1 << 15

pub type Guesser {
  last_node_entry: u32 = 0,
  next_leaf: Size = 0,    // The position of the leaf that the next one is expected to equal.
  pairs: List<u32> = [],  // Where each pair of entries last ended, by the pair's hash.
} where pairs.size <= most_pairs

// A guess may be wrong, but it's never of an entry that the pool could lose before a collection.
pub spec fn Guesser.fits(self, node_pool: Pool, leaf_count: Int) -> Bool {
  (@last_node_entry == 0 or node_pool.contents(@last_node_entry).state == :shareable)
    and @last_node_entry < node_pool.count()
    and not node_pool.store.is_correction(@last_node_entry)
    and @next_leaf <= (1 << 32) + leaf_count
}

pub fn Guesser.new() -> Guesser { Guesser {} }

pub fn Guesser.memory_in_use(self) -> Int { footprint.word * @pairs.size }

// Returns the entry for a shareable node. Those of a list or a table usually repeat the last one's.
pub inline fn Guesser.share_node(edit self, edit pool: Pool, key: Key) -> u32 {
  proved require pool.count() < 0xffff_ffff
  claim @last_node_entry == result
  claim pool.store.offers(result, key.contents(:shareable))
  claim pool.store.extends(old pool.store) and pool.count() <= old pool.count() + 1

  if not pool.store.holds(@last_node_entry, key) { @last_node_entry = pool.share(key) }

  @last_node_entry
}

// Returns the entry for a shareable leaf, which is about to be pushed onto `leaves`.
pub inline fn Guesser.share_leaf(edit self, edit pool: Pool, leaves: [u32], key: Key) -> u32 {
  proved require pool.count() < 0xffff_ffff
  claim @next_leaf <= max(old @next_leaf + 1, 1 << 32)
  claim pool.store.offers(result, key.contents(:shareable))
  claim pool.store.extends(old pool.store)
    and pool.count() == max(old pool.count(), result + 1)
    and result <= old pool.count()

  position = @next_leaf
  @next_leaf += 1
  if leaves.get(position) is some(guess) and pool.store.holds(guess, key) { return guess }

  @find_place(edit pool, leaves, key)
}

fn Guesser.find_place(edit self, edit pool: Pool, leaves: [u32], key: Key) -> u32 {
  proved require pool.count() < 0xffff_ffff

  known_count = pool.count()
  entry = pool.share(key)
  if entry >= known_count { return entry }

  if @pairs.size < min(known_count, most_pairs) {
    @pairs = List.filled(min(4 * known_count, most_pairs), u32(0))
  }

  hash = hashing.finish(hashing.extend(u64(leaves[leaves.size - 1]), entry))
  position = replace(edit @pairs[(Int(hash) * @pairs.size) >> 32], u32(leaves.size))

  // If the pair is new, there may be an old leaf with this entry, whose position is the same
  // number.
  @next_leaf = 1 + Int(if leaves.get(position) == entry { position } else { entry })
  entry
}
