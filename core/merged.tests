import random
import ./leaf_counts
import ./nodes { leaf_at }

test "the nodes that are kept keep their bits, across any words" (seed: u64) {
  var rng = random.new(seed), fates = List<Fate>(), merged = Merged {}
  for _ in 0..rng.below(8) {
    fates.grow_by(
      [1, 63, 64, rng.below(200)][rng.below(4)],
      [Fate.dropped, :distinct][rng.below(2)],
    )
  }

  rarity = rng.between(1, 100)
  var merges = List<Merge>(), expected = List<Bool>()
  for node, fate in fates {
    (was_merged, is_now) = (rng.below(rarity) == 0, rng.below(2 * rarity) == 0)
    if was_merged { merged.nodes.add(node) }
    if fate == :dropped { continue }
    if is_now {
      merges.push(Merge { node: u32(fates.size), into: u32(node) })
    }

    expected.push(was_merged or is_now)
  }

  merged.note_merges(merges, fates)
  expect List.filled_by(expected.size, node => merged.has(u32(node))) == expected
  expect merged.nodes.count() == expected.count(is_merged => is_merged)
}

test "a leaf is merged if it was, or if another with its entry was reached too" (seed: u64) {
  var rng = random.new(seed), merged = Merged {}
  (entry_count, variety) = (rng.between(2, 200), rng.between(1, 4))
  var leaves: List<u32> = [0], is_reached: List<Bool> = [false]
  var stands_for = List.filled(entry_count, 0)
  for position in 1..rng.below(400) {
    // The first few entries are the commonest, so that whole blocks of leaves are skipped.
    entry =
      1 + rng.below(if rng.below(variety * variety) == 0 { 1000 } else { 2 }) % (entry_count - 1)
    was_merged = rng.below(20) == 0
    if was_merged { merged.leaves.add(position) }
    leaves.push(u32(entry))
    is_reached.push(rng.below(4) > 0)
    if is_reached[position] {
      stands_for[entry] += if was_merged { 2 } else { 1 }
    }
  }

  stands_for[0] = 1
  counts = leaf_counts.by_entry(leaves, is_reached, entry_count)
  expect counts.map(count => count > 0) == stands_for.map(count => count > 0)

  merged.note_leaves(leaves, is_reached, counts)
  kept = stands_for.filter(count => count > 0)
  for position, count in kept { expect merged.has(leaf_at(u32(position))) == (count > 1) }

  expect merged.leaves.count() == kept.count(count => count > 1)
}
