// What the package needs of a Map, beyond its own methods.

// Frees the spare room of a Map that has lost items, so that it takes what footprint.stet says.
pub fn give_room_back<K: Key + Copy, V: Copy>(edit map: Map<K, V>) {
  claim identical(map.entry_list(), (old map).entry_list())

  // A table that shrinks keeps room for one more item. At these sizes that would double it, so the
  // Map is built again.
  if map.size.is_power_of_two() { map = map.filter((_, _) => true) }
  map.shrink_to_fit()
}
