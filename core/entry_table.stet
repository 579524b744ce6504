// A hash table that finds the offered entry of a store that has given contents.
//
// An entry takes the first vacant slot from where its fast hash points. Outside text could be made
// to collide there, so only a few slots are tried, and an entry that finds them all taken is kept
// by its digest instead. That way no choice of contents makes a search slow, or an entry lost.
//
// A table stays small enough for a cache, since an add can't overlap its miss with the next one's.
// Once it's full it forgets its older entries, and any repeats of those wait for a collection.

import ./footprint
import ./hashing { Digest }
import ./maps
import ./store { Key, Store, vacant }

pub const max_probes = 64
pub const min_slots = 16

pub type EntryTable {
  pub readonly max_slots: Size,

  // The table has the offered entries after this one, which is 0 until it has been full.
  forgotten: u32 = 0,
  offered_count: Size = 0,

  // A slot has an entry's distance from `forgotten`, and its other bits are those of the hash.
  slots: List<u32>,
  crowded: Map<Digest, u32> = Map(),  // The entries that found no slot.

  // The number of slots that the table would have if it had no limit. Distances are kept to half of
  // this, and entries that aren't offered add to those, though they take no slot.
  span: Size = min_slots,

  pub readonly may_repeat: Bool = false,  // Whether the table has lacked any offered entry.
}
  claim @forgotten < 0xffff_ffff and @offered_count <= 1 << 32
  claim min_slots <= @slots.size <= 1 << 31 and @slots.size.is_power_of_two()
  claim min_slots <= @max_slots <= 1 << 31 and @max_slots.is_power_of_two()
  claim @slots.size <= @span <= 1 << 34 and @span.is_power_of_two()

// Whether the table has only entries that the store offers.
pub spec fn EntryTable.fits(self, store: Store) -> Bool {
  (every slot in @slots {
    slot == vacant or store.is_offered(@forgotten + (slot & u32.wrap(@span - 1)))
  }) and every _, number in @crowded { store.is_offered(number) }
}

pub fn EntryTable.new(max_slots: Size) -> EntryTable {
  require min_slots <= max_slots <= 1 << 31, max_slots.is_power_of_two()

  EntryTable { max_slots, slots: List.filled(min_slots, vacant) }
}

// A table that starts afresh, for a store whose offered entries all differ.
pub fn EntryTable.of(store: Store, max_slots: Size) -> EntryTable {
  require min_slots <= max_slots <= 1 << 31, max_slots.is_power_of_two()
  claim result.fits(store)

  EntryTable.new(max_slots).rebuilt(store, store.entries.count(entry => entry.is_offered()))
}

pub fn EntryTable.memory_in_use(self) -> Int {
  footprint.word * @slots.size
    + footprint.crowded_item * @crowded.size
    + footprint.of_table(@crowded.size)
}

// Returns `vacant` if the table has no entry with these contents.
pub inline fn EntryTable.find(self, store: Store, key: Key, hash: u32) -> u32 {
  proved require @fits(store)
  claim result == vacant or store.offers(result, key.contents(:shareable))

  (mask, distance_mask) = (@mask(), @distance_mask())
  for probe in 0..max_probes {
    slot = @slots[(hash +% u32(probe)) & mask]
    if slot == vacant { return vacant }
    if (slot ^ hash) > distance_mask { continue }
    number = @forgotten + (slot & distance_mask)
    if store.holds(number, key) { return number }
  }

  @find_crowded(store, key)
}

fn EntryTable.find_crowded(self, store: Store, key: Key) -> u32 {
  proved require @fits(store)
  claim result == vacant or store.offers(result, key.contents(:shareable))

  number = @crowded.get(hashing.digest(key)) else return vacant
  if store.holds(number, key) { number } else { vacant }
}

// Adds an entry that has just become offered, and whose contents `find` didn't find.
pub inline fn EntryTable.add(edit self, store: Store, entry: u32) {
  proved require @fits(store) and store.is_offered(entry)
  claim @fits(store)
  claim never panics

  if entry <= @forgotten { return }
  if entry - @forgotten > @span / 2 or @offered_count >= @max_slots / 2 {
    self = @rebuilt(store, @offered_count + 1)
  } else {
    @offered_count += 1
    @place(store, entry)
  }
}

// The same, for one whose contents the table may have already.
pub fn EntryTable.add_unless_repeat(edit self, store: Store, entry: u32) {
  proved require @fits(store) and store.is_offered(entry)
  claim @fits(store)

  if entry <= @forgotten { return }
  if @find(store, store.key_of(entry), store.entries[entry].hash) == vacant {
    @add(store, entry)
  } else {
    @may_repeat = true
  }
}

// Frees the spare room, of which there's much if the store has lost many entries.
pub fn EntryTable.give_room_back(edit self, store: Store) {
  proved require @fits(store)
  claim @fits(store) and @memory_in_use() <= (old self).memory_in_use()

  // A table that's just been built has fewer than six slots for each entry.
  if @slots.size > max(min_slots, 6 * store.count()) {
    // A smaller one could crowd out so many entries that it took more memory.
    smaller = @rebuilt(store, @offered_count)
    if smaller.memory_in_use() < @memory_in_use() { self = smaller }
  }

  maps.give_room_back(edit @crowded)
}

// Returns a new table, of the size that suits the store. The count is of the offered entries after
// `forgotten`, whether or not this table has them.
fn EntryTable.rebuilt(self, store: Store, offered_count: Size) -> EntryTable {
  claim result.fits(store)
  claim never panics

  var size = min_slots
  while size < min(3 * store.count(), @max_slots) {
    invariant min_slots <= size <= @max_slots and size.is_power_of_two()

    size *= 2
  }

  // If there are too many for it, the table starts again from the newest entries.
  is_full = offered_count > @max_slots / 2
  forgotten = if is_full { u32(max(0, store.count() - @max_slots / 8)) } else { @forgotten }
  var span = if is_full { max(size, @span) } else { size }
  while span < 3 * (store.count() - forgotten) {
    invariant size <= span <= 1 << 34 and span.is_power_of_two()

    span *= 2
  }

  var rebuilt = EntryTable {
    max_slots: @max_slots,
    forgotten,
    slots: List.filled(size, vacant),
    span,
    may_repeat: @may_repeat or forgotten > 0,
  }

  for number in forgotten + 1..store.count() {
    if not store.entries[number].is_offered() { continue }
    rebuilt.offered_count += 1
    rebuilt.place(store, u32(number))
  }

  rebuilt
}

inline fn EntryTable.place(edit self, store: Store, number: u32) {
  proved require @fits(store) and store.is_offered(number) and 0 < number - @forgotten < @span
  claim @fits(store) and @slots.size == old @slots.size
  claim never panics

  hash = store.entries[number].hash
  (mask, distance_mask) = (@mask(), @distance_mask())
  for probe in 0..max_probes {
    edit slot = @slots[(hash +% u32(probe)) & mask]
    if slot == vacant {
      proof keeps_distance(hash, distance_mask, number - @forgotten)
      slot = (hash & ~distance_mask) | (number - @forgotten)
      return
    }
  }

  @place_crowded(store, number)
}

fn EntryTable.place_crowded(edit self, store: Store, number: u32) {
  proved require @fits(store) and store.is_offered(number)
  claim @fits(store)
  claim never panics

  digest = hashing.digest(store.key_of(number))
  if @crowded.put(digest, number) is not none { @may_repeat = true }
}

inline fn EntryTable.mask(self) -> u32 { u32.wrap(@slots.size - 1) }
inline fn EntryTable.distance_mask(self) -> u32 { u32.wrap(@span - 1) }

proof fn keeps_distance(hash: u32, mask: u32, distance: u32) {
  require (u64(mask) + 1).is_power_of_two(), distance <= mask
  claim (((hash & ~mask) | distance) & mask) == distance by bits
}

// Whether the table is at most half full, and what it says of itself is true. This is for
// audit.stet.
pub fn EntryTable.has_true_counts(self, store: Store) -> Bool {
  remembered = store.entries.last_items(max(0, store.count() - 1 - @forgotten))
  (@may_repeat or @forgotten == 0)
    and (@span == @slots.size or @slots.size == @max_slots)
    and 2 * @offered_count <= @slots.size
    and @offered_count == remembered.count(entry => entry.is_offered())
}
