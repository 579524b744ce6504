// Decides which objects share an entry of a store.
//
// Shareable objects with equal contents usually get one entry as they're added, and always have one
// once a collection has looked for repeats. Any other object has an entry of its own. So the number
// of an object's entry is also its first group in that collection.
//
// A value that's reopened gets a copy of its entry, which is called a correction. Nothing shares
// that until the next collection, even once it's frozen, so it can be reopened again in place.

import ./census { Census }
import ./footprint
import ./hashing { Digest }
import ./measures { Measure }
import ./ranks { rank }
import ./savings { Usage, size_of }
import ./store { Contents, Entry, Key, State, Store, vacant }

// The hash has no secret key, so outside text could be made to collide. Searching only this many
// slots keeps that from taking quadratic time.
const max_probes = 64
const min_slots = 16

pub type Pool {
  pub readonly store: Store,

  // A hash table of the offered entries after `forgotten`, whose size is a power of two. A slot has
  // an entry's distance from there, and the bits that this doesn't need hold those of the hash.
  slots: List<u32>,
  max_slots: Size,
  // The size that the table would have if it had no limit. Distances are kept to half of this, and
  // entries that aren't offered add to those, though they take no slot.
  span: Size = min_slots,
  offered_count: Size = 0,  // How many of the entries after `forgotten` are offered.
  forgotten: u32 = 0,       // This is 0 until those are more than the largest table can hold.
  // The entries that found all their slots taken, which is rare unless they were made to collide.
  crowded: Map<Digest, u32> = Map(),
  may_repeat: Bool = false,  // Whether the table has lacked any offered entry.
  pub readonly has_corrections: Bool = false,
}
  claim @forgotten < 0xffff_ffff and @offered_count <= 1 << 32

  claim @has_corrections or every entry in @store.entries { not entry.is_correction }

  // Each slot of the table is vacant, or has an offered entry.
  claim min_slots <= @slots.size <= 1 << 31 and @slots.size.is_power_of_two()
  claim min_slots <= @max_slots <= 1 << 31 and @max_slots.is_power_of_two()
  claim @slots.size <= @span <= 1 << 34 and @span.is_power_of_two()
  claim every slot in @slots {
    slot == vacant or @store.is_offered(@forgotten + (slot & u32.wrap(@span - 1)))
  }

  claim every _, number in @crowded { @store.is_offered(number) }

pub spec fn Pool.contents(self, entry: Int) -> Contents { @store.contents(entry) }

// The table stays small enough for a cache, since an add can't overlap its miss with the next
// one's.
pub fn Pool.new(max_slots: Size = 1 << 19) -> Pool {
  require min_slots <= max_slots <= 1 << 31, max_slots.is_power_of_two()
  claim result.count() == 1

  Pool { store: Store.new(), slots: List.filled(min_slots, vacant), max_slots }
}

pub fn Pool.count(self) -> Size { @store.count() }

pub fn Pool.memory_in_use(self) -> Int {
  @store.memory_in_use()
    + footprint.word * @slots.size
    + footprint.crowded_item * @crowded.size
    + footprint.of_table(@crowded.size)
}

// Only a writable entry's bytes may be changed.
pub fn Pool.bytes_of(self, entry: u32) -> edit [u8] { @store.bytes_of(entry) }

// Counts that many objects with these contents toward their type's usage.
pub inline fn Pool.tally(self, entry: u32, objects: Int, edit by_type: [Usage]) {
  claim every measure: Measure {
    measure.of_types(by_type)
      == measure.of_types(old by_type) + objects * measure.of_object(@contents(entry))
  }

  Entry { type_index, link_count, .. } = @store.entries[entry]
  by_type[type_index].add(Usage {
    objects,
    bytes: objects * size_of(@bytes_of(entry).size, link_count),
  })
}

// Returns a shareable entry that has these contents, and adds it if the table knows of none.
pub fn Pool.share(edit self, key: Key) -> u32 {
  proved require @count() < 0xffff_ffff
  claim @store.offers(result, key.contents(:shareable))
  claim @store.extends(old @store)
    and @count() == max(old @count(), result + 1)
    and result <= old @count()

  hash = hashing.of_contents(key)
  known = @find(key, hash)
  if known != vacant { return known }

  entry = @store.push(key, :shareable, hash)
  @index(entry)
  entry
}

// Adds an entry for one object that can't be merged.
pub fn Pool.add_own(edit self, key: Key, state: State) -> u32 {
  require state != :shareable
  proved require @count() < 0xffff_ffff
  claim @store.has(result, key.contents(state))
  claim @store.extends(old @store) and result == old @count() and @count() == result + 1

  @store.push(key, state)
}

// Returns a writable entry with the same contents, for one object that has this entry. Others may
// have an offered one too, so that's copied.
pub fn Pool.reopen(edit self, entry: u32) -> u32 {
  proved require vacant < entry < @count()
  spec before = (old self).contents(entry)
  proved require before.state != :shareable or @count() < 0xffff_ffff
  claim @store.has(result, Contents { ..before, state: :writable })
  claim result == if (old @store).is_offered(entry) { old @count() } else { entry }
  claim @count() == max(old @count(), result + 1)
  claim every other in 0..old @count() { other == result or @store.keeps(old @store, other) }

  if not @store.entries[entry].is_offered() {
    @store.set_state(entry, :writable)
    return entry
  }

  Entry { type_index, link_count, .. } = @store.entries[entry]
  bytes = copy @bytes_of(entry)
  correction = @add_own(Key { type_index, link_count, bytes }, :writable)
  @has_corrections = true
  @store.set_correction(correction, true)
  correction
}

// Makes a draft's entry immutable, and returns the entry that the object uses from now on.
pub fn Pool.freeze(edit self, entry: u32, state: State) -> u32 {
  proved require vacant < entry < @count() and @contents(entry).state == :writable
  proved require state != :writable
  claim @store.has(result, Contents { ..(old self).contents(entry), state })
  claim result == entry or (state == :shareable and not @store.is_correction(result))
  claim @count() == old @count() or @count() == entry
  claim entry == @count() or @contents(entry).link_count == (old self).contents(entry).link_count
  claim every other in 0..old @count() {
    other == entry or (other < @count() and @store.keeps(old @store, other))
  }

  is_correction = @store.entries[entry].is_correction
  @store.set_state(entry, :read_only)
  if state != :shareable { return entry }

  hash = hashing.of_contents(@store.key_of(entry))
  known = @find(@store.key_of(entry), hash)
  is_last = entry == @count() - 1

  // A correction is never left behind, since the next reopening would make another.
  if known == vacant or (is_correction and not is_last) {
    @store.make_shareable(entry, hash)
    if not is_correction { @index(entry) }
    return entry
  }

  // The newest draft is usually frozen first. Any other's entry waits for the next collection.
  if is_last { @store.pop() }
  known
}

// Makes the corrections entries like any other, so that a collection can merge them.
pub fn Pool.end_corrections(edit self) {
  claim not @has_corrections and @count() == old @count()
  claim every entry in 0..@count() { @contents(entry) == (old self).contents(entry) }

  if not @has_corrections { return }
  for number in 1..u32(@count()) {
    Entry { hash, state, is_correction, .. } = @store.entries[number]
    if not is_correction { continue }
    @store.set_correction(number, false)
    if state != :shareable or number <= @forgotten { continue }
    if @find(@store.key_of(number), hash) == vacant { @index(number) } else { @may_repeat = true }
  }

  @has_corrections = false
}

// Returns the first entry that's equal to each, or none if no two shareable entries are equal.
pub fn Pool.find_repeats(self) -> List<u32>? {
  proved require not @has_corrections
  claim if result is some(firsts) {
    firsts.size == @count() and every entry in 0..@count() { @can_stand_for(firsts[entry], entry) }
  }

  if not @may_repeat { return none }

  var hashes = Census.new(@count())
  for entry in @store.entries {
    if entry.state == :shareable { hashes.add(entry.hash) }
  }

  var firsts = List.filled_by(@count(), number => u32(number)), seen = Map<Key, u32>()
  var has_repeats = false
  for number, entry in @store.entries {
    invariant every earlier in 0..@count() { @can_stand_for(firsts[earlier], earlier) }
    invariant every key, first in seen { @store.has(first, key.contents(:shareable)) }

    if @store.entries.get(number + 16) is some(later) { hashes.prefetch(later.hash) }
    if entry.state != :shareable or hashes.is_single(entry.hash) { continue }
    key = @store.key_of(u32(number))
    firsts[number] = seen.get_or_insert(key, u32(number))
    has_repeats |= firsts[number] != number
  }

  if has_repeats { firsts } else { none }
}

pub spec fn Pool.can_stand_for(self, first: Int, entry: Int) -> Bool {
  first == entry or (@contents(entry).state == :shareable and @store.has(first, @contents(entry)))
}

// Drops the entries that aren't in use, as `Store.compact` does. No two that are may be equal.
pub fn Pool.compact(edit self, is_used: [Bool]) -> List<u32> {
  proved require is_used.size == @count() and is_used[vacant]
  claim result.size == is_used.size and @count() == rank(is_used, is_used.size)
  claim every entry in 0..is_used.size {
    if is_used[entry] {
      result[entry] == rank(is_used, entry)
        and @contents(result[entry]) == (old self).contents(entry)
    } else {
      result[entry] == vacant
    }
  }

  numbers = @store.compact(is_used)
  if @count() < numbers.size {
    @slots.truncate(min_slots)
    @slots.fill(vacant)
    @crowded = Map()
    (@span, @forgotten, @may_repeat) = (min_slots, 0, false)
    @rebuild_table(@store.entries.count(entry => entry.is_offered()))
  }

  numbers
}

// Frees the spare room. There can be much even if `compact` has nothing to drop, since freezing a
// draft may have removed its entry already.
pub fn Pool.give_room_back(edit self) {
  claim @store == old @store
  claim @memory_in_use() <= (old self).memory_in_use()

  // A table that's just been built has fewer than six slots for each entry.
  if @slots.size > max(min_slots, 6 * @count()) {
    // A smaller one could crowd out so many entries that it took more memory.
    var rebuilt = copy self
    rebuilt.rebuild_table(@offered_count)
    if rebuilt.memory_in_use() < @memory_in_use() { self = rebuilt }
  }

  footprint.fit_table(edit @crowded)
  @store.give_room_back()
}

// Whether each shareable entry has its true hash, and each offered one is what the table finds,
// unless the pool knows that there may be repeats. The first `old_count` never repeat, and the
// table is at most half full. This is for audit.stet.
pub fn Pool.has_true_table(self, old_count: Size) -> Bool {
  var seen = Set<Key>()
  for number, entry in @store.entries {
    if entry.state != :shareable { continue }
    key = @store.key_of(u32(number))
    if entry.hash != hashing.of_contents(key) { return false }
    if entry.is_correction { continue }
    if not @may_repeat and @find(key, entry.hash) != number { return false }

    if number < old_count and seen.has(key) { return false }
    seen.add(key)
  }

  (@may_repeat or @forgotten == 0)
    and (@span == @slots.size or @slots.size == @max_slots)
    and 2 * @offered_count <= @slots.size
    and @offered_count == @store.entries.last_items(max(0, @count() - 1 - @forgotten))
      .count(entry => entry.is_offered())
}

inline fn Pool.find(self, key: Key, hash: u32) -> u32 {
  claim result == vacant or @store.offers(result, key.contents(:shareable))

  (mask, distance_mask) = (@mask(), @distance_mask())
  for probe in 0..max_probes {
    slot = @slots[(hash +% u32(probe)) & mask]
    if slot == vacant { return vacant }
    if (slot ^ hash) > distance_mask { continue }
    number = @forgotten + (slot & distance_mask)
    if @store.holds(number, key) { return number }
  }

  @find_crowded(key)
}

fn Pool.find_crowded(self, key: Key) -> u32 {
  claim result == vacant or @store.offers(result, key.contents(:shareable))

  number = @crowded.get(hashing.digest(key)) else return vacant
  if @store.holds(number, key) { number } else { vacant }
}

inline fn Pool.mask(self) -> u32 { u32.wrap(@slots.size - 1) }
inline fn Pool.distance_mask(self) -> u32 { u32.wrap(@span - 1) }

// Lets `find` see an entry that has just become offered.
fn Pool.index(edit self, entry: u32) {
  proved require @store.is_offered(entry)
  claim @store == old @store
  claim never panics

  if entry <= @forgotten { return }
  if entry - @forgotten > @span / 2 or @offered_count >= @max_slots / 2 {
    @rebuild_table(@offered_count + 1)
  } else {
    @offered_count += 1
    @place(entry)
  }
}

// The count is of the offered entries after `forgotten`, whether or not the table has them yet.
fn Pool.rebuild_table(edit self, offered_count: Size) {
  claim @store == old @store
  claim never panics

  var size = min_slots
  while size < min(3 * @count(), @max_slots) {
    invariant min_slots <= size <= @max_slots and size.is_power_of_two()

    size *= 2
  }

  // If there are too many for it, the table starts again from the newest entries.
  is_full = offered_count > @max_slots / 2
  forgotten = if is_full { u32(max(0, @count() - @max_slots / 8)) } else { @forgotten }
  var span = if is_full { max(size, @span) } else { size }
  while span < 3 * (@count() - forgotten) {
    invariant size <= span <= 1 << 34 and span.is_power_of_two()

    span *= 2
  }

  @slots.clear()
  @slots.grow_to(size, vacant)
  @slots.shrink_to_fit()
  @crowded = Map()
  (@span, @offered_count, @forgotten) = (span, 0, forgotten)
  @may_repeat |= @forgotten > 0
  for number in @forgotten + 1..@count() {
    if not @store.entries[number].is_offered() { continue }
    @offered_count += 1
    @place(u32(number))
  }
}

inline fn Pool.place(edit self, number: u32) {
  proved require @store.is_offered(number) and 0 < number - @forgotten < @span
  claim @slots.size == old @slots.size
  claim never panics

  hash = @store.entries[number].hash
  (mask, distance_mask) = (@mask(), @distance_mask())
  for probe in 0..max_probes {
    edit slot = @slots[(hash +% u32(probe)) & mask]
    if slot == vacant {
      proof keeps_distance(hash, distance_mask, number - @forgotten)
      slot = (hash & ~distance_mask) | (number - @forgotten)
      return
    }
  }

  @place_crowded(number)
}

fn Pool.place_crowded(edit self, number: u32) {
  proved require @store.is_offered(number)
  claim never panics

  digest = hashing.digest(@store.key_of(number))
  if @crowded.put(digest, number) is not none { @may_repeat = true }
}

proof fn keeps_distance(hash: u32, mask: u32, distance: u32) {
  require (u64(mask) + 1).is_power_of_two(), distance <= mask
  claim (((hash & ~mask) | distance) & mask) == distance by bits
}
