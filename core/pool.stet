// Decides which objects share an entry of a store.
//
// Shareable objects with equal contents usually get one entry as they're added, and always have one
// once a collection has looked for repeats. Any other object has an entry of its own. So the number
// of an object's entry is also its first group in that collection.
//
// A value that's reopened gets a copy of its entry, which is called a correction. Nothing shares
// that until the next collection, even once it's frozen, so it can be reopened again in place.

import ./census { Census }
import ./entry_table { EntryTable, min_slots }
import ./hashing
import ./measures { Measure }
import ./ranks { rank }
import ./savings { Usage, size_of }
import ./store { Contents, Entry, Key, State, Store, vacant }

pub type Pool {
  pub readonly store: Store,
  offered: EntryTable,
  pub readonly has_corrections: Bool = false,
}
  claim @offered.fits(@store)
  claim @has_corrections or every entry in @store.entries { not entry.is_correction }

pub spec fn Pool.contents(self, entry: Int) -> Contents { @store.contents(entry) }

// Only a test needs a smaller table.
pub fn Pool.new(max_slots: Size = 1 << 19) -> Pool {
  require min_slots <= max_slots <= 1 << 31, max_slots.is_power_of_two()
  claim result.count() == 1

  Pool { store: Store.new(), offered: EntryTable.new(max_slots) }
}

pub fn Pool.count(self) -> Size { @store.count() }

pub fn Pool.memory_in_use(self) -> Int { @store.memory_in_use() + @offered.memory_in_use() }

// Only a writable entry's bytes may be changed.
pub fn Pool.bytes_of(self, entry: u32) -> edit [u8] { @store.bytes_of(entry) }

// Counts that many objects with these contents toward their type's usage.
pub inline fn Pool.tally(self, entry: u32, objects: Int, edit by_type: [Usage]) {
  claim every measure: Measure {
    measure.of_types(by_type)
      == measure.of_types(old by_type) + objects * measure.of_object(@contents(entry))
  }

  Entry { type_index, link_count, .. } = @store.entries[entry]
  by_type[type_index].add(Usage {
    objects,
    bytes: objects * size_of(@bytes_of(entry).size, link_count),
  })
}

// Returns a shareable entry that has these contents, and adds it if the table knows of none.
pub fn Pool.share(edit self, key: Key) -> u32 {
  proved require @count() < 0xffff_ffff
  claim @store.offers(result, key.contents(:shareable))
  claim @store.extends(old @store)
    and @count() == max(old @count(), result + 1)
    and result <= old @count()

  hash = hashing.of_contents(key)
  known = @offered.find(@store, key, hash)
  if known != vacant { return known }

  entry = @store.push(key, :shareable, hash)
  @offered.add(@store, entry)
  entry
}

// Adds an entry for one object that can't be merged.
pub fn Pool.add_own(edit self, key: Key, state: State) -> u32 {
  require state != :shareable
  proved require @count() < 0xffff_ffff
  claim @store.has(result, key.contents(state))
  claim @store.extends(old @store) and result == old @count() and @count() == result + 1

  @store.push(key, state)
}

// Returns a writable entry with the same contents, for one object that has this entry. Others may
// have an offered one too, so that's copied.
pub fn Pool.reopen(edit self, entry: u32) -> u32 {
  proved require vacant < entry < @count()
  spec before = (old self).contents(entry)
  proved require before.state != :shareable or @count() < 0xffff_ffff
  claim @store.has(result, Contents { ..before, state: :writable })
  claim result == if (old @store).is_offered(entry) { old @count() } else { entry }
  claim @count() == max(old @count(), result + 1)
  claim every other in 0..old @count() { other == result or @store.keeps(old @store, other) }

  if not @store.entries[entry].is_offered() {
    @store.set_state(entry, :writable)
    return entry
  }

  Entry { type_index, link_count, .. } = @store.entries[entry]
  bytes = copy @bytes_of(entry)
  correction = @add_own(Key { type_index, link_count, bytes }, :writable)
  @has_corrections = true
  @store.set_correction(correction, true)
  correction
}

// Makes a draft's entry immutable, and returns the entry that the object uses from now on.
pub fn Pool.freeze(edit self, entry: u32, state: State) -> u32 {
  proved require vacant < entry < @count() and @contents(entry).state == :writable
  proved require state != :writable
  claim @store.has(result, Contents { ..(old self).contents(entry), state })
  claim result == entry or (state == :shareable and not @store.is_correction(result))
  claim @count() == old @count() or @count() == entry
  claim entry == @count() or @contents(entry).link_count == (old self).contents(entry).link_count
  claim every other in 0..old @count() {
    other == entry or (other < @count() and @store.keeps(old @store, other))
  }

  if state == :read_only {
    @store.set_state(entry, :read_only)
    return entry
  }

  key = @store.key_of(entry)
  hash = hashing.of_contents(key)
  equal = @offered.find(@store, key, hash)
  is_correction = @store.entries[entry].is_correction
  if equal == vacant {
    // These contents are new, so the draft keeps its entry.
    @store.make_shareable(entry, hash)
    if not is_correction { @offered.add(@store, entry) }
    entry
  } else if entry == @count() - 1 {
    // The newest draft is usually frozen first, and its entry can go at once.
    @store.pop()
    equal
  } else if is_correction {
    // A correction is never left behind, since the next reopening would make another.
    @store.make_shareable(entry, hash)
    entry
  } else {
    // Nothing uses the draft's entry any more, and the next collection drops it.
    equal
  }
}

// Makes the corrections entries like any other, so that a collection can merge them.
pub fn Pool.end_corrections(edit self) {
  claim not @has_corrections and @count() == old @count()
  claim every entry in 0..@count() { @contents(entry) == (old self).contents(entry) }

  if not @has_corrections { return }
  for number in 1..u32(@count()) {
    Entry { state, is_correction, .. } = @store.entries[number]
    if not is_correction { continue }
    @store.set_correction(number, false)
    if state == :shareable { @offered.add_unless_repeat(@store, number) }
  }

  @has_corrections = false
}

// Returns the first entry that's equal to each, or none if no two shareable entries are equal.
pub fn Pool.find_repeats(self) -> List<u32>? {
  proved require not @has_corrections
  claim if result is some(firsts) {
    firsts.size == @count() and every entry in 0..@count() { @can_stand_for(firsts[entry], entry) }
  }

  if not @offered.may_repeat { return none }

  var hashes = Census.new(@count())
  for entry in @store.entries {
    if entry.state == :shareable { hashes.add(entry.hash) }
  }

  var firsts = List.filled_by(@count(), number => u32(number)), seen = Map<Key, u32>()
  var has_repeats = false
  for number, entry in @store.entries {
    invariant every earlier in 0..@count() { @can_stand_for(firsts[earlier], earlier) }
    invariant every key, first in seen { @store.has(first, key.contents(:shareable)) }

    if @store.entries.get(number + 16) is some(later) { hashes.prefetch(later.hash) }
    if entry.state != :shareable or hashes.is_single(entry.hash) { continue }
    key = @store.key_of(u32(number))
    firsts[number] = seen.get_or_insert(key, u32(number))
    has_repeats |= firsts[number] != number
  }

  if has_repeats { firsts } else { none }
}

pub spec fn Pool.can_stand_for(self, first: Int, entry: Int) -> Bool {
  first == entry or (@contents(entry).state == :shareable and @store.has(first, @contents(entry)))
}

// Drops the entries that aren't in use, as `Store.compact` does. No two that are may be equal.
pub fn Pool.compact(edit self, is_used: [Bool]) -> List<u32> {
  proved require is_used.size == @count() and is_used[vacant]
  claim result.size == is_used.size and @count() == rank(is_used, is_used.size)
  claim every entry in 0..is_used.size {
    if is_used[entry] {
      result[entry] == rank(is_used, entry)
        and @contents(result[entry]) == (old self).contents(entry)
    } else {
      result[entry] == vacant
    }
  }

  numbers = @store.compact(is_used)
  if @store.count() < numbers.size { @offered = EntryTable.of(@store, @offered.max_slots) }
  numbers
}

// Frees the spare room. There can be much even if `compact` has nothing to drop, since freezing a
// draft may have removed its entry already.
pub fn Pool.give_room_back(edit self) {
  claim @store == old @store
  claim @memory_in_use() <= (old self).memory_in_use()

  @offered.give_room_back(@store)
  @store.give_room_back()
}

// Whether each shareable entry has its true hash, and each offered one is what the table finds,
// unless that knows that there may be repeats. The first `old_count` never repeat. This is for
// audit.stet.
pub fn Pool.has_true_table(self, old_count: Size) -> Bool {
  var seen = Set<Key>()
  for number, entry in @store.entries {
    if entry.state != :shareable { continue }
    key = @store.key_of(u32(number))
    if entry.hash != hashing.of_contents(key) { return false }
    if entry.is_correction { continue }
    if not @offered.may_repeat and @offered.find(@store, key, entry.hash) != number { return false }
    if number < old_count and seen.has(key) { return false }
    seen.add(key)
  }

  @offered.has_true_counts(@store)
}
