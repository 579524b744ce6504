// Stores contents, which are all that can be read from an object without following a link.
//
// Shareable objects with equal contents use one entry, and any other object has an entry of its
// own. So the number of an object's entry is also its first group in a collection.

import hint
import ./hashing
import ./savings { Usage, size_of }

// Only a shareable object can be merged. A read-only one is immutable too, but its identity
// matters.
pub type State = shareable | read_only | writable

// An entry's bytes start where those of the entry before it end.
pub data Entry { type_index: u32, link_count: u32, hash: u32, state: State, bytes_end: Size }

// Entry 0 is never shared, so its number can mean that there's no entry.
const vacant: u32 = 0

// The hash has no secret key, so outside text could be made to collide. Searching only this many
// slots keeps that from taking quadratic time.
const max_probes = 32
const min_slots = 16

type Key { type_index: u32, link_count: u32, bytes: List<u8> }

pub type Pool {
  pub readonly entries: List<Entry>,
  bytes: List<u8>,

  // A hash table of the shareable entries, whose size is a power of two that's larger than any of
  // their numbers. The bits of a slot that its number doesn't need hold those of the hash.
  slots: List<u32>,
  crowded_out: Map<Key, u32>,  // The shareable entries that found no vacant slot.
  shareable_count: Size,
} where entries.size > vacant

pub fn Pool.new() -> Pool {
  Pool {
    entries: [Entry { type_index: 0, link_count: 0, hash: 0, state: :read_only, bytes_end: 0 }],
    bytes: [],
    slots: List.filled(min_slots, vacant),
    crowded_out: Map(),
    shareable_count: 0,
  }
}

pub fn Pool.count(self) -> Size { @entries.size }

// Only a writable entry's bytes may be changed.
pub fn Pool.bytes_of(self, entry: u32) -> edit [u8] {
  @bytes[@entries[Int(entry) - 1].bytes_end..@entries[entry].bytes_end]
}

// Counts that many objects with these contents toward their type's usage.
pub inline fn Pool.tally(self, entry: u32, objects: Int, edit by_type: [Usage]) {
  Entry { type_index, link_count, .. } = @entries[entry]
  by_type[type_index].add(Usage {
    objects,
    bytes: objects * size_of(@bytes_of(entry).size, link_count),
  })
}

// Starts to load the end of an entry's bytes, which is all of a short text.
pub inline fn Pool.prefetch_bytes(self, entry: u32) {
  end = @entries[entry].bytes_end
  @bytes.prefetch(end - 1)
  @bytes.prefetch(end - 48)
}

// Returns the shareable entry that has these contents, and adds it if there's none.
pub fn Pool.share(edit self, type_index: u32, bytes: [u8], link_count: u32) -> u32 {
  hint.no_inline()
  hash = hashing.of_contents(type_index, link_count, bytes)
  known = @find(type_index, link_count, bytes, hash)
  if known != vacant { return known }

  entry = @push(type_index, :shareable, bytes, link_count, hash)
  @index(entry)
  entry
}

// Adds an entry for one object that can't be merged.
pub fn Pool.add_own(edit self, type_index: u32, state: State, bytes: [u8], link_count: u32) -> u32 {
  require state != :shareable

  @push(type_index, state, bytes, link_count, 0)
}

// Makes a draft's entry immutable, and returns the entry that the object uses from now on.
pub fn Pool.freeze(edit self, entry: u32, state: State) -> u32 {
  Entry { type_index, link_count, .. } = @entries[entry]
  @entries[entry].state = :read_only
  if state != :shareable { return entry }

  hash = hashing.of_contents(type_index, link_count, @bytes_of(entry))
  known = @find(type_index, link_count, @bytes_of(entry), hash)
  if known == vacant {
    @entries[entry].state = :shareable
    @entries[entry].hash = hash
    @index(entry)
    return entry
  }

  // The newest draft is usually frozen first. Any other's entry waits for the next collection.
  if entry == @count() - 1 {
    @entries.pop()
    @bytes.truncate(@entries[Int(entry) - 1].bytes_end)
  }

  known
}

// Drops the entries that aren't in use, and returns the new number of each that is.
pub fn Pool.compact(edit self, is_used: fn(Int) -> Bool) -> List<u32> {
  var numbers = List.filled(@count(), vacant), kept = 1, start = 0, bytes_end = 0
  @shareable_count = 0
  for number in 1..@count() {
    entry = @entries[number]
    if is_used(number) {
      @bytes.copy_items(start, bytes_end, entry.bytes_end - start)
      bytes_end += entry.bytes_end - start
      @entries[kept] = Entry { ..entry, bytes_end }
      @shareable_count += Int(entry.state == :shareable)
      numbers[number] = u32(kept)
      kept += 1
    }

    start = entry.bytes_end
  }

  if kept < @count() {
    @entries.truncate(kept)
    @bytes.truncate(bytes_end)
    @rebuild_table()
  }

  @entries.shrink_to_fit()
  @bytes.shrink_to_fit()
  numbers
}

inline fn Pool.find(self, type_index: u32, link_count: u32, bytes: [u8], hash: u32) -> u32 {
  mask = @mask()
  for probe in 0..max_probes {
    slot = @slots[(hash +% u32(probe)) & mask]
    if slot == vacant { return vacant }
    if (slot ^ hash) <= mask and @holds(slot & mask, type_index, link_count, bytes) {
      return slot & mask
    }
  }

  @find_crowded_out(type_index, link_count, bytes)
}

fn Pool.find_crowded_out(self, type_index: u32, link_count: u32, bytes: [u8]) -> u32 {
  hint.no_inline()
  @crowded_out.get(Key { type_index, link_count, bytes }) else vacant
}

inline fn Pool.mask(self) -> u32 { u32.wrap(@slots.size - 1) }

// Whether the entry is a shareable one with these contents.
pub inline fn Pool.holds(self, number: u32, type_index: u32, link_count: u32, bytes: [u8]) -> Bool {
  if number == vacant { return false }
  entry = @entries[number]
  start = @entries[Int(number) - 1].bytes_end
  entry.bytes_end - start == bytes.size
    and entry.type_index == type_index
    and entry.link_count == link_count
    and entry.state == :shareable
    and are_equal(bytes, @bytes[start..start + bytes.size])
}

// A text's size is hard to predict, so this compares overlapping blocks and doesn't loop over it.
inline fn are_equal(a: [u8], b: [u8]) -> Bool {
  require a.size == b.size

  if a.size < 16 {
    if a.size == 0 { return true }
    if a.size < 8 { return a.load_le64_padded() == b.load_le64_padded() }
    return ((a.load_le64(0) ^ b.load_le64(0)) | (a.load_le64(a.size - 8) ^ b.load_le64(a.size - 8)))
      == 0
  }

  if a.size > 96 { return a == b }
  var differences = [u8(0); 16]
  for block in 0..6 {
    at = min(16 * block, a.size - 16)
    for k in 0..16 { differences[k] |= a[at + k] ^ b[at + k] }
  }

  (differences.load_le64(0) | differences.load_le64(8)) == 0
}

fn Pool.push(
  edit self,
  type_index: u32,
  state: State,
  bytes: [u8],
  link_count: u32,
  hash: u32,
) -> u32 {
  @bytes.extend(bytes)
  @entries.push(Entry { type_index, link_count, hash, state, bytes_end: @bytes.size })
  u32(@count() - 1)
}

// Lets `find` see an entry that has just become shareable.
fn Pool.index(edit self, entry: u32) {
  @shareable_count += 1
  if 2 * @shareable_count > @slots.size or entry >= @slots.size {
    @rebuild_table()
  } else {
    @place(entry)
  }
}

fn Pool.rebuild_table(edit self) {
  var size = min_slots
  while size < max(3 * @shareable_count, @count()) { size *= 2 }
  @slots = []  // This frees the old table first.
  @slots = List.filled(size, vacant)
  @crowded_out = Map()
  for number in 1..@count() {
    if @entries[number].state == :shareable { @place(u32(number)) }
  }
}

fn Pool.place(edit self, number: u32) {
  Entry { type_index, link_count, hash, .. } = @entries[number]
  mask = @mask()
  for probe in 0..max_probes {
    edit slot = @slots[(hash +% u32(probe)) & mask]
    if slot == vacant {
      slot = (hash & ~mask) | number
      return
    }
  }

  @crowded_out[Key { type_index, link_count, bytes: @bytes_of(number) }] = number
}
