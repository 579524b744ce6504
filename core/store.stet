// Stores contents, which are all that can be read from an object without following a link. Each has
// an entry, which is known by its number. pool.stet decides which objects share one.

import ./footprint
import ./ranks { rank }

// Only a shareable object can be merged. A read-only one is immutable too, but its identity
// matters.
pub type State = shareable | read_only | writable

// An entry's bytes start where those of the entry before it end.
pub data Entry {
  type_index: u32,
  link_count: u32,
  hash: u32,
  state: State,
  is_correction: Bool = false,
  bytes_end: Size,
}

// Whether another object with these contents may be given this entry.
pub inline fn Entry.is_offered(self) -> Bool { @state == :shareable and not @is_correction }

// What an entry stands for.
pub spec data Contents { type_index: u32, link_count: u32, state: State, bytes: List<u8> }

// The part of an object's contents that a search compares, which is all but the state.
pub data Key { type_index: u32, link_count: u32, bytes: [u8] }

pub spec fn Key.contents(self, state: State) -> Contents {
  Contents { type_index: @type_index, link_count: @link_count, state, bytes: @bytes }
}

// Entry 0 is never shared, so its number can mean that there's no entry.
pub const vacant: u32 = 0

pub type Store { pub readonly entries: List<Entry>, bytes: List<u8> } where entries.size > vacant
  claim @entries[vacant].state == :read_only and @entries[vacant].link_count == 0
  claim not @entries[vacant].is_correction
  claim @entries[vacant].bytes_end == 0 and @entries[@entries.size - 1].bytes_end == @bytes.size
  claim @entries.size <= 0xffff_ffff

  // No two entries' bytes overlap.
  claim every later in 0..@entries.size {
    every entry in 0..later { @entries[entry].bytes_end <= @entries[later].bytes_end }
  }

pub spec fn Store.contents(self, entry: Int) -> Contents { read_entry(@entries, @bytes, entry) }

pub spec fn Store.is_correction(self, number: Int) -> Bool {
  @entries.get(number) is some(entry) and entry.is_correction
}

pub spec fn Store.is_offered(self, number: Int) -> Bool {
  @entries.get(number) is some(entry) and entry.state == :shareable and not entry.is_correction
}

spec fn read_entry(entries: [Entry], bytes: [u8], number: Int) -> Contents {
  opaque

  claim if entries.get(number) is some(entry) {
    result.type_index == entry.type_index
      and result.link_count == entry.link_count
      and result.state == entry.state
  }

  Entry { type_index, link_count, state, bytes_end, .. } = entries.get(number)
    else return Contents { type_index: 0, link_count: 0, state: :read_only, bytes: [] }
  start = if number > 0 { entries[number - 1].bytes_end } else { 0 }
  Contents {
    type_index,
    link_count,
    state,
    bytes: if start <= bytes_end <= bytes.size { bytes[start..bytes_end] } else { [] },
  }
}

// Whether the store has that entry, with these contents.
pub spec fn Store.has(self, entry: Int, contents: Contents) -> Bool {
  vacant < entry < @entries.size and @contents(entry) == contents
}

// The same, for an entry that other objects may be given.
pub spec fn Store.offers(self, entry: Int, contents: Contents) -> Bool {
  @has(entry, contents) and not @is_correction(entry)
}

// Whether every earlier entry is as it was.
pub spec fn Store.extends(self, earlier: Store) -> Bool {
  @entries.size >= earlier.entries.size
    and every entry in 0..earlier.entries.size { @keeps(earlier, entry) }
}

pub spec fn Store.keeps(self, earlier: Store, entry: Int) -> Bool {
  @contents(entry) == earlier.contents(entry)
    and @is_correction(entry) == earlier.is_correction(entry)
}

pub fn Store.new() -> Store {
  claim result.count() == 1

  Store {
    entries: [Entry { type_index: 0, link_count: 0, hash: 0, state: :read_only, bytes_end: 0 }],
    bytes: [],
  }
}

pub fn Store.count(self) -> Size { @entries.size }

pub fn Store.memory_in_use(self) -> Int { footprint.entry * @entries.size + @bytes.size }

// Only a writable entry's bytes may be changed.
pub fn Store.bytes_of(self, entry: u32) -> edit [u8] {
  @bytes[@entries[Int(entry) - 1].bytes_end..@entries[entry].bytes_end]
}

pub inline fn Store.key_of(self, entry: u32) -> Key {
  Entry { type_index, link_count, .. } = @entries[entry]
  Key { type_index, link_count, bytes: @bytes_of(entry) }
}

// Whether the entry is an offered one with these contents.
pub inline fn Store.holds(self, number: u32, key: Key) -> Bool {
  claim result == @offers(number, key.contents(:shareable))

  if number == vacant { return false }
  entry = @entries[number]
  start = @entries[Int(number) - 1].bytes_end
  entry.bytes_end - start == key.bytes.size
    and entry.type_index == key.type_index
    and entry.link_count == key.link_count
    and entry.is_offered()
    and are_equal(key.bytes, @bytes[start..start + key.bytes.size])
}

// A text's size is hard to predict, so this compares overlapping blocks and doesn't loop over it.
inline fn are_equal(a: [u8], b: [u8]) -> Bool {
  require a.size == b.size
  claim result == (a == b)

  if a.size < 16 {
    if a.size == 0 { return true }
    if a.size < 8 { return a.load_le64_padded() == b.load_le64_padded() }
    return ((a.load_le64(0) ^ b.load_le64(0)) | (a.load_le64(a.size - 8) ^ b.load_le64(a.size - 8)))
      == 0
  }

  if a.size > 96 { return a == b }
  var differences = [u8(0); 16]
  for block in 0..6 {
    invariant (every k in 0..16 { differences[k] == 0 })
      == (a.first_items(16 * block) == b.first_items(16 * block))

    at = min(16 * block, a.size - 16)
    spec before = differences
    for k in 0..16 { differences[k] |= a[at + k] ^ b[at + k] }
    prove every k in 0..16 {
      (differences[k] == 0) == (before[k] == 0 and a[at + k] == b[at + k])
    }
  }

  prove ((differences.load_le64(0) | differences.load_le64(8)) == 0)
    == every k in 0..16 { differences[k] == 0 }

  (differences.load_le64(0) | differences.load_le64(8)) == 0
}

// Only a shareable entry needs its hash.
pub fn Store.push(edit self, key: Key, state: State, hash: u32 = 0) -> u32 {
  proved require @count() < 0xffff_ffff
  claim @offers(result, key.contents(state))
  claim @extends(old self) and result == old @count() and @count() == result + 1

  Key { type_index, link_count, bytes } = key
  @bytes.extend(bytes)
  @entries.push(Entry { type_index, link_count, hash, state, bytes_end: @bytes.size })
  u32(@count() - 1)
}

// Removes the newest entry.
pub fn Store.pop(edit self) {
  proved require @count() > 1
  claim @entries == (old @entries)[..old @count() - 1] and (old self).extends(self)

  @entries.pop()
  @bytes.truncate(@entries[@entries.size - 1].bytes_end)
}

pub fn Store.set_state(edit self, entry: u32, state: State) {
  proved require vacant < entry < @count()

  @entries[entry].state = state
}

pub fn Store.make_shareable(edit self, entry: u32, hash: u32) {
  proved require vacant < entry < @count()

  @entries[entry].state = :shareable
  @entries[entry].hash = hash
}

pub fn Store.set_correction(edit self, entry: u32, is_correction: Bool) {
  proved require vacant < entry < @count()

  @entries[entry].is_correction = is_correction
}

// Drops the entries that aren't in use, and returns the new number of each that is.
pub fn Store.compact(edit self, is_used: [Bool]) -> List<u32> {
  proved require is_used.size == @count() and is_used[vacant]
  claim result.size == is_used.size and @count() == rank(is_used, is_used.size)
  claim every entry in 0..is_used.size {
    if is_used[entry] {
      result[entry] == rank(is_used, entry)
        and @contents(result[entry]) == (old self).contents(entry)
    } else {
      result[entry] == vacant
    }
  }

  claim every entry in @entries {
    (old @entries).any(was => was.is_correction == entry.is_correction)
  }

  claim @count() < old @count() or @entries == old @entries

  var numbers = List.filled(@count(), vacant), kept = 1, start = 0, bytes_end = 0
  for number in 1..@count() {
    invariant kept == rank(is_used, number) and 1 <= kept <= number and 0 <= bytes_end <= start
    invariant start == (old @entries)[number - 1].bytes_end
      and @entries[kept - 1].bytes_end == bytes_end
    invariant numbers.size == is_used.size
      and @entries.size == is_used.size
      and @bytes.size == old @bytes.size
    invariant kept < number or (@entries == old @entries and bytes_end == start)
    invariant @entries[vacant] == (old @entries)[vacant]
    invariant every later in number..is_used.size { @entries[later] == (old @entries)[later] }
    invariant every at in start..@bytes.size { @bytes[at] == (old @bytes)[at] }
    invariant every later in 0..kept {
      every earlier in 0..later { @entries[earlier].bytes_end <= @entries[later].bytes_end }
    }

    invariant every earlier in 0..is_used.size {
      numbers[earlier]
        == if earlier < number and is_used[earlier] { rank(is_used, earlier) } else { 0 }
    }

    invariant every earlier in 0..number {
      if is_used[earlier] {
        numbers[earlier] < kept
          and read_entry(@entries, @bytes, numbers[earlier]) == (old self).contents(earlier)
      }
    }

    entry = @entries[number]
    if is_used[number] {
      spec (entries_before, bytes_before) = (@entries, @bytes)
      @bytes.copy_items(start, bytes_end, entry.bytes_end - start)
      bytes_end += entry.bytes_end - start
      @entries[kept] = Entry { ..entry, bytes_end }
      numbers[number] = u32(kept)
      prove read_entry(@entries, @bytes, kept) == (old self).contents(number)
      prove every earlier in 0..kept {
        read_entry(@entries, @bytes, earlier) == read_entry(entries_before, bytes_before, earlier)
      }

      kept += 1
    }

    start = entry.bytes_end
  }

  spec (entries_before, bytes_before) = (@entries, @bytes)
  @entries.truncate(kept)
  @bytes.truncate(bytes_end)
  prove every entry in 0..kept {
    @contents(entry) == read_entry(entries_before, bytes_before, entry)
  }

  numbers
}

pub fn Store.give_room_back(edit self) {
  claim self == old self

  @entries.shrink_to_fit()
  @bytes.shrink_to_fit()
}
