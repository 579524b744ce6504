// What the heap's sizes and reports are meant to count. Only claims use this.

import ./pool { Pool }
import ./savings { Usage }
import ./store { Contents }

// Counts either objects or their bytes, for one type or for all of them.
pub spec data Measure { type_index: u32?, counts_bytes: Bool }

pub spec fn Measure.covers(self, type_index: Int) -> Bool {
  if @type_index is some(wanted) { wanted == type_index } else { true }
}

pub spec fn Measure.of_object(self, contents: Contents) -> Int {
  if not @covers(contents.type_index) { return 0 }
  if @counts_bytes { 17 + contents.bytes.size + 4 * contents.link_count } else { 1 }
}

// Adds up the objects before `end` that have these entries. The first stands for no object.
pub spec fn Measure.of_objects(self, pool: Pool, entries: [u32], end: Int) -> Int {
  decreases end
  claim if @type_index is none and not @counts_bytes and 1 <= end <= entries.size {
    result == end - 1
  }

  if not 1 < end <= entries.size { return 0 }
  @of_objects(pool, entries, end - 1) + @of_object(pool.contents(entries[end - 1]))
}

pub spec fn Measure.of_usage(self, usage: Usage) -> Int {
  if @counts_bytes { usage.bytes } else { usage.objects }
}

// What a list with an item for each type says.
pub spec fn Measure.of_types(self, by_type: [Usage]) -> Int {
  index = @type_index else return by_type.sum(usage => @of_usage(usage))
  if by_type.get(index) is some(usage) { @of_usage(usage) } else { 0 }
}

pub spec fn count_alike(a: Contents, b: Contents) -> Bool {
  a.type_index == b.type_index and a.link_count == b.link_count and a.bytes.size == b.bytes.size
}

pub proof fn are_unchanged(
  pool: Pool,
  entries: [u32],
  later_pool: Pool,
  later_entries: [u32],
  end: Int,
) {
  require end <= entries.size, end <= later_entries.size
  require every at in 1..end {
    count_alike(pool.contents(entries[at]), later_pool.contents(later_entries[at]))
  }

  decreases end
  claim every measure: Measure {
    measure.of_objects(later_pool, later_entries, end) == measure.of_objects(pool, entries, end)
  }

  if end > 1 {
    are_unchanged(pool, entries, later_pool, later_entries, end - 1)
  }
}

// The same sum, for just the objects whose entries are below a limit.
pub spec fn Measure.of_entries(self, pool: Pool, entries: [u32], end: Int, limit: Int) -> Int {
  decreases end
  claim if every at in 1..entries.size { entries[at] < limit } {
    result == @of_objects(pool, entries, end)
  }

  claim if every at in 1..entries.size { entries[at] >= limit } { result == 0 }

  if not 1 < end <= entries.size { return 0 }
  @of_entries(pool, entries, end - 1, limit)
    + if entries[end - 1] < limit { @of_object(pool.contents(entries[end - 1])) } else { 0 }
}

pub proof fn next_entry(pool: Pool, entries: [u32], end: Int, entry: Int) {
  require 1 <= end <= entries.size, entries[0] != entry
  decreases end
  claim every measure: Measure {
    measure.of_entries(pool, entries, end, entry + 1)
      == measure.of_entries(pool, entries, end, entry)
        + entries[..end].count(each => each == entry) * measure.of_object(pool.contents(entry))
  }

  if end > 1 { next_entry(pool, entries, end - 1, entry) }
}
