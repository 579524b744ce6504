// What an arena's lists stand for, and what's true of them between calls. Only claims use this.

part of arena

// All that can be read from one object.
pub spec data Object { contents: Contents, links: List<u32> }

pub spec fn Arena.object(self, number: u32) -> Object {
  if number < @nodes.entry_ids.size {
    Object {
      contents: @node_pool.contents(@nodes.entry_ids[number]),
      links: @nodes.targets(number),
    }
  } else {
    Object { contents: @leaf_pool.contents(@leaves.get(position_of(number)) else 0), links: [] }
  }
}

// From marking until compaction, a leaf is known by its entry and not by its position.
pub spec fn Arena.marked_object(self, number: u32) -> Object {
  if number < @nodes.entry_ids.size { return @object(number) }
  Object { contents: @leaf_pool.contents(position_of(number)), links: [] }
}

pub spec fn Arena.has_marked(self, number: u32) -> Bool {
  null < number < @nodes.entry_ids.size or 0 < position_of(number) < @leaf_pool.count()
}

// Whether every object of the earlier arena is as it was, apart from that one.
pub spec fn Arena.keeps_objects(self, earlier: Arena, changed: u32) -> Bool {
  every number: u32 {
    if earlier.has(number) {
      @has(number) and (number == changed or @object(number) == earlier.object(number))
    }
  }
}

pub spec fn Arena.is_sound(self) -> Bool {
  @nodes.is_laid_out(@node_pool)
    and are_leaves(@leaves, @leaf_pool)
    and @node_pool.count() <= @nodes.entry_ids.size + @extra_entries
    and @leaf_pool.count() <= @leaves.size + @extra_entries
    and @guesser.fits(@node_pool, @leaves.size)
    and @nodes.entry_ids.size + @leaves.size + @extra_entries <= no_index
    and (every link in @nodes.links { link == null or @has(link) })
    and shares_only_shareable(@nodes.entry_ids, @node_pool)
    and shares_only_shareable(@leaves, @leaf_pool)
    and shares_no_correction(@nodes.entry_ids, @node_pool)
    and shares_no_correction(@leaves, @leaf_pool)
    and @has_true_old()
}

spec fn are_leaves(leaves: [u32], pool: Pool) -> Bool {
  leaves.get(0) == 0
    and has_no_links(pool)
    and every position in 1..leaves.size { 0 < leaves[position] < pool.count() }
}

pub spec fn has_no_links(pool: Pool) -> Bool {
  every entry in 0..pool.count() { pool.contents(entry).link_count == 0 }
}

// An object that can be written, or whose identity matters, has its entry to itself.
pub spec fn shares_only_shareable(entries: [u32], pool: Pool) -> Bool {
  every a in 0..entries.size {
    every b in 0..entries.size {
      if a != b and entries[a] == entries[b] { pool.contents(entries[a]).state == :shareable }
    }
  }
}

// So does a value that has been corrected since the last collection.
spec fn shares_no_correction(entries: [u32], pool: Pool) -> Bool {
  every a in 0..entries.size {
    every b in 0..entries.size {
      if a != b and entries[a] == entries[b] { not pool.store.is_correction(entries[a]) }
    }
  }
}

pub spec fn Arena.has_corrections(self) -> Bool {
  @node_pool.has_corrections or @leaf_pool.has_corrections
}

// What the next collection takes for granted about what the last one kept.
spec fn Arena.has_true_old(self) -> Bool {
  @has_true_counts_and_seals()
    and not @old.entry_uses.has(0)
    and 0 < @old.leaf_count <= @leaves.size
    and (every position in 0..@old.leaf_count { @leaves[position] == position })
    and (every node in 0..@old.node_count {
      @node_pool.contents(@nodes.entry_ids[node]).state == :writable
        or every link in @nodes.targets(node) { @old.has(link) }
    })
}

pub spec fn Arena.has_true_counts_and_seals(self) -> Bool {
  0 < @old.node_count <= @nodes.entry_ids.size
    and @old.entry_uses.size <= @node_pool.count()
    and counts_uses(@old.entry_uses, @nodes.entry_ids[..@old.node_count])
    and @old.seals.are_shareable(@nodes.entry_ids[..@old.node_count], @node_pool)
}

pub spec fn Old.has(self, object: u32) -> Bool {
  object < @node_count or position_of(object) < @leaf_count
}

pub spec fn counts_uses(uses: [u32], entries: [u32]) -> Bool {
  (every entry in entries { entry < uses.size })
    and every entry in 0..uses.size { uses[entry] == entries.count(each => each == entry) }
}

proof fn young_draft_has_young_entry(arena: Arena, node: u32) {
  require arena.has_true_counts_and_seals(),
    not arena.old.entry_uses.has(0),
    shares_only_shareable(arena.nodes.entry_ids, arena.node_pool)
  require arena.old.node_count <= node < arena.nodes.entry_ids.size

  spec entry = arena.nodes.entry_ids[node]

  require arena.node_pool.contents(entry).state == :writable

  claim entry >= arena.old.entry_uses.size

  spec (uses, old_entries) = (arena.old.entry_uses, arena.nodes.entry_ids[..arena.old.node_count])
  prove if entry < uses.size { uses[entry] == old_entries.count(each => each == entry) }
}

pub spec fn Arena.is_all_old(self) -> Bool {
  @old.node_count == @nodes.entry_ids.size
    and @old.leaf_count == @leaves.size
    and @leaves.size == @leaf_pool.count()
}

// Adds up all the objects, one by one.
pub spec fn Arena.measured(self, measure: Measure) -> Int {
  measure.of_objects(@node_pool, @nodes.entry_ids, @nodes.entry_ids.size)
    + measure.of_objects(@leaf_pool, @leaves, @leaves.size)
}

// Whether the running totals are what the objects add up to.
pub spec fn Arena.has_true_usage(self) -> Bool {
  @total_size == @measured(Measure { type_index: none, counts_bytes: true })
    and every measure: Measure { measure.of_types(@usage) == @measured(measure) }
}

// Writing, freezing and reopening leave each object its type and its size.
pub proof fn usage_is_unchanged(before: Arena, after: Arena) {
  require before.is_sound(),
    after.nodes.entry_ids.size == before.nodes.entry_ids.size,
    after.leaves.size == before.leaves.size
  require every number: u32 {
    not before.has(number)
      or measures.count_alike(before.object(number).contents, after.object(number).contents)
  }

  claim every measure: Measure { after.measured(measure) == before.measured(measure) }

  prove every node in 1..before.nodes.entry_ids.size {
    measures.count_alike(
      before.node_pool.contents(before.nodes.entry_ids[node]),
      after.node_pool.contents(after.nodes.entry_ids[node]),
    )
  }
}
