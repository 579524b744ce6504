// The memory that objects live in. Those with links are nodes, and are numbered up from 0. The rest
// are leaves, which are numbered down from the largest u32, and need only their entry in a pool.

part soundness

import ./footprint
import ./guessing { Guesser }
import ./maps
import ./measures { Measure }
import ./merged { Merged }
import ./nodes { Nodes, leaf_at, no_index, null, position_of }
import ./pool { Pool }
import ./savings { Usage, size_of }
import ./seals { Seals }
import ./store { Contents, Entry, Key, State }

// Objects and links are numbered by a u32, whose largest value is kept free for use as a marker.
pub const max_count = 0xffff_fffe

// What the last collection kept. Those come first in their lists, and an old leaf's position is the
// number of its entry.
pub data Old {
  node_count: u32 = 1,
  leaf_count: u32 = 1,
  entry_uses: List<u32> = [1],  // How many of those nodes have each entry of their pool.
  seals: Seals = Seals.new(),
  memories: Map<u32, u32> = Map(),  // The node for each fingerprint, as recall.stet explains.
}

pub data Arena {
  nodes: Nodes,
  node_pool: Pool,
  // Each leaf's entry. The first is unused, since its number would be the marker.
  leaves: List<u32>,
  leaf_pool: Pool,
  usage: List<Usage>,  // What the objects of each type add up to.
  total_size: Int,
  guesser: Guesser = Guesser.new(),
  old: Old = Old {},
  merged: Merged = Merged {},
  // The most that either pool's entries have outnumbered its objects by, since the last collection.
  // That takes a value's first reopening, which leaves its entry behind.
  extra_entries: Size = 0,
} where leaves.size > 0

pub fn Arena.new() -> Arena {
  claim result.is_sound()

  Arena {
    nodes: Nodes.new(),
    node_pool: Pool.new(),
    leaves: [0],
    leaf_pool: Pool.new(),
    usage: [],
    total_size: 0,
  }
}

// The number of objects, including null.
pub fn Arena.count(self) -> Int { @nodes.count() + @leaves.size - 1 }

// What counts toward `max_count`. A collection numbers the leaves by their entries, so those need
// room too.
pub fn Arena.numbers_used(self) -> Int { @count() + @extra_entries }

// The bytes that all its lists and tables take, without their spare room. As README.md says, this
// leaves out `merged`.
pub fn Arena.memory_in_use(self) -> Int {
  @nodes.memory_in_use()
    + @node_pool.memory_in_use()
    + footprint.word * @leaves.size
    + @leaf_pool.memory_in_use()
    + footprint.usage * @usage.size
    + @guesser.memory_in_use()
    + footprint.word * @old.entry_uses.size
    + @old.seals.memory_in_use()
    + footprint.memory_item * @old.memories.size
    + footprint.of_table(@old.memories.size)
}

pub fn Arena.is_node(self, object: u32) -> Bool { object < @nodes.count() }

fn Arena.is_old(self, object: u32) -> Bool {
  object < @old.node_count or position_of(object) < @old.leaf_count
}

pub inline fn Arena.has(self, object: u32) -> Bool {
  null < object < @nodes.count() or 0 < position_of(object) < @leaves.size
}

pub inline fn Arena.entry_of(self, object: u32) -> Entry {
  if @is_node(object) {
    @node_pool.store.entries[@nodes.entry_ids[object]]
  } else {
    @leaf_pool.store.entries[@leaves[position_of(object)]]
  }
}

pub inline fn Arena.bytes_of(self, object: u32) -> edit [u8] {
  if @is_node(object) {
    @node_pool.bytes_of(@nodes.entry_ids[object])
  } else {
    @leaf_pool.bytes_of(@leaves[position_of(object)])
  }
}

pub inline fn Arena.links_of(self, object: u32) -> edit [u32] {
  @nodes.links_of(if @is_node(object) { object } else { null })
}

pub fn has_room(object_count: Size, link_count: Size, new_links: Size) -> Bool {
  // The README's promise. The claims on the adds call this function, so they can't vouch for it.
  claim if object_count <= 4_000_000_000 and link_count + new_links <= 4_000_000_000 { result }

  object_count < max_count and link_count + new_links <= max_count
}

// Adds an object, and returns its number. `push_links` has to push `link_count` links.
pub inline fn Arena.add(
  edit self,
  type_index: u32,
  state: State,
  bytes: [u8],
  link_count: Size,
  push_links: fn(edit List<u32>),
) -> u32 {
  proved require @is_sound() and has_room(@numbers_used(), @nodes.links.size, link_count)
  spec start = old @nodes.links.size
  claim if @nodes.links.size == start + link_count
      and (old @nodes.links).is_prefix_of(@nodes.links)
      and (every link in @nodes.links[start..] { link == null or (old self).has(link) }) {
    @is_sound()
      and (@has_true_usage() or not (old self).has_true_usage())
      and @keeps_objects(old self, null)
      and @has(result)
      and not (old self).has(result)
      and @object(result) == Object {
        contents: Contents { type_index, link_count: u32(link_count), state, bytes },
        links: @nodes.links[start..],
      }
  }

  count_one(edit @usage[type_index], edit @total_size, size_of(bytes.size, link_count))
  spec contents = Contents { type_index, link_count: u32(link_count), state, bytes }
  prove every measure: Measure {
    measure.of_types(@usage) == measure.of_types(old @usage) + measure.of_object(contents)
  }

  if link_count == 0 {
    key = Key { type_index, link_count: 0, bytes }
    entry = if state == :shareable {
      @guesser.share_leaf(edit @leaf_pool, @leaves, key)
    } else {
      @leaf_pool.add_own(key, state)
    }

    @leaves.push(entry)
    proof measures.are_unchanged(old @leaf_pool, old @leaves, @leaf_pool, @leaves, old @leaves.size)
    return leaf_at(u32(@leaves.size - 1))
  }

  push_links(edit @nodes.links)
  key = Key { type_index, link_count: u32(link_count), bytes }
  entry = if state == :shareable {
    @guesser.share_node(edit @node_pool, key)
  } else {
    @node_pool.add_own(key, state)
  }

  node = @nodes.finish(entry)
  proof measures.are_unchanged(
    old @node_pool,
    old @nodes.entry_ids,
    @node_pool,
    @nodes.entry_ids,
    node,
  )
  node
}

// The sums would overflow only if the objects were counted at 2^63 bytes.
pub inline fn count_one(edit usage: Usage, edit total_size: Int, size: Int) {
  usage = Usage { objects: usage.objects + 1, bytes: usage.bytes + size }
  total_size += size
}

pub fn Arena.freeze(edit self, object: u32, state: State) {
  proved require @is_sound() and @has(object) and @object(object).contents.state == :writable
  proved require state != :writable
  claim @is_sound() and @keeps_objects(old self, object)
  claim @object(object).contents == Contents { ..(old self).object(object).contents, state }
  claim @object(object).links == (old self).object(object).links

  // Freezing an old draft can make other old objects equal, so they all count as young again.
  if @is_old(object) { @old = Old {} }

  if @is_node(object) {
    proof young_draft_has_young_entry(self, object)
    @nodes.entry_ids[object] = @node_pool.freeze(@nodes.entry_ids[object], state)
    prove @nodes.entry_ids[..@old.node_count] == (old @nodes.entry_ids)[..@old.node_count]
    prove @has_true_counts_and_seals()
  } else {
    @leaves[position_of(object)] = @leaf_pool.freeze(@leaves[position_of(object)], state)
  }
}

// Makes an immutable object a draft again.
pub fn Arena.reopen(edit self, object: u32) {
  spec before = (old self).object(object)
  proved require @is_sound() and @has(object) and before.contents.state != :writable
  proved require before.contents.state != :shareable or @numbers_used() < max_count
  claim @is_sound() and @keeps_objects(old self, object)
  claim @object(object).contents == Contents { ..before.contents, state: :writable }
  claim @object(object).links == before.links

  // What's known of the old objects takes it for granted that the immutable ones stay as they are.
  if @is_old(object) { @old = Old {} }

  if @is_node(object) {
    @nodes.entry_ids[object] = @node_pool.reopen(@nodes.entry_ids[object])
    @extra_entries = max(@extra_entries, @node_pool.count() - @nodes.count())
  } else {
    @leaves[position_of(object)] = @leaf_pool.reopen(@leaves[position_of(object)])
    @extra_entries = max(@extra_entries, @leaf_pool.count() - @leaves.size)
  }
}

// Gives all the shareable objects that have equal contents the same entry. An old object's entry is
// the first with its contents already.
pub fn Arena.group_by_contents(edit self) {
  proved require @is_sound()
  claim @is_sound() and @keeps_objects(old self, null) and not @has_corrections()

  @node_pool.end_corrections()
  @leaf_pool.end_corrections()
  if @node_pool.find_repeats() is some(firsts) {
    for edit entry in @nodes.entry_ids[@old.node_count..] { entry = firsts[entry] }
  }

  if @leaf_pool.find_repeats() is some(firsts) {
    for edit entry in @leaves[@old.leaf_count..] { entry = firsts[entry] }
  }
}

// Frees the spare room of every list and table. The guesser's is made at its full size.
pub fn Arena.give_room_back(edit self) {
  proved require @is_sound()
  claim @is_sound() and @keeps_objects(old self, null)
  claim @memory_in_use() <= (old self).memory_in_use()

  @nodes.give_room_back()
  @node_pool.give_room_back()
  @leaves.shrink_to_fit()
  @leaf_pool.give_room_back()
  @usage.shrink_to_fit()
  @old.entry_uses.shrink_to_fit()
  @old.seals.give_room_back()
  maps.give_room_back(edit @old.memories)
}

// Counts the usage afresh, once a collection has made every object old.
pub fn Arena.count_usage(edit self) {
  proved require @is_sound() and @is_all_old()
  claim @has_true_usage()

  @usage.fill(Usage {})
  for entry in 1..@leaves.size {
    invariant every measure: Measure {
      measure.of_types(@usage) == measure.of_objects(@leaf_pool, @leaves, entry)
    }

    @leaf_pool.tally(u32(entry), 1, edit @usage)
  }

  spec (of_leaves, entries) = (@usage, @nodes.entry_ids)
  prove entries[..@old.node_count] == entries
  for entry in 1..@old.entry_uses.size {
    invariant every measure: Measure {
      measure.of_types(@usage)
        == measure.of_types(of_leaves)
          + measure.of_entries(@node_pool, entries, entries.size, entry)
    }

    @node_pool.tally(u32(entry), @old.entry_uses[entry], edit @usage)
    proof measures.next_entry(@node_pool, entries, entries.size, entry)
  }

  @total_size = @usage.sum(usage => usage.bytes)
}
