// The memory that objects live in. An object is a number, its contents are an entry in a pool, and
// its links are a run in one long list, so no object has an allocation of its own.

import ./pool { Entry, Pool, State }

// Object 0 is the target of every empty link. It has no bytes and no links, and never moves, so
// most loops over links need no special case for it.
pub const null: u32 = 0

// Objects and links are numbered by a u32, whose largest value is kept free for use as a marker.
pub const max_count = 0xffff_fffe
pub const no_index: u32 = 0xffff_ffff

// `link_starts` has one more item than there are objects, which is where the last one's links end.
pub data Arena {
  pool: Pool,
  contents: List<u32>,
  link_starts: List<u32>,
  links: List<u32>,
  total_size: Int,
} where contents.size > null

pub fn Arena.new() -> Arena {
  Arena { pool: Pool.new(), contents: [0], link_starts: [0, 0], links: [], total_size: 0 }
}

// The number of objects, including null.
pub fn Arena.count(self) -> Size { @contents.size }

pub fn Arena.entry_of(self, object: Int) -> Entry { @pool.entries[@contents[object]] }

pub fn Arena.bytes_of(self, object: Int) -> edit [u8] { @pool.bytes_of(@contents[object]) }

pub fn Arena.links_of(self, object: Int) -> edit [u32] {
  @links[@link_starts[object]..@link_starts[object + 1]]
}

// The size that an object is counted at, whether or not its contents are stored only once.
pub fn size_of(byte_count: Size, link_count: Size) -> Int { 17 + byte_count + 4 * link_count }

pub fn has_room(object_count: Size, link_count: Size, new_links: Size) -> Bool {
  object_count < max_count and link_count + new_links <= max_count
}

// Adds an object whose links are all null, and returns its number.
pub fn Arena.add(edit self, type_index: u32, state: State, bytes: [u8], link_count: Size) -> u32 {
  require has_room(@count(), @links.size, link_count)

  object = u32(@count())
  @contents.push(@pool.add(type_index, state, bytes, u32(link_count)))
  @links.grow_by(link_count, null)
  @link_starts.push(u32(@links.size))
  @total_size += size_of(bytes.size, link_count)
  object
}

pub fn Arena.freeze(edit self, object: u32, state: State) {
  @contents[object] = @pool.freeze(@contents[object], state)
}

// Drops all but the first `count` objects, and gives their memory back to the allocator.
pub fn Arena.shrink_to(edit self, count: Size) {
  require null < count <= @count()

  shrink(edit @links, @link_starts[count])
  shrink(edit @link_starts, count + 1)
  shrink(edit @contents, count)

  var is_used = List.filled(@pool.count(), false)
  for entry in @contents { is_used[entry] = true }
  numbers = @pool.compact(entry => is_used[entry])
  for edit entry in @contents { entry = numbers[entry] }
}

fn shrink<T>(edit items: List<T>, size: Size) {
  require size <= items.size
  claim items.size == size

  items.truncate(size)
  items.shrink_to_fit()
}
