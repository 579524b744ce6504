// The memory that objects live in. An object is a number, and its bytes and its links are runs in
// two long lists, so no object has an allocation of its own.

// Object 0 is the target of every empty link. It has no bytes and no links, and never moves, so
// most loops over links need no special case for it.
pub const null: u32 = 0

// Objects and links are numbered by a u32, whose largest value is kept free for use as a marker.
pub const max_count = 0xffff_fffe
pub const no_index: u32 = 0xffff_ffff

// What an object takes in `types`, `states`, `byte_starts` and `link_starts`.
const header_size = 17
const link_size = 4

// Only a shareable object can be merged. A read-only one is immutable too, but its identity
// matters.
pub type State = shareable | read_only | writable

// Each list of starts has one more item than there are objects, which is where the last one ends.
pub data Arena {
  types: List<u32>,
  states: List<State>,
  byte_starts: List<Size>,
  link_starts: List<u32>,
  bytes: List<u8>,
  links: List<u32>,
} where states.size > null

pub fn Arena.new() -> Arena {
  Arena {
    types: [0],
    states: [:read_only],
    byte_starts: [0, 0],
    link_starts: [0, 0],
    bytes: [],
    links: [],
  }
}

// The number of objects, including null.
pub fn Arena.count(self) -> Size { @states.size }

pub fn Arena.bytes_of(self, object: Int) -> edit [u8] {
  @bytes[@byte_starts[object]..@byte_starts[object + 1]]
}

pub fn Arena.links_of(self, object: Int) -> edit [u32] {
  @links[@link_starts[object]..@link_starts[object + 1]]
}

// The memory that one object takes, in bytes.
pub fn Arena.size_of(self, object: Int) -> Int {
  header_size + @bytes_of(object).size + link_size * @links_of(object).size
}

// The memory that all objects but null take, in bytes.
pub fn Arena.total_size(self) -> Int {
  header_size * (@count() - 1) + @bytes.size + link_size * @links.size
}

pub fn has_room(object_count: Size, link_count: Size, new_links: Size) -> Bool {
  object_count < max_count and link_count + new_links <= max_count
}

// Adds an object whose links are all null, and returns its number.
pub fn Arena.add(edit self, type_index: u32, state: State, bytes: [u8], link_count: Size) -> u32 {
  require has_room(@count(), @links.size, link_count)

  object = u32(@count())
  @types.push(type_index)
  @states.push(state)
  @bytes.extend(bytes)
  @byte_starts.push(@bytes.size)
  @links.grow_by(link_count, null)
  @link_starts.push(u32(@links.size))
  object
}

// Drops all but the first `count` objects, and gives their memory back to the allocator.
pub fn Arena.shrink_to(edit self, count: Size) {
  require null < count <= @count()

  shrink(edit @bytes, @byte_starts[count])
  shrink(edit @links, @link_starts[count])
  shrink(edit @byte_starts, count + 1)
  shrink(edit @link_starts, count + 1)
  shrink(edit @types, count)
  shrink(edit @states, count)
}

fn shrink<T>(edit items: List<T>, size: Size) {
  require size <= items.size
  claim items.size == size

  items.truncate(size)
  items.shrink_to_fit()
}
