// What things take in memory, in bytes. A package can't ask the runtime, so these are what a
// native 64-bit build was measured to take. test/measure_after_trim.stet checks that they still
// hold.

pub const word = 4  // A u32.
pub const cluster = 8
pub const usage = 16
pub const entry = 24

// An item of a Map has its key, its value and its hash.
pub const memory_item = 16  // One of the memories in recall.stet.
pub const handle_item = 24
pub const crowded_item = 32  // An entry that a pool's table had no slot for.
const type_item = 40

// A Map's table has a power of two slots. It's at most half full, or a quarter while it's small.
pub fn of_table(item_count: Size) -> Int {
  if item_count == 0 { return 0 }
  least_slots = max(2 * item_count, min(4 * item_count, 1 << 16))
  word << (least_slots - 1).bit_width()
}

// What a type takes in the heap's Map, with its name.
pub fn of_type(name_size: Size) -> Int { type_item + name_size.round_up(block_step(name_size)) }

// The allocator rounds a small block's size up to a multiple of this.
table block_step(size: Size) -> Int {
  0..=128   => 16
  129..=256 => 32
  257..=512 => 64
  else      => 128
}
