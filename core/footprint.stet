// What things take in memory, in bytes. A package can't ask the runtime, so these are what a
// native 64-bit build was measured to take.

pub const word = 4  // A u32.
pub const cluster = 8
pub const usage = 16
pub const entry = 24

// An item of a Map has its key, its value and its hash, and 8 to 16 bytes of the Map's table.
pub const memory = 16 + 12
const type_item = 40 + 12

// What a type takes in the heap's Map, with its name.
pub fn of_type(name_size: Size) -> Int { type_item + name_size.round_up(block_step(name_size)) }

// The allocator rounds a small block's size up to a multiple of this.
table block_step(size: Size) -> Int {
  0..=128   => 16
  129..=256 => 32
  257..=512 => 64
  else      => 128
}
