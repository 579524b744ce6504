// What the scripts in test/ share.
import runtime
import ../core/hashing
import ../core/store { Key }

pub fn check(is_true: Bool, what: Str) {
  if not is_true { panic("it isn't true that {what}") }
}

// The bytes that the runtime's own count leaves of the limit that `tasks.isolated` set.
pub fn memory_left() -> Int { runtime.read(:memory_left) else panic("there's a limit") }

// A different text for each number. They all have one hash, since their first word cancels the
// hash's first key, and so the second is multiplied by zero.
pub fn colliding_text(number: Int) -> List<u8> {
  text = text_of(hashing.keys[0], number)
  check(hash_of(text) == hash_of(text_of(hashing.keys[0], 0)), "the texts collide")
  text
}

// The same with one bit flipped, which stops them colliding.
pub fn usual_text(number: Int) -> List<u8> { text_of(hashing.keys[0] ^ 1, number) }

fn text_of(start: u64, number: Int) -> List<u8> {
  concat([start.le_bytes(), u64(number).le_bytes()])
}

fn hash_of(bytes: [u8]) -> u32 {
  hashing.of_contents(Key { type_index: 0, link_count: 0, bytes })
}
