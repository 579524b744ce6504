// Hashes of contents and of lists. Whatever they match is compared in full, so a collision only
// costs time. Anyone can make the fast ones collide, since their keys aren't secret, so a search by
// one has to give up after a few tries. Only `digest` is safe from that.

import siphash
import ./store { Key }

// These are the fractional parts of the square roots of the first primes, made odd.
pub const keys: [u64; 3] = [0x6a09_e667_f3bc_c909, 0xbb67_ae85_84ca_a73b, 0x3c6e_f372_fe94_f82b]

inline fn mix(a: u64, b: u64) -> u64 {
  x = a ^ keys[0]
  y = b ^ keys[1]
  (x *% y) ^ x.mul_high(y)
}

pub inline fn of_contents(key: Key) -> u32 {
  bytes = key.bytes
  var hash = first_word(key) +% u64(bytes.size) *% keys[2], at = 0
  while at + 16 < bytes.size {
    hash = mix(bytes.load_le64(at), bytes.load_le64(at + 8) ^ hash)
    at += 16
  }

  last = bytes.last_items(16)
  u32.wrap(mix(mix(last.load_le64_padded(), last.last_items(8).load_le64_padded() ^ hash), keys[2]))
}

// A slower hash, which is too long for anyone to find contents that collide.
pub type Digest = (u64, u64)

pub fn digest(key: Key) -> Digest {
  first = first_word(key)
  (siphash.siphash13([0; 16], first, key.bytes), siphash.siphash13([1; 16], first, key.bytes))
}

inline fn first_word(key: Key) -> u64 { (u64(key.type_index) << 32) | u64(key.link_count) }

// The sum of these is a hash of a list, which vector code can work out.
pub inline fn of_word(word: u32, position: u32) -> u32 {
  x = (word +% position *% u32.wrap(keys[0])) *% u32.wrap(keys[1])
  (x ^ (x >> 15)) *% u32.wrap(keys[2])
}

// A hash of a few words is `extend` for each, and then `finish`.
pub inline fn extend(hash: u64, word: u32) -> u64 { (hash *% keys[0]).rotate_left(29) +% u64(word) }

pub inline fn finish(hash: u64) -> u32 { u32((hash *% keys[1]) >> 32) }
