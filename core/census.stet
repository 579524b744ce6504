// Says whether a hash was added just once. Hashes that share a cell count as the same.

pub type Census { cells: List<Cells> }

// A bit for each of 32 cells.
type Cells { seen: u32 = 0, seen_twice: u32 = 0 }

pub fn Census.new(hash_count: Size) -> Census {
  Census { cells: List.filled(hash_count / 2 + 1, Cells {}) }
}

pub fn Census.clear(edit self) { @cells.fill(Cells {}) }

pub simd fn Census.single_count(self) -> Int {
  @cells.sum(cells => (cells.seen ^ cells.seen_twice).count_ones())
}

pub inline fn Census.add(edit self, hash: u32) {
  edit cells = @cells[@index_of(hash)]
  bit = u32(1) << (hash & 31)
  cells.seen_twice |= cells.seen & bit
  cells.seen |= bit
}

pub inline fn Census.is_single(self, hash: u32) -> Bool {
  ((@cells[@index_of(hash)].seen_twice >> (hash & 31)) & 1) == 0
}

pub inline fn Census.prefetch(self, hash: u32) { @cells.prefetch(Int(@index_of(hash))) }

inline fn Census.index_of(self, hash: u32) -> u64 { (u64(hash) * u64(@cells.size)) >> 32 }
