// What a collection knows about each node.

pub type Fate =
  | dropped   // It's garbage, or another node stands for it.
  | distinct  // It's kept, and no node that's still undecided can be equal to it.
  | undecided

pub spec fn kept_of(fates: [Fate]) -> [Bool] {
  opaque

  claim result.size == fates.size
    and every node in 0..fates.size { result[node] == (fates[node] != :dropped) }

  fates.map(fate => fate != :dropped)
}

// Whether only the undecided nodes' fates have changed.
pub spec fn keeps_decided(before: [Fate], after: [Fate]) -> Bool {
  after.size == before.size
    and every node in 0..before.size { before[node] == :undecided or after[node] == before[node] }
}

// Visits the start and the end of each run of nodes that have this fate.
pub inline fn each_run(fates: [Fate], fate: Fate, visit: fn(Int, Int)) {
  var start = next_with(fates, 0, fate)
  while start < fates.size {
    decreases fates.size - start

    end = next_without(fates, start, fate)
    visit(start, end)
    start = next_with(fates, end, fate)
  }
}

// These return the number of nodes if there's no such node from `start` on. Runs can be as short as
// one node, so they look at the nearest before they set up a long search.
pub inline fn next_with(fates: [Fate], start: Int, fate: Fate) -> Int {
  claim 0 <= start <= result <= fates.size and (result == fates.size or fates[result] == fate)
  claim every node in start..result { fates[node] != fate }

  if fates.get(start + 1) == fate and fates[start] != fate { return start + 1 }
  start + (fates[start..].find(fate) else fates.size - start)
}

pub inline fn next_without(fates: [Fate], start: Size, fate: Fate) -> Int {
  proved require start <= fates.size
  claim start <= result <= fates.size and (result == fates.size or fates[result] != fate)
  claim every node in start..result { fates[node] == fate }

  if start + 1 < fates.size and fates[start] == fate and fates[start + 1] != fate {
    return start + 1
  }

  end_of_run(fates, start, fate)
}

simd fn end_of_run(fates: [Fate], start: Size, fate: Fate) -> Int {
  proved require start <= fates.size
  claim start <= result <= fates.size and (result == fates.size or fates[result] != fate)
  claim every node in start..result { fates[node] == fate }

  var at = start
  while at + 32 <= fates.size {
    var others: u32 = 0
    for k in 0..32 {
      invariant every bit in 0..32 {
        ((others >> bit) & 1 == 1) == (bit < k and fates[at + bit] != fate)
      }

      others |= if fates[at + k] != fate { u32(1) << k } else { 0 }
    }

    if others != 0 { return at + others.trailing_zeros() }
    at += 32
  }

  while at < fates.size and fates[at] == fate { at += 1 }
  at
}
