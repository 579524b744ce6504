// What the proofs call an item's position, before and after some of its list have been dropped.

// The number of items that are kept before that position, which is its new one if it's kept too.
pub spec fn rank(is_kept: [Bool], position: Int) -> Int {
  decreases position
  claim 0 <= result <= max(position, 0)

  if position <= 0 {
    0
  } else {
    rank(is_kept, position - 1) + Int(is_kept.get(position - 1) == true)
  }
}

// Where the item that now has that position came from.
pub spec fn origin(is_kept: [Bool], position: Int) -> Int {
  opaque

  claim if 0 <= position < rank(is_kept, is_kept.size) {
    0 <= result < is_kept.size and is_kept[result] and rank(is_kept, result) == position
  }

  origin_before(is_kept, is_kept.size, position)
}

spec fn origin_before(is_kept: [Bool], end: Int, position: Int) -> Int {
  decreases end
  claim if 0 <= position < rank(is_kept, end) {
    0 <= result < end and is_kept.get(result) == true and rank(is_kept, result) == position
  }

  if end <= 0 or rank(is_kept, end - 1) <= position { return end - 1 }
  origin_before(is_kept, end - 1, position)
}

pub proof fn keeps_order(is_kept: [Bool], earlier: Int, later: Int) {
  about rank(is_kept, earlier), rank(is_kept, later)

  require 0 <= earlier < later

  claim rank(is_kept, earlier) + Int(is_kept.get(earlier) == true) <= rank(is_kept, later)
  claim rank(is_kept, later) - rank(is_kept, earlier)
    <= later - earlier - Int(is_kept.get(earlier) != true)
}

pub proof fn in_run(is_kept: [Bool], start: Int, end: Int, are_kept: Bool) {
  require 0 <= start <= end <= is_kept.size, every at in start..end { is_kept[at] == are_kept }
  claim every at in start..end + 1 {
    rank(is_kept, at) == rank(is_kept, start) + if are_kept { at - start } else { 0 }
  }
}
