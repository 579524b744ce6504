// What a collection knows about each node.

pub type Fate =
  | dropped   // It's garbage, or another node stands for it.
  | distinct  // It's kept, and no node that's still undecided can be equal to it.
  | undecided

// Visits the start and the end of each run of nodes that have this fate.
pub inline fn each_run(fates: [Fate], fate: Fate, visit: fn(Int, Int)) {
  var start = skip_until(fates, 0, other => other == fate)
  while start < fates.size {
    end = skip_until(fates, start, other => other != fate)
    visit(start, end)
    start = skip_until(fates, end, other => other == fate)
  }
}

pub inline fn skip_until(fates: [Fate], start: Int, is_wanted: fn(Fate) -> Bool) -> Int {
  start + (fates[start..].find_where(is_wanted) else fates.size - start)
}
