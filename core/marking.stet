// Finds what's reachable.

import ./arena { Arena, null }

// Says for each object whether a root leads to it. Null always counts as reached.
pub fn mark(arena: Arena, roots: [u32]) -> List<Bool> {
  // With a queue and not a stack, the next objects are known early, so their cache misses overlap.
  var reached = List.filled(arena.count(), false), queue = Deque<u32>()
  reached[null] = true
  for root in roots {
    visit(root, edit reached, edit queue)
    while queue.pop_front() is some(object) {
      for target in arena.links_of(object) { visit(target, edit reached, edit queue) }
    }
  }

  reached
}

fn visit(object: u32, edit reached: [Bool], edit queue: Deque<u32>) {
  if reached[object] { return }
  reached[object] = true
  queue.push_back(object)
}
