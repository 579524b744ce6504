// Finds what's reachable.

import ./arena { Arena, null }

// Says for each object whether a root leads to it. Null always counts as reached.
pub fn mark(arena: Arena, roots: [u32]) -> List<Bool> {
  // The stack is a list, since a chain can be far deeper than the call stack.
  var reached = List.filled(arena.count(), false), stack = List<u32>()
  reached[null] = true
  for root in roots {
    visit(root, edit reached, edit stack)
    while stack.pop() is some(object) {
      for target in arena.links_of(object) { visit(target, edit reached, edit stack) }
    }
  }

  reached
}

fn visit(object: u32, edit reached: [Bool], edit stack: List<u32>) {
  if reached[object] { return }
  reached[object] = true
  stack.push(object)
}
