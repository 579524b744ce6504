// Sorts the objects into groups by what can be read from each without following a link.

import ./arena { Arena }

// Groups are numbered from 0, and none is empty. Group 0 has null and everything unreachable, so
// keeping just the first object of each group also drops the garbage.
pub data Grouping { group_of: List<u32>, count: Size }

// Shareable objects are together if they have the same type, bytes and number of links. Any other
// object that was reached is alone.
pub fn by_contents(arena: Arena, reached: [Bool]) -> Grouping {
  var group_of = List.filled(reached.size, u32(0)), count: u32 = 1
  var groups = List.filled(arena.pool.count(), u32(0))
  for object in 1..reached.size {
    if not reached[object] { continue }
    edit group = groups[arena.contents[object]]
    if group == 0 {
      group = count
      count += 1
    }

    group_of[object] = group
  }

  Grouping { group_of, count }
}
