// Sorts the objects into groups by what can be read from each without following a link.

import ./arena { Arena }

// Groups are numbered from 0, and none is empty. Group 0 has null and everything unreachable, so
// keeping just the first object of each group also drops the garbage.
pub data Grouping { group_of: List<u32>, count: Size }

type Contents { type_index: u32, link_count: u32, bytes: [u8] }

// Shareable objects are together if they have the same type, bytes and number of links. Any other
// object that was reached is alone.
pub fn by_contents(arena: Arena, reached: [Bool]) -> Grouping {
  var group_of = List.filled(reached.size, u32(0)), count: u32 = 1
  var groups = Map<Contents, u32>()
  for object in 1..reached.size {
    if not reached[object] { continue }
    group = if arena.states[object] == :shareable {
      groups.get_or_insert(contents_of(arena, object), count)
    } else {
      count
    }

    group_of[object] = group
    if group == count { count += 1 }
  }

  Grouping { group_of, count }
}

fn contents_of(arena: Arena, object: Int) -> Contents {
  Contents {
    type_index: arena.types[object],
    link_count: u32(arena.links_of(object).size),
    bytes: arena.bytes_of(object),
  }
}
