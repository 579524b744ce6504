// Keeps the first object of each group, and slides those together in their original order.

import ./arena { Arena, no_index }
import ./grouping { Grouping }

// Returns each object's new number, which it shares with the rest of its group. The groups are
// numbered in the order of their first members.
pub fn plan(take groups: Grouping) -> List<u32> {
  var numbers = List.filled(groups.count, no_index), next: u32 = 0
  var forwarding = take groups.group_of
  for edit group in forwarding {
    if numbers[group] == no_index {
      numbers[group] = next
      next += 1
    }

    group = numbers[group]
  }

  forwarding
}

// Moves the objects and redirects their links, as `plan` decided.
pub fn compact(edit arena: Arena, forwarding: [u32]) {
  var kept = 1, links_end = 0
  for object in 1..forwarding.size {
    if forwarding[object] != kept { continue }  // Its group has an earlier member.

    // Everything moves down, so no write reaches a place that's still to be read.
    links_start = links_end
    for at in arena.link_starts[object]..arena.link_starts[object + 1] {
      arena.links[links_end] = forwarding[arena.links[at]]
      links_end += 1
    }

    arena.contents[kept] = arena.contents[object]
    arena.link_starts[kept] = u32(links_start)
    kept += 1
  }

  arena.link_starts[kept] = u32(links_end)
  arena.shrink_to(kept)
}
