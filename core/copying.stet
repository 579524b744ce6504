// Copies the young nodes that are reachable out from among their garbage, a cluster at a time.
//
// A cluster is all that one link or root leads to, apart from what's old or has been copied
// already, and it ends at any object that can't be merged. Its nodes are numbered breadth first, so
// the list of their links is also the queue of what's left to copy. That also gives two copies of a
// structure the same layout, so the second is easy to leave out.

import hint
import ./arena { Arena }
import ./clusters { Cluster, Original, Originals, Space }
import ./nodes { leaf_at, no_index, null, position_of }
import ./savings { Usage }

// A node that's been copied has this for its contents, and its new number for its first link.
const moved = no_index

// A link that's still to be followed. Its position is where it'll be once the copies are in place.
pub data Link { position: u32, target: u32 }

// What copying has come across, and left for later.
pub data Found {
  is_leaf_reached: List<Bool>,
  old_nodes: List<u32> = [],
  links: List<Link> = [],  // Those of unmergeable nodes, each of which may start a cluster.
  unmergeable: List<u32> = [],
  new_targets: List<u32> = [],  // The young objects that old ones link to, by their new numbers.
}

// The lists have room for every young node from the start. Memory that's never written is free.
pub type Copier {
  contents: List<u32>,
  links: List<u32>,  // The first is spare, so that there's one before each cluster's.
  forwarding_positions: List<u32>,  // Where the new numbers of the latest cluster's nodes are.
  node_count: u32 = 0,
  links_end: u32 = 1,
  first_node: u32,    // The number of the first copy.
  links_offset: Int,  // Added to an index of `links`, this gives a link's position.
  originals: Originals = Originals.new(),
}

pub fn Copier.new(arena: Arena) -> Copier {
  young_count = arena.nodes.count() - arena.old.node_count
  old_links = Int(arena.nodes.link_starts[arena.old.node_count])
  Copier {
    contents: List.filled(young_count, u32(0)),
    links: List.filled(1 + arena.nodes.links.size - old_links, null),
    forwarding_positions: List.filled(young_count, u32(0)),
    first_node: arena.old.node_count,
    links_offset: old_links - 1,
  }
}

// Copies the cluster that starts at the target, if there is one, and returns its new number.
pub fn Copier.follow(edit self, edit arena: Arena, edit found: Found, target: u32) -> u32 {
  (first, links_start) = (@node_count, @links_end)

  // The link before the cluster's is borrowed, so that the target is treated like any other.
  borrowed = replace(edit @links[links_start - 1], target)
  @copy_from(edit arena, edit found, links_start - 1)
  number = replace(edit @links[links_start - 1], borrowed)
  if @node_count == first or arena.node_pool.entries[@contents[first]].state != :shareable {
    return number
  }

  cluster = Cluster { first: number, size: @node_count - first }
  space = Space { first_node: @first_node, contents: @contents, links: @links }
  original =
    @originals.find_or_add(space, cluster, links_start, @links_end - links_start) else return number
  for offset, at in @forwarding_positions[..cluster.size] {
    arena.nodes.links[at] = original + u32(offset)
  }

  (@node_count, @links_end) = (first, links_start)
  original
}

pub fn Copier.follow_link(edit self, edit arena: Arena, edit found: Found, link: Link) {
  number = @follow(edit arena, edit found, link.target)
  index = link.position - @links_offset
  if index > 0 {
    @links[index] = number
  } else {
    arena.nodes.links[link.position] = number
    found.new_targets.push(number)
  }
}

// Gives each link from `start` on its new target. A link to a leaf gets the leaf's entry in place
// of its position, so equal leaves are already one.
fn Copier.copy_from(edit self, edit arena: Arena, edit found: Found, start: Int) {
  hint.no_inline()
  edit from_contents = arena.nodes.contents[..]
  edit from_links = arena.nodes.links[..]
  link_starts = arena.nodes.link_starts[..from_contents.size + 1]
  entries = arena.node_pool.entries[..]
  leaves = arena.leaves[..]
  edit is_leaf_reached = found.is_leaf_reached[..leaves.size]
  edit contents = @contents[@node_count..]
  edit forwarding_positions = @forwarding_positions[..contents.size]
  edit links = @links[..]
  first_young = @first_node
  first = first_young + @node_count

  var at = start, end = start + 1, count = 0
  while at < end {
    target = links[at]
    if target >= from_contents.size {
      links[at] = leaf_at(leaves[position_of(target)])
      is_leaf_reached[position_of(target)] = true
    } else if target < first_young {
      if target != null { found.old_nodes.push(target) }
    } else if from_contents[target] == moved {
      links[at] = from_links[link_starts[target]]
    } else {
      entry = replace(edit from_contents[target], moved)
      from = Int(link_starts[target])
      size = link_starts[target + 1] - from
      number = first + u32(count)
      if entries[entry].state != :shareable {
        hint.cold_path()
        found.unmergeable.push(number)
        for slot, link in from_links[from..from + size] {
          found.links.push(Link { position: u32(@links_offset + end + slot), target: link })
          links[end + slot] = null
        }
      } else if size == 1 {
        links[end] = from_links[from]
      } else if size <= 8 and from + 8 <= from_links.size and end + 8 <= links.size {
        links[end..end + 8].copy_from(from_links[from..from + 8])
      } else {
        links[end..end + size].copy_from(from_links[from..from + size])
      }

      from_links[from] = number
      links[at] = number
      contents[count] = entry
      forwarding_positions[count] = u32.wrap(from)
      count += 1
      end += size

      // Along a list, each read would wait for the one before. So this expects equal steps.
      if end == at + 2 {
        step = links[at + 1] -% target
        var next = target +% step
        while first_young <= next < from_contents.size
            and links[at + 1] == next
            and from_contents[next] != moved
            and link_starts[next + 1] - link_starts[next] == 1
            and entries[from_contents[next]].state == :shareable {
          position = link_starts[next]
          at += 1
          links[at] = first + u32(count)
          links[at + 1] = replace(edit from_links[position], first + u32(count))
          contents[count] = replace(edit from_contents[next], moved)
          forwarding_positions[count] = position
          count += 1
          next +%= step
        }

        end = at + 2
      }
    }

    at += 1
  }

  @node_count += u32(count)
  @links_end = u32(end)
}

// Counts the young nodes that were left behind, and then puts the copies in their place.
pub fn Copier.finish(take self, edit arena: Arena, edit garbage: [Usage]) -> List<Original> {
  for block in arena.nodes.contents[@first_node..].chunks(256) {
    if all_moved(block) { continue }
    for entry in block {
      if entry != moved { arena.node_pool.tally(entry, 1, edit garbage) }
    }
  }

  @forwarding_positions = []
  arena.nodes.replace_from(
    @first_node,
    @contents[..@node_count],
    @links[1..@links_end],
    arena.node_pool.entries,
  )
  @originals.list()
}

simd fn all_moved(contents: [u32]) -> Bool {
  var common_bits = moved
  for entry in contents { common_bits &= entry }
  common_bits == moved
}
