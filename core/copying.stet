// Copies the young nodes that are reachable out from among their garbage, a cluster at a time.
//
// A cluster is all that one link or root leads to, apart from what's old or has been copied
// already, and it ends at any object that can't be merged. Its nodes are numbered breadth first, so
// the list of their links is also the queue of what's left to copy. That also gives two copies of a
// structure the same layout, so the second is easy to leave out.

import ./arena { Arena }
import ./clusters { Cluster, Original, Originals, Space }
import ./nodes { leaf_at, no_index, null, position_of }
import ./pool { Entry }
import ./savings { Usage }

// A node that's been copied has this for its contents, and its new number for its first link.
const moved = no_index

// A link that's still to be followed. Its position is where it'll be once the copies are in place.
pub data Link { position: u32, target: u32 }

// What marking has come across, and left for later.
pub data Found {
  is_leaf_reached: List<Bool>,
  old_nodes: List<u32> = [],
  links: List<Link> = [],  // Those of unmergeable nodes, each of which may start a cluster.
  unmergeable: List<u32> = [],
  new_targets: List<u32> = [],  // The young objects that old ones link to, by their new numbers.
}

// The lists are longer than what's been copied, so that the hot loops needn't grow them.
pub type Copier {
  contents: List<u32> = [],
  links: List<u32> = [null],  // The first is spare, so that there's one before each cluster's.
  node_count: Size = 0,
  links_end: Size = 1,
  first_node: u32,    // The number of the first copy.
  links_offset: Int,  // Added to an index of `links`, this gives a link's position.
  originals: Originals = Originals.new(),

  // Where the new numbers of the latest cluster's nodes were put, in case it turns out to be a
  // copy.
  forwarding_positions: List<u32> = [],
  forwarding_stretches: List<Stretch> = [],
}

// Evenly spaced positions. The step wraps around if they go down.
type Stretch { start: u32, step: u32, count: u32 }

pub fn Copier.new(arena: Arena) -> Copier {
  first_node = arena.old.node_count
  Copier { first_node, links_offset: Int(arena.nodes.link_starts[first_node]) - 1 }
}

// Copies the cluster that starts at the target, if there is one, and returns its new number.
pub fn Copier.follow(edit self, edit arena: Arena, edit found: Found, target: u32) -> u32 {
  (first, links_start) = (@node_count, @links_end)

  // The link before the cluster's is borrowed, so that the target is treated like any other.
  borrowed = replace(edit @links[links_start - 1], target)
  position_count = @copy_cluster(edit arena, edit found, links_start - 1)
  number = replace(edit @links[links_start - 1], borrowed)
  if @node_count == first or arena.node_pool.entries[@contents[first]].state != :shareable {
    return number
  }

  cluster = Cluster { first: number, size: u32(@node_count - first) }
  space = Space { first_node: @first_node, contents: @contents, links: @links }
  original = @originals.find_or_add(space, cluster, u32(links_start), u32(@links_end - links_start))
    else return number
  distance = number - original
  edit from_links = arena.nodes.links[..]
  for at in @forwarding_positions[..position_count] { from_links[at] -= distance }
  for stretch in @forwarding_stretches {
    for k in 0..stretch.count {
      from_links[stretch.start +% u32.wrap(k) *% stretch.step] -= distance
    }
  }

  (@node_count, @links_end) = (first, links_start)
  original
}

pub fn Copier.follow_link(edit self, edit arena: Arena, edit found: Found, link: Link) {
  number = @follow(edit arena, edit found, link.target)
  index = link.position - @links_offset
  if index > 0 {
    @links[index] = number
  } else {
    arena.nodes.links[link.position] = number
    found.new_targets.push(number)
  }
}

// How far a cluster has been copied. The links from `at` up to `end` still have their old targets.
type Progress { at: Size, end: Size, count: Size, position_count: Size }

// Gives each link from `start` on its new target. A link to a leaf gets the leaf's entry in place
// of its position, so equal leaves are already one. Returns how many forwarding positions it noted.
fn Copier.copy_cluster(edit self, edit arena: Arena, edit found: Found, start: Size) -> Size {
  @forwarding_stretches.clear()
  first = @first_node + u32(@node_count)
  var done = Progress { at: start, end: start + 1, count: 0, position_count: 0 }
  while done.at < done.end {
    target = @links[done.at]
    is_young = @first_node <= target < arena.nodes.count()
    @make_room(done, if is_young { arena.nodes.links_of(target).size } else { 0 })
    from = Source {
      first_young: @first_node,
      first_copy: first + u32(done.count),
      link_starts: arena.nodes.link_starts,
      entries: arena.node_pool.entries,
      leaves: arena.leaves,
    }

    edit contents = @contents[@node_count + done.count..]
    before = done.at
    if is_young and done.end == done.at + 1 {
      stretch = copy_list(
        from,
        edit arena.nodes.contents,
        edit arena.nodes.links,
        edit contents,
        edit @links[done.at..],
      )
      if stretch.count > 0 {
        @forwarding_stretches.push(stretch)
        done = Progress {
          ..done,
          at: done.at + stretch.count,
          end: done.end + stretch.count,
          count: done.count + stretch.count,
        }

        continue
      }
    }

    done = copy_small_nodes(
      from,
      edit arena.nodes.contents,
      edit arena.nodes.links,
      edit contents,
      edit @links,
      edit @forwarding_positions[done.position_count..],
      edit found.is_leaf_reached,
      done,
    )
    if done.at > before { continue }
    if is_young {
      done = @copy_any_node(edit arena, edit found, done)
    } else {
      found.old_nodes.push(target)
    }

    done.at += 1
  }

  @node_count += done.count
  @links_end = done.end
  done.position_count
}

// Makes room for one more node with that many links, and for a stretch of small ones after it.
inline fn Copier.make_room(edit self, done: Progress, link_count: Size) {
  grow_past(edit @contents, @node_count + done.count)
  grow_past(edit @forwarding_positions, done.position_count)
  grow_past(edit @links, done.end + link_count + most_small_links)
}

inline fn grow_past(edit list: List<u32>, index: Size) {
  if index >= list.size { list.grow_to(index + 1 + min(index, 1 << 14), 0) }
}

fn Copier.copy_any_node(
  edit self,
  edit arena: Arena,
  edit found: Found,
  done: Progress,
) -> Progress {
  node = @links[done.at]
  number = @first_node + u32(@node_count + done.count)
  entry = replace(edit arena.nodes.contents[node], moved)
  @contents[@node_count + done.count] = entry
  @forwarding_positions[done.position_count] = arena.nodes.link_starts[node]
  @links[done.at] = number

  edit links = arena.nodes.links_of(node)
  edit copies = @links[done.end..][..links.size]
  if arena.node_pool.entries[entry].state == :shareable {
    copies.copy_from(links)
  } else {
    found.unmergeable.push(number)
    copies.fill(null)
    for slot, target in links {
      found.links.push(Link { position: u32(@links_offset + done.end + slot), target })
    }
  }

  links[0] = number
  Progress {
    at: done.at,
    end: done.end + links.size,
    count: done.count + 1,
    position_count: done.position_count + 1,
  }
}

// What the hot loops only read. `first_copy` is the number for the next node that's copied.
type Source {
  first_young: u32,
  first_copy: u32,
  link_starts: [u32],
  entries: [Entry],
  leaves: [u32],
}

const most_small_links = 16

// Deals with links until one leads to an old node, or to a young one that needs more care.
fn copy_small_nodes(
  from: Source,
  edit from_contents: [u32],
  edit from_links: [u32],
  edit contents: [u32],
  edit links: [u32],
  edit forwarding_positions: [u32],
  edit is_leaf_reached: [Bool],
  done: Progress,
) -> Progress {
  require is_leaf_reached.size == from.leaves.size, from.link_starts.size == from_contents.size + 1

  room = min(contents.size, forwarding_positions.size)
  var at: Size = done.at, end: Size = done.end, count: Size = 0
  while at < end {
    target = links[at]
    if target >= from_contents.size {
      links[at] = leaf_at(from.leaves[position_of(target)])
      is_leaf_reached[position_of(target)] = true
      from.leaves.prefetch(Int(position_of(target)) + 512)
    } else if from_contents[target] == moved {
      links[at] = from_links[from.link_starts[target]]
    } else if target >= from.first_young {
      entry = from_contents[target]
      start = Int(from.link_starts[target])
      size = from.entries[entry].link_count
      if from.entries[entry].state != :shareable
          or count >= room
          or end + most_small_links > links.size
          or start + most_small_links > from_links.size {
        break
      }

      // Copying a fixed number of links saves a branch on how many there are.
      if size == 1 {
        if end == at + 1 { break }
        links[end] = from_links[start]
      } else if size <= 4 {
        links[end..end + 4].copy_from(from_links[start..start + 4])
      } else if size <= most_small_links {
        links[end..end + most_small_links].copy_from(from_links[start..start + most_small_links])
      } else {
        break
      }

      // What's added together is usually reached together, so later clusters are likely to be here.
      from_links.prefetch(start + 1024)
      from_contents.prefetch(Int(target) + 256)
      from.link_starts.prefetch(Int(target) + 256)
      number = from.first_copy +% u32.wrap(count)
      from_contents[target] = moved
      from_links[start] = number
      links[at] = number
      contents[count] = entry
      forwarding_positions[count] = u32(start)
      count += 1
      end += size
    } else if target != null {
      break
    }

    at += 1
  }

  Progress { at, end, count: done.count + count, position_count: done.position_count + count }
}

// Copies nodes that have one link each. Each read would wait for the one before, so this expects
// the nodes and their links to be evenly spaced, as they are in a list that was built in one go.
// The first of `links` has to be to a young node.
fn copy_list(
  from: Source,
  edit from_contents: [u32],
  edit from_links: [u32],
  edit contents: [u32],
  edit links: [u32],
) -> Stretch {
  require from.link_starts.size == from_contents.size + 1

  room = min(contents.size, links.size - 1)
  var node = links[0], next = node, count: Size = 0, last_entry = moved
  first_start = from.link_starts[node]
  step = from_links[first_start] -% node
  link_step = (from.link_starts.get(node +% step) else first_start) -% first_start
  var start = first_start
  while count < room and from.first_young <= node < from_contents.size {
    entry = from_contents[node]
    if entry == moved or from.link_starts[node] != start { break }
    if entry != last_entry {
      if from.entries[entry].link_count != 1 or from.entries[entry].state != :shareable { break }
      last_entry = entry
    }

    number = from.first_copy +% u32.wrap(count)
    next = replace(edit from_links[start], number)
    from_contents[node] = moved
    links[count] = number
    contents[count] = entry
    count += 1
    if next -% node != step { break }
    node +%= step
    start +%= link_step
  }

  links[count] = next
  Stretch { start: first_start, step: link_step, count: u32(count) }
}

// Counts the young nodes that were left behind, and then puts the copies in their place.
pub fn Copier.finish(take self, edit arena: Arena, edit garbage: [Usage]) -> List<Original> {
  for block in arena.nodes.contents[@first_node..].chunks(256) {
    if all_moved(block) { continue }
    for entry in block {
      if entry != moved { arena.node_pool.tally(entry, 1, edit garbage) }
    }
  }

  @forwarding_positions = []
  @forwarding_stretches = []
  arena.nodes.replace_from(
    @first_node,
    @contents[..@node_count],
    @links[1..@links_end],
    arena.node_pool.entries,
  )
  @originals.list()
}

simd fn all_moved(contents: [u32]) -> Bool {
  var common_bits = moved
  for entry in contents { common_bits &= entry }
  common_bits == moved
}
