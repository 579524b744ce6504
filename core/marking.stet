// Finds what's reachable. The old nodes are marked where they are, and the young ones are copied
// out from among their garbage, to follow the old.
//
// They're copied a cluster at a time. A cluster is all that one link or root leads to, apart
// from what's been copied already, and it ends at any object that can't be merged. Its nodes are
// numbered breadth first, so the list of their links is also the queue of what's left to copy.
// That also gives two copies of a structure the same layout, so the second is easy to leave out.

import ./arena { Arena, Old, leaf_at, position_of }
import ./clusters { Cluster, Original, Originals }
import ./nodes { Nodes, no_index, null }
import ./pool { Pool }
import ./savings { Usage }

// What a collection knows about a node.
pub type Fate =
  | dropped   // It's garbage, or another node stands for it.
  | distinct  // It's kept, and no node that's still undecided can be equal to it.
  | undecided

// Visits the start and the end of each run of nodes that have this fate.
pub inline fn each_run(fates: [Fate], fate: Fate, visit: fn(Int, Int)) {
  var end = 0
  while fates[end..].find(fate) is some(gap) {
    start = end + gap
    end = start + (fates[start..].find_where(other => other != fate) else fates.size - start)
    visit(start, end)
  }
}

pub data Marks {
  fates: List<Fate>,
  is_leaf_used: List<Bool>,  // This has an item for each entry of the pool of leaves.
  is_old_leaf_reached: List<Bool>,
  originals: List<Original>,
  unreachable: List<Usage>,
}

// Afterward, a link or a root gives a leaf's entry in place of its position, so equal leaves are
// already one.
pub fn mark(edit arena: Arena, edit roots: [u32]) -> Marks {
  old = arena.old
  node_count = arena.nodes.count()
  var from = replace(edit arena.nodes, Nodes.new()), from_start: u32 = 0

  // Whichever generation is smaller has to move, to make way for the copies.
  var to = if node_count > 2 * Int(old.nodes) {
    from.first(old.nodes)
  } else {
    from_start = old.nodes - 1
    young = from.split_off(old.nodes)
    replace(edit from, young)
  }

  var marker = Marker {
    from,
    from_start,
    node_count,
    to,
    old,
    node_pool: arena.node_pool,
    leaves: arena.leaves,
    fates: List.filled(old.nodes, Fate.dropped),
    is_leaf_reached: List.filled(arena.leaves.size, false),
    is_leaf_used: List.filled(arena.leaf_pool.count(), false),
  }

  marker.fates[null] = :distinct
  for edit root in roots {
    root = marker.follow(root)
    marker.catch_up()
  }

  unreachable = marker.tally_garbage(arena.leaf_pool, arena.usage.size)
  var fates = take marker.fates, is_leaf_used = take marker.is_leaf_used
  fates.grow_to(marker.to.count(), :undecided)
  for node in marker.unmergeable { fates[node] = :distinct }
  is_old_leaf_reached = copy marker.is_leaf_reached[..old.leaves]
  for entry, is_reached in is_old_leaf_reached { is_leaf_used[entry] |= is_reached }

  arena.nodes = take marker.to
  arena.leaves = [0]
  Marks {
    fates,
    is_leaf_used,
    is_old_leaf_reached,
    originals: marker.originals.list(),
    unreachable,
  }
}

// A node that's been copied has this for its contents, and its new number for its first link.
const moved = no_index

type Link { position: u32, target: u32 }

type Marker {
  from: Nodes,
  from_start: u32,  // The number that the first node of `from` had in the heap.
  node_count: Size,
  to: Nodes,
  old: Old,
  node_pool: read Pool,
  leaves: [u32],
  fates: List<Fate>,  // An old node is distinct once its links have been looked at.
  is_leaf_reached: List<Bool>,
  is_leaf_used: List<Bool>,
  old_to_mark: List<u32> = [],
  postponed: List<Link> = [],  // The links of unmergeable nodes, each of which may start a cluster.
  unmergeable: List<u32> = [],
  originals: Originals = Originals.new(),
  // Where `from` has the new numbers of this cluster's nodes.
  forwarding_positions: List<u32> = [],
}

// Marks all that has been put off, and whatever that leads to.
inline fn Marker.catch_up(edit self) {
  loop {
    while @old_to_mark.pop() is some(node) { @mark_old(node) }
    link = @postponed.pop() else return
    @to.links[link.position] = @follow(link.target)
  }
}

// Old nodes are still in breadth-first order, so what one leads to is mostly a run that starts with
// it. This grows that run for as long as it can, and only branches for a link that leaves it.
fn Marker.mark_old(edit self, first: u32) {
  old = @old
  var start = first, end = first + 1
  loop {
    var unmarked_end = start
    while unmarked_end < end and @fates[unmarked_end] == :dropped {
      @fates[unmarked_end] = :distinct
      unmarked_end += 1
    }

    for node in unmarked_end..end { @note_old(node) }
    if unmarked_end == start { return }

    is_run_broken = unmarked_end < end
    links_start = @to.link_starts[start]
    links = @to.links_in(start, unmarked_end)
    start = end
    for offset, link in links {
      is_old_leaf = position_of(link) < old.leaves
      @is_leaf_reached[if is_old_leaf { position_of(link) } else { 0 }] = true
      end += u32((link == end) & (link < old.nodes))
      if (not is_old_leaf) & (link -% first >= end - first) {
        if link >= old.nodes {
          @postponed.push(Link { position: links_start + u32(offset), target: link })
        } else if @fates[link] == :dropped {
          @old_to_mark.push(link)
        }
      }
    }

    if is_run_broken {
      for node in start..end { @note_old(node) }
      return
    }
  }
}

inline fn Marker.note_old(edit self, node: u32) {
  if @fates[node] == :dropped { @old_to_mark.push(node) }
}

// Copies the cluster that starts at the target, if there is one, and returns its new number.
fn Marker.follow(edit self, target: u32) -> u32 {
  first = u32(@to.count())
  var position = @to.links.size
  @forwarding_positions.clear()
  number = @visit(target)
  while position < @to.links.size {
    @to.links[position] = @visit(@to.links[position])
    position += 1
  }

  if number != first or @node_pool.entries[@to.contents[first]].state != :shareable {
    return number
  }

  cluster = Cluster { first, size: u32(@to.count()) - first }
  original = @originals.find_or_add(@to, cluster) else return number
  for offset, at in @forwarding_positions { @from.links[at] = original.first + u32(offset) }
  @to.truncate(first)
  original.first
}

// Returns the target's new number. If it has to be copied, its own links are left to visit later.
inline fn Marker.visit(edit self, target: u32) -> u32 {
  if target >= @node_count {
    entry = @leaves[position_of(target)]
    @is_leaf_reached[position_of(target)] = true
    @is_leaf_used[entry] = true
    return leaf_at(entry)
  }

  if target < @old.nodes {
    @note_old(target)
    return target
  }

  node = target - @from_start
  entry = replace(edit @from.contents[node], moved)
  start = @from.link_starts[node]
  if entry == moved { return @from.links[start] }

  @forwarding_positions.push(start)
  edit links = @from.links_of(node)
  if @node_pool.entries[entry].state == :shareable {
    for link in links { @to.links.push(link) }
  } else {
    @unmergeable.push(u32(@to.count()))
    for link in links {
      if link != null {
        @postponed.push(Link { position: u32(@to.links.size), target: link })
      }

      @to.links.push(null)
    }
  }

  links[0] = @to.finish(entry)
  links[0]
}

fn Marker.tally_garbage(self, leaf_pool: Pool, type_count: Size) -> List<Usage> {
  var garbage = List.filled(type_count, Usage {})
  each_run(@fates, :dropped, (start, end) => {
    for entry in @to.contents[start..end] { @node_pool.tally(entry, 1, edit garbage) }
  })

  for block in @from.contents[@old.nodes - @from_start..].chunks(256) {
    if all_moved(block) { continue }
    for entry in block {
      if entry != moved { @node_pool.tally(entry, 1, edit garbage) }
    }
  }

  var position = 0
  while @is_leaf_reached[position + 1..].find(false) is some(gap) {
    position += 1 + gap
    leaf_pool.tally(@leaves[position], 1, edit garbage)
  }

  garbage
}

fn all_moved(contents: [u32]) -> Bool {
  var common_bits = moved
  for entry in contents { common_bits &= entry }
  common_bits == moved
}
