// Finds what's reachable, and copies those nodes out from among the garbage.
//
// The nodes are copied a cluster at a time. A cluster is all that one link or root leads to, apart
// from what's been copied already, and it ends at any object that can't be merged. Its nodes are
// numbered breadth first, so the list of their links is also the queue of what's left to copy.
// That also gives two copies of a structure the same layout, so the second is easy to leave out.

import ./arena { Arena, leaf_at, position_of }
import ./clusters { Cluster, Originals }
import ./nodes { Nodes, no_index, null }
import ./pool { Pool }
import ./savings { Usage }

// What a collection knows about a node.
pub type Fate =
  | dropped   // It's garbage, or another node stands for it.
  | distinct  // It's kept, and no node that's still undecided can be equal to it.
  | undecided

// Visits the start and the end of each run of nodes that have this fate.
pub inline fn each_run(fates: [Fate], fate: Fate, visit: fn(Int, Int)) {
  var end = 0
  while fates[end..].find(fate) is some(gap) {
    start = end + gap
    end = start + (fates[start..].find_where(other => other != fate) else fates.size - start)
    visit(start, end)
  }
}

pub data Marks {
  fates: List<Fate>,
  is_leaf_used: List<Bool>,  // This has an item for each entry of the pool of leaves.
  unreachable: List<Usage>,
}

// Afterward, a link or a root gives a leaf's entry in place of its position, so equal leaves are
// already one.
pub fn mark(edit arena: Arena, edit roots: [u32]) -> Marks {
  var marker = Marker {
    from: replace(edit arena.nodes, Nodes.new()),
    to: Nodes.new(),
    node_pool: arena.node_pool,
    leaves: arena.leaves,
    is_leaf_reached: List.filled(arena.leaves.size, false),
    is_leaf_used: List.filled(arena.leaf_pool.count(), false),
  }

  for edit root in roots {
    root = marker.follow(root)
    while marker.postponed.pop() is some(link) {
      marker.to.links[link.position] = marker.follow(link.target)
    }
  }

  var unreachable = List.filled(arena.usage.size, Usage {})
  for entry in marker.from.contents[1..] {
    if entry != moved { arena.node_pool.tally(entry, 1, edit unreachable) }
  }

  for position in 1..arena.leaves.size {
    if not marker.is_leaf_reached[position] {
      arena.leaf_pool.tally(arena.leaves[position], 1, edit unreachable)
    }
  }

  Marker { to, is_leaf_used, unmergeable, .. } = take marker
  var fates = List.filled(to.count(), Fate.undecided)
  for node in unmergeable { fates[node] = :distinct }
  arena.nodes = to
  arena.leaves = [0]
  Marks { fates, is_leaf_used, unreachable }
}

// A node that's been copied has this for its contents, and its new number for its first link.
const moved = no_index

type Link { position: u32, target: u32 }

type Marker {
  from: Nodes,
  to: Nodes,
  node_pool: read Pool,
  leaves: [u32],
  is_leaf_reached: List<Bool>,
  is_leaf_used: List<Bool>,
  postponed: List<Link> = [],  // The links of unmergeable nodes, each of which may start a cluster.
  unmergeable: List<u32> = [null],
  originals: Originals = Originals.new(),
  // Where `from` has the new numbers of this cluster's nodes.
  forwarding_positions: List<u32> = [],
}

// Copies the cluster that starts at the target, if there is one, and returns its new number.
fn Marker.follow(edit self, target: u32) -> u32 {
  first = u32(@to.count())
  var position = @to.links.size
  @forwarding_positions.clear()
  number = @visit(target)
  while position < @to.links.size {
    @to.links[position] = @visit(@to.links[position])
    position += 1
  }

  if number != first or @node_pool.entries[@to.contents[first]].state != :shareable {
    return number
  }

  cluster = Cluster { first, size: u32(@to.count()) - first }
  original = @originals.find_or_add(@to, cluster) else return number
  for offset, at in @forwarding_positions { @from.links[at] = original.first + u32(offset) }
  @to.truncate(first)
  original.first
}

// Returns the target's new number. If it has to be copied, its own links are left to visit later.
inline fn Marker.visit(edit self, target: u32) -> u32 {
  if target >= @from.count() {
    entry = @leaves[position_of(target)]
    @is_leaf_reached[position_of(target)] = true
    @is_leaf_used[entry] = true
    return leaf_at(entry)
  }

  if target == null { return null }
  entry = replace(edit @from.contents[target], moved)
  start = @from.link_starts[target]
  if entry == moved { return @from.links[start] }

  @forwarding_positions.push(start)
  edit links = @from.links_of(target)
  if @node_pool.entries[entry].state == :shareable {
    for link in links { @to.links.push(link) }
  } else {
    @unmergeable.push(u32(@to.count()))
    for link in links {
      if link != null {
        @postponed.push(Link { position: u32(@to.links.size), target: link })
      }

      @to.links.push(null)
    }
  }

  links[0] = @to.finish(entry)
  links[0]
}
