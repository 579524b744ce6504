// Copies the young nodes that are reachable out from among their garbage, a cluster at a time.
//
// A cluster is all that one link or root leads to, apart from what's old or has been copied
// already, and it ends at any object that can't be merged. Its nodes are numbered breadth first, so
// the list of their links is also the queue of what's left to copy. That also gives two copies of a
// structure the same layout, so the second is easy to leave out.

part proofs/copying

import ./arena { Arena }
import ./clusters { Cluster, Original, Originals, Space }
import ./journal { Graph, Journal, Task, are_lowered }
import ./nodes { Nodes, leaf_at, no_index, null, position_of }
import ./savings { Usage }
import ./store { Entry }

// A node that's been copied has this for its entry, and its new number for its first link.
const moved = no_index

// A link that's still to be followed. Its position is where it'll be once the copies are in place.
pub data Link { position: u32, target: u32 }

// What marking has come across, and left for later.
pub data Found {
  is_leaf_reached: List<Bool>,
  old_nodes: List<u32> = [],
  links: List<Link> = [],  // Those of unmergeable nodes, each of which may start a cluster.
  unmergeable: List<u32> = [],
}

// The lists are longer than what's been copied, so that the hot loops needn't grow them.
pub type Copier {
  entry_ids: List<u32> = [],
  links: List<u32> = [null],  // The first is spare, so that there's one before each cluster's.
  node_count: Size = 0,
  links_end: Size = 1,
  first_node: u32,    // The number of the first copy.
  links_offset: Int,  // Added to an index of `links`, this gives a link's position.
  pub readonly originals: Originals = Originals.new(),

  // Where the new numbers of the latest cluster's nodes were put, in case it turns out to be a
  // copy.
  forwarding_positions: List<u32> = [],
  forwarding_stretches: List<Stretch> = [],
  pub readonly task: ProofOnly<Task>,
}

// Evenly spaced positions. The step wraps around if they go down.
type Stretch { start: u32, step: u32, count: u32 }

inline fn Stretch.position(self, index: Int) -> u32 { @start +% u32.wrap(index) *% @step }

pub fn Copier.new(arena: Arena) -> Copier {
  proved require arena.is_sound()
  claim result.fits(arena) and result.awaits([]) and result.task.journal.graph == graph_of(arena)

  first_node = arena.old.node_count
  spec blank = Journal.new(graph_of(arena))
  prove graph_of(arena).is_sound()
  Copier {
    first_node,
    links_offset: Int(arena.nodes.link_starts[first_node]) - 1,
    task: proof_only(
      Task { before: blank, target: null, old_links: [], earlier_links: [], journal: blank }
    ),
  }
}

// Copies the cluster that starts at the target, if there is one, and returns its new number.
pub fn Copier.follow(edit self, edit arena: Arena, edit found: Found, target: u32) -> u32 {
  proved require @fits(arena)
  spec before = old @task.journal
  claim @fits(arena) and @task.journal.keeps(before) and @task.journal.redirects(target, result)
  claim @old_links(arena) == (old self).old_links(old arena)
  claim every at in 1..old @links_end { @links[at] == (old @links)[at] }
  claim found.has_deferred(old found, @task.journal, old @links_end)
  claim if (old self).awaits(old found.links) { @awaits(found.links) }

  (first, links_start) = (@node_count, @links_end)

  // The link before the cluster's is borrowed, so that the target is treated like any other.
  borrowed = replace(edit @links[links_start - 1], target)
  @task = proof_only(
    Task {
      before,
      target,
      old_links: @old_links(arena),
      earlier_links: @links[..links_start - 1],
      journal: before,
    }
  )
  proof journal.start_task(@task, arena.nodes.entry_ids, arena.nodes.links, @links)
  position_count = @copy_cluster(edit arena, edit found, links_start - 1)
  proof journal.finish_task(@task, arena.nodes.entry_ids, arena.nodes.links, @links)
  number = replace(edit @links[links_start - 1], borrowed)
  spec after = @task.journal
  prove after.has_redirected(@links)
  prove @fits(arena)
  if @node_count == first or arena.node_pool.store.entries[@entry_ids[first]].state != :shareable {
    return number
  }

  prove after.is_copy(first) and number == @first_node + first
  cluster = Cluster { first: number, size: u32(@node_count - first) }
  space = Space { first_node: @first_node, entry_ids: @entry_ids, links: @links }
  original = @originals.find_or_add(space, cluster, u32(links_start), u32(@links_end - links_start))
    else return number
  distance = number - original.cluster.first
  proof repeat_is_found(before, after, space, cluster, original)
  proof journal.dropping_is_true(before, after, first - distance, @links)
  spec unlowered = arena.nodes.links
  lower_forwarding(
    edit arena.nodes.links,
    @forwarding_positions[..position_count],
    @forwarding_stretches,
    distance,
  )
  proof journal.dropping_forwards(
    before, after, distance, arena.nodes.entry_ids, unlowered, arena.nodes.links,
  )
  (@node_count, @links_end) = (first, links_start)
  @task = proof_only(Task { ..@task, journal: after.without_copies(before, distance) })

  prove @task.journal.has_redirected(@links)
  prove @has_true_originals(@task.journal)
  prove @has_copies()
  original.cluster.first
}

// Whether a young node has been copied, or left out as part of a copy of an earlier cluster.
pub inline fn is_moved(nodes: Nodes, node: u32) -> Bool { nodes.entry_ids[node] == moved }

// The number that a young node will have once the copies are in place, or none if it has no copy.
pub inline fn new_number(nodes: Nodes, node: u32) -> u32? {
  if is_moved(nodes, node) { nodes.links_of(node)[0] } else { none }
}

// Makes the nodes of a cluster that's been left out forward to those of its original.
inline fn lower_forwarding(
  edit links: [u32],
  positions: [u32],
  stretches: [Stretch],
  distance: u32,
) {
  claim are_lowered(old links, links, positions + all_positions(stretches), distance)

  for done, at in positions {
    invariant are_lowered(old links, links, positions[..done], distance)

    links[at] -= distance
  }

  for done, stretch in stretches {
    invariant are_lowered(old links, links, positions + all_positions(stretches[..done]), distance)

    for k in 0..stretch.count {
      invariant are_lowered(
        old links,
        links,
        positions + all_positions(stretches[..done]) + stretch.positions()[..k],
        distance,
      )

      links[stretch.position(k)] -= distance
    }
  }
}

pub fn Copier.follow_link(edit self, edit arena: Arena, edit found: Found, link: Link) {
  proved require @fits(arena) and @awaits(found.links + [link])
  spec old_links = (old self).old_links(old arena)
  claim found.links.size == old found.links.size
    or @task.journal.sources.size > old @task.journal.sources.size
  claim @fits(arena) and @awaits(found.links) and @task.journal.keeps(old @task.journal)
  claim found.has_deferred(old found, @task.journal, old @links_end)
  claim @old_links(arena).size == old_links.size
  claim every at, now in @old_links(arena) {
    if at == link.position {
      @task.journal.redirects(link.target, now)
    } else {
      now == old_links[at]
    }
  }

  number = @follow(edit arena, edit found, link.target)
  prove found.links.size == old found.links.size
    or is_deferred(@task.journal, found.links[old found.links.size], old @links_end)
  index = link.position - @links_offset
  if index > 0 { @links[index] = number } else { arena.nodes.links[link.position] = number }
}

// How far a cluster has been copied. The links from `at` up to `end` still have their old targets.
type Progress { at: Size, end: Size, count: Size, position_count: Size }

// Gives each link from `start` on its new target. A link to a leaf gets the leaf's entry in place
// of its position, so equal leaves are already one. Returns how many forwarding positions it noted.
//
// There are three ways to copy a node, and each pass takes the first that gets anywhere. The first
// two are only for speed.
// - `copy_list` is for a chain of shareable nodes with one link each, when no other link is
//   waiting.
// - `copy_small_nodes` is for most other shareable nodes. It also redirects the links that need no
//   copy, which are those to leaves and to nodes that have one already.
// - `copy_any_node` is for the rest, such as a node that's wide or can't be merged.
fn Copier.copy_cluster(edit self, edit arena: Arena, edit found: Found, start: Size) -> Size {
  proved require @is_for(arena) and @has_copies() and @task.journal == @task.before
  proved require @task.is_at(arena.nodes.entry_ids, arena.nodes.links, @links, start, start + 1)
  spec copied = old @node_count
  claim @is_for(arena) and @has_copies() and @task.continues(old @task)
  claim @task.is_at(arena.nodes.entry_ids, arena.nodes.links, @links, @links_end, @links_end)
  claim found.has_deferred(old found, @task.journal, start + 1)
  claim result <= @forwarding_positions.size
    and lists_each(
      @forwarding_positions[..result],
      @forwarding_stretches,
      @task.journal.positions_from(copied),
    )

  @forwarding_stretches.clear()
  var done = Progress { at: start, end: start + 1, count: 0, position_count: 0 }
  while done.at < done.end {
    decreases (arena.nodes.entry_ids.size - @node_count - done.count, done.end - done.at)
    invariant @has_reached(arena, done) and @task.continues(old @task)
    invariant found.has_deferred(old found, @task.journal, start + 1)

    proof journal.next_link(
      @task, arena.nodes.entry_ids, arena.nodes.links, @links, done.at, done.end,
    )
    (at, target) = (done.at, @links[done.at])
    is_young = @first_node <= target < arena.nodes.count()
    @make_room(arena, done, if is_young { arena.nodes.links_of(target).size } else { 0 })
    if is_young and done.end == at + 1 { done = @advance_by_list(edit arena, done) }
    if done.at == at { done = @advance_by_small_nodes(edit arena, edit found, done) }
    if done.at == at {
      done = @advance_by_one_link(edit arena, edit found, done, is_young)
    }
  }

  @node_count += done.count
  @links_end = done.end
  done.position_count
}

// Makes room for one more node with that many links, and for a stretch of small ones after it.
inline fn Copier.make_room(edit self, arena: Arena, done: Progress, link_count: Size) {
  proved require @has_reached(arena, done)
  claim @has_reached(arena, done) and (old @links).is_prefix_of(@links)

  grow_past(edit @entry_ids, @node_count + done.count)
  grow_past(edit @forwarding_positions, done.position_count)
  grow_past(edit @links, done.end + link_count + most_small_links)
  proof journal.room_step(
    @task,
    arena.nodes.entry_ids,
    arena.nodes.links,
    old @links,
    done.at,
    done.end,
    @links,
  )
}

inline fn grow_past(edit list: List<u32>, index: Size) {
  if index >= list.size { list.grow_to(index + 1 + min(index, 1 << 14), 0) }
}

inline fn Copier.advance_by_list(edit self, edit arena: Arena, done: Progress) -> Progress {
  proved require @has_reached(arena, done) and done.end == done.at + 1
  claim @has_advanced(old self, arena, done, result) and @task.journal.defers_none_from(done.end)

  from = Source {
    first_young: @first_node,
    first_copy: @first_node + u32(@node_count + done.count),
    link_starts: arena.nodes.link_starts,
    entries: arena.node_pool.store.entries,
    leaves: arena.leaves,
  }

  stretch = copy_list(
    from,
    edit arena.nodes.entry_ids,
    edit arena.nodes.links,
    edit @entry_ids[@node_count + done.count..],
    edit @links,
    done.at,
    edit @task,
  )
  proof journal.lists_grow(old @task.journal, @task.journal, @node_count)
  if stretch.count == 0 { return done }

  proof stretch_is_listed(
    @forwarding_positions[..done.position_count],
    @forwarding_stretches,
    (old @task.journal).positions_from(@node_count),
    stretch,
  )
  @forwarding_stretches.push(stretch)
  Progress {
    ..done,
    at: done.at + stretch.count,
    end: done.end + stretch.count,
    count: done.count + stretch.count,
  }
}

inline fn Copier.advance_by_small_nodes(
  edit self,
  edit arena: Arena,
  edit found: Found,
  done: Progress,
) -> Progress {
  proved require @has_reached(arena, done) and done.at < done.end
  claim @has_advanced(old self, arena, done, result) and @task.journal.defers_none_from(done.end)
  claim result.at > done.at or @needs_care(@links[done.at])

  from = Source {
    first_young: @first_node,
    first_copy: @first_node + u32(@node_count + done.count),
    link_starts: arena.nodes.link_starts,
    entries: arena.node_pool.store.entries,
    leaves: arena.leaves,
  }

  now = copy_small_nodes(
    from,
    edit arena.nodes.entry_ids,
    edit arena.nodes.links,
    edit @entry_ids[@node_count + done.count..],
    edit @links,
    edit @forwarding_positions[done.position_count..],
    edit found.is_leaf_reached,
    done,
    edit @task,
  )
  proof journal.lists_grow(old @task.journal, @task.journal, @node_count)
  prove @lists_new_positions(old self, done, now)
  now
}

// The next link is to a young node that has no copy yet, or to an old one, which is left for later.
inline fn Copier.advance_by_one_link(
  edit self,
  edit arena: Arena,
  edit found: Found,
  done: Progress,
  is_young: Bool,
) -> Progress {
  proved require @has_reached(arena, done) and done.at < done.end <= @links.size
  proved require @needs_care(@links[done.at])
    and is_young == (@first_node <= @links[done.at] < arena.nodes.count())
  claim @has_advanced(old self, arena, done, result) and result.at > done.at
  claim found.has_deferred(old found, @task.journal, done.end)

  if not is_young {
    target = @links[done.at]
    proof journal.redirect_step(
      @task, arena.nodes.entry_ids, arena.nodes.links, @links, done.at, done.end, target,
    )
    found.old_nodes.push(target)
    return Progress { ..done, at: done.at + 1 }
  }

  now = @copy_any_node(edit arena, edit found, done)
  proof journal.lists_grow(old @task.journal, @task.journal, @node_count)
  Progress { ..now, at: now.at + 1 }
}

fn Copier.copy_any_node(
  edit self,
  edit arena: Arena,
  edit found: Found,
  done: Progress,
) -> Progress {
  proved require @is_for(arena)
    and @task.is_at(arena.nodes.entry_ids, arena.nodes.links, @links, done.at, done.end)
  proved require done.at < done.end <= @links.size and not @task.journal.knows(@links[done.at])
  proved require @task.journal.sources.size == @node_count + done.count
  spec copied = old @task.journal.sources.size
  claim @task.continues(old @task) and @task.journal.sources.size == copied + 1
  claim @task.is_at(arena.nodes.entry_ids, arena.nodes.links, @links, result.at + 1, result.end)
  claim result.count == done.count + 1 and result.position_count == done.position_count + 1
  claim @entry_ids == (old @entry_ids).with_item_at(copied, @task.journal.entries_from(copied)[0])
  claim @forwarding_positions == (old @forwarding_positions).with_item_at(
    done.position_count,
    @task.journal.positions_from(copied)[0],
  )
  claim found.has_deferred(old found, @task.journal, done.end)

  proof journal.next_link(
    @task, arena.nodes.entry_ids, arena.nodes.links, @links, done.at, done.end,
  )
  node = @links[done.at]
  number = @first_node + u32(@node_count + done.count)
  entry = replace(edit arena.nodes.entry_ids[node], moved)
  @entry_ids[@node_count + done.count] = entry
  @forwarding_positions[done.position_count] = arena.nodes.link_starts[node]
  @links[done.at] = number

  edit links = arena.nodes.links_of(node)
  edit copies = @links[done.end..][..links.size]
  if arena.node_pool.store.entries[entry].state == :shareable {
    copies.copy_from(links)
  } else {
    found.unmergeable.push(number)
    copies.fill(null)
    for slot, target in links {
      invariant found.links.size == old found.links.size + slot
        and (old found.links).is_prefix_of(found.links)
      invariant every each in 0..slot {
        link = found.links[old found.links.size + each]
        link.position == @links_offset + done.end + each and link.target == links[each]
      }

      found.links.push(Link { position: u32(@links_offset + done.end + slot), target })
    }
  }

  links[0] = number
  proof journal.copy_step(
    @task,
    old arena.nodes.entry_ids,
    old arena.nodes.links,
    old @links,
    done.at,
    done.end,
    @links,
  )
  prove @task.journal.graph.nodes.targets(node) == (old arena).nodes.targets(node) by {
    journal.links_are_intact(
      @task,
      old arena.nodes.entry_ids,
      old arena.nodes.links,
      old @links,
      done.at,
      done.end,
    )
  }

  @task = proof_only(@task.with_copy(node))
  prove every at in done.end..@task.journal.targets.size {
    not @task.journal.is_deferred[at]
      or found.links[old found.links.size + at - done.end].position == @links_offset + at
  }

  Progress {
    at: done.at,
    end: done.end + links.size,
    count: done.count + 1,
    position_count: done.position_count + 1,
  }
}

// What the hot loops only read. `first_copy` is the number for the next node that's copied.
type Source {
  first_young: u32,
  first_copy: u32,
  link_starts: [u32],
  entries: [Entry],
  leaves: [u32],
}

const most_small_links = 16

// Deals with links until one leads to an old node, or to a young one that needs more care.
fn copy_small_nodes(
  from: Source,
  edit from_entry_ids: [u32],
  edit from_links: [u32],
  edit entry_ids: [u32],
  edit links: [u32],
  edit forwarding_positions: [u32],
  edit is_leaf_reached: [Bool],
  done: Progress,
  edit task: ProofOnly<Task>,
) -> Progress {
  require is_leaf_reached.size == from.leaves.size, from.link_starts.size == from_entry_ids.size + 1
  proved require from.is_for(task.journal)
    and task.is_at(from_entry_ids, from_links, links, done.at, done.end)
  spec first = old task.journal.sources.size
  claim task.continues(old task)
    and task.is_at(from_entry_ids, from_links, links, result.at, result.end)
  claim task.journal.defers_none_from(done.end)
  claim result.count > done.count or result.end == done.end
  claim task.journal.sources.size - first == result.count - done.count
    and result.count - done.count == result.position_count - done.position_count
  claim task.journal.entries_from(first).is_prefix_of(entry_ids)
  claim task.journal.positions_from(first).is_prefix_of(forwarding_positions)

  // If it gets nowhere, the next link is to an old node or to one that hasn't been copied.
  claim if result.at <= done.at < done.end {
    result == done
      and links == old links
      and (links[done.at] < from.first_young or not task.journal.knows(links[done.at]))
  }

  room = min(entry_ids.size, forwarding_positions.size)
  var at: Size = done.at, end: Size = done.end, count: Size = 0
  while at < end {
    decreases (from_entry_ids.size - count, end - at)
    invariant task.continues(old task) and task.is_at(from_entry_ids, from_links, links, at, end)
    invariant task.journal.sources.size == first + count
      and count <= room
      and task.journal.defers_none_from(done.end)

    proof journal.next_link(task, from_entry_ids, from_links, links, at, end)
    spec (entry_ids_before, from_before, links_before) = (from_entry_ids, from_links, links)
    target = links[at]
    if target >= from_entry_ids.size {
      links[at] = leaf_at(from.leaves[position_of(target)])
      is_leaf_reached[position_of(target)] = true
      from.leaves.prefetch(Int(position_of(target)) + 512)
    } else if from_entry_ids[target] == moved {
      links[at] = from_links[from.link_starts[target]]
    } else if target >= from.first_young {
      entry = from_entry_ids[target]
      start = Int(from.link_starts[target])
      size = from.entries[entry].link_count
      if from.entries[entry].state != :shareable
          or count >= room
          or end + most_small_links > links.size
          or start + most_small_links > from_links.size {
        break
      }

      // Copying a fixed number of links saves a branch on how many there are.
      if size == 1 {
        if end == at + 1 { break }
        links[end] = from_links[start]
      } else if size <= 4 {
        links[end..end + 4].copy_from(from_links[start..start + 4])
      } else if size <= most_small_links {
        links[end..end + most_small_links].copy_from(from_links[start..start + most_small_links])
      } else {
        break
      }

      // What's added together is usually reached together, so later clusters are likely to be here.
      from_links.prefetch(start + 1024)
      from_entry_ids.prefetch(Int(target) + 256)
      from.link_starts.prefetch(Int(target) + 256)
      number = from.first_copy +% u32.wrap(count)
      from_entry_ids[target] = moved
      from_links[start] = number
      links[at] = number
      proof journal.copy_step(task, entry_ids_before, from_before, links_before, at, end, links)
      task = proof_only(task.with_copy(target))
      entry_ids[count] = entry
      forwarding_positions[count] = u32(start)
      count += 1
      end += size
    } else if target != null {
      break
    }

    at += 1
  }

  Progress { at, end, count: done.count + count, position_count: done.position_count + count }
}

// Copies nodes that have one link each. Each read would wait for the one before, so this expects
// the nodes and their links to be evenly spaced, as they are in a list that was built in one go.
// The link at `at` has to be the last in the queue, and to a young node.
fn copy_list(
  from: Source,
  edit from_entry_ids: [u32],
  edit from_links: [u32],
  edit entry_ids: [u32],
  edit queue: [u32],
  at: Size,
  edit task: ProofOnly<Task>,
) -> Stretch {
  require from.link_starts.size == from_entry_ids.size + 1
  proved require from.is_for(task.journal)
    and task.is_at(from_entry_ids, from_links, queue, at, at + 1)
  spec first = old task.journal.sources.size
  claim task.continues(old task)
    and task.is_at(from_entry_ids, from_links, queue, at + result.count, at + result.count + 1)
  claim task.journal.defers_none_from(at + 1) and task.journal.sources.size == first + result.count
  claim task.journal.entries_from(first).is_prefix_of(entry_ids)
  claim task.journal.positions_from(first) == result.positions()
  claim result.count > 0 or queue == old queue

  edit links = queue[at..]
  room = min(entry_ids.size, links.size - 1)
  var node = links[0], next = node, count: Size = 0, last_entry = moved
  first_start = from.link_starts[node]
  step = from_links[first_start] -% node
  link_step = (from.link_starts.get(node +% step) else first_start) -% first_start
  var start = first_start
  while count < room and from.first_young <= node < from_entry_ids.size {
    decreases room - count
    invariant count <= room
      and next == node
      and start == Stretch { start: first_start, step: link_step, count: 0 }.position(count)
    invariant task.continues(old task)
      and task.is_at(
        from_entry_ids,
        from_links,
        (old queue)[..at] + links.with_item_at(count, next),
        at + count,
        at + count + 1,
      )
    invariant task.journal.sources.size == first + count and task.journal.defers_none_from(at + 1)
    invariant every each in 0..count {
      entry_ids[each] == task.journal.graph.entry(task.journal.sources[first + each])
        and Stretch { start: first_start, step: link_step, count: 0 }.position(each)
          == task.journal.graph.start(task.journal.sources[first + each])
    }

    invariant last_entry == moved
      or (from.entries.get(last_entry) is some(last)
        and last.link_count == 1
        and last.state == :shareable)
    invariant count > 0 or links.with_item_at(0, next) == (old queue)[at..]

    spec (entry_ids_before, from_before, queue_before) =
      (from_entry_ids, from_links, (old queue)[..at] + links.with_item_at(count, next))
    proof journal.next_link(
      task,
      from_entry_ids,
      from_links,
      queue_before,
      at + count,
      at + count + 1,
    )
    entry = from_entry_ids[node]
    if entry == moved or from.link_starts[node] != start { break }
    if entry != last_entry {
      if from.entries[entry].link_count != 1 or from.entries[entry].state != :shareable { break }
      last_entry = entry
    }

    number = from.first_copy +% u32.wrap(count)
    next = replace(edit from_links[start], number)
    from_entry_ids[node] = moved
    links[count] = number
    entry_ids[count] = entry
    proof journal.copy_step(
      task,
      entry_ids_before,
      from_before,
      queue_before,
      at + count,
      at + count + 1,
      (old queue)[..at] + links.with_item_at(count + 1, next),
    )
    task = proof_only(task.with_copy(node))
    count += 1
    if next -% node != step { break }
    node +%= step
    start +%= link_step
  }

  links[count] = next
  Stretch { start: first_start, step: link_step, count: u32(count) }
}

// Counts the young nodes that were left behind, and then puts the copies in their place.
pub fn Copier.finish(take self, edit arena: Arena, edit garbage: [Usage]) -> List<Original> {
  proved require @fits_nodes(arena) and @awaits([])
  claim (old @task.journal).is_in_place(arena.nodes)
    and (old self).old_links(old arena).is_prefix_of(arena.nodes.links)

  spec copies = @task.journal

  for block in arena.nodes.entry_ids[@first_node..].chunks(256) {
    if all_moved(block) { continue }
    for entry in block {
      if entry != moved { arena.node_pool.tally(entry, 1, edit garbage) }
    }
  }

  @forwarding_positions = []
  @forwarding_stretches = []
  arena.nodes.replace_from(
    @first_node,
    @entry_ids[..@node_count],
    @links[1..@links_end],
    arena.node_pool.store.entries,
  )
  prove every index in 0..@node_count + 1 {
    arena.nodes.link_starts[@first_node + index] == @links_offset + copies.starts[index]
  } by {
    prove index == 0 or copies.is_copy(index - 1)
  }

  @originals.list()
}

simd fn all_moved(entry_ids: [u32]) -> Bool {
  var common_bits = moved
  for entry in entry_ids { common_bits &= entry }
  common_bits == moved
}
