// Splits groups until the members of each point, slot by slot, into the same groups. This is
// Hopcroft's algorithm, with a link's slot as its label.
//
// Each group takes one turn as a splitter: the objects that point into it through some slot are
// split from those that don't. When a group splits, only its smaller part needs a new turn. The
// larger one either still has its turn to come, or is covered by those of the whole and the smaller
// part. So an object is in at most log2(n) + 1 splitters, and m links take O(m log n) time, where
// comparing all the groups over and over would take a round for each object of a chain.

import ./fates { Fate, keeps_decided }
import ./grouping { Candidates, Grouping }
import ./nodes { Nodes, no_index }
import ./partition { Partition }

// Says that a node is dropped, since an earlier one that's kept can stand for it.
pub data Merge { node: u32, into: u32 }

// Decides the fate of each node that's undecided. The first of each group is kept.
pub fn decide(nodes: Nodes, edit fates: [Fate], edit merges: List<Merge>) {
  claim keeps_decided(old fates, fates) and not fates.has(:undecided)
  claim (old merges).is_prefix_of(merges)

  candidates = Candidates.new(fates)
  groups = refine(nodes, candidates, grouping.by_contents(nodes, candidates))
  var leaders = List.filled(groups.count, no_index)
  for position, node in candidates.nodes {
    invariant every done in 0..position { fates[candidates.nodes[done]] != :undecided }

    edit leader = leaders[groups.group_of[position]]
    if leader == no_index {
      leader = node
      fates[node] = :distinct
    } else {
      merges.push(Merge { node, into: leader })
      fates[node] = :dropped
    }
  }
}

// The members of each group have to link to candidates in the same slots.
fn refine(nodes: Nodes, candidates: Candidates, take groups: Grouping) -> Grouping {
  if groups.count <= 1 or groups.count == candidates.nodes.size { return groups }

  backlinks = Backlinks.new(nodes, candidates)
  var by_slot = SlotLists.new(backlinks.slot_count)
  var partition = Partition.new(groups)

  // The groups take turns in the order of their numbers, so each new one joins the end of the line.
  // The first needs no turn, since a link that's into no other group has to be into that one.
  var splitter = 1
  spec most_groups = partition.most_groups()
  while splitter < partition.group_count() {
    decreases partition.most_groups() - splitter
    invariant partition.most_groups() == most_groups

    prefetch_later_turns(partition, backlinks, splitter)

    // The links are gathered before any split, since the splitter itself may be split.
    backlinks.gather(partition.members_of(splitter), edit by_slot)
    while by_slot.remove_slot(source => partition.pick(source)) {
      decreases by_slot.slots_in_use.size
      invariant partition.most_groups() == most_groups

      partition.split()
    }

    splitter += 1
  }

  partition.finish()
}

// A small group's turn is a series of cache misses, each of which needs the one before. So this
// starts one step of that series for each of four groups that are coming up. It's only for speed.
fn prefetch_later_turns(partition: Partition, backlinks: Backlinks, splitter: Int) {
  if splitter + 16 >= partition.group_count() { return }
  partition.members_of(splitter + 16).prefetch(0)
  for target in first_few(partition, splitter + 12) { backlinks.starts.prefetch(target) }
  for target in first_few(partition, splitter + 8) { backlinks.into(target).prefetch(0) }
  for target in first_few(partition, splitter + 4) {
    for link in backlinks.into(target).first_items(4) { partition.prefetch(link.source) }
  }
}

fn first_few(partition: Partition, group: Int) -> [u32] {
  partition.members_of(group).first_items(4)
}

type Backlink { source: u32, slot: u32 }

// The links that could split a group, sorted by their targets.
type Backlinks { starts: List<u32>, links: List<Backlink>, slot_count: Size }

fn Backlinks.new(nodes: Nodes, candidates: Candidates) -> Backlinks {
  // Each start first counts its links, then moves to their end, and then back as they're filled in.
  var starts = List.filled(candidates.nodes.size + 1, u32(0)), slot_count = 0
  each_link(nodes, candidates, (link, target) => {
    starts[target] += 1
    slot_count = max(slot_count, Int(link.slot) + 1)
  })

  var total: u32 = 0
  for edit start in starts {
    total += start
    start = total
  }

  var links = List.filled(total, Backlink { source: 0, slot: 0 })
  each_link(nodes, candidates, (link, target) => {
    starts[target] -= 1
    links[starts[target]] = link
  })

  Backlinks { starts, links, slot_count }
}

fn Backlinks.into(self, target: u32) -> [Backlink] { @links[@starts[target]..@starts[target + 1]] }

fn Backlinks.gather(self, targets: [u32], edit by_slot: SlotLists) {
  for at, target in targets {
    if targets.get(at + 16) is some(later) { @starts.prefetch(later) }
    if targets.get(at + 8) is some(later) { @into(later).prefetch(0) }
    for link in @into(target) { by_slot.add(link) }
  }
}

// Visits the links from one candidate to another.
fn each_link(nodes: Nodes, candidates: Candidates, visit: fn(Backlink, u32)) {
  for source, node in candidates.nodes {
    for slot, link in nodes.links_of(node) {
      target = candidates.position_of(link)
      if target != no_index {
        visit(Backlink { source: u32(source), slot: u32(slot) }, target)
      }
    }
  }
}

type ListItem { source: u32, next: u32 }

// A linked list of sources for each slot. Only the slots in use are ever visited, so one very wide
// object doesn't slow down every turn.
type SlotLists { heads: List<u32>, items: List<ListItem>, slots_in_use: List<u32> }
  // A list only leads back to earlier items, so it ends.
  claim every at, item in @items { item.next == no_index or item.next < at }
  claim every slot, head in @heads {
    head == no_index or (head < @items.size and @slots_in_use.any(used => used == slot))
  }

fn SlotLists.new(slot_count: Size) -> SlotLists {
  SlotLists { heads: List.filled(slot_count, no_index), items: [], slots_in_use: [] }
}

fn SlotLists.add(edit self, link: Backlink) {
  next = replace(edit @heads[link.slot], u32(@items.size))
  if next == no_index { @slots_in_use.push(link.slot) }
  @items.push(ListItem { source: link.source, next })
}

// Empties one slot's list into `visit`, or returns false if all of them are empty.
fn SlotLists.remove_slot(edit self, visit: fn(u32)) -> Bool {
  slot = @slots_in_use.pop() else return false
  var at = replace(edit @heads[slot], no_index)
  while at != no_index {
    decreases if at == no_index { 0 } else { at + 1 }

    visit(@items[at].source)
    at = @items[at].next
  }

  if @slots_in_use.is_empty() { @items.clear() }
  true
}
