// What copying has done so far, in plain terms. Only claims use this: the real copier overwrites
// the nodes as it goes, and keeps none of it.

part proofs/journal

import ./nodes { Nodes, no_index, null, position_of }
import ./renumbering { Renumbering }
import ./store { Entry }

// The objects as they were when marking began.
pub spec data Graph { nodes: Nodes, entries: List<Entry>, leaves: List<u32>, first_young: u32 }

pub spec fn Graph.is_sound(self) -> Bool {
  @nodes.has_runs()
    and null < @first_young <= @nodes.entry_ids.size
    and @nodes.entry_ids.size + @leaves.size <= no_index
    and @entries.size <= no_index
    and (every entry in @leaves { @nodes.entry_ids.size + entry < no_index })
    and (every a in 0..@nodes.entry_ids.size {
      every b in 0..@nodes.entry_ids.size { a == b or @entry(a) != @entry(b) or @is_shareable(a) }
    })
    and every node in 0..@nodes.entry_ids.size {
      @nodes.entry_ids[node] < @entries.size
        and @end(node) == @start(node) + @entries[@nodes.entry_ids[node]].link_count
        and (node == null or @start(node) < @end(node))
    }
}

pub spec fn Graph.is_young(self, object: Int) -> Bool {
  @first_young <= object < @nodes.entry_ids.size
}

pub spec fn Graph.start(self, node: Int) -> Int { @nodes.link_starts.get(node) else 0 }
pub spec fn Graph.end(self, node: Int) -> Int { @start(node + 1) }
pub spec fn Graph.link(self, position: Int) -> u32 { @nodes.links.get(position) else null }
pub spec fn Graph.entry(self, node: Int) -> u32 { @nodes.entry_ids.get(node) else 0 }

pub spec fn Graph.is_shareable(self, node: Int) -> Bool {
  @entries.get(@entry(node)) is some(entry) and entry.state == :shareable
}

pub spec data Journal {
  graph: Graph,
  numbers: Renumbering,
  sources: List<u32>,       // The node that each copy was made from.
  starts: List<Int>,        // Where each copy's links start, and where the last one's end.
  targets: List<u32>,       // What each of those links pointed at in the graph.
  is_deferred: List<Bool>,  // Whether each is an unmergeable node's, and so is followed later.
}

// An old node keeps its number, and a leaf gets that of its entry.
pub spec fn Journal.new(graph: Graph) -> Journal {
  opaque

  claim if graph.is_sound() { result.is_true() }
  claim result.graph == graph and result.sources.size == 0 and result.targets.size == 1
  claim every node in 0..graph.nodes.entry_ids.size {
    not graph.is_young(node) or result.numbers.nodes.get(node) == no_index
  }

  nodes = range_list(0, graph.nodes.entry_ids.size)
    .map(node => if node < graph.first_young { u32.wrap(node) } else { no_index })
  numbers = Renumbering { nodes, leaves: graph.leaves.map(entry => ~entry) }
  Journal { graph, numbers, sources: [], starts: [1], targets: [null], is_deferred: [false] }
}

// Whether the object has its new number.
pub spec fn Journal.knows(self, object: u32) -> Bool {
  not @graph.is_young(object) or @numbers.of(object) != no_index
}

pub spec fn Journal.redirects(self, target: u32, link: u32) -> Bool {
  @knows(target) and link == @numbers.of(target)
}

pub spec fn Journal.is_true(self) -> Bool {
  @graph.is_sound()
    and @numbers.nodes.size == @graph.nodes.entry_ids.size
    and @numbers.leaves.size == @graph.leaves.size
    and (every position, entry in @graph.leaves { @numbers.leaves[position] == no_index - entry })
    and (every node in 0..@graph.first_young { @numbers.nodes[node] == node })
    and @graph.first_young + @sources.size <= @numbers.nodes.size
    and @starts.size == @sources.size + 1
    and @starts[0] == 1
    and @starts[@sources.size] == @targets.size
    and @is_deferred.size == @targets.size
    and (every later in 0..@starts.size {
      every earlier in 0..later { @starts[earlier] < @starts[later] }
    })
    and (every index in 0..@sources.size { @is_copy(index) })
    and every node in Int(@graph.first_young)..@numbers.nodes.size {
      @numbers.nodes[node] == no_index or @has_copy(node)
    }
}

pub spec fn Journal.is_copy(self, index: Int) -> Bool {
  source = @sources.get(index) else return false
  start = @starts.get(index) else return false
  end = @starts.get(index + 1) else return false
  @graph.is_young(source)
    and @numbers.of(source) == @graph.first_young + index
    and end - start == @graph.end(source) - @graph.start(source)
    and every at in start..end {
      @targets.get(at) == @graph.link(@graph.start(source) + at - start)
        and @is_deferred.get(at) == not @graph.is_shareable(source)
    }
}

// Whether the node's new number is that of its own copy, or of a copy of a node that reads the
// same.
pub spec fn Journal.has_copy(self, node: Int) -> Bool {
  number = @numbers.nodes.get(node) else return false
  source = @sources.get(number - @graph.first_young) else return false
  source == node
    or (@graph.entry(source) == @graph.entry(node)
      and @graph.is_shareable(node)
      and every at in @graph.start(node)..@graph.end(node) {
        @are_merged(@graph.link(at), @graph.link(@graph.start(source) + at - @graph.start(node)))
      })
}

pub spec fn Journal.are_merged(self, a: u32, b: u32) -> Bool {
  @knows(a) and @knows(b) and @numbers.of(a) == @numbers.of(b)
}

// Whether nothing that the earlier journal said has changed, and each node that has got its number
// since then is one of the later copies.
pub spec fn Journal.extends(self, earlier: Journal) -> Bool {
  @keeps(earlier) and every node: u32 {
    earlier.knows(node)
      or not @knows(node)
      or (@numbers.of(node) >= @graph.first_young + earlier.sources.size
        and @sources.get(@numbers.of(node) - @graph.first_young) == node)
  }
}

pub spec fn Journal.keeps(self, earlier: Journal) -> Bool {
  @graph == earlier.graph
    and earlier.sources.is_prefix_of(@sources)
    and earlier.starts.is_prefix_of(@starts)
    and earlier.targets.is_prefix_of(@targets)
    and earlier.is_deferred.is_prefix_of(@is_deferred)
    and every object: u32 {
      not earlier.knows(object) or @numbers.of(object) == earlier.numbers.of(object)
    }
}

pub spec fn Journal.with_copy(self, node: u32) -> Journal {
  links = @graph.nodes.targets(node)
  number = u32.wrap(@graph.first_young + @sources.size)
  nodes = if node < @numbers.nodes.size {
    @numbers.nodes.with_item_at(node, number)
  } else {
    @numbers.nodes
  }

  Journal {
    graph: @graph,
    numbers: Renumbering { ..@numbers, nodes },
    sources: @sources + [node],
    starts: @starts + [@targets.size + links.size],
    targets: @targets + links,
    is_deferred: @is_deferred + links.map(_ => not @graph.is_shareable(node)),
  }
}

// Whether these are the real nodes' lists. One that has been copied has `no_index` for its
// entry, and its new number for its first link.
pub spec fn Journal.forwards(self, entry_ids: [u32], links: [u32]) -> Bool {
  entry_ids.size == @graph.nodes.entry_ids.size
    and links.size == @graph.nodes.links.size
    and (every node in 0..entry_ids.size { @forwards_node(entry_ids, links, node) })
}

pub spec fn Journal.forwards_node(self, entry_ids: [u32], links: [u32], node: Int) -> Bool {
  if not @graph.is_young(node) { return entry_ids.get(node) == @graph.entry(node) }
  number = @numbers.nodes.get(node) else no_index
  if number != no_index {
    return entry_ids.get(node) == no_index and links.get(@graph.start(node)) == number
  }

  entry_ids.get(node) == @graph.entry(node)
    and every at in @graph.start(node)..@graph.end(node) { links.get(at) == @graph.link(at) }
}

// The cluster that's being copied: the journal from before it, the link that led to it, and the
// links that it has to leave alone, which are the old nodes' and the earlier copies'.
pub spec data Task {
  before: Journal,
  target: u32,
  old_links: List<u32>,
  earlier_links: List<u32>,
  journal: Journal,
}

// Whether this is the same task, once more nodes have been copied.
pub spec fn Task.continues(self, earlier: Task) -> Bool {
  self == Task { ..earlier, journal: @journal } and @journal.keeps(earlier.journal)
}

// The entry of each copy from that one on.
pub spec fn Journal.entries_from(self, first: Int) -> [u32] {
  @sources[max(0, min(first, @sources.size))..].map(source => @graph.entry(source))
}

// Where each of those copies' numbers was left, in the graph's links.
pub spec fn Journal.positions_from(self, first: Int) -> [u32] {
  @sources[max(0, min(first, @sources.size))..].map(source => u32(@graph.start(source)))
}

pub spec fn Journal.defers_none_from(self, start: Int) -> Bool {
  every position in max(start, 0)..@is_deferred.size { not @is_deferred[position] }
}

// Whether these are the cluster's links, of which those before `at` have been redirected. The link
// that led to the cluster comes just before them.
pub spec fn Task.has_queue(self, links: [u32], at: Int, end: Int) -> Bool {
  (first, start) = (@before.sources.size, @before.targets.size - 1)
  0 <= start <= at <= end <= links.size
    and end == @journal.targets.size
    and end > start
    and (@journal.sources.size > first or end == start + 1)
    and @earlier_links == links[..start]
    and (@journal.sources.get(first) else @target) == @target
    and @has_link(links[start], @target, start < at)
    and every position in start + 1..end {
      @journal.is_deferred.get(position) == true
        or @has_link(links[position], @journal.targets[position], position < at)
    }
}

pub spec fn Task.has_link(self, link: u32, target: u32, is_done: Bool) -> Bool {
  if is_done { @journal.redirects(target, link) } else { link == target }
}

pub spec fn Task.is_at(
  self,
  entry_ids: [u32],
  from_links: [u32],
  links: [u32],
  at: Int,
  end: Int,
) -> Bool {
  opaque
  @journal.is_true()
    and @journal.extends(@before)
    and @journal.forwards(entry_ids, from_links)
    and @old_links.size == @journal.graph.start(@journal.graph.first_young)
    and @old_links.is_prefix_of(from_links)
    and @has_queue(links, at, end)
}

pub spec fn Task.with_copy(self, node: u32) -> Task {
  Task { ..self, journal: @journal.with_copy(node) }
}

// Whether each of these links of the copies has been redirected, unless it's left for later.
pub spec fn Journal.has_redirected(self, links: [u32]) -> Bool {
  @targets.size <= links.size and every at in 1..@targets.size {
    @is_deferred.get(at) == true or @redirects(@targets[at], links[at])
  }
}

// Forgets the copies since `before`. Their nodes get the numbers of copies that far back.
pub spec fn Journal.without_copies(self, before: Journal, distance: u32) -> Journal {
  first = @graph.first_young + before.sources.size
  nodes = @numbers.nodes.map(number => if first <= number < no_index {
    number -% distance
  } else {
    number
  })

  Journal { ..before, numbers: Renumbering { ..@numbers, nodes } }
}

// Whether the copies since `before` repeat those that start at index `original`.
pub spec fn Journal.repeats(self, before: Journal, original: Int, links: [u32]) -> Bool {
  first = before.sources.size
  size = @sources.size - first
  start = before.targets.size
  original_start = before.starts.get(original) else return false
  low = @graph.first_young + original
  0 < size
    and original + size <= first
    and (every offset in 0..size {
      @graph.entry(@sources[original + offset]) == @graph.entry(@sources[first + offset])
    })
    and every at in start..@targets.size {
      links.get(original_start + at - start) is some(link)
        and links.get(at) is some(repeat)
        and repeat == if low <= link < low + size { link + first - original } else { link }
    }
}

// Whether each link has been lowered by the distance as often as its position is listed.
pub spec fn are_lowered(before: [u32], after: [u32], positions: [u32], distance: u32) -> Bool {
  after.size == before.size and every at in 0..before.size {
    after[at] == before[at] - distance * positions.count(position => position == at)
  }
}

// Whether the copies follow the old nodes, with all their links redirected.
pub spec fn Journal.is_in_place(self, nodes: Nodes) -> Bool {
  first = Int(@graph.first_young)
  offset = @graph.start(first) - 1
  nodes.entry_ids.size == first + @sources.size
    and nodes.link_starts.size == nodes.entry_ids.size + 1
    and nodes.links.size == offset + @targets.size
    and (every node in 0..nodes.entry_ids.size {
      nodes.entry_ids[node] == @graph.entry(@source_of(node))
    })
    and (every node in 0..nodes.link_starts.size {
      nodes.link_starts[node]
        == if node < first {
          @graph.start(node)
        } else {
          offset + (@starts.get(node - first) else 0)
        }
    })
    and every at in 1..@targets.size { @redirects(@targets[at], nodes.links[offset + at]) }
}

// The node of the graph that a new number stands for.
pub spec fn Journal.source_of(self, number: Int) -> Int {
  if @sources.get(number - @graph.first_young) is some(source) { source } else { number }
}
