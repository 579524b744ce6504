// That each step of copying keeps the journal true.

part of journal

pub proof fn copying_is_true(journal: Journal, node: u32) {
  require journal.is_true(), not journal.knows(node)

  spec after = journal.with_copy(node)
  claim after.is_true() and after.extends(journal)

  spec all = journal.sources + [node]

  pigeonhole_in_range(
    all,
    source => Int(source),
    journal.graph.first_young,
    journal.numbers.nodes.size,
  )
  prove after.extends(journal)

  prove after.is_copy(journal.sources.size)
  prove every other in Int(journal.graph.first_young)..journal.numbers.nodes.size {
    journal.numbers.nodes[other] == no_index or after.has_copy(other)
  }
}

// What the real lists say about the next link of the queue.
pub proof fn next_link(
  task: Task,
  entry_ids: [u32],
  from_links: [u32],
  links: [u32],
  at: Int,
  end: Int,
) {
  require task.is_at(entry_ids, from_links, links, at, end)

  spec journal = task.journal
  spec graph = journal.graph
  claim graph.is_sound()
    and entry_ids.size == graph.nodes.entry_ids.size
    and from_links.size == graph.nodes.links.size
  claim 0 <= task.before.targets.size - 1 <= at <= end <= links.size and end == journal.targets.size
  claim graph.first_young + journal.sources.size <= entry_ids.size
  claim journal.is_deferred.size == end and journal.keeps(task.before)
  claim if at < end {
    target = links[at]
    if target >= entry_ids.size {
      every entry: u32 {
        graph.leaves.get(no_index - target) != entry or journal.redirects(target, no_index - entry)
      }
    } else if entry_ids[target] == no_index {
      graph.is_young(target) and journal.redirects(target, from_links[graph.start(target)])
    } else if target < graph.first_young {
      journal.redirects(target, target)
    } else {
      not journal.knows(target) and entry_ids[target] == graph.entry(target)
    }
  }
}

// Growing the list of links leaves the queue as it was.
pub proof fn room_step(
  task: Task,
  entry_ids: [u32],
  from_links: [u32],
  links: [u32],
  at: Int,
  end: Int,
  longer: [u32],
) {
  require task.is_at(entry_ids, from_links, links, at, end), links.is_prefix_of(longer)
  claim task.is_at(entry_ids, from_links, longer, at, end)
}

// The next link's target has its number already.
pub proof fn redirect_step(
  task: Task,
  entry_ids: [u32],
  from_links: [u32],
  links: [u32],
  at: Int,
  end: Int,
  link: u32,
) {
  require task.is_at(entry_ids, from_links, links, at, end),
    0 <= at < end <= links.size,
    task.journal.redirects(links[at], link)
  claim task.is_at(entry_ids, from_links, links.with_item_at(at, link), at + 1, end)
}

// The next link's target is copied, and its own links join the queue.
pub proof fn copy_step(
  task: Task,
  entry_ids: [u32],
  from_links: [u32],
  links: [u32],
  at: Int,
  end: Int,
  after: [u32],
) {
  require task.is_at(entry_ids, from_links, links, at, end), 0 <= at < end <= links.size

  spec graph = task.journal.graph
  spec node = links[at]
  spec start = graph.start(node)
  spec size = graph.end(node) - start
  spec number = u32.wrap(graph.first_young + task.journal.sources.size)

  require not task.journal.knows(node),
    node < entry_ids.size,
    0 <= start < start + size <= from_links.size
  require end + size <= after.size,
    after[at] == number,
    every position in 0..end { position == at or after[position] == links[position] }
  require not graph.is_shareable(node)
    or every position in end..end + size { after[position] == from_links[start + position - end] }

  claim task.with_copy(node).is_at(
    entry_ids.with_item_at(node, no_index),
    from_links.with_item_at(start, number),
    after,
    at + 1,
    end + size,
  )

  copying_is_true(task.journal, node)
  spec journal = task.journal.with_copy(node)
  prove journal.extends(task.before)
  prove task.journal.forwards_node(entry_ids, from_links, node)
  prove every other in 0..entry_ids.size {
    journal.forwards_node(
      entry_ids.with_item_at(node, no_index),
      from_links.with_item_at(start, number),
      other,
    )
  }

  prove task.with_copy(node).has_queue(after, at + 1, end + size)
}

// Equal contents mean equal numbers of links, and that neither run has an unmergeable node.
pub proof fn repeats_line_up(
  before: Journal,
  after: Journal,
  original: Int,
  links: [u32],
  count: Int,
) {
  require before.is_true(),
    after.is_true(),
    after.keeps(before),
    after.repeats(before, original, links)

  spec first = before.sources.size

  require 0 <= count <= after.sources.size - first
  decreases count

  claim after.starts[first + count] - after.starts[first]
    == after.starts[original + count] - after.starts[original]
  claim every at in after.starts[first]..after.starts[first + count] { not after.is_deferred[at] }

  if count > 0 {
    repeats_line_up(before, after, original, links, count - 1)
    prove after.is_copy(first + count - 1) and after.is_copy(original + count - 1)
  }
}

proof fn repeat_has_copy(
  before: Journal,
  after: Journal,
  original: Int,
  links: [u32],
  offset: Int,
) {
  require before.is_true(),
    after.is_true(),
    after.extends(before),
    after.repeats(before, original, links)
  require before.has_redirected(links), after.has_redirected(links)

  spec first = before.sources.size

  require 0 <= offset < after.sources.size - first

  spec dropped = after.without_copies(before, u32(first - original))
  claim dropped.has_copy(after.sources[first + offset])

  spec graph = after.graph
  spec (node, source) = (after.sources[first + offset], after.sources[original + offset])
  repeats_line_up(before, after, original, links, offset)
  prove after.is_copy(first + offset) and before.is_copy(original + offset)
  prove every at in graph.start(node)..graph.end(node) {
    dropped.are_merged(graph.link(at), graph.link(graph.start(source) + at - graph.start(node)))
  } by {
    spec slot = at - graph.start(node)
    spec (ours, theirs) =
      (after.starts[first + offset] + slot, before.starts[original + offset] + slot)
    spec (target, other) = (graph.link(at), graph.link(graph.start(source) + slot))
    prove after.redirects(target, links[ours])
    prove before.redirects(other, links[theirs])
    prove theirs == before.starts[original] + ours - before.targets.size
    prove links[theirs] < graph.first_young + first or links[theirs] >= graph.nodes.entry_ids.size
  }
}

// A cluster that repeats an earlier one can be left out, since that one's nodes read the same.
pub proof fn dropping_is_true(before: Journal, after: Journal, original: Int, links: [u32]) {
  require before.is_true(),
    after.is_true(),
    after.extends(before),
    after.repeats(before, original, links)
  require before.has_redirected(links), after.has_redirected(links)

  spec first = before.sources.size
  spec dropped = after.without_copies(before, u32(first - original))
  claim dropped.is_true() and dropped.keeps(before) and after.defers_none_from(before.targets.size)

  repeats_line_up(before, after, original, links, after.sources.size - first)

  prove dropped.keeps(before)
  prove every node in Int(before.graph.first_young)..before.numbers.nodes.size {
    if before.numbers.nodes[node] != no_index { dropped.has_copy(node) }
  } by {
    prove before.has_copy(node)
  }

  prove every node in Int(before.graph.first_young)..before.numbers.nodes.size {
    if before.numbers.nodes[node] == no_index and dropped.numbers.nodes[node] != no_index {
      dropped.has_copy(node)
    }
  } by {
    prove after.knows(u32(node)) and not before.knows(u32(node))
    repeat_has_copy(
      before,
      after,
      original,
      links,
      after.numbers.nodes[node] - before.graph.first_young - first,
    )
  }
}

proof fn positions_are_distinct(journal: Journal, first: Size, end: Size, node: Int, at: Int) {
  require journal.is_true(), first <= end <= journal.sources.size
  require 0 <= node < journal.graph.nodes.entry_ids.size,
    journal.graph.start(node) <= at < journal.graph.end(node)
  decreases end

  spec index = journal.numbers.nodes[node] - journal.graph.first_young
  claim journal.positions_from(first)[..end - first].count(position => position == at) == Int(
    first <= index < end and journal.sources[index] == node and at == journal.graph.start(node)
  )

  if end > first {
    positions_are_distinct(journal, first, end - 1, node, at)
    prove journal.is_copy(end - 1)
  }
}

// Lowering each of the cluster's forwarding positions once makes it forward to the original.
pub proof fn dropping_forwards(
  before: Journal,
  after: Journal,
  distance: u32,
  entry_ids: [u32],
  links: [u32],
  lowered: [u32],
) {
  require before.is_true(), after.is_true(), after.extends(before), after.forwards(entry_ids, links)
  require are_lowered(links, lowered, after.positions_from(before.sources.size), distance)

  spec graph = after.graph
  spec first = before.sources.size
  spec dropped = after.without_copies(before, distance)
  claim dropped.forwards(entry_ids, lowered)
  claim every at in 0..graph.start(graph.first_young) { lowered[at] == links[at] }

  prove every node in 0..entry_ids.size { dropped.forwards_node(entry_ids, lowered, node) } by {
    prove every at in graph.start(node)..graph.end(node) {
      lowered[at]
        == if before.knows(u32(node)) or not after.knows(u32(node)) or at != graph.start(node) {
          links[at]
        } else {
          links[at] - distance
        }
    } by {
      positions_are_distinct(after, first, after.sources.size, node, at)
    }
  }

  prove every position in after.positions_from(first) { position >= graph.start(graph.first_young) }
}

pub proof fn start_task(task: Task, entry_ids: [u32], from_links: [u32], links: [u32]) {
  spec journal = task.before
  spec start = journal.targets.size - 1

  require task.journal == journal, journal.is_true(), journal.forwards(entry_ids, from_links)
  require 0 <= start < links.size, links[start] == task.target, task.earlier_links == links[..start]
  require task.old_links.size == journal.graph.start(journal.graph.first_young),
    task.old_links.is_prefix_of(from_links)

  claim task.is_at(entry_ids, from_links, links, start, start + 1)
}

pub proof fn finish_task(task: Task, entry_ids: [u32], from_links: [u32], links: [u32]) {
  spec end = task.journal.targets.size

  require task.is_at(entry_ids, from_links, links, end, end)

  claim task.journal.is_true()
    and task.journal.extends(task.before)
    and task.journal.forwards(entry_ids, from_links)
  claim task.old_links.is_prefix_of(from_links) and task.has_queue(links, end, end)
}

pub proof fn links_are_intact(
  task: Task,
  entry_ids: [u32],
  from_links: [u32],
  links: [u32],
  at: Int,
  end: Int,
) {
  require task.is_at(entry_ids, from_links, links, at, end),
    0 <= at < end <= links.size,
    not task.journal.knows(links[at])

  spec graph = task.journal.graph
  claim every position in graph.start(links[at])..graph.end(links[at]) {
    from_links.get(position) == graph.link(position)
  }
}

pub proof fn lists_grow(earlier: Journal, later: Journal, first: Size) {
  require later.keeps(earlier), first <= earlier.sources.size
  claim later.positions_from(first)
    == earlier.positions_from(first) + later.positions_from(earlier.sources.size)
  claim later.entries_from(0) == earlier.entries_from(0) + later.entries_from(earlier.sources.size)
}
