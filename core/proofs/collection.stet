// That the steps of a collection add up to one renumbering, which every sequence of reads follows.

part of collection

// Whether each object that has a new number reads as it did, and only shareable ones share a
// number.
spec fn is_collection(before: Arena, after: Arena, numbers: Renumbering) -> Bool {
  numbers.of(null) == null
    and not after.has(null)
    and before.object(null).links == []
    and after.object(null).links == []
    and (every object: u32 {
      object == null or has_followed(before, after, numbers, object)
    })
    and every a: u32 {
      every b: u32 {
        a == b
          or numbers.of(a) != numbers.of(b)
          or numbers.of(a) == no_index
          or before.object(a).contents.state == :shareable
      }
    }
}

spec fn has_followed(before: Arena, after: Arena, numbers: Renumbering, object: u32) -> Bool {
  number = numbers.of(object)
  number == no_index
    or (before.has(object)
      and after.has(number)
      and numbers.turns(before.object(object), after.object(number)))
}

// A link that was redirected ahead of compaction ends up where it would have anyway.
proof fn merges_can_be_undone(
  marked: Arena,
  first_marks: Marks,
  decided: Arena,
  marks: Marks,
  merges: [Merge],
  after: Arena,
  numbers: Renumbering,
) {
  require first_marks.fit(marked), compaction.is_compaction(decided, marks.fates, after, numbers)
  require decided.nodes.entry_ids == marked.nodes.entry_ids,
    decided.nodes.link_starts == marked.nodes.link_starts
  require decided.node_pool == marked.node_pool,
    decided.leaf_pool == marked.leaf_pool,
    decided.old.node_count == marked.old.node_count
  require recall.follows_merges(marked.nodes.links, decided.nodes.links, merges)
  require every merge in merges { numbers.of(merge.node) == numbers.of(merge.into) }
  require every node in 0..first_marks.fates.size {
    first_marks.fates[node] != :dropped or marks.fates.get(node) == :dropped
  }

  claim compaction.is_compaction(marked, first_marks.fates, after, numbers)

  prove every at in 0..marked.nodes.links.size {
    numbers.of(marked.nodes.links[at]) == numbers.of(decided.nodes.links[at])
  }

  prove every object: u32 {
    object == null or compaction.has_followed(marked, after, numbers, object)
  }
}

proof fn steps_add_up(
  before: Arena,
  marks: Marks,
  marked: Arena,
  after: Arena,
  numbers: Renumbering,
) {
  require before.is_sound(), after.is_sound(), marks.fit(marked)
  require marking.is_marking(before, marks, marked),
    compaction.is_compaction(marked, marks.fates, after, numbers)

  spec whole = marks.numbers.then(numbers)
  claim is_collection(before, after, whole)

  prove every object: u32 {
    if object != null and whole.of(object) != no_index {
      has_followed(before, after, whole, object)
    }
  } by {
    // The object is followed through marking, and what it became through compaction.
    spec middle = marks.numbers.of(object)
    prove marking.has_followed(before, marks, marked, object)
    prove compaction.has_followed(marked, after, numbers, middle)
  }
}

// This is the induction on the number of reads.
proof fn one_read_follows(
  before: Arena,
  after: Arena,
  numbers: Renumbering,
  start: u32,
  slots: [Int],
) {
  require is_collection(before, after, numbers), numbers.of(start) != no_index
  decreases slots.size
  claim match follow(before, start, slots) {
    some(was) =>
      numbers.of(was) != no_index and follow(after, numbers.of(start), slots) == numbers.of(was)
    none => follow(after, numbers.of(start), slots) is none
  }

  if slots.size > 0 {
    one_read_follows(before, after, numbers, start, slots[..slots.size - 1])
  }
}

proof fn reads_follow(before: Arena, after: Arena, numbers: Renumbering) {
  require is_collection(before, after, numbers)
  claim keeps_reads(before, after, numbers)

  prove every start: u32 {
    if numbers.of(start) != no_index {
      reads_the_same(before, start, after, numbers.of(start))
        and all_follow(before, after, numbers, start)
    }
  } by {
    root_reads_the_same(before, after, numbers, start)
  }
}

spec fn all_follow(before: Arena, after: Arena, numbers: Renumbering, start: u32) -> Bool {
  every slots: List<Int> {
    match follow(before, start, slots) {
      some(was) =>
        numbers.of(was) != no_index and follow(after, numbers.of(start), slots) == numbers.of(was)
      none => follow(after, numbers.of(start), slots) is none
    }
  }
}

proof fn root_reads_the_same(before: Arena, after: Arena, numbers: Renumbering, root: u32) {
  require is_collection(before, after, numbers), numbers.of(root) != no_index
  claim reads_the_same(before, root, after, numbers.of(root))
    and all_follow(before, after, numbers, root)

  prove every slots: List<Int> {
    match follow(before, root, slots) {
      some(was) =>
        numbers.of(was) != no_index and follow(after, numbers.of(root), slots) == numbers.of(was)
      none => follow(after, numbers.of(root), slots) is none
    }
  } by {
    one_read_follows(before, after, numbers, root, slots)
  }
}
