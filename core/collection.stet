// The steps of a collection, and what they add up to.

part proofs/collection

import ./ages
import ./arena { Arena }
import ./compaction
import ./marking { Marks }
import ./nodes { no_index, null }
import ./recall
import ./refinement { Merge }
import ./renumbering { Renumbering }
import ./savings { Usage }
import ./sifting
import ./ties { Ties }

// Updates the roots and the ties, and returns how much of each type was unreachable, and what
// became of each object.
pub fn collect(
  edit arena: Arena,
  edit roots: [u32],
  edit ties: Ties,
) -> (List<Usage>, ProofOnly<Renumbering>) {
  proved require arena.is_sound() and every root in roots { arena.has(root) }
  proved require every at in 0..ties.count() { ties.at(at).is_in(arena) }
  claim arena.is_sound() and arena.has_true_usage() and arena.usage.size == old arena.usage.size
  claim result.1.redirects(old roots, roots) and result.1.carries_all(old ties, ties)
  claim keeps_reads(old arena, arena, result.1) and arena.extra_entries == 0

  arena.group_by_contents()
  spec grouped = arena
  var marks = marking.mark(edit arena, edit roots, edit ties)
  spec (marked, first_marks) = (arena, marks)

  // The first steps settle the easy nodes, and refinement decides all that are left.
  var merges = recall.merge_known(edit arena, edit marks)
  ages.reconsider(arena, edit marks)
  sifting.sift(arena, edit marks.fates)
  refinement.decide(arena.nodes, edit marks.fates, edit merges)

  recall.learn(edit arena, marks)
  arena.merged.note_merges(merges, marks.fates)
  spec decided = arena
  prove every i in 0..roots.size { arena.has_marked(roots[i]) }
  numbers = compaction.compact(edit arena, marks, merges, edit roots, edit ties)
  arena.node_pool.give_room_back()
  arena.leaf_pool.give_room_back()
  arena.count_usage()

  proof merges_can_be_undone(marked, first_marks, decided, marks, merges, arena, numbers)
  proof steps_add_up(grouped, first_marks, marked, arena, numbers)
  spec whole = first_marks.numbers.then(numbers)
  proof reads_follow(old arena, arena, whole)
  (take marks.unreachable, proof_only(whole))
}

// Whether reads can start from any object that has a new number, and give what they did.
pub spec fn keeps_reads(before: Arena, after: Arena, numbers: Renumbering) -> Bool {
  numbers.of(null) == null
    and (every start: u32 {
      start == null
        or numbers.of(start) == no_index
        or (after.has(numbers.of(start))
          and reads_the_same(before, start, after, numbers.of(start)))
    })
    and every start: u32 {
      every other: u32 {
        numbers.of(start) == no_index
          or numbers.of(other) == no_index
          or keeps_identities(before, start, other, after, numbers.of(start), numbers.of(other))
      }
    }
}

// Where following these slots, one after another, leads. That's null at an empty link, and none if
// a read along the way is refused.
pub spec fn follow(arena: Arena, start: u32, slots: [Int]) -> u32? {
  last = slots.last() else return start
  arena.object(try follow(arena, start, slots[..slots.size - 1])).links.get(last)
}

// Whether every sequence of reads from the root gives what it did before, or is refused as it was.
pub spec fn reads_the_same(before: Arena, old_root: u32, after: Arena, root: u32) -> Bool {
  opaque

  every slots: List<Int> {
    match (follow(before, old_root, slots), follow(after, root, slots)) {
      (some(was), some(now)) => (was == null) == (now == null)
        and (was == null
          or (after.object(now).contents == before.object(was).contents
            and after.object(now).links.size == before.object(was).links.size))
      (none, none) => true
      else => false
    }
  }
}

// Whether any two ways to one object still lead to one, and only shareable objects have become one.
pub spec fn keeps_identities(
  before: Arena,
  old_root: u32,
  old_other: u32,
  after: Arena,
  root: u32,
  other: u32,
) -> Bool {
  opaque

  every slots: List<Int> {
    every other_slots: List<Int> {
      was = follow(before, old_root, slots)
      were_one = was == follow(before, old_other, other_slots)
      are_one = follow(after, root, slots) == follow(after, other, other_slots)
      are_one == were_one
        or (are_one and was is some(object) and before.object(object).contents.state == :shareable)
    }
  }
}
