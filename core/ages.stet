// The old nodes, which the last collection kept, all differ from each other, and an immutable one
// only leads to others that are old. So they need refining only if a young node may equal one.

import ./arena { Arena }
import ./fates { each_run }
import ./marking { Marks }
import ./nodes { null, position_of }

// Makes undecided each old node that an undecided young one could be equal to.
pub fn reconsider(arena: Arena, edit marks: Marks) {
  proved require marks.fit(arena)
  claim marks.fates.size == old marks.fates.size and marks.fates[null] == (old marks.fates)[null]
  claim every node in 0..marks.fates.size {
    (marks.fates[node] == :dropped) == ((old marks.fates)[node] == :dropped)
  }

  old_count = arena.old.node_count
  if old_count == 1 { return }

  is_novel = find_novel(arena, marks)
  var is_in_doubt = List.filled(arena.node_pool.count(), false)
  for offset, novel in is_novel {
    if not novel {
      is_in_doubt[arena.nodes.entry_ids[old_count + offset]] = true
    }
  }

  if not is_in_doubt.has(true) { return }
  for node, entry in arena.nodes.entry_ids[..old_count] {
    if is_in_doubt[entry] and marks.fates[node] == :distinct { marks.fates[node] = :undecided }
  }
}

// Says for each young node whether it's safe to refine without the old ones. It is if it's decided
// already, or if it leads to something that no old node has.
fn find_novel(arena: Arena, marks: Marks) -> List<Bool> {
  old_count = arena.old.node_count
  var is_novel = marks.fates[old_count..].map(fate => fate != :undecided)
  var unknown = List<u32>()
  each_run(marks.fates, :undecided, (start, end) => {
    for node in start..end { unknown.push(u32(node)) }
  })

  // One sweep carries the news up to the start of a cluster, and the next carries it back down.
  for _ in 0..4 {
    unknown.reverse()
    unknown.retain(node => {
      novel = arena.nodes.entry_ids[node] >= arena.old.entry_uses.size
        or arena.nodes.links_of(node).any(link => {
          if arena.is_node(link) {
            link >= old_count and is_novel[link - old_count]
          } else {
            not (marks.is_old_leaf_reached.get(position_of(link)) else false)
          }
        })

      is_novel[node - old_count] = novel
      not novel
    })
  }

  is_novel
}
