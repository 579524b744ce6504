// What a handle is to the collector: an object that's kept alive while an owner is reachable.
//
// A hold's owner is null, which is never lost, and a watched object is its own owner. An empty
// handle has null for both.

import ./arena { Arena }
import ./by_object { ByObject }
import ./nodes { null }

pub data Tie { object: u32, owner: u32 }

pub const empty = Tie { object: null, owner: null }

pub spec fn Tie.is_in(self, arena: Arena) -> Bool {
  self == empty or (arena.has(@object) and (@owner == null or arena.has(@owner)))
}

// A collection redirects each of these lists as it does the roots.
pub data Ties { objects: List<u32>, owners: List<u32> } where objects.size == owners.size

pub fn Ties.count(self) -> Size { @objects.size }

pub fn Ties.at(self, index: Int) -> Tie { Tie { object: @objects[index], owner: @owners[index] } }

pub fn Ties.held_objects(self) -> List<u32> {
  claim every object in result { object != null and @objects.has(object) }

  var held = List<u32>()
  for at, object in @objects {
    if @owners[at] == null and object != null { held.push(object) }
  }

  held
}

// Empties the ties whose owners are unreachable. `is_marked` says what the roots lead to.
pub fn Ties.empty_lost(edit self, arena: Arena, is_marked: fn(u32) -> Bool) {
  claim @count() == old @count()
  claim every at in 0..@count() {
    @at(at) == (old self).at(at) or (@at(at) == empty and (old @owners)[at] != null)
  }

  statuses = @search(arena, is_marked)
  for at in 0..@count() {
    owner = @owners[at]
    if owner != null and not is_marked(owner) and statuses.at(owner) != :reached {
      (@objects[at], @owners[at]) = (null, null)
    }
  }
}

// Finds the objects that only attachments keep alive. The marker can't, since it doesn't say which
// objects it has just reached, and looking at every owner again after each would be quadratic. This
// never reads an object that's marked, whose links may have been overwritten.
fn Ties.search(self, arena: Arena, is_marked: fn(u32) -> Bool) -> ByObject<Status> {
  var statuses = ByObject.filled(arena.leaves.size, arena.nodes.count(), Status.unreached)
  var pending = List<u32>(), waiting = List<Tie>()
  for at in 0..@count() {
    tie = @at(at)
    if tie.object == tie.owner or is_marked(tie.object) { continue }
    if is_marked(tie.owner) {
      pending.push(tie.object)
    } else {
      waiting.push(tie)
      statuses.at(tie.owner) = :awaited
    }
  }

  waiting.sort_by_int(tie => tie.owner)
  while pending.pop() is some(object) {
    decreases (statuses.items.count(status => status != :reached), pending.size)

    if is_marked(object) { continue }
    status = replace(edit statuses.at(object), :reached)
    if status == :reached { continue }

    pending.extend(arena.links_of(object))
    if status == :awaited {
      for tie in waiting[waiting.partition_point(each => each.owner < object)..] {
        if tie.owner != object { break }
        pending.push(tie.object)
      }
    }
  }

  statuses
}

type Status =
  | unreached
  | awaited  // It's unreached, and owns an object that's waiting for it.
  | reached
