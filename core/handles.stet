// A heap's unreleased handles, and what each one is tied to.

import ./arena { Arena }
import ./footprint
import ./maps
import ./nodes { null }
import ./renumbering { Renumbering }
import ./ties { Tie, Ties }

// Refers to an object through any number of collections, until it's released.
pub type Handle { number: Int, heap_id: u32 }

Handle is Equal

pub spec fn are_oldest_first(handles: [Handle]) -> Bool {
  every at in 1..handles.size { handles[at - 1].number < handles[at].number }
}

// A handle's number is how many were made before it, so no number is used twice.
pub type Handles { pub readonly heap_id: u32, made_count: Int = 0, ties: Map<Int, Tie> = Map() }
  claim every number, _ in @ties { number < @made_count }

// Whether the handle was ever made here, even if it has been released since.
pub spec fn Handles.has_made(self, handle: Handle) -> Bool {
  handle.heap_id == @heap_id and handle.number < @made_count
}

pub spec fn Handles.tie(self, handle: Handle) -> Tie { @get(handle) else ties.empty }

pub spec fn Handles.are_in(self, arena: Arena) -> Bool {
  every handle: Handle { @tie(handle).is_in(arena) }
}

pub spec fn Handles.are_unchanged(self, earlier: Handles) -> Bool {
  @are_the_same_handles(earlier) and every handle: Handle { @tie(handle) == earlier.tie(handle) }
}

// Whether each handle's object and owner have their new numbers, unless it has been emptied.
pub spec fn Handles.follow(self, earlier: Handles, numbers: Renumbering) -> Bool {
  @are_the_same_handles(earlier) and every handle: Handle {
    @get(handle) is none or numbers.carries(earlier.tie(handle), @tie(handle))
  }
}

// Whether none has been made or released.
pub spec fn Handles.are_the_same_handles(self, earlier: Handles) -> Bool {
  @heap_id == earlier.heap_id
    and @made_count == earlier.made_count
    and @ties.size == earlier.ties.size
    and every handle: Handle { (@get(handle) is none) == (earlier.get(handle) is none) }
}

pub fn Handles.new(heap_id: u32) -> Handles { Handles { heap_id } }

pub fn Handles.count(self) -> Size { @ties.size }

pub fn Handles.add(edit self, tie: Tie) -> Handle {
  number = @made_count
  @made_count += 1
  @ties[number] = tie
  Handle { number, heap_id: @heap_id }
}

// Returns none if the handle has been released, or is another heap's.
pub fn Handles.get(self, handle: Handle) -> Tie? {
  if handle.heap_id == @heap_id { @ties.get(handle.number) } else { none }
}

// Returns whether there was such a handle.
pub fn Handles.remove(edit self, handle: Handle) -> Bool {
  handle.heap_id == @heap_id and @ties.swap_remove(handle.number) is not none
}

pub fn Handles.list(self) -> Ties {
  claim result.count() == @ties.size
  claim every at in 0..@ties.size { result.at(at) == @ties.value_at(at) }
  claim every at in 0..@ties.size {
    result.at(at) == @tie(Handle { number: @ties.key_at(at), heap_id: @heap_id })
  }

  Ties { objects: @ties.map((_, tie) => tie.object), owners: @ties.map((_, tie) => tie.owner) }
}

// Takes what a collection has made of `list`, and returns the handles that it emptied.
pub fn Handles.update(edit self, ties: Ties, numbers: ProofOnly<Renumbering>) -> List<Handle> {
  proved require ties.count() == @ties.size
  proved require every at in 0..@ties.size { numbers.carries(@ties.value_at(at), ties.at(at)) }
  claim @follow(old self, numbers) and are_oldest_first(result)
  claim every handle: Handle {
    result.has(handle) == ((old self).tie(handle).object != null and @tie(handle).object == null)
  }

  var emptied = List<Handle>()
  for at in 0..@ties.size {
    invariant @ties.keys() == (old @ties).keys()
    invariant every each in 0..@ties.size {
      @ties.value_at(each) == if each < at { ties.at(each) } else { (old @ties).value_at(each) }
    }

    invariant emptied.all_distinct(handle => handle.number)
    invariant every handle: Handle {
      emptied.has(handle) == ((old self).tie(handle).object != null and @tie(handle).object == null)
    }

    if ties.objects[at] == null and @ties.value_at(at).object != null {
      emptied.push(Handle { number: @ties.key_at(at), heap_id: @heap_id })
    }

    @ties.value_at(at) = ties.at(at)
  }

  // A release moves the last tie into its place, so the Map isn't in order.
  spec unsorted = emptied
  emptied.sort_by_int(handle => handle.number)
  proof permutation_distinct(emptied, unsorted, handle => handle.number)
  emptied
}

pub fn Handles.memory_in_use(self) -> Int {
  footprint.handle_item * @ties.size + footprint.of_table(@ties.size)
}

pub fn Handles.give_room_back(edit self) {
  claim @are_unchanged(old self)

  maps.give_room_back(edit @ties)
}
