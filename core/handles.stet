// A heap's unreleased handles, and what each one is tied to.

import ./footprint
import ./nodes { null }
import ./ties { Tie, Ties }

// Refers to an object through any number of collections, until it's released.
pub type Handle { number: Int, heap_id: u32 }

Handle is Equal

// A handle's number is how many were made before it, so no number is used twice.
pub type Handles { heap_id: u32, made_count: Int = 0, ties: Map<Int, Tie> = Map() }

pub fn Handles.new(heap_id: u32) -> Handles { Handles { heap_id } }

pub fn Handles.count(self) -> Size { @ties.size }

pub fn Handles.add(edit self, tie: Tie) -> Handle {
  number = @made_count
  @made_count += 1
  @ties[number] = tie
  Handle { number, heap_id: @heap_id }
}

// Returns none if the handle has been released, or is another heap's.
pub fn Handles.get(self, handle: Handle) -> Tie? {
  if handle.heap_id == @heap_id { @ties.get(handle.number) } else { none }
}

// Returns whether there was such a handle.
pub fn Handles.remove(edit self, handle: Handle) -> Bool {
  handle.heap_id == @heap_id and @ties.swap_remove(handle.number) is not none
}

pub fn Handles.list(self) -> Ties {
  Ties { objects: @ties.map((_, tie) => tie.object), owners: @ties.map((_, tie) => tie.owner) }
}

// Takes what a collection has made of `list`, and returns the handles that it emptied, oldest
// first.
pub fn Handles.update(edit self, ties: Ties) -> List<Handle> {
  var emptied = List<Handle>()
  for at in 0..@ties.size {
    if ties.objects[at] == null and @ties.value_at(at).object != null {
      emptied.push(Handle { number: @ties.key_at(at), heap_id: @heap_id })
    }

    @ties.value_at(at) = ties.at(at)
  }

  // A release moves the last tie into its place, so the Map isn't in order.
  emptied.sort_by_int(handle => handle.number)
  emptied
}

pub fn Handles.memory_in_use(self) -> Int {
  footprint.handle_item * @ties.size + footprint.of_table(@ties.size)
}

pub fn Handles.give_room_back(edit self) {
  // A table that shrinks keeps room for one more item. At these sizes that would double it, and put
  // the measure out by over a fifth, so the Map is built again.
  if @ties.size.is_power_of_two() { @ties = @ties.filter((_, _) => true) }
  @ties.shrink_to_fit()
}
