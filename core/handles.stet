// A heap's unreleased handles, and the object that each one gives.

import ./footprint

// Refers to an object through any number of collections, until it's released.
pub type Handle { number: Int, heap_id: u32 }

Handle is Equal

// A handle's number is how many were made before it, so no number is used twice.
pub type Handles { heap_id: u32, made_count: Int = 0, objects: Map<Int, u32> = Map() }

pub fn Handles.new(heap_id: u32) -> Handles { Handles { heap_id } }

pub fn Handles.count(self) -> Size { @objects.size }

pub fn Handles.add(edit self, object: u32) -> Handle {
  number = @made_count
  @made_count += 1
  @objects[number] = object
  Handle { number, heap_id: @heap_id }
}

// Returns none if the handle has been released, or is another heap's.
pub fn Handles.get(self, handle: Handle) -> u32? {
  if handle.heap_id == @heap_id { @objects.get(handle.number) } else { none }
}

// Returns whether there was such a handle.
pub fn Handles.remove(edit self, handle: Handle) -> Bool {
  handle.heap_id == @heap_id and @objects.swap_remove(handle.number) is not none
}

pub fn Handles.list(self) -> List<u32> { @objects.values() }

// Takes what a collection has made of `list`.
pub fn Handles.update(edit self, objects: [u32]) {
  for at, object in objects { @objects.value_at(at) = object }
}

pub fn Handles.memory_in_use(self) -> Int {
  footprint.handle_item * @objects.size + footprint.of_table(@objects.size)
}

pub fn Handles.give_room_back(edit self) { @objects.shrink_to_fit() }
