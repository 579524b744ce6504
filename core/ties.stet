// What a handle is to the collector: an object, and an owner whose loss empties the handle.
//
// A hold's owner is null, which is never lost, and a watched object is its own owner. An empty
// handle has null for both.

import ./nodes { null }

pub data Tie { object: u32, owner: u32 }

// A collection redirects each of these lists as it does the roots.
pub data Ties { objects: List<u32>, owners: List<u32> } where objects.size == owners.size

pub fn Ties.count(self) -> Size { @objects.size }

pub fn Ties.at(self, index: Int) -> Tie { Tie { object: @objects[index], owner: @owners[index] } }

pub fn Ties.held_objects(self) -> List<u32> {
  var held = List<u32>()
  for at, object in @objects {
    if @owners[at] == null and object != null { held.push(object) }
  }

  held
}

// Empties the ties whose owners are unreachable. `is_marked` says what the roots and the held
// objects lead to.
pub fn Ties.empty_lost(edit self, is_marked: fn(u32) -> Bool) {
  for at in 0..@count() {
    if not is_marked(@owners[at]) { (@objects[at], @owners[at]) = (null, null) }
  }
}
