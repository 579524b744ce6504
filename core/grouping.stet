// Sorts the objects into groups.

// Groups are numbered from 0, and none is empty. Group 0 has null and everything unreachable, so
// keeping just the first object of each group also drops the garbage.
pub data Grouping { group_of: List<u32>, count: Size }

// Gives each object that was reached a group of its own.
pub fn separate(reached: [Bool]) -> Grouping {
  var group_of = List.filled(reached.size, u32(0)), count = 1
  for object in 1..reached.size {
    if not reached[object] { continue }
    group_of[object] = u32(count)
    count += 1
  }

  Grouping { group_of, count }
}
