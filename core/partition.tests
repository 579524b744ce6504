const object_count = 8

// Each round is a byte, with a bit for each object that it picks.
test "objects stay together exactly when no round tells them apart" (rounds: List<u8>) {
  var partition = Partition.new(Grouping { group_of: [0, 1, 1, 0, 1, 1, 1, 1], count: 2 })
  var histories = partition.places.map(place => "{place.group}")
  for round in rounds {
    for object in 0..object_count {
      is_picked = ((round >> object) & 1) == 1
      if is_picked { partition.pick(u32(object)) }
      histories[object].add(if is_picked { "+" } else { "-" })
    }

    partition.split()
  }

  groups = partition.finish()
  expect groups.count == Set.of(histories).size
  for a, group in groups.group_of {
    for b in 0..object_count {
      expect (groups.group_of[b] == group) == (histories[a] == histories[b])
      expect partition.members_of(group).has(u32(b)) == (histories[a] == histories[b])
    }
  }
}

// The collector's time limit rests on this.
test "the new group is the smaller part, whichever part was picked" {
  var partition = Partition.new(Grouping { group_of: [0, 0, 0, 0, 0], count: 1 })
  picks: List<List<u32>> = [[1, 3], [0, 2, 4]]
  for object in picks[each(0, 1)] { partition.pick(object) }
  partition.split()
  expect partition.group_count() == 2 and partition.members_of(1).sorted() == [1, 3]
}
