import ./nodes { leaf_at }

test "each node and each leaf has its own item" {
  var table = ByObject.filled(2, 3, 0)
  for number, object in [0, 1, 2, leaf_at(0), leaf_at(1)] { table.at(object) = 10 + number }
  expect table.of_nodes() == [10, 11, 12]
  expect table.at_leaf(0) == 13 and table.at_leaf(1) == 14
}
