// `most_words` is cleared just when the lists give their room back.
fn gives_room_back(kept: Size, room_wanted: Size) -> Bool {
  var nodes = Nodes.new()
  for _ in 1..100 { _ = nodes.finish(1) }
  nodes.truncate(kept, room_wanted)
  nodes.most_words == 0
}

test gives_room_back {
  100, 0 => false
  75, 0  => false
  74, 0  => true
  74, 2  => false
  1, 0   => true
}
