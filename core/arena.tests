// A test can't afford to fill an arena, so the limits are tried on their own.
test has_room {
  max_count - 1, 0, 0 => true
  max_count, 0, 0     => false
  1, max_count - 5, 5 => true
  1, max_count - 5, 6 => false
}
