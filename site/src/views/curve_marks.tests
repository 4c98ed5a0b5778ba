test "a name drops to clear those above it, unless they're far to one side" {
  expect drops_from([(90.0, 12.0), (100.0, 10.0), (95.0, 13.0)]) == [4.0, 0.0, 9.0]
  expect drops_from([(70.0, 12.0), (100.0, 10.0), (100.0, 16.0)]) == [0.0, 0.0, 0.0]
}
