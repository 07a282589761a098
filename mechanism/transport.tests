test "the tape's position is the sum of the speeds, around the loop" (speeds: List<Speed>) {
  var transport = Transport.new(3), cells_passed = 0
  for speed in speeds { cells_passed += Int(transport.advance(speed)) }
  expect cells_passed == speeds.sum() / steps_per_cell
  expect transport.cell == cells_passed % 3
  expect transport.fraction == speeds.sum() % steps_per_cell
}

test "a head looks back across the start of the loop" {
  var transport = Transport.new(10)
  for _ in 0..3 { _ = transport.advance(steps_per_cell) }
  expect [0, 3, 4, 10].map(distance => transport.cell_at(distance)) == [3, 0, 9, 3]
}
