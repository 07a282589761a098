import ./units { full_speed }

test "the motor makes 63% of a change in one time constant" {
  var motor = Motor { speed: 0, target: full_speed, inertia: 4800 }
  for _ in 0..4800 { motor.run() }
  expect motor.speed * 100 / full_speed == 63
}

test "the motor ends at exactly its target, from either side" {
  var motor = Motor { speed: each(0, full_speed), target: 1_234_567, inertia: 500 }
  for _ in 0..12 * 500 { motor.run() }
  expect motor.speed == 1_234_567
}

test "a motor with an inertia of 1 follows the knob at once" (speed: Speed, target: Speed) {
  var motor = Motor { speed, target, inertia: 1 }
  motor.run()
  expect motor.speed == target
}
