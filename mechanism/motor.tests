import ./units { full_speed }

fn speed_after(from: Speed, to: Speed, inertia: Inertia, samples: Size) -> Speed {
  var motor = Motor(from, inertia)
  motor.target = to
  for _ in 0..samples { motor.run() }
  motor.speed
}

test "the motor makes 63% of a change in one time constant" {
  expect speed_after(0, full_speed, inertia: 4800, samples: 4800) * 100 / full_speed == 63
}

test "the motor makes 63% of a small change in one time constant, up or down, however heavy it is" {
  inertia = each(128, 4800, 48_000, 480_000)
  change = each(-1, 1) * full_speed / each(2, 200, 1000, 10_000)
  from = full_speed / 2
  expect (speed_after(from, from + change, inertia, samples: inertia) - from) * 100 / change == 63
}

// It takes ln(full_speed) time constants, or 16.6, for the largest change to shrink to one step.
test "the motor ends at exactly its target, from either side" {
  expect speed_after(each(0, full_speed), 1_234_567, inertia: 500, samples: 18 * 500) == 1_234_567
}

test "a motor with an inertia of 1 follows the knob at once" (speed: Speed, target: Speed) {
  expect speed_after(speed, target, inertia: 1, samples: 1) == target
}

test "the heaviest motor hardly moves" {
  expect speed_after(0, full_speed, inertia: Int.max_value(), samples: 1000) == 1
}
