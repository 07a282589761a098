test "a leap goes halfway on from a step, and half as far after one that was no better" {
  (to, first, second) = each((600, 800, 700), (400, 250, 325))
  var leaps = Leaps(SpeedRange { slowest: 100, fastest: 1000 })
  leaps.follow_step(from: 500, to: to)
  expect leaps.target() == first
  leaps.rule_out_target(from: to)
  expect leaps.target() == second
}

test "a step past a leap that was no better opens up the rest of the speeds again" {
  (near, far, target) = each((600, 900, 950), (400, 200, 150))
  var leaps = Leaps(SpeedRange { slowest: 100, fastest: 1000 })
  leaps.follow_step(from: 500, to: near)
  leaps.rule_out_target(from: near)
  leaps.follow_step(from: near, to: far)
  expect leaps.target() == target
}
