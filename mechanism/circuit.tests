test "the record amplifier's curve is smooth and symmetrical" {
  for step in 0..40_000 {
    drive = i32(step)
    expect Int(saturated(drive + 1)) - saturated(drive) is 0 | 1
    expect saturated(-drive) == -saturated(drive)
  }

  expect saturated(i32.max_value()) == ceiling and saturated(i32.min_value()) == -ceiling
}
