test "the record amplifier's curve is smooth and symmetrical" {
  for drive in 0..40_000 {
    expect Int(saturated(drive + 1)) - saturated(drive) is 0 | 1
    expect saturated(-drive) == -saturated(drive)
  }

  expect saturated(Int.max_value()) == ceiling and saturated(Int.min_value()) == -ceiling
}
