part of resample

// The most that the first few weights of a row can add up to.
pub spec fn total_weight(count: Int) -> Int {
  400 * count.clamp(0, 32)
    + 600 * (count - 10).clamp(0, 12)
    + 2000 * (count - 12).clamp(0, 8)
    + 11_000 * (count - 15).clamp(0, 2)
}

pub proof fn product_is_within(a: Int, most_a: Int, b: Int, most_b: Int) {
  require a.abs() <= most_a, b.abs() <= most_b
  claim (a * b).abs() <= most_a * most_b
}
