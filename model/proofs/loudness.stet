part of loudness

proof fn mixes_exactly(now: Model, count: Int) {
  require 0 <= count <= now.heads.size
  claim now.total_sound(count) == heard(now, count) and now.total_return(count) == fed(now, count)

  if count > 0 { mixes_exactly(now, count - 1) }
}

// Dividing by the feeds before the feedback is applied loses only a small part of a unit.
proof fn sharing_loses_little(sum: Int, total: Int, feedback: Int) {
  require total > 0, 0 <= feedback <= 2 * unity
  claim sum * feedback / (total * unity * unity) == sum * feedback / total / (unity * unity)
  claim (sum * feedback / total - sum / total * feedback).abs() <= 2 * unity
}

proof fn holds_a_repeat_down(sum: Int, total: Int, pickup: Int, feedback: Int) {
  require 0 <= feedback <= 32_702

  spec shares = max(total, unity)
  spec unit = shares * unity
  spec height = repeat_of(sum, total, pickup, feedback).abs()
  claim 100_000 * height * unit <= 998 * max(100 * (sum * pickup).abs() - 314 * unit, 0)

  returned = (sum * pickup / shares).abs()
  prove returned * shares <= (sum * pickup).abs()
}
