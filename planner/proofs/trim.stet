// Why the speeds between two trials can be skipped.
part of trim

// The part of `error_at` that comes from echoes that are late.
spec fn Trim.late_at(self, speed: RunningSpeed, count: Int) -> Int {
  if not 0 < count <= @beats.size { return 0 }
  @late_at(speed, count - 1) + max(delay(@distances[count - 1], speed) - @beats[count - 1], 0)
}

spec fn Trim.is_true(self, trial: Trial) -> Bool {
  trial.late == @late_at(trial.speed, @beats.size)
    and trial.late + trial.early == @error_at(trial.speed, @beats.size)
}

proof fn faster_is_earlier(trim: Trim, slow: RunningSpeed, fast: RunningSpeed, count: Int) {
  require slow <= fast, 0 <= count <= trim.beats.size
  claim trim.late_at(fast, count) <= trim.late_at(slow, count)
  claim trim.error_at(fast, count) - trim.late_at(fast, count)
    >= trim.error_at(slow, count) - trim.late_at(slow, count)

  if count > 0 { faster_is_earlier(trim, slow, fast, count - 1) }
}

proof fn errors_between(trim: Trim, slow: RunningSpeed, fast: RunningSpeed) {
  spec count = trim.beats.size
  spec early = trim.error_at(slow, count) - trim.late_at(slow, count)
  claim every speed in slow..=fast {
    trim.error_at(speed, count) >= trim.late_at(fast, count) + early
  } by {
    faster_is_earlier(trim, slow, speed, count)
    faster_is_earlier(trim, speed, fast, count)
  }
}
