// Why the speeds between two trials can be skipped.
part of trim

// The part of the first few beats' errors that comes from echoes that are late.
spec fn Trim.late_at(self, speed: RunningSpeed, count: Int) -> Int {
  if not 0 < count <= @beats.size { return 0 }
  @late_at(speed, count - 1) + max(delay(@distances[count - 1], speed) - @beats[count - 1], 0)
}

// The rest comes from those that are early.
spec fn Trim.early_at(self, speed: RunningSpeed, count: Int) -> Int {
  errors(@beats, delays(@heads, speed), @chosen, 0, count) - @late_at(speed, count)
}

spec fn Trim.is_true(self, trial: Trial) -> Bool {
  trial.late == @late_at(trial.speed, @beats.size)
    and trial.early == @early_at(trial.speed, @beats.size)
}

proof fn adds_one_beat(trim: Trim, speed: RunningSpeed, beat: Size) {
  require beat < trim.beats.size
  claim trim.early_at(speed, beat + 1)
    == trim.early_at(speed, beat) + max(trim.beats[beat] - delay(trim.distances[beat], speed), 0)
}

proof fn faster_is_earlier(trim: Trim, slow: RunningSpeed, fast: RunningSpeed, count: Int) {
  require slow <= fast, 0 <= count <= trim.beats.size
  claim trim.late_at(fast, count) <= trim.late_at(slow, count)
  claim trim.early_at(fast, count) >= trim.early_at(slow, count)

  if count > 0 {
    faster_is_earlier(trim, slow, fast, count - 1)
    adds_one_beat(trim, slow, count - 1)
    adds_one_beat(trim, fast, count - 1)
  }
}

proof fn errors_between(trim: Trim, slow: RunningSpeed, fast: RunningSpeed) {
  spec least = trim.late_at(fast, trim.beats.size) + trim.early_at(slow, trim.beats.size)
  claim every speed in slow..=fast {
    total_error(trim.beats, delays(trim.heads, speed), trim.chosen) >= least
  } by {
    faster_is_earlier(trim, slow, speed, trim.beats.size)
    faster_is_earlier(trim, speed, fast, trim.beats.size)
  }
}
