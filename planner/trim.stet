// Trims a plan's speed for the least error in total, once each beat has its head.
//
// Delays are whole samples, so the total wobbles as the speed rises, and bisecting would miss its
// least. There can also be half a million speeds to choose from, which is too many to try each.
import ../mechanism/layout { max_heads }
import ../mechanism/units { Cells }
import ./rhythm { RunningSpeed, SpeedRange, delay, delays, errors, total_error }

part proofs/trim

// Each beat is played by the head that's chosen for it. `distances` saves looking those heads up
// again for every speed.
pub type Trim {
  pub readonly heads: [Cells],
  pub readonly beats: [Size],
  pub readonly chosen: [Size],
  distances: List<Cells>,
} where beats.size <= max_heads and chosen.size == beats.size and distances.size == beats.size
  claim every i, head in @chosen { head < @heads.size and @distances[i] == @heads[head] }

pub fn Trim.new(heads: [Cells], beats: [Size], chosen: [Size]) -> Trim {
  proved require chosen.size == beats.size <= max_heads
    and every head in chosen { head < heads.size }
  claim result.heads == heads and result.beats == beats and result.chosen == chosen

  Trim { heads, beats, chosen, distances: chosen.map(head => heads[head]) }
}

// At one speed, the total errors of the echoes that are late, and of those that are early.
data Trial { speed: RunningSpeed, late: ErrorSum, early: ErrorSum }
type ErrorSum = i128 where 0 <= it <= i128(max_heads) << 56

fn Trial.total(self) -> i128 { @late + @early }

fn Trial.or_better(self, other: Trial) -> Trial {
  if other.total() < @total() { other } else { self }
}

// Returns a speed with the least error in total. That's `start`, unless another has less.
pub fn Trim.nearest_speed(self, speeds: SpeedRange, start: RunningSpeed) -> RunningSpeed {
  spec least = total_error(@beats, delays(@heads, result), @chosen)
  spec at_start = total_error(@beats, delays(@heads, start), @chosen)
  claim @is_never_under(least, speeds.slowest, speeds.fastest)
  claim result == start or (speeds.slowest <= result <= speeds.fastest and least < at_start)

  // The speeds up to `done` are searched. `ahead` has the trials beyond it, with the nearest last.
  var done = @trial(speeds.slowest), ahead: List<Trial> = [@trial(speeds.fastest)]
  var best = @trial(start).or_better(done).or_better(ahead[0])
  while done.speed < speeds.fastest {
    invariant @is_true(done) and @is_true(best) and speeds.slowest <= done.speed <= speeds.fastest
    invariant @is_never_under(best.total(), speeds.slowest, done.speed)
    invariant (ahead.first() else done).speed == speeds.fastest
    invariant every i, trial in ahead {
      @is_true(trial)
        and trial.total() >= best.total()
        and (done.speed < trial.speed or done.speed == speeds.fastest)
        and every j in 0..i { trial.speed < ahead[j].speed }
    }

    decreases (speeds.fastest - done.speed, (ahead.last() else done).speed)

    // Between two speeds, each echo is at least as late as at the faster, and at least as early as
    // at the slower. If that already adds up to the best total, they can all be skipped.
    next = ahead[ahead.size - 1]
    if next.speed - done.speed <= 1 or next.late + done.early >= best.total() {
      proof errors_between(self, done.speed, next.speed)
      done = next
      _ = ahead.pop()
    } else {
      middle = @trial((done.speed + next.speed) / 2)
      best = best.or_better(middle)
      ahead.push(middle)
    }
  }

  best.speed
}

pub fn Trim.total(self, speed: RunningSpeed) -> i128 {
  claim result == total_error(@beats, delays(@heads, speed), @chosen)

  @trial(speed).total()
}

fn Trim.trial(self, speed: RunningSpeed) -> Trial {
  claim result.speed == speed and @is_true(result)

  var late: i128 = 0, early: i128 = 0
  for i, beat in @beats {
    invariant 0 <= late <= i << 56 and 0 <= early <= i << 56
    invariant late == @late_at(speed, i)
    invariant late + early == errors(@beats, delays(@heads, speed), @chosen, 0, i)

    error = delay(@distances[i], speed) - beat
    late += max(error, 0)
    early += max(-error, 0)
  }

  Trial { speed, late, early }
}

// Whether every one of these speeds has at least this much error in total.
pub spec fn Trim.is_never_under(self, total: Int, from: RunningSpeed, to: RunningSpeed) -> Bool {
  every speed in from..=to { total_error(@beats, delays(@heads, speed), @chosen) >= total }
}
