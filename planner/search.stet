// Finds the plan that comes closest to a rhythm. This file finds the least worst error, and the
// fastest tape that has it. ties.stet then chooses among the plans that are that close.
import ../mechanism/layout { Layout, max_heads }
import ../mechanism/units { Cells, Speed, full_speed, steps_per_cell }
import ./leaps { Leaps }
import ./matching { Matching }
import ./rhythm {
  Plan, RhythmError, RunningSpeed, SpeedRange, Tap, delay, delays, has_reached, is_impossible,
  is_near, plays, total_error,
}
import ./trim { Trim }

part ties

pub fn closest_plan(layout: Layout, beats: [Size], speeds: SpeedRange) -> Plan fails RhythmError {
  claim succeeds == (0 < beats.size <= layout.heads.size and beats.is_sorted())
  claim terminates
  claim never panics
  claim if succeeds { speeds.slowest <= result.speed <= speeds.fastest }
  claim if succeeds { result.states_its_errors(layout, beats) }
  claim if succeeds { result.is_closest(layout, beats, speeds) }
  claim if succeeds { result.wins_ties(layout, beats, speeds) }
  claim if succeeds { result.has_nearest_heads(layout, beats, speeds) }
  claim if succeeds { result.has_nearest_speed(layout, beats, speeds) }

  if beats.is_empty() { fail :no_beats }
  if beats.size > layout.heads.size { fail :more_beats_than_heads }
  if not beats.is_sorted() { fail :beats_out_of_order }

  request = Request { heads: layout.heads, beats }
  worst_error = request.least_tolerance(speeds)
  fastest = request.fastest_fit(speeds, worst_error) else panic("that tolerance can be met")
  ties = Ties {
    request,
    speeds: SpeedRange { ..speeds, fastest: fastest.speed },
    tolerance: worst_error,
  }

  Fit { speed, heads } = ties.settled_fit(from: ties.slowest_speed(fastest.heads))
  taps = List.filled_by(beats.size, i => {
    time = delay(layout.heads[heads[i]], speed)
    Tap { head: heads[i], delay: time, error: time - beats[i] }
  })

  // Heads that fit at two speeds fit at any speed between them.
  prove every faster in speed..=fastest.speed {
    plays(layout.heads, beats, faster, heads, worst_error)
  }

  plan = Plan { speed, taps, worst_error }
  prove plan.heads() == heads
  prove every other: List<Size> {
    if plan.is_as_good_with(other, layout, beats, speeds) { ties.allows(speed, other) }
  }

  plan
}

type Request { heads: [Cells], beats: [Size] }
  claim 0 < @beats.size <= @heads.size <= max_heads
  claim every i in 0..@heads.size {
    @heads[i] > 0 and every j in 0..i { @heads[j] < @heads[i] }
  }

// A speed, and the head for each beat.
data Fit { speed: RunningSpeed, heads: List<Size> }

// Bisects for the smallest error that every beat can be brought within.
fn Request.least_tolerance(self, speeds: SpeedRange) -> Size {
  claim is_impossible(@heads, @beats, speeds.slowest, speeds.fastest, result - 1)
  claim not is_impossible(@heads, @beats, speeds.slowest, speeds.fastest, result)

  // No beat or delay is longer than this, so any heads would meet it.
  var low: Size = 0, high: Size = 1 << 56
  prove plays(@heads, @beats, speeds.fastest, List.filled_by(@beats.size, i => Size(i)), high)
  while low < high {
    invariant is_impossible(@heads, @beats, speeds.slowest, speeds.fastest, low - 1)

    middle = (low + high) / 2
    if @fastest_fit(speeds, middle) is none { low = middle + 1 } else { high = middle }
  }

  high
}

// Finds the fastest, and so the brightest, way to play every beat within the tolerance.
fn Request.fastest_fit(self, speeds: SpeedRange, tolerance: Size) -> Fit? {
  claim if result is some(fit) {
    speeds.slowest <= fit.speed <= speeds.fastest
      and plays(@heads, @beats, fit.speed, fit.heads, tolerance)
      and is_impossible(@heads, @beats, fit.speed + 1, speeds.fastest, tolerance)
  } else {
    is_impossible(@heads, @beats, speeds.slowest, speeds.fastest, tolerance)
  }

  var speed: Speed = speeds.fastest, heads = List.filled(@beats.size, Size(0))
  while speed >= speeds.slowest {
    // Every faster speed has been ruled out.
    invariant is_impossible(@heads, @beats, speed + 1, speeds.fastest, tolerance)

    next = @place_beats(speed, tolerance, edit heads)
    if next == speed { return Fit { speed, heads } }
    speed = next
  }

  none
}

// Gives each beat, from the last, the furthest head left that isn't too late for it. If that works,
// it returns `speed`. Otherwise it returns the next slower speed that might work, or 0.
//
// Slowing down only makes echoes later, so a beat can never use a head beyond the one that it gets
// here. If even that one is too early, no speed works until it's slow enough to mend that.
fn Request.place_beats(self, speed: RunningSpeed, tolerance: Size, edit chosen: [Size]) -> Speed {
  require chosen.size == @beats.size
  claim result <= speed
  claim if result == speed { plays(@heads, @beats, speed, chosen, tolerance) }
  claim is_impossible(@heads, @beats, result + 1, speed, tolerance)

  var beats_left = @beats.size, heads_left = @heads.size
  while beats_left > 0 {
    invariant every i in beats_left..@beats.size {
      heads_left <= chosen[i] < @heads.size
        and is_near(@heads[chosen[i]], speed, @beats[i], tolerance)
        and (i == beats_left or chosen[i - 1] < chosen[i])
    }

    // No fit, at this speed or a slower one, gives the next beat a head that's been passed.
    invariant every slower in 1..=speed {
      every other: List<Size> {
        if beats_left > 0 and plays(@heads, @beats, slower, other, tolerance) {
          other[beats_left - 1] < heads_left
        }
      }
    }

    if heads_left == 0 { return 0 }
    (distance, beat) = (@heads[heads_left - 1], @beats[beats_left - 1])
    error = delay(distance, speed) - beat
    if error < -tolerance {
      return (distance * steps_per_cell - 1) / (beat - tolerance - 1)
    }

    heads_left -= 1
    if error <= tolerance {
      beats_left -= 1
      chosen[beats_left] = heads_left
    }
  }

  speed
}
