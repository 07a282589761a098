// Chooses among the plans that tie for the least worst error, by their error in total.
part of search

// `tolerance` is the least worst error, and `speeds` ends at the fastest tape that has it. A tie
// goes to the heads that let the tape run fastest, so they have to be within it at that speed too.
type Ties { request: Request, speeds: SpeedRange, tolerance: Size }

// Returns a fit whose total can't be made less by changing just its heads, or just its speed.
//
// A better speed can make other heads nearer, so the two take turns. Among heads that are close
// together that could creep on for thousands of turns, so each also tries a leap further the same
// way, and keeps it if it's better than the step.
fn Ties.settled_fit(self, from: RunningSpeed) -> Fit {
  proved require any heads: List<Size> { @allows(from, heads) }
  claim @has_best_heads(result.speed, result.heads)
  claim @has_best_speed(result.speed, result.heads)

  var fit = @nearest_fit(from) else panic("some heads would do")
  var leaps = Leaps(@speeds)
  loop {
    // Each turn starts with the best heads for its speed, and ends with less error in total.
    invariant @has_best_heads(fit.speed, fit.heads)
    decreases total_error(@request.beats, delays(@request.heads, fit.speed), fit.heads)

    speed = @nearest_speed(fit)
    if speed == fit.speed { return fit }
    next = @nearest_fit(speed) else panic("the same heads would do")
    if next.heads == fit.heads { return next }

    leaps.follow_step(from: fit.speed, to: speed)
    if @nearest_fit(leaps.target()) is some(leap) and @total(leap) < @total(next) {
      fit = leap
    } else {
      fit = next
      leaps.rule_out_target(from: speed)
    }
  }
}

// Returns the heads with the least error in total at this speed.
fn Ties.nearest_fit(self, speed: RunningSpeed) -> Fit? {
  proved require @speeds.slowest <= speed <= @speeds.fastest
  claim if result is some(fit) {
    fit.speed == speed and @has_best_heads(speed, fit.heads)
  } else {
    every other: List<Size> { not @allows(speed, other) }
  }

  matching = Matching {
    beats: @request.beats,
    delays: delays(@request.heads, speed),
    soonest: delays(@request.heads, @speeds.fastest),
    tolerance: @tolerance,
  }

  // It allows just the heads that are as close and as fast.
  prove every other: List<Size> { matching.allows(other) == @allows(speed, other) }

  Fit { speed, heads: try matching.nearest_heads() }
}

// Returns the speed with the least error in total for a fit's heads, which is its own in a tie.
fn Ties.nearest_speed(self, fit: Fit) -> RunningSpeed {
  proved require @allows(fit.speed, fit.heads)
  claim @has_best_speed(result, fit.heads)
  claim result == fit.speed
    or total_error(@request.beats, delays(@request.heads, result), fit.heads)
      < total_error(@request.beats, delays(@request.heads, fit.speed), fit.heads)

  speeds = SpeedRange { ..@speeds, slowest: @slowest_speed(fit.heads) }
  Trim(@request.heads, @request.beats, fit.heads).nearest_speed(speeds, start: fit.speed)
}

fn Ties.total(self, fit: Fit) -> i128 {
  proved require @allows(fit.speed, fit.heads)
  claim result == total_error(@request.beats, delays(@request.heads, fit.speed), fit.heads)

  Trim(@request.heads, @request.beats, fit.heads).total(fit.speed)
}

// Returns the slowest speed that's allowed for these heads. Below it, an echo would be too late, or
// the tape slower than the caller's range. It's only one end of the speeds that are searched.
fn Ties.slowest_speed(self, chosen: [Size]) -> RunningSpeed {
  proved require @allows(@speeds.fastest, chosen)
  claim @allows(result, chosen)
  claim every speed: Int {
    @allows(speed, chosen) == (result <= speed <= @speeds.fastest)
  }

  Request { heads, beats } = @request
  var speed = @speeds.slowest
  for i, head in chosen {
    invariant every j in 0..i { has_reached(heads[chosen[j]], speed, beats[j] + @tolerance) }
    invariant every slower in 0..speed { not @allows(slower, chosen) }

    speed = max(speed, (heads[head] * steps_per_cell).ceil_div(beats[i] + @tolerance))
  }

  speed
}

// The claims above are written in terms of these definitions.

spec fn Ties.allows(self, speed: Int, chosen: [Size]) -> Bool {
  @speeds.slowest <= speed <= @speeds.fastest
    and plays(@request.heads, @request.beats, speed, chosen, @tolerance)
    and plays(@request.heads, @request.beats, @speeds.fastest, chosen, @tolerance)
}

// Whether these heads are allowed at this speed, and no others that are have less error in total.
spec fn Ties.has_best_heads(self, speed: RunningSpeed, chosen: [Size]) -> Bool {
  (beats, times) = (@request.beats, delays(@request.heads, speed))
  @allows(speed, chosen) and every other: List<Size> {
    if @allows(speed, other) {
      total_error(beats, times, chosen) <= total_error(beats, times, other)
    }
  }
}

// Whether this speed is allowed for these heads, and no other that is has less error in total.
spec fn Ties.has_best_speed(self, speed: RunningSpeed, chosen: [Size]) -> Bool {
  Request { heads, beats } = @request
  @allows(speed, chosen) and every other in @speeds.slowest..=@speeds.fastest {
    if @allows(other, chosen) {
      total_error(beats, delays(heads, speed), chosen)
        <= total_error(beats, delays(heads, other), chosen)
    }
  }
}
