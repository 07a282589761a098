// What `plan_rhythm` promises of a plan. None of this is compiled.
part of rhythm

// Each beat has its own head, and each delay is the first sample by which the tape has reached it.
pub spec fn Plan.states_its_errors(self, layout: Layout, beats: [Size]) -> Bool {
  plays(layout.heads, beats, @speed, @heads(), @worst_error) and every i, tap in @taps {
    is_near(layout.heads[tap.head], @speed, tap.delay, 0) and tap.delay == beats[i] + tap.error
  }
}

// Nothing else is closer, even by a sample.
pub spec fn Plan.is_closest(self, layout: Layout, beats: [Size], speeds: SpeedRange) -> Bool {
  is_impossible(layout.heads, beats, speeds.slowest, speeds.fastest, @worst_error - 1)
}

// If any heads would be as close on a faster tape, so would these.
pub spec fn Plan.wins_ties(self, layout: Layout, beats: [Size], speeds: SpeedRange) -> Bool {
  @is_as_good_with(@heads(), layout, beats, speeds)
}

// The other beats count too. No heads that are as close and as fast have less error in total.
pub spec fn Plan.has_nearest_heads(
  self,
  layout: Layout,
  beats: [Size],
  speeds: SpeedRange,
) -> Bool {
  times = delays(layout.heads, @speed)
  every other: List<Size> {
    if @is_as_good_with(other, layout, beats, speeds) {
      total_error(beats, times, @heads()) <= total_error(beats, times, other)
    }
  }
}

// No speed gives the plan's heads the same worst error, and less error in total.
pub spec fn Plan.has_nearest_speed(
  self,
  layout: Layout,
  beats: [Size],
  speeds: SpeedRange,
) -> Bool {
  every other in speeds.slowest..=speeds.fastest {
    if plays(layout.heads, beats, other, @heads(), @worst_error) {
      total_error(beats, delays(layout.heads, @speed), @heads())
        <= total_error(beats, delays(layout.heads, other), @heads())
    }
  }
}

// Whether these heads are within the plan's worst error at its speed, and at any faster one that
// some heads are.
internal spec fn Plan.is_as_good_with(
  self,
  chosen: [Size],
  layout: Layout,
  beats: [Size],
  speeds: SpeedRange,
) -> Bool {
  every faster in @speed..=speeds.fastest {
    plays(layout.heads, beats, faster, chosen, @worst_error)
      or is_impossible(layout.heads, beats, faster, faster, @worst_error)
  }
}

internal spec fn Plan.heads(self) -> [Size] { @taps.map(tap => tap.head) }

// The promises, and the claims of the search, are written in terms of these definitions.

internal spec fn has_reached(distance: Int, speed: Int, time: Int) -> Bool {
  speed * time >= distance * steps_per_cell
}

// Whether the tape first reaches a head within `tolerance` samples of a beat.
internal spec fn is_near(distance: Int, speed: Int, beat: Int, tolerance: Int) -> Bool {
  has_reached(distance, speed, beat + tolerance)
    and not has_reached(distance, speed, beat - tolerance - 1)
}

// Whether each beat has a head that's near it, and is further along than that of the beat before.
internal spec fn plays(
  heads: [Cells],
  beats: [Size],
  speed: Int,
  chosen: [Size],
  tolerance: Int,
) -> Bool {
  chosen.size == beats.size and every i in 0..beats.size {
    chosen[i] < heads.size
      and is_near(heads[chosen[i]], speed, beats[i], tolerance)
      and (i == 0 or chosen[i - 1] < chosen[i])
  }
}

internal spec fn is_impossible(
  heads: [Cells],
  beats: [Size],
  slowest: Int,
  fastest: Int,
  tolerance: Int,
) -> Bool {
  every speed in slowest..=fastest {
    every chosen: List<Size> { not plays(heads, beats, speed, chosen, tolerance) }
  }
}

// A plan's total error: how far off the beats are on these heads, added up. `delays` has the delay
// of every head, at the plan's speed.
internal spec fn total_error(beats: [Size], delays: [Size], chosen: [Size]) -> Int {
  claim result >= 0

  errors(beats, delays, chosen, 0, beats.size)
}

// The part of that total that comes from some of the beats.
internal spec fn errors(beats: [Size], delays: [Size], chosen: [Size], from: Int, to: Int) -> Int {
  range_list(from, to).sum(i => {
    ((delays.get(chosen.get(i) else 0) else 0) - (beats.get(i) else 0)).abs()
  })
}
