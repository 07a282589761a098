// Guesses where a better speed lies, so that a search needn't creep there in small steps.
//
// It bisects: a leap goes to the middle of the speeds that still look promising, and one that's no
// better rules out those beyond it. A bad guess only costs time, since the search checks each one.
import ./rhythm { RunningSpeed, SpeedRange }

pub type Leaps { pub readonly allowed: SpeedRange, promising: SpeedRange }
  claim @allowed.slowest <= @promising.slowest and @promising.fastest <= @allowed.fastest

pub fn Leaps.new(allowed: SpeedRange) -> Leaps { Leaps { allowed, promising: allowed } }

// The search took a step, so what's behind it is ruled out. If it has gone past all that looked
// promising, the rest of the way is promising again.
pub fn Leaps.follow_step(edit self, from: RunningSpeed, to: RunningSpeed) {
  require @allowed.slowest <= to <= @allowed.fastest

  @promising = if to > from {
    ahead = if to > @promising.fastest { @allowed } else { @promising }
    SpeedRange { slowest: to, fastest: ahead.fastest }
  } else {
    ahead = if to < @promising.slowest { @allowed } else { @promising }
    SpeedRange { slowest: ahead.slowest, fastest: to }
  }
}

// The speed to leap to next.
pub fn Leaps.target(self) -> RunningSpeed {
  claim @allowed.slowest <= result <= @allowed.fastest

  (@promising.slowest + @promising.fastest) / 2
}

// The leap from this speed was no better than staying, so what's beyond its target is ruled out.
pub fn Leaps.rule_out_target(edit self, from: RunningSpeed) {
  target = @target()
  @promising = if target > from {
    SpeedRange { ..@promising, fastest: target }
  } else {
    SpeedRange { ..@promising, slowest: target }
  }
}
