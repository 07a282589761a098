// A motor that follows its speed knob sluggishly.
import ./units { Speed }

part proofs/motor

// The time constant in samples: how long the motor takes to make about 63% of a change. At 1 it
// follows the knob at once.
pub type Inertia = Int where 1 <= it

pub type Motor {
  pub readonly speed: Speed,
  pub target: Speed,
  pub readonly inertia: Inertia,

  // How far rounding has put the speed ahead of where it should be. `inertia` of these make a step.
  pub readonly lead: Int,
} where 0 <= lead < inertia

pub fn Motor.new(speed: Speed, inertia: Inertia) -> Motor {
  claim result.speed == speed and result.target == speed and result.inertia == inertia

  Motor { speed, target: speed, inertia, lead: 0 }
}

// Runs the motor for one sample.
pub fn Motor.run(edit self) {
  claim self == (old self).next()
  claim @target == old @target and @inertia == old @inertia
  claim if old @speed <= @target { old @speed <= @speed <= @target }
  claim if old @speed >= @target { @target <= @speed <= old @speed }

  // It makes one part in `inertia` of the change that's left, to within a step.
  claim ((@speed - old @speed) * @inertia - (@target - old @speed)).abs() < @inertia

  // Counting parts of a step, that's exact, so it gets closer in every sample until it's there.
  claim @lag() == (old self).lag() - (old self).gap()

  // What's rounded up is paid back later, or a heavy motor would rush through a small change.
  due = (@target - @speed).abs() - @lead
  steps = due.ceil_div(@inertia)
  @lead = steps * @inertia - due
  @speed += if @speed < @target { steps } else { -steps }
}

// The change that's left to make, in whole steps.
pub spec fn Motor.gap(self) -> Int { (@target - @speed).abs() }

// The same, in the finer units of `lead`.
pub spec fn Motor.lag(self) -> Int { @gap() * @inertia + @lead }

// The motor one sample later.
pub spec fn Motor.next(self) -> Motor {
  opaque

  claim result.target == @target and result.inertia == @inertia
  claim result.lag() == @lag() - @gap() and result.gap() <= @gap()

  lag = @lag() - @gap()
  gap = lag / @inertia
  speed = if @speed < @target { @target - gap } else { @target + gap }
  Motor { ..self, speed, lead: lag % @inertia }
}

// The motor once it has been left to run.
pub spec fn Motor.after(self, samples: Int) -> Motor {
  claim result.target == @target and result.inertia == @inertia

  if samples <= 0 { self } else { @after(samples - 1).next() }
}

// How many steps of tape it pulls in that time.
pub spec fn Motor.travel(self, samples: Int) -> Int {
  if samples <= 0 { 0 } else { @travel(samples - 1) + @after(samples).speed }
}

pub proof fn arrives_and_stays(motor: Motor, samples: Int) {
  require samples >= motor.lag()
  claim motor.after(samples).speed == motor.target

  lag_shrinks(motor, samples)
}

// After one time constant, 37% of any change is left, to the nearest percent and within two steps.
// A light motor leaves less, down to nothing at an inertia of 1.
pub proof fn makes_63_percent(motor: Motor) {
  spec left = motor.after(motor.inertia).gap()
  claim 1000 * (left - 2) < 375 * motor.gap()
  claim if motor.inertia >= 128 { 1000 * (left + 2) > 365 * motor.gap() }

  lag_after_time_constant(motor)
}
