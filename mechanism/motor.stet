// A motor that follows its speed knob sluggishly.
import ./units { Speed }

// The time constant in samples: how long the motor takes to make about 63% of a change. At 1 it
// follows the knob at once.
pub type Inertia = Int where 1 <= it

pub data Motor { speed: Speed, target: Speed, inertia: Inertia }

// Runs the motor for one sample.
pub fn Motor.run(edit self) {
  claim @target == old @target and @inertia == old @inertia
  claim if old @speed < @target { old @speed < @speed <= @target }
  claim if old @speed > @target { @target <= @speed < old @speed }
  claim if old @speed == @target { @speed == @target }

  // It makes one part in `inertia` of the change that's left, to within a step.
  claim ((@speed - old @speed) * @inertia - (@target - old @speed)).abs() < @inertia

  // Rounding up makes the motor arrive. Rounding down would leave it just short for good.
  if @speed < @target {
    @speed += (@target - @speed).ceil_div(@inertia)
  } else if @speed > @target {
    @speed -= (@speed - @target).ceil_div(@inertia)
  }
}
