// A tape echo, with a moving loop of tape, several playback heads and a sluggish motor.
//
// Sound is stored by where it is on the tape, and not by when it was played. So a change of speed
// bends the pitch and the timing of everything that's already recorded.

pub module

import ./mechanism/layout
import ./mechanism/motor { Motor }
import ./mechanism/tape { Tape }
import ./mechanism/units

// One sample of 16-bit mono audio, at whatever rate you use.
pub type Sample = units.Sample

// A distance along the tape. One cell passes a head in each sample at full speed.
pub type Cells = units.Cells

// From 0, which stops the tape, to `full_speed`.
pub type Speed = units.Speed
pub const full_speed = units.full_speed

// How many samples the motor takes to make 63% of a change. At 1 it follows the knob at once.
pub type Inertia = motor.Inertia

pub type Layout = layout.Layout
pub type LayoutError = layout.LayoutError

pub type Machine { pub readonly layout: Layout, motor: Motor, tape: Tape }

// Builds a machine with a blank tape, which is already running at this speed.
pub fn Machine.new(take layout: Layout, inertia: Inertia, speed: Speed) -> Machine {
  Machine { tape: Tape.new(layout), layout, motor: Motor { speed, target: speed, inertia } }
}

// The speed of the tape, which lags behind the knob.
pub fn Machine.speed(self) -> Speed { @motor.speed }

pub fn Machine.set_speed(edit self, speed: Speed) { @motor.target = speed }

// Replaces a block of input with the machine's output. The block may be of any size.
pub simd fn Machine.process(edit self, edit block: [Sample]) {
  claim never allocates
  claim never frees

  for edit sample in block { sample = @tick(sample) }
}

// Runs the machine for one sample. Nothing in here knows where a block starts or ends.
inline fn Machine.tick(edit self, input: Sample) -> Sample {
  @motor.run()
  @tape.advance(@motor.speed)
  var echo = 0
  for distance in @layout.heads { echo += @tape.play(distance) }
  @tape.record(input, @motor.speed)
  units.clipped(echo)
}
