// A tape echo, with a moving loop of tape, several playback heads and a sluggish motor.
//
// Sound is stored by where it is on the tape, and not by when it was played. So a change of speed
// bends the pitch and the timing of everything that's already recorded.

pub module

import ./mechanism/batch { Batch }
import ./mechanism/layout
import ./mechanism/mixer { Mixer }
import ./mechanism/motor { Motor }
import ./mechanism/rhythm
import ./mechanism/tape { Tape }
import ./mechanism/units
import ./mechanism/wear

// One sample of 16-bit mono audio, at whatever rate you use.
pub type Sample = units.Sample

// A distance along the tape. One cell passes a head in each sample at full speed.
pub type Cells = units.Cells

// From 0, which stops the tape, to `full_speed`.
pub type Speed = units.Speed
pub const full_speed = units.full_speed

// How many samples the motor takes to make 63% of a change. At 1 it follows the knob at once.
pub type Inertia = motor.Inertia

// A gain of `unity` leaves a signal as it is. A Level goes from 0 to that, and a Gain to twice it.
pub type Level = units.Level
pub type Gain = units.Gain
pub const unity = units.unity

pub type Layout = layout.Layout
pub type LayoutError = layout.LayoutError
pub type Splice = wear.Splice
pub type WornPatch = wear.WornPatch

pub type RunningSpeed = rhythm.RunningSpeed
pub type SpeedRange = rhythm.SpeedRange
pub type Plan = rhythm.Plan
pub type Tap = rhythm.Tap
pub type RhythmError = rhythm.RhythmError

// A knob, and where to turn it to.
pub type Knob =
  | speed(Speed)           // It starts at `full_speed`.
  | head(Size, Level)      // A head's index in the layout, and its level, which starts at `unity`.
  | feedback(Gain)         // Repeats fade below `unity`, and build up above it. It starts at 0.
  | sound_on_sound(Level)  // How much of the last lap gets past the erase head. It starts at 0.
  | send(Gain)             // How much of the input is recorded. It starts at `unity`.
  | dry(Gain)              // How much of the input is in the output. It starts at `unity`.
  | echo(Gain)             // How much of the tape is in the output. It starts at `unity`.

// A knob that's turned just before sample `at` of a block.
pub data Movement { at: Size, knob: Knob }

// The number is the index of the head, or of the movement.
pub type KnobError = no_such_head(Size) | outside_block(Size) | out_of_order(Size)

pub KnobError is Shown {
  fn text(self) -> Text {
    match self {
      :no_such_head(head) => "the machine has no head {head}"
      :outside_block(i) => "movement {i} is past the last sample of its block"
      :out_of_order(i) => "movement {i} is earlier than the one before it"
    }
  }
}

pub type Machine {
  pub readonly layout: Layout,
  motor: Motor,
  tape: Tape,
  mixer: Mixer,
  batch: Batch,
}
  claim @tape.is_ready() and @batch.suits(@tape.transport.length)
  claim @batch.distances == @layout.heads and @mixer.heads.size == @layout.heads.size
  claim @mixer.boosts_no_head()

// Builds a machine with a blank tape. These knobs are already set, and the motor is up to speed.
pub fn Machine.new(take layout: Layout, inertia: Inertia, knobs: [Knob] = []) -> Machine
    fails KnobError {
  var machine = Machine {
    motor: Motor(full_speed, inertia),
    tape: Tape.new(layout),
    mixer: Mixer.new(layout.heads.size),
    batch: Batch.new(layout),
    layout,
  }

  for knob in knobs { machine.turn(knob) }
  machine.motor = Motor(machine.motor.target, inertia)
  machine.mixer.settle()
  machine
}

// The speed of the tape, which lags behind the knob.
pub fn Machine.speed(self) -> Speed { @motor.speed }

// Turns a knob just before the next sample. The motor follows as its inertia allows, and a level
// glides at the rate of `unity` in 512 samples, so that it doesn't click.
pub fn Machine.turn(edit self, knob: Knob) fails KnobError {
  claim never allocates
  claim never frees

  @check(knob)
  @set(knob)
}

fn Machine.check(self, knob: Knob) fails KnobError {
  if knob is :head(head, _) and head >= @layout.heads.size { fail :no_such_head(head) }
}

fn Machine.set(edit self, knob: Knob) {
  match knob {
    :speed(speed) => @motor.target = speed
    :head(head, level) => @mixer.heads[head].target = i32(level)
    :feedback(gain) => @mixer.feedback.target = i32(gain)
    :sound_on_sound(level) => @mixer.sound_on_sound.target = i32(level)
    :send(gain) => @mixer.send.target = i32(gain)
    :dry(gain) => @mixer.dry.target = i32(gain)
    :echo(gain) => @mixer.echo.target = i32(gain)
  }
}

// Replaces a block of input with the machine's output. The block may be of any size. The movements
// have to be in order of time. If one is refused, neither the machine nor the block is changed.
pub fn Machine.process(edit self, edit block: [Sample], movements: [Movement] = [])
    fails KnobError {
  claim never allocates
  claim never frees
  claim terminates
  claim if fails { identical(self, old self) and block == old block }
  claim succeeds
    == every i in 0..movements.size { is_acceptable(@layout, block.size, movements, i) }

  for i, movement in movements {
    invariant every j in 0..i { is_acceptable(@layout, block.size, movements, j) }

    @check(movement.knob)
    if movement.at >= block.size { fail :outside_block(i) }
    if i > 0 and movement.at < movements[i - 1].at { fail :out_of_order(i) }
  }

  var done: Size = 0
  for movement in movements {
    @run(edit block[done..movement.at])
    @set(movement.knob)
    done = movement.at
  }

  @run(edit block[done..])
}

spec fn is_acceptable(layout: Layout, block_size: Int, movements: [Movement], i: Int) -> Bool {
  movement = movements.get(i) else return false
  movement.at < block_size
    and (i == 0 or movements[i - 1].at <= movement.at)
    and not (movement.knob is :head(head, _) and head >= layout.heads.size)
}

fn Machine.run(edit self, edit audio: [Sample]) {
  var start: Size = 0
  while start < audio.size {
    end = min(start + @batch.limit, audio.size)
    @batch.run(edit @motor, edit @tape, edit @mixer, edit audio[start..end])
    start = end
  }
}

// Chooses a speed, and a different head for each beat, so that the worst timing error is as small
// as it can be. A beat is how many samples after a sound you want its echo. This allocates, so call
// it away from the audio thread.
pub fn plan_rhythm(layout: Layout, beats: [Size], speeds: SpeedRange = SpeedRange {}) -> Plan
    fails RhythmError {
  claim succeeds == (0 < beats.size <= layout.heads.size and beats.is_sorted())
  claim terminates
  claim never panics
  claim if succeeds { speeds.slowest <= result.speed <= speeds.fastest }
  claim if succeeds { result.states_its_errors(layout, beats) }
  claim if succeeds { result.is_closest(layout, beats, speeds) }
  claim if succeeds { result.wins_ties(layout, beats, speeds) }

  rhythm.closest_plan(layout, beats, speeds)
}

// Returns the knobs that play a plan for this layout: its speed, its heads on, and the rest off.
// The plan's times hold for what's recorded once the motor is up to speed.
pub fn knobs_for(layout: Layout, plan: Plan) -> List<Knob> {
  require plan.taps.all(tap => tap.head < layout.heads.size)
  claim result.size == layout.heads.size + 1 and result.last() == :speed(plan.speed)
  claim every head in 0..layout.heads.size {
    result[head] == :head(head, if plan.taps.any(tap => tap.head == head) { unity } else { 0 })
  }

  var knobs = List.filled_by(layout.heads.size, head => Knob.head(head, 0))
  for tap in plan.taps { knobs[tap.head] = :head(tap.head, unity) }
  knobs.push(:speed(plan.speed))
  knobs
}
